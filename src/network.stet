// The simulated foundry: its buildings, the links between them, and what goes wrong with both.
import ./building { Building }
import ./links { Link, Links }
import ./node { Node, Request, Scheme, Survey }
import ./replica { Replica }
import ./tally { Tally }
import ./timeline { Timeline }

pub data Address { building: Size, seat: Size }

pub type Outage = crash(Address) | cut(Link)
pub type Repair = restart(Address) | mend(Link)

pub type Network {
  pub readonly buildings: List<Building>,
  pub readonly computers: Size,
  links: Links,
}

// `sizes` has the number of computers in each building. They all start out running and blank.
pub fn Network.new(scheme: Scheme, sizes: [Size], links: [Link]) -> Network {
  Network {
    buildings: sizes.map(seats => Building(scheme, seats)),
    computers: sizes.sum(),
    links: Links(sizes.size, links),
  }
}

pub fn Network.node_at(self, address: Address) -> read Node {
  @buildings[address.building].nodes[address.seat]
}

pub fn Network.strike(edit self, outage: Outage) {
  match outage {
    :crash(address) => @buildings[address.building].crash(address.seat)
    :cut(link) => @links.cut(link)
  }
}

// Only a repair can bring a majority within reach, so that's when computers try to catch up.
pub fn Network.repair(edit self, repair: Repair) {
  match repair {
    :restart(address) => {
      @buildings[address.building].restart(address.seat)
      @catch_up_around(address.building)
    }
    :mend(link) => {
      @links.mend(link)
      @catch_up_around(link.low)
    }
  }
}

fn Network.survey(self, origin: Size) -> Survey {
  var survey = Survey { replica: Replica(), copies: 0 }
  for at, building in @buildings {
    if @links.connects(origin, at) { building.answer_survey(edit survey) }
  }

  survey
}

// Every computer that `origin` can reach would get the same survey, so they share one.
fn Network.catch_up_around(edit self, origin: Size) {
  survey = @survey(origin)
  for at in 0..@buildings.size {
    if @links.connects(origin, at) { @buildings[at].catch_up(survey, @computers) }
  }
}

// Sends the request to each building in turn, and counts the replies of those that it reaches.
pub fn Network.send_round(
  edit self,
  sender: Address,
  request: Request,
  edit timeline: Timeline,
) -> Tally {
  var tally = Tally()
  for at in 0..@buildings.size {
    for outage in timeline.begin_turn() { @strike(outage) }
    if @node_at(sender).state is :dead { return Tally() }
    if @links.connects(sender.building, at) { tally.add(@buildings[at].deliver(request)) }
  }

  tally
}
