import random
import ./model { Model }

type Seats = Int where 1 <= it <= 4
type Sizes = List<Seats> where 1 <= it.size <= 4

const furnaces: List<Text> = ["kiln", "ladle"]

// A cluster, and the model that it should agree with.
type Trial { cluster: Cluster, model: Model, addresses: List<Address>, rng: random.Rng }

// Every two buildings start out linked.
fn Trial.new(scheme: Scheme, sizes: [Seats], seed: Int) -> Trial {
  plain_sizes = sizes.map(seats => Size(seats))
  var model = Model(scheme is :ghosts, plain_sizes)
  var addresses = List<Address>(), links = List<Link>()
  for building, seats in sizes {
    for seat in 0..seats { addresses.push(Address { building, seat }) }
    for other in 0..building {
      links.push(Link.between(building, other))
      model.set_link(building, other, true)
    }
  }

  Trial { cluster: Cluster(scheme, plain_sizes, links), model, addresses, rng: random.new(seed) }
}

fn Trial.pick_computer(edit self) -> Int { @rng.below(@addresses.size) }

fn Trial.pick_link(edit self) -> Link {
  buildings = @cluster.network.buildings.size
  Link.between(@rng.below(buildings), @rng.below(buildings))
}

// Picks an outage, and applies it to the model alone.
fn Trial.pick_outage(edit self) -> Outage {
  if @rng.chance(0.6) {
    computer = @pick_computer()
    @model.crash(computer)
    return :crash(@addresses[computer])
  }

  link = @pick_link()
  @model.set_link(link.low, link.high, false)
  :cut(link)
}

fn Trial.repair_something(edit self) {
  if @rng.chance(0.6) {
    computer = @pick_computer()
    @model.restart(computer)
    @cluster.repair(:restart(@addresses[computer]))
  } else {
    link = @pick_link()
    @model.set_link(link.low, link.high, true)
    @cluster.repair(:mend(link))
  }
}

fn Trial.expected_write(self, computer: Int) -> WriteOutcome {
  copies = @model.writers(computer)
  ghosts = @model.ghosts(computer)
  if @model.is_down(computer) { return :refused(:down) }
  if not @model.is_majority(copies + ghosts) { return :refused(:too_few_votes(copies + ghosts)) }
  :confirmed(copies, ghosts)
}

fn Trial.obstacle_to_read(self, computer: Int) -> Obstacle? {
  if @model.is_down(computer) { return :down }
  if @model.is_catching_up(computer) { return :catching_up }
  readers = @model.readers(computer)
  if @model.is_majority(readers) { none } else { :too_few_votes(readers) }
}

fn Trial.expect_the_same_ghosts(self) {
  for computer, address in @addresses {
    neighbors = @cluster.network.buildings[address.building].nodes
    ghosts = neighbors.sum(host => host.ghosts.count(seat => seat == address.seat))
    expect ghosts == Int(@model.has_ghost(computer))
  }
}

test "every read, write and ghost is as the model says" (scheme: Scheme, sizes: Sizes, seed: Int) {
  var trial = Trial(scheme, sizes, seed), confirmed = Map<Text, Text>()
  for step in 0..100 {
    computer = trial.pick_computer()
    sender = trial.addresses[computer]
    furnace = furnaces[trial.rng.below(furnaces.size)]
    match trial.rng.below(5) {
      0 => {
        outage = trial.pick_outage()
        trial.cluster.strike(outage)
      }
      1 => {
        outcome = trial.cluster.write(sender, furnace, "plan {step}")
        expect outcome == trial.expected_write(computer)
        if outcome is :confirmed(_, _) { confirmed[furnace] = "plan {step}" }
      }
      2 => match trial.cluster.read(sender, furnace) {
        :found(entry) => {
          expect trial.obstacle_to_read(computer) is none
          expect entry.text == (confirmed.get(furnace) else "")
        }
        :refused(obstacle) => expect trial.obstacle_to_read(computer) == obstacle
      }
      else => trial.repair_something()
    }

    trial.expect_the_same_ghosts()
  }
}
