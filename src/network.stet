// The simulated foundry: its buildings, the links between them, and what goes wrong with both.
part recovery, stopping

import ./building { Building, has_version, is_voting, voters_in }
import ./links { Link, Links, routes_stay_in_regions }
import ./node { Node, Purpose, Request, Scheme, Survey }
import ./quorums { Quorums }
import ./replica { Entry, Replica, Slot }
import ./tally { Tally }
import ./timeline { Timeline }

pub data Address { building: Size, seat: Size }

pub type Outage = crash(Address) | cut(Link)

pub type Network {
  pub readonly buildings: List<Building>,
  pub readonly computers: Size,
  pub readonly quorums: Quorums,
  links: Links,
}
  claim @computers == seats_in(@buildings)
  claim @quorums.suit(@computers)

spec fn seats_in(buildings: [Building]) -> Int { buildings.sum(building => building.nodes.size) }

spec fn backing_in(buildings: [Building], slot: Slot, version: Size) -> Int {
  buildings.sum(building => building.backing(slot, version))
}

pub spec fn ready_in(buildings: [Building]) -> Int {
  buildings.sum(building => building.ready_count())
}

spec fn each_has_no_more_ready(now: [Building], before: [Building]) -> Bool {
  every at in 0..now.size {
    at < before.size and now[at].ready_count() <= before[at].ready_count()
  }
}

// A version is safe if a write quorum backs it. Then no quorum of either kind can form without
// showing it, or a newer one.
pub spec fn Network.is_safe(self, slot: Slot, version: Size) -> Bool {
  backing_in(@buildings, slot, version) >= @quorums.write
}

// Whether a real copy, running or not, holds this entry.
pub spec fn Network.stores(self, slot: Slot, entry: Entry) -> Bool {
  any building in @buildings { building.stores(slot, entry) }
}

// Whether a real copy, running or not, has this version of the slot, or a newer one.
pub spec fn Network.holds(self, slot: Slot, version: Size) -> Bool {
  any building in @buildings { building.holds(slot, version) }
}

// Whether every running computer that `origin` reaches holds this entry, or a better one.
pub spec fn Network.has_heard_around(self, origin: Int, slot: Slot, entry: Entry) -> Bool {
  every at, building in @buildings {
    not @links.has_route(origin, at) or building.has_heard(slot, entry)
  }
}

pub spec fn Network.keeps_safe(self, before: Network) -> Bool {
  every slot: Slot, version: Size { not before.is_safe(slot, version) or @is_safe(slot, version) }
}

pub spec fn Network.stores_nothing_new(self, before: Network) -> Bool {
  every slot: Slot, entry: Entry { not @stores(slot, entry) or before.stores(slot, entry) }
}

pub spec fn Network.stores_only(self, before: Network, request: Request) -> Bool {
  every slot: Slot, entry: Entry {
    not @stores(slot, entry) or before.stores(slot, entry) or request.carries(slot, entry)
  }
}

spec fn each_keeps_backing(now: [Building], before: [Building]) -> Bool {
  now.size == before.size and every at in 0..now.size { now[at].keeps_backing_of(before[at]) }
}

pub spec fn Network.nobody_recovered_since(self, before: Network) -> Bool {
  @buildings.size == before.buildings.size
    and every at, building in @buildings { building.nobody_recovered_since(before.buildings[at]) }
}

// The votes that `origin` can get from the building `at`.
spec fn Network.votes_from(self, origin: Int, at: Int, purpose: Purpose) -> Int {
  if @buildings.get(at) is some(building) and @links.has_route(origin, at) {
    building.votes(purpose)
  } else {
    0
  }
}

// The votes that `origin` can get from the buildings before `end`.
spec fn Network.votes_before(self, origin: Int, end: Int, purpose: Purpose) -> Int {
  claim result >= 0

  if end <= 0 { return 0 }
  @votes_before(origin, end - 1, purpose) + @votes_from(origin, end - 1, purpose)
}

pub spec fn Network.votes_within_reach(self, origin: Int, purpose: Purpose) -> Int {
  @votes_before(origin, @buildings.size, purpose)
}

spec fn Network.gained_no_votes_since(self, before: Network) -> Bool {
  every origin: Int, at: Int, purpose: Purpose {
    @votes_from(origin, at, purpose) <= before.votes_from(origin, at, purpose)
  }
}

// Whether that computer is dead, or that link isn't working.
pub spec fn Network.suffers(self, outage: Outage) -> Bool {
  match outage {
    :crash(address) =>
      address.building < @buildings.size and @buildings[address.building].is_dead(address.seat)
    :cut(link) => not @links.working.has(link)
  }
}

// Whether the new outages are just those that were planned for the turns between the two timelines.
pub spec fn Network.kept_to_plan(self, before: Network, start: Timeline, end: Timeline) -> Bool {
  end.plan == start.plan and end.turns >= start.turns and every outage: Outage {
    @suffers(outage) == (before.suffers(outage) or start.brings(outage, start.turns, end.turns))
  }
}

// `sizes` has the number of computers in each building. They all start out running and blank.
pub fn Network.new(scheme: Scheme, quorums: Quorums, sizes: [Size], links: [Link]) -> Network {
  require quorums.flaw(sizes.sum()) is none
  claim result.computers == sizes.sum() and result.quorums == quorums
  claim every slot: Slot, entry: Entry { not result.stores(slot, entry) }
  claim every outage: Outage {
    result.suffers(outage) == (outage is :cut(link) and not links.has(link))
  }

  Network {
    buildings: sizes.map(seats => Building(scheme, seats)),
    computers: sizes.sum(),
    quorums,
    links: Links(sizes.size, links),
  }
}

pub fn Network.node_at(self, address: Address) -> read Node {
  @buildings[address.building].nodes[address.seat]
}

pub fn Network.has_copy_of(self, slot: Slot, version: Size) -> Bool {
  claim result == @holds(slot, version)

  @buildings.any(building => building.nodes.any(node => node.replica.get(slot).version >= version))
}

pub fn Network.strike(edit self, outage: Outage) {
  claim each_keeps_backing(@buildings, old @buildings) and @computers == old @computers
  claim each_has_no_more_ready(@buildings, old @buildings)
  claim @keeps_safe(old self)
  claim @gained_no_votes_since(old self)
  claim @stores_nothing_new(old self)
  claim @nobody_recovered_since(old self)
  claim every at, building in @buildings { building.has_disks_of((old @buildings)[at]) }
  claim every other: Outage {
    @suffers(other) == (other == outage or (old self).suffers(other))
  }

  match outage {
    :crash(address) => @buildings[address.building].crash(address.seat)
    :cut(link) => @links.cut(link)
  }
}

fn Network.strike_all(edit self, outages: [Outage]) {
  claim each_keeps_backing(@buildings, old @buildings) and @computers == old @computers
  claim each_has_no_more_ready(@buildings, old @buildings)
  claim @gained_no_votes_since(old self)
  claim @stores_nothing_new(old self)
  claim @nobody_recovered_since(old self)
  claim every at, building in @buildings { building.has_disks_of((old @buildings)[at]) }
  claim every other: Outage {
    @suffers(other) == (outages.has(other) or (old self).suffers(other))
  }

  for outage in outages { @strike(outage) }
}

// Takes a request to one building, and brings back its replies.
fn Network.carry(edit self, from: Size, to: Size, request: Request) -> Tally {
  // Neither the request nor a reply crosses a cut link.
  claim every sides: List<Size> {
    if sides.get(from) != sides.get(to)
        and every link in @links.working { not link.crosses(sides) } {
      identical(self, old self) and result == Tally()
    }
  }

  // Where there's a route, every computer that has a vote is heard, and so is every ghost.
  claim result.copies + result.ghosts == @votes_from(from, to, request.purpose)
  claim @gained_no_votes_since(old self)
  claim if @links.has_route(from, to) {
    result.copies == voters_in(@buildings[to].nodes, request.purpose)
  }

  claim if result.copies > 0 and request.entry is some(entry) {
    @holds(request.slot, entry.version)
  }

  claim every slot: Slot, version: Size {
    @holds(slot, version) or not (old self).holds(slot, version)
  }

  claim every at, building in @buildings { at == to or identical(building, (old @buildings)[at]) }

  if @links.connects(from, to) { @buildings[to].deliver(request) } else { Tally() }
}

// Sends the request to each building in turn, and counts the replies of those that it reaches.
pub fn Network.send_round(
  edit self,
  sender: Address,
  request: Request,
  edit timeline: Timeline,
) -> Tally {
  spec votes = result.copies + result.ghosts
  claim @computers == old @computers
  claim result.ghosts == 0 or result.copies > 0
  claim if request.purpose is :reading {
    result.ghosts == 0 and result.copies <= ready_in(old @buildings)
  }

  claim result.newest.version == 0
    or (old self).stores(request.slot, result.newest)
    or request.carries(request.slot, result.newest)

  // Either quorum shows every safe version, and a write quorum makes safe what it stores.
  claim every version: Size {
    if votes >= min(@quorums.read, @quorums.write) and (old self).is_safe(request.slot, version) {
      result.newest.version >= version
    }
  }

  claim if votes >= @quorums.write and request.entry is some(entry) {
    @is_safe(request.slot, entry.version)
  }

  claim if result.copies > 0 and request.entry is some(entry) {
    @holds(request.slot, entry.version)
  }

  claim @keeps_safe(old self)
  claim @stores_only(old self, request)
  claim @nobody_recovered_since(old self)

  // Each outage strikes at its turn, and a round has a turn for each building unless its sender
  // dies.
  claim @kept_to_plan(old self, old timeline, timeline)
  claim @suffers(:crash(sender)) or timeline.turns == old timeline.turns + @buildings.size

  // It gets no vote that was out of reach when it began, and every one that's within reach when it
  // ends.
  claim votes <= (old self).votes_within_reach(sender.building, request.purpose)
  claim @suffers(:crash(sender)) or votes >= @votes_within_reach(sender.building, request.purpose)

  // Every message goes through `carry`, and starts from the sender's building.
  claim never uses Building.deliver except [Network.carry]
  claim before Network.carry(_, from, _, _) { from == sender.building }

  var tally = Tally()
  for at in 0..@buildings.size {
    invariant timeline.turns == old timeline.turns + at
    invariant @kept_to_plan(old self, old timeline, timeline)
    invariant each_keeps_backing(@buildings, old @buildings)
    invariant each_has_no_more_ready(@buildings, old @buildings)
    invariant tally.copies + tally.ghosts >= @votes_before(sender.building, at, request.purpose)
    invariant @gained_no_votes_since(old self)
    invariant tally.copies + tally.ghosts
      <= (old self).votes_before(sender.building, at, request.purpose)

    // Whatever is stored or shown was there before the round, or came with it.
    invariant @stores_only(old self, request)
    invariant tally.newest.version == 0
      or (old self).stores(request.slot, tally.newest)
      or request.carries(request.slot, tally.newest)

    // Outages only take readers away, so each that's counted was ready when the round began.
    invariant if request.purpose is :reading { tally.copies <= ready_in((old @buildings)[..at]) }
    invariant every version: Size {
      version <= tally.newest.version
        or tally.copies + tally.ghosts + backing_in((old @buildings)[..at], request.slot, version)
          <= seats_in((old @buildings)[..at])
    }

    invariant if request.entry is some(entry) {
      backing_in(@buildings[..at], request.slot, entry.version) >= tally.copies + tally.ghosts
    }

    invariant if tally.copies > 0 and request.entry is some(entry) {
      @holds(request.slot, entry.version)
    }

    spec calm = self
    @strike_all(timeline.begin_turn())
    proof disks_hold(self, calm)
    proof backing_grows(@buildings[..at], calm.buildings[..at])
    if @node_at(sender).state is :dead { return Tally() }
    tally.add(@carry(sender.building, at, request))
    proof votes_shrink(self, calm, sender.building, at, request.purpose)
  }

  tally
}

// Sends the request to every building that `origin` reaches. It takes no turn, and needs no reply.
pub fn Network.announce(edit self, origin: Size, request: Request) {
  claim if request.entry is some(entry) { @has_heard_around(origin, request.slot, entry) }
  claim every slot: Slot, version: Size {
    @holds(slot, version) or not (old self).holds(slot, version)
  }

  claim @keeps_safe(old self)
  claim @stores_only(old self, request)
  claim @nobody_recovered_since(old self)
  claim every outage: Outage { @suffers(outage) == (old self).suffers(outage) }

  // Every message goes through `carry`, and starts from `origin`.
  claim never uses Building.deliver except [Network.carry]
  claim before Network.carry(_, from, _, _) { from == origin }

  for at in 0..@buildings.size { _ = @carry(origin, at, request) }
}

proof fn backing_grows(now: [Building], before: [Building]) {
  require each_keeps_backing(now, before)
  claim seats_in(now) == seats_in(before)
  claim every slot: Slot, version: Size {
    backing_in(now, slot, version) >= backing_in(before, slot, version)
  }
}

proof fn votes_shrink(now: Network, before: Network, origin: Int, end: Int, purpose: Purpose) {
  require now.gained_no_votes_since(before)
  claim now.votes_before(origin, end, purpose) <= before.votes_before(origin, end, purpose)

  if end > 0 { votes_shrink(now, before, origin, end - 1, purpose) }
}

proof fn disks_hold(now: Network, before: Network) {
  require now.buildings.size == before.buildings.size
  require every at, building in now.buildings { building.has_disks_of(before.buildings[at]) }
  claim every slot: Slot, version: Size {
    now.holds(slot, version) or not before.holds(slot, version)
  }
}

pub proof fn held_is_stored(network: Network, slot: Slot, version: Size) {
  require network.holds(slot, version), version > 0
  claim any building in network.buildings, node in building.nodes {
    has_version(node, slot, version) and network.stores(slot, node.replica.get(slot))
  }
}

// Nothing is older than no schedule, so a read that finds none has nothing to settle.
pub proof fn blank_is_safe(network: Network, slot: Slot) { claim network.is_safe(slot, 0) }
