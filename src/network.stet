// The simulated foundry: its buildings and the links between them. This file has its state, and the
// terms that claims use to describe that. Its parts have all that happens to it.
part outages, recovery, rounds, stopping

import ./building { Building, is_voting, voters_in }
import ./links { Link, Links, routes_stay_in_regions }
import ./node { Node, Purpose, Request, Scheme, Survey }
import ./quorums { Quorums }
import ./replica { Entry, Replica, Slot }
import ./tally { Tally }
import ./timeline { Timeline }

pub data Address { building: Size, seat: Size }

pub type Network {
  pub readonly buildings: List<Building>,
  pub readonly computers: Size,
  pub readonly quorums: Quorums,
  links: Links,
}
  claim @computers == seats_in(@buildings)
  claim @quorums.suit(@computers)

spec fn seats_in(buildings: [Building]) -> Int { buildings.sum(building => building.nodes.size) }

spec fn backing_in(buildings: [Building], slot: Slot, version: Size) -> Int {
  buildings.sum(building => building.backing(slot, version))
}

pub spec fn ready_in(buildings: [Building]) -> Int {
  buildings.sum(building => building.ready_count())
}

// A version is safe if a write quorum backs it. Then no quorum of either kind can form without
// showing it, or a newer one.
pub spec fn Network.is_safe(self, slot: Slot, version: Size) -> Bool {
  backing_in(@buildings, slot, version) >= @quorums.write
}

// Whether a real copy, running or not, holds this entry.
pub spec fn Network.stores(self, slot: Slot, entry: Entry) -> Bool {
  any building in @buildings { building.stores(slot, entry) }
}

// Whether a real copy, running or not, has this version of the slot, or a newer one.
pub spec fn Network.has_at_least(self, slot: Slot, version: Size) -> Bool {
  any building in @buildings { building.has_at_least(slot, version) }
}

pub spec fn Network.has_layout_of(self, before: Network) -> Bool {
  @links.regions == before.links.regions
    and @quorums == before.quorums
    and @computers == before.computers
    and @buildings.size == before.buildings.size
    and every at, building in @buildings { building.nodes.size == before.buildings[at].nodes.size }
}

pub spec fn Network.keeps_safe(self, before: Network) -> Bool {
  every slot: Slot, version: Size { not before.is_safe(slot, version) or @is_safe(slot, version) }
}

pub spec fn Network.stores_nothing_new(self, before: Network) -> Bool {
  every slot: Slot, entry: Entry { not @stores(slot, entry) or before.stores(slot, entry) }
}

spec fn each_keeps_backing(now: [Building], before: [Building]) -> Bool {
  now.size == before.size and every at in 0..now.size { now[at].keeps_backing_of(before[at]) }
}

// The votes that `origin` can get from the building `at`.
spec fn Network.votes_from(self, origin: Int, at: Int, purpose: Purpose) -> Int {
  if @buildings.get(at) is some(building) and @links.has_route(origin, at) {
    building.votes(purpose)
  } else {
    0
  }
}

// The votes that `origin` can get from the buildings before `end`.
spec fn Network.votes_before(self, origin: Int, end: Int, purpose: Purpose) -> Int {
  claim result >= 0

  if end <= 0 { return 0 }
  @votes_before(origin, end - 1, purpose) + @votes_from(origin, end - 1, purpose)
}

pub spec fn Network.votes_within_reach(self, origin: Int, purpose: Purpose) -> Int {
  @votes_before(origin, @buildings.size, purpose)
}

spec fn Network.gained_no_votes_since(self, before: Network) -> Bool {
  every origin: Int, at: Int, purpose: Purpose {
    @votes_from(origin, at, purpose) <= before.votes_from(origin, at, purpose)
  }
}

// `sizes` has the number of computers in each building. They all start out running and blank.
pub fn Network.new(scheme: Scheme, quorums: Quorums, sizes: [Size], links: [Link]) -> Network {
  require quorums.flaw(sizes.sum()) is none
  claim result.computers == sizes.sum() and result.quorums == quorums
  claim every slot: Slot, entry: Entry { not result.stores(slot, entry) }
  claim every outage: Outage {
    result.suffers(outage) == (outage is :cut(link) and not links.has(link))
  }

  Network {
    buildings: sizes.map(seats => Building(scheme, seats)),
    computers: sizes.sum(),
    quorums,
    links: Links(sizes.size, links),
  }
}

pub fn Network.node_at(self, address: Address) -> read Node {
  @buildings[address.building].nodes[address.seat]
}

pub fn Network.any_disk_has_at_least(self, slot: Slot, version: Size) -> Bool {
  claim result == @has_at_least(slot, version)

  @buildings.any(building => building.nodes.any(node => node.replica.get(slot).version >= version))
}

proof fn backing_grows(now: [Building], before: [Building]) {
  require each_keeps_backing(now, before)
  claim seats_in(now) == seats_in(before)
  claim every slot: Slot, version: Size {
    backing_in(now, slot, version) >= backing_in(before, slot, version)
  }
}

pub proof fn version_is_stored(network: Network, slot: Slot, version: Size) {
  require network.has_at_least(slot, version), version > 0
  claim any building in network.buildings, node in building.nodes {
    node.has_at_least(slot, version) and network.stores(slot, node.replica.get(slot))
  }
}

// Nothing is older than no schedule, so a read that finds none has nothing to settle.
pub proof fn blank_is_safe(network: Network, slot: Slot) { claim network.is_safe(slot, 0) }
