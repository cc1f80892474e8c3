// When a foundry has stopped for good, and why it then stays stopped.
part of network

// The potential voters, and the computers, that a region has in the buildings before `end`.
spec fn Network.potential_before(self, region: Size?, end: Int) -> Int {
  if end <= 0 { return 0 }
  @potential_before(region, end - 1)
    + if @buildings.get(end - 1) is some(building) and @links.regions.get(end - 1) == region {
      building.potential_voters()
    } else {
      0
    }
}

spec fn Network.seats_before(self, region: Size?, end: Int) -> Int {
  if end <= 0 { return 0 }
  @seats_before(region, end - 1)
    + if @buildings.get(end - 1) is some(building) and @links.regions.get(end - 1) == region {
      building.nodes.size
    } else {
      0
    }
}

// Whether the region's potential voters are enough for a spare to get its vote from.
spec fn Network.can_admit_in(self, region: Size?) -> Bool {
  @potential_before(region, @buildings.size) + @quorums.write > @computers
}

spec fn Network.can_work_in(self, region: Size?) -> Bool {
  @can_admit_in(region) and @seats_before(region, @buildings.size) >= @quorums.smaller()
}

pub spec fn Network.is_stopped(self) -> Bool {
  every region: Size? { not @can_work_in(region) }
}

pub spec fn Network.keeps_stop_of(self, before: Network) -> Bool {
  @is_stopped() or not before.is_stopped()
}

// Whether no read or write could succeed, even if every dead computer restarted and every link were
// mended. That takes enough voters to admit the spares of one region, after which all its computers
// vote, and they have to be a quorum of some kind.
pub fn Network.has_stopped(self) -> Bool {
  claim result == @is_stopped()

  witnesses = @quorums.witnesses(@computers)
  smaller_quorum = min(@quorums.read, @quorums.write)
  var voters = List.filled(@buildings.size, 0), seats = List.filled(@buildings.size, 0)
  for at, building in @buildings {
    invariant every other: Size? {
      @potential_before(other, at)
          == (if other is some(known) { voters.get(known) else 0 } else { 0 })
        and @seats_before(other, at)
          == (if other is some(known) { seats.get(known) else 0 } else { 0 })
    }

    invariant every other: Size? {
      @potential_before(other, at) + @quorums.write <= @computers
        or @seats_before(other, at) < @quorums.smaller()
    }

    region = @links.regions[at]
    voters[region] += building.potential_voters()
    seats[region] += building.nodes.size
    if voters[region] >= witnesses and seats[region] >= smaller_quorum {
      proof counts_grow(self, region, at + 1, @buildings.size)
      return false
    }
  }

  true
}

proof fn counts_grow(network: Network, region: Size?, from: Int, to: Int) {
  require from <= to
  decreases to - from
  claim network.potential_before(region, from) <= network.potential_before(region, to)
  claim network.seats_before(region, from) <= network.seats_before(region, to)

  if from < to { counts_grow(network, region, from, to - 1) }
}

// Whoever votes within a building's reach is a potential voter of its region.
proof fn votes_are_potential(network: Network, origin: Int, end: Int, purpose: Purpose) {
  spec region = network.links.regions.get(origin)
  claim network.votes_before(origin, end, purpose) <= network.potential_before(region, end)
  claim network.writers_before(origin, end) <= network.potential_before(region, end)
  claim network.potential_before(region, end) <= network.seats_before(region, end)

  if end > 0 { votes_are_potential(network, origin, end - 1, purpose) }
}

pub proof fn a_quorum_means_work(network: Network, origin: Int, purpose: Purpose) {
  claim if network.votes_within_reach(origin, purpose) >= network.quorums.smaller() {
    not network.is_stopped()
  }

  votes_are_potential(network, origin, network.buildings.size, purpose)
}

// Whether potential voters were gained only in regions that had enough to admit their spares.
spec fn Network.gained_only_by_help(self, before: Network) -> Bool {
  @has_layout_of(before) and every at, building in @buildings {
    building.potential_voters() <= before.buildings[at].potential_voters()
      or before.can_admit_in(before.links.regions.get(at))
  }
}

proof fn stays_stopped(now: Network, before: Network) {
  require now.gained_only_by_help(before)
  claim now.keeps_stop_of(before)
}

pub proof fn only_recovery_helps(now: Network, before: Network) {
  require now.has_layout_of(before), now.nobody_recovered_since(before)
  claim now.keeps_stop_of(before)

  stays_stopped(now, before)
}

// The write quorum that backs a lost version is all spares, and those who wait for them. The rest
// are too few to admit a spare.
pub proof fn a_loss_stops(network: Network, slot: Slot, version: Size) {
  require network.is_safe(slot, version), not network.has_at_least(slot, version)
  claim network.is_stopped()
}
