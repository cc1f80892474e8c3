// Restarts, replacements and mended links, and how computers catch up after them.
part of network

pub type Repair = restart(Address) | replace(Address) | mend(Link)

pub spec fn Repair.ends(self, outage: Outage) -> Bool {
  match self {
    :restart(address) | :replace(address) => outage == :crash(address)
    :mend(link) => outage == :cut(link)
  }
}

pub spec fn Repair.starts(self, building: Int, seat: Int) -> Bool {
  self is :restart(address) | :replace(address)
    and address.building == building
    and address.seat == seat
}

// The building that it happens in, or one end of the link.
pub spec fn Repair.site(self) -> Int {
  match self {
    :restart(address) | :replace(address) => address.building
    :mend(link) => link.low
  }
}

// Whether a building that `origin` has a route to holds this entry.
spec fn is_within_reach(
  buildings: [Building],
  links: Links,
  origin: Int,
  slot: Slot,
  entry: Entry,
) -> Bool {
  any at, building in buildings { links.has_route(origin, at) and building.stores(slot, entry) }
}

// Whether each building got all that it holds from itself, or from one that it has a route to.
spec fn Network.copied_only_along_routes(self, before: Network) -> Bool {
  every at, building in @buildings, slot: Slot, entry: Entry {
    not building.stores(slot, entry) or is_within_reach(before.buildings, @links, at, slot, entry)
  }
}

// What every stage of recovery promises: it copies only what it can reach, and leaves safe what was
// safe.
spec fn Network.recovered_soundly_from(self, before: Network) -> Bool {
  @has_layout_of(before)
    and @stores_nothing_new(before)
    and @copied_only_along_routes(before)
    and @keeps_safe(before)
}

pub spec fn Network.is_matched_by(self, node: Node) -> Bool {
  every slot: Slot, version: Size {
    not @is_safe(slot, version) or node.has_at_least(slot, version)
  }
}

// Whether each computer that has become ready has every version that was safe.
spec fn Network.caught_up_fully_since(self, before: Network) -> Bool {
  every at, building in @buildings, seat, node in building.nodes {
    if node.state is :ready and before.buildings[at].nodes[seat].state is not :ready {
      before.is_matched_by(node)
    }
  }
}

// The real computers that vote on writes in the building `at`, if `origin` has a route to it.
spec fn Network.writers_in(self, origin: Int, at: Int) -> Int {
  if @buildings.get(at) is some(building) and @links.has_route(origin, at) {
    voters_in(building.nodes, :writing)
  } else {
    0
  }
}

spec fn Network.writers_before(self, origin: Int, end: Int) -> Int {
  if end <= 0 {
    0
  } else {
    @writers_before(origin, end - 1) + @writers_in(origin, end - 1)
  }
}

// Whether each running computer that `origin` reaches has caught up, or has too few to ask.
pub spec fn Network.is_recovered_around(self, origin: Int) -> Bool {
  @writers_before(origin, @buildings.size) < @quorums.read or every at, building in @buildings {
    not @links.has_route(origin, at) or building.has_caught_up()
  }
}

// Whether `origin` reaches no waiting spare, or else the computers that one couldn't copy from are
// a write quorum.
pub spec fn Network.has_admitted_around(self, origin: Int) -> Bool {
  @computers - @writers_before(origin, @buildings.size) >= @quorums.write
    or every at, building in @buildings {
      not @links.has_route(origin, at) or not building.has_waiting_spare()
    }
}

// Whether there are other computers, and all of them are caught up and within this one's reach.
pub spec fn Network.is_routine_for(self, address: Address) -> Bool {
  @computers > 1 and every at, building in @buildings {
    @links.has_route(address.building, at) and every seat, node in building.nodes {
      node.state is :ready or (at == address.building and seat == address.seat)
    }
  }
}

// Whether every entry on every disk was held, before, by a computer other than the one at
// `address`.
pub spec fn Network.owes_nothing_to(self, address: Address, before: Network) -> Bool {
  every slot: Slot, entry: Entry {
    not @stores(slot, entry) or any at, building in before.buildings {
      if at == address.building {
        building.stores_apart_from(address.seat, slot, entry)
      } else {
        building.stores(slot, entry)
      }
    }
  }
}

spec fn Network.keeps_ready(self, before: Network) -> Bool {
  @buildings.size == before.buildings.size and every at, building in @buildings {
    building.nodes.size == before.buildings[at].nodes.size and every seat, node in building.nodes {
      node.state is :ready or before.buildings[at].nodes[seat].state is not :ready
    }
  }
}

// Only a repair can bring a read quorum within reach, so that's when computers try to catch up.
pub fn Network.repair(edit self, repair: Repair) {
  // A computer that becomes ready has every safe version.
  claim every at, building in @buildings, seat, node in building.nodes {
    spec was_ready =
      (old @buildings)[at].nodes[seat].state is :ready and not repair.starts(at, seat)
    if node.state is :ready and not was_ready { (old self).is_matched_by(node) }
  }

  claim if repair is :replace(address) { @owes_nothing_to(address, old self) }
  claim if repair is :replace(address) and (old self).is_routine_for(address) {
    @node_at(address).state is :ready
  }

  claim @is_recovered_around(repair.site()) and @has_admitted_around(repair.site())
  claim @recovered_soundly_from(old self) and @keeps_stop_of(old self)
  claim every outage: Outage {
    @suffers(outage) == ((old self).suffers(outage) and not repair.ends(outage))
  }

  match repair {
    :restart(address) => @buildings[address.building].restart(address.seat)
    :replace(address) => @buildings[address.building].replace(address.seat)
    :mend(link) => @links.mend(link)
  }

  proof stays_stopped(self, old self)
  proof backing_grows(@buildings, old @buildings)
  origin = match repair {
    :restart(address) | :replace(address) => address.building
    :mend(link) => link.low
  }

  @recover_around(origin)
  prove if repair is :replace(address) and (old self).is_routine_for(address) {
    @node_at(address).state is :ready
  } by {
    if repair is :replace(address) {
      prove @is_routine_for(address)
      routine_swap_catches_up(self, address)
    }
  }
}

// Voters that are too few to catch up from may still be enough for a spare's vote, which may then
// complete a read quorum.
fn Network.recover_around(edit self, origin: Size) {
  claim @is_recovered_around(origin) and @has_admitted_around(origin)
  claim @keeps_ready(old self)
  claim @recovered_soundly_from(old self) and @keeps_stop_of(old self)
  claim @has_outages_of(old self)
  claim @caught_up_fully_since(old self)

  voters = @catch_up_around(origin)
  if @quorums.witnesses(@computers) <= voters < @quorums.read
      and @buildings.any(building => building.any_spare_is_waiting()) {
    @admit_spares_around(origin)
    prove @keeps_safe(old self)
    _ = @catch_up_around(origin)
  }
}

fn Network.admit_spares_around(edit self, origin: Size) {
  proved require @writers_before(origin, @buildings.size) >= @quorums.witnesses(@computers)
  claim every at, building in @buildings {
    not @links.has_route(origin, at) or not building.has_waiting_spare()
  }

  claim @recovered_soundly_from(old self) and @keeps_stop_of(old self)
  claim @has_outages_of(old self)
  claim every at, building in @buildings, seat, node in building.nodes {
    (node.state is :ready) == ((old @buildings)[at].nodes[seat].state is :ready)
  }

  survey = @survey(origin)
  for at in 0..@buildings.size {
    if @links.connects(origin, at) { @buildings[at].admit_spares(survey) }
  }

  proof routes_stay_in_regions(@links)
  proof votes_are_potential(old self, origin, @buildings.size, :writing)
  proof stays_stopped(self, old self)
}

fn Network.survey(self, origin: Size) -> Survey {
  claim result.copies == @writers_before(origin, @buildings.size)

  // A survey has every safe version if those that it leaves out are fewer than a write quorum, as
  // they are for a read quorum.
  claim every slot: Slot, version: Size {
    if result.copies + @quorums.write > @computers and @is_safe(slot, version) {
      result.version_of(slot) >= version
    }
  }

  claim every slot: Slot {
    result.version_of(slot) == 0 or @stores(slot, result.replica.get(slot))
  }

  claim every slot: Slot {
    result.version_of(slot) == 0
      or is_within_reach(@buildings, @links, origin, slot, result.replica.get(slot))
  }

  var survey = Survey { replica: Replica(), copies: 0 }
  for at, building in @buildings {
    invariant every slot: Slot, version: Size {
      version <= survey.version_of(slot)
        or survey.copies + backing_in(@buildings[..at], slot, version) <= seats_in(@buildings[..at])
    }

    if @links.connects(origin, at) { building.answer_survey(edit survey) }
  }

  survey
}

// Every computer that `origin` can reach would get the same survey, so they share one. Returns the
// number of voters in it.
fn Network.catch_up_around(edit self, origin: Size) -> Size {
  claim result == (old self).writers_before(origin, @buildings.size)
  claim if result >= @quorums.read {
    every at, building in @buildings {
      not @links.has_route(origin, at) or building.has_caught_up()
    }
  } else {
    result == @writers_before(origin, @buildings.size) and (old self).keeps_ready(self)
  }

  claim @keeps_ready(old self)
  claim every at, building in @buildings {
    (old @buildings)[at].has_waiting_spare() or not building.has_waiting_spare()
  }

  claim @is_recovered_around(origin)
  claim @recovered_soundly_from(old self) and @keeps_stop_of(old self)
  claim @has_outages_of(old self)
  claim @caught_up_fully_since(old self)

  survey = @survey(origin)

  // A read quorum can't miss a safe version, so whoever catches up from one has them all.
  prove every slot: Slot, version: Size {
    if survey.copies >= @quorums.read and @is_safe(slot, version) {
      survey.version_of(slot) >= version
    }
  }

  for at in 0..@buildings.size {
    invariant @caught_up_fully_since(old self)
    invariant @recovered_soundly_from(old self)
    invariant if survey.copies >= @quorums.read {
      every done in 0..at {
        not @links.has_route(origin, done) or @buildings[done].has_caught_up()
      }
    } else {
      every other: Int {
        @writers_in(origin, other) == (old self).writers_in(origin, other)
      }
    }

    invariant every other, building in @buildings {
      (survey.copies >= @quorums.read and @links.has_route(origin, other))
        or building.potential_voters() <= (old @buildings)[other].potential_voters()
    }

    if @links.connects(origin, at) { @buildings[at].catch_up(survey, @quorums.read) }
  }

  proof routes_stay_in_regions(@links)
  proof votes_are_potential(old self, origin, @buildings.size, :writing)
  prove survey.copies < @quorums.read or (old self).can_admit_in(@links.regions.get(origin))
  proof stays_stopped(self, old self)
  survey.copies
}

// In a routine swap, every computer votes on writes, except perhaps the spare.
proof fn count_routine_writers(network: Network, spare: Address, end: Int) {
  require network.is_routine_for(spare), 0 <= end <= network.buildings.size
  require spare.building < network.buildings.size
  require spare.seat < network.buildings[spare.building].nodes.size

  spec is_missing =
    spare.building < end and not is_voting(network.buildings[spare.building].nodes[spare.seat])
  claim network.writers_before(spare.building, end)
    == seats_in(network.buildings[..end]) - if is_missing { 1 } else { 0 }

  if end > 0 { count_routine_writers(network, spare, end - 1) }
}

// The others are enough for the spare's vote, and with it they're enough for any read quorum.
proof fn routine_swap_catches_up(network: Network, spare: Address) {
  require spare.building < network.buildings.size
  require spare.seat < network.buildings[spare.building].nodes.size
  require network.is_routine_for(spare), not network.suffers(:crash(spare))
  require network.has_admitted_around(spare.building), network.is_recovered_around(spare.building)
  claim network.buildings[spare.building].nodes[spare.seat].state is :ready

  count_routine_writers(network, spare, network.buildings.size)
}
