// Crashes and cut links.
part of network

pub type Outage = crash(Address) | cut(Link)

// Whether that computer is dead, or that link isn't working.
pub spec fn Network.suffers(self, outage: Outage) -> Bool {
  match outage {
    :crash(address) =>
      address.building < @buildings.size and @buildings[address.building].is_dead(address.seat)
    :cut(link) => not @links.working.has(link)
  }
}

pub spec fn Network.has_outages_of(self, before: Network) -> Bool {
  every outage: Outage { @suffers(outage) == before.suffers(outage) }
}

// Whether the new outages are just those that were planned for the turns between the two timelines.
pub spec fn Network.kept_to_plan(self, before: Network, start: Timeline, end: Timeline) -> Bool {
  end.plan == start.plan and end.turns >= start.turns and every outage: Outage {
    @suffers(outage) == (before.suffers(outage) or start.brings(outage, start.turns, end.turns))
  }
}

pub spec fn Network.nobody_recovered_since(self, before: Network) -> Bool {
  @buildings.size == before.buildings.size
    and every at, building in @buildings { building.nobody_recovered_since(before.buildings[at]) }
}

spec fn each_has_no_more_ready(now: [Building], before: [Building]) -> Bool {
  every at in 0..now.size {
    at < before.size and now[at].ready_count() <= before[at].ready_count()
  }
}

// What every outage promises: it may take votes away, but it revives nobody and changes no disk.
spec fn Network.only_lost_votes_since(self, before: Network) -> Bool {
  @computers == before.computers
    and each_keeps_backing(@buildings, before.buildings)
    and @keeps_safe(before)
    and each_has_no_more_ready(@buildings, before.buildings)
    and @gained_no_votes_since(before)
    and @nobody_recovered_since(before)
    and @stores_nothing_new(before)
    and every at, building in @buildings { building.has_disks_of(before.buildings[at]) }
}

pub fn Network.strike(edit self, outage: Outage) {
  claim @only_lost_votes_since(old self)
  claim every other: Outage {
    @suffers(other) == (other == outage or (old self).suffers(other))
  }

  match outage {
    :crash(address) => @buildings[address.building].crash(address.seat)
    :cut(link) => @links.cut(link)
  }
}

fn Network.strike_all(edit self, outages: [Outage]) {
  claim @only_lost_votes_since(old self)
  claim every other: Outage {
    @suffers(other) == (outages.has(other) or (old self).suffers(other))
  }

  for outage in outages { @strike(outage) }
}
