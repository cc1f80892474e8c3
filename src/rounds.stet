// Takes one request to the buildings that its sender can reach, and counts their votes.
part of network

// Whether every running computer that `origin` reaches holds this entry, or a better one.
pub spec fn Network.has_heard_around(self, origin: Int, slot: Slot, entry: Entry) -> Bool {
  every at, building in @buildings {
    not @links.has_route(origin, at) or building.has_heard(slot, entry)
  }
}

pub spec fn Network.stores_only(self, before: Network, request: Request) -> Bool {
  every slot: Slot, entry: Entry {
    not @stores(slot, entry) or before.stores(slot, entry) or request.carries(slot, entry)
  }
}

// Takes a request to one building, and brings back its replies.
fn Network.carry(edit self, from: Size, to: Size, request: Request) -> Tally {
  // Neither the request nor a reply crosses a cut link.
  claim every sides: List<Size> {
    if sides.get(from) != sides.get(to)
        and every link in @links.working { not link.crosses(sides) } {
      identical(self, old self) and result == Tally()
    }
  }

  // Where there's a route, every computer that has a vote is heard, and so is every ghost.
  claim result.copies + result.ghosts == @votes_from(from, to, request.purpose)
  claim @gained_no_votes_since(old self)
  claim if @links.has_route(from, to) {
    result.copies == voters_in(@buildings[to].nodes, request.purpose)
  }

  claim if result.copies > 0 and request.entry is some(entry) {
    @has_at_least(request.slot, entry.version)
  }

  claim every slot: Slot, version: Size {
    @has_at_least(slot, version) or not (old self).has_at_least(slot, version)
  }

  claim every at, building in @buildings { at == to or identical(building, (old @buildings)[at]) }

  if @links.connects(from, to) { @buildings[to].deliver(request) } else { Tally() }
}

// Sends the request to each building in turn, and counts the replies of those that it reaches.
pub fn Network.send_round(
  edit self,
  sender: Address,
  request: Request,
  edit timeline: Timeline,
) -> Tally {
  spec votes = result.copies + result.ghosts
  claim @computers == old @computers
  claim result.ghosts == 0 or result.copies > 0
  claim if request.purpose is :reading {
    result.ghosts == 0 and result.copies <= ready_in(old @buildings)
  }

  claim result.newest.version == 0
    or (old self).stores(request.slot, result.newest)
    or request.carries(request.slot, result.newest)

  // Either quorum shows every safe version, and a write quorum makes safe what it stores.
  claim every version: Size {
    if votes >= @quorums.smaller() and (old self).is_safe(request.slot, version) {
      result.newest.version >= version
    }
  }

  claim if votes >= @quorums.write and request.entry is some(entry) {
    @is_safe(request.slot, entry.version)
  }

  claim if result.copies > 0 and request.entry is some(entry) {
    @has_at_least(request.slot, entry.version)
  }

  claim @keeps_safe(old self)
  claim @stores_only(old self, request)
  claim @nobody_recovered_since(old self)

  // Each outage strikes at its turn, and a round has a turn for each building unless its sender
  // dies.
  claim @kept_to_plan(old self, old timeline, timeline)
  claim @suffers(:crash(sender)) or timeline.turns == old timeline.turns + @buildings.size

  // It gets no vote that was out of reach when it began, and every one that's within reach when it
  // ends.
  claim votes <= (old self).votes_within_reach(sender.building, request.purpose)
  claim @suffers(:crash(sender)) or votes >= @votes_within_reach(sender.building, request.purpose)

  // Every message goes through `carry`, and starts from the sender's building.
  claim never uses Building.deliver except [Network.carry]
  claim before Network.carry(_, from, _, _) { from == sender.building }

  var tally = Tally()
  for at in 0..@buildings.size {
    invariant @kept_to_plan(old self, old timeline, timeline)
    invariant each_keeps_backing(@buildings, old @buildings)
    invariant each_has_no_more_ready(@buildings, old @buildings)
    invariant tally.copies + tally.ghosts >= @votes_before(sender.building, at, request.purpose)
    invariant @gained_no_votes_since(old self)
    invariant tally.copies + tally.ghosts
      <= (old self).votes_before(sender.building, at, request.purpose)

    // Whatever is stored was there before the round, or came with it.
    invariant @stores_only(old self, request)

    // So was whatever is shown.
    invariant tally.newest.version == 0
      or (old self).stores(request.slot, tally.newest)
      or request.carries(request.slot, tally.newest)

    // Outages only take readers away, so each that's counted was ready when the round began.
    invariant if request.purpose is :reading { tally.copies <= ready_in((old @buildings)[..at]) }
    invariant every version: Size {
      version <= tally.newest.version
        or tally.copies + tally.ghosts + backing_in((old @buildings)[..at], request.slot, version)
          <= seats_in((old @buildings)[..at])
    }

    invariant if request.entry is some(entry) {
      backing_in(@buildings[..at], request.slot, entry.version) >= tally.copies + tally.ghosts
    }

    spec calm = self
    @strike_all(timeline.begin_turn())
    proof disks_keep_versions(self, calm)
    proof backing_grows(@buildings[..at], calm.buildings[..at])
    if @node_at(sender).state is :dead { return Tally() }
    tally.add(@carry(sender.building, at, request))
    proof votes_shrink(self, calm, sender.building, at, request.purpose)
  }

  tally
}

// Sends the request to every building that `origin` reaches. It takes no turn, and needs no reply.
pub fn Network.announce(edit self, origin: Size, request: Request) {
  claim if request.entry is some(entry) { @has_heard_around(origin, request.slot, entry) }
  claim every slot: Slot, version: Size {
    @has_at_least(slot, version) or not (old self).has_at_least(slot, version)
  }

  claim @keeps_safe(old self)
  claim @stores_only(old self, request)
  claim @nobody_recovered_since(old self)
  claim @has_outages_of(old self)

  // Every message goes through `carry`, and starts from `origin`.
  claim never uses Building.deliver except [Network.carry]
  claim before Network.carry(_, from, _, _) { from == origin }

  for at in 0..@buildings.size { _ = @carry(origin, at, request) }
}

proof fn votes_shrink(now: Network, before: Network, origin: Int, end: Int, purpose: Purpose) {
  require now.gained_no_votes_since(before)
  claim now.votes_before(origin, end, purpose) <= before.votes_before(origin, end, purpose)

  if end > 0 { votes_shrink(now, before, origin, end - 1, purpose) }
}

proof fn disks_keep_versions(now: Network, before: Network) {
  require now.buildings.size == before.buildings.size
  require every at, building in now.buildings { building.has_disks_of(before.buildings[at]) }
  claim every slot: Slot, version: Size {
    now.has_at_least(slot, version) or not before.has_at_least(slot, version)
  }
}
