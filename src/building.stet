// The simulated network inside one building. It can't split, so whatever is sent on it reaches
// every computer there that's running. It knows nothing of links or of other buildings.
import ./node { Node, Purpose, Request, Roll, Scheme, Survey, has_vote }
import ./replica { Entry, Replica, Slot }
import ./tally { Tally }

pub type Building { pub readonly scheme: Scheme, pub readonly nodes: List<Node> }
  claim every seat, node in @nodes { node.seat == seat and node.scheme == @scheme }

  // Only a dead computer has a ghost.
  claim every node in @nodes {
    every ghost in node.ghosts { ghost < @nodes.size and @nodes[ghost].state is :dead }
  }

  claim has_its_ghosts(@nodes)
  claim misses_no_ghost(@nodes)

  // A restarted computer gets its vote back as soon as it may.
  claim every node in @nodes { node.state is not :restarted or must_wait(node, @nodes) }

spec fn must_wait(node: Node, nodes: [Node]) -> Bool {
  match node.scheme {
    :ghosts => may_lack_a_write(nodes)
    :majority => node.is_spare
  }
}

// With ghosts, a dead or replaced computer may be the only one with the last write, unless another
// still votes.
spec fn may_lack_a_write(nodes: [Node]) -> Bool {
  (any node in nodes { node.state is :dead or node.is_spare })
    and every node in nodes { not is_voting(node) }
}

pub spec fn is_voting(node: Node) -> Bool { has_vote(node.state, :writing) }

pub spec fn dead_in(nodes: [Node]) -> Int { nodes.count(node => node.state is :dead) }

pub spec fn voters_in(nodes: [Node], purpose: Purpose) -> Int {
  nodes.count(node => has_vote(node.state, purpose))
}

// With ghosts, the first voter has as many as there are dead computers. Nobody else has any.
spec fn has_its_ghosts(nodes: [Node]) -> Bool {
  every seat, node in nodes {
    node.ghosts.size
      == if node.scheme is :ghosts and nodes.find_where(is_voting) == seat {
        dead_in(nodes)
      } else {
        0
      }
  }
}

// A host has a ghost for every dead neighbor, and so it can't have two for any.
spec fn misses_no_ghost(nodes: [Node]) -> Bool {
  every host in nodes, seat, node in nodes {
    host.ghosts.is_empty() or node.state is not :dead or host.ghosts.has(seat)
  }
}

pub spec fn Building.ready_count(self) -> Int { @nodes.count(node => node.state is :ready) }

// The votes that the building can cast. With ghosts, one voter brings all of them to a write.
pub spec fn Building.votes(self, purpose: Purpose) -> Int {
  claim result >= 0

  if @scheme is :ghosts and purpose is :writing and voters_in(@nodes, :writing) > 0 {
    @nodes.size
  } else {
    voters_in(@nodes, purpose)
  }
}

// A spare answers for all that the old disk held, since it won't vote until it has what's safe.
spec fn answers_for(node: Node, slot: Slot, version: Int) -> Bool {
  node.is_spare or node.has_at_least(slot, version)
}

// How many of the building's votes can't be cast without showing this version, or a newer one.
// With ghosts that's all of them or none, since any voter may come to vote for its neighbors.
pub spec fn Building.backing(self, slot: Slot, version: Int) -> Int {
  claim 0 <= result <= @nodes.size

  match @scheme {
    :ghosts => if is_vouched_for(@nodes, slot, version) { @nodes.size } else { 0 }
    :majority => @nodes.count(node => answers_for(node, slot, version))
  }
}

spec fn is_vouched_for(nodes: [Node], slot: Slot, version: Int) -> Bool {
  (any node in nodes { answers_for(node, slot, version) })
    and every node in nodes { not is_voting(node) or node.has_at_least(slot, version) }
}

spec fn is_on_disk(nodes: [Node], slot: Slot, entry: Entry) -> Bool {
  entry.version > 0 and any node in nodes { node.replica.get(slot) == entry }
}

// Whether a real copy, running or not, holds this entry. A blank one doesn't count.
pub spec fn Building.stores(self, slot: Slot, entry: Entry) -> Bool {
  is_on_disk(@nodes, slot, entry)
}

// Whether a real copy, running or not, has this version of the slot, or a newer one.
pub spec fn Building.has_at_least(self, slot: Slot, version: Int) -> Bool {
  any node in @nodes { node.has_at_least(slot, version) }
}

// Whether a real copy other than the one in `seat` holds this entry.
pub spec fn Building.stores_apart_from(self, seat: Int, slot: Slot, entry: Entry) -> Bool {
  any at, node in @nodes { at != seat and node.replica.get(slot) == entry }
}

// Whether every running computer holds this entry, or a better one.
pub spec fn Building.has_heard(self, slot: Slot, entry: Entry) -> Bool {
  every node in @nodes {
    node.state is :dead or not entry.outranks(node.replica.get(slot))
  }
}

pub spec fn Building.keeps_backing_of(self, before: Building) -> Bool {
  @nodes.size == before.nodes.size
    and every slot: Slot, version: Size { @backing(slot, version) >= before.backing(slot, version) }
}

pub spec fn Building.stores_nothing_new(self, before: Building) -> Bool {
  every slot: Slot, entry: Entry { not @stores(slot, entry) or before.stores(slot, entry) }
}

pub spec fn Building.is_dead(self, seat: Size) -> Bool {
  seat < @nodes.size and @nodes[seat].state is :dead
}

pub spec fn Building.has_waiting_spare(self) -> Bool {
  any node in @nodes { node.is_spare and node.state is not :dead }
}

pub spec fn Building.has_caught_up(self) -> Bool {
  every node in @nodes { node.state is :ready | :dead }
}

// Each computer has died, or is in the state that it was, and the spares are the same.
pub spec fn Building.nobody_recovered_since(self, before: Building) -> Bool {
  @scheme == before.scheme and @nodes.size == before.nodes.size and every seat, node in @nodes {
    (node.state is :dead or node.state == before.nodes[seat].state)
      and node.is_spare == before.nodes[seat].is_spare
  }
}

pub spec fn Building.has_disks_of(self, before: Building) -> Bool {
  @nodes.size == before.nodes.size
    and every seat, node in @nodes { identical(node.replica, before.nodes[seat].replica) }
}

pub fn Building.new(scheme: Scheme, seats: Size) -> Building {
  claim result.nodes.size == seats
  claim every seat: Size { not result.is_dead(seat) }
  claim every slot: Slot, entry: Entry { not result.stores(slot, entry) }

  Building { scheme, nodes: List.filled_by(seats, seat => Node(scheme, seat)) }
}

fn call_roll(nodes: [Node]) -> Roll {
  claim (result.first_voter is not none) == any node in nodes { is_voting(node) }
  claim result.is_whole == every node in nodes { node.state is not :dead and not node.is_spare }

  Roll(nodes.map(node => node.answer_roll()))
}

// This has to follow every change of a node's state.
fn assign_ghosts(edit nodes: List<Node>) {
  require every seat, node in nodes { node.seat == seat }
  claim nodes.size == (old nodes).size
  claim every seat, node in nodes { node.matches_but_for_ghosts((old nodes)[seat]) }
  claim every node in nodes {
    every ghost in node.ghosts { ghost < nodes.size and nodes[ghost].state is :dead }
  }

  claim has_its_ghosts(nodes)
  claim misses_no_ghost(nodes)

  roll = call_roll(nodes)
  for edit node in nodes { node.hear_roll(roll) }
}

// Merges the replicas of the computers that are running.
fn pool_replicas(nodes: [Node]) -> Replica {
  claim every slot: Slot {
    every node in nodes {
      node.state is :dead or result.get(slot).version >= node.replica.get(slot).version
    }
  }

  claim every slot: Slot {
    result.get(slot).version == 0 or is_on_disk(nodes, slot, result.get(slot))
  }

  var pool = Replica()
  for node in nodes {
    if node.state is not :dead { pool.merge(node.replica) }
  }

  pool
}

// Each restarted computer copies from its running neighbors and rejoins, unless they have to wait.
fn rejoin_all(scheme: Scheme, edit nodes: List<Node>) {
  proved require every node in nodes { node.scheme == scheme }
  claim nodes.size == (old nodes).size
  claim every at, node in nodes { node.seat == (old nodes)[at].seat and node.scheme == scheme }
  claim every at, node in nodes {
    if (old nodes)[at].state is :restarted and not must_wait((old nodes)[at], old nodes) {
      node.state is :rejoined and not node.is_spare
    } else {
      identical(node, (old nodes)[at])
    }
  }

  claim every slot: Slot, entry: Entry {
    not is_on_disk(nodes, slot, entry) or is_on_disk(old nodes, slot, entry)
  }

  claim every at, node in nodes, slot: Slot {
    node.has_at_least(slot, (old nodes)[at].replica.get(slot).version)
  }

  claim every at, node in nodes, neighbor in old nodes, slot: Slot {
    node.state == (old nodes)[at].state
      or neighbor.state is :dead
      or node.has_at_least(slot, neighbor.replica.get(slot).version)
  }

  roll = call_roll(nodes)
  pool = pool_replicas(nodes)
  for edit node in nodes { node.rejoin(roll, pool) }
}

fn admit_all(edit nodes: List<Node>, survey: Survey) {
  claim nodes.size == (old nodes).size
  claim every at, node in nodes {
    node.seat == (old nodes)[at].seat and node.scheme == (old nodes)[at].scheme
  }

  claim every at, node in nodes {
    if (old nodes)[at].is_waiting_spare() {
      node.state is :rejoined
        and every slot: Slot { node.has_at_least(slot, survey.version_of(slot)) }
    } else {
      identical(node, (old nodes)[at])
    }
  }

  claim every slot: Slot, entry: Entry {
    not is_on_disk(nodes, slot, entry)
      or is_on_disk(old nodes, slot, entry)
      or entry == survey.replica.get(slot)
  }

  for edit node in nodes { node.admit(survey) }
}

pub fn Building.crash(edit self, seat: Size) {
  claim @keeps_backing_of(old self) and @stores_nothing_new(old self)
  claim @has_disks_of(old self)
  claim @ready_count() <= (old self).ready_count()
  claim every purpose: Purpose { @votes(purpose) <= (old self).votes(purpose) }
  claim @nobody_recovered_since(old self)
  claim every other: Size {
    @is_dead(other) == (other == seat or (old self).is_dead(other))
  }

  @nodes[seat].crash()
  assign_ghosts(edit @nodes)
}

// If this was the last computer that was missing, the others that were waiting rejoin too.
pub fn Building.restart(edit self, seat: Size) {
  claim @potential_voters() <= (old self).potential_voters()
  claim @keeps_backing_of(old self) and @stores_nothing_new(old self)
  claim @nodes[seat].state is not :ready
  claim every at, node in @nodes {
    (node.state is :ready) == (at != seat and (old @nodes)[at].state is :ready)
  }

  claim every other: Size {
    @is_dead(other) == (other != seat and (old self).is_dead(other))
  }

  @nodes[seat].restart()
  rejoin_all(@scheme, edit @nodes)
  assign_ghosts(edit @nodes)
}

// Leaves a spare in the seat, which is dead until it's started.
fn Building.take_out(edit self, seat: Size) {
  claim @potential_voters() <= (old self).potential_voters()
  claim @keeps_backing_of(old self) and @stores_nothing_new(old self)
  claim every slot: Slot, entry: Entry {
    not @stores(slot, entry) or (old self).stores_apart_from(seat, slot, entry)
  }

  claim every at, node in @nodes {
    node.state == if at == seat { :dead } else { (old @nodes)[at].state }
  }

  @nodes[seat].replace()
  assign_ghosts(edit @nodes)
}

// Puts a spare in the seat, and starts it.
pub fn Building.replace(edit self, seat: Size) {
  claim @potential_voters() <= (old self).potential_voters()
  claim @keeps_backing_of(old self) and @stores_nothing_new(old self)
  claim every slot: Slot, entry: Entry {
    not @stores(slot, entry) or (old self).stores_apart_from(seat, slot, entry)
  }

  claim every at, node in @nodes {
    (node.state is :ready) == (at != seat and (old @nodes)[at].state is :ready)
  }

  claim every other: Size {
    @is_dead(other) == (other != seat and (old self).is_dead(other))
  }

  @take_out(seat)
  @restart(seat)
}

pub fn Building.any_spare_is_waiting(self) -> Bool {
  claim result == @has_waiting_spare()

  @nodes.any(node => node.is_waiting_spare())
}

// How many computers would vote on writes if the dead restarted, with no help from other buildings.
pub fn Building.potential_voters(self) -> Size {
  claim voters_in(@nodes, :writing) <= result <= @nodes.size
  claim every purpose: Purpose { @votes(purpose) <= result }

  // Only spares, and those who wait for them, can back a version that no disk here has.
  claim every slot: Slot, version: Size {
    @has_at_least(slot, version) or result + @backing(slot, version) <= @nodes.size
  }

  match @scheme {
    :ghosts => {
      can_rejoin =
        @nodes.any(node => has_vote(node.state, :writing)) or @nodes.all(node => not node.is_spare)
      if can_rejoin { @nodes.size } else { 0 }
    }
    :majority => @nodes.count(node => not node.is_spare)
  }
}

// Each waiting spare gets its vote from the survey, and then its neighbors can rejoin by it.
pub fn Building.admit_spares(edit self, survey: Survey) {
  claim @nodes.size == (old @nodes).size and not @has_waiting_spare()
  claim every at, node in @nodes { (node.state is :ready) == ((old @nodes)[at].state is :ready) }
  claim every seat: Size { @is_dead(seat) == (old self).is_dead(seat) }
  claim every slot: Slot, version: Size {
    version > survey.version_of(slot)
      or @backing(slot, version) >= (old self).backing(slot, version)
  }

  claim every slot: Slot, entry: Entry {
    not @stores(slot, entry) or (old self).stores(slot, entry) or entry == survey.replica.get(slot)
  }

  admit_all(edit @nodes, survey)
  rejoin_all(@scheme, edit @nodes)
  assign_ghosts(edit @nodes)
}

// Broadcasts the request, and collects the replies.
pub fn Building.deliver(edit self, request: Request) -> Tally {
  spec votes = result.copies + result.ghosts
  claim result.copies == voters_in(@nodes, request.purpose)
  claim votes == @votes(request.purpose)
  claim every purpose: Purpose { @votes(purpose) == (old self).votes(purpose) }
  claim result.ghosts == 0 or result.copies > 0
  claim if request.purpose is :reading { result.ghosts == 0 and result.copies == @ready_count() }
  claim @ready_count() == (old self).ready_count()
  claim @nobody_recovered_since(old self)
  claim every seat: Size { @is_dead(seat) == (old self).is_dead(seat) }
  claim result.newest.version == 0 or @stores(request.slot, result.newest)

  // The votes that don't show a version are apart from those that back it.
  claim every version: Size {
    version <= result.newest.version or votes + @backing(request.slot, version) <= @nodes.size
  }

  claim if request.entry is some(entry) { @backing(request.slot, entry.version) >= votes }
  claim if request.entry is some(entry) { @has_heard(request.slot, entry) }
  claim if result.copies > 0 and request.entry is some(entry) {
    @has_at_least(request.slot, entry.version)
  }

  claim every slot: Slot, version: Size {
    @has_at_least(slot, version) or not (old self).has_at_least(slot, version)
  }

  claim @keeps_backing_of(old self)
  claim every slot: Slot, entry: Entry {
    not @stores(slot, entry) or (old self).stores(slot, entry) or request.carries(slot, entry)
  }

  var tally = Tally()
  for at, edit node in @nodes {
    invariant if @scheme is :ghosts
        and request.purpose is :writing
        and (old @nodes).find_where(is_voting) is some(host)
        and host < at {
      tally.ghosts == dead_in(old @nodes)
    } else {
      tally.ghosts == 0
    }

    invariant tally.ghosts == 0 or tally.copies > 0
    invariant every seat in 0..at {
      not has_vote(@nodes[seat].state, request.purpose)
        or @nodes[seat].replica.get(request.slot).version <= tally.newest.version
    }

    if node.receive(request) is some(reply) {
      tally.add(Tally { copies: 1, ghosts: reply.ghosts, newest: reply.entry })
    }
  }

  prove tally.copies == voters_in(@nodes, request.purpose)
  prove dead_in(@nodes) == dead_in(old @nodes)
  prove every purpose: Purpose { voters_in(@nodes, purpose) == voters_in(old @nodes, purpose) }
  proof each_votes_or_is_dead(self)
  proof voters_are_apart(self, request.purpose, request.slot, tally.newest.version)
  prove if request.entry is some(entry) {
    @backing(request.slot, entry.version) >= tally.copies + tally.ghosts
  } by {
    if request.entry is some(entry) {
      voters_back(self, request.purpose, request.slot, entry.version)
    }
  }

  tally
}

// Adds the replica of each computer that votes on writes. Ghosts have nothing to add.
pub fn Building.answer_survey(self, edit survey: Survey) {
  claim survey.copies == old survey.copies + voters_in(@nodes, :writing)
  claim every slot: Slot, version: Size {
    version <= survey.version_of(slot)
      or survey.copies - old survey.copies + @backing(slot, version) <= @nodes.size
  }

  claim every slot: Slot { survey.version_of(slot) >= (old survey).version_of(slot) }
  claim every slot: Slot {
    survey.replica.get(slot) == (old survey).replica.get(slot)
      or @stores(slot, survey.replica.get(slot))
  }

  for at, node in @nodes {
    invariant survey.copies == old survey.copies + voters_in(@nodes[..at], :writing)
    invariant every slot: Slot {
      every seat in 0..at {
        not is_voting(@nodes[seat])
          or @nodes[seat].replica.get(slot).version <= survey.version_of(slot)
      }
    }

    if has_vote(node.state, :writing) {
      survey.replica.merge(node.replica)
      survey.copies += 1
    }
  }
}

pub fn Building.catch_up(edit self, survey: Survey, read_quorum: Size) {
  claim @nodes.size == (old @nodes).size
  claim if survey.copies >= read_quorum {
    @has_caught_up()
  } else {
    voters_in(@nodes, :writing) == voters_in(old @nodes, :writing)
  }

  claim every seat: Size { @is_dead(seat) == (old self).is_dead(seat) }
  claim survey.copies >= read_quorum or @potential_voters() <= (old self).potential_voters()
  claim (old self).has_waiting_spare() or not @has_waiting_spare()
  claim every seat, node in @nodes {
    node.state is :ready or (old @nodes)[seat].state is not :ready
  }

  claim every seat, node in @nodes {
    if node.state is :ready and (old @nodes)[seat].state is not :ready {
      survey.copies >= read_quorum
        and every slot: Slot { node.has_at_least(slot, survey.version_of(slot)) }
    }
  }

  claim every slot: Slot, version: Size {
    if version <= survey.version_of(slot) or survey.copies < read_quorum {
      @backing(slot, version) >= (old self).backing(slot, version)
    }
  }

  claim every slot: Slot, entry: Entry {
    not @stores(slot, entry) or (old self).stores(slot, entry) or entry == survey.replica.get(slot)
  }

  for edit node in @nodes { node.catch_up(survey, read_quorum) }
  prove every at, node in @nodes {
    if survey.copies >= read_quorum and (old @nodes)[at].state is not :dead {
      node.state is :ready
    } else {
      node.state == (old @nodes)[at].state
    }
  }

  assign_ghosts(edit @nodes)
}

// With ghosts, nobody waits for a vote in a building that has a voter.
proof fn each_votes_or_is_dead(building: Building) {
  spec voters = voters_in(building.nodes, :writing)
  claim if building.scheme is :ghosts and voters > 0 {
    voters + dead_in(building.nodes) == building.nodes.size
  }
}

// If no voter has more than `newest`, the building can't both vote and back a later version.
proof fn voters_are_apart(building: Building, purpose: Purpose, slot: Slot, newest: Int) {
  require every node in building.nodes {
    not has_vote(node.state, purpose) or not node.has_at_least(slot, newest + 1)
  }

  spec voters = voters_in(building.nodes, purpose)
  claim voters + dead_in(building.nodes) <= building.nodes.size
  claim every version: Size {
    version <= newest or voters + building.backing(slot, version) <= building.nodes.size
  }

  claim every version: Size {
    if version > newest and voters > 0 and building.scheme is :ghosts {
      building.backing(slot, version) == 0
    }
  }
}

// If every running computer has the version, then all the votes that the building can cast back it.
proof fn voters_back(building: Building, purpose: Purpose, slot: Slot, version: Int) {
  require every node in building.nodes { node.state is :dead or node.has_at_least(slot, version) }

  spec voters = voters_in(building.nodes, purpose)
  claim building.backing(slot, version) >= voters
  claim if voters > 0 and building.scheme is :ghosts {
    building.backing(slot, version) == building.nodes.size
  }
}
