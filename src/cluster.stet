// Reads and writes, as the computer that's asked carries them out.
import ./links { Link }
import ./network {
  Address, Network, Outage, Repair, a_loss_stops, a_quorum_means_work, blank_is_safe,
  version_is_stored, ready_in,
}
import ./node { Purpose, Request, Scheme }
import ./quorums { Quorums }
import ./replica { Entry, Slot }
import ./tally { Tally }
import ./timeline { Timeline }

// Why an operation stopped: the state of the computer that was asked, or the votes that it got.
pub type Obstacle =
  | down
  | catching_up
  | too_few_votes(votes: Size, needed: Size)
  | too_few_to_settle(votes: Size, needed: Size)  // A read needed more than a read quorum.

spec fn may_need(quorums: Quorums, purpose: Purpose, needed: Int) -> Bool {
  match purpose {
    :writing => needed == quorums.write
    :reading => needed == quorums.read or needed == max(quorums.read, quorums.write)
  }
}

spec fn Obstacle.is_real(self, network: Network, sender: Address, purpose: Purpose) -> Bool {
  match self {
    :down => network.suffers(:crash(sender))
    :catching_up => network.buildings.get(sender.building) is some(building)
      and building.nodes.get(sender.seat) is some(node)
      and node.state is :restarted | :rejoined
    :too_few_votes(votes, needed) => {
      network.votes_within_reach(sender.building, purpose) <= votes < needed
        and may_need(network.quorums, purpose, needed)
    }
    :too_few_to_settle(votes, needed) => {
      purpose is :reading
        and network.votes_within_reach(sender.building, purpose) <= votes < needed
        and needed == network.quorums.write > network.quorums.read
    }
  }
}

pub type WriteOutcome =
  | confirmed(copies: Size, ghosts: Size)
  | refused(Obstacle)   // The schedule was never sent.
  | in_doubt(Obstacle)  // It may be on some copies, so a later read may or may not find it.

pub type ReadOutcome =
  | found(Entry)  // This is blank if the furnace has no schedule.
  | refused(Obstacle)

// The histories below leave out the entry's mark.
pub data Written { slot: Slot, entry: Entry }

// A foundry under one way of voting, and what has been written to it.
pub type Cluster {
  pub readonly network: Network,

  // Each furnace's last confirmed version, from which the report tells whether a write was lost.
  pub readonly confirmed: Map<Slot, Size> = Map(),

  // These two histories are only for the claims, which say what a user can rely on.
  sent: ProofOnly<List<Written>> = proof_only([]),     // each write that wasn't refused, in order
  settled: ProofOnly<List<Written>> = proof_only([]),  // each entry that was confirmed or read
}
  // A later write has a higher version.
  claim every later in 0..@sent.size, earlier in 0..later {
    @sent[earlier].entry.version < @sent[later].entry.version
  }
  claim every written in @sent { @network.is_safe(:counter, written.entry.version) }
  claim every written in @settled { @network.is_safe(written.slot, written.entry.version) }
  claim every slot, version in @confirmed { @network.is_safe(slot, version) }

  // No copy holds a schedule that nobody wrote, or whose write was refused.
  claim every slot: Slot, entry: Entry {
    slot is :counter
      or not @network.stores(slot, entry)
      or @sent.has(Written { slot, entry: entry.unmarked() })
  }

  // No copy has a schedule marked as settled unless it was confirmed or read.
  claim every slot: Slot, entry: Entry {
    if entry.is_settled and @network.stores(slot, entry) {
      @settled.has(Written { slot, entry: entry.unmarked() })
    }
  }

  claim every method { @network.quorums == old @network.quorums }
  claim every method { (old @settled).is_prefix_of(@settled) }
  claim every method except [write, read] { @settled == old @settled }
  claim every method except [write] { @sent == old @sent and @confirmed == old @confirmed }
  claim every method { @network.has_layout_of(old @network) }
  claim every method except [repair] { @network.nobody_recovered_since(old @network) }

pub fn Cluster.new(scheme: Scheme, quorums: Quorums, sizes: [Size], links: [Link]) -> Cluster {
  claim result.sent.is_empty() and result.settled.is_empty() and result.confirmed.is_empty()
  claim result.network.quorums == quorums

  Cluster { network: Network(scheme, quorums, sizes, links) }
}

// Whether no disk, running or dead, has some furnace's last confirmed schedule or a later one.
pub fn Cluster.has_lost_a_write(self) -> Bool {
  claim result == any slot, version in @confirmed { not @network.has_at_least(slot, version) }
  claim if result { @network.is_stopped() }

  // A confirmed write stays backed by a write quorum, even once it's on no disk.
  prove every slot, version in @confirmed {
    @network.has_at_least(slot, version) or @network.is_stopped()
  } by {
    // That quorum is then all spares and those who wait for them, so the rest can't admit one.
    if not @network.has_at_least(slot, version) { a_loss_stops(@network, slot, version) }
  }

  @confirmed.any((slot, version) => not @network.any_disk_has_at_least(slot, version))
}

pub fn Cluster.strike(edit self, outage: Outage) {
  claim every other: Outage {
    @network.suffers(other) == (other == outage or (old @network).suffers(other))
  }

  // A cut leaves every computer, copy and ghost as it was.
  claim if outage is :cut(_) { identical(@network.buildings, old @network.buildings) }

  @network.strike(outage)
}

pub fn Cluster.repair(edit self, repair: Repair) {
  // A computer that becomes ready has all that was confirmed or read, or something newer.
  claim every at, building in @network.buildings, seat, node in building.nodes {
    spec was_ready =
      (old @network).buildings[at].nodes[seat].state is :ready and not repair.starts(at, seat)
    if node.state is :ready and not was_ready {
      every written in @settled { node.has_at_least(written.slot, written.entry.version) }
    }
  }

  // Those that the repair can reach catch up at once, if they can reach a read quorum.
  claim @network.is_recovered_around(repair.site())

  // A spare waits for its vote only while those that it can't copy from are a write quorum.
  claim @network.has_admitted_around(repair.site())

  // A spare has nothing from the old disk, except what it gets from another computer.
  claim if repair is :replace(address) { @network.owes_nothing_to(address, old @network) }

  // No repair brings back a foundry that has stopped.
  claim @network.is_stopped() or not (old @network).is_stopped()

  // A routine swap costs nothing.
  claim if repair is :replace(address) and (old @network).is_routine_for(address) {
    @network.buildings[address.building].nodes[address.seat].state is :ready
  }

  claim every outage: Outage {
    @network.suffers(outage) == ((old @network).suffers(outage) and not repair.ends(outage))
  }

  @network.repair(repair)
}

fn gather_quorum(
  edit network: Network,
  sender: Address,
  request: Request,
  needed: Size,
  edit timeline: Timeline,
) -> Tally {
  proved require may_need(network.quorums, request.purpose, needed)
  claim network.keeps_safe(old network) and network.stores_only(old network, request)
  claim network.nobody_recovered_since(old network)
  claim network.kept_to_plan(old network, old timeline, timeline)
  claim if fails Obstacle(obstacle) {
    obstacle is :down | :too_few_votes(_, _) and obstacle.is_real(network, sender, request.purpose)
  }

  claim if fails Obstacle(:too_few_votes(_, shown)) { shown == needed }
  claim if succeeds { network.node_at(sender).state is not :dead }
  claim if succeeds { not (old network).is_stopped() }
  claim if succeeds and request.purpose is :reading { ready_in(old network.buildings) >= needed }

  claim if succeeds {
    every version: Size {
      not (old network).is_safe(request.slot, version) or result.newest.version >= version
    }
  }

  claim if succeeds and needed >= network.quorums.write and request.entry is some(entry) {
    network.is_safe(request.slot, entry.version)
  }

  claim if succeeds and request.entry is some(entry) {
    network.has_at_least(request.slot, entry.version)
  }

  claim if succeeds and result.newest.version > 0 {
    (old network).stores(request.slot, result.newest)
      or request.carries(request.slot, result.newest)
  }

  proof a_quorum_means_work(network, sender.building, request.purpose)
  tally = network.send_round(sender, request, edit timeline)
  if network.node_at(sender).state is :dead { fail Obstacle.down }
  if not tally.has_quorum(request.purpose, needed) {
    fail Obstacle.too_few_votes(tally.copies + tally.ghosts, needed)
  }

  tally
}

// A quorum learns the version before any schedule carries it. Otherwise a write that was left in
// doubt could outrank a later one that was confirmed.
fn reserve_version(edit network: Network, sender: Address, edit timeline: Timeline) -> Size {
  claim if succeeds { result > 0 and network.is_safe(:counter, result) }
  claim if succeeds { not (old network).is_stopped() }
  claim if succeeds {
    every taken: Size { not (old network).is_safe(:counter, taken) or result > taken }
  }

  claim network.keeps_safe(old network) and network.nobody_recovered_since(old network)
  claim network.kept_to_plan(old network, old timeline, timeline)
  claim if fails Obstacle(obstacle) {
    obstacle is not :catching_up and obstacle.is_real(network, sender, :writing)
  }

  claim every slot: Slot, entry: Entry {
    (slot is :counter and not entry.is_settled)
      or not network.stores(slot, entry)
      or (old network).stores(slot, entry)
  }

  needed = network.quorums.write
  lookup = Request { purpose: :writing, slot: :counter }
  version = gather_quorum(edit network, sender, lookup, needed, edit timeline).newest.version + 1
  reservation = Request { ..lookup, entry: Entry { version, text: "" } }
  _ = gather_quorum(edit network, sender, reservation, needed, edit timeline)
  version
}

// Wherever marks matter, each running computer within reach has the entry marked, or a newer one.
spec fn is_marked_around(network: Network, sender: Address, slot: Slot, entry: Entry) -> Bool {
  network.quorums.write <= network.quorums.read
    or network.has_heard_around(sender.building, slot, entry.marked())
}

// Every running computer within the sender's reach has just been sent the entry. One that holds a
// newer schedule keeps that, and marks nothing.
fn mark_settled(
  edit network: Network,
  sender: Address,
  purpose: Purpose,
  slot: Slot,
  entry: Entry,
) {
  claim is_marked_around(network, sender, slot, entry)
  claim network.keeps_safe(old network) and network.nobody_recovered_since(old network)
  claim network.has_outages_of(old network)
  claim network.stores_only(old network, Request { purpose, slot, entry: entry.marked() })
  claim network.has_at_least(slot, entry.version)
    or not (old network).has_at_least(slot, entry.version)

  if network.quorums.use_marks() and entry.version > 0 {
    network.announce(sender.building, Request {
      purpose,
      slot,
      entry: Entry { ..entry, is_settled: true },
    })
  }
}

pub fn Cluster.write(
  edit self,
  sender: Address,
  furnace: Str,
  text: Str,
  edit timeline: Timeline,
) -> WriteOutcome {
  claim @network.kept_to_plan(old @network, old timeline, timeline)
  claim if result is :refused(_) {
    @sent == old @sent
  } else {
    @sent.size == (old @sent).size + 1
      and (old @sent).is_prefix_of(@sent)
      and @sent.last() is some(written)
      and written.slot == :schedule(furnace)
      and written.entry.text == text
  }

  claim if result is :confirmed(_, _) {
    @sent.last() is some(written)
      and @settled.has(written)
      and (@network.stores(written.slot, written.entry)
        or @network.stores(written.slot, written.entry.marked()))
      and is_marked_around(@network, sender, written.slot, written.entry)
  }

  // Only a write that's confirmed lets its schedule be marked.
  claim if result is :confirmed(_, _) {
    @sent.last() is some(written) and @settled == old @settled + [written]
  } else {
    @settled == old @settled
  }

  // A confirmed write becomes its furnace's last, and no other write changes those.
  claim every slot: Slot {
    if result is :confirmed(_, _) and slot == :schedule(furnace) {
      @sent.last() is some(written) and @confirmed.get(slot) == written.entry.version
    } else {
      @confirmed.get(slot) == (old @confirmed).get(slot)
    }
  }

  claim if (old @network).is_stopped() { result is :refused(_) }

  // A write fails only if its computer is dead, or has too few votes within its reach.
  claim if result is :refused(obstacle) | :in_doubt(obstacle) {
    obstacle is not :catching_up and obstacle.is_real(@network, sender, :writing)
  }

  claim before Network.send_round(_, from, _, _) { from == sender }

  version = reserve_version(edit @network, sender, edit timeline) catch obstacle {
    return :refused(obstacle)
  }

  spec written = Written { slot: :schedule(furnace), entry: Entry { version, text } }
  @sent = proof_only(@sent + [written])
  store = Request { purpose: :writing, slot: :schedule(furnace), entry: Entry { version, text } }
  needed = @network.quorums.write
  tally = gather_quorum(edit @network, sender, store, needed, edit timeline) catch obstacle {
    return :in_doubt(obstacle)
  }

  @confirmed[store.slot] = version
  @settled = proof_only(@settled + [written])
  mark_settled(edit @network, sender, :writing, store.slot, Entry { version, text })
  proof version_is_stored(@network, written.slot, version)
  prove every entry: Entry {
    not @network.stores(written.slot, entry)
      or entry.version < version
      or entry.unmarked() == written.entry
  }

  :confirmed(tally.copies, tally.ghosts)
}

// A schedule without a mark may be from a write that's in doubt. It's stored on a write quorum
// before it's shown, so that no later read can go back on it. One with a mark already has been, and
// where marks aren't used, any read quorum is large enough.
fn must_settle(newest: Entry, quorums: Quorums) -> Bool {
  quorums.use_marks() and newest.version > 0 and not newest.is_settled
}

spec fn stores_unmarked(network: Network, slot: Slot) -> Bool {
  any entry: Entry { network.stores(slot, entry) and not entry.is_settled }
}

fn read_slot(edit network: Network, sender: Address, slot: Slot, edit timeline: Timeline) -> Entry {
  claim if succeeds {
    every version: Size {
      not (old network).is_safe(slot, version) or result.version >= version
    }
  }

  claim if succeeds and not result.is_settled { network.is_safe(slot, result.version) }
  claim if succeeds { ready_in(old network.buildings) >= network.quorums.read }
  claim if succeeds { not (old network).is_stopped() }
  claim if succeeds { result.version == 0 or (old network).stores(slot, result) }
  claim network.keeps_safe(old network) and network.stores_nothing_new(old network)
  claim network.nobody_recovered_since(old network)
  claim network.kept_to_plan(old network, old timeline, timeline)
  claim if fails Obstacle(obstacle) {
    obstacle is not :catching_up and obstacle.is_real(network, sender, :reading)
  }

  claim if fails Obstacle(:too_few_votes(_, needed)) { needed == network.quorums.read }
  claim if fails Obstacle(:too_few_to_settle(_, _)) { stores_unmarked(old network, slot) }
  claim if succeeds { network.node_at(sender).state is not :dead }

  lookup = Request { purpose: :reading, slot }
  quorums = network.quorums
  entry = gather_quorum(edit network, sender, lookup, quorums.read, edit timeline).newest
  is_settling = must_settle(entry, quorums)
  needed = if is_settling { quorums.write } else { quorums.read }
  store = Request { ..lookup, entry }
  _ = gather_quorum(edit network, sender, store, needed, edit timeline) catch obstacle {
    if is_settling and obstacle is :too_few_votes(votes, _) {
      fail Obstacle.too_few_to_settle(votes, needed)
    }

    fail obstacle
  }

  proof blank_is_safe(network, slot)
  entry
}

pub fn Cluster.read(
  edit self,
  sender: Address,
  furnace: Str,
  edit timeline: Timeline,
) -> ReadOutcome {
  claim @network.kept_to_plan(old @network, old timeline, timeline)

  // The computer that answers had caught up before it was asked, and is still running.
  claim if result is :found(_) {
    (old @network).node_at(sender).state is :ready and @network.node_at(sender).state is :ready
  }

  // A read needs a read quorum of real computers running and caught up, whatever ghosts there are.
  claim if result is :found(_) { ready_in(old @network.buildings) >= @network.quorums.read }

  // Each of its rounds is a read's, so none counts a ghost or a copy that hasn't caught up.
  claim before Network.send_round(_, from, request, _) {
    from == sender and request.purpose is :reading
  }

  // A read finds nothing older than what was confirmed or read before, and only what was written.
  claim if result is :found(entry) {
    every earlier in old @settled {
      earlier.slot != :schedule(furnace) or entry.version >= earlier.entry.version
    }
  }

  claim if result is :found(entry) {
    spec found = Written { slot: :schedule(furnace), entry: entry.unmarked() }
    @settled == old @settled + [found] and (entry.version == 0 or @sent.has(found))
  } else {
    @settled == old @settled
  }

  claim if result is :found(entry) {
    is_marked_around(@network, sender, :schedule(furnace), entry)
  }

  claim if result is :refused(obstacle) { obstacle.is_real(@network, sender, :reading) }
  claim if (old @network).is_stopped() { result is :refused(_) }

  // It needs more than a read quorum only if some copy has a schedule without a mark.
  claim if result is :refused(:too_few_votes(_, needed)) { needed == @network.quorums.read }
  claim if result is :refused(:too_few_to_settle(_, _)) {
    stores_unmarked(old @network, :schedule(furnace))
  }

  if @network.node_at(sender).is_recovering() { return :refused(:catching_up) }
  entry = read_slot(edit @network, sender, :schedule(furnace), edit timeline) catch obstacle {
    return :refused(obstacle)
  }

  @settled = proof_only(@settled + [Written { slot: :schedule(furnace), entry: entry.unmarked() }])
  mark_settled(edit @network, sender, :reading, :schedule(furnace), entry)
  :found(entry)
}
