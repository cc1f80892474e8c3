// Reads and writes, as the computer that's asked carries them out.
import ./links { Link }
import ./network { Address, Network, Outage, Repair }
import ./node { Request, Scheme, has_vote }
import ./replica { Entry, Slot }
import ./tally { Tally }
import ./timeline { Timeline }

// Why an operation stopped: the state of the computer that was asked, or the votes that it got.
pub type Obstacle = down | catching_up | too_few_votes(Size)

pub type WriteOutcome =
  | confirmed(copies: Size, ghosts: Size)
  | refused(Obstacle)   // The schedule was never sent.
  | in_doubt(Obstacle)  // It may be on some copies, so a later read may or may not find it.

pub type ReadOutcome =
  | found(Entry)  // This is blank if the furnace has no schedule.
  | refused(Obstacle)

pub type Cluster { pub readonly network: Network }

pub fn Cluster.new(scheme: Scheme, sizes: [Size], links: [Link]) -> Cluster {
  Cluster { network: Network(scheme, sizes, links) }
}

pub fn Cluster.strike(edit self, outage: Outage) { @network.strike(outage) }

pub fn Cluster.repair(edit self, repair: Repair) { @network.repair(repair) }

fn gather_quorum(
  edit network: Network,
  sender: Address,
  request: Request,
  edit timeline: Timeline,
) -> Tally {
  tally = network.send_round(sender, request, edit timeline)
  if network.node_at(sender).state is :dead { fail Obstacle.down }
  if not tally.has_quorum(request.purpose, network.computers) {
    fail Obstacle.too_few_votes(tally.copies + tally.ghosts)
  }

  tally
}

// A quorum learns the version before any schedule carries it. Otherwise a write that was left in
// doubt could outrank a later one that was confirmed.
fn reserve_version(edit network: Network, sender: Address, edit timeline: Timeline) -> Size {
  lookup = Request { purpose: :writing, slot: :counter }
  version = gather_quorum(edit network, sender, lookup, edit timeline).newest.version + 1
  reservation = Request { ..lookup, entry: Entry { version, text: "" } }
  _ = gather_quorum(edit network, sender, reservation, edit timeline)
  version
}

pub fn Cluster.write(
  edit self,
  sender: Address,
  furnace: Str,
  text: Str,
  edit timeline: Timeline,
) -> WriteOutcome {
  version = reserve_version(edit @network, sender, edit timeline) catch obstacle {
    return :refused(obstacle)
  }

  store = Request { purpose: :writing, slot: :schedule(furnace), entry: Entry { version, text } }
  tally = gather_quorum(edit @network, sender, store, edit timeline) catch obstacle {
    return :in_doubt(obstacle)
  }

  :confirmed(tally.copies, tally.ghosts)
}

// The newest entry may be from a write that's in doubt. It's stored on a quorum before it's shown,
// so that no later read can go back on it.
fn read_slot(edit network: Network, sender: Address, slot: Slot, edit timeline: Timeline) -> Entry {
  lookup = Request { purpose: :reading, slot }
  entry = gather_quorum(edit network, sender, lookup, edit timeline).newest
  _ = gather_quorum(edit network, sender, Request { ..lookup, entry }, edit timeline)
  entry
}

pub fn Cluster.read(
  edit self,
  sender: Address,
  furnace: Str,
  edit timeline: Timeline,
) -> ReadOutcome {
  if @network.node_at(sender).is_recovering() { return :refused(:catching_up) }
  entry = read_slot(edit @network, sender, :schedule(furnace), edit timeline) catch obstacle {
    return :refused(obstacle)
  }

  :found(entry)
}
