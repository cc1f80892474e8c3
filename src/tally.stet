// How the computer that runs a read or a write counts the replies.
import ./node { Purpose }
import ./replica { Entry, blank }

// The votes of real copies and of ghosts, and the newest entry among those copies. That's marked as
// settled if any of them had it marked.
pub data Tally { copies: Size, ghosts: Size, newest: Entry }

pub fn Tally.new() -> Tally { Tally { copies: 0, ghosts: 0, newest: blank() } }

pub fn Tally.add(edit self, other: Tally) {
  @copies += other.copies
  @ghosts += other.ghosts
  if other.newest.outranks(@newest) { @newest = other.newest }
}

pub fn Tally.has_quorum(self, purpose: Purpose, needed: Size) -> Bool {
  claim if purpose is :reading { result == (@copies >= needed) }
  claim if purpose is :writing { result == (@copies > 0 and @copies + @ghosts >= needed) }

  match purpose {
    :reading => @copies >= needed
    :writing => @copies >= 1 and @copies + @ghosts >= needed
  }
}

fn votes(copies: Size, ghosts: Size) -> Tally { Tally { copies, ghosts, newest: blank() } }

expect votes(1, 2).has_quorum(:writing, 3)
expect not votes(1, 1).has_quorum(:writing, 3)
expect not votes(0, 5).has_quorum(:writing, 3)
expect votes(3, 0).has_quorum(:reading, 3)
expect not votes(2, 3).has_quorum(:reading, 3)
