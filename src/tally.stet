// How the computer that runs a read or a write counts the replies.
import ./node { Purpose, majority_of }
import ./replica { Entry, blank }

// The votes of real copies and of ghosts, and the newest entry among those copies.
pub data Tally { copies: Size, ghosts: Size, newest: Entry }

pub fn Tally.new() -> Tally { Tally { copies: 0, ghosts: 0, newest: blank() } }

pub fn Tally.add(edit self, other: Tally) {
  @copies += other.copies
  @ghosts += other.ghosts
  if other.newest.version > @newest.version { @newest = other.newest }
}

pub fn Tally.has_quorum(self, purpose: Purpose, computers: Size) -> Bool {
  claim if purpose is :reading { result == (2 * @copies > computers) }
  claim if purpose is :writing {
    result == (@copies > 0 and 2 * (@copies + @ghosts) > computers)
  }

  match purpose {
    :reading => @copies >= majority_of(computers)
    :writing => @copies >= 1 and @copies + @ghosts >= majority_of(computers)
  }
}

fn votes(copies: Size, ghosts: Size) -> Tally { Tally { copies, ghosts, newest: blank() } }

expect votes(1, 2).has_quorum(:writing, 5)
expect not votes(1, 1).has_quorum(:writing, 4)
expect not votes(0, 5).has_quorum(:writing, 5)
expect votes(3, 0).has_quorum(:reading, 5)
expect not votes(2, 3).has_quorum(:reading, 5)
