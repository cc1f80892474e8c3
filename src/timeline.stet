// The outages that strike in the middle of one read or write.
import ./network { Outage }

// An operation's time passes in turns. Each of its rounds gives one turn to each building, whether
// or not that building can be reached.
pub data Interruption { after_turns: Size, outage: Outage }

// The next interruption is the last in `pending`.
pub type Timeline { turns: Size, pending: List<Interruption> }

pub fn Timeline.new(interruptions: [Interruption] = []) -> Timeline {
  Timeline { turns: 0, pending: interruptions.sorted_by(planned => planned.after_turns).reversed() }
}

// Returns the outages that strike just before the turn.
pub fn Timeline.begin_turn(edit self) -> List<Outage> {
  var due = List<Outage>()
  while @pending.last() is some(next) and next.after_turns <= @turns {
    due.push(next.outage)
    @pending.truncate(@pending.size - 1)
  }

  @turns += 1
  due
}

// The outages that the operation ended too soon to meet. They still have to strike, or the two
// schemes would go on with different outages.
pub fn Timeline.leftovers(self) -> List<Outage> {
  @pending.reversed().map(planned => planned.outage)
}
