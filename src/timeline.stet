// The outages that strike in the middle of one read or write.
import ./network { Outage }

// An operation's time passes in turns. Each of its rounds gives one turn to each building, whether
// or not that building can be reached.
pub data Interruption { after_turns: Size, outage: Outage }

// `plan` keeps all the interruptions, past and pending, for the claims.
pub type Timeline {
  pub readonly turns: Size,
  pub readonly plan: ProofOnly<List<Interruption>>,
  pending: List<Interruption>,
}
  claim every planned: Interruption {
    @pending.has(planned) == (@plan.has(planned) and planned.after_turns >= @turns)
  }

  // The next interruption is the last.
  claim every later in 0..@pending.size, earlier in 0..later {
    @pending[earlier].after_turns >= @pending[later].after_turns
  }

// Whether the outage is planned for one of the turns in `from..to`.
pub spec fn Timeline.brings(self, outage: Outage, from: Int, to: Int) -> Bool {
  any planned in @plan {
    planned.outage == outage and from <= planned.after_turns < to
  }
}

pub fn Timeline.new(interruptions: [Interruption] = []) -> Timeline {
  claim result.turns == 0 and result.plan == interruptions

  pending = interruptions.sorted_by(planned => planned.after_turns).reversed()
  Timeline { turns: 0, plan: proof_only(interruptions), pending }
}

// Returns the outages that strike just before the turn.
pub fn Timeline.begin_turn(edit self) -> List<Outage> {
  claim @turns == old @turns + 1 and @plan == old @plan
  claim every outage: Outage { result.has(outage) == @brings(outage, old @turns, @turns) }

  var due = List<Outage>()
  while @pending.last() is some(next) and next.after_turns <= @turns {
    invariant every at in @pending.size..(old @pending).size { due.has((old @pending)[at].outage) }

    due.push(next.outage)
    @pending.truncate(@pending.size - 1)
  }

  @turns += 1
  due
}

// The outages that the operation ended too soon to meet. They still have to strike, or the two
// schemes would go on with different outages.
pub fn Timeline.leftovers(self) -> List<Outage> {
  claim every outage: Outage {
    result.has(outage)
      == any planned in @plan { planned.outage == outage and planned.after_turns >= @turns }
  }

  @pending.reversed().map(planned => planned.outage)
}
