// The rules that each computer follows. A node acts only on its own state and on what it's sent.
import ./replica { Entry, Replica, Slot }

pub table Scheme | title: Str {
  ghosts         | "with ghosts"
  majority       | "plain majority"
}

pub type State =
  | dead
  | restarted  // It may lack writes that its ghost or an old disk voted for, so it has no vote.
  | rejoined   // It has every write that was voted for in its name, but may lack others.
  | ready      // It has caught up.

pub type Purpose = reading | writing

pub table has_vote(state: State, purpose: Purpose) -> Bool {
  :ready    | _        => true
  :rejoined | :writing => true
  _         | _        => false
}

// Asks what a slot holds. If there's an entry, the node stores that first.
pub data Request { purpose: Purpose, slot: Slot, entry: Entry? = none }

pub spec fn Request.carries(self, slot: Slot, entry: Entry) -> Bool {
  @slot == slot and @entry == entry
}

// A node's vote, and the votes of the ghosts that it hosts. A ghost adds no data to it.
pub data Reply { entry: Entry, ghosts: Size }

// The merged contents of some real copies, and how many those were.
pub data Survey { replica: Replica, copies: Size }

pub spec fn Survey.version_of(self, slot: Slot) -> Int { @replica.get(slot).version }

// A node's seat is its position in its building, and each of its ghosts is a neighbor's seat. It
// counts as a spare until it first gets a vote, and that's noted on its disk.
pub type Node {
  pub readonly scheme: Scheme,
  pub readonly seat: Size,
  pub readonly state: State,
  pub readonly replica: Replica,
  pub readonly is_spare: Bool = false,
  pub readonly ghosts: List<Size>,
}
  // Catching up is the only way to become ready.
  claim every method except [catch_up] { @state is not :ready or old @state is :ready }

  // A spare has no vote.
  claim not @is_spare or @state is :dead | :restarted

pub fn Node.new(scheme: Scheme, seat: Size) -> Node {
  Node { scheme, seat, state: :ready, replica: Replica(), ghosts: [] }
}

// Whether the node has this version of the slot, or a newer one.
pub spec fn Node.has_at_least(self, slot: Slot, version: Int) -> Bool {
  @replica.get(slot).version >= version
}

pub spec fn Node.matches_but_for_ghosts(self, other: Node) -> Bool {
  @scheme == other.scheme
    and @seat == other.seat
    and @state == other.state
    and identical(@replica, other.replica)
    and @is_spare == other.is_spare
}

// Only the disk survives.
pub fn Node.crash(edit self) {
  @state = :dead
  @ghosts = []
}

pub fn Node.restart(edit self) {
  @state = :restarted
  @ghosts = []
}

// Only the seat survives. The spare has yet to be started.
pub fn Node.replace(edit self) {
  @crash()
  @replica = Replica()
  @is_spare = true
}

// What a running node says of itself at a roll call.
pub data Answer { state: State, is_spare: Bool }

pub fn Node.answer_roll(self) -> Answer? {
  if @state is :dead { none } else { Answer { state: @state, is_spare: @is_spare } }
}

pub fn is_voter(answer: Answer?) -> Bool { answer is some(said) and has_vote(said.state, :writing) }

// Each seat's answer to a roll call of one building. That network can't split, so a silent seat is
// dead. Silence from another building proves nothing, and is never part of a roll. Every node there
// would draw the same conclusions, so they're drawn once.
pub type Roll {
  pub readonly answers: List<Answer?>,
  pub readonly first_voter: Int?,
  pub readonly is_whole: Bool,  // Every seat answered, and none of them is a spare.
}
  claim @first_voter == @answers.find_where(is_voter)
  claim @is_whole == @answers.all(answer => answer is some(said) and not said.is_spare)

pub fn Roll.new(take answers: List<Answer?>) -> Roll {
  claim result.answers == answers

  Roll {
    first_voter: answers.find_where(is_voter),
    is_whole: answers.all(answer => answer is some(said) and not said.is_spare),
    answers,
  }
}

// The first voter hosts all the ghosts, so that no seat gets two.
pub fn Node.hear_roll(edit self, roll: Roll) {
  claim @matches_but_for_ghosts(old self)
  claim every ghost in @ghosts { ghost < roll.answers.size and roll.answers[ghost] is none }
  claim if @scheme is :ghosts and roll.first_voter == @seat {
    @ghosts.size == roll.answers.count(answer => answer is none)
      and every seat, answer in roll.answers { answer is not none or @ghosts.has(seat) }
  } else {
    @ghosts.is_empty()
  }

  @ghosts = []
  if @scheme is not :ghosts or roll.first_voter != @seat { return }

  for seat, answer in roll.answers {
    if answer is none { @ghosts.push(seat) }
  }
}

// A node that has restarted gets its vote in one of three ways: `rejoin`, `admit` or `catch_up`.
// Each has its own reason to know that `source` has every write that was voted for in its name.
fn Node.gain_vote(edit self, source: Replica) {
  @replica.merge(source)
  @state = :rejoined
  @is_spare = false
}

// A ghost's vote always leaves with its host's, after every running neighbor has stored the write.
// So a neighbor that still votes has all that the building voted for. So has the building as a
// whole, unless a disk has been replaced. Without ghosts, a computer answers only for its own disk.
fn Node.can_rejoin(self, roll: Roll) -> Bool {
  match @scheme {
    :ghosts => roll.first_voter is not none or roll.is_whole
    :majority => not @is_spare
  }
}

// Gets a vote from the node's own building. `neighbors` merges the replicas of all who answered the
// roll.
pub fn Node.rejoin(edit self, roll: Roll, neighbors: Replica) {
  if @state is :restarted and @can_rejoin(roll) { @gain_vote(neighbors) }
}

// A spare is waiting whenever it's running, since it stops being a spare as soon as it has a vote.
pub fn Node.is_waiting_spare(self) -> Bool { @is_spare and @state is :restarted }

// Gets a spare its vote from a survey of so many voters that one of them has each confirmed write.
pub fn Node.admit(edit self, survey: Survey) {
  if @is_waiting_spare() { @gain_vote(survey.replica) }
}

pub fn Node.is_recovering(self) -> Bool { @state is :restarted | :rejoined }

// Makes the node ready for reads, which also gives it a vote if it had none. The survey is of
// computers that vote on writes, so if they're a read quorum, one of them has each confirmed write.
pub fn Node.catch_up(edit self, survey: Survey, read_quorum: Size) {
  // A node becomes ready only with all that a read quorum holds.
  claim if @state != old @state {
    survey.copies >= read_quorum and every slot: Slot {
      @replica.get(slot).version >= survey.replica.get(slot).version
    }
  }

  // It needs nothing more than that.
  claim if old @state is :restarted | :rejoined and survey.copies >= read_quorum {
    @state is :ready
  } else {
    identical(self, old self)
  }

  if @is_recovering() and survey.copies >= read_quorum {
    @gain_vote(survey.replica)
    @state = :ready
  }
}

// A running node stores what it's sent even if it has no vote, since its neighbors may rely on it.
pub fn Node.receive(edit self, request: Request) -> Reply? {
  claim if request.purpose is :reading and result is some(reply) {
    @state is :ready and reply.ghosts == 0
  }

  if @state is :dead { return none }
  if request.entry is some(entry) { @replica.keep(request.slot, entry) }
  if not has_vote(@state, request.purpose) { return none }

  ghosts = match request.purpose {
    :reading => 0
    :writing => @ghosts.size
  }

  Reply { entry: @replica.get(request.slot), ghosts }
}
