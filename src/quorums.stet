// How many votes a read and a write need, and which choices of those are safe.

// A read's votes all come from real computers that have caught up. A write's may be ghosts'.
pub data Quorums { read: Size, write: Size }

pub type Flaw = read_out_of_range | write_out_of_range | read_can_miss_write | write_can_miss_write

// Each write quorum shares a vote with every read quorum, and with every other write quorum.
pub spec fn Quorums.suit(self, computers: Int) -> Bool {
  1 <= @read <= computers
    and 1 <= @write <= computers
    and @read + @write > computers
    and 2 * @write > computers
}

// No read or write succeeds with fewer votes than this.
pub spec fn Quorums.smaller(self) -> Int { min(@read, @write) }

pub fn Quorums.flaw(self, computers: Size) -> Flaw? {
  claim (result is none) == @suit(computers)

  if not (1 <= @read <= computers) { return :read_out_of_range }
  if not (1 <= @write <= computers) { return :write_out_of_range }
  if @read + @write <= computers { return :read_can_miss_write }
  if 2 * @write <= computers { return :write_can_miss_write }
  none
}

// A mark only spares a read the write quorum. Where that's no larger, as under plain majority
// voting, no mark could change an outcome, so the simulation saves the time of making them.
pub fn Quorums.use_marks(self) -> Bool { @write > @read }

// How many computers a spare has to copy from. The rest are then fewer than a write quorum.
pub fn Quorums.witnesses(self, computers: Size) -> Size { computers - @write + 1 }

pub fn Quorums.majority(computers: Size) -> Quorums {
  // Any two majorities overlap, and no smaller number has that property.
  claim 2 * result.read > computers and 2 * (result.read - 1) <= computers
  claim result.write == result.read

  Quorums { read: computers / 2 + 1, write: computers / 2 + 1 }
}

// Each read quorum from 1 upward, with the smallest write quorum that it can't miss, for as long as
// that pair is allowed.
pub fn trade_offs(computers: Size) -> List<Quorums> {
  claim every at, quorums in result {
    quorums.read == at + 1 and quorums.read + quorums.write == computers + 1
  }

  claim every quorums in result { quorums.suit(computers) }
  claim every quorums: Quorums {
    if quorums.suit(computers) and quorums.read + quorums.write == computers + 1 {
      quorums.read <= result.size
    }
  }

  List.filled_by(computers.ceil_div(2), at => Quorums { read: at + 1, write: computers - at })
}

expect Quorums.majority(each(4, 5)) == Quorums { read: 3, write: 3 }
expect Quorums { read: 1, write: 1 }.flaw(1) is none
expect Quorums { read: each(1..=4), write: 4 }.flaw(4) is none
expect Quorums { read: each(0, 5), write: 4 }.flaw(4) == :read_out_of_range
expect Quorums { read: 4, write: each(0, 5) }.flaw(4) == :write_out_of_range
expect Quorums { read: 2, write: 3 }.flaw(5) == :read_can_miss_write
expect Quorums { read: 3, write: 2 }.flaw(4) == :write_can_miss_write
expect Quorums { read: each(2..=4), write: 3 }.witnesses(4) == 2
expect trade_offs(1) == [Quorums { read: 1, write: 1 }]
expect trade_offs(4) == [Quorums { read: 1, write: 4 }, Quorums { read: 2, write: 3 }]
