# Notes

## Rules that must always hold
1. Under any quorums that are accepted, a read never gives me an older schedule than one that was
   confirmed or read before, nor one that nobody wrote or whose write was refused.
2. A ghost never counts toward a read, whatever the quorums.
3. Every confirmed write reaches at least one real copy. Only a replacement can take a copy away,
   and a confirmed write is never lost without my being told.
4. A computer that is merely unreachable never gets a ghost.
5. A restarted computer or a spare catches up before it answers any read.
6. A spare has nothing from the old disk, except what it gets from another computer. If there are
   other computers, and all of them are caught up and within its reach, it has caught up in the step
   that puts it in.
7. No computer marks a schedule as settled unless it was confirmed or read.
8. The comparison is fair: both ways of voting meet the same outages, and neither refuses an
   operation that it has the votes for. Chosen quorums apply only to the side with ghosts. Each row
   of a sweep has just the successes, and the stop, of an ordinary run with that way of voting.
9. No read or write succeeds after the step at which its way of voting is said to have stopped.

## Other rules

### Reading a scenario
- Only a scenario's first mistake is reported.
- A building after the `quorums` line is the mistake, and not that line's numbers, unless they're
  wrong both with and without the late buildings. A link may follow that line.
- A line ends with LF or CR LF. A CR by itself is a space, and doesn't end a comment or a schedule.
- Names are case-sensitive words, and any Unicode space parts them.
- A digit that begins a computer's name has to be a decimal one, so `²` and `Ⅳ` won't do. The rule
  for that name isn't for the names of buildings or furnaces.

### Outages and recovery
- Buildings have no links but those that are listed. Traffic passes through a building even if all
  of its computers are dead.
- Restarting a running computer reboots it. Crashing a dead one, cutting a cut link or mending a
  working one does nothing.
- The computers on one line crash or restart one after another.
- Recovery takes no time: it happens as soon as a restart, a replacement or a mend allows it.
- A spare that crashes or restarts before it has had a vote is still a spare. Once it has had one,
  it's like any other computer.

### Reads and writes
- A running computer stores what it's sent, and will run a write, even before it has a vote.
- An `after` outage that its operation ends too soon to meet strikes only once the schedule has been
  marked as settled, if the operation succeeded.
- A computer that holds a newer schedule marks nothing. A mark is copied even to one that already
  has the schedule, and even by the second round of a read that then fails.

### The report
- A step lists only the computers that stand differently at its end.
- A write that's in doubt counts as a failure in the totals. It never outranks a later write, and
  it's never reported as lost, even if a read has found it.
- A confirmed write is lost even if an older one with the same words survives.
- Whether a layout could ever read or write is judged for each way of voting, with its own quorums.
- Mending every link adds none to the layout. Where that's in several parts, a way of voting hasn't
  stopped while any part could still read, even a furnace that has no schedule.
- A tab in the scenario's text is shown as a space, and other control characters as U+FFFD.
