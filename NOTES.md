# Notes

## Open questions about the spec
- **Is a write lost if an older one with the same words survives?** Say that `1450 C` is written to
  every computer, and then again to one that's replaced. The disks hold the same words, but not that
  write. The report calls it lost, since rule 14 makes silence the worse mistake.

The owner has decided the earlier ones, and README.md has their costs under Limits.

## Rules that must always hold
1. Under any quorums that are accepted, a read never gives me an older schedule than one that was
   confirmed or read before, nor one that nobody wrote.
2. A ghost never counts toward a read, whatever the quorums.
3. Every confirmed write reaches at least one real copy. Only a replacement can take a copy away.
4. A computer that is merely unreachable never gets a ghost.
5. A restarted computer or a spare catches up before it answers any read.
6. A write that was refused never shows up later.
7. The comparison is fair: both ways of voting meet the same outages, and neither refuses an
   operation that it has the votes for. Chosen quorums apply only to the side with ghosts.
8. No computer marks a schedule as settled unless it was confirmed or read.
9. Each row of a sweep has just the successes, and the stop, that an ordinary run gives with that
   way of voting.
10. A spare has nothing from the old disk, except what it gets from another computer.
11. If there are other computers, and all of them are caught up and within a spare's reach, it has
    caught up in the step that puts it in.
12. Spares change nothing in the report or the sweep of a scenario without `replace`.
13. No read or write succeeds after the step at which its way of voting is said to have stopped.
14. A confirmed write is never lost without my being told.
15. The closing lines about a stop change nothing above them.

## Other rules
- A scenario with a mistake isn't played at all, and only its first mistake is reported.
- A building after the `quorums` line is the mistake, and not that line's numbers, unless they're
  wrong both with and without the late buildings. A link may follow that line.
- A line ends with LF or CR LF. A CR by itself is a space, and doesn't end a comment or a schedule.
- Names are case-sensitive words, and any Unicode space parts them. A furnace needn't be declared,
  and one that was never written has no schedule, which is a successful read.
- A computer's name may begin with any Unicode letter or decimal digit, but not with `²` or `Ⅳ`.
  The rule isn't for the names of buildings or furnaces.
- Buildings have no links but those that are listed. Traffic passes through a building even if all
  of its computers are dead.
- Restarting a running computer reboots it. Crashing a dead one, cutting a cut link or mending a
  working one does nothing.
- The computers on one line crash, restart or are replaced one after another. The report lists only
  those that stand differently at the end of the step, so a routine swap of a running one lists none.
- A spare that crashes or restarts before it has had a vote is still a spare. Once it has had one,
  it's like any other computer.
- A spare stores what it's sent, and will run a write, even before it has a vote.
- A computer that hasn't caught up refuses to run a read, but will run a write.
- An `after` outage that its operation ends too soon to meet strikes as soon as that has ended, and
  its schedule has been marked as settled if it succeeded.
- A computer without a vote marks a schedule too. One that holds a newer schedule marks nothing.
- A mark is copied even to a computer that already has the schedule, and even by the second round of
  a read that then fails.
- A write that's in doubt counts as a failure in the totals. It never outranks a later write.
- Recovery takes no time: it happens as soon as a restart, a replacement or a mend allows it.
- Whether a layout could ever read or write is judged for each way of voting, with its own quorums.
- Mending every link adds none to the layout. Where that's in several parts, a way of voting hasn't
  stopped while any part could still read, even a furnace that has no schedule.
- A write in doubt is never reported as lost, even if a read has found it.
- The report shows a tab in the scenario's text as a space, and other control characters as U+FFFD.
