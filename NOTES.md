# Notes

## Open questions about the spec
None. The owner has decided the earlier ones, and README.md has their costs under Limits.

## Rules that must always hold
1. Under any quorums that are accepted, a read never gives me an older schedule than one that was
   confirmed or read before, nor one that nobody wrote.
2. A ghost never counts toward a read, whatever the quorums.
3. Every confirmed write is on at least one real copy.
4. A computer that is merely unreachable never gets a ghost.
5. A restarted computer catches up before it answers any read.
6. A write that was refused never shows up later.
7. The comparison is fair: both ways of voting meet the same outages, and neither refuses an
   operation that it has the votes for. Chosen quorums apply only to the side with ghosts.
8. No computer marks a schedule as settled unless it was confirmed or read.
9. Each row of a sweep has just the successes that an ordinary run gives with that way of voting.

## Other rules
- A scenario with a mistake isn't played at all, and only its first mistake is reported.
- A building after the `quorums` line is the mistake, and not that line's numbers, unless they're
  wrong both with and without the late buildings. A link may follow that line.
- A line ends with LF or CR LF. A CR by itself is a space, and doesn't end a comment or a schedule.
- Names are case-sensitive words, and any Unicode space parts them. A furnace needn't be declared,
  and one that was never written has no schedule, which is a successful read.
- Buildings have no links but those that are listed. Traffic passes through a building even if all
  of its computers are dead.
- Restarting a running computer reboots it. Crashing a dead one, cutting a cut link or mending a
  working one does nothing.
- The computers on one line crash or restart one after another. The report lists only those that
  stand differently at the end of the step.
- A computer that hasn't caught up refuses to run a read, but will run a write.
- An `after` outage that its operation ends too soon to meet strikes as soon as that has ended, and
  its schedule has been marked as settled if it succeeded.
- A computer without a vote marks a schedule too. One that holds a newer schedule marks nothing.
- A mark is copied even to a computer that already has the schedule, and even by the second round of
  a read that then fails.
- A write that's in doubt counts as a failure in the totals. It never outranks a later write.
- Recovery takes no time: it happens as soon as a restart or a mend allows it.
- The report shows a tab in the scenario's text as a space, and other control characters as U+FFFD.
