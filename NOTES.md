# Notes

## Open questions about the spec
- **Where does a ghost run?** The spec doesn't say. Here a neighbor that votes confirms the death
  and hosts the ghost, so a building has no ghosts if its computers are all dead or without a vote.
- **What is a restarted computer to catch up from?** Here it's a majority of real copies. It may
  vote on writes sooner: once it has copied from a neighbor that votes, or from every computer in
  its building. Without that last way back, one power cut across the foundry would stop it for good.
  It still does so if a computer in each building never comes back, where plain majority voting
  carries on. The alternative is a way for an operator to give up on that computer's writes.
- **How large are the quorums?** Here each computer has one vote, and reads and writes both need
  more than half of all votes, so that ghosts are the only difference between the two columns.
- **Can operations overlap?** Here they can't. A crash or a cut may interrupt a read or a write, but
  other operations, restarts and mended links wait until it has ended. The rules aren't safe
  otherwise. Two writes at once can take the same version, and with ghosts, a computer that restarts
  in the middle of a write can catch up without it and then help a read to miss it. Real computers
  would need more rules for both.
- **Should furnaces be declared?** Here they aren't, so a read of a misspelled one succeeds and
  finds no schedule. So does one that only looks the same, as when an accent is encoded another way.

## Rules that must always hold
1. A read never gives me an older schedule than one that was confirmed or read before, nor one that
   nobody wrote.
2. A ghost never counts toward a read.
3. Every confirmed write is on at least one real copy.
4. A computer that is merely unreachable never gets a ghost.
5. A restarted computer catches up before it answers any read.
6. A write that was refused never shows up later.
7. The comparison is fair: both ways of voting meet the same outages, and neither refuses an
   operation that it has the votes for.

## Other rules
- A scenario with a mistake isn't played at all, and only its first mistake is reported.
- A line ends with LF or CR LF. A CR by itself is a space, and doesn't end a comment or a schedule.
- Names are case-sensitive words, and any Unicode space parts them. A furnace needn't be declared,
  and one that was never written has no schedule, which is a successful read.
- Buildings have no links but those that are listed. Traffic passes through a building even if all
  of its computers are dead.
- Restarting a running computer reboots it. Crashing a dead one, cutting a cut link or mending a
  working one does nothing.
- The computers on one line crash or restart one after another. The report lists only those that
  stand differently at the end of the step.
- A computer that hasn't caught up refuses to run a read, but will run a write.
- An `after` outage that its operation ends too soon to meet strikes as soon as that has ended.
- A write that's in doubt counts as a failure in the totals. It never outranks a later write.
- Recovery takes no time: it happens as soon as a restart or a mend allows it.
- The report shows a tab in the scenario's text as a space, and other control characters as U+FFFD.
