# ghosts

This program helps you decide how the computers in a foundry should vote. The foundry keeps copies
of its furnace schedules on computers in several buildings. Computers crash, and the links between
buildings get cut, so a read or a write goes ahead only if enough computers vote for it. You give
the program a layout and a list of outages, reads and writes. It simulates them under two ways of
voting, and shows which reads and writes succeed under each.

- Under **plain majority** voting, more than half of all the computers have to take part.
- **With ghosts,** the dead can help a write too. A building's own network can't split, so a
  computer that doesn't answer a neighbor in its building must be dead. It gets a *ghost*, a
  stand-in that holds no data and votes only on writes. A computer behind a cut link may still be
  running, so it gets none.

The report and this page use four more terms.

- A *quorum* is the number of votes that a read or a write needs. It's a majority of the computers,
  unless you choose other numbers for the side with ghosts.
- A write is *confirmed* once a quorum has voted to store it.
- A computer that restarts may have missed some writes. It has *caught up* once it has copied from
  enough computers to be sure of having them, and until then it answers no reads.
- A *spare* is a computer with an empty disk that takes another's place.

## Running it

Build the program from the top of this project, and give it a *scenario*, which is the text of a
layout and of the steps that happen to it:

    stet build
    tmp/main examples/foundry.txt

If you name no file, it reads standard input. In this scenario, two of the melt shop's three
computers die, and the shop is cut off from the office before it writes a schedule:

    tmp/main <<'END'
    building melt: m1 m2 m3
    building office: o1 o2
    link melt office
    crash m2 m3
    cut melt office
    write m1 furnace-1 1480 C from 05:30
    mend melt office
    read o1 furnace-1
    END

That prints each step under its line number, and then the totals:

    4: crash m2 m3
        with ghosts     m2 m3: dead, ghost on m1
        plain majority  m2 m3: dead
    5: cut melt office
    6: write m1 furnace-1 1480 C from 05:30
        with ghosts     confirmed by 1 copy and 2 ghosts
        plain majority  refused: 1 vote, 3 needed
    7: mend melt office
    8: read o1 furnace-1
        with ghosts     found "1480 C from 05:30"
        plain majority  found no schedule

    succeeded  both ways  only with ghosts  only by majority  neither
    writes             0                 1                 0        0
    reads              1                 0                 0        0

With ghosts, m1 and its two dead neighbors made three votes out of five, so the write was confirmed
and the office later found it. Under plain majority voting, m1 had only its own vote.

The program exits with 0 however many operations were refused, 1 for a mistake in the scenario, 2
for a wrong option or input that can't be read, and 3 if the report couldn't be written. A closed
pipe, as with `| head`, ends it quietly with 141.

## Scenarios

The layout comes first. Blank lines, and lines that begin with `#`, are skipped. A comment can't
share a line with anything else. A scenario with a mistake isn't played at all.

| Line | Meaning |
|-|-|
| `building NAME: COMPUTER...` | A building, and its computers. Each has a copy and one vote. |
| `link BUILDING BUILDING` | A two-way link. Traffic can take several links in a row. |
| `quorums read R write W` | Chooses the quorums for the side with ghosts. See below. |
| `write COMPUTER FURNACE SCHEDULE` | Asks that computer to replace a schedule with the rest of the line. |
| `read COMPUTER FURNACE` | Asks that computer for a schedule. |
| `crash COMPUTER...`, `restart COMPUTER...` | Stops or starts computers. Their disks survive. |
| `replace COMPUTER...` | Swaps computers for spares with empty disks. See below. |
| `cut BUILDING BUILDING`, `mend BUILDING BUILDING` | Breaks or restores a link. |
| `after TURNS crash ...`, `after TURNS cut ...` | Interrupts the read or write above it. |

A write takes three rounds: it finds the last version, reserves the next, and stores the schedule. A
read takes two: it finds the newest schedule, and stores it on a quorum. Each round has one *turn*
for each building, in the layout's order. So with two buildings, `after 5 crash m1` strikes when
only the first has stored the schedule. A write that fails in its last round is *in doubt*: a later
read may or may not find it. It may take effect even after reads have found the older schedule, as
when the only computer that stored it restarts. A later confirmed write to that furnace ends the
doubt.

### Slips that are refused

Three slips that could change a scenario's meaning are refused as mistakes.

- **A computer's name** has to begin with a letter or a digit, of any script, and can't contain `#`.
  So `// north hall`, `(north hall)` and `m3# north hall` can't add computers. That misses a remark
  in plain words: `building melt: m1 m2 m3 north hall` has five.
- **An outage on a write's line.** A schedule can't have, as three words in a row, `after`, a word
  of digits 0 to 9, and `crash` or `cut`. `cut gas after 20 min` is still a schedule. That misses an
  outage in other words, such as `hot after five crash m1` or `hot crash m1`.
- **A comment on a write's line.** A `#` can't be a word by itself in a write's furnace or schedule.
  `heat #4512` is still a schedule, so that misses `1450 C #hot`, and any remark without a `#`.

Nothing catches a write without its furnace, if two words are left: `write m1 1480 C` gives a
furnace named `1480` the schedule `C`.

## Replacing a computer

`replace m3` swaps m3, dead or running, for a spare with the same name, in the same building. The
spare's disk is empty. It's running at once, so any ghost for m3 goes. Several names on a line are
replaced one after another. A replacement can't interrupt a read or a write, or be interrupted, and
the totals don't count it.

If there are other computers, and all of them are caught up and within its reach, the spare has
caught up in that same step. So the report lists no change for a routine swap of a running computer.
Otherwise the spare may have to wait, and gets to work by itself as soon as a later step lets it
copy enough. If a confirmed write may have gone with the old disks, it waits for good. See Limits.

## Stopping for good

A way of voting has **stopped for good** at the first step after which restarting every dead
computer and mending every link would still let no read or write succeed. That takes a replacement,
though a later crash or restart may be the step that does it. The totals are then followed by a
blank line, and a line for each way that has stopped:

    with ghosts: stopped for good at line 4, and lost a confirmed write
    plain majority: stopped for good at line 9

The number is the step's own line, never that of an `after` line. A confirmed write is *lost* if,
when the scenario ends, no disk, running or dead, holds some furnace's last confirmed schedule or a
later one for that furnace. The totals still count that write as a success. A layout that could
never read or write, even at the start, gets no such line.

## Choosing the quorums

The more votes a write needs, the fewer a read needs to be sure of finding it, and ghosts can help
to fill a large write quorum. A scenario may have one line `quorums read R write W`, after its last
building and before its first step. With N computers, the read quorum R and the write quorum W are
whole numbers from 1 to N, R + W has to exceed N, and W has to exceed half of N. Without the line
both are a majority, as they always are under plain majority voting.

The option `--sweep` plays a scenario with a range of choices, to show what each one buys:

    tmp/main --sweep <<'END'
    building melt: m1 m2 m3
    write m1 kiln 1450 C
    read m2 kiln
    crash m2 m3
    read m1 kiln
    write m1 kiln 1480 C
    read m1 kiln
    END

That prints only how many writes and reads succeeded:

    succeeded               writes  reads
    plain majority               1      1
    ghosts, read 1 write 3       2      3
    ghosts, read 2 write 2       2      1
    out of                       2      3

There's a row for each R from 1 upward, with W = N − R + 1, for as long as that pair is allowed. So
if N is even, no row has ghosts with two majorities. A sweep checks a `quorums` line and otherwise
ignores it, and its mistakes and exit codes are an ordinary run's. It plays the whole scenario once
for each row, so it takes up to about N / 2 times as long. Each row that has stopped for good gets a
line after the table, with the row's label, in the rows' order.

## The rules that a computer follows

- Each round of a write needs W votes, and ghosts count. A read's first round needs R, all of them
  from real computers that have caught up.
- When a write is confirmed or a read succeeds, every running computer still within reach of the one
  that was asked marks that schedule as **settled**. That takes no turn. The mark survives a crash,
  and goes with that schedule wherever it's copied. A newer schedule needs its own.
- A read's second round needs only R if a voter in its first had the newest schedule marked, or if
  none had a schedule. Otherwise it needs the larger of R and W, again all real and caught up. If
  that's more than R, a failure reads `refused: 3 votes, 4 needed to settle the schedule`.
- The first voting computer in a building hosts a ghost for each dead neighbor.
- A restarted computer has **no vote yet**, since its ghost may have voted for writes that it lacks.
  It's **voting on writes** once it has copied from a voting neighbor, or from its whole building.
  Under plain majority voting, that's at once. A building isn't whole while it has a spare without a
  vote.
- A spare has **no vote yet** either, since it lacks the writes that the old disk voted for. It's
  **voting on writes** once it has copied from N − W + 1 computers that do, since that many can't
  miss a confirmed write. With ghosts, one voting neighbor is enough too. Fewer computers in other
  buildings sometimes would do with ghosts, but the spare still waits for N − W + 1.
- Either has **caught up**, and answers reads, once it has copied from R computers that vote on
  writes, counting itself if it does. That also gives it its vote, if it had none.

So ghosts have a price. After a whole building goes down, those who restart may have to wait for a
neighbor where plain majority voting would carry on. The end of examples/foundry.txt shows that.

A small R has a price too. A read that meets a schedule without its mark, such as one in doubt,
needs W real computers. It's refused until it has them, or meets the mark or a later confirmed
write.

Marks can't change an outcome unless W exceeds R, so the simulation makes them only then.

## Limits

These are the costs of choices that the owner has made.

- **A voting neighbor hosts the ghost.** So a building has no ghosts if its computers are all dead
  or without a vote.
- **Operations don't overlap.** A crash or a cut may interrupt a read or a write, but other
  operations, restarts, replacements and mended links wait until it has ended. The rules aren't safe
  otherwise. Two writes at once can take the same version, and with ghosts, a computer that restarts
  in the middle of a write can catch up without it and then help a read to miss it. Real computers
  would need more rules for both.
- **Furnaces aren't declared.** So a read of a misspelled one succeeds and finds no schedule. So
  does one that only looks the same, as when an accent is encoded another way.
- **A building that lost power waits for its dead,** unless it can catch up from other buildings. If
  the whole foundry loses power, only the buildings whose computers all come back get their votes,
  and those may be too few. With buildings of three and two, one computer that stays dead among the
  three is enough to stop ghosts, where plain majority voting carries on. Restarting it ends the
  wait, but replacing it doesn't.
- **A write that may be lost stops the foundry for good,** since no read may go back. The computers
  can't tell what a replaced disk held. So they stop if W spares are all running without a vote, as
  when the only computer is replaced. With ghosts, a building that has such a spare counts in full,
  so replacing its last voter, or any of its computers during a power cut, can be enough. An
  operator has no way to accept the loss and start again.

## What's proved, and what's only tested

A rule that's *proved* has been checked by Stet's prover for every case, and one that's *tested* has
only been tried on some. `stet prove --thorough` checks the proofs, and
`stet test --thorough --scripts` runs the tests.

The proofs are about the simulated computers. They hold under both ways of voting, for every layout,
all quorums that are allowed and every sequence of outages, repairs and replacements, including
outages in the middle of an operation. As above, N is the number of computers, and R and W are the
read and write quorums.

The simulation runs one operation at a time, a restart, a replacement or a mend never falls inside
one, and a message to a building reaches all of its running computers at once. The proofs depend on
that. They don't cover reading the scenario or printing the report, and don't rule out a panic.

### Proved: the four rules of SPEC.md

- **A ghost never counts toward a read,** in either of its rounds. A read succeeds only if at least
  R real computers are running and caught up.
- **Every confirmed write reaches at least one real copy,** which holds it when it's confirmed. A
  later replacement may destroy that copy.
- **A computer that is merely unreachable never gets a ghost.** Only a dead computer has one, and
  its host is in the same building. With ghosts, each dead computer that has a voting neighbor has
  exactly one.
- **A restarted computer catches up before it answers any read,** and so does a spare. Until then,
  its copy counts toward no read either. When it catches up, it has every schedule that was
  confirmed or read, or a later one for the same furnace.

### Proved: reads and writes

- A read never finds an older schedule than one that was confirmed or read before. What it finds was
  written for that furnace, by a write that wasn't refused.
- A write fails only if the computer that was asked is dead, or has fewer than W votes within reach,
  counting ghosts.
- A read fails only if that computer is dead, hasn't caught up, or has too few votes within reach.
  It needs R. It may need W instead, but only if some copy has an unmarked schedule for that
  furnace.
- No computer has a schedule marked as settled unless it was confirmed or read.
- If W exceeds R, then right after a write or a read succeeds, every running computer within reach
  of the one that was asked has that schedule marked, or holds a newer one.

### Proved: recovery and spares

- Under plain majority voting, only a spare runs without a vote. With ghosts, a computer runs
  without one only while nobody in its building votes, and someone there is dead or is a spare that
  has never had a vote.
- After a restart, a replacement or a mend, take the computers within reach of where it happened. If
  R of them vote on writes, all that are running have caught up. If N − W + 1 of them do, every
  running spare among them has its vote. With fewer, the wait may never end. See Limits.
- A spare has nothing from the old disk that another computer didn't also hold. That it gets all of
  that by copying from running computers is only tested.
- A spare catches up as soon as it's put in, if there are other computers, and all of them are
  caught up and within its reach.

### Proved: the network and its outages

- Two buildings reach each other if and only if a route of working links joins them.
- No request or reply of a read or a write crosses a cut link, and a computer that's catching up
  copies nothing across one. A cut leaves every computer, copy and ghost as it was.
- An `after` outage strikes just before its turn, or else when its operation has ended.

### Proved: the comparison and its stops

- Both ways of voting meet the same outages. After each step, the dead computers and cut links are
  just those that the steps have named and not repaired, however each operation turned out.
- No read or write succeeds after the step at which its way of voting is found to have stopped for
  good, whatever is restarted, mended or replaced later.
- If no disk holds a furnace's last confirmed write or a later one, that way of voting has been
  found to have stopped, and its closing line ends with ", and lost a confirmed write". That the
  line is printed is only tested.
- The quorums listed for a sweep are just the allowed pairs that add up to N + 1, in order of R.

### Only tested

These are only tested, by examples and against a plain model (src/model.tests) on random layouts of
up to seven buildings with up to twelve computers each:

- That a `restart` step keeps the computer's disk, and that a `replace` step puts in a spare with an
  empty one. The proofs would still pass if either step did the other's job.
- Whether a write that fails is refused or in doubt, and whether a later read finds one in doubt.
- Just when a read's second round needs only R, and that a mark survives a crash and is copied
  wherever its schedule is.
- The exact numbers of copies, ghosts and votes in the report.
- That a waiting computer misses no chance to catch up by trying only after a restart, a replacement
  or a mend within its reach.
- That only `replace` makes a computer a spare.
- That a stop is found at the first step that it could be: until then, restarting the dead and
  mending the links would let a read or a write succeed. And that no loss is reported falsely.
- Reading the scenario, and the report and its totals, including which way of voting is which.
  Random scenarios go through the command as text, and the whole report has to be the model's
  (src/sample.tests).

That each row of a sweep has the successes and the closing line of an ordinary run is only tested
too, by making those runs of random scenarios on up to four buildings of four computers.

Mistakes in a scenario are tested by examples. Comments, remarks and `after` lines are also joined
to the lines of random scenarios.

## Where the code is

| What it does | Where it is |
|-|-|
| The command, and reading a scenario | src/main.stet, src/scenario.stet |
| The rules that one computer follows | src/node.stet, src/replica.stet, src/quorums.stet, src/tally.stet |
| The rounds of a read or a write | src/cluster.stet |
| The simulated buildings and links | src/building.stet, src/links.stet, src/network.stet |
| What happens on that network | src/rounds.stet, src/outages.stet, src/timeline.stet, src/recovery.stet |
| Whether it has stopped for good | src/stopping.stet |
| Playing the steps under one way of voting | src/run.stet |
| The words for outcomes and for each computer's state | src/wording.stet, src/standing.stet |
| The ordinary report, and the sweep | src/comparison.stet, src/sweep.stet |

The tests are the .tests files in src/, and those that run the whole command share the helpers in
src/command.tests. The scripts in test/ run the built program, mostly on large scenarios. NOTES.md
lists the rules that must always hold, and the smaller ones that this page leaves out.
