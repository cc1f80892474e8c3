# Reviews

## 2027-01-09, at 34c3a33 (after `replace`)

**No bug found.**

### What was tried
- 12,000 random scenarios with chosen quorums, `after` lines and replacements, on up to five
  buildings of four computers, against a separate model of README.md's rules. Every step's report
  matched, and so did 3,000 sweeps. None of the 59,890 successful reads went back, or found a write
  that was refused.
- The 3,025 of those that were drawn with replacements turned off gave the same report and sweep,
  byte for byte, as the program from before that ticket (e6c7671).
- Mistakes with `replace`, a name twice on a line, names that are keywords, huge and signed numbers,
  a byte order mark, CR LF, control characters, bad UTF-8, empty input, a folder as the file, and a
  report piped back in.
- Size. A log of 80,000 steps on 30 computers takes 1 s, and its sweep 8 s. Recovery slows with the
  number of furnaces: replacing all of 300 computers takes 0.2 s with 100 furnaces and 9 s with
  1,000, and all of 5,000 takes 19 s with 20.

### For the owner to decide
README.md or NOTES.md allows each of these, but they could hurt. Worst first. Unless it says
otherwise, each has this layout:

    building melt: m1 m2 m3
    building office: o1 o2
    link melt office

1. **An ordinary maintenance log can stop the side with ghosts for good, though nothing was lost.**
   Play `crash m3`, `write m1 kiln 1450 C`, `crash m1 m2`, `restart m1 m2`, `replace m3`. All five
   computers are running and linked, four hold the write, and the old m3 never did. With ghosts,
   every later read and write is refused, while plain majority voting carries on. So one such event
   early in a log decides the totals. The ticket says that a spare gets back to work "with no help
   from me". This is the open question in NOTES.md.
2. **The order of names on a line can stop both sides for good.** After `crash m1 m2`,
   `replace m1 m2 m3` leaves everyone caught up. `replace m3 m1 m2` leaves all three without a vote
   for the rest of the scenario, though o1 and o2 have every write.
3. **The report doesn't say that a stop is for good, or that a confirmed write is gone.** With melt
   alone, play `crash m2 m3`, `write m1 kiln 1480 C`, `replace m1`. The only copy is destroyed, and
   the report says `m1: running, no vote yet`, as it does for a short wait. The totals count the
   write as a success "only with ghosts", and a sweep gives no sign of either.
4. **A comment after a write becomes part of the schedule, with no warning.** After
   `write m1 kiln 1450 C # hot`, a read finds `"1450 C # hot"`. README.md says both that a schedule
   is the rest of the line and that a comment can't share a line.

### What's called proved
In a scratch copy, `stet prove --thorough` still proved every claim when a `replace` step was played
as a `restart`, and again when a restart emptied the disk and made the computer a spare. The tests
catch both. README.md said that the proofs begin at the parser's steps, and now names this gap.

## 2027-01-09, at 8d6e70c (a second look, where the first didn't)

**No bug found.** The four costs above still stand. What's called proved wasn't checked again.

### What was tried
- 10,000 random scenarios on up to ten buildings of 14 computers, and all 151,875 that take four
  steps from a list of 15 on three computers, with three choices of quorums. Each report was checked
  for harm, and not against a model. No read went back or counted a ghost, the ghosts were just the
  dead with a voting neighbor, and no uninterrupted operation failed with enough votes in reach.
- Changes to the random ones that shouldn't matter, and didn't: one name to a line, reordering the
  layout (without `after` lines), removing the `quorums` line (for plain voting), and adding idle
  crashes, cuts, mends and reads of another furnace after every step. So nobody had missed a chance
  to catch up. With one computer in each building, the two ways of voting agreed. Without `replace`,
  mending and restarting everything always left everyone caught up.
- A file cut short at every byte, doubled, with its own report appended, reached through a link, in
  UTF-16, or with bare CRs. Slow and non-blocking pipes, closed streams, a full disk, wrong options,
  and every Unicode character in a schedule.
- Size. A million steps on 12 computers take 3 s, a 50 MB schedule 1 s, and cutting and mending
  every link among 200 fully linked buildings 4 s. Two things are slow. A sweep of 11,000 steps on
  300 computers takes 105 s, which is within README.md's estimate. A log of 44,000 steps that names
  a new furnace in each write takes 18 s, and that grows with the square of its length.

### For the owner to decide
README.md or NOTES.md allows each of these too. Worst first. The layout is the one above, unless
another is given.

1. **One computer that stays dead after a power cut can stop the side with ghosts.** Play
   `crash m1 m2 m3 o1 o2` and `restart m1 m2 o1 o2`. With four of five running and linked, ghosts
   refuse every read and write until m3 restarts, while plain majority voting carries on. The rule
   is under Limits, but its example takes a dead computer "in each building".
2. **A remark on a `building` line can add computers, with no warning.** The layout
   `building melt: m1 m2 m3 // north hall` has six. After `crash m1 m2`, a write and a read at m3
   then succeed both ways, where with three only the write with ghosts does. `m3# north hall` is
   accepted too, unless a step names m3, though `m3 # north hall` is refused. The report never shows
   the layout or the number of computers.
3. **A write in doubt can take effect after reads have shown that it didn't.** Put
   `building lab: l1` first, and link it to melt. Play `write m1 kiln 1450 C`,
   `write l1 kiln shut down` and `after 7 crash l1`. Reads find `"1450 C"` for as long as l1 is
   dead. After `restart l1` they find `"shut down"`, both ways. The totals call that write a failure.
4. **A slip in a write is confirmed.** `write m1 1480 C`, without its furnace, sets a furnace named
   `1480` to `"C"`, and kiln keeps its old schedule. `write m1 kiln hot after 5 crash m1` crashes
   nothing, and a read finds `"hot after 5 crash m1"`.
5. **With ghosts, a spare can wait longer than it has to.** Take melt with m1 and m2, linked to an
   office with o1 and a lab with l1. After `crash m2 o1 l1` and `replace o1`, the spare has no vote,
   and a write at m1 is refused. But o1 and l1 are too few to confirm a write, so m1 has them all.
   README.md calls N − W + 1 computers "the fewest that can't miss a confirmed write", which
   overlooks that with ghosts one voter has all that its building voted for.
