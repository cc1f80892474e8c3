# Reviews

## 2027-01-09, at 34c3a33 (after `replace`)

**No bug found.**

### What was tried
- 12,000 random scenarios with chosen quorums, `after` lines and replacements, on up to five
  buildings of four computers, against a separate model of README.md's rules. Every step's report
  matched, and so did 3,000 sweeps. None of the 59,890 successful reads went back, or found a write
  that was refused.
- The 3,025 of those that were drawn with replacements turned off gave the same report and sweep,
  byte for byte, as the program from before that ticket (e6c7671).
- Mistakes with `replace`, a name twice on a line, names that are keywords, huge and signed numbers,
  a byte order mark, CR LF, control characters, bad UTF-8, empty input, a folder as the file, and a
  report piped back in.
- Size. A log of 80,000 steps on 30 computers takes 1 s, and its sweep 8 s. Recovery slows with the
  number of furnaces: replacing all of 300 computers takes 0.2 s with 100 furnaces and 9 s with
  1,000, and all of 5,000 takes 19 s with 20.

### For the owner to decide
README.md or NOTES.md allows each of these, but they could hurt. Worst first. Unless it says
otherwise, each has this layout:

    building melt: m1 m2 m3
    building office: o1 o2
    link melt office

1. **An ordinary maintenance log can stop the side with ghosts for good, though nothing was lost.**
   Play `crash m3`, `write m1 kiln 1450 C`, `crash m1 m2`, `restart m1 m2`, `replace m3`. All five
   computers are running and linked, four hold the write, and the old m3 never did. With ghosts,
   every later read and write is refused, while plain majority voting carries on. So one such event
   early in a log decides the totals. The ticket says that a spare gets back to work "with no help
   from me". This is the open question in NOTES.md.
2. **The order of names on a line can stop both sides for good.** After `crash m1 m2`,
   `replace m1 m2 m3` leaves everyone caught up. `replace m3 m1 m2` leaves all three without a vote
   for the rest of the scenario, though o1 and o2 have every write.
3. **The report doesn't say that a stop is for good, or that a confirmed write is gone.** With melt
   alone, play `crash m2 m3`, `write m1 kiln 1480 C`, `replace m1`. The only copy is destroyed, and
   the report says `m1: running, no vote yet`, as it does for a short wait. The totals count the
   write as a success "only with ghosts", and a sweep gives no sign of either.
4. **A comment after a write becomes part of the schedule, with no warning.** After
   `write m1 kiln 1450 C # hot`, a read finds `"1450 C # hot"`. README.md says both that a schedule
   is the rest of the line and that a comment can't share a line.

### What's called proved
In a scratch copy, `stet prove --thorough` still proved every claim when a `replace` step was played
as a `restart`, and again when a restart emptied the disk and made the computer a spare. The tests
catch both. README.md said that the proofs begin at the parser's steps, and now names this gap.
