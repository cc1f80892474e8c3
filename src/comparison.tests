// Runs main on scenarios of outages and chosen quorums, and on drawn ones, for the whole report.
import server/scenarios { CommandResult, run_command }
import ./command { expect_output, expect_report, with_tool }
import ./model { Sizes }
import ./sample { Recipe, Sample }

fn expect_its_report(sample: Sample) {
  with_tool(() => {
    expect run_command("", input: sample.scenario) == CommandResult { stdout: sample.report }
  })
}

test "ghosts carry a write, but not a read" with scenarios {
  steps = """
    read a kiln
    crash b c
    cut west east
    write a kiln 1450 C
    write d kiln 900 C
    read a kiln
    read b kiln
    mend west east
    read d kiln
    """
  expect_report(steps, """
    4: read a kiln
        both            found no schedule
    5: crash b c
        with ghosts     b c: dead, ghost on a
        plain majority  b c: dead
    6: cut west east
    7: write a kiln 1450 C
        with ghosts     confirmed by 1 copy and 2 ghosts
        plain majority  refused: 1 vote, 3 needed
    8: write d kiln 900 C
        both            refused: 2 votes, 3 needed
    9: read a kiln
        both            refused: 1 vote, 3 needed
    10: read b kiln
        both            refused: that computer is down
    11: mend west east
    12: read d kiln
        with ghosts     found "1450 C"
        plain majority  found no schedule

    succeeded  both ways  only with ghosts  only by majority  neither
    writes             0                 1                 0        1
    reads              2                 0                 0        2
    """)
}

test "after a power cut, ghosts wait for the computer that may have the last write" with scenarios {
  steps = """
    crash a b c
    restart a b
    write d kiln 900 C
    read a kiln
    restart c
    read a kiln
    """
  expect_report(steps, """
    4: crash a b c
        both            a b c: dead
    5: restart a b
        with ghosts     a b: running, no vote yet
        plain majority  a b: caught up
    6: write d kiln 900 C
        with ghosts     refused: 2 votes, 3 needed
        plain majority  confirmed by 4 copies
    7: read a kiln
        with ghosts     refused: that computer hasn't caught up
        plain majority  found "900 C"
    8: restart c
        with ghosts     a b c: caught up
        plain majority  c: caught up
    9: read a kiln
        with ghosts     found no schedule
        plain majority  found "900 C"

    succeeded  both ways  only with ghosts  only by majority  neither
    writes             0                 0                 1        0
    reads              1                 0                 1        0
    """)
}

test "ghosts change hosts, and a computer behind a cut link can't catch up" with scenarios {
  steps = """
    cut west east
    crash b e
    crash a
    restart e
    mend west east
    """
  expect_report(steps, """
    4: cut west east
    5: crash b e
        with ghosts     b: dead, ghost on a
        with ghosts     e: dead, ghost on d
        plain majority  b e: dead
    6: crash a
        with ghosts     a b: dead, ghost on c
        plain majority  a: dead
    7: restart e
        both            e: voting on writes, not caught up
    8: mend west east
        both            e: caught up

    succeeded  both ways  only with ghosts  only by majority  neither
    writes             0                 0                 0        0
    reads              0                 0                 0        0
    """)
}

test "traffic passes through a building whose only computer is dead" with scenarios {
  input = """
    building melt: m1 m2
    building cast: c1
    building office: o1 o2
    link melt cast
    link cast office
    crash c1
    write m1 kiln 1450 C
    cut cast office
    write m1 kiln 1480 C
    restart c1
    read c1 kiln
    """
  expect_output("", input, """
    6: crash c1
        both            c1: dead
    7: write m1 kiln 1450 C
        both            confirmed by 4 copies
    8: cut cast office
    9: write m1 kiln 1480 C
        both            refused: 2 votes, 3 needed
    10: restart c1
        both            c1: caught up
    11: read c1 kiln
        both            found "1450 C"

    succeeded  both ways  only with ghosts  only by majority  neither
    writes             1                 0                 0        1
    reads              1                 0                 0        0
    """)
}

test "after a power cut everywhere, one computer that stays dead holds up ghosts" with scenarios {
  input = """
    building melt: m1 m2 m3
    building office: o1 o2
    link melt office
    write m1 kiln 1450 C
    crash m1 m2 m3 o1 o2
    restart m1 m2 o1 o2
    read o1 kiln
    write m1 kiln 1480 C
    restart m3
    read o1 kiln
    """
  expect_output("", input, """
    4: write m1 kiln 1450 C
        both            confirmed by 5 copies
    5: crash m1 m2 m3 o1 o2
        both            m1 m2 m3 o1 o2: dead
    6: restart m1 m2 o1 o2
        with ghosts     m1 m2: running, no vote yet
        with ghosts     o1 o2: voting on writes, not caught up
        plain majority  m1 m2 o1 o2: caught up
    7: read o1 kiln
        with ghosts     refused: that computer hasn't caught up
        plain majority  found "1450 C"
    8: write m1 kiln 1480 C
        with ghosts     refused: 2 votes, 3 needed
        plain majority  confirmed by 4 copies
    9: restart m3
        with ghosts     m1 m2 m3 o1 o2: caught up
        plain majority  m3: caught up
    10: read o1 kiln
        with ghosts     found "1450 C"
        plain majority  found "1480 C"

    succeeded  both ways  only with ghosts  only by majority  neither
    writes             1                 0                 1        0
    reads              1                 0                 1        0
    """)
}

test "outages in the middle of an operation, and one that it ends too soon to meet" with scenarios {
  steps = """
    write d kiln 1450 C
      after 5 crash d
    read a kiln
      after 99 cut west east
    read e kiln
    """
  expect_report(steps, """
    4: write d kiln 1450 C
    5: after 5 crash d
        with ghosts     in doubt: that computer is down
        with ghosts     d: dead, ghost on e
        plain majority  in doubt: that computer is down
        plain majority  d: dead
    6: read a kiln
    7: after 99 cut west east
        both            found "1450 C"
    8: read e kiln
        both            refused: 1 vote, 3 needed

    succeeded  both ways  only with ghosts  only by majority  neither
    writes             0                 0                 0        1
    reads              1                 0                 0        1
    """)
}

test "an outage strikes both ways, even where its operation was refused first" with scenarios {
  steps = """
    crash b c e
    write a kiln 1450 C
      after 5 crash d
    """
  expect_report(steps, """
    4: crash b c e
        with ghosts     b c: dead, ghost on a
        with ghosts     e: dead, ghost on d
        plain majority  b c e: dead
    5: write a kiln 1450 C
    6: after 5 crash d
        with ghosts     confirmed by 1 copy and 2 ghosts
        with ghosts     d e: dead
        plain majority  refused: 2 votes, 3 needed
        plain majority  d: dead

    succeeded  both ways  only with ghosts  only by majority  neither
    writes             0                 1                 0        0
    reads              0                 0                 0        0
    """)
}

test "a write in doubt may take effect after a read has found the older schedule" with scenarios {
  input = """
    building melt: m1
    building cast: c1
    building office: o1
    link melt cast
    link cast office
    write m1 kiln 1450 C
    write m1 kiln 1480 C
    after 99 cut cast office
    after 7 crash m1
    mend cast office
    read o1 kiln
    restart m1
    read o1 kiln
    """
  expect_output("", input, """
    6: write m1 kiln 1450 C
        both            confirmed by 3 copies
    7: write m1 kiln 1480 C
    8: after 99 cut cast office
    9: after 7 crash m1
        both            in doubt: that computer is down
        both            m1: dead
    10: mend cast office
    11: read o1 kiln
        both            found "1450 C"
    12: restart m1
        both            m1: caught up
    13: read o1 kiln
        both            found "1480 C"

    succeeded  both ways  only with ghosts  only by majority  neither
    writes             1                 0                 0        1
    reads              2                 0                 0        0
    """)
}

test "a large write quorum pays for reads that plain majority refuses" with scenarios {
  input = """
    building melt: m1 m2
    building office: o1 o2
    link melt office
    quorums read 1 write 4
    crash m2
    write o1 kiln 1450 C
    cut melt office
    read m1 kiln
    read o2 ladle
    write m1 kiln 1480 C
    restart m2
    crash m1
    read m2 kiln
    """
  expect_output("", input, """
    5: crash m2
        with ghosts     m2: dead, ghost on m1
        plain majority  m2: dead
    6: write o1 kiln 1450 C
        with ghosts     confirmed by 3 copies and 1 ghost
        plain majority  confirmed by 3 copies
    7: cut melt office
    8: read m1 kiln
        with ghosts     found "1450 C"
        plain majority  refused: 1 vote, 3 needed
    9: read o2 ladle
        with ghosts     found no schedule
        plain majority  refused: 2 votes, 3 needed
    10: write m1 kiln 1480 C
        with ghosts     refused: 2 votes, 4 needed
        plain majority  refused: 1 vote, 3 needed
    11: restart m2
        with ghosts     m2: caught up
        plain majority  m2: voting on writes, not caught up
    12: crash m1
        with ghosts     m1: dead, ghost on m2
        plain majority  m1: dead
    13: read m2 kiln
        with ghosts     found "1450 C"
        plain majority  refused: that computer hasn't caught up

    succeeded  both ways  only with ghosts  only by majority  neither
    writes             1                 0                 0        1
    reads              0                 3                 0        0
    """)
}

test "a schedule in doubt needs a write quorum, until a read has settled it" with scenarios {
  input = """
    building melt: m1 m2
    building office: o1 o2
    link melt office
    quorums read 1 write 4
    write m1 kiln 1450 C
    write m1 kiln 1480 C
    after 5 cut melt office
    read m2 kiln
    read o1 kiln
    crash o2
    mend melt office
    read o1 kiln
    restart o2
    read o2 kiln
    cut melt office
    read m1 kiln
    """
  expect_output("", input, """
    5: write m1 kiln 1450 C
        both            confirmed by 4 copies
    6: write m1 kiln 1480 C
    7: after 5 cut melt office
        with ghosts     in doubt: 2 votes, 4 needed
        plain majority  in doubt: 2 votes, 3 needed
    8: read m2 kiln
        with ghosts     refused: 2 votes, 4 needed to settle the schedule
        plain majority  refused: 2 votes, 3 needed
    9: read o1 kiln
        with ghosts     found "1450 C"
        plain majority  refused: 2 votes, 3 needed
    10: crash o2
        with ghosts     o2: dead, ghost on o1
        plain majority  o2: dead
    11: mend melt office
    12: read o1 kiln
        with ghosts     refused: 3 votes, 4 needed to settle the schedule
        plain majority  found "1480 C"
    13: restart o2
        both            o2: caught up
    14: read o2 kiln
        both            found "1480 C"
    15: cut melt office
    16: read m1 kiln
        with ghosts     found "1480 C"
        plain majority  refused: 2 votes, 3 needed

    succeeded  both ways  only with ghosts  only by majority  neither
    writes             1                 0                 0        1
    reads              1                 2                 1        1
    """)
}

test "a mark misses a computer behind a cut link, and is copied by one that catches up"
    with scenarios {
  input = """
    building melt: m1 m2
    building office: o1 o2
    link melt office
    quorums read 2 write 3
    write o1 kiln 1450 C
    after 5 cut melt office
    read m1 kiln
    read o1 kiln
    crash o2
    read o1 kiln
    mend melt office
    restart m2
    cut melt office
    read m1 kiln
    """
  expect_output("", input, """
    5: write o1 kiln 1450 C
    6: after 5 cut melt office
        both            confirmed by 4 copies
    7: read m1 kiln
        with ghosts     refused: 2 votes, 3 needed to settle the schedule
        plain majority  refused: 2 votes, 3 needed
    8: read o1 kiln
        with ghosts     found "1450 C"
        plain majority  refused: 2 votes, 3 needed
    9: crash o2
        with ghosts     o2: dead, ghost on o1
        plain majority  o2: dead
    10: read o1 kiln
        with ghosts     refused: 1 vote, 2 needed
        plain majority  refused: 1 vote, 3 needed
    11: mend melt office
    12: restart m2
    13: cut melt office
    14: read m1 kiln
        with ghosts     found "1450 C"
        plain majority  refused: 2 votes, 3 needed

    succeeded  both ways  only with ghosts  only by majority  neither
    writes             1                 0                 0        0
    reads              0                 2                 0        2
    """)
}

test "a read quorum may be larger than the write quorum, and then catching up needs it too"
    with scenarios {
  input = """
    building melt: m1 m2 m3
    quorums read 3 write 2
    crash m2 m3
    write m1 kiln 1450 C
    restart m2
    read m1 kiln
    restart m3
    read m2 kiln
    """
  expect_output("", input, """
    3: crash m2 m3
        with ghosts     m2 m3: dead, ghost on m1
        plain majority  m2 m3: dead
    4: write m1 kiln 1450 C
        with ghosts     confirmed by 1 copy and 2 ghosts
        plain majority  refused: 1 vote, 2 needed
    5: restart m2
        with ghosts     m2: voting on writes, not caught up
        plain majority  m2: caught up
    6: read m1 kiln
        with ghosts     refused: 1 vote, 3 needed
        plain majority  found no schedule
    7: restart m3
        with ghosts     m2 m3: caught up
        plain majority  m3: caught up
    8: read m2 kiln
        with ghosts     found "1450 C"
        plain majority  found no schedule

    succeeded  both ways  only with ghosts  only by majority  neither
    writes             0                 1                 0        0
    reads              1                 0                 1        0
    """)
}

test "a layout with no steps gets only the totals" with scenarios {
  recipe = Recipe { steps: 0, has_quorums_line: each(false, true), has_spares: false }
  expect_its_report(Sample([2, 1], 1, recipe))
}

test "a drawn scenario gets the model's report and totals" (sizes: Sizes, seed: Int)
    with scenarios {
  recipe = Recipe { steps: 60, has_quorums_line: each(false, true), has_spares: each(false, true) }
  expect_its_report(Sample(sizes, seed, recipe))
}

test "a drawn scenario on a large layout gets the model's report" (seed: Int) with scenarios {
  set_time_limit(120s)
  recipe = Recipe { steps: 25, has_quorums_line: each(false, true), has_spares: each(false, true) }
  expect_its_report(Sample.large(seed, recipe))
}
