// Runs main on scenarios that replace computers, some of which stop a way of voting for good.
import server/scenarios
import ./command { expect_closing, expect_output }

test "a spare takes over from a ghost, with the writes that it voted for" with scenarios {
  input = """
    building melt: m1 m2 m3
    building office: o1 o2
    link melt office
    write m1 kiln 1450 C
    crash m3
    write o1 kiln 1480 C
    replace m3
    crash m1 m2
    read m3 kiln
    write m3 kiln 1500 C
    """
  expect_output("", input, """
    4: write m1 kiln 1450 C
        both            confirmed by 5 copies
    5: crash m3
        with ghosts     m3: dead, ghost on m1
        plain majority  m3: dead
    6: write o1 kiln 1480 C
        with ghosts     confirmed by 4 copies and 1 ghost
        plain majority  confirmed by 4 copies
    7: replace m3
        both            m3: caught up
    8: crash m1 m2
        with ghosts     m1 m2: dead, ghost on m3
        plain majority  m1 m2: dead
    9: read m3 kiln
        both            found "1480 C"
    10: write m3 kiln 1500 C
        with ghosts     confirmed by 3 copies and 2 ghosts
        plain majority  confirmed by 3 copies

    succeeded  both ways  only with ghosts  only by majority  neither
    writes             3                 0                 0        0
    reads              1                 0                 0        0
    """)
}

test "the computers on one line are replaced one after another" with scenarios {
  input = """
    building melt: m1 m2 m3
    write m1 kiln 1450 C
    write m2 ladle 900 C
    replace m1 m2 m3
    read m3 kiln
    read m1 ladle
    """
  expect_output("", input, """
    2: write m1 kiln 1450 C
        both            confirmed by 3 copies
    3: write m2 ladle 900 C
        both            confirmed by 3 copies
    4: replace m1 m2 m3
    5: read m3 kiln
        both            found "1450 C"
    6: read m1 ladle
        both            found "900 C"

    succeeded  both ways  only with ghosts  only by majority  neither
    writes             2                 0                 0        0
    reads              2                 0                 0        0
    """)
}

test "a schedule that only the old disk had goes with it" with scenarios {
  input = """
    building melt: m1
    building cast: c1
    building office: o1
    link melt cast
    link cast office
    write m1 kiln 1450 C
    write m1 kiln 1480 C
    after 7 crash m1
    replace m1
    read m1 kiln
    """
  expect_output("", input, """
    6: write m1 kiln 1450 C
        both            confirmed by 3 copies
    7: write m1 kiln 1480 C
    8: after 7 crash m1
        both            in doubt: that computer is down
        both            m1: dead
    9: replace m1
        both            m1: caught up
    10: read m1 kiln
        both            found "1450 C"

    succeeded  both ways  only with ghosts  only by majority  neither
    writes             1                 0                 0        1
    reads              1                 0                 0        0
    """)
}

test "a spare catches up from the only other computer" with scenarios {
  input = """
    building melt: m1
    building office: o1
    link melt office
    write o1 kiln 1450 C
    crash m1
    read o1 kiln
    replace m1
    read m1 kiln
    """
  expect_output("", input, """
    4: write o1 kiln 1450 C
        both            confirmed by 2 copies
    5: crash m1
        both            m1: dead
    6: read o1 kiln
        both            refused: 1 vote, 2 needed
    7: replace m1
        both            m1: caught up
    8: read m1 kiln
        both            found "1450 C"

    succeeded  both ways  only with ghosts  only by majority  neither
    writes             1                 0                 0        0
    reads              1                 0                 0        1
    """)
}

test "a spare with too few voters to catch up from gets its vote, and completes the quorum"
    with scenarios {
  input = """
    building melt: m1 m2
    building office: o1 o2 o3
    link melt office
    quorums read 4 write 3
    write o1 kiln 1450 C
    crash m1 m2
    replace m1
    read m1 kiln
    """
  expect_output("", input, """
    5: write o1 kiln 1450 C
        both            confirmed by 5 copies
    6: crash m1 m2
        both            m1 m2: dead
    7: replace m1
        with ghosts     m1: caught up
        with ghosts     m2: dead, ghost on m1
        plain majority  m1: caught up
    8: read m1 kiln
        both            found "1450 C"

    succeeded  both ways  only with ghosts  only by majority  neither
    writes             1                 0                 0        0
    reads              1                 0                 0        0
    """)
}

test "a spare never votes if the old disk may have had the only copy" with scenarios {
  input = """
    building melt: m1 m2 m3
    write m1 kiln 1450 C
    crash m1 m2
    write m3 kiln 1480 C
    replace m3
    restart m1 m2
    read m1 kiln
    write m3 kiln 1500 C
    """
  expect_output("", input, """
    2: write m1 kiln 1450 C
        both            confirmed by 3 copies
    3: crash m1 m2
        with ghosts     m1 m2: dead, ghost on m3
        plain majority  m1 m2: dead
    4: write m3 kiln 1480 C
        with ghosts     confirmed by 1 copy and 2 ghosts
        plain majority  refused: 1 vote, 2 needed
    5: replace m3
        with ghosts     m1 m2: dead
        with ghosts     m3: running, no vote yet
        plain majority  m3: running, no vote yet
    6: restart m1 m2
        with ghosts     m1 m2: running, no vote yet
        plain majority  m1 m2 m3: caught up
    7: read m1 kiln
        with ghosts     refused: that computer hasn't caught up
        plain majority  found "1450 C"
    8: write m3 kiln 1500 C
        with ghosts     refused: 0 votes, 2 needed
        plain majority  confirmed by 3 copies

    succeeded  both ways  only with ghosts  only by majority  neither
    writes             1                 1                 1        0
    reads              0                 0                 1        0

    with ghosts: stopped for good at line 5, and lost a confirmed write
    """)
}

test "a spare can't help a computer that missed a write to hide it" with scenarios {
  input = """
    building melt: m1
    building cast: c1
    building office: o1
    link melt cast
    link cast office
    crash o1
    write m1 kiln 1450 C
    cut melt cast
    replace c1
    restart o1
    read o1 kiln
    mend melt cast
    read c1 kiln
    """
  expect_output("", input, """
    6: crash o1
        both            o1: dead
    7: write m1 kiln 1450 C
        both            confirmed by 2 copies
    8: cut melt cast
    9: replace c1
        both            c1: running, no vote yet
    10: restart o1
        both            o1: voting on writes, not caught up
    11: read o1 kiln
        both            refused: that computer hasn't caught up
    12: mend melt cast
        both            c1 o1: caught up
    13: read c1 kiln
        both            found "1450 C"

    succeeded  both ways  only with ghosts  only by majority  neither
    writes             1                 0                 0        0
    reads              1                 0                 0        1
    """)
}

test "the report says when the only copy of a confirmed write is destroyed" with scenarios {
  input = """
    building melt: m1 m2 m3
    crash m2 m3
    write m1 kiln 1480 C
    replace m1
    restart m2 m3
    read m2 kiln
    """
  expect_output("", input, """
    2: crash m2 m3
        with ghosts     m2 m3: dead, ghost on m1
        plain majority  m2 m3: dead
    3: write m1 kiln 1480 C
        with ghosts     confirmed by 1 copy and 2 ghosts
        plain majority  refused: 1 vote, 2 needed
    4: replace m1
        with ghosts     m1: running, no vote yet
        with ghosts     m2 m3: dead
        plain majority  m1: running, no vote yet
    5: restart m2 m3
        with ghosts     m2 m3: running, no vote yet
        plain majority  m1 m2 m3: caught up
    6: read m2 kiln
        with ghosts     refused: that computer hasn't caught up
        plain majority  found no schedule

    succeeded  both ways  only with ghosts  only by majority  neither
    writes             0                 1                 0        0
    reads              0                 0                 1        0

    with ghosts: stopped for good at line 4, and lost a confirmed write
    """)
}

test "the report calls a write lost even if an older one had the same words" with scenarios {
  input = """
    building melt: m1 m2
    write m1 kiln 1450 C
    crash m2
    write m1 kiln 1450 C
    replace m1
    """
  expect_output("", input, """
    2: write m1 kiln 1450 C
        both            confirmed by 2 copies
    3: crash m2
        with ghosts     m2: dead, ghost on m1
        plain majority  m2: dead
    4: write m1 kiln 1450 C
        with ghosts     confirmed by 1 copy and 1 ghost
        plain majority  refused: 1 vote, 2 needed
    5: replace m1
        with ghosts     m1: running, no vote yet
        with ghosts     m2: dead
        plain majority  m1: running, no vote yet

    succeeded  both ways  only with ghosts  only by majority  neither
    writes             1                 1                 0        0
    reads              0                 0                 0        0

    with ghosts: stopped for good at line 5, and lost a confirmed write
    """)
}

test "each way of voting stops for good at its own step" with scenarios {
  input = """
    building melt: m1 m2 m3
    building office: o1 o2
    link melt office
    crash m3
    write m1 kiln 1450 C
    crash m1 m2
    restart m1 m2
    replace m3
    read o1 kiln
    crash m1 m2
    replace m3 m1 m2
    write o1 kiln 1480 C
    """
  expect_output("", input, """
    4: crash m3
        with ghosts     m3: dead, ghost on m1
        plain majority  m3: dead
    5: write m1 kiln 1450 C
        with ghosts     confirmed by 4 copies and 1 ghost
        plain majority  confirmed by 4 copies
    6: crash m1 m2
        with ghosts     m1 m2 m3: dead
        plain majority  m1 m2: dead
    7: restart m1 m2
        with ghosts     m1 m2: running, no vote yet
        plain majority  m1 m2: caught up
    8: replace m3
        with ghosts     m3: running, no vote yet
        plain majority  m3: caught up
    9: read o1 kiln
        with ghosts     refused: 2 votes, 3 needed
        plain majority  found "1450 C"
    10: crash m1 m2
        both            m1 m2: dead
    11: replace m3 m1 m2
        with ghosts     m1 m2: running, no vote yet
        plain majority  m1 m2 m3: running, no vote yet
    12: write o1 kiln 1480 C
        both            refused: 2 votes, 3 needed

    succeeded  both ways  only with ghosts  only by majority  neither
    writes             1                 0                 0        1
    reads              0                 0                 1        0

    with ghosts: stopped for good at line 8
    plain majority: stopped for good at line 11
    """)
}

test "a stop has the number of its step, and not of an `after` line" with scenarios {
  input = """
    building melt: m1 m2
    building office: o1 o2
    link melt office
    quorums read 1 write 4
    cut melt office
    crash m1 m2
    replace m2
    crash m2
    restart m1
    mend melt office
    cut melt office
    crash o1 o2
    replace o2
    crash o2
    restart o1
    mend melt office
    read o1 kiln
    after 9 crash m1 o1
    """
  expect_output("", input, """
    5: cut melt office
    6: crash m1 m2
        both            m1 m2: dead
    7: replace m2
        both            m2: running, no vote yet
    8: crash m2
        both            m2: dead
    9: restart m1
        with ghosts     m1: running, no vote yet
        plain majority  m1: voting on writes, not caught up
    10: mend melt office
        with ghosts     m1: caught up
        with ghosts     m2: dead, ghost on m1
        plain majority  m1: caught up
    11: cut melt office
    12: crash o1 o2
        both            o1 o2: dead
    13: replace o2
        both            o2: running, no vote yet
    14: crash o2
        both            o2: dead
    15: restart o1
        with ghosts     o1: running, no vote yet
        plain majority  o1: voting on writes, not caught up
    16: mend melt office
        with ghosts     o1: caught up
        with ghosts     o2: dead, ghost on o1
    17: read o1 kiln
    18: after 9 crash m1 o1
        with ghosts     found no schedule
        with ghosts     m1 m2 o1 o2: dead
        plain majority  refused: that computer hasn't caught up
        plain majority  m1 o1: dead

    succeeded  both ways  only with ghosts  only by majority  neither
    writes             0                 0                 0        0
    reads              0                 1                 0        0

    with ghosts: stopped for good at line 17
    """)
}

test "a write may be lost after the step that stopped its way of voting" with scenarios {
  input = "building melt: m1 m2 m3\nwrite m1 kiln hot\ncrash m1 m2 m3\nreplace m1\nreplace m2 m3"
  expect_closing("", input, [
    "with ghosts: stopped for good at line 4, and lost a confirmed write",
    "plain majority: stopped for good at line 5, and lost a confirmed write",
  ])
}

test "rebooting a building's last voter can stop it, if a spare there is dead" with scenarios {
  input = """
    building melt: m1 m2
    building office: o1 o2
    link melt office
    quorums read 2 write 3
    cut melt office
    crash m1 m2
    replace m2
    crash m2
    restart m1
    mend melt office
    cut melt office
    crash o1
    replace o2
    restart m1
    """
  expect_closing("", input, ["with ghosts: stopped for good at line 14"])
}

test "a way of voting that could never read or write hasn't stopped" with scenarios {
  unlinked = "building melt: m1\nbuilding office: o1\n"
  expect_closing("", "{unlinked}replace m1 o1", [])
  expect_closing("", "{unlinked}quorums read 1 write 2\nreplace m1\nreplace o1", [
    "with ghosts: stopped for good at line 5",
  ])
}
