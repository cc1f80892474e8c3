// Runs main on input that's odd, has a mistake or can't be read.
import server/scenarios { CommandResult, run_command, write_file }
import ./command { expect_mistake, expect_output, layout, with_tool }

test "a file may have a byte order mark, CR LF, tabs and no last line end" with scenarios {
  plant = "\u{feff}# The melt shop\r\n\r\nbuilding melt: m1 m2 m3\r\n"
    + "  write m1 kiln 1450\tC\r\nread m2 kiln\r\nread m2 Kiln"
  report = """
    4: write m1 kiln 1450 C
        both            confirmed by 3 copies
    5: read m2 kiln
        both            found "1450 C"
    6: read m2 Kiln
        both            found no schedule

    succeeded  both ways  only with ghosts  only by majority  neither
    writes             1                 0                 0        0
    reads              2                 0                 0        0
    """
  with_tool(() => {
    write_file("plant.txt", plant)
    expect run_command("plant.txt") == CommandResult { stdout: "{report}\n" }
  })
}

test "a schedule can't send control characters to the terminal" with scenarios {
  with_tool(() => {
    report = run_command("", input: "{layout}write a kiln \u{1b}[2J\nread a kiln").stdout
    expect report.contains("found") and not report.contains("\u{1b}")
  })
}

test "a wait isn't a stop, and odd names and schedules are still accepted" with scenarios {
  input = """
    building melt: 2a Öfen-1 m.3
    write 2a kiln heat #4512, cut gas after 20 min
    read m.3 kiln
    crash 2a Öfen-1 m.3
    restart 2a
    """
  expect_output("", input, """
    2: write 2a kiln heat #4512, cut gas after 20 min
        both            confirmed by 3 copies
    3: read m.3 kiln
        both            found "heat #4512, cut gas after 20 min"
    4: crash 2a Öfen-1 m.3
        both            2a Öfen-1 m.3: dead
    5: restart 2a
        with ghosts     2a: running, no vote yet
        plain majority  2a: voting on writes, not caught up

    succeeded  both ways  only with ghosts  only by majority  neither
    writes             1                 0                 0        0
    reads              1                 0                 0        0
    """)
}

test "quorums that let a read miss a write print no report" with scenarios {
  message = "line 4: the two quorums have to add up to more than 5, the number of computers"
  expect_mistake("{layout}quorums read 2 write 3\nread a kiln", message)
}

test "a mistake about a replacement prints no report" with scenarios {
  (steps, message) = each(
    ("crash c\nreplace c f", "there's no computer named f"),
    (
      "write a kiln 1450 C\nafter 2 replace b",
      "expected `after TURNS crash ...` or `after TURNS cut ...`",
    ),
    ("replace b\nafter 1 crash a", "`after` has to follow a read or a write"),
  )
  expect_mistake("{layout}{steps}", "line 5: {message}")
}

test "a building after the `quorums` line prints no report" with scenarios {
  input = """
    building melt: m1 m2 m3
    quorums read 1 write 5
    building office: o1 o2
    link melt office
    read m1 kiln
    """
  expect_mistake(input, "line 3: every building has to come before the `quorums` line")
}

test "a remark after a building's computers prints no report" with scenarios {
  expect_mistake(
    "# The foundry\nbuilding melt: m1 m2 m3 // north hall\ncrash m1 m2\nread m3 kiln\n",
    "line 2: // can't name a computer: a name begins with a letter or a digit, and has no `#`",
  )
}

test "an outage on a write's line prints no report" with scenarios {
  expect_mistake(
    "{layout}write a kiln hot after 5 crash a\nread b kiln\n",
    "line 4: `after` needs its own line",
  )
}

test "a comment on a write's line prints no report" with scenarios {
  expect_mistake(
    "{layout}read a kiln\nwrite a kiln 1450 C # hot\n",
    "line 5: a comment needs a line of its own",
  )
}

test "a bad scenario prints no report" with scenarios {
  expect_mistake("{layout}read a kiln\ncrash z", "line 5: there's no computer named z")
  expect_mistake("", "the scenario has no buildings")
}

test "a file that's missing or isn't text prints no report" with scenarios {
  with_tool(() => {
    write_file("latin1", [0xe9])
    expect run_command("latin1")
      == CommandResult { exit_code: 1, stderr: "ghosts: the scenario isn't UTF-8 text\n" }
    expect run_command("x")
      == CommandResult { exit_code: 2, stderr: "ghosts: \"x\": no such file or folder\n" }
  })
}
