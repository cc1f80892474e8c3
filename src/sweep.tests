// Runs main with `--sweep`.
import server/scenarios { CommandResult, run_command, write_file }
import ./command { expect_closing, expect_mistake, expect_output, run_and_split, with_tool }
import ./model { Sizes }
import ./sample { Recipe, Sample }

// The numbers in the last rows of a table, without the rows' labels.
fn last_numbers(lines: [Text], rows: Size, columns: Size) -> List<List<Int>> {
  lines.last_items(rows).map(line => {
    line.words().list().last_items(columns).map(word => word.to_int() else panic("not a number"))
  })
}

// The writes and the reads that an ordinary run has in some of the columns of its totals.
fn add_up_totals(input: Str, columns: [Int]) -> List<Int> {
  totals = last_numbers(run_and_split("", input).body, 2, 4)
  totals.map(row => columns.sum(column => row[column]))
}

// The closing line, if any, that an ordinary run has for one way of voting.
fn closing_of(input: Str, way: Str) -> List<Text> {
  run_and_split("", input).closing.filter(line => line.starts_with(way))
}

test "a sweep counts the successes of each choice of quorums" with scenarios {
  input = """
    building melt: m1 m2 m3
    write m1 kiln 1450 C
    read m2 kiln
    crash m2 m3
    read m1 kiln
    write m1 kiln 1480 C
    read m1 kiln
    """
  expect_output("--sweep", input, """
    succeeded               writes  reads
    plain majority               1      1
    ghosts, read 1 write 3       2      3
    ghosts, read 2 write 2       2      1
    out of                       2      3
    """)
}

test "a sweep of a file ignores its quorums" with scenarios {
  plant = """
    building melt: m1 m2 m3
    building casting: c1 c2
    building office: o1
    quorums read 6 write 6
    link melt casting
    link casting office
    write o1 kiln 1450 C
    cut casting office
    write m1 kiln 1480 C
    read o1 kiln
    crash m3
    read c1 kiln
    cut melt casting
    write m1 kiln 1500 C
    read c2 kiln
    mend melt casting
    crash c2
    read m2 kiln
    write c1 kiln 1520 C
    """
  successes = """
    succeeded               writes  reads
    plain majority               2      1
    ghosts, read 1 write 6       1      4
    ghosts, read 2 write 5       3      3
    ghosts, read 3 write 4       3      2
    out of                       4      4
    """
  with_tool(() => {
    write_file("plant.txt", plant)
    expect run_command("--sweep plant.txt") == CommandResult { stdout: "{successes}\n" }
  })
}

test "a sweep plays a replacement" with scenarios {
  input = """
    building melt: m1 m2 m3
    write m1 kiln 1450 C
    crash m3
    write m1 kiln 1480 C
    replace m3
    crash m1 m2
    read m3 kiln
    write m3 kiln 1500 C
    """
  expect_output("--sweep", input, """
    succeeded               writes  reads
    plain majority               2      0
    ghosts, read 1 write 3       3      1
    ghosts, read 2 write 2       3      0
    out of                       3      1
    """)
}

test "a sweep says which of its rows stopped for good" with scenarios {
  input = """
    building melt: m1 m2 m3
    building office: o1 o2
    link melt office
    write m1 kiln 1450 C
    crash m2 m3
    cut melt office
    write m1 kiln 1480 C
    replace m1
    mend melt office
    read o1 kiln
    crash o1 o2
    replace o1
    """
  expect_output("--sweep", input, """
    succeeded               writes  reads
    plain majority               1      0
    ghosts, read 1 write 5       1      1
    ghosts, read 2 write 4       1      1
    ghosts, read 3 write 3       2      0
    out of                       2      1

    ghosts, read 3 write 3: stopped for good at line 8, and lost a confirmed write
    """)
}

test "a sweep has no closing line for a row that could never read or write" with scenarios {
  input = """
    building melt: m1
    building office: o1
    write m1 kiln 1450 C
    read o1 kiln
    replace m1
    replace o1
    """
  expect_output("--sweep", input, """
    succeeded               writes  reads
    plain majority               0      0
    ghosts, read 1 write 2       0      1
    out of                       1      1

    ghosts, read 1 write 2: stopped for good at line 6
    """)
}

test "a sweep's closing lines are in the order of its rows" with scenarios {
  input = "building melt: m1 m2 m3\nwrite m1 kiln hot\ncrash m1 m2 m3\nreplace m1\nreplace m2"
  expect_closing("--sweep", input, [
    "plain majority: stopped for good at line 5",
    "ghosts, read 1 write 3: stopped for good at line 4",
    "ghosts, read 2 write 2: stopped for good at line 4",
  ])
}

test "a sweep with no steps is all zeros" with scenarios {
  expect_output(
    "--sweep",
    "building shed: a",
    """
      succeeded               writes  reads
      plain majority               0      0
      ghosts, read 1 write 1       0      0
      out of                       0      0
      """,
  )
}

test "a sweep checks the quorums, and fails as an ordinary run does" with scenarios {
  input = "building melt: m1 m2\nbuilding office: o1 o2\nlink melt office\nquorums read 3 write 2"
  message = "line 4: the write quorum has to be more than half of 4, the number of computers"
  expect_mistake("{input}\nread m1 kiln", message)
  with_tool(() => { expect run_command("--sweep x") == run_command("x") })
}

test "each row of a sweep has the successes and the stop of an ordinary run" (
  sizes: Sizes,
  seed: Int,
) with scenarios {
  set_time_limit(120s)
  computers = sizes.sum()
  recipe = Recipe { steps: 40, has_quorums_line: true, has_spares: each(false, true) }
  input = Sample(sizes, seed, recipe).scenario
  own_line = input.lines().first_where(line => line.contains("quorums")) else panic("no quorums")
  with_tool(() => {
    var rows: List<List<Int>> = [add_up_totals(input, [0, 2])]
    var closing = closing_of(input, "plain majority")
    for read in 1..=computers {
      write = computers - read + 1
      if 2 * write <= computers { break }
      chosen = input.replace(own_line, "quorums read {read} write {write}")
      rows.push(add_up_totals(chosen, [0, 1]))
      for line in closing_of(chosen, "with ghosts") {
        closing.push(line.replace("with ghosts", "ghosts, read {read} write {write}"))
      }
    }

    rows.push(add_up_totals(input, [0, 1, 2, 3]))
    swept = run_and_split("--sweep", input)
    expect swept.body.size == rows.size + 1
    expect swept.closing == closing
    expect last_numbers(swept.body, rows.size, 2) == rows
  })
}
