// Helpers for the tests that run the real main on a simulated machine.
import server/scenarios { CommandResult, run_command }
import ./main

pub const layout = "building west: a b c\nbuilding east: d e\nlink west east\n"

pub fn with_tool(scene: fn()) { scenarios.run(main.main, autostart: false, scene) }

pub fn expect_output(arguments: Str, input: Str, output: Str) {
  with_tool(() => {
    expect run_command(arguments, input: input) == CommandResult { stdout: "{output}\n" }
  })
}

// The steps follow `layout`, so they begin on line 4.
pub fn expect_report(steps: Str, report: Str) { expect_output("", "{layout}{steps}", report) }

// A sweep reports a mistake just as an ordinary run does.
pub fn expect_mistake(input: Str, message: Str) {
  with_tool(() => {
    expect run_command(each("", "--sweep"), input: input)
      == CommandResult { exit_code: 1, stderr: "ghosts: {message}\n" }
  })
}

// The lines of an output up to the last row of its table, and its closing lines.
pub data Printed { body: List<Text>, closing: List<Text> }

// Runs the command, inside `with_tool`. A blank line has to come before any closing lines.
pub fn run_and_split(arguments: Str, input: Str) -> Printed {
  lines = run_command(arguments, input: input).stdout.lines().map(line => "{line}")
  last_label = if arguments == "--sweep" { "out of" } else { "reads" }
  last_row = lines.find_last_where(line => line.starts_with(last_label)) else panic("no table")
  if last_row + 1 == lines.size { return Printed { body: lines, closing: [] } }

  expect lines[last_row + 1] == "" and lines.size > last_row + 2
  Printed { body: lines[..last_row + 1], closing: lines[last_row + 2..] }
}

pub fn expect_closing(arguments: Str, input: Str, closing: [Text]) {
  with_tool(() => { expect run_and_split(arguments, input).closing == closing })
}
