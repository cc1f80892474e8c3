// ghosts [--sweep] [SCENARIO]
//
// Exits with 1 for a mistake in the scenario, 2 if it can't be read, and 3 if output was lost.
import cli
import io
import system
import ./comparison
import ./scenario
import ./sweep { sweep }

// Plays a scenario of outages, reads and writes, and compares voting with ghosts to plain majority
// voting. Reads standard input if no file is named.
//
// Reads and writes each need a majority, unless the scenario has a line `quorums read R write W`
// after its last building and before its first step. That sets the side with ghosts only. With N
// computers, R and W are from 1 to N, R + W is more than N, and W is more than half of N.
//
// The step `replace COMPUTER...` swaps each computer, dead or running, for a spare with the same
// name and an empty disk. A spare votes only once it has copied enough from other computers.
// A closing line names each way of voting that has stopped for good, and says if it lost a write.
data Options {
  file: cli.File?,
  sweep: Bool,  // print only how many writes and reads succeed with each choice of quorums
}

Options is cli.Cli { file as "SCENARIO" }

fn report_error(exit_code: u8, message: Str) -> u8 {
  io.report(exit_code, "ghosts: {system.unquoted_line(message)}")
}

fn main() -> u8 {
  options = cli.read<Options>("ghosts") catch e { return cli.report(e) }
  input = io.reader_or_stdin(options.file?.path()).read_all() catch e {
    return report_error(2, "{e}")
  }

  text = input.utf8() else return report_error(1, "the scenario isn't UTF-8 text")
  parsed = scenario.parse(text) catch mistake {
    place = if mistake.line_number is some(number) { "line {number}: " } else { "" }
    return report_error(1, "{place}{mistake.message}")
  }

  io.with_stdout(add => {
    if options.sweep { add(sweep(parsed)) } else { comparison.compare(parsed, piece => add(piece)) }
  }) catch e {
    return report_error(3, "the output is incomplete: {e}")
  }

  0
}
