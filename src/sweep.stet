// The report of `--sweep`: how many writes and reads succeed with each choice of quorums.
import unicode
import ./node { Scheme }
import ./quorums { trade_offs }
import ./run { Run }
import ./scenario { Scenario, Step }
import ./wording { closing_line, with_closing }

// A row of a sweep.
data Counts { writes: Size = 0, reads: Size = 0 }

fn Counts.row(self, label: Str) -> List<Text> { [label, "{@writes}", "{@reads}"] }

fn count_operations(steps: [Step]) -> Counts {
  Counts {
    writes: steps.count(step => step.action is :write(_, _)),
    reads: steps.count(step => step.action is :read(_)),
  }
}

fn count_successes(edit run: Run, steps: [Step]) -> Counts {
  var counts = Counts {}
  for step in steps {
    if run.advance(step) is some(outcome) and outcome.succeeded() {
      match outcome {
        :write(_) => counts.writes += 1
        :read(_) => counts.reads += 1
      }
    }
  }

  counts
}

// A sweep's table, and the closing lines of its rows.
type Sheet { rows: List<List<Text>> = [["succeeded", "writes", "reads"]], closing: Text = "" }

fn Sheet.add_run(edit self, label: Str, take run: Run, steps: [Step]) {
  @rows.push(count_successes(edit run, steps).row(label))
  @closing.add(closing_line(run, label))
}

// Plays the scenario under plain majority voting, and with ghosts for each choice of quorums, and
// returns a table of the successes, and its closing lines. The scenario's own quorums play no part.
pub fn sweep(scenario: Scenario) -> Text {
  var sheet = Sheet {}
  sheet.add_run(Scheme.majority.title, Run.plain_majority(scenario), scenario.steps)
  for quorums in trade_offs(scenario.sizes().sum()) {
    label = "ghosts, read {quorums.read} write {quorums.write}"
    sheet.add_run(label, Run.with_ghosts(scenario, quorums), scenario.steps)
  }

  sheet.rows.push(count_operations(scenario.steps).row("out of"))
  with_closing(unicode.format_table(sheet.rows, [:left, :right, :right]), sheet.closing)
}
