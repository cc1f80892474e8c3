// The ordinary report: how each step went with ghosts and by plain majority, and the totals.
import printf
import unicode
import ./network { Outage }
import ./node { Scheme }
import ./quorums { Quorums }
import ./run { Outcome, Run }
import ./scenario { Scenario, Step }
import ./standing { describe_changes, standings_of }
import ./wording { closing_line, describe_outcome, with_closing }

// How many operations of one kind succeeded, by where they did.
type Score { both: Size = 0, only_ghosts: Size = 0, only_majority: Size = 0, neither: Size = 0 }

fn Score.record(edit self, with_ghosts: Bool, plain: Bool) {
  match (with_ghosts, plain) {
    (true, true) => @both += 1
    (true, false) => @only_ghosts += 1
    (false, true) => @only_majority += 1
    (false, false) => @neither += 1
  }
}

fn Score.row(self, kind: Str) -> List<Text> {
  [kind, "{@both}", "{@only_ghosts}", "{@only_majority}", "{@neither}"]
}

// What one way of voting made of one step, and the report's lines about that.
data Account { outcome: Outcome?, lines: List<Text> }

fn play(edit run: Run, step: Step, names: [List<Text>]) -> Account {
  before = standings_of(run.cluster.network)
  outcome = run.advance(step)
  var lines = describe_changes(before, standings_of(run.cluster.network), names)
  if outcome is some(ended) { lines.insert(0, describe_outcome(ended)) }
  Account { outcome, lines }
}

// One foundry, with ghosts and without.
type Contest { with_ghosts: Run, plain: Run }
  // Between steps, the same computers are dead in both, and the same links are cut.
  claim every outage: Outage {
    @with_ghosts.cluster.network.suffers(outage) == @plain.cluster.network.suffers(outage)
  }

fn Contest.new(scenario: Scenario) -> Contest {
  // The scenario's quorums are for ghosts only. Plain voting keeps its majorities.
  claim result.with_ghosts.cluster.network.quorums == scenario.quorums
  claim result.plain.cluster.network.quorums
    == Quorums.majority(result.plain.cluster.network.computers)

  Contest {
    with_ghosts: Run.with_ghosts(scenario, scenario.quorums),
    plain: Run.plain_majority(scenario),
  }
}

fn Contest.play_both(edit self, step: Step, names: [List<Text>]) -> (Account, Account) {
  (play(edit @with_ghosts, step, names), play(edit @plain, step, names))
}

// The scenario's own words end up in these lines, so they may hold anything.
fn safe_line(line: Str) -> Text { "{printf.replace_control_chars(line.replace("\t", " "))}\n" }

fn labeled(label: Str, lines: [Text]) -> Text {
  lines.map(line => safe_line("    {label.pad_end(14)}  {line}")).join("")
}

fn describe_step(step: Step, with_ghosts: [Text], plain: [Text]) -> Text {
  heading = step.lines.map(line => safe_line("{line.number}: {line.text}")).join("")
  if with_ghosts == plain { return heading + labeled("both", with_ghosts) }
  heading + labeled(Scheme.ghosts.title, with_ghosts) + labeled(Scheme.majority.title, plain)
}

fn summarize(writes: Score, reads: Score) -> Text {
  heading: List<Text> = [
    "succeeded", "both ways", "only with ghosts", "only by majority", "neither",
  ]
  rows = [heading, writes.row("writes"), reads.row("reads")]
  unicode.format_table(rows, [:left, :right, :right, :right, :right])
}

// Passes the report to `print` a step at a time.
pub fn compare<E>(scenario: Scenario, print: fn(Str) fails E) {
  var contest = Contest(scenario)
  var writes = Score {}, reads = Score {}
  for step in scenario.steps {
    (with_ghosts, plain) = contest.play_both(step, scenario.computers)
    if with_ghosts.outcome is some(outcome) and plain.outcome is some(other) {
      edit score = if outcome is :write(_) { writes } else { reads }
      score.record(outcome.succeeded(), other.succeeded())
    }

    print(describe_step(step, with_ghosts.lines, plain.lines))
  }

  if not scenario.steps.is_empty() { print("\n") }
  closing = closing_line(contest.with_ghosts, Scheme.ghosts.title)
    + closing_line(contest.plain, Scheme.majority.title)
  print(with_closing(summarize(writes, reads), closing))
}
