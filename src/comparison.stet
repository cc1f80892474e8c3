// Plays one scenario under several ways of voting, and says how each fared.
import printf
import unicode
import ./cluster { Cluster, Obstacle, ReadOutcome, WriteOutcome }
import ./network { Address, Outage, Repair, only_recovery_helps }
import ./node { Scheme }
import ./quorums { Quorums, trade_offs }
import ./replica { Slot }
import ./scenario { Action, Operation, Scenario, Step }
import ./standing { describe_changes, standings_of }
import ./timeline { Timeline }

// How a write or a read ended. No other step has an outcome.
type Outcome = write(WriteOutcome) | read(ReadOutcome)

fn Outcome.succeeded(self) -> Bool { self is :write(:confirmed(_, _)) | :read(:found(_)) }

// How many operations of one kind succeeded, by where they did.
type Score { both: Size = 0, only_ghosts: Size = 0, only_majority: Size = 0, neither: Size = 0 }

fn Score.record(edit self, with_ghosts: Bool, plain: Bool) {
  match (with_ghosts, plain) {
    (true, true) => @both += 1
    (true, false) => @only_ghosts += 1
    (false, true) => @only_majority += 1
    (false, false) => @neither += 1
  }
}

fn Score.row(self, kind: Str) -> List<Text> {
  [kind, "{@both}", "{@only_ghosts}", "{@only_majority}", "{@neither}"]
}

fn describe_votes(votes: Size, needed: Size) -> Text {
  "{votes.with_noun("vote", "votes")}, {needed} needed"
}

fn describe_obstacle(obstacle: Obstacle) -> Text {
  match obstacle {
    :down => "that computer is down"
    :catching_up => "that computer hasn't caught up"
    :too_few_votes(votes, needed) => describe_votes(votes, needed)
    :too_few_to_settle(votes, needed) => "{describe_votes(votes, needed)} to settle the schedule"
  }
}

fn describe_write(outcome: WriteOutcome) -> Text {
  match outcome {
    :confirmed(copies, 0) => "confirmed by {copies.with_noun("copy", "copies")}"
    :confirmed(copies, ghosts) => {
      "confirmed by {copies.with_noun("copy", "copies")} and {ghosts.with_noun("ghost", "ghosts")}"
    }
    :refused(obstacle) => "refused: {describe_obstacle(obstacle)}"
    :in_doubt(obstacle) => "in doubt: {describe_obstacle(obstacle)}"
  }
}

fn describe_read(outcome: ReadOutcome) -> Text {
  match outcome {
    :found(entry) if entry.version == 0 => "found no schedule"
    :found(entry) => "found \"{entry.text}\""
    :refused(obstacle) => "refused: {describe_obstacle(obstacle)}"
  }
}

fn describe_outcome(outcome: Outcome) -> Text {
  match outcome {
    :write(write) => describe_write(write)
    :read(read) => describe_read(read)
  }
}

// Whether a cluster that had stopped still has, and has confirmed nothing more.
spec fn keeps_its_stop(now: Cluster, before: Cluster) -> Bool {
  not before.network.is_stopped()
    or (now.network.is_stopped()
      and every slot: Slot { now.confirmed.get(slot) == before.confirmed.get(slot) })
}

fn strike_all(edit cluster: Cluster, outages: [Outage]) {
  claim keeps_its_stop(cluster, old cluster)
  claim every outage: Outage {
    cluster.network.suffers(outage)
      == (outages.has(outage) or (old cluster.network).suffers(outage))
  }

  for outage in outages { cluster.strike(outage) }
  proof only_recovery_helps(cluster.network, old cluster.network)
}

fn repair_all(edit cluster: Cluster, repairs: [Repair]) {
  claim keeps_its_stop(cluster, old cluster)
  claim every outage: Outage {
    cluster.network.suffers(outage)
      == ((old cluster.network).suffers(outage)
        and every repair in repairs { not repair.ends(outage) })
  }

  for repair in repairs { cluster.repair(repair) }
}

spec fn asks_for(operation: Operation, sender: Address, furnace: Str, timeline: Timeline) -> Bool {
  sender == operation.sender
    and furnace == operation.furnace
    and timeline.turns == 0
    and timeline.plan == operation.interruptions
}

fn perform(edit cluster: Cluster, action: Action) -> Outcome? {
  claim cluster.network.quorums == old cluster.network.quorums
  claim keeps_its_stop(cluster, old cluster)
  claim if (old cluster.network).is_stopped() and result is some(ended) { not ended.succeeded() }
  claim every outage: Outage {
    cluster.network.suffers(outage) == action.leaves(outage, (old cluster.network).suffers(outage))
  }

  // The operation is the one that the step asks for.
  claim before Cluster.write(_, sender, furnace, text, timeline) {
    action is :write(operation, schedule)
      and text == schedule
      and asks_for(operation, sender, furnace, timeline)
  }

  claim before Cluster.read(_, sender, furnace, timeline) {
    action is :read(operation) and asks_for(operation, sender, furnace, timeline)
  }

  var timeline = Timeline(action.interruptions())
  outcome: Outcome? = match action {
    :write(operation, schedule) => {
      written = cluster.write(operation.sender, operation.furnace, schedule, edit timeline)
      proof only_recovery_helps(cluster.network, old cluster.network)
      :write(written)
    }
    :read(operation) => {
      read = cluster.read(operation.sender, operation.furnace, edit timeline)
      proof only_recovery_helps(cluster.network, old cluster.network)
      :read(read)
    }
    :strike(outages) => {
      strike_all(edit cluster, outages)
      none
    }
    :repair(repairs) => {
      repair_all(edit cluster, repairs)
      none
    }
  }

  strike_all(edit cluster, timeline.leftovers())
  outcome
}

type Fate = working | never_worked | stopped(line_number: Size)

// One way of voting, and what has come of it so far.
type Run { cluster: Cluster, fate: Fate }
  claim (@fate is :working) == not @cluster.network.is_stopped()
  claim if @fate is :never_worked {
    every slot: Slot { @cluster.confirmed.get(slot) is none }
  }

fn Run.new(scenario: Scenario, scheme: Scheme, quorums: Quorums) -> Run {
  cluster = Cluster(scheme, quorums, scenario.sizes(), scenario.links)
  Run { fate: if cluster.network.has_stopped() { :never_worked } else { :working }, cluster }
}

fn Run.with_ghosts(scenario: Scenario, quorums: Quorums) -> Run { Run(scenario, :ghosts, quorums) }

// This has no ghosts, and keeps its majorities whatever quorums the scenario chooses.
fn Run.plain_majority(scenario: Scenario) -> Run {
  Run(scenario, :majority, Quorums.majority(scenario.sizes().sum()))
}

fn Run.advance(edit self, step: Step) -> Outcome? {
  // No read or write succeeds after the step at which the run is said to have stopped.
  claim if old @fate is :stopped(_) and result is some(ended) { not ended.succeeded() }

  claim if old @fate is :stopped(_) { @fate == old @fate }
  claim @fate == old @fate or @fate == :stopped(step.lines[0].number)

  outcome = perform(edit @cluster, step.action)
  if @fate is :working and @cluster.network.has_stopped() { @fate = :stopped(step.lines[0].number) }
  outcome
}

// What one way of voting made of one step, and the report's lines about that.
data Account { outcome: Outcome?, lines: List<Text> }

fn play(edit run: Run, step: Step, names: [List<Text>]) -> Account {
  before = standings_of(run.cluster.network)
  outcome = run.advance(step)
  var lines = describe_changes(before, standings_of(run.cluster.network), names)
  if outcome is some(ended) { lines.insert(0, describe_outcome(ended)) }
  Account { outcome, lines }
}

// This is empty unless the run has stopped.
fn Run.closing_line(self, label: Str) -> Text {
  // A confirmed write is never lost without a word.
  claim if @cluster.has_lost_a_write() { result.ends_with(", and lost a confirmed write\n") }

  :stopped(line_number) = @fate else return ""
  loss = if @cluster.has_lost_a_write() { ", and lost a confirmed write" } else { "" }
  "{label}: stopped for good at line {line_number}{loss}\n"
}

fn with_closing(totals: Str, closing: Str) -> Text {
  if closing.is_empty() { totals } else { "{totals}\n{closing}" }
}

// One foundry, with ghosts and without.
type Contest { with_ghosts: Run, plain: Run }
  // Between steps, the same computers are dead in both, and the same links are cut.
  claim every outage: Outage {
    @with_ghosts.cluster.network.suffers(outage) == @plain.cluster.network.suffers(outage)
  }

fn Contest.new(scenario: Scenario) -> Contest {
  // The scenario's quorums are for ghosts only. Plain voting keeps its majorities.
  claim result.with_ghosts.cluster.network.quorums == scenario.quorums
  claim result.plain.cluster.network.quorums
    == Quorums.majority(result.plain.cluster.network.computers)

  Contest {
    with_ghosts: Run.with_ghosts(scenario, scenario.quorums),
    plain: Run.plain_majority(scenario),
  }
}

fn Contest.play_both(edit self, step: Step, names: [List<Text>]) -> (Account, Account) {
  (play(edit @with_ghosts, step, names), play(edit @plain, step, names))
}

// The scenario's own words end up in these lines, so they may hold anything.
fn safe_line(line: Str) -> Text { "{printf.replace_control_chars(line.replace("\t", " "))}\n" }

fn labeled(label: Str, lines: [Text]) -> Text {
  lines.map(line => safe_line("    {label.pad_end(14)}  {line}")).join("")
}

fn describe_step(step: Step, with_ghosts: [Text], plain: [Text]) -> Text {
  heading = step.lines.map(line => safe_line("{line.number}: {line.text}")).join("")
  if with_ghosts == plain { return heading + labeled("both", with_ghosts) }
  heading + labeled(Scheme.ghosts.title, with_ghosts) + labeled(Scheme.majority.title, plain)
}

fn summarize(writes: Score, reads: Score) -> Text {
  heading: List<Text> = [
    "succeeded", "both ways", "only with ghosts", "only by majority", "neither",
  ]
  rows = [heading, writes.row("writes"), reads.row("reads")]
  unicode.format_table(rows, [:left, :right, :right, :right, :right])
}

// Passes the report to `print` a step at a time.
pub fn compare<E>(scenario: Scenario, print: fn(Str) fails E) {
  var contest = Contest(scenario)
  var writes = Score {}, reads = Score {}
  for step in scenario.steps {
    (with_ghosts, plain) = contest.play_both(step, scenario.computers)
    if with_ghosts.outcome is some(outcome) and plain.outcome is some(other) {
      edit score = if outcome is :write(_) { writes } else { reads }
      score.record(outcome.succeeded(), other.succeeded())
    }

    print(describe_step(step, with_ghosts.lines, plain.lines))
  }

  if not scenario.steps.is_empty() { print("\n") }
  closing = contest.with_ghosts.closing_line(Scheme.ghosts.title)
    + contest.plain.closing_line(Scheme.majority.title)
  print(with_closing(summarize(writes, reads), closing))
}

// A row of a sweep.
data Counts { writes: Size = 0, reads: Size = 0 }

fn Counts.row(self, label: Str) -> List<Text> { [label, "{@writes}", "{@reads}"] }

fn count_operations(steps: [Step]) -> Counts {
  Counts {
    writes: steps.count(step => step.action is :write(_, _)),
    reads: steps.count(step => step.action is :read(_)),
  }
}

fn count_successes(edit run: Run, steps: [Step]) -> Counts {
  var counts = Counts {}
  for step in steps {
    if run.advance(step) is some(outcome) and outcome.succeeded() {
      match outcome {
        :write(_) => counts.writes += 1
        :read(_) => counts.reads += 1
      }
    }
  }

  counts
}

// A sweep's table, and the closing lines of its rows.
type Sheet { rows: List<List<Text>> = [["succeeded", "writes", "reads"]], closing: Text = "" }

fn Sheet.add_run(edit self, label: Str, take run: Run, steps: [Step]) {
  @rows.push(count_successes(edit run, steps).row(label))
  @closing.add(run.closing_line(label))
}

// Plays the scenario under plain majority voting, and with ghosts for each choice of quorums, and
// returns a table of the successes, and its closing lines. The scenario's own quorums play no part.
pub fn sweep(scenario: Scenario) -> Text {
  var sheet = Sheet {}
  sheet.add_run(Scheme.majority.title, Run.plain_majority(scenario), scenario.steps)
  for quorums in trade_offs(scenario.sizes().sum()) {
    label = "ghosts, read {quorums.read} write {quorums.write}"
    sheet.add_run(label, Run.with_ghosts(scenario, quorums), scenario.steps)
  }

  sheet.rows.push(count_operations(scenario.steps).row("out of"))
  with_closing(unicode.format_table(sheet.rows, [:left, :right, :right]), sheet.closing)
}
