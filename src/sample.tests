// Draws the text of a scenario, and works out from the model the report that it should get.
import random
import ./cluster { Obstacle, WriteOutcome }
import ./links { Link }
import ./model { Model, Reading, Sizes, draw_quorums, majorities }
import ./network { Address, Outage }
import ./timeline { Interruption }

// What a sample has after its layout.
pub data Recipe { steps: Size, has_quorums_line: Bool, has_spares: Bool }

fn names_of(computers: [Int]) -> Text { computers.map(computer => "c{computer}").join(" ") }

fn explain(obstacle: Obstacle) -> Text {
  match obstacle {
    :down => "that computer is down"
    :catching_up => "that computer hasn't caught up"
    :too_few_votes(1, needed) => "1 vote, {needed} needed"
    :too_few_votes(votes, needed) => "{votes} votes, {needed} needed"
    :too_few_to_settle(votes, needed) => {
      "{explain(:too_few_votes(votes, needed))} to settle the schedule"
    }
  }
}

fn describe_write(outcome: WriteOutcome) -> Text {
  match outcome {
    :confirmed(copies, ghosts) => {
      real = if copies == 1 { "1 copy" } else { "{copies} copies" }
      match ghosts {
        0 => "confirmed by {real}"
        1 => "confirmed by {real} and 1 ghost"
        else => "confirmed by {real} and {ghosts} ghosts"
      }
    }
    :refused(obstacle) => "refused: {explain(obstacle)}"
    :in_doubt(obstacle) => "in doubt: {explain(obstacle)}"
  }
}

fn describe_read(reading: Reading) -> Text {
  match reading {
    :found(text) => if text.is_empty() { "found no schedule" } else { "found \"{text}\"" }
    :refused(obstacle) => "refused: {explain(obstacle)}"
  }
}

fn changes_between(before: Model, after: Model) -> List<Text> {
  changed = after.computers().filter(at => after.standing(at) != before.standing(at))
  var lines = List<Text>()
  for computer in changed {
    standing = after.standing(computer)
    alike = changed.filter(other => after.standing(other) == standing)
    lines.push_unique("{names_of(alike)}: {standing}")
  }

  lines
}

// One way of voting, and what has come of it so far.
type Side {
  label: Text,
  model: Model,
  could_work: Bool = false,  // at the start
  stop: Int? = none,         // the line at which it stopped
  ending: Text? = none,      // how this step's read or write ended, in the report's words
}

// This and `read` return whether the operation succeeded.
fn Side.write(edit self, sender: Address, furnace: Str, text: Str, plan: [Interruption]) -> Bool {
  outcome = @model.write(sender, furnace, text, plan)
  @ending = describe_write(outcome)
  outcome is :confirmed(_, _)
}

fn Side.read(edit self, sender: Address, furnace: Str, plan: [Interruption]) -> Bool {
  reading = @model.read(sender, furnace, plan)
  @ending = describe_read(reading)
  reading is :found(_)
}

// Returns what the report says of the step, without this side's label.
fn Side.end_step(edit self, before: Model, line_number: Int) -> List<Text> {
  if @stop is none and @model.has_stopped() { @stop = line_number }
  var lines = changes_between(before, @model)
  if @ending.take() is some(ending) { lines.insert(0, ending) }
  lines
}

fn Side.closing_line(self) -> Text {
  if @could_work and @stop is some(line) {
    loss = if @model.has_lost_a_write() { ", and lost a confirmed write" } else { "" }
    return "{@label}: stopped for good at line {line}{loss}\n"
  }

  ""
}

// One read or write, by its row of the totals, and whether it succeeded on each side.
data Success { row: Text, with_ghosts: Bool, plain: Bool }

pub type Sample {
  pub readonly scenario: Text = "",
  pub readonly report: Text = "",
  rng: random.Rng,
  has_spares: Bool,
  addresses: List<Address> = [],
  links: List<Link> = [],
  with_ghosts: Side,
  plain: Side,
  successes: List<Success> = [],
  line_number: Int = 0,
  step_line_number: Int = 0,  // the line that the last step began on
}

fn Sample.change_both(edit self, change: fn(edit Model)) {
  change(edit @with_ghosts.model)
  change(edit @plain.model)
}

fn Sample.pick(edit self, choices: [Str]) -> Text { choices[@rng.below(choices.size)] }

// Adds a line to the scenario, with some of what a reader has to skip.
fn Sample.add_line(edit self, line: Str) {
  if @rng.chance(0.2) {
    skipped = @pick(["", " \t", "# crash c0", "  #"])
    @scenario.add("{skipped}\n")
    @line_number += 1
  }

  indent = @pick(["", "  ", "\t", "\u{3000}"])
  ending = @pick(["\n", " \n", "\r\n", " \u{a0}\n"])
  @scenario.add("{indent}{line}{ending}")
  @line_number += 1
}

// Adds a line that the report repeats.
fn Sample.add_reported_line(edit self, line: Str) {
  @add_line(line)
  @report.add("{@line_number}: {line}\n")
}

// Adds the line that a step begins on.
fn Sample.add_step_line(edit self, line: Str) {
  @add_reported_line(line)
  @step_line_number = @line_number
}

fn Sample.name_ends(edit self, link: Link) -> Text {
  if @rng.chance(0.5) { "b{link.low} b{link.high}" } else { "b{link.high} b{link.low}" }
}

// Some pairs of buildings have no link, so the foundry may be split from the start.
fn Sample.add_layout(edit self, sizes: [Size]) {
  for building, seats in sizes {
    @add_line(
      "building b{building}: {names_of(List.filled_by(seats, seat => @addresses.size + seat))}"
    )
    for seat in 0..seats { @addresses.push(Address { building, seat }) }
    for other in 0..building {
      if @rng.chance(0.3) { continue }
      link = Link { low: other, high: building }
      @links.push(link)
      @change_both((edit model) => model.set_link(other, building, true))
      ends = @name_ends(link)
      @add_line("link {ends}")
    }
  }
}

// The same computer may come up twice.
fn Sample.pick_computers(edit self, most: Int) -> List<Int> {
  count = @rng.between(1, most)
  List.filled_by(count, _ => @rng.below(@addresses.size))
}

// Returns the words of a `crash` or a `cut`, and the outages that they name.
fn Sample.pick_outages(edit self) -> (Text, List<Outage>) {
  if @rng.chance(0.4) and @rng.choice(@links) is some(link) {
    ends = @name_ends(link)
    return ("cut {ends}", [:cut(link)])
  }

  computers = @pick_computers(max(2, @addresses.size / 3))
  ("crash {names_of(computers)}", computers.map(computer => Outage.crash(@addresses[computer])))
}

fn Sample.add_outages(edit self) {
  (words, outages) = @pick_outages()
  @add_step_line(words)
  for outage in outages { @change_both((edit model) => model.strike(outage)) }
}

fn Sample.add_replacements(edit self) {
  computers = @pick_computers(2)
  @add_step_line("replace {names_of(computers)}")
  for computer in computers { @change_both((edit model) => model.replace(computer)) }
}

fn Sample.add_repairs(edit self) {
  if @rng.chance(0.4) and @rng.choice(@links) is some(link) {
    ends = @name_ends(link)
    @add_step_line("mend {ends}")
    @change_both((edit model) => model.set_link(link.low, link.high, true))
    return
  }

  // Most of the dead restart, or few operations would succeed.
  var computers = @pick_computers(1)
  for computer in 0..@addresses.size {
    if @with_ghosts.model.is_down(computer) and @rng.chance(0.6) { computers.push(computer) }
  }

  @rng.shuffle(edit computers)
  @add_step_line("restart {names_of(computers)}")
  for computer in computers { @change_both((edit model) => model.restart(computer)) }
}

fn Sample.add_after_lines(edit self) -> List<Interruption> {
  var plan = List<Interruption>()
  while @rng.chance(0.45) {
    after_turns = @rng.between(0, 3 * @with_ghosts.model.buildings() + 1)
    (words, outages) = @pick_outages()
    @add_reported_line("after {after_turns} {words}")
    for outage in outages { plan.push(Interruption { after_turns, outage }) }
  }

  plan
}

fn Sample.add_write(edit self, computer: Int, furnace: Str) {
  text = "{@line_number} °C,  heat #2"
  @add_step_line("write c{computer} {furnace} {text}")
  plan = @add_after_lines()
  with_ghosts = @with_ghosts.write(@addresses[computer], furnace, text, plan)
  plain = @plain.write(@addresses[computer], furnace, text, plan)
  @successes.push(Success { row: "writes", with_ghosts, plain })
}

fn Sample.add_read(edit self, computer: Int, furnace: Str) {
  @add_step_line("read c{computer} {furnace}")
  plan = @add_after_lines()
  with_ghosts = @with_ghosts.read(@addresses[computer], furnace, plan)
  plain = @plain.read(@addresses[computer], furnace, plan)
  @successes.push(Success { row: "reads", with_ghosts, plain })
}

fn Sample.add_step(edit self) {
  with_ghosts_before = @with_ghosts.model
  plain_before = @plain.model
  computer = @rng.below(@addresses.size)
  furnace = @pick(["kiln", "Kiln"])
  match @rng.below(8) {
    0 | 1 => @add_write(computer, furnace)
    2 | 3 => @add_read(computer, furnace)
    4 => @add_outages()
    5 if @has_spares => @add_replacements()
    else => @add_repairs()
  }

  with_ghosts = @with_ghosts.end_step(with_ghosts_before, @step_line_number)
  plain = @plain.end_step(plain_before, @step_line_number)
  if with_ghosts == plain {
    for line in with_ghosts { @report.add("    both            {line}\n") }
  } else {
    for line in with_ghosts { @report.add("    with ghosts     {line}\n") }
    for line in plain { @report.add("    plain majority  {line}\n") }
  }
}

fn Sample.add_totals(edit self) {
  @report.add("succeeded  both ways  only with ghosts  only by majority  neither\n")
  columns = [(true, true, 11), (true, false, 18), (false, true, 18), (false, false, 9)]
  for row in ["writes", "reads"] {
    @report.add(row.pad_end(9))
    for (with_ghosts, plain, width) in columns {
      total = @successes.count(success => success == Success { row, with_ghosts, plain })
      @report.add("{total}".pad_start(width))
    }

    @report.add("\n")
  }
}

fn Sample.add_closing_lines(edit self) {
  closing = @with_ghosts.closing_line() + @plain.closing_line()
  if not closing.is_empty() { @report.add("\n{closing}") }
}

// `sizes` has the number of computers in each building.
fn draw_sample(sizes: [Size], seed: Int, recipe: Recipe) -> Sample {
  Recipe { steps, has_quorums_line, has_spares } = recipe
  var rng = random.new(seed)
  majority = majorities(sizes.sum())
  quorums = if has_quorums_line { draw_quorums(sizes.sum(), edit rng) } else { majority }
  with_ghosts = Side { label: "with ghosts", model: Model(true, quorums, sizes) }
  plain = Side { label: "plain majority", model: Model(false, majority, sizes) }
  var sample = Sample { rng, has_spares, with_ghosts, plain }
  sample.add_layout(sizes)
  if has_quorums_line {
    sample.add_line("quorums read {quorums.read} write {quorums.write}")
  }

  sample.with_ghosts.could_work = not sample.with_ghosts.model.has_stopped()
  sample.plain.could_work = not sample.plain.model.has_stopped()
  for _ in 0..steps { sample.add_step() }
  if steps > 0 { sample.report.add("\n") }
  sample.add_totals()
  sample.add_closing_lines()
  sample
}

pub fn Sample.new(sizes: Sizes, seed: Int, recipe: Recipe) -> Sample {
  draw_sample(sizes.map(seats => Size(seats)), seed, recipe)
}

// This has more buildings than `Sizes` allows, and larger ones.
pub fn Sample.large(seed: Int, recipe: Recipe) -> Sample {
  var rng = random.new(seed)
  buildings = rng.between(5, 7)
  draw_sample(List.filled_by(buildings, _ => Size(rng.between(1, 12))), seed, recipe)
}
