// Reads a scenario: a layout, and then what happens to it, a line at a time.
import unicode
import ./links { Link }
import ./network { Address, Outage, Repair }
import ./quorums { Flaw, Quorums }
import ./timeline { Interruption }

pub data Operation { sender: Address, furnace: Text, interruptions: List<Interruption> = [] }

pub type Action =
  | write(Operation, schedule: Text)
  | read(Operation)
  | strike(List<Outage>)
  | repair(List<Repair>)

pub fn Action.interruptions(self) -> List<Interruption> {
  match self {
    :write(operation, _) | :read(operation) => operation.interruptions
    :strike(_) | :repair(_) => []
  }
}

// Whether an outage is in force after this action. How the action turns out has no say in that.
pub spec fn Action.leaves(self, outage: Outage, was_in_force: Bool) -> Bool {
  match self {
    :write(operation, _) | :read(operation) => {
      was_in_force or any planned in operation.interruptions { planned.outage == outage }
    }
    :strike(outages) => was_in_force or outages.has(outage)
    :repair(repairs) => was_in_force and every repair in repairs { not repair.ends(outage) }
  }
}

pub data Line { number: Size, text: Text }

// A step has a line of its own, and then any `after` lines.
pub data Step { lines: List<Line>, action: Action }

// `computers` has the names in each building, by seat. `quorums` are for the side with ghosts.
pub data Scenario {
  computers: List<List<Text>>,
  links: List<Link>,
  quorums: Quorums,
  steps: List<Step>,
}

// The number of computers in each building.
pub fn Scenario.sizes(self) -> List<Size> { @computers.map(names => Size(names.size)) }

// A mistake in the scenario as a whole has no line number.
pub data Mistake { line_number: Size?, message: Text }

type Problem { message: Text }

fn expected(form: Str) -> Problem { Problem { message: "expected `{form}`" } }

fn stray_comment() -> Problem { Problem { message: "a comment needs a line of its own" } }

// The words on each side of a `building` line's colon. They haven't been checked yet.
type BuildingLine { label: List<Str>, computers: List<Str> }

type Parser {
  building_lines: Map<Size, BuildingLine>,  // by line number, including those still to come
  buildings: Map<Text, Size> = Map(),
  addresses: Map<Text, Address> = Map(),
  computers: List<List<Text>> = [],
  links: Set<Link> = Set(),
  quorums: Quorums? = none,
  steps: List<Step> = [],
}

// Returns the first word, and what follows it.
fn split_word(text: Str) -> (Str, Str) {
  (word, rest) = unicode.split_prefix_where(unicode.trim(text), char => not char.is_space())
  (word, unicode.trim(rest))
}

// These are read ahead of the other lines, since a `quorums` line is judged by the buildings below
// it too.
fn read_building_lines(lines: [Str]) -> Map<Size, BuildingLine> {
  var found = Map<Size, BuildingLine>()
  for index, line in lines {
    // This test is quicker than splitting the line of every step.
    if not unicode.trim(line).starts_with("building") { continue }
    ("building", operands) = split_word(line) else continue
    (label, members) = operands.cut(':')
    computers = unicode.words(members else "")
    found[index + 1] = BuildingLine { label: unicode.words(label), computers }
  }

  found
}

fn parse_size(word: Str) -> Size? { Size.of(try word.parse_digits(10)) }

fn Parser.address_of(self, name: Str) -> Address {
  @addresses.get(name) else fail Problem { message: "there's no computer named {name}" }
}

fn Parser.building_named(self, name: Str) -> Size {
  @buildings.get(name) else fail Problem { message: "there's no building named {name}" }
}

// A remark after a building's computers would otherwise add to them.
fn check_computer_name(name: Str) {
  if name.starts_with("#") { fail stray_comment() }
  (initials, _) =
    unicode.split_prefix_where(name, char => unicode.is_letter(char) or unicode.is_digit(char))
  if initials.is_empty() or name.contains("#") {
    rule = "a name begins with a letter or a digit, and has no `#`"
    fail Problem { message: "{name} can't name a computer: {rule}" }
  }
}

fn Parser.add_building(edit self, line: BuildingLine) {
  form = "building NAME: COMPUTER..."
  [name] = line.label else fail expected(form)
  names = line.computers
  if names.is_empty() { fail expected(form) }
  if @buildings.has(name) {
    fail Problem { message: "there's already a building named {name}" }
  }

  building = @computers.size
  for seat, computer in names {
    check_computer_name(computer)
    if @addresses.has(computer) {
      fail Problem { message: "there's already a computer named {computer}" }
    }

    @addresses[computer] = Address { building, seat }
  }

  @buildings[name] = building
  @computers.push(names.map(computer => "{computer}"))
}

fn explain(flaw: Flaw, computers: Size) -> Problem {
  range = "a whole number from 1 to {computers}, the number of computers"
  message = match flaw {
    :read_out_of_range => "the read quorum has to be {range}"
    :write_out_of_range => "the write quorum has to be {range}"
    :read_can_miss_write => {
      "the two quorums have to add up to more than {computers}, the number of computers"
    }
    :write_can_miss_write => {
      "the write quorum has to be more than half of {computers}, the number of computers"
    }
  }

  Problem { message }
}

fn Parser.choose_quorums(edit self, operands: Str) {
  if @quorums is not none { fail Problem { message: "there's already a `quorums` line" } }
  if not @steps.is_empty() {
    fail Problem { message: "`quorums` has to come before the first step" }
  }

  ["read", read, "write", write] =
    unicode.words(operands) else fail expected("quorums read R write W")

  // A late building is a mistake on its own line, and mustn't make these numbers look wrong.
  computers = @building_lines.values().sum(line => line.computers.size)
  if computers == 0 {
    fail Problem { message: "`quorums` has to follow the buildings" }
  }

  quorums = Quorums {
    read: parse_size(read) else fail explain(:read_out_of_range, computers),
    write: parse_size(write) else fail explain(:write_out_of_range, computers),
  }

  if quorums.flaw(computers) is some(flaw) and quorums.flaw(@addresses.size) is not none {
    fail explain(flaw, computers)
  }

  @quorums = quorums
}

fn Parser.parse_pair(self, verb: Str, operands: Str) -> Link {
  [a, b] = unicode.words(operands) else fail expected("{verb} BUILDING BUILDING")
  link = Link.between(@building_named(a), @building_named(b))
  if a == b {
    fail Problem { message: "a link joins two different buildings" }
  }

  link
}

fn Parser.parse_link(self, verb: Str, operands: Str) -> Link {
  link = @parse_pair(verb, operands)
  if not @links.has(link) { fail Problem { message: "no link joins those buildings" } }
  link
}

fn Parser.parse_computers(self, verb: Str, operands: Str) -> List<Address> {
  if operands.is_empty() { fail expected("{verb} COMPUTER...") }
  unicode.words(operands).map(name => @address_of(name))
}

// The steps that can interrupt an operation.
type OutageVerb = crash | cut

fn Parser.parse_outages(self, verb: OutageVerb, targets: Str) -> List<Outage> {
  match verb {
    :crash => @parse_computers(verb.name, targets).map(address => Outage.crash(address))
    :cut => [:cut(@parse_link(verb.name, targets))]
  }
}

// What follows the word `after`. `turns` is all digits, but may be too large for a number.
type AfterClause { turns: Str, verb: OutageVerb, targets: Str }

fn split_after(text: Str) -> AfterClause? {
  (turns, event) = split_word(text)
  if not turns.bytes.all(byte => byte.is_digit()) { return none }
  (verb, targets) = split_word(event)
  AfterClause { turns, verb: try OutageVerb.from_name(verb), targets }
}

// A schedule is the rest of its line, so it would swallow what belongs on the next.
fn check_schedule(schedule: Str) {
  var rest = schedule
  while not rest.is_empty() {
    (word, later) = split_word(rest)
    if word == "#" { fail stray_comment() }
    if word == "after" and split_after(later) is not none {
      fail Problem { message: "`after` needs its own line" }
    }

    rest = later
  }
}

fn Parser.parse_action(self, verb: Str, operands: Str) -> Action {
  match verb {
    "write" => {
      (computer, rest) = split_word(operands)
      (furnace, schedule) = split_word(rest)
      if schedule.is_empty() { fail expected("write COMPUTER FURNACE SCHEDULE") }
      sender = @address_of(computer)
      if furnace == "#" { fail stray_comment() }
      check_schedule(schedule)
      :write(Operation { sender, furnace }, schedule)
    }
    "read" => {
      [computer, furnace] = unicode.words(operands) else fail expected("read COMPUTER FURNACE")
      :read(Operation { sender: @address_of(computer), furnace })
    }
    "crash" => :strike(@parse_outages(:crash, operands))
    "cut" => :strike(@parse_outages(:cut, operands))
    "restart" => :repair(@parse_computers(verb, operands).map(address => Repair.restart(address)))
    "replace" => :repair(@parse_computers(verb, operands).map(address => Repair.replace(address)))
    "mend" => :repair([:mend(@parse_link(verb, operands))])
    else => fail Problem { message: "a line can't begin with {verb}" }
  }
}

fn Parser.parse_interruptions(self, operands: Str) -> List<Interruption> {
  misread = Problem { message: "expected `after TURNS crash ...` or `after TURNS cut ...`" }
  clause = split_after(operands) else fail misread
  after_turns = parse_size(clause.turns) else fail misread
  @parse_outages(clause.verb, clause.targets).map(outage => Interruption { after_turns, outage })
}

fn Parser.interrupt_last_step(edit self, line: Line, interruptions: [Interruption]) {
  misplaced = Problem { message: "`after` has to follow a read or a write" }
  edit step = @steps.last() else fail misplaced
  match edit step.action {
    :write(operation, _) | :read(operation) => operation.interruptions.extend(interruptions)
    :strike(_) | :repair(_) => fail misplaced
  }

  step.lines.push(line)
}

fn Parser.add_line(edit self, line: Line) {
  (verb, operands) = split_word(line.text)
  match verb {
    "building" | "link" if not @steps.is_empty() => {
      fail Problem { message: "the layout has to come before everything else" }
    }
    "building" if @quorums is not none => {
      fail Problem { message: "every building has to come before the `quorums` line" }
    }
    "building" => @add_building(@building_lines[line.number])
    "quorums" => @choose_quorums(operands)
    "link" => @links.add(@parse_pair(verb, operands))
    "after" => @interrupt_last_step(line, @parse_interruptions(operands))
    else => @steps.push(Step { lines: [line], action: @parse_action(verb, operands) })
  }
}

pub fn parse(text: Str) -> Scenario {
  lines = text.trim_prefix("\u{feff}").lines()
  var parser = Parser { building_lines: read_building_lines(lines) }
  for index, untrimmed in lines {
    line = Line { number: index + 1, text: unicode.trim(untrimmed) }
    if line.text.is_empty() or line.text.starts_with("#") { continue }
    parser.add_line(line) catch problem {
      fail Mistake { line_number: line.number, message: problem.message }
    }
  }

  if parser.computers.is_empty() {
    fail Mistake { line_number: none, message: "the scenario has no buildings" }
  }

  quorums = parser.quorums else Quorums.majority(parser.addresses.size)
  Scenario { computers: parser.computers, links: parser.links.keys(), quorums, steps: parser.steps }
}
