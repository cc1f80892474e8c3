import random
import ./model { Sizes }
import ./sample { Recipe, Sample }

const layout = "building west: a b\nbuilding east: c\nbuilding yard: d\nlink east west\n"
const a = Address { building: 0, seat: 0 }
const b = Address { building: 0, seat: 1 }
const c = Address { building: 1, seat: 0 }
const road = Link.between(0, 1)

fn action_of(line: Str) -> Action { parse("{layout}{line}").steps[0].action }

fn mistake_in(lines: Str) -> Text {
  _ = parse("{layout}{lines}") catch mistake {
    return "{mistake.line_number else 0}: {mistake.message}"
  }

  "none"
}

fn line_of_mistake(text: Str) -> Size? {
  _ = parse(text) catch mistake { return mistake.line_number }
  none
}

fn is_skipped(line: Str) -> Bool { line.is_blank() or unicode.trim(line).starts_with("#") }

// Adds the ending right after the last word of the lines.
fn with_ending(lines: [Str], ending: Str) -> Text {
  text = lines.join("\n")
  (words, _) = unicode.split_suffix_where(text, char => char.is_space())
  "{words}{ending}"
}

// The marks are those in ASCII and Latin-1, and Unicode's dashes, quotes, arrows and CJK brackets.
fn draw_mark(edit rng: random.Rng) -> Char {
  loop {
    (first, last) = match rng.below(4) {
      0 | 1 => (0x21, 0xff)
      2 => (0x2010, 0x21ff)
      else => (0x3001, 0x301f)
    }

    code = rng.between(first, last)
    if Char.of(u32(code)) is some(mark) and unicode.is_punctuation_or_symbol(mark) { return mark }
  }
}

test "a layout, with comments, blank lines and Windows line ends" {
  scenario = parse("\u{feff}# The foundry\r\n\r\n{layout}  crash\ta\r\n")
  expect scenario.computers == [["a", "b"], ["c"], ["d"]]
  expect scenario.links == [road]
  expect scenario.steps
    == [Step { lines: [Line { number: 7, text: "crash\ta" }], action: :strike([:crash(a)]) }]
}

test "each kind of step" {
  expect action_of("write b  kiln  1450 °C,  heat #2")
    == :write(Operation { sender: b, furnace: "kiln" }, "1450 °C,  heat #2")
  expect action_of("read c kiln") == :read(Operation { sender: c, furnace: "kiln" })
  expect action_of("crash a c") == :strike([:crash(a), :crash(c)])
  expect action_of("restart b") == :repair([:restart(b)])
  expect action_of("replace c a c") == :repair([:replace(c), :replace(a), :replace(c)])
  expect action_of("cut west east") == :strike([:cut(road)])
  expect action_of("mend east west") == :repair([:mend(road)])
}

test "a no-break space parts words, as any other space does" {
  expect action_of("write b kiln\u{a0}1450 C")
    == :write(Operation { sender: b, furnace: "kiln" }, "1450 C")
  expect action_of("read c kiln\u{a0}") == :read(Operation { sender: c, furnace: "kiln" })
  expect parse("building west: a\u{a0}b c \u{a0}").computers == [["a", "b", "c"]]
}

test "mistakes in the layout" {
  expect parse("# nothing") fails Mistake { line_number: none, .. }
  expect mistake_in(each("building shed", "building shed:", "building : e", "building a b: e"))
    == "5: expected `building NAME: COMPUTER...`"
  expect mistake_in("building west: e") == "5: there's already a building named west"
  expect mistake_in("building shed: e a") == "5: there's already a computer named a"
  expect mistake_in("link west shed") == "5: there's no building named shed"
  expect mistake_in("link west") == "5: expected `link BUILDING BUILDING`"
  expect mistake_in("crash a\nlink west yard") == "6: the layout has to come before everything else"
}

test "a comment after a building's computers doesn't add computers" {
  expect mistake_in("building shed: e {each("# the old shed", "#spare")}")
    == "5: a comment needs a line of its own"
}

test "nor does any other remark that's set off by a mark" {
  (members, name) = each(
    ("e // north hall", "//"),
    ("e (north hall)", "(north"),
    ("e# north hall", "e#"),
    ("e#2", "e#2"),
  )
  expect mistake_in("building shed: {members}")
    == "5: {name} can't name a computer: a name begins with a letter or a digit, and has no `#`"
}

test "a computer's name may begin with a letter or a digit of any script" {
  name = each("2a", "Öfen-1", "m.3", "炉", "печь(2)", "٣", "e//")
  expect parse("building shed: {name}").computers == [[name]]
}

test "mistakes in the steps" {
  expect mistake_in("crash") == "5: expected `crash COMPUTER...`"
  expect mistake_in("restart a z") == "5: there's no computer named z"
  expect mistake_in("replace") == "5: expected `replace COMPUTER...`"
  expect mistake_in("replace a z") == "5: there's no computer named z"
  expect mistake_in("cut west west") == "5: a link joins two different buildings"
  expect mistake_in("mend west yard") == "5: no link joins those buildings"
  expect mistake_in("write a kiln") == "5: expected `write COMPUTER FURNACE SCHEDULE`"
  expect mistake_in("read a kiln now") == "5: expected `read COMPUTER FURNACE`"
  expect mistake_in("melt a") == "5: a line can't begin with melt"
}

test "`after` lines belong to the operation above them" {
  interruptions: List<Interruption> = [
    Interruption { after_turns: 4, outage: :crash(a) },
    Interruption { after_turns: 4, outage: :crash(b) },
    Interruption { after_turns: 0, outage: :cut(road) },
  ]
  expect action_of("read c kiln\n  after 4 crash a b\n  after 0 cut west east")
    == :read(Operation { sender: c, furnace: "kiln", interruptions })
}

test "mistakes in an `after` line" {
  expect mistake_in("after 1 crash a") == "5: `after` has to follow a read or a write"
  expect mistake_in("crash b\nafter 1 crash a") == "6: `after` has to follow a read or a write"
  expect mistake_in("replace b\nafter 1 crash a") == "6: `after` has to follow a read or a write"
  rest = each("", "1", "-1 crash a", "99999999999999999999 crash a", "1 restart a", "2 replace a")
  expect mistake_in("read a kiln\nafter {rest}")
    == "6: expected `after TURNS crash ...` or `after TURNS cut ...`"
  expect mistake_in("read a kiln\nafter 1 crash") == "6: expected `crash COMPUTER...`"
  expect mistake_in("read a kiln\nafter 1 cut west") == "6: expected `cut BUILDING BUILDING`"
}

test "an outage on a write's line is a mistake" {
  schedule = each(
    "hot after 5 crash a",
    "after 0 cut west east",
    "hot after 007 crash",
    "after after 99999999999999999999 cut",
    "hot\u{a0}after\t5  crash\u{3000}a, then cool",
  )
  expect mistake_in("write a kiln {schedule}") == "5: `after` needs its own line"
}

test "a schedule may come close to an outage" {
  (furnace, schedule) = each(
    ("kiln", "cut gas after 20 min"),
    ("kiln", "hot after 5"),
    ("kiln", "after crash"),
    ("kiln", "after 5 restart a"),
    ("kiln", "after 5 cuts"),
    ("kiln", "after 5, cut gas"),
    ("kiln", "after +5 cut gas"),
    ("kiln", "after ٥ cut gas"),
    ("kiln", "After 5 cut gas"),
    ("kiln", "thereafter 5 cut"),
    ("after", "5 crash a"),
  )
  expect action_of("write a {furnace} {schedule}")
    == :write(Operation { sender: a, furnace }, schedule)
}

test "a `#` by itself in a write's furnace or schedule is a mistake" {
  rest = each("kiln 1450 C # hot", "kiln 1450 C #", "kiln #", "# hot", "kiln hot\u{a0}#\tnow")
  expect mistake_in("write a {rest}") == "5: a comment needs a line of its own"
}

test "a `#` in a longer word may be part of a write" {
  furnace = each("kiln", "#2")
  schedule = each("heat #4512", "#hot", "C# hot", "## hot")
  expect action_of("write a {furnace} {schedule}")
    == :write(Operation { sender: a, furnace }, schedule)
}

test "the quorums are majorities, unless a line before or after the links chooses others" {
  expect parse(layout).quorums == Quorums { read: 3, write: 3 }
  chosen = parse("{layout}quorums  read 1\twrite 4\n{each("", "link west yard\n")}crash a")
  expect chosen.quorums == Quorums { read: 1, write: 4 } and chosen.steps.size == 1
}

test "mistakes in the numbers of a `quorums` line" {
  range = "has to be a whole number from 1 to 4, the number of computers"
  wrong = each("0", "5", "-1", "+4", "3.0", "all", "99999999999999999999")
  expect mistake_in("quorums read {wrong} write 4") == "5: the read quorum {range}"
  expect mistake_in("quorums read 4 write {wrong}") == "5: the write quorum {range}"
  expect mistake_in("quorums read 1 write 3")
    == "5: the two quorums have to add up to more than 4, the number of computers"
  expect mistake_in("quorums read 3 write 2")
    == "5: the write quorum has to be more than half of 4, the number of computers"
}

test "mistakes in the form and the place of a `quorums` line" {
  expect mistake_in("quorums {each("", "read 3", "write 3 read 3", "read 3 write 3 # both")}")
    == "5: expected `quorums read R write W`"
  line = "quorums read 2 write 3"
  expect mistake_in("{line}\n{line}") == "6: there's already a `quorums` line"
  expect mistake_in("crash a\n{line}") == "6: `quorums` has to come before the first step"
  expect parse(line) fails Mistake { line_number: 1, .. }
}

test "a building after the `quorums` line is the mistake, unless the numbers are wrong anyway" {
  expect mistake_in("quorums {each("read 2 write 3", "read 1 write 5")}\nbuilding shed: e")
    == "6: every building has to come before the `quorums` line"
  expect parse("quorums read 1 write 4\n{layout}") fails Mistake { line_number: 2, .. }
  expect mistake_in("quorums read 1 write 6\nbuilding shed: e")
    == "5: the write quorum has to be a whole number from 1 to 5, the number of computers"
}

test "a late building's computers count, even if its line or an earlier one is wrong" {
  late = each("building : e f", "building west: a #", "crash z\nbuilding shed: e f\nbuilding hut")
  expect mistake_in("quorums read 1 write 7\n{late}")
    == "5: the write quorum has to be a whole number from 1 to 6, the number of computers"
  expect mistake_in("quorums read 1 write 6\n{late}").starts_with("6: ")
}

test "a comment after any word of a line is a mistake on that line" (sizes: Sizes, seed: Int) {
  recipe = Recipe { steps: 10, has_quorums_line: each(false, true), has_spares: each(false, true) }
  lines = Sample(sizes, seed, recipe).scenario.lines()
  for at, line in lines {
    if is_skipped(line) { continue }

    expect line_of_mistake("{lines[..at + 1].join("\n")} # see the log") == at + 1
    above = lines[..at].map(earlier => "{earlier}\n").join("")
    words = unicode.words(line)
    for kept in 1..words.size {
      expect line_of_mistake("{above}{words[..kept].join(" ")} # see the log") == at + 1
    }
  }
}

// A write is left out, since its schedule may have such marks.
test "a remark that's set off by any mark is a mistake on its line" (sizes: Sizes, seed: Int) {
  var rng = random.new(seed)
  recipe = Recipe { steps: 10, has_quorums_line: true, has_spares: true }
  lines = Sample(sizes, seed, recipe).scenario.lines()
  for at, line in lines {
    if is_skipped(line) or line.contains("write c") { continue }

    mark = draw_mark(edit rng)
    remarks: List<Text> = [" {mark} north hall", " {mark}north hall{mark}", "# north hall"]
    for remark in remarks {
      expect line_of_mistake(with_ending(lines[..at + 1], remark)) == at + 1
    }
  }
}

test "an `after` line that's joined to the line above is a mistake there" (
  sizes: Sizes,
  seed: Int,
) {
  recipe = Recipe { steps: 20, has_quorums_line: false, has_spares: true }
  lines = Sample(sizes, seed, recipe).scenario.lines()
  for at, line in lines {
    if not unicode.trim(line).starts_with("after ") { continue }

    above = lines[..at].find_last_where(other => not is_skipped(other)) else panic("no operation")
    expect line_of_mistake(with_ending(lines[..above + 1], " {line}")) == above + 1
  }
}
