// The proofs start from a Card, so these check that it has just the rows that its text does.
import scorecard { BadCard, Card, Mistake }
import sim
import ./plain { PlainFact, Row, any_fact, table_text }

type FactCount = Int where 1 <= it <= 4

fn plain_facts(card: Card) -> List<PlainFact> {
  card.facts.map(fact => {
    rows = fact.bands.map(band => Row {
      low: if band.range.low == Int.min_value() { none } else { band.range.low },
      high: if band.range.high == Int.max_value() { none } else { band.range.high },
      points: band.points,
    })

    PlainFact { name: fact.name, rows, missing_points: fact.missing_points }
  })
}

test "a card has exactly the rows that were written" (count: FactCount) {
  facts = List.filled_by(count, i => any_fact("f{i}"))
  expect plain_facts(scorecard.parse(table_text(facts))) == facts
}

test "a card that loses or repeats any one line is refused" (count: FactCount) {
  text = table_text(List.filled_by(count, i => any_fact("f{i}")))
  lines = text.lines()
  for at in 0..lines.size {
    expect scorecard.parse((lines[..at] + lines[at + 1..]).join("\n")) fails BadCard { .. }
    expect scorecard.parse((lines[..=at] + lines[at..]).join("\n")) fails BadCard { .. }
  }
}

const line_breaks: [Str] = ["\n", "\r\n", "\r", "\u{b}", "\u{85}", "\u{2028}", "\u{2029}"]

// Lines as they might be after several people have edited them, each with a different program.
fn laid_out(lines: [Str]) -> Text {
  var text = ""
  for line in lines {
    hash = if line.words().count() == 1 { " #" } else { "#" }
    (indent, ending) = (sim.one_of(["", "  ", "\t"]), sim.one_of(["", " ", hash, " # any 7"]))
    text.add("{indent}{line}{ending}{sim.one_of(line_breaks)}")
  }

  text
}

test "layout changes neither a card's rows nor the line of its mistake" (count: FactCount) {
  facts = List.filled_by(count, i => any_fact("f{i}"))
  text = table_text(facts)
  var lines = text.lines()
  expect plain_facts(scorecard.parse(laid_out(lines))) == facts

  at = 1 + Sim.below(lines.size)
  lines.insert(at, "any lots")
  expect scorecard.parse(laid_out(lines)) fails BadCard { line: at + 1, mistake: :bad_points }
}

// Unicode's category Zs.
const spaces: [Str] = [
  " ",
  "\u{a0}",
  "\u{1680}",
  "\u{2000}",
  "\u{2001}",
  "\u{2002}",
  "\u{2003}",
  "\u{2004}",
  "\u{2005}",
  "\u{2006}",
  "\u{2007}",
  "\u{2008}",
  "\u{2009}",
  "\u{200a}",
  "\u{202f}",
  "\u{205f}",
  "\u{3000}",
]

type Reading = accepted(Card) | refused(BadCard)

fn reading(text: Str) -> Reading {
  :accepted(scorecard.parse(text) catch e { return :refused(e) })
}

fn with_insert(text: Str, extra: Str) -> Text {
  before = text.first_bytes(Sim.below(text.size + 1))
  "{before}{extra}{text[before.size..]}"
}

test "swapping one space for another changes neither a card nor its refusal" (count: FactCount) {
  var text = laid_out(table_text(List.filled_by(count, i => any_fact("f{i}"))).lines())
  for _ in 0..4 {
    for space in spaces { expect reading(text.replace(" ", space)) == reading(text) }

    var mixed = ""
    for c in text.chars {
      mixed.add(if c == ' ' { copy sim.one_of(spaces) } else { "{c}" })
    }

    expect reading(mixed) == reading(text)

    text = with_insert(text, sim.one_of([" ", " ", "\n \n", "\n", "#", "7", "\u{200b}"]))
  }
}

// A line that's indented in any way, and then has a letter and any mix of punctuation and spaces.
fn any_name_line(place: Int) -> Text {
  var line = "{sim.one_of(["", "\t", sim.one_of(spaces)])}f{place}"
  for _ in 0..Sim.below(5) {
    line.add(sim.one_of([
      "#",
      "#",
      "x",
      "é",
      "\t",
      sim.one_of(spaces),
      "{Char(u8(33 + Sim.below(94)))}",
    ]))
  }

  line
}

fn first_word(line: Str) -> Text {
  var plain = line.replace("\t", " ")
  for space in spaces { plain = plain.replace(space, " ") }
  copy plain.trim_start().cut(' ').0
}

test "each fact's name is the whole first word of its line" (count: FactCount) {
  lines = List.filled_by(count, any_name_line)
  text = lines.map(line => "{line}\nany 1\nmissing 2\n").join("")
  if reading(text) is :accepted(card) {
    expect card.facts.map(fact => copy fact.name) == lines.map(line => first_word(line))
  }

  // A word with no # is always a name, whatever comment follows it.
  names = lines.map(line => first_word(line).replace("#", ""))
  commented = names.map(name => "{name}{sim.one_of(spaces)}#{name}#\nany 1\nmissing 2\n").join("")
  expect scorecard.parse(commented).facts.map(fact => copy fact.name) == names
}

// A fact's name and then its rows, with the missing row anywhere among the ranges.
fn fact_lines(name: Str) -> List<Text> {
  var lines = table_text([any_fact(name)]).lines().map(line => copy line)
  missing_row = lines.remove(1)
  lines.insert(1 + Sim.below(lines.size), missing_row)
  lines
}

test "a stray word is told about names between facts, and about rows inside one" (
  count: FactCount,
) {
  facts = List.filled_by(count, i => fact_lines("f{i}"))
  lines = facts.flat_map(own => copy own)
  between_facts = List.filled_by(count + 1, i => facts[..i].sum(own => own.size))

  start = sim.one_of(["+", "-", "{Sim.below(10)}"])
  word = sim.one_of(["any", "missing", "{start}{sim.one_of(["", "7", "x", "+", "é"])}"])
  for at in 0..=lines.size {
    advice = if between_facts.has(at) {
      "a fact's name can't start with a digit or a sign, or be any or missing"
    } else if word.to_int() is none {
      Mistake.bad_points.advice
    } else {
      Mistake.bad_range.advice
    }

    stray = word + sim.one_of(["", "#x"])
    text = laid_out((lines[..at] + [stray] + lines[at..]).map(line => line[..]))
    expect reading(text) is :refused(e) and "{e}" == "line {at + 1}: {advice}"
  }
}

// The first and last of each run, copied from Unicode and not from the library that the parser
// uses.
const invisible_runs: [(u32, u32)] = [
  // Category Cc, apart from the tab, the form feed and the line endings.
  (0x0, 0x8),
  (0xe, 0x1f),
  (0x7f, 0x84),
  (0x86, 0x9f),
  // Default_Ignorable_Code_Point.
  (0xad, 0xad),
  (0x34f, 0x34f),
  (0x61c, 0x61c),
  (0x115f, 0x1160),
  (0x17b4, 0x17b5),
  (0x180b, 0x180f),
  (0x200b, 0x200f),
  (0x202a, 0x202e),
  (0x2060, 0x206f),
  (0x3164, 0x3164),
  (0xfe00, 0xfe0f),
  (0xfeff, 0xfeff),
  (0xffa0, 0xffa0),
  (0xfff0, 0xfff8),
  (0x1bca0, 0x1bca3),
  (0x1d173, 0x1d17a),
  (0xe0000, 0xe0fff),
]

fn character(code: u32) -> Text { "{Char.of(code) else panic("it's not a surrogate")}" }

fn any_invisible_code() -> u32 {
  (first, last) = sim.one_of(invisible_runs)
  first + u32(Sim.below(last - first + 1))
}

fn is_refused_for(text: Str, line: Int, code: u32) -> Bool {
  reading(text) is :refused(e)
    and "{e}" == "line {line}: remove the invisible character U+{Int(code).hex(4).upper_ascii()}"
}

test "every invisible character is refused in a name, and allowed in a comment" {
  plain = reading("a\nany 1\nmissing 2")
  for (first, last) in invisible_runs {
    for code in first..=last {
      expect is_refused_for("a{character(code)}\nany 1\nmissing 2", 1, code)
      expect reading("a #{character(code)}\nany 1#{character(code)}\nmissing 2") == plain
    }
  }
}

test "a name keeps every other character, byte for byte" {
  var name = "a"
  for code in u32(0)..=0x10ffff {
    c = Char.of(code) else continue
    if c.is_space() or c == '#' { continue }
    if not invisible_runs.any(((first, last)) => first <= code <= last) { name.push_char(c) }
  }

  expect scorecard.parse("{name}\nany 1\nmissing 2").facts[0].name == name
}

test "a line's first invisible character is reported, wherever it is" (count: FactCount) {
  facts = List.filled_by(count, i => any_fact("f{i}"))
  var lines = table_text(facts).lines().map(line => copy line)

  // The line may be blank, have a mistake of its own, or reveal that the fact above it lacks a row.
  at = Sim.below(lines.size)
  lines[at] = copy sim.one_of([lines[at][..], "", "any lots", "0 to 5 1", "f0", "other"])

  code = any_invisible_code()
  later = sim.one_of(["", character(any_invisible_code()), " {character(any_invisible_code())}"])
  lines[at] = with_insert(lines[at], character(code)) + later
  text = "\u{feff}" + laid_out(lines.map(line => line[..]))
  expect is_refused_for(text, at + 1, code)

  // A mistake on an earlier line still comes first.
  lines.insert(at, "any lots")
  mistake: Mistake = if at == 0 { :row_before_fact } else { :bad_points }
  expect reading(laid_out(lines.map(line => line[..])))
    == :refused(BadCard { line: at + 1, mistake })
}
