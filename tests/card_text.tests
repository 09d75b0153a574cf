// Reading a card's text. The proofs start from a Card, so these check that it has just the rows
// that its text does. In a card that's written on one line, each " / " stands for a new line.
import scorecard { BadCard, Batch, Card, Mistake, UnknownFact, parse }
import sim
import ./helpers { assessed, card_of, signup_of, usual_policy }
import ./plain { PlainFact, Row, any_fact, table_text }

type FactCount = Int where 1 <= it <= 4

type Reading = accepted(Card) | refused(BadCard)

fn reading(text: Str) -> Reading {
  :accepted(parse(text) catch e { return :refused(e) })
}

// Gives the printed assessment, or the printed refusal.
fn outcome(text: Str, values: [(Str, Int?)]) -> Text {
  card = card_of(text) catch e { return "{e}" }
  "{assessed(usual_policy(card), values.map(it => it.0), values.map(it => it.1))}"
}

// ---- Rows ----

const sample = """
  # Reviewed in March.
  form_seconds
    2 or less    +40  # Nobody types this fast.
    3 to 9        15
    10             1
    11 or more    -5
    missing      +20

  referrer
    missing       +3
    any            0
  """

fn rows_of(card: Card) -> List<Text> {
  card.facts.map(fact => {
    bands = fact.bands.map(band => "{band.range}={band.points}").join(", ")
    "{fact.name}: {bands}, missing={fact.missing_points}"
  })
}

test "every kind of row is read" {
  expect rows_of(parse(sample)) == [
    "form_seconds: 2 or less=40, 3 to 9=15, 10=1, 11 or more=-5, missing=20",
    "referrer: any=0, missing=3",
  ]
}

test "a number may have a sign and leading zeros" {
  text = "a / -0 or less +0 / +1 to 001 007 / 2 or more -3 / missing 0"
  expect outcome(text, [("a", 0)]) == "accept, score 0"
  expect outcome(text, [("a", 1)]) == "accept, score 7: a 1 (+7)"
  expect outcome(text, [("a", 2)]) == "accept, score -3: other facts (-3)"
}

fn plain_facts(card: Card) -> List<PlainFact> {
  card.facts.map(fact => {
    rows = fact.bands.map(band => Row {
      low: if band.range.low == Int.min_value() { none } else { band.range.low },
      high: if band.range.high == Int.max_value() { none } else { band.range.high },
      points: band.points,
    })

    PlainFact { name: fact.name, rows, missing_points: fact.missing_points }
  })
}

test "a card has exactly the rows that were written" (count: FactCount) {
  facts = List.filled_by(count, i => any_fact("f{i}"))
  expect plain_facts(parse(table_text(facts))) == facts
}

// ---- Mistakes ----

fn refusal(text: Str) -> (Int, Mistake)? {
  _ = card_of(text) catch e { return (e.line, e.mistake) }
  none
}

test refusal {
  ""                                  => (1, :no_facts)
  "# only a comment"                  => (1, :no_facts)
  " / any 1"                          => (2, :row_before_fact)
  "a / any 1 / missing 1 / a"         => (4, :repeated_fact)
  "a / under 3 1"                     => (2, :bad_range)
  "a / 2.5 or less 1"                 => (2, :bad_range)
  "a / 7"                             => (2, :bad_range)
  "a / 2000000001 or less 1"          => (2, :edge_out_of_range)
  "a / -2000000001 or less 1"         => (2, :edge_out_of_range)
  "a / 0 or less 1 / 5 to 1 1"        => (3, :backward_range)
  "a / missing"                       => (2, :bad_points)
  "a / 3 or less"                     => (2, :bad_points)
  "a / any 32768"                     => (2, :bad_points)
  "a / any -32769"                    => (2, :bad_points)
  "a / 0 to 5 1"                      => (2, :gap)
  "a / 0 or less 1 / 2 or more 1"     => (3, :gap)
  "a / 0 or less 1 / 0 or more 1"     => (3, :overlap)
  "a / any 1 / any 1"                 => (3, :overlap)
  "a / 0 or less 1 / missing 1 / b"   => (1, :no_highest_range)
  "a / missing 1"                     => (1, :no_highest_range)
  "a / any 1 / missing 1 / b / any 1" => (4, :no_missing_row)
  "a / missing 1 / missing 1"         => (3, :second_missing_row)
  "a / any\u{200b} 1"                 => (2, :invisible('\u{200b}'))
  "a#b / any 1 / missing 1"           => (1, :hash_in_name)
  "a / any 1 / missing 1 / 2fa"       => (4, :bad_name)
  "a / any 32767 / missing -32768"    => none
  "a / -2000000000 or less 1 / -1999999999 or more 1 / missing 0" => none
}

test "a refusal says where it is and what to write" {
  message = "{BadCard { line: 4, mistake: :no_missing_row }}"
  expect message == "line 4: this fact needs a row that gives its points when it's missing"
}

test "a mistake that holds nothing is found by its name" (mistake: Mistake) {
  expect Mistake.from_name(mistake.name) == if mistake is :invisible(_) { none } else { mistake }
}

test "a card may have 65,536 rows and no more" {
  var text = "a / missing 0 / 0 or less 0"
  for n in 1..=65_533 { text.add(" / {n} 0") }
  expect refusal(text + " / 65534 or more 0") is none
  expect refusal(text + " / 65534 0 / 65535 or more 0") == (65_538, :too_many_rows)
}

test "a card that loses or repeats any one line is refused" (count: FactCount) {
  text = table_text(List.filled_by(count, i => any_fact("f{i}")))
  lines = text.lines()
  for at in 0..lines.size {
    expect parse((lines[..at] + lines[at + 1..]).join("\n")) fails BadCard { .. }
    expect parse((lines[..=at] + lines[at..]).join("\n")) fails BadCard { .. }
  }
}

// ---- Layout and spaces ----
// A card that has been through chat, email or a wiki has to mean what it shows.

test "a byte order mark, tabs and Windows line endings change nothing" {
  expect parse("\u{feff}" + sample.replace("\n", "\r\n").replace("  ", "\t")) == parse(sample)
}

test "a form feed is a space" { expect parse(sample.replace(" ", "\u{c}")) == parse(sample) }

test "a comment that ends with a carriage return doesn't hide the fact below it" {
  card = parse(sample + "\n# Added in May.\rpastes\r  any +20\r  missing 0\r")
  expect card.facts.map(fact => fact.name) == ["form_seconds", "referrer", "pastes"]
}

const line_breaks: [Str] = ["\n", "\r\n", "\r", "\u{b}", "\u{85}", "\u{2028}", "\u{2029}"]

// Lines as they might be after several people have edited them, each with a different program.
fn laid_out(lines: [Str]) -> Text {
  var text = ""
  for line in lines {
    hash = if line.words().count() == 1 { " #" } else { "#" }
    (indent, ending) = (sim.one_of(["", "  ", "\t"]), sim.one_of(["", " ", hash, " # any 7"]))
    text.add("{indent}{line}{ending}{sim.one_of(line_breaks)}")
  }

  text
}

test "layout changes neither a card's rows nor the line of its mistake" (count: FactCount) {
  facts = List.filled_by(count, i => any_fact("f{i}"))
  text = table_text(facts)
  var lines = text.lines()
  expect plain_facts(parse(laid_out(lines))) == facts

  at = 1 + Sim.below(lines.size)
  lines.insert(at, "any lots")
  expect parse(laid_out(lines)) fails BadCard { line: at + 1, mistake: :bad_points }
}

test "a no-break space after a name isn't part of it" {
  expect outcome("a\u{a0} # note / any 30 / missing 4", [("a", 1)])
    == "verify, score 30: a any (+30)"
  expect outcome("a / any 30 / missing 4 / a\u{a0} / any 1 / missing 0", [("a", 1)])
    == "line 4: this fact is already in the card"
}

test "a comment that's indented with no-break spaces isn't a fact" {
  expect outcome("a / any 30 / \u{a0}\u{a0}# note / missing 4", [("a", none)])
    == "accept, score 4: a missing (+4)"
}

const readme_card = """
  form_seconds
    2 or less    +40  # Nobody types this fast.
    3 to 9       +15
    10 or more     0
    missing      +20

  recent_attempts
    0 or less     -5
    1              0
    2 or more    +30
    missing       +5
  """

test "a card may have another kind of space throughout" {
  text = readme_card.replace("\n\n", "\n \n").replace(" ", each("\u{a0}", "\u{202f}", "\u{3000}"))
  expect outcome(text, [("form_seconds", none), ("recent_attempts", 4)])
    == "verify, score 50: recent_attempts 2 or more (+30), form_seconds missing (+20)"
}

test "a space never groups a number's digits" {
  expect outcome("a / any 1{each(" ", "\u{202f}")}000 / missing 0", [("a", 1)])
    == "line 2: write a range as 2 or less, 3 to 9, 10, 11 or more, any or missing"
}

// Unicode's category Zs.
const spaces: [Str] = [
  " ",
  "\u{a0}",
  "\u{1680}",
  "\u{2000}",
  "\u{2001}",
  "\u{2002}",
  "\u{2003}",
  "\u{2004}",
  "\u{2005}",
  "\u{2006}",
  "\u{2007}",
  "\u{2008}",
  "\u{2009}",
  "\u{200a}",
  "\u{202f}",
  "\u{205f}",
  "\u{3000}",
]

fn with_insert(text: Str, extra: Str) -> Text {
  before = text.first_bytes(Sim.below(text.size + 1))
  "{before}{extra}{text[before.size..]}"
}

test "swapping one space for another changes neither a card nor its refusal" (count: FactCount) {
  var text = laid_out(table_text(List.filled_by(count, i => any_fact("f{i}"))).lines())
  for _ in 0..4 {
    for space in spaces { expect reading(text.replace(" ", space)) == reading(text) }

    var mixed = ""
    for c in text.chars {
      mixed.add(if c == ' ' { copy sim.one_of(spaces) } else { "{c}" })
    }

    expect reading(mixed) == reading(text)

    text = with_insert(text, sim.one_of([" ", " ", "\n \n", "\n", "#", "7", "\u{200b}"]))
  }
}

// ---- Names ----
// A fact's name is read whole, or else refused with advice that fits.

test "case matters in a name" {
  text = "a / any 1 / missing 0 / A / any 2 / missing 0 / Missing / any 30 / missing 0"
  expect outcome(text, [("a", 1), ("A", 1), ("Missing", 1)])
    == "verify, score 33: Missing any (+30), A any (+2), a any (+1)"

  (policy, names) = (usual_policy(card_of(text)), ["a", "A", "missing"])
  message = "the card uses Missing, which wasn't given. If it's missing, give none"
  expect policy.assess(signup_of(names, [1, 1, 1])) fails UnknownFact { name: "Missing" }
  expect policy.assess_batch(Batch.new(names)) fails UnknownFact { name: "Missing" }
  expect "{UnknownFact { name: "Missing" }}" == message
}

const retries_rows = "2 or less 0 / 3 or more +40 / missing 0"

fn hash_advice(line: Int) -> Text {
  "line {line}: a fact's name can't hold a #. Put a space before a comment"
}

test "a # can't cut a name short, and so score another fact" {
  expect outcome("retries#24h / {retries_rows}", [("retries", 0), ("retries#24h", 9)])
    == hash_advice(1)
}

test "a comment may follow a name after any space" {
  expect outcome("retries{each(" ", "\t", "\u{a0}")}#24h / {retries_rows}", [("retries", 9)])
    == "verify, score 40: retries 3 or more (+40)"
}

test "a # needs no space before it on any other line" {
  expect outcome("a / any 30#note / #note / missing 4#", [("a", 1)])
    == "verify, score 30: a any (+30)"
}

test "a # in a name comes before a repeated fact, and before an invisible character after it" {
  expect outcome("a / any 1 / missing 0 / a# / any 1 / missing 0", []) == hash_advice(4)
  expect outcome("a#\u{200b} / any 1 / missing 0", []) == hash_advice(1)
}

test "a # in a name comes after an unfinished fact, and after an invisible character before it" {
  expect outcome("a / any 1 / b#c / any 1 / missing 0", [])
    == "line 1: this fact needs a row that gives its points when it's missing"
  expect outcome("a\u{200b}#c / any 1 / missing 0", [])
    == "line 1: remove the invisible character U+200B"
}

// A line that's indented in any way, and then has a letter and any mix of punctuation and spaces.
fn any_name_line(place: Int) -> Text {
  var line = "{sim.one_of(["", "\t", sim.one_of(spaces)])}f{place}"
  for _ in 0..Sim.below(5) {
    line.add(sim.one_of([
      "#",
      "#",
      "x",
      "é",
      "\t",
      sim.one_of(spaces),
      "{Char(u8(33 + Sim.below(94)))}",
    ]))
  }

  line
}

fn first_word(line: Str) -> Text {
  var plain = line.replace("\t", " ")
  for space in spaces { plain = plain.replace(space, " ") }
  copy plain.trim_start().cut(' ').0
}

test "each fact's name is the whole first word of its line" (count: FactCount) {
  lines = List.filled_by(count, any_name_line)
  text = lines.map(line => "{line}\nany 1\nmissing 2\n").join("")
  if reading(text) is :accepted(card) {
    expect card.facts.map(fact => copy fact.name) == lines.map(line => first_word(line))
  }

  // A word with no # is always a name, whatever comment follows it.
  names = lines.map(line => first_word(line).replace("#", ""))
  commented = names.map(name => "{name}{sim.one_of(spaces)}#{name}#\nany 1\nmissing 2\n").join("")
  expect parse(commented).facts.map(fact => copy fact.name) == names
}

fn name_advice(line: Int) -> Text {
  "line {line}: a fact's name can't start with a digit or a sign, or be any or missing"
}

test "a word that can't be a name is told so, where only a name could come" {
  word = each("2fa_enabled", "-x", "+x", "7", "any", "missing", "2fa#x")
  expect outcome("{word} / any 1 / missing 0", []) == name_advice(1)
  expect outcome("a / any 1 / missing 0 / {word} / any 1 / missing 0", []) == name_advice(4)
}

test "an invisible character comes before that advice" {
  expect outcome("2fa\u{200b} / any 1 / missing 0", [])
    == "line 1: remove the invisible character U+200B"
}

test "a word where a row could come is told about its points" {
  expect outcome(each("a / 2 or less 0 / 3+ / missing 0", "a / any 1 / missing"), [])
    == "line 3: a row has to end with its points, a whole number from -32,768 to 32,767"
}

test "a whole row before the first name is told where it goes" {
  expect outcome("any 1 / missing 0", [])
    == "line 1: a row has to come after a fact's name, which is one word on its own line"
}

// A fact's name and then its rows, with the missing row anywhere among the ranges.
fn fact_lines(name: Str) -> List<Text> {
  var lines = table_text([any_fact(name)]).lines().map(line => copy line)
  missing_row = lines.remove(1)
  lines.insert(1 + Sim.below(lines.size), missing_row)
  lines
}

test "a stray word is told about names between facts, and about rows inside one" (
  count: FactCount,
) {
  facts = List.filled_by(count, i => fact_lines("f{i}"))
  lines = facts.flat_map(own => copy own)
  between_facts = List.filled_by(count + 1, i => facts[..i].sum(own => own.size))

  start = sim.one_of(["+", "-", "{Sim.below(10)}"])
  word = sim.one_of(["any", "missing", "{start}{sim.one_of(["", "7", "x", "+", "é"])}"])
  for at in 0..=lines.size {
    advice = if between_facts.has(at) {
      "a fact's name can't start with a digit or a sign, or be any or missing"
    } else if word.to_int() is none {
      Mistake.bad_points.advice
    } else {
      Mistake.bad_range.advice
    }

    stray = word + sim.one_of(["", "#x"])
    text = laid_out((lines[..at] + [stray] + lines[at..]).map(line => line[..]))
    expect reading(text) is :refused(e) and "{e}" == "line {at + 1}: {advice}"
  }
}

// ---- Invisible characters ----

fn invisible(line: Int, code: Str) -> Text { "line {line}: remove the invisible character {code}" }

test "a zero-width space after a name is refused" {
  expect outcome("a\u{200b} / any 30 / missing 4", [("a", 1)]) == invisible(1, "U+200B")
  expect outcome("a / any 30 / missing 4 / a\u{200b} / any 1 / missing 0", [("a", 1)])
    == invisible(4, "U+200B")
}

test "only the very start may have a byte order mark" {
  (first, second) = ("\u{feff}a / any 30 / missing 4", "b / any 1 / missing 0")
  values: [(Str, Int?)] = [("a", 1), ("b", 1)]
  expect outcome("{first} / {second}", values) == "verify, score 31: a any (+30), b any (+1)"
  expect outcome("{first} / \u{feff}{second}", values) == invisible(4, "U+FEFF")
  expect outcome("{each("\u{feff}", " ")}{first}", values) == invisible(1, "U+FEFF")
}

test "an invisible character comes first on its line, but after an earlier line's mistake" {
  expect outcome("a / any 30 / b\u{ad}\u{200b} / any 1 / missing 0", []) == invisible(3, "U+00AD")
  expect outcome("a / any lots / b\u{200b}", [])
    == "line 2: a row has to end with its points, a whole number from -32,768 to 32,767"
}

test "a comment may hold invisible characters" {
  expect outcome("durée # \u{200b}\u{7} / any 30 / missing 4", [("durée", 1)])
    == "verify, score 30: durée any (+30)"
  expect outcome("durée \u{7}# \u{200b} / any 30 / missing 4", [("durée", 1)])
    == invisible(1, "U+0007")
}

// The first and last of each run, copied from Unicode and not from the library that the parser
// uses.
const invisible_runs: [(u32, u32)] = [
  // Category Cc, apart from the tab, the form feed and the line endings.
  (0x0, 0x8),
  (0xe, 0x1f),
  (0x7f, 0x84),
  (0x86, 0x9f),
  // Default_Ignorable_Code_Point.
  (0xad, 0xad),
  (0x34f, 0x34f),
  (0x61c, 0x61c),
  (0x115f, 0x1160),
  (0x17b4, 0x17b5),
  (0x180b, 0x180f),
  (0x200b, 0x200f),
  (0x202a, 0x202e),
  (0x2060, 0x206f),
  (0x3164, 0x3164),
  (0xfe00, 0xfe0f),
  (0xfeff, 0xfeff),
  (0xffa0, 0xffa0),
  (0xfff0, 0xfff8),
  (0x1bca0, 0x1bca3),
  (0x1d173, 0x1d17a),
  (0xe0000, 0xe0fff),
]

fn character(code: u32) -> Text { "{Char.of(code) else panic("it's not a surrogate")}" }

fn any_invisible_code() -> u32 {
  (first, last) = sim.one_of(invisible_runs)
  first + u32(Sim.below(last - first + 1))
}

fn is_refused_for(text: Str, line: Int, code: u32) -> Bool {
  reading(text) is :refused(e)
    and "{e}" == "line {line}: remove the invisible character U+{Int(code).hex(4).upper_ascii()}"
}

test "every invisible character is refused in a name, and allowed in a comment" {
  plain = reading("a\nany 1\nmissing 2")
  for (first, last) in invisible_runs {
    for code in first..=last {
      expect is_refused_for("a{character(code)}\nany 1\nmissing 2", 1, code)
      expect reading("a #{character(code)}\nany 1#{character(code)}\nmissing 2") == plain
    }
  }
}

test "a name keeps every other character, byte for byte" {
  var name = "a"
  for code in u32(0)..=0x10ffff {
    c = Char.of(code) else continue
    if c.is_space() or c == '#' { continue }
    if not invisible_runs.any(((first, last)) => first <= code <= last) { name.push_char(c) }
  }

  expect parse("{name}\nany 1\nmissing 2").facts[0].name == name
}

test "a line's first invisible character is reported, wherever it is" (count: FactCount) {
  facts = List.filled_by(count, i => any_fact("f{i}"))
  var lines = table_text(facts).lines().map(line => copy line)

  // The line may be blank, have a mistake of its own, or reveal that the fact above it lacks a row.
  at = Sim.below(lines.size)
  lines[at] = copy sim.one_of([lines[at][..], "", "any lots", "0 to 5 1", "f0", "other"])

  code = any_invisible_code()
  later = sim.one_of(["", character(any_invisible_code()), " {character(any_invisible_code())}"])
  lines[at] = with_insert(lines[at], character(code)) + later
  text = "\u{feff}" + laid_out(lines.map(line => line[..]))
  expect is_refused_for(text, at + 1, code)

  // A mistake on an earlier line still comes first.
  lines.insert(at, "any lots")
  mistake: Mistake = if at == 0 { :row_before_fact } else { :bad_points }
  expect reading(laid_out(lines.map(line => line[..])))
    == :refused(BadCard { line: at + 1, mistake })
}
