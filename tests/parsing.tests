// The proofs start from a Card, so these check that it has just the rows that its text does.
import scorecard { BadCard, Card }
import sim
import ./plain { PlainFact, Row, any_fact, table_text }

type FactCount = Int where 1 <= it <= 4

fn plain_facts(card: Card) -> List<PlainFact> {
  card.facts.map(fact => {
    rows = fact.bands.map(band => Row {
      low: if band.range.low == Int.min_value() { none } else { band.range.low },
      high: if band.range.high == Int.max_value() { none } else { band.range.high },
      points: band.points,
    })

    PlainFact { name: fact.name, rows, missing_points: fact.missing_points }
  })
}

test "a card has exactly the rows that were written" (count: FactCount) {
  facts = List.filled_by(count, i => any_fact("f{i}"))
  expect plain_facts(scorecard.parse(table_text(facts))) == facts
}

test "a card that loses or repeats any one line is refused" (count: FactCount) {
  text = table_text(List.filled_by(count, i => any_fact("f{i}")))
  lines = text.lines()
  for at in 0..lines.size {
    expect scorecard.parse((lines[..at] + lines[at + 1..]).join("\n")) fails BadCard { .. }
    expect scorecard.parse((lines[..=at] + lines[at..]).join("\n")) fails BadCard { .. }
  }
}

const line_breaks: [Str] = ["\n", "\r\n", "\r", "\u{b}", "\u{85}", "\u{2028}", "\u{2029}"]

// Lines as they might be after several people have edited them, each with a different program.
fn laid_out(lines: [Str]) -> Text {
  var text = ""
  for line in lines {
    (indent, ending) = (sim.one_of(["", "  ", "\t"]), sim.one_of(["", " ", "#", " # any 7"]))
    text.add("{indent}{line}{ending}{sim.one_of(line_breaks)}")
  }

  text
}

test "layout changes neither a card's rows nor the line of its mistake" (count: FactCount) {
  facts = List.filled_by(count, i => any_fact("f{i}"))
  text = table_text(facts)
  var lines = text.lines()
  expect plain_facts(scorecard.parse(laid_out(lines))) == facts

  at = 1 + Sim.below(lines.size)
  lines.insert(at, "any lots")
  expect scorecard.parse(laid_out(lines)) fails BadCard { line: at + 1, mistake: :bad_points }
}

// Unicode's category Zs.
const spaces: [Str] = [
  " ",
  "\u{a0}",
  "\u{1680}",
  "\u{2000}",
  "\u{2001}",
  "\u{2002}",
  "\u{2003}",
  "\u{2004}",
  "\u{2005}",
  "\u{2006}",
  "\u{2007}",
  "\u{2008}",
  "\u{2009}",
  "\u{200a}",
  "\u{202f}",
  "\u{205f}",
  "\u{3000}",
]

type Reading = accepted(Card) | refused(BadCard)

fn reading(text: Str) -> Reading {
  :accepted(scorecard.parse(text) catch e { return :refused(e) })
}

fn with_insert(text: Str, extra: Str) -> Text {
  before = text.first_bytes(Sim.below(text.size + 1))
  "{before}{extra}{text[before.size..]}"
}

test "swapping one space for another changes neither a card nor its refusal" (count: FactCount) {
  var text = laid_out(table_text(List.filled_by(count, i => any_fact("f{i}"))).lines())
  for _ in 0..4 {
    for space in spaces { expect reading(text.replace(" ", space)) == reading(text) }

    var mixed = ""
    for c in text.chars {
      mixed.add(if c == ' ' { copy sim.one_of(spaces) } else { "{c}" })
    }

    expect reading(mixed) == reading(text)

    text = with_insert(text, sim.one_of([" ", " ", "\n \n", "\n", "#", "7", "\u{200b}"]))
  }
}
