// A plain version of scoring, and random tables to try it on. It uses none of the package's code.
import sim

// An end that's none is open.
pub data Row { low: Int?, high: Int?, points: Int }
pub data PlainFact { name: Text, rows: List<Row>, missing_points: Int }
pub data Line { fact: Text, range: Text, points: Int }

// The line of each fact's table that a signup matches, in the table's order.
pub fn plain_lines(facts: [PlainFact], values: [Int?]) -> List<Line> {
  List.filled_by(facts.size, i => {
    fact = facts[i]
    value = values[i]
      else return Line { fact: fact.name, range: "missing", points: fact.missing_points }
    matched = fact.rows.filter(row => (row.low else value) <= value <= (row.high else value))
    [row] = matched else panic("exactly one row holds each number")
    Line { fact: fact.name, range: words_for(row), points: row.points }
  })
}

pub fn plain_score(facts: [PlainFact], values: [Int?]) -> Int {
  plain_lines(facts, values).sum(line => line.points)
}

// Of the lines that added points, takes out the first with the most, up to three times.
pub fn plain_reasons(facts: [PlainFact], values: [Int?]) -> List<Line> {
  var left = plain_lines(facts, values).filter(line => line.points > 0), reasons = List<Line>()
  while reasons.size < 3 and not left.is_empty() {
    var best = 0
    for i, line in left {
      if line.points > left[best].points { best = i }
    }

    reasons.push(left.remove(best))
  }

  reasons
}

// The lines that changed the score, taken for each number of points from the greatest down.
pub fn plain_explanation(facts: [PlainFact], values: [Int?]) -> List<Line> {
  lines = plain_lines(facts, values).filter(line => line.points != 0)
  amounts = Set.of(lines.map(line => line.points)).keys().sorted().reversed()
  amounts.flat_map(points => lines.filter(line => line.points == points))
}

fn words_for(row: Row) -> Text {
  match (row.low, row.high) {
    (none, none) => "any"
    (none, some(high)) => "{high} or less"
    (some(low), none) => "{low} or more"
    (some(low), some(high)) => if low == high { "{low}" } else { "{low} to {high}" }
  }
}

pub fn table_text(facts: [PlainFact]) -> Text {
  var text = ""
  for fact in facts {
    text.add("{fact.name}\nmissing {fact.missing_points}\n")
    for row in fact.rows { text.add("{words_for(row)} {row.points}\n") }
  }

  text
}

// These favor ties, the ends of ranges and the ends of what a lane holds.

fn any_points() -> Int { sim.one_of([-32_768, -1, 0, 0, 1, 1, 2, 40, 32_767]) }

pub fn any_value() -> Int? {
  near = sim.one_of([0, 0, 0, -2_000_000_000, 2_000_000_000, -(1 << 31), 1 << 31, 1 << 32])
  if Sim.below(5) == 0 { none } else { near + Sim.below(7) - 3 }
}

pub fn any_fact(name: Str) -> PlainFact {
  var rows = List<Row>()
  var low: Int? = none
  for high in [-2_000_000_000, -2, -1, 0, 1, 2, 1_999_999_999] {
    if Sim.below(2) == 0 { continue }
    rows.push(Row { low, high, points: any_points() })
    low = high + 1
  }

  rows.push(Row { low, high: none, points: any_points() })
  PlainFact { name, rows, missing_points: any_points() }
}

// A fact whose ranges end at these numbers, which may be in any order or repeat.
pub fn fact_with_ends(name: Str, ends: [Int]) -> PlainFact {
  var rows = List<Row>()
  var low: Int? = none
  for high in ends.sorted() {
    if high < (low else high) { continue }
    rows.push(Row { low, high, points: sim.one_of([any_points(), Sim.below(99)]) })
    low = high + 1
  }

  rows.push(Row { low, high: none, points: any_points() })
  PlainFact { name, rows, missing_points: any_points() }
}

// The same ranges, with points as small as a real card's.
pub fn with_few_points(fact: PlainFact) -> PlainFact {
  rows = fact.rows.map(row => Row { ..row, points: row.points % 50 })
  PlainFact { name: fact.name, rows, missing_points: fact.missing_points % 50 }
}
