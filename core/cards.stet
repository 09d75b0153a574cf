// A scorecard, and how it scores one signup.
import ./facts { Contribution, Fact }
import ./ranking { Top, explanation_of, max_reasons, places_by_rank, reasons_of, score_of, top_of }

// The most rows that a card can have, since a batch keeps a signup's biggest rows as 16-bit ranks.
pub const max_rows = 65_536

pub data Card { facts: List<Fact> }
  where 0 < facts.size <= max_rows,
    facts.sum(fact => fact.bands.size + 1) <= max_rows,
    are_named_once(facts), "a card can't name a fact twice"

// A repeated fact would get its points twice. The limit shows that the set has room, without which
// `stet prove` can fail in an importer whose card is a constant.
fn are_named_once(facts: [Fact]) -> Bool {
  require facts.size <= max_rows

  claim result == facts.all_distinct(fact => fact.name)

  Set.of(facts.map(fact => fact.name[..])).size == facts.size
}

// Each fact has at least two rows.
pub proof fn facts_are_few(facts: [Fact]) {
  claim 2 * facts.size <= facts.sum(fact => fact.bands.size + 1)
}

// A signup's facts, by name. A missing fact is there too, as none.
pub type Signup = Map<Text, Int?>

// The card uses a fact that the signup or the batch doesn't name. That's refused, and not taken as
// missing, because a misspelled name would otherwise change every score unnoticed.
pub data UnknownFact { name: Text }

pub UnknownFact is Shown {
  fn text(self) -> Text {
    "the card uses {@name}, which wasn't given. If it's missing, give none"
  }
}

// A score, with one contribution for each fact that added points or took some away. Those with the
// most points come first, and equal ones are in the card's order.
pub type Explanation { pub readonly score: Int, pub readonly contributions: List<Contribution> }
  claim @score == @contributions.sum(row => row.points)

// The three facts that added the most points, or as many as added any.
pub fn Explanation.reasons(self) -> [Contribution] {
  biggest = @contributions.first_items(max_reasons)
  biggest[..biggest.count(row => row.points > 0)]
}

// The row that each fact's value matches.
pub spec fn matched_rows(facts: [Fact], values: [Int?]) -> [Contribution] {
  opaque

  require values.size == facts.size

  claim result.size == facts.size
  claim every i in 0..facts.size { result[i] == facts[i].row_for(values[i]) }

  range_list(0, facts.size).map(i => facts[i].row_for(values[i]))
}

// The rows that a signup matches, in the card's order, if it names all of the card's facts.
pub spec fn Card.rows_for(self, signup: Signup) -> [Contribution] {
  matched_rows(@facts, @facts.map(fact => signup.get(fact.name) else none))
}

pub fn Card.explain(self, signup: Signup) -> Explanation fails UnknownFact {
  claim if succeeds { result.contributions == explanation_of(@rows_for(signup)) }
  claim if succeeds { result.score == score_of(@rows_for(signup)) }
  claim fails == @facts.any(fact => not signup.has(fact.name))
  claim if succeeds {
    result.contributions.size == @rows_for(signup).count(row => row.points != 0)
  }

  claim if succeeds {
    every fact in @facts {
      signup.get(fact.name) is some(value)
        and (fact.row_for(value).points == 0
          or any row in result.contributions { fact.awards(value, row) })
    }
  }

  claim if succeeds {
    every i in 1..result.contributions.size {
      result.contributions[i - 1].points >= result.contributions[i].points
    }
  }

  var contributions = List<Contribution>()
  for _place, fact in @facts {
    invariant contributions == @rows_for(signup)[.._place].filter(row => row.points != 0)

    value = signup.get(fact.name) else fail UnknownFact { name: fact.name }
    row = fact.contribution(value)
    if row.points != 0 { contributions.push(row) }
  }

  spec rows = contributions
  prove rows == @rows_for(signup).filter(row => row.points != 0)
  contributions.sort_by(row => -row.points)
  proof ranking.stable_sort_ranks(rows, contributions)
  proof ranking.zeros_may_be_dropped_first(@rows_for(signup))
  Explanation { score: contributions.sum(row => row.points), contributions }
}

// The score and the reasons of `explain(signup)`, without making the other contributions.
pub fn Card.score_with_reasons(self, signup: Signup) -> (Int, List<Contribution>)
    fails UnknownFact {
  claim fails == @facts.any(fact => not signup.has(fact.name))
  claim if succeeds {
    result.0 == score_of(@rows_for(signup)) and result.1 == reasons_of(@rows_for(signup))
  }

  claim if succeeds { -ranking.max_score <= result.0 <= ranking.max_score }

  proof facts_are_few(@facts)

  // Most signups list their facts in the card's order, and then no name has to be hashed.
  if signup.size >= @facts.size and starts_in_order(signup, @facts) {
    return rank(@facts, proof_only(@rows_for(signup)), place => signup.value_at(place))
  }

  values = @facts.map(fact => signup.get(fact.name) else fail UnknownFact { name: fact.name })
  rank(@facts, proof_only(@rows_for(signup)), place => values[place])
}

fn starts_in_order(signup: Signup, facts: [Fact]) -> Bool {
  require signup.size >= facts.size

  for place, fact in facts {
    if not is_same(signup.key_at(place), fact.name) { return false }
  }

  true
}

// This saves the call that `==` makes, which costs more than comparing a short name.
inline fn is_same(a: [u8], b: [u8]) -> Bool {
  claim result == (a == b)

  if a.size != b.size { return false }
  if a.size < 8 { return a == b }

  var at: Size = 0
  while at < a.size - 8 {
    invariant every i in 0..at { a[i] == b[i] }
    decreases a.size - at

    if a.load_le64(at) != b.load_le64(at) { return false }
    at += 8
  }

  a.load_le64(a.size - 8) == b.load_le64(a.size - 8)
}

// Adds up the facts' points, and keeps the three biggest as it goes.
inline fn rank(
  facts: [Fact],
  rows: ProofOnly<List<Contribution>>,
  value_at: fn(Int) -> Int?,
) -> (Int, List<Contribution>) {
  proved require rows.size == facts.size <= max_rows
  proved require every i in 0..facts.size { rows[i] == facts[i].row_for(value_at(i)) }

  claim result.0 == score_of(rows) and result.1 == reasons_of(rows)

  spec all_keys = range_list(0, rows.size).map(place => rows[place].points * max_rows - place)
  var score = 0
  var first = Int.min_value(), second = Int.min_value(), third = Int.min_value()
  for place, fact in facts {
    invariant score == score_of(rows[..place])
    invariant Top { first, second, third } == top_of(all_keys[..place], Int.min_value())

    points = fact.points_for(value_at(place))
    score += points

    // A greater key has more points, or equal points and an earlier fact.
    key = points * max_rows - place
    third = max(third, min(second, key))
    second = max(second, min(first, key))
    first = max(first, key)
  }

  proof ranking.top_keys_are_biggest_rows(all_keys, rows, Int.min_value())
  keys = [first, second, third]
  prove every i in 0..min(max_reasons, facts.size) {
    (-keys[i]).floor_mod(max_rows) == places_by_rank(rows)[i]
  }

  proof ranking.reasons_come_first(rows)

  // A key is above zero just when its points are.
  reasons = List.filled_by(keys.count(key => key > 0), i => {
    place = (-keys[i]).floor_mod(max_rows)
    facts[place].contribution(value_at(place))
  })

  (score, reasons)
}
