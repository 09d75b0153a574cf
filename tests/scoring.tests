import scorecard { Batch, Contribution, Policy, Signup, Thresholds, UnknownFact }
import sim
import ./helpers { expect_reasons, signup_of }
import ./plain {
  Line, PlainFact, Row, any_fact, any_value, fact_with_ends, plain_explanation, plain_reasons,
  plain_score, table_text, with_few_points,
}

type FactCount = Int where 1 <= it <= 7
type BatchSize = Int where 0 <= it <= 70

fn lines_of(rows: [Contribution]) -> List<Line> {
  rows.map(row => {
    range = if row.range is some(known) { "{known}" } else { "missing" }
    Line { fact: row.fact, range, points: row.points }
  })
}

// Scores the signups in a batch and one at a time, and compares both with the plain version.
fn expect_agreement(facts: [PlainFact], signups: [List<Int?>]) {
  card = scorecard.parse(table_text(facts))
  names = facts.map(fact => fact.name[..])

  // The batch has an extra fact, and has the others in another order than the card.
  var batch = Batch.new(names.reversed() + ["unused"])
  for values in signups { batch.push(values.reversed() + [some(1)]) }

  policy = Policy { card, thresholds: Thresholds { verify_from: 1, review_from: 40 } }
  scores = scorecard.score_batch(card, batch)
  expect scores.totals.size == signups.size
  for at, values in signups {
    signup = signup_of(names, values)
    alone = card.explain(signup)
    score = plain_score(facts, values)
    reasons = plain_reasons(facts, values)

    expect scores.totals[at] == score and alone.score == score
    expect lines_of(scores.reasons(at)) == reasons and lines_of(alone.reasons()) == reasons
    expect lines_of(alone.contributions) == plain_explanation(facts, values)
    expect batch.explain(card, at) == alone
    expect_reasons(scores, at, alone.reasons())

    assessment = policy.assess(signup)
    expect assessment.score == score and lines_of(assessment.reasons) == reasons
    backward = Map.of(signup.entry_list().reversed(), entry => (copy entry.key, entry.value))
    expect policy.assess(backward) == assessment
  }
}

test "SIMD agrees with the plain version" (fact_count: FactCount, size: BatchSize) {
  facts = List.filled_by(fact_count, i => any_fact("f{i}"))
  expect_agreement(facts, List.filled_by(size, _ => facts.map(_ => any_value())))
}

// Small points are kept in the same lane as a row's rank, and large ones are added separately.
test "SIMD agrees on cards with few points" (fact_count: FactCount, size: BatchSize) {
  facts = List.filled_by(fact_count, i => with_few_points(any_fact("f{i}")))
  expect_agreement(facts, List.filled_by(size, _ => facts.map(_ => any_value())))
}

test "points may just fit beside a rank, or just not fit" {
  top = each(8190, 8191, 8192)
  facts = List.filled_by(4, i => flat_fact("f{i}", top - 5, -5))
  expect_agreement(facts, [[0, 0, 0, 0], [none, 0, none, 0], [none, none, none, none]])
}

type Bits = Int where 0 <= it <= 31
type RangeCount = Int where 1 <= it <= 90

// A batch packs each fact by the spread of its values, so this tries every spread. The ranges end
// at or beside values, or outside them all, and there may be more rows than a byte can count.
test "SIMD agrees for values of any spread" (bits: [Bits; 4], ranges: RangeCount, size: BatchSize) {
  columns = bits.map(count => {
    least = sim.one_of([0, -3, -1_000_000_000])
    most = min(least + (1 << count) - Sim.below(2), 1_999_999_990)
    List.filled_by(size + 1, _ => sim.one_of([least, most, least + Sim.below(most - least + 1)]))
  })

  facts = List.filled_by(4, i => {
    ends = List.filled_by(ranges, _ => sim.one_of(columns[i]) + sim.one_of([-1, 0, 1, 9, -70_000]))
    fact_with_ends("f{i}", ends)
  })

  signups = List<List<Int?>>.filled_by(size, at => {
    columns.map(values => if Sim.below(9) == 0 { none } else { some(values[at]) })
  })

  expect_agreement(facts, signups)
}

type RangeBits = Int where 0 <= it <= 10

// The ranges are uneven, and may start or end at the limits. Neighbors often have equal points.
test "SIMD agrees however many ranges a fact has" (range_bits: RangeBits, gap_bits: Bits) {
  count = (1 << range_bits) + Sim.below(1 << range_bits)
  gap = min(1 << gap_bits, 3_999_999_999 / count)
  least = sim.one_of([-2_000_000_000, -count * gap / 2, 2_000_000_000 - count * gap])
  ends = List.filled_by(count, i => least + i * gap + Sim.below(gap))
  many = fact_with_ends("many", ends)

  // A few values that are far from the rest make all of a chunk's values take more bits.
  has_outliers = Sim.below(2) == 0
  signups = List<List<Int?>>.filled_by(40, _ => {
    end = sim.one_of([ends[0], ends[count - 1], sim.one_of(ends), sim.one_of(ends)])
    other: Int? = if has_outliers { any_value() } else { none }
    [if Sim.below(8) == 0 { other } else { end + Sim.below(3) - 1 }, any_value()]
  })

  facts = [many, any_fact("few")]
  expect_agreement(if Sim.below(2) == 0 { facts } else { facts.map(with_few_points) }, signups)
}

fn flat_fact(name: Str, points: Int, missing_points: Int) -> PlainFact {
  PlainFact { name, rows: [Row { low: none, high: none, points }], missing_points }
}

test "a batch may end anywhere in a block or a chunk" {
  size = each(0, 1, 31, 32, 33, 64, 65, 511, 512, 513, 1057)
  signups = List<List<Int?>>.filled_by(size, at => [if at % 3 == 0 { none } else { 0 }, at])
  expect_agreement([flat_fact("a", 1, 9), flat_fact("b", 5, 0)], signups)
}

test "the largest card's highest and lowest scores don't wrap" {
  set_time_limit(120s)
  facts = List.filled_by(32_768, i => flat_fact("f{i}", -32_768, 32_767))
  var last_is_biggest = List<Int?>.filled(facts.size, 0)
  last_is_biggest[facts.size - 1] = none
  extremes = [
    List<Int?>.filled(facts.size, 0),
    List<Int?>.filled(facts.size, none),
    last_is_biggest,
  ]
  expect_agreement(facts, extremes)
}

test "a batch that's split between cores keeps its order" {
  card = scorecard.parse("a\n0 or less 1\n1 or more 2\nmissing 3")
  var batch = Batch.new(["a"])
  for at in 0..70_001 {
    batch.push([if at % 3 == 2 { none } else { at % 3 }])
  }

  scores = scorecard.score_batch(card, batch)
  expect scores.totals == List.filled_by(70_001, at => i32(at % 3 + 1))
  for at in [32_767, 32_768, 65_536, 70_000] { expect scores.reasons(at)[0].points == at % 3 + 1 }
}

test "a batch that doesn't name one of the card's facts is refused" {
  card = scorecard.parse("attempts\nany 0\nmissing 9")
  expect scorecard.score_batch(card, Batch.new(["atempts"])) fails UnknownFact { name: "attempts" }
}

test "a reason keeps its fact's whole name, however long" {
  names = [1, 29, 30, 31, 200].map(size => "é" + "x".repeat(size))
  facts = List.filled_by(5, i => flat_fact(names[i], i, 9 - i))
  expect_agreement(facts, [List<Int?>.filled(5, 0), List<Int?>.filled(5, none)])
}
