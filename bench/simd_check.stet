// Checks SIMD against a plain version on ten million signups, and times both. It runs on this
// processor's real vector instructions and cores, which the other tests don't use.
import random
import scorecard { Capacity, Card, History, Policy, Scores }
import ../demo/made_up
import ./timing { shown }

const size = 10_000_000
const card_text: Str = embed "../demo/signups.card"
const extra_rule = "pasted_fields\n2 or less 0\n3 or more 20\nmissing 0\n"

// A score, the positions in the card of its three biggest facts, and how many of them are reasons.
data Answer { score: Int, biggest: [Int; 3], reason_count: Int }

// The plain version. The card's five facts are in the same order as the values.
fn plain_answer(card: Card, values: [Int?; 5]) -> Answer {
  var points = [0; 5]
  for i, fact in card.facts {
    points[i] = if values[i] is some(value) {
      (fact.bands.first_where(band => band.range.holds(value)) else panic("a gap")).points
    } else {
      fact.missing_points
    }
  }

  score = points.sum()
  reason_count = min(3, points.count(it => it > 0))
  var biggest = [0; 3]
  for edit position in biggest {
    for i in 1..5 {
      if points[i] > points[position] { position = i }
    }

    points[position] = Int.min_value()
  }

  Answer { score, biggest, reason_count }
}

fn expect_same(card: Card, scores: Scores, answers: [Answer]) {
  for at, answer in answers {
    reasons = scores.reasons(at)
    if scores.totals[at] != answer.score
        or reasons.size != answer.reason_count
        or any rank, reason in reasons { reason.fact != card.facts[answer.biggest[rank]].name } {
      panic("SIMD and the plain version differ on signup {at}")
    }
  }
}

fn main() {
  var rng = random.new(1)
  var history = History.new(made_up.names)
  signups = List.filled_by(size, _ => made_up.signup(edit rng))
  card = scorecard.parse(card_text + extra_rule)

  shown("fill the history", () => {
    for (values, label) in signups { history.push(values, label) }
  })

  answers = shown("score, plain", () => signups.map(((values, _)) => plain_answer(card, values)))
  scores = shown("score, SIMD", () => scorecard.score_batch(card, history.signups))
  shown("read every reason", () => expect_same(card, scores, answers))

  capacity = Capacity { reviews: size / 100, customers_checked: size / 50 }
  thresholds =
    shown("choose thresholds", () => scorecard.choose_thresholds(card, history, capacity))
  before = Policy { card: scorecard.parse(card_text), thresholds }
  impact = shown("compare policies", () => {
    scorecard.compare(before, Policy { card, thresholds }, history)
  })

  expect_same(card, impact.after.scores, answers)
  reviews = impact.count_after(:customer, :review) + impact.count_after(:bot, :review)
  checked = impact.count_after(:customer, :review) + impact.count_after(:customer, :verify)
  if not (0 < reviews <= capacity.reviews and 0 < checked <= capacity.customers_checked) {
    panic("{reviews} reviews and {checked} checked customers don't fit the capacity")
  }
}
