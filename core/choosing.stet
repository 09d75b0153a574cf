// Chooses thresholds from labeled history.
import ./batches { Chunks }
import ./cards { Card, UnknownFact }
import ./counting { count_scores }
import ./decisions { Thresholds }
import ./histories { History, Label }
import ./packing { chunk_size }
import ./adders { Adder }
import ./scores as scoring

// Both are counts for the whole history. If it covers 30 days, and the team can review 50 signups a
// day, then reviews is 1,500.
pub data Capacity {
  // The most signups that may be sent to review, whether they're customers or bots.
  reviews: Size,
  // The most real customers who may get either extra check.
  customers_checked: Size,
}

// The history has no signup with this label. That's refused, since thresholds that were chosen
// from it would turn off every check, or would never have been tried on a real customer.
pub data AbsentLabel { label: Label }

pub AbsentLabel is Shown {
  fn text(self) -> Text {
    "thresholds can't be chosen from a history that has no {@label.name}s"
  }
}

// One chunk in this many is scored first, to guess how low the thresholds could be.
const sample_gap = 64

// Most cards have far fewer possible scores than a history has signups, so this counts how many
// customers and bots have each score, and never lists the signups' scores.
pub fn choose_for(card: Card, history: History, capacity: Capacity) -> Thresholds
    fails UnknownFact | AbsentLabel {
  tested claim same as plain_choose_for

  adder = Adder.new(adders.place(card, history.signups))
  chunks = Chunks.of(history.signups)
  labels = history.labels[..]
  if 4 * (Int(adder.greatest) - adder.least) > batches.chunks_per_job(chunks.count) * chunk_size {
    // Each job's counts would take more room than its scores.
    return choose(scoring.totals_of(adder, chunks), labels, capacity)
  }

  check_labels(labels)

  // Only the top few scores matter, and it's much quicker to count just those. The guess has a
  // margin, and is only used if too many customers reach it, so that no threshold can be below it.
  if chunks.count > 1 {
    sample = count_scores(adder, chunks, labels, adder.least, sample_gap)
    share = capacity.customers_checked / chunks.count * chunks.count.ceil_div(sample_gap)
    guess = sample.too_low_for(share + share / 4 + 16) else adder.least
    top = count_scores(adder, chunks, labels, guess, 1)
    if guess == adder.least or top.too_low_for(capacity.customers_checked) is not none {
      return top.thresholds(capacity.reviews, capacity.customers_checked)
    }
  }

  count_scores(adder, chunks, labels, adder.least, 1)
    .thresholds(capacity.reviews, capacity.customers_checked)
}

fn plain_choose_for(card: Card, history: History, capacity: Capacity) -> Thresholds
    fails UnknownFact | AbsentLabel {
  choose(scoring.score(card, history.signups).totals, history.labels, capacity)
}

// Checks as many bots as the capacity allows, and then reviews as many of those as it allows. Each
// threshold is a bot's score, since any lower one that catches no more would only bother customers.
// Signups with equal scores are never split, so some capacity may be left over.
pub fn choose(scores: [i32], labels: [Label], capacity: Capacity) -> Thresholds fails AbsentLabel {
  require scores.size == labels.size

  spec customers = scores_of(:customer, scores, labels)
  spec bots = scores_of(:bot, scores, labels)

  claim fails == (not labels.has(:customer) or not labels.has(:bot))

  // The team is never given more than it can do, and customers aren't bothered more than it
  // allowed.
  claim if succeeds {
    scores.count(score => result.decide(score) == :review) <= capacity.reviews
  }

  claim if succeeds {
    customers.count(score => result.decide(score) != :accept) <= capacity.customers_checked
  }

  // A bot only gets a lighter check if a threshold at its score would have gone over capacity.
  claim if succeeds {
    every bot in bots {
      if customers.count(score => score >= bot) <= capacity.customers_checked {
        result.decide(bot) != :accept
          and if scores.count(score => score >= bot) <= capacity.reviews {
            result.decide(bot) == :review
          }
      }
    }
  }

  check_labels(labels)
  bot_scores = scores_of(:bot, scores, labels)
  check_floor = lowest_threshold(scores_of(:customer, scores, labels), capacity.customers_checked)
  review_floor = max(check_floor, lowest_threshold(scores, capacity.reviews))
  Thresholds {
    verify_from: lowest_from(bot_scores, check_floor),
    review_from: lowest_from(bot_scores, review_floor),
  }
}

fn check_labels(labels: [Label]) fails AbsentLabel {
  for label in Label.all {
    if not labels.has(label) { fail AbsentLabel { label } }
  }
}

fn scores_of(label: Label, scores: [i32], labels: [Label]) -> List<i32> {
  require scores.size == labels.size

  claim result == range_list(0, scores.size).filter(i => labels[i] == label).map(i => scores[i])

  var found = List<i32>()
  for i, score in scores {
    if labels[i] == label { found.push(score) }
  }

  found
}

// The lowest threshold that at most `limit` of the scores reach. It bisects the range of the
// scores, which takes about eight passes for a typical card, and needs no sorted copy.
fn lowest_threshold(scores: [i32], limit: Size) -> Int {
  claim scores.count(score => score >= result) <= limit
  claim every threshold: i32 {
    if scores.count(score => score >= threshold) <= limit { result <= threshold }
  }

  if scores.size <= limit { return i32.min_value() }

  var too_low = Int(scores.min() else panic("there are scores"))
  var fits = Int(scores.max() else panic("there are scores")) + 1
  while fits - too_low > 1 {
    // The answer is above too_low, and at most fits.
    invariant scores.count(score => score >= too_low) > limit
    invariant scores.count(score => score >= fits) <= limit  // This gives the first claim.
    decreases fits - too_low

    middle = too_low + (fits - too_low) / 2
    if count_from(scores, i32(middle)) <= limit { fits = middle } else { too_low = middle }
  }

  fits
}

simd fn count_from(scores: [i32], threshold: i32) -> Int {
  scores.count(score => score >= threshold)
}

fn lowest_from(scores: [i32], floor: Int) -> Int? {
  claim if result is some(lowest) {
    lowest >= floor and any score in scores { score == lowest }
  }

  claim every score in scores {
    if score >= floor { result is some(lowest) and lowest <= score }
  }

  Int(try scores.filter(score => score >= floor).min())
}
