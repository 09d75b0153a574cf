// Chooses thresholds from labeled history.
import ./adders { Adder }
import ./batches { Chunks }
import ./capacities { Capacity, Scored, count_at, reaching }
import ./cards { Card, UnknownFact }
import ./counting { Labeled }
import ./decisions { Thresholds }
import ./histories { History, Label }
import ./packing { chunk_size }
import ./ranking { score_of }
import ./scores as scoring

// The history has no signup with this label. That's refused, since thresholds that were chosen
// from it would turn off every check, or would never have been tried on a real customer.
pub data AbsentLabel { label: Label }

pub AbsentLabel is Shown {
  fn text(self) -> Text {
    "thresholds can't be chosen from a history that has no {@label.name}s"
  }
}

// One chunk in this many is scored first, to guess how low the thresholds could be.
const sample_gap = 64

// Each of the history's signups, with the sum of the card's rows that it matches.
pub spec fn scored(card: Card, history: History) -> [Scored] {
  opaque

  claim result.size == history.labels.size
  claim every at, signup in result {
    signup.score == score_of(history.signups.rows_for(card, at))
      and signup.label == history.labels[at]
  } by {
    cards.facts_are_few(card.facts)
    ranking.score_is_bounded(history.signups.rows_for(card, at))
  }

  range_list(0, history.labels.size).map(at => Scored {
    score: i32.wrap(score_of(history.signups.rows_for(card, at))),
    label: history.labels[at],
  })
}

// Whether thresholds stay within both limits, let no bot escape needlessly, and are bots' scores.
pub spec fn are_best(
  thresholds: Thresholds,
  card: Card,
  history: History,
  capacity: Capacity,
) -> Bool {
  past = scored(card, history)
  capacity.allows(thresholds, past)
    and capacity.is_used_by(thresholds, past)
    and capacity.leads_to(thresholds, past)
}

pub fn choose_for(card: Card, history: History, capacity: Capacity) -> Thresholds
    fails UnknownFact | AbsentLabel {
  claim fails
    == not (history.signups.names_all_of(card)
      and history.labels.has(:customer)
      and history.labels.has(:bot))
  claim if succeeds { are_best(result, card, history, capacity) }
  tested claim same as plain_choose_for

  adder = Adder.new(adders.place(card, history.signups))
  chunks = Chunks.of(history.signups)

  // Counting isn't worth it if each job's counts would take more room than its scores.
  spread = Int(adder.greatest) - adder.least
  thresholds = if 4 * spread > batches.chunks_per_job(chunks.count) * chunk_size {
    totals = scoring.totals_of(adder, chunks)
    prove paired(totals, history.labels) == scored(card, history)
    choose(totals, history.labels, capacity)
  } else {
    check_labels(history.labels)
    past = Labeled.new(adder, chunks, history.labels)
    prove past.everyone() == scored(card, history)
    choose_by_counting(past, capacity)
  }

  proof capacities.lowest_that_fit_are_best(capacity, thresholds, scored(card, history))
  thresholds
}

// Most cards have far fewer possible scores than a history has signups, so this counts how many
// customers and bots have each score, and never lists the signups' scores.
fn choose_by_counting(past: Labeled, capacity: Capacity) -> Thresholds {
  claim capacity.leads_to(result, past.everyone())

  (least, chunk_count) = (past.adder.least, past.chunks.count)

  // Only the top few scores matter, and it's much quicker to count just those. The guess has a
  // margin, and is only used if too many customers reach it, so that no threshold can be below it.
  if chunk_count > 1 {
    sample = past.count_scores(least, sample_gap)
    share = capacity.customers_checked / chunk_count * chunk_count.ceil_div(sample_gap)
    guess = sample.too_low_for(share + share / 4 + 16) else least
    top = past.count_scores(guess, 1)
    if guess == least or top.too_low_for(capacity.customers_checked) is not none {
      return top.thresholds(capacity)
    }
  }

  past.count_scores(least, 1).thresholds(capacity)
}

fn plain_choose_for(card: Card, history: History, capacity: Capacity) -> Thresholds
    fails UnknownFact | AbsentLabel {
  choose(scoring.score(card, history.signups).totals, history.labels, capacity)
}

// Checks as many bots as the capacity allows, and then reviews as many of those as it allows. Each
// threshold is a bot's score, since any lower one that catches no more would only bother customers.
// Signups with equal scores are never split, so some capacity may be left over.
pub fn choose(scores: [i32], labels: [Label], capacity: Capacity) -> Thresholds fails AbsentLabel {
  require scores.size == labels.size

  spec customers = scores_of(:customer, scores, labels)
  spec bots = scores_of(:bot, scores, labels)

  claim fails == (not labels.has(:customer) or not labels.has(:bot))
  claim if succeeds { capacity.leads_to(result, paired(scores, labels)) }

  // The team is never given more than it can do, and customers aren't bothered more than it
  // allowed.
  claim if succeeds {
    scores.count(score => result.decide(score) == :review) <= capacity.reviews
  }

  claim if succeeds {
    customers.count(score => result.decide(score) != :accept) <= capacity.customers_checked
  }

  // A bot only gets a lighter check if a threshold at its score would have gone over capacity.
  claim if succeeds {
    every bot in bots {
      if customers.count(score => score >= bot) <= capacity.customers_checked {
        result.decide(bot) != :accept
          and if scores.count(score => score >= bot) <= capacity.reviews {
            result.decide(bot) == :review
          }
      }
    }
  }

  check_labels(labels)
  bot_scores = scores_of(:bot, scores, labels)
  check_floor = lowest_threshold(scores_of(:customer, scores, labels), capacity.customers_checked)
  review_floor = max(check_floor, lowest_threshold(scores, capacity.reviews))
  thresholds = Thresholds {
    verify_from: lowest_from(bot_scores, check_floor),
    review_from: lowest_from(bot_scores, review_floor),
  }

  spec past = paired(scores, labels)
  prove every score: i32 {
    capacity.can_check_from(score, past) == (score >= check_floor)
      and capacity.can_review_from(score, past) == (score >= review_floor)
  } by {
    everyone_has_a_label(scores, labels, score)
  }

  proof capacities.lowest_that_fit_are_best(capacity, thresholds, past)
  thresholds
}

spec fn paired(scores: [i32], labels: [Label]) -> [Scored] {
  opaque

  require scores.size == labels.size

  claim result.size == scores.size
  claim every at in 0..scores.size {
    result[at] == Scored { score: scores[at], label: labels[at] }
  }

  range_list(0, scores.size).map(at => Scored { score: scores[at], label: labels[at] })
}

proof fn everyone_has_a_label(scores: [i32], labels: [Label], threshold: Int) {
  require scores.size == labels.size

  past = paired(scores, labels)

  claim scores.count(score => score >= threshold)
    == reaching(past, threshold, :customer) + reaching(past, threshold, :bot)
}

fn check_labels(labels: [Label]) fails AbsentLabel {
  for label in Label.all {
    if not labels.has(label) { fail AbsentLabel { label } }
  }
}

pub fn scores_of(label: Label, scores: [i32], labels: [Label]) -> List<i32> {
  require scores.size == labels.size

  claim result == range_list(0, scores.size).filter(i => labels[i] == label).map(i => scores[i])
  claim every threshold: Int {
    result.count(score => score >= threshold) == reaching(paired(scores, labels), threshold, label)
  }

  claim every score in result { count_at(paired(scores, labels), score, label) > 0 }
  claim every signup in paired(scores, labels) {
    if signup.label == label { result.has(signup.score) }
  }

  var found = List<i32>()
  for i, score in scores {
    if labels[i] == label { found.push(score) }
  }

  found
}

// The lowest threshold that at most `limit` of the scores reach. It bisects the range of the
// scores, which takes about eight passes for a typical card, and needs no sorted copy.
pub fn lowest_threshold(scores: [i32], limit: Size) -> Int {
  claim scores.count(score => score >= result) <= limit
  claim every threshold: i32 {
    (scores.count(score => score >= threshold) <= limit) == (result <= threshold)
  }

  if scores.size <= limit { return i32.min_value() }

  var too_low = Int(scores.min() else panic("there are scores"))
  var fits = Int(scores.max() else panic("there are scores")) + 1
  while fits - too_low > 1 {
    // The answer is above too_low, and at most fits.
    invariant scores.count(score => score >= too_low) > limit
    invariant scores.count(score => score >= fits) <= limit  // This gives the first claim.
    decreases fits - too_low

    middle = too_low + (fits - too_low) / 2
    if count_from(scores, i32(middle)) <= limit { fits = middle } else { too_low = middle }
  }

  fits
}

simd fn count_from(scores: [i32], threshold: i32) -> Int {
  scores.count(score => score >= threshold)
}

pub fn lowest_from(scores: [i32], floor: Int) -> Int? {
  claim if result is some(lowest) {
    lowest >= floor and any score in scores { score == lowest }
  }

  claim every score in scores {
    if score >= floor { result is some(lowest) and lowest <= score }
  }

  Int(try scores.filter(score => score >= floor).min())
}
