// Chooses thresholds from labeled history, by whichever of two searches suits the card.
import ./adders { Adder }
import ./batches { Chunks }
import ./capacities { Capacity, Scored, paired }
import ./cards { Card, UnknownFact }
import ./counting { Labeled, choose_by_counting }
import ./decisions { Thresholds }
import ./histories { History, Label }
import ./listing { choose_by_listing }
import ./packing { chunk_size }
import ./scores as scoring

// The history has no signup with this label. That's refused, since thresholds that were chosen
// from it would turn off every check, or would never have been tried on a real customer.
pub data AbsentLabel { label: Label }

pub AbsentLabel is Shown {
  fn text(self) -> Text {
    "thresholds can't be chosen from a history that has no {@label.name}s"
  }
}

pub spec fn has_both_labels(labels: [Label]) -> Bool { labels.has(:customer) and labels.has(:bot) }

// Each of the history's signups, with the sum of the card's rows that it matches.
pub spec fn scored(card: Card, history: History) -> [Scored] {
  paired(scoring.sums_for(card, history.signups), history.labels)
}

// Whether thresholds stay within both limits, let no bot escape needlessly, and are bots' scores.
pub spec fn are_best(
  thresholds: Thresholds,
  card: Card,
  history: History,
  capacity: Capacity,
) -> Bool {
  past = scored(card, history)
  capacity.allows(thresholds, past)
    and capacity.is_used_by(thresholds, past)
    and capacity.leads_to(thresholds, past)
}

// Checks as many bots as the capacity allows, and then reviews as many of those as it allows. Each
// threshold is a bot's score, since any lower one that catches no more would only bother customers.
// Signups with equal scores are never split, so some capacity may be left over.
pub fn choose(card: Card, history: History, capacity: Capacity) -> Thresholds
    fails UnknownFact | AbsentLabel {
  claim succeeds == (history.signups.names_all_of(card) and has_both_labels(history.labels))
  claim if succeeds { are_best(result, card, history, capacity) }
  tested claim same as plain_choose

  adder = Adder.new(adders.place(card, history.signups))
  check_labels(history.labels)
  chunks = Chunks.of(history.signups)

  // Counting isn't worth it if each job's counts would take more room than its scores.
  spread = Int(adder.greatest) - adder.least
  thresholds = if 4 * spread > batches.chunks_per_job(chunks.count) * chunk_size {
    totals = scoring.totals_of(adder, chunks)
    prove paired(totals, history.labels) == scored(card, history)
    choose_by_listing(totals, history.labels, capacity)
  } else {
    past = Labeled.new(adder, chunks, history.labels)
    prove past.everyone() == scored(card, history)
    choose_by_counting(past, capacity)
  }

  proof capacities.lowest_that_fit_are_best(capacity, thresholds, scored(card, history))
  thresholds
}

fn plain_choose(card: Card, history: History, capacity: Capacity) -> Thresholds
    fails UnknownFact | AbsentLabel {
  scores = scoring.score(card, history.signups).totals
  check_labels(history.labels)
  choose_by_listing(scores, history.labels, capacity)
}

fn check_labels(labels: [Label]) fails AbsentLabel {
  claim succeeds == has_both_labels(labels)

  for label in Label.all {
    if not labels.has(label) { fail AbsentLabel { label } }
  }
}
