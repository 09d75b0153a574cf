// Chooses thresholds from a list of every signup's score, which works for any card.
import ./capacities { Capacity, paired, reaching }
import ./decisions { Thresholds }
import ./histories { Label }
import ./score_lists { lowest_from, lowest_threshold, scores_of }

pub fn choose_by_listing(scores: [i32], labels: [Label], capacity: Capacity) -> Thresholds {
  require scores.size == labels.size

  claim capacity.leads_to(result, paired(scores, labels))

  bot_scores = scores_of(:bot, scores, labels)
  check_floor = lowest_threshold(scores_of(:customer, scores, labels), capacity.customers_checked)
  review_floor = max(check_floor, lowest_threshold(scores, capacity.reviews))
  thresholds = Thresholds {
    verify_from: lowest_from(bot_scores, check_floor),
    review_from: lowest_from(bot_scores, review_floor),
  }

  spec past = paired(scores, labels)
  prove every score: i32 {
    capacity.can_check_from(score, past) == (score >= check_floor)
      and capacity.can_review_from(score, past) == (score >= review_floor)
  } by {
    everyone_has_a_label(scores, labels, score)
  }

  thresholds
}

proof fn everyone_has_a_label(scores: [i32], labels: [Label], threshold: Int) {
  require scores.size == labels.size

  past = paired(scores, labels)

  claim scores.count(score => score >= threshold)
    == reaching(past, threshold, :customer) + reaching(past, threshold, :bot)
}
