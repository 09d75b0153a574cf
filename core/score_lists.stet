// Searches a list of scores, for choosing thresholds and for fitting them.
import ./capacities { count_at, paired, reaching }
import ./histories { Label }

pub fn scores_of(label: Label, scores: [i32], labels: [Label]) -> List<i32> {
  require scores.size == labels.size

  claim result == range_list(0, scores.size).filter(i => labels[i] == label).map(i => scores[i])
  claim every threshold: Int {
    result.count(score => score >= threshold) == reaching(paired(scores, labels), threshold, label)
  }

  claim every score in result { count_at(paired(scores, labels), score, label) > 0 }
  claim every signup in paired(scores, labels) {
    if signup.label == label { result.has(signup.score) }
  }

  var found = List<i32>()
  for i, score in scores {
    if labels[i] == label { found.push(score) }
  }

  found
}

// The lowest threshold that at most `limit` of the scores reach. It bisects the range of the
// scores, which takes about eight passes for a typical card, and needs no sorted copy.
pub fn lowest_threshold(scores: [i32], limit: Size) -> Int {
  claim scores.count(score => score >= result) <= limit
  claim every threshold: i32 {
    (scores.count(score => score >= threshold) <= limit) == (result <= threshold)
  }

  if scores.size <= limit { return i32.min_value() }

  var too_low = Int(scores.min() else panic("there are scores"))
  var fits = Int(scores.max() else panic("there are scores")) + 1
  while fits - too_low > 1 {
    // The answer is above too_low, and at most fits.
    invariant scores.count(score => score >= too_low) > limit
    invariant scores.count(score => score >= fits) <= limit  // This gives the first claim.
    decreases fits - too_low

    middle = too_low + (fits - too_low) / 2
    if count_from(scores, i32(middle)) <= limit { fits = middle } else { too_low = middle }
  }

  fits
}

simd fn count_from(scores: [i32], threshold: i32) -> Int {
  scores.count(score => score >= threshold)
}

pub fn lowest_from(scores: [i32], floor: Int) -> Int? {
  claim if result is some(lowest) {
    lowest >= floor and any score in scores { score == lowest }
  }

  claim every score in scores {
    if score >= floor { result is some(lowest) and lowest <= score }
  }

  Int(try scores.filter(score => score >= floor).min())
}
