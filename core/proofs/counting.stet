// Why the counts are those of the signups that were seen.
part of counting

proof fn low_scores_are_skipped(
  by_score: [[Int; 2]],
  floor: Int,
  seen: [Scored],
  signups: [Scored],
  start: Int,
  end: Int,
) {
  require 0 <= start <= end <= signups.size, are_counts(by_score, floor, seen + signups[..start])
  require every at in start..end { signups[at].score < floor }
  decreases end

  claim are_counts(by_score, floor, seen + signups[..end])

  if start < end {
    low_scores_are_skipped(by_score, floor, seen, signups, start, end - 1)
  }
}

proof fn one_more_is_counted(
  before: [[Int; 2]],
  now: [[Int; 2]],
  floor: Int,
  seen: [Scored],
  signups: [Scored],
  at: Int,
) {
  require 0 <= at < signups.size,
    are_counts(before, floor, seen + signups[..at]),
    now.size == before.size
  require every i in 0..now.size {
    every label in 0..2 {
      now[i][label]
        == before[i][label]
          + Int(signups[at].score == floor + i and Int(signups[at].label) == label)
    }
  }

  claim are_counts(now, floor, seen + signups[..at + 1])
}

proof fn reaching_steps_down(seen: [Scored], score: Int) {
  claim every label: Label {
    reaching(seen, score, label) == reaching(seen, score + 1, label) + count_at(seen, score, label)
  }
}
