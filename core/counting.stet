// Counts how many customers and bots have each score, which is all that choosing thresholds needs.
import masks
import parallel
import cpu/simd512
import ./batches { Chunks }
import ./decisions { Thresholds }
import ./histories { Label }
import ./packing { chunk_size, zeros }
import ./adders { Adder }

// `by_score` starts at the score `floor`, and has a count for each label.
pub data Counts { floor: i32, by_score: List<[Int; 2]> }

// Counts the signups that score at least `floor`, in one of every `gap` chunks.
pub fn count_scores(
  adder: Adder,
  chunks: Chunks,
  labels: [Label],
  floor: i32,
  gap: Size,
) -> Counts {
  require gap > 0

  (count, per_job) = (chunks.count.ceil_div(gap), 32)
  parallel.fold(
    count.ceil_div(per_job),
    16,
    Counts { floor, by_score: List.filled(Int(adder.greatest) - floor + 1, [0, 0]) },
    (edit counts, job) => {
      var scratch = zeros, totals = [i32(0); chunk_size]
      for i in job * per_job..min((job + 1) * per_job, count) {
        own_labels = labels[i * gap * chunk_size..].first_items(chunk_size)
        for at in 0..chunk_size by 64 { own_labels.prefetch(at) }
        adder.add_up(chunks.get(i * gap), edit totals, edit scratch)
        count_chunk(totals, own_labels, floor, edit counts.by_score)
      }
    },
    (edit counts, take more) => {
      for i, [customers, bots] in more.by_score {
        counts.by_score[i] = [counts.by_score[i][0] + customers, counts.by_score[i][1] + bots]
      }
    },
  )
}

simd fn count_chunk(
  totals: [i32; chunk_size],
  labels: [Label],
  floor: i32,
  edit by_score: [[Int; 2]],
) {
  simd512.enable()
  for start in 0..chunk_size by 64 {
    var reached = masks.bitmask_x64(k => totals[start + k] >= floor)
    while reached != 0 {
      at = start + masks.first_set_bit(reached)
      reached = masks.clear_first_set_bit(reached)

      // The last chunk's spare lanes have no labels.
      label = labels.get(at) else return
      by_score[Int(totals[at]) - floor][Int(label)] += 1
    }
  }
}

// The highest threshold that more than `limit` of the counted customers reach.
pub fn Counts.too_low_for(self, limit: Int) -> i32? {
  var checked = 0
  for i, counts in reverse @by_score {
    checked += counts[Int(Label.customer)]
    if checked > limit { return i32(@floor + i) }
  }

  none
}

// Lowers each threshold from one bot's score to the next, for as long as it stays within its limit.
pub fn Counts.thresholds(self, reviews: Size, customers_checked: Size) -> Thresholds {
  var verify_from: Int? = none, review_from: Int? = none, checked = 0, reviewed = 0
  for i, [customers, bots] in reverse @by_score {
    checked += customers
    reviewed += customers + bots
    if checked > customers_checked { break }
    if bots == 0 { continue }
    verify_from = @floor + i
    if reviewed <= reviews { review_from = verify_from }
  }

  Thresholds { verify_from, review_from }
}
