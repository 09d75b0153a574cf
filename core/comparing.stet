// Scores a history under two policies in one pass, and finds the signups whose decisions differ.
import masks
import parallel
import cpu/simd512
import ./adders
import ./batches { Batch, Chunks }
import ./cards { UnknownFact }
import ./decisions { Decision, Thresholds }
import ./histories { Label }
import ./kernel { Progress }
import ./packing { chunk_size }
import ./pairs { Pair }
import ./policies { Policy }
import ./reasons { Likely }
import ./scores { Scores, blank_ranks, blank_totals, scores_from }

// A signup whose decision changes. `at` is its position in the history.
pub data Change { at: Size, label: Label, before: Decision, after: Decision }

// A count for each label and decision.
pub type Tally = [[Int; 3]; 2]

pub data Comparison { before: Scores, after: Scores, tally_before: Tally, changes: List<Change> }

// What a core found in its run of chunks.
type Findings { tally_before: Tally = [[0; 3]; 2], changes: List<Change> = [] }

pub fn compare(before: Policy, after: Policy, batch: Batch, labels: [Label]) -> Comparison
    fails UnknownFact {
  require labels.size == batch.size

  pair = Pair.new(adders.place(before.card, batch), adders.place(after.card, batch))
  chunks = Chunks.of(batch)
  per_job = batches.chunks_per_job(chunks.count)
  (old_room, new_room) = (pair.before.room_per_chunk(), pair.after.room_per_chunk())
  var old_totals = blank_totals(chunks), old_ranks = blank_ranks(chunks, pair.before)
  var new_totals = blank_totals(chunks), new_ranks = blank_ranks(chunks, pair.after)
  var findings = List.filled(chunks.count.ceil_div(per_job), Findings {})
  parallel.each_index(findings.size, job => {
    edit own_old_totals = old_totals.chunk_up_to(job, per_job * chunk_size)
    edit own_new_totals = new_totals.chunk_up_to(job, per_job * chunk_size)
    edit own_old_ranks = old_ranks.chunk_up_to(job, per_job * old_room)
    edit own_new_ranks = new_ranks.chunk_up_to(job, per_job * new_room)
    var found = Findings {}
    for i in 0..own_old_totals.size / chunk_size {
      chunk = chunks.get(job * per_job + i)
      start = (job * per_job + i) * chunk_size
      own_labels = labels[start..].first_items(chunk_size)
      for at in 0..chunk_size by 64 { own_labels.prefetch(at) }

      var old_progress = Progress {}
      pair.start(chunk, edit old_progress)
      var new_progress = copy old_progress
      edit was = own_old_totals.chunk(i, chunk_size)
      edit now = own_new_totals.chunk(i, chunk_size)
      pair.before.finish(chunk, edit old_progress, edit was, edit own_old_ranks.chunk(i, old_room))
      pair.after.finish(chunk, edit new_progress, edit now, edit own_new_ranks.chunk(i, new_room))
      decide(before.thresholds, after.thresholds, was, now, own_labels, start, edit found)
    }

    findings[job] = found
  })

  Findings { tally_before, changes } = joined(findings)

  // If many signups change, they're close enough together for the processor to load ahead.
  likely = if changes.size <= batch.size / 32 {
    Likely.of(changes.map(change => change.at), chunks.count)
  } else {
    Likely.nobody()
  }

  Comparison {
    before: scores_from(old_totals, old_ranks, likely, chunks, pair.before),
    after: scores_from(new_totals, new_ranks, likely, chunks, pair.after),
    tally_before,
    changes,
  }
}

fn joined(findings: [Findings]) -> Findings {
  var all = Findings {}
  all.changes.reserve_exact(findings.sum(found => found.changes.size))
  for found in findings {
    all.changes.extend(found.changes)
    for label, counts in found.tally_before {
      for decision, count in counts { all.tally_before[label][decision] += count }
    }
  }

  all
}

// Tallies a chunk's old decisions, and lists its changes.
simd fn decide(
  before: Thresholds,
  after: Thresholds,
  old_totals: [i32],
  new_totals: [i32],
  labels: [Label],
  start: Size,
  edit found: Findings,
) {
  require old_totals.size == chunk_size, new_totals.size == chunk_size, labels.size <= chunk_size

  simd512.enable()
  (old_limits, new_limits) = (limits_of(before), limits_of(after))

  // Each sum counts customers in its low half, and bots in its high half.
  var all: u32 = 0, checked: u32 = 0, reviewed: u32 = 0
  var differs = [u8(0); chunk_size]
  for at, label in labels {
    one: u32 = if label == :bot { 1 << 16 } else { 1 }
    (was, now) = (old_totals[at], new_totals[at])
    all += one
    checked += if was > old_limits.accept { one } else { 0 }
    reviewed += if was > old_limits.verify { one } else { 0 }
    differs[at] = u8(
      Int(
        ((was > old_limits.accept) != (now > new_limits.accept))
          | ((was > old_limits.verify) != (now > new_limits.verify))
      )
    )
  }

  for decision, sum in [all - checked, checked - reviewed, reviewed] {
    found.tally_before[Int(Label.customer)][decision] += sum & 0xffff
    found.tally_before[Int(Label.bot)][decision] += sum >> 16
  }

  var first: Size = 0
  while first < labels.size {
    group = differs[first..first + 64]
    var left = masks.bitmask_x64(k => group[k] != 0)
    while left != 0 {
      at = first + masks.first_set_bit(left)
      left = masks.clear_first_set_bit(left)
      found.changes.push(Change {
        at: start + at,
        label: labels[at],
        before: before.decide(old_totals[at]),
        after: after.decide(new_totals[at]),
      })
    }

    first += 64
  }
}

// The highest score that's accepted, and the highest that isn't reviewed.
data Limits { accept: i32, verify: i32 }

inline fn limits_of(thresholds: Thresholds) -> Limits {
  verify = score_below(thresholds.review_from)
  Limits { accept: min(score_below(thresholds.verify_from), verify), verify }
}

// Scores are within 2^30 of zero, so none can tell a threshold from the nearest that fits a lane.
inline fn score_below(threshold: Int?) -> i32 {
  i32((threshold else Int.max_value()).clamp(-(1 << 30), (1 << 30) + 1) - 1)
}
