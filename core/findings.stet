// Counts the old decisions in a comparison, and lists the signups whose decisions differ.
import masks
import cpu/simd512
import ./decisions { Decision, Thresholds }
import ./histories { Label }
import ./packing { chunk_size }
import ./ranking { max_score }

// A signup whose decision changes. `at` is its position in the history.
pub data Change { at: Size, label: Label, before: Decision, after: Decision }

// A count for each label and decision.
pub type DecisionCounts = [[Int; 3]; 2]

// What was found in a run of signups.
pub type Findings {
  // For proofs, each of those signups with both of its decisions, even if they're the same.
  pub readonly seen: ProofOnly<List<Change>> = proof_only([]),
  pub readonly counts_before: DecisionCounts = [[0; 3]; 2],
  pub readonly changes: List<Change> = [],
}
  claim are_old_decisions(@counts_before, @seen)
  claim @changes == changes_in(@seen)

pub spec fn changes_in(seen: [Change]) -> [Change] { seen.filter(it => it.before != it.after) }

pub spec fn count_before(seen: [Change], label: Label, decision: Decision) -> Int {
  claim 0 <= result <= seen.size

  seen.count(it => it.label == label and it.before == decision)
}

spec fn are_old_decisions(counts: DecisionCounts, seen: [Change]) -> Bool {
  every label: Label, decision: Decision {
    counts[Int(label)][Int(decision)] == count_before(seen, label, decision)
  }
}

pub fn Findings.new() -> Findings { Findings {} }

pub fn Findings.into_changes(take self) -> List<Change> { @changes }

pub fn Findings.joined(parts: [Findings]) -> Findings {
  proved require parts.flat_map(found => found.seen).size <= Size.max_items()

  claim result.seen == parts.flat_map(found => found.seen)

  var total: Size = 0
  for _done, found in parts {
    invariant total <= parts[.._done].flat_map(own => own.seen).size

    proof parts_are_no_larger(parts, _done)
    total += found.changes.size
  }

  var all = Findings {}
  all.changes.reserve_exact(total)
  for found in parts { all.extend(found) }
  all
}

proof fn parts_are_no_larger(parts: [Findings], done: Int) {
  require 0 <= done < parts.size

  claim parts[..done].flat_map(found => found.seen).size + parts[done].seen.size
    <= parts.flat_map(found => found.seen).size
}

fn Findings.extend(edit self, later: Findings) {
  proved require @seen.size + later.seen.size <= Size.max_items()

  claim @seen == old @seen + later.seen

  @changes.extend(later.changes)
  for label in Label.all {
    for decision in Decision.all {
      @counts_before[Int(label)][Int(decision)] += later.counts_before[Int(label)][Int(decision)]
    }
  }

  @seen = proof_only(@seen + later.seen)
}

// A chunk's signups, with each one's score under both policies. `start` is the first one's
// position.
pub data Rescored {
  before: Thresholds,
  after: Thresholds,
  old_totals: [i32],
  new_totals: [i32],
  labels: [Label],
  start: Size,
}

pub spec fn Rescored.are(self, signups: [Change]) -> Bool {
  @old_totals.size == chunk_size
    and @new_totals.size == chunk_size
    and signups.size == @labels.size <= chunk_size
    and every at, signup in signups {
      signup.at == @start + at
        and signup.label == @labels[at]
        and signup.before == @before.decide(@old_totals[at])
        and -max_score <= @old_totals[at] <= max_score
        and signup.after == @after.decide(@new_totals[at])
        and -max_score <= @new_totals[at] <= max_score
    }
}

// Counts a chunk's old decisions, and lists its changes.
pub simd fn Findings.add(edit self, chunk: Rescored, signups: ProofOnly<List<Change>>) {
  proved require chunk.are(signups), @seen.size <= Size.max_items()

  claim @seen == old @seen + signups

  simd512.enable()
  var differs = [u8(0); chunk_size]
  sums = decide(chunk, signups, edit differs)
  add_sums(sums, @seen, signups, edit @counts_before)
  list_changes(chunk, signups, differs, edit @changes)
  @seen = proof_only(@seen + signups)
}

// A sum counts customers in its low half, and bots in its high half.
spec fn sum_for(signups: [Change], decision: Decision) -> Int {
  count_before(signups, :customer, decision) + 0x1_0000 * count_before(signups, :bot, decision)
}

spec fn mark_changes(differs: [u8; chunk_size], signups: [Change]) -> Bool {
  every at in 0..chunk_size {
    (differs[at] != 0) == (at < signups.size and signups[at].before != signups[at].after)
  }
}

// Returns a sum for each old decision, and marks the signups whose new one differs.
inline fn decide(
  chunk: Rescored,
  signups: ProofOnly<List<Change>>,
  edit differs: [u8; chunk_size],
) -> [u32; 3] {
  require chunk.old_totals.size == chunk_size,
    chunk.new_totals.size == chunk_size,
    chunk.labels.size <= chunk_size
  proved require chunk.are(signups), mark_changes(differs, [])

  claim mark_changes(differs, signups)
  claim every decision: Decision { result[Int(decision)] == sum_for(signups, decision) }

  (old_limits, new_limits) = (limits_of(chunk.before), limits_of(chunk.after))
  var all: u32 = 0, checked: u32 = 0, reviewed: u32 = 0
  for at, label in chunk.labels {
    invariant reviewed == sum_for(signups[..at], :review)
    invariant checked == reviewed + sum_for(signups[..at], :verify)
    invariant all == checked + sum_for(signups[..at], :accept)

    one: u32 = if label == :bot { 1 << 16 } else { 1 }
    (was, now) = (chunk.old_totals[at], chunk.new_totals[at])
    all += one
    checked += if was > old_limits.accept { one } else { 0 }
    reviewed += if was > old_limits.verify { one } else { 0 }
    differs[at] = u8(
      Int(
        ((was > old_limits.accept) != (now > new_limits.accept))
          | ((was > old_limits.verify) != (now > new_limits.verify))
      )
    )
  }

  [all - checked, checked - reviewed, reviewed]
}

inline fn add_sums(
  sums: [u32; 3],
  seen: ProofOnly<List<Change>>,
  signups: ProofOnly<List<Change>>,
  edit counts: DecisionCounts,
) {
  proved require are_old_decisions(counts, seen),
    seen.size <= Size.max_items(),
    signups.size <= chunk_size
  proved require every decision: Decision { sums[Int(decision)] == sum_for(signups, decision) }

  claim are_old_decisions(counts, seen + signups)

  prove every decision: Decision {
    sums[Int(decision)] & 0xffff == count_before(signups, :customer, decision)
      and sums[Int(decision)] >> 16 == count_before(signups, :bot, decision)
  }

  for decision, sum in sums {
    counts[Int(Label.customer)][decision] += sum & 0xffff
    counts[Int(Label.bot)][decision] += sum >> 16
  }
}

inline fn list_changes(
  chunk: Rescored,
  signups: ProofOnly<List<Change>>,
  differs: [u8; chunk_size],
  edit changes: List<Change>,
) {
  proved require chunk.are(signups), mark_changes(differs, signups)

  claim changes == old changes + changes_in(signups)

  var first: Size = 0
  while first < chunk.labels.size {
    decreases chunk_size - first

    group = differs[first..first + 64]
    var left = masks.bitmask_x64(k => group[k] != 0)
    spec var next: Int = first
    while left != 0 {
      invariant changes == old changes + changes_in(signups[..next])
      invariant every k in 0..64 {
        has_bit(left, k) == (first + k >= next and differs[first + k] != 0)
      }

      at = first + masks.first_set_bit(left)
      proof unmarked_stay_out(differs, signups, next, at)
      left = masks.clear_first_set_bit(left)
      change = Change {
        at: chunk.start + at,
        label: chunk.labels[at],
        before: chunk.before.decide(chunk.old_totals[at]),
        after: chunk.after.decide(chunk.new_totals[at]),
      }

      changes.push(change)
      spec next = at + 1
    }

    proof unmarked_stay_out(differs, signups, next, min(first + 64, signups.size))
    first += 64
  }
}

proof fn unmarked_stay_out(differs: [u8; chunk_size], signups: [Change], start: Int, end: Int) {
  require 0 <= start <= end <= signups.size <= chunk_size, mark_changes(differs, signups)
  require every at in start..end { differs[at] == 0 }

  claim changes_in(signups[..end]) == changes_in(signups[..start])
}

// The highest score that's accepted, and the highest that isn't reviewed.
data Limits { accept: i32, verify: i32 }

spec fn Limits.give(self, score: Int, decision: Decision) -> Bool {
  (score > @accept) == (decision != :accept) and (score > @verify) == (decision == :review)
}

inline fn limits_of(thresholds: Thresholds) -> Limits {
  claim every score in -max_score..=max_score { result.give(score, thresholds.decide(score)) }

  verify = score_below(thresholds.review_from)
  Limits { accept: min(score_below(thresholds.verify_from), verify), verify }
}

// No score can tell a threshold from the nearest that fits a lane.
inline fn score_below(threshold: Int?) -> i32 {
  i32((threshold else Int.max_value()).clamp(-max_score, max_score + 1) - 1)
}
