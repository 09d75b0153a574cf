// Chooses thresholds by counting how many customers and bots have each score. Most cards have far
// fewer possible scores than a history has signups, and this never lists the signups' scores.
part proofs/counting

import masks
import parallel
import cpu/simd512
import ./adders { Adder, are_in }
import ./batches { Chunks }
import ./capacities { Capacity, Scored, count_at, reaching }
import ./decisions { Thresholds }
import ./histories { Label }
import ./packing { chunk_size, zeros }

// A history, and how to score it.
pub type Labeled {
  pub readonly adder: read Adder,
  pub readonly chunks: read Chunks,
  labels: [Label],
}
  claim @labels.size == @chunks.size and are_in(@adder.facts, @chunks.batch.names.size)

pub fn Labeled.new(adder: Adder, chunks: Chunks, labels: [Label]) -> Labeled {
  proved require labels.size == chunks.size, are_in(adder.facts, chunks.batch.names.size)

  Labeled { adder, chunks, labels }
}

pub spec fn Labeled.everyone(self) -> [Scored] {
  opaque

  claim result.size == @labels.size
  claim every at, signup in result {
    signup.score == @adder.score(@chunks.signup(at)) and signup.label == @labels[at]
  }

  range_list(0, @labels.size)
    .map(at => Scored { score: i32(@adder.score(@chunks.signup(at))), label: @labels[at] })
}

// The signups in the chunks `first..end`.
spec fn Labeled.signups_in(self, first: Int, end: Int) -> [Scored] {
  require 0 <= first <= end

  @everyone()[min(first * chunk_size, @labels.size)..min(end * chunk_size, @labels.size)]
}

// One chunk in this many is scored first, to guess how low the thresholds could be.
const sample_gap = 64

pub fn choose_by_counting(past: Labeled, capacity: Capacity) -> Thresholds {
  claim capacity.leads_to(result, past.everyone())

  (least, chunk_count) = (past.adder.least, past.chunks.count)

  // Only the top few scores matter, and it's much quicker to count just those. The guess has a
  // margin, and is only used if too many customers reach it, so that no threshold can be below it.
  if chunk_count > 1 {
    sample = past.count_scores(least, sample_gap)
    share = capacity.customers_checked / chunk_count * chunk_count.ceil_div(sample_gap)
    guess = sample.too_low_for(share + share / 4 + 16) else least
    top = past.count_scores(guess, 1)
    if guess == least or top.too_low_for(capacity.customers_checked) is not none {
      return top.thresholds(capacity)
    }
  }

  past.count_scores(least, 1).thresholds(capacity)
}

// `by_score` starts at the score `floor`, and has a count for each label.
pub type Counts {
  // For proofs, the signups that were looked at, including any below the floor.
  pub readonly seen: ProofOnly<List<Scored>> = proof_only([]),
  pub readonly floor: i32,
  pub readonly greatest: i32,
  by_score: List<[Int; 2]>,
}
  claim @by_score.size == Int(@greatest) - @floor + 1 and are_counts(@by_score, @floor, @seen)
  claim @seen.size <= most_seen and every signup in @seen { signup.score <= @greatest }

// This is far more than a history can have. It shows that no count overflows.
const most_seen = 1 << 60

spec fn are_counts(by_score: [[Int; 2]], floor: Int, seen: [Scored]) -> Bool {
  every i, counts in by_score {
    counts[0] == count_at(seen, floor + i, :customer)
      and counts[1] == count_at(seen, floor + i, :bot)
  }
}

pub fn Counts.new(floor: i32, greatest: i32) -> Counts {
  require floor <= greatest

  claim result.seen.size == 0 and result.floor == floor and result.greatest == greatest

  Counts { floor, greatest, by_score: List.filled(Int(greatest) - floor + 1, [0, 0]) }
}

// Counts the signups that score at least `floor`, in one of every `gap` chunks.
pub fn Labeled.count_scores(self, floor: i32, gap: Size) -> Counts {
  require gap > 0, floor <= @adder.greatest

  claim result.floor == floor and result.greatest == @adder.greatest
  claim if gap == 1 { result.seen == @everyone() }

  count = @chunks.count.ceil_div(gap)
  per_job = max(count.ceil_div(16), 32)
  parts = parallel.filled_by(count.ceil_div(per_job), job => {
    @count_job(floor, gap, job * per_job, min((job + 1) * per_job, count))
  })

  var counts = Counts.new(floor, @adder.greatest)
  for _job, more in parts {
    spec done = min(_job * per_job, count)

    invariant counts.floor == floor and counts.greatest == @adder.greatest
    invariant counts.seen.size <= done * chunk_size
    invariant if gap == 1 { counts.seen == @signups_in(0, done) }

    counts.extend(more)
  }

  counts
}

fn Labeled.count_job(self, floor: i32, gap: Size, first: Size, end: Size) -> Counts {
  proved require gap > 0, floor <= @adder.greatest, first <= end <= @chunks.count.ceil_div(gap)

  claim result.floor == floor and result.greatest == @adder.greatest
  claim result.seen.size <= (end - first) * chunk_size
  claim if gap == 1 { result.seen == @signups_in(first, end) }

  var counts = Counts.new(floor, @adder.greatest)
  var scratch = zeros, totals = [i32(0); chunk_size]
  for i in first..end {
    invariant counts.seen.size <= (i - first) * chunk_size

    number = i * gap
    labels = @labels[number * chunk_size..].first_items(chunk_size)
    for at in 0..chunk_size by 64 { labels.prefetch(at) }
    @adder.add_up(@chunks.get(number), edit totals, edit scratch)
    counts.add(totals, labels, proof_only(@signups_in(number, number + 1)))
  }

  counts
}

fn Counts.extend(edit self, more: Counts) {
  proved require more.floor == @floor,
    more.greatest == @greatest,
    @seen.size + more.seen.size <= most_seen

  claim @seen == old @seen + more.seen

  for i, [customers, bots] in more.by_score {
    @by_score[i] = [@by_score[i][0] + customers, @by_score[i][1] + bots]
  }

  @seen = proof_only(@seen + more.seen)
}

// Counts a chunk's signups. The last chunk's spare lanes have no labels.
pub simd fn Counts.add(
  edit self,
  totals: [i32; chunk_size],
  labels: [Label],
  signups: ProofOnly<List<Scored>>,
) {
  proved require are_scored(signups, totals, labels, @greatest),
    @seen.size + signups.size <= most_seen

  claim @seen == old @seen + signups

  simd512.enable()
  for group in 0..chunk_size / 64 {
    invariant are_counts(@by_score, @floor, @seen + signups[..min(64 * group, signups.size)])

    count_group(totals, labels, 64 * group, @floor, @seen, signups, edit @by_score)
  }

  @seen = proof_only(@seen + signups)
}

spec fn are_scored(
  signups: [Scored],
  totals: [i32; chunk_size],
  labels: [Label],
  greatest: Int,
) -> Bool {
  signups.size == labels.size <= chunk_size and every at, signup in signups {
    signup.score == totals[at] <= greatest and signup.label == labels[at]
  }
}

// Counts those of 64 signups that reach the floor.
inline fn count_group(
  totals: [i32; chunk_size],
  labels: [Label],
  start: Size,
  floor: i32,
  seen: ProofOnly<List<Scored>>,
  signups: ProofOnly<List<Scored>>,
  edit by_score: [[Int; 2]],
) {
  require start + 64 <= chunk_size
  proved require are_scored(signups, totals, labels, floor + by_score.size - 1),
    seen.size <= most_seen
  proved require are_counts(by_score, floor, seen + signups[..min(start, signups.size)])

  claim are_counts(by_score, floor, seen + signups[..min(start + 64, signups.size)])

  var reached = masks.bitmask_x64(k => totals[start + k] >= floor)
  spec var next: Int = start
  while reached != 0 {
    invariant start <= next <= start + 64
      and are_counts(by_score, floor, seen + signups[..min(next, signups.size)])
    invariant every k in 0..64 {
      has_bit(reached, k) == (start + k >= next and totals[start + k] >= floor)
    }

    at = start + masks.first_set_bit(reached)
    proof low_scores_are_skipped(
      by_score,
      floor,
      seen,
      signups,
      min(next, signups.size),
      min(at, signups.size),
    )
    reached = masks.clear_first_set_bit(reached)
    label = labels.get(at) else return
    spec before = by_score
    by_score[Int(totals[at]) - floor][Int(label)] += 1
    proof one_more_is_counted(before, by_score, floor, seen, signups, at)
    spec next = at + 1
  }

  proof low_scores_are_skipped(
    by_score,
    floor,
    seen,
    signups,
    min(next, signups.size),
    min(start + 64, signups.size),
  )
}

// The highest threshold that more than `limit` of the counted customers reach.
pub fn Counts.too_low_for(self, limit: Int) -> i32? {
  claim if result is some(score) {
    @floor <= score <= @greatest and reaching(@seen, @floor, :customer) > limit
  }

  var checked = 0
  for i, counts in reverse @by_score {
    invariant checked == reaching(@seen, @floor + i, :customer)

    checked += counts[Int(Label.customer)]
    if checked > limit { return i32(@floor + i) }
  }

  none
}

// Lowers each threshold from one bot's score to the next, for as long as it stays within its limit.
pub fn Counts.thresholds(self, capacity: Capacity) -> Thresholds {
  // Either nobody is below the floor, or no threshold there could fit.
  proved require @seen.all(it => it.score >= @floor) or not capacity.can_check_from(@floor, @seen)

  claim capacity.leads_to(result, @seen)

  var verify_from: Int? = none, review_from: Int? = none, checked = 0, reviewed = 0
  for i, [customers, bots] in reverse @by_score {
    invariant checked == reaching(@seen, @floor + i, :customer)
    invariant reviewed == checked + reaching(@seen, @floor + i, :bot)
    invariant capacity.leads_to_from(@floor + i, verify_from, review_from, @seen)
    invariant if review_from is some(review) { verify_from is some(verify) and verify <= review }

    proof reaching_steps_down(@seen, @floor + i)
    checked += customers
    reviewed += customers + bots
    if checked > capacity.customers_checked { break }
    if bots == 0 { continue }
    verify_from = @floor + i
    if reviewed <= capacity.reviews { review_from = verify_from }
  }

  Thresholds { verify_from, review_from }
}
