// Scores a history under two policies in one pass, and finds the signups whose decisions differ.
import arrays
import masks
import parallel
import cpu/simd512
import ./batches { Batch, Chunks }
import ./cards { UnknownFact }
import ./decisions { Decision, Thresholds }
import ./histories { Label }
import ./packing { Cells, chunk_size, lanes, missing_cell, tile_rows }
import ./plans { Adder, Placed, Ranker, Scratch }
import ./policies { Policy }
import ./reasons { Note, Reasons }
import ./scores { Scores, scores_from }
import ./segments { Chunk, Segment }

// A signup whose decision changes. `at` is its position in the history.
pub data Change { at: Size, label: Label, before: Decision, after: Decision }

// A count for each label and decision.
pub type Tally = [[Int; 3]; 2]

pub data Comparison { before: Scores, after: Scores, tally_before: Tally, changes: List<Change> }

// If more than one signup in this many changes, it's cheaper to store everyone's reasons than to
// note theirs.
const noted_share = 16

// What one core found in its run of chunks. The notes are none if it had too many changes.
type Findings { tally_before: Tally, changes: List<Change>, notes: [List<Note>; 2]? }

pub fn compare(before: Policy, after: Policy, batch: Batch, labels: [Label]) -> Comparison
    fails UnknownFact {
  require labels.size == batch.size

  old_facts = plans.place(before.card, batch.names)
  new_facts = plans.place(after.card, batch.names)
  [common, only_old, only_new] = adders_for(old_facts, new_facts)
  rankers = [Ranker.new(old_facts), Ranker.new(new_facts)]
  chunks = Chunks.of(batch)
  per_job = batches.chunks_per_job(chunks.count)

  var old_totals = List.filled(chunks.count * chunk_size, i32(0))
  var new_totals = List.filled(chunks.count * chunk_size, i32(0))
  var findings = List.filled(chunks.count.ceil_div(per_job), Findings {
    tally_before: [[0; 3]; 2],
    changes: [],
    notes: none,
  })

  parallel.each_index(findings.size, job => {
    edit old_part = old_totals.chunk_up_to(job, per_job * chunk_size)
    edit new_part = new_totals.chunk_up_to(job, per_job * chunk_size)
    edit found = findings[job]
    var scratch = Scratch.new(), changed = Picked { fact_count: batch.names.size }
    most_noted = per_job * chunk_size / noted_share
    for i in 0..old_part.size / chunk_size {
      number = job * per_job + i
      start = number * chunk_size
      chunk = chunks.get(number)
      own_labels = labels[start..].first_items(chunk_size)
      for at in 0..chunk_size by 64 { own_labels.prefetch(at) }

      edit was = old_part.chunk(i, chunk_size)
      edit now = new_part.chunk(i, chunk_size)
      common.add_up(chunk, edit was, edit scratch)
      now.copy_from(was)
      only_old.add_to(chunk, edit was, edit scratch)
      only_new.add_to(chunk, edit now, edit scratch)

      earlier = found.changes.size
      decide(before.thresholds, after.thresholds, was, now, own_labels, start, edit found)
      if number < chunks.shared_count() and found.changes.size <= most_noted {
        for change in found.changes[earlier..] { changed.push(chunk, change.at, rankers) }
      }
    }

    if found.changes.size <= most_noted { found.notes = changed.finish(rankers) }
  })

  var tally_before: Tally = [[0; 3]; 2], changes = List<Change>()
  changes.reserve_exact(findings.sum(found => found.changes.size))
  for found in findings {
    changes.extend(found.changes)
    for label in 0..2 {
      for decision in 0..3 {
        tally_before[label][decision] += found.tally_before[label][decision]
      }
    }
  }

  old_totals.truncate(batch.size)
  new_totals.truncate(batch.size)
  Comparison {
    before: scores_from(old_totals, reasons_for(rankers[0], chunks, findings, 0)),
    after: scores_from(new_totals, reasons_for(rankers[1], chunks, findings, 1)),
    tally_before,
    changes,
  }
}

// An edit leaves most facts as they were, so those are only scored once. Returns adders for them,
// for the rest of the old facts, and for the rest of the new ones.
fn adders_for(old_facts: [Placed], new_facts: [Placed]) -> [Adder; 3] {
  var unmatched = Map<Size, Size>()
  for i, placed in new_facts { unmatched[placed.column] = i }

  var common = List<Placed>(), only_old = List<Placed>()
  var is_common = List.filled(new_facts.size, false)
  for placed in old_facts {
    if unmatched.swap_remove(placed.column) is some(i) and new_facts[i].fact == placed.fact {
      common.push(placed)
      is_common[i] = true
    } else {
      only_old.push(placed)
    }
  }

  var only_new = List<Placed>()
  for i, placed in new_facts {
    if not is_common[i] { only_new.push(placed) }
  }

  [Adder.new(common), Adder.new(only_old), Adder.new(only_new)]
}

fn reasons_for(take ranker: Ranker, chunks: Chunks, findings: [Findings], side: Size) -> Reasons {
  var notes = List<Note>()
  for found in findings {
    both = found.notes else return Reasons.stored(ranker, chunks)
    notes.extend(both[side])
  }

  Reasons.deferred(ranker, chunks, notes)
}

// Tallies a chunk's old decisions, and lists its changes.
simd fn decide(
  before: Thresholds,
  after: Thresholds,
  old_totals: [i32],
  new_totals: [i32],
  labels: [Label],
  start: Size,
  edit found: Findings,
) {
  require old_totals.size == chunk_size, new_totals.size == chunk_size, labels.size <= chunk_size

  simd512.enable()
  (old_limits, new_limits) = (limits_of(before), limits_of(after))

  // Each sum counts customers in its low half, and bots in its high half.
  var all: u32 = 0, checked: u32 = 0, reviewed: u32 = 0
  var differs = [u8(0); chunk_size]
  for at, label in labels {
    one: u32 = if label == :bot { 1 << 16 } else { 1 }
    (was, now) = (old_totals[at], new_totals[at])
    all += one
    checked += if was > old_limits.accept { one } else { 0 }
    reviewed += if was > old_limits.verify { one } else { 0 }
    differs[at] = u8(
      Int(
        ((was > old_limits.accept) != (now > new_limits.accept))
          | ((was > old_limits.verify) != (now > new_limits.verify))
      )
    )
  }

  for decision, sum in [all - checked, checked - reviewed, reviewed] {
    found.tally_before[Int(Label.customer)][decision] += sum & 0xffff
    found.tally_before[Int(Label.bot)][decision] += sum >> 16
  }

  var first: Size = 0
  while first < labels.size {
    group = differs[first..first + 64]
    var left = masks.bitmask_x64(k => group[k] != 0)
    while left != 0 {
      at = first + masks.first_set_bit(left)
      left = masks.clear_first_set_bit(left)
      found.changes.push(Change {
        at: start + at,
        label: labels[at],
        before: before.decide(old_totals[at]),
        after: after.decide(new_totals[at]),
      })
    }

    first += 64
  }
}

// The highest score that's accepted, and the highest that isn't reviewed.
data Limits { accept: i32, verify: i32 }

inline fn limits_of(thresholds: Thresholds) -> Limits {
  verify = score_below(thresholds.review_from)
  Limits { accept: min(score_below(thresholds.verify_from), verify), verify }
}

// Scores are within 2^30 of zero, so none can tell a threshold from the nearest that fits a lane.
inline fn score_below(threshold: Int?) -> i32 {
  i32((threshold else Int.max_value()).clamp(-(1 << 30), (1 << 30) + 1) - 1)
}

// Signups that are picked out of their chunks to make new ones, so that they can be ranked with
// SIMD.
type Picked {
  fact_count: Size,
  positions: List<Size> = [],
  waiting: List<Cells> = [],
  notes: [List<Note>; 2] = [[], []],
}

fn Picked.push(edit self, chunk: Chunk, at: Size, rankers: [Ranker; 2]) {
  lane = @positions.size % lanes
  if lane == 0 { @waiting.grow_by(@fact_count, [missing_cell; lanes]) }
  edit block = @waiting[@waiting.size - @fact_count..]
  for column, edit cells in block { cells[lane] = chunk.cell(column, at % chunk_size) }
  @positions.push(at)
  if @positions.size == chunk_size { @rank(rankers) }
}

fn Picked.rank(edit self, rankers: [Ranker; 2]) {
  var segment = Segment.starting_at(0), scratch = Scratch.new()
  segment.push(@waiting, @fact_count)
  for side, ranker in rankers {
    keys = ranker.rank(segment.chunk(0, @fact_count), edit scratch)
    for i, at in @positions {
      (row, lane) = (i / lanes, i % lanes)
      @notes[side].push(Note { at, keys: arrays.filled_by(rank => keys[rank][row][lane]) })
    }
  }

  @positions.clear()
  @waiting.clear()
}

fn Picked.finish(take self, rankers: [Ranker; 2]) -> [List<Note>; 2] {
  if not @positions.is_empty() { @rank(rankers) }
  @notes
}
