// Scores a history under two policies in one pass, and finds the signups whose decisions differ.
import parallel
import ./adders { are_in }
import ./batches { Batch, Chunks }
import ./cards { UnknownFact }
import ./decisions { Thresholds }
import ./findings { Change, Findings, Rescored }
import ./greatest_keys { Progress }
import ./histories { Label }
import ./packing { chunk_size }
import ./pairs { Pair }
import ./policies { Assessments, Policy, assessments_from }
import ./reasons { Likely }
import ./saved_ranks { RankBytes }
import ./scores {
  answers_join, blank_ranks, blank_totals, have_room, scores_from, start_with_answers,
}

pub data Comparison { before: Assessments, after: Assessments, found: Findings }

// Whether these are all of the signups, in order, each with its label and both of its decisions.
pub spec fn are_everyone(
  seen: [Change],
  labels: [Label],
  before: Assessments,
  after: Assessments,
) -> Bool {
  seen.size == labels.size
    and before.scores.totals.size == labels.size
    and after.scores.totals.size == labels.size
    and every at, signup in seen {
      signup.at == at
        and signup.label == labels[at]
        and signup.before == before.decision(at)
        and signup.after == after.decision(at)
    }
}

// What every core reads.
type Trial {
  pair: read Pair,
  before: Thresholds,
  after: Thresholds,
  chunks: read Chunks,
  labels: [Label],
}
  claim @labels.size == @chunks.size
  claim are_in(@pair.before.facts, @chunks.batch.names.size)
    and are_in(@pair.after.facts, @chunks.batch.names.size)

spec fn Trial.everyone(self) -> [Change] {
  opaque

  claim result.size == @labels.size
  claim every at in 0..result.size { result[at] == @outcome(at) }

  range_list(0, @labels.size).map(at => @outcome(at))
}

spec fn Trial.outcome(self, at: Int) -> Change {
  require 0 <= at < @labels.size

  Change {
    at,
    label: @labels[at],
    before: @before.decide(@pair.before.score(@chunks.signup(at))),
    after: @after.decide(@pair.after.score(@chunks.signup(at))),
  }
}

// The signups in the chunks `first..end`.
spec fn Trial.signups_in(self, first: Int, end: Int) -> [Change] {
  require 0 <= first <= end

  @everyone()[min(first * chunk_size, @labels.size)..min(end * chunk_size, @labels.size)]
}

pub fn compare(before: Policy, after: Policy, batch: Batch, labels: [Label]) -> Comparison
    fails UnknownFact {
  require labels.size == batch.size

  claim fails == not (batch.names_all_of(before.card) and batch.names_all_of(after.card))
  claim if succeeds {
    result.before.are_for(before, batch) and result.after.are_for(after, batch)
  }

  claim if succeeds {
    are_everyone(result.found.seen, labels, result.before, result.after)
  }

  pair = Pair.new(adders.place(before.card, batch), adders.place(after.card, batch))
  chunks = Chunks.of(batch)
  trial = Trial { pair, before: before.thresholds, after: after.thresholds, chunks, labels }
  var old_totals = blank_totals(chunks), old_ranks = blank_ranks(chunks, pair.before)
  var new_totals = blank_totals(chunks), new_ranks = blank_ranks(chunks, pair.after)
  found = trial.run(edit old_totals, edit old_ranks, edit new_totals, edit new_ranks)

  // If many signups change, they're close enough together for the processor to load ahead.
  likely = if found.changes.size <= batch.size / 32 {
    Likely.of(found.changes.map(change => change.at), chunks.count)
  } else {
    Likely.nobody()
  }

  was = scores_from(old_totals, old_ranks, likely, chunks, pair.before)
  now = scores_from(new_totals, new_ranks, likely, chunks, pair.after)
  Comparison {
    before: assessments_from(was, before.thresholds),
    after: assessments_from(now, after.thresholds),
    found,
  }
}

fn Trial.run(
  self,
  edit old_totals: [i32],
  edit old_ranks: [RankBytes],
  edit new_totals: [i32],
  edit new_ranks: [RankBytes],
) -> Findings {
  proved require have_room(old_totals, old_ranks, @pair.before, @chunks.count)
  proved require have_room(new_totals, new_ranks, @pair.after, @chunks.count)

  claim start_with_answers(old_totals, old_ranks, @pair.before, @chunks, 0, @chunks.count)
  claim start_with_answers(new_totals, new_ranks, @pair.after, @chunks, 0, @chunks.count)
  claim result.seen == @everyone()

  per_job = batches.chunks_per_job(@chunks.count)
  (old_room, new_room) = (@pair.before.room_per_chunk(), @pair.after.room_per_chunk())
  var parts = List.filled(@chunks.count.ceil_div(per_job), Findings.new())
  parallel.each_index(parts.size, job => {
    spec done = min(job * per_job, @chunks.count)

    // The earlier jobs' signups have both of their answers, and have each been seen once.
    invariant start_with_answers(old_totals, old_ranks, @pair.before, @chunks, 0, done)
    invariant start_with_answers(new_totals, new_ranks, @pair.after, @chunks, 0, done)
    invariant parts[..job].flat_map(found => found.seen) == @signups_in(0, done)

    spec (end, was, now) =
      (min((job + 1) * per_job, @chunks.count), (old_totals, old_ranks), (new_totals, new_ranks))
    proof {
      scores.job_has_whole_chunks(job, per_job, @chunks.count, chunk_size)
      scores.job_has_whole_chunks(job, per_job, @chunks.count, old_room)
      scores.job_has_whole_chunks(job, per_job, @chunks.count, new_room)
    }

    parts[job] = @run_job(
      job * per_job,
      edit old_totals.chunk_up_to(job, per_job * chunk_size),
      edit old_ranks.chunk_up_to(job, per_job * old_room),
      edit new_totals.chunk_up_to(job, per_job * chunk_size),
      edit new_ranks.chunk_up_to(job, per_job * new_room),
    )
    prove parts[job].seen == @signups_in(done, end)
    proof answers_join(was.0, was.1, old_totals, old_ranks, @pair.before, @chunks, 0, done, end)
    proof answers_join(now.0, now.1, new_totals, new_ranks, @pair.after, @chunks, 0, done, end)
  })

  Findings.joined(parts)
}

// Fills both policies' totals and ranks from the chunks that start at `first`.
fn Trial.run_job(
  self,
  first: Size,
  edit old_totals: [i32],
  edit old_ranks: [RankBytes],
  edit new_totals: [i32],
  edit new_ranks: [RankBytes],
) -> Findings {
  spec count = (old old_totals).size / chunk_size

  proved require first + count <= @chunks.count
  proved require have_room(old_totals, old_ranks, @pair.before, count)
  proved require have_room(new_totals, new_ranks, @pair.after, count)

  claim start_with_answers(old_totals, old_ranks, @pair.before, @chunks, first, count)
  claim start_with_answers(new_totals, new_ranks, @pair.after, @chunks, first, count)
  claim result.seen == @signups_in(first, first + count)

  (old_room, new_room) = (@pair.before.room_per_chunk(), @pair.after.room_per_chunk())
  var found = Findings.new()
  for i in 0..old_totals.size / chunk_size {
    // The same holds of the job's earlier chunks.
    invariant start_with_answers(old_totals, old_ranks, @pair.before, @chunks, first, i)
    invariant start_with_answers(new_totals, new_ranks, @pair.after, @chunks, first, i)
    invariant found.seen == @signups_in(first, first + i)

    spec (was, now) = ((old_totals, old_ranks), (new_totals, new_ranks))
    @run_chunk(
      first + i,
      edit old_totals.chunk(i, chunk_size),
      edit old_ranks.chunk(i, old_room),
      edit new_totals.chunk(i, chunk_size),
      edit new_ranks.chunk(i, new_room),
      edit found,
    )
    proof answers_join(was.0, was.1, old_totals, old_ranks, @pair.before, @chunks, first, i, i + 1)
    proof answers_join(now.0, now.1, new_totals, new_ranks, @pair.after, @chunks, first, i, i + 1)
  }

  found
}

inline fn Trial.run_chunk(
  self,
  number: Size,
  edit old_totals: [i32],
  edit old_ranks: [RankBytes],
  edit new_totals: [i32],
  edit new_ranks: [RankBytes],
  edit found: Findings,
) {
  proved require number < @chunks.count, found.seen.size <= @labels.size
  proved require have_room(old_totals, old_ranks, @pair.before, 1)
  proved require have_room(new_totals, new_ranks, @pair.after, 1)

  claim start_with_answers(old_totals, old_ranks, @pair.before, @chunks, number, 1)
  claim start_with_answers(new_totals, new_ranks, @pair.after, @chunks, number, 1)
  claim found.seen == old found.seen + @signups_in(number, number + 1)

  chunk = @chunks.get(number)
  start = number * chunk_size
  labels = @labels[start..].first_items(chunk_size)
  for at in 0..chunk_size by 64 { labels.prefetch(at) }

  var old_progress = Progress {}
  @pair.start(chunk, edit old_progress)
  var new_progress = copy old_progress
  @pair.before.finish(chunk, edit old_progress, edit old_totals, edit old_ranks)
  @pair.after.finish(chunk, edit new_progress, edit new_totals, edit new_ranks)
  rescored = Rescored { before: @before, after: @after, old_totals, new_totals, labels, start }
  found.add(rescored, proof_only(@signups_in(number, number + 1)))
}
