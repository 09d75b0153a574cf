// Scores a whole batch, and keeps each signup's three biggest contributions.
import parallel
import ./adders { Adder, are_in, rows_of }
import ./batches { Batch, Chunks }
import ./cards { Card, UnknownFact }
import ./facts { Contribution }
import ./greatest_keys { Progress }
import ./packing { chunk_size, lanes, zeros }
import ./ranking { max_reasons, reasons_of, score_of }
import ./reasons { Likely, Reasons, bytes_per_rank }
import ./saved_ranks { RankBytes, saved_rank }
import ./scorers { Scorer }

pub type Scores {
  // Each signup's score, in the batch's order.
  pub readonly totals: List<i32>,
  source: Reasons,
}
  claim @source.size == @totals.size

// What `reasons(at)` returns.
pub spec fn Scores.reasons_at(self, at: Int) -> [Contribution] {
  require 0 <= at < @totals.size

  @source.of(at)
}

// Whether each of the batch's signups has the score and the reasons of the card's rows that it
// matches.
pub spec fn Scores.are_for(self, card: Card, batch: Batch) -> Bool {
  @totals.size == batch.size and every at in 0..batch.size {
    @totals[at] == score_of(batch.rows_for(card, at))
      and @reasons_at(at) == reasons_of(batch.rows_for(card, at))
  }
}

// The three facts that added the most points to a signup's score, or as many as added any.
pub inline fn Scores.reasons(self, at: Int) -> List<Contribution> {
  require 0 <= at < @totals.size

  claim result == @reasons_at(at)

  @source.copied(at, @totals)
}

// Calls `f` with each of those reasons in turn. This is much cheaper, since it copies nothing.
pub inline fn Scores.each_reason<E>(self, at: Int, f: fn(Contribution) fails E) fails E {
  require 0 <= at < @totals.size

  @source.lend_each(at, @totals, f)
}

pub fn score(card: Card, batch: Batch) -> Scores fails UnknownFact {
  claim fails == not batch.names_all_of(card)
  claim if succeeds { result.are_for(card, batch) }

  scorer = Scorer.new(adders.place(card, batch))
  chunks = Chunks.of(batch)
  (per_job, room) = (batches.chunks_per_job(chunks.count), scorer.room_per_chunk())
  var totals = blank_totals(chunks), ranks = blank_ranks(chunks, scorer)
  parallel.each_index(chunks.count.ceil_div(per_job), job => {
    invariant start_with_answers(totals, ranks, scorer, chunks, 0, min(job * per_job, chunks.count))

    spec (totals_before, ranks_before) = (totals, ranks)
    spec (done, end) = (job * per_job, min((job + 1) * per_job, chunks.count))
    edit own_totals = totals.chunk_up_to(job, per_job * chunk_size)
    edit own_ranks = ranks.chunk_up_to(job, per_job * room)
    score_job(scorer, chunks, job * per_job, edit own_totals, edit own_ranks)
    proof answers_join(totals_before, ranks_before, totals, ranks, scorer, chunks, 0, done, end)
  })

  scores_from(totals, ranks, Likely.nobody(), chunks, scorer)
}

// Fills `totals` and `ranks` from the chunks that start at `first`.
fn score_job(
  scorer: Scorer,
  chunks: Chunks,
  first: Size,
  edit totals: [i32],
  edit ranks: [RankBytes],
) {
  spec count = (old totals).size / chunk_size

  proved require are_in(scorer.facts, chunks.batch.names.size), scorer.common.size == 0
  proved require have_room(totals, ranks, scorer, count), first + count <= chunks.count

  claim start_with_answers(totals, ranks, scorer, chunks, first, count)

  room = scorer.room_per_chunk()
  for i in 0..totals.size / chunk_size {
    invariant start_with_answers(totals, ranks, scorer, chunks, first, i)

    spec (totals_before, ranks_before) = (totals, ranks)
    var progress = Progress {}
    scorer.finish(
      chunks.get(first + i),
      edit progress,
      edit totals.chunk(i, chunk_size),
      edit ranks.chunk(i, room),
    )
    proof answers_join(totals_before, ranks_before, totals, ranks, scorer, chunks, first, i, i + 1)
  }
}

// Whether these have the right sizes for `count` chunks.
pub spec fn have_room(totals: [i32], ranks: [RankBytes], scorer: Scorer, count: Int) -> Bool {
  totals.size == count * chunk_size and ranks.size == count * scorer.room_per_chunk()
}

// Whether these start with the scorer's answers for `count` chunks, from `first` on.
pub spec fn start_with_answers(
  totals: [i32],
  ranks: [RankBytes],
  scorer: Scorer,
  chunks: Chunks,
  first: Int,
  count: Int,
) -> Bool {
  opaque

  claim if count == 0 { result }

  count * chunk_size <= totals.size and every at in 0..count * chunk_size {
    signup = chunks.signup(first * chunk_size + at)
    totals[at] == scorer.score(signup) and every i in 0..max_reasons {
      saved_rank(ranks, bytes_per_rank(scorer.keys.rows), at, i) == scorer.rank(signup, i)
    }
  }
}

// A job's part of a list, which has `room` items for each chunk, starts and ends between chunks.
pub proof fn job_has_whole_chunks(job: Int, per_job: Int, count: Int, room: Int) {
  require per_job > 0, room > 0, count >= 0, 0 <= job < count.ceil_div(per_job)

  (start, end) = (job * (per_job * room), min((job + 1) * per_job, count) * room)

  claim job <= job * per_job < count and job <= start <= end <= count * room
  claim min(start + per_job * room, count * room) == end
}

// Writing the chunks `done..end` leaves the earlier ones' answers alone.
pub proof fn answers_join(
  totals_before: [i32],
  ranks_before: [RankBytes],
  totals: [i32],
  ranks: [RankBytes],
  scorer: Scorer,
  chunks: Chunks,
  first: Int,
  done: Int,
  end: Int,
) {
  (room, bytes) = (scorer.room_per_chunk(), bytes_per_rank(scorer.keys.rows))

  require 0 <= done <= end, end * chunk_size <= totals.size, end * room <= ranks.size
  require start_with_answers(totals_before, ranks_before, scorer, chunks, first, done)
  require totals[..done * chunk_size].is_prefix_of(totals_before),
    ranks[..done * room].is_prefix_of(ranks_before)
  require start_with_answers(
    totals[done * chunk_size..end * chunk_size],
    ranks[done * room..end * room],
    scorer,
    chunks,
    first + done,
    end - done,
  )

  claim start_with_answers(totals, ranks, scorer, chunks, first, end)

  prove every at in 0..end * chunk_size {
    totals[at] == scorer.score(chunks.signup(first * chunk_size + at))
  }

  prove every at in 0..end * chunk_size {
    every i in 0..max_reasons {
      saved_rank(ranks, bytes, at, i) == scorer.rank(chunks.signup(first * chunk_size + at), i)
    }
  } by {
    if at < done * chunk_size {
      prove saved_rank(ranks, bytes, at, i) == saved_rank(ranks_before, bytes, at, i) by {
        cases bytes == 1
      }
    } else {
      prove saved_rank(ranks, bytes, at, i)
          == saved_rank(ranks[done * room..end * room], bytes, at - done * chunk_size, i) by {
        cases bytes == 1
      }
    }
  }
}

// Lists of zeros cost nothing until they're written, so the cores share the work of clearing them.
pub fn blank_totals(chunks: Chunks) -> List<i32> { List.filled(chunks.count * chunk_size, 0) }

pub fn blank_ranks(chunks: Chunks, scorer: Scorer) -> List<RankBytes> {
  List.filled(chunks.count * scorer.room_per_chunk(), [[0; lanes]; max_reasons])
}

// Drops the last chunk's spare lanes. This isn't a method, so that the package's users can't call
// it.
pub fn scores_from(
  take totals: List<i32>,
  take ranks: List<RankBytes>,
  take likely: Likely,
  chunks: Chunks,
  scorer: Scorer,
) -> Scores {
  proved require have_room(totals, ranks, scorer, chunks.count), likely.covers(chunks.size)
  proved require start_with_answers(totals, ranks, scorer, chunks, 0, chunks.count)

  claim result.totals.size == chunks.size
  claim every at in 0..chunks.size {
    rows = rows_of(scorer.facts, chunks.batch.given[at])
    result.totals[at] == score_of(rows) and result.reasons_at(at) == reasons_of(rows)
  }

  prove every at in 0..chunks.size {
    rows = rows_of(scorer.facts, chunks.batch.given[at])
    reasons_of(rows) == ranking.while_adding(ranking.biggest_of(rows))
  } by {
    ranking.reasons_come_first(rows_of(scorer.facts, chunks.batch.given[at]))
  }

  totals.truncate(chunks.size)
  source =
    Reasons.new(proof_only(chunks.size), scorer.keys.rows, scorer.biggest_count, ranks, likely)
  Scores { totals, source }
}

// For each signup, the sum of the card's rows that it matches.
pub spec fn sums_for(card: Card, batch: Batch) -> [i32] {
  opaque

  claim result.size == batch.size
  claim every at, sum in result { sum == score_of(batch.rows_for(card, at)) } by {
    cards.facts_are_few(card.facts)
    ranking.score_is_bounded(batch.rows_for(card, at))
  }

  range_list(0, batch.size).map(at => i32.wrap(score_of(batch.rows_for(card, at))))
}

// Every signup's score, with no reasons.
pub fn totals_for(card: Card, batch: Batch) -> List<i32> fails UnknownFact {
  claim fails == not batch.names_all_of(card)
  claim if succeeds { result == sums_for(card, batch) }

  totals_of(Adder.new(adders.place(card, batch)), Chunks.of(batch))
}

pub fn totals_of(adder: Adder, chunks: Chunks) -> List<i32> {
  proved require are_in(adder.facts, chunks.batch.names.size)

  claim result.size == chunks.size
  claim every at in 0..chunks.size { result[at] == adder.score(chunks.batch.given[at]) }

  var totals = blank_totals(chunks)
  per_job = batches.chunks_per_job(chunks.count)
  parallel.each_index(chunks.count.ceil_div(per_job), job => {
    invariant every at in 0..min(job * per_job, chunks.count) * chunk_size {
      totals[at] == adder.score(chunks.signup(at))
    }

    add_up_job(adder, chunks, job * per_job, edit totals.chunk_up_to(job, per_job * chunk_size))
  })

  totals.truncate(chunks.size)
  totals
}

// Fills `totals` with the scores of the chunks that start at `first`.
fn add_up_job(adder: Adder, chunks: Chunks, first: Size, edit totals: [i32]) {
  proved require are_in(adder.facts, chunks.batch.names.size)
  proved require totals.size % chunk_size == 0, first + totals.size / chunk_size <= chunks.count

  claim every at in 0..totals.size {
    totals[at] == adder.score(chunks.signup(first * chunk_size + at))
  }

  var scratch = zeros
  for i in 0..totals.size / chunk_size {
    adder.add_up(chunks.get(first + i), edit totals.chunk(i, chunk_size), edit scratch)
  }
}
