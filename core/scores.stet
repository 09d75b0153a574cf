// Scores a whole batch, and keeps each signup's three biggest contributions.
import parallel
import ./adders { Adder, are_in }
import ./batches { Batch, Chunks }
import ./cards { Card, UnknownFact }
import ./facts { Contribution }
import ./ranking { max_reasons }
import ./kernel { Progress, RankBytes }
import ./packing { chunk_size, lanes, zeros }
import ./reasons { Likely, Reasons }
import ./scorers { Scorer }

pub type Scores {
  // Each signup's score, in the batch's order.
  pub readonly totals: List<i32>,
  source: Reasons,
}

// The three biggest contributions to a signup's score, or all of them if the card has fewer facts.
pub inline fn Scores.reasons(self, at: Int) -> List<Contribution> {
  require 0 <= at < @totals.size

  @source.copied(at, @totals)
}

// Calls `f` with each of those reasons in turn. This is much cheaper, since it copies nothing.
pub inline fn Scores.each_reason<E>(self, at: Int, f: fn(Contribution) fails E) fails E {
  require 0 <= at < @totals.size

  @source.lend_each(at, @totals, f)
}

pub fn score(card: Card, batch: Batch) -> Scores fails UnknownFact {
  scorer = Scorer.new(adders.place(card, batch))
  chunks = Chunks.of(batch)
  (per_job, room) = (batches.chunks_per_job(chunks.count), scorer.room_per_chunk())
  var totals = blank_totals(chunks), ranks = blank_ranks(chunks, scorer)
  parallel.each_index(chunks.count.ceil_div(per_job), job => {
    edit own_totals = totals.chunk_up_to(job, per_job * chunk_size)
    edit own_ranks = ranks.chunk_up_to(job, per_job * room)
    for i in 0..own_totals.size / chunk_size {
      var progress = Progress {}
      scorer.finish(
        chunks.get(job * per_job + i),
        edit progress,
        edit own_totals.chunk(i, chunk_size),
        edit own_ranks.chunk(i, room),
      )
    }
  })

  scores_from(totals, ranks, Likely.nobody(), batch.size, scorer)
}

// Lists of zeros cost nothing until they're written, so the cores share the work of clearing them.
pub fn blank_totals(chunks: Chunks) -> List<i32> { List.filled(chunks.count * chunk_size, 0) }

pub fn blank_ranks(chunks: Chunks, scorer: Scorer) -> List<RankBytes> {
  List.filled(chunks.count * scorer.room_per_chunk(), [[0; lanes]; max_reasons])
}

// Drops the last chunk's spare lanes. This isn't a method, so that the package's users can't call
// it.
pub fn scores_from(
  take totals: List<i32>,
  take ranks: List<RankBytes>,
  take likely: Likely,
  size: Size,
  scorer: Scorer,
) -> Scores {
  totals.truncate(size)
  Scores { totals, source: Reasons.new(scorer.keys.rows, scorer.reason_count, ranks, likely) }
}

// Every signup's score, with no reasons.
pub fn totals_of(adder: Adder, chunks: Chunks) -> List<i32> {
  proved require are_in(adder.facts, chunks.batch.names.size)

  claim result.size == chunks.size
  claim every at in 0..chunks.size { result[at] == adder.score(chunks.batch.given[at]) }

  var totals = blank_totals(chunks)
  per_job = batches.chunks_per_job(chunks.count)
  parallel.each_index(chunks.count.ceil_div(per_job), job => {
    invariant every at in 0..min(job * per_job, chunks.count) * chunk_size {
      totals[at] == adder.score(chunks.signup(at))
    }

    add_up_job(adder, chunks, job * per_job, edit totals.chunk_up_to(job, per_job * chunk_size))
  })

  totals.truncate(chunks.size)
  totals
}

// Fills `totals` with the scores of the chunks that start at `first`.
fn add_up_job(adder: Adder, chunks: Chunks, first: Size, edit totals: [i32]) {
  proved require are_in(adder.facts, chunks.batch.names.size)
  proved require totals.size % chunk_size == 0, first + totals.size / chunk_size <= chunks.count

  claim every at in 0..totals.size {
    totals[at] == adder.score(chunks.signup(first * chunk_size + at))
  }

  var scratch = zeros
  for i in 0..totals.size / chunk_size {
    invariant every at in 0..i * chunk_size {
      totals[at] == adder.score(chunks.signup(first * chunk_size + at))
    }

    adder.add_up(chunks.get(first + i), edit totals.chunk(i, chunk_size), edit scratch)
  }
}
