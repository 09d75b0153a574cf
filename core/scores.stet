// Scores a whole batch, and keeps each signup's three biggest contributions.
import parallel
import ./adders { Adder }
import ./batches { Batch, Chunks }
import ./cards { Card, UnknownFact }
import ./facts { Contribution }
import ./ranking { max_reasons }
import ./kernel { Progress, RankBytes }
import ./packing { chunk_size, lanes, zeros }
import ./reasons { Likely, Reasons }
import ./scorers { Scorer }

pub type Scores {
  // Each signup's score, in the batch's order.
  pub readonly totals: List<i32>,
  source: Reasons,
}

// The three biggest contributions to a signup's score, or all of them if the card has fewer facts.
pub inline fn Scores.reasons(self, at: Int) -> List<Contribution> {
  require 0 <= at < @totals.size

  @source.copied(at, @totals)
}

// Calls `f` with each of those reasons in turn. This is much cheaper, since it copies nothing.
pub inline fn Scores.each_reason<E>(self, at: Int, f: fn(Contribution) fails E) fails E {
  require 0 <= at < @totals.size

  @source.lend_each(at, @totals, f)
}

pub fn score(card: Card, batch: Batch) -> Scores fails UnknownFact {
  scorer = Scorer.new(adders.place(card, batch.names))
  chunks = Chunks.of(batch)
  (per_job, room) = (batches.chunks_per_job(chunks.count), scorer.room_per_chunk())
  var totals = blank_totals(chunks), ranks = blank_ranks(chunks, scorer)
  parallel.each_index(chunks.count.ceil_div(per_job), job => {
    edit own_totals = totals.chunk_up_to(job, per_job * chunk_size)
    edit own_ranks = ranks.chunk_up_to(job, per_job * room)
    for i in 0..own_totals.size / chunk_size {
      var progress = Progress {}
      scorer.finish(
        chunks.get(job * per_job + i),
        edit progress,
        edit own_totals.chunk(i, chunk_size),
        edit own_ranks.chunk(i, room),
      )
    }
  })

  scores_from(totals, batch.size, scorer.into_reasons(ranks, Likely.nobody()))
}

// Lists of zeros cost nothing until they're written, so the cores share the work of clearing them.
pub fn blank_totals(chunks: Chunks) -> List<i32> { List.filled(chunks.count * chunk_size, 0) }

pub fn blank_ranks(chunks: Chunks, scorer: Scorer) -> List<RankBytes> {
  List.filled(chunks.count * scorer.room_per_chunk(), [[0; lanes]; max_reasons])
}

// Drops the last chunk's spare lanes. This isn't a method, so that the package's users can't call
// it.
pub fn scores_from(take totals: List<i32>, size: Size, take source: Reasons) -> Scores {
  totals.truncate(size)
  Scores { totals, source }
}

// Every signup's score, with no reasons.
pub fn totals_of(adder: Adder, chunks: Chunks) -> List<i32> {
  var totals = blank_totals(chunks)
  per_job = batches.chunks_per_job(chunks.count)
  totals.parallel_chunks(per_job * chunk_size, (start, edit job_totals) => {
    var scratch = zeros
    for i in 0..job_totals.size / chunk_size {
      chunk = chunks.get(start / chunk_size + i)
      adder.add_up(chunk, edit job_totals.chunk(i, chunk_size), edit scratch)
    }
  })

  totals.truncate(chunks.size)
  totals
}
