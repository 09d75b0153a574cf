// Scores a whole batch, and keeps each signup's three biggest contributions.
import ./batches { Batch, Chunks }
import ./cards { Card, UnknownFact }
import ./facts { Contribution }
import ./packing { chunk_size }
import ./plans { Adder, Ranker, Scratch }
import ./reasons { Reasons }

pub type Scores {
  // Each signup's score, in the batch's order.
  pub readonly totals: List<i32>,
  source: Reasons,
}

// The three biggest contributions to a signup's score, or all of them if the card has fewer facts.
pub inline fn Scores.reasons(self, at: Int) -> List<Contribution> {
  require 0 <= at < @totals.size

  @source.ranker.contributions(@source.keys_at(at, @totals))
}

// Calls `f` with each of those reasons in turn. This is much cheaper, since it copies nothing.
pub inline fn Scores.each_reason<E>(self, at: Int, f: fn(Contribution) fails E) fails E {
  require 0 <= at < @totals.size

  @source.ranker.lend_each(@source.keys_at(at, @totals), f)
}

pub fn score(card: Card, batch: Batch) -> Scores fails UnknownFact {
  (facts, chunks) = (plans.place(card, batch.names), Chunks.of(batch))
  scores_from(totals_of(Adder.new(facts), chunks), Reasons.stored(Ranker.new(facts), chunks))
}

// This isn't a method, so that the package's users can't call it.
pub fn scores_from(take totals: List<i32>, take source: Reasons) -> Scores {
  Scores { totals, source }
}

// Every signup's score, with no reasons.
pub fn totals_of(adder: Adder, chunks: Chunks) -> List<i32> {
  var totals = List.filled(chunks.count * chunk_size, i32(0))
  per_job = batches.chunks_per_job(chunks.count)
  totals.parallel_chunks(per_job * chunk_size, (start, edit job_totals) => {
    var scratch = Scratch.new()
    for i in 0..job_totals.size / chunk_size {
      chunk = chunks.get(start / chunk_size + i)
      adder.add_up(chunk, edit job_totals.chunk(i, chunk_size), edit scratch)
    }
  })

  totals.truncate(chunks.size)
  totals
}
