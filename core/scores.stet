// Scores a whole batch, and keeps each signup's three biggest contributions.
import parallel
import ./batches { Batch, Chunks }
import ./cards { Card, UnknownFact, max_reasons }
import ./facts { Contribution }
import ./kernel { KeyBytes }
import ./packing { chunk_size, lanes, tile_rows }
import ./plans { Adder, Ranker, Scratch }

pub type Scores {
  // Each signup's score, in the batch's order.
  pub readonly totals: List<i32>,
  ranker: Ranker,
  // The keys of each block's reasons, in as many bytes as the ranker's keys need.
  key_bytes: List<KeyBytes>,
}

// The three biggest contributions to a signup's score, or all of them if the card has fewer facts.
pub fn Scores.reasons(self, at: Int) -> List<Contribution> {
  require 0 <= at < @totals.size

  (bytes, lane) = (@key_bytes.chunk(at / lanes, @ranker.key_size()), at % lanes)
  List.filled_by(@ranker.reason_count(), rank => {
    high = if bytes.size == 1 { 0 } else { Int(bytes[1][rank][lane]) }
    @ranker.rows[high * 256 + bytes[0][rank][lane]]
  })
}

pub fn score(card: Card, batch: Batch) -> Scores fails UnknownFact {
  facts = plans.place(card, batch.names)
  (adder, ranker, chunks) = (Adder.new(facts), Ranker.new(facts), Chunks.of(batch))
  (per_job, bytes_per_chunk) = (chunks.per_job(), tile_rows * ranker.key_size())
  var totals = List.filled(chunks.count * chunk_size, i32(0))
  var key_bytes = List.filled(chunks.count * bytes_per_chunk, [[u8(0); lanes]; max_reasons])
  parallel.each_index(chunks.count.ceil_div(per_job), job => {
    edit job_totals = totals.chunk_up_to(job, per_job * chunk_size)
    edit job_bytes = key_bytes.chunk_up_to(job, per_job * bytes_per_chunk)
    var scratch = Scratch.new()
    for i in 0..job_totals.size / chunk_size {
      chunk = chunks.get(job * per_job + i)
      adder.add_up(chunk, edit job_totals.chunk(i, chunk_size), edit scratch)
      kernel.save_keys(ranker.rank(chunk, edit scratch), edit job_bytes.chunk(i, bytes_per_chunk))
    }
  })

  totals.truncate(batch.size)
  Scores { totals, ranker, key_bytes }
}

// Every signup's score, with no reasons.
pub fn totals_of(adder: Adder, chunks: Chunks) -> List<i32> {
  var totals = List.filled(chunks.count * chunk_size, i32(0))
  totals.parallel_chunks(chunks.per_job() * chunk_size, (start, edit job_totals) => {
    var scratch = Scratch.new()
    for i in 0..job_totals.size / chunk_size {
      chunk = chunks.get(start / chunk_size + i)
      adder.add_up(chunk, edit job_totals.chunk(i, chunk_size), edit scratch)
    }
  })

  totals.truncate(chunks.size)
  totals
}
