// Where a batch's scores get their reasons from.
//
// Finding and storing every signup's reasons costs more than scoring, and a comparison's are mostly
// read for the few signups that change. So those of a batch's full segments can be deferred. The
// segments are then shared with the batch, and a signup is ranked when its reasons are read, unless
// they were noted beforehand.
import arrays
import hint
import ./batches { Batch, Chunks }
import ./cards { max_reasons }
import ./kernel { KeyBytes }
import ./packing { chunk_size, lanes, tile_rows }
import ./plans { Keys, Ranker, Scratch }
import ./segments { Segment }

pub data Note { at: Size, keys: Keys }

pub type Reasons {
  pub readonly ranker: Ranker,
  // The keys of each block from this position on, in as many bytes as the ranker's keys need.
  stored_from: Size,
  key_bytes: List<KeyBytes>,
  // The signups before that.
  deferred: List<Frozen<Segment>> = [],
  fact_count: Size = 0,
  // The notes are in the batch's order. Each deferred chunk has the place of its first one here,
  // and the number of notes comes last.
  notes: List<Note> = [],
  note_starts: List<Size> = [],
}

pub fn Reasons.stored(take ranker: Ranker, chunks: Chunks) -> Reasons {
  Reasons { key_bytes: store_keys(ranker, chunks, 0), ranker, stored_from: 0 }
}

pub fn Reasons.deferred(take ranker: Ranker, chunks: Chunks, take notes: List<Note>) -> Reasons {
  var note_starts = List.filled(chunks.shared_count() + 1, Size(0))
  for note in notes { note_starts[note.at / chunk_size + 1] += 1 }
  for i in 1..note_starts.size { note_starts[i] += note_starts[i - 1] }

  Reasons {
    key_bytes: store_keys(ranker, chunks, chunks.shared_count()),
    ranker,
    stored_from: chunks.shared_count() * chunk_size,
    deferred: chunks.shared(),
    fact_count: chunks.fact_count(),
    notes,
    note_starts,
  }
}

fn store_keys(ranker: Ranker, chunks: Chunks, first: Size) -> List<KeyBytes> {
  per_chunk = tile_rows * ranker.key_size()
  count = chunks.count - first
  var key_bytes = List.filled(count * per_chunk, [[u8(0); lanes]; max_reasons])
  key_bytes.parallel_chunks(batches.chunks_per_job(count) * per_chunk, (start, edit part) => {
    var scratch = Scratch.new()
    for i in 0..part.size / per_chunk {
      keys = ranker.rank(chunks.get(first + start / per_chunk + i), edit scratch)
      kernel.save_keys(keys, edit part.chunk(i, per_chunk))
    }
  })

  key_bytes
}

// `totals` is only used to start loading the scores that are likely to be read next.
pub inline fn Reasons.keys_at(self, at: Size, totals: [i32]) -> Keys {
  if at < @stored_from { return @deferred_keys_at(at, totals) }

  (block, lane) = (Size(at - @stored_from) / lanes, at % lanes)
  if @ranker.key_size() == 1 {
    bytes = @key_bytes[block]
    [bytes[0][lane], bytes[1][lane], bytes[2][lane]]
  } else {
    (low, high) = (2 * block, 2 * block + 1)
    arrays.filled_by(rank => 256 * u16(@key_bytes[high][rank][lane]) + @key_bytes[low][rank][lane])
  }
}

fn Reasons.deferred_keys_at(self, at: Size, totals: [i32]) -> Keys {
  hint.no_inline()
  number = at / chunk_size
  (start, end) = (@note_starts[number], @note_starts[number + 1])
  found = start + @notes[start..end].partition_point(note => note.at < at)
  if found < end and @notes[found].at == at {
    if @notes.get(found + 8) is some(later) { totals.prefetch(later.at) }
    return @notes[found].keys
  }

  @ranker.rank_one(segments.find(@deferred, number, @fact_count), at % chunk_size)
}
