// Long runs of packed chunks. A list only gets huge pages if it takes several megabytes, and
// without them a large batch is much slower to fill and to read.
import ./cells { Given, are_blocks, cell_for, cells_of, value_of }
import ./packing { Cells, Vector, chunk_size, holds, lanes }

// How many vectors of words a full segment has, which is 8 MB. Tests use fewer.
pub const usual_vectors = 1 << 17

// One fact of one chunk. Its words start where those of the column before it end.
pub data Column { base: i32, end: u32 }

// `columns` starts with an empty one, and then has each chunk's in order. `words` may have spare
// vectors.
pub type Segment {
  pub readonly first_chunk: Size,
  pub readonly end_chunk: Size,
  pub readonly fact_count: Size,
  // The signups that each chunk was made from.
  pub readonly given: ProofOnly<List<List<Given>>> = proof_only([]),
  full_vectors: Size,
  words: List<Vector> = [],
  columns: List<Column> = [Column { base: 0, end: 0 }],
}
  claim @end_chunk == @first_chunk + @given.size
  claim @columns.size == 1 + @given.size * @fact_count
  claim every column in @columns { column.end <= @columns[@columns.size - 1].end <= @words.size }
  claim every n in 0..@given.size {
    every column in 0..@fact_count {
      stores(@words, @columns, n * @fact_count + column, cells_of(@given[n], column))
    }
  }

// Whether the column that follows `columns[at]` has these cells.
spec fn stores(words: [Vector], columns: [Column], at: Int, stored: [Cells]) -> Bool {
  0 <= at < columns.size - 1
    and columns[at].end <= columns[at + 1].end <= words.size
    and holds(words[columns[at].end..columns[at + 1].end], columns[at + 1].base, stored)
}

// The facts of `chunk_size` signups. As in a segment, there's an extra column at the start.
pub type Chunk {
  pub readonly signups: ProofOnly<List<Given>>,
  pub readonly fact_count: ProofOnly<Size>,
  words: [Vector],
  columns: [Column],
}
  claim @columns.size == 1 + @fact_count
  claim every column in 0..@fact_count {
    stores(@words, @columns, column, cells_of(@signups, column))
  }

pub fn Segment.starting_at(
  first_chunk: Size,
  fact_count: Size,
  full_vectors: Size = usual_vectors,
) -> Segment {
  Segment { first_chunk, end_chunk: first_chunk, fact_count, full_vectors }
}

// Packs blocks that each have one Cells for each fact, as the next chunk.
pub simd fn Segment.push(edit self, blocks: [Cells], signups: ProofOnly<List<Given>>) {
  proved require signups.size <= chunk_size, are_blocks(blocks, @fact_count, signups)

  claim @given == old @given + [signups]

  var start = @used_vectors()
  for column in 0..@fact_count {
    invariant start == @columns[@columns.size - 1].end and start <= @words.size

    // Packing starts after every earlier column's words, and so leaves them alone.
    invariant every earlier in @columns { earlier.end <= start }

    invariant every i in 0..column {
      stores(@words, @columns, @given.size * @fact_count + i, cells_of(signups, i))
    }

    proof cells.column_has_cells(blocks, @fact_count, signups, column)
    (base, width) = packing.measure(blocks, column, @fact_count)
    @words.grow_to(start + width, [0; lanes])
    packing.pack(blocks, column, @fact_count, base, edit @words[start..start + width])

    start += width
    @columns.push(Column { base, end: u32.of(start) else panic("a segment is under 256 GB") })
  }

  @end_chunk += 1
  @given = proof_only(@given + [signups])
}

fn Segment.used_vectors(self) -> Size { @columns[@columns.size - 1].end }

// Whether another chunk might not fit, and few vectors are spare. With very many facts, it's better
// to let a segment grow than to leave room for the widest chunk.
pub fn Segment.is_full(self) -> Bool {
  @full_vectors - @used_vectors() < min(32 * @fact_count, @full_vectors / 8)
}

// Makes the segment that follows a full one. Getting fresh memory from the system takes longer than
// packing does, so all the cores touch its pages now.
pub fn Segment.successor(self) -> Segment {
  claim result.first_chunk == @end_chunk and result.given.size == 0
  claim result.fact_count == @fact_count

  var words = List.filled(@full_vectors, [u16(0); lanes])
  words.parallel_chunks(max(@full_vectors / 4, 1), (_, edit vectors) => {
    for at in 0..vectors.size by 64 { vectors[at][0] = 1 }
  })

  var columns: List<Column> = [Column { base: 0, end: 0 }]
  columns.reserve_exact(@columns.size)
  Segment {
    first_chunk: @end_chunk,
    end_chunk: @end_chunk,
    fact_count: @fact_count,
    full_vectors: @full_vectors,
    words,
    columns,
  }
}

pub fn Segment.chunk(self, number: Size) -> Chunk {
  proved require @first_chunk <= number < @end_chunk

  claim result.signups == @given[number - @first_chunk] and result.fact_count == @fact_count

  first = (number - @first_chunk) * @fact_count
  Chunk {
    signups: proof_only(@given[number - @first_chunk]),
    fact_count: proof_only(@fact_count),
    words: @words,
    columns: @columns[first..=first + @fact_count],
  }
}

pub inline fn Chunk.base(self, column: Size) -> i32 {
  proved require column < @fact_count

  @columns[column + 1].base
}

pub inline fn Chunk.words_of(self, column: Size) -> [Vector] {
  proved require column < @fact_count

  claim 1 <= result.size <= 32 and holds(result, @base(column), cells_of(@signups, column))

  @words[@columns[column].end..@columns[column + 1].end]
}

// Loads the next chunk into the cache a little at a time, between other work. It reads the chunk's
// four quarters side by side, since memory serves several streams faster than one. The offsets are
// in words from the start of the segment's first vector, and a prefetch may go past that vector's
// end.
pub type Ahead { first_vector: [u16], next: Int, after_next: Int, half: Int }

pub inline fn Chunk.reading_ahead(self) -> Ahead {
  (start, end) = (Int(@columns[0].end), Int(@columns[@columns.size - 1].end))
  quarter = (end - start).ceil_div(4) * lanes
  first_vector: [u16] = if @words.is_empty() { [] } else { @words[0][..] }
  Ahead { first_vector, next: end * lanes, after_next: end * lanes + quarter, half: 2 * quarter }
}

pub inline fn Ahead.load_two_vectors(edit self) {
  @first_vector.prefetch(@next)

  // No answer depends on where a prefetch goes, so these aren't guarded.
  @first_vector.prefetch(@next +% @half)
  (@next, @after_next) = (@after_next, @next +% lanes)
}

// One fact of the signup at this position in the chunk.
pub inline fn Chunk.cell(self, column: Size, at: Size) -> i32 {
  proved require column < @fact_count, at < chunk_size

  claim result == cell_for(value_of(@signups, at, column))

  packing.cell_from(u32(packing.code_at(@words_of(column), at)), @base(column))
}
