// Long runs of packed chunks. A list only gets huge pages if it takes several megabytes, and
// without them a large batch is much slower to fill and to read.
import ./packing { Cells, Row, lanes, missing_cell }

// How many rows of words a full segment has, which is 8 MB. Tests use fewer.
pub const usual_rows = 1 << 17

// One fact of one chunk. Its words start where those of the column before it end.
pub data Column { base: i32, end: u32 }

// `columns` starts with an empty one, and then has each chunk's in order. `words` may have spare
// rows.
pub type Segment {
  pub readonly first_chunk: Size,
  pub readonly end_chunk: Size,
  full_rows: Size,
  words: List<Row> = [],
  columns: List<Column> = [Column { base: 0, end: 0 }],
}

// The facts of `chunk_size` signups. As in a segment, there's an extra column at the start.
pub type Chunk { words: [Row], columns: [Column] }

pub fn Segment.starting_at(first_chunk: Size, full_rows: Size = usual_rows) -> Segment {
  Segment { first_chunk, end_chunk: first_chunk, full_rows }
}

// Packs blocks that each have one Cells for each fact, as the next chunk.
pub simd fn Segment.push(edit self, blocks: [Cells], fact_count: Size) {
  var start = @used_rows()
  for column in 0..fact_count {
    (base, width) = packing.measure(blocks, column, fact_count)
    @words.grow_to(start + width, [0; lanes])
    packing.pack(blocks, column, fact_count, base, edit @words[start..start + width])
    start += width
    @columns.push(Column { base, end: u32(start) })
  }

  @end_chunk += 1
}

fn Segment.used_rows(self) -> Size { @columns[@columns.size - 1].end }

// Whether another chunk might not fit.
pub fn Segment.is_full(self, fact_count: Size) -> Bool {
  @used_rows() + 32 * fact_count > @full_rows
}

// Makes the segment that follows a full one. Getting fresh memory from the system takes longer than
// packing does, so all the cores touch its pages now.
pub fn Segment.successor(self) -> Segment {
  var words = List.filled(@full_rows, [u16(0); lanes])
  words.parallel_chunks(max(@full_rows / 4, 1), (_, edit rows) => {
    for at in 0..rows.size by 64 { rows[at][0] = 1 }
  })

  var columns: List<Column> = [Column { base: 0, end: 0 }]
  columns.reserve_exact(@columns.size)
  Segment { first_chunk: @end_chunk, end_chunk: @end_chunk, full_rows: @full_rows, words, columns }
}

pub fn Segment.chunk(self, number: Size, fact_count: Size) -> Chunk {
  first = (number - @first_chunk) * fact_count
  Chunk { words: @words, columns: @columns[first..=first + fact_count] }
}

pub inline fn Chunk.base(self, column: Size) -> i32 { @columns[column + 1].base }

pub inline fn Chunk.words_of(self, column: Size) -> [Row] {
  @words[@columns[column].end..@columns[column + 1].end]
}

// Loads the next chunk into the cache a little at a time, between other work. It reads the chunk's
// four quarters side by side, since memory serves several streams faster than one. The offsets are
// in words from the start of the segment's first row, and a prefetch may go past that row's end.
pub type Ahead { first_row: [u16], next: Int, after_next: Int, half: Int }

pub inline fn Chunk.reading_ahead(self) -> Ahead {
  (start, end) = (Int(@columns[0].end), Int(@columns[@columns.size - 1].end))
  quarter = (end - start).ceil_div(4) * lanes
  first_row: [u16] = if @words.is_empty() { [] } else { @words[0][..] }
  Ahead { first_row, next: end * lanes, after_next: end * lanes + quarter, half: 2 * quarter }
}

pub inline fn Ahead.load_two_rows(edit self) {
  @first_row.prefetch(@next)
  @first_row.prefetch(@next + @half)
  (@next, @after_next) = (@after_next, @next + lanes)
}

// One fact of the signup at this position in the chunk.
pub inline fn Chunk.cell(self, column: Size, at: Size) -> i32 {
  code = packing.code_at(@words_of(column), at)
  if code == 0 { missing_cell } else { i32(@base(column) + code) }
}
