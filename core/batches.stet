// Many signups' facts, laid out for vector code.
import ./cards { Card, Explanation, Signup, UnknownFact }
import ./facts { max_edge }
import ./packing { Cells, chunk_size, highest_cell, lanes, lowest_cell, missing_cell }
import ./segments { Chunk, Segment }

type Lane = Int where 0 <= it < lanes

// A number that doesn't fit in a cell is stored as the nearest one that does. No card can tell
// them apart, since both are beyond the end of any range that has an end.
fn to_cell(value: Int?) -> i32 {
  claim (result == missing_cell) == (value is none)
  claim if value is some(number) {
    every edge in -max_edge..=max_edge { (result > edge) == (number > edge) }
  }

  cell = i32((value else 0).clamp(lowest_cell, highest_cell))
  if value is none { missing_cell } else { cell }
}

// Stores a signup in its lane of a block, in fewer instructions than `to_cell` takes. If it returns
// false, a number was negative or at least 2^30, and the lane has to be stored again.
inline fn store_counts(values: [Int?], lane: Lane, edit block: [Cells]) -> Bool {
  require block.size == values.size

  claim if result {
    every column in 0..values.size { block[column][lane] == to_cell(values[column]) }
  }

  var bits = 0
  each_by_fours(values.size, column => {
    block[column][lane] = i32.wrap(values[column] else Int(missing_cell))
    bits |= values[column] else 0
  })

  bits >> 30 == 0
}

// The compiler doesn't unroll these loops by itself.
inline fn each_by_fours(size: Size, f: fn(Size)) {
  var at: Size = 0
  while at < size - 3 {
    f(at)
    f(at + 1)
    f(at + 2)
    f(at + 3)
    at += 4
  }

  for rest in at..size { f(rest) }
}

// Signups wait in blocks until there are enough for a chunk, which is packed into the open segment.
// Each block has one Cells for each name, in order. The last block's spare lanes are missing.
// Full segments aren't shared by a Frozen, since callers couldn't then keep a batch in a constant.
pub type Batch {
  pub readonly names: List<Text>,
  pub readonly size: Size,
  full: List<Segment>,
  open: Segment,
  waiting: List<Cells>,
  // Whether `store_counts` has worked for all of the last block, and so is worth trying again.
  has_only_counts: Bool = true,
}
  claim @waiting.size == (@size % chunk_size).ceil_div(lanes) * @names.size
  claim @open.end_chunk == @size / chunk_size

pub data RepeatedFact { name: Text }

pub RepeatedFact is Shown {
  fn text(self) -> Text { "the batch names {@name} twice" }
}

pub data WrongFactCount { expected: Size, given: Size }

pub WrongFactCount is Shown {
  fn text(self) -> Text {
    "each signup in this batch has {@expected} facts, and not {@given}"
  }
}

// Makes an empty batch whose signups will have these facts.
pub fn Batch.new(names: [Str]) -> Batch fails RepeatedFact {
  claim if succeeds { result.size == 0 and result.names.size == names.size }

  with_segments_of(segments.usual_rows, names)
}

pub fn with_segments_of(rows: Size, names: [Str]) -> Batch fails RepeatedFact {
  var seen = Set<Text>()
  for name in names {
    if seen.has(name) { fail RepeatedFact { name } }
    seen.add(name)
  }

  Batch {
    names: names.map(name => copy name),
    size: 0,
    full: [],
    open: Segment.starting_at(0, rows),
    waiting: [],
  }
}

// Adds a signup. Its values are in the order of the batch's names, with none for a missing fact.
pub fn Batch.push(edit self, values: [Int?]) fails WrongFactCount {
  claim fails == (values.size != old @names.size)
  claim if succeeds { @size == old @size + 1 } else { identical(self, old self) }

  if values.size != @names.size {
    fail WrongFactCount { expected: @names.size, given: values.size }
  }

  lane = @size % lanes
  if lane == 0 { @waiting.grow_by(values.size, [missing_cell; lanes]) }
  edit block = @waiting[@waiting.size - values.size..]
  @has_only_counts = (lane == 0 or @has_only_counts) and store_counts(values, lane, edit block)
  if not @has_only_counts {
    each_by_fours(values.size, column => { block[column][lane] = to_cell(values[column]) })
  }

  @size += 1
  if @size % chunk_size == 0 { pack(edit @waiting, values.size, edit @open, edit @full) }
}

fn pack(edit waiting: List<Cells>, fact_count: Size, edit open: Segment, edit full: List<Segment>) {
  open.push(waiting, fact_count)
  waiting.clear()
  if open.is_full(fact_count) {
    next = open.successor()
    full.push(replace(edit open, next))
  }
}

// Lists every contribution to the score of the signup at this position.
pub fn Batch.explain(self, card: Card, at: Int) -> Explanation fails UnknownFact {
  require 0 <= at < @size

  (number, place) = (at / chunk_size, at % chunk_size)
  var signup = Signup()
  for column, name in @names {
    cell = if number < @open.end_chunk {
      packed_chunk(self, number).cell(column, place)
    } else {
      @waiting[place / lanes * @names.size + column][place % lanes]
    }

    signup[name] = if cell == missing_cell { none } else { Int(cell) }
  }

  card.explain(signup)
}

fn packed_chunk(batch: Batch, number: Size) -> Chunk {
  if number >= batch.open.first_chunk { return batch.open.chunk(number, batch.names.size) }
  place = batch.full.partition_point(segment => segment.end_chunk <= number)
  batch.full[place].chunk(number, batch.names.size)
}

// All of a batch's signups as chunks. The last one is filled up with signups whose facts are
// missing. These aren't methods of Batch, so that the package's users don't see the layout.
pub type Chunks {
  pub readonly count: Size,
  pub readonly size: Size,
  batch: read Batch,
  last: Segment,
}

pub fn Chunks.of(batch: Batch) -> Chunks {
  var last = Segment.starting_at(batch.open.end_chunk)
  if batch.size % chunk_size != 0 { last.push(batch.waiting, batch.names.size) }
  Chunks { count: last.end_chunk, size: batch.size, batch, last }
}

pub fn Chunks.get(self, number: Size) -> Chunk {
  if number < @last.first_chunk {
    packed_chunk(@batch, number)
  } else {
    @last.chunk(number, @batch.names.size)
  }
}

// How many chunks a core should take at a time. Cores that write to the same fresh huge page each
// clear it, so a large batch's jobs are long.
pub fn chunks_per_job(count: Size) -> Size { count.ceil_div(16).clamp(32, 2048) }
