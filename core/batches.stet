// Many signups' facts, laid out for vector code.
part proofs/batches

import ./cards { Card, Explanation, Signup, UnknownFact, matched_rows }
import ./cells { Given, are_blocks, cell_for, signups_in_chunk, to_cell }
import ./facts { Contribution }
import ./packing { Cells, chunk_size, lanes, missing_cell }
import ./ranking { explanation_of, score_of }
import ./segments { Chunk, Segment }

type Lane = Int where 0 <= it < lanes

spec fn keeps_other_lanes(block: [Cells], before: [Cells], lane: Int) -> Bool {
  block.size == before.size and every column in 0..block.size {
    every k in 0..lanes { k == lane or block[column][k] == before[column][k] }
  }
}

inline fn store_cells(values: [Int?], lane: Lane, edit block: [Cells]) {
  require block.size == values.size

  claim keeps_other_lanes(block, old block, lane)
  claim every column in 0..values.size { block[column][lane] == cell_for(values[column]) }

  each_by_fours(values.size, column => { block[column][lane] = to_cell(values[column]) })
}

// Stores a signup in its lane of a block, in fewer instructions than `to_cell` takes. If it returns
// false, a number was negative or at least 2^30, and the lane has to be stored again.
inline fn store_counts(values: [Int?], lane: Lane, edit block: [Cells]) -> Bool {
  require block.size == values.size

  claim keeps_other_lanes(block, old block, lane)
  claim if result {
    every column in 0..values.size { block[column][lane] == cell_for(values[column]) }
  }

  var bits = 0
  each_by_fours(values.size, column => {
    block[column][lane] = i32.wrap(values[column] else Int(missing_cell))
    proof only_counts_leave_top_bits_clear(bits, values[column] else 0)
    bits |= values[column] else 0
  })

  bits >> 30 == 0
}

// The compiler doesn't unroll these loops by itself.
inline fn each_by_fours(size: Size, f: fn(Int)) {
  var at: Size = 0
  while at < size - 3 {
    f(at)
    f(at + 1)
    f(at + 2)
    f(at + 3)
    at += 4
  }

  for rest in at..size { f(rest) }
}

// Signups wait in blocks until there are enough for a chunk, which is packed into the open segment.
// Each block has one Cells for each name, in order. The last block's spare lanes are missing.
// Full segments aren't shared by a Frozen, since callers couldn't then keep a batch in a constant.
pub type Batch {
  pub readonly names: List<Text>,
  pub readonly size: Size,
  // For proofs, the values that each signup was pushed with.
  internal readonly given: ProofOnly<List<Given>> = proof_only([]),
  full: List<Segment>,
  open: Segment,
  waiting: List<Cells>,
  // Whether `store_counts` has worked for all of the last block, and so is worth trying again.
  has_only_counts: Bool = true,
  // This belongs to histories.stet, which says why it's here. A batch never reads or changes it.
  internal days: List<Int> = [],
}
  claim @waiting.size == (@size % chunk_size).ceil_div(lanes) * @names.size
  claim @open.end_chunk == @size / chunk_size
  claim every j in 0..@names.size {
    every i in 0..j { @names[i] != @names[j] }
  }
  // What's stored is what was given.
  claim @given.size == @size and every signup in @given { signup.values.size == @names.size }
  claim are_packed(@full, @open, @names.size, @given)
  claim are_blocks(@waiting, @names.size, signups_in_chunk(@given, @open.end_chunk))

// Whether the segments follow on from each other, and each has its part of the signups.
spec fn are_packed(full: [Segment], open: Segment, fact_count: Int, signups: [Given]) -> Bool {
  has_part(open, full.last()?.end_chunk else 0, fact_count, signups) and every i in 0..full.size {
    has_part(full[i], if i == 0 { 0 } else { full[i - 1].end_chunk }, fact_count, signups)
  }
}

spec fn has_part(segment: Segment, first_chunk: Int, fact_count: Int, signups: [Given]) -> Bool {
  segment.first_chunk == first_chunk
    and segment.fact_count == fact_count
    and segment.end_chunk * chunk_size <= signups.size
    and every n in 0..segment.given.size {
      segment.given[n] == signups_in_chunk(signups, first_chunk + n)
    }
}

pub data RepeatedFact { name: Text }

pub RepeatedFact is Shown {
  fn text(self) -> Text { "the batch names {@name} twice" }
}

pub data WrongFactCount { expected: Size, given: Size }

pub WrongFactCount is Shown {
  fn text(self) -> Text {
    "each signup in this batch has {@expected} facts, and not {@given}"
  }
}

// Makes an empty batch whose signups will have these facts.
pub fn Batch.new(names: [Str]) -> Batch fails RepeatedFact {
  claim fails == not names.all_distinct(name => name)
  claim if succeeds { result.size == 0 and result.names == names }

  with_segments_of(segments.usual_vectors, names)
}

pub fn with_segments_of(vectors: Size, names: [Str]) -> Batch fails RepeatedFact {
  claim fails == not names.all_distinct(name => name)
  claim if succeeds { result.size == 0 and result.names == names }

  var seen = Set<Text>()
  for _at, name in names {
    invariant every earlier in seen {
      any i in 0.._at { names[i] == earlier }
    }

    invariant every i in 0.._at { seen.has(names[i]) }

    if seen.has(name) { fail RepeatedFact { name } }
    seen.add(name)
  }

  Batch {
    names: names.map(name => copy name),
    size: 0,
    full: [],
    open: Segment.starting_at(0, names.size, vectors),
    waiting: [],
  }
}

// Whether this batch has all of `earlier`'s signups as they were, and then one with these values.
pub spec fn Batch.follows(self, earlier: Batch, values: [Int?]) -> Bool {
  @names == earlier.names
    and @size == earlier.size + 1
    and @given[..earlier.size] == earlier.given
    and @given[earlier.size].values == values
}

// Adds a signup. Its values are in the order of the batch's names, with none for a missing fact.
pub fn Batch.push(edit self, values: [Int?]) fails WrongFactCount {
  claim fails == (values.size != old @names.size)
  claim if succeeds { @size == old @size + 1 } else { identical(self, old self) }
  claim if succeeds { @follows(old self, values) }

  if values.size != @names.size {
    fail WrongFactCount { expected: @names.size, given: values.size }
  }

  spec waited = signups_in_chunk(@given, @open.end_chunk)
  @has_only_counts =
    store(values, @size % lanes, @has_only_counts, proof_only(waited), edit @waiting)
  proof packed_signups_stay(@full, @open, values.size, @given, Given { values })
  @size += 1
  @given = proof_only(@given + [Given { values }])
  if @size % chunk_size == 0 { pack(edit @waiting, @given, edit @open, edit @full) }
}

// Adds a signup to those that wait, and returns whether its block still has only counts.
inline fn store(
  values: [Int?],
  lane: Lane,
  had_only_counts: Bool,
  waited: ProofOnly<List<Given>>,
  edit waiting: List<Cells>,
) -> Bool {
  proved require lane == waited.size % lanes, are_blocks(waiting, values.size, waited)

  claim are_blocks(waiting, values.size, waited + [Given { values }])

  if lane == 0 { waiting.grow_by(values.size, [missing_cell; lanes]) }
  edit block = waiting[waiting.size - values.size..]
  has_only_counts = (lane == 0 or had_only_counts) and store_counts(values, lane, edit block)
  if not has_only_counts { store_cells(values, lane, edit block) }
  has_only_counts
}

fn pack(
  edit waiting: List<Cells>,
  given: ProofOnly<List<Given>>,
  edit open: Segment,
  edit full: List<Segment>,
) {
  proved require given.size == (open.end_chunk + 1) * chunk_size
  proved require are_packed(full, open, open.fact_count, given)
  proved require are_blocks(waiting, open.fact_count, signups_in_chunk(given, open.end_chunk))

  claim waiting.size == 0 and open.end_chunk == old open.end_chunk + 1
  claim are_packed(full, open, old open.fact_count, given)

  open.push(waiting, proof_only(signups_in_chunk(given, open.end_chunk)))
  waiting.clear()
  if open.is_full() {
    next = open.successor()
    full.push(replace(edit open, next))
  }
}

// The value that the signup at this position was given for a fact.
pub spec fn Batch.value(self, at: Int, name: Str) -> Int? {
  cells.value_of(@given, at, try @names.find_where(own => own == name))
}

pub spec fn Batch.names_all_of(self, card: Card) -> Bool {
  every fact in card.facts { @names.has(fact.name) }
}

// Callers' proofs name this as `history.signups.has_every_day()`, so it has to be a Batch's method.
pub spec fn Batch.has_every_day(self) -> Bool { @days.size == @size }

// The rows that the signup at this position matches, in the card's order, if the batch names all of
// the card's facts.
pub spec fn Batch.rows_for(self, card: Card, at: Int) -> [Contribution] {
  matched_rows(card.facts, card.facts.map(fact => @value(at, fact.name)))
}

// Lists every contribution to the score of the signup at this position.
pub fn Batch.explain(self, card: Card, at: Int) -> Explanation fails UnknownFact {
  require 0 <= at < @size

  claim fails == not @names_all_of(card)
  claim if succeeds { result.contributions == explanation_of(@rows_for(card, at)) }
  claim if succeeds { result.score == score_of(@rows_for(card, at)) }

  var signup = Signup()
  for column, name in @names {
    invariant every key, _ in signup { @names[..column].has(key) }
    invariant every i in 0..column {
      signup.get(@names[i]) is some(value)
        and cell_for(value) == cell_for(cells.value_of(@given, at, i))
    }

    cell = @cell(at, column)
    signup[name] = if cell == missing_cell { none } else { Int(cell) }
  }

  prove every fact in card.facts {
    fact.row_for(signup.get(fact.name) else none) == fact.row_for(@value(at, fact.name))
  } by {
    cells.same_cell_has_same_row(fact, signup.get(fact.name) else none, @value(at, fact.name))
  }

  prove card.rows_for(signup) == @rows_for(card, at)
  card.explain(signup)
}

fn Batch.cell(self, at: Size, column: Size) -> i32 {
  proved require at < @size, column < @names.size

  claim result == cell_for(cells.value_of(@given, at, column))

  (number, place) = (at / chunk_size, at % chunk_size)
  if number < @open.end_chunk { return packed_chunk(self, number).cell(column, place) }
  proof cells.block_has_cell(
    @waiting,
    signups_in_chunk(@given, number),
    @names.size,
    place / lanes,
    column,
    place % lanes,
  )
  @waiting[place / lanes * @names.size + column][place % lanes]
}

fn packed_chunk(batch: Batch, number: Size) -> Chunk {
  proved require number < batch.open.end_chunk

  claim result.signups == signups_in_chunk(batch.given, number)
  claim result.fact_count == batch.names.size

  if number >= batch.open.first_chunk { return batch.open.chunk(number) }
  place = batch.full.partition_point(segment => segment.end_chunk <= number)
  batch.full[place].chunk(number)
}

// All of a batch's signups as chunks. The last one is filled up with signups whose facts are
// missing. These aren't methods of Batch, so that the package's users don't see the layout.
pub type Chunks {
  pub readonly count: Size,
  pub readonly size: Size,
  pub readonly batch: read Batch,
  last: Segment,
}
  claim @size == @batch.size and @count == @size.ceil_div(chunk_size)
  claim @last.first_chunk == @batch.open.end_chunk and @last.end_chunk == @count
  claim @last.fact_count == @batch.names.size
  claim every signups in @last.given {
    signups == signups_in_chunk(@batch.given, @last.first_chunk)
  }

pub spec fn Chunks.signup(self, at: Int) -> Given { cells.signup_at(@batch.given, at) }

pub fn Chunks.of(batch: Batch) -> Chunks {
  claim identical(result.batch, batch)

  var last = Segment.starting_at(batch.open.end_chunk, batch.names.size)
  if batch.size % chunk_size != 0 {
    last.push(batch.waiting, proof_only(signups_in_chunk(batch.given, batch.open.end_chunk)))
  }

  Chunks { count: last.end_chunk, size: batch.size, batch, last }
}

pub fn Chunks.get(self, number: Size) -> Chunk {
  proved require number < @count

  claim every at in 0..chunk_size {
    cells.signup_at(result.signups, at) == @signup(number * chunk_size + at)
  }

  claim result.fact_count == @batch.names.size

  if number < @last.first_chunk { packed_chunk(@batch, number) } else { @last.chunk(number) }
}

// How many chunks a core should take at a time. Cores that write to the same fresh huge page each
// clear it, so a large batch's jobs are long.
pub fn chunks_per_job(count: Size) -> Size { count.ceil_div(16).clamp(32, 2048) }
