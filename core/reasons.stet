// Every signup's three biggest rows, each stored as its rank among the card's rows. Its reasons are
// those that added points.
import ./facts { Contribution }
import ./packing { chunk_size, lanes }
import ./ranking { max_reasons }
import ./saved_ranks { RankBytes, saved_rank }

// Copying texts of different sizes takes branches that the processor can't predict. So a name is
// padded to this size, copied whole and then cut back.
const padded_size = 32

pub type RankedRow { pub readonly contribution: Contribution, padded_name: Text }
  claim @padded_name.starts_with(@contribution.fact)
  claim @padded_name.is_boundary(@contribution.fact.size)

pub fn RankedRow.new(take contribution: Contribution) -> RankedRow {
  claim result.contribution == contribution

  var padded_name = ""
  padded_name.reserve(max(padded_size, contribution.fact.size))
  padded_name.add(contribution.fact)
  padded_name.add(padding[min(padded_size, contribution.fact.size)..])
  RankedRow { contribution, padded_name }
}

const padding = " ".repeat(padded_size)

inline fn RankedRow.copy_out(self) -> Contribution {
  claim result == @contribution

  var fact = if @padded_name.size == padded_size {
    copy @padded_name[..padded_size]
  } else {
    copy @padded_name
  }

  fact.truncate(@contribution.fact.size)
  Contribution { fact, range: @contribution.range, points: @contribution.points }
}

// The positions of the few signups whose reasons will probably be read, in order. They're too far
// apart for the processor to load ahead by itself. This never affects an answer.
pub type Likely { positions: List<Size> = [], first_in_chunk: List<Size> = [] }
  claim every i in 1..@first_in_chunk.size {
    @first_in_chunk[i - 1] <= @first_in_chunk[i] <= @positions.size
  }

pub spec fn Likely.covers(self, size: Int) -> Bool {
  @positions.is_empty() or size <= (@first_in_chunk.size - 1) * chunk_size
}

pub fn Likely.nobody() -> Likely { Likely {} }

pub fn Likely.of(take positions: List<Size>, chunk_count: Size) -> Likely {
  claim result.covers(chunk_count * chunk_size)

  var first_in_chunk: List<Size> = [0], first: Size = 0
  for chunk in 0..chunk_count {
    while first < positions.size and positions[first] / chunk_size <= chunk { first += 1 }
    first_in_chunk.push(first)
  }

  Likely { positions, first_in_chunk }
}

// The position that will probably be read a few turns after this one.
fn Likely.well_after(self, at: Size) -> Size? {
  proved require at / chunk_size + 1 < @first_in_chunk.size

  (start, end) = (@first_in_chunk[at / chunk_size], @first_in_chunk[at / chunk_size + 1])
  @positions.get(start + @positions[start..end].partition_point(it => it < at) + 8)
}

pub type Reasons {
  // How many signups there are.
  pub readonly size: ProofOnly<Size>,
  // The rows by rank, and how many ranks each signup has.
  rows: List<RankedRow>,
  count: Size,
  // Rows add points from this rank up. Testing a rank is quicker than loading its row's points.
  first_adding: Size,
  rank_bytes: List<RankBytes>,
  likely: Likely,
}
  claim are_ranks(@rank_bytes, @size, @count, @rows) and @likely.covers(@size)
  claim every rank, row in @rows { (row.contribution.points > 0) == (rank >= @first_adding) }

pub spec fn are_by_points(rows: [RankedRow]) -> Bool {
  opaque

  every j in 0..rows.size {
    every i in 0..j { rows[i].contribution.points <= rows[j].contribution.points }
  }
}

// Whether each rank of each signup is that of one of the rows.
pub spec fn are_ranks(rank_bytes: [RankBytes], size: Int, count: Int, rows: [RankedRow]) -> Bool {
  count <= max_reasons
    and rank_bytes.size >= size.ceil_div(lanes) * bytes_per_rank(rows)
    and every at in 0..size {
      every i in 0..count {
        0 <= saved_rank(rank_bytes, bytes_per_rank(rows), at, i) < rows.size
      }
    }
}

pub spec fn Reasons.of(self, at: Int) -> [Contribution] {
  require 0 <= at < @size

  ranking.while_adding(@biggest_of(at))
}

pub spec fn Reasons.biggest_of(self, at: Int) -> [Contribution] {
  opaque

  require 0 <= at < @size

  claim result.size == @count
  claim every i in 0..@count {
    result[i] == @rows[saved_rank(@rank_bytes, bytes_per_rank(@rows), at, i)].contribution
  }

  range_list(0, @count)
    .map(i => @rows[saved_rank(@rank_bytes, bytes_per_rank(@rows), at, i)].contribution)
}

pub fn Reasons.new(
  size: ProofOnly<Size>,
  take rows: List<RankedRow>,
  count: Size,
  take rank_bytes: List<RankBytes>,
  take likely: Likely,
) -> Reasons {
  proved require are_ranks(rank_bytes, size, count, rows), are_by_points(rows), likely.covers(size)

  first_adding = rows.find_where(row => row.contribution.points > 0) else rows.size
  Reasons { size, rows, count, first_adding, rank_bytes, likely }
}

pub inline fn bytes_per_rank(rows: [RankedRow]) -> Size {
  if rows.size <= 256 { 1 } else { 2 }
}

// In these two, `totals` is only used to start loading a score that will probably be read soon.
pub inline fn Reasons.copied(self, at: Size, totals: [i32]) -> List<Contribution> {
  proved require at < @size

  claim result == @of(at)

  ranks = @ranks_at(at, totals)
  if @count < max_reasons or ranks.any(rank => rank < @first_adding) {
    count = ranks.first_items(@count).find_where(rank => rank < @first_adding) else @count
    return List.filled_by(count, i => @rows[ranks[i]].copy_out())
  }

  List.filled_by(max_reasons, i => @rows[ranks[i]].copy_out())
}

pub inline fn Reasons.lend_each<E>(self, at: Size, totals: [i32], f: fn(Contribution) fails E)
    fails E {
  proved require at < @size

  ranks = @ranks_to_lend(at, totals)
  for rank in ranks.first_items(@count) {
    if rank < @first_adding { break }
    f(@row_to_lend(rank))
  }
}

// These two aren't inline, since an importer can't prove a guard from claims in a function that
// calls its closure.
fn Reasons.ranks_to_lend(self, at: Size, totals: [i32]) -> [u16; max_reasons] {
  proved require at < @size

  @ranks_at(at, totals)
}

fn Reasons.row_to_lend(self, rank: u16) -> read Contribution {
  proved require rank < @rows.size

  @rows[rank].contribution
}

inline fn Reasons.ranks_at(self, at: Size, totals: [i32]) -> [u16; max_reasons] {
  proved require at < @size

  claim every i in 0..max_reasons {
    result[i] == saved_rank(@rank_bytes, bytes_per_rank(@rows), at, i)
  }

  claim every i in 0..@count { result[i] < @rows.size }

  if not @likely.positions.is_empty() { @load_ahead(at, totals) }
  saved_ranks.ranks_at(@rank_bytes, bytes_per_rank(@rows), at)
}

fn Reasons.load_ahead(self, at: Size, totals: [i32]) {
  proved require at < @size, not @likely.positions.is_empty()

  later = @likely.well_after(at) else return
  totals.prefetch(later)
  saved_ranks.load_ahead(@rank_bytes, bytes_per_rank(@rows), later)
}
