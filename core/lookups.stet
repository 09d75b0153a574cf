// Finds a number for each of a chunk's signups, such as a fact's points, with one signup in each
// 16-bit lane.
//
// A fact's table is a staircase. A lane starts at the `missing` row, and climbs each step that its
// value is above. Lanes are meant to wrap on the way, and only have to fit once they've arrived. If
// there are many steps, each lane bisects them instead, and jumps straight to its height.
part proofs/lookups

import cpu/simd
import cpu/simd512
import ./cards { max_rows }
import ./cells { Given, cell_below, cell_for, cells_of, signup_at, value_of }
import ./facts { Fact }
import ./packing {
  Cells, PlaneWidth, Tile, Vector, Width, chunk_size, code_for, from_top_bits, holds, lane, lanes,
  missing_cell, tile_blocks, unpack_plane, zeros,
}
import ./segments { Ahead, Chunk }

// `rise` is added for each cell that's greater than `above`. A missing cell is above no step.
// `height` is the sum of the rises up to and including this one.
pub data Step { above: i32, rise: u16, height: u16 }

// How to find a number for one fact, such as its points.
pub type Lookup {
  pub readonly column: Size,
  // For proofs, the fact and a number for each of its rows.
  pub readonly fact: ProofOnly<Fact>,
  pub readonly numbers: ProofOnly<List<u16>>,
  if_missing: u16,
  steps: List<Step>,
}
  claim @numbers.size == @fact.bands.size + 1
  claim @steps.size <= max_rows and is_staircase(@steps)
  claim every value: Int? {
    climbed(@if_missing, @steps, cell_for(value)) == @numbers[@fact.row_number(value)]
  }

spec fn climbed(start: u16, steps: [Step], cell: i32) -> u16 {
  last = steps.last() else return start
  below = climbed(start, steps[..steps.size - 1], cell)
  if cell > last.above { below +% last.rise } else { below }
}

// The number of the row that a signup matches.
pub spec fn Lookup.number(self, signup: Given) -> Int {
  @numbers[@fact.row_number(signup.value(@column))]
}

pub spec fn numbers_for(lookups: [Lookup], signup: Given) -> [Int] {
  lookups.map(lookup => lookup.number(signup))
}

// Makes the lookup that gives `numbers[0]` if a fact is missing, and then one number for each
// range.
pub fn Lookup.new(column: Size, fact: Fact, numbers: [u16]) -> Lookup {
  require numbers.size == fact.bands.size + 1
  proved require fact.bands.size <= max_rows

  claim result.column == column and identical(result.fact, fact) and result.numbers == numbers

  var steps = List<Step>()
  for i, band in fact.bands {
    invariant every value: Int? {
      climbed(numbers[0], steps, cell_for(value)) == numbers[min(i, fact.row_number(value))]
    }

    // The steps so far can be bisected, and the next one goes on top of them.
    invariant steps.size <= i and is_staircase(steps)
    invariant (steps.last()?.height else 0) == numbers[i] -% numbers[0]
    invariant every step in steps { i > 0 and step.above <= cell_below(fact, i - 1) }

    above = if i == 0 { missing_cell } else { i32(band.range.low - 1) }
    prove every value: Int? { (cell_for(value) > above) == (i < fact.row_number(value)) }

    if numbers[i + 1] != numbers[i] {
      (rise, height) = (numbers[i + 1] -% numbers[i], numbers[i + 1] -% numbers[0])
      steps.push(Step { above, rise, height })
    }
  }

  Lookup {
    column,
    fact: proof_only(fact),
    numbers: proof_only(numbers),
    if_missing: numbers[0],
    steps,
  }
}

// Sets each lane to the sum of the lookups' numbers for its signup.
pub simd fn look_up(lookups: [Lookup], chunk: Chunk, edit out: Tile) {
  proved require every lookup in lookups { lookup.column < chunk.fact_count }

  claim every at in 0..chunk_size {
    lane(out, at) == lookups.sum(lookup => lookup.number(signup_at(chunk.signups, at))) % 0x1_0000
  }

  var start: u16 = 0
  for _done, lookup in lookups {
    invariant start == lookups[.._done].sum(own => Int(own.if_missing)) % 0x1_0000

    start = start +% lookup.if_missing
  }

  var sums = [[start; lanes]; tile_blocks], ahead = chunk.reading_ahead()
  for _done, lookup in lookups {
    invariant every at in 0..chunk_size {
      lane(sums, at) == all_climbed(start, lookups[.._done], chunk.signups, at)
    }

    add_rises(lookup, chunk, edit sums, edit ahead)
  }

  for block in 0..tile_blocks { out[block] = sums[block] }
  prove every at in 0..chunk_size {
    lane(out, at) == lookups.sum(lookup => lookup.number(signup_at(chunk.signups, at))) % 0x1_0000
  } by {
    climbs_add_up(start, lookups, chunk.signups, at)
  }
}

// Gives each lane the number of the row that its signup matches.
pub inline fn Lookup.find(self, chunk: Chunk, edit ahead: Ahead) -> Tile {
  proved require @column < chunk.fact_count

  claim every at in 0..chunk_size { lane(result, at) == @number(signup_at(chunk.signups, at)) }

  var numbers = [[@if_missing; lanes]; tile_blocks]
  add_rises(self, chunk, edit numbers, edit ahead)
  numbers
}

// Adds the rise of each step that a lane's cell is above, by climbing the steps or bisecting them.
inline fn add_rises(lookup: Lookup, chunk: Chunk, edit sums: Tile, edit ahead: Ahead) {
  proved require lookup.column < chunk.fact_count

  claim every at in 0..chunk_size {
    lane(sums, at) == climbed(
      lane(old sums, at),
      lookup.steps,
      cell_for(value_of(chunk.signups, at, lookup.column)),
    )
  }

  spec stored = cells_of(chunk.signups, lookup.column)
  (words, base) = (chunk.words_of(lookup.column), chunk.base(lookup.column))
  if lookup.steps.size > most_to_climb(words.size) {
    jump(lookup.steps, base, words, proof_only(stored), edit sums)
  } else if words.size <= 16 {
    climb_narrow(lookup.steps, base, words, proof_only(stored), edit sums, edit ahead)
  } else {
    climb_wide(lookup.steps, base, words, proof_only(stored), edit sums, edit ahead)
  }
}

// Bisecting takes about as long as climbing twice this many steps with AVX-512, or half as many
// with AVX2. A wide code takes longer to compare.
inline fn most_to_climb(width: Width) -> Size {
  if width <= 16 { 128 } else { 80 }
}

inline fn climb_narrow(
  steps: [Step],
  base: i32,
  words: [Vector],
  stored: ProofOnly<List<Cells>>,
  edit sums: Tile,
  edit ahead: Ahead,
) {
  require 1 <= words.size <= 16
  proved require stored.size == tile_blocks, holds(words, base, stored)

  claim has_climbed(old sums, steps, stored, sums)

  var codes = zeros
  unpack_plane(words, edit codes)
  for _done, step in steps {
    // Each lane has climbed just the steps that its cell is above.
    invariant has_climbed(old sums, steps[.._done], stored, sums)

    limit = as_unpacked(code_of(step, base, words.size), words.size)
    prove every block in 0..tile_blocks {
      every k in 0..lanes {
        (i16.wrap(codes[block][k]) > limit) == (stored[block][k] > step.above)
      }
    } by {
      narrow_test_is_right(words, base, stored, block, k, codes[block][k], step)
    }

    ahead.load_two_vectors()
    add_where(step.rise, edit sums, (block, k) => i16.wrap(codes[block][k]) > limit)
  }
}

inline fn climb_wide(
  steps: [Step],
  base: i32,
  words: [Vector],
  stored: ProofOnly<List<Cells>>,
  edit sums: Tile,
  edit ahead: Ahead,
) {
  require 17 <= words.size <= 32
  proved require stored.size == tile_blocks, holds(words, base, stored)

  claim has_climbed(old sums, steps, stored, sums)

  low_width = words.size - 16
  var lows = zeros
  unpack_plane(words[16..], edit lows)
  for step in steps {
    code = code_of(step, base, words.size)
    high_limit = as_unpacked(code >> low_width, 16)
    low_limit = as_unpacked(code & ((1 << low_width) - 1), low_width)
    prove every block in 0..tile_blocks {
      every k in 0..lanes {
        (carried(words[block][k], lows[block][k], low_limit) > high_limit)
          == (stored[block][k] > step.above)
      }
    } by {
      wide_test_is_right(words, base, stored, block, k, lows[block][k], step)
    }

    ahead.load_two_vectors()
    add_where(
      step.rise,
      edit sums,
      (block, k) => carried(words[block][k], lows[block][k], low_limit) > high_limit,
    )
  }
}

inline fn jump(
  steps: [Step],
  base: i32,
  words: [Vector],
  stored: ProofOnly<List<Cells>>,
  edit sums: Tile,
) {
  require 1 <= words.size <= 32, 0 < steps.size <= max_rows
  proved require stored.size == tile_blocks, holds(words, base, stored), is_staircase(steps)

  claim has_climbed(old sums, steps, stored, sums)

  var heights = zeros
  find_heights(steps, base, words, stored, edit heights)
  for block in 0..tile_blocks {
    for k in 0..lanes { sums[block][k] = sums[block][k] +% heights[block][k] }
  }

  prove every block in 0..tile_blocks {
    every k in 0..lanes {
      sums[block][k] == climbed((old sums)[block][k], steps, stored[block][k])
    }
  } by {
    start_only_adds((old sums)[block][k], 0, steps, stored[block][k])
  }
}

// This isn't inline, so that cards with few ranges keep their sums in registers.
simd fn find_heights(
  steps: [Step],
  base: i32,
  words: [Vector],
  stored: ProofOnly<List<Cells>>,
  edit heights: Tile,
) {
  require 1 <= words.size <= 32, 0 < steps.size <= max_rows
  proved require stored.size == tile_blocks, holds(words, base, stored), is_staircase(steps)

  claim has_climbed(zeros, steps, stored, heights)

  simd512.enable()
  var cells = [[missing_cell; lanes]; tile_blocks]
  packing.unpack(words, base, stored, edit cells)
  for block in 0..tile_blocks { heights[block] = bisect(steps, cells[block]) }
}

// The height of the last step that each cell is above.
simd fn bisect(steps: [Step], cells: Cells) -> Vector {
  require 0 < steps.size <= max_rows
  proved require is_staircase(steps)

  claim every k in 0..lanes { result[k] == climbed(0, steps, cells[k]) }

  simd.enable_gathers()
  simd512.enable()
  var at = [i32(0); lanes], left: Size = steps.size
  while left > 1 {
    invariant every k in 0..lanes { 0 <= at[k] and at[k] + left <= steps.size }
    invariant every k in 0..lanes { stops_among(steps, cells[k], at[k], left) }
    decreases left

    half = left / 2
    for k in 0..lanes {
      middle = at[k] + i32(half)
      at[k] = if cells[k] > steps[middle].above { middle } else { at[k] }
    }

    left -= half
  }

  var heights = [u16(0); lanes]
  for k in 0..lanes {
    step = steps[at[k]]
    heights[k] = if cells[k] > step.above { step.height } else { 0 }
  }

  prove every k in 0..lanes { heights[k] == climbed(0, steps, cells[k]) } by {
    climb_reaches_height(steps, cells[k], at[k])
  }

  heights
}

inline fn add_where(rise: u16, edit sums: Tile, is_above: fn(Int, Int) -> Bool) {
  claim every block in 0..tile_blocks {
    every k in 0..lanes {
      sums[block][k]
        == if is_above(block, k) { (old sums)[block][k] +% rise } else { (old sums)[block][k] }
    }
  }

  for block in 0..tile_blocks {
    for k in 0..lanes {
      sums[block][k] = if is_above(block, k) { sums[block][k] +% rise } else { sums[block][k] }
    }
  }
}

// A wide code's first plane, plus 1 if its second is above the limit.
inline fn carried(high: u16, low: u16, low_limit: i16) -> i16 {
  if i16.wrap(low) > low_limit { i16.wrap(high) +% 1 } else { i16.wrap(high) }
}

// The greatest code that doesn't climb a step. The step may be below all the chunk's numbers, which
// leaves only the missing code, or above them all.
inline fn code_of(step: Step, base: i32, width: Width) -> Int {
  (Int(step.above) - base).clamp(0, (1 << width) - 1)
}

// The greatest lane that a plane's code can be unpacked as.
inline fn as_unpacked(code: Int, width: PlaneWidth) -> i16 {
  proved require 0 <= code < 1 << width

  claim never panics

  i16(((code + 1) << (16 - width)) - 1 - 0x8000)
}
