// The vector loops that score a chunk, with one signup in each 16-bit lane.
//
// A fact's table is a staircase. A lane starts at the `missing` row, and climbs each step that its
// value is above. Lanes are meant to wrap on the way, and only have to fit once they've arrived.
import ./facts { Fact }
import ./packing {
  PlaneWidth, Row, Tile, Width, missing_cell, chunk_size, lanes, tile_rows, unpack_plane, zeros,
}
import ./ranking { max_reasons }
import ./segments { Ahead, Chunk }

// `rise` is added for each cell that's greater than `above`. A missing cell is above no step.
pub data Step { above: i32, rise: u16 }

// How to find a number for one fact, such as its points.
pub data Lookup { column: Size, if_missing: u16, steps: List<Step> }

// Makes the lookup that gives `numbers[0]` if a fact is missing, and then one number for each
// range.
pub fn Lookup.new(column: Size, fact: Fact, numbers: [u16]) -> Lookup {
  require numbers.size == fact.bands.size + 1

  var steps = List<Step>()
  for i, band in fact.bands {
    above = if i == 0 { missing_cell } else { i32(band.range.low - 1) }
    if numbers[i + 1] != numbers[i] {
      steps.push(Step { above, rise: numbers[i + 1] -% numbers[i] })
    }
  }

  Lookup { column, if_missing: numbers[0], steps }
}

// Sets each lane to the sum of the lookups' numbers for its signup.
pub simd fn look_up(lookups: [Lookup], chunk: Chunk, edit out: Tile) {
  var start: u16 = 0
  for lookup in lookups { start = start +% lookup.if_missing }
  var sums = [[start; lanes]; tile_rows], ahead = chunk.reading_ahead()
  for lookup in lookups { climb(lookup, chunk, edit sums, edit ahead) }
  for row in 0..tile_rows { out[row] = sums[row] }
}

// Each lane's three greatest keys so far, with the greatest first, and the sum of their points.
pub data Progress { greatest: [Tile; max_reasons] = [zeros; max_reasons], sums: Tile = zeros }

// Looks up keys, which have a rank in their low bits and may have points above that.
pub simd fn rank(lookups: [Lookup], chunk: Chunk, rank_bits: Int, edit progress: Progress) {
  require 0 <= rank_bits <= 16

  // With 16 bits of rank there are no points, and the sums aren't used.
  shift = min(rank_bits, 15)
  var ahead = chunk.reading_ahead()
  for lookup in lookups {
    var keys = [[lookup.if_missing; lanes]; tile_rows]
    climb(lookup, chunk, edit keys, edit ahead)
    keep(keys, shift, edit progress)
  }
}

inline fn keep(keys: Tile, shift: Int, edit progress: Progress) {
  require 0 <= shift < 16

  for row in 0..tile_rows {
    var first = progress.greatest[0][row], second = progress.greatest[1][row]
    var third = progress.greatest[2][row], sums = progress.sums[row]
    for k in 0..lanes {
      third[k] = max(third[k], min(second[k], keys[row][k]))
      second[k] = max(second[k], min(first[k], keys[row][k]))
      first[k] = max(first[k], keys[row][k])

      // This can't wrap, as there are fewer facts than ranks.
      sums[k] = sums[k] +% (keys[row][k] >> shift)
    }

    progress.greatest[0][row] = first
    progress.greatest[1][row] = second
    progress.greatest[2][row] = third
    progress.sums[row] = sums
  }
}

inline fn climb(lookup: Lookup, chunk: Chunk, edit sums: Tile, edit ahead: Ahead) {
  (words, base) = (chunk.words_of(lookup.column), chunk.base(lookup.column))
  if words.size <= 16 {
    climb_narrow(lookup.steps, base, words, edit sums, edit ahead)
  } else {
    climb_wide(lookup.steps, base, words, edit sums, edit ahead)
  }
}

inline fn climb_narrow(steps: [Step], base: i32, words: [Row], edit sums: Tile, edit ahead: Ahead) {
  require 1 <= words.size <= 16

  var codes = [[u16(0); lanes]; tile_rows]
  unpack_plane(words, edit codes)
  for step in steps {
    limit = as_unpacked(code_of(step, base, words.size), words.size)
    rise = step.rise
    ahead.load_two_rows()
    for row in 0..tile_rows {
      for k in 0..lanes {
        is_above = i16.wrap(codes[row][k]) > limit
        sums[row][k] = if is_above { sums[row][k] +% rise } else { sums[row][k] }
      }
    }
  }
}

inline fn climb_wide(steps: [Step], base: i32, words: [Row], edit sums: Tile, edit ahead: Ahead) {
  require 17 <= words.size <= 32

  low_width = words.size - 16
  var lows = [[u16(0); lanes]; tile_rows]
  unpack_plane(words[16..], edit lows)
  for step in steps {
    code = code_of(step, base, words.size)
    high_limit = as_unpacked(code >> low_width, 16)
    low_limit = as_unpacked(code & ((1 << low_width) - 1), low_width)
    rise = step.rise
    ahead.load_two_rows()
    for row in 0..tile_rows {
      for k in 0..lanes {
        high = i16.wrap(words[row][k])
        carried = if i16.wrap(lows[row][k]) > low_limit { high +% 1 } else { high }
        sums[row][k] = if carried > high_limit { sums[row][k] +% rise } else { sums[row][k] }
      }
    }
  }
}

// The greatest code that doesn't climb a step. The step may be below all the chunk's numbers, which
// leaves only the missing code, or above them all.
inline fn code_of(step: Step, base: i32, width: Width) -> Int {
  (Int(step.above) - base).clamp(0, (1 << width) - 1)
}

// The greatest lane that a plane's code can be unpacked as.
inline fn as_unpacked(code: Int, width: PlaneWidth) -> i16 {
  i16(((code + 1) << (16 - width)) - 1 - 0x8000)
}

pub simd fn set_totals(floor: i32, sums: Tile, edit totals: [i32]) {
  require totals.size == chunk_size

  for row in 0..tile_rows {
    for k in 0..lanes { totals[row * lanes + k] = floor +% i32(sums[row][k]) }
  }
}

pub simd fn add_to_totals(sums: Tile, edit totals: [i32]) {
  require totals.size == chunk_size

  // This can't wrap, as a card has at most 2^15 facts, each of at most 2^15 points.
  for row in 0..tile_rows {
    for k in 0..lanes {
      totals[row * lanes + k] = totals[row * lanes + k] +% i32(sums[row][k])
    }
  }
}

// One byte of each reason's rank, for a block's signups.
pub type RankBytes = [[u8; lanes]; max_reasons]

// Saves each block's low bytes, and then its high bytes if `out` has room for those.
pub simd fn save_ranks(greatest: [Tile; max_reasons], rank_bits: Int, edit out: [RankBytes]) {
  require 0 <= rank_bits <= 16, out.size == tile_rows or out.size == 2 * tile_rows

  mask = u16((1 << rank_bits) - 1)
  for row in 0..tile_rows {
    if out.size == tile_rows {
      save_byte(greatest, row, mask, 0, edit out[row])
    } else {
      save_byte(greatest, row, mask, 0, edit out[2 * row])
      save_byte(greatest, row, mask, 8, edit out[2 * row + 1])
    }
  }
}

inline fn save_byte(
  keys: [Tile; max_reasons],
  row: Int,
  mask: u16,
  shift: Int,
  edit out: RankBytes,
) {
  for i in 0..max_reasons {
    for k in 0..lanes { out[i][k] = u8.wrap((keys[i][row][k] & mask) >> shift) }
  }
}
