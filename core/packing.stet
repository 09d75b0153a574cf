// Packs one fact of a chunk of signups into as few bits as its values there need.
//
// A cell is stored as a code, which is 0 if it's missing, and otherwise its distance above a base
// that's just below the chunk's least number. Codes of up to 16 bits make one plane. Wider ones
// make two, the first with their top 16 bits and the second with the rest. A plane of w bits takes
// w vectors of words, and each lane of those has 16 codes, one after another from the top bit down.
part proofs/packing

import ./facts { max_edge }

pub const lanes = 32
pub const tile_blocks = 16
pub const chunk_size = lanes * tile_blocks

// One fact of each signup in a block of `lanes` signups.
pub type Cells = [i32; lanes]

// A 16-bit word in each lane.
pub type Vector = [u16; lanes]

// A number for each signup in a chunk, with a vector for each of its blocks.
pub type Tile = [Vector; tile_blocks]
pub const zeros: Tile = [[0; lanes]; tile_blocks]

// The lane of the signup at this position in a chunk.
pub spec fn lane(tile: Tile, at: Int) -> u16 {
  require 0 <= at < chunk_size

  tile[at / lanes][at % lanes]
}

// This is below the cell of every number, so no range can hold it.
pub const missing_cell: i32 = -2_147_483_648

// No card can tell a number beyond these from these, since no range ends out there.
pub const lowest_cell = -max_edge
pub const highest_cell = max_edge + 1

// The bits in a code, and in a plane.
pub type Width = Int where 1 <= it <= 32
pub type PlaneWidth = Int where 1 <= it <= 16

// A plane's top bit is stored flipped, so that it can be compared as a signed number, as AVX2
// needs.
const sign: u16 = 0x8000

// The cells `blocks[column]`, `blocks[column + stride]` and so on, filled up with missing ones.
pub spec fn column_of(blocks: [Cells], column: Int, stride: Int) -> [Cells] {
  opaque

  claim result.size == tile_blocks
  claim every block in 0..tile_blocks {
    result[block] == (blocks.get(column + block * stride) else [missing_cell; lanes])
  }

  range_list(0, tile_blocks)
    .map(block => blocks.get(column + block * stride) else [missing_cell; lanes])
}

pub spec fn code_for(cell: i32, base: i32) -> Int { max(Int(cell) - base, 0) }

// Whether only a missing cell gets the code 0, and every code fits the width.
pub spec fn fit(cells: [Cells], base: i32, width: Int) -> Bool {
  cells.size == tile_blocks and 1 <= width <= 32 and every block in 0..tile_blocks {
    every k in 0..lanes {
      (cells[block][k] == missing_cell or cells[block][k] > base)
        and code_for(cells[block][k], base) < code_limit(width)
    }
  }
}

// A wide code's first plane stays below 0xffff, so that a lookup can add 1 to it.
pub spec fn code_limit(width: Int) -> Int {
  require 1 <= width <= 32

  if width <= 16 { 1 << width } else { 0xffff << (width - 16) }
}

// Whether `words` has all of these cells.
pub spec fn holds(words: [Vector], base: i32, cells: [Cells]) -> Bool {
  opaque

  fit(cells, base, words.size) and every block in 0..tile_blocks {
    every k in 0..lanes { code_in(words, block, k) == code_for(cells[block][k], base) }
  }
}

pub spec fn code_in(words: [Vector], block: Int, k: Int) -> Int {
  require 1 <= words.size <= 32, 0 <= k < lanes

  if words.size <= 16 { return plane_code(words, block, k) }
  (plane_code(words[..16], block, k) << (words.size - 16)) + plane_code(words[16..], block, k)
}

pub spec fn plane_code(words: [Vector], block: Int, k: Int) -> Int {
  require 1 <= words.size <= 16, 0 <= k < lanes

  field(lane_of(words, k), block * words.size, words.size)
}

// Returns the base and the width for a column's cells.
pub inline fn measure(blocks: [Cells], column: Size, stride: Size) -> (i32, Width) {
  require stride > 0
  proved require blocks.size <= tile_blocks * stride
  proved require every cells in column_of(blocks, column, stride) {
    every k in 0..lanes {
      cells[k] == missing_cell or lowest_cell <= cells[k] <= highest_cell
    }
  }

  spec all = column_of(blocks, column, stride)

  claim fit(all, result.0, result.1)

  var below = [i32.max_value(); lanes], highest = [missing_cell; lanes]
  var at: Int = column
  spec var done = 0
  while at < blocks.size {
    invariant 0 <= done <= tile_blocks and at == column + done * stride
    invariant every k in 0..lanes { below[k] >= lowest_cell - 1 and highest[k] <= highest_cell }
    invariant every block in 0..done {
      every k in 0..lanes {
        all[block][k] == missing_cell or below[k] < all[block][k] <= highest[k]
      }
    }

    decreases blocks.size - at

    cells = blocks[at]
    for k in 0..lanes {
      // A missing cell is meant to wrap, so that it's never the least.
      below[k] = min(below[k], cells[k] -% 1)
      highest[k] = max(highest[k], cells[k])
    }

    at += stride
    spec done += 1
  }

  var base = i32.max_value(), top = missing_cell
  for k in 0..lanes {
    invariant base >= lowest_cell - 1 and every j in 0..k { base <= below[j] }

    base = min(base, below[k])
  }

  for k in 0..lanes {
    invariant top <= highest_cell and every j in 0..k { top >= highest[j] }

    top = max(top, highest[k])
  }

  (base, width_for(max(Int(top) - base, 1)))
}

inline fn width_for(code: Int) -> Width {
  proved require 1 <= code <= highest_cell - lowest_cell + 1

  claim code < code_limit(result)

  if code <= 0xffff { code.bit_width() } else { (code + (code >> 15)).bit_width() }
}

// Packs the cells that were measured into `words`, which has a vector for each bit of their width.
pub inline fn pack(blocks: [Cells], column: Size, stride: Size, base: i32, edit words: [Vector]) {
  require 1 <= words.size <= 32
  proved require fit(column_of(blocks, column, stride), base, words.size)

  spec all = column_of(blocks, column, stride)

  claim holds(words, base, all)

  if words.size <= 16 {
    pack_plane(blocks, column, stride, base, 0, edit words)
  } else {
    pack_plane(blocks, column, stride, base, words.size - 16, edit words[..16])
    pack_plane(blocks, column, stride, base, 0, edit words[16..])
  }

  proof planes_hold_cells(words, base, all)
}

// Packs as many of each code's bits as `words` has vectors, starting at `lowest_bit`.
inline fn pack_plane(
  blocks: [Cells],
  column: Size,
  stride: Size,
  base: i32,
  lowest_bit: Int,
  edit words: [Vector],
) {
  require 1 <= words.size <= 16, 0 <= lowest_bit <= 16

  spec all = column_of(blocks, column, stride)

  claim is_plane(words, base, all, lowest_bit)

  width = words.size
  var word = [u16(0); lanes], used = 0, filled = 0, at: Int = column
  for _done in 0..tile_blocks {
    invariant at == column + _done * stride
    invariant 0 <= used < 16 and 0 <= filled <= width and 16 * filled + used == _done * width
    invariant every k in 0..lanes {
      is_written(
        lane_of(words, k)[..filled],
        word[k],
        used,
        width,
        parts_of(all, k, base, lowest_bit, width)[.._done],
      )
    }

    bits = top_bits(blocks, at, base, lowest_bit, width)
    spec (was, unfinished, full) = (words, word, filled)
    prove filled < width
    prove every k in 0..lanes {
      bits[k] == as_top_bits(parts_of(all, k, base, lowest_bit, width)[_done], width)
    }

    for k in 0..lanes { word[k] |= bits[k] >> used }
    if used + width >= 16 {
      words[filled] = word
      filled += 1
      for k in 0..lanes { word[k] = (bits[k] <<% 1) <<% (15 - used) }
    }

    prove every k in 0..lanes {
      is_written(
        lane_of(words, k)[..filled],
        word[k],
        (used + width) % 16,
        width,
        parts_of(all, k, base, lowest_bit, width)[.._done + 1],
      )
    } by {
      one_more_is_written(
        lane_of(was, k)[..full],
        unfinished[k],
        used,
        width,
        parts_of(all, k, base, lowest_bit, width),
        _done,
        lane_of(words, k)[..filled],
        word[k],
      )
    }

    used = (used + width) % 16
    at += stride
  }

  prove every k in 0..lanes {
    every i in 0..tile_blocks {
      plane_code(words, i, k) == parts_of(all, k, base, lowest_bit, width)[i]
    }
  } by {
    all_are_written(lane_of(words, k), word[k], parts_of(all, k, base, lowest_bit, width))
  }
}

// One block's part of a plane, in the top bits of each lane.
inline fn top_bits(
  blocks: [Cells],
  at: Int,
  base: i32,
  lowest_bit: Int,
  width: PlaneWidth,
) -> Vector {
  require at >= 0, 0 <= lowest_bit <= 16

  claim every k in 0..lanes {
    cell = if at < blocks.size { blocks[at][k] } else { missing_cell }
    result[k] == as_top_bits(part_of(code_for(cell, base), lowest_bit, width), width)
  }

  var bits = [sign; lanes]
  if at < blocks.size {
    cells = blocks[at]
    for k in 0..lanes {
      code = u32.wrap(max(cells[k], base) -% base)
      bits[k] = (u16.wrap(code >> lowest_bit) <<% (16 - width)) ^ sign
      prove bits[k] == as_top_bits(part_of(code, lowest_bit, width), width) by bits
    }
  }

  bits
}

// Puts each of a plane's codes in the top bits of a lane. The bits below it are left as they come.
pub inline fn unpack_plane(words: [Vector], edit tile: Tile) {
  proved require 1 <= words.size <= 16

  claim is_unpacked(words, tile)

  // Each width gets its own code, with constant shifts.
  match words.size {
    1 => unpack_as<1>(words, edit tile)
    2 => unpack_as<2>(words, edit tile)
    3 => unpack_as<3>(words, edit tile)
    4 => unpack_as<4>(words, edit tile)
    5 => unpack_as<5>(words, edit tile)
    6 => unpack_as<6>(words, edit tile)
    7 => unpack_as<7>(words, edit tile)
    8 => unpack_as<8>(words, edit tile)
    9 => unpack_as<9>(words, edit tile)
    10 => unpack_as<10>(words, edit tile)
    11 => unpack_as<11>(words, edit tile)
    12 => unpack_as<12>(words, edit tile)
    13 => unpack_as<13>(words, edit tile)
    14 => unpack_as<14>(words, edit tile)
    15 => unpack_as<15>(words, edit tile)
    else => unpack_as<16>(words, edit tile)
  }
}

pub spec fn is_unpacked(words: [Vector], tile: [Vector]) -> Bool {
  require 1 <= words.size <= 16, tile.size == tile_blocks

  every block in 0..tile_blocks {
    every k in 0..lanes {
      from_top_bits(tile[block][k], words.size) == plane_code(words, block, k)
    }
  }
}

inline fn unpack_as<width>(words: [Vector], edit tile: Tile) {
  require words.size == width

  claim is_unpacked(words, tile)

  for block in 0..tile_blocks {
    invariant every i in 0..block {
      every k in 0..lanes { from_top_bits(tile[i][k], width) == plane_code(words, i, k) }
    }

    (at, used) = (block * width / 16, block * width % 16)
    var bits = words[at]
    for k in 0..lanes { bits[k] = bits[k] <<% used }
    if used + width > 16 {
      next = words[at + 1]
      for k in 0..lanes { bits[k] |= next[k] >> (16 - used) }
    }

    prove every k in 0..lanes { from_top_bits(bits[k], width) == plane_code(words, block, k) } by {
      shifts_read_field(lane_of(words, k), block * width, width, bits[k])
    }

    tile[block] = bits
  }
}

// Gives back the cells that were packed.
pub inline fn unpack(
  words: [Vector],
  base: i32,
  stored: ProofOnly<List<Cells>>,
  edit cells: [Cells; tile_blocks],
) {
  require 1 <= words.size <= 32
  proved require stored.size == tile_blocks, holds(words, base, stored)

  claim every block in 0..tile_blocks {
    every k in 0..lanes { cells[block][k] == stored[block][k] }
  }

  var highs = zeros, lows = zeros
  unpack_plane(words[..min(words.size, 16)], edit highs)
  if words.size > 16 { unpack_plane(words[16..], edit lows) }
  for block in 0..tile_blocks {
    var own = [missing_cell; lanes]
    for k in 0..lanes {
      invariant every j in 0..k { own[j] == stored[block][j] }

      own[k] = cell_from(joined_code(highs[block][k], lows[block][k], words.size), base)
      proof planes_give_cell(words, base, stored, block, k, highs[block][k], lows[block][k])
    }

    cells[block] = own
  }
}

// The cell that a code stands for.
pub inline fn cell_from(code: u32, base: i32) -> i32 {
  // A code may be above the greatest i32, though its cell never is.
  if code == 0 { missing_cell } else { base +% i32.wrap(code) }
}

// `high` and `low` are a lane of each unpacked plane. A code of up to 16 bits takes none of `low`.
inline fn joined_code(high: u16, low: u16, width: Width) -> u32 {
  (high_width, low_width) = (min(width, 16), max(width - 16, 0))
  ((u32(high ^ sign) >> (16 - high_width)) <<% low_width) | (u32(low ^ sign) >> (16 - low_width))
}

// The code of the signup at this position in the chunk.
pub inline fn code_at(words: [Vector], at: Size) -> Int {
  proved require 1 <= words.size <= 32, at < chunk_size

  claim result == code_in(words, at / lanes, at % lanes)

  if words.size <= 16 { return plane_at(words, at) }
  (plane_at(words[..16], at) << (words.size - 16)) | plane_at(words[16..], at)
}

inline fn plane_at(words: [Vector], at: Size) -> Int {
  require 1 <= words.size <= 16
  proved require at < chunk_size

  claim result == plane_code(words, at / lanes, at % lanes)

  (first_bit, lane) = (at / lanes * words.size, at % lanes)
  (first, last) = (words[first_bit / 16][lane], words[(first_bit + words.size - 1) / 16][lane])
  bits = u16.wrap((((u32(first) << 16) | last) <<% (first_bit % 16)) >> 16)
  (bits ^ sign) >> (16 - words.size)
}
