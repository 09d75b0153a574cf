// Packs one fact of a chunk of signups into as few bits as its values there need.
//
// A cell is stored as a code, which is 0 if it's missing, and otherwise its distance above a base
// that's just below the chunk's least number. Codes of up to 16 bits make one plane. Wider ones
// make two, the first with their top 16 bits and the second with the rest. A plane of w bits takes
// w rows of words, and each lane of those has 16 codes, one after another from the top bit down.
import ./facts { max_edge }

pub const lanes = 32
pub const tile_rows = 16
pub const chunk_size = lanes * tile_rows

// One fact of each signup in a block of `lanes` signups.
pub type Cells = [i32; lanes]
pub type Row = [u16; lanes]

// A number for each signup in a chunk.
pub type Tile = [Row; tile_rows]
pub const zeros: Tile = [[0; lanes]; tile_rows]

// This is below the cell of every number, so no range can hold it.
pub const missing_cell: i32 = -2_147_483_648

// No card can tell a number beyond these from these, since no range ends out there.
pub const lowest_cell = -max_edge
pub const highest_cell = max_edge + 1

// The bits in a code, and in a plane.
pub type Width = Int where 1 <= it <= 32
pub type PlaneWidth = Int where 1 <= it <= 16

// A plane's top bit is stored flipped, so that it can be compared as a signed number, as AVX2
// needs.
const sign: u16 = 0x8000

// Returns the base and the width for the cells `blocks[column]`, `blocks[column + stride]` and so
// on.
pub inline fn measure(blocks: [Cells], column: Size, stride: Size) -> (i32, Width) {
  require stride > 0

  var below = [i32.max_value(); lanes], highest = [missing_cell; lanes]
  var at = column
  while at < blocks.size {
    decreases blocks.size - at

    cells = blocks[at]
    for k in 0..lanes {
      // A missing cell is meant to wrap, so that it's never the least.
      below[k] = min(below[k], cells[k] -% 1)
      highest[k] = max(highest[k], cells[k])
    }

    at += stride
  }

  var base = i32.max_value(), top = missing_cell
  for k in 0..lanes { base = min(base, below[k]) }
  for k in 0..lanes { top = max(top, highest[k]) }

  // The second term keeps a wide code's first plane below 0xffff, so that the kernel can add 1 to
  // it.
  code = max(Int(top) - base, 1)
  (base, if code <= 0xffff { code.bit_width() } else { (code + (code >> 15)).bit_width() })
}

// Packs the cells that were measured into `words`, which has a row for each bit of their width.
pub inline fn pack(blocks: [Cells], column: Size, stride: Size, base: i32, edit words: [Row]) {
  require 1 <= words.size <= 32

  if words.size <= 16 {
    pack_plane(blocks, column, stride, base, 0, edit words)
  } else {
    pack_plane(blocks, column, stride, base, words.size - 16, edit words[..16])
    pack_plane(blocks, column, stride, base, 0, edit words[16..])
  }
}

// Packs as many of each code's bits as `words` has rows, starting at `lowest_bit`.
inline fn pack_plane(
  blocks: [Cells],
  column: Size,
  stride: Size,
  base: i32,
  lowest_bit: Int,
  edit words: [Row],
) {
  require 1 <= words.size <= 16, 0 <= lowest_bit <= 16

  width = words.size
  var word = [u16(0); lanes], used = 0, row = 0, at = column
  for _ in 0..tile_rows {
    var bits = [sign; lanes]
    if at < blocks.size {
      cells = blocks[at]
      for k in 0..lanes {
        code = u32.wrap(max(cells[k], base) -% base)
        bits[k] = (u16.wrap(code >> lowest_bit) <<% (16 - width)) ^ sign
      }
    }

    for k in 0..lanes { word[k] |= bits[k] >> used }
    if used + width >= 16 {
      words[row] = word
      row += 1
      for k in 0..lanes { word[k] = (bits[k] <<% 1) <<% (15 - used) }
    }

    used = (used + width) % 16
    at += stride
  }
}

// Puts each of a plane's codes in the top bits of a lane. The bits below it are left as they come.
pub inline fn unpack_plane(words: [Row], edit tile: Tile) {
  // Each width gets its own code, with constant shifts.
  match words.size {
    1 => unpack_as<1>(words, edit tile)
    2 => unpack_as<2>(words, edit tile)
    3 => unpack_as<3>(words, edit tile)
    4 => unpack_as<4>(words, edit tile)
    5 => unpack_as<5>(words, edit tile)
    6 => unpack_as<6>(words, edit tile)
    7 => unpack_as<7>(words, edit tile)
    8 => unpack_as<8>(words, edit tile)
    9 => unpack_as<9>(words, edit tile)
    10 => unpack_as<10>(words, edit tile)
    11 => unpack_as<11>(words, edit tile)
    12 => unpack_as<12>(words, edit tile)
    13 => unpack_as<13>(words, edit tile)
    14 => unpack_as<14>(words, edit tile)
    15 => unpack_as<15>(words, edit tile)
    else => unpack_as<16>(words, edit tile)
  }
}

inline fn unpack_as<width>(words: [Row], edit tile: Tile) {
  require words.size == width

  for row in 0..tile_rows {
    (at, used) = (row * width / 16, row * width % 16)
    var bits = words[at]
    for k in 0..lanes { bits[k] = bits[k] <<% used }
    if used + width > 16 {
      next = words[at + 1]
      for k in 0..lanes { bits[k] |= next[k] >> (16 - used) }
    }

    tile[row] = bits
  }
}

// The code of the signup at this position in the chunk.
pub inline fn code_at(words: [Row], at: Size) -> Int {
  if words.size <= 16 { return plane_at(words, at) }
  (plane_at(words[..16], at) << (words.size - 16)) | plane_at(words[16..], at)
}

inline fn plane_at(words: [Row], at: Size) -> Int {
  require 1 <= words.size <= 16

  (first_bit, lane) = (at / lanes * words.size, at % lanes)
  (first, last) = (words[first_bit / 16][lane], words[(first_bit + words.size - 1) / 16][lane])
  bits = u16.wrap((((u32(first) << 16) | last) <<% (first_bit % 16)) >> 16)
  (bits ^ sign) >> (16 - words.size)
}
