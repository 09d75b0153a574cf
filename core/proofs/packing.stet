// Why packing keeps every code. Each lane of a plane is a stream of bits, and is proved by itself.
part of packing

spec fn lane_of(words: [Vector], k: Int) -> [u16] {
  opaque

  require 0 <= k < lanes

  claim result.size == words.size and every i in 0..words.size { result[i] == words[i][k] }

  words.map(vector => vector[k])
}

spec fn as_top_bits(code: Int, width: Int) -> u16 {
  require 1 <= width <= 16

  (u16.wrap(code) <<% (16 - width)) ^ sign
}

pub spec fn from_top_bits(bits: u16, width: Int) -> Int {
  require 1 <= width <= 16

  Int((bits ^ sign) >> (16 - width))
}

// The code that starts `used` bits into one word, and may end in the next.
spec fn field_across(first: u16, last: u16, used: Int, width: Int) -> Int {
  require 0 <= used < 16, 1 <= width <= 16

  from_top_bits(u16.wrap((((u32(first) << 16) | last) <<% used) >> 16), width)
}

// The code that starts at this bit of a stream.
spec fn field(stream: [u16], start: Int, width: Int) -> Int {
  opaque

  require 1 <= width <= 16

  claim 0 <= result < 1 << width

  if start < 0 or start + width > 16 * stream.size { return 0 }
  field_across(stream[start / 16], stream[(start + width - 1) / 16], start % 16, width)
}

spec fn part_of(code: Int, lowest_bit: Int, width: Int) -> Int {
  require 0 <= lowest_bit <= 16, 1 <= width <= 16

  (code >> lowest_bit) & ((1 << width) - 1)
}

// What one lane of a plane should have.
spec fn parts_of(cells: [Cells], k: Int, base: i32, lowest_bit: Int, width: Int) -> [Int] {
  opaque

  require 0 <= k < lanes, 0 <= lowest_bit <= 16, 1 <= width <= 16

  claim result.size == cells.size
  claim every i in 0..cells.size {
    result[i] == part_of(code_for(cells[i][k], base), lowest_bit, width)
  }

  claim every code in result { 0 <= code < 1 << width }

  cells.map(own => part_of(code_for(own[k], base), lowest_bit, width))
}

spec fn is_plane(words: [Vector], base: i32, cells: [Cells], lowest_bit: Int) -> Bool {
  require 1 <= words.size <= 16, cells.size == tile_blocks, 0 <= lowest_bit <= 16

  every k in 0..lanes {
    every block in 0..tile_blocks {
      plane_code(words, block, k) == parts_of(cells, k, base, lowest_bit, words.size)[block]
    }
  }
}

// Whether the finished words, and then the top `used` bits of `word`, have just these codes.
spec fn is_written(finished: [u16], word: u16, used: Int, width: Int, codes: [Int]) -> Bool {
  opaque

  0 <= used < 16
    and 1 <= width <= 16
    and word <<% used == 0
    and 16 * finished.size + used == codes.size * width
    and every i in 0..codes.size { field(finished + [word], i * width, width) == codes[i] }
}

proof fn one_more_is_written(
  finished: [u16],
  word: u16,
  used: Int,
  width: Int,
  codes: [Int],
  done: Int,
  now_finished: [u16],
  now_word: u16,
) {
  require 0 <= used < 16, 1 <= width <= 16, 0 <= done < codes.size, 0 <= codes[done] < 1 << width
  require is_written(finished, word, used, width, codes[..done])

  bits = as_top_bits(codes[done], width)

  require if used + width >= 16 {
    now_finished == finished + [word | (bits >> used)] and now_word == (bits <<% 1) <<% (15 - used)
  } else {
    now_finished == finished and now_word == word | (bits >> used)
  }

  claim is_written(now_finished, now_word, (used + width) % 16, width, codes[..done + 1])

  new_code_reads_back(word, used, width, u16(codes[done]))

  prove every i in 0..done {
    field(now_finished + [now_word], i * width, width) == codes[i]
  } by {
    earlier_field_stays(finished, word, used, bits, now_finished + [now_word], i * width, width)
  }
}

proof fn new_code_reads_back(word: u16, used: Int, width: Int, code: u16) {
  require 0 <= used < 16, 1 <= width <= 16, 0 <= code < 1 << width, word <<% used == 0

  bits = as_top_bits(code, width)
  (filled, next) = (word | (bits >> used), (bits <<% 1) <<% (15 - used))

  claim field_across(filled, if used + width > 16 { next } else { filled }, used, width)
    == code by bits
  claim if used + width >= 16 {
    next <<% (used + width - 16) == 0
  } else {
    filled <<% (used + width) == 0
  } by bits
}

proof fn earlier_field_stays(
  finished: [u16],
  word: u16,
  used: Int,
  bits: u16,
  now: [u16],
  start: Int,
  width: Int,
) {
  require 0 <= used < 16, 1 <= width <= 16, 0 <= start, start + width <= 16 * finished.size + used
  require now.size > finished.size,
    now[..finished.size] == finished,
    now[finished.size] == word | (bits >> used)

  claim field(now, start, width) == field(finished + [word], start, width)

  later_bits_are_ignored(now[start / 16], word, used, bits, start % 16, width)
}

proof fn later_bits_are_ignored(
  first: u16,
  word: u16,
  used: Int,
  bits: u16,
  start: Int,
  width: Int,
) {
  require 0 <= used < 16, 0 <= start < 16, 1 <= width <= 16

  filled = word | (bits >> used)

  claim if start + width <= used {
    field_across(filled, filled, start, width) == field_across(word, word, start, width)
  } by bits

  claim if start + width <= 16 + used {
    field_across(first, filled, start, width) == field_across(first, word, start, width)
  } by bits
}

proof fn all_are_written(stream: [u16], word: u16, codes: [Int]) {
  require 1 <= stream.size <= 16,
    codes.size == tile_blocks,
    is_written(stream, word, 0, stream.size, codes)

  claim every i in 0..tile_blocks { field(stream, i * stream.size, stream.size) == codes[i] }
}

proof fn planes_hold_cells(words: [Vector], base: i32, cells: [Cells]) {
  require fit(cells, base, words.size)
  require if words.size <= 16 {
    is_plane(words, base, cells, 0)
  } else {
    is_plane(words[..16], base, cells, words.size - 16) and is_plane(words[16..], base, cells, 0)
  }

  claim holds(words, base, cells)

  prove every block in 0..tile_blocks {
    every k in 0..lanes { code_in(words, block, k) == code_for(cells[block][k], base) }
  } by {
    parts_make_code(code_for(cells[block][k], base), words.size)
  }
}

proof fn parts_make_code(code: Int, width: Int) {
  require 1 <= width <= 32, 0 <= code < 1 << 32, code < code_limit(width)

  claim if width <= 16 { part_of(code, 0, width) == code } by bits
  claim if width > 16 {
    (part_of(code, width - 16, 16) << (width - 16)) + part_of(code, 0, width - 16) == code
  } by bits
}

proof fn shifts_read_field(stream: [u16], start: Int, width: Int, bits: u16) {
  require 1 <= width <= 16, 0 <= start, start + width <= 16 * stream.size

  (at, used) = (start / 16, start % 16)

  require bits
    == if used + width > 16 {
      (stream[at] <<% used) | (stream[at + 1] >> (16 - used))
    } else {
      stream[at] <<% used
    }

  claim from_top_bits(bits, width) == field(stream, start, width)

  shifts_read_across(stream[at], stream[(start + width - 1) / 16], used, width)
}

proof fn shifts_read_across(first: u16, last: u16, used: Int, width: Int) {
  require 0 <= used < 16, 1 <= width <= 16

  bits = if used + width > 16 { (first <<% used) | (last >> (16 - used)) } else { first <<% used }

  claim from_top_bits(bits, width) == field_across(first, last, used, width) by bits
}

pub proof fn full_plane_is_unpacked(words: [Vector], block: Int, k: Int) {
  require words.size == 16, 0 <= block < tile_blocks, 0 <= k < lanes

  claim plane_code(words, block, k) == from_top_bits(words[block][k], 16)
}

proof fn planes_give_cell(
  words: [Vector],
  base: i32,
  stored: [Cells],
  block: Int,
  k: Int,
  high: u16,
  low: u16,
) {
  require 1 <= words.size <= 32,
    stored.size == tile_blocks,
    0 <= block < tile_blocks,
    0 <= k < lanes
  require holds(words, base, stored)
  require from_top_bits(high, min(words.size, 16))
    == plane_code(words[..min(words.size, 16)], block, k)
  require words.size <= 16
    or from_top_bits(low, words.size - 16) == plane_code(words[16..], block, k)

  claim cell_from(joined_code(high, low, words.size), base) == stored[block][k]

  planes_join(high, low, words.size)
  prove joined_code(high, low, words.size) == code_in(words, block, k)
}

proof fn planes_join(high: u16, low: u16, width: Int) {
  require 1 <= width <= 32

  claim joined_code(high, low, width)
    == if width <= 16 {
      from_top_bits(high, width)
    } else {
      (from_top_bits(high, 16) << (width - 16)) + from_top_bits(low, width - 16)
    }
}
