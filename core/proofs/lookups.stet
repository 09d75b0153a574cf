// Why each lane arrives at its signup's number, though it may wrap on the way.
part of lookups

spec fn has_climbed(start: Tile, steps: [Step], stored: [Cells], now: Tile) -> Bool {
  require stored.size == tile_blocks

  every block in 0..tile_blocks {
    every k in 0..lanes {
      now[block][k] == climbed(start[block][k], steps, stored[block][k])
    }
  }
}

// Whether the steps are in order, and each one's height is its rise above the one before.
spec fn is_staircase(steps: [Step]) -> Bool {
  opaque

  (every j in 0..steps.size {
    every i in 0..j { steps[i].above < steps[j].above }
  })
    and every i, step in steps {
      step.height == (steps.get(i - 1)?.height else 0) +% step.rise
    }
}

// Whether the last step that a cell climbs is among the `count` from `first` on. A cell that climbs
// none counts as stopping at step 0.
spec fn stops_among(steps: [Step], cell: i32, first: Int, count: Int) -> Bool {
  (first == 0 or (steps.get(first) is some(step) and cell > step.above))
    and if steps.get(first + count) is some(step) { cell <= step.above }
}

proof fn climb_reaches_height(steps: [Step], cell: i32, at: Int) {
  require is_staircase(steps), 0 <= at < steps.size, stops_among(steps, cell, at, 1)
  decreases steps.size

  claim climbed(0, steps, cell) == if cell > steps[at].above { steps[at].height } else { 0 }

  if steps.size > 1 {
    climb_reaches_height(steps[..steps.size - 1], cell, min(at, steps.size - 2))
  }
}

// Comparing a lane with a limit is the same as comparing their codes.
proof fn lanes_compare_as_codes(bits: u16, code: Int, width: Int) {
  require 1 <= width <= 16, 0 <= code < 1 << width

  claim (i16.wrap(bits) > as_unpacked(code, width)) == (from_top_bits(bits, width) > code)
}

proof fn narrow_test_is_right(
  words: [Vector],
  base: i32,
  stored: [Cells],
  block: Int,
  k: Int,
  bits: u16,
  step: Step,
) {
  require 1 <= words.size <= 16,
    stored.size == tile_blocks,
    0 <= block < tile_blocks,
    0 <= k < lanes
  require holds(words, base, stored),
    from_top_bits(bits, words.size) == packing.plane_code(words, block, k)

  code = code_of(step, base, words.size)

  claim (i16.wrap(bits) > as_unpacked(code, words.size)) == (stored[block][k] > step.above)

  codes_compare_as_cells(words, base, stored, block, k, step)
  lanes_compare_as_codes(bits, code, words.size)
}

proof fn codes_compare_as_cells(
  words: [Vector],
  base: i32,
  stored: [Cells],
  block: Int,
  k: Int,
  step: Step,
) {
  require 1 <= words.size <= 32,
    stored.size == tile_blocks,
    0 <= block < tile_blocks,
    0 <= k < lanes
  require holds(words, base, stored)

  code = packing.code_in(words, block, k)

  claim (code > code_of(step, base, words.size)) == (stored[block][k] > step.above)
  claim code < packing.code_limit(words.size)
}

proof fn wide_test_is_right(
  words: [Vector],
  base: i32,
  stored: [Cells],
  block: Int,
  k: Int,
  low: u16,
  step: Step,
) {
  require 17 <= words.size <= 32,
    stored.size == tile_blocks,
    0 <= block < tile_blocks,
    0 <= k < lanes
  require holds(words, base, stored),
    from_top_bits(low, words.size - 16) == packing.plane_code(words[16..], block, k)

  (code, low_width) = (code_of(step, base, words.size), words.size - 16)
  low_limit = as_unpacked(code & ((1 << low_width) - 1), low_width)

  claim (carried(words[block][k], low, low_limit) > as_unpacked(code >> low_width, 16))
    == (stored[block][k] > step.above)

  codes_compare_as_cells(words, base, stored, block, k, step)
  packing.full_plane_is_unpacked(words[..16], block, k)
  planes_compare_as_codes(words[block][k], low, code, low_width)
}

proof fn planes_compare_as_codes(high: u16, low: u16, code: Int, low_width: Int) {
  require 1 <= low_width <= 16, 0 <= code < 1 << (low_width + 16)

  own = (from_top_bits(high, 16) << low_width) + from_top_bits(low, low_width)

  require own < 0xffff << low_width

  low_limit = as_unpacked(code & ((1 << low_width) - 1), low_width)

  claim code >> low_width <= 0xffff
  claim (carried(high, low, low_limit) > as_unpacked(code >> low_width, 16)) == (own > code) by {
    cases low_width
  }

  lanes_compare_as_codes(low, code & ((1 << low_width) - 1), low_width)
  prove i16.wrap(high) == from_top_bits(high, 16) - 0x8000
}

proof fn start_only_adds(start: u16, other: u16, steps: [Step], cell: i32) {
  claim climbed(start, steps, cell) == (climbed(other, steps, cell) -% other) +% start
}

proof fn climb_finds_number(start: u16, lookup: Lookup, signups: [Given], at: Int) {
  cell = cell_for(value_of(signups, at, lookup.column))

  claim climbed(start, lookup.steps, cell)
    == (u16(lookup.number(signup_at(signups, at))) -% lookup.if_missing) +% start

  start_only_adds(start, lookup.if_missing, lookup.steps, cell)
}

spec fn all_climbed(start: u16, lookups: [Lookup], signups: [Given], at: Int) -> u16 {
  last = lookups.last() else return start
  below = all_climbed(start, lookups[..lookups.size - 1], signups, at)
  climbed(below, last.steps, cell_for(value_of(signups, at, last.column)))
}

proof fn climbs_add_up(start: u16, lookups: [Lookup], signups: [Given], at: Int) {
  claim all_climbed(start, lookups, signups, at)
    == (
      Int(start)
        + lookups.sum(lookup => lookup.number(signup_at(signups, at)))
        - lookups.sum(lookup => Int(lookup.if_missing))
    ).floor_mod(0x1_0000)

  if lookups.last() is some(last) {
    climbs_add_up(start, lookups[..lookups.size - 1], signups, at)
    climb_finds_number(
      all_climbed(start, lookups[..lookups.size - 1], signups, at),
      last,
      signups,
      at,
    )
  }
}
