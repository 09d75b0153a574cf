// The vector loop that scores a batch, with one signup in each lane.
//
// It works on keys. A key has a row's points in its high 16 bits, and the row's number, counted
// down, in its low 16. So the greater key has more points, or equal points and an earlier row, and
// the three greatest keys are a signup's reasons. That takes only min and max, with no branches.
import ./batches { Batch, Cells, block_of, lanes }
import ./cards { max_reasons }
import ./facts { Points }

pub fn key_of(points: Points, row: u16) -> i32 { i32(points * 65_536 + (65_535 - Int(row))) }

// A range's key applies to each cell that's greater than `above`, until a later step replaces it.
pub data Step { above: i32, key: i32 }

// How to find one fact's key. The steps rise, and a missing cell is above none of them.
pub data Lookup { column: Size, missing_key: i32, steps: List<Step> }

// The row numbers of a block's reasons, with the biggest reason first.
pub type ReasonRows = [[u16; lanes]; max_reasons]

// Scores as many blocks as `reasons` has room for, starting at `first_block`.
pub simd fn score_blocks(
  lookups: [Lookup],
  batch: Batch,
  first_block: Size,
  edit totals: [i32],
  edit reasons: [ReasonRows],
) {
  require totals.size == reasons.size * lanes

  for number in 0..reasons.size {
    block = block_of(batch, first_block + number)
    var total = [i32(0); lanes]
    var first = [i32.min_value(); lanes], second = copy first, third = copy first
    for lookup in lookups {
      keys = keys_of(lookup, block[lookup.column])
      for k in 0..lanes {
        // This can't wrap, as a card has at most 2^15 facts, each of at most 2^15 points.
        total[k] = total[k] +% (keys[k] >> 16)
        third[k] = max(third[k], min(second[k], keys[k]))
        second[k] = max(second[k], min(first[k], keys[k]))
        first[k] = max(first[k], keys[k])
      }
    }

    totals.chunk(number, lanes).copy_from(total)
    reasons[number] = [rows_of(first), rows_of(second), rows_of(third)]
  }
}

inline fn keys_of(lookup: Lookup, cells: Cells) -> [i32; lanes] {
  var keys = [lookup.missing_key; lanes]
  for step in lookup.steps {
    for k in 0..lanes {
      keys[k] = if cells[k] > step.above { step.key } else { keys[k] }
    }
  }

  keys
}

inline fn rows_of(keys: [i32; lanes]) -> [u16; lanes] {
  var rows = [u16(0); lanes]
  for k in 0..lanes { rows[k] = u16(~keys[k] & 0xffff) }
  rows
}
