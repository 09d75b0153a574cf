// How a batch holds a signup's values as cells.
import ./facts { Fact, max_edge }
import ./packing { Cells, chunk_size, highest_cell, lanes, lowest_cell, missing_cell, tile_blocks }

// One signup's values, in the order of its batch's names.
pub data Given { values: List<Int?> }

pub spec fn Given.value(self, column: Int) -> Int? { @values.get(column) else none }

// A number that doesn't fit in a cell is stored as the nearest one that does. No card can tell
// them apart, since both are beyond the end of any range that has an end.
pub spec fn cell_for(value: Int?) -> i32 {
  claim (result == missing_cell) == (value is none)
  claim if value is some(number) {
    every edge in -max_edge..=max_edge { (result > edge) == (number > edge) }
  }

  number = value else return missing_cell
  i32(max(lowest_cell, min(number, highest_cell)))
}

pub fn to_cell(value: Int?) -> i32 {
  claim result == cell_for(value)

  cell = i32((value else 0).clamp(lowest_cell, highest_cell))
  if value is none { missing_cell } else { cell }
}

// The greatest cell that's below a fact's range.
pub spec fn cell_below(fact: Fact, band: Int) -> Int {
  require 0 <= band < fact.bands.size

  if band == 0 { missing_cell } else { fact.bands[band].range.low - 1 }
}

pub proof fn same_cell_has_same_row(fact: Fact, one: Int?, other: Int?) {
  require cell_for(one) == cell_for(other)

  claim fact.row_number(one) == fact.row_number(other)
}

// Spare lanes are filled up with signups whose facts are missing.
pub spec fn signup_at(signups: [Given], at: Int) -> Given {
  signups.get(at) else Given { values: [] }
}

pub spec fn value_of(signups: [Given], at: Int, column: Int) -> Int? {
  signup_at(signups, at).value(column)
}

pub spec fn signups_in_chunk(signups: [Given], number: Int) -> [Given] {
  require number >= 0

  signups[min(number * chunk_size, signups.size)..min((number + 1) * chunk_size, signups.size)]
}

// One fact of a chunk's signups.
pub spec fn cells_of(signups: [Given], column: Int) -> [Cells] {
  opaque

  claim result.size == tile_blocks
  claim every block in 0..tile_blocks {
    every k in 0..lanes {
      result[block][k] == cell_for(value_of(signups, block * lanes + k, column))
    }
  }

  range_list(0, tile_blocks).map(block => cells_in_block(signups, block, column))
}

spec fn cells_in_block(signups: [Given], block: Int, column: Int) -> Cells {
  claim every k in 0..lanes {
    result[k] == cell_for(value_of(signups, block * lanes + k, column))
  }

  var cells = [missing_cell; lanes]
  for k in 0..lanes {
    cells[k] = cell_for(value_of(signups, block * lanes + k, column))
  }

  cells
}

// Whether these are the signups in blocks, each of which has one Cells for each fact.
pub spec fn are_blocks(blocks: [Cells], fact_count: Int, signups: [Given]) -> Bool {
  blocks.size == signups.size.ceil_div(lanes) * fact_count
    and every block in 0..signups.size.ceil_div(lanes) {
      every column in 0..fact_count {
        every k in 0..lanes {
          blocks[block * fact_count + column][k]
            == cell_for(value_of(signups, block * lanes + k, column))
        }
      }
    }
}

pub proof fn column_has_cells(blocks: [Cells], fact_count: Int, signups: [Given], column: Int) {
  require are_blocks(blocks, fact_count, signups), 0 <= column < fact_count

  claim packing.column_of(blocks, column, fact_count) == cells_of(signups, column)
}

pub proof fn block_has_cell(
  blocks: [Cells],
  signups: [Given],
  fact_count: Int,
  block: Int,
  column: Int,
  k: Int,
) {
  require are_blocks(blocks, fact_count, signups), 0 <= column < fact_count
  require 0 <= block < signups.size.ceil_div(lanes), 0 <= k < lanes

  claim block * fact_count + column < blocks.size
  claim blocks[block * fact_count + column][k]
    == cell_for(value_of(signups, block * lanes + k, column))
}
