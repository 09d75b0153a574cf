import sim

// Packs the cells as the second of two facts, and expects to read each of them back.
fn packed_width(cells: [i32]) -> Int {
  var blocks = List.filled(2 * cells.size.ceil_div(lanes), [missing_cell; lanes])
  for at, cell in cells { blocks[2 * (at / lanes) + 1][at % lanes] = cell }
  (base, width) = measure(blocks, 1, 2)
  var words = List.filled(width, [u16(0xffff); lanes])
  pack(blocks, 1, 2, base, edit words)

  first_width = min(width, 16)
  var tile = zeros
  unpack_plane(words[..first_width], edit tile)
  for at in 0..chunk_size {
    cell = cells.get(at) else missing_cell
    code = code_at(words, at)
    expect code == if cell == missing_cell { 0 } else { Int(cell) - base }
    expect (code == 0) == (cell == missing_cell)

    top_bits = Int(tile[at / lanes][at % lanes] ^ sign) >> (16 - first_width)
    expect top_bits == code >> (width - first_width)
    expect width <= 16 or top_bits < 0xffff
  }

  width
}

test packed_width {
  [missing_cell]              => 1
  [7_000_000, missing_cell]   => 1
  [0, 999, missing_cell]      => 10
  [-5, 1017]                  => 10
  [-5, 1018]                  => 11
  [1, 65_535]                 => 16
  [1, 65_536]                 => 17
  [1, 131_071]                => 18
  [lowest_cell, highest_cell] => 32
}

test "cells of every width are read back" {
  bits = each(1..=32)
  size = each(33, chunk_size)
  most = min((1 << bits) - 1, highest_cell - lowest_cell)
  cells = List.filled_by(size, _ => {
    i32(sim.one_of([Int(missing_cell), lowest_cell + Sim.below(most)]))
  })

  expect packed_width(cells) <= min(bits + 1, 32)
}
