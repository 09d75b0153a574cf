// Why a push keeps its values, and leaves earlier signups alone.
part of batches

proof fn only_counts_leave_top_bits_clear(bits: Int, number: Int) {
  require Int.min_value() <= bits <= Int.max_value(), Int.min_value() <= number <= Int.max_value()

  claim if (bits | number) >> 30 == 0 { bits >> 30 == 0 and 0 <= number < 1 << 30 } by bits
}

proof fn packed_signups_stay(
  full: [Segment],
  open: Segment,
  fact_count: Int,
  signups: [Given],
  signup: Given,
) {
  require are_packed(full, open, fact_count, signups)

  claim are_packed(full, open, fact_count, signups + [signup])
}

proof fn one_more_waits(
  blocks: [Cells],
  grown: [Cells],
  now: [Cells],
  waited: [Given],
  signup: Given,
) {
  values = signup.values
  (start, lane) = (waited.size / lanes * values.size, waited.size % lanes)

  require are_blocks(blocks, values.size, waited)
  require now.size == start + values.size, grown.size == now.size, blocks.is_prefix_of(grown)
  require every i in blocks.size..grown.size { grown[i] == [missing_cell; lanes] }
  require now[..start] == grown[..start], keeps_other_lanes(now[start..], grown[start..], lane)
  require every column in 0..values.size { now[start + column][lane] == cell_for(values[column]) }

  claim are_blocks(now, values.size, waited + [signup])

  prove every row in 0..waited.size / lanes + 1 {
    every column in 0..values.size {
      every k in 0..lanes {
        now[row * values.size + column][k]
          == cell_for(cells.value_of(waited + [signup], row * lanes + k, column))
      }
    }
  } by {
    cases row == waited.size / lanes, lane == 0, k == lane
  }
}
