// Why a push keeps its values, and leaves earlier signups alone.
part of batches

proof fn only_counts_leave_top_bits_clear(bits: Int, number: Int) {
  require Int.min_value() <= bits <= Int.max_value(), Int.min_value() <= number <= Int.max_value()

  claim if (bits | number) >> 30 == 0 { bits >> 30 == 0 and 0 <= number < 1 << 30 } by bits
}

proof fn packed_signups_stay(
  full: [Segment],
  open: Segment,
  fact_count: Int,
  signups: [Given],
  signup: Given,
) {
  require are_packed(full, open, fact_count, signups)

  claim are_packed(full, open, fact_count, signups + [signup])
}
