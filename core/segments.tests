import sim
import ./packing { missing_cell }

type FactCount = Int where 1 <= it <= 12
type VectorCount = Int where 1 <= it <= 300

// Pushes a chunk of two signups, whose values are close together or far apart.
fn Segment.push_any(edit self) {
  far = List.filled_by(@fact_count, _ => 1 << Sim.below(31))
  blocks = far.map(value => {
    var cells = [missing_cell; lanes]
    (cells[0], cells[1]) = (0, i32(value))
    cells
  })

  signups = [Given { values: far.map(_ => some(0)) }, Given { values: far.map(it => some(it)) }]
  @push(blocks, proof_only(signups))
}

test "a full segment wastes at most an eighth of its vectors" (
  fact_count: FactCount,
  vectors: VectorCount,
) {
  var segment = Segment.starting_at(0, fact_count, vectors)
  for _ in 0..3 {
    segment.push_any()
    while not segment.is_full() { segment.push_any() }
    expect 8 * (segment.words.size - segment.used_vectors()) <= segment.words.size
    segment = segment.successor()
  }
}
