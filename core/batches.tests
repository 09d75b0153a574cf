import ./card_text

const edges = """
  a
    -2000000000 or less  1
    -1999999999 to -1    2
    0 to 1999999999      3
    2000000000 or more   4
    missing              5
  """

test "a number too large for a cell keeps its range, and isn't taken as missing" {
  (value, score) = each(
    (Int.min_value(), 1),
    (-2_147_483_648, 1),
    (-2_000_000_000, 1),
    (-1_999_999_999, 2),
    ((1 << 30) - 1, 3),
    (1 << 30, 3),
    (1_999_999_999, 3),
    (2_147_483_648, 4),
    (1 << 32, 4),
    (Int.max_value(), 4),
  )

  var batch = Batch.new(["a"])
  batch.push([value])
  expect batch.explain(card_text.parse(edges), 0).score == score
}

test "each signup is explained as it was before it joined the batch" (values: [Int?]) {
  card = card_text.parse(edges)
  var batch = Batch.new(["unused", "a"])
  for _ in 0..lanes - 1 { batch.push([none, 0]) }
  for value in values { batch.push([7, value]) }
  for at, value in values {
    alone = card.explain(Map.of_pairs([("a", value)]))
    expect batch.explain(card, lanes - 1 + at) == alone
  }
}

test "a signup is explained the same from a full segment, the open one and the waiting blocks" {
  card = card_text.parse(edges)
  values: List<Int?> = [none, -2_000_000_000, -1, 0, 5, 1 << 40, none]
  var batch = with_segments_of(64, ["unused", "a"])
  for at in 0..5 * chunk_size + 40 { batch.push([at, values[at % 7]]) }
  expect batch.full.size == 2 and batch.open.end_chunk == 5
  for at in 0..batch.size by 3 {
    expect batch.explain(card, at) == card.explain(Map.of_pairs([("a", values[at % 7])]))
  }
}

test "a repeated name and a signup of the wrong size are refused" {
  expect Batch.new(["a", "b", "a"]) fails RepeatedFact { name: "a" }

  var batch = Batch.new(["a", "b"])
  expect batch.push([1]) fails WrongFactCount { expected: 2, given: 1 }
  expect batch.size == 0
}
