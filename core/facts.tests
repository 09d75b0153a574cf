fn band(low: Int, high: Int, points: Points) -> Band { Band { range: Range { low, high }, points } }

const lowest = Int.min_value()
const highest = Int.max_value()

fn attempts_row(value: Int?) -> Text {
  bands = [band(lowest, 0, -5), band(1, 1, 0), band(2, 4, 10), band(5, highest, 30)]
  "{Fact { name: "attempts", bands: copy bands, missing_points: 7 }.contribution(value)}"
}

test attempts_row {
  none    => "attempts missing (+7)"
  lowest  => "attempts 0 or less (-5)"
  0       => "attempts 0 or less (-5)"
  1       => "attempts 1 (0)"
  2       => "attempts 2 to 4 (+10)"
  4       => "attempts 2 to 4 (+10)"
  5       => "attempts 5 or more (+30)"
  highest => "attempts 5 or more (+30)"
}

test "ranges can't leave a number out, or hold one twice" {
  expect covers_every_number([band(lowest, highest, 0)])
  expect not covers_every_number([])
  expect not covers_every_number([band(0, highest, 0)])
  expect not covers_every_number([band(lowest, 0, 0)])
  expect not covers_every_number([band(lowest, 0, 0), band(each(0, 2), highest, 0)])
}

test "a range holds both of its ends" {
  range = Range { low: 3, high: 9 }
  expect range.holds(each(3, 9)) and not range.holds(each(2, 10))
}
