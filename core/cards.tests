import ../tests/helpers { signup_of }
import ./facts { Band, Points, Range }

// A card whose facts are f0, f1 and so on. Each gives the same points for any number, and 100 if
// it's missing.
fn flat_card(points: [Points]) -> Card {
  range = Range { low: Int.min_value(), high: Int.max_value() }
  facts = List.filled_by(points.size, i => {
    Fact { name: "f{i}", bands: [Band { range, points: points[i] }], missing_points: 100 }
  })

  Card { facts }
}

const names: [Str] = ["f0", "f1", "f2", "f3", "f4"]

fn explained(points: [Points], values: [Int?]) -> Explanation {
  flat_card(points).explain(signup_of(names[..values.size], values))
}

test "the reasons are the three facts with the most points, and the earlier fact wins a tie" {
  explanation = explained([5, -40, 9, 5, 5], [0, 0, 0, 0, 0])
  expect explanation.score == -16
  expect explanation.reasons().map(row => row.fact) == ["f2", "f0", "f3"]
  expect explanation.contributions.map(row => row.points) == [9, 5, 5, 5, -40]
}

test "a fact that took points away is listed so that the score adds up, but isn't a reason" {
  explanation = explained([-7, 0, 9, -1], [0, 0, 0, 0])
  expect explanation.score == 1
  expect explanation.contributions.map(row => row.fact) == ["f2", "f3", "f0"]
  expect explanation.reasons().map(row => row.fact) == ["f2"]
}

test "a missing fact isn't zero" {
  expect explained([1], [0]).score == 1
  expect explained([1], [none]).score == 100
}

test "a fact that isn't named is refused, and one that the card doesn't use is ignored" {
  expect explained([1, 2], [0]) fails UnknownFact { name: "f1" }
  expect explained([1], [0, none]).reasons().size == 1
}

test "names that differ in one byte aren't the same, whatever their length" {
  size = each(1..27)
  name = List.filled(size, u8('a'))
  expect is_same(name, name) and not is_same(name, name[1..])
  for at in 0..size {
    var other = copy name
    other[at] = 'b'
    expect not is_same(name, other)
  }
}
