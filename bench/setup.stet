// The made-up card and signups that trial.stet and days.stet share.
import random { Rng }
import scorecard { History, Label, WrongFactCount }
import ./timing { group, timed }

pub const fact_count = 20

// Apart from `usual`, these check that the package isn't only fast on one kind of data.
pub table Shape | scale: Int | shift: Int     | points_scale: Int {
  usual         | 1          | 0              | 1
  huge_values   | 700        | -1_700_000_000 | 1
  huge_points   | 1          | 0              | 700
}

// A fact's values are below `limit`. Each of `ends` is the top of a range, and `points` has one
// more item, for the highest range.
pub data Rule { name: Text, limit: Int, ends: List<Int>, points: List<Int> }

pub fn made_up_rules(edit rng: Rng, shape: Shape) -> List<Rule> {
  List.filled_by(fact_count, i => {
    limit = if i % 7 == 5 { 5_000_000 } else { [1000, 600, 1000, 100][i % 4] }
    ranges = 3 + i % 8
    Rule {
      name: "{["form_seconds", "recent_attempts", "email_domain_days", "moves"][i % 4]}_{i}",
      limit,
      ends: List.filled_by(ranges - 1, k => value_in(shape, limit * (k + 1) / ranges)),
      points: List.filled_by(ranges, k => 30 - 35 * k / (ranges - 1) + rng.between(-3, 3)),
    }
  })
}

fn value_in(shape: Shape, number: Int) -> Int { number * shape.scale + shape.shift }

pub fn card_text(rules: [Rule], shape: Shape) -> Text {
  var text = ""
  for rule in rules {
    text.add("{rule.name}\nmissing {10 * shape.points_scale}\n")
    for k, points in rule.points {
      range = if k == 0 {
        "{rule.ends[0]} or less"
      } else if k == rule.ends.size {
        "{rule.ends[k - 1] + 1} or more"
      } else {
        "{rule.ends[k - 1] + 1} to {rule.ends[k]}"
      }

      text.add("{range} {points * shape.points_scale}\n")
    }
  }

  text
}

// Bots tend to have lower values, which get more points.
pub fn make_up(edit rng: Rng, rules: [Rule], shape: Shape, edit values: [Int?]) -> Label {
  label: Label = if rng.chance(0.08) { :bot } else { :customer }
  for i, rule in rules {
    bits = rng.next()
    number = (Int(bits >> 40) * rule.limit) >> 24
    lowered = if label == :bot and bits & 0x1_0000 == 0 { number / 3 } else { number }
    values[i] = if bits & 0xffff < 3277 { none } else { value_in(shape, lowered) }
  }

  label
}

// Makes up a history, and times just its pushes. `push` is given each signup and its position.
pub fn made_up_history(
  edit rng: Rng,
  rules: [Rule],
  shape: Shape,
  size: Int,
  push: fn(edit History, Int, [Int?], Label) fails WrongFactCount,
) -> (History, Duration) {
  var history = History.new(rules.map(rule => rule.name[..])), time = 0s
  var signups = List.filled(group, List<Int?>.filled(fact_count, none))
  var labels = List.filled(group, Label.customer)
  for start in 0..size by group {
    count = min(group, size - start)
    for i in 0..count { labels[i] = make_up(edit rng, rules, shape, edit signups[i]) }
    timed(edit time, () => {
      for i in 0..count { push(edit history, start + i, signups[i], labels[i]) }
    })
  }

  (history, time)
}
