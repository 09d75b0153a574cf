// One fact's part of a points table: its ranges, and the points for each.

// Points and the ends of ranges have limits so that batches can be scored in 32-bit lanes. A fact's
// value has none.
pub type Points = Int where -32_768 <= it <= 32_767
pub const max_edge = 2_000_000_000

// Both ends are included. A range with no end on one side has the least or the greatest Int there.
pub data Range { low: Int, high: Int }

pub fn Range.holds(self, value: Int) -> Bool { @low <= value <= @high }

pub Range is Shown {
  fn text(self) -> Text {
    match (@low == Int.min_value(), @high == Int.max_value()) {
      (true, true) => "any"
      (true, false) => "{@high} or less"
      (false, true) => "{@low} or more"
      (false, false) => if @low == @high { "{@low}" } else { "{@low} to {@high}" }
    }
  }
}

pub data Band { range: Range, points: Points }

pub data Fact { name: Text, bands: List<Band>, missing_points: Points }
  where covers_every_number(bands)

// Whether the ranges rise from the least Int to the greatest, with no gap and no overlap.
pub fn covers_every_number(bands: [Band]) -> Bool {
  bands.size > 0
    and bands[0].range.low == Int.min_value()
    and bands[bands.size - 1].range.high == Int.max_value()
    and every i in 1..bands.size { bands[i].range.follows(bands[i - 1].range) }
}

internal fn Range.follows(self, before: Range) -> Bool {
  -max_edge <= before.high <= max_edge and @low == before.high + 1 and @low <= @high
}

// The row of the table that a signup matched for one fact. The range is none if the fact was
// missing.
pub data Contribution { fact: Text, range: Range?, points: Points }

pub Contribution is Shown {
  fn text(self) -> Text { "{@fact} {range_text(@range)} ({points_text(@points)})" }
}

pub fn range_text(range: Range?) -> Text {
  if range is some(known) { "{known}" } else { "missing" }
}

pub fn points_text(points: Int) -> Text {
  if points > 0 { "+{points}" } else { "{points}" }
}

// Whether a contribution is the row that this fact's table has for a value.
pub spec fn Fact.awards(self, value: Int?, row: Contribution) -> Bool {
  row.fact == @name and match value {
    none => row.range is none and row.points == @missing_points
    some(number) => row.range is some(range)
      and range.low <= number <= range.high
      and any band in @bands { band.range == range and band.points == row.points }
  }
}

// A fact's row 0 is `missing`, and its ranges follow.
pub spec fn Fact.row(self, number: Int) -> Contribution {
  if @bands.get(number - 1) is some(band) {
    Contribution { fact: @name, range: band.range, points: band.points }
  } else {
    Contribution { fact: @name, range: none, points: @missing_points }
  }
}

// The number of the one row that a value matches.
pub spec fn Fact.row_number(self, value: Int?) -> Int {
  opaque

  claim 0 <= result <= @bands.size
  claim (result == 0) == (value is none)

  number = value else return 0
  1 + (@bands.find_where(band => number <= band.range.high) else @bands.size - 1)
}

pub spec fn Fact.row_for(self, value: Int?) -> Contribution { @row(@row_number(value)) }

// A number's own range is the last that starts at or below it, and it holds the number.
pub proof fn row_is_last_reached(fact: Fact, number: Int) {
  claim every i in 1..fact.bands.size {
    (i < fact.row_number(number)) == (fact.bands[i].range.low <= number)
  }

  claim if number <= Int.max_value() {
    number <= fact.bands[fact.row_number(number) - 1].range.high
  }
}

pub fn Fact.contribution(self, value: Int?) -> Contribution {
  claim @awards(value, result)
  claim result == @row_for(value)
  claim never panics

  number = value else return Contribution { fact: @name, range: none, points: @missing_points }
  at = @band_at(number)
  Contribution { fact: @name, range: @bands[at].range, points: @bands[at].points }
}

// The points of `contribution(value)`. It bisects the ranges with no branch on the value, which the
// processor couldn't predict.
pub inline fn Fact.points_for(self, value: Int?) -> Points {
  claim result == @contribution(value).points
  claim result == @row_for(value).points

  points = @bands[@band_at(value else 0)].points
  if value is none { @missing_points } else { points }
}

inline fn Fact.band_at(self, number: Int) -> Size {
  claim result < @bands.size
  claim result + 1 == @row_number(number) and @bands[result].range.holds(number)

  proof row_is_last_reached(self, number)
  var at: Size = 0, left: Size = @bands.size
  while left > 1 {
    // The range that holds the number is among the `left` that start at `at`.
    invariant @bands[at].range.low <= number
    invariant any i in at..at + left { number <= @bands[i].range.high }
    decreases left

    half = left / 2
    middle = at + half
    at = if number >= @bands[middle].range.low { middle } else { at }
    left -= half
  }

  at
}
