// Turns a card into lookups that find its scores, with no reasons.
import ./batches { Batch }
import ./cards { Card, UnknownFact, max_rows }
import ./cells { Given, signup_at }
import ./facts { Contribution, Fact, Points }
import ./lookups { Lookup }
import ./packing { Tile, chunk_size, lane, lanes, tile_blocks }
import ./ranking { score_of }
import ./segments { Chunk }

// One of a card's facts, and where a batch has it.
pub data Placed { column: Size, fact: read Fact }

// The rows that a signup matches.
pub spec fn rows_of(facts: [Placed], signup: Given) -> [Contribution] {
  facts.map(placed => placed.fact.row_for(signup.value(placed.column)))
}

pub spec fn row_count(facts: [Placed]) -> Int {
  claim result >= 2 * facts.size

  facts.sum(placed => placed.fact.bands.size + 1)
}

pub spec fn are_in(facts: [Placed], fact_count: Int) -> Bool {
  every placed in facts { placed.column < fact_count }
}

pub fn place(card: Card, batch: Batch) -> List<Placed> fails UnknownFact {
  claim fails == not batch.names_all_of(card)
  claim if succeeds {
    are_in(result, batch.names.size) and row_count(result) <= max_rows
  }

  claim if succeeds {
    every at in 0..batch.size { rows_of(result, batch.given[at]) == batch.rows_for(card, at) }
  }

  var columns = Map<Str, Size>()
  for column, name in batch.names {
    invariant every key, own in columns { own < column and batch.names[own] == key }
    invariant every i in 0..column { columns.has(batch.names[i]) }

    columns[name] = column
  }

  var placed = List<Placed>()
  for _done, fact in card.facts {
    invariant placed.size == _done
    invariant row_count(placed) == card.facts[.._done].sum(own => own.bands.size + 1)
    invariant every i, own in placed {
      identical(own.fact, card.facts[i]) and batch.names.get(own.column) == own.fact.name
    }

    column = columns.get(fact.name) else fail UnknownFact { name: fact.name }
    placed.push(Placed { column, fact })
  }

  placed
}

// How to add up some facts' points. A lookup gives the points above its fact's least, and those of
// a run can't add up to more than a lane holds. Most cards have just one run.
pub type Adder {
  pub readonly facts: ProofOnly<List<Placed>>,
  pub readonly least: i32,
  pub readonly greatest: i32,
  runs: List<List<Lookup>>,
}
  claim @runs.size > 0 and @least <= @greatest
  claim every run in @runs { is_run(run, @facts, 0xffff) }
  claim every signup: Given {
    @least + total_of(@runs, signup) == score_of(rows_of(@facts, signup)) <= @greatest
  }

// Whether the lookups read only these facts' columns, and never add up to more than `most`.
spec fn is_run(run: [Lookup], facts: [Placed], most: Int) -> Bool {
  (every lookup in run { facts.any(placed => placed.column == lookup.column) })
    and every signup: Given { 0 <= sum_of(run, signup) <= most }
}

spec fn sum_of(run: [Lookup], signup: Given) -> Int { run.sum(lookup => lookup.number(signup)) }

spec fn total_of(runs: [List<Lookup>], signup: Given) -> Int {
  claim result >= 0

  runs.sum(run => sum_of(run, signup))
}

pub spec fn Adder.score(self, signup: Given) -> Int {
  claim @least <= result <= @greatest

  score_of(rows_of(@facts, signup))
}

pub fn Adder.new(facts: [Placed]) -> Adder {
  proved require row_count(facts) <= max_rows

  claim identical(result.facts, facts)

  var least = 0, greatest = 0, room = 0xffff
  var runs = List<List<Lookup>>(), run = List<Lookup>()
  for _done, placed in facts {
    invariant -32_768 * _done <= least <= greatest <= 32_767 * _done and 0 <= room <= 0xffff
    invariant is_run(run, facts, 0xffff - room)
      and every full in runs { is_run(full, facts, 0xffff) }
    invariant every signup: Given {
      least + total_of(runs, signup) + sum_of(run, signup)
        == score_of(rows_of(facts[.._done], signup))
        <= greatest
    }

    (lookup, low, high) = lookup_above_least(placed)
    if high - low > room {
      runs.push(run.take())
      room = 0xffff
    }

    run.push(lookup)
    (least, greatest, room) = (least + low, greatest + high, room - (high - low))
  }

  runs.push(run)
  Adder { facts: proof_only(facts), least: i32(least), greatest: i32(greatest), runs }
}

// Also returns the fact's least and greatest points.
fn lookup_above_least(placed: Placed) -> (Lookup, Points, Points) {
  proved require placed.fact.bands.size <= max_rows

  claim result.0.column == placed.column and result.1 <= result.2
  claim every signup: Given {
    result.1 + result.0.number(signup)
      == placed.fact.row_for(signup.value(placed.column)).points
      <= result.2
  }

  Placed { column, fact } = placed
  var low = fact.missing_points, high = fact.missing_points
  for _done, band in fact.bands {
    invariant low <= high and every row in 0..=_done { low <= fact.row(row).points <= high }

    (low, high) = (min(low, band.points), max(high, band.points))
  }

  numbers = List.filled_by(fact.bands.size + 1, row => u16(points_of(fact, row) - low))
  (Lookup.new(column, fact, numbers), low, high)
}

pub fn points_of(fact: Fact, row: Size) -> Points {
  require row <= fact.bands.size

  claim result == fact.row(row).points

  if row == 0 { fact.missing_points } else { fact.bands[row - 1].points }
}

// `sums` is scratch space.
pub fn Adder.add_up(self, chunk: Chunk, edit totals: [i32], edit sums: Tile) {
  require totals.size == chunk_size
  proved require are_in(@facts, chunk.fact_count)

  claim every at in 0..chunk_size { totals[at] == @score(signup_at(chunk.signups, at)) }

  for number, run in @runs {
    invariant number == 0 or every at in 0..chunk_size {
      totals[at] == @least + total_of(@runs[..number], signup_at(chunk.signups, at))
    }

    lookups.look_up(run, chunk, edit sums)

    // Neither a run's sum nor a total wraps.
    prove every at in 0..chunk_size {
      lane(sums, at) == sum_of(run, signup_at(chunk.signups, at))
        and total_of(@runs[..number + 1], signup_at(chunk.signups, at))
          == total_of(@runs[..number], signup_at(chunk.signups, at)) + lane(sums, at)
        and @least + total_of(@runs[..number + 1], signup_at(chunk.signups, at)) <= @greatest
    } by {
      run_fits(self, number, signup_at(chunk.signups, at))
    }

    if number == 0 {
      set_totals(@least, sums, edit totals)
    } else {
      add_to_totals(sums, edit totals)
    }
  }
}

pub simd fn set_totals(floor: i32, sums: Tile, edit totals: [i32]) {
  require totals.size == chunk_size

  claim every at in 0..chunk_size { totals[at] == floor +% i32(lane(sums, at)) }

  for block in 0..tile_blocks {
    for k in 0..lanes { totals[block * lanes + k] = floor +% i32(sums[block][k]) }
  }
}

simd fn add_to_totals(sums: Tile, edit totals: [i32]) {
  require totals.size == chunk_size

  claim every at in 0..chunk_size { totals[at] == (old totals)[at] +% i32(lane(sums, at)) }

  for block in 0..tile_blocks {
    for k in 0..lanes {
      totals[block * lanes + k] = totals[block * lanes + k] +% i32(sums[block][k])
    }
  }
}

proof fn run_fits(adder: Adder, number: Int, signup: Given) {
  require 0 <= number < adder.runs.size

  sum = sum_of(adder.runs[number], signup)
  total = total_of(adder.runs[..number + 1], signup)

  claim 0 <= sum <= 0xffff
  claim total == total_of(adder.runs[..number], signup) + sum
  claim adder.least + total <= adder.greatest
}
