// Turns a card into the lookups that the kernel runs on a batch's chunks.
import ./cards { Card, UnknownFact, max_reasons }
import ./facts { Contribution, Fact, Points, Range }
import ./kernel { Lookup }
import ./packing { Tile, lanes, tile_rows }
import ./segments { Chunk }

// One of a card's facts, and where a batch has it.
pub data Placed { column: Size, fact: read Fact }

pub fn place(card: Card, names: [Text]) -> List<Placed> fails UnknownFact {
  var columns = Map<Str, Size>()
  for column, name in names { columns[name] = column }

  var placed = List<Placed>()
  for fact in card.facts {
    column = columns.get(fact.name) else fail UnknownFact { name: fact.name }
    placed.push(Placed { column, fact })
  }

  placed
}

// Tiles that a core uses again for each chunk.
pub type Scratch { sums: Tile = [[0; lanes]; tile_rows] }

pub fn Scratch.new() -> Scratch { Scratch {} }

// How to add up some facts' points. A lookup gives the points above its fact's least, and those of
// a run can't add up to more than a lane holds. Most cards have just one run.
pub type Adder { pub readonly least: i32, pub readonly greatest: i32, runs: List<List<Lookup>> }

pub fn Adder.new(facts: [Placed]) -> Adder {
  var least = 0, greatest = 0, room = 0xffff
  var runs: List<List<Lookup>> = [[]]
  for Placed { column, fact } in facts {
    var low: Int = fact.missing_points, high: Int = fact.missing_points
    for band in fact.bands {
      (low, high) = (min(low, band.points), max(high, band.points))
    }

    if high - low > room {
      runs.push([])
      room = 0xffff
    }

    numbers = List.filled_by(fact.bands.size + 1, row => u16(points_of(fact, row) - low))
    runs[runs.size - 1].push(Lookup.new(column, fact, numbers))
    (least, greatest, room) = (least + low, greatest + high, room - (high - low))
  }

  Adder { least: i32(least), greatest: i32(greatest), runs }
}

// A fact's row 0 is `missing`, and its ranges follow.
fn points_of(fact: Fact, row: Size) -> Points {
  if row == 0 { fact.missing_points } else { fact.bands[row - 1].points }
}

pub fn Adder.add_up(self, chunk: Chunk, edit totals: [i32], edit scratch: Scratch) {
  for number, run in @runs {
    kernel.look_up(run, chunk, edit scratch.sums)
    if number == 0 {
      kernel.set_totals(@least, scratch.sums, edit totals)
    } else {
      kernel.add_to_totals(0, scratch.sums, edit totals)
    }
  }
}

pub fn Adder.add_to(self, chunk: Chunk, edit totals: [i32], edit scratch: Scratch) {
  for number, run in @runs {
    if run.is_empty() { continue }
    kernel.look_up(run, chunk, edit scratch.sums)
    kernel.add_to_totals(if number == 0 { @least } else { 0 }, scratch.sums, edit totals)
  }
}

// The keys of one signup's reasons, with the biggest first.
pub type Keys = [u16; max_reasons]

// How to find reasons. Each of the card's rows has a key, and a greater key has more points, or
// equal points and an earlier fact. So a signup's three greatest keys are its reasons.
pub type Ranker { rows: List<RankedRow>, lookups: List<Lookup> }

// Copying texts of different sizes takes branches that the processor can't predict. So a name is
// padded to this size, copied whole and then cut back.
const padded_size = 32

type RankedRow { contribution: Contribution, padded_name: Text }

pub fn Ranker.new(facts: [Placed]) -> Ranker {
  var order = List<(Int, Int)>()
  for place, placed in reverse facts {
    for row in 0..=placed.fact.bands.size { order.push((place, row)) }
  }

  order.sort_by_int(((place, row)) => points_of(facts[place].fact, row))

  var keys = facts.map(placed => List.filled(placed.fact.bands.size + 1, u16(0)))
  padded = facts.map(placed => {
    placed.fact.name + " ".repeat(max(0, padded_size - placed.fact.name.size))
  })

  var rows = List<RankedRow>()
  for key, (place, row) in order {
    fact = facts[place].fact
    keys[place][row] = u16(key)
    range: Range? = if row == 0 { none } else { fact.bands[row - 1].range }
    contribution = Contribution { fact: fact.name, range, points: points_of(fact, row) }
    rows.push(RankedRow { contribution, padded_name: padded[place] })
  }

  lookups = List.filled_by(facts.size, i => Lookup.new(facts[i].column, facts[i].fact, keys[i]))
  Ranker { rows, lookups }
}

// The three contributions that these keys stand for, or as many as the card has facts.
pub inline fn Ranker.contributions(self, keys: Keys) -> List<Contribution> {
  if @lookups.size < max_reasons { return List.filled_by(@lookups.size, i => @row(keys[i])) }
  List.filled_by(max_reasons, i => @row(keys[i]))
}

inline fn Ranker.row(self, key: u16) -> Contribution {
  row = @rows[key]
  var fact = if row.padded_name.size == padded_size {
    copy row.padded_name[..padded_size]
  } else {
    copy row.padded_name
  }

  fact.truncate(row.contribution.fact.size)
  Contribution { fact, range: row.contribution.range, points: row.contribution.points }
}

pub inline fn Ranker.lend_each<E>(self, keys: Keys, f: fn(Contribution) fails E) fails E {
  for key in keys.first_items(@lookups.size) { f(@rows[key].contribution) }
}

pub fn Ranker.key_size(self) -> Size {
  if @rows.size <= 256 { 1 } else { 2 }
}

// The keys of each signup's reasons.
pub fn Ranker.rank(self, chunk: Chunk, edit scratch: Scratch) -> [Tile; max_reasons] {
  var greatest = [[[u16(0); lanes]; tile_rows]; max_reasons]
  for i in 0..@lookups.size {
    kernel.look_up(@lookups[i..=i], chunk, edit scratch.sums)
    kernel.keep_greatest(scratch.sums, edit greatest)
  }

  greatest
}

// What `rank` gives for the signup at this position in the chunk.
pub fn Ranker.rank_one(self, chunk: Chunk, at: Size) -> Keys {
  var first: u16 = 0, second: u16 = 0, third: u16 = 0
  for lookup in @lookups {
    key = lookup.number_for(chunk.cell(lookup.column, at))
    third = max(third, min(second, key))
    second = max(second, min(first, key))
    first = max(first, key)
  }

  [first, second, third]
}
