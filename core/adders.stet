// Turns a card into lookups that find its scores, with no reasons.
import ./cards { Card, UnknownFact }
import ./facts { Fact, Points }
import ./kernel { Lookup }
import ./packing { Tile }
import ./segments { Chunk }

// One of a card's facts, and where a batch has it.
pub data Placed { column: Size, fact: read Fact }

pub fn place(card: Card, names: [Text]) -> List<Placed> fails UnknownFact {
  var columns = Map<Str, Size>()
  for column, name in names { columns[name] = column }

  var placed = List<Placed>()
  for fact in card.facts {
    column = columns.get(fact.name) else fail UnknownFact { name: fact.name }
    placed.push(Placed { column, fact })
  }

  placed
}

// How to add up some facts' points. A lookup gives the points above its fact's least, and those of
// a run can't add up to more than a lane holds. Most cards have just one run.
pub type Adder { pub readonly least: i32, pub readonly greatest: i32, runs: List<List<Lookup>> }

pub fn Adder.new(facts: [Placed]) -> Adder {
  var least = 0, greatest = 0, room = 0xffff
  var runs: List<List<Lookup>> = [[]]
  for Placed { column, fact } in facts {
    var low: Int = fact.missing_points, high: Int = fact.missing_points
    for band in fact.bands {
      (low, high) = (min(low, band.points), max(high, band.points))
    }

    if high - low > room {
      runs.push([])
      room = 0xffff
    }

    numbers = List.filled_by(fact.bands.size + 1, row => u16(points_of(fact, row) - low))
    runs[runs.size - 1].push(Lookup.new(column, fact, numbers))
    (least, greatest, room) = (least + low, greatest + high, room - (high - low))
  }

  Adder { least: i32(least), greatest: i32(greatest), runs }
}

// A fact's row 0 is `missing`, and its ranges follow.
pub fn points_of(fact: Fact, row: Size) -> Points {
  if row == 0 { fact.missing_points } else { fact.bands[row - 1].points }
}

// `sums` is scratch space.
pub fn Adder.add_up(self, chunk: Chunk, edit totals: [i32], edit sums: Tile) {
  for number, run in @runs {
    kernel.look_up(run, chunk, edit sums)
    if number == 0 {
      kernel.set_totals(@least, sums, edit totals)
    } else {
      kernel.add_to_totals(sums, edit totals)
    }
  }
}
