// Many signups' facts, laid out for vector code.
import ./cards { Card, Explanation, Signup, UnknownFact }
import ./facts { max_edge }

// Signups are stored in blocks of this many, one in each lane.
pub const lanes = 32

// One fact of each signup in a block.
pub type Cells = [i32; lanes]

// This is below the cell of every number, so no range can hold it.
pub const missing_cell: i32 = -2_147_483_648
pub const lowest_cell: i32 = -2_147_483_647
const highest_cell: i32 = 2_147_483_647

// A number that doesn't fit in a cell is stored as the nearest one that does. No card can tell
// them apart, since both are beyond the end of any range that has an end.
fn to_cell(value: Int?) -> i32 {
  claim (result == missing_cell) == (value is none)
  claim if value is some(number) {
    every edge in -max_edge..=max_edge { (result > edge) == (number > edge) }
  }

  number = value else return missing_cell
  i32(number.clamp(lowest_cell, highest_cell))
}

// Each block has one Cells for each name, in order. The last block's spare lanes are missing.
pub type Batch { pub readonly names: List<Text>, pub readonly size: Size, cells: List<Cells> }
  claim @cells.size == @size.ceil_div(lanes) * @names.size

pub data RepeatedFact { name: Text }

pub RepeatedFact is Shown {
  fn text(self) -> Text { "the batch names {@name} twice" }
}

pub data WrongFactCount { expected: Size, given: Size }

pub WrongFactCount is Shown {
  fn text(self) -> Text {
    "each signup in this batch has {@expected} facts, and not {@given}"
  }
}

// Makes an empty batch whose signups will have these facts.
pub fn Batch.new(names: [Str]) -> Batch fails RepeatedFact {
  claim if succeeds { result.size == 0 and result.names.size == names.size }

  var seen = Set<Text>()
  for name in names {
    if seen.has(name) { fail RepeatedFact { name } }
    seen.add(name)
  }

  Batch { names: names.map(name => copy name), size: 0, cells: [] }
}

// Adds a signup. Its values are in the order of the batch's names, with none for a missing fact.
pub fn Batch.push(edit self, values: [Int?]) fails WrongFactCount {
  claim fails == (values.size != old @names.size)
  claim if succeeds { @size == old @size + 1 } else { identical(self, old self) }

  if values.size != @names.size {
    fail WrongFactCount { expected: @names.size, given: values.size }
  }

  lane = @size % lanes
  if lane == 0 { @cells.grow_by(values.size, [missing_cell; lanes]) }
  edit block = @cells[@cells.size - values.size..]
  for column, value in values { block[column][lane] = to_cell(value) }
  @size += 1
}

// Lists every contribution to the score of the signup at this position.
pub fn Batch.explain(self, card: Card, at: Int) -> Explanation fails UnknownFact {
  require 0 <= at < @size

  var signup = Signup()
  for column, cells in block_of(self, at / lanes) {
    cell = cells[at % lanes]
    signup[@names[column]] = if cell == missing_cell { none } else { Int(cell) }
  }

  card.explain(signup)
}

// This isn't a method, so that the package's users don't see the layout.
pub fn block_of(batch: Batch, number: Int) -> [Cells] {
  batch.cells[number * batch.names.size..][..batch.names.size]
}
