// Past signups, each labeled with what it turned out to be.
import ./batches { Batch, RepeatedFact, WrongFactCount }

pub type Label = customer | bot

pub type History { pub readonly signups: Batch, pub readonly labels: List<Label> }
  claim @labels.size == @signups.size

// Makes an empty history whose signups will have these facts.
pub fn History.new(names: [Str]) -> History fails RepeatedFact {
  History { signups: Batch.new(names), labels: [] }
}

// Adds a signup. Its values are in the order of the history's names, with none for a missing fact.
pub fn History.push(edit self, values: [Int?], label: Label) fails WrongFactCount {
  claim @labels == if succeeds { old @labels + [label] } else { old @labels }

  @signups.push(values)
  @labels.push(label)
}
