// Past signups, each labeled with what it turned out to be, and perhaps with its day.
import ./batches { Batch, RepeatedFact, WrongFactCount }

pub type Label = customer | bot

// A history keeps its days up to the first signup that has none. Later ones would never be read,
// since every call that needs days refuses such a history.
//
// They're in `signups.days`, which only this module changes. A third field here, even a private
// one, would break every caller's `History { signups, labels }` pattern.
pub type History { pub readonly signups: Batch, pub readonly labels: List<Label> }
  claim @labels.size == @signups.size
  claim @signups.days.size <= @signups.size

// Makes an empty history whose signups will have these facts.
pub fn History.new(names: [Str]) -> History fails RepeatedFact {
  claim fails == not names.all_distinct(name => name)
  claim if succeeds { result.signups.size == 0 and result.signups.names == names }

  History { signups: Batch.new(names), labels: [] }
}

// Adds a signup with no day. Its values are in the order of the history's names, with none for a
// missing fact.
pub fn History.push(edit self, values: [Int?], label: Label) fails WrongFactCount {
  claim fails == (values.size != old @signups.names.size)
  claim @labels == if succeeds { old @labels + [label] } else { old @labels }
  claim if succeeds { @signups.follows(old @signups, values) } else { identical(self, old self) }
  claim @signups.days == old @signups.days

  @signups.push(values)
  @labels.push(label)
}

// Adds a signup with its day. Days may come in any order, with gaps.
pub fn History.push_on(edit self, day: Int, values: [Int?], label: Label) fails WrongFactCount {
  spec earlier = old @signups

  claim fails == (values.size != earlier.names.size)
  claim @labels == if succeeds { old @labels + [label] } else { old @labels }
  claim if succeeds { @signups.follows(earlier, values) } else { identical(self, old self) }
  claim @signups.days
    == if succeeds and earlier.has_every_day() { earlier.days + [day] } else { earlier.days }

  keeps_day = @first_undated() is none
  @push(values, label)
  if keeps_day { @signups.days.push(day) }
}

inline fn History.first_undated(self) -> Size? {
  claim (result is none) == @signups.has_every_day()

  if @signups.days.size < @signups.size { @signups.days.size } else { none }
}

// The signup at this position is the history's first that has no day. That's refused, since leaving
// it out would make some day look lighter than it was.
pub data UndatedSignup { at: Size }

pub UndatedSignup is Shown {
  fn text(self) -> Text {
    "the signup at position {@at} has no day. Add each one with push_on"
  }
}

pub fn check_days(history: History) fails UndatedSignup {
  claim fails == not history.signups.has_every_day()

  if history.first_undated() is some(at) { fail UndatedSignup { at } }
}
