// Shows what a rule change would have done to the signups in a history.
import unicode
import ./cards { UnknownFact }
import ./decisions { Decision }
import ./histories { History, Label }
import ./policies { Assessments, Policy }

// A signup whose decision changes. `at` is its position in the history.
pub data Change { at: Size, label: Label, before: Decision, after: Decision }

// A count for each label, decision before and decision after.
type Moves = [[[Int; 3]; 3]; 2]

pub type Impact {
  // Every signup's assessment under each policy, for looking up the reasons for a change.
  pub readonly before: Assessments,
  pub readonly after: Assessments,
  // In the history's order.
  pub readonly changes: List<Change>,
  moves: Moves,
}

pub fn compare(before: Policy, after: Policy, history: History) -> Impact fails UnknownFact {
  tally(before.assess_batch(history.signups), after.assess_batch(history.signups), history.labels)
}

fn tally(take before: Assessments, take after: Assessments, labels: [Label]) -> Impact {
  require before.scores.totals.size == labels.size, after.scores.totals.size == labels.size

  // Every signup is counted, under its own label and decisions.
  claim every label: Label, was: Decision, now: Decision {
    result.count(label, was, now) == range_list(0, labels.size).count(at => {
      labels[at] == label and result.before.decision(at) == was and result.after.decision(at) == now
    })
  }

  // No change is left out, made up or listed twice.
  claim result.changes.map(change => Int(change.at)) == range_list(0, labels.size)
    .filter(at => { result.before.decision(at) != result.after.decision(at) })

  var changes = List<Change>()
  var moves: Moves = [[[0; 3]; 3]; 2]
  for at, label in labels {
    invariant every kind: Label, from: Decision, to: Decision {
      moves[Int(kind)][Int(from)][Int(to)] == range_list(0, at).count(i => {
        labels[i] == kind and before.decision(i) == from and after.decision(i) == to
      })
    }

    (was, now) = (before.decision(at), after.decision(at))
    moves[Int(label)][Int(was)][Int(now)] += 1
    if was != now { changes.push(Change { at, label, before: was, after: now }) }
  }

  Impact { before, after, changes, moves }
}

// How many signups with this label got one decision before the change, and would get another (or
// the same) after it.
pub fn Impact.count(self, label: Label, before: Decision, after: Decision) -> Int {
  @moves[Int(label)][Int(before)][Int(after)]
}

pub fn Impact.count_before(self, label: Label, decision: Decision) -> Int {
  Decision.all.sum(after => @count(label, decision, after))
}

pub fn Impact.count_after(self, label: Label, decision: Decision) -> Int {
  Decision.all.sum(before => @count(label, before, decision))
}

// How many signups with this label would get a heavier check than before.
pub fn Impact.heavier(self, label: Label) -> Int {
  @count(label, :accept, :verify)
    + @count(label, :accept, :review)
    + @count(label, :verify, :review)
}

// How many signups with this label would get a lighter check than before.
pub fn Impact.lighter(self, label: Label) -> Int {
  @count(label, :verify, :accept)
    + @count(label, :review, :accept)
    + @count(label, :review, :verify)
}

pub Impact is Shown {
  fn text(self) -> Text {
    var rows: List<List<Text>> = [["", "before", "after", "change"]], summary = ""
    for label in Label.all {
      for decision in Decision.all {
        (was, now) = (@count_before(label, decision), @count_after(label, decision))
        rows.push(report_row("{label.name}s: {decision.name}", was, now))
      }

      summary.add("\n{label.name}s with a heavier check: {@heavier(label).with_commas()}")
      summary.add(", with a lighter one: {@lighter(label).with_commas()}")
    }

    reviews_before = Label.all.sum(label => @count_before(label, :review))
    reviews_after = Label.all.sum(label => @count_after(label, :review))
    rows.push(report_row("all reviews", reviews_before, reviews_after))
    unicode.format_table(rows, [:left, :right, :right, :right]) + summary
  }
}

fn report_row(title: Str, before: Int, after: Int) -> List<Text> {
  sign = if after > before { "+" } else { "" }
  [title, before.with_commas(), after.with_commas(), sign + (after - before).with_commas()]
}
