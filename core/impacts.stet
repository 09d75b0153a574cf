// Shows what a rule change would have done to the signups in a history.
import unicode
import ./batches { Batch }
import ./cards { UnknownFact }
import ./comparing { Change }
import ./decisions { Decision }
import ./histories { Label }
import ./policies { Assessments, Policy, assessments_from }

// A count for each label, decision before and decision after.
type Moves = [[[Int; 3]; 3]; 2]

pub type Impact {
  // Every signup's assessment under each policy, for looking up the reasons for a change.
  pub readonly before: Assessments,
  pub readonly after: Assessments,
  // In the history's order.
  pub readonly changes: List<Change>,
  moves: Moves,
}

pub fn compare(before: Policy, after: Policy, signups: Batch, labels: [Label]) -> Impact
    fails UnknownFact {
  require signups.size == labels.size

  // Every signup is counted, under its own label and decisions.
  tested claim if succeeds {
    every label: Label, was: Decision, now: Decision {
      result.count(label, was, now) == range_list(0, labels.size).count(at => {
        labels[at] == label
          and result.before.decision(at) == was
          and result.after.decision(at) == now
      })
    }
  }

  // No change is left out, made up or listed twice.
  tested claim if succeeds {
    result.changes.map(change => Int(change.at)) == range_list(0, labels.size)
      .filter(at => { result.before.decision(at) != result.after.decision(at) })
  }

  found = comparing.compare(before, after, signups, labels)
  var moves: Moves = [[[0; 3]; 3]; 2]
  for label, counts in found.tally_before {
    for decision, count in counts { moves[label][decision][decision] = count }
  }

  for change in found.changes {
    edit from = moves[Int(change.label)][Int(change.before)]
    from[Int(change.before)] -= 1
    from[Int(change.after)] += 1
  }

  Impact {
    before: assessments_from(found.before, before.thresholds),
    after: assessments_from(found.after, after.thresholds),
    changes: found.changes,
    moves,
  }
}

// How many signups with this label got one decision before the change, and would get another (or
// the same) after it.
pub fn Impact.count(self, label: Label, before: Decision, after: Decision) -> Int {
  @moves[Int(label)][Int(before)][Int(after)]
}

pub fn Impact.count_before(self, label: Label, decision: Decision) -> Int {
  Decision.all.sum(after => @count(label, decision, after))
}

pub fn Impact.count_after(self, label: Label, decision: Decision) -> Int {
  Decision.all.sum(before => @count(label, before, decision))
}

// How many signups with this label would get a heavier check than before.
pub fn Impact.heavier(self, label: Label) -> Int {
  @count(label, :accept, :verify)
    + @count(label, :accept, :review)
    + @count(label, :verify, :review)
}

// How many signups with this label would get a lighter check than before.
pub fn Impact.lighter(self, label: Label) -> Int {
  @count(label, :verify, :accept)
    + @count(label, :review, :accept)
    + @count(label, :review, :verify)
}

pub Impact is Shown {
  fn text(self) -> Text {
    var rows: List<List<Text>> = [["", "before", "after", "change"]], summary = ""
    for label in Label.all {
      for decision in Decision.all {
        (was, now) = (@count_before(label, decision), @count_after(label, decision))
        rows.push(report_row("{label.name}s: {decision.name}", was, now))
      }

      summary.add("\n{label.name}s with a heavier check: {@heavier(label).with_commas()}")
      summary.add(", with a lighter one: {@lighter(label).with_commas()}")
    }

    reviews_before = Label.all.sum(label => @count_before(label, :review))
    reviews_after = Label.all.sum(label => @count_after(label, :review))
    rows.push(report_row("all reviews", reviews_before, reviews_after))
    unicode.format_table(rows, [:left, :right, :right, :right]) + summary
  }
}

fn report_row(title: Str, before: Int, after: Int) -> List<Text> {
  sign = if after > before { "+" } else { "" }
  [title, before.with_commas(), after.with_commas(), sign + (after - before).with_commas()]
}
