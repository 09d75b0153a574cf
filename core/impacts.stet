// Shows what a rule change would have done to the signups in a history.
part proofs/impacts

import unicode
import ./batches { Batch }
import ./cards { UnknownFact }
import ./comparing { Comparison, are_everyone }
import ./decisions { Decision }
import ./findings { Change, Findings, changes_in }
import ./histories { Label }
import ./policies { Assessments, Policy }

// A count for each label, decision before and decision after.
type Moves = [[[Size; 3]; 3]; 2]

pub type Impact {
  // Every signup's assessment under each policy, for looking up the reasons for a change.
  pub readonly before: Assessments,
  pub readonly after: Assessments,
  // In the history's order.
  pub readonly changes: List<Change>,
  moves: Moves,
}

// Every signup is counted once, under its own label and decisions.
pub spec fn Impact.counts_everyone(self, labels: [Label]) -> Bool {
  @has_size(labels.size) and every label: Label, was: Decision, now: Decision {
    @count(label, was, now) == range_list(0, labels.size).count(at => {
      labels[at] == label and @before.decision(at) == was and @after.decision(at) == now
    })
  }
}

// No change is left out, made up or listed twice, and each has its signup's label and decisions.
pub spec fn Impact.lists_the_changes(self, labels: [Label]) -> Bool {
  @has_size(labels.size)
    and @changes.map(change => Int(change.at))
      == range_list(0, labels.size).filter(at => { @before.decision(at) != @after.decision(at) })
    and every change in @changes {
      labels.get(change.at) == change.label
        and change.before == @before.decision(change.at)
        and change.after == @after.decision(change.at)
    }
}

spec fn Impact.has_size(self, size: Int) -> Bool {
  @before.scores.totals.size == size and @after.scores.totals.size == size
}

pub fn compare(before: Policy, after: Policy, signups: Batch, labels: [Label]) -> Impact
    fails UnknownFact {
  require signups.size == labels.size

  claim fails == not (signups.names_all_of(before.card) and signups.names_all_of(after.card))

  // Each side is what its policy gives by itself.
  claim if succeeds {
    result.before.are_for(before, signups) and result.after.are_for(after, signups)
  }

  claim if succeeds {
    result.counts_everyone(labels) and result.lists_the_changes(labels)
  }

  Comparison { before: was, after: now, found } = comparing.compare(before, after, signups, labels)
  proof everyone_is_reported(found.seen, labels, was, now)
  moves = moves_in(found)
  Impact { before: was, after: now, changes: found.into_changes(), moves }
}

spec fn count_moved(seen: [Change], label: Label, was: Decision, now: Decision) -> Int {
  claim 0 <= result <= seen.size

  seen.count(it => it.label == label and it.before == was and it.after == now)
}

fn moves_in(found: Findings) -> Moves {
  proved require found.seen.size <= Size.max_items()

  claim every label: Label, was: Decision, now: Decision {
    result[Int(label)][Int(was)][Int(now)] == count_moved(found.seen, label, was, now)
  }

  var moves: Moves = [[[0; 3]; 3]; 2]
  for _done, change in found.changes {
    invariant every label: Label, was: Decision, now: Decision {
      moves[Int(label)][Int(was)][Int(now)] == count_moved(found.changes[.._done], label, was, now)
    }

    moves[Int(change.label)][Int(change.before)][Int(change.after)] += 1
  }

  [with_unchanged(moves[0], found, :customer), with_unchanged(moves[1], found, :bot)]
}

// Whoever had a decision, and isn't among the changes, still has it.
fn with_unchanged(changed: [[Size; 3]; 3], found: Findings, label: Label) -> [[Size; 3]; 3] {
  proved require found.seen.size <= Size.max_items()
  proved require every was: Decision, now: Decision {
    changed[Int(was)][Int(now)] == count_moved(found.changes, label, was, now)
  }

  claim every was: Decision, now: Decision {
    result[Int(was)][Int(now)] == count_moved(found.seen, label, was, now)
  }

  var moves = changed
  for was in Decision.all {
    proof the_rest_stay(found.seen, label, was)
    [accepted, verified, reviewed] = changed[Int(was)]
    moves[Int(was)][Int(was)] =
      found.counts_before[Int(label)][Int(was)] - accepted - verified - reviewed
  }

  moves
}

// How many signups with this label got one decision before the change, and would get another (or
// the same) after it.
pub fn Impact.count(self, label: Label, before: Decision, after: Decision) -> Int {
  @moves[Int(label)][Int(before)][Int(after)]
}

pub fn Impact.count_before(self, label: Label, decision: Decision) -> Int {
  Decision.all.sum(after => @count(label, decision, after))
}

pub fn Impact.count_after(self, label: Label, decision: Decision) -> Int {
  Decision.all.sum(before => @count(label, before, decision))
}

spec fn Impact.count_where(self, label: Label, moved: fn(Decision, Decision) -> Bool) -> Int {
  Decision.all.sum(was => Decision.all.sum(now => Int(moved(was, now)) * @count(label, was, now)))
}

// How many signups with this label would get a heavier check than before.
pub fn Impact.heavier(self, label: Label) -> Int {
  claim result == @count_where(label, (was, now) => Int(now) > Int(was))

  @count(label, :accept, :verify)
    + @count(label, :accept, :review)
    + @count(label, :verify, :review)
}

// How many signups with this label would get a lighter check than before.
pub fn Impact.lighter(self, label: Label) -> Int {
  claim result == @count_where(label, (was, now) => Int(now) < Int(was))

  @count(label, :verify, :accept)
    + @count(label, :review, :accept)
    + @count(label, :review, :verify)
}

pub Impact is Shown {
  fn text(self) -> Text {
    var rows: List<List<Text>> = [["", "before", "after", "change"]], summary = ""
    for label in Label.all {
      for decision in Decision.all {
        (was, now) = (@count_before(label, decision), @count_after(label, decision))
        rows.push(report_row("{label.name}s: {decision.name}", was, now))
      }

      summary.add("\n{label.name}s with a heavier check: {@heavier(label).with_commas()}")
      summary.add(", with a lighter one: {@lighter(label).with_commas()}")
    }

    reviews_before = Label.all.sum(label => @count_before(label, :review))
    reviews_after = Label.all.sum(label => @count_after(label, :review))
    rows.push(report_row("all reviews", reviews_before, reviews_after))
    unicode.format_table(rows, [:left, :right, :right, :right]) + summary
  }
}

inline fn report_row(title: Str, before: Int, after: Int) -> List<Text> {
  sign = if after > before { "+" } else { "" }
  [title, before.with_commas(), after.with_commas(), sign + (after - before).with_commas()]
}
