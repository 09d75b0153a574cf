// Why the old decisions' counts and a list of changes give every count in the report.
part of impacts

proof fn the_rest_stay(seen: [Change], label: Label, was: Decision) {
  claim every now: Decision {
    count_moved(changes_in(seen), label, was, now)
      == if was == now { 0 } else { count_moved(seen, label, was, now) }
  }

  claim findings.count_before(seen, label, was)
    == count_moved(seen, label, was, :accept)
      + count_moved(seen, label, was, :verify)
      + count_moved(seen, label, was, :review)
}

proof fn everyone_is_reported(
  seen: [Change],
  labels: [Label],
  before: Assessments,
  after: Assessments,
) {
  require are_everyone(seen, labels, before, after)

  claim every label: Label, was: Decision, now: Decision {
    count_moved(seen, label, was, now) == range_list(0, labels.size).count(at => {
      labels[at] == label and before.decision(at) == was and after.decision(at) == now
    })
  }

  claim changes_in(seen).map(change => Int(change.at))
    == range_list(0, labels.size).filter(at => { before.decision(at) != after.decision(at) })

  prove every done in 0..seen.size + 1 {
    changes_in(seen[..done]).map(change => Int(change.at))
      == range_list(0, done).filter(at => { before.decision(at) != after.decision(at) })
  }
}
