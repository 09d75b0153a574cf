import tasks

test "a history keeps each day, up to the first signup that has none" (days: [Int?]) {
  var history = History.new(["a"])
  for day in days {
    if day is some(known) { history.push_on(known, [1], :bot) } else { history.push([1], :bot) }
  }

  first_undated = days.find(none) else days.size
  expect history.signups.days.map(day => some(day)) == days[..first_undated]
  expect history.signups.size == days.size and history.labels.size == days.size
}

test "a signup that's refused leaves no day behind" {
  var history = History.new(["a"])
  expect history.push_on(4, [], :bot) fails WrongFactCount { expected: 1, given: 0 }
  expect history.push([], :bot) fails WrongFactCount { expected: 1, given: 0 }
  history.push_on(5, [1], :customer)
  expect history.signups.days == [5] and history.labels == [:customer]
}

test "a signup that's refused leaves no label behind" {
  var history = History.new(["seconds"])
  expect history.push([], :bot) fails WrongFactCount { expected: 1, given: 0 }
  expect history.labels.is_empty()
}

// These values pack into 2 MB, and the signups that wait to be packed take 8 MB.
test "a history with thousands of facts stays small" {
  set_time_limit(120s)
  names = List.filled_by(4000, i => "f{i}")
  values = names.map(_ => some(1))
  size = tasks.isolated(limits: tasks.Limits { memory: 32 << 20 }, () => {
    var history = History.new(names.map(name => name[..]))
    for _ in 0..4096 { history.push(values, :customer) }
    history.signups.size
  })

  expect size == 4096
}
