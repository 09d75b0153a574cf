// Why the rows that aren't named may be dropped before or after ranking.
part of ranking

// The rows before the first that added no points.
pub spec fn while_adding(rows: [Contribution]) -> [Contribution] {
  rows[..rows.find_where(row => row.points <= 0) else rows.size]
}

spec fn are_descending(rows: [Contribution]) -> Bool {
  every j in 0..rows.size {
    every i in 0..j { rows[i].points >= rows[j].points }
  }
}

proof fn adding_rows_come_first(rows: [Contribution]) {
  require are_descending(rows)

  claim rows.filter(row => row.points > 0) == while_adding(rows)
}

pub proof fn reasons_come_first(rows: [Contribution]) {
  claim reasons_of(rows) == while_adding(biggest_of(rows))

  adding_rows_come_first(biggest_of(rows))
}

pub proof fn reasons_are_counted(rows: [Contribution]) {
  claim reasons_of(rows).size == min(max_reasons, rows.count(row => row.points > 0))

  reasons_come_first(rows)
  adding_rows_come_first(ranked(rows))
  reasons_and_others_add_up(rows)
}

pub proof fn explanation_starts_with_reasons(rows: [Contribution]) {
  listed = explanation_of(rows)
  biggest = listed[..min(max_reasons, listed.size)]

  claim biggest[..biggest.count(row => row.points > 0)] == reasons_of(rows)

  adding = while_adding(ranked(rows))
  rest = ranked(rows)[adding.size..]
  prove ranked(rows) == adding + rest
  prove every row in rest { row.points <= 0 }
  filter_join(adding, rest, row => row.points != 0)
  filter_all(adding, row => row.points != 0)
  prove every i in 0..biggest.size { (biggest[i].points > 0) == (i < adding.size) }
  prove biggest.count(row => row.points > 0) == min(max_reasons, adding.size)
  reasons_come_first(rows)
}

pub proof fn zeros_may_be_dropped_first(rows: [Contribution]) {
  decreases rows.size

  claim ranked(rows.filter(row => row.points != 0)) == explanation_of(rows)

  if rows.last() is some(last) {
    others = rows[..rows.size - 1]
    at = ranked(others).find_where(row => row.points < last.points) else others.size
    (ahead, behind) = (ranked(others)[..at], ranked(others)[at..])
    zeros_may_be_dropped_first(others)
    last_row_goes_between(rows, ahead, behind)
    if last.points != 0 {
      last_row_goes_between(
        rows.filter(row => row.points != 0),
        ahead.filter(row => row.points != 0),
        behind.filter(row => row.points != 0),
      )
    }
  }
}

proof fn last_row_goes_between(
  rows: [Contribution],
  ahead: [Contribution],
  behind: [Contribution],
) {
  require rows.size > 0

  last = rows[rows.size - 1]

  require ranked(rows[..rows.size - 1]) == ahead + behind
  require every row in ahead { row.points >= last.points }
  require every row in behind { row.points < last.points }

  claim ranked(rows) == ahead + [last] + behind

  unfold places_by_rank(rows)
}
