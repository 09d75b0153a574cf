// What a score and its reasons are, given the rows that a signup matches in the card's order. Every
// way of scoring is proved against these definitions.
import ./facts { Contribution }

pub const max_reasons = 3

pub spec fn score_of(rows: [Contribution]) -> Int { rows.sum(row => row.points) }

pub spec fn reasons_of(rows: [Contribution]) -> [Contribution] {
  ranked(rows)[..min(max_reasons, rows.size)]
}

pub spec fn ranked(rows: [Contribution]) -> [Contribution] {
  places_by_rank(rows).map(place => rows[place])
}

// More points come first, and the earlier fact wins a tie.
pub spec fn outranks(rows: [Contribution], one: Int, other: Int) -> Bool {
  require 0 <= one < rows.size, 0 <= other < rows.size

  rows[one].points > rows[other].points or (rows[one].points == rows[other].points and one < other)
}

// Each row's place in the card, listed so that it outranks all those after it.
pub spec fn places_by_rank(rows: [Contribution]) -> [Int] {
  opaque

  claim result.size == rows.size
  claim every place in result { 0 <= place < rows.size }
  claim every j in 0..result.size {
    every i in 0..j { outranks(rows, result[i], result[j]) }
  }

  last = rows.last() else return []
  others = places_by_rank(rows[..rows.size - 1])
  at = others.find_where(place => rows[place].points < last.points) else others.size
  others[..at] + [rows.size - 1] + others[at..]
}

pub proof fn stable_sort_ranks(rows: [Contribution], sorted: [Contribution]) {
  require sorted.sorted((a, b) => -a.points < -b.points)
  require keeps_ties(sorted, rows, (a, b) => -a.points < -b.points)

  claim sorted == ranked(rows)

  keeps_ties_by_indexes(ranked(rows), rows, places_by_rank(rows), (a, b) => -a.points < -b.points)
  stable_sorts_agree(sorted, ranked(rows), rows, (a, b) => -a.points < -b.points)
}
