// What a score and its reasons are, given the rows that a signup matches in the card's order. Every
// way of scoring is proved against these definitions.
part proofs/ranking

import ./facts { Contribution }

pub const max_reasons = 3

// No score is further from zero than this, since a card has at most 2^15 facts.
pub const max_score = 1 << 30

pub spec fn score_of(rows: [Contribution]) -> Int { rows.sum(row => row.points) }

pub proof fn score_is_bounded(rows: [Contribution]) {
  claim -32_768 * rows.size <= score_of(rows) <= 32_767 * rows.size
}

// Only a fact that added points can be a reason.
pub spec fn reasons_of(rows: [Contribution]) -> [Contribution] {
  biggest_of(rows).filter(row => row.points > 0)
}

pub spec fn biggest_of(rows: [Contribution]) -> [Contribution] {
  ranked(rows)[..min(max_reasons, rows.size)]
}

// What a full explanation lists. It needs the facts that took points away to add up to the score.
pub spec fn explanation_of(rows: [Contribution]) -> [Contribution] {
  ranked(rows).filter(row => row.points != 0)
}

pub spec fn ranked(rows: [Contribution]) -> [Contribution] {
  places_by_rank(rows).map(place => rows[place])
}

// More points come first, and the earlier fact wins a tie.
pub spec fn outranks(rows: [Contribution], one: Int, other: Int) -> Bool {
  require 0 <= one < rows.size, 0 <= other < rows.size

  rows[one].points > rows[other].points or (rows[one].points == rows[other].points and one < other)
}

// Each row's place in the card, listed so that it outranks all those after it.
pub spec fn places_by_rank(rows: [Contribution]) -> [Int] {
  opaque

  claim result.size == rows.size
  claim every place in result { 0 <= place < rows.size }
  claim every j in 0..result.size {
    every i in 0..j { outranks(rows, result[i], result[j]) }
  }

  last = rows.last() else return []
  others = places_by_rank(rows[..rows.size - 1])
  at = others.find_where(place => rows[place].points < last.points) else others.size
  others[..at] + [rows.size - 1] + others[at..]
}

pub proof fn every_place_is_ranked(rows: [Contribution], place: Int) {
  require 0 <= place < rows.size

  claim places_by_rank(rows).has(place)

  if place < rows.size - 1 { every_place_is_ranked(rows[..rows.size - 1], place) }
}

pub proof fn stable_sort_ranks(rows: [Contribution], sorted: [Contribution]) {
  require sorted.sorted((a, b) => -a.points < -b.points)
  require keeps_ties(sorted, rows, (a, b) => -a.points < -b.points)

  claim sorted == ranked(rows)

  keeps_ties_by_indexes(ranked(rows), rows, places_by_rank(rows), (a, b) => -a.points < -b.points)
  stable_sorts_agree(sorted, ranked(rows), rows, (a, b) => -a.points < -b.points)
}

// Ranking the rows loses none, and repeats none.
pub proof fn reasons_and_others_add_up(rows: [Contribution]) {
  claim is_permutation(ranked(rows), rows)
  claim score_of(rows)
    == score_of(reasons_of(rows)) + score_of(ranked(rows)[reasons_of(rows).size..])

  keeps_ties_by_indexes(ranked(rows), rows, places_by_rank(rows), (a, b) => -a.points < -b.points)
  reasons_come_first(rows)
}

// The three greatest keys so far. Fast code finds the biggest rows by keeping these.
pub spec data Top { first: Int, second: Int, third: Int }

pub spec fn Top.with_key(self, key: Int) -> Top {
  Top {
    first: max(@first, key),
    second: max(@second, min(@first, key)),
    third: max(@third, min(@second, key)),
  }
}

pub spec fn Top.with_keys(self, keys: [Int]) -> Top {
  last = keys.last() else return self
  @with_keys(keys[..keys.size - 1]).with_key(last)
}

pub spec fn Top.get(self, rank: Int) -> Int {
  if rank == 0 { @first } else if rank == 1 { @second } else { @third }
}

pub spec fn top_of(keys: [Int], floor: Int) -> Top {
  Top { first: floor, second: floor, third: floor }.with_keys(keys)
}

// Whether a row has the greater key whenever it outranks another.
pub spec fn are_keys_for(keys: [Int], rows: [Contribution]) -> Bool {
  keys.size == rows.size and every j in 0..rows.size {
    every i in 0..j {
      if outranks(rows, i, j) { keys[i] > keys[j] } else { keys[i] < keys[j] }
    }
  }
}

pub proof fn top_keys_are_biggest_rows(keys: [Int], rows: [Contribution], floor: Int) {
  require are_keys_for(keys, rows), every key in keys { key >= floor }
  decreases keys.size

  claim every rank in 0..max_reasons {
    top_of(keys, floor).get(rank)
      == if rank < rows.size { keys[places_by_rank(rows)[rank]] } else { floor }
  }

  if keys.size > 0 {
    top_keys_are_biggest_rows(keys[..keys.size - 1], rows[..rows.size - 1], floor)
    unfold places_by_rank(rows)
  }
}

pub proof fn keys_may_come_in_parts(top: Top, first: [Int], rest: [Int]) {
  claim top.with_keys(first).with_keys(rest) == top.with_keys(first + rest)
}

pub proof fn keys_may_come_in_any_order(top: Top, keys: [Int], others: [Int]) {
  require is_permutation(keys, others)
  decreases keys.size

  claim top.with_keys(keys) == top.with_keys(others)

  if keys.last() is some(last) and others.find(last) is some(at) {
    keys_may_come_in_any_order(top, keys[..keys.size - 1], others.without(at))
    any_key_may_come_last(top, others, at)
  }
}

proof fn any_key_may_come_last(top: Top, keys: [Int], at: Int) {
  require 0 <= at < keys.size

  claim top.with_keys(keys) == top.with_keys(keys.without(at)).with_key(keys[at])

  if at < keys.size - 1 { any_key_may_come_last(top, keys[..keys.size - 1], at) }
}
