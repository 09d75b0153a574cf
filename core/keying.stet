// Gives each of a card's rows a 16-bit key, so that a signup's greatest keys are its biggest rows.
//
// Each row has a rank, and a greater rank has more points, or equal points and an earlier fact. A
// key's low bits are the rank. If the points fit in the bits above those, one lookup gives both. If
// not, they're added separately.
part proofs/keying

import ./adders { Placed, points_of, row_count, rows_of }
import ./cards { max_rows }
import ./cells { Given }
import ./facts { Points, Range, Contribution }
import ./greatest_keys { points_in }
import ./lookups { Lookup, numbers_for }
import ./ranking { are_keys_for, biggest_of, max_reasons, score_of, top_of }
import ./reasons { RankedRow, are_by_points }
import ./saved_ranks { rank_in }

type RankBits = Int where 0 <= it <= 16

// How to read keys. A key has the points above `least`, or if that's none, has no points.
pub data Keys { rows: List<RankedRow>, rank_bits: RankBits, least: Points? }

// Whether there's a lookup for each fact, whose keys stand for its rows and are in their order.
pub spec fn Keys.are_for(self, facts: [Placed], lookups: [Lookup]) -> Bool {
  lookups.size == facts.size
    and are_by_points(@rows)
    and facts.size <= 1 << @rank_bits
    and (@rank_bits <= 8 or @rows.size > 256)
    and (@least is none or @rank_bits < 16)
    and (every i in 0..facts.size { @are_found_by(lookups[i], facts[i]) })
    and every j in 0..facts.size {
      every i in 0..j { wins_ties(lookups[i], lookups[j]) }
    }
}

pub spec fn Keys.are_found_by(self, lookup: Lookup, placed: Placed) -> Bool {
  opaque

  claim if result {
    lookup.column == placed.column and identical(lookup.fact, placed.fact)
  }

  lookup.column == placed.column
    and identical(lookup.fact, placed.fact)
    and every row, key in lookup.numbers { @stands_for(key, lookup.fact.row(row)) }
}

spec fn Keys.stands_for(self, key: u16, row: Contribution) -> Bool {
  @rows.get(rank_in(key, @rank_bits)) is some(ranked)
    and ranked.contribution == row
    and if @least is some(least) { Int(key >> min(@rank_bits, 15)) == row.points - least }
}

pub spec fn wins_ties(earlier: Lookup, later: Lookup) -> Bool {
  opaque

  every i, one in earlier.numbers {
    every j, other in later.numbers {
      if earlier.fact.row(i).points >= later.fact.row(j).points { one > other } else { one < other }
    }
  }
}

// One row of the fact at `place`.
data RowId { place: Size, row: Size, points: Points }

// Returns keys for the rows of some facts, and a lookup for each fact.
pub fn keys_for(facts: [Placed]) -> (Keys, List<Lookup>) {
  proved require row_count(facts) <= max_rows

  claim result.0.are_for(facts, result.1)

  order = rows_by_rank(facts)
  keys = Keys.of(facts, order)
  numbers = keys_by_fact(facts, order, keys)
  lookups = List.filled_by(facts.size, i => Lookup.new(facts[i].column, facts[i].fact, numbers[i]))
  proof lookups_find_keys(facts, order, keys, numbers, lookups)
  (keys, lookups)
}

fn rows_by_rank(facts: [Placed]) -> List<RowId> {
  claim are_all_rows(result, facts) and are_by_rank(result)

  var order = rows_from_last(facts)
  spec unsorted = order
  order.sort_by_int(id => id.points)
  proof sorting_ranks(facts, unsorted, order)
  order
}

fn rows_from_last(facts: [Placed]) -> List<RowId> {
  claim are_all_rows(result, facts) and are_from_last(result)

  var order = List<RowId>()
  for place, placed in reverse facts {
    invariant order.size == row_count(facts[place..]) and are_from_last(order)

    for row in 0..placed.fact.bands.size + 1 {
      invariant every id in order {
        id.is_in(facts) and (id.place > place or (id.place == place and id.row < row))
      }

      invariant every later in place + 1..facts.size {
        has_rows(order, later, facts[later].fact.bands.size + 1)
      }

      invariant has_rows(order, place, row)

      order.push(RowId { place, row, points: points_of(placed.fact, row) })
    }
  }

  order
}

fn Keys.of(facts: [Placed], order: [RowId]) -> Keys {
  proved require are_all_rows(order, facts), are_by_rank(order), order.size <= max_rows

  claim result.suit(facts, order)

  (least, greatest) = (order.first()?.points else 0, order.last()?.points else 0)
  rank_bits = bits_for(max(order.size - 1, 0))
  has_points = rank_bits < 16 and greatest - least < 1 << (16 - rank_bits)
  rows = order.map(id => {
    fact = facts[id.place].fact
    range: Range? = if id.row == 0 { none } else { fact.bands[id.row - 1].range }
    RankedRow.new(Contribution { fact: fact.name, range, points: id.points })
  })

  Keys { rows, rank_bits, least: if has_points { least } else { none } }
}

fn bits_for(greatest_rank: Int) -> RankBits {
  proved require 0 <= greatest_rank < max_rows

  claim greatest_rank < 1 << result and (result <= 8 or greatest_rank >= 256)

  greatest_rank.bit_width()
}

// The key of each row of each fact.
fn keys_by_fact(facts: [Placed], order: [RowId], keys: Keys) -> List<List<u16>> {
  proved require are_all_rows(order, facts), are_by_rank(order), keys.suit(facts, order)

  claim has_keys(result, facts, order, keys)

  var numbers = facts.map(placed => List.filled(placed.fact.bands.size + 1, u16(0)))
  for rank, id in order {
    invariant has_keys(numbers, facts, order[..rank], keys)

    points = id.points - (keys.least else id.points)
    numbers[id.place][id.row] = u16((points << keys.rank_bits) + rank)
  }

  numbers
}

// A signup's three greatest keys stand for its three biggest rows.
pub proof fn greatest_keys_are_biggest_rows(
  keys: Keys,
  facts: [Placed],
  lookups: [Lookup],
  signup: Given,
  nth: Int,
) {
  require keys.are_for(facts, lookups), 0 <= nth < min(max_reasons, facts.size)

  rank = rank_in(top_of(numbers_for(lookups, signup), 0).get(nth), keys.rank_bits)

  claim 0 <= rank < keys.rows.size
    and keys.rows[rank].contribution == biggest_of(rows_of(facts, signup))[nth]

  ranking.top_keys_are_biggest_rows(numbers_for(lookups, signup), rows_of(facts, signup), 0)
  place = ranking.places_by_rank(rows_of(facts, signup))[nth]
  key_stands_for_row(keys, lookups[place], facts[place], signup)
}

// If keys have points, their sum fits in a lane, as there are no more facts than ranks.
pub proof fn points_in_keys_add_up(keys: Keys, facts: [Placed], lookups: [Lookup], signup: Given) {
  require keys.are_for(facts, lookups), keys.least is not none
  decreases facts.size

  sum = points_in(numbers_for(lookups, signup), keys.rank_bits)

  claim (keys.least else 0) * facts.size + sum == score_of(rows_of(facts, signup))
  claim 0 <= sum <= facts.size * (0xffff >> keys.rank_bits) <= 0xffff

  if facts.size > 0 {
    last = facts.size - 1
    points_in_keys_add_up(keys, facts[..last], lookups[..last], signup)
    key_stands_for_row(keys, lookups[last], facts[last], signup)
    prove lookups[last].number(signup) >> keys.rank_bits <= 0xffff >> keys.rank_bits
  }
}
