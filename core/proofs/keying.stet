// Why keys are in the order of their rows.
part of keying

spec fn RowId.is_in(self, facts: [Placed]) -> Bool {
  @place < facts.size
    and @row <= facts[@place].fact.bands.size
    and @points == facts[@place].fact.row(@row).points
}

spec fn has_row(order: [RowId], place: Int, row: Int) -> Bool {
  order.any(id => id.place == place and id.row == row)
}

spec fn has_rows(order: [RowId], place: Int, count: Int) -> Bool {
  every row in 0..count { has_row(order, place, row) }
}

spec fn are_all_rows(order: [RowId], facts: [Placed]) -> Bool {
  order.size == row_count(facts)
    and (every id in order { id.is_in(facts) })
    and every place in 0..facts.size { has_rows(order, place, facts[place].fact.bands.size + 1) }
}

spec fn RowId.loses_ties_to(self, other: RowId) -> Bool {
  @place > other.place or (@place == other.place and @row < other.row)
}

spec fn are_from_last(order: [RowId]) -> Bool {
  every j in 0..order.size {
    every i in 0..j { order[i].loses_ties_to(order[j]) }
  }
}

spec fn are_by_rank(order: [RowId]) -> Bool {
  every j in 0..order.size {
    every i in 0..j {
      order[i].points < order[j].points
        or (order[i].points == order[j].points and order[i].loses_ties_to(order[j]))
    }
  }
}

proof fn sorting_ranks(facts: [Placed], unsorted: [RowId], order: [RowId]) {
  require are_all_rows(unsorted, facts), are_from_last(unsorted)
  require order.sorted((a, b) => a.points < b.points),
    keeps_ties(order, unsorted, (a, b) => a.points < b.points)

  claim are_all_rows(order, facts)
  claim are_by_rank(order)

  prove every j in 0..order.size {
    every i in 0..j {
      if order[i].points == order[j].points { order[i].loses_ties_to(order[j]) }
    }
  } by {
    tied_items_kept_order(order, unsorted, i, j, (a, b) => a.points < b.points)
  }
}

// Whether these keys can tell the rows apart, and have room for their points if they hold any.
spec fn Keys.suit(self, facts: [Placed], order: [RowId]) -> Bool {
  @rows.size == order.size
    and order.size <= 1 << @rank_bits
    and (@rank_bits <= 8 or order.size > 256)
    and (@least is none or @rank_bits < 16)
    and every rank, id in order {
      id.is_in(facts)
        and @rows[rank].contribution == facts[id.place].fact.row(id.row)
        and 0 <= @points_in_key(id) < 1 << (16 - @rank_bits)
    }
}

spec fn Keys.points_in_key(self, id: RowId) -> Int { id.points - (@least else id.points) }

spec fn key_of(points: Int, rank: Int, rank_bits: Int) -> Int {
  opaque

  require 0 <= rank_bits <= 16

  (points << rank_bits) + rank
}

spec fn has_keys(numbers: [List<u16>], facts: [Placed], order: [RowId], keys: Keys) -> Bool {
  numbers.size == facts.size
    and (every i in 0..facts.size { numbers[i].size == facts[i].fact.bands.size + 1 })
    and every rank, id in order {
      id.is_in(facts)
        and numbers[id.place][id.row] == key_of(keys.points_in_key(id), rank, keys.rank_bits)
    }
}

proof fn key_has_both(points: Int, rank: Int, rank_bits: Int) {
  require 0 <= rank_bits <= 16, 0 <= rank < 1 << rank_bits, 0 <= points < 1 << (16 - rank_bits)

  key = key_of(points, rank, rank_bits)

  claim key == (points << rank_bits) + rank and 0 <= key <= 0xffff
  claim rank_in(key, rank_bits) == rank and key >> rank_bits == points
}

spec fn rank_of(order: [RowId], place: Int, row: Int) -> Int {
  opaque

  claim if has_row(order, place, row) {
    0 <= result < order.size and order[result].place == place and order[result].row == row
  }

  order.find_where(id => id.place == place and id.row == row) else 0
}

proof fn lookups_find_keys(
  facts: [Placed],
  order: [RowId],
  keys: Keys,
  numbers: [List<u16>],
  lookups: [Lookup],
) {
  require are_all_rows(order, facts), are_by_rank(order), keys.suit(facts, order)
  require has_keys(numbers, facts, order, keys), lookups.size == facts.size
  require every i, lookup in lookups {
    lookup.column == facts[i].column
      and identical(lookup.fact, facts[i].fact)
      and lookup.numbers == numbers[i]
  }

  claim keys.are_for(facts, lookups)

  prove every i in 0..facts.size { keys.are_found_by(lookups[i], facts[i]) } by {
    ranks_stand_for_rows(facts, order, keys, lookups[i], i)
  }

  prove every j in 0..facts.size {
    every i in 0..j { wins_ties(lookups[i], lookups[j]) }
  } by {
    ranks_settle_ties(order, keys, lookups[i], i, lookups[j], j)
  }
}

// Whether a lookup has the keys of the fact at `place`.
spec fn has_ranks(lookup: Lookup, place: Int, order: [RowId], keys: Keys) -> Bool {
  every row in 0..lookup.numbers.size {
    rank = rank_of(order, place, row)
    has_row(order, place, row)
      and order[rank].points == lookup.fact.row(row).points
      and lookup.numbers[row] == key_of(keys.points_in_key(order[rank]), rank, keys.rank_bits)
  }
}

proof fn ranks_stand_for_rows(
  facts: [Placed],
  order: [RowId],
  keys: Keys,
  lookup: Lookup,
  place: Int,
) {
  require 0 <= place < facts.size, keys.suit(facts, order), has_ranks(lookup, place, order, keys)
  require lookup.column == facts[place].column, identical(lookup.fact, facts[place].fact)

  claim keys.are_found_by(lookup, facts[place])

  prove every row in 0..lookup.numbers.size {
    keys.stands_for(lookup.numbers[row], lookup.fact.row(row))
  } by {
    rank = rank_of(order, place, row)
    key_has_both(keys.points_in_key(order[rank]), rank, keys.rank_bits)
  }
}

proof fn ranks_settle_ties(
  order: [RowId],
  keys: Keys,
  earlier: Lookup,
  place: Int,
  later: Lookup,
  later_place: Int,
) {
  require are_by_rank(order), place < later_place
  require has_ranks(earlier, place, order, keys), has_ranks(later, later_place, order, keys)

  claim wins_ties(earlier, later)
}

proof fn key_stands_for_row(keys: Keys, lookup: Lookup, placed: Placed, signup: Given) {
  require keys.are_found_by(lookup, placed)

  claim keys.stands_for(
    u16(lookup.number(signup)),
    placed.fact.row_for(signup.value(placed.column)),
  )
}
