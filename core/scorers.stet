// Turns a card, or two that are being compared, into lookups that find scores and reasons together.
//
// Each row has a rank, and a greater rank has more points, or equal points and an earlier fact. So
// a signup's three greatest ranks are its reasons. The kernel looks up keys, whose low bits are the
// rank. If the points fit in the bits above those, one lookup gives both. If not, they're added
// separately.
import ./adders { Adder, Placed, points_of }
import ./cards { max_rows }
import ./facts { Contribution, Range }
import ./ranking { max_reasons }
import ./kernel { Lookup, Progress, RankBytes }
import ./reasons { Likely, RankedRow, Reasons }
import ./segments { Chunk }

// Where a score comes from. A key has the points above the least of any row, and `floor` makes up
// for that.
type Totals = in_keys(i32) | added(Adder)

pub type Scorer {
  lookups: List<Lookup>,
  rank_bits: Int,
  totals: Totals,
  rows: List<RankedRow>,
  reason_count: Size,
}

// Keys for the rows of some facts, with a lookup for each fact. `least` is none if keys have no
// points.
type Keys { lookups: List<Lookup>, rows: List<RankedRow>, rank_bits: Int, least: Int? }

fn keys_for(facts: [Placed]) -> Keys {
  var order = List<(Int, Int)>()
  for place, placed in reverse facts {
    for row in 0..=placed.fact.bands.size { order.push((place, row)) }
  }

  order.sort_by_int(((place, row)) => points_of(facts[place].fact, row))
  points = order.map(((place, row)) => Int(points_of(facts[place].fact, row)))
  (least, greatest) = (points.first() else 0, points.last() else 0)
  rank_bits = max(order.size - 1, 0).bit_width()
  has_points = rank_bits < 16 and (greatest - least).bit_width() + rank_bits <= 16

  var keys = facts.map(placed => List.filled(placed.fact.bands.size + 1, u16(0)))
  var rows = List<RankedRow>()
  for rank, (place, row) in order {
    fact = facts[place].fact
    keys[place][row] =
      u16(if has_points { ((points[rank] - least) << rank_bits) | rank } else { rank })
    range: Range? = if row == 0 { none } else { fact.bands[row - 1].range }
    rows.push(RankedRow.new(Contribution { fact: fact.name, range, points: points[rank] }))
  }

  lookups = List.filled_by(facts.size, i => Lookup.new(facts[i].column, facts[i].fact, keys[i]))
  Keys { lookups, rows, rank_bits, least: if has_points { least } else { none } }
}

// Makes the scorer for a card with these facts, which runs `lookups` itself.
fn scorer_of(facts: [Placed], take lookups: List<Lookup>, take keys: Keys) -> Scorer {
  totals: Totals = if keys.least is some(least) {
    :in_keys(i32(least * facts.size))
  } else {
    :added(Adder.new(facts))
  }

  Scorer {
    lookups,
    rank_bits: keys.rank_bits,
    totals,
    rows: keys.rows,
    reason_count: min(max_reasons, facts.size),
  }
}

pub fn Scorer.new(facts: [Placed]) -> Scorer {
  var keys = keys_for(facts)
  scorer_of(facts, keys.lookups.take(), keys)
}

pub fn Scorer.room_per_chunk(self) -> Size { reasons.room_per_chunk(@rows) }

// Scores a chunk, carrying on from `progress`, which it then uses as scratch space.
pub fn Scorer.finish(
  self,
  chunk: Chunk,
  edit progress: Progress,
  edit totals: [i32],
  edit ranks: [RankBytes],
) {
  kernel.rank(@lookups, chunk, @rank_bits, edit progress)
  kernel.save_ranks(progress.greatest, @rank_bits, edit ranks)
  match @totals {
    :in_keys(floor) => kernel.set_totals(floor, progress.sums, edit totals)
    :added(adder) => adder.add_up(chunk, edit totals, edit progress.sums)
  }
}

pub fn Scorer.into_reasons(take self, take ranks: List<RankBytes>, take likely: Likely) -> Reasons {
  Reasons.new(@rows, @reason_count, ranks, likely)
}

// An edit leaves most facts as they were. Those are only looked up once, and each scorer carries on
// from there.
pub data Pair { common: List<Lookup>, before: Scorer, after: Scorer }

pub fn Pair.new(old_facts: [Placed], new_facts: [Placed]) -> Pair {
  (facts, owners) = merged(old_facts, new_facts)
  if facts.sum(placed => placed.fact.bands.size + 1) > max_rows {
    return Pair { common: [], before: Scorer.new(old_facts), after: Scorer.new(new_facts) }
  }

  var keys = keys_for(facts), lookups: [List<Lookup>; 3] = [[], [], []]
  for i, lookup in take keys.lookups.take() { lookups[Int(owners[i])].push(lookup) }
  Pair {
    common: lookups[Int(Owner.both)].take(),
    before: scorer_of(old_facts, lookups[Int(Owner.before)].take(), keys),
    after: scorer_of(new_facts, lookups[Int(Owner.after)].take(), keys),
  }
}

pub fn Pair.start(self, chunk: Chunk, edit progress: Progress) {
  kernel.rank(@common, chunk, @before.rank_bits, edit progress)
}

type Owner = both | before | after

// Lists two cards' facts, and whose each is. Ties go by a card's order, so this keeps both orders,
// and lists a fact twice if it has to.
fn merged(old_facts: [Placed], new_facts: [Placed]) -> (List<Placed>, List<Owner>) {
  var new_places = Map<Size, Size>()
  for i, placed in new_facts { new_places[placed.column] = i }

  var facts = List<Placed>(), owners = List<Owner>(), next: Size = 0
  for placed in old_facts {
    if new_places.get(placed.column) is some(i) and i >= next and new_facts[i].fact == placed.fact {
      facts.extend(new_facts[next..=i])
      owners.grow_by(i - next, :after)
      owners.push(:both)
      next = i + 1
    } else {
      facts.push(placed)
      owners.push(:before)
    }
  }

  facts.extend(new_facts[next..])
  owners.grow_to(facts.size, :after)
  (facts, owners)
}
