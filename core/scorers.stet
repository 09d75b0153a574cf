// Turns a card, or two that are being compared, into lookups that find scores and reasons together.
import ./adders { Adder, Placed }
import ./cards { max_rows }
import ./kernel { Lookup, Progress, RankBytes }
import ./keying { Keys, keys_for }
import ./ranking { max_reasons }
import ./reasons { Likely, Reasons }
import ./segments { Chunk }

// Where a score comes from. A key has the points above the least of any row, and `floor` makes up
// for that.
type Totals = in_keys(i32) | added(Adder)

pub type Scorer { lookups: List<Lookup>, keys: Keys, totals: Totals, reason_count: Size }

// Makes the scorer for a card with these facts, which runs `lookups` itself.
fn scorer_of(facts: [Placed], take lookups: List<Lookup>, take keys: Keys) -> Scorer {
  totals: Totals = if keys.least is some(least) {
    :in_keys(i32(least * facts.size))
  } else {
    :added(Adder.new(facts))
  }

  Scorer { lookups, keys, totals, reason_count: min(max_reasons, facts.size) }
}

pub fn Scorer.new(facts: [Placed]) -> Scorer {
  (keys, lookups) = keys_for(facts)
  scorer_of(facts, lookups, keys)
}

pub fn Scorer.room_per_chunk(self) -> Size { reasons.room_per_chunk(@keys.rows) }

// Scores a chunk, carrying on from `progress`, which it then uses as scratch space.
pub fn Scorer.finish(
  self,
  chunk: Chunk,
  edit progress: Progress,
  edit totals: [i32],
  edit ranks: [RankBytes],
) {
  kernel.rank(@lookups, chunk, @keys.rank_bits, edit progress)
  kernel.save_ranks(progress.greatest, @keys.rank_bits, edit ranks)
  match @totals {
    :in_keys(floor) => kernel.set_totals(floor, progress.sums, edit totals)
    :added(adder) => adder.add_up(chunk, edit totals, edit progress.sums)
  }
}

pub fn Scorer.into_reasons(take self, take ranks: List<RankBytes>, take likely: Likely) -> Reasons {
  Reasons.new(@keys.rows, @reason_count, ranks, likely)
}

// An edit leaves most facts as they were. Those are only looked up once, and each scorer carries on
// from there.
pub data Pair { common: List<Lookup>, before: Scorer, after: Scorer }

pub fn Pair.new(old_facts: [Placed], new_facts: [Placed]) -> Pair {
  (facts, owners) = merged(old_facts, new_facts)
  if facts.sum(placed => placed.fact.bands.size + 1) > max_rows {
    return Pair { common: [], before: Scorer.new(old_facts), after: Scorer.new(new_facts) }
  }

  (keys, all) = keys_for(facts)
  var lookups: [List<Lookup>; 3] = [[], [], []]
  for i, lookup in take all { lookups[Int(owners[i])].push(lookup) }
  Pair {
    common: lookups[Int(Owner.both)].take(),
    before: scorer_of(old_facts, lookups[Int(Owner.before)].take(), keys),
    after: scorer_of(new_facts, lookups[Int(Owner.after)].take(), keys),
  }
}

pub fn Pair.start(self, chunk: Chunk, edit progress: Progress) {
  kernel.rank(@common, chunk, @before.keys.rank_bits, edit progress)
}

type Owner = both | before | after

// Lists two cards' facts, and whose each is. Ties go by a card's order, so this keeps both orders,
// and lists a fact twice if it has to.
fn merged(old_facts: [Placed], new_facts: [Placed]) -> (List<Placed>, List<Owner>) {
  var new_places = Map<Size, Size>()
  for i, placed in new_facts { new_places[placed.column] = i }

  var facts = List<Placed>(), owners = List<Owner>(), next: Size = 0
  for placed in old_facts {
    if new_places.get(placed.column) is some(i) and i >= next and new_facts[i].fact == placed.fact {
      facts.extend(new_facts[next..=i])
      owners.grow_by(i - next, :after)
      owners.push(:both)
      next = i + 1
    } else {
      facts.push(placed)
      owners.push(:before)
    }
  }

  facts.extend(new_facts[next..])
  owners.grow_to(facts.size, :after)
  (facts, owners)
}
