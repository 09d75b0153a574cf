// Scores two cards together. An edit leaves most facts as they were. Those are only looked up once,
// and each card's scorer carries on from there.
part proofs/pairs

import ./adders { Placed, are_in, row_count }
import ./cards { max_rows }
import ./greatest_keys { Progress, has_ranked }
import ./keying { Keys, keys_for }
import ./lookups { Lookup }
import ./scorers { Scorer }
import ./segments { Chunk }

pub type Pair { common: List<Lookup>, pub readonly before: Scorer, pub readonly after: Scorer }
  claim identical(@before.common, @common) and identical(@after.common, @common)
  claim @common.size == 0 or @before.keys.rank_bits == @after.keys.rank_bits

pub fn Pair.new(old_facts: [Placed], new_facts: [Placed]) -> Pair {
  proved require row_count(old_facts) <= max_rows, row_count(new_facts) <= max_rows

  claim identical(result.before.facts, old_facts) and identical(result.after.facts, new_facts)

  listed = merged(old_facts, new_facts)
  facts = listed.map(entry => entry.placed)
  if not fit_one_card(facts) {
    return Pair { common: [], before: Scorer.new(old_facts), after: Scorer.new(new_facts) }
  }

  (keys, lookups) = keys_for(facts)
  Pair {
    common: owned_by(:both, listed, lookups),
    before: scorer_for(:before, old_facts, listed, keys, lookups),
    after: scorer_for(:after, new_facts, listed, keys, lookups),
  }
}

pub fn Pair.start(self, chunk: Chunk, edit progress: Progress) {
  proved require are_in(@before.facts, chunk.fact_count)

  claim has_ranked(old progress, @before.common, chunk.signups, @before.keys.rank_bits, progress)
  claim has_ranked(old progress, @after.common, chunk.signups, @after.keys.rank_bits, progress)

  greatest_keys.keep_greatest(@common, chunk, @before.keys.rank_bits, edit progress)
}

fn fit_one_card(facts: [Placed]) -> Bool {
  claim if result { row_count(facts) <= max_rows }

  var rows = 0
  for placed in facts {
    rows += placed.fact.bands.size + 1
    if rows > max_rows { return false }
  }

  true
}

type Owner = both | before | after
data Entry { placed: Placed, owner: Owner }

spec fn Entry.is_in(self, card: Owner) -> Bool { @owner == :both or @owner == card }

spec fn facts_in(card: Owner, listed: [Entry]) -> [Placed] {
  listed.filter(entry => entry.is_in(card)).map(entry => entry.placed)
}

// Lists two cards' facts, and whose each is. Ties go by a card's order, so this keeps both orders,
// and lists a fact twice if it has to.
fn merged(old_facts: [Placed], new_facts: [Placed]) -> List<Entry> {
  claim identical(facts_in(:before, result), old_facts)
  claim identical(facts_in(:after, result), new_facts)

  var new_places = Map<Size, Size>()
  for i, placed in new_facts { new_places[placed.column] = i }

  var listed = List<Entry>(), next: Size = 0
  for _done, placed in old_facts {
    invariant identical(facts_in(:before, listed), old_facts[.._done])
    invariant next <= new_facts.size and identical(facts_in(:after, listed), new_facts[..next])

    if new_places.get(placed.column) is some(i) and i >= next and new_facts[i] == placed {
      add_as_new(new_facts[next..i], edit listed)
      listed.push(Entry { placed, owner: :both })
      next = i + 1
    } else {
      listed.push(Entry { placed, owner: :before })
    }
  }

  add_as_new(new_facts[next..], edit listed)
  listed
}

inline fn add_as_new(facts: [Placed], edit listed: List<Entry>) {
  from facts

  claim identical(facts_in(:before, listed), facts_in(:before, old listed))
  claim identical(facts_in(:after, listed), facts_in(:after, old listed) + facts)

  for placed in facts { listed.push(Entry { placed, owner: :after }) }
}

fn scorer_for(
  card: Owner,
  facts: [Placed],
  listed: [Entry],
  keys: Keys,
  lookups: [Lookup],
) -> Scorer {
  proved require card != :both,
    identical(facts_in(card, listed), facts),
    row_count(facts) <= max_rows
  proved require keys.are_for(listed.map(entry => entry.placed), lookups)

  claim identical(result.facts, facts) and result.keys.rank_bits == keys.rank_bits
  claim identical(result.common, lookups_of([:both], listed, lookups))

  proof each_card_keeps_its_order(card, listed, keys, lookups)
  proof owners_share_out_lookups(card, listed, lookups)
  Scorer.sharing(
    facts,
    keys,
    proof_only(lookups_of([:both, card], listed, lookups)),
    proof_only(lookups_of([:both], listed, lookups)),
    owned_by(card, listed, lookups),
  )
}

fn owned_by(owner: Owner, listed: [Entry], lookups: [Lookup]) -> List<Lookup> {
  require lookups.size == listed.size

  claim identical(result, lookups_of([owner], listed, lookups))

  var owned = List<Lookup>()
  for i, entry in listed {
    if entry.owner == owner { owned.push(lookups[i]) }
  }

  owned
}

spec fn lookups_of(owners: [Owner], listed: [Entry], lookups: [Lookup]) -> [Lookup] {
  require listed.size <= lookups.size

  claim result.size <= listed.size
  claim every lookup in result {
    any i in 0..listed.size { identical(lookups[i], lookup) }
  }

  last = listed.last() else return []
  others = lookups_of(owners, listed[..listed.size - 1], lookups)
  if owners.has(last.owner) { others + [lookups[listed.size - 1]] } else { others }
}
