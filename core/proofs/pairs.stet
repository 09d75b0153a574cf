// Why each card's share of the lookups is right for that card.
part of pairs

proof fn owners_share_out_lookups(card: Owner, listed: [Entry], lookups: [Lookup]) {
  require card != :both, listed.size <= lookups.size

  claim is_permutation(
    lookups_of([:both], listed, lookups) + lookups_of([card], listed, lookups),
    lookups_of([:both, card], listed, lookups),
  )

  if listed.size > 0 {
    owners_share_out_lookups(card, listed[..listed.size - 1], lookups)
  }
}

proof fn each_card_keeps_its_order(card: Owner, listed: [Entry], keys: Keys, lookups: [Lookup]) {
  require listed.size <= lookups.size,
    keys.are_for(listed.map(entry => entry.placed), lookups[..listed.size])

  claim keys.are_for(facts_in(card, listed), lookups_of([:both, card], listed, lookups))

  if listed.last() is some(last) {
    others = listed[..listed.size - 1]
    each_card_keeps_its_order(card, others, keys, lookups)
    prove every lookup in lookups_of([:both, card], others, lookups) {
      keying.wins_ties(lookup, lookups[others.size])
    }
  }
}
