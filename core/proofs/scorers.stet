// Why a scorer's lookups may be run in two passes.
part of scorers

// It makes no difference that the common lookups were run first.
proof fn both_passes_finish(
  scorer: Scorer,
  signups: [Given],
  started: Progress,
  now: Progress,
  at: Int,
) {
  rank_bits = scorer.keys.rank_bits

  require 0 <= at < chunk_size
  require has_ranked(Progress {}, scorer.common, signups, rank_bits, started)
  require has_ranked(started, scorer.lookups, signups, rank_bits, now)

  claim scorer.has_finished(now, signups, at)

  signup = signup_at(signups, at)
  (first, rest, all) = (
    numbers_for(scorer.common, signup),
    numbers_for(scorer.lookups, signup),
    numbers_for(scorer.all, signup),
  )
  prove identical(first + rest, numbers_for(scorer.common + scorer.lookups, signup))
  prove is_permutation(first + rest, all)
  prove now.top(at) == top_of(all, 0) by {
    ranking.keys_may_come_in_parts(top_of([], 0), first, rest)
    ranking.keys_may_come_in_any_order(top_of([], 0), first + rest, all)
  }

  prove points_in(first, rank_bits) + points_in(rest, rank_bits) == points_in(all, rank_bits)
  if scorer.keys.least is not none {
    keying.points_in_keys_add_up(scorer.keys, scorer.facts, scorer.all, signup)
  }

  prove every i in 0..max_reasons {
    rank_in(lane(now.greatest[i], at), rank_bits) == scorer.rank(signup, i)
  } by {
    unfold scorer.rank(signup, i)
  }
}
