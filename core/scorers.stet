// Turns a card into lookups that find its scores and reasons together.
part proofs/scorers

import ./adders { Adder, Placed, are_in, row_count, rows_of }
import ./cards { max_rows }
import ./cells { Given, signup_at }
import ./greatest_keys { Progress, has_ranked, points_in }
import ./keying { Keys, keys_for }
import ./lookups { Lookup, numbers_for }
import ./packing { chunk_size, lane, tile_blocks }
import ./ranking { biggest_of, max_reasons, score_of, top_of }
import ./reasons { bytes_per_rank }
import ./saved_ranks { RankBytes, rank_in, saved_rank }
import ./segments { Chunk }

// Where a score comes from. A key has the points above the least of any row, and `floor` makes up
// for that.
type Totals = in_keys(i32) | added(Adder)

pub type Scorer {
  pub readonly facts: ProofOnly<List<Placed>>,
  pub readonly keys: Keys,
  // How many biggest rows each signup has, which is three unless the card has fewer facts.
  pub readonly biggest_count: Size,
  // There's a lookup for each fact in `all`. The caller runs `common`, and the scorer runs the
  // rest.
  pub readonly common: ProofOnly<List<Lookup>>,
  all: ProofOnly<List<Lookup>>,
  lookups: List<Lookup>,
  totals: Totals,
}
  claim @keys.are_for(@facts, @all) and is_permutation(@common + @lookups, @all)
  claim @biggest_count == min(max_reasons, @facts.size) and row_count(@facts) <= max_rows
  claim match @totals {
    :in_keys(floor) => @keys.least is some(least) and floor == least * @facts.size
    :added(adder) => identical(adder.facts, @facts)
  }

pub spec fn Scorer.score(self, signup: Given) -> Int {
  claim -ranking.max_score <= result <= ranking.max_score by {
    ranking.score_is_bounded(rows_of(@facts, signup))
  }

  score_of(rows_of(@facts, signup))
}

// The rank of a signup's nth biggest row, counted from 0. That row is a reason if it added points.
pub spec fn Scorer.rank(self, signup: Given, nth: Int) -> Int {
  opaque

  claim if 0 <= nth < @biggest_count {
    0 <= result < @keys.rows.size
      and @keys.rows[result].contribution == biggest_of(rows_of(@facts, signup))[nth]
  } by {
    keying.greatest_keys_are_biggest_rows(@keys, @facts, @all, signup, nth)
  }

  rank_in(top_of(numbers_for(@all, signup), 0).get(nth), @keys.rank_bits)
}

pub fn Scorer.new(facts: [Placed]) -> Scorer {
  proved require row_count(facts) <= max_rows

  claim identical(result.facts, facts) and result.common.size == 0

  (keys, lookups) = keys_for(facts)
  Scorer.sharing(facts, keys, proof_only(lookups), proof_only([]), lookups)
}

// Makes the scorer for a card with these facts, which only runs `lookups` itself.
pub fn Scorer.sharing(
  facts: [Placed],
  take keys: Keys,
  all: ProofOnly<List<Lookup>>,
  common: ProofOnly<List<Lookup>>,
  take lookups: List<Lookup>,
) -> Scorer {
  proved require row_count(facts) <= max_rows
  proved require keys.are_for(facts, all), is_permutation(common + lookups, all)

  claim identical(result.facts, facts) and identical(result.common, common)
  claim result.keys.rank_bits == keys.rank_bits

  totals: Totals = if keys.least is some(least) {
    :in_keys(i32(least * facts.size))
  } else {
    :added(Adder.new(facts))
  }

  biggest_count = min(max_reasons, facts.size)
  Scorer { facts: proof_only(facts), keys, biggest_count, common, all, lookups, totals }
}

// How many RankBytes a chunk takes.
pub fn Scorer.room_per_chunk(self) -> Size { tile_blocks * bytes_per_rank(@keys.rows) }

// Scores a chunk, carrying on from `progress`, which it then uses as scratch space.
pub fn Scorer.finish(
  self,
  chunk: Chunk,
  edit progress: Progress,
  edit totals: [i32],
  edit ranks: [RankBytes],
) {
  require totals.size == chunk_size, ranks.size == @room_per_chunk()
  proved require are_in(@facts, chunk.fact_count)
  proved require has_ranked(Progress {}, @common, chunk.signups, @keys.rank_bits, progress)

  claim every at in 0..chunk_size { totals[at] == @score(signup_at(chunk.signups, at)) }
  claim every at in 0..chunk_size {
    every i in 0..max_reasons {
      saved_rank(ranks, bytes_per_rank(@keys.rows), at, i) == @rank(signup_at(chunk.signups, at), i)
    }
  }

  spec started = progress
  greatest_keys.keep_greatest(@lookups, chunk, @keys.rank_bits, edit progress)
  prove every at in 0..chunk_size { @has_finished(progress, chunk.signups, at) } by {
    both_passes_finish(self, chunk.signups, started, progress, at)
  }

  saved_ranks.save_ranks(progress.greatest, @keys.rank_bits, edit ranks)
  match @totals {
    :in_keys(floor) => adders.set_totals(floor, progress.sums, edit totals)
    :added(adder) => adder.add_up(chunk, edit totals, edit progress.sums)
  }
}

spec fn Scorer.has_finished(self, progress: Progress, signups: [Given], at: Int) -> Bool {
  require 0 <= at < chunk_size

  signup = signup_at(signups, at)
  (every i in 0..max_reasons {
    rank_in(lane(progress.greatest[i], at), @keys.rank_bits) == @rank(signup, i)
  }) and if @totals is :in_keys(floor) { Int(floor) + lane(progress.sums, at) == @score(signup) }
}
