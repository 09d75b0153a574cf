// The vector loop that keeps each signup's three greatest keys, and adds up the points in its keys.
import ./cells { Given, signup_at }
import ./lookups { Lookup, numbers_for }
import ./packing { Tile, chunk_size, lane, lanes, tile_blocks, zeros }
import ./ranking { Top, max_reasons }
import ./segments { Chunk }

// Each lane's three greatest keys so far, with the greatest first, and the sum of their points.
pub data Progress { greatest: [Tile; max_reasons] = [zeros; max_reasons], sums: Tile = zeros }

pub spec fn Progress.top(self, at: Int) -> Top {
  require 0 <= at < chunk_size

  Top {
    first: lane(@greatest[0], at),
    second: lane(@greatest[1], at),
    third: lane(@greatest[2], at),
  }
}

// Looks up keys, which have a rank in their low bits and may have points above that.
pub simd fn keep_greatest(
  lookups: [Lookup],
  chunk: Chunk,
  rank_bits: Int,
  edit progress: Progress,
) {
  require 0 <= rank_bits <= 16
  proved require every lookup in lookups { lookup.column < chunk.fact_count }

  claim has_ranked(old progress, lookups, chunk.signups, rank_bits, progress)

  // With 16 bits of rank there are no points, and the sums aren't used.
  shift = min(rank_bits, 15)
  var ahead = chunk.reading_ahead()
  for _done, lookup in lookups {
    spec before = progress
    keys = lookup.find(chunk, edit ahead)
    keep(keys, shift, edit progress)
    proof one_more_is_ranked(
      old progress,
      lookups,
      _done,
      chunk.signups,
      rank_bits,
      before,
      keys,
      progress,
    )
  }
}

// Whether `now` is `start` with the keys that these lookups find.
pub spec fn has_ranked(
  start: Progress,
  lookups: [Lookup],
  signups: [Given],
  rank_bits: Int,
  now: Progress,
) -> Bool {
  require 0 <= rank_bits <= 16

  every at in 0..chunk_size {
    keys = numbers_for(lookups, signup_at(signups, at))
    now.top(at) == start.top(at).with_keys(keys)
      and lane(now.sums, at) == (Int(lane(start.sums, at)) + points_in(keys, rank_bits)) % 0x1_0000
  }
}

pub spec fn points_in(keys: [Int], rank_bits: Int) -> Int {
  require 0 <= rank_bits <= 16

  keys.sum(key => key >> min(rank_bits, 15))
}

inline fn keep(keys: Tile, shift: Int, edit progress: Progress) {
  require 0 <= shift < 16

  claim every at in 0..chunk_size { has_kept(old progress, keys, shift, at, progress) }

  for block in 0..tile_blocks {
    var first = progress.greatest[0][block], second = progress.greatest[1][block]
    var third = progress.greatest[2][block], sums = progress.sums[block]
    for k in 0..lanes {
      third[k] = max(third[k], min(second[k], keys[block][k]))
      second[k] = max(second[k], min(first[k], keys[block][k]))
      first[k] = max(first[k], keys[block][k])

      // `keying.points_in_keys_add_up` shows that this doesn't wrap if the sums are used.
      sums[k] = sums[k] +% (keys[block][k] >> shift)
    }

    progress.greatest[0][block] = first
    progress.greatest[1][block] = second
    progress.greatest[2][block] = third
    progress.sums[block] = sums
  }
}

spec fn has_kept(before: Progress, keys: Tile, shift: Int, at: Int, now: Progress) -> Bool {
  require 0 <= shift < 16, 0 <= at < chunk_size

  now.top(at) == before.top(at).with_key(lane(keys, at))
    and lane(now.sums, at) == lane(before.sums, at) +% (lane(keys, at) >> shift)
}

proof fn one_more_is_ranked(
  start: Progress,
  lookups: [Lookup],
  done: Int,
  signups: [Given],
  rank_bits: Int,
  before: Progress,
  keys: Tile,
  now: Progress,
) {
  require 0 <= rank_bits <= 16, 0 <= done < lookups.size
  require has_ranked(start, lookups[..done], signups, rank_bits, before)
  require every at in 0..chunk_size {
    lane(keys, at) == lookups[done].number(signup_at(signups, at))
  }

  require every at in 0..chunk_size { has_kept(before, keys, min(rank_bits, 15), at, now) }

  claim has_ranked(start, lookups[..done + 1], signups, rank_bits, now)

  prove every at in 0..chunk_size {
    identical(
      numbers_for(lookups[..done + 1], signup_at(signups, at)),
      numbers_for(lookups[..done], signup_at(signups, at))
        + [lookups[done].number(signup_at(signups, at))],
    )
  }
}
