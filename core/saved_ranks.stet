// How the ranks of each signup's three biggest rows are laid out in bytes, and read back.
import ./packing { Tile, chunk_size, lane, lanes, tile_blocks }
import ./ranking { max_reasons }

// One byte of each of the three ranks, for a block's signups. A list of these has each block's low
// bytes, and then its high bytes if a rank takes two.
pub type RankBytes = [[u8; lanes]; max_reasons]

// The rank that's saved for a signup's nth biggest row, counted from 0.
pub spec fn saved_rank(saved: [RankBytes], bytes_per_rank: Int, at: Int, nth: Int) -> Int {
  require 0 <= nth < max_reasons

  if bytes_per_rank == 1 { return saved_byte(saved, at / lanes, nth, at) }
  saved_byte(saved, 2 * (at / lanes), nth, at)
    + 256 * saved_byte(saved, 2 * (at / lanes) + 1, nth, at)
}

spec fn saved_byte(saved: [RankBytes], block: Int, nth: Int, at: Int) -> Int {
  require 0 <= nth < max_reasons

  if at >= 0 and saved.get(block) is some(bytes) { bytes[nth][at % lanes] } else { 0 }
}

// A key has its rank in its low bits.
pub spec fn rank_in(key: Int, rank_bits: Int) -> Int {
  opaque

  require 0 <= rank_bits <= 16

  key & ((1 << rank_bits) - 1)
}

// Saves a chunk's ranks, in two bytes each if `out` has room for that.
pub simd fn save_ranks(greatest: [Tile; max_reasons], rank_bits: Int, edit out: [RankBytes]) {
  require 0 <= rank_bits <= 16, out.size == tile_blocks or out.size == 2 * tile_blocks
  proved require rank_bits <= 8 or out.size == 2 * tile_blocks

  claim every at in 0..chunk_size {
    every i in 0..max_reasons {
      saved_rank(out, out.size / tile_blocks, at, i) == rank_in(lane(greatest[i], at), rank_bits)
    }
  }

  mask = u16((1 << rank_bits) - 1)
  for block in 0..tile_blocks {
    invariant every done in 0..block {
      if out.size == tile_blocks {
        is_byte(greatest, done, mask, 0, out[done])
      } else {
        is_byte(greatest, done, mask, 0, out[2 * done])
          and is_byte(greatest, done, mask, 8, out[2 * done + 1])
      }
    }

    if out.size == tile_blocks {
      save_byte(greatest, block, mask, 0, edit out[block])
    } else {
      save_byte(greatest, block, mask, 0, edit out[2 * block])
      save_byte(greatest, block, mask, 8, edit out[2 * block + 1])
    }
  }

  prove every at in 0..chunk_size {
    every i in 0..max_reasons {
      saved_rank(out, out.size / tile_blocks, at, i) == rank_in(lane(greatest[i], at), rank_bits)
    }
  } by {
    bytes_make_rank(lane(greatest[i], at), rank_bits)
  }
}

inline fn save_byte(
  keys: [Tile; max_reasons],
  block: Int,
  mask: u16,
  shift: Int,
  edit out: RankBytes,
) {
  proved require 0 <= block < tile_blocks, 0 <= shift < 16

  claim is_byte(keys, block, mask, shift, out)

  for i in 0..max_reasons {
    for k in 0..lanes { out[i][k] = u8.wrap((keys[i][block][k] & mask) >> shift) }
  }
}

// Reads back the ranks of the signup at this position.
pub inline fn ranks_at(saved: [RankBytes], bytes_per_rank: Size, at: Size) -> [u16; max_reasons] {
  proved require 1 <= bytes_per_rank <= 2, (at / lanes + 1) * bytes_per_rank <= saved.size

  claim every i in 0..max_reasons { result[i] == saved_rank(saved, bytes_per_rank, at, i) }

  (block, k) = (at / lanes, at % lanes)
  if bytes_per_rank == 1 {
    bytes = saved[block]
    [bytes[0][k], bytes[1][k], bytes[2][k]]
  } else {
    low = saved[2 * block]
    high = saved[2 * block + 1]
    [
      256 * u16(high[0][k]) + low[0][k],
      256 * u16(high[1][k]) + low[1][k],
      256 * u16(high[2][k]) + low[2][k],
    ]
  }
}

// Starts loading what `ranks_at` would read.
pub inline fn load_ahead(saved: [RankBytes], bytes_per_rank: Size, at: Size) {
  proved require bytes_per_rank <= 2

  for byte in 0..bytes_per_rank { saved.prefetch(at / lanes * bytes_per_rank + byte) }
}

spec fn is_byte(
  keys: [Tile; max_reasons],
  block: Int,
  mask: u16,
  shift: Int,
  bytes: RankBytes,
) -> Bool {
  require 0 <= block < tile_blocks, 0 <= shift < 16

  every i in 0..max_reasons {
    every k in 0..lanes { bytes[i][k] == u8.wrap((keys[i][block][k] & mask) >> shift) }
  }
}

proof fn bytes_make_rank(key: u16, rank_bits: Int) {
  require 0 <= rank_bits <= 16

  masked = key & u16((1 << rank_bits) - 1)

  claim rank_in(key, rank_bits) == Int(u8.wrap(masked)) + 256 * Int(u8.wrap(masked >> 8))
  claim if rank_bits <= 8 { u8.wrap(masked >> 8) == 0 }
}
