// Skips the text in which no name can start, 32 bytes at a time.
//
// It makes two tests on the first few bytes at each position. Vectors look up each half of each
// byte in a small table, as in Hyperscan's Teddy. That rules out nearly everything if there are few
// names. What's left is looked up in a set of hashes, which still works when there are thousands.
part proofs/prefilter

import masks
import ./replacing { agrees_at }

const block_size = 32
const prefix_size = 4

pub type Prefilter {
  // The names are put in eight groups. A group's bit is set in low[i][n] if one of its names has n
  // as the low half of its byte i, and high is the same for the high half.
  low: [[u8; 16]; prefix_size] = [[0; 16]; prefix_size],
  high: [[u8; 16]; prefix_size] = [[0; 16]; prefix_size],
  // This picks out the bytes of a prefix that even the shortest name has.
  prefix_mask: u32,
  hashes: List<u64>,
} where hashes.size > 0

// Whether both tests pass wherever a text has this name.
pub spec fn Prefilter.admits(self, name: [u8]) -> Bool {
  opaque

  (any group in 0..8 { @is_in_group(name, group, prefix_size) })
    and @prefix_mask < 1 << (8 * min(name.size, prefix_size))
    and @has_hash(first_word(name))
}

pub fn Prefilter.new(names: [[u8]]) -> Prefilter {
  claim every name in names { result.admits(name) }

  width = min(names.map(name => name.size).min() else prefix_size, prefix_size)
  prefix_mask = u32((1 << (8 * width)) - 1)

  // With a word for each name, about one prefix in 64 gets through the set by chance.
  var filter = Prefilter { prefix_mask, hashes: List.filled(names.size + 1, u64(0)) }
  for index, name in names {
    invariant every i in 0..index {
      filter.is_in_group(names[i], i % 8, prefix_size) and filter.has_hash(first_word(names[i]))
    }

    group = u8(1) << (index % 8)
    spec before = filter
    for at in 0..prefix_size {
      invariant filter.has_bits_of(before) and filter.is_in_group(name, index % 8, at)

      spec earlier = filter
      bytes = if at < name.size { name[at..at + 1] } else { every_half }
      for done, byte in bytes {
        invariant filter.has_bits_of(earlier)
        invariant every k in 0..done { filter.suits(at, bytes[k], index % 8) }

        filter.low[at][byte & 15] |= group
        filter.high[at][byte >> 4] |= group
      }

      prove if at >= name.size {
        every byte: u8 {
          filter.suits(at, every_half[byte & 15], index % 8)
            and filter.suits(at, every_half[byte >> 4], index % 8)
            and filter.suits(at, byte, index % 8)
        }
      }
    }

    (word, bit) = filter.hash(u32.wrap(name.load_le64_padded()))
    filter.hashes[word] |= bit
    prove filter.has_hash(first_word(name))
    prove every prefix: u32 {
      if before.has_hash(prefix) { filter.has_hash(prefix) }
    } by {
      or_keeps_bits(before.hashes[word], bit, before.hash(prefix).1)
    }
  }

  filter
}

// A name that has ended matches any byte, and these have every value of both halves between them.
const every_half: List<u8> = List.filled_by(16, n => u8(n * 0x11))

// Returns a position from `start` on, such that no name starts in between, even if the text goes
// on. It stops short of the last few bytes, since what follows them isn't known.
pub simd fn Prefilter.skip(self, text: [u8], start: Size) -> Size {
  require start <= text.size

  claim start <= result <= text.size
  claim every name: List<u8> {
    if @admits(name) {
      every at in start..result { not agrees_at(text, name, at) }
    }
  } by {
    prove every at in start..result { not agrees_at(text, name, at) } by {
      name_passes(self, name, text, at)
    }
  }

  end = text.size - (prefix_size - 1)
  if end < block_size { return start }

  var at = start
  while at < end {
    invariant at <= max(start, end) and every i in start..at { not @passes(text, i) }

    // The last block overlaps the one before it, so that no bytes are left over.
    block = min(at, end - block_size)
    var candidates = u64(@test_block(text, block)) >> (at - block)
    while candidates != 0 {
      invariant every k in 0..64 {
        if has_bit(candidates, k) {
          at + k < block + block_size
        } else {
          at + k >= block + block_size or not @passes(text, at + k)
        }
      }

      candidate = at + masks.first_set_bit(candidates)
      (word, bit) = @hash(text.load_le32(candidate))
      if @hashes[word] & bit != 0 { return candidate }
      candidates = masks.clear_first_set_bit(candidates)
    }

    at = block + block_size
  }

  at
}

// Returns a bit for each position in a block, which is set if all of its prefix suits one group.
inline fn Prefilter.test_block(self, text: [u8], block: Size) -> u32 {
  require block + block_size + prefix_size - 1 <= text.size

  claim every k in 0..block_size {
    if @suits_a_group(text, block + k) { has_bit(u64(result), k) }
  }

  var groups = [u8(0xff); block_size]
  for at in 0..prefix_size {
    invariant every k in 0..block_size {
      every group in 0..8 {
        if every i in 0..at { @suits(i, text[block + i + k], group) } {
          has_group(groups[k], group)
        }
      }
    }

    low = @low[at]
    high = @high[at]
    for k in 0..block_size {
      byte = text[block + at + k]
      groups[k] &= low[byte & 15] & high[byte >> 4]
    }
  }

  masks.bitmask_x32(k => groups[k] != 0)
}

// Returns the word and the bit that stand for a prefix in the set.
inline fn Prefilter.hash(self, prefix: u32) -> (Int, u64) {
  mixed = u64(prefix & @prefix_mask) *% 0x9e37_79b9_7f4a_7c15
  (Int(mixed.mul_high(u64(@hashes.size))), u64(1) << ((mixed >> 26) & 63))
}
