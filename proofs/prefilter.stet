// Why the prefilter never skips a name.
part of prefilter

// Whether a byte is let through at this place in a prefix, by both of a group's tables.
spec fn Prefilter.suits(self, at: Int, byte: u8, group: Int) -> Bool {
  require 0 <= at < prefix_size, 0 <= group < 8

  has_group(@low[at][byte & 15], group) and has_group(@high[at][byte >> 4], group)
}

spec fn has_group(groups: u8, group: Int) -> Bool {
  require 0 <= group < 8

  (groups >> group) & 1 == 1
}

// Whether a group lets through the first `size` bytes of any text that starts with a name.
spec fn Prefilter.is_in_group(self, name: [u8], group: Int, size: Int) -> Bool {
  require 0 <= group < 8, size <= prefix_size

  every at in 0..size {
    every byte: u8 {
      if at >= name.size or byte == name[at] { @suits(at, byte, group) }
    }
  }
}

spec fn Prefilter.has_hash(self, prefix: u32) -> Bool {
  (word, bit) = @hash(prefix)
  @hashes.get(word) is some(bits) and bits & bit != 0
}

spec fn first_word(name: [u8]) -> u32 { u32.wrap(name.load_le64_padded()) }

// Whether the only change since an earlier filter is that more bits are set in the tables.
spec fn Prefilter.has_bits_of(self, earlier: Prefilter) -> Bool {
  @hashes == earlier.hashes and @prefix_mask == earlier.prefix_mask and every at in 0..prefix_size {
    every half in 0..16 {
      every group in 0..8 {
        (has_group(@low[at][half], group) or not has_group(earlier.low[at][half], group))
          and (has_group(@high[at][half], group) or not has_group(earlier.high[at][half], group))
      }
    }
  }
}

spec fn Prefilter.suits_a_group(self, text: [u8], at: Int) -> Bool {
  0 <= at <= text.size - prefix_size and any group in 0..8 {
    @suits(0, text[at], group)
      and @suits(1, text[at + 1], group)
      and @suits(2, text[at + 2], group)
      and @suits(3, text[at + 3], group)
  }
}

spec fn Prefilter.passes(self, text: [u8], at: Int) -> Bool {
  @suits_a_group(text, at) and @has_hash(text.load_le32(at))
}

proof fn name_passes(filter: Prefilter, name: [u8], text: [u8], at: Int) {
  require filter.admits(name), at + prefix_size <= text.size
  claim if agrees_at(text, name, at) { filter.passes(text, at) }

  if agrees_at(text, name, at) {
    same_low_bytes(text.load_le32(at), first_word(name), filter.prefix_mask, min(name.size, 4))
  }
}

proof fn same_low_bytes(a: u32, b: u32, mask: u32, size: Int) {
  require 0 <= size <= 4, mask < 1 << (8 * size)
  require every k in 0..4 { k >= size or u8.wrap(a >> (8 * k)) == u8.wrap(b >> (8 * k)) }
  claim a & mask == b & mask
}

proof fn or_keeps_bits(bits: u64, more: u64, tested: u64) {
  claim bits & tested == 0 or (bits | more) & tested != 0
}
