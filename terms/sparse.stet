// The terms that the claims on sparse bytes are written in.
part of sparse

// Whether there's a byte at an offset.
pub spec fn SparseBytes.has(self, at: Int) -> Bool {
  any piece in @pieces.entries() { piece.key - piece.value.size <= at < piece.key }
}

// Whether every byte is the one that a whole stream has at its offset.
pub spec fn SparseBytes.is_part_of(self, whole: [u8]) -> Bool {
  every piece in @pieces.entries() { appears_at(whole, piece.value, piece.key - piece.value.size) }
}

// Whether all that has been added to a list is what a whole stream has from an offset on.
pub spec fn has_added_part(whole: [u8], before: [u8], after: [u8], start: Int) -> Bool {
  after.size <= before.size or appears_at(whole, after[before.size..], start)
}

// The offset after the last byte, or one before any offset if there's no byte.
pub spec fn SparseBytes.end(self) -> Int {
  claim every piece in @pieces.entries() { piece.key <= result } by {
    @pieces.is_ascending_when_valid()
  }

  if @pieces.entries().last() is some(last) { last.key } else { -(1 << 63) }
}

// Whether it has lost no more than the bytes after those that it has.
spec fn SparseBytes.is_front_of(self, before: SparseBytes) -> Bool {
  @size <= before.size
    and @end() <= before.end()
    and (every at: Int { @has(at) == (before.has(at) and at < @end()) })
    and every whole: List<u8> {
      if before.is_part_of(whole) { @is_part_of(whole) }
    }
}

// Whether a limit is used up by bytes that all come before an offset.
pub spec fn SparseBytes.is_full_before(self, at: Int, limit: Int) -> Bool {
  @size == limit and @end() <= at
}

// Whether it has the bytes that it had and those in a range, as far as a limit allows, and no
// others.
pub spec fn SparseBytes.has_added(
  self,
  before: SparseBytes,
  start: Int,
  end: Int,
  limit: Int,
) -> Bool {
  every at: Int {
    if before.has(at) or start <= at < end {
      @has(at) or @is_full_before(at, limit)
    } else {
      not @has(at)
    }
  }
}
