// Some of a stream's bytes, each at its offset. The gaps between them take no memory.
part terms/sparse

import sorted { Entry, SortedMap }

// A piece that's cut short is copied, so that it gives its memory back. This keeps that cheap, and
// is enough for an Ethernet frame.
const max_piece = 2048

// Consecutive bytes, under the offset at which they end.
type Piece = Entry<Int, List<u8>>

pub type SparseBytes {
  // Pieces that touch aren't merged, since that could copy the same bytes for every packet.
  pieces: SortedMap<Int, List<u8>> = SortedMap.new(),
  pub readonly size: Size = 0,
}
  claim @pieces.is_valid()
  claim every piece in @pieces.entries() { 0 < piece.value.size <= max_piece }

  // No offset is stored twice, and `size` counts every byte that's stored.
  claim every piece in @pieces.entries() {
    every later in @pieces.entries() {
      later.key <= piece.key or piece.key <= later.key - later.value.size
    }
  }

  claim @size == @pieces.entries().sum(piece => piece.value.size)

pub fn SparseBytes.new() -> SparseBytes {
  claim result.size == 0 and every at: Int { not result.has(at) }
  claim every whole: List<u8> { result.is_part_of(whole) }

  SparseBytes {}
}

// Whether there's a byte at or before an offset.
pub fn SparseBytes.starts_by(self, offset: Int) -> Bool {
  claim result or every at: Int { at > offset or not @has(at) }

  @pieces.first() is some(first) and start_of(first) <= offset
}

// Adds the bytes that are missing, and drops those furthest along to stay within a limit.
pub fn SparseBytes.add(edit self, start: Int, bytes: [u8], limit: Size) {
  proved require @size <= limit

  claim @size <= limit and @has_added(old self, start, start + bytes.size, limit)
  claim every whole: List<u8> {
    if (old self).is_part_of(whole) and appears_at(whole, bytes, start) { @is_part_of(whole) }
  }

  var at = start
  while at < start + bytes.size and (@size < limit or @ends_after(at)) {
    // The bytes before `at` have been added, as far as the limit allows.
    invariant @has_added(old self, start, min(at, start + bytes.size), limit)

    at = @add_piece(at, bytes[at - start..])
    @truncate(limit)
  }
}

// Drops the bytes from an offset on.
pub fn SparseBytes.drop_from(edit self, offset: Int) {
  claim @size <= old @size
  claim every at: Int { @has(at) == ((old self).has(at) and at < offset) }
  claim every whole: List<u8> {
    if (old self).is_part_of(whole) { @is_part_of(whole) }
  }

  while @pieces.last() is some(last) and last.key > offset {
    invariant every at: Int {
      if @has(at) { (old self).has(at) } else { at >= offset or not (old self).has(at) }
    }

    @shorten_last(last.key - offset)
  }
}

// Moves the bytes from an offset up to the next gap onto a list, and drops all before them. Returns
// where that gap starts.
pub fn SparseBytes.take_run(edit self, start: Int, edit run: List<u8>) -> Int {
  claim @size <= old @size
    and (old run).is_prefix_of(run)
    and result == start + (run.size - old run.size)
  claim not (old self).has(result) and every at in start..result { (old self).has(at) }
  claim every at: Int { @has(at) == ((old self).has(at) and at > result) }
  claim every whole: List<u8> {
    if (old self).is_part_of(whole) {
      @is_part_of(whole) and has_added_part(whole, old run, run, start)
    }
  }

  var end = start
  while @starts_by(end) {
    invariant @size <= old @size
      and (old run).is_prefix_of(run)
      and end == start + (run.size - old run.size)
    invariant every at in start..end { (old self).has(at) }
    invariant every at: Int {
      if @has(at) { (old self).has(at) } else { at < end or not (old self).has(at) }
    }

    invariant every whole: List<u8> {
      if (old self).is_part_of(whole) {
        @is_part_of(whole) and has_added_part(whole, old run, run, start)
      }
    }

    first = @pieces.pop_first() else panic("a piece starts by the end of the run")
    @size -= first.value.size
    if first.key > end {
      run.extend(first.value[end - start_of(first)..])
      end = first.key
    }
  }

  end
}

fn SparseBytes.ends_after(self, offset: Int) -> Bool {
  claim result == (@end() > offset)

  @pieces.last() is some(last) and last.key > offset
}

// Makes sure that a piece has the first of some bytes, and returns where that piece ends.
fn SparseBytes.add_piece(edit self, start: Int, bytes: [u8]) -> Int {
  proved require not bytes.is_empty()

  claim result > start and @size >= old @size
  claim every at: Int {
    @has(at) == ((old self).has(at) or start <= at < min(result, start + bytes.size))
  }

  claim (old self).end() <= start or @end() == (old self).end()
  claim every whole: List<u8> {
    if (old self).is_part_of(whole) and appears_at(whole, bytes, start) { @is_part_of(whole) }
  }

  var end = start + min(bytes.size, max_piece)
  if @pieces.iter().greater_than(start).next() is some(next) {
    if start_of(next) <= start { return next.key }
    end = min(end, start_of(next))
  }

  _ = @pieces.put(end, copy bytes[..end - start])
  @size += end - start
  end
}

// Keeps at most so many of the first bytes.
fn SparseBytes.truncate(edit self, limit: Size) {
  claim @size == min(old @size, limit)
  claim @is_front_of(old self)
  claim @size == limit or identical(self, old self)

  while @size > limit {
    invariant limit <= @size <= old @size or identical(self, old self)

    @shorten_last(@size - limit)
  }
}

// Drops the last bytes of the last piece, or all of it if it has no more than that.
fn SparseBytes.shorten_last(edit self, count: Int) {
  proved require count > 0

  claim old @size - count <= @size < old @size
  claim @is_front_of(old self)

  last = @pieces.pop_last() else panic("there's a piece to shorten")
  @size -= min(count, last.value.size)
  if count < last.value.size {
    _ = @pieces.put(last.key - count, copy last.value[..last.value.size - count])
  }
}

fn start_of(piece: Piece) -> Int { piece.key - piece.value.size }
