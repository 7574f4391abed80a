// Some of a stream's bytes, each at its offset. The gaps between them take no memory.
import sorted { Entry, SortedMap }

// A piece that's cut short is copied, so that it gives its memory back. This keeps that cheap, and
// is enough for an Ethernet frame.
const max_piece = 2048

// Consecutive bytes, under the offset at which they end.
type Piece = Entry<Int, List<u8>>

pub type SparseBytes {
  // Pieces that touch aren't merged, since that could copy the same bytes for every packet.
  pieces: SortedMap<Int, List<u8>> = SortedMap.new(),
  pub readonly size: Size = 0,
}

pub fn SparseBytes.new() -> SparseBytes { SparseBytes {} }

// Whether there's a byte at or before an offset.
pub fn SparseBytes.starts_by(self, offset: Int) -> Bool {
  @pieces.first() is some(first) and start_of(first) <= offset
}

// Adds the bytes that are missing, and drops those furthest along to stay within a limit.
pub fn SparseBytes.add(edit self, start: Int, bytes: [u8], limit: Size) {
  var at = start
  while at < start + bytes.size and (@size < limit or @ends_after(at)) {
    at = @add_piece(at, bytes[at - start..])
    while @size > limit { @shorten_last(@size - limit) }
  }
}

// Drops the bytes from an offset on.
pub fn SparseBytes.drop_from(edit self, offset: Int) {
  while @pieces.last() is some(last) and last.key > offset { @shorten_last(last.key - offset) }
}

// Moves the bytes from an offset up to the next gap onto a list, and drops all before them.
pub fn SparseBytes.take_run(edit self, start: Int, edit run: List<u8>) {
  var end = start
  while @starts_by(end) {
    first = @pieces.pop_first() else panic("a piece starts by the end of the run")
    @size -= first.value.size
    if first.key > end {
      run.extend(first.value[end - start_of(first)..])
      end = first.key
    }
  }
}

fn SparseBytes.ends_after(self, offset: Int) -> Bool {
  @pieces.last() is some(last) and last.key > offset
}

// Makes sure that a piece has the first of some bytes, and returns where that piece ends.
fn SparseBytes.add_piece(edit self, start: Int, bytes: [u8]) -> Int {
  var end = start + min(bytes.size, max_piece)
  if @pieces.iter().greater_than(start).next() is some(next) {
    if start_of(next) <= start { return next.key }
    end = min(end, start_of(next))
  }

  _ = @pieces.put(end, copy bytes[..end - start])
  @size += end - start
  end
}

// Drops the last bytes of the last piece, or all of it if it has no more than that.
fn SparseBytes.shorten_last(edit self, count: Int) {
  last = @pieces.pop_last() else panic("there's a piece to shorten")
  @size -= min(count, last.value.size)
  if count < last.value.size {
    _ = @pieces.put(last.key - count, copy last.value[..last.value.size - count])
  }
}

fn start_of(piece: Piece) -> Int { piece.key - piece.value.size }
