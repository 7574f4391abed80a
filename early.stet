// The bytes and the FIN that have arrived ahead of a gap in one stream. The stream knows nothing of
// them until they're joined to the segment that fills the gap.
//
// Every packet comes through `reassemble` or `fit_offer`, though most boxes keep nothing. So those
// are inline and test the limit first, which saves such a box about 100 instructions a packet.
part terms/early

import ./sparse { SparseBytes }
import ./stream { Segment, Stream }

pub type Early {
  pub readonly limit: Size,
  bytes: SparseBytes = SparseBytes.new(),
  // The original offset at which an early FIN said that the stream ends.
  fin: Int? = none,
}
  claim @bytes.size <= @limit
  claim if @limit == 0 {
    @is_empty() and every whole: List<u8> { @is_part_of(whole) }
  }

// A segment that owns its bytes.
pub data Joined { start: Int, bytes: List<u8>, is_last: Bool = false }

pub fn Joined.segment(self) -> Segment {
  Segment { start: @start, bytes: @bytes, is_last: @is_last }
}

pub fn Early.new(limit: Size) -> Early {
  claim result.limit == limit and result.is_empty()
  claim every whole: List<u8> { result.is_part_of(whole) }

  Early { limit }
}

// The number of bytes that are kept.
pub fn Early.count(self) -> Size { @bytes.size }

// Looks at a segment before its stream does. One that follows a gap is kept. One that reaches
// what's kept is returned with that joined on, and the stream should be given the result instead.
pub inline fn Early.reassemble(edit self, stream: Stream, segment: Segment) -> Joined? {
  if @limit > 0 { @keep_or_join(stream, segment) } else { none }
}

// Drops whatever is outside the sender's offer.
pub inline fn Early.fit_offer(edit self, offered_end: Int) {
  if @limit > 0 { @drop_outside(offered_end) }
}

fn Early.keep_or_join(edit self, stream: Stream, segment: Segment) -> Joined? {
  proved require @limit > 0

  claim @limit == old @limit and @has_reassembled(old self, stream, segment)
  claim if result is some(joined) {
    (old self).extends(stream, segment, joined.segment())
  } else {
    (old self).extends(stream, segment, segment)
  }

  claim every whole: List<u8> {
    if (old self).is_part_of(whole) and segment.is_part_of(whole, stream.told) {
      @is_part_of(whole)
        and if result is some(joined) { joined.segment().is_part_of(whole, stream.told) }
    }
  }

  if stream.has_ended or segment.end() < stream.received() { return none }
  if segment.start > stream.received() {
    @keep(segment, stream.offered_end)
  } else if segment.is_last {
    @clear()
  } else if @is_reached_at(segment.end()) {
    return @join(segment)
  }

  none
}

fn Early.drop_outside(edit self, offered_end: Int) {
  claim @has_fitted(old self, offered_end)

  @bytes.drop_from(offered_end)
  if @fin is some(fin) and fin > offered_end { @fin = none }
}

fn Early.keep(edit self, segment: Segment, offered_end: Int) {
  proved require @limit > 0

  claim @has_kept(old self, segment, offered_end)
  claim every whole: List<u8> {
    if (old self).is_part_of(whole) and segment.is_part_of(whole, segment.start) {
      @is_part_of(whole)
    }
  }

  end = min(segment.end(), offered_end)
  if segment.start < end {
    @bytes.add(segment.start, segment.bytes[..end - segment.start], @limit)
  }

  if segment.is_last and end == segment.end() { @fin = min(@fin else end, end) }
}

fn Early.is_reached_at(self, offset: Int) -> Bool {
  @bytes.starts_by(offset) or (@fin is some(fin) and fin <= offset)
}

fn Early.join(edit self, segment: Segment) -> Joined {
  claim (old self).runs_on(segment, result.segment()) and @is_left_by(old self, result.segment())
  claim every whole: List<u8> {
    if (old self).is_part_of(whole) {
      @is_part_of(whole) and result.segment().is_part_of(whole, segment.end())
    }
  }

  // A sender that goes on past its FIN has taken it back.
  if @fin is some(fin) and fin < segment.end() { @fin = none }

  var joined = Joined { start: segment.start, bytes: copy segment.bytes }
  gap = @bytes.take_run(segment.end(), edit joined.bytes)
  if @fin is some(fin) and fin <= gap {
    joined.bytes.truncate(fin - joined.start)
    joined.is_last = true
    @clear()
  }

  joined
}

fn Early.clear(edit self) { self = Early.new(@limit) }
