// The terms that the claims on early bytes are written in.
part of early

pub spec fn Early.is_empty(self) -> Bool {
  @fin is none and @bytes.size == 0 and every at: Int { not @bytes.has(at) }
}

// Whether all that's kept agrees with a whole stream.
pub spec fn Early.is_part_of(self, whole: [u8]) -> Bool {
  @bytes.is_part_of(whole) and if @fin is some(fin) { fin == whole.size }
}

// Whether all that's kept follows a gap and is inside the offer, in a stream that hasn't ended.
pub spec fn Early.lies_ahead_in(self, stream: Stream) -> Bool {
  known = stream.text().size
  (@is_empty() or not stream.has_ended)
    and (if @fin is some(fin) { known < fin <= stream.offered_end })
    and every at: Int { known < at < stream.offered_end or not @bytes.has(at) }
}

// Whether just what was outside an offer has been dropped.
pub spec fn Early.has_fitted(self, before: Early, offered_end: Int) -> Bool {
  @limit == before.limit
    and @fin == (if before.fin is some(fin) and fin <= offered_end { before.fin } else { none })
    and (every at: Int {
      @bytes.has(at) == (before.bytes.has(at) and at < offered_end)
    })
    and every whole: List<u8> { @is_part_of(whole) or not before.is_part_of(whole) }
}

// Whether a segment comes up to the first byte that a stream is missing, with no gap before it.
spec fn follows_on(stream: Stream, segment: Segment) -> Bool {
  not stream.has_ended and segment.start <= stream.text().size <= end_of(segment)
}

spec fn end_of(segment: Segment) -> Int { segment.start + segment.bytes.size }

// Whether `joined` is a segment with all the kept bytes that it reaches, up to the next gap, and
// with the FIN if they reach that.
pub spec fn Early.extends(self, stream: Stream, segment: Segment, joined: Segment) -> Bool {
  if @limit == 0 or segment.is_last or not follows_on(stream, segment) {
    joined == segment
  } else {
    @runs_on(segment, joined)
  }
}

spec fn Early.runs_on(self, segment: Segment, joined: Segment) -> Bool {
  end = end_of(joined)
  joined.start == segment.start
    and segment.bytes.is_prefix_of(joined.bytes)
    and (every at in end_of(segment)..end { @bytes.has(at) })
    and not (@fin is some(fin) and end_of(segment) <= fin < end)
    and joined.is_last == (@fin is some(fin) and fin == end)
    and (joined.is_last or not @bytes.has(end))
}

// Whether a segment that follows a gap has been kept, and any other has only taken away what it
// reached.
pub spec fn Early.has_reassembled(self, before: Early, stream: Stream, segment: Segment) -> Bool {
  if before.limit == 0 or stream.has_ended or end_of(segment) < stream.text().size {
    identical(self, before)
  } else if segment.start > stream.text().size {
    @has_kept(before, segment, stream.offered_end)
  } else {
    any joined: Segment {
      before.extends(stream, segment, joined) and @is_left_by(before, joined)
    }
  }
}

spec fn Early.has_kept(self, before: Early, segment: Segment, offered_end: Int) -> Bool {
  end = end_of(segment)
  has_new_fin =
    segment.is_last and end <= offered_end and not (before.fin is some(fin) and fin < end)
  @limit == before.limit
    and @bytes.has_added(before.bytes, segment.start, min(end, offered_end), @limit)
    and if has_new_fin { @fin is some(fin) and fin == end } else { @fin == before.fin }
}

// Whether just what lies beyond a segment is still kept, unless the stream ends there.
spec fn Early.is_left_by(self, before: Early, joined: Segment) -> Bool {
  end = end_of(joined)
  @limit == before.limit
    and if joined.is_last {
      @is_empty()
    } else {
      @fin == (if before.fin is some(fin) and fin > end { before.fin } else { none })
        and every at: Int { @bytes.has(at) == (before.bytes.has(at) and at > end) }
    }
}
