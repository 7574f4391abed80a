// The terms that the claims on a stream are written in.
part of stream

// Whether a segment has a whole stream's bytes at its offsets from `told` on, and only says that
// the stream ends where it does. It may have anything before `told`, as a TCP keepalive does.
pub spec fn Segment.is_part_of(self, whole: [u8], told: Int) -> Bool {
  has_bytes_of(whole, @bytes, @start, told) and (@start + @bytes.size == whole.size or not @is_last)
}

// Whether some bytes that start at an offset are a whole stream's, apart from those before `told`.
pub spec fn has_bytes_of(whole: [u8], bytes: [u8], start: Int, told: Int) -> Bool {
  every k in 0..bytes.size {
    start + k < told or (0 <= start + k < whole.size and whole[start + k] == bytes[k])
  }
}

pub spec fn Stream.list(self) -> [Rule] { @rules.list() }

// The sender's bytes that have been taken in.
pub spec fn Stream.text(self) -> [u8] { @search.text }

// Whether the sender's stream could still turn out to be this one.
pub spec fn Stream.may_be(self, whole: [u8]) -> Bool { may_be_whole(@text(), @has_ended, whole) }

// What the receiver should get for a whole stream, unless editing is stopped later.
pub spec fn Stream.edited_form(self, whole: [u8]) -> [u8] {
  replaced_until(@list(), whole, @stopped_at)
}

// Whether the receiver has acknowledged all that the confirmed part of a stream becomes. That
// includes the whole replacement of any name that starts there, and the end if that's confirmed.
pub spec fn Stream.has_delivered(self, whole: [u8]) -> Bool {
  end = editing_end(whole, @stopped_at)
  edited = replaced_between(@list(), whole[..end], 0, min(@confirmed, end))
  edited.size + max(@confirmed - end, 0) <= @acked
}

// Whether the sender has been told just what's confirmed, unless the stream acknowledges held
// bytes. Then it may have been told of fewer bytes more than a name has, with no whole name among
// them.
pub spec fn Stream.owes_no_name(self, whole: [u8]) -> Bool {
  @told == @confirmed
    or (@acknowledges_held
      and @confirmed < @told <= whole.size
      and is_name_free(@list(), whole, @confirmed, @told)
      and any rule in @list() { @told - @confirmed < rule.name.size })
}

// Whether the sender has been told of the held bytes, up to the last byte of the first name to end
// in them, if that's due. Otherwise it's told what's confirmed, or what it was told before.
pub spec fn Stream.has_told_held(self, told_before: Int) -> Bool {
  if @acknowledges_held and @confirmed == @history().settled {
    @told >= told_before
      and (@told == @text().size or not is_name_free(@list(), @text(), @confirmed, @told + 1))
  } else {
    @told == max(told_before, @confirmed)
  }
}

// Whether a stream has done no more than acknowledge held bytes, and only if it was made to.
pub spec fn Stream.differs_only_in_told(self, before: Stream) -> Bool {
  identical(self, before)
    or (before.acknowledges_held
      and identical(before, Stream { ..self, told: before.told, owed_search: before.owed_search }))
}

// Whether an edited byte comes from one that's owed and decided, or comes before those.
pub spec fn Stream.owes(self, at: Int) -> Bool {
  @confirmed < @told and at < @history().edited_size(min(@told, @history().settled))
}

// Whether an edited byte is owed and goes out as one with a segment. The others that are owed were
// decided before it came, and lie apart from it.
pub spec fn Stream.is_owed_with(self, before: Stream, segment: Segment, at: Int) -> Bool {
  segment.start <= before.text().size
    and @owes(at)
    and (before.has_nothing_between(segment.start) or not before.owes(at))
}

// Whether no edited byte lies between what the owed bytes became and an original offset.
pub spec fn Stream.has_nothing_between(self, offset: Int) -> Bool {
  offset <= @told
    or (offset <= @history().settled and @ledger.edited_start(offset) <= @ledger.edited_end(@told))
}

pub spec fn Stream.differs_only_in_sent(self, before: Stream) -> Bool {
  identical(before, Stream { ..self, sent: before.sent, buffer: before.buffer })
}

pub spec fn Stream.holds_the_same_as(self, before: Stream) -> Bool {
  @text() == before.text() and @history().settled == before.history().settled
}

// Whether everything that has been delivered is confirmed, and its edits are forgotten.
pub spec fn Stream.has_confirmed_all(self) -> Bool {
  @acked < @history().edited_size(@confirmed + 1)
    and (@acked < @history().edited().size or @confirmed >= @history().settled)
    and every each in @ledger.pending() { @acked < each.new_end }
}

// Whether the sender has room for the next byte that's needed, or has the largest window there is.
pub spec fn Stream.offers_next_byte(self) -> Bool {
  needed = if @acked < @history().edited().size { @confirmed } else { @text().size }
  @offered_end > min(needed, @confirmed + max_window - 1)
}

// Whether the sender has room for all that it takes to fill the receiver's window, as far as that's
// known, and otherwise for one more byte. Or else it has the largest window there is.
pub spec fn Stream.can_fill_window(self) -> Bool {
  @offered_end == @confirmed + max_window
    or @offered_end > @text().size
    or (@window_end <= @history().edited().size
      and @window_end <= @history().edited_size(@offered_end))
}

// Whether what's a duplicate acknowledgment from the receiver is one to the sender too, unless the
// sender's acknowledgment has moved, its offer is used up or editing has stopped.
pub spec fn Stream.passes_on_duplicate(self, before: Stream) -> Bool {
  is_duplicate = (@acked, @window_end) == (before.acked, before.window_end) and @acked < @sent
  if is_duplicate
      and @told == before.told
      and @text().size < before.offered_end
      and @stopped_at is none {
    @offered_end == before.offered_end
  }
}

// Whether the sender is offered all of the receiver's room, up to the largest window there is, if
// editing has stopped and nothing is held.
pub spec fn Stream.offers_all_room(self) -> Bool {
  room = @window_end - @history().edited().size
  if @stopped_at is not none and @history().settled == @text().size and room >= 0 {
    @offered_end >= min(@text().size + room, @confirmed + max_window)
  }
}

// Whether editing has stopped after the bytes that were taken in, and nothing else has changed. If
// it had stopped already, nothing has changed at all.
pub spec fn Stream.has_only_stopped(self, before: Stream) -> Bool {
  if before.stopped_at is not none { return identical(self, before) }
  @stopped_at is some(at)
    and at == @text().size
    and identical(before, Stream { ..self, stopped_at: none, held_edits: before.held_edits })
}

// Whether these are the last bytes to have been taken in, and all the others have been edited.
// They have to be the start of a longer name, in a stream that may go on, and not yet confirmed.
// None of them may have come after editing stopped.
pub spec fn Stream.may_hold(self, bytes: [u8]) -> Bool {
  settled = @history().settled
  0 <= settled <= @text().size
    and bytes == @text()[settled..]
    and is_partial_match(@list(), bytes)
    and (if @stopped_at is some(at) { bytes.is_empty() or at == @text().size })
    and if @has_ended { bytes.is_empty() } else { @confirmed <= settled }
}

// Whether the receiver has acknowledged all of the edited stream, and its end.
pub spec fn Stream.is_delivered(self) -> Bool {
  @has_ended and @acked == @history().edited().size + 1
}

// Whether a segment's new bytes and its end have been read, as far as the sender was offered room.
pub spec fn Stream.has_taken_in(self, before: Stream, segment: Segment) -> Bool {
  known = before.text().size
  end = segment.start + segment.bytes.size
  @has_kept_to_stop(before, segment)
    and if before.has_ended or segment.start > known {
      @text() == before.text() and @has_ended == before.has_ended
    } else {
      @text().size == max(known, min(end, before.offered_end))
        and @has_ended == (segment.is_last and end == @text().size)
    }
}

// Whether a segment has left a stop where it was. After one, a segment that reaches the end of
// what's known leaves nothing held, and any other releases nothing.
pub spec fn Stream.has_kept_to_stop(self, before: Stream, segment: Segment) -> Bool {
  reaches_end = segment.start <= before.text().size <= segment.start + segment.bytes.size
  @stopped_at == before.stopped_at
    and if @stopped_at is not none {
      @history().settled == if reaches_end { @text().size } else { before.history().settled }
    }
}

// Whether an edited byte comes from one that a segment has brought or released, and that isn't
// held.
pub spec fn Stream.is_due(self, before: Stream, segment: Segment, at: Int) -> Bool {
  start = max(min(segment.start, before.history().settled), @confirmed)
  end = min(segment.start + segment.bytes.size, @history().settled)
  segment.start <= before.text().size
    and start < end
    and @history().edited_size(start) <= at < @history().edited_size(end)
}

// Whether a segment ends the stream, and the receiver has room for it but hasn't acknowledged it.
pub spec fn Stream.is_end_due(self, segment: Segment) -> Bool {
  segment.is_last
    and @has_ended
    and segment.start + segment.bytes.size == @text().size
    and @acked <= @history().edited().size <= @window_end
}

// The bytes that `output` gives.
pub spec fn Stream.bytes_of(self, segment: Segment, outgoing: Outgoing) -> [u8] {
  at = outgoing.in_segment else return @buffer
  end = at + (outgoing.end - outgoing.start)
  if 0 <= at <= end <= segment.bytes.size { segment.bytes[at..end] } else { [] }
}
