// The terms that the claims on `Middlebox.pass` are written in.
part of inflight

// The direction in which a side receives.
spec fn Middlebox.opposite(self, sender: Side) -> Direction {
  if sender is :client { @from_server } else { @from_client }
}

// Whether nothing is known yet, so that any stream may follow.
spec fn Direction.is_unused(self) -> Bool {
  @first_seq is none
    and not @is_established
    and @last_told.ack is none
    and @largest_offer == 0
    and @stream.window_end == 0
    and @stream.stopped_at is none
    and @early.is_empty()
    and every whole: List<u8> { @may_be(whole) }
}

// Whether the sender's stream could be this one, given what has been taken in and what's kept.
spec fn Direction.may_be(self, whole: [u8]) -> Bool {
  @stream.may_be(whole) and @early.is_part_of(whole)
}

spec fn Direction.keeps_only_early(self) -> Bool { @early.lies_ahead_in(@stream) }

spec fn Direction.has_only_stopped(self, before: Direction) -> Bool {
  @stream.has_only_stopped(before.stream)
    and identical(before, Direction { ..self, stream: before.stream })
}

// The sequence number of an offset.
spec fn Direction.number(self, offset: Int) -> u32 {
  u32((Int(@first_seq else 0) + offset).floor_mod(1 << 32))
}

// The first offset from `lowest` on that has a sequence number.
spec fn Direction.offset_from(self, lowest: Int, seq: u32) -> Int {
  lowest + (Int(seq) - @number(lowest)).floor_mod(1 << 32)
}

// A packet that arrives is within 2^31 of what has been confirmed, on either side.
spec fn Direction.arrives_at(self, packet: Packet) -> Int {
  @offset_from(@stream.confirmed - (1 << 31), packet.seq)
}

// One that leaves is taken to start at or after what the receiver has acknowledged.
spec fn Direction.start_of(self, out: Packet) -> Int { @offset_from(@stream.acked, out.seq) }

spec fn Direction.end_of(self, out: Packet) -> Int {
  @start_of(out) + out.payload.size + Int(out.kind is :fin)
}

// Whether the sender's stream could be this one, given its packets so far and one more. What that
// has at acknowledged numbers says nothing of the stream.
spec fn Direction.may_be_with(self, whole: [u8], packet: Packet) -> Bool {
  start = @arrives_at(packet)
  has_bytes = has_bytes_of(whole, packet.payload, start, @stream.told)
  @may_be(whole) and match packet.kind {
    :syn | :reset => true
    :plain => has_bytes
    :fin => has_bytes and start + packet.payload.size == whole.size
  }
}

// Whether a stream has a packet's bytes at an offset, and ends after them if the packet is a FIN.
spec fn has_part(whole: [u8], start: Int, packet: Packet) -> Bool {
  appears_at(whole, packet.payload, start)
    and (start + packet.payload.size == whole.size or packet.kind is not :fin)
}

spec fn Packet.has_data(self) -> Bool { @kind is :fin or not @payload.is_empty() }

spec fn Packet.has_kind_for(self, original: Packet) -> Bool {
  match original.kind {
    :syn => @kind is :syn and @payload.is_empty() and @seq == original.seq
    :reset => @kind is :reset and @payload.is_empty()
    :plain | :fin => @kind is :plain | :fin
  }
}

spec fn Direction.has_room_for(self, out: Packet) -> Bool {
  not out.has_data() or @start_of(out) + out.payload.size <= @stream.window_end
}

// Whether a packet is a part of what a whole stream becomes, and has the right number for that.
spec fn Direction.is_edited_part(self, whole: [u8], out: Packet) -> Bool {
  not out.has_data() or has_part(@stream.edited_form(whole), @start_of(out), out)
}

// Whether a packet tells this direction's sender just what's acknowledged and offered. It has an
// acknowledgment if the packet that it stands for had one.
spec fn Direction.is_told_in(self, out: Packet, packet: Packet) -> Bool {
  out.window == max(@stream.offered_end - @stream.told, 0)
    and if packet.ack is none { out.ack is none } else { out.ack == @number(@stream.told) }
}

// Whether the opposite direction's `last_told` is up to date, unless a packet is a SYN, a reset or
// a probe that brought no owed bytes, and has only changed to what a packet in this direction's
// window has carried.
spec fn Direction.has_told_news(
  self,
  before: Direction,
  packet: Packet,
  opposite_before: Direction,
  opposite: Direction,
) -> Bool {
  is_bare_probe = before.is_probe(packet) and not (before.is_shut_out() and has_sent_data())
  if packet.kind is :syn | :reset or is_bare_probe {
    opposite.last_told == opposite_before.last_told
  } else {
    (packet.ack is none or opposite.last_told == opposite_before.last_told or @has_sent_in_window())
      and every note_sent(out) returned _ {
        opposite.last_told == Header { ack: out.ack, window: out.window }
      }
  }
}

spec fn Direction.is_probe(self, packet: Packet) -> Bool {
  packet.kind is :plain and packet.payload.is_empty() and @arrives_at(packet) < @stream.told
}

// Whether bytes are owed, and the sender is offered no room.
spec fn Direction.is_shut_out(self) -> Bool {
  @stream.confirmed < @stream.told and @stream.offered_end <= @stream.told
}

// A packet at the very end of the window counts as being in it.
spec fn Direction.has_sent_in_window(self) -> Bool {
  any note_sent(out) returned _ { @start_of(out) <= @stream.window_end }
}

// Whether a packet from this direction's sender has changed only what it may.
spec fn Direction.has_read(self, before: Direction, packet: Packet) -> Bool {
  @stream.list() == before.stream.list()
    and @stream.stopped_at == before.stream.stopped_at
    and ((packet.has_data() and packet.kind is :plain | :fin)
      or @stream.holds_the_same_as(before.stream))
    and @stream.sent >= before.stream.sent
    and @stream.acked == before.stream.acked
    and @stream.confirmed == before.stream.confirmed
    and @stream.told == before.stream.told
    and @stream.acknowledges_held == before.stream.acknowledges_held
    and @stream.window_end == before.stream.window_end
    and @stream.offered_end == before.stream.offered_end
    and @early.limit == before.early.limit
    and @is_established == before.is_established
    and @last_told == before.last_told
    and @largest_offer == before.largest_offer
    and @first_seq == (if packet.kind is :syn { some(packet.seq +% 1) } else { before.first_seq })
    and every whole: List<u8> {
      if before.may_be_with(whole, packet) { @may_be(whole) }
    }
}

// Whether a packet from this direction's receiver has been taken at its word, unless a later one
// has overtaken it. A reset doesn't count, and nor does a SYN once the handshake is over.
spec fn Direction.has_heard(self, before: Direction, packet: Packet) -> Bool {
  is_ordinary = packet.kind is :plain | :fin and packet.ack is not none
  counts = is_ordinary or (packet.kind is :syn and not before.is_established)
  @is_established == (before.is_established or is_ordinary)
    and @first_seq == before.first_seq
    and @largest_offer == max(before.largest_offer, @stream.offered_end - @stream.told)
    and @early.has_fitted(before.early, @stream.offered_end)
    and @stream.acknowledges_held == before.stream.acknowledges_held
    and @stream.stopped_at == before.stream.stopped_at
    and @stream.holds_the_same_as(before.stream)
    and @stream.passes_on_duplicate(before.stream)
    and (if is_ordinary {
      @stream.has_told_held(before.stream.told)
    } else {
      @stream.told == max(before.stream.told, @stream.confirmed)
    })
    and if counts and before.acknowledged_by(packet) is some(ack) and ack >= before.stream.acked {
      (@stream.acked, @stream.window_end) == (ack, ack + packet.window)
        and @stream.has_confirmed_all()
        and (@stream.offers_next_byte() or packet.window == 0)
        and (@stream.can_fill_window() or packet.window == 0 or ack > before.stream.acked)
        and @stream.offers_all_room()
        and @stream.sent == before.stream.sent
        and @stream.list() == before.stream.list()
        and every whole: List<u8> { @stream.may_be(whole) == before.stream.may_be(whole) }
    } else if is_ordinary {
      @stream.differs_only_in_told(before.stream)
    } else {
      identical(@stream, before.stream)
    }
}

// A SYN's window counts from the start of the stream, even if it acknowledges nothing.
spec fn Direction.acknowledged_by(self, packet: Packet) -> Int? {
  if packet.ack is some(seq) { return @offset_from(@stream.acked - (1 << 31), seq) }
  if packet.kind is :syn { 0 } else { none }
}

// Whether this is the edited offset that a packet acknowledges, or none if it has no such number.
spec fn Direction.is_ack_of(self, ack: Int?, packet: Packet) -> Bool {
  ack == if packet.ack is none { none } else { @acknowledged_by(packet) }
}

// Whether a packet needs a SYN that hasn't passed, is the SYN of another connection,
// acknowledges bytes that were never sent, or is stray.
spec fn must_refuse(own: Direction, opposite: Direction, packet: Packet) -> Bool {
  needs_syn = (packet.kind is :plain | :fin and own.first_seq is none)
    or (packet.ack is not none and opposite.first_seq is none)
  is_foreign = packet.kind is :syn and own.first_seq is not none and packet.seq != own.number(-1)
  is_unsent = opposite.acknowledged_by(packet) is some(ack) and not 0 <= ack <= opposite.stream.sent
  needs_syn or is_foreign or is_unsent or (packet.kind is :plain | :fin and not own.reaches(packet))
}

// Whether any number from a packet's start to its payload's end is within the sender's reach of the
// next one that's needed.
spec fn Direction.reaches(self, packet: Packet) -> Bool {
  next = @stream.text().size + Int(@stream.has_ended)
  start = @offset_from(next - (1 << 31), packet.seq)
  reach = 65_535 + @largest_offer
  start <= next + reach and next - reach <= start + packet.payload.size
}

// Whether a packet's new bytes have been taken in, and all that's due for it has gone out.
spec fn Direction.has_sent_all(self, before: Direction, packet: Packet) -> Bool {
  start = before.arrives_at(packet)
  if packet.has_data() and packet.kind is :plain | :fin {
    -(1 << 63) <= start < 1 << 63 and @has_forwarded_joined(before, Segment {
      start,
      bytes: packet.payload,
      is_last: packet.kind is :fin,
    })
  } else {
    if before.is_probe(packet) and before.is_shut_out() { @has_sent_owed() }
  }
}

// Whether a segment has been forwarded as if it had carried the kept bytes that it reaches.
spec fn Direction.has_forwarded_joined(self, before: Direction, segment: Segment) -> Bool {
  any joined: Segment {
    before.early.extends(before.stream, segment, joined) and @has_forwarded(before, joined)
  }
}

// Whether only a payload or a FIN has changed what's kept, and has done so as NOTES.md says.
spec fn Direction.has_reassembled(self, before: Direction, packet: Packet) -> Bool {
  start = before.arrives_at(packet)
  if packet.has_data() and packet.kind is :plain | :fin {
    -(1 << 63) <= start < 1 << 63 and @early.has_reassembled(before.early, before.stream, Segment {
      start,
      bytes: packet.payload,
      is_last: packet.kind is :fin,
    })
  } else {
    identical(@early, before.early)
  }
}

spec fn Direction.has_forwarded(self, before: Direction, segment: Segment) -> Bool {
  @has_sent_due(before, segment) and (segment.start > before.stream.text().size or @has_sent_owed())
}

spec fn Direction.has_sent_owed(self) -> Bool {
  every at in @stream.acked..@stream.window_end {
    if @stream.owes(at) { @has_sent(at) }
  }
}

spec fn Direction.has_sent_due(self, before: Direction, segment: Segment) -> Bool {
  @stream.has_taken_in(before.stream, segment)
    and (has_sent_end() or not @stream.is_end_due(segment))
    and every at in @stream.acked..@stream.window_end {
      if @stream.is_due(before.stream, segment, at) { @has_sent(at) }
    }
}

spec fn Direction.has_sent(self, at: Int) -> Bool {
  any note_sent(out) returned _ { @start_of(out) <= at < @start_of(out) + out.payload.size }
}

// Whether `sent` has moved on to the end of the furthest payload or FIN, if that's further.
spec fn Direction.has_counted_sent(self, before: Direction) -> Bool {
  (@stream.sent == before.stream.sent or @has_sent_up_to(@stream.sent))
    and every note_sent(out) returned _ { not out.has_data() or @end_of(out) <= @stream.sent }
}

spec fn Direction.has_sent_up_to(self, end: Int) -> Bool {
  any note_sent(out) returned _ { out.has_data() and @end_of(out) == end }
}

spec fn has_sent_data() -> Bool {
  any note_sent(out) returned _ { out.has_data() }
}

spec fn has_sent_end() -> Bool {
  any note_sent(out) returned _ { out.kind is :fin }
}

// Whether all the packets so far are parts of one segment, under one header.
spec fn Direction.has_sent_parts_of(
  self,
  edited: Segment,
  header: Header,
  max_payload: Int,
) -> Bool {
  every note_sent(out) returned _ {
    (out.ack, out.window) == (header.ack, header.window)
      and out.payload.size <= max_payload
      and has_part(edited.bytes, @start_of(out) - edited.start, out)
      and (out.kind is :plain or (out.kind is :fin and edited.is_last))
  }
}

// Whether a packet has a header's acknowledgment and window, and keeps to the limits.
spec fn Direction.is_sent_under(self, header: Header, max_payload: Int, out: Packet) -> Bool {
  (out.ack, out.window) == (header.ack, header.window)
    and out.payload.size <= max_payload
    and out.kind is :plain | :fin
    and @has_room_for(out)
}

// Whether a call has truly said if it sent anything, and has counted what it did.
spec fn Direction.has_reported_sending(self, before: Direction, has_sent: Bool) -> Bool {
  @has_counted_sent(before)
    and if has_sent {
      note_sent called and has_sent_data() and @has_sent_in_window()
    } else {
      note_sent never called
    }
}
