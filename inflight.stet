// A middlebox that replaces names in a TCP-like connection as its packets pass, and translates
// sequence numbers, acknowledgments and windows so that neither end notices the changed lengths.
//
//     rules = Rules.new([("old.example", "listings.new.example")])
//     var box = Middlebox.new(from_server: rules)
//     box.pass(:server, packet, edited => to_client.send(edited)) catch _ { dropped += 1 }

pub module

part terms/inflight

import ./early { Early }
import ./rules
import ./stream { Segment, Stream, has_bytes_of }

// How far from the next byte that's needed a side may number a packet, on top of its largest offer.
const least_reach = 65_535

pub type Rule = rules.Rule
pub type Rules = rules.Rules
pub type InvalidRules = rules.InvalidRules

// A number of bytes, up to 2^30. If the connection scales its windows, this is the scaled value.
pub type Window = stream.Window

pub type PayloadLimit = Int where it >= 1

pub type Side = client | server

// A SYN and a FIN each take up one sequence number, the SYN before any payload and the FIN after.
pub type Kind = plain | syn | fin | reset

pub data Packet {
  kind: Kind = :plain,
  seq: u32,
  ack: u32? = none,
  window: Window,
  payload: [u8] = [],
}

// Why a packet can't be translated. It should be dropped, and the connection can carry on.
pub type Refusal = no_handshake | different_connection | ack_of_unsent_bytes | stray_packet

pub Refusal is Shown {
  fn text(self) -> Text {
    match self {
      :no_handshake => "the packet's numbers depend on a SYN that hasn't passed"
      :different_connection => "the SYN doesn't match the one that opened this connection"
      :ack_of_unsent_bytes => "the packet acknowledges bytes that were never sent"
      :stray_packet => "the packet is numbered too far from the next byte that's needed"
    }
  }
}

// The state of one connection.
pub type Middlebox { from_client: Direction, from_server: Direction, max_payload: PayloadLimit }
  // Nothing stays kept once it could be taken in, or when it's outside the offer or past the end.
  claim @from_client.keeps_only_early() and @from_server.keeps_only_early()

type Direction {
  stream: Stream,
  early: Early,
  // Both numberings of the stream begin here. It's known once the SYN has passed.
  first_seq: u32? = none,
  // Whether the receiver has acknowledged anything in a packet that isn't a SYN or a reset.
  is_established: Bool = false,
  // The last acknowledgment and window that the sender was given, not counting those on a SYN, a
  // reset or a probe, which it may ignore. They can lag behind the stream's `told` and its offer.
  last_told: Header = Header { ack: none, window: 0 },
  // The largest window that the sender has been offered.
  largest_offer: Window = 0,
}

// The acknowledgment and the window that go on every packet that one call sends.
data Header { ack: u32?, window: Window }

fn Header.packet(self, kind: Kind, seq: u32, payload: [u8] = []) -> Packet {
  Packet { kind, seq, ack: @ack, window: @window, payload }
}

// Takes the rules for what each side sends. A packet that would have more than `max_payload` bytes
// is split. The default is what TCP fits in an Ethernet frame.
//
// With `acknowledge_held`, each side is told that its held bytes have arrived, short of the last
// byte of a name. Without it, a sender that waits for that before it sends more will hang.
//
// Up to `max_early` bytes that arrive ahead of a gap are kept for each side, and leave once the gap
// is filled. Any others have to be sent again.
pub fn Middlebox.new(
  take from_client: Rules = Rules.empty(),
  take from_server: Rules = Rules.empty(),
  max_payload: PayloadLimit = 1460,
  acknowledge_held: Bool = false,
  max_early: Size = 0,
) -> Middlebox {
  claim result.from_client.stream.list() == from_client.list()
  claim result.from_server.stream.list() == from_server.list()
  claim result.max_payload == max_payload
  claim every side: Side {
    result.direction(side).stream.acknowledges_held == acknowledge_held
      and result.direction(side).early.limit == max_early
  }

  claim result.from_client.is_unused() and result.from_server.is_unused()

  early = Early.new(max_early)
  Middlebox {
    from_client: Direction { stream: Stream.new(from_client, acknowledge_held), early },
    from_server: Direction { stream: Stream.new(from_server, acknowledge_held), early },
    max_payload,
  }
}

// Translates a packet that one side has sent, and calls `send` with each packet that the other side
// should get in its place. A refusal changes nothing. If `send` fails, the rest of those packets
// are lost as they might be on the network, and the sender's retransmission makes up for them.
pub fn Middlebox.pass<E>(edit self, sender: Side, packet: Packet, send: fn(Packet) fails E)
    fails E | Refusal {
  spec before = (old self).direction(sender)
  spec opposite_before = (old self).opposite(sender)

  // If the sender keeps to one stream, each packet is a part of what that whole stream becomes.
  // That holds whatever it sends at numbers that have been acknowledged.
  claim every note_sent(out) returned _ {
    every whole: List<u8> {
      if before.may_be_with(whole, packet) { @direction(sender).is_edited_part(whole, out) }
    }
  } except [send]

  // No packet has bytes past the receiver's window, or more than the box was made to allow.
  claim @max_payload == old @max_payload
  claim every note_sent(out) returned _ {
    @direction(sender).has_room_for(out) and out.payload.size <= @max_payload
  } except [send]

  // No packet acknowledges a byte until all that it became has been acknowledged, however the
  // opposite stream goes on. Only `acknowledge_held` makes an exception, and not for a name's end.
  claim every note_sent(out) returned _ { @opposite(sender).is_told_in(out, packet) } except [send]
  claim every whole: List<u8> {
    if opposite_before.stream.may_be(whole) {
      @opposite(sender).stream.has_delivered(whole) and @opposite(sender).stream.owes_no_name(whole)
    }
  } by {
    stream.confirms_nothing_early(@opposite(sender).stream, whole)
  }

  // What the box believes of each side comes from that side's packets.
  claim fails Refusal(_) or @direction(sender).has_read(before, packet)
  claim fails Refusal(_) or @opposite(sender).has_heard(opposite_before, packet)

  // Early bytes are kept as far as the limit and the offer allow, until a packet reaches them.
  claim fails Refusal(_) or @direction(sender).has_reassembled(before, packet)

  // SYNs and resets stay what they are, and nothing else becomes one.
  claim every note_sent(out) returned _ { out.has_kind_for(packet) } except [send]

  // A new acknowledgment or window goes out in a packet that isn't a probe.
  claim if succeeds {
    @direction(sender).has_told_news(before, packet, opposite_before, @opposite(sender))
  } except [send]

  // All that's due or owed goes out.
  claim if succeeds {
    note_sent called and @direction(sender).has_sent_all(before, packet)
  }

  // What counts as sent, and so may be acknowledged, ends where the furthest packet did.
  claim if succeeds { @direction(sender).has_counted_sent(before) } except [send]

  // It only refuses a packet that it can't translate or that's stray, and that changes nothing.
  claim (fails Refusal(_)) == must_refuse(before, opposite_before, packet)
  claim if fails Refusal(_) { identical(self, old self) and note_sent never called } except [send]

  match sender {
    :client => translate(edit @from_client, edit @from_server, packet, @max_payload, send)
    :server => translate(edit @from_server, edit @from_client, packet, @max_payload, send)
  }
}

// Stops replacing the names in what one side sends, for the rest of the connection. Its packets
// still have to pass through the box, since the two ends no longer agree on the numbers.
//
// Held bytes are decided as a FIN would decide them, and leave with the next payload or FIN that
// reaches their end with no gap before it.
pub fn Middlebox.stop_editing(edit self, sender: Side) {
  claim @direction(sender).has_only_stopped((old self).direction(sender))
  claim identical(@opposite(sender), (old self).opposite(sender))
  claim @max_payload == old @max_payload

  match sender {
    :client => @from_client.stream.stop_editing()
    :server => @from_server.stream.stop_editing()
  }
}

// The bytes from one side that are held back because they may be part of a name.
pub fn Middlebox.held(self, sender: Side) -> [u8] {
  claim @direction(sender).stream.may_hold(result)

  @direction(sender).stream.held()
}

// The number of bytes from one side that are kept because they arrived ahead of a gap.
pub fn Middlebox.kept_early(self, sender: Side) -> Size {
  claim result <= @direction(sender).early.limit

  @direction(sender).early.count()
}

// The number of entries in the ledger for what one side has sent.
pub fn Middlebox.pending_edits(self, sender: Side) -> Size {
  @direction(sender).stream.pending_edits()
}

// Whether both FINs have been acknowledged. The last acknowledgment may still be lost on its way,
// so keep the Middlebox a little longer, as TCP does in TIME-WAIT.
pub fn Middlebox.is_finished(self) -> Bool {
  claim result == every side: Side { @direction(side).stream.is_delivered() }

  @from_client.stream.is_finished() and @from_server.stream.is_finished()
}

fn Middlebox.direction(self, sender: Side) -> read Direction {
  match sender {
    :client => @from_client
    :server => @from_server
  }
}

// A packet's sequence number and payload belong to its own direction. Its acknowledgment and window
// belong to the opposite one.
fn translate<E>(
  edit own: Direction,
  edit opposite: Direction,
  packet: Packet,
  max_payload: PayloadLimit,
  send: fn(Packet) fails E,
) {
  proved require own.keeps_only_early() and opposite.keeps_only_early()

  claim own.keeps_only_early() and opposite.keeps_only_early()
  claim if fails Refusal(_) {
    identical(own, old own) and identical(opposite, old opposite) and note_sent never called
  } except [send]

  claim (fails Refusal(_)) == must_refuse(old own, old opposite, packet)
  claim if succeeds { note_sent called and own.has_sent_all(old own, packet) }
  claim if succeeds { own.has_counted_sent(old own) } except [send]
  claim if succeeds { own.has_told_news(old own, packet, old opposite, opposite) } except [send]
  claim fails Refusal(_) or own.has_read(old own, packet)
  claim fails Refusal(_) or own.has_reassembled(old own, packet)
  claim fails Refusal(_) or opposite.has_heard(old opposite, packet)
  claim every note_sent(out) returned _ {
    opposite.is_told_in(out, packet)
      and out.has_kind_for(packet)
      and own.has_room_for(out)
      and out.payload.size <= max_payload
      and every whole: List<u8> {
        if (old own).may_be_with(whole, packet) { own.is_edited_part(whole, out) }
      }
  } except [send]

  own.check_handshake(packet)
  ack = opposite.check_acknowledgment(packet)
  own.check_reach(packet)

  opposite.take_acknowledgment(packet, ack)
  header = opposite.header_for(packet)
  match packet.kind {
    :syn => own.pass_syn(packet.seq, header, send)
    :reset => own.pass_reset(packet.seq, header, send)
    :plain | :fin => pass_ordinary(edit own, edit opposite, packet, header, max_payload, send)
  }
}

fn Direction.check_handshake(self, packet: Packet) fails Refusal {
  match packet.kind {
    :syn => if @first_seq is some(first) and first != packet.seq +% 1 { fail :different_connection }
    :plain | :fin => if @first_seq is none { fail :no_handshake }
    :reset => {}
  }
}

// Returns the edited offset that a packet from this direction's receiver acknowledges, if any.
fn Direction.check_acknowledgment(self, packet: Packet) -> Int? fails Refusal {
  claim succeeds
    == (packet.ack is none
      or (@first_seq is not none
        and @acknowledged_by(packet) is some(at)
        and 0 <= at <= @stream.sent))
  claim if succeeds { @is_ack_of(result, packet) }

  seq = try packet.ack
  if @first_seq is none { fail :no_handshake }
  ack = @offset_of(seq, near: @stream.acked)
  if not 0 <= ack <= @stream.sent { fail :ack_of_unsent_bytes }
  ack
}

// The receiver would ignore a stray packet, but not once the box had given it a good number.
fn Direction.check_reach(self, packet: Packet) fails Refusal {
  claim succeeds == (packet.kind is :syn | :reset or @reaches(packet))

  if packet.kind is :syn | :reset { return }
  next = @stream.next_needed()
  start = @offset_of(packet.seq, near: next)
  reach = least_reach + @largest_offer
  if start - next > reach or next - (start + packet.payload.size) > reach { fail :stray_packet }
}

// Takes in what a packet from this direction's receiver says.
fn Direction.take_acknowledgment(edit self, packet: Packet, ack: Int?) {
  proved require @is_ack_of(ack, packet)

  claim @has_heard(old self, packet)
  claim if (old self).keeps_only_early() { @keeps_only_early() }

  // The sender ignores the window on a late SYN or a reset, and keeps to the offer that it has.
  match packet.kind {
    // If a SYN acknowledges nothing, its window counts from the start of the stream.
    :syn => if not @is_established { @stream.acknowledge(ack else 0, packet.window) }
    :reset => {}
    :plain | :fin => if ack is some(acked) {
      @is_established = true
      @stream.acknowledge(acked, packet.window)
      @stream.acknowledge_held()
    }
  }

  @largest_offer = max(@largest_offer, @stream.offered_window())
  @early.fit_offer(@stream.offered_end)
}

// What this direction's sender should be told in place of what a packet from its receiver says.
fn Direction.header_for(self, packet: Packet) -> Header {
  claim result.window == max(@stream.offered_end - @stream.told, 0)
  claim if packet.ack is none { result.ack is none } else { result.ack == @number(@stream.told) }

  Header {
    ack: if packet.ack is none { none } else { @seq_at(@stream.told) },
    window: @stream.offered_window(),
  }
}

// A SYN's payload is left out, which TCP allows. The sender sends it again after the handshake.
fn Direction.pass_syn<E>(edit self, seq: u32, header: Header, send: fn(Packet) fails E) fails E {
  @first_seq = seq +% 1
  deliver(header.packet(:syn, seq), send)
}

fn Direction.pass_reset<E>(self, seq: u32, header: Header, send: fn(Packet) fails E) fails E {
  claim every note_sent(out) returned _ { out == header.packet(:reset, out.seq) } except [send]
  claim note_sent called

  // A side that refuses a connection sends a reset without ever having sent a SYN.
  if @first_seq is none { return deliver(header.packet(:reset, seq), send) }

  start = @offset_of(seq, near: @stream.confirmed)
  deliver(header.packet(:reset, @seq_at(@stream.position_of_reset(start))), send)
}

// What a plain packet or a FIN is for.
type Purpose = probe | acknowledgment | data

// TCP probes its peer with an empty packet whose number has already been acknowledged.
fn Direction.purpose_of(self, segment: Segment) -> Purpose {
  if segment.is_last or not segment.bytes.is_empty() { return :data }
  if segment.start < @stream.told { :probe } else { :acknowledgment }
}

// Passes on a plain packet or a FIN.
fn pass_ordinary<E>(
  edit own: Direction,
  edit opposite: Direction,
  packet: Packet,
  header: Header,
  max_payload: PayloadLimit,
  send: fn(Packet) fails E,
) fails E {
  proved require packet.kind is :plain | :fin and (header.ack is none) == (packet.ack is none)

  claim if (old own).keeps_only_early() { own.keeps_only_early() }
  claim identical(opposite, Direction { ..old opposite, last_told: opposite.last_told })
  claim own.has_read(old own, packet) and own.has_reassembled(old own, packet)
  claim if succeeds { note_sent called and own.has_sent_all(old own, packet) }
  claim if succeeds { own.has_counted_sent(old own) } except [send]
  claim if succeeds { own.has_told_news(old own, packet, old opposite, opposite) } except [send]
  claim every note_sent(out) returned _ {
    own.is_sent_under(header, max_payload, out) and every whole: List<u8> {
      if (old own).may_be_with(whole, packet) { own.is_edited_part(whole, out) }
    }
  } except [send]

  start = own.offset_of(packet.seq, near: own.stream.confirmed)
  segment = Segment { start, bytes: packet.payload, is_last: packet.kind is :fin }
  purpose = own.purpose_of(segment)

  // A sender with no room only probes, and might get none until the owed bytes have arrived.
  var has_sent_owed = false
  if purpose is :probe and own.stream.owes_bytes_without_room() {
    has_sent_owed = own.send_owed(header, max_payload, send)
  }

  // A host ignores the acknowledgment on a probe, but not on owed bytes that come ahead of one.
  has_news = header.ack is not none and opposite.last_told != header
  if purpose is not :probe or has_sent_owed { opposite.last_told = header }

  match purpose {
    :probe => own.send_probe(header, send)
    :acknowledgment => own.send_acknowledgment(header, send)
    :data => own.pass_data(segment, header, has_news, max_payload, send)
  }
}

// Forwards a segment, with any early bytes that it reaches joined on.
fn Direction.pass_data<E>(
  edit self,
  segment: Segment,
  header: Header,
  has_news: Bool,
  max_payload: PayloadLimit,
  send: fn(Packet) fails E,
) fails E {
  if @early.reassemble(@stream, segment) is some(joined) {
    return @forward(joined.segment(), header, has_news, max_payload, send)
  }

  @forward(segment, header, has_news, max_payload, send)
}

// Takes in a segment, and sends all that's due or owed for it, or else a probe.
fn Direction.forward<E>(
  edit self,
  segment: Segment,
  header: Header,
  has_news: Bool,
  max_payload: PayloadLimit,
  send: fn(Packet) fails E,
) fails E {
  claim every whole: List<u8> {
    if (old @stream).may_be(whole) and segment.is_part_of(whole, @stream.told) {
      @stream.may_be(whole)
    }
  }

  claim every note_sent(out) returned _ {
    @is_sent_under(header, max_payload, out) and every whole: List<u8> {
      if (old @stream).may_be(whole) and segment.is_part_of(whole, @stream.told) {
        @is_edited_part(whole, out)
      }
    }
  } except [send]

  claim if succeeds { note_sent called and @has_forwarded(old self, segment) }
  claim if succeeds { @has_counted_sent(old self) } except [send]
  claim if succeeds and has_news { @has_sent_in_window() }
  claim @stream.has_taken_in(old @stream, segment) or @stream.differs_only_in_sent(old @stream)
  claim @stream.sent >= (old @stream).sent

  var has_sent_owed = false
  if @stream.owes_bytes_before(segment) { has_sent_owed = @send_owed(header, max_payload, send) }
  has_sent_edited = @send_edited(segment, header, max_payload, send)
  if has_sent_owed or has_sent_edited { return }

  // The sender is waiting for an answer, so a probe draws one from the receiver. But a receiver
  // ignores the acknowledgment on a probe, so a new one needs a packet of its own.
  if has_news { @send_acknowledgment(header, send) }
  @send_probe(header, send)
}

fn Direction.send_acknowledgment<E>(self, header: Header, send: fn(Packet) fails E) fails E {
  deliver(header.packet(:plain, @seq_at(@stream.position_of_ack())), send)
}

fn Direction.send_probe<E>(self, header: Header, send: fn(Packet) fails E) fails E {
  deliver(header.packet(:plain, @seq_at(@stream.position_of_probe())), send)
}

// Sends what the owed bytes became, and returns whether there was any of that to send.
fn Direction.send_owed<E>(
  edit self,
  header: Header,
  max_payload: PayloadLimit,
  send: fn(Packet) fails E,
) -> Bool fails E {
  proved require @stream.confirmed < @stream.told

  claim @stream.differs_only_in_sent(old @stream) and @stream.sent >= (old @stream).sent
  claim every note_sent(out) returned _ {
    @is_sent_under(header, max_payload, out) and every whole: List<u8> {
      if (old @stream).may_be(whole) { @is_edited_part(whole, out) }
    }
  } except [send]

  claim if succeeds { @has_sent_owed() and @has_reported_sending(old self, result) } except [send]

  start = @stream.forward_owed() else return false
  @send_in_parts(@stream.owed_output(start), header, max_payload, send)
  true
}

// Takes in a segment, and returns whether the receiver was sent anything for it.
fn Direction.send_edited<E>(
  edit self,
  segment: Segment,
  header: Header,
  max_payload: PayloadLimit,
  send: fn(Packet) fails E,
) -> Bool fails E {
  claim @stream.sent >= (old @stream).sent
  claim @stream.has_taken_in(old @stream, segment)
  claim every whole: List<u8> {
    if (old @stream).may_be(whole) and segment.is_part_of(whole, @stream.told) {
      @stream.may_be(whole)
    }
  }

  claim every note_sent(out) returned _ {
    @is_sent_under(header, max_payload, out) and every whole: List<u8> {
      if (old @stream).may_be(whole) and segment.is_part_of(whole, @stream.told) {
        @is_edited_part(whole, out)
      }
    }
  } except [send]

  claim if succeeds {
    @has_sent_due(old self, segment) and @has_reported_sending(old self, result)
  } except [send]

  claim if succeeds {
    every at in @stream.acked..@stream.window_end {
      if @stream.is_owed_with(old @stream, segment, at) { @has_sent(at) }
    }
  }

  outgoing = @stream.forward(segment) else return false
  @send_in_parts(@stream.output(segment, outgoing), header, max_payload, send)
  true
}

fn Direction.send_in_parts<E>(
  self,
  edited: Segment,
  header: Header,
  max_payload: PayloadLimit,
  send: fn(Packet) fails E,
) fails E {
  proved require @stream.acked <= edited.start <= @stream.window_end - edited.bytes.size
  proved require edited.is_last or not edited.bytes.is_empty()

  claim @has_sent_parts_of(edited, header, max_payload) except [send]
  claim if succeeds {
    note_sent called
      and (has_sent_end() or not edited.is_last)
      and @has_sent_up_to(edited.start + edited.bytes.size + Int(edited.is_last))
      and every offset in edited.start..edited.start + edited.bytes.size { @has_sent(offset) }
  }

  var seq = @seq_at(edited.start), rest = edited.bytes
  spec var at = 0
  while rest.size > max_payload {
    invariant 0 <= at <= edited.bytes.size and rest == edited.bytes[at..]
    invariant seq == @number(edited.start + at) and @has_sent_parts_of(edited, header, max_payload)
    invariant every offset in edited.start..edited.start + at { @has_sent(offset) }

    deliver(header.packet(:plain, seq, rest[..max_payload]), send)
    seq = seq +% u32.wrap(max_payload)
    rest = rest[max_payload..]
    spec at += max_payload
  }

  deliver(header.packet(if edited.is_last { :fin } else { :plain }, seq, rest), send)
}

// Every packet leaves through here. Claims can't name a callback's calls, so they use `note_sent`.
// proved.stet shows that the two get the same packets.
fn deliver<E>(packet: Packet, send: fn(Packet) fails E) fails E {
  note_sent(packet)
  send(packet)
}

fn note_sent(_packet: Packet) {}

fn Direction.seq_at(self, offset: Int) -> u32 {
  claim result == @number(offset)

  (@first_seq else panic("a direction has no numbers until its SYN")) +% u32.wrap(offset)
}

// Sequence numbers wrap, so each stands for many offsets. This returns the closest to a known one.
fn Direction.offset_of(self, seq: u32, near: Int) -> Int {
  claim result == @offset_from(near - (1 << 31), seq) and @number(result) == seq

  near + i32.wrap(seq -% @seq_at(near))
}
