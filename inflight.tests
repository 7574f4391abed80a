// The middlebox as a whole: editing both directions, finishing, and what it refuses. Each other
// subject has a .tests file of its own.
import random
import ./connection { LinkDown, listing_rules, mirrored, opened, packet, serve, show, tell }
import ./model
import ./network { converse }
import ./test/frames { Frame, Handshake, offset, relay, shake_hands }

test "both directions are edited, and each side sees its own numbers" {
  var box = mirrored()
  expect show(edit box, :client, packet(100, 500, "GET listings.new.example", :fin))
    == ["fin 100 ack 500 window 110 'GET old.example'"]
  expect show(edit box, :server, packet(500, 116, "see old.ex"))
    == ["plain 500 ack 125 window 200 'see '"]
  expect box.held(:server) == "old.ex" and box.held(:client).is_empty()
  expect show(edit box, :server, packet(510, 116, "ample", :fin))
    == ["fin 504 ack 125 window 200 'listings.new.example'"]
  expect box.pending_edits(:server) == 1 and not box.is_finished()
  expect show(edit box, :client, packet(125, 525)) == ["plain 116 ack 516 window 109"]
  expect box.pending_edits(:server) == 0 and box.is_finished()
}

test "names match as exact bytes, anywhere" {
  var box = opened()
  expect serve(edit box, 500, "gold.example OLD.example.")
    == ["500:glistings.new.example OLD.example."]
  expect tell(edit box, 534) == (525, 550)
}

test "every feature works at once" {
  var box =
    opened(more: [("old.example.org", "org.new.example")], acknowledge_held: true, max_early: 100)
  expect serve(edit box, 500, "see old.example.o") == ["500:see "]
  expect tell(edit box, 504).0 == 514
  expect serve(edit box, 519, " old.example", :fin) == ["503:"] and box.kept_early(:server) == 12

  box.stop_editing(:server)
  expect serve(edit box, 512, "??e.org") == ["504:listings.new.example.org old.example$"]
  expect box.kept_early(:server) == 0
  expect tell(edit box, 523).0 == 514
  expect tell(edit box, 541).0 == 532
}

test "the connection isn't finished until both FINs are acknowledged" {
  (first, second) = each((Side.client, Side.server), (Side.server, Side.client))
  (own, other) = if first is :client { (u32(100), u32(500)) } else { (u32(500), u32(100)) }
  var box = mirrored()
  _ = show(edit box, first, packet(own, other, kind: :fin))
  _ = show(edit box, second, packet(other, own + 1))
  expect not box.is_finished()
  _ = show(edit box, second, packet(other, own + 1, kind: :fin))
  expect not box.is_finished()
  _ = show(edit box, first, packet(own + 1, other + 1))
  expect box.is_finished()
}

test "a packet that grows too large is split, with the FIN on the last part" {
  var box = mirrored(max_payload: 10)
  expect show(edit box, :server, packet(500, 100, "old.example", :fin))
    == ["plain 500 ack 100 window 200 'listings.n'", "fin 510 ack 100 window 200 'ew.example'"]
}

test "payloads can be limited to one byte" {
  var box = mirrored(max_payload: 1)
  expect show(edit box, :server, packet(500, 100, "ab", :fin))
    == ["plain 500 ack 100 window 200 'a'", "fin 501 ack 100 window 200 'b'"]
}

test "the limit on early bytes is 0 by default" {
  expect Middlebox.new().from_server.early.limit == 0
}

test "sequence numbers wrap in the middle of a replacement" {
  var box = Middlebox.new(from_server: Rules.new([("ab", "wxyz")]))
  shake_hands(edit box, Handshake {
    server_seq: 0xffff_fffd,
    client_window: 200,
    server_window: 200,
  })

  _ = show(edit box, :server, packet(0xffff_fffd, 100, "ab"))
  expect show(edit box, :server, packet(0xffff_ffff, 100, "!"))
    == ["plain 1 ack 100 window 200 '!'"]
  expect show(edit box, :client, packet(100, 0)) == ["plain 100 ack 4294967293 window 102"]
  expect show(edit box, :client, packet(100, 2)) == ["plain 100 ack 0 window 100"]
}

test "a packet that couldn't be sent can be retransmitted" {
  var box = mirrored()
  expect box.pass(:server, packet(500, 100, "old.example"), _ => fail LinkDown {}) fails LinkDown {}
  expect show(edit box, :server, packet(500, 100, "old.example"))
    == ["plain 500 ack 100 window 200 'listings.new.example'"]
}

test "a packet that can't be translated is refused, and changes nothing" {
  var fresh = Middlebox.new()
  expect show(edit fresh, :client, Packet { seq: 100, window: 200 }) fails :no_handshake
  expect show(edit fresh, :server, packet(499, 100, kind: :syn)) fails :no_handshake
  expect fresh.from_server.first_seq is none

  var box = mirrored()
  _ = show(edit box, :server, packet(500, 100, "old.example"))
  expect show(edit box, :client, packet(7, 520, kind: :syn)) fails :different_connection
  expect show(edit box, :client, packet(100, 521, "x")) fails :ack_of_unsent_bytes
  expect show(edit box, :client, packet(100, 499, "x")) fails :ack_of_unsent_bytes
  expect box.pending_edits(:server) == 1 and box.from_client.stream.sent == 0
}

test "a stray acknowledgment is refused, so the text that was lost is sent again" {
  var box = opened()
  expect serve(edit box, 500, "see old.example ") == ["500:see listings.new.example "]
  stray = Packet { seq: 2_000_000_000, ack: 525, window: 1000 }
  expect show(edit box, :client, stray) fails :stray_packet

  expect tell(edit box, 500) == (500, 550)
  expect serve(edit box, 500, "see old.example ") == ["500:see listings.new.example "]
}

test "a side's reach is 65,535 more than it has been offered, both ahead and behind" {
  var box = Middlebox.new(from_server: listing_rules())
  shake_hands(edit box)
  _ = serve(edit box, 500, "")

  for seq in [u32(66_636), 4_294_900_860] {
    expect show(edit box, :client, Packet { seq, ack: 500, window: 1000 }) fails :stray_packet
  }

  for (seq, edited) in [(u32(66_635), 100), (4_294_900_861, 99)] {
    expect show(edit box, :client, Packet { seq, ack: 500, window: 1000 })
      == ["plain {edited} ack 500 window 550"]
  }
}

test "the reach counts from the bytes that are taken in, and keeps to the largest offer" {
  var box = opened()
  _ = serve(edit box, 500, "old.ex")
  expect tell(edit box, 500, window: 0) == (500, 0)

  (first, last) = (u32.wrap(506 - 66_085), u32(506 + 66_085))
  kind = each(Kind.plain, Kind.fin)
  expect serve(edit box, last +% 1, "abc", kind) fails :stray_packet
  expect serve(edit box, first -% 4, "abc", kind) fails :stray_packet
  for seq in [first -% 3, last] { expect serve(edit box, seq, "abc", kind) == ["499:"] }
}

test "after a FIN, the reach counts from the number that follows it" {
  var box = opened()
  _ = serve(edit box, 500, "", :fin)
  expect serve(edit box, 501 + 66_085, "") == ["501:"]
  expect serve(edit box, 502 + 66_085, "") fails :stray_packet
}

test "the reach has exact edges with the largest window" {
  var box = Middlebox.new()
  shake_hands(edit box, Handshake { client_window: 1 << 30 })
  _ = serve(edit box, 500, "")

  (reach, sign) = ((1 << 30) + 65_535, each(-1, 1))
  expect serve(edit box, u32.wrap(500 + sign * reach), "").size == 1
  expect serve(edit box, u32.wrap(500 + sign * (reach + 1)), "") fails :stray_packet
}

test "a stray packet's refusal says what's wrong" {
  expect "{Refusal.stray_packet}"
    == "the packet is numbered too far from the next byte that's needed"
}

test "the other refusals come first, and a SYN or a reset is never stray" {
  var fresh = Middlebox.new(), box = opened()
  expect show(edit fresh, :client, packet(2_000_000_000, 500)) fails :no_handshake
  expect show(edit box, :client, packet(2_000_000_000, 501)) fails :ack_of_unsent_bytes
  expect show(edit box, :client, packet(2_000_000_000, 500, kind: :syn)) fails :different_connection
  expect serve(edit box, 2_000_000_000, "", :reset) == ["2000000000:"]
}

test "a stray packet is refused, and changes nothing that follows it" (seed: u64) {
  var rng = random.new(~seed)
  converse(seed, each(false, true), each(0, 1000), :repeats_all, (edit box, frame) => {
    if frame.kind is :syn { return relay(edit box, frame) }

    // No stream or window here has as many as 2,000 bytes.
    var undisturbed = copy box
    seq = frame.seq +% u32(rng.between(70_000, (1 << 32) - 70_000))
    stray = Frame { ..frame, seq, window: rng.below(400) }
    expect box.pass(stray.sender, stray.packet(), _ => panic("it was sent on")) fails :stray_packet

    frames = relay(edit box, frame)
    expect frames == relay(edit undisturbed, frame)
    frames
  })
}

test "no packets make it panic, or send past the receiver's window" (seed: u64) {
  var rng = random.new(seed)
  pairs = model.random_pairs(edit rng)
  rules = Rules.new(model.borrowed(pairs))
  max_early = each(0, 10)
  var box = Middlebox.new(rules, rules, acknowledge_held: each(false, true), max_early: max_early)
  shake_hands(edit box, Handshake.symmetric(seq: 0, window: 50))

  // Most numbers are close to ones that the box has given out, so that the streams move along.
  var confirmed = [0, 0], sent = [0, 0], window_ends = [50, 50]
  may_stop = each(false, true)
  for _ in 0..300 {
    if may_stop and rng.chance(0.02) { box.stop_editing(Side.all[rng.below(2)]) }

    own = rng.below(2)
    peer = 1 - own
    seq = if rng.chance(0.05) { rng.below(1 << 32) } else { confirmed[own] + rng.between(-5, 10) }
    ack = if rng.chance(0.05) { rng.below(1 << 32) } else { sent[peer] + rng.between(-12, 1) }
    window = if rng.chance(0.02) { 1 << 30 } else { rng.below(60) }
    kind = if rng.chance(0.02) { Kind.all[rng.below(4)] } else { :plain }
    payload = model.random_stream(edit rng, pairs, rng.below(6))
    packet = Packet { kind, seq: u32.wrap(seq), ack: u32.wrap(ack), window, payload }

    box.pass(Side.all[own], packet, out => {
      window_ends[peer] = max(window_ends[peer], offset(u32.wrap(ack), 0) + window)
      if out.ack is some(number) { confirmed[peer] = offset(number, 0) }
      if out.payload.is_empty() { return }
      end = offset(out.seq, 0) + out.payload.size
      expect end <= window_ends[own]
      sent[own] = max(sent[own], end)
    }) catch _ {}

    expect box.kept_early(Side.all[own]) <= max_early
  }
}

// A generated packet. Its numbers are small, so that they're close enough to be believed.
data SmallPacket { sender: Side, kind: Kind, seq: i8, ack: i8?, window: u8, size: u8 }

test "no packets make it panic before or during the handshake" (packets: List<SmallPacket>) {
  rules = Rules.new([("aa", "bbb")])
  max_early = each(0, 10)
  var box = Middlebox.new(rules, rules, acknowledge_held: each(false, true), max_early: max_early)
  stop_before = each(none, some(0), some(2))
  for index, small in packets {
    if stop_before == index { box.stop_editing(small.sender) }

    packet = Packet {
      kind: small.kind,
      seq: u32.wrap(small.seq),
      ack: small.ack.map(ack => u32.wrap(ack)),
      window: small.window,
      payload: "a".repeat(small.size),
    }

    var count = 0
    box.pass(small.sender, packet, _ => { count += 1 }) catch _ {
      expect count == 0
      continue
    }

    expect count > 0
  }
}
