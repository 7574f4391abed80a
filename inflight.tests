// The middlebox as a whole: editing both directions, finishing, and what it refuses. Each other
// subject has a .tests file of its own.
import ./connection { LinkDown, listing_rules, mirrored, opened, packet, serve, show, tell }
import ./test/frames { Handshake, shake_hands }

test "both directions are edited, and each side sees its own numbers" {
  var box = mirrored()
  expect show(edit box, :client, packet(100, 500, "GET listings.new.example", :fin))
    == ["fin 100 ack 500 window 110 'GET old.example'"]
  expect show(edit box, :server, packet(500, 116, "see old.ex"))
    == ["plain 500 ack 125 window 200 'see '"]
  expect box.held(:server) == "old.ex" and box.held(:client).is_empty()
  expect show(edit box, :server, packet(510, 116, "ample", :fin))
    == ["fin 504 ack 125 window 200 'listings.new.example'"]
  expect box.pending_edits(:server) == 1 and not box.is_finished()
  expect show(edit box, :client, packet(125, 525)) == ["plain 116 ack 516 window 109"]
  expect box.pending_edits(:server) == 0 and box.is_finished()
}

test "the connection isn't finished until both FINs are acknowledged" {
  (first, second) = each((Side.client, Side.server), (Side.server, Side.client))
  (own, other) = if first is :client { (u32(100), u32(500)) } else { (u32(500), u32(100)) }
  var box = mirrored()
  _ = show(edit box, first, packet(own, other, kind: :fin))
  _ = show(edit box, second, packet(other, own + 1))
  expect not box.is_finished()
  _ = show(edit box, second, packet(other, own + 1, kind: :fin))
  expect not box.is_finished()
  _ = show(edit box, first, packet(own + 1, other + 1))
  expect box.is_finished()
}

test "a packet that grows too large is split, with the FIN on the last part" {
  var box = mirrored(max_payload: 10)
  expect show(edit box, :server, packet(500, 100, "old.example", :fin))
    == ["plain 500 ack 100 window 200 'listings.n'", "fin 510 ack 100 window 200 'ew.example'"]
}

test "payloads can be limited to one byte" {
  var box = mirrored(max_payload: 1)
  expect show(edit box, :server, packet(500, 100, "ab", :fin))
    == ["plain 500 ack 100 window 200 'a'", "fin 501 ack 100 window 200 'b'"]
}

test "the limit on early bytes is 0 by default" {
  expect Middlebox.new().from_server.early.limit == 0
}

test "a probe is numbered before the first unacknowledged byte" {
  var box = mirrored()
  _ = show(edit box, :server, packet(500, 100, "old.example"))
  _ = show(edit box, :client, packet(100, 507))
  expect show(edit box, :server, packet(511, 100, "old.")) == ["plain 506 ack 100 window 200"]
}

test "a packet that yields no bytes becomes a probe" {
  var box = mirrored()
  _ = show(edit box, :server, packet(500, 100, "old.example"))
  _ = show(edit box, :client, packet(100, 520))

  // These are a partial match, bytes that were acknowledged, bytes after a gap and a keepalive.
  for (seq, text) in [(u32(511), "old."), (500, "old.example"), (530, "later"), (510, "")] {
    expect show(edit box, :server, packet(seq, 100, text)) == ["plain 519 ack 100 window 200"]
  }
}

test "an acknowledgment gets through although its packet's bytes are held" {
  var box = mirrored()
  _ = show(edit box, :client, packet(100, 500, "GET"))
  expect show(edit box, :server, packet(500, 103, "old."))
    == ["plain 500 ack 103 window 200", "plain 499 ack 103 window 200"]
}

test "an acknowledgment gets through with held bytes, in a stream that has shrunk" {
  var box = mirrored()
  _ = show(edit box, :client, packet(100, 500, "listings.new.example"))
  _ = show(edit box, :server, packet(500, 111, "ok"))
  expect show(edit box, :client, packet(120, 502, "list"))
    == ["plain 111 ack 502 window 110", "plain 110 ack 502 window 110"]
}

test "a new window alone is news, and so is a new acknowledgment alone" {
  var box = mirrored()
  _ = show(edit box, :client, packet(100, 500, "GET"))
  expect show(edit box, :server, Packet { ..packet(500, 100, "old"), window: 300 })
    == ["plain 500 ack 100 window 300", "plain 499 ack 100 window 300"]

  // The window still ends at 400.
  expect show(edit box, :server, Packet { ..packet(503, 103, ".ex"), window: 297 })
    == ["plain 500 ack 103 window 297", "plain 499 ack 103 window 297"]
}

test "the acknowledgment that ends the handshake gets through with held bytes" {
  var box = mirrored()
  expect show(edit box, :client, packet(100, 500, "list"))
    == ["plain 100 ack 500 window 110", "plain 99 ack 500 window 110"]
}

test "the acknowledgment of a deleted name gets through with held bytes" {
  rules = Rules.new([("ads.example", "")])
  var box = Middlebox.new(rules, rules)
  shake_hands(edit box, Handshake { client_window: 200, server_window: 200 })
  _ = show(edit box, :client, packet(100, 500))
  _ = show(edit box, :server, packet(500, 100, "ads.example"))
  expect show(edit box, :client, packet(100, 500, "ad"))
    == ["plain 100 ack 511 window 200", "plain 99 ack 511 window 200"]
}

test "an acknowledgment is still news if only a keepalive has carried it" {
  var box = mirrored()
  _ = show(edit box, :client, packet(100, 500, "GET"))
  expect show(edit box, :server, packet(499, 103)) == ["plain 499 ack 103 window 200"]
  expect show(edit box, :server, packet(500, 103, "old."))
    == ["plain 500 ack 103 window 200", "plain 499 ack 103 window 200"]
}

test "an empty packet is numbered inside the receiver's window, even if that has shrunk" {
  var box = mirrored()
  _ = show(edit box, :server, packet(500, 100, "old.example"))
  expect show(edit box, :server, packet(511, 100)) == ["plain 520 ack 100 window 200"]
  _ = show(edit box, :client, Packet { seq: 100, ack: 503, window: 5 })
  expect show(edit box, :server, packet(511, 100)) == ["plain 508 ack 100 window 200"]
}

test "sequence numbers wrap in the middle of a replacement" {
  var box = Middlebox.new(from_server: Rules.new([("ab", "wxyz")]))
  shake_hands(edit box, Handshake {
    server_seq: 0xffff_fffd,
    client_window: 200,
    server_window: 200,
  })

  _ = show(edit box, :server, packet(0xffff_fffd, 100, "ab"))
  expect show(edit box, :server, packet(0xffff_ffff, 100, "!"))
    == ["plain 1 ack 100 window 200 '!'"]
  expect show(edit box, :client, packet(100, 0)) == ["plain 100 ack 4294967293 window 102"]
  expect show(edit box, :client, packet(100, 2)) == ["plain 100 ack 0 window 100"]
}

test "a reset is exact for the receiver if it was for the sender, and a guess stays wrong" {
  var box = mirrored()
  _ = show(edit box, :server, packet(500, 100, "a old.example old."))
  _ = show(edit box, :client, packet(100, 510))
  for (seq, edited) in [(u32(518), 523), (502, 510), (519, 524), (9518, 9523), (400, 408)] {
    reset = Packet { kind: :reset, seq, window: 0 }
    expect show(edit box, :server, reset) == ["reset {edited} window 200"]
  }
}

test "a reset among the bytes in flight is translated through the ledger" {
  var box = mirrored()
  _ = show(edit box, :server, packet(500, 100, "old.example old.example rome"))
  _ = show(edit box, :client, packet(100, 520))
  for (seq, edited) in [(u32(510), 519), (511, 520), (512, 521), (515, 521), (524, 542)] {
    reset = Packet { kind: :reset, seq, window: 0 }
    expect show(edit box, :server, reset) == ["reset {edited} window 200"]
  }
}

test "a reset after a FIN allows for the number that the FIN took up" {
  var box = mirrored()
  _ = show(edit box, :server, packet(500, 100, "old.example", :fin))
  for (seq, edited) in [(u32(511), 520), (512, 521), (513, 522)] {
    reset = Packet { kind: :reset, seq, window: 0 }
    expect show(edit box, :server, reset) == ["reset {edited} window 200"]
  }
}

test "a server can refuse the connection" {
  var box = Middlebox.new()
  _ = show(edit box, :client, Packet { kind: :syn, seq: 99, window: 200 })
  expect show(edit box, :server, Packet { kind: :reset, seq: 0, ack: 100, window: 0 })
    == ["reset 0 ack 100 window 0"]
}

test "a SYN can be repeated, and its payload is left out" {
  var box = mirrored()
  expect show(edit box, :server, packet(499, 100, "old.example", :syn))
    == ["syn 499 ack 100 window 200"]
}

test "a late copy of a SYN doesn't take back a window that has grown" {
  var box = mirrored()
  expect show(edit box, :client, Packet { ..packet(100, 500), window: 1000 })
    == ["plain 100 ack 500 window 550"]
  _ = show(edit box, :client, Packet { kind: :syn, seq: 99, window: 200 })
  page = "x".repeat(550)
  expect show(edit box, :server, packet(500, 100, page))
    == ["plain 500 ack 100 window 200 '{page}'"]
}

test "a late copy of a SYN doesn't open a window that has shut" {
  var box = mirrored()
  _ = show(edit box, :client, packet(100, 500))
  _ = show(edit box, :server, Packet { ..packet(500, 100), window: 0 })
  _ = show(edit box, :server, packet(499, 100, kind: :syn))
  expect show(edit box, :client, packet(100, 500, "GET")) == ["plain 99 ack 500 window 110"]
}

test "a SYN that's repeated during the handshake may give a new window" {
  var box = mirrored()
  expect show(edit box, :server, Packet { ..packet(499, 100, kind: :syn), window: 50 })
    == ["syn 499 ack 100 window 50"]
}

test "a stray reset doesn't shut the window" {
  var box = mirrored()
  _ = show(edit box, :client, Packet { kind: :reset, seq: 99_999, ack: 500, window: 0 })
  expect show(edit box, :server, packet(500, 100, "inns"))
    == ["plain 500 ack 100 window 200 'inns'"]
}

test "a packet that can't be translated is refused, and changes nothing" {
  var fresh = Middlebox.new()
  expect show(edit fresh, :client, Packet { seq: 100, window: 200 }) fails :no_handshake
  expect show(edit fresh, :server, packet(499, 100, kind: :syn)) fails :no_handshake
  expect fresh.from_server.first_seq is none

  var box = mirrored()
  _ = show(edit box, :server, packet(500, 100, "old.example"))
  expect show(edit box, :client, packet(7, 520, kind: :syn)) fails :different_connection
  expect show(edit box, :client, packet(100, 521, "x")) fails :ack_of_unsent_bytes
  expect show(edit box, :client, packet(100, 499, "x")) fails :ack_of_unsent_bytes
  expect box.pending_edits(:server) == 1 and box.from_client.stream.sent == 0
}

test "a packet that couldn't be sent can be retransmitted" {
  var box = mirrored()
  expect box.pass(:server, packet(500, 100, "old.example"), _ => fail LinkDown {}) fails LinkDown {}
  expect show(edit box, :server, packet(500, 100, "old.example"))
    == ["plain 500 ack 100 window 200 'listings.new.example'"]
}

test "a stray acknowledgment is refused, so the text that was lost is sent again" {
  var box = opened()
  expect serve(edit box, 500, "see old.example ") == ["500:see listings.new.example "]
  stray = Packet { seq: 2_000_000_000, ack: 525, window: 1000 }
  expect show(edit box, :client, stray) fails :stray_packet

  expect tell(edit box, 500) == (500, 550)
  expect serve(edit box, 500, "see old.example ") == ["500:see listings.new.example "]
}

test "a side's reach is 65,535 more than it has been offered, both ahead and behind" {
  var box = Middlebox.new(from_server: listing_rules())
  shake_hands(edit box)
  _ = serve(edit box, 500, "")

  for seq in [u32(66_636), 4_294_900_860] {
    expect show(edit box, :client, Packet { seq, ack: 500, window: 1000 }) fails :stray_packet
  }

  for (seq, edited) in [(u32(66_635), 100), (4_294_900_861, 99)] {
    expect show(edit box, :client, Packet { seq, ack: 500, window: 1000 })
      == ["plain {edited} ack 500 window 550"]
  }
}

test "the reach counts from the bytes that are taken in, and keeps to the largest offer" {
  var box = opened()
  _ = serve(edit box, 500, "old.ex")
  expect tell(edit box, 500, window: 0) == (500, 0)

  (first, last) = (u32.wrap(506 - 66_085), u32(506 + 66_085))
  kind = each(Kind.plain, Kind.fin)
  expect serve(edit box, last +% 1, "abc", kind) fails :stray_packet
  expect serve(edit box, first -% 4, "abc", kind) fails :stray_packet
  for seq in [first -% 3, last] { expect serve(edit box, seq, "abc", kind) == ["499:"] }
}

test "after a FIN, the reach counts from the number that follows it" {
  var box = opened()
  _ = serve(edit box, 500, "", :fin)
  expect serve(edit box, 501 + 66_085, "") == ["501:"]
  expect serve(edit box, 502 + 66_085, "") fails :stray_packet
}

test "the other refusals come first, and a SYN or a reset is never stray" {
  var fresh = Middlebox.new(), box = opened()
  expect show(edit fresh, :client, packet(2_000_000_000, 500)) fails :no_handshake
  expect show(edit box, :client, packet(2_000_000_000, 501)) fails :ack_of_unsent_bytes
  expect show(edit box, :client, packet(2_000_000_000, 500, kind: :syn)) fails :different_connection
  expect serve(edit box, 2_000_000_000, "", :reset) == ["2000000000:"]
}

test "duplicate acknowledgments reach the sender with one window" {
  var box = Middlebox.new(from_server: listing_rules())
  shake_hands(edit box, Handshake { client_window: 65_535 })
  _ = serve(edit box, 500, "")

  expect tell(edit box, 500, 65_535) == (500, 36_044)
  for seq in 500..7800 by 1460 {
    _ = serve(edit box, u32(seq), "x".repeat(1460))
    expect tell(edit box, 500, 65_535) == (500, 36_044)
  }

  expect tell(edit box, 7800, 65_535) == (7800, 36_044)
}

test "a duplicate gets a fresh offer once the last is used up, or editing has stopped" {
  var box = opened()
  expect tell(edit box, 500) == (500, 550)
  _ = serve(edit box, 500, "x".repeat(550))
  expect tell(edit box, 500) == (500, 797)
  _ = serve(edit box, 1050, "x".repeat(100))
  expect tell(edit box, 500) == (500, 797)
  box.stop_editing(:server)
  expect tell(edit box, 500) == (500, 1000)
}

test "a repeated acknowledgment gets a fresh offer if its window or the sender's number is new" {
  var box = opened(more: [("ads.example", "")])
  _ = serve(edit box, 500, "x".repeat(100))
  expect tell(edit box, 500, window: 1001) == (500, 595)
  expect tell(edit box, 600) == (600, 550)
  _ = serve(edit box, 600, "ads.example{"x".repeat(100)}")
  expect tell(edit box, 600) == (611, 595)
}

test "the reach has exact edges with the largest window" {
  var box = Middlebox.new()
  shake_hands(edit box, Handshake { client_window: 1 << 30 })
  _ = serve(edit box, 500, "")

  (reach, sign) = ((1 << 30) + 65_535, each(-1, 1))
  expect serve(edit box, u32.wrap(500 + sign * reach), "").size == 1
  expect serve(edit box, u32.wrap(500 + sign * (reach + 1)), "") fails :stray_packet
}
