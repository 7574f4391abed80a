// SYNs and resets, which pass through a box without their payloads.
import random
import ./connection { listing_rules, mirrored, opened, packet, serve, show }
import ./inflight { Middlebox, Packet, Side }
import ./network { converse }
import ./test/frames { Frame, Handshake, relay, shake_hands }

test "both ends can open at once" {
  var box = Middlebox.new(from_server: listing_rules())
  from_server = Packet { kind: :syn, seq: 499, window: 1000 }
  from_client = Packet { kind: :syn, seq: 99, window: 1000 }
  expect show(edit box, :server, from_server) == ["syn 499 window 1000"]
  expect show(edit box, :client, from_client) == ["syn 99 window 550"]
  expect show(edit box, :server, Packet { ..from_server, ack: 100 })
    == ["syn 499 ack 100 window 1000"]
  expect show(edit box, :client, Packet { ..from_client, ack: 500 })
    == ["syn 99 ack 500 window 550"]
  expect serve(edit box, 500, "old.example") == ["500:listings.new.example"]
}

test "a handshake that starts over with a new number is refused, and the first one still stands" {
  var box = Middlebox.new(from_server: listing_rules())
  shake_hands(edit box)
  expect show(edit box, :client, Handshake {}.syn(:client)) == ["syn 99 window 550"]

  new_syn = Handshake { server_seq: 9000 }.syn(:server)
  expect box.pass(:server, new_syn, _ => panic("it was sent on")) fails :different_connection
  expect serve(edit box, 500, "hi") == ["500:hi"]
}

test "a SYN can be repeated, and its payload is left out" {
  var box = mirrored()
  expect show(edit box, :server, packet(499, 100, "old.example", :syn))
    == ["syn 499 ack 100 window 200"]
}

test "a late copy of a SYN doesn't take back a window that has grown" {
  var box = mirrored()
  expect show(edit box, :client, Packet { ..packet(100, 500), window: 1000 })
    == ["plain 100 ack 500 window 550"]
  _ = show(edit box, :client, Packet { kind: :syn, seq: 99, window: 200 })
  page = "x".repeat(550)
  expect show(edit box, :server, packet(500, 100, page))
    == ["plain 500 ack 100 window 200 '{page}'"]
}

test "a late copy of a SYN doesn't open a window that has shut" {
  var box = mirrored()
  _ = show(edit box, :client, packet(100, 500))
  _ = show(edit box, :server, Packet { ..packet(500, 100), window: 0 })
  _ = show(edit box, :server, packet(499, 100, kind: :syn))
  expect show(edit box, :client, packet(100, 500, "GET")) == ["plain 99 ack 500 window 110"]
}

test "a SYN that's repeated during the handshake may give a new window" {
  var box = mirrored()
  expect show(edit box, :server, Packet { ..packet(499, 100, kind: :syn), window: 50 })
    == ["syn 499 ack 100 window 50"]
}

test "a reset is exact for the receiver if it was for the sender, and a guess stays wrong" {
  var box = mirrored()
  _ = show(edit box, :server, packet(500, 100, "a old.example old."))
  _ = show(edit box, :client, packet(100, 510))
  for (seq, edited) in [(u32(518), 523), (502, 510), (519, 524), (9518, 9523), (400, 408)] {
    reset = Packet { kind: :reset, seq, window: 0 }
    expect show(edit box, :server, reset) == ["reset {edited} window 200"]
  }
}

test "a reset among the bytes in flight is translated through the ledger" {
  var box = mirrored()
  _ = show(edit box, :server, packet(500, 100, "old.example old.example rome"))
  _ = show(edit box, :client, packet(100, 520))
  for (seq, edited) in [(u32(510), 519), (511, 520), (512, 521), (515, 521), (524, 542)] {
    reset = Packet { kind: :reset, seq, window: 0 }
    expect show(edit box, :server, reset) == ["reset {edited} window 200"]
  }
}

test "a reset after a FIN allows for the number that the FIN took up" {
  var box = mirrored()
  _ = show(edit box, :server, packet(500, 100, "old.example", :fin))
  for (seq, edited) in [(u32(511), 520), (512, 521), (513, 522)] {
    reset = Packet { kind: :reset, seq, window: 0 }
    expect show(edit box, :server, reset) == ["reset {edited} window 200"]
  }
}

test "a reset doesn't release held bytes, or close the box" {
  var box = opened()
  expect serve(edit box, 500, "hello") == ["500:hell"]
  expect serve(edit box, 505, "", :reset) == ["504:"]
  expect box.held(:server) == "o" and not box.is_finished()
  expect serve(edit box, 505, "!") == ["504:o!"]
}

test "a server can refuse the connection" {
  var box = Middlebox.new()
  _ = show(edit box, :client, Packet { kind: :syn, seq: 99, window: 200 })
  expect show(edit box, :server, Packet { kind: :reset, seq: 0, ack: 100, window: 0 })
    == ["reset 0 ack 100 window 0"]
}

test "a reset with a wrong number doesn't shut the window" {
  var box = mirrored()
  _ = show(edit box, :client, Packet { kind: :reset, seq: 99_999, ack: 500, window: 0 })
  expect show(edit box, :server, packet(500, 100, "inns"))
    == ["plain 500 ack 100 window 200 'inns'"]
}

test "after the handshake, a SYN or a reset changes nothing that follows it" (seed: u64) {
  var rng = random.new(~seed), latest = Map<Side, Frame>(), syns = Map<Side, Frame>()
  converse(seed, each(false, true), each(0, 10, 1000), :repeats_all, (edit box, frame) => {
    var undisturbed = copy box
    for side, earlier in latest {
      extra = if rng.chance(0.5) { syns[side] } else { Frame { ..earlier, kind: :reset } }
      if rng.chance(0.3) {
        _ = relay(edit box, Frame { ..extra, window: rng.below(400) })
      }
    }

    if frame.kind is :syn { syns[frame.sender] = frame } else { latest[frame.sender] = frame }
    frames = relay(edit box, frame)
    expect frames == relay(edit undisturbed, frame)
    frames
  })
}
