// Empty packets: the probes that draw an answer from the receiver, and the packets that carry a new
// acknowledgment or window, which a probe can't.
import ./connection { mirrored, packet, show }
import ./inflight { Middlebox, Packet, Rules }
import ./network { converse }
import ./test/frames { Handshake, offset, relay, shake_hands }

test "a probe is numbered before the first unacknowledged byte" {
  var box = mirrored()
  _ = show(edit box, :server, packet(500, 100, "old.example"))
  _ = show(edit box, :client, packet(100, 507))
  expect show(edit box, :server, packet(511, 100, "old.")) == ["plain 506 ack 100 window 200"]
}

test "a packet that yields no bytes becomes a probe" {
  var box = mirrored()
  _ = show(edit box, :server, packet(500, 100, "old.example"))
  _ = show(edit box, :client, packet(100, 520))

  // These are a partial match, bytes that were acknowledged, bytes after a gap and a keepalive.
  for (seq, text) in [(u32(511), "old."), (500, "old.example"), (530, "later"), (510, "")] {
    expect show(edit box, :server, packet(seq, 100, text)) == ["plain 519 ack 100 window 200"]
  }
}

test "an acknowledgment gets through although its packet's bytes are held" {
  var box = mirrored()
  _ = show(edit box, :client, packet(100, 500, "GET"))
  expect show(edit box, :server, packet(500, 103, "old."))
    == ["plain 500 ack 103 window 200", "plain 499 ack 103 window 200"]
}

test "an acknowledgment gets through with held bytes, in a stream that has shrunk" {
  var box = mirrored()
  _ = show(edit box, :client, packet(100, 500, "listings.new.example"))
  _ = show(edit box, :server, packet(500, 111, "ok"))
  expect show(edit box, :client, packet(120, 502, "list"))
    == ["plain 111 ack 502 window 110", "plain 110 ack 502 window 110"]
}

test "a new window alone is news, and so is a new acknowledgment alone" {
  var box = mirrored()
  _ = show(edit box, :client, packet(100, 500, "GET"))
  expect show(edit box, :server, Packet { ..packet(500, 100, "old"), window: 300 })
    == ["plain 500 ack 100 window 300", "plain 499 ack 100 window 300"]

  // The window still ends at 400.
  expect show(edit box, :server, Packet { ..packet(503, 103, ".ex"), window: 297 })
    == ["plain 500 ack 103 window 297", "plain 499 ack 103 window 297"]
}

test "the acknowledgment that ends the handshake gets through with held bytes" {
  var box = mirrored()
  expect show(edit box, :client, packet(100, 500, "list"))
    == ["plain 100 ack 500 window 110", "plain 99 ack 500 window 110"]
}

test "the acknowledgment of a deleted name gets through with held bytes" {
  rules = Rules.new([("ads.example", "")])
  var box = Middlebox.new(rules, rules)
  shake_hands(edit box, Handshake { client_window: 200, server_window: 200 })
  _ = show(edit box, :client, packet(100, 500))
  _ = show(edit box, :server, packet(500, 100, "ads.example"))
  expect show(edit box, :client, packet(100, 500, "ad"))
    == ["plain 100 ack 511 window 200", "plain 99 ack 511 window 200"]
}

test "an acknowledgment is still news if only a keepalive has carried it" {
  var box = mirrored()
  _ = show(edit box, :client, packet(100, 500, "GET"))
  expect show(edit box, :server, packet(499, 103)) == ["plain 499 ack 103 window 200"]
  expect show(edit box, :server, packet(500, 103, "old."))
    == ["plain 500 ack 103 window 200", "plain 499 ack 103 window 200"]
}

test "an empty packet is numbered inside the receiver's window, even if that has shrunk" {
  var box = mirrored()
  _ = show(edit box, :server, packet(500, 100, "old.example"))
  expect show(edit box, :server, packet(511, 100)) == ["plain 520 ack 100 window 200"]
  _ = show(edit box, :client, Packet { seq: 100, ack: 503, window: 5 })
  expect show(edit box, :server, packet(511, 100)) == ["plain 508 ack 100 window 200"]
}

// The highest acknowledgments that a host has sent and been sent, and the last acknowledgment and
// window that it was sent in a packet that it wouldn't ignore as too old.
data Listener { acked: u32? = none, confirmed: u32? = none, told: (u32?, Int)? = none }

fn is_before(seq: u32, ack: u32?) -> Bool { offset(seq, ack else seq) < 0 }

test "each new acknowledgment or window leaves in a packet that isn't a probe" (seed: u64) {
  var listeners = [Listener {}, Listener {}]
  converse(seed, each(false, true), each(0, 10, 1000), :repeats_all, (edit box, frame) => {
    if frame.kind is :syn { return relay(edit box, frame) }

    (own, peer) = (Int(frame.sender), 1 - Int(frame.sender))
    if frame.ack is some(ack) and not is_before(ack, listeners[own].acked) {
      listeners[own].acked = ack
    }

    frames = relay(edit box, frame)
    for out in frames {
      listeners[peer].confirmed = out.ack
      if not is_before(out.seq, listeners[peer].acked) {
        listeners[peer].told = (out.ack, out.window)
      }
    }

    // A host's own probe would be ignored without the box, too.
    is_probe = frame.kind is :plain
      and frame.payload.is_empty()
      and is_before(frame.seq, listeners[own].confirmed)
    expect is_probe or frames.all(out => listeners[peer].told == (out.ack, out.window))
    frames
  })
}
