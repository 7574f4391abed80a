// The window that the sender is offered: first of a stream, and then as it leaves a box.
import random
import ./connection { listing_rules, opened, serve, tell }
import ./inflight { Middlebox }
import ./model
import ./test/frames { Handshake, shake_hands }

test "the window leaves room for unseen bytes to be names" {
  expect moving(window: 40).offered_window() == 22
  var stream = Stream.new(Rules.new([("long", "s")]))
  stream.acknowledge(0, 40)
  expect stream.offered_window() == 40
}

test "the end of the window is translated through the ledger" {
  var stream = moving()
  _ = stream.send(0, "a old.example b ads.example c")
  for (window, offered) in [(24, 15), (23, 14), (22, 13), (21, 3), (1, 1), (0, 0), (25, 27)] {
    stream.acknowledge(0, window)
    expect stream.offered_window() == offered
  }

  // A name whose replacement would be cut off is only offered while the receiver is waiting.
  stream.acknowledge(1, 20)
  expect stream.offered_end == 2
}

test "an offer is only taken back if the receiver's window ends earlier" {
  var stream = moving(window: 40)
  _ = stream.send(0, "old.example")
  stream.acknowledge(20, 20)
  expect stream.offered_end == 22
  stream.acknowledge(20, 2)
  expect stream.offered_end == 12
}

test "an offer stands when its bytes turn out not to fit" {
  var stream = moving(window: 8)
  for at in 0..11 {
    _ = stream.send(at, "old.example"[at..at + 1])
    stream.acknowledge(0, 8)
  }

  expect stream.offered_end == 11
}

test "the largest window is offered in full after names have shrunk" {
  var stream = Stream.new(Rules.new([("long", "s")]))
  stream.acknowledge(0, max_window)
  _ = stream.send(0, "long")
  stream.acknowledge(1, max_window)
  expect stream.confirmed == 4 and stream.offered_window() == max_window
}

test "a name gets through a window that's smaller than it or its replacement" {
  var stream = moving(window: 8)
  for at in 0..10 {
    expect stream.send(at, "old.example"[at..at + 1]) == ""
    stream.acknowledge(0, 8)
    expect stream.offered_window() == max(at + 2, 4)
  }

  expect stream.send(10, "e", is_last: true) == "0:listings"
  stream.acknowledge(8, 8)
  expect stream.send(0, "old.example", is_last: true) == "8:.new.exa"
  stream.acknowledge(16, 8)
  expect stream.send(0, "old.example", is_last: true) == "16:mple$"
}

test "a sender that ignores its window can't fill the ledger" {
  var stream = moving(window: 200)
  for n in 0..1000 {
    _ = stream.send(11 * n, "old.example")
    stream.acknowledge(0, 200)
  }

  expect stream.pending_edits() == 10 and stream.sent == 200
}

test "deleted names can't stretch the window past the largest there is" {
  var stream = Stream.new(Rules.new([("ad", "")]))
  stream.acknowledge(0, max_window)
  _ = stream.send(0, "[adadad")
  stream.acknowledge(0, max_window)
  expect stream.offered_window() == max_window
}

test "a sender that fills its window loses nothing, if a replacement fits" (seed: u64) {
  var rng = random.new(seed)
  pairs = model.random_pairs(edit rng)
  text = model.random_stream(edit rng, pairs, 200)

  // The names have up to 6 bytes, and grow by up to 9 times.
  window = 6 * 9 + rng.below(50)
  var stream = Stream.new(Rules.new(model.borrowed(pairs))), arrived = List<u8>(), at = 0
  stream.acknowledge(0, window)
  while at < text.size {
    acked = stream.acked
    end = min(stream.offered_end, text.size)
    segment = Segment { start: at, bytes: text[at..end], is_last: end == text.size }
    if stream.forward(segment) is some(outgoing) {
      out = stream.output(segment, outgoing)
      expect out.start == arrived.size and out.end() <= acked + window
      arrived.extend(out.bytes)
    }

    at = end

    // A receiver that acknowledged nothing new in a nearly full window would be taken to be
    // waiting.
    is_nearly_full = acked + window - arrived.size < 6 * 9
    stream.acknowledge(rng.between(acked + Int(is_nearly_full), arrived.size), window)
    expect stream.offered_end >= end
  }

  expect arrived == model.output(model.tokens(pairs, text), 0, text.size)
}

test "an offer can be larger than the receiver's window, once names have shrunk" {
  var box = Middlebox.new(from_server: Rules.new([("listings.old.example", "n.example")]))
  shake_hands(edit box, Handshake { client_window: 65_535 })
  _ = serve(edit box, 500, "")

  expect serve(edit box, 500, "listings.old.example".repeat(50)) == ["500:{"n.example".repeat(50)}"]
  expect tell(edit box, 509, 65_535) == (520, 66_074)
}

test "duplicate acknowledgments reach the sender with one window" {
  var box = Middlebox.new(from_server: listing_rules())
  shake_hands(edit box, Handshake { client_window: 65_535 })
  _ = serve(edit box, 500, "")

  expect tell(edit box, 500, 65_535) == (500, 36_044)
  for seq in 500..7800 by 1460 {
    _ = serve(edit box, u32(seq), "x".repeat(1460))
    expect tell(edit box, 500, 65_535) == (500, 36_044)
  }

  expect tell(edit box, 7800, 65_535) == (7800, 36_044)
}

test "a duplicate gets a fresh offer once the last is used up, or editing has stopped" {
  var box = opened()
  expect tell(edit box, 500) == (500, 550)
  _ = serve(edit box, 500, "x".repeat(550))
  expect tell(edit box, 500) == (500, 797)
  _ = serve(edit box, 1050, "x".repeat(100))
  expect tell(edit box, 500) == (500, 797)
  box.stop_editing(:server)
  expect tell(edit box, 500) == (500, 1000)
}

test "a repeated acknowledgment gets a fresh offer if its window or the sender's number is new" {
  var box = opened(more: [("ads.example", "")])
  _ = serve(edit box, 500, "x".repeat(100))
  expect tell(edit box, 500, window: 1001) == (500, 595)
  expect tell(edit box, 600) == (600, 550)
  _ = serve(edit box, 600, "ads.example{"x".repeat(100)}")
  expect tell(edit box, 600) == (611, 595)
}
