import random
import ./model

fn moving(window: Window = 1000, acknowledges_held: Bool = false) -> Stream {
  rules = Rules.new([("old.example", "listings.new.example"), ("ads.example", "")])
  var stream = Stream.new(rules, acknowledges_held)
  stream.acknowledge(0, window)
  stream
}

// Forwards some text, and returns what comes out as "offset:text", with a $ for the stream's end.
fn Stream.send(edit self, start: Int, text: Str, is_last: Bool = false) -> Text {
  segment = Segment { start, bytes: text, is_last }
  outgoing = @forward(segment) else return ""
  out = @output(segment, outgoing)
  "{out.start}:{out.bytes.utf8_lossy()}{if out.is_last { "$" } else { "" }}"
}

test "a name that's split between segments is replaced" {
  var stream = moving()
  expect stream.send(0, "see old.ex") == "0:see " and stream.held() == "old.ex"
  expect stream.send(10, "amp") == ""
  expect stream.send(13, "le/rome") == "4:listings.new.example/rome"
  expect stream.send(20, "/inns") == "29:/inns"
}

test "held bytes are released when they turn out not to be a name, or the stream ends" {
  var stream = moving()
  expect stream.send(0, "old.ex") == ""
  expect stream.send(6, "it old") == "0:old.exit "
  expect stream.send(12, "", is_last: true) == "9:old$"
  stream.acknowledge(13, 1000)
  expect stream.confirmed == 13 and stream.is_finished()
}

test "a retransmission may be cut anywhere, and may bring new bytes too" {
  var stream = moving()
  expect stream.send(0, "see old.example/r") == "0:see listings.new.example/r"
  expect stream.send(2, "e ol") == "2:e listings.new.example"
  expect stream.send(6, "d") == "4:listings.new.example"
  expect stream.send(14, "e/rome") == "4:listings.new.example/rome"
  stream.acknowledge(13, 1000)
  expect stream.send(0, "see old.example/") == "13:new.example/"
}

test "a name is acknowledged only with the last byte of its replacement" {
  var stream = moving()
  _ = stream.send(0, "see old.example")
  for ack in 4..24 {
    stream.acknowledge(ack, 1000)
    expect stream.confirmed == 4 and stream.pending_edits() == 1
  }

  stream.acknowledge(24, 1000)
  expect stream.confirmed == 15 and stream.pending_edits() == 0
  stream.acknowledge(5, 1000)
  expect stream.confirmed == 15
}

test "a deleted name is acknowledged along with what came before it" {
  var stream = moving()
  expect stream.send(0, "[ads.example") == "0:["
  stream.acknowledge(0, 1000)
  expect stream.confirmed == 0
  stream.acknowledge(1, 1000)
  expect stream.confirmed == 12
}

test "bytes after a gap or after the end go nowhere" {
  var stream = moving()
  expect stream.send(3, "xyz", is_last: true) == ""
  expect stream.send(0, "uvw") == "0:uvw"
  expect stream.send(0, "uv", is_last: true) == "0:uv"
  expect stream.send(3, "xyz", is_last: true) == "3:xyz$"
  expect stream.send(6, "!", is_last: true) == ""
}

// A stream that has acknowledged "see old.ex", though the receiver only has "see ".
fn owing() -> Stream {
  var stream = moving(acknowledges_held: true)
  _ = stream.send(0, "see old.ex")
  stream.acknowledge(4, 1000)
  stream.acknowledge_held()
  stream
}

test "held bytes are acknowledged once all before them is confirmed" {
  var stream = moving(acknowledges_held: true)
  _ = stream.send(0, "see old.ex")
  for (ack, told) in [(3, 3), (4, 10)] {
    stream.acknowledge(ack, 1000)
    stream.acknowledge_held()
    expect stream.confirmed == ack and stream.told == told
  }
}

test "owed bytes go out with a segment that repeats them or follows them" {
  var stream = owing()
  expect stream.send(10, "it") == "4:old.exit"
  expect stream.send(10, "i") == "4:old.exi"
  expect stream.send(6, "d.exit") == "4:old.exit"
  expect stream.send(5, "l") == "4:old.ex"
  expect stream.send(0, "se") == "4:old.ex"
  expect stream.send(13, "late") == ""
}

test "owed bytes can go out alone, but that releases none that are held" {
  var stream = owing()
  stream.stop_editing()
  expect stream.forward_owed() is none and stream.held() == "old.ex"
  _ = stream.send(10, "it")
  expect stream.forward_owed() == 4 and stream.owed_output(4).bytes == "old.ex"
}

test "a name that starts in owed bytes goes out with any part of it, or with what follows it" {
  var stream = owing()
  expect stream.send(10, "am") == ""
  expect stream.send(12, "ple/") == "4:listings.new.example/"
  expect stream.send(13, "le") == "4:listings.new.example"
  expect stream.send(15, "/rome") == "4:listings.new.example/rome"
}

test "owed bytes go out as far as they're decided" {
  var stream = Stream.new(Rules.new([("aaab", "X")]), acknowledges_held: true)
  stream.acknowledge(0, 1000)
  _ = stream.send(0, "aaa")
  stream.acknowledge_held()
  expect stream.told == 3
  expect stream.send(3, "a") == "0:a"
  expect stream.send(3, "aa") == "0:aa"
  expect stream.send(3, "aab") == "0:aaX"
}

test "segments that are cut anywhere yield the model's bytes at the model's offsets" (seed: u64) {
  var rng = random.new(seed)
  pairs = model.random_pairs(edit rng)
  text = model.random_stream(edit rng, pairs, 30)
  tokens = model.tokens(pairs, text)
  edited = model.output(tokens, 0, text.size)

  var stream = Stream.new(Rules.new(model.borrowed(pairs)))
  stream.acknowledge(0, 1000)
  var received = 0, settled = 0, acked = 0
  for _ in 0..100 {
    start = rng.between(max(received - rng.below(30), 0), received)
    end = min(start + rng.below(15), text.size)
    is_last = end == text.size

    // The receiver is due the segment's own bytes and any that it releases, unless it has them.
    first = min(start, settled)
    received = max(received, end)
    settled = if received == text.size {
      received
    } else {
      model.settled_size(pairs, text[..received])
    }

    last = min(end, settled)
    due_end = model.output(tokens, 0, last).size
    due_size = if first < last { model.output(tokens, first, last).size } else { 0 }
    due = edited[min(max(due_end - due_size, acked), due_end)..due_end]
    segment = Segment { start, bytes: text[start..end], is_last }
    sent = stream.forward(segment)
    expect (sent is not none) == (is_last or not due.is_empty())
    if sent is some(outgoing) {
      out = stream.output(segment, outgoing)
      expect out.bytes == due and out.end() == due_end and out.is_last == is_last
    }

    expect stream.held() == text[settled..received]

    if rng.chance(0.3) {
      acked = rng.between(acked, min(stream.sent, edited.size))
      stream.acknowledge(acked, 1000)
      expect stream.confirmed == min(model.arrived(tokens, acked), settled)
      expect stream.ledger.pending().all(each => each.new_end > acked)
    }
  }
}
