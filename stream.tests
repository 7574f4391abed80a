import random
import ./model

fn moving() -> Stream {
  Stream.new(Rules.new([("old.example", "listings.new.example"), ("ads.example", "")]))
}

// Forwards some text, and returns what comes out as "offset:text", with a $ for the stream's end.
fn Stream.send(edit self, start: Int, text: Str, is_last: Bool = false) -> Text {
  var shown = ""
  _ = @forward(Segment { start, bytes: text, is_last }, out => {
    shown = "{out.start}:{out.bytes.utf8_lossy()}{if out.is_last { "$" } else { "" }}"
  })

  shown
}

test "a name that's split between segments is replaced" {
  var stream = moving()
  expect stream.send(0, "see old.ex") == "0:see " and stream.held() == "old.ex"
  expect stream.send(10, "amp") == ""
  expect stream.send(13, "le/rome") == "4:listings.new.example/rome"
  expect stream.send(20, "/inns") == "29:/inns"
}

test "held bytes are released when they turn out not to be a name, or the stream ends" {
  var stream = moving()
  expect stream.send(0, "old.ex") == ""
  expect stream.send(6, "it old") == "0:old.exit "
  expect stream.send(12, "", is_last: true) == "9:old$"
  stream.acknowledge(13)
  expect stream.confirmed == 13 and stream.is_finished()
}

test "a retransmission may be cut anywhere, and may bring new bytes too" {
  var stream = moving()
  expect stream.send(0, "see old.example/r") == "0:see listings.new.example/r"
  expect stream.send(2, "e ol") == "2:e listings.new.example"
  expect stream.send(6, "d") == "4:listings.new.example"
  expect stream.send(14, "e/rome") == "4:listings.new.example/rome"
  stream.acknowledge(13)
  expect stream.send(0, "see old.example/") == "13:new.example/"
}

test "a name is acknowledged only with the last byte of its replacement" {
  var stream = moving()
  _ = stream.send(0, "see old.example")
  for ack in 4..24 {
    stream.acknowledge(ack)
    expect stream.confirmed == 4 and stream.pending_edits() == 1
  }

  stream.acknowledge(24)
  expect stream.confirmed == 15 and stream.pending_edits() == 0
  stream.acknowledge(5)
  expect stream.confirmed == 15
}

test "a deleted name is acknowledged along with what came before it" {
  var stream = moving()
  expect stream.send(0, "[ads.example") == "0:["
  stream.acknowledge(0)
  expect stream.confirmed == 0
  stream.acknowledge(1)
  expect stream.confirmed == 12
}

test "bytes after a gap or after the end go nowhere" {
  var stream = moving()
  expect stream.send(3, "xyz", is_last: true) == ""
  expect stream.send(0, "uvw") == "0:uvw"
  expect stream.send(0, "uv", is_last: true) == "0:uv"
  expect stream.send(3, "xyz", is_last: true) == "3:xyz$"
  expect stream.send(6, "!", is_last: true) == ""
}

test "segments that are cut anywhere yield the model's bytes at the model's offsets" (seed: u64) {
  var rng = random.new(seed)
  pairs = model.random_pairs(edit rng)
  text = model.random_stream(edit rng, pairs, 30)
  tokens = model.tokens(pairs, text)
  edited = model.output(tokens, 0, text.size)

  var stream = Stream.new(Rules.new(model.borrowed(pairs)))
  var received = 0, settled = 0, acked = 0
  for _ in 0..100 {
    start = rng.between(max(received - rng.below(30), 0), received)
    end = min(start + rng.below(15), text.size)
    is_last = end == text.size

    // The receiver is due the segment's own bytes and any that it releases, unless it has them.
    first = min(start, settled)
    received = max(received, end)
    settled = if received == text.size {
      received
    } else {
      model.settled_size(pairs, text[..received])
    }

    last = min(end, settled)
    due_end = model.output(tokens, 0, last).size
    due_size = if first < last { model.output(tokens, first, last).size } else { 0 }
    due = edited[min(max(due_end - due_size, acked), due_end)..due_end]
    was_sent = stream.forward(Segment { start, bytes: text[start..end], is_last }, out => {
      expect out.bytes == due and out.end() == due_end and out.is_last == is_last
    })

    expect was_sent == (is_last or not due.is_empty())
    expect stream.held() == text[settled..received]

    if rng.chance(0.3) {
      acked = rng.between(acked, min(stream.sent, edited.size))
      stream.acknowledge(acked)
      expect stream.confirmed == min(model.arrived(tokens, acked), settled)
      expect stream.ledger.pending().all(each => each.new_end > acked)
    }
  }
}
