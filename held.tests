// The setting `acknowledge_held`: on examples, against the model, and in whole connections.
import random
import ./connection {
  box_for_download, mirrored, opened, packet, serve, show, tell, told_505, told_510,
}
import ./inflight { Kind, Middlebox, Packet }
import ./model
import ./network { Habit, converse }
import ./test/frames { relay }

test "with the setting off, held bytes aren't acknowledged" {
  var box = opened()
  _ = serve(edit box, 500, "see old.ex")
  expect tell(edit box, 504) == (504, 550)
}

// This is the cost of leaving `acknowledge_held` off.
test "retransmitting the start of a name gets nowhere until the rest is sent too" {
  var box = mirrored()
  _ = show(edit box, :server, packet(500, 100, "see old.ex"))
  for _ in 0..3 {
    expect show(edit box, :client, packet(100, 504)) == ["plain 100 ack 504 window 110"]
    expect show(edit box, :server, packet(504, 100, "old.ex")) == ["plain 503 ack 100 window 200"]
  }

  expect show(edit box, :server, packet(510, 100, "ample"))
    == ["plain 504 ack 100 window 200 'listings.new.example'"]
}

test "the start of a name is acknowledged, and the rest only with all of its replacement" {
  var box = told_510()
  expect serve(edit box, 510, "ample") == ["504:listings.new.example"]
  expect tell(edit box, 523).0 == 510
  expect serve(edit box, 510, "ample") == ["523:e"]
  expect tell(edit box, 524).0 == 515
}

test "acknowledged bytes that aren't a name are sent until the receiver has them" {
  var box = told_510()
  for _ in 0..2 { expect serve(edit box, 510, "it") == ["504:old.exit"] }
  expect tell(edit box, 506).0 == 510
  expect serve(edit box, 510, "it") == ["506:d.exit"]
  expect tell(edit box, 512).0 == 512
}

test "acknowledged bytes are sent for a packet whose own bytes are held" {
  var box = told_510()
  expect serve(edit box, 510, "o") == ["504:old.ex"]
  expect tell(edit box, 504).0 == 510
  expect serve(edit box, 510, "o") == ["504:old.ex"]
  expect tell(edit box, 510).0 == 511 and box.held(:server) == "o"
}

test "acknowledged bytes are sent with an empty FIN" {
  var box = opened(acknowledge_held: true)
  expect serve(edit box, 500, "hello") == ["500:hell"]
  expect tell(edit box, 504).0 == 505
  for _ in 0..2 { expect serve(edit box, 505, "", :fin) == ["504:o$"] }
  expect tell(edit box, 505).0 == 505
  expect tell(edit box, 506).0 == 506
}

test "the acknowledgment stops before the last byte of a whole name that's held" {
  var box = opened(more: [("old.example.org", "x.org")], acknowledge_held: true)
  expect serve(edit box, 500, "see old.example.o") == ["500:see "]
  expect tell(edit box, 504).0 == 514
  expect serve(edit box, 517, "k") == ["504:listings.new.example.ok"]
  expect tell(edit box, 524).0 == 515
  expect tell(edit box, 527).0 == 518
}

test "an empty packet before what the sender was told is a probe" {
  var box = told_510()
  expect serve(edit box, 509, "") == ["503:"]
  expect serve(edit box, 510, "") == ["504:"]
}

test "acknowledged bytes go first, in their own packet, if others lie in between" {
  var box = told_510()
  _ = serve(edit box, 510, "it")
  expect serve(edit box, 512, " here") == ["504:old.ex", "512: here"]
  expect serve(edit box, 517, "old") == ["504:old.ex"]
  expect serve(edit box, 520, "", :fin) == ["504:old.ex", "517:old$"]
  expect serve(edit box, 530, "after a gap") == ["503:"]
}

test "the window is zero if the acknowledgment is past its end" {
  var box = told_510()
  expect tell(edit box, 504, window: 0) == (510, 0)
  expect serve(edit box, 510, "", :fin) == ["503:"]
  expect tell(edit box, 504, window: 2) == (510, 0)
  expect serve(edit box, 510, "", :fin) == ["504:ol"]
}

test "a probe brings acknowledged bytes only if the sender has no room to send anything else" {
  var box = told_510()
  _ = serve(edit box, 510, "it")
  expect serve(edit box, 509, "") == ["503:"]
  expect tell(edit box, 504, window: 4) == (510, 0)
  expect serve(edit box, 509, "") == ["504:old.", "503:"]
  expect tell(edit box, 508, window: 4) == (510, 2)
  expect serve(edit box, 509, "") == ["507:"]
}

test "an overtaken acknowledgment covers held bytes, and takes nothing back" {
  var box = opened(acknowledge_held: true)
  _ = serve(edit box, 500, "see ")
  expect tell(edit box, 504).0 == 504
  _ = serve(edit box, 504, "old.ex")
  expect tell(edit box, 502).0 == 510
  _ = serve(edit box, 510, "it")
  expect tell(edit box, 502).0 == 510
}

test "held bytes that were decided before an acknowledgment came aren't acknowledged early" {
  var box = opened(acknowledge_held: true)
  _ = serve(edit box, 500, "old.ex")
  _ = serve(edit box, 506, "it")
  expect tell(edit box, 500).0 == 500
}

test "the client's held bytes are acknowledged too" {
  var box = opened(acknowledge_held: true)
  _ = show(edit box, :client, packet(100, 500, "GET old"))
  expect show(edit box, :server, packet(500, 104)) == ["plain 500 ack 107 window 107"]
}

test "a reset at what the sender was told is exact for the receiver" {
  var box = told_510()
  _ = serve(edit box, 510, "it")
  for (seq, edited) in [(u32(509), 503), (510, 504), (511, 511), (512, 512)] {
    expect serve(edit box, seq, "", :reset) == ["{edited}:"]
  }
}

test "a late keepalive brings the acknowledged byte again, and not its own junk" {
  var box = told_505()
  expect serve(edit box, 505, " world") == ["504:o world"]
  expect serve(edit box, 504, "\0") == ["504:o"]
}

// This is the limit that README.md gives for the setting.
test "where one name holds another, repeating the first packet gets nowhere" {
  var box = opened(more: [("old.example.org", "x.org")], acknowledge_held: true)
  _ = serve(edit box, 500, "see old.example.o")
  for _ in 0..3 {
    expect tell(edit box, 504).0 == 514
    expect serve(edit box, 514, "e.o") == ["503:"]
  }
}

// A text with junk in place of the bytes before an offset.
fn spoiled(text: [u8], end: Int) -> List<u8> {
  List.filled_by(text.size, at => if at < end { ~text[at] } else { text[at] })
}

// Passes a part of the server's text, and returns the offsets of the bytes and the FIN that leave.
fn serve_part(edit box: Middlebox, text: [u8], start: Int, end: Int, edited: [u8]) -> List<Int> {
  var offsets = List<Int>()
  kind = if end == text.size { Kind.fin } else { Kind.plain }
  box.pass(:server, Packet { kind, seq: u32(start), window: 0, payload: text[start..end] }, out => {
    for k, byte in out.payload {
      expect byte == edited[out.seq + k]
      offsets.push(out.seq + k)
    }

    if out.kind is :fin { offsets.push(out.seq + out.payload.size) }
  })

  offsets
}

// Passes the client's acknowledgment, and returns the server's, and where its window ends.
fn acknowledge(edit box: Middlebox, ack: Int, window: Int) -> (Int, Int) {
  var told = (0, 0)
  box.pass(:client, Packet { seq: 1, ack: u32(ack), window }, out => {
    number: Int = out.ack else panic("the acknowledgment was left out")
    told = (number, number + out.window)
  })

  told
}

// A box with the setting on is compared, packet by packet, with the model and with a box that has
// it off. The server's packets are cut anywhere, and the client's windows are arbitrary.
test "the setting changes only the acknowledgment, and what's sent to answer for it" (seed: u64) {
  var rng = random.new(seed)
  pairs = model.random_pairs(edit rng)
  text = model.random_stream(edit rng, pairs, 30)
  var tokens = model.tokens(pairs, text)
  var edited = model.output(tokens, 0, text.size)
  (may_stop, sends_junk) = (each(false, true), each(false, true))

  var on = box_for_download(pairs, server_seq: 0, acknowledge_held: true)
  var off = box_for_download(pairs, server_seq: 0)
  var received = 0, settled = 0, sent = 0, acked = 0, window_end = 0
  var told = 0, confirmed = 0, offered_end = 0, has_stopped = false
  for _ in 0..200 {
    if may_stop and not has_stopped and rng.chance(0.03) {
      on.stop_editing(:server)
      off.stop_editing(:server)
      has_stopped = true
      tokens = model.tokens_with_stop(pairs, text, received)
      edited = model.output(tokens, 0, text.size)
    }

    if rng.chance(0.5) {
      acked = if rng.chance(0.5) { sent } else { rng.between(acked, sent) }
      window_end = acked + rng.below(if rng.chance(0.3) { 4 } else { 100 })
      (confirmed, offered_end) = acknowledge(edit off, acked, window_end - acked)
      told = max(told, confirmed)
      if acked >= model.output(tokens, 0, settled).size {
        told = max(told, settled + model.name_free_size(pairs, text[settled..received]))
      }

      expect acknowledge(edit on, acked, window_end - acked) == (told, max(offered_end, told))
      continue
    }

    start = rng.between(max(received - rng.below(10), 0), min(received + 1, text.size))
    end = min(start + 1 + rng.below(6), text.size)
    var due = Set.of(serve_part(edit off, text, start, end, edited))
    if start <= received {
      if end >= received {
        received = max(received, min(end, offered_end))
        holds_none = has_stopped or received == text.size
        settled = if holds_none { received } else { model.settled_size(pairs, text[..received]) }
      }

      // Whatever the acknowledged bytes became is due too, as far as it's decided and fits.
      if confirmed < told {
        owed_end = model.output(tokens, 0, min(told, settled)).size
        for at in acked..min(owed_end, window_end) { due.add(at) }

        // The other box has to have sent those bytes, or it would refuse their acknowledgment.
        // It's given no held bytes, since after a stop that could release them.
        _ = serve_part(edit off, text, confirmed, min(min(told, settled), text.size - 1), edited)
        expect off.held(:server) == text[settled..received]
      }
    }

    // Each byte leaves once, and in order, whatever the packet has at acknowledged numbers.
    offsets =
      serve_part(edit on, spoiled(text, if sends_junk { told } else { 0 }), start, end, edited)
    expect offsets == due.keys().sorted() and on.held(:server) == text[settled..received]
    if offsets.last() is some(last) { sent = max(sent, last + 1) }
  }
}

test "with held bytes acknowledged, a host needn't repeat more than one packet" (seed: u64) {
  converse(seed, true, each(0, 10, 1000), each(Habit.repeats_first, Habit.waits), relay)
}

// Runs a whole connection, and returns whether any host's probe brought owed bytes with it.
fn converse_and_watch_probes(seed: u64, habit: Habit) -> Bool {
  var has_brought_bytes = false
  converse(seed, true, 0, habit, (edit box, frame) => {
    frames = relay(edit box, frame)
    is_empty = frame.kind is :plain and frame.payload.is_empty()
    if is_empty and frames.any(out => not out.payload.is_empty()) { has_brought_bytes = true }
    frames
  })

  has_brought_bytes
}

// If the receiver's window shrinks after held bytes were acknowledged, the sender can be left with
// an offer of zero, and then it only probes. That's rare, so connections are run until it happens.
test "a host that's left with no room while bytes are owed still gets through" {
  habit = each(Habit.all)
  var count = 0
  for seed in 0..5000 {
    count += Int(converse_and_watch_probes(u64(seed), habit))
    if count == 3 { break }
  }

  expect count == 3
}

// Generated tests found these two seeds, whose connections hung before a probe brought owed bytes.
// They only mean that while `converse` draws the same numbers, so the test above doesn't use them.
test "the connections that once hung in that way still get through" {
  converse(12884901891, true, 0, :repeats_all, relay)
  converse(5382, true, 0, each(Habit.repeats_first, Habit.waits), relay)
}
