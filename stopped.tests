// The call `stop_editing`: on examples, against the model, and in whole connections.
import random
import ./connection {
  box_for_download, listing_rules, opened, packet, serve, serve_early, show, tell, told_505,
  told_510,
}
import ./inflight { Kind, Middlebox, Packet, Side }
import ./model { Token }
import ./network { Habit, converse }
import ./test/frames { relay, shake_hands }

test "bytes that are held when editing stops can't join later ones to make a name" {
  var box = opened()
  expect serve(edit box, 500, "see old.ex") == ["500:see "]
  box.stop_editing(:server)
  expect box.held(:server) == "old.ex"
  expect serve(edit box, 510, "ample") == ["504:old.example"] and box.held(:server).is_empty()
  expect tell(edit box, 509).0 == 509
}

// Editing has stopped while "old.example" is held at 500, as the start of a longer name.
fn stopped_on_name(acknowledge_held: Bool = false) -> Middlebox {
  var box =
    opened(more: [("old.example.org", "org.new.example")], acknowledge_held: acknowledge_held)
  expect serve(edit box, 500, "old.example") == ["499:"]
  box.stop_editing(:server)
  expect box.held(:server) == "old.example"
  box
}

test "a whole name that's held when editing stops is replaced" {
  var box = stopped_on_name()
  expect serve(edit box, 511, ".org") == ["500:listings.new.example.org"]
  expect tell(edit box, 524) == (515, 1000)
}

test "after a stop, held bytes leave with any payload or FIN that reaches their end" {
  var box = stopped_on_name()
  expect serve(edit box, 510, "e") == ["500:listings.new.example"]
  box = stopped_on_name()
  expect serve(edit box, 511, "", :fin) == ["500:listings.new.example$"]
}

test "after a stop, nothing else releases held bytes" {
  var box = stopped_on_name()
  for (seq, text) in [(u32(500), "old.exampl"), (512, "org"), (499, "")] {
    expect serve(edit box, seq, text) == ["499:"]
  }

  expect serve(edit box, 511, "") == ["500:"]
  expect serve(edit box, 511, ".org", :reset) == ["500:"]
  expect serve(edit box, 499, "old.example.org", :syn) == ["499:"]
  expect show(edit box, :server, packet(511, 101, ".org")) fails :ack_of_unsent_bytes
  expect tell(edit box, 500).0 == 500
  expect box.held(:server) == "old.example" and box.pending_edits(:server) == 0
}

test "after a stop, a sender with no room releases held bytes by a payload, but not by a probe" {
  var box = told_510()
  box.stop_editing(:server)
  expect tell(edit box, 504, window: 0) == (510, 0)
  expect serve(edit box, 509, "") == ["503:"] and box.held(:server) == "old.ex"
  expect serve(edit box, 510, "a") == ["503:"] and box.held(:server).is_empty()
  expect tell(edit box, 504, window: 6) == (510, 0)
  expect serve(edit box, 509, "") == ["504:old.ex", "503:"]
}

test "after a stop, a keepalive releases the acknowledged byte, and not its own junk" {
  var box = told_505()
  box.stop_editing(:server)
  expect serve(edit box, 504, "\0") == ["504:o"]
  expect tell(edit box, 505).0 == 505
  expect serve(edit box, 505, " world", :fin) == ["505: world$"]
}

test "a name that's held when editing stops is acknowledged only with all of its replacement" {
  var box = stopped_on_name(acknowledge_held: true)
  expect tell(edit box, 500).0 == 510
  expect serve(edit box, 510, "e") == ["500:listings.new.example"]
  expect tell(edit box, 519).0 == 510
  expect tell(edit box, 520).0 == 511
}

test "a retransmission is edited up to the first stop, and not after it" {
  var box = opened()
  _ = serve(edit box, 500, "old.example ")
  box.stop_editing(:server)
  expect serve(edit box, 512, "old.example") == ["521:old.example"]
  box.stop_editing(:server)
  expect serve(edit box, 500, "old.example old.example") == ["500:listings.new.example old.example"]
}

test "early bytes that are kept when editing stops pass as they are" {
  var box = opened(max_early: 100)
  expect serve_early(edit box, 504, "old.example") == 11
  box.stop_editing(:server)
  expect box.kept_early(:server) == 11
  expect serve(edit box, 500, "see ") == ["500:see old.example"] and box.kept_early(:server) == 0
}

test "editing stops for one side of one connection, even before the handshake" {
  rules = listing_rules()
  for stopped in [Side.server, Side.client] {
    var box = Middlebox.new(rules, rules)
    for _ in 0..2 { box.stop_editing(stopped) }
    shake_hands(edit box)
    _ = serve(edit box, 500, "")

    for (sender, seq, ack) in [
      (Side.server, u32(500), u32(100)),
      (Side.client, u32(100), u32(500)),
    ] {
      text = if sender == stopped { "old.example" } else { "listings.new.example" }
      lines = show(edit box, sender, Packet { seq, ack, window: 1000, payload: "old.example" })
      expect lines is [line] and line.starts_with("plain {seq} ") and line.ends_with(" '{text}'")
    }
  }
}

test "editing can be stopped after the FIN" {
  var box = opened()
  _ = serve(edit box, 500, "old.example", :fin)
  box.stop_editing(:server)
  expect serve(edit box, 511, "more") == ["499:"]
  expect serve(edit box, 500, "old.example", :fin) == ["500:listings.new.example$"]
  expect tell(edit box, 521).0 == 512
}

test "a side that's stopped from the start has nothing held, and is offered the whole window" {
  var box = opened()
  box.stop_editing(:server)
  expect serve(edit box, 500, "see old.example") == ["500:see old.example"]
  expect serve(edit box, 515, " hello") == ["515: hello"] and box.held(:server).is_empty()
  expect tell(edit box, 521) == (521, 1000)
}

test "after an edit and a stop, the window is whole and the numbers are still translated" {
  var box = opened()
  expect serve(edit box, 500, "see old.example ") == ["500:see listings.new.example "]
  expect tell(edit box, 525) == (516, 550)
  box.stop_editing(:server)
  expect tell(edit box, 525) == (516, 1000)
  expect serve(edit box, 516, "old.example", :fin) == ["525:old.example$"]
  expect tell(edit box, 537).0 == 528
}

test "after a stop, the offer counts held bytes as just what they'll become" {
  var box = stopped_on_name()
  box.stop_editing(:server)
  for (window, offered) in [(1000, 991), (22, 13), (5, 12), (0, 0)] {
    expect tell(edit box, 500, window) == (500, offered)
  }

  box = opened()
  _ = serve(edit box, 500, "old.example old.ex")
  box.stop_editing(:server)
  window = each(1000, 5)
  expect tell(edit box, 520, window) == (511, window)

  // A receiver that's waiting may need the held bytes, which only leave with their last.
  expect tell(edit box, 520, 5) == (511, 8)
}

test "after a stop, the offer stays as it was until the box takes a window" {
  var box = opened(max_early: 100)
  _ = serve(edit box, 500, "ab")
  expect tell(edit box, 502) == (502, 550)
  box.stop_editing(:server)
  expect tell(edit box, 501) == (502, 550)
  _ = serve(edit box, 1050, "wxyz")
  expect box.kept_early(:server) == 2
  expect tell(edit box, 502) == (502, 1000)
  _ = serve(edit box, 1050, "wxyz")
  expect box.kept_early(:server) == 4
}

test "a SYN's window is offered in full, but only to the side that's stopped" {
  rules = listing_rules()
  var box = Middlebox.new(rules, rules)
  box.stop_editing(:server)
  expect show(edit box, :client, Packet { kind: :syn, seq: 99, window: 200 })
    == ["syn 99 window 200"]
  expect show(edit box, :server, packet(499, 100, kind: :syn)) == ["syn 499 ack 100 window 110"]
}

// What the model says of the server's stream. Its bytes are numbered from 0.
data Download {
  pairs: model.Pairs,
  text: List<u8>,
  tokens: List<Token>,
  has_stopped: Bool = false,
  // Original offsets.
  received: Int = 0,
  settled: Int = 0,
  offered_end: Int = 0,
  // Edited offsets.
  sent: Int = 0,
  acked: Int = 0,
  window_end: Int = 0,
}

fn Download.edited(self, end: Int) -> List<u8> { model.output(@tokens, 0, end) }

fn Download.stop(edit self, edit box: Middlebox) {
  box.stop_editing(:server)
  if not @has_stopped { @tokens = model.tokens_with_stop(@pairs, @text, @received) }
  @has_stopped = true
}

// The receiver is due a packet's own bytes and any that it releases, if it lacks them and has room.
fn Download.serve(edit self, edit box: Middlebox, start: Int, end: Int) {
  var due = List<(Int, u8)>()
  if start <= @received {
    first = min(start, @settled)
    if end >= @received {
      @received = max(@received, min(end, @offered_end))
      holds_none = @has_stopped or @received == @text.size
      @settled = if holds_none { @received } else { model.settled_size(@pairs, @text[..@received]) }
    }

    last = min(end, @settled)
    edited = @edited(last)
    size = if first < last { model.output(@tokens, first, last).size } else { 0 }
    for at in max(edited.size - size, @acked)..min(edited.size, @window_end) {
      due.push((at, edited[at]))
    }
  }

  var left = List<(Int, u8)>()
  kind = if end == @text.size { Kind.fin } else { Kind.plain }
  packet = Packet { kind, seq: u32(start), window: 0, payload: @text[start..end] }
  box.pass(:server, packet, out => {
    for k, byte in out.payload { left.push((out.seq + k, byte)) }
  })

  expect left == due
  if left.last() is some((at, _)) { @sent = max(@sent, at + 1) }
}

fn Download.acknowledge(edit self, edit box: Middlebox, ack: Int, window: Int) {
  confirmed = min(model.arrived(@tokens, ack), @settled)
  standing = if ack + window < @window_end { confirmed } else { @offered_end }

  // A receiver that acknowledges nothing new may need the last byte of its window.
  awaited = if ack == @acked { ack + window - 1 } else { ack }
  needed = if awaited < @edited(@settled).size {
    model.arrived(@tokens, awaited)
  } else {
    @received
  }

  @acked = ack
  @window_end = ack + window
  box.pass(:client, Packet { seq: 1, ack: u32(ack), window }, out => {
    expect out.ack == u32(confirmed)
    @offered_end = confirmed + out.window
  })

  if not @has_stopped { return }

  // The offer is just what fits, unless an earlier one or the next byte that's needed goes further.
  fits = model.arrived(@tokens, @window_end) + max(@window_end - @edited(@text.size).size, 0)
  expect @offered_end == max(max(fits, standing), if window > 0 { needed + 1 } else { 0 })
}

// A box whose editing stops at a random moment is compared with the model, packet by packet. The
// server's packets are cut anywhere, and the client's windows are arbitrary.
test "after a stop, bytes, acknowledgments and windows are just the model's" (seed: u64) {
  var rng = random.new(seed)
  pairs = model.random_pairs(edit rng)
  text = model.random_stream(edit rng, pairs, 30)
  var download = Download { pairs, text, tokens: model.tokens(pairs, text) }

  var box = box_for_download(pairs, server_seq: 0)
  for _ in 0..150 {
    Download { received, sent, acked, .. } = download
    if rng.chance(0.03) {
      download.stop(edit box)
    } else if rng.chance(0.5) {
      ack = if rng.chance(0.5) { sent } else { rng.between(acked, sent) }
      download.acknowledge(edit box, ack, rng.below(if rng.chance(0.4) { 8 } else { 100 }))
    } else {
      start = rng.between(max(received - rng.below(10), 0), min(received + 1, text.size))
      download.serve(edit box, start, min(start + 1 + rng.below(6), text.size))
    }

    expect box.held(:server) == text[download.settled..download.received]
  }
}

test "each host gets the rest of a stream as it was sent, once editing stops" (seed: u64) {
  converse(seed, each(false, true), each(0, 10, 1000), :repeats_all, relay, stop_chance: 0.03)
}

test "a host that repeats only one packet gets through when editing stops" (seed: u64) {
  habit = each(Habit.repeats_first, Habit.waits)
  converse(seed, true, each(0, 10, 1000), habit, relay, stop_chance: 0.03)
}
