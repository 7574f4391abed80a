// The setting `max_early`: on examples, against a model, and with whole streams in any order.
import random { Rng }
import ./connection { LinkDown, box_for_download, opened, packet, serve, serve_early, show, tell }
import ./inflight { Kind, Packet }
import ./model
import ./test/frames { Frame, offset, relay }

test "by default no early byte is kept, and no early FIN" {
  var box = opened()
  expect serve_early(edit box, 510, "ample now") == 0
  expect serve_early(edit box, 510, "", :fin) == 0
  expect serve(edit box, 500, "see old.ex") == ["500:see "]
}

test "a name is found across two packets that were swapped" {
  var box = opened(max_early: 100)
  expect serve_early(edit box, 510, "ample now") == 9
  expect tell(edit box, 500) == (500, 550)
  expect serve(edit box, 500, "see old.ex") == ["500:see listings.new.example now"]
  expect box.kept_early(:server) == 0
  expect tell(edit box, 523).0 == 504
  expect serve(edit box, 510, "ample now") == ["523:e now"]
  expect tell(edit box, 528).0 == 519
}

test "early bytes count once, and leave up to the next gap" {
  var box = opened(max_early: 100)
  expect serve_early(edit box, 502, "cde") == 3
  expect serve_early(edit box, 503, "def") == 4
  expect serve_early(edit box, 508, "ij") == 6
  expect serve(edit box, 500, "abc") == ["500:abcdef"] and box.kept_early(:server) == 2
  expect serve(edit box, 506, "gh") == ["506:ghij"] and box.kept_early(:server) == 0
}

test "over the limit, the furthest early bytes are dropped" {
  var box = opened(max_early: 5)
  expect serve_early(edit box, 506, "ghij") == 4
  expect serve_early(edit box, 502, "cde") == 5
  expect serve(edit box, 500, "ab") == ["500:abcde"] and box.kept_early(:server) == 2
  expect serve(edit box, 505, "f") == ["505:fgh"] and box.kept_early(:server) == 0
}

test "an early FIN doesn't count toward the limit" {
  var box = opened(max_early: 2)
  expect serve_early(edit box, 503, "lo", :fin) == 2
  expect serve(edit box, 500, "hel") == ["500:hello$"]
  expect tell(edit box, 506).0 == 506
}

test "early bytes are only kept while they're inside the offer" {
  var box = opened(max_early: 100)
  expect serve_early(edit box, 1048, "wxyz") == 2
  expect serve_early(edit box, 502, "cdefgh") == 8
  expect tell(edit box, 500, window: 10) == (500, 5) and box.kept_early(:server) == 3
  expect serve(edit box, 500, "ab") == ["500:abcde"] and box.kept_early(:server) == 0
}

test "early bytes aren't acknowledged as held ones are" {
  var box = opened(acknowledge_held: true, max_early: 100)
  expect serve_early(edit box, 504, "old.ex") == 6
  expect serve_early(edit box, 512, "ple") == 9
  expect tell(edit box, 500).0 == 500
  expect serve(edit box, 500, "see ") == ["500:see "]
  expect box.held(:server) == "old.ex" and box.kept_early(:server) == 3
  expect tell(edit box, 504) == (510, 544)
  expect serve(edit box, 510, "am") == ["504:listings.new.example"] and box.kept_early(:server) == 0
  expect tell(edit box, 523).0 == 510
  expect tell(edit box, 524).0 == 515
}

test "an early FIN waits for every byte before it, even its own that were dropped" {
  var box = opened(max_early: 1)
  expect serve_early(edit box, 503, "lo", :fin) == 1
  expect serve(edit box, 500, "hel") == ["500:hell"]
  expect serve(edit box, 504, "o") == ["504:o$"]
}

test "an early FIN is remembered up to the end of the offer, as that is and as it becomes" {
  (fin, out) = each((u32(505), "500:abcde$"), (u32(506), "500:abcdef"))
  var box = opened(max_early: 100)
  if each(true, false) {
    _ = tell(edit box, 500, window: 10)
    _ = serve_early(edit box, fin, "", :fin)
  } else {
    _ = serve_early(edit box, fin, "", :fin)
    _ = tell(edit box, 500, window: 10)
  }

  expect tell(edit box, 500) == (500, 550)
  expect serve(edit box, 500, "abcdef"[..fin - 500]) == [out]
}

test "a window that the box ignores drops no early bytes" {
  var box = opened(max_early: 100)
  _ = serve(edit box, 500, "ab")
  _ = tell(edit box, 502)
  _ = serve(edit box, 510, "klm")
  _ = tell(edit box, 501, window: 0)
  _ = show(edit box, :client, Packet { kind: :reset, seq: 100, ack: 502, window: 0 })
  _ = show(edit box, :client, Packet { kind: :syn, seq: 99, window: 0 })
  expect box.kept_early(:server) == 3
}

test "a SYN that takes back the offer during the handshake drops early bytes" {
  var box = opened(max_early: 100)
  expect serve_early(edit box, 502, "cdefgh") == 6
  _ = show(edit box, :client, Packet { kind: :syn, seq: 99, window: 10 })
  expect box.kept_early(:server) == 3
}

test "nothing is kept from a SYN, a reset or a refused packet" {
  var box = opened(max_early: 100)
  _ = serve(edit box, 499, "abcdef", :syn)
  _ = serve(edit box, 502, "cdef", :reset)
  expect show(edit box, :server, packet(502, 101, "cdef", :fin)) fails :ack_of_unsent_bytes
  expect box.kept_early(:server) == 0 and serve(edit box, 500, "ab") == ["500:ab"]
}

test "nothing is kept once the stream has ended" {
  var box = opened(max_early: 100)
  _ = serve_early(edit box, 502, "cd")
  expect serve_early(edit box, 506, "gh") == 4
  if each(true, false) {
    expect serve(edit box, 500, "abc", :fin) == ["500:abc$"]
  } else {
    expect serve_early(edit box, 503, "", :fin) == 4
    expect serve(edit box, 500, "ab") == ["500:abc$"]
  }

  expect box.kept_early(:server) == 0 and serve_early(edit box, 506, "gh") == 0
}

test "a FIN among the bytes that were taken in drops no early bytes" {
  var box = opened(max_early: 100)
  _ = serve(edit box, 500, "abc")
  _ = serve_early(edit box, 504, "ef")
  expect serve(edit box, 500, "ab", :fin) == ["500:ab"]
  expect serve(edit box, 503, "d") == ["503:def"]
}

test "a packet that fills a gap wins over early bytes and an early FIN that it contradicts" {
  var box = opened(max_early: 100)
  _ = serve_early(edit box, 501, "B", :fin)
  _ = serve_early(edit box, 502, "CDe")
  expect serve(edit box, 500, "abcd") == ["500:abcde"]
  _ = serve_early(edit box, 506, "g", :fin)
  expect serve(edit box, 505, "f") == ["505:fg$"]
}

test "of several early FINs, the one with the lowest number counts" {
  var box = opened(max_early: 100)
  for seq in [u32(504), 502, 503] { _ = serve_early(edit box, seq, "", :fin) }
  expect serve(edit box, 500, "ab") == ["500:ab$"]
}

test "early bytes that couldn't be sent are no longer kept, and can be retransmitted" {
  var box = opened(max_early: 100)
  _ = serve_early(edit box, 504, "example")
  expect box.pass(:server, packet(500, 100, "old."), _ => fail LinkDown {}) fails LinkDown {}
  expect box.kept_early(:server) == 0
  expect serve(edit box, 504, "example") == ["500:listings.new.example"]
}

test "each side has its own limit on early bytes" {
  var box = opened(max_early: 3)
  _ = serve_early(edit box, 502, "cdef")
  _ = show(edit box, :client, packet(101, 500, "ET /"))
  expect box.kept_early(:client) == 3 and box.kept_early(:server) == 3
  expect show(edit box, :client, packet(100, 500, "G")) == ["plain 100 ack 500 window 110 'GET '"]
  expect box.kept_early(:client) == 0 and box.kept_early(:server) == 3
}

// In the tests against a model, the server's numbers wrap early in its stream.
const first_seq = u32.wrap(-20)

// Some of the server's bytes, and whether its FIN follows them.
data Part { start: Int, bytes: List<u8>, has_fin: Bool }

fn Part.of(text: [u8], start: Int, size: Int) -> Part {
  end = min(start + size, text.size)
  Part { start, bytes: copy text[start..end], has_fin: start + size > text.size }
}

fn Part.end(self) -> Int { @start + @bytes.size }

fn Part.frame(self, window: Int) -> Frame {
  kind = if @has_fin { Kind.fin } else { Kind.plain }
  Frame { sender: :server, kind, seq: first_seq +% u32(@start), ack: 1, window, payload: @bytes }
}

// The rules in NOTES.md for early bytes, one byte at a time.
data Keeper {
  limit: Int,
  received: Int = 0,
  has_ended: Bool = false,
  offered_end: Int = 0,
  kept: Map<Int, u8> = Map(),
  fin: Int? = none,
}

fn Keeper.offer(edit self, end: Int) {
  @offered_end = end
  @kept.retain((at, _) => at < end)
  if @fin is some(fin) and fin > end { @fin = none }
}

fn Keeper.keep(edit self, part: Part) {
  for k, byte in part.bytes {
    if part.start + k < @offered_end { _ = @kept.get_or_insert(part.start + k, byte) }
  }

  for rank, at in @kept.keys().sorted() {
    if rank >= @limit { @kept.swap_remove(at) }
  }

  is_lowest = not (@fin is some(fin) and fin < part.end())
  if @limit > 0 and part.has_fin and part.end() <= @offered_end and is_lowest { @fin = part.end() }
}

// Keeps a part, or adds to it what it should be treated as carrying.
fn Keeper.receive(edit self, edit part: Part) {
  if @has_ended { return }
  if part.start > @received { return @keep(part) }

  while not part.has_fin {
    if @fin == part.end() {
      part.has_fin = true
    } else {
      part.bytes.push(@kept.get(part.end()) else break)
    }
  }

  received = max(@received, min(part.end(), @offered_end))
  has_ended = part.has_fin and part.end() == received
  @kept.retain((at, _) => at >= received and not has_ended)
  if @fin is some(fin) and fin <= received { @fin = none }
  @received = received
  @has_ended = has_ended
}

// A part near an offset. A sender that lies may change its bytes, or put its FIN anywhere.
fn random_part(edit rng: Rng, text: [u8], near: Int, lies: Bool) -> Part {
  start = near + if rng.chance(0.3) { -rng.below(4) } else { rng.between(-8, 25) }
  var part = Part.of(text, start.clamp(0, text.size), 1 + rng.below(8))
  if lies and rng.chance(0.3) { part.bytes.reverse() }
  if lies and rng.chance(0.05) { part.has_fin = true }
  part
}

// A box that keeps early bytes is compared, packet by packet, with one that doesn't and is given
// the packets that a plain model has joined.
test "a packet that fills a gap is treated as if it had carried the kept bytes" (seed: u64) {
  var rng = random.new(seed)
  (acknowledge_held, lies, may_stop) = (each(false, true), each(false, true), each(false, true))
  pairs = model.random_pairs(edit rng)
  text = model.random_stream(edit rng, pairs, 30)
  limit = rng.below(25)

  var on = box_for_download(pairs, first_seq, acknowledge_held, limit)
  var off = box_for_download(pairs, first_seq, acknowledge_held, 0)
  var keeper = Keeper { limit }, sent = 0
  for _ in 0..300 {
    if may_stop and rng.chance(0.05) {
      on.stop_editing(:server)
      off.stop_editing(:server)
    }

    window = rng.below(if rng.chance(0.3) { 20 } else { 200 })
    if rng.chance(0.3) {
      ack = first_seq +% u32(max(sent - rng.below(3), 0))
      frame = Frame.of(:client, Packet { seq: 1, ack, window })
      told = relay(edit off, frame)
      expect relay(edit on, frame) == told
      number = told[0].ack else panic("the acknowledgment was left out")
      keeper.offer(offset(number, first_seq) + told[0].window)
    } else {
      var part = random_part(edit rng, text, keeper.received, lies)
      packets = relay(edit on, part.frame(window))
      keeper.receive(edit part)
      expect packets == relay(edit off, part.frame(window))
      for out in packets {
        sent = max(sent, offset(out.seq, first_seq) + out.payload.size + Int(out.kind is :fin))
      }
    }

    expect on.kept_early(:server) == keeper.kept.size and on.held(:server) == off.held(:server)
  }
}

test "with room, each packet is needed once, in any order, and no byte waits" (seed: u64) {
  var rng = random.new(seed)
  pairs = model.random_pairs(edit rng)
  text = model.random_stream(edit rng, pairs, 30)
  tokens = model.tokens(pairs, text)

  // The parts cover the text and its FIN, and some of them overlap.
  var parts = List<Part>(), start = 0
  while start <= text.size {
    size = 1 + rng.below(8)
    parts.push(Part.of(text, start, size))
    start += if rng.chance(0.7) { size } else { rng.below(size) }
  }

  rng.shuffle(edit parts)
  var box = box_for_download(pairs, first_seq, each(false, true), text.size)
  var arrived = List<u8>(), has_fin = false
  var missing = List.filled_by(text.size + 1, at => at)
  for part in parts {
    ack = first_seq +% u32(arrived.size)
    _ = relay(edit box, Frame.of(:client, Packet { seq: 1, ack, window: 10_000 }))
    for out in relay(edit box, part.frame(0)) {
      expect out.payload.is_empty() or offset(out.seq, first_seq) == arrived.size
      arrived.extend(out.payload)
      if out.kind is :fin { has_fin = true }
    }

    missing.retain(at => not part.start <= at < part.end() + Int(part.has_fin))
    settled = missing.first().map(gap => model.settled_size(pairs, text[..gap])) else text.size
    expect arrived == model.output(tokens, 0, settled) and has_fin == missing.is_empty()
  }
}
