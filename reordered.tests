// A box that keeps early bytes is compared, packet by packet, with one that doesn't and is given
// the packets that a plain model has joined. It's also given whole streams in any order.
import random { Rng }
import ./connection { box_for_download }
import ./inflight { Kind, Packet }
import ./model
import ./test/frames { Frame, offset, relay }

// The server's numbers wrap early in its stream.
const first_seq = u32.wrap(-20)

// Some of the server's bytes, and whether its FIN follows them.
data Part { start: Int, bytes: List<u8>, has_fin: Bool }

fn Part.of(text: [u8], start: Int, size: Int) -> Part {
  end = min(start + size, text.size)
  Part { start, bytes: copy text[start..end], has_fin: start + size > text.size }
}

fn Part.end(self) -> Int { @start + @bytes.size }

fn Part.frame(self, window: Int) -> Frame {
  kind = if @has_fin { Kind.fin } else { Kind.plain }
  Frame { sender: :server, kind, seq: first_seq +% u32(@start), ack: 1, window, payload: @bytes }
}

// The rules in NOTES.md for early bytes, one byte at a time.
data Keeper {
  limit: Int,
  received: Int = 0,
  has_ended: Bool = false,
  offered_end: Int = 0,
  kept: Map<Int, u8> = Map(),
  fin: Int? = none,
}

fn Keeper.offer(edit self, end: Int) {
  @offered_end = end
  @kept.retain((at, _) => at < end)
  if @fin is some(fin) and fin > end { @fin = none }
}

fn Keeper.keep(edit self, part: Part) {
  for k, byte in part.bytes {
    if part.start + k < @offered_end { _ = @kept.get_or_insert(part.start + k, byte) }
  }

  for rank, at in @kept.keys().sorted() {
    if rank >= @limit { @kept.swap_remove(at) }
  }

  is_lowest = not (@fin is some(fin) and fin < part.end())
  if @limit > 0 and part.has_fin and part.end() <= @offered_end and is_lowest { @fin = part.end() }
}

// Keeps a part, or adds to it what it should be treated as carrying.
fn Keeper.receive(edit self, edit part: Part) {
  if @has_ended { return }
  if part.start > @received { return @keep(part) }

  while not part.has_fin {
    if @fin == part.end() {
      part.has_fin = true
    } else {
      part.bytes.push(@kept.get(part.end()) else break)
    }
  }

  received = max(@received, min(part.end(), @offered_end))
  has_ended = part.has_fin and part.end() == received
  @kept.retain((at, _) => at >= received and not has_ended)
  if @fin is some(fin) and fin <= received { @fin = none }
  @received = received
  @has_ended = has_ended
}

// A part near an offset. A sender that lies may change its bytes, or put its FIN anywhere.
fn random_part(edit rng: Rng, text: [u8], near: Int, lies: Bool) -> Part {
  start = near + if rng.chance(0.3) { -rng.below(4) } else { rng.between(-8, 25) }
  var part = Part.of(text, start.clamp(0, text.size), 1 + rng.below(8))
  if lies and rng.chance(0.3) { part.bytes.reverse() }
  if lies and rng.chance(0.05) { part.has_fin = true }
  part
}

test "a packet that fills a gap is treated as if it had carried the kept bytes" (seed: u64) {
  var rng = random.new(seed)
  (acknowledge_held, lies, may_stop) = (each(false, true), each(false, true), each(false, true))
  pairs = model.random_pairs(edit rng)
  text = model.random_stream(edit rng, pairs, 30)
  limit = rng.below(25)

  var on = box_for_download(pairs, first_seq, acknowledge_held, limit)
  var off = box_for_download(pairs, first_seq, acknowledge_held, 0)
  var keeper = Keeper { limit }, sent = 0
  for _ in 0..300 {
    if may_stop and rng.chance(0.05) {
      on.stop_editing(:server)
      off.stop_editing(:server)
    }

    window = rng.below(if rng.chance(0.3) { 20 } else { 200 })
    if rng.chance(0.3) {
      ack = first_seq +% u32(max(sent - rng.below(3), 0))
      frame = Frame.of(:client, Packet { seq: 1, ack, window })
      told = relay(edit off, frame)
      expect relay(edit on, frame) == told
      number = told[0].ack else panic("the acknowledgment was left out")
      keeper.offer(offset(number, first_seq) + told[0].window)
    } else {
      var part = random_part(edit rng, text, keeper.received, lies)
      packets = relay(edit on, part.frame(window))
      keeper.receive(edit part)
      expect packets == relay(edit off, part.frame(window))
      for out in packets {
        sent = max(sent, offset(out.seq, first_seq) + out.payload.size + Int(out.kind is :fin))
      }
    }

    expect on.kept_early(:server) == keeper.kept.size and on.held(:server) == off.held(:server)
  }
}

test "with room, each packet is needed once, in any order, and no byte waits" (seed: u64) {
  var rng = random.new(seed)
  pairs = model.random_pairs(edit rng)
  text = model.random_stream(edit rng, pairs, 30)
  tokens = model.tokens(pairs, text)

  // The parts cover the text and its FIN, and some of them overlap.
  var parts = List<Part>(), start = 0
  while start <= text.size {
    size = 1 + rng.below(8)
    parts.push(Part.of(text, start, size))
    start += if rng.chance(0.7) { size } else { rng.below(size) }
  }

  rng.shuffle(edit parts)
  var box = box_for_download(pairs, first_seq, each(false, true), text.size)
  var arrived = List<u8>(), has_fin = false
  var missing = List.filled_by(text.size + 1, at => at)
  for part in parts {
    ack = first_seq +% u32(arrived.size)
    _ = relay(edit box, Frame.of(:client, Packet { seq: 1, ack, window: 10_000 }))
    for out in relay(edit box, part.frame(0)) {
      expect out.payload.is_empty() or offset(out.seq, first_seq) == arrived.size
      arrived.extend(out.payload)
      if out.kind is :fin { has_fin = true }
    }

    missing.retain(at => not part.start <= at < part.end() + Int(part.has_fin))
    settled = missing.first().map(gap => model.settled_size(pairs, text[..gap])) else text.size
    expect arrived == model.output(tokens, 0, settled) and has_fin == missing.is_empty()
  }
}
