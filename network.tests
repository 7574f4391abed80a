// Two small TCP hosts talk through a middlebox at the same time. The network on each side of it
// loses, repeats and reorders packets, and everything that leaves the box is checked by the model.
import random { Rng }
import ./inflight { Kind, Middlebox, Packet, Refusal, Rules, Side }
import ./model { Token }
import ./test/frames { Frame, offset, relay }

pub data Wire { loss: F64, frames: List<Frame> = [] }

pub fn Wire.deliver(edit self, edit rng: Rng) -> List<Frame> {
  var arriving = List<Frame>()
  for frame in @frames.take() {
    if rng.chance(@loss) { continue }
    if rng.chance(@loss / 2.0) { arriving.push(frame) }
    if rng.chance(@loss) { @frames.push(frame) } else { arriving.push(frame) }
  }

  arriving
}

// After a timeout, a host may send all that's unacknowledged again, or only the first such packet.
// One that waits has only one packet in flight at a time.
pub type Habit = repeats_all | repeats_first | waits

// Offsets count from the byte after the SYN, and a FIN takes up the one after the last byte.
pub data Host {
  side: Side,
  habit: Habit,
  text: List<u8>,
  first_seq: u32,
  peer_first_seq: u32,
  // Sending.
  acked: Int = 0,
  next: Int = 0,
  highest_sent: Int = 0,
  send_limit: Int = 0,
  // Where each packet in flight ends, not counting a FIN, unless the host repeats them all.
  cuts: List<Int> = [],
  // Receiving. The application reads from the buffer in its own time, which reopens the window.
  capacity: Int,
  received: List<u8> = [],
  consumed: Int = 0,
  has_fin: Bool = false,
  owes_ack: Bool = false,
}

fn Host.expected(self) -> Int { @received.size + Int(@has_fin) }
fn Host.window(self) -> Int { @capacity - (@received.size - @consumed) }
pub fn Host.is_done(self) -> Bool { @has_fin and @acked > @text.size }

fn Host.frame(self, kind: Kind, start: Int, payload: [u8] = []) -> Frame {
  Frame {
    sender: @side,
    kind,
    seq: @first_seq +% u32.wrap(start),
    ack: @peer_first_seq +% u32(@expected()),
    window: @window(),
    payload: copy payload,
  }
}

pub fn Host.transmit(edit self, edit rng: Rng, edit wire: Wire) {
  // No update is sent when the window opens, so the peer's probes have to find that out.
  if rng.chance(0.5) { @consumed = rng.between(@consumed, @received.size) }

  is_timeout = @acked <= @text.size and rng.chance(0.25)
  @next = max(@next, @acked)
  @cuts.retain(cut => cut > @acked or cut == @text.size)
  if is_timeout {
    if @send_limit <= @acked { wire.frames.push(@frame(:plain, @acked - 1)) }

    // A host that repeats all starts again from the first unacknowledged byte, with new cuts.
    if @habit is :repeats_all { @next = @acked }
    if @cuts.first() is some(cut) { _ = @send(@acked, cut, edit wire) }
  }

  for _ in 0..8 {
    if @habit is :waits and @next > @acked { break }
    end = @send(@next, @next + 1 + rng.below(20), edit wire) else break
    if @habit is not :repeats_all { @cuts.push(end) }
    @next = end + Int(end == @text.size)
    @highest_sent = max(@highest_sent, @next)
  }

  if @owes_ack { wire.frames.push(@frame(:plain, @highest_sent)) }
  @owes_ack = false
}

// Sends as much of a range as there's room for, if any, and returns where that ends.
fn Host.send(self, start: Int, cut: Int, edit wire: Wire) -> Int? {
  end = min(cut, min(@send_limit, @text.size))
  is_last = end == @text.size
  if end < start or (end == start and not is_last) { return none }
  wire.frames.push(@frame(if is_last { :fin } else { :plain }, start, @text[start..end]))
  end
}

pub fn Host.receive(edit self, frame: Frame) {
  start = offset(frame.seq, @peer_first_seq)
  end = start + frame.payload.size
  is_fin = frame.kind is :fin

  // A packet outside the window is answered, and otherwise ignored.
  is_outside = end < @expected() or start > @expected() + @window()
  if is_outside or is_fin or start < end { @owes_ack = true }
  if is_outside { return }

  if frame.ack is some(seq) and offset(seq, @first_seq) >= @acked {
    @acked = offset(seq, @first_seq)
    @send_limit = @acked + frame.window
    expect @acked <= @highest_sent
  }

  if start <= @expected() and not @has_fin {
    @received.extend(frame.payload[@expected() - start..])
    @has_fin = is_fin
    expect @window() >= 0
  }
}

// What the model says of one side's stream, and the most of it that the box has sent, and has seen
// acknowledged.
data Truth {
  tokens: List<Token>,
  edited: List<u8>,
  first_seq: u32,
  sent: Int = 0,
  acked: Int = 0,
  has_stopped: Bool = false,
}

fn Truth.of(pairs: model.Pairs, host: Host) -> Truth {
  tokens = model.tokens(pairs, host.text)
  Truth { tokens, edited: model.output(tokens, 0, host.text.size), first_seq: host.first_seq }
}

fn Truth.stop(edit self, edit box: Middlebox, pairs: model.Pairs, host: Host) {
  box.stop_editing(host.side)
  if @has_stopped { return }

  stop = min(taken_in(edit box, host, @sent), host.text.size)
  @tokens = model.tokens_with_stop(pairs, host.text, stop)
  @edited = model.output(@tokens, 0, host.text.size)
  @has_stopped = true
}

// A reset stays as far past the bytes in flight, which shows how many the box has taken in.
pub fn taken_in(edit box: Middlebox, host: Host, sent: Int) -> Int {
  far = 1 << 20
  reset = relay(edit box, Frame { ..host.frame(:reset, far), ack: none })[0]
  far - (offset(reset.seq, host.first_seq) - sent)
}

fn Truth.check_bytes(edit self, packet: Packet) {
  start = offset(packet.seq, @first_seq)
  end = start + packet.payload.size
  if start < end { expect packet.payload == @edited[start..end] }
  if packet.kind is :fin { expect end == @edited.size }
  if start < end or packet.kind is :fin { @sent = max(@sent, end + Int(packet.kind is :fin)) }
}

fn Truth.check_ack(self, packet: Packet, acknowledge_held: Bool) {
  ack = offset(packet.ack else return, @first_seq)
  arrived = model.arrived(@tokens, @acked) + Int(@acked > @edited.size)
  if ack <= arrived { return }

  // Only held bytes may be acknowledged before they arrive, and never the last byte of a name.
  expect acknowledge_held and ack <= @tokens[@tokens.size - 1].end
  expect not @tokens.any(token => token.rule is not none and arrived < token.end <= ack)
}

pub fn random_host(
  edit rng: Rng,
  side: Side,
  habit: Habit,
  pairs: model.Pairs,
  first_seqs: [u32],
) -> Host {
  Host {
    side,
    habit,
    text: model.random_stream(edit rng, pairs, rng.below(80)),
    first_seq: first_seqs[Int(side)],
    peer_first_seq: first_seqs[1 - Int(side)],
    capacity: if rng.chance(0.3) { rng.between(1, 5) } else { rng.between(6, 300) },
  }
}

pub fn exchange_syns(edit hosts: [Host], pass: fn(Frame) -> List<Frame> fails Refusal) {
  hosts[1].send_limit = pass(Frame { ..hosts[0].frame(:syn, -1), ack: none })[0].window
  hosts[0].send_limit = pass(hosts[1].frame(:syn, -1))[0].window
}

// A host that doesn't repeat all can stall if one name holds another, so its names don't.
fn random_pairs(edit rng: Rng, habit: Habit) -> model.Pairs {
  var pairs: model.Pairs = []
  for pair in model.random_pairs(edit rng) {
    if habit is :repeats_all or not model.has_inner_name(pairs + [pair]) { pairs.push(pair) }
  }

  pairs
}

// Runs a whole connection. `pass` takes each frame through the box, and may check more as it does.
// After each, the editing of its side stops with the chance `stop_chance`.
pub fn converse(
  seed: u64,
  acknowledge_held: Bool,
  max_early: Size,
  habit: Habit,
  pass: fn(edit Middlebox, Frame) -> List<Frame> fails Refusal,
  stop_chance: F64 = 0.0,
) {
  var rng = random.new(seed)
  pairs = [random_pairs(edit rng, habit), random_pairs(edit rng, habit)]
  first_seqs = [u32.wrap(-rng.below(200)), u32.wrap((1 << 31) - rng.below(200))]
  var hosts = Side.all.map(side => random_host(edit rng, side, habit, pairs[Int(side)], first_seqs))
  var truths = [Truth.of(pairs[0], hosts[0]), Truth.of(pairs[1], hosts[1])]

  max_payload = rng.between(4, 40)
  from_client = Rules.new(model.borrowed(pairs[0]))
  from_server = Rules.new(model.borrowed(pairs[1]))
  var box = Middlebox.new(from_client, from_server, max_payload, acknowledge_held, max_early)
  exchange_syns(edit hosts, frame => pass(edit box, frame))

  var to_box = Wire { loss: 0.3 * rng.float() }, from_box = Wire { loss: 0.3 * rng.float() }
  for _ in 0..100_000 {
    if hosts.all(host => host.is_done()) { break }
    for edit host in hosts { host.transmit(edit rng, edit to_box) }

    for frame in to_box.deliver(edit rng) {
      (own, peer) = (Int(frame.sender), 1 - Int(frame.sender))
      if frame.ack is some(seq) {
        truths[peer].acked = max(truths[peer].acked, offset(seq, first_seqs[peer]))
      }

      for out in pass(edit box, frame) {
        expect out.payload.size <= max_payload
        truths[own].check_bytes(out.packet())
        truths[peer].check_ack(out.packet(), acknowledge_held)
        from_box.frames.push(out)
      }

      // Each byte of the window accounts for at most a replacement and a run of deletions. The
      // rest is for a partial match, which may hold several names.
      expect box.pending_edits(frame.sender) <= 2 * hosts[peer].capacity + 6
      expect box.kept_early(frame.sender) <= max_early
      if stop_chance > 0.0 and rng.chance(stop_chance) {
        truths[own].stop(edit box, pairs[own], hosts[own])
      }
    }

    for frame in from_box.deliver(edit rng) { hosts[1 - Int(frame.sender)].receive(frame) }
  }

  expect hosts.all(host => host.is_done()) and box.is_finished()
  expect hosts[1].received == truths[0].edited and hosts[0].received == truths[1].edited
  expect Side.all.all(side => box.pending_edits(side) == 0 and box.held(side).is_empty())
  expect Side.all.all(side => box.kept_early(side) == 0)
}

test "each host gets the other's edited stream over a bad network" (seed: u64) {
  converse(seed, each(false, true), each(0, 10, 1000), :repeats_all, relay)
}
