// Keeping early bytes takes little time and memory, however they're cut and ordered.
import inflight { Middlebox, Packet, Refusal }
import random
import unix
import ./frames { Handshake, shake_hands }

const million = 1_000_000
const widest = 1 << 30

// A download whose offsets count from 0, and whose numbers wrap after 1000 bytes.
type Download { box: Middlebox, received: Int = 0 }

fn seq_at(offset: Int) -> u32 { u32.wrap(offset - 1000) }

// The stream repeats itself after this many bytes.
const period = 251

fn Download.new(max_early: Size) -> Download {
  var box = Middlebox.new(max_early: max_early)
  shake_hands(edit box, Handshake {
    client_seq: 1,
    server_seq: seq_at(0),
    client_window: widest,
    server_window: 0,
  })

  Download { box }
}

fn Download.serve(edit self, text: [u8], start: Int, size: Int) {
  packet = Packet { seq: seq_at(start), window: 0, payload: text[start % period..][..size] }
  @box.pass(:server, packet, out => {
    if out.payload.is_empty() { return }
    if out.seq != seq_at(@received) { panic("the client's numbering is broken") }
    due = text[@received % period..]
    if not due.starts_with(out.payload) { panic("the client got the wrong bytes") }
    @received += out.payload.size
  })
}

fn Download.acknowledge(edit self, window: Int) {
  @box.pass(:client, Packet { seq: 1, ack: seq_at(@received), window }, _ => {})
}

fn Download.check(self, received: Int, kept: Int) {
  if @received != received { panic("the client got the wrong number of bytes") }
  if @box.kept_early(:server) != kept { panic("the wrong number of bytes is kept") }
}

type Order = rising | falling | shuffled

fn single_bytes(text: [u8], order: Order, step: Int) {
  var offsets = List.filled_by(million, n => 1 + n * step), rng = random.new(1)
  match order {
    :rising => {}
    :falling => offsets.reverse()
    :shuffled => rng.shuffle(edit offsets)
  }

  var download = Download.new(widest)
  for offset in offsets { download.serve(text, offset, 1) }
  download.check(received: 0, kept: million)

  end = 2 + (million - 1) * step
  while download.received < end { download.serve(text, download.received, 1) }
  download.check(received: end, kept: 0)
}

// Each byte pushes out the last one that's left of a large packet, on the far side of a wide gap.
fn at_the_limit(text: [u8]) {
  var download = Download.new(million)
  download.serve(text, widest - million, million)
  for offset in 1..=million { download.serve(text, offset, 1) }
  download.serve(text, 0, 1)
  download.check(received: million + 1, kept: 0)
}

// One byte is left of each large packet, and the memory for the rest has to be given back.
fn offers_taken_back(text: [u8]) {
  var download = Download.new(widest)
  for offset in 1..=million / 2 {
    download.acknowledge(widest)
    download.serve(text, offset, 3000)
    download.acknowledge(offset + 1)
  }

  download.check(received: 0, kept: million / 2)
}

// Every two packets swap places.
fn long_stream(text: [u8], size: Int) {
  var download = Download.new(widest)
  for start in 0..size by 2 * 9000 {
    download.serve(text, start + 9000, 9000)
    download.serve(text, start, 9000)
    download.check(received: start + 2 * 9000, kept: 0)
    download.acknowledge(widest)
  }
}

// The processor time so far in microseconds, and the most memory in bytes.
fn usage() -> (Int, Int) {
  :ok(user, kernel, peak) = Process.resource_usage() else panic("the usage can't be read")
  (user + kernel, peak)
}

// A case takes about a second, and would take many minutes if its cost were quadratic.
fn time(title: Str, run: fn() fails Refusal) {
  before = usage().0
  run()
  micros = usage().0 - before
  Console.print("{title}: {micros / 1000} ms")
  if micros > 30 * million { panic("that took more than 30 s") }
}

pub fn run_all(stream_size: Int) {
  text = List.filled_by(million + period, at => u8(at % period))
  for order in Order.all {
    time("a million touching bytes, {order.name}", () => single_bytes(text, order, 1))
    time("a million bytes apart, {order.name}", () => single_bytes(text, order, 2))
  }

  time("a million bytes at the limit", () => at_the_limit(text))
  time("offers that are taken back", () => offers_taken_back(text))
  long_stream(text, stream_size)

  // A million single bytes take about 70 MiB. Either of the last two cases could leak 500 MiB.
  peak = usage().1
  Console.print("at most {peak >> 20} MiB were in use")
  if peak > 300 << 20 { panic("memory wasn't given back") }
}

fn main() { run_all(stream_size: 1 << 30) }
