// A sender that waits for each acknowledgment gets its stream through a box that acknowledges held
// bytes. That's tried on a long stream whose numbers wrap, and on a name of 16 MiB.
import inflight { Kind, Middlebox, Packet, Rules }
import ./frames { Handshake, shake_hands }

const first_seq = u32.wrap(-(1 << 29))
const packet_size = 1460
const window = 64 << 20
const listing = `<a href="http://old.example/rome">An old inn, once at old.exam, by the Tiber</a> `

fn download(name: Str, replacement: Str, page: Str, repeats: Int) {
  expected = page.replace(name, replacement).into_bytes()
  expected_twice = expected + expected
  var box = Middlebox.new(from_server: Rules.new([(name, replacement)]), acknowledge_held: true)
  shake_hands(edit box, Handshake.symmetric(seq: first_seq, window: window))

  var seq = first_seq, received = 0
  for repeat in 0..repeats {
    for at in 0..page.size by packet_size {
      payload = page.bytes[at..min(at + packet_size, page.size)]
      is_last = repeat == repeats - 1 and at + packet_size >= page.size
      kind = if is_last { Kind.fin } else { Kind.plain }
      box.pass(:server, Packet { kind, seq, ack: first_seq, window, payload }, out => {
        if out.payload.is_empty() { return }
        if out.seq != first_seq +% u32.wrap(received) { panic("the client's numbering is broken") }
        due = expected_twice[received % expected.size..]
        if not due.starts_with(out.payload) { panic("the client got the wrong bytes") }
        received += out.payload.size
      })

      seq = seq +% u32(payload.size)
      ack = first_seq +% u32.wrap(received)
      box.pass(:client, Packet { seq: first_seq, ack, window }, out => {
        if out.ack != seq { panic("the server would wait forever") }
      })
    }
  }

  if received != expected.size * repeats { panic("the client didn't get the whole stream") }
  Console.print("{page.size * repeats} bytes became {received}")
}

pub fn run_all(stream_size: Int) {
  page = listing.repeat(10_000)
  download("old.example", "listings.new.example", page, stream_size / page.size + 100)

  run = "a".repeat(16 << 20)
  download("{run}b", "short", "{run}b {run}c {run}{run}b {run}", 1)
}

fn main() { run_all(stream_size: 1 << 30) }
