// A sender that waits for each acknowledgment gets its stream through a box that acknowledges held
// bytes. That's tried on more than 4 GiB, so that the numbers wrap, and on a name of 16 MiB.
import inflight { Kind, Middlebox, Packet, Rules }
import ./frames { Handshake, shake_hands }

const packet_size = 1460
const window = 64 << 20
const listing = `<a href="http://old.example/rome">An old inn, once at old.exam, by the Tiber</a> `

fn download(name: Str, replacement: Str, page: Str, repeats: Int) {
  expected = page.replace(name, replacement).into_bytes()
  expected_twice = expected + expected
  var box = Middlebox.new(from_server: Rules.new([(name, replacement)]), acknowledge_held: true)
  shake_hands(edit box, Handshake.symmetric(seq: 1, window: window))

  var seq: u32 = 1, received = 0
  for repeat in 0..repeats {
    for at in 0..page.size by packet_size {
      payload = page.bytes[at..min(at + packet_size, page.size)]
      is_last = repeat == repeats - 1 and at + packet_size >= page.size
      kind = if is_last { Kind.fin } else { Kind.plain }
      box.pass(:server, Packet { kind, seq, ack: 1, window, payload }, out => {
        if out.payload.is_empty() { return }
        if out.seq != u32.wrap(1 + received) { panic("the client's numbering is broken") }
        due = expected_twice[received % expected.size..]
        if not due.starts_with(out.payload) { panic("the client got the wrong bytes") }
        received += out.payload.size
      })

      seq = seq +% u32(payload.size)
      box.pass(:client, Packet { seq: 1, ack: u32.wrap(1 + received), window }, out => {
        if out.ack != seq { panic("the server would wait forever") }
      })
    }
  }

  if received != expected.size * repeats { panic("the client didn't get the whole stream") }
  Console.print("{page.size * repeats} bytes became {received}")
}

fn main() {
  page = listing.repeat(10_000)
  download("old.example", "listings.new.example", page, (4 << 30) / page.size + 100)

  run = "a".repeat(16 << 20)
  download("{run}b", "short", "{run}b {run}c {run}{run}b {run}", 1)
}
