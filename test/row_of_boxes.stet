// Large downloads pass through two boxes in a row. The server keeps sending all that's
// unacknowledged and inside its offer, and has junk in place of the last acknowledged byte.
import inflight { Kind, Middlebox, Packet, Rules, Side }

const listing = `<a href="http://old.example/rome"><img src="http://img.example/inn"> old.exam</a> `

// A packet between the boxes. The claims of `pass` don't cover a `send` that calls it again.
data Frame { kind: Kind, seq: u32, ack: u32?, window: Int, payload: List<u8> }

data Row { by_server: Middlebox, by_client: Middlebox }

fn Row.pass(edit self, sender: Side, packet: Packet, send: fn(Packet)) {
  var frames = List<Frame>()
  edit first = if sender is :server { @by_server } else { @by_client }
  first.pass(sender, packet, out => {
    Packet { kind, seq, ack, window, payload } = out
    frames.push(Frame { kind, seq, ack, window, payload: copy payload })
  })

  edit second = if sender is :server { @by_client } else { @by_server }
  for frame in frames {
    Frame { kind, seq, ack, window, payload } = frame
    second.pass(sender, Packet { kind, seq, ack, window, payload }, send)
  }
}

fn download(first: (Str, Str), second: (Str, Str), page: Str, window: Int, acknowledge_held: Bool) {
  expected = page.replace(first.0, first.1).replace(second.0, second.1).into_bytes()
  var row = Row {
    by_server: Middlebox.new(from_server: Rules.new([first]), acknowledge_held: acknowledge_held),
    by_client: Middlebox.new(from_server: Rules.new([second]), acknowledge_held: acknowledge_held),
  }

  // The server's bytes are numbered from 1, as they are in this list.
  var text = concat(["\0", page]), told = 1, offered = 0, received = 0, has_fin = false
  row.pass(:client, Packet { kind: :syn, seq: 0, window }, out => { offered = out.window })
  row.pass(:server, Packet { kind: :syn, seq: 0, ack: 1, window }, _ => {})

  var rounds = 0
  while told <= text.size {
    rounds += 1
    if rounds > 2 * page.size { panic("the download hangs") }

    text[told - 1] = 0
    end = min(told + offered, text.size)
    kind = if end == text.size { Kind.fin } else { Kind.plain }
    packet = Packet { kind, seq: u32(told - 1), ack: 1, window, payload: text[told - 1..end] }
    row.pass(:server, packet, out => {
      if out.seq != 1 + received { return }
      if not expected[received..].starts_with(out.payload) { panic("the client got wrong bytes") }
      received += out.payload.size
      if out.kind is :fin { has_fin = true }
    })

    row.pass(:client, Packet { seq: 1, ack: u32(1 + received + Int(has_fin)), window }, out => {
      told = out.ack else panic("the acknowledgment was left out")
      offered = out.window
    })
  }

  if received != expected.size { panic("the client didn't get the whole stream") }
  Console.print("{page.size} bytes became {received} in {rounds} round trips")
}

fn main() {
  listings = ("old.example", "listings.new.example")
  pictures = ("img.example", "pictures.new.example")
  long_name = "{"a".repeat(16 << 20)}b"
  for acknowledge_held in [false, true] {
    download(listings, pictures, listing.repeat(1_000_000), 1 << 30, acknowledge_held)
    download(listings, pictures, listing.repeat(1_000_000), 65_535, acknowledge_held)
    download(listings, pictures, listing.repeat(10_000), 1, acknowledge_held)
    download(listings, (long_name, "short"), "see {long_name} now", 16 << 20, acknowledge_held)
  }
}
