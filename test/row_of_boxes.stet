// Large downloads pass through two boxes in a row. The server keeps sending all that's
// unacknowledged and inside its offer, and has junk in place of the last acknowledged byte.
import inflight { Kind, Middlebox, Packet, Rules, Side }
import ./frames { Frame, Handshake, relay }

const listing = `<a href="http://old.example/rome"><img src="http://img.example/inn"> old.exam</a> `

data Row { by_server: Middlebox, by_client: Middlebox }

// Packets wait between the boxes, since the claims of `pass` don't cover a `send` that calls it.
fn Row.pass(edit self, sender: Side, packet: Packet, send: fn(Packet)) {
  edit first = if sender is :server { @by_server } else { @by_client }
  between = relay(edit first, Frame.of(sender, packet))

  edit second = if sender is :server { @by_client } else { @by_server }
  for frame in between { second.pass(sender, frame.packet(), send) }
}

fn download(first: (Str, Str), second: (Str, Str), page: Str, window: Int, acknowledge_held: Bool) {
  expected = page.replace(first.0, first.1).replace(second.0, second.1).into_bytes()
  var row = Row {
    by_server: Middlebox.new(from_server: Rules.new([first]), acknowledge_held: acknowledge_held),
    by_client: Middlebox.new(from_server: Rules.new([second]), acknowledge_held: acknowledge_held),
  }

  // The server's bytes are numbered from 1, as they are in this list.
  var text = concat(["\0", page]), told = 1, offered = 0, received = 0, has_fin = false
  handshake = Handshake.symmetric(seq: 1, window: window)
  row.pass(:client, handshake.syn(:client), out => { offered = out.window })
  row.pass(:server, handshake.syn(:server), _ => {})

  var rounds = 0
  while told <= text.size {
    rounds += 1
    if rounds > 2 * page.size { panic("the download hangs") }

    text[told - 1] = 0
    end = min(told + offered, text.size)
    kind = if end == text.size { Kind.fin } else { Kind.plain }
    packet = Packet { kind, seq: u32(told - 1), ack: 1, window, payload: text[told - 1..end] }
    row.pass(:server, packet, out => {
      if out.seq != 1 + received { return }
      if not expected[received..].starts_with(out.payload) { panic("the client got wrong bytes") }
      received += out.payload.size
      if out.kind is :fin { has_fin = true }
    })

    row.pass(:client, Packet { seq: 1, ack: u32(1 + received + Int(has_fin)), window }, out => {
      told = out.ack else panic("the acknowledgment was left out")
      offered = out.window
    })
  }

  if received != expected.size { panic("the client didn't get the whole stream") }
  Console.print("{page.size} bytes became {received} in {rounds} round trips")
}

fn main() {
  listings = ("old.example", "listings.new.example")
  pictures = ("img.example", "pictures.new.example")
  long_name = "{"a".repeat(16 << 20)}b"
  for acknowledge_held in [false, true] {
    download(listings, pictures, listing.repeat(1_000_000), 1 << 30, acknowledge_held)
    download(listings, pictures, listing.repeat(1_000_000), 65_535, acknowledge_held)
    download(listings, pictures, listing.repeat(10_000), 1, acknowledge_held)
    download(listings, (long_name, "short"), "see {long_name} now", 16 << 20, acknowledge_held)
  }
}
