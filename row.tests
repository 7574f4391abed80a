// A server's text passes through two boxes in a row, and nothing is lost.
import ./inflight { Kind, Middlebox, Packet, Rules, Side }
import ./test/frames { Handshake }

data Row { by_server: Middlebox, by_client: Middlebox }

fn Row.pass(edit self, sender: Side, packet: Packet, send: fn(Packet)) {
  match sender {
    :client => @by_client.pass(sender, packet, out => @by_server.pass(sender, out, send))
    :server => @by_server.pass(sender, packet, out => @by_client.pass(sender, out, send))
  }
}

// Returns what the client gets, with a $ for the FIN. The server keeps sending all that's
// unacknowledged and inside its offer, and the client acknowledges all that it gets.
fn download(listings: Str, pictures: Str, text: Str, window: Int) -> Text {
  var row = Row {
    by_server: Middlebox.new(from_server: Rules.new([("old.example", listings)])),
    by_client: Middlebox.new(from_server: Rules.new([("img.example", pictures)])),
  }

  var told = 0, offered = 0, got = ""
  handshake = Handshake { client_window: window }
  row.pass(:client, handshake.syn(:client), out => { offered = out.window })
  row.pass(:server, handshake.syn(:server), _ => {})
  for _ in 0..200 {
    if told > text.size { return got }

    end = min(told + offered, text.size)
    kind = if end == text.size { Kind.fin } else { Kind.plain }
    packet = Packet { kind, seq: u32(500 + told), ack: 100, window: 1000, payload: text[told..end] }
    row.pass(:server, packet, out => {
      if out.seq != 500 + got.size { return }
      got.add(out.payload.utf8_lossy())
      if out.kind is :fin { got.add("$") }
    })

    row.pass(:client, Packet { seq: 100, ack: u32(500 + got.size), window }, out => {
      told = Int(out.ack else panic("the acknowledgment was left out")) - 500
      offered = out.window
    })
  }

  "only '{got}', and the server is told {500 + told} with a window of {offered}"
}

test "a name that the second box holds gets through, however small the window is" {
  window = each(1..22)
  expect download("listings.new.example", "pictures.new.example", "see img.example now", window)
    == "see pictures.new.example now$"
}

test "it also does if both replacements are long" {
  (listings, pictures) = ("l".repeat(4000), "p".repeat(4000))
  expect download(listings, pictures, "see img.example now", 65_535) == "see {pictures} now$"
}

test "it also does if the name ends in the first box's replacement" {
  window = each(1..40)
  expect download("example.org/listings", "pictures", "see img.old.example now", window)
    == "see pictures.org/listings now$"
}
