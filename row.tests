// Boxes in a row: two on a network that loses nothing, and then any row on one that does.
import random { Rng }
import ./inflight { Kind, Middlebox, Packet, Rules, Side }
import ./model
import ./network { Host, Wire, exchange_syns, random_host, taken_in }
import ./test/frames { Frame, Handshake, offset, relay }

data Row { by_server: Middlebox, by_client: Middlebox }

fn Row.pass(edit self, sender: Side, packet: Packet, send: fn(Packet)) {
  match sender {
    :client => @by_client.pass(sender, packet, out => @by_server.pass(sender, out, send))
    :server => @by_server.pass(sender, packet, out => @by_client.pass(sender, out, send))
  }
}

// Returns what the client gets, with a $ for the FIN. The server keeps sending all that's
// unacknowledged and inside its offer, and the client acknowledges all that it gets.
fn download(listings: Str, pictures: Str, text: Str, window: Int) -> Text {
  var row = Row {
    by_server: Middlebox.new(from_server: Rules.new([("old.example", listings)])),
    by_client: Middlebox.new(from_server: Rules.new([("img.example", pictures)])),
  }

  var told = 0, offered = 0, got = ""
  handshake = Handshake { client_window: window }
  row.pass(:client, handshake.syn(:client), out => { offered = out.window })
  row.pass(:server, handshake.syn(:server), _ => {})
  for _ in 0..200 {
    if told > text.size { return got }

    end = min(told + offered, text.size)
    kind = if end == text.size { Kind.fin } else { Kind.plain }
    packet = Packet { kind, seq: u32(500 + told), ack: 100, window: 1000, payload: text[told..end] }
    row.pass(:server, packet, out => {
      if out.seq != 500 + got.size { return }
      got.add(out.payload.utf8_lossy())
      if out.kind is :fin { got.add("$") }
    })

    row.pass(:client, Packet { seq: 100, ack: u32(500 + got.size), window }, out => {
      told = Int(out.ack else panic("the acknowledgment was left out")) - 500
      offered = out.window
    })
  }

  "only '{got}', and the server is told {500 + told} with a window of {offered}"
}

test "a name that the second box holds gets through, however small the window is" {
  window = each(1..22)
  expect download("listings.new.example", "pictures.new.example", "see img.example now", window)
    == "see pictures.new.example now$"
}

test "it also does if both replacements are long" {
  (listings, pictures) = ("l".repeat(4000), "p".repeat(4000))
  expect download(listings, pictures, "see img.example now", 65_535) == "see {pictures} now$"
}

test "it also does if the name ends in the first box's replacement" {
  window = each(1..40)
  expect download("example.org/listings", "pictures", "see img.old.example now", window)
    == "see pictures.org/listings now$"
}

// One box in a row. For each side, it has its rules, the most that it has sent, and where its
// editing stopped.
data Hop {
  box: Middlebox,
  pairs: [model.Pairs; 2],
  sent: [Int; 2] = [0, 0],
  stops: [Int?; 2] = [none, none],
}

fn Hop.random(edit rng: Rng) -> Hop {
  pairs = [model.random_pairs(edit rng), model.random_pairs(edit rng)]
  box = Middlebox.new(
    from_client: Rules.new(model.borrowed(pairs[0])),
    from_server: Rules.new(model.borrowed(pairs[1])),
    max_payload: rng.between(4, 40),
    acknowledge_held: rng.chance(0.5),
    max_early: if rng.chance(0.5) { 0 } else { rng.below(100) },
  )

  Hop { box, pairs }
}

fn Hop.relay(edit self, frame: Frame, host: Host, should_stop: Bool) -> List<Frame> {
  side = Int(host.side)
  if should_stop and @stops[side] is none {
    @box.stop_editing(host.side)
    @stops[side] = taken_in(edit @box, host, @sent[side])
  }

  frames = relay(edit @box, frame)
  for out in frames {
    size = out.payload.size + Int(out.kind is :fin)
    if size > 0 {
      @sent[side] = max(@sent[side], offset(out.seq, host.first_seq) + size)
    }
  }

  frames
}

fn Hop.edited(self, side: Side, text: [u8]) -> List<u8> {
  stop = min(@stops[Int(side)] else text.size, text.size)
  model.output(model.tokens_with_stop(@pairs[Int(side)], text, stop), 0, text.size)
}

test "each host gets the other's stream through any row of boxes" (seed: u64) {
  var rng = random.new(seed)
  (most_loss, stop_chance) = (each(0.0, 0.15), each(0.0, 0.01))
  var hops = List.filled_by(rng.between(2, 4), _ => Hop.random(edit rng))
  first_seqs = [u32.wrap(-rng.below(200)), u32.wrap((1 << 31) - rng.below(200))]
  var hosts = [
    random_host(edit rng, :client, :repeats_all, hops[0].pairs[0], first_seqs),
    random_host(edit rng, :server, :repeats_all, hops[hops.size - 1].pairs[1], first_seqs),
  ]

  // These are the boxes that each side's packets pass, in order.
  forward = List.filled_by(hops.size, at => at)
  routes = [forward, forward.reversed()]
  exchange_syns(edit hosts, syn => {
    var frames: List<Frame> = [syn]
    for at in routes[Int(syn.sender)] { frames = relay(edit hops[at].box, frames[0]) }
    frames
  })

  var wires =
    Side.all.map(_ => List.filled_by(hops.size + 1, _ => Wire { loss: most_loss * rng.float() }))
  for _ in 0..100_000 {
    if hosts.all(host => host.is_done()) { break }
    for own, route in routes {
      hosts[own].transmit(edit rng, edit wires[own][0])
      for step, at in route {
        for frame in wires[own][step].deliver(edit rng) {
          wires[own][step + 1].frames.append(
            hops[at].relay(frame, hosts[own], rng.chance(stop_chance))
          )
        }
      }

      for frame in wires[own][hops.size].deliver(edit rng) { hosts[1 - own].receive(frame) }
    }
  }

  expect hosts.all(host => host.is_done()) and hops.all(hop => hop.box.is_finished())
  for own, route in routes {
    var text = hosts[own].text
    for at in route { text = hops[at].edited(hosts[own].side, text) }
    expect hosts[1 - own].received == text
  }
}
