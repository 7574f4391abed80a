// Helpers for tests that take one connection through a box, a packet at a time.
import ./inflight { Kind, Middlebox, Packet, PayloadLimit, Rules, Side, Window }
import ./model
import ./test/frames { Frame, Handshake, relay, shake_hands }

// What a `send` fails with.
pub data LinkDown {}

// The rule in README.md, and any more.
pub fn listing_rules(more: [(Str, Str)] = []) -> Rules {
  var pairs: List<(Str, Str)> = [("old.example", "listings.new.example")]
  pairs.extend(more)
  Rules.new(pairs)
}

// The connection in README.md, with the same rules for both sides and the package's own defaults.
// The client's bytes are numbered from 100 and the server's from 500, and the server's offer ends
// at 1050. An empty packet has given the client its acknowledgment, so that's no longer news.
pub fn opened(
  more: [(Str, Str)] = [],
  acknowledge_held: Bool = false,
  max_early: Size = 0,
) -> Middlebox {
  rules = listing_rules(more)
  var box = Middlebox.new(rules, rules, acknowledge_held: acknowledge_held, max_early: max_early)
  shake_hands(edit box)
  _ = serve(edit box, 500, "")
  box
}

// A connection with the same numbers, in which the client's rule undoes the server's. Only the SYNs
// have passed, with windows of 200.
pub fn mirrored(max_payload: PayloadLimit = 1460) -> Middlebox {
  var box = Middlebox.new(
    from_client: Rules.new([("listings.new.example", "old.example")]),
    from_server: listing_rules(),
    max_payload,
  )

  expect show(edit box, :client, Packet { kind: :syn, seq: 99, window: 200 })
    == ["syn 99 window 110"]
  expect show(edit box, :server, Packet { kind: :syn, seq: 499, ack: 100, window: 200 })
    == ["syn 499 ack 100 window 200"]

  box
}

// A box to compare with a model. It edits only the server's bytes, and splits payloads often. The
// client's bytes are numbered from 1, and both windows are shut.
pub fn box_for_download(
  pairs: model.Pairs,
  server_seq: u32,
  acknowledge_held: Bool = false,
  max_early: Size = 0,
) -> Middlebox {
  from_server = Rules.new(model.borrowed(pairs))
  max_payload = 7
  var box = Middlebox.new(Rules.empty(), from_server, max_payload, acknowledge_held, max_early)
  shake_hands(edit box, Handshake { client_seq: 1, server_seq, client_window: 0, server_window: 0 })
  box
}

pub fn packet(seq: u32, ack: u32, payload: Str = "", kind: Kind = :plain) -> Packet {
  Packet { kind, seq, ack, window: 200, payload }
}

// Passes a packet, and describes the ones that come out.
pub fn show(edit box: Middlebox, sender: Side, incoming: Packet) -> List<Text> {
  relay(edit box, Frame.of(sender, incoming)).map(out => {
    ack = if out.ack is some(number) { " ack {number}" } else { "" }
    payload = if out.payload.is_empty() { "" } else { " '{out.payload.utf8_lossy()}'" }
    "{out.kind.name} {out.seq}{ack} window {out.window}{payload}"
  })
}

// Passes a packet from the server, and returns those that leave as "seq:payload", with $ for a FIN.
pub fn serve(edit box: Middlebox, seq: u32, payload: Str, kind: Kind = :plain) -> List<Text> {
  frame = Frame.of(:server, Packet { kind, seq, ack: 100, window: 1000, payload })
  relay(edit box, frame).map(out => {
    "{out.seq}:{out.payload.utf8_lossy()}{if out.kind is :fin { "$" } else { "" }}"
  })
}

// Passes a packet that follows a gap at 500, and returns how many of the server's bytes are kept.
pub fn serve_early(edit box: Middlebox, seq: u32, payload: Str, kind: Kind = :plain) -> Size {
  expect serve(edit box, seq, payload, kind) == ["499:"] and box.held(:server).is_empty()
  box.kept_early(:server)
}

// Passes the client's acknowledgment, and returns the one that the server gets, and its window.
pub fn tell(edit box: Middlebox, ack: u32, window: Window = 1000) -> (u32, Int) {
  frames = relay(edit box, Frame.of(:client, Packet { seq: 100, ack, window }))
  expect frames.size == 1
  (frames[0].ack else panic("the acknowledgment was left out"), frames[0].window)
}

// The server has been told that "see old.ex" arrived, and the client has "see ".
pub fn told_510() -> Middlebox {
  var box = opened(acknowledge_held: true)
  expect serve(edit box, 500, "see old.ex") == ["500:see "]
  expect tell(edit box, 502).0 == 502
  expect tell(edit box, 504) == (510, 544)
  box
}

// The server has been told that "hello" arrived, and the client has "hell".
pub fn told_505() -> Middlebox {
  var box = opened(acknowledge_held: true)
  expect serve(edit box, 500, "hello") == ["500:hell"]
  expect tell(edit box, 504).0 == 505
  box
}
