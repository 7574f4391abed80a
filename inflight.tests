import ./test/frames { Handshake, shake_hands }

// The client's bytes are numbered from 100, and the server's from 500.
fn connected(max_payload: PayloadLimit = 1460) -> Middlebox {
  var box = Middlebox.new(
    from_client: Rules.new([("listings.new.example", "old.example")]),
    from_server: Rules.new([("old.example", "listings.new.example")]),
    max_payload,
  )

  expect box.show(:client, Packet { kind: :syn, seq: 99, window: 200 }) == ["syn 99 window 110"]
  expect box.show(:server, Packet { kind: :syn, seq: 499, ack: 100, window: 200 })
    == ["syn 499 ack 100 window 200"]

  box
}

// Passes a packet, and describes the ones that come out.
fn Middlebox.show(edit self, sender: Side, packet: Packet) -> List<Text> {
  var lines = List<Text>()
  @pass(sender, packet, out => {
    ack = if out.ack is some(number) { " ack {number}" } else { "" }
    payload = if out.payload.is_empty() { "" } else { " '{out.payload.utf8_lossy()}'" }
    lines.push("{out.kind.name} {out.seq}{ack} window {out.window}{payload}")
  })

  lines
}

fn packet(seq: u32, ack: u32, payload: Str = "", kind: Kind = :plain) -> Packet {
  Packet { kind, seq, ack, window: 200, payload }
}

test "both directions are edited, and each side sees its own numbers" {
  var box = connected()
  expect box.show(:client, packet(100, 500, "GET listings.new.example", :fin))
    == ["fin 100 ack 500 window 110 'GET old.example'"]
  expect box.show(:server, packet(500, 116, "see old.ex"))
    == ["plain 500 ack 125 window 200 'see '"]
  expect box.held(:server) == "old.ex" and box.held(:client).is_empty()
  expect box.show(:server, packet(510, 116, "ample", :fin))
    == ["fin 504 ack 125 window 200 'listings.new.example'"]
  expect box.pending_edits(:server) == 1 and not box.is_finished()
  expect box.show(:client, packet(125, 525)) == ["plain 116 ack 516 window 109"]
  expect box.pending_edits(:server) == 0 and box.is_finished()
}

test "the connection isn't finished until both FINs are acknowledged" {
  (first, second) = each((Side.client, Side.server), (Side.server, Side.client))
  (own, other) = if first is :client { (u32(100), u32(500)) } else { (u32(500), u32(100)) }
  var box = connected()
  _ = box.show(first, packet(own, other, kind: :fin))
  _ = box.show(second, packet(other, own + 1))
  expect not box.is_finished()
  _ = box.show(second, packet(other, own + 1, kind: :fin))
  expect not box.is_finished()
  _ = box.show(first, packet(own + 1, other + 1))
  expect box.is_finished()
}

test "a packet that grows too large is split, with the FIN on the last part" {
  var box = connected(max_payload: 10)
  expect box.show(:server, packet(500, 100, "old.example", :fin))
    == ["plain 500 ack 100 window 200 'listings.n'", "fin 510 ack 100 window 200 'ew.example'"]
}

test "payloads can be limited to one byte" {
  var box = connected(max_payload: 1)
  expect box.show(:server, packet(500, 100, "ab", :fin))
    == ["plain 500 ack 100 window 200 'a'", "fin 501 ack 100 window 200 'b'"]
}

test "a probe is numbered before the first unacknowledged byte" {
  var box = connected()
  _ = box.show(:server, packet(500, 100, "old.example"))
  _ = box.show(:client, packet(100, 507))
  expect box.show(:server, packet(511, 100, "old.")) == ["plain 506 ack 100 window 200"]
}

test "a packet that yields no bytes becomes a probe" {
  var box = connected()
  _ = box.show(:server, packet(500, 100, "old.example"))
  _ = box.show(:client, packet(100, 520))

  // These are a partial match, bytes that were acknowledged, bytes after a gap and a keepalive.
  for (seq, text) in [(u32(511), "old."), (500, "old.example"), (530, "later"), (510, "")] {
    expect box.show(:server, packet(seq, 100, text)) == ["plain 519 ack 100 window 200"]
  }
}

// This is the cost of leaving `acknowledge_held` off.
test "retransmitting the start of a name gets nowhere until the rest is sent too" {
  var box = connected()
  _ = box.show(:server, packet(500, 100, "see old.ex"))
  for _ in 0..3 {
    expect box.show(:client, packet(100, 504)) == ["plain 100 ack 504 window 110"]
    expect box.show(:server, packet(504, 100, "old.ex")) == ["plain 503 ack 100 window 200"]
  }

  expect box.show(:server, packet(510, 100, "ample"))
    == ["plain 504 ack 100 window 200 'listings.new.example'"]
}

test "an acknowledgment gets through although its packet's bytes are held" {
  var box = connected()
  _ = box.show(:client, packet(100, 500, "GET"))
  expect box.show(:server, packet(500, 103, "old."))
    == ["plain 500 ack 103 window 200", "plain 499 ack 103 window 200"]
}

test "an acknowledgment gets through with held bytes, in a stream that has shrunk" {
  var box = connected()
  _ = box.show(:client, packet(100, 500, "listings.new.example"))
  _ = box.show(:server, packet(500, 111, "ok"))
  expect box.show(:client, packet(120, 502, "list"))
    == ["plain 111 ack 502 window 110", "plain 110 ack 502 window 110"]
}

test "a new window alone is news, and so is a new acknowledgment alone" {
  var box = connected()
  _ = box.show(:client, packet(100, 500, "GET"))
  expect box.show(:server, Packet { ..packet(500, 100, "old"), window: 300 })
    == ["plain 500 ack 100 window 300", "plain 499 ack 100 window 300"]

  // The window still ends at 400.
  expect box.show(:server, Packet { ..packet(503, 103, ".ex"), window: 297 })
    == ["plain 500 ack 103 window 297", "plain 499 ack 103 window 297"]
}

test "the acknowledgment that ends the handshake gets through with held bytes" {
  var box = connected()
  expect box.show(:client, packet(100, 500, "list"))
    == ["plain 100 ack 500 window 110", "plain 99 ack 500 window 110"]
}

test "the acknowledgment of a deleted name gets through with held bytes" {
  rules = Rules.new([("ads.example", "")])
  var box = Middlebox.new(rules, rules)
  shake_hands(edit box, Handshake { client_window: 200, server_window: 200 })
  _ = box.show(:client, packet(100, 500))
  _ = box.show(:server, packet(500, 100, "ads.example"))
  expect box.show(:client, packet(100, 500, "ad"))
    == ["plain 100 ack 511 window 200", "plain 99 ack 511 window 200"]
}

test "an acknowledgment is still news if only a keepalive has carried it" {
  var box = connected()
  _ = box.show(:client, packet(100, 500, "GET"))
  expect box.show(:server, packet(499, 103)) == ["plain 499 ack 103 window 200"]
  expect box.show(:server, packet(500, 103, "old."))
    == ["plain 500 ack 103 window 200", "plain 499 ack 103 window 200"]
}

test "an empty packet is numbered inside the receiver's window, even if that has shrunk" {
  var box = connected()
  _ = box.show(:server, packet(500, 100, "old.example"))
  expect box.show(:server, packet(511, 100)) == ["plain 520 ack 100 window 200"]
  _ = box.show(:client, Packet { seq: 100, ack: 503, window: 5 })
  expect box.show(:server, packet(511, 100)) == ["plain 508 ack 100 window 200"]
}

test "sequence numbers wrap in the middle of a replacement" {
  var box = Middlebox.new(from_server: Rules.new([("ab", "wxyz")]))
  shake_hands(edit box, Handshake {
    server_seq: 0xffff_fffd,
    client_window: 200,
    server_window: 200,
  })

  _ = box.show(:server, packet(0xffff_fffd, 100, "ab"))
  expect box.show(:server, packet(0xffff_ffff, 100, "!")) == ["plain 1 ack 100 window 200 '!'"]
  expect box.show(:client, packet(100, 0)) == ["plain 100 ack 4294967293 window 102"]
  expect box.show(:client, packet(100, 2)) == ["plain 100 ack 0 window 100"]
}

test "a reset is exact for the receiver if it was for the sender, and a guess stays wrong" {
  var box = connected()
  _ = box.show(:server, packet(500, 100, "a old.example old."))
  _ = box.show(:client, packet(100, 510))
  for (seq, edited) in [(u32(518), 523), (502, 510), (519, 524), (9518, 9523), (400, 408)] {
    reset = Packet { kind: :reset, seq, window: 0 }
    expect box.show(:server, reset) == ["reset {edited} window 200"]
  }
}

test "a reset among the bytes in flight is translated through the ledger" {
  var box = connected()
  _ = box.show(:server, packet(500, 100, "old.example old.example rome"))
  _ = box.show(:client, packet(100, 520))
  for (seq, edited) in [(u32(510), 519), (511, 520), (512, 521), (515, 521), (524, 542)] {
    reset = Packet { kind: :reset, seq, window: 0 }
    expect box.show(:server, reset) == ["reset {edited} window 200"]
  }
}

test "a reset after a FIN allows for the number that the FIN took up" {
  var box = connected()
  _ = box.show(:server, packet(500, 100, "old.example", :fin))
  for (seq, edited) in [(u32(511), 520), (512, 521), (513, 522)] {
    reset = Packet { kind: :reset, seq, window: 0 }
    expect box.show(:server, reset) == ["reset {edited} window 200"]
  }
}

test "a server can refuse the connection" {
  var box = Middlebox.new()
  _ = box.show(:client, Packet { kind: :syn, seq: 99, window: 200 })
  expect box.show(:server, Packet { kind: :reset, seq: 0, ack: 100, window: 0 })
    == ["reset 0 ack 100 window 0"]
}

test "a SYN can be repeated, and its payload is left out" {
  var box = connected()
  expect box.show(:server, packet(499, 100, "old.example", :syn)) == ["syn 499 ack 100 window 200"]
}

test "a late copy of a SYN doesn't take back a window that has grown" {
  var box = connected()
  expect box.show(:client, Packet { ..packet(100, 500), window: 1000 })
    == ["plain 100 ack 500 window 550"]
  _ = box.show(:client, Packet { kind: :syn, seq: 99, window: 200 })
  page = "x".repeat(550)
  expect box.show(:server, packet(500, 100, page)) == ["plain 500 ack 100 window 200 '{page}'"]
}

test "a late copy of a SYN doesn't open a window that has shut" {
  var box = connected()
  _ = box.show(:client, packet(100, 500))
  _ = box.show(:server, Packet { ..packet(500, 100), window: 0 })
  _ = box.show(:server, packet(499, 100, kind: :syn))
  expect box.show(:client, packet(100, 500, "GET")) == ["plain 99 ack 500 window 110"]
}

test "a SYN that's repeated during the handshake may give a new window" {
  var box = connected()
  expect box.show(:server, Packet { ..packet(499, 100, kind: :syn), window: 50 })
    == ["syn 499 ack 100 window 50"]
}

test "a stray reset doesn't shut the window" {
  var box = connected()
  _ = box.show(:client, Packet { kind: :reset, seq: 99_999, ack: 500, window: 0 })
  expect box.show(:server, packet(500, 100, "inns")) == ["plain 500 ack 100 window 200 'inns'"]
}

test "a packet that can't be translated is refused, and changes nothing" {
  var fresh = Middlebox.new()
  expect fresh.show(:client, Packet { seq: 100, window: 200 }) fails :no_handshake
  expect fresh.show(:server, packet(499, 100, kind: :syn)) fails :no_handshake
  expect fresh.from_server.first_seq is none

  var box = connected()
  _ = box.show(:server, packet(500, 100, "old.example"))
  expect box.show(:client, packet(7, 520, kind: :syn)) fails :different_connection
  expect box.show(:client, packet(100, 521, "x")) fails :ack_of_unsent_bytes
  expect box.show(:client, packet(100, 499, "x")) fails :ack_of_unsent_bytes
  expect box.pending_edits(:server) == 1 and box.from_client.stream.sent == 0
}

data LinkDown {}

test "a packet that couldn't be sent can be retransmitted" {
  var box = connected()
  expect box.pass(:server, packet(500, 100, "old.example"), _ => fail LinkDown {}) fails LinkDown {}
  expect box.show(:server, packet(500, 100, "old.example"))
    == ["plain 500 ack 100 window 200 'listings.new.example'"]
}

// The connection in README.md, with the same rules for both sides.
fn opened(
  acknowledge_held: Bool = true,
  more: [(Str, Str)] = [],
  max_early: Size = 0,
) -> Middlebox {
  var pairs: List<(Str, Str)> = [("old.example", "listings.new.example")]
  pairs.extend(more)
  rules = Rules.new(pairs)
  var box = Middlebox.new(rules, rules, acknowledge_held: acknowledge_held, max_early: max_early)
  shake_hands(edit box)
  box
}

// Passes a packet from the server, and returns those that leave as "seq:payload", with $ for a FIN.
fn Middlebox.serve(edit self, seq: u32, payload: Str, kind: Kind = :plain) -> List<Text> {
  var lines = List<Text>()
  @pass(:server, Packet { kind, seq, ack: 100, window: 1000, payload }, out => {
    lines.push("{out.seq}:{out.payload.utf8_lossy()}{if out.kind is :fin { "$" } else { "" }}")
  })

  lines
}

// Passes the client's acknowledgment, and returns the one that the server gets, and its window.
fn Middlebox.tell(edit self, ack: u32, window: Window = 1000) -> (u32, Int) {
  var told = List<(u32, Int)>()
  @pass(:client, Packet { seq: 100, ack, window }, out => {
    told.push((out.ack else panic("the acknowledgment was left out"), out.window))
  })

  expect told.size == 1
  told[0]
}

// The server has been told that "see old.ex" arrived, and the client has "see ".
fn told_510() -> Middlebox {
  var box = opened()
  expect box.serve(500, "see old.ex") == ["500:see "]
  expect box.tell(502).0 == 502
  expect box.tell(504) == (510, 544)
  box
}

test "with the setting off, held bytes aren't acknowledged" {
  var box = opened(acknowledge_held: false)
  _ = box.serve(500, "see old.ex")
  expect box.tell(504) == (504, 550)
}

test "the start of a name is acknowledged, and the rest only with all of its replacement" {
  var box = told_510()
  expect box.serve(510, "ample") == ["504:listings.new.example"]
  expect box.tell(523).0 == 510
  expect box.serve(510, "ample") == ["523:e"]
  expect box.tell(524).0 == 515
}

test "acknowledged bytes that aren't a name are sent until the receiver has them" {
  var box = told_510()
  for _ in 0..2 { expect box.serve(510, "it") == ["504:old.exit"] }
  expect box.tell(506).0 == 510
  expect box.serve(510, "it") == ["506:d.exit"]
  expect box.tell(512).0 == 512
}

test "acknowledged bytes are sent for a packet whose own bytes are held" {
  var box = told_510()
  expect box.serve(510, "o") == ["504:old.ex"]
  expect box.tell(504).0 == 510
  expect box.serve(510, "o") == ["504:old.ex"]
  expect box.tell(510).0 == 511 and box.held(:server) == "o"
}

test "acknowledged bytes are sent with an empty FIN" {
  var box = opened()
  expect box.serve(500, "hello") == ["500:hell"]
  expect box.tell(504).0 == 505
  for _ in 0..2 { expect box.serve(505, "", :fin) == ["504:o$"] }
  expect box.tell(505).0 == 505
  expect box.tell(506).0 == 506
}

test "the acknowledgment stops before the last byte of a whole name that's held" {
  var box = opened(more: [("old.example.org", "x.org")])
  expect box.serve(500, "see old.example.o") == ["500:see "]
  expect box.tell(504).0 == 514
  expect box.serve(517, "k") == ["504:listings.new.example.ok"]
  expect box.tell(524).0 == 515
  expect box.tell(527).0 == 518
}

test "an empty packet before what the sender was told is a probe" {
  var box = told_510()
  expect box.serve(509, "") == ["503:"]
  expect box.serve(510, "") == ["504:"]
}

test "acknowledged bytes go first, in their own packet, if others lie in between" {
  var box = told_510()
  _ = box.serve(510, "it")
  expect box.serve(512, " here") == ["504:old.ex", "512: here"]
  expect box.serve(517, "old") == ["504:old.ex"]
  expect box.serve(520, "", :fin) == ["504:old.ex", "517:old$"]
  expect box.serve(530, "after a gap") == ["503:"]
}

test "the window is zero if the acknowledgment is past its end" {
  var box = told_510()
  expect box.tell(504, window: 0) == (510, 0)
  expect box.serve(510, "", :fin) == ["503:"]
  expect box.tell(504, window: 2) == (510, 0)
  expect box.serve(510, "", :fin) == ["504:ol"]
}

test "a probe brings acknowledged bytes only if the sender has no room to send anything else" {
  var box = told_510()
  _ = box.serve(510, "it")
  expect box.serve(509, "") == ["503:"]
  expect box.tell(504, window: 4) == (510, 0)
  expect box.serve(509, "") == ["504:old.", "503:"]
  expect box.tell(508, window: 4) == (510, 2)
  expect box.serve(509, "") == ["507:"]
}

test "an overtaken acknowledgment covers held bytes, and takes nothing back" {
  var box = opened()
  _ = box.serve(500, "see ")
  expect box.tell(504).0 == 504
  _ = box.serve(504, "old.ex")
  expect box.tell(502).0 == 510
  _ = box.serve(510, "it")
  expect box.tell(502).0 == 510
}

test "held bytes that were decided before an acknowledgment came aren't acknowledged early" {
  var box = opened()
  _ = box.serve(500, "old.ex")
  _ = box.serve(506, "it")
  expect box.tell(500).0 == 500
}

test "the client's held bytes are acknowledged too" {
  var box = opened()
  _ = box.show(:client, packet(100, 500, "GET old"))
  expect box.show(:server, packet(500, 104)) == ["plain 500 ack 107 window 107"]
}

test "a reset at what the sender was told is exact for the receiver" {
  var box = told_510()
  _ = box.serve(510, "it")
  for (seq, edited) in [(u32(509), 503), (510, 504), (511, 511), (512, 512)] {
    expect box.serve(seq, "", :reset) == ["{edited}:"]
  }
}

// This is the limit that README.md gives for the setting.
test "where one name holds another, repeating the first packet gets nowhere" {
  var box = opened(more: [("old.example.org", "x.org")])
  _ = box.serve(500, "see old.example.o")
  for _ in 0..3 {
    expect box.tell(504).0 == 514
    expect box.serve(514, "e.o") == ["503:"]
  }
}

// The server's offer ends at 1050, and the client has been sent its acknowledgment and window.
fn keeping(max_early: Size = 100, acknowledge_held: Bool = false) -> Middlebox {
  var box = opened(acknowledge_held, max_early: max_early)
  _ = box.serve(500, "")
  box
}

// Passes a packet that follows a gap at 500, and returns how many of the server's bytes are kept.
fn Middlebox.serve_early(edit self, seq: u32, payload: Str, kind: Kind = :plain) -> Size {
  expect @serve(seq, payload, kind) == ["499:"] and @held(:server).is_empty()
  @kept_early(:server)
}

test "by default no early byte is kept, and no early FIN" {
  var box = keeping(0)
  expect box.serve_early(510, "ample now") == 0
  expect box.serve_early(510, "", :fin) == 0
  expect box.serve(500, "see old.ex") == ["500:see "]
  expect Middlebox.new().from_server.early.limit == 0
}

test "a name is found across two packets that were swapped" {
  var box = keeping()
  expect box.serve_early(510, "ample now") == 9
  expect box.tell(500) == (500, 550)
  expect box.serve(500, "see old.ex") == ["500:see listings.new.example now"]
  expect box.kept_early(:server) == 0
  expect box.tell(523).0 == 504
  expect box.serve(510, "ample now") == ["523:e now"]
  expect box.tell(528).0 == 519
}

test "early bytes count once, and leave up to the next gap" {
  var box = keeping()
  expect box.serve_early(502, "cde") == 3
  expect box.serve_early(503, "def") == 4
  expect box.serve_early(508, "ij") == 6
  expect box.serve(500, "abc") == ["500:abcdef"] and box.kept_early(:server) == 2
  expect box.serve(506, "gh") == ["506:ghij"] and box.kept_early(:server) == 0
}

test "over the limit, the furthest early bytes are dropped" {
  var box = keeping(5)
  expect box.serve_early(506, "ghij") == 4
  expect box.serve_early(502, "cde") == 5
  expect box.serve(500, "ab") == ["500:abcde"] and box.kept_early(:server) == 2
  expect box.serve(505, "f") == ["505:fgh"] and box.kept_early(:server) == 0
}

test "an early FIN doesn't count toward the limit" {
  var box = keeping(2)
  expect box.serve_early(503, "lo", :fin) == 2
  expect box.serve(500, "hel") == ["500:hello$"]
  expect box.tell(506).0 == 506
}

test "early bytes are only kept while they're inside the offer" {
  var box = keeping()
  expect box.serve_early(1048, "wxyz") == 2
  expect box.serve_early(502, "cdefgh") == 8
  expect box.tell(500, window: 10) == (500, 5) and box.kept_early(:server) == 3
  expect box.serve(500, "ab") == ["500:abcde"] and box.kept_early(:server) == 0
}

test "early bytes aren't acknowledged as held ones are" {
  var box = keeping(acknowledge_held: true)
  expect box.serve_early(504, "old.ex") == 6
  expect box.serve_early(512, "ple") == 9
  expect box.tell(500).0 == 500
  expect box.serve(500, "see ") == ["500:see "]
  expect box.held(:server) == "old.ex" and box.kept_early(:server) == 3
  expect box.tell(504) == (510, 544)
  expect box.serve(510, "am") == ["504:listings.new.example"] and box.kept_early(:server) == 0
  expect box.tell(523).0 == 510
  expect box.tell(524).0 == 515
}

test "an early FIN waits for every byte before it, even its own that were dropped" {
  var box = keeping(1)
  expect box.serve_early(503, "lo", :fin) == 1
  expect box.serve(500, "hel") == ["500:hell"]
  expect box.serve(504, "o") == ["504:o$"]
}

test "an early FIN is remembered up to the end of the offer, as that is and as it becomes" {
  (fin, out) = each((u32(505), "500:abcde$"), (u32(506), "500:abcdef"))
  var box = keeping()
  if each(true, false) {
    _ = box.tell(500, window: 10)
    _ = box.serve_early(fin, "", :fin)
  } else {
    _ = box.serve_early(fin, "", :fin)
    _ = box.tell(500, window: 10)
  }

  expect box.tell(500) == (500, 550)
  expect box.serve(500, "abcdef"[..fin - 500]) == [out]
}

test "a window that the box ignores drops no early bytes" {
  var box = keeping()
  _ = box.serve(500, "ab")
  _ = box.tell(502)
  _ = box.serve(510, "klm")
  _ = box.tell(501, window: 0)
  _ = box.show(:client, Packet { kind: :reset, seq: 100, ack: 502, window: 0 })
  _ = box.show(:client, Packet { kind: :syn, seq: 99, window: 0 })
  expect box.kept_early(:server) == 3
}

test "a SYN that takes back the offer during the handshake drops early bytes" {
  var box = keeping()
  expect box.serve_early(502, "cdefgh") == 6
  _ = box.show(:client, Packet { kind: :syn, seq: 99, window: 10 })
  expect box.kept_early(:server) == 3
}

test "nothing is kept from a SYN, a reset or a refused packet" {
  var box = keeping()
  _ = box.serve(499, "abcdef", :syn)
  _ = box.serve(502, "cdef", :reset)
  expect box.show(:server, packet(502, 101, "cdef", :fin)) fails :ack_of_unsent_bytes
  expect box.kept_early(:server) == 0 and box.serve(500, "ab") == ["500:ab"]
}

test "nothing is kept once the stream has ended" {
  var box = keeping()
  _ = box.serve_early(502, "cd")
  expect box.serve_early(506, "gh") == 4
  if each(true, false) {
    expect box.serve(500, "abc", :fin) == ["500:abc$"]
  } else {
    expect box.serve_early(503, "", :fin) == 4
    expect box.serve(500, "ab") == ["500:abc$"]
  }

  expect box.kept_early(:server) == 0 and box.serve_early(506, "gh") == 0
}

test "a FIN among the bytes that were taken in drops no early bytes" {
  var box = keeping()
  _ = box.serve(500, "abc")
  _ = box.serve_early(504, "ef")
  expect box.serve(500, "ab", :fin) == ["500:ab"]
  expect box.serve(503, "d") == ["503:def"]
}

test "a packet that fills a gap wins over early bytes and an early FIN that it contradicts" {
  var box = keeping()
  _ = box.serve_early(501, "B", :fin)
  _ = box.serve_early(502, "CDe")
  expect box.serve(500, "abcd") == ["500:abcde"]
  _ = box.serve_early(506, "g", :fin)
  expect box.serve(505, "f") == ["505:fg$"]
}

test "of several early FINs, the one with the lowest number counts" {
  var box = keeping()
  for seq in [u32(504), 502, 503] { _ = box.serve_early(seq, "", :fin) }
  expect box.serve(500, "ab") == ["500:ab$"]
}

test "early bytes that couldn't be sent are no longer kept, and can be retransmitted" {
  var box = keeping()
  _ = box.serve_early(504, "example")
  expect box.pass(:server, packet(500, 100, "old."), _ => fail LinkDown {}) fails LinkDown {}
  expect box.kept_early(:server) == 0
  expect box.serve(504, "example") == ["500:listings.new.example"]
}

test "each side has its own limit on early bytes" {
  var box = keeping(3)
  _ = box.serve_early(502, "cdef")
  _ = box.show(:client, packet(101, 500, "ET /"))
  expect box.kept_early(:client) == 3 and box.kept_early(:server) == 3
  expect box.show(:client, packet(100, 500, "G")) == ["plain 100 ack 500 window 110 'GET '"]
  expect box.kept_early(:client) == 0 and box.kept_early(:server) == 3
}

test "bytes that are held when editing stops can't join later ones to make a name" {
  var box = keeping(0)
  expect box.serve(500, "see old.ex") == ["500:see "]
  box.stop_editing(:server)
  expect box.held(:server) == "old.ex"
  expect box.serve(510, "ample") == ["504:old.example"] and box.held(:server).is_empty()
  expect box.tell(509).0 == 509
}

// Editing has stopped while "old.example" is held at 500, as the start of a longer name.
fn stopped_on_name(acknowledge_held: Bool = false) -> Middlebox {
  var box = opened(acknowledge_held, [("old.example.org", "org.new.example")])
  _ = box.serve(500, "")
  expect box.serve(500, "old.example") == ["499:"]
  box.stop_editing(:server)
  expect box.held(:server) == "old.example"
  box
}

test "a whole name that's held when editing stops is replaced" {
  var box = stopped_on_name()
  expect box.serve(511, ".org") == ["500:listings.new.example.org"]
  expect box.tell(524) == (515, 1000)
}

test "after a stop, held bytes leave with any payload or FIN that reaches their end" {
  expect stopped_on_name().serve(510, "e") == ["500:listings.new.example"]
  expect stopped_on_name().serve(511, "", :fin) == ["500:listings.new.example$"]
}

test "after a stop, nothing else releases held bytes" {
  var box = stopped_on_name()
  for (seq, text) in [(u32(500), "old.exampl"), (512, "org"), (499, "")] {
    expect box.serve(seq, text) == ["499:"]
  }

  expect box.serve(511, "") == ["500:"]
  expect box.serve(511, ".org", :reset) == ["500:"]
  expect box.serve(499, "old.example.org", :syn) == ["499:"]
  expect box.show(:server, packet(511, 101, ".org")) fails :ack_of_unsent_bytes
  expect box.tell(500).0 == 500
  expect box.held(:server) == "old.example" and box.pending_edits(:server) == 0
}

test "after a stop, a sender with no room releases held bytes by a payload, but not by a probe" {
  var box = told_510()
  box.stop_editing(:server)
  expect box.tell(504, window: 0) == (510, 0)
  expect box.serve(509, "") == ["503:"] and box.held(:server) == "old.ex"
  expect box.serve(510, "a") == ["503:"] and box.held(:server).is_empty()
  expect box.tell(504, window: 6) == (510, 0)
  expect box.serve(509, "") == ["504:old.ex", "503:"]
}

test "a name that's held when editing stops is acknowledged only with all of its replacement" {
  var box = stopped_on_name(acknowledge_held: true)
  expect box.tell(500).0 == 510
  expect box.serve(510, "e") == ["500:listings.new.example"]
  expect box.tell(519).0 == 510
  expect box.tell(520).0 == 511
}

test "a retransmission is edited up to the first stop, and not after it" {
  var box = keeping(0)
  _ = box.serve(500, "old.example ")
  box.stop_editing(:server)
  expect box.serve(512, "old.example") == ["521:old.example"]
  box.stop_editing(:server)
  expect box.serve(500, "old.example old.example") == ["500:listings.new.example old.example"]
}

test "early bytes that are kept when editing stops pass as they are" {
  var box = keeping()
  expect box.serve_early(504, "old.example") == 11
  box.stop_editing(:server)
  expect box.kept_early(:server) == 11
  expect box.serve(500, "see ") == ["500:see old.example"] and box.kept_early(:server) == 0
}

test "editing stops for one side of one connection, even before the handshake" {
  rules = Rules.new([("old.example", "listings.new.example")])
  for stopped in [Side.server, Side.client] {
    var box = Middlebox.new(rules, rules)
    for _ in 0..2 { box.stop_editing(stopped) }
    shake_hands(edit box)
    _ = box.serve(500, "")

    for (sender, seq, ack) in [
      (Side.server, u32(500), u32(100)),
      (Side.client, u32(100), u32(500)),
    ] {
      text = if sender == stopped { "old.example" } else { "listings.new.example" }
      lines = box.show(sender, Packet { seq, ack, window: 1000, payload: "old.example" })
      expect lines is [line] and line.starts_with("plain {seq} ") and line.ends_with(" '{text}'")
    }
  }
}

test "editing can be stopped after the FIN" {
  var box = keeping(0)
  _ = box.serve(500, "old.example", :fin)
  box.stop_editing(:server)
  expect box.serve(511, "more") == ["499:"]
  expect box.serve(500, "old.example", :fin) == ["500:listings.new.example$"]
  expect box.tell(521).0 == 512
}

test "a side that's stopped from the start has nothing held, and is offered the whole window" {
  var box = keeping(0)
  box.stop_editing(:server)
  expect box.serve(500, "see old.example") == ["500:see old.example"]
  expect box.serve(515, " hello") == ["515: hello"] and box.held(:server).is_empty()
  expect box.tell(521) == (521, 1000)
}

test "after an edit and a stop, the window is whole and the numbers are still translated" {
  var box = keeping(0)
  expect box.serve(500, "see old.example ") == ["500:see listings.new.example "]
  expect box.tell(525) == (516, 550)
  box.stop_editing(:server)
  expect box.tell(525) == (516, 1000)
  expect box.serve(516, "old.example", :fin) == ["525:old.example$"]
  expect box.tell(537).0 == 528
}

test "after a stop, the offer counts held bytes as just what they'll become" {
  var box = stopped_on_name()
  box.stop_editing(:server)
  for (window, offered) in [(1000, 991), (22, 13), (5, 12), (0, 0)] {
    expect box.tell(500, window) == (500, offered)
  }

  box = keeping(0)
  _ = box.serve(500, "old.example old.ex")
  box.stop_editing(:server)
  window = each(1000, 5)
  expect box.tell(520, window) == (511, window)

  // A receiver that's waiting may need the held bytes, which only leave with their last.
  expect box.tell(520, 5) == (511, 8)
}

test "after a stop, the offer stays as it was until the box takes a window" {
  var box = keeping()
  _ = box.serve(500, "ab")
  expect box.tell(502) == (502, 550)
  box.stop_editing(:server)
  expect box.tell(501) == (502, 550)
  _ = box.serve(1050, "wxyz")
  expect box.kept_early(:server) == 2
  expect box.tell(502) == (502, 1000)
  _ = box.serve(1050, "wxyz")
  expect box.kept_early(:server) == 4
}

test "a SYN's window is offered in full, but only to the side that's stopped" {
  rules = Rules.new([("old.example", "listings.new.example")])
  var box = Middlebox.new(rules, rules)
  box.stop_editing(:server)
  expect box.show(:client, Packet { kind: :syn, seq: 99, window: 200 }) == ["syn 99 window 200"]
  expect box.show(:server, packet(499, 100, kind: :syn)) == ["syn 499 ack 100 window 110"]
}

// The server has been told that "hello" arrived, and the client has "hell".
fn told_505() -> Middlebox {
  var box = keeping(0, acknowledge_held: true)
  expect box.serve(500, "hello") == ["500:hell"]
  expect box.tell(504).0 == 505
  box
}

test "after a stop, a keepalive releases the acknowledged byte, and not its own junk" {
  var box = told_505()
  box.stop_editing(:server)
  expect box.serve(504, "\0") == ["504:o"]
  expect box.tell(505).0 == 505
  expect box.serve(505, " world", :fin) == ["505: world$"]
}

test "a late keepalive brings the acknowledged byte again, and not its own junk" {
  var box = told_505()
  expect box.serve(505, " world") == ["504:o world"]
  expect box.serve(504, "\0") == ["504:o"]
}

test "a stray acknowledgment is refused, so the text that was lost is sent again" {
  var box = keeping(0)
  expect box.serve(500, "see old.example ") == ["500:see listings.new.example "]
  stray = Packet { seq: 2_000_000_000, ack: 525, window: 1000 }
  expect box.show(:client, stray) fails :stray_packet

  expect box.tell(500) == (500, 550)
  expect box.serve(500, "see old.example ") == ["500:see listings.new.example "]
}

test "a side's reach is 65,535 more than it has been offered, both ahead and behind" {
  var box = Middlebox.new(from_server: Rules.new([("old.example", "listings.new.example")]))
  shake_hands(edit box)
  _ = box.serve(500, "")

  for seq in [u32(66_636), 4_294_900_860] {
    expect box.show(:client, Packet { seq, ack: 500, window: 1000 }) fails :stray_packet
  }

  for (seq, edited) in [(u32(66_635), 100), (4_294_900_861, 99)] {
    expect box.show(:client, Packet { seq, ack: 500, window: 1000 })
      == ["plain {edited} ack 500 window 550"]
  }
}

test "the reach counts from the bytes that are taken in, and keeps to the largest offer" {
  var box = keeping(0)
  _ = box.serve(500, "old.ex")
  expect box.tell(500, window: 0) == (500, 0)

  (first, last) = (u32.wrap(506 - 66_085), u32(506 + 66_085))
  kind = each(Kind.plain, Kind.fin)
  expect box.serve(last +% 1, "abc", kind) fails :stray_packet
  expect box.serve(first -% 4, "abc", kind) fails :stray_packet
  for seq in [first -% 3, last] { expect box.serve(seq, "abc", kind) == ["499:"] }
}

test "after a FIN, the reach counts from the number that follows it" {
  var box = keeping(0)
  _ = box.serve(500, "", :fin)
  expect box.serve(501 + 66_085, "") == ["501:"]
  expect box.serve(502 + 66_085, "") fails :stray_packet
}

test "the other refusals come first, and a SYN or a reset is never stray" {
  var box = keeping(0)
  expect Middlebox.new().show(:client, packet(2_000_000_000, 500)) fails :no_handshake
  expect box.show(:client, packet(2_000_000_000, 501)) fails :ack_of_unsent_bytes
  expect box.show(:client, packet(2_000_000_000, 500, kind: :syn)) fails :different_connection
  expect box.serve(2_000_000_000, "", :reset) == ["2000000000:"]
}

test "duplicate acknowledgments reach the sender with one window" {
  var box = Middlebox.new(from_server: Rules.new([("old.example", "listings.new.example")]))
  shake_hands(edit box, Handshake { client_window: 65_535 })
  _ = box.serve(500, "")

  expect box.tell(500, 65_535) == (500, 36_044)
  for seq in 500..7800 by 1460 {
    _ = box.serve(u32(seq), "x".repeat(1460))
    expect box.tell(500, 65_535) == (500, 36_044)
  }

  expect box.tell(7800, 65_535) == (7800, 36_044)
}

test "a duplicate gets a fresh offer once the last is used up, or editing has stopped" {
  var box = keeping(0)
  expect box.tell(500) == (500, 550)
  _ = box.serve(500, "x".repeat(550))
  expect box.tell(500) == (500, 797)
  _ = box.serve(1050, "x".repeat(100))
  expect box.tell(500) == (500, 797)
  box.stop_editing(:server)
  expect box.tell(500) == (500, 1000)
}

test "a repeated acknowledgment gets a fresh offer if its window or the sender's number is new" {
  var box = opened(acknowledge_held: false, more: [("ads.example", "")])
  _ = box.serve(500, "x".repeat(100))
  expect box.tell(500, window: 1001) == (500, 595)
  expect box.tell(600) == (600, 550)
  _ = box.serve(600, "ads.example{"x".repeat(100)}")
  expect box.tell(600) == (611, 595)
}

test "the reach has exact edges with the largest window" {
  var box = Middlebox.new()
  shake_hands(edit box, Handshake { client_window: 1 << 30 })
  _ = box.serve(500, "")

  (reach, sign) = ((1 << 30) + 65_535, each(-1, 1))
  expect box.serve(u32.wrap(500 + sign * reach), "").size == 1
  expect box.serve(u32.wrap(500 + sign * (reach + 1)), "") fails :stray_packet
}
