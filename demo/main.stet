// A server sends a listing to an old client, through a middlebox that rewrites a host name. The
// name is split between two packets, and one of those is lost and sent again.
import inflight { Middlebox, Packet, Rules, Side }

fn describe(packet: Packet) -> Text {
  var line = "seq {packet.seq}"
  if packet.ack is some(ack) { line.add(" ack {ack}") }
  line.add(" window {packet.window}")
  if packet.kind is not :plain { line.add(" {packet.kind.name.upper_ascii()}") }
  if not packet.payload.is_empty() { line.add(" \"{packet.payload.utf8_lossy()}\"") }
  line
}

fn relay(edit box: Middlebox, sender: Side, packet: Packet) {
  receiver = if sender is :client { "server" } else { "client" }
  Console.print("  {sender.name} sends  {describe(packet)}")
  box.pass(
    sender,
    packet,
    edited => Console.print("  {receiver} gets   {describe(edited)}"),
  ) catch e {
    Console.print("  dropped: {e}")
  }
}

fn from_server(seq: u32, payload: Str) -> Packet { Packet { seq, ack: 100, window: 1000, payload } }
fn from_client(ack: u32) -> Packet { Packet { seq: 100, ack, window: 1000 } }

fn main() {
  rules = Rules.new([("old.example", "listings.new.example")])
  var box = Middlebox.new(from_server: rules)

  Console.print("The server is offered a smaller window, since its bytes may grow.")
  relay(edit box, :client, Packet { kind: :syn, seq: 99, window: 1000 })
  relay(edit box, :server, Packet { kind: :syn, seq: 499, ack: 100, window: 1000 })

  Console.print("The start of a name is held back until the rest arrives.")
  relay(edit box, :server, from_server(500, "Rome: http://old.ex"))
  relay(edit box, :server, from_server(519, "ample/rome"))

  Console.print("Suppose that was lost. A retransmission with other cuts yields the same bytes.")
  relay(edit box, :server, from_server(510, "://old.example/"))
  relay(edit box, :server, from_server(525, "rome"))

  Console.print("The name, at 513, isn't acknowledged until all of its replacement is.")
  relay(edit box, :client, from_client(532))
  Console.print("  edits in the ledger: {box.pending_edits(:server)}")
  relay(edit box, :client, from_client(538))
  Console.print("  edits in the ledger: {box.pending_edits(:server)}")
}
