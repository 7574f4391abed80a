// Editing stops while a great many names are held. Then more than 4 GiB of names pass as they are,
// so that the numbers wrap, and each packet fills the receiver's whole window.
import inflight { Middlebox, Packet, Rules }
import ./frames { Handshake, shake_hands }

const held_names = 1_000_000
const window = 16 << 20

// Passes the client's acknowledgment of an edited offset, and checks what the server is told.
fn acknowledge(edit box: Middlebox, ack: Int, told: Int, offered: Int) {
  box.pass(:client, Packet { seq: 1, ack: u32.wrap(1 + ack), window }, out => {
    if out.ack != u32.wrap(1 + told) { panic("the server's numbering is broken") }
    if out.window != offered { panic("the server was offered the wrong window") }
  })
}

// Passes the server's bytes at an original offset, and checks what the client gets, and where.
fn serve(edit box: Middlebox, start: Int, payload: [u8], new_start: Int, due: [u8]) {
  var at = 0
  box.pass(:server, Packet { seq: u32.wrap(1 + start), window, payload }, out => {
    if out.payload.is_empty() { return }
    if out.seq != u32.wrap(1 + new_start + at) { panic("the client's numbering is broken") }
    if not due[at..].starts_with(out.payload) { panic("the client got the wrong bytes") }
    at += out.payload.size
  })

  if at != due.size { panic("the client didn't get all that was due") }
}

fn main() {
  held = "x{"a".repeat(held_names)}"
  edited = held.replace("a", "bb")
  var box = Middlebox.new(from_server: Rules.new([("{held}!", ""), ("a", "bb")]))
  shake_hands(edit box, Handshake.symmetric(seq: 1, window: window))
  serve(edit box, 0, held, 0, "")

  // This would take hours if either call decided the held bytes again each time.
  for _ in 0..1_000_000 {
    box.stop_editing(:server)
    acknowledge(edit box, 0, told: 0, offered: window - held_names)
  }

  serve(edit box, held.size, "!", 0, "{edited}!")
  page = "xa".repeat(window / 2)
  var sent = held.size + 1
  while sent < 5 << 30 {
    acknowledge(edit box, sent + held_names, told: sent, offered: window)
    serve(edit box, sent, page, sent + held_names, page)
    sent += page.size
  }

  if box.pending_edits(:server) > 0 { panic("the ledger kept confirmed edits") }
  Console.print("{sent} bytes became {sent + held_names}")
}
