// This file is only here for its proofs, and the package's users can't import it.
import ./inflight { Middlebox, Packet, Side }

pub data LinkDown {}

// Most claims of `pass` are only proved for the closures that it's given, and no other caller here
// gives it one that can fail. This one fails after any number of packets.
pub fn pass_until_link_is_down(edit box: Middlebox, sender: Side, packet: Packet, limit: Size) {
  // The packets that the claims of `pass` speak of are just the ones that reach the caller. Each
  // that reaches it is the latest of those, and none is missing after that or at the end.
  claim before transmit(out) { last inflight.note_sent(noted) returned _ and noted == out }
  claim before checkpoint() { inflight.note_sent.calls.size == transmit.calls.size }

  var count = 0
  box.pass(sender, packet, out => {
    transmit(out)
    checkpoint()
    if count >= limit { fail LinkDown {} }
    count += 1
  }) catch _ {}

  checkpoint()
}

fn transmit(_packet: Packet) {}
fn checkpoint() {}
