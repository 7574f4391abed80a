// This file is only here for its proofs, and the package's users can't import it.
import ./inflight { Middlebox, Packet, Side }

pub data LinkDown {}

// Most claims of `pass` are only proved for the closures that it's given, and no other caller here
// gives it one that can fail. This one fails after any number of packets.
pub fn pass_until_link_is_down(edit box: Middlebox, sender: Side, packet: Packet, limit: Size) {
  // The packets that the claims of `pass` speak of are just the ones that reach the caller.
  claim before transmit(out) { inflight.note_sent(out) returned _ }
  claim after inflight.note_sent(out) returned _ { transmit(out) called }

  var count = 0
  box.pass(sender, packet, out => {
    transmit(out)
    if count >= limit { fail LinkDown {} }
    count += 1
  })
}

fn transmit(_packet: Packet) {}
