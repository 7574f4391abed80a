# Notes

## Open questions
- **May held bytes be acknowledged, or given up on after a while?** They may turn out to be a name, so either would break one of the spec's promises, and neither is done. The cost is that a sender which stops on a possible partial match, and waits for an acknowledgment or a reply before it sends more, waits forever. With a rule for `old.example`, a reply of `hello` never gets its `o` through. One lost packet can do it too, if it has the second half of a name and the sender only retransmits its first unacknowledged packet, as TCP does after a timeout. Acknowledging the start of a name would cure the second case, and only releasing held bytes after a while would cure the first.
- **Should a packet that arrives after a gap be kept?** Its new numbers depend on the missing bytes, and the spec says that only a possible partial match is held back. So its bytes are dropped, and the sender has to send them again.
- **Should names match in any case, or only as whole host names?** The spec says "replacing the names in the whole stream", so they match as exact bytes, anywhere. `OLD.example` isn't `old.example`, and `gold.example` contains it.
- **Will the box face forged packets, or a sender that lies?** It's built to trust both ends. Someone who guesses an acknowledgment needn't also guess a sequence number, as they would without the box. A retransmission with different bytes can carry a name past unedited. The alternative is to check each packet's number against the window, and to keep a copy of the bytes in flight.
- **Which window counts, if two packets with the same acknowledgment swap places?** The last to arrive does, so an old window can take back an offer until the next acknowledgment, and cost a retransmission. The alternative is to keep the larger, which would overrun a receiver that really has shrunk its window.

## Rules that must always hold
1. The receiver gets exactly what replacing the names in the whole stream would give.
2. A retransmission yields the same edited bytes at the same numbers, however it's cut.
3. A name is never acknowledged to the sender until its entire replacement has been acknowledged.
4. Only a possible partial match is held back.
5. Confirmed edits are forgotten, so memory doesn't grow with the length of the stream.
6. The receiver is never sent more than its window has room for.
7. A sender that keeps sending and retransmitting all that it's offered room for, and ends with a FIN, gets its whole stream through, whatever was lost and however small the window is.

## Other rules
- The sender is offered a window small enough to fit the receiver's even if every unseen byte belongs to the name that grows most.
- While the receiver's window is open at all, the offer has room for the next byte that's needed. A replacement that doesn't fit goes out in parts, as the sender retransmits.
- An offer is only taken back if the receiver's window ends earlier than it did. New bytes past the offer are dropped.
- Retransmitting any part of a name sends all of its replacement that's unacknowledged and fits the window.
- A retransmission is trusted to repeat the original bytes, since no copy of them is kept.
- An empty replacement deletes its name, which is acknowledged along with the bytes before it.
- A packet whose payload yields nothing to send becomes an empty probe, so that the receiver answers. If the receiver hasn't yet been sent its translated acknowledgment and window, other than on a SYN, a reset or a probe, another empty packet carries those.
- A FIN needs no room in the window. A lone acknowledgment is never numbered past the window, so one that follows such a FIN may be ignored, until the FIN is acknowledged.
- Bytes after the FIN are dropped. So is the payload of a SYN, which the sender sends again after the handshake, and that of a reset.
- A reset doesn't release held bytes or close the box. One whose number is outside the bytes in flight stays as far outside them.
- The box takes no acknowledgment or window from a reset, or from a SYN whose sender has already sent an ordinary acknowledgment. Both are still passed on.
- Any other acknowledgment of bytes that were sent is believed, whatever its packet's sequence number is. The box doesn't tell forged packets from real ones.
- A packet is refused, and changes nothing, if it needs a SYN that hasn't passed, is the SYN of another connection, or acknowledges bytes that were never sent.
