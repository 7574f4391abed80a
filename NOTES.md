# Notes

These are the rules that must always hold, and the others that neither SPEC.md nor README.md gives. README.md defines the words that they use.

## Rules that must always hold
1. The receiver gets exactly what replacing the names in the whole stream would give, whatever order the packets come in. The one exception is `stop_editing`: the names are then replaced as if the stream had ended at the call, and the rest arrives just as it was sent.
2. A retransmission yields the same edited bytes at the same numbers, however it's cut.
3. The last byte of a name is never acknowledged to the sender until its entire replacement has been acknowledged. With `acknowledge_held` off, no byte of it is.
4. Of the bytes that don't follow a gap, only a possible partial match is held back, or what was one when editing stopped. No later byte is ever held.
5. Confirmed edits are forgotten, so memory doesn't grow with the length of the stream.
6. The receiver is never sent more than its window has room for.
7. A sender that keeps sending and retransmitting all that it's offered room for, and ends with a FIN, gets its whole stream through any row of boxes, whatever their rules and settings, whatever was lost and however small the window is. Through one box with `acknowledge_held` on, so does one that repeats only its first unacknowledged packet, or waits for each acknowledgment, unless one name holds another before its own last byte. A row has one limit, since no window is over 1 GiB: it hangs if the bytes that a later box leaves unacknowledged were made from 1 GiB or more of the sender's.
8. No more early bytes are ever kept for a direction than `max_early`.
9. While that limit, the offer and the receiver's window have room, order alone never makes a sender repeat anything. A byte that isn't held leaves as soon as it and every byte before it have each reached the box once.
10. Once the box has acknowledged a byte, no later packet changes what the receiver gets for it. Whatever a packet has at such a number, as a keepalive's junk byte does, the same leaves as if it had the original.
11. A stray packet changes nothing and sends nothing.

## Packets
- A packet is refused if it needs a SYN that hasn't passed, is the SYN of another connection, acknowledges bytes that were never sent, or is stray. Stray is only given as the reason if no other applies. Bytes count as sent even if `send` failed.
- A side's reach is 65,535 plus its largest offer. A plain packet or FIN is stray if it starts more than that after the next byte to be taken in, or its payload ends more than that before it. An empty packet ends where it starts. After a FIN, the reach counts from the number that follows it.
- The box doesn't take an acknowledgment or its window if a higher one has overtaken it, or from a reset, or from a SYN whose sender has already sent an ordinary acknowledgment. Those packets are still passed on.
- A reset doesn't release held bytes or close the box. One whose number is outside the bytes in flight stays as far outside them.
- Probes and resets are judged by what the sender has been told. An empty packet numbered before that is a probe, and the bytes in flight start there.
- New bytes past the offer or after the FIN are dropped. So is the payload of a reset, and that of a SYN, which the sender sends again after the handshake.
- A packet whose payload yields nothing to send becomes a probe, so that the receiver answers. If the receiver hasn't yet been sent its translated acknowledgment and window, other than on a SYN, a reset or a probe, another empty packet carries those.
- A FIN needs no room in the window. A lone acknowledgment is never numbered past the window, so one that follows such a FIN may be ignored, until the FIN is acknowledged.

## Names
- Retransmitting any part of a name sends all of its replacement that's unacknowledged and fits the window. So a replacement that doesn't fit goes out in parts.
- No copy of the bytes in flight is stored, so a retransmission with different bytes at unacknowledged numbers can carry a name past unedited.
- An empty replacement deletes its name, which is acknowledged along with the bytes before it.

## The offer
The end of the offer only moves when the box takes a window from the receiver. Of two with the same acknowledgment, the last to arrive counts, even if it's the older one. The offer then ends at the furthest of these three places, but at most 1 GiB past the confirmed bytes:
- **What's sure to fit the receiver's window.** While the side is edited, every byte that's held or unseen might belong to the name that grows most. After a stop, unseen bytes don't grow, and held ones count as just what they'll become.
- **What the stream needs to move,** if that window is open at all. That's the next byte that's needed. But a receiver that acknowledges nothing new may be another box, waiting for the rest of a name. The offer then covers the first byte of every name whose replacement starts in the window, and one new byte if the edited bytes so far don't fill it.
- **Where the last offer ended,** unless the receiver's window ends earlier than it did.

A duplicate acknowledgment leaves the offer as it is, unless the box has taken in all of it, or that side's editing has stopped. It's a duplicate if the receiver repeats its acknowledgment and window, even a SYN's, while bytes that have left are unacknowledged, and the sender's acknowledgment stays the same.

Acknowledging held bytes doesn't move the offer's end. If the acknowledgment is past that, the sender's window is zero.

## With `acknowledge_held` on
- If the held bytes contain whole names, the acknowledgment stops before the last byte of the first one to end.
- The sender's acknowledgment never goes backward. A SYN or a reset covers no more held bytes than were already acknowledged. Nor does an overtaken acknowledgment, if it would have to cover a deleted name too.
- What acknowledged bytes became goes out as far as it's decided, even with a repeated packet or one whose own bytes are held. If other bytes lie between the two, it goes first, in a packet of its own. It also goes ahead of a probe, but only while the offer is zero, since a sender with no room has nothing else to send (rule 7).
- No more is stored for that than the longest name's length.

## With `max_early` above 0
- Part of a packet may be kept, and each byte counts once toward the limit. Kept bytes aren't held bytes.
- An early FIN, which a limit of 0 drops, is kept if it's numbered no later than the end of the offer, even if its packet's bytes are dropped. It doesn't count toward the limit, and does nothing until every byte before it has been taken in.
- When an offer is taken back, the kept bytes outside it are dropped, and so is a FIN past its end.
- Nothing is kept from a SYN or a reset, or once the stream has ended.
- A payload that doesn't follow a gap is treated as if it also carried the kept bytes that it reaches or overlaps, up to the next gap, and the FIN if it or they reach that. They're then no longer kept, even if the receiver has no room for them or `send` fails.
- If a sender contradicts itself, a packet that doesn't follow a gap wins over what's kept: its own bytes and FIN count, and a kept FIN that it runs past is forgotten. Among early packets, the first copy of a byte counts, and the FIN with the lowest number. Kept bytes after that FIN are dropped when it takes effect.

## After `stop_editing`
- A second call changes nothing.
- Bytes that were held at the call may be released by a retransmission, or by a payload that's past the offer, but not by a probe. Until then they're acknowledged as any held bytes are, and `pending_edits` doesn't count their names.
