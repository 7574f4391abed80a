# Notes

## Rules that must always hold
1. The receiver gets exactly what replacing the names in the whole stream would give, whatever order the packets come in. The one exception is `stop_editing`: the names are then replaced as if the stream had ended at the call, and the rest arrives just as it was sent.
2. A retransmission yields the same edited bytes at the same numbers, however it's cut.
3. The last byte of a name is never acknowledged to the sender until its entire replacement has been acknowledged. With `acknowledge_held` off, no byte of it is.
4. Of the bytes that don't follow a gap, only a possible partial match is held back, or what was one when editing stopped. No later byte is ever held.
5. Confirmed edits are forgotten, so memory doesn't grow with the length of the stream.
6. The receiver is never sent more than its window has room for.
7. A sender that keeps sending and retransmitting all that it's offered room for, and ends with a FIN, gets its whole stream through any row of boxes, whatever their rules and settings, whatever was lost and however small the window is. Through one box with `acknowledge_held` on, so does one that repeats only its first unacknowledged packet, or waits for each acknowledgment, unless one name holds another before its own last byte. A row has one limit, since no window is over 1 GiB: it hangs if the bytes that a later box leaves unacknowledged were made from 1 GiB or more of the sender's.
8. No more early bytes are ever kept for a direction than `max_early`.
9. While that limit, the offer and the receiver's window have room, order alone never makes a sender repeat anything. A byte that isn't held leaves as soon as it and every byte before it have each reached the box once.
10. Once the box has acknowledged a byte, no later packet changes what the receiver gets for it. Whatever a packet has at such a number, as a keepalive's junk byte does, the same leaves as if it had the original.
11. A stray packet changes nothing and sends nothing.

## With `acknowledge_held` on
The setting is chosen when a box is made, covers both directions, and is off by default.
- Once the receiver has acknowledged all that the bytes before the held ones became, the acknowledgment that's passed to the sender covers the held bytes too. If they contain a whole name, it stops before the last byte of the first such name to end.
- Nothing else is acknowledged sooner than with the setting off, and the sender's acknowledgment never goes backward. So a SYN or a reset covers no more held bytes than before, and nor does an overtaken acknowledgment if it would have to cover a deleted name too.
- The offered window ends where it would with the setting off, or is zero if the acknowledgment is past that.
- The box answers for the held bytes that it has acknowledged. Any later payload or FIN that doesn't follow a gap, new or repeated, also sends whatever they became, as far as that's decided, unacknowledged by the receiver, and fits its window. That holds even if the packet's own bytes are held. If other bytes lie between the two, these go first, in a packet of their own.
- A probe sends them too, ahead of itself, but only while the offered window is zero. A sender with no room has nothing else to send, and might get no room until they've arrived (rule 7).
- No more is stored for that than the longest name's length.
- Probes and resets are judged by what the sender has been told. An empty packet numbered before that is a probe, and the bytes in flight start there.

## With `max_early` above 0
A byte is early if it arrives while one before it is still missing. The limit is chosen when a box is made, and applies to each direction. The default is 0, which keeps nothing, not even a FIN.
- Early bytes are kept if they're inside the window that the sender has been offered, even if that's only part of a packet. Each counts once. Over the limit, those furthest along in the stream are dropped.
- An early FIN is remembered if it's numbered no later than the end of the offer, even if its packet's bytes are dropped. It doesn't count toward the limit, and does nothing until every byte before it has been taken in.
- When an offer is taken back, the kept bytes outside it are dropped, and so is a FIN past its end.
- Keeping a byte changes nothing that leaves: no probe, acknowledgment or window. Kept bytes aren't held bytes.
- Nothing is kept from a SYN, a reset or a refused packet. When the stream ends, all that's kept is dropped, and no more is kept.
- A payload that doesn't follow a gap is treated as if it also carried the kept bytes that it reaches or overlaps, up to the next gap, and the FIN if it or they reach that. They're then no longer kept, even if the receiver has no room for them or `send` fails.
- If a sender contradicts itself, a packet that doesn't follow a gap wins over what's kept: its own bytes and FIN count, and a remembered FIN that it runs past is forgotten. Among early packets, the first copy of a byte counts, and the FIN with the lowest number. Kept bytes after that FIN are dropped when it takes effect.

## After `stop_editing`
The call is for one side of one connection, and lasts for the rest of it. It sends nothing, can't fail and may come at any time. A second call changes nothing.
- Editing stops after the last byte that the box has taken in. Any later byte passes as it is, even one that came before the call and was kept as early, or was dropped. Any earlier byte is still retransmitted as it was edited.
- Bytes that are held at the call are decided as a FIN would decide them. They stay held until a payload or FIN reaches their end with no gap before it, and leave with it. That may be a retransmission, or a payload that's past the offer, but not a probe.
- Until then they're acknowledged as any held bytes are, and their names aren't counted by `pending_edits`.
- From the next window that the box takes from the receiver, the offer allows for no growth in bytes that are still to come. Held bytes count as just what they'll become. So the window of an opening SYN is offered in full, but an overtaken acknowledgment, a late SYN or a reset changes no offer.

## Other rules
- Held bytes are never given up on. With a rule for `old.example`, the `o` of a last `hello` waits for more bytes or the FIN.
- Bytes after a gap that aren't kept are dropped, and the sender has to send them again.
- Names match as exact bytes, anywhere. `OLD.example` isn't `old.example`, and `gold.example` contains it.
- Of two windows with the same acknowledgment, the last to arrive counts, even if it's the older one.
- While its bytes are edited, the sender is offered a window small enough to fit the receiver's even if every unseen byte belongs to the name that grows most. The next two rules can make it larger.
- While the receiver's window is open at all, the offer has room for the next byte that's needed, unless the box has already acknowledged that byte. A replacement that doesn't fit goes out in parts, as the sender retransmits.
- A receiver that acknowledges nothing new may be another box, waiting for the rest of a name. So the offer then has room for the first byte of every name whose replacement starts in the receiver's window, and for one new byte if the edited bytes so far don't fill that window.
- When the receiver repeats its acknowledgment and window while bytes that have left are unacknowledged, and the sender's acknowledgment stays the same, so does the sender's window. The offer is only worked out afresh if the box has taken in all of it, or that side's editing has stopped. The first acknowledgment can repeat a SYN's window in this way.
- An offer is only taken back if the receiver's window ends earlier than it did. New bytes past the offer are dropped.
- Retransmitting any part of a name sends all of its replacement that's unacknowledged and fits the window.
- Both ends are trusted. No copy of the bytes in flight is kept, so a retransmission with different bytes at unacknowledged numbers can carry a name past unedited.
- An empty replacement deletes its name, which is acknowledged along with the bytes before it.
- A packet whose payload yields nothing to send becomes an empty probe, so that the receiver answers. If the receiver hasn't yet been sent its translated acknowledgment and window, other than on a SYN, a reset or a probe, another empty packet carries those.
- A FIN needs no room in the window. A lone acknowledgment is never numbered past the window, so one that follows such a FIN may be ignored, until the FIN is acknowledged.
- Bytes after the FIN are dropped. So is the payload of a SYN, which the sender sends again after the handshake, and that of a reset.
- A reset doesn't release held bytes or close the box. One whose number is outside the bytes in flight stays as far outside them.
- The box takes no acknowledgment or window from a reset, or from a SYN whose sender has already sent an ordinary acknowledgment. Both are still passed on.
- A side's reach is 65,535 plus the largest window that it has been offered. A plain packet or FIN is stray if it starts more than that after the next byte to be taken in from its side, or its payload ends more than that before it. An empty packet ends where it starts. After a FIN, the reach counts from the number that follows it.
- Any other acknowledgment of bytes that were sent is believed. Within reach, the box doesn't tell forged packets from real ones.
- A packet is refused, and changes nothing, if it needs a SYN that hasn't passed, is the SYN of another connection, acknowledges bytes that were never sent, or is stray. Stray is only given as the reason if no other applies.
