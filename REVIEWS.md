# Reviews

## 2027-01-08, at 5cdb761

**No bug was found.**

### What was tried
All of it went through the public calls, from a caller that isn't committed.
- README.md's first example, and the six cases in the ticket for `stop_editing`.
- 6,600 two-way connections, against a newly written model. The hosts reassemble, ignore old packets and stale windows, shrink their windows, probe with a byte, and send keepalives with a junk byte. Runs mixed loss, repeats, reordering, wrapping numbers, binary, nested and deleted names, windows down to 1 byte, every setting, and either stops or a failing `send`. Every stream arrived exactly, and no name was acknowledged early. Senders that README.md says can stall were tried apart (1 and 2 below).
- 3.6 million hostile packets that contradict each other. None caused a panic.
- 5 GiB in whole windows of 1 GiB, each kept behind a gap (9 s). 8,000 nested names in both orders (3 s). A name of 10 MB, a byte at a time (3 s). A million unconfirmed edits, with swaps and retransmissions (2.5 s). A million early packets, each cut to one byte (46 MiB). 100,000 boxes that share 10,000 rules (69 MiB).

### For the owner to decide
Each of these was seen, and follows from README.md or NOTES.md, but could hurt a user. The worst come first. They start after README.md's handshake, with its rule, unless they say otherwise.

1. **The end of a message can be held for good.** The server sends "hello" and waits for a reply. The client gets "hell". By default the server is told 504 however often it repeats the "o". With `acknowledge_held` it's told 505, so it believes that all has arrived, and a reset then loses the "o". `stop_editing` doesn't free it either, and nor do the acknowledgments and probes after that. Should a caller be able to release held bytes?
2. **Two ordinary rules can stall a real TCP sender, even with `acknowledge_held`.** With rules for `old.example` and `old.example.org`, the server sends "old.example" at 500. It's told 510, repeats the "e", and is told 510 again. Nothing reaches the client until it sends more.
3. **A stop can fall in the wrong place, with no warning.** "old.example\n" comes at 504, after a lost "see ". The caller has now passed the last of the text, and stops. Both are sent again, and the name arrives unedited. The other way round, with `max_early`: binary "\0old.example\0" comes at 504, then the text "ok\r\n" at 500, and then the stop. The binary bytes leave edited. No call says how far the box has taken in. Should a stop take a sequence number?
4. **One stray packet can lose data and hang the connection.** "see old.example " leaves the box and is lost. A packet from the client's side, numbered 2,000,000,000, acknowledges 525. The server's TCP would ignore that number, but the box changes it to 100 and tells the server 516. The client's real acknowledgments of 500 then count as overtaken, and a retransmission sends nothing.
5. **Names are matched with no regard for what's around them.** `gold.example` becomes `glistings.new.example`, and `OLD.example` is missed. A body of "old.example" grows to 20 bytes under its `Content-Length: 11`. README.md doesn't warn of such lengths.
6. **A sender can slip a name through.** It sends "xxxxxxxxxxx" at 500, and then "old.example" at 500, which leaves unedited.
7. **One long replacement slows every edited stream.** If `old.example` becomes 4,000 bytes, a window of 65,535 is offered as 180, even if the name never comes.
8. **The ends choose how large the ledger gets.** With `a` becoming `b` and a window of 1 GiB, 16 MiB of unacknowledged "a" took 642 MiB. Only a caller that lowers each `window` prevents that.
9. **The offer can be larger than the receiver's window.** With `listings.old.example` becoming `n.example`, and 50 of them in flight, 65,535 is offered as 66,085. A caller that writes it to a 16-bit field has to cap it.
10. **A stale window drops kept bytes.** With 4 early bytes kept, a delayed "500, window 0" comes after "500, window 1000". All 4 are dropped, and have to be sent again.
11. **After a stop, a true reset can miss by the held bytes.** With `acknowledge_held`, the server is told 505 for "hello". After a stop, a late copy of "hello" releases the "o". A reset at 505 then leaves at 504, though the client expects 505. Once the client's acknowledgment has passed, another reset is exact.

## 2027-01-08, a second review, at 80b1b65

**Two bugs were found.** Each case starts after README.md's handshake, with its rule, unless it says otherwise.

### Bug 1: a keepalive's junk byte is delivered in place of a held byte
**Input.** `acknowledge_held` is on.
1. The server sends "hello" at 500, and "hell" leaves. The client acknowledges 504, and the server is told 505.
2. The caller calls `stop_editing(:server)`.
3. The idle server sends a keepalive: one junk byte, "\0", at 504. TCP allows that (RFC 1122, 4.2.3.6), since the byte at 504 has been acknowledged.
4. The client acknowledges what it got, and the server sends " world" with its FIN at 505.

**The right answer** is that the client gets "hello world" (rule 1). The box "answers for the held bytes that it has acknowledged", and README.md says that it reads them from the name that they begin, and to turn the setting on for real TCP. The proofs leave out a sender that contradicts itself, but a TCP receiver ignores a byte that it has acknowledged, so this sender has done nothing wrong.

**What it did.** In step 3, "\0" leaves at 504. The client gets "hell\0 world", and both ends believe that all is well.

It needs no stop if the keepalive is delayed: after step 1, the server sends " world" at 505, the "o world" that leaves is lost, and then the keepalive reaches the box. The right bytes leave if the keepalive is empty, if "ol" is held and not just "o", or if the setting is off.

### Bug 2: two boxes in a row can hang, with nothing lost
**Input.** Two boxes have the default settings, and each one's `send` calls the other's `pass`, as README.md allows. The one next to the server has README.md's rule. The one next to the client turns `img.example` into `pictures.new.example`. The client's window is 20, from its SYN on, and it acknowledges all that it gets. The server has "see img.example now" and a FIN to send, and keeps sending all that's unacknowledged and inside its offer.

**The right answer** is that the client gets "see pictures.new.example now" and the FIN. Rule 7 promises that to this sender, "however small the window is". One box with both rules gets the stream through.

**What it did.** The client gets "see " and no more. After 100,000 rounds the server is still told 504 with a window of 10, one byte short of the name's end.

Every window from 1 to 21 hangs. So does one of 65,535, if both replacements are 4,000 bytes long. With `acknowledge_held` on in both boxes, and no name that holds another, none of 1,000 random connections hung.

### What was tried
All of it went through the public calls, from an uncommitted project that got the package by `stet add`.
- 5,000 two-way connections through one box, with handshakes that are lost, repeated or opened from both ends at once, SYNs with payloads or a window of 0, and stops together with a failing `send`. Every stream arrived exactly, and no packet was refused.
- 2,300 like those, without stops, through two or three boxes in a row. Some hung (bug 2). The others arrived exactly.
- Keepalives, resets, duplicate acknowledgments and handshakes that start over, by hand.
- Memory for kept bytes. 10,000 boxes with 1,000 one-byte packets each took 50 bytes for each kept byte, and gave that back when the gap was filled or the offer taken back. 30 million early packets, with gaps that never all close, stayed at 14 MiB.
- 4.8 GB of nothing but deleted names, so that only the sender's numbers wrap. Every acknowledgment was right.
- README.md's demo and benchmark. Both run.

### For the owner to decide
These were seen too, and follow from README.md or NOTES.md. They add to the list above.

12. **A handshake that starts over is refused.** The server's SYN passes the box and is lost. The client repeats its own, and a server that has restarted, or uses SYN cookies, answers with a new number. That's refused as `different_connection`, though the client never saw the first. And if a server still has an old connection, its plain acknowledgment of a new SYN is refused as `no_handshake`, so the client is never prompted to send the reset that would clear it.
13. **A loss after the box may not look like one.** With a window of 65,535, five packets of 1460 bytes pass, and the client acknowledges 500 after each. The server is told 500 with windows of 36,701, 37,358, 38,015, 38,672 and 39,329. TCP only counts an acknowledgment as a duplicate if its window is unchanged (RFC 5681), so these wouldn't start a fast retransmission.
14. **One held byte can double the packets for a round trip.** With `acknowledge_held` and a window of 65,535, "hello" is acknowledged, and the server sends 20 full packets. 40 leave, and 19 of them only repeat the "o". A TCP receiver answers each repeat, which can look like a loss to the sender.
15. **Nothing says that a reset has ended a connection.** After one, `is_finished` stays false, and a new SYN is refused. A caller that only drops finished boxes will keep these for good.
