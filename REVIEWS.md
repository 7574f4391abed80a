# Reviews

## 2027-01-08, at 5cdb761

**No bug was found.**

### What was tried
All of it went through the public calls, from a caller that isn't committed.
- README.md's first example, and the six cases in the ticket for `stop_editing`.
- 6,600 two-way connections, against a newly written model. The hosts reassemble, ignore old packets and stale windows, shrink their windows, probe with a byte, and send keepalives with a junk byte. Runs mixed loss, repeats, reordering, wrapping numbers, binary, nested and deleted names, windows down to 1 byte, every setting, and either stops or a failing `send`. Every stream arrived exactly, and no name was acknowledged early. Senders that README.md says can stall were tried apart (1 and 2 below).
- 3.6 million hostile packets that contradict each other. None caused a panic.
- 5 GiB in whole windows of 1 GiB, each kept behind a gap (9 s). 8,000 nested names in both orders (3 s). A name of 10 MB, a byte at a time (3 s). A million unconfirmed edits, with swaps and retransmissions (2.5 s). A million early packets, each cut to one byte (46 MiB). 100,000 boxes that share 10,000 rules (69 MiB).

### For the owner to decide
Each of these was seen, and follows from README.md or NOTES.md, but could hurt a user. The worst come first. They start after README.md's handshake, with its rule, unless they say otherwise.

1. **The end of a message can be held for good.** The server sends "hello" and waits for a reply. The client gets "hell". By default the server is told 504 however often it repeats the "o". With `acknowledge_held` it's told 505, so it believes that all has arrived, and a reset then loses the "o". `stop_editing` doesn't free it either, and nor do the acknowledgments and probes after that. Should a caller be able to release held bytes?
2. **Two ordinary rules can stall a real TCP sender, even with `acknowledge_held`.** With rules for `old.example` and `old.example.org`, the server sends "old.example" at 500. It's told 510, repeats the "e", and is told 510 again. Nothing reaches the client until it sends more.
3. **A stop can fall in the wrong place, with no warning.** "old.example\n" comes at 504, after a lost "see ". The caller has now passed the last of the text, and stops. Both are sent again, and the name arrives unedited. The other way round, with `max_early`: binary "\0old.example\0" comes at 504, then the text "ok\r\n" at 500, and then the stop. The binary bytes leave edited. No call says how far the box has taken in. Should a stop take a sequence number?
4. **One stray packet can lose data and hang the connection.** "see old.example " leaves the box and is lost. A packet from the client's side, numbered 2,000,000,000, acknowledges 525. The server's TCP would ignore that number, but the box changes it to 100 and tells the server 516. The client's real acknowledgments of 500 then count as overtaken, and a retransmission sends nothing.
5. **Names are matched with no regard for what's around them.** `gold.example` becomes `glistings.new.example`, and `OLD.example` is missed. A body of "old.example" grows to 20 bytes under its `Content-Length: 11`. README.md doesn't warn of such lengths.
6. **A sender can slip a name through.** It sends "xxxxxxxxxxx" at 500, and then "old.example" at 500, which leaves unedited.
7. **One long replacement slows every edited stream.** If `old.example` becomes 4,000 bytes, a window of 65,535 is offered as 180, even if the name never comes.
8. **The ends choose how large the ledger gets.** With `a` becoming `b` and a window of 1 GiB, 16 MiB of unacknowledged "a" took 642 MiB. Only a caller that lowers each `window` prevents that.
9. **The offer can be larger than the receiver's window.** With `listings.old.example` becoming `n.example`, and 50 of them in flight, 65,535 is offered as 66,085. A caller that writes it to a 16-bit field has to cap it.
10. **A stale window drops kept bytes.** With 4 early bytes kept, a delayed "500, window 0" comes after "500, window 1000". All 4 are dropped, and have to be sent again.
11. **After a stop, a true reset can miss by the held bytes.** With `acknowledge_held`, the server is told 505 for "hello". After a stop, a late copy of "hello" releases the "o". A reset at 505 then leaves at 504, though the client expects 505. Once the client's acknowledgment has passed, another reset is exact.
