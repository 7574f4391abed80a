# inflight

A Stet package for a middlebox that replaces names in a TCP-like connection as its packets pass, even when a name is split between packets. It keeps a ledger of how each edit shifted the byte numbering, and translates sequence numbers, acknowledgments and windows through it, so that neither end notices the changed lengths.

It works on simulated packets, and does no input or output. You give it each packet, and it gives you the ones to send in its place.

## Using it

Add it to your project with `stet add PATH/TO/inflight travel/inflight`.

```stet
import travel/inflight { Middlebox, Packet, Rules }

fn main() {
  rules = Rules.new([("old.example", "listings.new.example")])
  var box = Middlebox.new(from_server: rules)

  // The box learns each side's numbering and window from the handshake.
  box.pass(:client, Packet { kind: :syn, seq: 99, window: 1000 }, _ => {})
  box.pass(:server, Packet { kind: :syn, seq: 499, ack: 100, window: 1000 }, _ => {})

  box.pass(:server, Packet { seq: 500, ack: 100, window: 1000, payload: "see old.ex" }, to_client)
  box.pass(:server, Packet { seq: 510, ack: 100, window: 1000, payload: "ample" }, to_client)
  box.pass(:client, Packet { seq: 100, ack: 523, window: 1000 }, to_server)
  box.pass(:client, Packet { seq: 100, ack: 524, window: 1000 }, to_server)
}

fn to_client(packet: Packet) { Console.print("seq {packet.seq} '{packet.payload.utf8_lossy()}'") }

fn to_server(packet: Packet) {
  if packet.ack is some(ack) { Console.print("ack {ack}") }
}
```

The name is at 504..515 for the server, and its replacement at 504..524 for the client. So this prints:

```text
seq 500 'see '
seq 504 'listings.new.example'
ack 504
ack 515
```

| Call | What it does |
|-|-|
| `Rules.new(pairs)`, `Rules.from_bytes(rules)` | Compiles the names and their replacements, for any number of connections to share. Fails if a name is empty or repeated, or if they total more than 1 GiB. |
| `Middlebox.new(from_client, from_server, max_payload, acknowledge_held, max_early)` | Makes the state of one connection. By default a direction isn't edited, payloads are split at 1460 bytes, held bytes aren't acknowledged, and bytes that arrive ahead of a gap are dropped. |
| `box.pass(sender, packet, send)` | Translates a packet, and calls `send` with each result. Every packet of the connection has to go through it, in both directions. If it fails with a `Refusal`, catch that, drop the packet and carry on. |
| `box.stop_editing(sender)` | Leaves the names as they are in the rest of what that side sends. |
| `box.held(sender)`, `box.pending_edits(sender)` | The bytes that are held back, and the number of entries in the ledger. |
| `box.kept_early(sender)` | The number of bytes that are kept because they arrived ahead of a gap. |
| `box.is_finished()` | Whether both FINs have been acknowledged. |

Names match as exact bytes. Where they overlap, the one that starts first wins, and then the longest. Replacements aren't searched again.

A possible partial match is held until the next bytes or the FIN decide it. So if a sender waits for a reply, its message mustn't end with the start of a name, even one letter of it. [NOTES.md](NOTES.md) says more on that, and on windows, probes and resets.

A plain packet or FIN is refused as `stray_packet` if it's numbered beyond its side's *reach* of the next byte that the box needs. The reach is 65,535 plus the largest window that the side has been offered, both ahead and behind. **A forged packet within reach is still believed,** and its acknowledgment can lose data and hang the connection.

## Acknowledging held bytes

```stet
var box = Middlebox.new(from_server: rules, acknowledge_held: true)
```

**Turn this on if either end behaves like real TCP:** if after a timeout it repeats only its first unacknowledged packet, or if it waits for an acknowledgment before it sends more. With the setting off, such a sender can hang for good on a packet that ends in the start of a name, since it's never told that those bytes arrived.

With it on, held bytes are acknowledged once the receiver has acknowledged all that comes before them. In the example above, an acknowledgment of "see " before "ample" came would tell the server 510. The box then answers for those bytes, and sends whatever they became with each later payload or FIN, until the receiver has acknowledged it. A name counts as acknowledged when its last byte is, and that still waits for the entire replacement.

**What it costs.** The sender may believe that bytes have arrived while they're still held, and they never will if the connection is reset or goes quiet. That's always fewer bytes than the longest name has. They may also be sent several times over, once with each packet that passes before the receiver acknowledges them.

**Its limit.** Where one name holds another before its own last byte, as `old.example.org` holds `old.example`, such a sender can still stall. If a packet ends in "old.example.o", the acknowledgment has to stop before the shorter name's last byte. Nor does the setting release anything sooner: the "o" of a last "hello" is acknowledged, but still waits for more bytes or the FIN.

## Keeping early bytes

```stet
var box = Middlebox.new(from_server: rules, max_early: 256 << 10)
```

A byte is early if it arrives while one before it is still missing. By default it's dropped, so one lost or overtaken packet makes the sender repeat all that was behind it. With `max_early`, the box keeps up to that many early bytes for each direction, and an early FIN, if they're inside the window that the sender was offered. They leave with the packet that fills the gap, as if it had carried them. Until then they aren't acknowledged, and the sender still gets its duplicate acknowledgments.

**Choosing the limit.** Use the largest window that your receivers advertise. A sender can have a whole window in flight behind one lost packet, and a higher limit is never reached. If packets are only ever swapped, a few packets' worth will do. Any limit is safe: over it, the bytes furthest along are dropped, and the sender repeats them.

**What it costs.** Memory is only taken for bytes that are kept, whatever the limit or the width of a gap.

| Early packets | Memory for each kept byte |
|-|-:|
| Of 1460 bytes | 1.5 bytes |
| Of one byte each, which is the worst case | up to about 80 bytes (50 to 70 were measured) |

So **at worst a connection's kept bytes take about 160 times its limit**, if both ends are hostile. That's 40 MiB for the limit above, where ordinary packets take at most 0.75 MiB.

Filling a gap also costs what one packet with all of those bytes would: a copy of them during that call, and the scratch space and ledger entries that are described below. The scratch space stays with the connection. For a page of nothing but `old.example`, the peak was 8 bytes for each kept byte, and it's higher for names that are shorter or grow more.

A million early packets of one byte each take 0.2 s in rising or falling order, and 1 s if they're shuffled.

## Stopping the editing

```stet
box.stop_editing(:server)
box.pass(:server, Packet { seq: 515, ack: 100, window: 1000, payload: "old.example" }, to_client)
```

At the end of the first example, this prints `seq 524 'old.example'`.

**Call it when what a side sends stops being text:** when the connection turns into a tunnel, or the download of a signed archive begins. Replacing a name would ruin those bytes, and a window that allows for names to grow would slow them for nothing. After the call they pass as they are, and none of them is held. From the receiver's next acknowledgment, the sender is offered all the room that the receiver has.

The call is for one side, so a tunnel needs it for both. It sends nothing, can't fail and can't be undone. It may come at any time, even before the handshake, and a second call changes nothing. **Keep passing every packet through the box,** since the two ends no longer agree on the numbers.

**Where it takes effect.** Editing stops after the last byte that the box has taken in. So make the call after you've passed the last of the text, and before you pass what follows. If one packet has both, pass it as two, with the call in between. Bytes that came after a gap or past the offered window haven't been taken in, even if they're kept, so they'll pass unedited. Kept bytes are taken in with the packet that fills their gap, so drop any that mustn't be edited if they arrive while some of the text is still missing.

Bytes that are held at the call are decided as a FIN would decide them: a whole name among them is replaced, but they can't join later bytes to make one. They stay held until a payload or FIN reaches their end with no gap before it, and leave with it. Until then, each name among them takes 40 bytes.

## Boxes in a row

Each box in a row has its own rules and settings. One box's `send` may call the next one's `pass`, and should catch its `Refusal` there. A box that holds the start of a name looks like a receiver that acknowledges nothing new, so the box before it then lets the sender go on, by at least a byte for each round trip. Each box shrinks the window that it's given, so one box with all the rules is faster if the windows are small or the replacements are long. No window is over 1 GiB, so a row still hangs if one box deletes that much from the middle of a name that the next one holds.

## Demo and benchmark

    stet build demo/main.stet -o tmp/demo && tmp/demo      # traces a split name, a loss and a retransmission
    stet build bench/main.stet -o tmp/bench && tmp/bench   # times downloads of 512 MiB

On one core of a noisy machine, in packets of 1460 bytes:

| Page | GB/s |
|-|-:|
| 3 names, none in the page | 3.5 to 5 |
| 3 to 20 names, one in every 300 bytes | 1.5 to 2 |
| 3 names, and nothing else | 0.45 |
| 10,000 names, one in every 300 bytes | 0.33 |
| A long name that nearly matches at every byte | 0.08 |

A connection keeps 40 bytes for each unconfirmed edit, and scratch space for one packet's matches and edited bytes. It stores no payload for retransmissions, not even held bytes that it has acknowledged, which it reads from the name that they begin. Only the receiver's window limits the number of edits, and 100 MB of unacknowledged replacements took about 200 MB. To allow less, lower each packet's `window` before you pass it. Rules take about 35 bytes for each byte of a name, and 1 KiB wherever names part ways, which came to 1.3 GB for a million host names.

## What's proved and what's tested

The rules below are **proved** of each call of `Middlebox.pass`, for any names, packets, cuts, order and settings, and a stop at any time. The numbers are those of the rules in [NOTES.md](NOTES.md).

The *offer* is the window that the box gives the sender. A byte is *taken in* when the box reads it in order, and *confirmed* when the receiver has acknowledged all that it became. An acknowledgment and its window *count* unless a higher one has already passed, or they're on a reset or a late SYN.

- **The right bytes (1, 2, 10).** Every payload that leaves is a part of what replacing the names in the whole stream gives, at the sequence number that it has there, and a FIN only comes at its end. After `stop_editing`, that's the stream up to the stop with its names replaced, and then the rest just as it was sent. So a retransmission has the same bytes at the same numbers, however it's cut. That holds whatever a packet has at numbers that the box has acknowledged. It supposes that the sender doesn't contradict itself at any others, and numbers each packet within 2 GiB of the last confirmed byte.
- **No early acknowledgment (3).** A name's last byte is never acknowledged before its entire replacement is. With `acknowledge_held` off, nor is any other byte of it: only confirmed bytes are acknowledged, and never held ones. With it on, the acknowledgment may go further, but by less than the longest name's length, and never over a whole name.
- **Held bytes are acknowledged, with `acknowledge_held` on.** Once all before them is confirmed, the sender's acknowledgment covers the held bytes, stopping before the last byte of any whole name among them. It goes ahead in no other case, and never goes backward. NOTES.md has the exceptions for acknowledgments that don't count.
- **The box answers for held bytes that it has acknowledged.** Each payload or FIN that doesn't follow a gap also sends all that they became, as far as that's decided, unacknowledged and inside the receiver's window. So does a probe while the offer is zero.
- **Only a partial match is held (4).** Held bytes are the last ones taken in, and are the start of a longer name. None are held once the FIN is taken in.
- **Other bytes don't wait.** New bytes are taken in if they're inside the offer, with no gap before them. All that such a packet brings or releases, other than held bytes, is sent in that call, if the receiver has room and hasn't acknowledged it. So is a retransmission, in which a name's first byte brings its replacement.
- **A stop lasts, and nothing after it is held (1, 4).** No packet makes, moves or undoes a stop. The first payload or FIN to reach the end of the held bytes with no gap before it releases them all, and nothing else releases any. Once none are held, each window that counts and has room for all the bytes so far is offered in full.
- **Early bytes are kept (8).** No more are ever kept than `max_early`, and with 0 not even a FIN is. Each early byte inside the offer is kept, unless the limit is used up by bytes before it, and so is the lowest early FIN up to the offer's end. Nothing else is, and nothing from a SYN or a reset. They stay until a packet reaches them, the offer is taken back from them, the stream ends, or earlier bytes need their room.
- **They leave when the gap is filled (9).** A packet that doesn't follow a gap is treated as bringing the kept bytes that it reaches, up to the next gap, and the FIN if they reach it. So those are taken in and sent in that call, as above. Whatever is still kept has a missing byte before it.
- **Confirmed edits are forgotten (5).** Each acknowledgment that counts takes every edit whose replacement it covers out of the ledger.
- **Nothing past the window (6).** No payload is larger than `max_payload`, or has a byte past the receiver's last window that counts.
- **New acknowledgments and windows are passed on.** Unless it came on a SYN, a reset or a probe, each leaves in a packet that's numbered within the receiver's window or at its end, as the box last heard of that window.
- **Duplicate acknowledgments stay duplicates.** If the receiver repeats its acknowledgment and window while bytes that have left are unacknowledged, and the sender's acknowledgment is unchanged, so is its window. TCP needs that to retransmit without a timeout. It doesn't apply once the box has taken in all that was offered, or after a stop.
- **Kinds are kept.** A SYN stays a SYN with the same number, a reset stays a reset, and nothing else becomes either.
- **Refusals (11).** A packet is refused for just the four reasons in NOTES.md, and then nothing changes and nothing is sent. An acknowledgment may go up to the end of the furthest packet that has left, or would have if `send` hadn't failed.

These are **proved** too:
- Each open window that counts leaves the sender room for the next byte that's needed, unless the box has already acknowledged that byte.
- If its acknowledgment is nothing new, it leaves the sender room for all that it takes to fill that window from the bytes so far, and for one more byte if they don't fill it.
- `stop_editing` only marks the stop, after the last byte that was taken in from that side. A second call changes nothing.
- `is_finished` is true just when both edited streams and their FINs have been acknowledged.
- `Rules.new` and `Rules.from_bytes` refuse just the rules that the table above says they do.

The proofs cover the whole way from compiling the names to numbering the packets. [replacing.stet](replacing.stet) defines what replacing means, terms/ has the other words that the claims use, and proofs/ has the reasons. They stop here:
- They don't say that a stream gets through. It can hang, as "Acknowledging held bytes" and "Boxes in a row" describe.
- If `send` fails, nothing wrong leaves, but that call may not take in, release or send what the rules say. The sender then has to repeat those bytes, including any kept ones that its packet reached.
- While a side is edited, its offer is only proved to have the room that's given just above. The rules on bytes inside the offer would hold however small it was. No offer ever reaches more than 1 GiB past the confirmed bytes.
- They say nothing of a call that panics or never ends, or of a stream of more than 256 TiB.
- They're checked for the `send` closures in this package, including one in [proved.stet](proved.stet) that fails after any number of packets. They suppose that `send` doesn't itself call `pass`. If yours does, on a second box, catch that box's `Refusal` inside it, since the first box has changed by then.

These are **only tested**, against a plain model that replaces names in the whole stream, between two hosts that talk at once over a network that loses, repeats and reorders packets, and on examples:
- The whole stream gets through in the end, even with a window of one byte, if the sender retransmits all that's unacknowledged (7). That's tested for rows of up to four boxes, with any rules and settings. Through one box with `acknowledge_held` on, and short of its limit, it also does if the sender repeats only its first unacknowledged packet, or waits for each acknowledgment.
- With the setting on, the offered window ends where it would with it off, and no byte leaves twice in one call.
- With `max_early`, the very same packets leave as from a box without it that's given the joined packets. So keeping a byte changes no probe, acknowledgment or window.
- Kept bytes take the time and memory given above, and `kept_early` is their exact number.
- Memory stays bounded (5). The ledger stays small, and every byte is right, in a stream of over 4 GiB whose numbers wrap.
- The offered window is small enough for the edited bytes to fit the receiver's, unless the stream needs more to move, and large enough to be of use. After a stop, it counts held bytes as just what they'll become.
- Junk at acknowledged numbers changes nothing about which bytes leave (10).
- Retransmitting only a later part of a name sends its replacement again.
- Resets, probes and lone acknowledgments have exactly the right sequence numbers.
- A refusal gives the right reason.
- Hostile packets can't cause a panic.

Indexes and arithmetic are **checked at run time** where the compiler hasn't proved them safe.
