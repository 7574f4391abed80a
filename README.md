# inflight

This Stet package replaces names in a TCP-like connection while its packets pass by. A site that has moved, for example, can use it to turn `old.example` into `listings.new.example` in every page on its way to a client, even when the name is split between two packets.

Replacements change the stream's length, so the two ends disagree on how the bytes are numbered. The package's `Middlebox`, or *box*, sits between them. It keeps a *ledger* of its edits, and translates sequence numbers, acknowledgments and windows so that neither end notices.

The packets are simulated, and the package does no input or output. You give the box each packet, and it gives you the ones to send in its place.

## A first example

Add the package to your project with `stet add PATH/TO/inflight travel/inflight`. Then save this as src/main.stet, and run it with `stet run src/main.stet`.

```stet
import travel/inflight { Middlebox, Packet, Rules, Side }

fn main() {
  rules = Rules.new([("old.example", "listings.new.example")])
  var box = Middlebox.new(from_server: rules)

  // The box learns each side's numbering and window from the handshake.
  box.pass(:client, Packet { kind: :syn, seq: 99, window: 1000 }, _ => {})
  box.pass(:server, Packet { kind: :syn, seq: 499, ack: 100, window: 1000 }, _ => {})

  // The server sends a name in two packets.
  relay(edit box, :server, Packet { seq: 500, ack: 100, window: 1000, payload: "see old.ex" })
  relay(edit box, :server, Packet { seq: 510, ack: 100, window: 1000, payload: "ample" })

  // The client acknowledges all but the last byte that it got, and then that one too.
  relay(edit box, :client, Packet { seq: 100, ack: 523, window: 1000 })
  relay(edit box, :client, Packet { seq: 100, ack: 524, window: 1000 })
}

fn relay(edit box: Middlebox, sender: Side, packet: Packet) {
  box.pass(sender, packet, out => send(sender, out)) catch e { Console.print("dropped: {e}") }
}

// A real program would send the packet on to the other side.
fn send(sender: Side, packet: Packet) {
  match sender {
    :server => Console.print("the client gets '{packet.payload.utf8_lossy()}' at {packet.seq}")
    :client => if packet.ack is some(ack) { Console.print("the server gets ack {ack}") }
  }
}
```

It prints:

```text
the client gets 'see ' at 500
the client gets 'listings.new.example' at 504
the server gets ack 504
the server gets ack 515
```

The box holds "old.ex" back until it knows whether that's a name. The name is at 504..515 for the server, and its replacement is at 504..524 for the client. The server isn't told that the name has arrived until the client has all of the replacement.

For a longer trace, with a lost packet, run `stet run demo/main.stet` in this folder.

## Words that this page uses

Each direction of a connection has a *sender* and a *receiver*.
- The *offer* is the window that the box gives the sender. It's usually smaller than the receiver's window, to leave room for names to grow.
- A byte is *taken in* when the box reads it. That only happens in order, and inside the offer.
- A byte is *held* if it has been taken in but can't leave yet, because it may be part of a name.
- A byte is *early* if it arrives after a gap, while one before it is still missing. The box can *keep* early bytes until the gap is filled.
- A byte is *confirmed* when the receiver has acknowledged all that it became.
- A *probe* is an empty packet with an old number, which TCP sends to draw an acknowledgment.

## The calls

| Call | What it does |
|-|-|
| `Rules.new(pairs)`, `Rules.from_bytes(rules)` | Compiles the names and their replacements, for any number of boxes to share. It fails if a name is empty or repeated, or if they total more than 1 GiB. |
| `Middlebox.new(from_client, from_server, max_payload, acknowledge_held, max_early)` | Makes the box for one connection. By default a direction has no rules, payloads are split at 1460 bytes, held bytes aren't acknowledged, and early bytes are dropped. |
| `box.pass(sender, packet, send)` | Translates a packet, and calls `send` with each packet that should leave. It fails with a `Refusal` if the packet doesn't fit the connection. |
| `box.stop_editing(sender)` | Leaves the names as they are in the rest of what that side sends. |
| `box.held(sender)` | Returns that side's held bytes. |
| `box.pending_edits(sender)`, `box.kept_early(sender)` | Count the entries in that side's ledger, and the early bytes that are kept. |
| `box.is_finished()` | Says whether both FINs have been acknowledged. |

Where names overlap, the one that starts first wins, and then the longest. Replacements aren't searched again. [NOTES.md](NOTES.md) has the finer rules.

## What's left to you

- **Pass every packet through the box,** in both directions. If one is refused, drop it and carry on.
- **Choose names that are safe to replace anywhere.** They match as exact bytes, so `gold.example` contains `old.example`, and `OLD.example` doesn't. Lengths such as Content-Length aren't mended.
- **Cap the offer if you write it to a 16-bit field.** It can be larger than the receiver's window.
- **Drop the box of a connection that's reset.** A reset never makes `is_finished` true.
- **Make a new box if a handshake starts over with a new number.** The old one refuses that SYN as `different_connection`.
- **Don't let a message end with the start of a name, if its sender then waits for a reply.** Held bytes wait for more bytes or the FIN, however long that takes. With a rule for `old.example`, that includes the "o" of a last "hello".
- **Keep forged packets out.** The box refuses a packet as `stray_packet` if its number is far from the next one that's needed. A forged packet that's close enough is believed, and its acknowledgment can lose data and hang the connection.
- **Limit the windows if memory matters.** Only the receiver's window limits the size of the ledger, so lower each packet's `window` before you pass it.

## Acknowledging held bytes

```stet
var box = Middlebox.new(from_server: rules, acknowledge_held: true)
```

**Turn this on if either end behaves like real TCP.** Such a sender repeats only its first unacknowledged packet, or waits for an acknowledgment before it sends more. With the setting off, it can hang for good on a packet that ends in the start of a name, since it's never told that those bytes arrived.

With it on, each side's held bytes are acknowledged once all before them is confirmed. The sender won't repeat them, so the box sends whatever they became with each later payload or FIN that follows no gap, while the receiver lacks it and has room. The last byte of a name still waits for its entire replacement.

The cost is that those bytes may be sent several times over. The sender may also believe that they've arrived while they're still held, and they're lost if the connection is then reset or goes quiet. They're always fewer than the longest name has, but the setting doesn't release them any sooner.

**Such a sender can still stall if one name holds another before its own last byte,** as `old.example.org` holds `old.example`. If a packet ends in "old.example.o", the acknowledgment has to stop before the shorter name's last byte.

## Keeping early bytes

```stet
var box = Middlebox.new(from_server: rules, max_early: 256 << 10)
```

By default, one lost or overtaken packet makes the sender repeat all that was behind it. With `max_early`, the box keeps up to that many early bytes for each direction, and an early FIN, if they're inside the offer. They leave with the packet that fills the gap. Until then they aren't acknowledged, so the sender still gets its duplicate acknowledgments.

A good limit is the largest window that your receivers advertise. If packets are only ever swapped, a few packets' worth will do. Over the limit, the bytes furthest along are dropped, and the sender repeats them. "Speed and memory" says what a limit can cost.

## Stopping the editing

```stet
box.stop_editing(:server)
```

Call this when what a side sends stops being text, as when a tunnel or a signed archive begins. Its later bytes pass as they are, none of them is held, and its offer no longer leaves room for growth. The call is for one side, so a tunnel needs two. It may come at any time, sends nothing and can't be undone. **Keep passing every packet through the box,** since the two ends no longer agree on the numbers.

**Editing stops after the last byte that was taken in.** So make the call after you've passed the last of the text, and before you pass what follows. If one packet has both, pass it as two. Take care with packets that are out of order:
- Text that was early or past the offer hasn't been taken in, even if it's kept, so it will pass unedited.
- Kept bytes are taken in with the packet that fills their gap. So if bytes that mustn't be edited arrive while some of the text is still missing, drop them.

A whole name among the bytes that are held at the call is still replaced, but they can't join later bytes to make one. They leave with the next payload or FIN that reaches their end with no gap before it.

## Boxes in a row

Each box in a row has its own rules and settings. One box's `send` may call the next one's `pass`. Catch the second box's `Refusal` there, since the first has changed by then.

Each box shrinks the window, and while one holds the start of a name, the sender may move by as little as a byte for each round trip. So one box with all the rules is faster if windows are small or replacements are long. A row hangs if one box deletes 1 GiB or more from the middle of a name that the next one holds.

## Speed and memory

To time downloads of 512 MiB, run `stet build bench/main.stet -o tmp/bench && tmp/bench`. These speeds are from one core of a noisy machine, with packets of 1460 bytes.

| Page | GB/s |
|-|-:|
| 3 names, none in the page | 3.5 to 5 |
| 3 to 20 names, one in every 300 bytes | 1.5 to 2 |
| 3 names, and nothing else | 0.45 |
| 10,000 names, one in every 300 bytes | 0.33 |
| A long name that nearly matches at every byte | 0.08 |

A million early packets of one byte each take 0.2 s to 1 s, depending on their order.

A box stores no payload for retransmissions. It has scratch space for one packet, and otherwise these take memory:
- **Rules** take about 35 bytes for each byte of a name, and 1 KiB wherever names part ways. A million host names took 1.3 GB.
- **The ledger** takes 40 bytes for each unconfirmed edit, and as much for each name that's held at a stop. With 100 MB of replacements unacknowledged, it took about 200 MB.
- **Kept bytes** take 1.5 bytes each in full packets, and up to about 80 in packets of one byte. Gaps take nothing. So **two hostile ends can make a box use about 160 times `max_early`.** That's 40 MiB for the limit above, where ordinary packets take at most 0.75 MiB.
- **Filling a gap** costs what one packet with all of those bytes would, and the box keeps that scratch space. For a page of nothing but `old.example`, the peak was 8 bytes for each kept byte. It's higher for names that are shorter or grow more.

## What's proved

These hold for any names, packets, cuts, order and settings, and for a stop at any time. The numbers are those of the rules in [NOTES.md](NOTES.md), which also says which acknowledgments and windows the box doesn't take.

- **The receiver gets the right bytes (1, 2, 10).** Each payload and FIN is where it would be if the names were replaced in the whole stream, up to any stop. This supposes that the sender doesn't contradict itself at unacknowledged numbers, and numbers each packet within 2 GiB of the last confirmed byte.
- **A name's last byte is never acknowledged before its entire replacement is (3).** Only confirmed bytes are acknowledged, except that with `acknowledge_held` on, held bytes are acknowledged and later sent as "Acknowledging held bytes" says.
- **Only the start of a longer name is held (4),** and nothing is once the FIN is taken in.
- **Other bytes don't wait.** If they're inside the offer and follow no gap, they're sent at once, provided that the receiver lacks them and has room. That goes for retransmissions too, in which a name's first byte brings its replacement.
- **Confirmed edits are forgotten (5).**
- **No payload goes past the receiver's window (6),** or is larger than `max_payload`.
- **Early bytes are kept as far as the offer and `max_early` allow (8),** and are taken in with the packet that fills their gap (9).
- **A stop falls after the last byte that was taken in, and lasts.** No later byte is held. Once the earlier ones are released and fit the receiver's window, the sender is offered all the room that's left.
- **An open window leaves the sender room for the next byte that's needed,** unless the box has already acknowledged it. A receiver that acknowledges nothing new can have its window filled from the bytes so far, or else the sender gets room for one more.
- **Duplicate acknowledgments stay duplicates,** which TCP needs to retransmit without a timeout. NOTES.md gives the exceptions, under "The offer".
- **A new acknowledgment or window is passed on** with a number in the receiver's window or at its end, unless it came on a SYN, a reset or a probe.
- **SYNs and resets stay what they are,** and nothing else becomes one. A SYN keeps its number.
- **A refused packet changes nothing and sends nothing (11).** Only the four reasons in NOTES.md refuse one, and they always do.
- **`is_finished` is true, and rules are refused, just when the table of calls says.**

### Where the proofs stop
- They don't say that a stream gets through. It can hang in the ways that this page warns of.
- If `send` fails, nothing wrong leaves, but that call may not take in, release or send all that it should. The sender then has to repeat those bytes, including any kept ones that its packet reached.
- While a side is edited, its offer is only proved to have the least room that's given above, and to reach at most 1 GiB past the confirmed bytes.
- They say nothing of a call that panics or never ends, or of a stream of more than 256 TiB. Indexes and arithmetic are checked at run time where the compiler hasn't proved them safe.
- They're checked for the `send` closures in this package, including one in [proved.stet](proved.stet) that fails after any number of packets. They suppose that `send` doesn't itself call `pass`.

## What's only tested

The tests use examples, a plain model that replaces names in a whole stream, and two hosts that talk over a network that loses, repeats and reorders packets.
- The whole stream gets through, even with a window of one byte, for the senders that rule 7 describes. That's tested for rows of up to four boxes.
- The offer is small enough for the edited bytes to fit, unless the stream needs more to move, and large enough to be of use. After a stop, it counts held bytes as just what they'll become.
- With `acknowledge_held` on, the offer ends where it would with it off, and no byte leaves twice in one call.
- Keeping an early byte changes no probe, acknowledgment or window. Kept bytes take the time and memory given above, and `kept_early` is their exact number.
- Memory stays bounded (5), and every byte is right, in a stream of over 4 GiB whose numbers wrap.
- Junk at acknowledged numbers changes nothing about which bytes leave (10).
- Retransmitting only a later part of a name sends its replacement again.
- Resets, probes and lone acknowledgments have exactly the right sequence numbers.
- A refusal gives the right reason, and hostile packets can't cause a panic.
