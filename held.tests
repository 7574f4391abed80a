// A box that acknowledges held bytes is compared, packet by packet, with the model and with a box
// that doesn't. The server's packets are cut anywhere, and the client's windows are arbitrary.
import random
import ./connection { box_for_download }
import ./inflight { Kind, Middlebox, Packet }
import ./model

// A text with junk in place of the bytes before an offset.
fn spoiled(text: [u8], end: Int) -> List<u8> {
  List.filled_by(text.size, at => if at < end { ~text[at] } else { text[at] })
}

// Passes a part of the server's text, and returns the offsets of the bytes and the FIN that leave.
fn serve_part(edit box: Middlebox, text: [u8], start: Int, end: Int, edited: [u8]) -> List<Int> {
  var offsets = List<Int>()
  kind = if end == text.size { Kind.fin } else { Kind.plain }
  box.pass(:server, Packet { kind, seq: u32(start), window: 0, payload: text[start..end] }, out => {
    for k, byte in out.payload {
      expect byte == edited[out.seq + k]
      offsets.push(out.seq + k)
    }

    if out.kind is :fin { offsets.push(out.seq + out.payload.size) }
  })

  offsets
}

// Passes the client's acknowledgment, and returns the server's, and where its window ends.
fn acknowledge(edit box: Middlebox, ack: Int, window: Int) -> (Int, Int) {
  var told = (0, 0)
  box.pass(:client, Packet { seq: 1, ack: u32(ack), window }, out => {
    number: Int = out.ack else panic("the acknowledgment was left out")
    told = (number, number + out.window)
  })

  told
}

test "the setting changes only the acknowledgment, and what's sent to answer for it" (seed: u64) {
  var rng = random.new(seed)
  pairs = model.random_pairs(edit rng)
  text = model.random_stream(edit rng, pairs, 30)
  var tokens = model.tokens(pairs, text)
  var edited = model.output(tokens, 0, text.size)
  (may_stop, sends_junk) = (each(false, true), each(false, true))

  var on = box_for_download(pairs, server_seq: 0, acknowledge_held: true)
  var off = box_for_download(pairs, server_seq: 0)
  var received = 0, settled = 0, sent = 0, acked = 0, window_end = 0
  var told = 0, confirmed = 0, offered_end = 0, has_stopped = false
  for _ in 0..200 {
    if may_stop and not has_stopped and rng.chance(0.03) {
      on.stop_editing(:server)
      off.stop_editing(:server)
      has_stopped = true
      tokens = model.tokens_with_stop(pairs, text, received)
      edited = model.output(tokens, 0, text.size)
    }

    if rng.chance(0.5) {
      acked = if rng.chance(0.5) { sent } else { rng.between(acked, sent) }
      window_end = acked + rng.below(if rng.chance(0.3) { 4 } else { 100 })
      (confirmed, offered_end) = acknowledge(edit off, acked, window_end - acked)
      told = max(told, confirmed)
      if acked >= model.output(tokens, 0, settled).size {
        told = max(told, settled + model.name_free_size(pairs, text[settled..received]))
      }

      expect acknowledge(edit on, acked, window_end - acked) == (told, max(offered_end, told))
      continue
    }

    start = rng.between(max(received - rng.below(10), 0), min(received + 1, text.size))
    end = min(start + 1 + rng.below(6), text.size)
    var due = Set.of(serve_part(edit off, text, start, end, edited))
    if start <= received {
      if end >= received {
        received = max(received, min(end, offered_end))
        holds_none = has_stopped or received == text.size
        settled = if holds_none { received } else { model.settled_size(pairs, text[..received]) }
      }

      // Whatever the acknowledged bytes became is due too, as far as it's decided and fits.
      if confirmed < told {
        owed_end = model.output(tokens, 0, min(told, settled)).size
        for at in acked..min(owed_end, window_end) { due.add(at) }

        // The other box has to have sent those bytes, or it would refuse their acknowledgment.
        // It's given no held bytes, since after a stop that could release them.
        _ = serve_part(edit off, text, confirmed, min(min(told, settled), text.size - 1), edited)
        expect off.held(:server) == text[settled..received]
      }
    }

    // Each byte leaves once, and in order, whatever the packet has at acknowledged numbers.
    offsets =
      serve_part(edit on, spoiled(text, if sends_junk { told } else { 0 }), start, end, edited)
    expect offsets == due.keys().sorted() and on.held(:server) == text[settled..received]
    if offsets.last() is some(last) { sent = max(sent, last + 1) }
  }
}
