// A box whose editing stops at a random moment is compared with the model, packet by packet. The
// server's packets are cut anywhere, and the client's windows are arbitrary.
import random
import ./connection { box_for_download }
import ./inflight { Kind, Middlebox, Packet }
import ./model { Token }

// What the model says of the server's stream. Its bytes are numbered from 0.
data Download {
  pairs: model.Pairs,
  text: List<u8>,
  tokens: List<Token>,
  has_stopped: Bool = false,
  // Original offsets.
  received: Int = 0,
  settled: Int = 0,
  offered_end: Int = 0,
  // Edited offsets.
  sent: Int = 0,
  acked: Int = 0,
  window_end: Int = 0,
}

fn Download.edited(self, end: Int) -> List<u8> { model.output(@tokens, 0, end) }

fn Download.stop(edit self, edit box: Middlebox) {
  box.stop_editing(:server)
  if not @has_stopped { @tokens = model.tokens_with_stop(@pairs, @text, @received) }
  @has_stopped = true
}

// The receiver is due a packet's own bytes and any that it releases, if it lacks them and has room.
fn Download.serve(edit self, edit box: Middlebox, start: Int, end: Int) {
  var due = List<(Int, u8)>()
  if start <= @received {
    first = min(start, @settled)
    if end >= @received {
      @received = max(@received, min(end, @offered_end))
      holds_none = @has_stopped or @received == @text.size
      @settled = if holds_none { @received } else { model.settled_size(@pairs, @text[..@received]) }
    }

    last = min(end, @settled)
    edited = @edited(last)
    size = if first < last { model.output(@tokens, first, last).size } else { 0 }
    for at in max(edited.size - size, @acked)..min(edited.size, @window_end) {
      due.push((at, edited[at]))
    }
  }

  var left = List<(Int, u8)>()
  kind = if end == @text.size { Kind.fin } else { Kind.plain }
  packet = Packet { kind, seq: u32(start), window: 0, payload: @text[start..end] }
  box.pass(:server, packet, out => {
    for k, byte in out.payload { left.push((out.seq + k, byte)) }
  })

  expect left == due
  if left.last() is some((at, _)) { @sent = max(@sent, at + 1) }
}

fn Download.acknowledge(edit self, edit box: Middlebox, ack: Int, window: Int) {
  confirmed = min(model.arrived(@tokens, ack), @settled)
  standing = if ack + window < @window_end { confirmed } else { @offered_end }

  // A receiver that acknowledges nothing new may need the last byte of its window.
  awaited = if ack == @acked { ack + window - 1 } else { ack }
  needed = if awaited < @edited(@settled).size {
    model.arrived(@tokens, awaited)
  } else {
    @received
  }

  @acked = ack
  @window_end = ack + window
  box.pass(:client, Packet { seq: 1, ack: u32(ack), window }, out => {
    expect out.ack == u32(confirmed)
    @offered_end = confirmed + out.window
  })

  if not @has_stopped { return }

  // The offer is just what fits, unless an earlier one or the next byte that's needed goes further.
  fits = model.arrived(@tokens, @window_end) + max(@window_end - @edited(@text.size).size, 0)
  expect @offered_end == max(max(fits, standing), if window > 0 { needed + 1 } else { 0 })
}

test "after a stop, bytes, acknowledgments and windows are just the model's" (seed: u64) {
  var rng = random.new(seed)
  pairs = model.random_pairs(edit rng)
  text = model.random_stream(edit rng, pairs, 30)
  var download = Download { pairs, text, tokens: model.tokens(pairs, text) }

  var box = box_for_download(pairs, server_seq: 0)
  for _ in 0..150 {
    Download { received, sent, acked, .. } = download
    if rng.chance(0.03) {
      download.stop(edit box)
    } else if rng.chance(0.5) {
      ack = if rng.chance(0.5) { sent } else { rng.between(acked, sent) }
      download.acknowledge(edit box, ack, rng.below(if rng.chance(0.4) { 8 } else { 100 }))
    } else {
      start = rng.between(max(received - rng.below(10), 0), min(received + 1, text.size))
      download.serve(edit box, start, min(start + 1 + rng.below(6), text.size))
    }

    expect box.held(:server) == text[download.settled..download.received]
  }
}
