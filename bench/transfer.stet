// A download through a middlebox, on a network that loses nothing.
import inflight { Middlebox, Packet, Rules }

const packet_size = 1460
const window = 256 << 10

// The client's acknowledgments are this many bytes behind, so the ledger has edits in flight.
const ack_lag = 32 << 10

pub data Totals { received: Int = 0, most_pending_edits: Int = 0 }

// Sends a page many times over, and calls `receive` with each payload that the client gets.
pub fn download(rules: Rules, page: [u8], repeats: Int, receive: fn([u8])) -> Totals {
  var box = Middlebox.new(from_server: rules), totals = Totals {}, seq: u32 = 1, packets = 0
  box.pass(:client, Packet { kind: :syn, seq: 0, window }, _ => {})
  box.pass(:server, Packet { kind: :syn, seq: 0, ack: 1, window }, _ => {})

  for repeat in 0..repeats {
    for at in 0..page.size by packet_size {
      payload = page[at..min(at + packet_size, page.size)]
      is_last = repeat == repeats - 1 and at + packet_size >= page.size
      packet = Packet { kind: if is_last { :fin } else { :plain }, seq, ack: 1, window, payload }
      box.pass(:server, packet, out => {
        if out.payload.is_empty() { return }
        if out.seq != u32.wrap(1 + totals.received) { panic("the client's numbering is broken") }
        receive(out.payload)
        totals.received += out.payload.size
      })

      seq = seq +% u32(payload.size)
      totals.most_pending_edits = max(totals.most_pending_edits, box.pending_edits(:server))

      // As TCP does, the client acknowledges every second packet.
      packets += 1
      if packets % 2 == 0 {
        ack = u32.wrap(1 + max(totals.received - ack_lag, 0))
        box.pass(:client, Packet { seq: 1, ack, window }, _ => {})
      }
    }
  }

  totals
}
