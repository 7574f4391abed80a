// Downloads more than 4 GiB through a middlebox, so that both numberings wrap and end up more than
// 2^31 apart. Every byte is compared with a plain replacement, and the ledger has to stay small.
import inflight { Rules }
import ../bench/transfer

const name = "old.example"
const replacement = "listings.eu-west.new-platform.travel.example/moved/from/old.example"
const listing = `<a href="http://old.example/rome">An old inn, once at old.exam, by the Tiber</a> `

fn main() {
  page = listing.repeat(10_000)
  expected = page.replace(name, replacement).into_bytes()
  repeats = (4 << 30) / page.size + 100

  // A payload may run on from one copy of the page into the next.
  expected_twice = expected + expected
  var at = 0
  totals = transfer.download(Rules.new([(name, replacement)]), page, repeats, payload => {
    if not expected_twice[at..].starts_with(payload) { panic("the client got the wrong bytes") }
    at = (at + payload.size) % expected.size
  })

  if totals.received != expected.size * repeats { panic("the client didn't get the whole stream") }

  // The 32 KiB that the client hasn't acknowledged and two more packets hold about 280 names.
  if totals.most_pending_edits > 300 { panic("the ledger kept confirmed edits") }
  Console.print("{page.size * repeats} bytes became {totals.received}")
  Console.print("at most {totals.most_pending_edits} edits were pending")
}
