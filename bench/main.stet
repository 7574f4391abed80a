// Times a download through a middlebox, for several kinds of page.
import inflight { Rule, Rules }
import random { Rng }
import ./transfer

const page_size = 4 << 20
const repeats = 128

const sample = """
  <div class="listing"> <span> The hotel offers old town rooms with views of the harbor </span> and
  is a ten minute walk from the station. Booking from 124 euros a night, breakfast included. </div>
  """

// Text that has a link to one of the hosts after every so many words.
fn listings(edit rng: Rng, hosts: [Text], words_per_link: Int) -> Text {
  words = sample.words().list()
  var page = ""
  while page.size < page_size {
    for _ in 0..rng.between(0, 2 * words_per_link) { page.add("{words[rng.below(words.size)]} ") }
    page.add("<a href=\"http://{hosts[rng.below(hosts.size)]}/{rng.below(100_000)}\">")
  }

  page
}

fn random_hosts(edit rng: Rng, count: Int) -> List<Text> {
  List.filled_by(count, n => {
    "{List.filled_by(8, _ => u8(rng.between('a', 'z'))).utf8_lossy()}{n}.travel.example"
  })
}

fn time(title: Str, names: [Text], page: Str) {
  rules = Rules.from_bytes(names.map(name => {
    Rule { name: copy name.bytes, replacement: concat(["new.", name]) }
  }))

  start = Clock.monotonic()
  totals = transfer.download(rules, page, repeats, _ => {})
  speed = F64(page.size * repeats) / (Clock.monotonic() - start).float_seconds() / 1e9
  pending = "at most {totals.most_pending_edits} edits pending"
  Console.print("{title.pad_end(40)} {speed.to_fixed(2).pad_start(6)} GB/s, {pending}")
}

fn main() {
  var rng = random.new(1)
  few: List<Text> = ["old.travel.example", "img.travel.example", "book.travel.example"]
  time("3 names, none in the page", few, listings(edit rng, ["elsewhere.example"], 40))
  time("3 names, one in every 300 bytes", few, listings(edit rng, few, 40))
  time("3 names, and nothing else", few, few.join("").repeat(page_size / 55))
  for count in [20, 10_000] {
    many = random_hosts(edit rng, count)
    time("{count} names, one in every 300 bytes", many, listings(edit rng, many, 40))
  }

  time("a long name that always nearly matches", ["{"a".repeat(252)}b"], "a".repeat(page_size))
}
