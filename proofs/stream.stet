// Why the ledger says all that a stream needs to know of its history.
part of stream

spec fn Stream.history(self) -> History { history_of(@rules, @search, @matches) }

spec fn history_of(rules: Rules, search: Search, found: [Match]) -> History {
  History { rules: rules.list(), text: search.text, found, settled: rules.settled(search) }
}

// Whether the ledger numbers every unconfirmed byte as if no match had been forgotten.
spec fn ledger_agrees(ledger: Ledger, history: History, confirmed: Int) -> Bool {
  are_names(history.rules, history.text, 0, history.settled, history.found)
    and history.settled < 1 << 63
    and history.edited().size == history.settled + ledger.shift
    and (every each in ledger.pending() { each.end <= history.settled })
    and every offset in confirmed..1 << 64 {
      ledger.edited_size(offset) == history.edited_size(offset)
    }
}

spec fn byte_from(rules: [Rule], text: [u8], origin: Origin) -> u8? {
  match origin {
    :original(offset) => text.get(offset)
    :replacement(rule, at) => if rule < rules.size { rules[rule].replacement.get(at) } else { none }
  }
}

// Whether the ledger says where each unacknowledged byte comes from.
spec fn ledger_rebuilds(ledger: Ledger, history: History, acked: Int) -> Bool {
  acked >= 0 and every at in acked..history.edited().size {
    byte_from(history.rules, history.text, ledger.origin(at)) == history.edited()[at]
  }
}

// Whether these are the bytes that the ledger describes, from an edited offset on.
spec fn are_rebuilt(ledger: Ledger, rules: [Rule], text: [u8], start: Int, bytes: [u8]) -> Bool {
  every k, byte in bytes {
    if byte_from(rules, text, ledger.origin(start + k)) is some(right) { byte == right }
  }
}

// Whether a segment agrees with a text wherever they overlap, from an offset on.
spec fn Segment.repeats(self, text: [u8], first: Int) -> Bool {
  every k, byte in @bytes {
    if @start + k >= first and text.get(@start + k) is some(known) { byte == known }
  }
}

spec fn Source.repeats(self, rules: Rules, text: [u8]) -> Bool {
  rules.can_resume(@recalled.search)
    and @recalled.search.text.is_prefix_of(text)
    and if @segment is some(segment) { segment.repeats(text, @recalled.end) }
}

// What a search has just added to a stream's history.
spec data Change { before: History, after: History, confirmed: Int, acked: Int }

spec fn Change.adds(self, rules: [Rule], found: [Match]) -> Bool {
  @before.rules == rules
    and @after.rules == rules
    and @before.text.is_prefix_of(@after.text)
    and @after.text.size < 1 << 63
    and @after.found == @before.found + found
    and 0 <= @confirmed <= @before.settled
    and are_names(rules, @after.text, @before.settled, @after.settled, found)
}

proof fn text_grows(ledger: Ledger, history: History, next: History, confirmed: Int, acked: Int) {
  require ledger_rebuilds(ledger, history, acked)
  require ledger_agrees(ledger, history, confirmed), history.text.is_prefix_of(next.text)
  require next.rules == history.rules, next.found == history.found
  require history.settled <= next.settled <= next.text.size < 1 << 63

  claim ledger_agrees(ledger, next, confirmed) and next.follows(history)
  claim ledger_rebuilds(ledger, next, acked)

  replacing.spliced_ignores_rest(next.rules, history.text, next.text, next.found, history.settled)
}

proof fn match_is_recorded(
  earlier: Ledger,
  ledger: Ledger,
  history: History,
  next: Match,
  confirmed: Int,
  acked: Int,
) {
  spec rules = history.rules
  spec end = end_of(rules, next)

  require ledger_agrees(earlier, history, confirmed), 0 <= confirmed <= history.settled
  require are_names(rules, history.text, history.settled, end, [next]), end < 1 << 63
  require ledger.shift
    == earlier.shift + replacing.replacement_of(rules, next).size - (end - next.start)
  require every each in ledger.pending() { each.end <= end }
  require every offset in 0..1 << 64 {
    ledger.edited_size(offset)
      == if offset <= next.start {
        earlier.edited_size(offset)
      } else {
        max(offset, end) + ledger.shift
      }
  }

  spec new_start = next.start + earlier.shift

  require ledger_rebuilds(earlier, history, acked)
  require every at in 0..new_start { ledger.origin(at) == earlier.origin(at) }
  require every k in 0..replacing.replacement_of(rules, next).size {
    ledger.origin(new_start + k) == :replacement(next.rule, k)
  }

  claim ledger_agrees(ledger, history.with_match(next), confirmed)
  claim ledger_rebuilds(ledger, history.with_match(next), acked)
  claim history.with_match(next).follows(history)
}

pub proof fn confirms_nothing_early(stream: Stream, whole: [u8]) {
  require stream.may_be(whole)

  claim stream.has_delivered(whole) and stream.owes_no_name(whole)

  spec history = stream.history()
  spec end = min(stream.confirmed, history.settled)
  replacing.is_final_until(history, stream.stopped_at, stream.has_ended, whole, end)
}
