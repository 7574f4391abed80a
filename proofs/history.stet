// Why splicing in the matches that a search has found is the same as replacing the names.
part of replacing

// A stream as far as it has been read, and the matches in it up to the offset `settled`.
pub spec data History { rules: List<Rule>, text: List<u8>, found: List<Match>, settled: Int }

pub spec fn History.is_right(self, has_ended: Bool) -> Bool {
  are_matches(@rules, @text, has_ended, 0, @settled, @found)
    and (@settled == @text.size or not has_ended)
}

// The same, if editing may have stopped. Nothing more is read until the bytes that were held then
// are settled, and from that point the matches are those of a stream that ended at the stop.
pub spec fn History.is_right_until(self, stop: Int?, has_ended: Bool) -> Bool {
  at = stop else return @is_right(has_ended)
  if @settled < at {
    at == @text.size and not has_ended and @is_right(false)
  } else {
    0 <= at and @settled == @text.size and @ended_at(at).is_right(true)
  }
}

pub spec fn History.ended_at(self, end: Int) -> History {
  History { ..self, text: between(@text, 0, end), settled: end }
}

pub spec fn History.edited(self) -> [u8] { spliced(@rules, @text, @found, @settled) }
pub spec fn History.edited_size(self, end: Int) -> Int { spliced_size(@rules, @found, end) }

pub spec fn History.with_match(self, next: Match) -> History {
  History { ..self, found: @found + [next], settled: end_of(@rules, next) }
}

// Whether an earlier history's settled bytes still have the same form and numbering.
pub spec fn History.follows(self, earlier: History) -> Bool {
  earlier.edited().is_prefix_of(@edited())
    and earlier.settled <= @settled
    and every end in 0..=earlier.settled { @edited_size(end) == earlier.edited_size(end) }
}

pub spec fn replacement_of(rules: [Rule], found: Match) -> [u8] {
  if found.rule < rules.size { rules[found.rule].replacement } else { [] }
}

spec fn between(text: [u8], start: Int, end: Int) -> [u8] {
  if 0 <= start <= end <= text.size { text[start..end] } else { [] }
}

// The text before an offset, with each match that starts there replaced.
pub spec fn spliced(rules: [Rule], text: [u8], found: [Match], end: Int) -> [u8] {
  last = found.last() else return between(text, 0, end)
  earlier = found[..found.size - 1]
  if end <= last.start { return spliced(rules, text, earlier, end) }
  spliced(rules, text, earlier, last.start)
    + replacement_of(rules, last)
    + between(text, end_of(rules, last), end)
}

pub spec fn spliced_size(rules: [Rule], found: [Match], end: Int) -> Int {
  last = found.last() else return end
  earlier = found[..found.size - 1]
  if end <= last.start { return spliced_size(rules, earlier, end) }
  spliced_size(rules, earlier, last.start)
    + replacement_of(rules, last).size
    + max(end - end_of(rules, last), 0)
}

pub proof fn size_of_spliced(rules: [Rule], text: [u8], found: [Match], end: Int) {
  require 0 <= end <= text.size, every each in found { each.start >= 0 }
  decreases found.size

  claim spliced(rules, text, found, end).size == spliced_size(rules, found, end)

  if found.last() is some(last) {
    size_of_spliced(rules, text, found[..found.size - 1], min(end, last.start))
  }
}

// Bytes that come later make no difference.
pub proof fn spliced_ignores_rest(
  rules: [Rule],
  text: [u8],
  longer: [u8],
  found: [Match],
  end: Int,
) {
  require text.is_prefix_of(longer), end <= text.size
  decreases found.size

  claim spliced(rules, longer, found, end) == spliced(rules, text, found, end)

  if found.last() is some(last) {
    spliced_ignores_rest(rules, text, longer, found[..found.size - 1], min(end, last.start))
  }
}

// The text after the last match is copied.
pub proof fn spliced_goes_on(rules: [Rule], text: [u8], found: [Match], settled: Int, end: Int) {
  require are_names(rules, text, 0, settled, found), settled <= end

  claim spliced_size(rules, found, end) == spliced_size(rules, found, settled) + (end - settled)
  claim if end <= text.size {
    spliced(rules, text, found, end) == spliced(rules, text, found, settled) + text[settled..end]
  }
}

// Matches that were certain stay so, and the next ones follow them.
pub proof fn add_matches(history: History, next: History, has_ended: Bool, added: [Match]) {
  require history.is_right(false), history.text.is_prefix_of(next.text)
  require next.rules == history.rules, next.found == history.found + added
  require are_matches(next.rules, next.text, has_ended, history.settled, next.settled, added)

  claim are_matches(next.rules, next.text, has_ended, 0, next.settled, next.found)
}

// The plain version passes over text in which no name starts.
proof fn replaced_copies(rules: [Rule], whole: [u8], start: Int, next: Int, end: Int) {
  require 0 <= start <= next <= end <= whole.size
  require every at in start..next { longest_at(rules, whole, at) is none }
  decreases next - start

  claim replaced_between(rules, whole, start, end)
    == whole[start..next] + replaced_between(rules, whole, next, end)

  if start < next { replaced_copies(rules, whole, start + 1, next, end) }
}

// The plain version takes the same steps, as far as either `settled` or `end`.
proof fn replaced_is_spliced(rules: [Rule], whole: [u8], found: [Match], settled: Int, end: Int) {
  require every rule in 0..rules.size { is_new_name(rules, rule) }
  require are_matches(rules, whole, true, 0, settled, found), 0 <= end <= whole.size
  decreases found.size

  claim replaced_between(rules, whole, 0, end)
    == spliced(rules, whole, found, min(settled, end))
      + replaced_between(rules, whole, settled, end)

  if found.last() is some(last) {
    spec earlier = found[..found.size - 1]
    spec next = end_of(rules, last)
    last_match(rules, whole, found, settled)
    replaced_is_spliced(rules, whole, earlier, last.start, end)
    if last.start < end {
      // The plain version takes the last match in one step, and then copies the text after it.
      prove replaced_between(rules, whole, last.start, end)
        == replacement_of(rules, last) + replaced_between(rules, whole, next, end)
      if next <= end { replaced_copies(rules, whole, next, min(settled, end), end) }
    }
  } else {
    replaced_copies(rules, whole, 0, min(settled, end), end)
  }
}

proof fn last_match(rules: [Rule], whole: [u8], found: [Match], settled: Int) {
  require every rule in 0..rules.size { is_new_name(rules, rule) }
  require are_matches(rules, whole, true, 0, settled, found), not found.is_empty()

  spec last = found[found.size - 1]
  claim are_matches(rules, whole, true, 0, last.start, found[..found.size - 1])
  claim longest_at(rules, whole, last.start) is some(rule) and rule == last.rule
  claim every at in end_of(rules, last)..settled { longest_at(rules, whole, at) is none }

  unfold are_matches(rules, whole, true, 0, settled, found)
  prove every other in rules {
    if appears_at(whole, other.name, last.start) {
      is_covered(rules, found, last.start, other.name.size)
    }
  }
}

// Whatever the rest of the stream is, the settled part has its final form and numbering.
pub proof fn is_final(history: History, has_ended: Bool, whole: [u8], end: Int) {
  require every rule in 0..history.rules.size { is_new_name(history.rules, rule) }
  require history.is_right(has_ended), may_be_whole(history.text, has_ended, whole)
  require 0 <= end <= history.settled

  spec rules = history.rules
  claim history.edited().is_prefix_of(replaced(rules, whole))
  claim if has_ended { history.edited() == replaced(rules, whole) }
  claim history.edited_size(end) == replaced_between(rules, whole, 0, end).size

  replaced_is_spliced(rules, whole, history.found, history.settled, whole.size)
  spliced_ignores_rest(rules, history.text, whole, history.found, history.settled)
  size_of_spliced(rules, whole, history.found, end)
}

// The same, if editing may have stopped.
pub proof fn is_final_until(history: History, stop: Int?, has_ended: Bool, whole: [u8], end: Int) {
  require every rule in 0..history.rules.size { is_new_name(history.rules, rule) }
  require history.is_right_until(stop, has_ended), may_be_whole(history.text, has_ended, whole)
  require 0 <= end <= history.settled

  spec rules = history.rules
  spec cut = editing_end(whole, stop)
  claim history.edited().is_prefix_of(replaced_until(rules, whole, stop))
  claim if has_ended { history.edited() == replaced_until(rules, whole, stop) }
  claim history.edited_size(end)
    == replaced_between(rules, whole[..cut], 0, min(end, cut)).size + max(end - cut, 0)

  if stop is none or history.settled < cut {
    is_final(history, has_ended, whole[..cut], end)
  } else {
    is_final(history.ended_at(cut), true, whole[..cut], min(end, cut))
    spliced_ignores_rest(rules, history.text[..cut], history.text, history.found, cut)
    spliced_goes_on(rules, history.text, history.found, cut, history.settled)
  }
}
