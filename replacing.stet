// What it means to replace the names in a stream. Only claims use this, and it calls none of the
// package's code.
part proofs/history

import ./rules { Match, Rule }

// A whole stream with its names replaced.
pub spec fn replaced(rules: [Rule], whole: [u8]) -> [u8] {
  replaced_between(rules, whole, 0, whole.size)
}

// What a whole stream becomes if its editing may stop at an offset. Names are replaced as if the
// stream ended there, and the rest is left as it is.
pub spec fn replaced_until(rules: [Rule], whole: [u8], stop: Int?) -> [u8] {
  opaque

  end = editing_end(whole, stop)
  replaced(rules, whole[..end]) + whole[end..]
}

// Where the part of a stream whose names are replaced ends.
pub spec fn editing_end(whole: [u8], stop: Int?) -> Int {
  if stop is some(at) and 0 <= at <= whole.size { at } else { whole.size }
}

// What a part of a stream becomes. A name that starts in it gives all of its replacement.
pub spec fn replaced_between(rules: [Rule], whole: [u8], start: Int, end: Int) -> [u8] {
  decreases max(whole.size - start, 0)

  if not 0 <= start < min(end, whole.size) { return [] }
  if longest_at(rules, whole, start) is some(rule) {
    rules[rule].replacement + replaced_between(rules, whole, start + rules[rule].name.size, end)
  } else {
    [whole[start]] + replaced_between(rules, whole, start + 1, end)
  }
}

// The rule with the longest name that starts at an offset.
spec fn longest_at(rules: [Rule], whole: [u8], at: Int) -> Int? {
  rules.find_where(rule => is_longest_at(rules, whole, at, rule.name))
}

spec fn is_longest_at(rules: [Rule], whole: [u8], at: Int, name: [u8]) -> Bool {
  not name.is_empty() and appears_at(whole, name, at) and every other in rules {
    other.name.size <= name.size or not appears_at(whole, other.name, at)
  }
}

// Whether the bytes so far could turn out to be this whole stream.
pub spec fn may_be_whole(text: [u8], has_ended: Bool, whole: [u8]) -> Bool {
  text.is_prefix_of(whole) and (text.size == whole.size or not has_ended)
}

// Whether a rule's name is neither empty nor an earlier rule's.
pub spec fn is_new_name(rules: [Rule], rule: Int) -> Bool {
  0 <= rule < rules.size
    and not rules[rule].name.is_empty()
    and every earlier in 0..rule { rules[earlier].name != rules[rule].name }
}

// Whether the text from an offset on is a name, or as much of it as the text has room for.
pub spec fn agrees_at(text: [u8], name: [u8], at: Int) -> Bool {
  0 <= at and every k in 0..name.size { at + k >= text.size or text[at + k] == name[k] }
}

// Whether a name starts at an offset, or still might if the text goes on.
pub spec fn may_start(text: [u8], has_ended: Bool, name: [u8], at: Int) -> Bool {
  agrees_at(text, name, at) and (at + name.size <= text.size or not has_ended)
}

// Whether some bytes are none at all, or else the start of a longer name.
pub spec fn is_partial_match(rules: [Rule], bytes: [u8]) -> Bool {
  bytes.is_empty() or any rule in rules {
    bytes.size < rule.name.size and bytes.is_prefix_of(rule.name)
  }
}

// Whether no whole name lies between two offsets, even one that another would win over.
pub spec fn is_name_free(rules: [Rule], text: [u8], start: Int, end: Int) -> Bool {
  every at in start..end {
    every rule in rules {
      at + rule.name.size > end or not appears_at(text, rule.name, at)
    }
  }
}

pub spec fn name_of(rules: [Rule], found: Match) -> [u8] {
  if found.rule < rules.size { rules[found.rule].name } else { [] }
}

pub spec fn end_of(rules: [Rule], found: Match) -> Int { found.start + name_of(rules, found).size }

// Whether these are the matches in a part of the text, however the text goes on.
pub spec fn are_matches(
  rules: [Rule],
  text: [u8],
  has_ended: Bool,
  start: Int,
  end: Int,
  found: [Match],
) -> Bool {
  opaque

  are_names(rules, text, start, end, found) and miss_none(rules, text, has_ended, start, end, found)
}

// Whether each match is really there, and ends before the next one starts.
pub spec fn are_names(rules: [Rule], text: [u8], start: Int, end: Int, found: [Match]) -> Bool {
  0 <= start <= end <= text.size
    and (every each in found {
      start <= each.start < end_of(rules, each) <= end
        and appears_at(text, name_of(rules, each), each.start)
    })
    and every j in 0..found.size {
      every i in 0..j { end_of(rules, found[i]) <= found[j].start }
    }
}

// Whether a match wins over each name that may start in a part of the text, or is that name.
pub spec fn miss_none(
  rules: [Rule],
  text: [u8],
  has_ended: Bool,
  start: Int,
  end: Int,
  found: [Match],
) -> Bool {
  every at in start..end {
    every rule in rules {
      if may_start(text, has_ended, rule.name, at) { is_covered(rules, found, at, rule.name.size) }
    }
  }
}

// Where names overlap, the one that starts first wins, and then the longest.
pub spec fn is_covered(rules: [Rule], found: [Match], at: Int, size: Int) -> Bool {
  any each in found {
    each.start <= at < end_of(rules, each) and (each.start < at or at + size <= end_of(rules, each))
  }
}
