// Why the fallbacks show where the first whole name in a word ends.
part of rules

// Whether each of the first `count` rules has the size of its longest start that has no name in it.
spec fn are_name_free_sizes(rules: [Rule], count: Int, sizes: [u32]) -> Bool {
  sizes.size == count <= rules.size and every rule, size in sizes {
    is_name_free(rules, rules[rule].name, 0, size)
      and not is_name_free(rules, rules[rule].name, 0, size + 1)
  }
}

spec fn Machine.is_name_free(self, id: Int) -> Bool {
  0 <= id < @words.size and is_name_free(@rules, @words[id], 0, @words[id].size)
}

// Whether these nodes spell the starts of a word, from its first byte to all of it.
spec fn Machine.is_path(self, path: [NodeId], word: [u8]) -> Bool {
  path.size == word.size
    and every k, id in path { id < @words.size and @words[id] == word[..k + 1] }
}

// A name in a word is among the matches that it settles, or is in the bytes that are left.
proof fn names_settle(machine: Machine, id: Int) {
  require machine.is_linked(id)

  spec fallback = machine.nodes[id].fallback
  claim machine.is_name_free(id)
    == (machine.matches_of(id).is_empty() and machine.is_name_free(fallback))

  spec (word, rest) = (machine.words[id], machine.words[fallback])
  unfold settles(machine.rules, word, machine.matches_of(id), rest)
  same_names(machine.rules, word, word.size - rest.size, rest, rest.size)
}

// The start of a word has the same names in it wherever it appears.
proof fn same_names(rules: [Rule], text: [u8], start: Int, word: [u8], size: Int) {
  require 0 <= size <= word.size, appears_at(text, word[..size], start)

  claim is_name_free(rules, text, start, start + size) == is_name_free(rules, word, 0, size)

  prove every at in 0..size {
    every rule in rules {
      at + rule.name.size > size
        or appears_at(word, rule.name, at) == appears_at(text, rule.name, start + at)
    }
  }
}
