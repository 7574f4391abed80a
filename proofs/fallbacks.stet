// Why a node's fallback settles the right matches.
part of rules

spec fn Machine.matches_of(self, id: Int) -> [Match] {
  node = @nodes.get(id) else return []
  all = @matches.get(node.rule) else return []
  if node.matches_start <= node.matches_end <= all.size {
    all[node.matches_start..node.matches_end]
  } else {
    []
  }
}

// Whether a word that no longer name begins with comes down to these matches, and then `rest`.
spec fn settles(rules: [Rule], word: [u8], found: [Match], rest: [u8]) -> Bool {
  opaque

  end = word.size - rest.size
  end > 0
    and word[end..] == rest
    and are_names(rules, word, 0, end, found)
    and miss_none(rules, word, true, 0, 1, found)
    and miss_none(rules, word, false, 1, end, found)
}

spec fn Machine.is_linked(self, id: Int) -> Bool {
  0 < id < @nodes.size
    and @nodes[id].fallback < @words.size
    and settles(@rules, @words[id], @matches_of(id), @words[@nodes[id].fallback])
}

// Whether `after` is `before`, and then some matches whose offsets have been moved along.
spec fn has_added(before: [Match], after: [Match], added: [Match], distance: Int) -> Bool {
  after.size == before.size + added.size
    and after[..before.size] == before
    and every i in before.size..after.size {
      after[i].start == added[i - before.size].start + distance
        and after[i].rule == added[i - before.size].rule
    }
}

// Whether a node's word is in a text just before an offset.
spec fn Machine.ends_at(self, id: Int, text: [u8], end: Int) -> Bool {
  0 <= id < @words.size and appears_at(text, @words[id], end - @words[id].size)
}

// Whether no longer name than a word may start at an offset.
spec fn is_longest(rules: [Rule], text: [u8], has_ended: Bool, at: Int, size: Int) -> Bool {
  every rule in rules {
    rule.name.size <= size or not may_start(text, has_ended, rule.name, at)
  }
}

proof fn no_child_no_name(machine: Machine, id: NodeId, text: [u8], end: Int) {
  require machine.has_names(machine.rules.size), machine.ends_at(id, text, end), end < text.size
  require every word in machine.words { not goes_on(word, machine.words[id], text[end]) }

  spec size = machine.words[id].size
  claim is_longest(machine.rules, text, false, end - size, size)

  prove every rule in 0..machine.rules.size {
    not goes_on(machine.rules[rule].name, machine.words[id], text[end])
  }
}

proof fn add_settled(
  rules: [Rule],
  text: [u8],
  has_ended: Bool,
  start: Int,
  at: Int,
  before: [Match],
  after: [Match],
  word: [u8],
  added: [Match],
  rest: [u8],
) {
  require are_matches(rules, text, has_ended, start, at, before)
  require appears_at(text, word, at), is_longest(rules, text, has_ended, at, word.size)
  require settles(rules, word, added, rest), has_added(before, after, added, at)

  spec end = at + word.size - rest.size
  claim are_matches(rules, text, has_ended, start, end, after)
  claim end > at and appears_at(text, rest, end)

  prove every p in start..end {
    every rule in rules {
      if may_start(text, has_ended, rule.name, p) { is_covered(rules, after, p, rule.name.size) }
    }
  } by {
    if p >= at { prove may_start(word, p == at, rule.name, p - at) }
  }
}

// A child that isn't a name settles its parent's matches, and those in the bytes after them.
proof fn child_settles(
  rules: [Rule],
  parent: [u8],
  byte: u8,
  found: [Match],
  rest: [u8],
  added: [Match],
  child_rest: [u8],
) {
  spec word = parent + [byte]
  spec end = word.size - child_rest.size

  require settles(rules, parent, found, rest), every rule in rules { rule.name != word }
  require are_matches(rules, word, false, parent.size - rest.size, end, added)
  require appears_at(word, child_rest, end)

  claim settles(rules, word, found + added, child_rest)
}

// A whole name settles as itself, and a first byte as plain text.
proof fn starts_linked(machine: Machine, id: Int) {
  require machine.has_names(machine.rules.size), machine.has_no_links(), 0 < id < machine.nodes.size
  require machine.nodes[id].is_whole_name or machine.nodes[id].depth == 1

  claim machine.is_linked(id)

  if not machine.nodes[id].is_whole_name { is_no_name(machine, id) }
}

proof fn is_no_name(machine: Machine, id: Int) {
  require machine.has_names(machine.rules.size), 0 <= id < machine.nodes.size
  require not machine.nodes[id].is_whole_name

  claim every rule in machine.rules { rule.name.size > 0 and rule.name != machine.words[id] }

  prove every rule in 0..machine.rules.size {
    machine.rules[rule].name.size > 0 and machine.rules[rule].name != machine.words[id]
  }
}

spec fn Machine.has_no_links(self) -> Bool {
  @names_settle_as_themselves() and every node in @nodes {
    node.is_whole_name or (node.fallback == root and node.matches_end == 0)
  }
}

spec fn Machine.names_settle_as_themselves(self) -> Bool {
  every id, node in @nodes {
    if node.is_whole_name {
      node.fallback == root and @matches_of(id) == [Match { start: 0, rule: node.rule }]
    }
  }
}

// Whether the matches are found, and a node spells the rest, up to an offset.
spec fn Machine.has_read(
  self,
  text: [u8],
  has_ended: Bool,
  start: Int,
  end: Int,
  found: [Match],
  id: Int,
) -> Bool {
  @ends_at(id, text, end)
    and are_matches(@rules, text, has_ended, start, end - @words[id].size, found)
}

spec fn is_start_of(start: [u8], word: [u8]) -> Bool {
  start.size < word.size and word[..start.size] == start
}

// The queue goes from shallow to deep, and has nodes of at most two depths.
spec fn is_breadth_first(words: [List<u8>], queue: [NodeId]) -> Bool {
  (every id in queue { id < words.size }) and every j in 0..queue.size {
    every i in 0..j { 0 <= words[queue[j]].size - words[queue[i]].size <= 1 }
  }
}

spec fn is_below(words: [List<u8>], queue: [NodeId], id: Int) -> Bool {
  0 <= id < words.size
    and any above in queue { above < words.size and is_start_of(words[above], words[id]) }
}

proof fn falls_back(
  machine: Machine,
  text: [u8],
  has_ended: Bool,
  start: Int,
  end: Int,
  before: [Match],
  after: [Match],
  id: Int,
) {
  require machine.is_linked(id), machine.has_read(text, has_ended, start, end, before, id)

  spec word = machine.words[id]
  spec at = end - word.size
  spec fallback = machine.nodes[id].fallback

  require is_longest(machine.rules, text, has_ended, at, word.size)
  require has_added(before, after, machine.matches_of(id), at)

  claim machine.has_read(text, has_ended, start, end, after, fallback)
  claim machine.words[fallback].size < word.size

  add_settled(
    machine.rules,
    text,
    has_ended,
    start,
    at,
    before,
    after,
    word,
    machine.matches_of(id),
    machine.words[fallback],
  )
}

// The next byte leads to a child, or else is plain text if nothing is undecided.
proof fn reads_byte(
  machine: Machine,
  text: [u8],
  start: Int,
  end: Int,
  found: [Match],
  id: NodeId,
  child: NodeId,
) {
  require machine.has_names(machine.rules.size), end < text.size
  require machine.has_read(text, false, start, end, found, id)
  require child == machine.child(id, text[end]), child != no_child or id == root

  claim machine.has_read(text, false, start, end + 1, found, child)

  if child == no_child {
    no_child_no_name(machine, id, text, end)
    is_no_name(machine, root)
  }
}

proof fn leaf_is_longest(machine: Machine, id: NodeId, text: [u8]) {
  require machine.has_names(machine.rules.size), machine.ends_at(id, text, text.size)
  require machine.nodes[id].is_leaf()

  spec size = machine.words[id].size
  claim is_longest(machine.rules, text, false, text.size - size, size)

  prove every rule in 0..machine.rules.size {
    not is_start_of(machine.words[id], machine.rules[rule].name)
  }
}
