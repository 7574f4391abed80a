// The names to replace, compiled into a machine that finds them in a stream as it passes.
//
// The machine is a trie of the names. Its state is the node that spells the bytes which are still
// undecided, so those bytes need no buffer, and can only ever be the start of a name. When the next
// byte leads nowhere, the node says which matches that settles and where to carry on. No byte is
// read again, so the time is linear in the stream however the names overlap.
part proofs/trie, proofs/fallbacks, proofs/inner_names

import ./prefilter { Prefilter }
import ./replacing {
  agrees_at, are_matches, are_names, is_covered, is_name_free, is_new_name, is_partial_match,
  may_start, miss_none,
}

// A name has to fit in the largest window. Unless held bytes are acknowledged, the sender has to
// send all of a name before any of it is.
const max_total_size = 1 << 30

pub data Rule { name: List<u8>, replacement: List<u8> }

// A rule's name was found at this offset.
pub data Match { start: Int, rule: u32 }

// The numbers are positions in the list of rules.
pub type InvalidRules = empty_name(Int) | repeated_name(Int) | too_large

pub InvalidRules is Shown {
  fn text(self) -> Text {
    match self {
      :empty_name(rule) => "rule {rule} has an empty name"
      :repeated_name(rule) => "rule {rule} has the same name as an earlier one"
      :too_large => "the names and replacements add up to more than 1 GiB"
    }
  }
}

// Copies share one compiled machine, so any number of connections can use the same Rules.
pub type Rules { machine: Frozen<Machine> }
  claim every rule in 0..@machine.rules.size { is_new_name(@machine.rules, rule) }
  claim @machine.has_names(@machine.rules.size) and @machine.names_settle_as_themselves()
  claim every id in 1..@machine.nodes.size { @machine.is_linked(id) }
  claim are_name_free_sizes(@machine.rules, @machine.rules.size, @machine.name_free_sizes)

// How far the search of one stream has got.
pub type Search {
  node: NodeId,
  pub readonly position: Int,
  // All that it has read.
  pub readonly text: ProofOnly<List<u8>>,
}
  claim @position == @text.size

pub fn Search.new() -> Search { Search { node: root, position: 0, text: proof_only([]) } }

type NodeId = u32
const root: NodeId = 0

// No edge leads to the root, so in a table of children it means that there's no child.
const no_child: NodeId = root

const word_size = 8

type Machine {
  rules: List<Rule>,
  prefilter: Prefilter,
  nodes: List<Node> = [Node { rule: 0, depth: 0 }],
  // Most nodes have one child, which is the next in the list. These are the bytes that lead from
  // each node to the next, so that a chain of them can be compared with the stream a word at a
  // time. The list is padded, so that a word can be read from any node.
  chain_bytes: List<u8> = List.filled(word_size, u8(0)),
  // A node's other children are in one of these tables. The first table is empty, and is shared by
  // all the nodes that have no others.
  branches: List<[NodeId; 256]> = [[no_child; 256]],
  // For each rule, the matches that its nodes settle. A node's usually begin with its parent's, so
  // the two share them. Copies would take quadratic space for a name that has many others in it.
  matches: List<List<Match>>,
  // For each rule, the size of the longest start of its name that has no whole name in it.
  name_free_sizes: List<u32> = [],
  max_growth: Growth = Growth { from: 1, to: 1 },
  // What each node spells.
  words: ProofOnly<List<List<u8>>> = proof_only([[]]),
}
  claim 0 < @nodes.size <= 1 << 32 and @words.size == @nodes.size and @matches.size == @rules.size
  claim every rule in @rules { @prefilter.admits(rule.name) }
  claim nodes_spell(@nodes, @words, @rules)
  claim chains_agree(@nodes, @words, @chain_bytes)
  claim branches_agree(@nodes, @words, @branches)
  claim is_trie(@nodes, @words, @chain_bytes, @branches)
  claim every node in @nodes[1..] {
    node.matches_start <= node.matches_end <= @matches[node.rule].size
  }

// No text grows by a larger factor than to/from when it's edited.
data Growth { from: Int, to: Int } where 0 < from <= to <= max_total_size

type Node {
  // The node spells the first `depth` bytes of this rule's name, which may be all of it.
  rule: u32,
  depth: u32,
  is_whole_name: Bool = false,
  // How many of the next nodes in the list are each a child of the one before.
  chain_size: u32 = 0,
  branch: u32 = 0,
  // If the stream doesn't go on to a child, this range of the rule's matches is settled, and the
  // bytes that are still undecided are those of the fallback. Those matches' offsets count from the
  // first byte that the node spells.
  matches_start: u32 = 0,
  matches_end: u32 = 0,
  fallback: NodeId = root,
}

// Compiles pairs of a name and its replacement.
pub fn Rules.new(pairs: [(Str, Str)]) -> Rules fails InvalidRules {
  spec size = pairs.sum(pair => pair.0.size + pair.1.size)
  claim succeeds
    == (size <= 1 << 30 and every j in 0..pairs.size {
      not pairs[j].0.is_empty() and every i in 0..j { pairs[i].0.bytes != pairs[j].0.bytes }
    })

  claim if succeeds {
    result.list().size == pairs.size and every i, (name, replacement) in pairs {
      result.list()[i].name == name.bytes and result.list()[i].replacement == replacement.bytes
    }
  }

  Rules.from_bytes(pairs.map(((name, replacement)) => {
    Rule { name: copy name.bytes, replacement: copy replacement.bytes }
  }))
}

// Compiles rules whose names and replacements needn't be text.
pub fn Rules.from_bytes(take rules: List<Rule>) -> Rules fails InvalidRules {
  spec size = (old rules).sum(rule => rule.name.size + rule.replacement.size)
  claim (fails :too_large) == (size > 1 << 30)
  claim succeeds == (size <= 1 << 30 and every rule in 0..rules.size { is_new_name(rules, rule) })
  claim if succeeds { result.list() == rules }

  if rules.sum(rule => rule.name.size + rule.replacement.size) > max_total_size { fail :too_large }

  var machine = Machine.new(rules)
  for rule in 0..machine.rules.size { machine.add_name(u32(rule)) }

  machine.measure_chains()
  machine.link_fallbacks()
  machine.measure_names()
  Rules { machine: Frozen.of(machine) }
}

// Rules that change nothing.
pub fn Rules.empty() -> Rules {
  claim result.list().is_empty()

  Rules { machine: Frozen.of(Machine.new([])) }
}

pub spec fn Rules.list(self) -> [Rule] { @machine.rules }

// Whether a search has been made with these rules.
internal spec fn Rules.can_resume(self, search: Search) -> Bool {
  opaque

  @machine.ends_at(search.node, search.text, search.position)
    and (search.node == root or not @machine.nodes[search.node].is_leaf())
}

// The offset up to which a search has found every match.
internal spec fn Rules.settled(self, search: Search) -> Int {
  search.position - (@machine.nodes.get(search.node)?.depth else 0)
}

internal fn Rules.rule(self, index: u32) -> read Rule { @machine.rules[index] }

// How many original bytes are sure to fit in this much room once they're edited, whatever they are.
internal fn Rules.sure_to_fit(self, room: Size) -> Int {
  room * @machine.max_growth.from / @machine.max_growth.to
}

// The bytes just before the search's position that may yet turn out to be part of a match.
internal fn Rules.undecided(self, search: Search) -> [u8] {
  from self

  claim result.size == search.position - @settled(search)
  claim if @can_resume(search) {
    result.size <= search.position
      and result == search.text[@settled(search)..]
      and is_partial_match(@list(), result)
  }

  node = @machine.nodes[search.node]
  if node.depth == 0 { [] } else { @rule(node.rule).name[..node.depth] }
}

// The number of undecided bytes, without the cost of looking up their text.
internal fn Rules.undecided_size(self, search: Search) -> Int { @machine.nodes[search.node].depth }

// How many of the undecided bytes come before the last byte of the first whole name to end in them.
// That's all of them, unless one name holds another.
internal fn Rules.name_free_size(self, search: Search) -> Int {
  proved require @can_resume(search)

  spec start = @settled(search)
  claim 0 <= result <= search.position - start
  claim is_name_free(@list(), search.text, start, start + result)
  claim start + result == search.position
    or not is_name_free(@list(), search.text, start, start + result + 1)

  node = @machine.nodes[search.node]
  spec size = @machine.name_free_sizes.get(node.rule) else 0
  proof if node.depth > 0 {
    spec name = @list()[node.rule].name
    same_names(@list(), search.text, start, name, min(node.depth, size))
    same_names(@list(), search.text, start, name, min(node.depth, size + 1))
  }

  if node.depth == 0 { 0 } else { min(node.depth, @machine.name_free_sizes[node.rule]) }
}

// Reads the next piece of the stream, and fills `found` with the matches that are now certain.
// Where names overlap, the one that starts first wins, and then the longest.
//
// The benchmark takes 5% more instructions unless this is inline all the way into `Stream.forward`.
internal inline fn Rules.scan(self, edit search: Search, piece: [u8], edit found: List<Match>) {
  proved require @can_resume(search)

  spec text = (old search).text + piece
  spec start = @settled(old search)
  claim @can_resume(search) and search.text == text
  claim are_matches(@list(), text, false, start, @settled(search), found)

  found.clear()
  machine = @machine.value
  var node = search.node, at = 0
  while at < piece.size {
    invariant at <= piece.size
      and machine.has_read(text, false, start, search.position + at, found, node)

    if node == root {
      spec from = at
      at = machine.prefilter.skip(piece, at)
      prove every p in search.position + from..search.position + at {
        every rule in machine.rules { not agrees_at(text, rule.name, p) }
      } by {
        prove not agrees_at(piece, rule.name, p - search.position)
      }
    }

    child = machine.child(node, piece[at])
    proof if child != no_child or node == root {
      reads_byte(machine, text, start, search.position + at, found, node, child)
    }

    if child != no_child {
      steps = machine.follow_chain(child, piece, at + 1)
      node = child + steps
      at += 1 + steps
    } else if node == root {
      at += 1
    } else {
      spec (last, before) = (node, found)
      node = machine.fall_back(node, search.position + at, edit found)
      proof no_child_no_name(machine, last, text, search.position + at)
      proof falls_back(machine, text, false, start, search.position + at, before, found, last)
    }
  }

  search.position += piece.size
  search.text = proof_only(text)

  // A name that nothing could make longer is a match already, so it mustn't wait for more bytes.
  while node != root and machine.nodes[node].is_leaf() {
    spec (last, before) = (node, found)
    node = machine.fall_back(node, search.position, edit found)
    proof leaf_is_longest(machine, last, text)
    proof falls_back(machine, text, false, start, text.size, before, found, last)
  }

  search.node = node
}

// Settles the undecided bytes, as the stream has ended.
internal fn Rules.finish(self, edit search: Search, edit found: List<Match>) {
  proved require @can_resume(search)

  spec text = (old search).text
  spec start = @settled(old search)
  claim @can_resume(search) and search.text == text and @settled(search) == text.size
  claim are_matches(@list(), text, true, start, text.size, found)

  found.clear()
  while search.node != root {
    spec (last, before) = (search.node, found)
    search.node = @machine.value.fall_back(search.node, search.position, edit found)
    proof falls_back(@machine, text, true, start, text.size, before, found, last)
  }
}

// Moves past a piece of the stream without looking for names in it.
internal fn Rules.pass_over(self, edit search: Search, piece: [u8]) {
  proved require @can_resume(search) and @settled(search) == search.position

  claim @can_resume(search) and search.text == (old search).text + piece
  claim @settled(search) == search.position

  search.position += piece.size
  search.text = proof_only(search.text + piece)
}

fn Machine.new(take rules: List<Rule>) -> Machine {
  claim result.rules == rules and result.is_unlinked() and result.has_names(0)

  prefilter = Prefilter.new(rules.map(rule => rule.name[..]))
  matches = List.filled(rules.size, List<Match>())
  Machine { rules, prefilter, matches }
}

fn Node.is_leaf(self) -> Bool { @chain_size == 0 and @branch == 0 }

inline fn Machine.child(self, id: NodeId, byte: u8) -> NodeId {
  claim result < @nodes.size
  claim if result != no_child { @words[result] == @words[id] + [byte] }
  claim if result == no_child {
    every word in @words { not goes_on(word, @words[id], byte) }
  }

  node = @nodes[id]
  if node.chain_size > 0 and @chain_bytes[id] == byte { return id + 1 }
  @branches[node.branch][byte]
}

// Returns how far the text from `start` on agrees with a node's chain. It may stop short in the
// text's last few bytes.
inline fn Machine.follow_chain(self, id: NodeId, text: [u8], start: Size) -> u32 {
  require start <= text.size

  claim id + result < @nodes.size and start + result <= text.size
  claim @words[id + result] == @words[id] + text[start..start + result]

  chain_size = @nodes[id].chain_size
  var steps: u32 = 0
  while steps < chain_size and start + steps + word_size <= text.size {
    invariant start + steps <= text.size and every k in 0..steps {
      id + k < @chain_bytes.size and text[start + k] == @chain_bytes[id + k]
    }

    difference = text.load_le64(start + steps) ^ @chain_bytes.load_le64(id + steps)
    proof same_until_difference(text, start + steps, @chain_bytes, id + steps)
    steps += u32(difference.trailing_zeros() / 8)
    if difference != 0 { break }
  }

  proof chain_spells(self, id, min(steps, chain_size))
  min(steps, chain_size)
}

// Gives up on making a node's bytes, which end at the position `end`, any longer.
inline fn Machine.fall_back(self, id: NodeId, end: Int, edit found: List<Match>) -> NodeId {
  proved require @names_settle_as_themselves() and @is_linked(id)

  claim result == @nodes[id].fallback
  claim has_added(old found, found, @matches_of(id), end - @words[id].size)

  node = @nodes[id]

  // Nearly every match is a whole name, and not looking that up saves two cache misses.
  if node.is_whole_name {
    found.push(Match { start: end - node.depth, rule: node.rule })
    return root
  }

  for each in @settled_matches(id) {
    found.push(Match { ..each, start: end - node.depth + each.start })
  }

  node.fallback
}

inline fn Machine.settled_matches(self, id: NodeId) -> [Match] {
  node = @nodes[id]
  @matches[node.rule][node.matches_start..node.matches_end]
}

fn Machine.add_name(edit self, rule: u32) fails InvalidRules {
  proved require @is_unlinked() and @has_names(rule)

  claim @rules == old @rules and succeeds == is_new_name(@rules, rule)
  claim never fails :too_large
  claim if succeeds { @is_unlinked() and @has_names(rule + 1) }

  name = copy @rules[rule].name
  if name.is_empty() { fail :empty_name(rule) }

  var node = root
  for depth, byte in name {
    invariant @rules == old @rules and @is_unlinked() and @has_names(rule)
    invariant node < @nodes.size and @words[node] == name[..depth]

    child = @child(node, byte)
    node = if child != no_child { child } else { @add_child(node, byte, rule) }
  }

  if @nodes[node].is_whole_name { fail :repeated_name(rule) }
  @nodes[node].rule = rule
  @nodes[node].is_whole_name = true
  @set_settled_matches(node, [Match { start: 0, rule }])

  replacement_size = @rules[rule].replacement.size
  if replacement_size * @max_growth.from > @max_growth.to * name.size {
    @max_growth = Growth { from: name.size, to: replacement_size }
  }
}

fn Machine.add_child(edit self, parent: NodeId, byte: u8, rule: u32) -> NodeId {
  proved require parent < @nodes.size and @child(parent, byte) == no_child and @is_unlinked()
  proved require rule < @rules.size and goes_on(@rules[rule].name, @words[parent], byte)

  claim @rules == old @rules and @is_unlinked()
  claim result == old @nodes.size and @words == old @words + [(old @words)[parent] + [byte]]
  claim not @nodes[result].is_whole_name and every id, node in old @nodes {
    (@nodes[id].rule, @nodes[id].is_whole_name) == (node.rule, node.is_whole_name)
  }

  child = u32(@nodes.size)
  @words = proof_only(@words + [@words[parent] + [byte]])
  @nodes.push(Node { rule, depth: @nodes[parent].depth + 1 })
  @chain_bytes.push(0)
  if child == parent + 1 {
    @nodes[parent].chain_size = 1
    @chain_bytes[parent] = byte
    return child
  }

  if @nodes[parent].branch == 0 {
    @nodes[parent].branch = u32(@branches.size)
    @branches.push([no_child; 256])
  }

  @branches[@nodes[parent].branch][byte] = child
  child
}

// Joins up the chains, which `add_child` leaves as single links.
fn Machine.measure_chains(edit self) {
  proved require @is_unlinked() and @has_names(@rules.size)

  claim @has_no_links() and @has_names(@rules.size)

  for id in reverse 0..@nodes.size - 1 {
    invariant @nodes.size == old @nodes.size and chains_agree(@nodes, @words, @chain_bytes)
    invariant every i, node in old @nodes {
      @nodes[i] == Node { ..node, chain_size: @nodes[i].chain_size }
        and (@nodes[i].chain_size > 0) == (node.chain_size > 0)
        and (i >= id or @nodes[i].chain_size <= 1)
    }

    if @nodes[id].chain_size > 0 { @nodes[id].chain_size += @nodes[id + 1].chain_size }
  }
}

// Works breadth first, since a node's fallback comes from those of shallower nodes.
fn Machine.link_fallbacks(edit self) {
  proved require @has_no_links() and @has_names(@rules.size)

  claim @has_names(@rules.size) and @names_settle_as_themselves()
  claim every id in 1..@nodes.size { @is_linked(id) }

  prove every id in 1..@nodes.size {
    if @nodes[id].is_whole_name or @nodes[id].depth == 1 { @is_linked(id) }
  } by {
    starts_linked(self, id)
  }

  var queue = Deque.of([root])
  while queue.pop_front() is some(parent) {
    invariant every id in 1..@nodes.size {
      if @nodes[id].is_whole_name or @nodes[id].depth == 1 { @is_linked(id) }
    }

    invariant is_breadth_first(@words, queue.items())
    invariant every id in 1..@nodes.size { @is_linked(id) or is_below(@words, queue.items(), id) }

    // A node that isn't linked is below one in the queue, and so is deeper than this parent.
    prove every id in 1..@nodes.size { @is_linked(id) or @words[id].size > @words[parent].size }
    spec waiting = queue.items()
    spec before = self
    children = @children(parent)
    for done, (byte, child) in children {
      invariant every id in 1..@nodes.size { @is_linked(id) or not before.is_linked(id) }
      invariant queue.items() == waiting + children[..done].map(each => each.1)
      invariant every i in 0..done { @is_linked(children[i].1) }

      // A whole name settles as itself, and a first byte as plain text. Both fall back to the root.
      if parent != root and not @nodes[child].is_whole_name { @link_fallback(parent, byte, child) }
      queue.push_back(child)
    }
  }
}

fn Machine.children(self, id: NodeId) -> List<(u8, NodeId)> {
  claim every (byte, child) in result {
    child < @nodes.size and @words[child] == @words[id] + [byte]
  }

  claim every word in @words {
    if is_start_of(@words[id], word) {
      any (byte, _) in result { byte == word[@words[id].size] }
    }
  }

  node = @nodes[id]
  var children = List<(u8, NodeId)>()
  if node.chain_size > 0 { children.push((@chain_bytes[id], id + 1)) }
  if node.branch == 0 { return children }

  for byte, child in @branches[node.branch] {
    invariant every done: u8 {
      if (node.chain_size > 0 and @chain_bytes[id] == done)
          or (done < byte and @branches[node.branch][done] != no_child) {
        any (via, _) in children { via == done }
      }
    }

    if child != no_child { children.push((u8(byte), child)) }
  }

  children
}

// Giving up on a child is the same as giving up on its parent, and then reading the child's byte.
fn Machine.link_fallback(edit self, parent: NodeId, byte: u8, child: NodeId) {
  proved require @has_names(@rules.size) and @names_settle_as_themselves() and @is_linked(parent)
  proved require child < @nodes.size and @words[child] == @words[parent] + [byte]
  proved require not @nodes[child].is_whole_name
  proved require every id in 1..@nodes.size {
    @is_linked(id) or @words[id].size > @words[parent].size
  }

  claim @words == old @words and @has_names(@rules.size) and @names_settle_as_themselves()
  claim every id, node in old @nodes { @nodes[id].is_whole_name == node.is_whole_name }
  claim @is_linked(child)
    and every id in 1..@nodes.size { @is_linked(id) or not (old self).is_linked(id) }

  var added = List<Match>(), node = @nodes[parent].fallback
  spec word = @words[child]
  spec end = @words[parent].size
  spec start = end - @words[node].size
  proof unfold settles(@rules, @words[parent], @matches_of(parent), @words[node])
  while node != root and @child(node, byte) == no_child {
    invariant @has_read(word, false, start, end, added, node)

    spec (last, before) = (node, added)
    node = @fall_back(node, @nodes[parent].depth, edit added)
    proof no_child_no_name(self, last, word, end)
    proof falls_back(self, word, false, start, end, before, added, last)
  }

  proof reads_byte(self, word, start, end, added, node, @child(node, byte))
  proof is_no_name(self, child)
  proof child_settles(
    @rules,
    @words[parent],
    byte,
    @matches_of(parent),
    @words[@nodes[parent].fallback],
    added,
    @words[@child(node, byte)],
  )
  @nodes[child].fallback = @child(node, byte)

  rule = @nodes[child].rule
  if @nodes[parent].rule == rule and @nodes[parent].matches_end == @matches[rule].size {
    @set_settled_matches(child, added, reused: @settled_matches(parent).size)
  } else {
    @set_settled_matches(child, @settled_matches(parent) + added)
  }
}

// Has a node settle the last `reused` of its rule's matches, and then some new ones.
fn Machine.set_settled_matches(edit self, id: NodeId, added: [Match], reused: Size = 0) {
  proved require 0 < id < @nodes.size

  spec all = (old @matches)[(old @nodes)[id].rule]
  claim reused <= all.size and @matches_of(id) == all[all.size - reused..] + added
  claim every other in 1..@nodes.size {
    other == id or @matches_of(other) == (old self).matches_of(other)
  }

  claim @nodes == (old @nodes).with_item_at(id, Node {
    ..(old @nodes)[id],
    matches_start: @nodes[id].matches_start,
    matches_end: @nodes[id].matches_end,
  })

  edit matches = @matches[@nodes[id].rule]
  @nodes[id].matches_start = u32(matches.size - reused)
  matches.extend(added)
  @nodes[id].matches_end = u32(matches.size)
}

fn Machine.measure_names(edit self) {
  proved require @has_names(@rules.size) and every id in 1..@nodes.size { @is_linked(id) }

  claim are_name_free_sizes(@rules, @rules.size, @name_free_sizes)

  var sizes = List<u32>(), path = List<NodeId>()
  for done, rule in @rules {
    invariant are_name_free_sizes(@rules, done, sizes)

    @find_path(rule.name, edit path)
    prove every k in 0..path.size {
      is_name_free(@rules, @words[path[k]], 0, k + 1) == is_name_free(@rules, rule.name, 0, k + 1)
    }

    size = path.partition_point(id => not @spells_any_name(id))
    prove appears_at(rule.name, rule.name, 0) and not is_name_free(@rules, rule.name, 0, path.size)

    // The search ends where a start that has no name in it is followed by one that has.
    prove is_name_free(@rules, rule.name, 0, size)
      and not is_name_free(@rules, rule.name, 0, size + 1)
    sizes.push(u32(size))
  }

  @name_free_sizes = sizes
}

// Fills `path` with the node that each byte of a name leads to.
fn Machine.find_path(self, name: [u8], edit path: List<NodeId>) {
  proved require @words.has(name)

  claim @is_path(path, name)

  path.clear()
  var node = root
  for byte in name {
    node = @child(node, byte)
    path.push(node)
  }
}

// Whether there's a whole name anywhere in what a node spells. If so, giving up on all of those
// bytes would settle a match.
fn Machine.spells_any_name(self, id: NodeId) -> Bool {
  proved require id < @nodes.size and every other in 1..@nodes.size { @is_linked(other) }

  claim result != @is_name_free(id)

  var node = id
  while node != root and @settled_matches(node).is_empty() {
    invariant node < @nodes.size and @is_name_free(node) == @is_name_free(id)

    proof names_settle(self, node)
    node = @nodes[node].fallback
  }

  node != root
}
