// Why the machine's nodes are a trie of the names.
part of rules

// Whether a word begins with a shorter one, and then has this byte.
spec fn goes_on(word: [u8], start: [u8], byte: u8) -> Bool {
  start.size < word.size and word[..start.size] == start and word[start.size] == byte
}

// Each node but the root spells the start of its rule's name.
spec fn nodes_spell(nodes: [Node], words: [List<u8>], rules: [Rule]) -> Bool {
  words.size == nodes.size and every id, node in nodes {
    words[id].size == node.depth
      and if id == root {
        node.depth == 0 and not node.is_whole_name
      } else {
        node.rule < rules.size
          and 0 < node.depth <= rules[node.rule].name.size
          and words[id] == rules[node.rule].name[..node.depth]
          and (node.depth == rules[node.rule].name.size or not node.is_whole_name)
      }
  }
}

spec fn chains_agree(nodes: [Node], words: [List<u8>], chain_bytes: [u8]) -> Bool {
  words.size == nodes.size
    and chain_bytes.size == nodes.size + word_size - 1
    and every id, node in nodes {
      if node.chain_size > 0 {
        id + 1 < nodes.size
          and node.chain_size <= nodes[id + 1].chain_size + 1
          and words[id + 1] == words[id] + [chain_bytes[id]]
      }
    }
}

// The first table is empty, and any other belongs to one node and has some of its children.
spec fn branches_agree(nodes: [Node], words: [List<u8>], branches: [[NodeId; 256]]) -> Bool {
  words.size == nodes.size
    and branches.size > 0
    and (every byte: u8 { branches[0][byte] == no_child })
    and (every node in nodes { node.branch < branches.size })
    and (every id, node in nodes {
      every other in 0..id { node.branch == 0 or nodes[other].branch != node.branch }
    })
    and (every node in nodes {
      node.branch == 0 or any byte: u8 { branches[node.branch][byte] != no_child }
    })
    and every id, node in nodes {
      every byte: u8 {
        child = branches[node.branch][byte]
        child == no_child or (child < words.size and words[child] == words[id] + [byte])
      }
    }
}

// No two nodes spell the same word, and a node has an edge toward each word that begins with its
// own.
spec fn is_trie(
  nodes: [Node],
  words: [List<u8>],
  chain_bytes: [u8],
  branches: [[NodeId; 256]],
) -> Bool {
  words.size == nodes.size <= chain_bytes.size
    and (every id, word in words {
      every other in 0..id { words[other] != word }
    })
    and every id, node in nodes {
      node.branch < branches.size and every word in words {
        if words[id].size < word.size and word[..words[id].size] == words[id] {
          byte = word[words[id].size]
          (node.chain_size > 0 and chain_bytes[id] == byte)
            or branches[node.branch][byte] != no_child
        }
      }
    }
}

// Whether the whole names are just those of the first `count` rules.
spec fn Machine.has_names(self, count: Int) -> Bool {
  (every node in @nodes { node.rule < count or not node.is_whole_name })
    and every rule in 0..count {
      any node in @nodes { node.is_whole_name and node.rule == rule }
    }
}

// Whether names can still be added, since no chains have been joined up or fallbacks set.
spec fn Machine.is_unlinked(self) -> Bool {
  @has_no_links() and every node in @nodes { node.chain_size <= 1 }
}

proof fn chain_spells(machine: Machine, id: Int, steps: Int) {
  require 0 <= id < machine.nodes.size, 0 <= steps <= machine.nodes[id].chain_size
  decreases steps

  claim id + steps < machine.nodes.size
    and machine.nodes[id + steps].chain_size >= machine.nodes[id].chain_size - steps
    and machine.words[id + steps] == machine.words[id] + machine.chain_bytes[id..id + steps]

  if steps > 0 { chain_spells(machine, id, steps - 1) }
}

proof fn same_until_difference(a: [u8], i: Int, b: [u8], j: Int) {
  require 0 <= i <= a.size - word_size, 0 <= j <= b.size - word_size

  claim every k in 0..word_size {
    if k < (a.load_le64(i) ^ b.load_le64(j)).trailing_zeros() / 8 { a[i + k] == b[j + k] }
  }
}
