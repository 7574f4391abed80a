import random
import ./model

// These two add the start and the rule of each match to the ones that were found before.
fn Rules.scan_more(self, edit search: Search, piece: [u8], edit all: List<(Int, Int)>) {
  var found = List<Match>()
  @scan(edit search, piece, edit found)
  all.append(found.map(each => (each.start, Int(each.rule))))
}

fn Rules.finish_all(self, edit search: Search, edit all: List<(Int, Int)>) {
  var found = List<Match>()
  @finish(edit search, edit found)
  all.append(found.map(each => (each.start, Int(each.rule))))
}

// The start and the rule of each match in a whole stream.
fn matches(rules: Rules, stream: [u8]) -> List<(Int, Int)> {
  var search = Search.new(), found = List<(Int, Int)>()
  rules.scan_more(edit search, stream, edit found)
  rules.finish_all(edit search, edit found)
  found
}

test "the name that starts first wins, and then the longest" {
  rules = Rules.new([("old.example", ""), ("old.example.net", ""), ("img.old.example", "")])
  expect matches(rules, "old.example.net img.old.example.net") == [(0, 1), (16, 2)]
  expect matches(rules, "img.old.exold.example.ne") == [(10, 0)]
}

test "names inside a longer one are found once it has failed" {
  rules = Rules.new([("xabab!", ""), ("ab", "")])
  expect matches(rules, "xabab?") == [(1, 1), (3, 1)]
  expect matches(rules, "xabab") == [(1, 1), (3, 1)]
  expect matches(rules, "xabab!") == [(0, 0)]
}

test "a long name that's full of a short one takes space in proportion to its size" {
  run = "a".repeat(30_000)
  rules = Rules.new([("x{run}!", ""), ("a", ""), ("x{run}ba!", "")])
  expect rules.machine.matches.sum(list => list.size) < 3 * run.size

  in_run = List.filled_by(run.size, at => (1 + at, 1))
  expect matches(rules, "x{run}?") == in_run
  expect matches(rules, "x{run}ba?") == in_run + [(run.size + 2, 1)]
}

test "undecided bytes are free of names until one ends, even one that couldn't win" {
  rules = Rules.new([("xabcd!", ""), ("abc", ""), ("b", ""), ("old", ""), ("old.org", "")])
  for (text, size) in [("", 0), ("xa", 2), ("xab", 2), ("xabcd", 2), ("an ol", 2), ("old.o", 2)] {
    var search = Search.new(), found = List<Match>()
    rules.scan(edit search, text, edit found)
    expect rules.name_free_size(search) == size
  }
}

test "a name can have any bytes" {
  rules = Rules.from_bytes([Rule { name: [0, 255], replacement: [] }])
  expect matches(rules, [255, 0, 0, 255, 0]) == [(2, 0)]
}

test "a zero byte after a name isn't taken for more of it" {
  rules = Rules.new([("ab", ""), ("xy", "")])
  expect matches(rules, concat(["ab", List.filled(16, u8(0))])) == [(0, 0)]
}

test "long names are told apart by any one byte, wherever the stream is cut" {
  name = "eu-west.images.old.travel.example.net"
  at = each(0..37)
  other = "{name[..at]}#{name[at + 1..]}"
  stream = "{other} {name[..at]}? {name}{name[..at]}"
  rules = Rules.new([(name, ""), (other, "")])
  for cut in 0..=stream.size {
    var search = Search.new(), found = List<(Int, Int)>()
    for piece in [stream[..cut], stream[cut..]] { rules.scan_more(edit search, piece, edit found) }

    expect found == [(0, 1), (40 + at, 0)] and rules.undecided(search) == name[..at]
  }
}

test "empty rules find nothing" { expect matches(Rules.empty(), "old.example").is_empty() }

test "a name can't be empty or have two replacements" {
  expect Rules.new([("a", "b"), ("", "c")]) fails :empty_name(1)
  expect Rules.new([("ab", "x"), ("a", "y"), ("ab", "z")]) fails :repeated_name(2)
}

fn failure_text(pairs: [(Str, Str)]) -> Text {
  _ = Rules.new(pairs) catch e { return "{e}" }
  panic("the rules were accepted")
}

test "a failure says which rule is wrong" {
  expect failure_text([("a", "b"), ("", "c")]) == "rule 1 has an empty name"
  expect failure_text([("ab", "x"), ("a", "y"), ("ab", "z")])
    == "rule 2 has the same name as an earlier one"
}

// Whether two rules are refused, if their names and replacements add up to this many bytes.
fn is_too_large(total: Int) -> Bool {
  large = Rule { name: ['a'], replacement: List.filled(total - 4, u8(0)) }
  _ = Rules.from_bytes([large, Rule { name: ['b', 'c'], replacement: ['d'] }]) catch :too_large {
    return true
  }

  false
}

test "the names and replacements may add up to 1 GiB, and no more" {
  expect not is_too_large(1 << 30)
  expect is_too_large((1 << 30) + 1)
}

test "after each piece, all is settled but a possible partial match" (seed: u64) {
  var rng = random.new(seed)
  for _ in 0..10 {
    pairs = model.random_pairs(edit rng)
    stream = model.random_stream(edit rng, pairs, 40)
    names = model.tokens(pairs, stream).filter_map(token => (token.start, try token.rule))
    rules = Rules.new(model.borrowed(pairs))
    largest_piece = 1 + rng.below(stream.size + 1)

    var search = Search.new(), found = List<(Int, Int)>()
    while search.position < stream.size {
      end = min(search.position + rng.between(0, largest_piece), stream.size)
      piece = stream[search.position..end]
      rules.scan_more(edit search, piece, edit found)

      settled = model.settled_size(pairs, stream[..end])
      expect rules.undecided(search) == stream[settled..end]
      expect rules.name_free_size(search) == model.name_free_size(pairs, stream[settled..end])
      expect found == names.filter(((start, _)) => start < settled)
    }

    rules.finish_all(edit search, edit found)
    expect found == names and rules.undecided(search).is_empty()
  }
}
