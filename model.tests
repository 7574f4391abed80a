// A slow and obvious version of what the spec asks for, which calls none of the package's code, and
// random cases to compare the two on.
import random { Rng }

pub type Pairs = List<(Text, Text)>

// A name or a single byte of the stream, and what the receiver should get for it.
pub data Token { start: Int, end: Int, rule: Int?, output: List<u8> }

// Cuts up a whole stream, taking the longest name that starts at each position.
pub fn tokens(pairs: Pairs, stream: [u8]) -> List<Token> {
  var all = List<Token>(), start = 0
  while start < stream.size {
    var token = Token { start, end: start + 1, rule: none, output: [stream[start]] }
    for rule, (name, replacement) in pairs {
      if stream[start..].starts_with(name) and start + name.size >= token.end {
        token = Token { start, end: start + name.size, rule, output: copy replacement.bytes }
      }
    }

    start = token.end
    all.push(token)
  }

  all
}

// Cuts up a stream whose editing stops at an offset. It's as if the stream ended there, and each
// later byte stands for itself.
pub fn tokens_with_stop(pairs: Pairs, stream: [u8], stop: Int) -> List<Token> {
  var all = tokens(pairs, stream[..stop])
  for start in stop..stream.size {
    all.push(Token { start, end: start + 1, rule: none, output: [stream[start]] })
  }

  all
}

// Where the possible partial match at the end of an unfinished stream starts, or else its size.
pub fn settled_size(pairs: Pairs, so_far: [u8]) -> Int {
  for token in tokens(pairs, so_far) {
    rest = so_far[token.start..]
    if pairs.any(((name, _)) => name.size > rest.size and name.bytes.starts_with(rest)) {
      return token.start
    }
  }

  so_far.size
}

// How many bytes come before the last byte of the first whole name to end in them.
pub fn name_free_size(pairs: Pairs, bytes: [u8]) -> Int {
  for last in 0..bytes.size {
    if pairs.any(((name, _)) => bytes[..last + 1].ends_with(name)) { return last }
  }

  bytes.size
}

// Whether one name holds another before its own last byte.
pub fn has_inner_name(pairs: Pairs) -> Bool {
  pairs.any(((name, _)) => name_free_size(pairs, name) < name.size - 1)
}

// The names have few letters, so they often overlap each other and appear in the replacements.
pub fn random_pairs(edit rng: Rng) -> Pairs {
  var pairs: Pairs = []
  for _ in 0..rng.below(12) {
    name = random_word(edit rng, "abc", 1 + rng.below(6))
    replacement = random_word(edit rng, "abXY", rng.below(4) * rng.below(4))
    if not pairs.any(((other, _)) => other == name) { pairs.push((name, replacement)) }
  }

  pairs
}

// A mix of names, the starts of names and other text.
pub fn random_stream(edit rng: Rng, pairs: Pairs, parts: Int) -> List<u8> {
  var stream = List<u8>()
  for _ in 0..parts {
    if rng.chance(0.7) and rng.choice(pairs) is some((name, _)) {
      stream.extend(
        if rng.chance(0.6) { name.bytes[..] } else { name.bytes[..rng.below(name.size)] }
      )
    } else {
      stream.extend(random_word(edit rng, "abc. ", rng.below(5)))
    }
  }

  stream
}

fn random_word(edit rng: Rng, letters: Str, size: Int) -> Text {
  List.filled_by(size, _ => letters.bytes[rng.below(letters.size)]).utf8_lossy()
}

pub fn borrowed(pairs: Pairs) -> List<(Str, Str)> {
  var all = List<(Str, Str)>()
  for (name, replacement) in pairs { all.push((name, replacement)) }
  all
}

// The edited form of every token that has a byte in start..end.
pub fn output(all: [Token], start: Int, end: Int) -> List<u8> {
  all.filter(token => token.end > start and token.start < end).flat_map(token => token.output)
}

// How much of the original stream has arrived, once this many edited bytes have.
pub fn arrived(all: [Token], edited_size: Int) -> Int {
  var total = 0, end = 0
  for token in all {
    total += token.output.size
    if total <= edited_size { end = token.end }
  }

  end
}
