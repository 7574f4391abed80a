import random

test "it stops at a name wherever that is in a block, and otherwise near the end" {
  filter = Prefilter.new(["old.example".bytes, "img.example".bytes])
  for at in 0..70 {
    text = "{"-".repeat(at)}img.example{"-".repeat(40)}"
    expect filter.skip(text, 0) == at and filter.skip(text, at) == at
    expect filter.skip(text, at + 1) == text.size - 3
  }
}

test "it never skips a name or the start of one, whatever their bytes" (seed: u64) {
  var rng = random.new(seed)
  shortest = rng.between(1, 6)
  names = List.filled_by(rng.between(1, 40), _ => rng.bytes(shortest + rng.below(4)))
  filter = Prefilter.new(names.map(name => name[..]))

  var text = List<u8>()
  for _ in 0..rng.below(8) {
    text.append(rng.bytes(rng.below(50)))
    text.extend(names[rng.below(names.size)])
  }

  text.truncate(max(text.size - rng.below(shortest), 0))
  starts = List.filled_by(text.size, at => {
    names.any(name => text[at..].starts_with(name) or name.starts_with(text[at..]))
  })

  for start in 0..=text.size { expect not starts[start..filter.skip(text, start)].has(true) }
}
