import random

fn SparseBytes.run_from(edit self, start: Int) -> List<u8> {
  var run = List<u8>()
  _ = @take_run(start, edit run)
  run
}

test "a run goes across pieces that touch, and stops at a gap" {
  var bytes = SparseBytes.new()
  for (start, text) in [(8, "ij"), (3, "de"), (2, "cDEf"), (0, "a")] { bytes.add(start, text, 100) }
  expect bytes.size == 7
  expect bytes.run_from(3) == "def" and bytes.size == 2
  expect bytes.run_from(7) == "" and bytes.size == 2
  expect bytes.run_from(8) == "ij" and bytes.size == 0
}

test "it agrees with a list that has a place for every offset" (seed: u64) {
  var rng = random.new(seed)
  longest = if rng.chance(0.1) { 3 * max_piece } else { 10 }
  limit = rng.below(4 * longest)
  var bytes = SparseBytes.new(), places: List<u8?> = List.filled(5 * longest, none)
  for _ in 0..30 {
    start = rng.below(4 * longest)
    if rng.chance(0.8) {
      added = List.filled_by(rng.below(longest), _ => u8(rng.below(256)))
      bytes.add(start, added, limit)
      for k, byte in added { places[start + k] = places[start + k] else byte }

      var count = 0
      for edit place in places {
        if place is not none { count += 1 }
        if count > limit { place = none }
      }
    } else if rng.chance(0.5) {
      bytes.drop_from(start)
      for at in start..places.size { places[at] = none }
    } else {
      var run = List<u8>()
      while places[start + run.size] is some(byte) { run.push(byte) }
      expect bytes.run_from(start) == run
      for at in 0..start + run.size { places[at] = none }
    }

    expect bytes.size == places.count(place => place is not none)
    expect bytes.starts_by(start) == places[..start + 1].any(place => place is not none)
  }
}
