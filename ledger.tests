import random
import ./model

// Bytes 10..14 grow to 10..20, and bytes 30..38 shrink to 36..38.
fn two_edits() -> Ledger {
  var ledger = Ledger.new()
  ledger.record(10, 4, 10, 0)
  ledger.record(30, 8, 2, 1)
  ledger
}

test "any part of a name stands for its whole replacement" {
  ledger = two_edits()
  offsets = [9, 10, 11, 13, 14, 30, 31, 38, 50]
  expect offsets.map(n => ledger.edited_start(n)) == [9, 10, 10, 10, 20, 36, 36, 38, 50]
  expect offsets.map(n => ledger.edited_end(n)) == [9, 10, 20, 20, 20, 36, 38, 38, 50]
}

test "part of a replacement stands for none of its name" {
  ledger = two_edits()
  offsets = [9, 10, 14, 19, 20, 36, 37, 38, 50]
  expect offsets.map(n => ledger.original(n)) == [9, 10, 10, 10, 14, 30, 30, 38, 50]
}

test "an edit is kept until the last byte of its replacement is confirmed" {
  var ledger = two_edits()
  ledger.forget(19)
  expect ledger.pending().size == 2
  ledger.forget(20)
  expect ledger.pending().size == 1
  ledger.forget(38)
  expect ledger.edits.is_empty()
}

test "a run of deleted names takes one entry" {
  var ledger = Ledger.new()
  for n in 0..1000 { ledger.record(1 + 5 * n, 5, 0, 0) }
  expect ledger.edits.size == 1
  expect ledger.original(0) == 0 and ledger.original(1) == 5001
}

test "forgotten edits don't pile up behind a pending one" {
  var ledger = Ledger.new()
  for n in 0..1000 {
    ledger.record(2 * n, 2, 3, 0)
    ledger.forget(3 * n)
    expect ledger.edits.size <= 2
  }
}

test "offsets agree with the model, however much has been forgotten" (seed: u64) {
  var rng = random.new(seed)
  pairs = model.random_pairs(edit rng)
  stream = model.random_stream(edit rng, pairs, 20)
  tokens = model.tokens(pairs, stream)
  edited_size = model.output(tokens, 0, stream.size).size

  var ledger = Ledger.new()
  for token in tokens {
    rule = token.rule else continue
    ledger.record(token.start, token.end - token.start, token.output.size, u32(rule))
  }

  for acked in [0, rng.between(0, edited_size)] {
    ledger.forget(acked)
    for n in acked..=edited_size { expect ledger.original(n) == model.arrived(tokens, n) }
    for n in model.arrived(tokens, acked)..=stream.size {
      expect ledger.edited_start(n) == edited_size - model.output(tokens, n, stream.size).size
      expect ledger.edited_end(n) == model.output(tokens, 0, n).size
    }
  }
}
