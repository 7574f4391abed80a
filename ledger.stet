// The record of how each edit shifted a stream's byte numbering.
//
// An offset counts bytes from the start of the stream, and never wraps. An original offset is in
// the stream that the sender wrote, and an edited one is in the stream that the receiver reads.

// The name at start..end became the replacement at new_start..new_end.
pub data Edit { start: Int, end: Int, new_start: Int, new_end: Int, rule: u32 }

pub type Ledger {
  // These are in order. The ones before `first` are forgotten, and are removed in batches.
  edits: List<Edit> = [],
  first: Size = 0,
  // What to add to an original offset that's past the last edit.
  pub readonly shift: Int,
} where first <= edits.size
  claim every each in @edits { each.start < each.end and each.new_start <= each.new_end }
  claim every j in 0..@edits.size {
    every i in 0..j {
      @edits[i].end <= @edits[j].start and @edits[i].new_end <= @edits[j].new_start
    }
  }

  // The text between two edits, or after the last, is shifted but keeps its length.
  claim every i in 1..@edits.size {
    @edits[i].start - @edits[i - 1].end == @edits[i].new_start - @edits[i - 1].new_end
  }

  claim if @edits.last() is some(last) { @shift == last.new_end - last.end }

// A ledger that carries on from another starts with that one's shift.
pub fn Ledger.new(shift: Int = 0) -> Ledger { Ledger { shift } }

// The edits that haven't been forgotten.
pub fn Ledger.pending(self) -> [Edit] { @edits[@first..] }

// How many edited bytes the first `offset` original ones become. Any part of a name counts as its
// whole replacement.
pub spec fn Ledger.edited_size(self, offset: Int) -> Int {
  at = @pending().find_where(each => each.end > offset) else return offset + @shift
  next = @pending()[at]
  if offset > next.start { next.new_end } else { offset + (next.new_start - next.start) }
}

// An edited byte is the original one at some offset, or is at some position in a rule's
// replacement.
pub spec type Origin = original(Int) | replacement(u32, Int)

pub spec fn Ledger.origin(self, new_offset: Int) -> Origin {
  at = @pending().find_where(each => each.new_end > new_offset)
    else return :original(new_offset - @shift)
  next = @pending()[at]
  if new_offset < next.new_start {
    :original(new_offset - (next.new_start - next.start))
  } else {
    :replacement(next.rule, new_offset - next.new_start)
  }
}

// Adds an edit, which must come after all the others.
pub fn Ledger.record(edit self, start: Int, name_size: Size, replacement_size: Size, rule: u32) {
  require name_size > 0, not (@edits.last() is some(last) and start < last.end)

  // The edit is added to the pending ones, unless it's a deletion that extends the last of them.
  spec before = (old self).pending()
  spec at = start + old @shift

  claim @shift == old @shift + replacement_size - name_size
  claim @pending().last() is some(last)
    and (last.end, last.new_start, last.new_end) == (start + name_size, at, at + replacement_size)
    and if replacement_size == 0 and before.last() is some(previous) and previous.new_start == at {
      @pending() == before.with_item_at(before.size - 1, Edit { ..previous, end: last.end })
    } else {
      @pending() == before + [last] and last.start == start and last.rule == rule
    }

  claim every offset in 0..1 << 64 {
    @edited_size(offset)
      == if offset <= start {
        (old self).edited_size(offset)
      } else {
        max(offset, start + name_size) + @shift
      }
  }

  claim every earlier in 0..at { @origin(earlier) == (old self).origin(earlier) }
  claim every k in 0..replacement_size { @origin(at + k) == :replacement(rule, k) }

  // Retransmissions of earlier bytes start at the same numbers, even inside a name.
  claim every offset in 0..=start { @edited_start(offset) == (old self).edited_start(offset) }

  end = start + name_size
  new_start = start + @shift
  new_end = new_start + replacement_size

  // Deleted names take up none of the receiver's window, so nothing limits how many can be in
  // flight. A run of them shares one entry.
  if @pending().last() is some(last) and last.new_start == new_end {
    @edits[@edits.size - 1].end = end
  } else {
    @edits.push(Edit { start, end, new_start, new_end, rule })
  }

  @shift = new_end - end
}

// The pending edits that end after an edited offset.
pub fn Ledger.after(self, new_offset: Int) -> [Edit] {
  claim result.size <= @pending().size and result == @edits[@edits.size - result.size..]
  claim every i in @first..@edits.size {
    (@edits[i].new_end > new_offset) == (i >= @edits.size - result.size)
  }

  edits = @pending()
  edits[edits.partition_point(each => each.new_end <= new_offset)..]
}

// Where the bytes from an original offset onward start in the edited stream. Any part of a name
// stands for its whole replacement.
pub fn Ledger.edited_start(self, offset: Int) -> Int {
  claim every each in @pending() {
    if each.start <= offset < each.end { result == each.new_start }
  }

  claim result == @edited_size(offset) or any each in @pending() { each.start < offset < each.end }
  claim result <= @edited_size(offset)

  next = @first_ending_after(offset) else return offset + @shift
  next.new_start - max(next.start - offset, 0)
}

// Where the bytes before an original offset end in the edited stream, in the same way.
pub fn Ledger.edited_end(self, offset: Int) -> Int {
  claim result == @edited_size(offset)

  next = @first_ending_after(offset) else return offset + @shift
  if offset > next.start { next.new_end } else { next.new_start - (next.start - offset) }
}

// How much of the original stream lies wholly before an edited offset. A name doesn't count until
// all of its replacement does.
pub fn Ledger.original(self, new_offset: Int) -> Int {
  claim every each in @pending() {
    if new_offset < each.new_end { result <= each.start } else { result >= each.end }
  }

  // It counts no byte whose edited form isn't all there, and leaves out none whose form is.
  claim @edited_size(result) <= new_offset < @edited_size(result + 1)
  claim every offset in 0..1 << 64 { (offset <= result) == (@edited_size(offset) <= new_offset) }

  next = @after(new_offset).first() else return new_offset - @shift
  next.start - max(next.new_start - new_offset, 0)
}

// Forgets the edits whose replacements lie wholly before an edited offset. Earlier offsets can't be
// translated after that.
pub fn Ledger.forget(edit self, new_offset: Int) {
  claim @pending() == (old self).after(new_offset) and @shift == old @shift

  // Forgotten edits never take more room than the pending ones.
  claim @edits.size <= 2 * @pending().size

  claim every offset in (old self).original(new_offset)..1 << 64 {
    @edited_size(offset) == (old self).edited_size(offset)
  }

  claim every later in new_offset..1 << 64 { @origin(later) == (old self).origin(later) }

  // Retransmissions of unconfirmed bytes start at the same numbers. The limit is 4 EiB, which
  // leaves room for a shift to be added.
  claim every offset in (old self).original(new_offset)..1 << 62 {
    @edited_start(offset) == (old self).edited_start(offset)
  }

  @first = @edits.size - @after(new_offset).size

  // Moving the rest down only when they're outnumbered takes constant time for each edit.
  if @first >= @edits.size - @first {
    count = @first
    @first = 0
    @edits.remove_range(0, count)
  }
}

fn Ledger.first_ending_after(self, offset: Int) -> read Edit? {
  claim (result is none) == every each in @pending() { each.end <= offset }
  claim every i in @first..@edits.size {
    if offset < @edits[i].end and (i == @first or @edits[i - 1].end <= offset) {
      result == @edits[i]
    }
  }

  edits = @pending()
  edits.get(edits.partition_point(each => each.end <= offset))
}
