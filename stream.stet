// One direction of a connection: the bytes that go from a sender to a receiver, and the
// acknowledgments that come back.
//
// No payload is stored. A retransmission brings the plain text again, and the ledger says where the
// replacements go. Positions are offsets from the start of the stream (see ledger.stet), and as in
// TCP, the end of the stream takes up one.
//
// Held bytes can be acknowledged before the receiver has them. The sender won't repeat those, so
// the stream owes them to the receiver. They're the start of a name, so the rules have their text.
part offer, terms/stream, proofs/stream

import ./ledger { Ledger, Origin }
import ./replacing {
  History, are_names, editing_end, end_of, is_name_free, is_partial_match, may_be_whole,
  replaced_between, replaced_until,
}
import ./rules { Match, Rule, Rules, Search }

// This is TCP's limit, which keeps 32-bit sequence numbers from being ambiguous.
pub const max_window = 1 << 30

pub type Window = Int where 0 <= it <= max_window

pub type Stream {
  rules: Rules,
  pub readonly acknowledges_held: Bool,
  search: Search = Search.new(),
  ledger: Ledger = Ledger.new(),
  pub readonly has_ended: Bool = false,
  // The original offset from which names are left as they are, if editing has stopped.
  pub readonly stopped_at: Int? = none,
  // The edits in the bytes that were held then, until those are released and the ledger has them.
  // They're numbered as they will be there, and are only for sizing the offer.
  held_edits: Ledger? = none,
  // The edited offsets up to which the receiver has been sent bytes, and has acknowledged them.
  pub readonly sent: Int = 0,
  pub readonly acked: Int = 0,
  // The original offset that `acked` stands for, and the one that the sender is told. The bytes
  // between them are owed.
  pub readonly confirmed: Int = 0,
  pub readonly told: Int = 0,
  // The search as it was when held bytes were last acknowledged. Its undecided bytes include all
  // that are owed.
  owed_search: Search = Search.new(),
  // Where the receiver's window ends, as an edited offset, and where the one that the sender is
  // offered ends, as an original offset.
  pub readonly window_end: Int = 0,
  pub readonly offered_end: Int = 0,
  // Scratch space for the matches in the segment that's being read, and for its edited bytes.
  found: List<Match> = [],
  buffer: List<u8> = [],
  // Every match so far, including the forgotten ones.
  matches: ProofOnly<List<Match>> = proof_only([]),
}
  claim @rules.can_resume(@search) and @history().is_right_until(@stopped_at, @has_ended)
  claim ledger_agrees(@ledger, @history(), @confirmed)
    and ledger_rebuilds(@ledger, @history(), @acked)

  // Nothing is confirmed while it's held, or until all that it became has been acknowledged.
  claim 0 <= @confirmed <= @history().settled + Int(@has_ended)
  claim @history().edited_size(@confirmed) <= @acked
  claim 0 <= @acked <= @sent <= @history().settled + @ledger.shift + Int(@has_ended)
  claim @acked <= @window_end <= @acked + max_window
  claim @confirmed <= @offered_end <= @confirmed + max_window

  // The sender is told just what's confirmed, or else a little more that has no whole name in it.
  claim @owes_no_name(@text())
  claim @rules.can_resume(@owed_search) and @owed_search.text.is_prefix_of(@text())

  // There are only held edits from a stop until their bytes are released.
  claim @held_edits is none or (@stopped_at is some(at) and @history().settled < at)

// Consecutive bytes of a stream, and whether it ends after them.
pub data Segment { start: Int, bytes: [u8], is_last: Bool = false }

pub fn Segment.end(self) -> Int { @start + @bytes.size }

// The edited bytes at start..end. They're at a position in the sender's segment, or else in the
// stream's buffer.
pub data Outgoing { start: Int, end: Int, is_last: Bool, in_segment: Int? }

// Nothing can pass until a call of `acknowledge` has opened the window.
pub fn Stream.new(take rules: Rules, acknowledges_held: Bool = false) -> Stream {
  claim result.list() == rules.list() and result.text().is_empty() and not result.has_ended
  claim result.acknowledges_held == acknowledges_held and result.stopped_at is none

  Stream { rules, acknowledges_held }
}

// The bytes that are held back because they may be part of a name.
pub fn Stream.held(self) -> [u8] {
  claim @may_hold(result)

  @rules.undecided(@search)
}

pub fn Stream.pending_edits(self) -> Size { @ledger.pending().size }

// Whether the receiver has acknowledged the end of the stream.
pub fn Stream.is_finished(self) -> Bool {
  claim result == @is_delivered()

  @acked > @produced()
}

// Leaves the names as they are in all that hasn't been taken in yet.
pub fn Stream.stop_editing(edit self) {
  claim @has_only_stopped(old self)

  if @stopped_at is not none { return }
  @stopped_at = @received()
  if not @held().is_empty() { @held_edits = @foresee_held_edits() }
}

// Takes in one of the sender's segments. If the receiver should get something for it, `output`
// turns the result into that, until the next segment comes.
pub fn Stream.forward(edit self, segment: Segment) -> Outgoing? {
  claim if result is some(out) {
    @acked <= out.start <= out.end <= @window_end
      and (out.start < out.end or out.is_last)
      and @bytes_of(segment, out).size == out.end - out.start
  }

  // The receiver may acknowledge all that it has been sent, and nothing else.
  claim if result is some(out) {
    @sent == max(old @sent, out.end + Int(out.is_last))
  } else {
    @sent == old @sent
  }

  // If the sender keeps to one stream in all that it hasn't been told has arrived, the receiver
  // only gets parts of what that stream becomes.
  claim every whole: List<u8> {
    if (old self).may_be(whole) and segment.is_part_of(whole, @told) {
      @may_be(whole)
        and if result is some(out) {
          appears_at(@edited_form(whole), @bytes_of(segment, out), out.start)
            and (out.end == @edited_form(whole).size or not out.is_last)
        }
    }
  } by {
    replacing.is_final_until(@history(), @stopped_at, @has_ended, whole, 0)
  }

  // It takes in all that was offered room, and sends all that's due or owed.
  claim @has_taken_in(old self, segment)
  claim every at in @acked..@window_end {
    if @is_due(old self, segment, at) { result is some(out) and out.start <= at < out.end }
  }

  claim if @is_end_due(segment) { result is some(out) and out.is_last }
  claim every at in @acked..@window_end {
    if @is_owed_with(old self, segment, at) { result is some(out) and out.start <= at < out.end }
  }

  // The missing bytes may hold names, so nothing after a gap can be numbered.
  if segment.start > @received() { return none }

  // Owed bytes go out as one with a segment that they lead into.
  is_after_owed = @owes_bytes() and @leads_into(segment)
  recalled = if is_after_owed { @recall_owed() } else { @recall_held_before(segment) }
  @read(segment)

  (new_start, new_end) = @sendable(recalled.start, max(segment.end(), recalled.end))
  is_last = @is_ended_by(segment) and new_end == @produced() and not @is_finished()
  if new_start >= new_end and not is_last { return none }

  @sent = max(@sent, new_end + Int(is_last))
  in_segment = segment.find_unedited(recalled.end, @ledger, new_start, new_end)
  if in_segment is none {
    source = Source { recalled, segment }
    source.write_edited(edit @buffer, @ledger, @rules, new_start, new_end, proof_only(@text()))
  }

  outgoing = Outgoing { start: new_start, end: new_end, is_last, in_segment }
  prove 0 <= new_start <= new_end <= @history().edited().size
  prove if segment.repeats(@text(), recalled.end) {
    @bytes_of(segment, outgoing) == @history().edited()[new_start..new_end]
  } by {
    prove are_rebuilt(@ledger, @list(), @text(), new_start, @bytes_of(segment, outgoing))
  }

  outgoing
}

pub fn Stream.output(self, segment: Segment, outgoing: Outgoing) -> Segment {
  claim result.bytes == @bytes_of(segment, outgoing)
  claim result.start == outgoing.start and result.is_last == outgoing.is_last

  Outgoing { start, end, is_last, in_segment } = outgoing
  bytes = if in_segment is some(at) { segment.bytes[at..at + (end - start)] } else { @buffer[..] }
  Segment { start, bytes, is_last }
}

// Works out what the owed bytes became, with no segment to go with. If the receiver should get any
// of that, this returns its edited offset, for `owed_output`. It releases no held bytes.
pub fn Stream.forward_owed(edit self) -> Int? {
  proved require @confirmed < @told

  claim @differs_only_in_sent(old self)
  claim if result is some(start) {
    @acked <= start < start + @buffer.size <= @window_end
      and @sent == max(old @sent, start + @buffer.size)
  } else {
    @sent == old @sent
  }

  // The receiver gets the right bytes, and all of them that it has room for.
  claim every whole: List<u8> {
    if @may_be(whole) {
      if result is some(start) { appears_at(@edited_form(whole), @buffer, start) }
    }
  } by {
    replacing.is_final_until(@history(), @stopped_at, @has_ended, whole, 0)
  }

  claim every at in @acked..@window_end {
    if @owes(at) { result is some(start) and start <= at < start + @buffer.size }
  }

  (start, end) = @sendable(@confirmed, @told)
  if start >= end { return none }

  @sent = max(@sent, end)
  source = Source { recalled: @recall_owed(), segment: none }
  source.write_edited(edit @buffer, @ledger, @rules, start, end, proof_only(@text()))
  start
}

pub fn Stream.owed_output(self, start: Int) -> Segment { Segment { start, bytes: @buffer } }

// Whether `forward` would leave out owed bytes that should go with a segment, since bytes that
// aren't at hand lie between the two.
pub fn Stream.owes_bytes_before(self, segment: Segment) -> Bool {
  @owes_bytes() and segment.start <= @received() and not @leads_into(segment)
}

// Whether bytes are owed while the sender has no room for a payload that they could go with.
pub fn Stream.owes_bytes_without_room(self) -> Bool { @owes_bytes() and @offered_end <= @told }

// Takes in the receiver's acknowledgment of all that comes before an edited offset, and the window
// that follows it.
pub fn Stream.acknowledge(edit self, ack: Int, window: Window) {
  require ack <= @sent

  claim @acked == max(old @acked, ack)
  claim if ack < old @acked { identical(self, old self) } else { @window_end == ack + window }

  // All that has arrived is confirmed and has its edits forgotten, and nothing is taken back.
  claim @confirmed >= old @confirmed and @told == max(old @told, @confirmed)
  claim if ack >= old @acked { @has_confirmed_all() }

  // An open window always leaves the sender room for the next byte that's needed.
  claim if ack >= old @acked and window > 0 { @offers_next_byte() }

  // A receiver that acknowledges nothing new may be waiting for any byte in its window.
  claim if ack == old @acked and window > 0 { @can_fill_window() }

  // Bytes that won't be edited need no room to grow.
  claim if ack >= old @acked { @offers_all_room() }

  // TCP only counts an acknowledgment as a duplicate if its window is unchanged.
  claim @passes_on_duplicate(old self)

  // An offer is only taken back if the receiver's window ends earlier than it did.
  claim @offered_end >= old @offered_end or @window_end < old @window_end

  // No edit is forgotten until it's confirmed.
  claim if ack >= old @acked {
    every each in (old @ledger).pending() { each.new_end <= ack or @ledger.pending().has(each) }
  }

  if ack < @acked { return }  // A later one has overtaken it.

  report = Report { acked: ack, window_end: ack + window, confirmed: @ledger.original(ack) }
  @offered_end = @offered_end_after(report)
  @acked = report.acked
  @window_end = report.window_end
  @confirmed = report.confirmed
  @told = max(@told, @confirmed)
  @ledger.forget(ack)
}

// Acknowledges the held bytes, if the stream was made to and all before them is confirmed. It stops
// short of the last byte of any name, which has to wait for its replacement.
pub fn Stream.acknowledge_held(edit self) {
  claim @differs_only_in_told(old self) and @has_told_held(old @told)

  if not @acknowledges_held or @confirmed != @settled() { return }
  @owed_search = @search
  @told = max(@told, @confirmed + @rules.name_free_size(@search))
}

// The edited offset for an acknowledgment that travels alone, which the receiver has to accept.
pub fn Stream.position_of_ack(self) -> Int { min(@sent, @window_end) }

// A receiver answers an empty packet at this edited offset with its acknowledgment and window.
pub fn Stream.position_of_probe(self) -> Int { @acked - 1 }

// The edited offset for a reset. One that's outside the bytes in flight stays as far outside them,
// so that a blind guess isn't turned into a good one.
pub fn Stream.position_of_reset(self, offset: Int) -> Int {
  next = @next_needed()
  if offset <= @told { return @acked - (@told - offset) }
  if offset >= next { return @sent + (offset - next) }
  @ledger.edited_start(offset).clamp(@acked, @sent)
}

// The original bytes are known up to `received`, and their edited form is known up to `settled`.
// That form ends at the edited offset `produced`.
pub fn Stream.received(self) -> Int { @search.position }
fn Stream.settled(self) -> Int { @received() - @rules.undecided_size(@search) }
fn Stream.produced(self) -> Int { @settled() + @ledger.shift }

// The original offset after all that has been taken in, including the end of the stream.
pub fn Stream.next_needed(self) -> Int { @received() + Int(@has_ended) }

// The edited offsets of what some original bytes became, as far as that's settled, unacknowledged
// and inside the receiver's window. The sender will repeat whatever the receiver has no room for.
inline fn Stream.sendable(self, start: Int, end: Int) -> (Int, Int) {
  settled_end = min(end, @settled())
  new_end = min(@ledger.edited_end(settled_end), @window_end)
  if start >= settled_end { return (new_end, new_end) }
  (max(@ledger.edited_start(start), @acked), new_end)
}

fn Stream.owes_bytes(self) -> Bool { @confirmed < @told }

fn Stream.recall_owed(self) -> Recalled {
  Recalled { start: @confirmed, end: @told, search: @owed_search }
}

// The held bytes that a segment doesn't repeat. It may release them, so this has to be called
// before it's read.
inline fn Stream.recall_held_before(self, segment: Segment) -> Recalled {
  start = max(min(segment.start, @settled()), @confirmed)
  Recalled { start, end: max(segment.start, @told), search: @search }
}

// Whether no edited byte lies between what the owed bytes became and what a segment does.
fn Stream.leads_into(self, segment: Segment) -> Bool {
  segment.start <= @told
    or (segment.start <= @settled()
      and @ledger.edited_start(segment.start) <= @ledger.edited_end(@told))
}

fn Stream.is_ended_by(self, segment: Segment) -> Bool {
  segment.is_last and @has_ended and segment.end() == @received()
}

// Takes in the bytes of a segment that haven't been seen before, and the end of the stream if that
// follows them.
inline fn Stream.read(edit self, segment: Segment) {
  proved require segment.start <= @search.position

  claim @has_taken_in(old self, segment)
  claim @history().follows((old self).history()) and (old self).text().is_prefix_of(@text())
  claim every whole: List<u8> {
    if (old self).may_be(whole) and segment.is_part_of(whole, @told) { @may_be(whole) }
  }

  if @has_ended or segment.end() < @received() { return }
  is_editing = @stopped_at is none
  if not is_editing and not @held().is_empty() { @find_edits(:stop) }

  // A sender that ignored its window could otherwise make the ledger as large as it liked.
  end = min(segment.end(), @offered_end)
  if end > @received() {
    fresh = segment.bytes[@received() - segment.start..end - segment.start]
    if is_editing { @find_edits(:bytes(fresh)) } else { @pass_over(fresh) }
  }

  if segment.is_last and segment.end() == @received() {
    if is_editing { @find_edits(:end_of_stream) } else { @has_ended = true }
  }
}

// What the search meets next. The end of the stream and a stop both decide all the held bytes.
type SearchInput = bytes([u8]) | end_of_stream | stop

// Moves the search on, and records an edit for each match that's then certain.
inline fn Stream.find_edits(edit self, input: SearchInput) {
  proved require not @has_ended
  proved require if @stopped_at is some(at) {
    input is :stop and @history().settled < at
  } else {
    input is not :stop
  }

  spec before = @history()
  match input {
    :bytes(fresh) => @rules.scan(edit @search, fresh, edit @found)
    :end_of_stream => {
      @rules.finish(edit @search, edit @found)
      @has_ended = true
    }
    :stop => {
      @rules.finish(edit @search, edit @found)
      @held_edits = none
    }
  }

  @matches = proof_only(@matches + @found)
  spec after = history_of(@rules, @search, @matches)
  spec change = Change { before, after, confirmed: @confirmed, acked: @acked }
  proof replacing.add_matches(before, after, input is not :bytes(_), @found)
  record(edit @ledger, @rules, @found, proof_only(change))
}

// Takes in some bytes as they are, once editing has stopped and nothing is held.
inline fn Stream.pass_over(edit self, fresh: [u8]) {
  proved require not @has_ended and @stopped_at is not none and @history().settled == @text().size

  spec before = @history()
  @rules.pass_over(edit @search, fresh)
  proof text_grows(@ledger, before, history_of(@rules, @search, @matches), @confirmed, @acked)
}

fn record(edit ledger: Ledger, rules: Rules, found: [Match], change: ProofOnly<Change>) {
  proved require change.adds(rules.list(), found)
    and ledger_agrees(ledger, change.before, change.confirmed)

  proved require ledger_rebuilds(ledger, change.before, change.acked)

  claim ledger_agrees(ledger, change.after, change.confirmed)
  claim ledger_rebuilds(ledger, change.after, change.acked)
  claim change.after.follows(change.before)

  spec var history = History { ..change.before, text: change.after.text }
  for done, each in found {
    invariant history.rules == change.after.rules and history.text == change.after.text
    invariant history.found == change.before.found + found[..done]
    invariant history.settled
      == if done == 0 { change.before.settled } else { end_of(history.rules, found[done - 1]) }
    invariant ledger_agrees(ledger, history, change.confirmed) and history.follows(change.before)

    spec earlier = ledger
    record_match(edit ledger, rules, each)
    proof match_is_recorded(earlier, ledger, history, each, change.confirmed, change.acked)
    spec history = history.with_match(each)
  }

  proof text_grows(ledger, history, change.after, change.confirmed, change.acked)
}

inline fn record_match(edit ledger: Ledger, rules: Rules, found: Match) {
  rule = rules.rule(found.rule)
  ledger.record(found.start, rule.name.size, rule.replacement.size, found.rule)
}

// The original bytes at start..end, which go out ahead of a segment's own. They're held or owed, so
// they were undecided in this search, and their text is read from the name that they begin.
data Recalled { start: Int, end: Int, search: Search }

// The original bytes that are at hand: some that are recalled, and after those any segment's.
// That's never read at offsets that the sender has been told of, since a keepalive may have junk
// there.
data Source { recalled: Recalled, segment: Segment? }

fn Source.copy_to(
  self,
  edit buffer: List<u8>,
  rules: Rules,
  start: Int,
  end: Int,
  text: ProofOnly<List<u8>>,
) {
  claim buffer.size == old buffer.size + (end - start) and (old buffer).is_prefix_of(buffer)
  claim if @repeats(rules, text) {
    every at in start..end {
      if text.get(at) is some(byte) { buffer[old buffer.size + (at - start)] == byte }
    }
  }

  split = @recalled.end.clamp(start, end)
  if start < split {
    undecided = rules.undecided(@recalled.search)
    first = @recalled.search.position - undecided.size
    buffer.extend(undecided[start - first..split - first])
  }

  if split < end {
    segment = @segment else panic("without a segment, only recalled bytes go out")
    buffer.extend(segment.bytes[split - segment.start..end - segment.start])
  }
}

// Where the bytes between two edited offsets are in the segment, if they're simply a part of it
// from the original offset `first` on. Most segments have no name in them, and this saves copying
// those.
fn Segment.find_unedited(self, first: Int, ledger: Ledger, new_start: Int, new_end: Int) -> Int? {
  claim if result is some(at) {
    0 <= at <= @bytes.size - (new_end - new_start)
      and first <= @start + at
      and every k in 0..new_end - new_start {
        ledger.origin(new_start + k) == :original(@start + at + k)
      }
  }

  if ledger.after(new_start).first() is some(next) and next.new_start < new_end { return none }
  start = ledger.original(new_start)
  if start < max(first, @start) or start + (new_end - new_start) > @end() { return none }
  start - @start
}

// Fills the buffer with the bytes between two edited offsets.
fn Source.write_edited(
  self,
  edit buffer: List<u8>,
  ledger: Ledger,
  rules: Rules,
  new_start: Int,
  new_end: Int,
  text: ProofOnly<List<u8>>,
) {
  proved require new_start <= new_end

  claim buffer.size == new_end - new_start
  claim if @repeats(rules, text) { are_rebuilt(ledger, rules.list(), text, new_start, buffer) }

  buffer.clear()
  var at = new_start, shift = ledger.shift
  edits = ledger.after(new_start)
  for done, next in edits {
    invariant shift == ledger.shift and buffer.size == at - new_start
    invariant at == if done == 0 { new_start } else { min(edits[done - 1].new_end, new_end) }
    invariant if @repeats(rules, text) {
      are_rebuilt(ledger, rules.list(), text, new_start, buffer)
    }

    if next.new_start >= new_end {
      shift = next.new_start - next.start
      break
    }

    if at < next.new_start {
      @copy_to(edit buffer, rules, next.start - (next.new_start - at), next.start, text)
      at = next.new_start
    }

    stop = min(next.new_end, new_end)
    buffer.extend(rules.rule(next.rule).replacement[at - next.new_start..stop - next.new_start])
    at = stop
  }

  @copy_to(edit buffer, rules, at - shift, new_end - shift, text)
}
