// The offer is the window that a stream's sender is given. It differs from the receiver's window
// because the sender's bytes may grow or shrink on their way. All of its rules are here.
part of stream

// What a receiver has said: the edited offsets up to which it has every byte, and has room.
// `confirmed` is the original offset that `acked` stands for.
data Report { acked: Int, window_end: Int, confirmed: Int }

// The window that the sender is told, which counts from `told`.
pub fn Stream.offered_window(self) -> Window { max(@offered_end - @told, 0) }

// The original offset at which the offer should end, given a report that the stream is about to
// take in. Its own fields still describe the report before that.
fn Stream.offered_end_after(self, report: Report) -> Int {
  if @keeps_offer(report) { return @offered_end }

  wanted = max(@safe_end(report), @end_for_progress(report))
  min(max(@standing_end(report), wanted), report.confirmed + max_window)
}

// TCP only counts an acknowledgment as a duplicate if its window is unchanged. So a duplicate keeps
// the offer, unless that's used up or no longer has to allow for growth.
fn Stream.keeps_offer(self, report: Report) -> Bool {
  is_duplicate = report.acked == @acked and report.window_end == @window_end and @acked < @sent
  is_duplicate_for_sender = is_duplicate and report.confirmed <= @told
  is_duplicate_for_sender and @received() < @offered_end and @stopped_at is none
}

// What's left of the last offer. It's only taken back if the receiver has taken back its own.
fn Stream.standing_end(self, report: Report) -> Int {
  if report.window_end < @window_end { return report.confirmed }
  max(@offered_end, report.confirmed)
}

// How far the bytes are sure to fit in the receiver's window once they're edited. The ledger has
// the answer for settled bytes, and until editing stops, any others might all be names.
fn Stream.safe_end(self, report: Report) -> Int {
  room = report.window_end - @produced()
  if room < 0 { return @ledger.original(report.window_end) }
  if @stopped_at is none { return @settled() + @rules.sure_to_fit(room) }
  if @held_edits is some(edits) { edits.original(report.window_end) } else { @settled() + room }
}

// The least that the sender has to be offered if the stream is to move. Without this, a name whose
// replacement is larger than the receiver's window could never be sent.
//
// A receiver that has acknowledged nothing new may be another box, which holds what it has until it
// gets more. Only then is its whole window worth filling, since a replacement that's cut off at the
// end of it has to be retransmitted.
fn Stream.end_for_progress(self, report: Report) -> Int {
  if report.window_end == report.acked { return report.confirmed }
  is_waiting = report.acked == @acked
  needed = if is_waiting { report.window_end - 1 } else { report.acked }
  if needed >= @produced() { return @received() + 1 }
  if is_waiting { @ledger.original(needed) + 1 } else { report.confirmed + 1 }
}

// The edits that the ledger will gain when the held bytes are released, now that editing has
// stopped. They're worked out once, since there may be a million names among those bytes.
fn Stream.foresee_held_edits(self) -> Ledger {
  // The bytes stay held for now, so it's a copy of the search that's finished.
  var search = copy @search, found = List<Match>(), edits = Ledger.new(shift: @ledger.shift)
  @rules.finish(edit search, edit found)
  for each in found { record_match(edit edits, @rules, each) }
  edits
}
