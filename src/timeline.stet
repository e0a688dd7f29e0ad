// Puts batches that were unpacked apart on the one clock that runs through a session.
//
// A batch's times depend on every frame before it, but only by a whole number of the counter's
// turns. So each is unpacked as a Draft, as if the session began there, and the Timeline then
// delays it to its true time. There's no other way to get a Batch.
part proofs/timeline

import ./counter { Ticks, Time }
import ./frame { Frame, Samples }
import ./model
import ./recording { Damage, Piece, Rejection }
import ./clocked { Answer, ClockedUnpacker }
import ./unpackers { Unpacker }

pub data Entry { offset: Size, size: Size, content: Content }
pub type Content = unpacked(Frame, Answer) | damaged(Damage)

pub fn Entry.is_rejected(self) -> Bool { @content is not :unpacked(_, :accepted(_)) }

// Says why these bytes gave no samples, unless they're a frame that was accepted.
pub fn Entry.rejection(self) -> Rejection? {
  claim (result is none) == (@content is :unpacked(_, :accepted(_)))
  claim if result is some(rejection) { rejection.offset == @offset and rejection.size == @size }

  reason = match @content {
    :unpacked(_, :accepted(_)) => return none
    :unpacked(_, :rejected(error)) => error.message
    :damaged(damage) => damage.message
  }

  Rejection { offset: @offset, size: @size, reason }
}

// `start` is when the first accepted frame began, if there is one.
pub type Draft { entries: List<Entry>, start: Ticks?, end: Time }
  claim is_timed(@entries, 0, @end) and first_start(@entries) == @start

pub fn Draft.of(take pieces: List<Piece>, unpacker: Unpacker) -> Draft {
  claim are_entries_for(result.entries, pieces)

  var unpacking = ClockedUnpacker.new(unpacker), entries = List<Entry>(), start: Ticks? = none
  entries.reserve(pieces.size)
  spec all = pieces
  for n, piece in take pieces {
    invariant is_timed(entries, 0, unpacking.time) and first_start(entries) == start
    invariant are_entries_for(entries, all[..n])

    Piece { offset, size, content: found } = take piece
    content: Content = match take found {
      :damaged(damage) => :damaged(damage)
      :intact(frame) => {
        answer = unpacking.answer(frame)
        if start is none and answer is :accepted(_) { start = frame.reading }
        :unpacked(frame, answer)
      }
    }

    entries.push(Entry { offset, size, content })
  }

  Draft { entries, start, end: unpacking.time }
}

// The session's clock showed `earliest` before the first entry, and `end` after the last.
// `earlier_rejections` counts those of all the batches before it.
pub type Batch {
  pub readonly earlier_rejections: Size,
  pub readonly earliest: Time,
  pub readonly end: Time,
  pub readonly entries: List<Entry>,
}
  claim is_timed(@entries, @earliest, @end)

pub fn Batch.into_entries(take self) -> List<Entry> { take @entries }

// Whether it has the same frames and damage as the draft.
pub spec fn Batch.is_from(self, draft: Draft) -> Bool {
  every pieces: List<Piece> {
    if are_entries_for(draft.entries, pieces) { are_entries_for(@entries, pieces) }
  }
}

// `history` has the entries of every batch so far.
pub type Timeline { time: Time, rejections: Size, pub readonly history: ProofOnly<List<Entry>> }
  // Together they're just what one clock would give, running from the session's start.
  claim is_timed(@history, 0, @time)
  claim @rejections == @history.count(entry => entry.is_rejected())

pub fn Timeline.new() -> Timeline {
  claim result.history.size == 0

  Timeline { time: 0, rejections: 0, history: proof_only([]) }
}

pub fn Timeline.append(edit self, take draft: Draft) -> Batch {
  claim result.earliest == old @time and result.end == @time
  claim result.earlier_rejections == (old @history).count(entry => entry.is_rejected())
  claim identical(@history, old @history + result.entries)
  claim result.is_from(draft)

  spec drafted = draft.entries
  Draft { entries: undelayed, start, end: last } = take draft
  var entries = undelayed
  (earliest, earlier_rejections) = (@time, @rejections)
  delay = if start is some(first) { counter.time_of_reading(first, earliest) - first } else { 0 }
  for n in 0..entries.size {
    // Nothing changes but the samples' start.
    invariant every i in 0..n { is_delayed(entries[i], drafted[i], delay) }

    if edit entries[n].content is :unpacked(_, :accepted(samples)) { samples.start += delay }
  }

  end: Time = if start is none { earliest } else { last + delay }
  proof delay_gives_true_times(drafted, entries, earliest, delay)
  proof timed_entries_join(@history, entries, 0, earliest)
  (@time, @history) = (end, proof_only(@history + entries))
  @rejections += entries.count(entry => entry.is_rejected())
  Batch { earlier_rejections, earliest, end, entries }
}

// A session's timestamps rise strictly, wherever its batches were cut. Sample `m` of entry `i` is
// earlier than any that follows it, in its own frame or a later one.
pub proof fn timestamps_rise(timeline: Timeline, i: Size, m: Size, j: Size, n: Size) {
  require i <= j < timeline.history.size, i < j or m < n
  claim if timeline.history[i].content is :unpacked(_, :accepted(a))
      and timeline.history[j].content is :unpacked(_, :accepted(b))
      and m < a.count()
      and n < b.count() {
    model.time_at(a, m) < model.time_at(b, n)
  }

  // A frame's samples come after the clock, which stays past those of every frame before it.
  entries = timeline.history
  entry_is_answered(entries, 0, j)
  if entries[i].content is :unpacked(frame, :accepted(a)) {
    model.ticks_rise(a, frame.payload)
    if i < j { clock_stays_past(entries[..j], 0, i) }
  }
}

// However often the counter has wrapped, each of a session's timestamps matches what it showed.
pub proof fn timestamps_match_the_counter(timeline: Timeline, i: Size, n: Size) {
  require i < timeline.history.size
  claim if timeline.history[i].content is :unpacked(frame, :accepted(samples))
      and n < samples.count() {
    model.time_at(samples, n) % 4096 == model.counter_after(frame.payload, frame.reading, n + 1)
  }

  entry_is_answered(timeline.history, 0, i)
  if timeline.history[i].content is :unpacked(frame, :accepted(samples)) and n < samples.count() {
    model.ticks_match_the_counter(samples, frame, n + 1)
  }
}

pub proof fn samples_are_plausible(batch: Batch, n: Size) {
  require n < batch.entries.size
  claim if batch.entries[n].content is :unpacked(_, :accepted(samples)) {
    model.are_plausible(samples)
  }

  entry_is_answered(batch.entries, batch.earliest, n)
  clock_stays_past(batch.entries, batch.earliest, n)
  if batch.entries[n].content is :unpacked(frame, :accepted(samples)) {
    model.samples_are_plausible(samples, frame.payload)
  }
}

// What the session's clock showed before entry `n`.
pub spec fn Batch.clock_before(self, n: Int) -> Int {
  require 0 <= n <= @entries.size

  clock_after(@entries[..n], @earliest)
}

pub proof fn samples_follow_the_clock(batch: Batch, n: Size) {
  require n < batch.entries.size
  claim if batch.entries[n].content is :unpacked(_, :accepted(samples)) {
    batch.clock_before(n) <= samples.start
      and (every tick in samples.ticks { tick > 0 })
      and batch.clock_before(n + 1) == model.end_of(samples)
  } else {
    batch.clock_before(n + 1) == batch.clock_before(n)
  }
}

// Whether the entries are what one clock gives for their frames, as it runs from `earliest` to
// `end`. Only a frame that's accepted moves it.
pub spec fn is_timed(entries: [Entry], earliest: Int, end: Int) -> Bool {
  are_answered(entries, earliest) and end == clock_after(entries, earliest) and end <= 1 << 62
}

spec fn are_answered(entries: [Entry], earliest: Int) -> Bool {
  decreases entries.size

  if entries.size == 0 { return true }
  before = entries[..entries.size - 1]
  are_answered(before, earliest)
    and is_answered(entries[entries.size - 1], clock_after(before, earliest))
}

spec fn is_answered(entry: Entry, clock: Int) -> Bool {
  match entry.content {
    :damaged(_) => true
    :unpacked(frame, :rejected(_)) => model.is_rejected(frame)
    :unpacked(frame, :accepted(samples)) =>
      not model.is_rejected(frame) and model.is_unpacked(samples, frame, clock)
  }
}

spec fn clock_after(entries: [Entry], earliest: Int) -> Int {
  decreases entries.size

  if entries.size == 0 { return earliest }
  if entries[entries.size - 1].content is :unpacked(_, :accepted(samples)) {
    return model.end_of(samples)
  }

  clock_after(entries[..entries.size - 1], earliest)
}

// Whether there's an entry for each piece, with the same bytes and the same frame or damage.
pub spec fn are_entries_for(entries: [Entry], pieces: [Piece]) -> Bool {
  entries.size == pieces.size
    and (every n in 0..entries.size { is_entry_for(entries[n], pieces[n]) })
}

spec fn is_entry_for(entry: Entry, piece: Piece) -> Bool {
  entry.offset == piece.offset and entry.size == piece.size and match entry.content {
    :unpacked(frame, _) => piece.content is :intact(found) and frame == found
    :damaged(damage) => piece.content is :damaged(found) and damage == found
  }
}
