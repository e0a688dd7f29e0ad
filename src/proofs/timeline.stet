part of timeline

// Whether it has the same frames and damage as the draft.
pub spec fn Batch.is_from(self, draft: Draft) -> Bool {
  every pieces: List<Piece> {
    if are_entries_for(draft.entries, pieces) { are_entries_for(@entries, pieces) }
  }
}

// A session's timestamps rise strictly, wherever its batches were cut. Sample `m` of entry `i` is
// earlier than any that follows it, in its own frame or a later one.
pub proof fn timestamps_rise(timeline: Timeline, i: Size, m: Size, j: Size, n: Size) {
  require i <= j < timeline.history.size, i < j or m < n
  claim if timeline.history[i].content is :unpacked(_, :accepted(a))
      and timeline.history[j].content is :unpacked(_, :accepted(b))
      and m < a.count()
      and n < b.count() {
    model.time_at(a, m) < model.time_at(b, n)
  }

  // A frame's samples come after the clock, which stays past those of every frame before it.
  entries = timeline.history
  entry_is_answered(entries, 0, j)
  if entries[i].content is :unpacked(frame, :accepted(a)) {
    model.ticks_rise(a, frame.payload)
    if i < j { clock_stays_past(entries[..j], 0, i) }
  }
}

// However often the counter has wrapped, each of a session's timestamps matches what it showed.
pub proof fn timestamps_match_the_counter(timeline: Timeline, i: Size, n: Size) {
  require i < timeline.history.size
  claim if timeline.history[i].content is :unpacked(frame, :accepted(samples))
      and n < samples.count() {
    model.time_at(samples, n) % 4096 == model.counter_after(frame.payload, frame.reading, n + 1)
  }

  entry_is_answered(timeline.history, 0, i)
  if timeline.history[i].content is :unpacked(frame, :accepted(samples)) and n < samples.count() {
    model.ticks_match_the_counter(samples, frame, n + 1)
  }
}

pub proof fn samples_are_plausible(batch: Batch, n: Size) {
  require n < batch.entries.size
  claim if batch.entries[n].content is :unpacked(_, :accepted(samples)) {
    model.are_plausible(samples)
  }

  entry_is_answered(batch.entries, batch.earliest, n)
  clock_stays_past(batch.entries, batch.earliest, n)
  if batch.entries[n].content is :unpacked(frame, :accepted(samples)) {
    model.samples_are_plausible(samples, frame.payload)
  }
}

// What the session's clock showed before entry `n`.
pub spec fn Batch.clock_before(self, n: Int) -> Int {
  require 0 <= n <= @entries.size

  clock_after(@entries[..n], @earliest)
}

pub proof fn samples_follow_the_clock(batch: Batch, n: Size) {
  require n < batch.entries.size
  claim if batch.entries[n].content is :unpacked(_, :accepted(samples)) {
    batch.clock_before(n) <= samples.start
      and (every tick in samples.ticks { tick > 0 })
      and batch.clock_before(n + 1) == model.end_of(samples)
  } else {
    batch.clock_before(n + 1) == batch.clock_before(n)
  }
}

// Whether the entries are what one clock gives for their frames, as it runs from `earliest` to
// `end`. Only a frame that's accepted moves it.
pub spec fn is_timed(entries: [Entry], earliest: Int, end: Int) -> Bool {
  are_answered(entries, earliest) and end == clock_after(entries, earliest) and end <= 1 << 62
}

spec fn are_answered(entries: [Entry], earliest: Int) -> Bool {
  decreases entries.size

  if entries.size == 0 { return true }
  before = entries[..entries.size - 1]
  are_answered(before, earliest)
    and is_answered(entries[entries.size - 1], clock_after(before, earliest))
}

spec fn is_answered(entry: Entry, clock: Int) -> Bool {
  match entry.content {
    :damaged(_) => true
    :unpacked(frame, :rejected(_)) => model.is_rejected(frame)
    :unpacked(frame, :accepted(samples)) =>
      not model.is_rejected(frame) and model.is_unpacked(samples, frame, clock)
  }
}

spec fn clock_after(entries: [Entry], earliest: Int) -> Int {
  decreases entries.size

  if entries.size == 0 { return earliest }
  if entries[entries.size - 1].content is :unpacked(_, :accepted(samples)) {
    return model.end_of(samples)
  }

  clock_after(entries[..entries.size - 1], earliest)
}

// Whether there's an entry for each piece, with the same bytes and the same frame or damage.
pub spec fn are_entries_for(entries: [Entry], pieces: [Piece]) -> Bool {
  entries.size == pieces.size
    and (every n in 0..entries.size { is_entry_for(entries[n], pieces[n]) })
}

spec fn is_entry_for(entry: Entry, piece: Piece) -> Bool {
  entry.offset == piece.offset and entry.size == piece.size and match entry.content {
    :unpacked(frame, _) => piece.content is :intact(found) and frame == found
    :damaged(damage) => piece.content is :damaged(found) and damage == found
  }
}

// When the first accepted frame began.
spec fn first_start(entries: [Entry]) -> Int? {
  decreases entries.size

  if entries.size == 0 { return none }
  if first_start(entries[..entries.size - 1]) is some(start) { return start }
  if entries[entries.size - 1].content is :unpacked(_, :accepted(samples)) {
    samples.start
  } else {
    none
  }
}

// Whether the two are the same, except that any samples are `delay` later in the first.
spec fn is_delayed(entry: Entry, drafted: Entry, delay: Int) -> Bool {
  if drafted.content is :unpacked(frame, :accepted(early)) {
    entry.offset == drafted.offset
      and entry.size == drafted.size
      and entry.content is :unpacked(same, :accepted(late))
      and same == frame
      and late.start == early.start + delay
      and late.ticks == early.ticks
      and late.tags == early.tags
      and identical(late.values, early.values)
  } else {
    identical(entry, drafted)
  }
}

// A delay of whole turns keeps every reading and every gap. So if it suits the first frame that's
// accepted, it suits them all.
proof fn delay_gives_true_times(drafted: [Entry], entries: [Entry], earliest: Int, delay: Int) {
  require are_answered(drafted, 0), entries.size == drafted.size, earliest >= 0
  require every i in 0..entries.size { is_delayed(entries[i], drafted[i], delay) }
  require delay % 4096 == 0
  require if first_start(drafted) is some(first) { earliest <= first + delay < earliest + 4096 }
  decreases entries.size
  claim are_answered(entries, earliest)
  claim if first_start(drafted) is none { clock_after(drafted, 0) == 0 }
  claim clock_after(entries, earliest)
    == if first_start(drafted) is none { earliest } else { clock_after(drafted, 0) + delay }

  if entries.size > 0 {
    n = entries.size - 1
    delay_gives_true_times(drafted[..n], entries[..n], earliest, delay)
    clock_never_goes_back(drafted[..n], 0)
  }
}

proof fn timed_entries_join(a: [Entry], b: [Entry], earliest: Int, middle: Int) {
  require are_answered(a, earliest), middle == clock_after(a, earliest), are_answered(b, middle)
  decreases b.size
  claim are_answered(a + b, earliest) and clock_after(a + b, earliest) == clock_after(b, middle)

  if b.size > 0 { timed_entries_join(a, b[..b.size - 1], earliest, middle) }
}

proof fn clock_never_goes_back(entries: [Entry], earliest: Int) {
  require are_answered(entries, earliest)
  claim clock_after(entries, earliest) >= earliest
}

proof fn entry_is_answered(entries: [Entry], earliest: Int, n: Int) {
  require are_answered(entries, earliest), 0 <= n < entries.size
  decreases entries.size
  claim are_answered(entries[..n], earliest) and clock_after(entries[..n], earliest) >= earliest
  claim is_answered(entries[n], clock_after(entries[..n], earliest))

  if n < entries.size - 1 { entry_is_answered(entries[..entries.size - 1], earliest, n) }
  clock_never_goes_back(entries[..n], earliest)
}

proof fn clock_stays_past(entries: [Entry], earliest: Int, n: Int) {
  require are_answered(entries, earliest), 0 <= n < entries.size
  decreases entries.size
  claim if entries[n].content is :unpacked(_, :accepted(samples)) {
    model.end_of(samples) <= clock_after(entries, earliest)
  }

  if n < entries.size - 1 { clock_stays_past(entries[..entries.size - 1], earliest, n) }
}
