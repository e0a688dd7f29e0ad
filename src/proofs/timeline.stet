part of timeline

// When the first accepted frame began.
spec fn first_start(entries: [Entry]) -> Int? {
  decreases entries.size

  if entries.size == 0 { return none }
  if first_start(entries[..entries.size - 1]) is some(start) { return start }
  if entries[entries.size - 1].content is :unpacked(_, :accepted(samples)) {
    samples.start
  } else {
    none
  }
}

// Whether the two are the same, except that any samples are `delay` later in the first.
spec fn is_delayed(entry: Entry, drafted: Entry, delay: Int) -> Bool {
  if drafted.content is :unpacked(frame, :accepted(early)) {
    entry.offset == drafted.offset
      and entry.size == drafted.size
      and entry.content is :unpacked(same, :accepted(late))
      and same == frame
      and late.start == early.start + delay
      and late.ticks == early.ticks
      and late.tags == early.tags
      and identical(late.values, early.values)
  } else {
    identical(entry, drafted)
  }
}

// A delay of whole turns keeps every reading and every gap. So if it suits the first frame that's
// accepted, it suits them all.
proof fn delay_gives_true_times(drafted: [Entry], entries: [Entry], earliest: Int, delay: Int) {
  require are_answered(drafted, 0), entries.size == drafted.size, earliest >= 0
  require every i in 0..entries.size { is_delayed(entries[i], drafted[i], delay) }
  require delay % 4096 == 0
  require if first_start(drafted) is some(first) { earliest <= first + delay < earliest + 4096 }
  decreases entries.size
  claim are_answered(entries, earliest)
  claim if first_start(drafted) is none { clock_after(drafted, 0) == 0 }
  claim clock_after(entries, earliest)
    == if first_start(drafted) is none { earliest } else { clock_after(drafted, 0) + delay }

  if entries.size > 0 {
    n = entries.size - 1
    delay_gives_true_times(drafted[..n], entries[..n], earliest, delay)
    clock_never_goes_back(drafted[..n], 0)
  }
}

proof fn timed_entries_join(a: [Entry], b: [Entry], earliest: Int, middle: Int) {
  require are_answered(a, earliest), middle == clock_after(a, earliest), are_answered(b, middle)
  decreases b.size
  claim are_answered(a + b, earliest) and clock_after(a + b, earliest) == clock_after(b, middle)

  if b.size > 0 { timed_entries_join(a, b[..b.size - 1], earliest, middle) }
}

proof fn clock_never_goes_back(entries: [Entry], earliest: Int) {
  require are_answered(entries, earliest)
  claim clock_after(entries, earliest) >= earliest
}

proof fn entry_is_answered(entries: [Entry], earliest: Int, n: Int) {
  require are_answered(entries, earliest), 0 <= n < entries.size
  decreases entries.size
  claim are_answered(entries[..n], earliest) and clock_after(entries[..n], earliest) >= earliest
  claim is_answered(entries[n], clock_after(entries[..n], earliest))

  if n < entries.size - 1 { entry_is_answered(entries[..entries.size - 1], earliest, n) }
  clock_never_goes_back(entries[..n], earliest)
}

proof fn clock_stays_past(entries: [Entry], earliest: Int, n: Int) {
  require are_answered(entries, earliest), 0 <= n < entries.size
  decreases entries.size
  claim if entries[n].content is :unpacked(_, :accepted(samples)) {
    model.end_of(samples) <= clock_after(entries, earliest)
  }

  if n < entries.size - 1 { clock_stays_past(entries[..entries.size - 1], earliest, n) }
}
