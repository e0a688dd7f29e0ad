// Checks that the two unpackers gave the same answer for a frame.
import ./clocked { Answer }
import ./frame { Sample, Samples }

pub data Disagreement { plain: Text, fast: Text }

Disagreement is Shown {
  fn text(self) -> Text {
    "the plain one gave {@plain}, and the table-driven one {@fast}"
  }
}

pub fn require_same(plain: Answer, fast: Answer) fails Disagreement {
  claim succeeds == identical(plain, fast)

  if plain is :accepted(expected) and fast is :accepted(actual) {
    if are_same(expected, actual) { return }

    // The rest only works out what to report.
    if expected.count() == actual.count() {
      for n in 0..expected.count() {
        (ours, theirs) = (expected.at(n), actual.at(n))
        if not is_same(ours, theirs) {
          fail Disagreement { plain: describe_sample(ours), fast: describe_sample(theirs) }
        }
      }
    }
  } else if plain == fast {
    return
  }

  fail Disagreement { plain: describe(plain), fast: describe(fast) }
}

simd fn are_same(a: Samples, b: Samples) -> Bool {
  claim result == identical(a, b)

  if a.start != b.start or a.count() != b.count() { return false }

  var differences = u32(0)
  for n in 0..a.count() {
    invariant (differences == 0) == (every i in 0..n {
      a.ticks[i] == b.ticks[i] and identical(a.values[i], b.values[i])
    })

    differences |= (a.ticks[n] ^ b.ticks[n]) | (a.values[n].bits() ^ b.values[n].bits())
  }

  differences == 0 and a.tags == b.tags
}

// Values are compared by their bits, since a NaN doesn't equal itself and -0 equals 0.
fn is_same(a: Sample, b: Sample) -> Bool {
  a.time == b.time and a.sensor == b.sensor and a.value.bits() == b.value.bits()
}

fn describe(answer: Answer) -> Text {
  match answer {
    :accepted(samples) =>
      "{samples.count().with_noun("sample", "samples")} from time {samples.start}"
    :rejected(error) => "a rejection ({error.message})"
  }
}

// This spells a value as the CSV does, but can't use `cells.add_value`. That has only the values
// that a sensor can hold, and an unpacker that has gone wrong may give any other.
fn describe_sample(sample: Sample) -> Text {
  // Interpolation would print -0 as 0.
  value = if sample.value.bits() == 0x8000_0000 { "-0" } else { "{sample.value}" }
  "{sample.sensor.name} {value} at time {sample.time}"
}
