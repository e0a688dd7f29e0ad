// Runs both unpackers on a session side by side, each with its own clock.
import ./frame { Frame, Rejection, Sample }
import ./session { Session }

type Answer = accepted(List<Sample>) | rejected(Rejection)

pub data Disagreement { plain: Text, fast: Text }

Disagreement is Shown {
  fn text(self) -> Text {
    "the plain one gave {@plain}, and the table-driven one {@fast}"
  }
}

pub unique type Pair { pub readonly plain: Session, fast: Session }

pub fn Pair.new() -> Pair {
  Pair { plain: Session.new(:plain), fast: Session.new(:fast) }
}

// Gives the answer that both unpackers gave, whether that's samples or a rejection.
pub fn Pair.unpack(edit self, frame: Frame) -> List<Sample> fails Rejection | Disagreement {
  plain = answer_of(edit @plain, frame)
  require_same(plain, answer_of(edit @fast, frame))
  match take plain {
    :accepted(samples) => samples
    :rejected(rejection) => fail rejection
  }
}

fn answer_of(edit session: Session, frame: Frame) -> Answer {
  :accepted(session.unpack(frame) catch rejection { return :rejected(rejection) })
}

fn require_same(plain: Answer, fast: Answer) fails Disagreement {
  claim succeeds == identical(plain, fast)

  if plain is :accepted(expected) and fast is :accepted(actual) and expected.size == actual.size {
    for i, sample in expected {
      if not is_same(sample, actual[i]) {
        fail Disagreement { plain: describe_sample(sample), fast: describe_sample(actual[i]) }
      }
    }
  } else if plain != fast {
    fail Disagreement { plain: describe(plain), fast: describe(fast) }
  }
}

// Values are compared by their bits, since a NaN doesn't equal itself and -0 equals 0.
fn is_same(a: Sample, b: Sample) -> Bool {
  a.time == b.time and a.sensor == b.sensor and a.value.bits() == b.value.bits()
}

fn describe(answer: Answer) -> Text {
  match answer {
    :accepted(samples) => samples.size.with_noun("sample", "samples")
    :rejected(rejection) => "a rejection ({rejection.message})"
  }
}

fn describe_sample(sample: Sample) -> Text {
  "{sample.sensor.name} {sample.value} at time {sample.time}"
}
