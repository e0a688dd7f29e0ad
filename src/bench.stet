// Compares the unpackers on every frame of a session, and only then times them.
import io
import random
import extra/timing
import ./agreement { Pair }
import ./counter { Time }
import ./fast
import ./frame { Frame }
import ./plain
import ./recording { Loss }

// A session may not fit in memory, so at most this many of its frames are kept for timing.
const max_timed_frames = 1000

// The arguments of one call of an unpacker.
data Call { frame: Frame, earliest: Time }

// What's known of a session on which the unpackers agree. Only `compare` makes one.
pub type Agreed { frames: Size, samples: Size, losses: Size, end: Time, timed: List<Call> }

// Fails with an agreement.Disagreement at the first frame on which the unpackers differ.
pub fn compare(edit input: io.Reader, take pair: Pair, report: fn(Loss)) -> Agreed {
  var frames = 0, samples = 0, losses = 0, timed = List<Call>(), rng = random.new(0)
  recording.each_frame(
    edit input,
    frame => {
      earliest = pair.plain.time
      samples += pair.unpack(frame).count()
      frames += 1

      // This is reservoir sampling, which gives every frame the same chance of being kept.
      if timed.size < max_timed_frames {
        timed.push(Call { frame, earliest })
      } else if edit timed.get(rng.below(frames)) is some(slot) {
        slot = Call { frame, earliest }
      }
    },
    loss => {
      losses += 1
      report(loss)
    },
  )

  Agreed { frames, samples, losses, end: pair.plain.time, timed }
}

pub fn Agreed.is_clean(self) -> Bool { @losses == 0 }

pub fn Agreed.summary(self) -> Text {
  """
    frames accepted  {@frames.with_commas()}
    rejections       {@losses.with_commas()}
    samples          {@samples.with_commas()}
    counter wraps    {(@end / counter.turn).with_commas()}
    frames timed     {@timed.size.with_commas()}
    """
}

// Returns a table with the time for a frame, or none if there's no frame to time.
pub fn Agreed.timings(self) -> Text? {
  if @timed.is_empty() { return none }

  calls = timing.inputs_with_size(@timed, "B", call => call.frame.payload.size)
  report = timing.run((edit bench) => {
    bench.time("plain", calls, call => plain.unpack(call.frame, call.earliest))
    bench.time("table", calls, call => fast.unpack(call.frame, call.earliest))
  }) catch _ {
    panic("both unpackers have accepted these frames")
  }

  report.comparison_text("plain")
}
