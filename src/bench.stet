// Compares the unpackers on every frame of a session, and only then times them.
part proofs/bench

import io
import random
import extra/timing
import ./agreement { Disagreement }
import ./batches
import ./clocked { ClockedUnpacker }
import ./counter { Time }
import ./feed { Feed }
import ./frame { Frame }
import ./recording { Rejection }
import ./timeline { Entry }
import ./unpackers { Unpacker, Unpackers }

// A session may not fit in memory, so at most this many of its frames are kept for timing.
const max_timed_frames = 1000

// The arguments of one call of an unpacker.
data Call { frame: Frame, earliest: Time }

// What's known of a session on which the unpackers agree. Only `compare` makes one.
pub type Agreed {
  frames: Size = 0,
  frames_with_samples: Size = 0,
  samples: Size = 0,
  rejections: Size = 0,
  end: Time,
  timed: List<Call> = [],
  rng: random.Rng,
}
  claim every call in @timed { call.frame.count > 0 }
  claim @timed.size == min(@frames_with_samples, 1000)

// A disagreement in the frame that ends at the offset `frame_end`.
pub data Dispute { frame_end: Size, found: Disagreement }

// What the plain unpacker made of a batch, as far as any dispute. Its clock ran from `earliest` to
// `end`. `first_entry_end` is an offset.
data Checked {
  first_entry_end: Size,
  earliest: Time,
  end: Time,
  accepted: List<Call> = [],
  rejections: List<Rejection> = [],
  dispute: Dispute? = none,
}

// Fails with a Dispute at the first frame on which the unpackers differ. The table-driven one runs
// just as it does for `unpack`.
pub fn compare(take input: Feed, report: concurrent fn(Rejection)) -> Agreed {
  batches.fold(
    input,
    :fast,
    Agreed { end: 0, rng: random.new(0) },
    (take batch) => check(batch.earliest, batch.into_entries()),
    (edit agreed, take checked) => agreed.add(checked, report),
  )
}

fn check(earliest: Time, take entries: List<Entry>) -> Checked {
  // Unless there's a dispute, it passes on just the frames that were accepted.
  claim if result.dispute is none {
    result.accepted.map(call => call.frame) == entries.filter_map(entry => accepted_frame(entry))
  }

  first_entry_end = entries[0].offset + entries[0].size
  var unpacking = ClockedUnpacker.new(:plain, earliest)
  var checked = Checked { first_entry_end, earliest, end: earliest }
  checked.accepted.reserve(entries.size)
  for entry in take entries {
    (frame_end, rejection) = (entry.offset + entry.size, entry.rejection())
    if take entry.content is :unpacked(frame, answer) {
      agreement.require_same(unpacking.answer(frame), answer) catch found {
        checked.dispute = Dispute { frame_end, found }
        break
      }

      if rejection is none { checked.accepted.push(Call { frame, earliest: checked.end }) }
      checked.end = unpacking.time
    }

    if take rejection is some(rejected) { checked.rejections.push(rejected) }
  }

  checked
}

fn Agreed.add(edit self, take checked: Checked, report: fn(Rejection)) fails Dispute {
  // Each frame that has a sample adds one to those that are timed, until there are 1,000.
  spec offered = (old checked).accepted.count(call => call.frame.count > 0)
  claim if succeeds { @timed.size == min(old @timed.size + offered, 1000) }

  // The plain unpacker took this batch's first time on trust. It has to be where its own clock had
  // got to, or a slip in handing on the clock would go unnoticed.
  if checked.earliest != @end {
    found = Disagreement { plain: "a clock at {@end}", fast: "a clock at {checked.earliest}" }
    fail Dispute { frame_end: checked.first_entry_end, found }
  }

  for rejection in checked.rejections { report(rejection) }
  if checked.dispute is some(dispute) { fail dispute }

  @rejections += checked.rejections.size
  @end = checked.end
  for call in take checked.accepted {
    @frames += 1
    @samples += call.frame.count

    // An empty frame has nothing to unpack, so timing it would only measure the call.
    if call.frame.count == 0 { continue }

    // This is reservoir sampling, which gives each of the others the same chance of being kept.
    @frames_with_samples += 1
    if @timed.size < max_timed_frames {
      @timed.push(call)
    } else if edit @timed.get(@rng.below(@frames_with_samples)) is some(slot) {
      slot = call
    }
  }
}

pub fn Agreed.is_clean(self) -> Bool { @rejections == 0 }

pub fn Agreed.report(self) -> Text {
  """
    frames accepted  {@frames.with_commas()}
    rejections       {@rejections.with_commas()}
    samples          {@samples.with_commas()}
    counter wraps    {(@end / counter.turn).with_commas()}
    frames timed     {@timed.size.with_commas()}
    """
}

// Returns a table with the time for a frame, or none if there's no frame to time.
pub fn Agreed.timings(self) -> Text? {
  if @timed.is_empty() { return none }

  // The inputs are positions in the list, since they're copied.
  positions = List.filled_by(@timed.size, n => n)
  calls = timing.inputs_with_size(positions, "B", n => @timed[n].frame.payload.size)
  report = timing.run((edit bench) => {
    for unpacker in Unpacker.all {
      bench.time(unpacker.label, calls, n => {
        Unpackers.unpack(unpacker, @timed[n].frame, @timed[n].earliest)
      })
    }
  }) catch _ {
    panic("both unpackers have accepted these frames")
  }

  report.comparison_text(Unpacker.plain.label)
}
