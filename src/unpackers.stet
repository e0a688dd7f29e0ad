// The one way to run an unpacker. The real two are proved to agree, so no input can tell which one
// ran, or show what happens when they differ. This is a port so that a test can make one go wrong.
import ./counter { Time }
import ./fast
import ./frame { Frame, PayloadError, Samples }
import ./plain
import ./proofs/model

// `label` names its row in a table of timings.
pub table Unpacker | label: Str {
  plain            | "plain"
  fast             | "table"
}

pub port Unpackers {
  // Unpacks a frame that began no earlier than `earliest`.
  unpack(unpacker: Unpacker, frame: Frame, earliest: Time) readonly -> Samples fails PayloadError
    claim fails == model.is_rejected(frame)
    claim if succeeds { model.is_unpacked(result, frame, earliest) }
}

default Unpackers = RealUnpackers {}

pub data RealUnpackers {}

pub RealUnpackers is Unpackers {
  fn unpack(self, unpacker: Unpacker, frame: Frame, earliest: Time) -> Samples fails PayloadError {
    // The one that's asked for runs, and the other doesn't.
    claim (plain.unpack called) == (unpacker is :plain)
    claim (fast.unpack called) == (unpacker is :fast)

    match unpacker {
      :plain => plain.unpack(frame, earliest)
      :fast => fast.unpack(frame, earliest)
    }
  }
}
