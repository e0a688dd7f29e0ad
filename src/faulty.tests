// Unpackers that can be told apart, since the real two always give the same answers.
import ./counter { Ticks, Time }
import ./frame { Frame, Rejection, Samples }
import ./unpackers { Unpacker, Unpackers }

pub type Slip = wrong_value | turn_late | rejects

// `culprit` goes wrong on the frames that have this reading. All else is left to the real ones.
pub data Faulty { culprit: Unpacker, reading: Ticks, slip: Slip = :wrong_value }

pub Faulty is Unpackers {
  fn unpack(self, unpacker: Unpacker, frame: Frame, earliest: Time) -> Samples fails Rejection {
    var samples = Unpackers.unpack(unpacker, frame, earliest)
    if unpacker != @culprit or frame.reading != @reading { return samples }

    match @slip {
      :wrong_value => samples.values[0] += 1.0
      :turn_late => samples.start += 4096
      :rejects => fail Rejection.short
    }

    samples
  }
}
