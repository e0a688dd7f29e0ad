// Carries the time from each frame of a session to the next.
import ./counter { Time }
import ./fast
import ./frame { Frame, Rejection, Sample }
import ./plain

pub type Unpacker = plain | fast

// `time` is the latest that the session is known to have reached.
pub type Session { unpacker: Unpacker, pub readonly time: Time = 0 }

pub fn Session.new(unpacker: Unpacker) -> Session { Session { unpacker } }

pub fn Session.unpack(edit self, frame: Frame) -> List<Sample> fails Rejection {
  samples = match @unpacker {
    :plain => plain.unpack(frame, @time)
    :fast => fast.unpack(frame, @time)
  }

  // An empty frame moves the clock too, so the hub can mark the turns of a quiet spell.
  @time = samples.last()?.time else counter.time_of_reading(frame.reading, @time)
  samples
}
