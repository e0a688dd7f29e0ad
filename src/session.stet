// Carries the time from each frame of a session to the next.
import ./counter { Time }
import ./fast
import ./frame { Frame, Rejection, Sample }
import ./model
import ./plain

pub type Unpacker = plain | fast

// `time` is the latest that the session is known to have reached.
pub type Session { unpacker: Unpacker, pub readonly time: Time = 0 }

pub fn Session.new(unpacker: Unpacker) -> Session { Session { unpacker } }

pub fn Session.unpack(edit self, frame: Frame) -> List<Sample> fails Rejection {
  spec payload = frame.payload

  // A frame is rejected for these two reasons and no other, and then it leaves no trace.
  claim fails
    == (model.is_short(payload, frame.count)
      or not model.is_zero_from(payload, model.bits_used(payload, frame.count)))
  claim if fails { @time == old @time }

  // Otherwise it gives the declared number of samples, and the clock stops at the last of them.
  spec start_time = counter.time_of_reading(frame.reading, old @time)
  claim if succeeds {
    result.size == frame.count and model.are_samples(result, payload, start_time)
  }

  claim if succeeds { @time == (result.last()?.time else start_time) }

  // Timestamps rise strictly within a frame. They're also later than those of any earlier frame,
  // since those are no later than the clock, which never goes back.
  claim if succeeds {
    every n in 1..result.size { result[n - 1].time < result[n].time }
  }

  claim if succeeds {
    every sample in result { old @time < sample.time <= @time }
  }

  claim @time >= old @time

  // However often the counter has wrapped, each timestamp matches what it showed.
  claim if succeeds {
    every n in 0..result.size {
      result[n].time % 4096 == model.counter_after(payload, frame.reading, n + 1)
    }
  }

  samples = match @unpacker {
    :plain => plain.unpack(frame, @time)
    :fast => fast.unpack(frame, @time)
  }

  // An empty frame moves the clock too, so the hub can mark the turns of a quiet spell.
  @time = samples.last()?.time else counter.time_of_reading(frame.reading, @time)
  samples
}
