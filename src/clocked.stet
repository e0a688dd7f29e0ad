// Unpacks frames one after another, and carries the time from each to the next.
import ./counter { Time }
import ./frame { Frame, PayloadError, Samples }
import ./proofs/model
import ./unpackers { Unpacker, Unpackers }

pub type Answer = accepted(Samples) | rejected(PayloadError)

// `time` is the latest that its frames have reached.
pub type ClockedUnpacker { unpacker: Unpacker, pub readonly time: Time = 0 }

pub fn ClockedUnpacker.new(unpacker: Unpacker, time: Time = 0) -> ClockedUnpacker {
  ClockedUnpacker { unpacker, time }
}

pub fn ClockedUnpacker.answer(edit self, frame: Frame) -> Answer {
  :accepted(@unpack(frame) catch error { return :rejected(error) })
}

pub fn ClockedUnpacker.unpack(edit self, frame: Frame) -> Samples fails PayloadError {
  spec payload = frame.payload

  // A frame is rejected for these two reasons and no other, and then it leaves no trace.
  claim fails
    == (model.is_short(payload, frame.count)
      or not model.is_zero_from(payload, model.bits_used(payload, frame.count)))
  claim if fails { @time == old @time }

  // Otherwise it gives the declared number of samples, and the clock stops at the last of them.
  spec start_time = counter.time_of_reading(frame.reading, old @time)
  claim if succeeds {
    result.count() == frame.count
      and result.start == start_time
      and model.are_samples(result, payload)
  }

  claim if succeeds {
    @time == if frame.count == 0 { start_time } else { result.at(frame.count - 1).time }
  }

  // Timestamps rise strictly within a frame. They're also later than those of any earlier frame,
  // since those are no later than the clock, which never goes back.
  claim if succeeds {
    every n in 1..result.count() { result.at(n - 1).time < result.at(n).time }
  }

  claim if succeeds {
    every n in 0..result.count() { old @time < result.at(n).time <= @time }
  }

  claim @time >= old @time

  // However often the counter has wrapped, each timestamp matches what it showed.
  claim if succeeds {
    every n in 0..result.count() {
      result.at(n).time % 4096 == model.counter_after(payload, frame.reading, n + 1)
    }
  }

  samples = Unpackers.unpack(@unpacker, frame, @time)

  // An empty frame moves the clock too, so the hub can mark the turns of a quiet spell.
  @time = samples.end()
  samples
}
