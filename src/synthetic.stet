// Makes up a plausible session, so that the unpackers can be tried without a hub.
import half { F16 }
import random
import ./counter { Ticks }
import ./frame { Frame, Sensor }
import ./packer { RawSample }

const max_frame_samples = 1000

// Sensors report in no fixed order, and the accelerometer does so most often.
const schedule: List<Sensor> =
  Sensor.all + [:accel_x, :accel_y, :accel_z] + [:accel_x, :accel_y, :accel_z]

pub type Hub { rng: random.Rng, reading: Ticks = 0 }

pub fn Hub.new(seed: Int) -> Hub { Hub { rng: random.new(seed) } }

pub fn Hub.next_frame(edit self) -> Frame {
  @advance(@rng.below(500))
  reading = @reading
  packer.pack(reading, List.filled_by(@rng.between(0, max_frame_samples), _ => @next_sample()))
}

fn Hub.advance(edit self, delta: Ticks) { @reading = (@reading + delta) % counter.turn }

fn Hub.next_sample(edit self) -> RawSample {
  // Now and then there's a long gap, which may be a whole turn of the counter.
  delta = if @rng.chance(0.01) { @rng.below(counter.turn) } else { @rng.between(1, 200) }
  @advance(delta)

  sensor = schedule[@rng.below(schedule.size)]
  field = match sensor {
    :accel_x | :accel_y => @rng.between(-300, 300)
    :accel_z => @rng.between(1700, 2300)
    :pressure => @rng.between(101_000, 101_600)
    :light => @rng.between(200, 1800)
    :battery => @rng.between(80, 100)
    :temperature => Int(F16.from_f64(18.0 + 6.0 * @rng.float()).bits())
    :humidity => Int(F16.from_f64(40.0 + 20.0 * @rng.float()).bits())
  }

  RawSample { sensor, delta, field: i32(field) }
}
