// What a payload means, in terms that only claims use. Bits past its end count as zeros.
import half { F16 }
import cursor/low_bits { bit_at, number_at }
import ../frame { Frame, Samples, Sensor }

pub spec fn sensor_at(payload: [u8], position: Int) -> Sensor {
  Sensor.all[number_at(payload, position, 3)]
}

// How many bits the first `n` samples take, which is also where the next one starts.
pub spec fn bits_used(payload: [u8], n: Int) -> Int {
  decreases n
  claim result >= 0

  if n <= 0 { return 0 }
  start = bits_used(payload, n - 1)
  start + 3 + 12 + sensor_at(payload, start).width
}

pub spec fn delta(payload: [u8], n: Int) -> Int {
  number_at(payload, bits_used(payload, n) + 3, 12)
}

// What the hub's counter showed after `n` samples, in a frame that began at `reading`.
pub spec fn counter_after(payload: [u8], reading: Int, n: Int) -> Int {
  decreases n

  if n <= 0 {
    reading
  } else {
    (counter_after(payload, reading, n - 1) + delta(payload, n - 1)) % 4096
  }
}

// The time that sample `n` adds: its delta, or a whole turn of the counter if that's 0.
pub spec fn gap(payload: [u8], n: Int) -> Int {
  claim 1 <= result <= 4096

  if delta(payload, n) == 0 { 4096 } else { delta(payload, n) }
}

pub spec fn value_of(sensor: Sensor, field: Int) -> F32 {
  require 0 <= field < pow2(sensor.width)

  match sensor.encoding {
    :unsigned => F32(field)
    :twos_complement => F32(field - field / pow2(sensor.width - 1) * pow2(sensor.width))
    :half_float => F16.from_bits(u16(field)).to_f32()
  }
}

// The ticks from a frame's start to the last of its first `n` samples.
pub spec fn ticks_after(samples: Samples, n: Int) -> Int {
  require n <= samples.count()

  if n <= 0 { 0 } else { Int(samples.ticks[n - 1]) }
}

// Whether sample `n` is the one that the payload holds, and follows the one before by its gap.
pub spec fn is_sample(samples: Samples, payload: [u8], n: Int) -> Bool {
  require 0 <= n < samples.count()

  start = bits_used(payload, n)
  sensor = sensor_at(payload, start)
  Sensor.all[samples.tags[n]] == sensor
    and samples.ticks[n] == ticks_after(samples, n) + gap(payload, n)
    and identical(samples.values[n], value_of(sensor, number_at(payload, start + 15, sensor.width)))
}

// Whether these are the payload's first samples.
pub spec fn are_samples(samples: Samples, payload: [u8]) -> Bool {
  every n in 0..samples.count() { is_sample(samples, payload, n) }
}

pub spec fn is_short(payload: [u8], count: Int) -> Bool {
  bits_used(payload, count) > 8 * payload.size
}

pub spec fn is_zero_from(payload: [u8], start: Int) -> Bool {
  every position in start..8 * payload.size { bit_at(payload, position) == 0 }
}

pub spec fn is_rejected(frame: Frame) -> Bool {
  is_short(frame.payload, frame.count)
    or not is_zero_from(frame.payload, bits_used(frame.payload, frame.count))
}

// Whether these are all the samples of a frame that began no earlier than `earliest`.
pub spec fn is_unpacked(samples: Samples, frame: Frame, earliest: Int) -> Bool {
  samples.count() == frame.count
    and earliest <= samples.start < earliest + 4096
    and samples.start % 4096 == frame.reading
    and are_samples(samples, frame.payload)
}

pub spec fn time_at(samples: Samples, n: Int) -> Int {
  require 0 <= n < samples.count()

  samples.start + Int(samples.ticks[n])
}

// The time of the last sample, or of the frame's start if it has none.
pub spec fn end_of(samples: Samples) -> Int {
  samples.start + ticks_after(samples, samples.count())
}

// What the CSV writer relies on: that their times rise, within a session's limit, and their sensors
// can hold their values.
pub spec fn are_plausible(samples: Samples) -> Bool {
  samples.start >= 0
    and end_of(samples) <= 1 << 62
    and (every n in 0..samples.count() {
      every m in 0..n { samples.ticks[m] < samples.ticks[n] }
    })
    and (every n in 0..samples.count() { can_hold(Sensor.all[samples.tags[n]], samples.values[n]) })
}

pub spec fn can_hold(sensor: Sensor, value: F32) -> Bool {
  sensor.encoding is :half_float or value.abs().to_int_clamped(0, 1 << 24) <= pow2(sensor.width)
}

pub proof fn bits_used_grows(payload: [u8], m: Int, n: Int) {
  require m <= n
  claim bits_used(payload, m) <= bits_used(payload, n)
}

// A payload has only one list of samples of each length, once its start is known.
pub proof fn samples_are_unique(a: Samples, b: Samples, payload: [u8]) {
  require are_samples(a, payload), are_samples(b, payload)
  require a.start == b.start, a.count() == b.count()
  claim identical(a, b)

  prove every n in 0..a.count() { a.ticks[n] == b.ticks[n] }
}

pub proof fn ticks_rise(samples: Samples, payload: [u8]) {
  require are_samples(samples, payload)
  claim every n in 0..samples.count() { 0 < samples.ticks[n] <= 4096 * (n + 1) }
  claim every n in 0..samples.count() {
    every m in 0..n { samples.ticks[m] < samples.ticks[n] }
  }
}

pub proof fn ticks_match_the_counter(samples: Samples, frame: Frame, n: Int) {
  require are_samples(samples, frame.payload), 0 <= n <= samples.count()
  require samples.start >= 0, samples.start % 4096 == frame.reading
  decreases n
  claim (samples.start + ticks_after(samples, n)) % 4096
    == counter_after(frame.payload, frame.reading, n)

  if n > 0 { ticks_match_the_counter(samples, frame, n - 1) }
}

pub proof fn samples_are_plausible(samples: Samples, payload: [u8]) {
  require are_samples(samples, payload), samples.start >= 0, end_of(samples) <= 1 << 62
  claim are_plausible(samples)

  ticks_rise(samples, payload)
  prove every n in 0..samples.count() {
    can_hold(Sensor.all[samples.tags[n]], samples.values[n])
  } by {
    sensor = Sensor.all[samples.tags[n]]
    sensor_holds_field(sensor, number_at(payload, bits_used(payload, n) + 15, sensor.width))
  }
}

proof fn sensor_holds_field(sensor: Sensor, field: Int) {
  require 0 <= field < pow2(sensor.width)
  claim can_hold(sensor, value_of(sensor, field))
}
