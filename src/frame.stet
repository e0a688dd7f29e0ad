// What a frame holds, before and after it's unpacked.
//
// A payload is a stream of bits that starts at the lowest bit of each byte. Each sample has these
// fields, lowest bit first, and every bit after the last sample is padding, which has to be zero:
//
//   3 bits        the tag, which is the sensor's row in the table below
//   12 bits       the counter's delta since the sample before, or since the header's reading
//   7 to 19 bits  the value, in that sensor's width and encoding
part proofs/frame

import ./counter { Ticks }

pub const tag_bits = 3
pub const count_bits = 12

pub type Encoding = unsigned | twos_complement | half_float

// An F32 holds any integer of this many bits exactly.
pub type Width = Int where 1 <= it <= 24

pub table Sensor | width: Width | encoding: Encoding {
  accel_x        | 13           | :twos_complement
  accel_y        | 13           | :twos_complement
  accel_z        | 13           | :twos_complement
  pressure       | 19           | :unsigned
  light          | 11           | :unsigned
  battery        | 7            | :unsigned
  temperature    | 16           | :half_float
  humidity       | 16           | :half_float
}

// A sensor's row in that table. Vector code can work on these, and can't on Sensors.
pub type Tag = u8 where it < 1 << tag_bits

// Lists a number for each sensor, in a form that vector code can look up by a tag.
pub fn by_tag<T: Plain>(column: fn(Sensor) -> T) -> [T; 1 << tag_bits] {
  var entries = [column(Sensor.all[0]); 1 << tag_bits]
  for tag, sensor in Sensor.all { entries[tag] = column(sensor) }
  entries
}

// This is 1 for a tag whose values are 16-bit floats, and otherwise 0.
pub const half_flags = by_tag(sensor => u32(Int(sensor.encoding is :half_float)))

pub type Count = Int where 0 <= it < 1 << count_bits

// `reading` is what the counter showed when the frame began.
pub data Frame { count: Count, reading: Ticks, payload: List<u8> }

pub data Sample { time: Int, sensor: Sensor, value: F32 }

// A frame's samples, with a list for each field so that loops over them can use vectors. `ticks`
// count from `start`, the time at which the frame began.
pub data Samples { start: Int, ticks: List<u32>, tags: List<Tag>, values: List<F32> }
  where tags.size == ticks.size and values.size == ticks.size

pub fn Samples.count(self) -> Size { @ticks.size }

pub fn Samples.at(self, n: Int) -> Sample {
  require 0 <= n < @ticks.size

  Sample { time: @start + Int(@ticks[n]), sensor: Sensor.all[@tags[n]], value: @values[n] }
}

// The time of the last sample, or of the frame's start if it has none.
pub fn Samples.end(self) -> Int { @start + Int(@ticks.last() else 0) }

// Returns the position of the first sample after `from` that's `limit` ticks or more from `start`,
// or the count if there's none.
pub inline fn Samples.first_reaching(self, limit: Int, from: Size) -> Size {
  require from < @count()

  // The whole frame usually comes before the limit, and its last sample shows that with no search.
  later = @ticks[from + 1..]
  if Int(later.last() else 0) < limit { return @count() }
  from + 1 + later.partition_point(tick => Int(tick) < limit)
}

// Why an unpacker rejects a frame that's intact. `recording.Damage` has the other reasons.
pub table PayloadError | message: Str {
  short                | "the frame's bits run short"
  bad_padding          | "the frame's padding isn't zero"
}
