// What a frame holds, before and after it's unpacked.
//
// A payload is a stream of bits that starts at the lowest bit of each byte. Each sample has these
// fields, lowest bit first, and every bit after the last sample is padding, which has to be zero:
//
//   3 bits        the tag, which is the sensor's row in the table below
//   12 bits       the counter's delta since the sample before, or since the header's reading
//   7 to 19 bits  the value, in that sensor's width and encoding
import ./counter { Ticks }

pub const tag_bits = 3
pub const count_bits = 12

pub type Encoding = unsigned | twos_complement | half_float

// An F32 holds any integer of this many bits exactly.
pub type Width = Int where 1 <= it <= 24

pub table Sensor | width: Width | encoding: Encoding {
  accel_x        | 13           | :twos_complement
  accel_y        | 13           | :twos_complement
  accel_z        | 13           | :twos_complement
  pressure       | 19           | :unsigned
  light          | 11           | :unsigned
  battery        | 7            | :unsigned
  temperature    | 16           | :half_float
  humidity       | 16           | :half_float
}

pub type Count = Int where 0 <= it < 1 << count_bits

// `reading` is what the counter showed when the frame began.
pub data Frame { count: Count, reading: Ticks, payload: List<u8> }

pub data Sample { time: Int, sensor: Sensor, value: F32 }

// Why an unpacker rejects a frame.
pub table Rejection | message: Str {
  short             | "the frame's bits run short"
  bad_padding       | "the frame's padding isn't zero"
}
