// The table-driven unpacker. It reads each sample with one 64-bit load, and looks up how to decode
// it by its tag, so no branch depends on which sensor comes next.
import arrays
import half { F16 }
import cursor/low_bits
import ./counter { Time }
import ./frame { Frame, Rejection, Sample, Sensor, tag_bits }
import ./plain

const tag_mask: u64 = (1 << tag_bits) - 1
const value_offset = tag_bits + counter.bits

// How to decode one sensor's values. `sign_bit` is 0 unless they're in two's complement.
data Decoder { mask: u32, sign_bit: u32, sensor: Sensor, is_half: Bool }

const decoders = arrays.map(Sensor.all, sensor => decoder_for(sensor))

// Each tag has a byte here, with the size of its samples in bits. A sample can't be found until the
// size of the one before is known, so keeping this table in a register saves a sixth of the time.
const sample_sizes = pack_sample_sizes()

fn decoder_for(sensor: Sensor) -> Decoder {
  Decoder {
    mask: (u32(1) << sensor.width) - 1,
    sign_bit: if sensor.encoding is :twos_complement { u32(1) << (sensor.width - 1) } else { 0 },
    sensor,
    is_half: sensor.encoding is :half_float,
  }
}

fn pack_sample_sizes() -> u64 {
  var sizes = u64(0)
  for tag, sensor in Sensor.all { sizes |= u64(value_offset + sensor.width) << (8 * tag) }
  sizes
}

// Unpacks a frame that began no earlier than `earliest`.
pub simd fn unpack(frame: Frame, earliest: Time) -> List<Sample> fails Rejection {
  tested claim same as plain.unpack

  payload = frame.payload[..]
  var samples = List<Sample>(), position = 0
  var time = counter.time_of_reading(frame.reading, earliest)
  var tag = low_bits.peek_at(payload, 0) & tag_mask
  samples.reserve(frame.count)
  for _ in 0..frame.count {
    word = low_bits.peek_at(payload, position)
    decoder = decoders[tag]
    time += elapsed(word)
    samples.push(Sample { time, sensor: decoder.sensor, value: decoder.decode(word) })

    // The word has the next tag too, so the next size doesn't have to wait for the next load.
    size = sample_size(tag)
    tag = (word >> size) & tag_mask
    position += size
  }

  // A load past the end gives zeros, so one test here covers every sample.
  if position > 8 * payload.size { fail Rejection.short }
  if not is_zero_from(payload, position) { fail Rejection.bad_padding }
  samples
}

inline fn sample_size(tag: u64) -> Int {
  require tag <= tag_mask

  Int((sample_sizes >> (8 * tag)) & 63)
}

// Subtracting 1 before the mask and adding it back afterward turns a delta of 0 into a whole turn.
inline fn elapsed(word: u64) -> Int { Int(((word >> tag_bits) -% 1) & (counter.turn - 1)) + 1 }

// Decodes the value both ways and picks one by an index, since a branch would be mispredicted.
inline fn Decoder.decode(self, word: u64) -> F32 {
  field = u32.wrap(word >> value_offset) & @mask
  as_integer = F32(Int(field ^ @sign_bit) - Int(@sign_bit))
  as_half = F16.from_bits(u16.wrap(field)).to_f32()
  [as_integer, as_half][Int(@is_half)]
}

fn is_zero_from(payload: [u8], start: Int) -> Bool {
  require 0 <= start <= 8 * payload.size

  if start == 8 * payload.size { return true }
  payload[start / 8] >> (start % 8) == 0 and payload[start / 8 + 1..].all(byte => byte == 0)
}
