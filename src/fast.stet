// The table-driven unpacker. It reads each sample with one 64-bit load, and looks up how to decode
// it by its tag, so no branch depends on which sensor comes next.
import half { F16 }
import cursor/low_bits { bit_at, is_buffer_at, number_at }
import ./counter { Time }
import ./frame { Frame, Rejection, Sample, Sensor, tag_bits }
import ./model
import ./plain

const tag_mask: u64 = (1 << tag_bits) - 1
const value_offset = tag_bits + counter.bits

// How to decode one sensor's values. `sign_bit` is 0 unless they're in two's complement.
data Decoder { mask: u32, sign_bit: u32, sensor: Sensor, is_half: Bool }

const decoders = list_decoders()

// Each tag has a byte here, with the size of its samples in bits. A sample can't be found until the
// size of the one before is known, so keeping this table in a register saves a sixth of the time.
const sample_sizes = pack_sample_sizes()

fn decoder_for(sensor: Sensor) -> Decoder {
  Decoder {
    mask: (u32(1) << sensor.width) - 1,
    sign_bit: if sensor.encoding is :twos_complement { u32(1) << (sensor.width - 1) } else { 0 },
    sensor,
    is_half: sensor.encoding is :half_float,
  }
}

fn list_decoders() -> [Decoder; 1 << tag_bits] {
  var by_tag = [decoder_for(Sensor.all[0]); 1 << tag_bits]
  for tag, sensor in Sensor.all { by_tag[tag] = decoder_for(sensor) }
  by_tag
}

fn pack_sample_sizes() -> u64 {
  var sizes = u64(0)
  for tag, sensor in Sensor.all { sizes |= u64(value_offset + sensor.width) << (8 * tag) }
  sizes
}

// Unpacks a frame that began no earlier than `earliest`.
pub simd fn unpack(frame: Frame, earliest: Time) -> List<Sample> fails Rejection {
  claim same as plain.unpack

  payload = frame.payload[..]
  var samples = List<Sample>(), position = 0
  var time = counter.time_of_reading(frame.reading, earliest)
  var tag = low_bits.peek_at(payload, 0) & tag_mask
  proof low_bits.buffer_has_number(low_bits.peek_at(payload, 0), payload, 0, 64, 3)
  samples.reserve(frame.count)
  for n in 0..frame.count {
    invariant position == model.bits_used(payload, n) and tag == number_at(payload, position, 3)

    // A sample has at most 34 bits and adds at most one turn, so neither sum can overflow.
    invariant position <= 34 * n and 0 <= time <= (1 << 62) + 4096 * (n + 1)

    // Until the bits run short, this loop is in step with the plain one.
    invariant if position <= 8 * payload.size {
      position == plain.unpack.after(n).position
        and time == plain.unpack.after(n).time
        and identical(samples, plain.unpack.after(n).samples)
    }

    word = low_bits.peek_at(payload, position)
    proof word_has_fields(word, payload, position)
    time += elapsed(word)
    samples.push(Sample { time, sensor: decoders[tag].sensor, value: decode(tag, word) })

    // The word has the next tag too, so the next size doesn't have to wait for the next load.
    size = sample_size(tag)
    tag = (word >> size) & tag_mask
    position += size
  }

  // A load past the end gives zeros, so one test here covers every sample.
  if position > 8 * payload.size { fail Rejection.short }
  if not is_zero_from(payload, position) { fail Rejection.bad_padding }
  samples
}

inline fn sample_size(tag: u64) -> Int {
  require tag <= tag_mask
  claim result == 15 + Sensor.all[tag].width

  Int((sample_sizes >> (8 * tag)) & 63)
}

// Subtracting 1 before the mask and adding it back afterward turns a delta of 0 into a whole turn.
inline fn elapsed(word: u64) -> Int {
  claim result == counter.elapsed(Int((word >> 3) & 4095))

  Int(((word >> tag_bits) -% 1) & (counter.turn - 1)) + 1
}

// Decodes the value both ways and picks one by an index, since a branch would be mispredicted.
inline fn decode(tag: u64, word: u64) -> F32 {
  require tag <= tag_mask
  spec sensor = Sensor.all[tag]
  claim identical(result, model.value_of(sensor, (word >> 15) & low_bits.low_mask(sensor.width)))

  decoder = decoders[tag]
  field = u32.wrap(word >> value_offset) & decoder.mask
  as_integer = F32(Int(field ^ decoder.sign_bit) - Int(decoder.sign_bit))
  as_half = F16.from_bits(u16.wrap(field)).to_f32()
  [as_integer, as_half][Int(decoder.is_half)]
}

fn is_zero_from(payload: [u8], start: Int) -> Bool {
  require 0 <= start <= 8 * payload.size
  claim result == model.is_zero_from(payload, start)

  if start == 8 * payload.size { return true }

  proof set_bit_has_position(payload, start, start)
  prove every at in start / 8 + 1..payload.size {
    if payload[at] != 0 { not model.is_zero_from(payload, start) }
  } by {
    set_bit_has_position(payload, start, 8 * at)
  }

  payload[start / 8] >> (start % 8) == 0 and payload[start / 8 + 1..].all(byte => byte == 0)
}

// A load has at least 57 valid bits, which cover any sample and the tag after it.
proof fn word_has_fields(word: u64, payload: [u8], position: Int) {
  require position >= 0, is_buffer_at(word, payload, position, 64 - (position & 7))

  spec width = model.sensor_at(payload, position).width
  claim (word >> 3) & 4095 == number_at(payload, position + 3, 12)
  claim (word >> 15) & low_bits.low_mask(width) == number_at(payload, position + 15, width)
  claim (word >> (15 + width)) & 7 == number_at(payload, position + 15 + width, 3)

  field_of_word(word, payload, position, 3, 12)
  field_of_word(word, payload, position, 15, width)
  field_of_word(word, payload, position, 15 + width, 3)
}

proof fn field_of_word(word: u64, payload: [u8], position: Int, offset: Int, width: Int) {
  require is_buffer_at(word, payload, position, 57), 0 <= offset, 0 <= width, offset + width <= 57
  claim (word >> offset) & low_bits.low_mask(width) == number_at(payload, position + offset, width)

  low_bits.buffer_has_number(word >> offset, payload, position + offset, 57 - offset, width)
}

// If the rest of a byte isn't zero, one of the payload's bits is set there.
proof fn set_bit_has_position(payload: [u8], start: Int, position: Int) {
  require 0 <= start <= position < 8 * payload.size
  decreases 8 - position % 8
  claim if payload[position / 8] >> (position % 8) != 0 { not model.is_zero_from(payload, start) }

  if bit_at(payload, position) == 0 and position % 8 < 7 {
    set_bit_has_position(payload, start, position + 1)
  }
}
