// The reference unpacker. It splits a payload into single bits, and builds each field from them one
// bit at a time. It's written to be obvious, but `bench` runs it on every frame, so its loops have
// shapes that the compiler can vectorize.
part proofs/plain

import half { F16 }
import cursor/low_bits { bit_at, number_at }
import ./counter { Time }
import ./frame { Encoding, Frame, PayloadError, Samples, Sensor, Tag, Width, by_tag, tag_bits }
import ./proofs/model

type Bit = u8 where it <= 1
type Field = u32 where it < 1 << 24
type Range = i32 where 2 <= it <= 1 << 24

const value_offset = tag_bits + counter.bits
const spare_bits = value_offset + 32

// The columns of the sensor table. A field of some width has `range` different values.
const widths: [Width; 8] = by_tag<Width>(sensor => sensor.width)
const ranges = by_tag<Range>(sensor => i32(1 << sensor.width))
const encodings = by_tag(sensor => u32(Int(sensor.encoding)))

// Unpacks a frame that began no earlier than `earliest`.
pub simd fn unpack(frame: Frame, earliest: Time) -> Samples fails PayloadError {
  claim never panics
  claim terminates
  claim if model.is_short(frame.payload, frame.count) {
    fails :short
  } else if not model.is_zero_from(frame.payload, model.bits_used(frame.payload, frame.count)) {
    fails :bad_padding
  } else {
    succeeds
      and result.count() == frame.count
      and result.start == counter.time_of_reading(frame.reading, earliest)
      and model.are_samples(result, frame.payload)
  }

  bits = split_into_bits(frame.payload)
  size = 8 * frame.payload.size
  var tags = List<Tag>.filled(frame.count, 0), ticks = List.filled(frame.count, u32(0))
  var fields = List<Field>.filled(frame.count, 0), position = 0, so_far = 0
  for n in 0..frame.count {
    // The samples so far are the model's first n, and the position and the time are the last one's.
    invariant position == model.bits_used(frame.payload, n)
    invariant so_far == if n == 0 { 0 } else { Int(ticks[n - 1]) }
    invariant every i in 0..n { has_fields(frame.payload, i, tags[i], ticks, fields[i]) }

    proof model.bits_used_grows(frame.payload, n + 1, frame.count)
    proof bits_make_number(bits, frame.payload, position, 3)

    // Everything waits for the tag, and three bits are quicker to add up than to loop over.
    tag = Int(bits[position]) + 2 * Int(bits[position + 1]) + 4 * Int(bits[position + 2])
    so_far += counter.elapsed(read_field(bits, position + tag_bits, counter.bits))
    width = widths[tag]
    field = read_field(bits, position + value_offset, width)
    (tags[n], ticks[n], fields[n]) = (u8(tag), u32(so_far), field)
    position += value_offset + width
    if position > size { fail PayloadError.short }
  }

  if bits[position..size].any(bit => bit != 0) { fail PayloadError.bad_padding }

  values = List.filled_by(frame.count, n => decode(tags[n], fields[n]))
  Samples { start: counter.time_of_reading(frame.reading, earliest), ticks, tags, values }
}

// Lists the payload's bits in order, and then some zeros, so that the last sample can be read
// before it's known to fit.
inline fn split_into_bits(payload: [u8]) -> List<Bit> {
  claim result.size == 8 * payload.size + spare_bits and are_bits(result, payload)

  var bits = List<Bit>()
  bits.reserve(8 * payload.size + spare_bits)
  for i, byte in payload {
    invariant bits.size == 8 * i and are_bits(bits, payload)

    for k in 0..8 {
      bits.push(if byte & (u8(1) << k) != 0 { 1 } else { 0 })
    }
  }

  bits.grow_by(spare_bits, 0)
  bits
}

// The loop has a fixed length, whatever the width, which lets the compiler do without branches.
inline fn read_field(bits: [Bit], position: Int, width: Width) -> u32 {
  require 0 <= position <= bits.size - 32
  claim result == number_in(bits, position, width)

  var field = u32(0)
  for i in 0..32 {
    invariant field == number_in(bits, position, min(i, width))

    proof if i < width { setting_adds(field, i) }
    field |= if (i < width) & (bits[position + i] != 0) { u32(1) << i } else { 0 }
  }

  field
}

inline fn decode(tag: Tag, field: Field) -> F32 {
  spec sensor = Sensor.all[tag]
  claim if field < pow2(sensor.width) { identical(result, model.value_of(sensor, field)) }

  (encoding, number) = (encodings[tag], i32(field))
  is_negative = (encoding == Int(Encoding.twos_complement)) & (2 * number >= ranges[tag])
  as_integer = F32(if is_negative { number - ranges[tag] } else { number })
  as_half = F16.from_bits(u16.wrap(field)).to_f32()
  if encoding == Int(Encoding.half_float) { as_half } else { as_integer }
}
