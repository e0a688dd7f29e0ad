// The reference unpacker. It splits a payload into single bits, and builds each field from them one
// bit at a time. It's written to be obvious, but `bench` runs it on every frame, so its loops have
// shapes that the compiler can vectorize.
import half { F16 }
import ./counter { Time }
import ./frame { Encoding, Frame, Rejection, Samples, Tag, Width, by_tag, tag_bits }
import ./model

type Bit = u8 where it <= 1
type Field = u32 where it < 1 << 24

const value_offset = tag_bits + counter.bits
const spare_bits = value_offset + 32

// The columns of the sensor table. A field of some width has `range` different values.
const widths: [Width; 8] = by_tag<Width>(sensor => sensor.width)
const ranges = by_tag(sensor => F32(1 << sensor.width))
const encodings = by_tag(sensor => u32(Int(sensor.encoding)))

// Unpacks a frame that began no earlier than `earliest`.
pub simd fn unpack(frame: Frame, earliest: Time) -> Samples fails Rejection {
  tested claim never panics
  claim terminates
  tested claim if model.is_short(frame.payload, frame.count) {
    fails :short
  } else if not model.is_zero_from(frame.payload, model.bits_used(frame.payload, frame.count)) {
    fails :bad_padding
  } else {
    succeeds
      and result.count() == frame.count
      and result.start == counter.time_of_reading(frame.reading, earliest)
      and model.are_samples(result, frame.payload)
  }

  bits = split_into_bits(frame.payload)
  size = 8 * frame.payload.size
  var tags = List<Tag>.filled(frame.count, 0), ticks = List.filled(frame.count, u32(0))
  var fields = List<Field>.filled(frame.count, 0), position = 0, so_far = 0
  for n in 0..frame.count {
    invariant 0 <= position <= size and 0 <= so_far <= 4096 * n

    // Everything waits for the tag, and three bits are quicker to add up than to loop over.
    tag = Int(bits[position]) + 2 * Int(bits[position + 1]) + 4 * Int(bits[position + 2])
    so_far += counter.elapsed(read_field(bits, position + tag_bits, counter.bits))
    width = widths[tag]
    field = read_field(bits, position + value_offset, width)
    (tags[n], ticks[n], fields[n]) = (u8(tag), u32(so_far), field)
    position += value_offset + width
    if position > size { fail Rejection.short }
  }

  if bits[position..size].any(bit => bit != 0) { fail Rejection.bad_padding }

  values = List.filled_by(frame.count, n => decode(tags[n], fields[n]))
  Samples { start: counter.time_of_reading(frame.reading, earliest), ticks, tags, values }
}

// Lists the payload's bits in order, and then some zeros, so that the last sample can be read
// before it's known to fit.
inline fn split_into_bits(payload: [u8]) -> List<Bit> {
  var bits = List<Bit>()
  bits.reserve(8 * payload.size + spare_bits)
  for byte in payload {
    for k in 0..8 {
      bits.push(if byte & (u8(1) << k) != 0 { 1 } else { 0 })
    }
  }

  bits.grow_by(spare_bits, 0)
  bits
}

// The loop has a fixed length, whatever the width, which lets the compiler do without branches.
inline fn read_field(bits: [Bit], position: Int, width: Width) -> u32 {
  require 0 <= position <= bits.size - 32

  var field = u32(0)
  for i in 0..32 {
    field |= if (i < width) & (bits[position + i] != 0) { u32(1) << i } else { 0 }
  }

  field
}

inline fn decode(tag: Tag, field: Field) -> F32 {
  (encoding, number) = (encodings[tag], F32(field))
  is_negative = (encoding == Int(Encoding.twos_complement)) & (2.0 * number >= ranges[tag])
  as_integer = if is_negative { number - ranges[tag] } else { number }
  as_half = F16.from_bits(u16.wrap(field)).to_f32()
  if encoding == Int(Encoding.half_float) { as_half } else { as_integer }
}
