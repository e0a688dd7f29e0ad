// The reference unpacker. It reads one bit at a time, and is written to be obvious.
import half { F16 }
import cursor/low_bits { bit_at, number_at }
import ./counter { Time }
import ./frame { Frame, Rejection, Samples, Sensor, Tag, Width, tag_bits }
import ./model

// Unpacks a frame that began no earlier than `earliest`.
pub fn unpack(frame: Frame, earliest: Time) -> Samples fails Rejection {
  tested claim never panics
  claim terminates
  tested claim if model.is_short(frame.payload, frame.count) {
    fails :short
  } else if not model.is_zero_from(frame.payload, model.bits_used(frame.payload, frame.count)) {
    fails :bad_padding
  } else {
    succeeds
      and result.count() == frame.count
      and result.start == counter.time_of_reading(frame.reading, earliest)
      and model.are_samples(result, frame.payload)
  }

  var ticks = List<u32>(), tags = List<Tag>(), values = List<F32>(), position: Size = 0, so_far = 0
  for _ in 0..frame.count {
    tag = read_field(frame.payload, edit position, tag_bits)
    sensor = Sensor.all[tag]
    so_far += counter.elapsed(read_field(frame.payload, edit position, counter.bits))
    values.push(decode(sensor, read_field(frame.payload, edit position, sensor.width)))
    ticks.push(u32(so_far))
    tags.push(u8(tag))
  }

  if not is_zero_from(frame.payload, position) { fail Rejection.bad_padding }
  Samples { start: counter.time_of_reading(frame.reading, earliest), ticks, tags, values }
}

fn read_field(payload: [u8], edit position: Size, width: Width) -> Int fails Rejection {
  claim if old position + width > 8 * payload.size {
    fails :short
  } else {
    succeeds
      and result == number_at(payload, old position, width)
      and position == old position + width
  }

  if position + width > 8 * payload.size { fail Rejection.short }

  var field = 0
  for i in reverse 0..width {
    invariant field == number_at(payload, position + i, width - i)

    field = 2 * field + bit(payload, position + i)
  }

  position += width
  field
}

fn is_zero_from(payload: [u8], start: Size) -> Bool {
  claim result == model.is_zero_from(payload, start)

  for position in start..8 * payload.size {
    if bit(payload, position) != 0 { return false }
  }

  true
}

fn bit(payload: [u8], position: Int) -> Int {
  require 0 <= position < 8 * payload.size
  claim result == bit_at(payload, position)

  Int(payload[position / 8] >> (position % 8)) % 2
}

fn decode(sensor: Sensor, field: Int) -> F32 {
  require 0 <= field < 1 << sensor.width
  claim identical(result, model.value_of(sensor, field))

  match sensor.encoding {
    :unsigned => F32(field)
    :twos_complement => {
      is_negative = field >= 1 << (sensor.width - 1)
      F32(if is_negative { field - (1 << sensor.width) } else { field })
    }
    :half_float => F16.from_bits(u16(field)).to_f32()
  }
}
