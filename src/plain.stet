// The reference unpacker. It reads one bit at a time, and is written to be obvious.
import half { F16 }
import ./counter { Time }
import ./frame { Frame, Rejection, Sample, Sensor, Width, tag_bits }

// Unpacks a frame that began no earlier than `earliest`.
pub fn unpack(frame: Frame, earliest: Time) -> List<Sample> fails Rejection {
  var samples = List<Sample>(), position: Size = 0
  var time = counter.time_of_reading(frame.reading, earliest)
  for _ in 0..frame.count {
    sensor = Sensor.all[read_field(frame.payload, edit position, tag_bits)]
    time += counter.elapsed(read_field(frame.payload, edit position, counter.bits))
    value = decode(sensor, read_field(frame.payload, edit position, sensor.width))
    samples.push(Sample { time, sensor, value })
  }

  if not is_zero_from(frame.payload, position) { fail Rejection.bad_padding }
  samples
}

fn read_field(payload: [u8], edit position: Size, width: Width) -> Int fails Rejection {
  if position + width > 8 * payload.size { fail Rejection.short }

  var field = 0
  for i in reverse 0..width { field = 2 * field + bit(payload, position + i) }
  position += width
  field
}

fn is_zero_from(payload: [u8], start: Size) -> Bool {
  for position in start..8 * payload.size {
    if bit(payload, position) != 0 { return false }
  }

  true
}

fn bit(payload: [u8], position: Int) -> Int {
  require 0 <= position < 8 * payload.size

  Int(payload[position / 8] >> (position % 8)) % 2
}

fn decode(sensor: Sensor, field: Int) -> F32 {
  require 0 <= field < 1 << sensor.width

  match sensor.encoding {
    :unsigned => F32(field)
    :twos_complement => {
      is_negative = field >= 1 << (sensor.width - 1)
      F32(if is_negative { field - (1 << sensor.width) } else { field })
    }
    :half_float => F16.from_bits(u16(field)).to_f32()
  }
}
