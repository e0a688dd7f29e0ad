// The program as it was before it was tuned, for tests to compare the real one with.
import half { F16 }
import io
import ./counter
import ./frame { Frame, Rejection, Sample, Sensor }
import ./recording

pub fn unpack(frame: Frame, earliest: counter.Time) -> List<Sample> fails Rejection {
  var samples = List<Sample>(), position = 0
  var time = counter.time_of_reading(frame.reading, earliest)
  for _ in 0..frame.count {
    sensor = Sensor.all[read_field(frame.payload, edit position, 3)]
    time += counter.elapsed(read_field(frame.payload, edit position, 12))
    value = decode(sensor, read_field(frame.payload, edit position, sensor.width))
    samples.push(Sample { time, sensor, value })
  }

  for at in position..8 * frame.payload.size {
    if bit(frame.payload, at) != 0 { fail Rejection.bad_padding }
  }

  samples
}

fn read_field(payload: [u8], edit position: Int, width: Int) -> Int fails Rejection {
  if position + width > 8 * payload.size { fail Rejection.short }

  var field = 0
  for i in reverse 0..width { field = 2 * field + bit(payload, position + i) }
  position += width
  field
}

fn bit(payload: [u8], position: Int) -> Int { Int(payload[position / 8] >> (position % 8)) % 2 }

fn decode(sensor: Sensor, field: Int) -> F32 {
  match sensor.encoding {
    :unsigned => F32(field)
    :twos_complement => {
      is_negative = field >= 1 << (sensor.width - 1)
      F32(if is_negative { field - (1 << sensor.width) } else { field })
    }
    :half_float => F16.from_bits(u16(field)).to_f32()
  }
}

pub fn csv_rows(samples: [Sample]) -> Text {
  var rows = ""
  for sample in samples {
    is_minus_zero = sample.value == 0.0 and F32(1).copysign(sample.value) < 0.0
    value = if is_minus_zero { "-0" } else { "{sample.value}" }
    rows.add("{sample.time},{sample.sensor.name},{value}\n")
  }

  rows
}

pub fn is_chosen(
  sample: Sample,
  sensors: [Sensor],
  from: [counter.Time],
  to: [counter.Time],
) -> Bool {
  (sensors.is_empty() or sensors.has(sample.sensor))
    and from.all(time => sample.time >= time)
    and to.all(time => sample.time < time)
}

// Unpacks a whole session in order. Each line is a sample's row, or the offset and size of a loss.
pub fn unpack_session(bytes: [u8]) -> Text {
  io.save("simple", bytes)
  var input = io.reader("simple"), time = 0, lines = ""
  while recording.next_piece(edit input) is some(piece) {
    loss = "lost {piece.size} at {piece.offset}\n"
    :intact(frame) = piece.content else {
      lines.add(loss)
      continue
    }

    samples = unpack(frame, time) catch _ {
      lines.add(loss)
      continue
    }

    time = samples.last()?.time else counter.time_of_reading(frame.reading, time)
    lines.add(csv_rows(samples))
  }

  lines
}
