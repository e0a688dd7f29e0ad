import ./frame { Sample, Sensor, list_of }

// Three samples take 81 bits, which leaves 7 of padding. Their tags, deltas and values are
// (0, 5, 0x1fff), (6, 2, 0x4d60) and (5, 0, 100).
fn worked_frame() -> Frame {
  Frame {
    count: 3,
    reading: 4090,
    payload: [0x28, 0x80, 0xff, 0x6f, 0x01, 0x00, 0x6b, 0x2a, 0x00, 0x90, 0x01],
  }
}

test "a frame worked by hand, in which the counter wraps twice" {
  expect list_of(unpack(worked_frame(), 0)) == [
    Sample { time: 4095, sensor: :accel_x, value: -1.0 },
    Sample { time: 4097, sensor: :temperature, value: 21.5 },
    Sample { time: 8193, sensor: :battery, value: 100.0 },
  ]
}

test "a header's reading that's behind the clock is in the next turn" {
  expect unpack(worked_frame(), 4090).at(0).time == 4095
  expect unpack(worked_frame(), 4091).at(0).time == 8191
}

test "a sample has its own time, sensor and value, down to the sign of a zero" {
  samples = unpack(Frame { count: 2, reading: 135, payload: [14, 0, 0, 0x40, 11, 0, 0, 0] }, 0)
  expect list_of(samples).map(sample => (sample.time, sample.sensor, sample.value.bits()))
    == [(136, :temperature, 0x8000_0000), (138, :temperature, 0)]
}

test "a payload that's cut anywhere runs short" {
  var cut = worked_frame()
  cut.payload.truncate(each(0..11))
  expect unpack(cut, 0) fails :short
}

test "a count that doesn't match the payload is rejected" {
  expect unpack(Frame { ..worked_frame(), count: 4 }, 0) fails :short
  expect unpack(Frame { ..worked_frame(), count: 2 }, 0) fails :bad_padding
}

test "padding can be of any length, but each bit has to be zero" {
  var padded = worked_frame()
  padded.payload.grow_to(24, 0)
  expect unpack(padded, 0) == unpack(worked_frame(), 0)

  position = each(81..8 * 24)
  padded.payload[position / 8] |= u8(1) << (position % 8)
  expect unpack(padded, 0) fails :bad_padding
}

expect list_of(unpack(Frame { count: 0, reading: 0, payload: [] }, 0)) == []

fn value_of(sensor: Sensor, field: Int) -> F32 { decode(u8(Int(sensor)), u32(field)) }

test "the ends of each encoding" {
  expect [0, 4095, 4096, 8191].map(field => value_of(:accel_z, field))
    == [0.0, 4095.0, -4096.0, -1.0]
  expect value_of(:pressure, 524_287) == 524_287.0
  expect value_of(:humidity, 0x0001) == 1.0 / 16_777_216.0
  expect value_of(:humidity, 0xfbff) == -65_504.0
  expect value_of(:humidity, 0x7c00) == F32.infinity()
  expect value_of(:humidity, 0x7e00).is_nan()
}
