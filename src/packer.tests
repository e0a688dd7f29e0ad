import ./frame { list_of }
import ./plain

test "the frame that plain.tests works by hand" {
  packed = pack(4090, [
    RawSample { sensor: :accel_x, delta: 5, field: -1 },
    RawSample { sensor: :temperature, delta: 2, field: 0x4d60 },
    RawSample { sensor: :battery, delta: 0, field: 100 },
  ])

  expect packed.count == 3 and packed.reading == 4090
  expect packed.payload == [0x28, 0x80, 0xff, 0x6f, 0x01, 0x00, 0x6b, 0x2a, 0x00, 0x90, 0x01]
}

// IEEE 754's definition of a 16-bit float, written without the library that the unpackers use.
fn half_value(bits: Int) -> F32 {
  (exponent, fraction) = (bits / 1024 % 32, bits % 1024)
  magnitude = match exponent {
    0 => F32(fraction) / 16_777_216.0
    31 => if fraction == 0 { F32.infinity() } else { F32.from_bits(0x7fc0_0000) }
    else => F32(1024 + fraction) * F32(1 << exponent) / 33_554_432.0
  }

  if bits >= 32_768 { -magnitude } else { magnitude }
}

fn expected_value(sample: RawSample) -> F32 {
  field = Int(sample.field)
  match sample.sensor {
    :accel_x | :accel_y | :accel_z => F32((field + 4096).floor_mod(8192) - 4096)
    :pressure => F32(field.floor_mod(524_288))
    :light => F32(field.floor_mod(2048))
    :battery => F32(field.floor_mod(128))
    :temperature | :humidity => half_value(field.floor_mod(65_536))
  }
}

fn expect_round_trip(reading: Ticks, packed: RawSamples) {
  unpacked = list_of(plain.unpack(pack(reading, packed), 0))
  expect unpacked.size == packed.size

  var time = Int(reading)
  for i, sample in packed {
    time += if sample.delta == 0 { 4096 } else { sample.delta }
    expect unpacked[i].time == time
    expect unpacked[i].sensor == sample.sensor
    expect unpacked[i].value.bits() == expected_value(sample).bits()
  }
}

test "unpacking undoes packing" (reading: Ticks, packed: RawSamples) {
  expect_round_trip(reading, packed)
}

test "every 16-bit float, and every delta" {
  for high in 0..32 {
    expect_round_trip(0, List.filled_by(2048, low => {
      field = 2048 * high + low
      RawSample { sensor: :temperature, delta: field % 4096, field: i32(field) }
    }))
  }
}
