import random
import ./counter { Ticks }
import ./frame { list_of }
import ./packer { RawSample, RawSamples, pack }
import ./simple

// Values are compared by their bits, since a NaN doesn't equal itself and -0 equals 0.
fn outcome(unpacker: fn() -> List<frame.Sample> fails PayloadError) -> Text {
  samples = unpacker() catch error { return "{error}" }
  "{samples.map(sample => (sample.time, sample.sensor, sample.value.bits()))}"
}

fn expect_agreement(frame: Frame, earliest: Time = 0) {
  expected = outcome(() => simple.unpack(frame, earliest))
  expect outcome(() => list_of(unpack(frame, earliest))) == expected
  expect outcome(() => list_of(plain.unpack(frame, earliest))) == expected
}

test "agrees on any bytes" (frame: Frame, earliest: Time) { expect_agreement(frame, earliest) }

test "agrees on packed frames" (reading: Ticks, packed: RawSamples, earliest: Time) {
  expect unpack(pack(reading, packed), earliest).count() == packed.size
  expect_agreement(pack(reading, packed), earliest)
}

fn random_frame(count: Int) -> Frame {
  var rng = random.new(count)
  pack(
    rng.below(4096),
    List.filled_by(count, _ => {
      RawSample {
        sensor: Sensor.all[rng.below(8)],
        delta: rng.below(4096),
        field: i32.wrap(rng.next()),
      }
    }),
  )
}

// The unpacker looks three samples ahead, and how far that is depends on all that came before.
test "agrees on every run of three sensors, from each bit of a byte" {
  rest = each(Sensor.all.list(), Sensor.all.reversed())
  for run in 0..512 {
    sensors = [run % 8, run / 8 % 8, run / 64].map(tag => Sensor.all[tag])
    for lead in 0..8 {
      // A temperature takes 31 bits.
      order = List.filled(lead, Sensor.temperature) + sensors + rest
      expect_agreement(pack(0, order.map(sensor => RawSample { sensor, delta: 4095, field: -1 })))
    }
  }
}

test "agrees on every count around a row's size" { expect_agreement(random_frame(each(0..50))) }

test "agrees on every cut of a frame" {
  var cut = random_frame(each(1..12))
  while cut.payload.pop() is not none {
    expect unpack(cut, 0) fails :short
    expect_agreement(cut)
  }
}

test "agrees on every flipped bit of a frame and its padding" {
  var padded = random_frame(each(0..12))
  padded.payload.grow_by(each(0, 1, 10), 0)
  for position in 0..8 * padded.payload.size {
    var flipped = copy padded
    flipped.payload[position / 8] ^= u8(1) << (position % 8)
    expect_agreement(flipped)
  }
}

test "agrees on the fullest frame, at the latest time" {
  expect unpack(random_frame(4095), 1 << 62).count() == 4095
  expect_agreement(random_frame(4095), 1 << 62)
}
