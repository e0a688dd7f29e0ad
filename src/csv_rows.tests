import ./counter { Ticks, Time }
import ./fast
import ./frame { Sensor, Tag, list_of }
import ./packer { RawSample, RawSamples, pack }
import ./seconds { Rate }
import ./simple

fn expect_simple_rows(samples: Samples, rate: Rate = 32_768) {
  var writer = Writer.new()
  writer.add(samples)
  expect writer.bytes().utf8() == simple.csv_rows(list_of(samples))[..]

  writer.clear()
  writer.add_in_seconds(samples, Scale(rate))
  expect writer.bytes().utf8() == simple.csv_rows(list_of(samples), rate)[..]
}

fn expect_fields(sensor: Sensor, fields: [Int]) {
  for some_fields in fields.chunks(4000) {
    packed = some_fields.map(field => RawSample { sensor, delta: 77, field: i32(field) })
    expect_simple_rows(fast.unpack(pack(0, packed), 0))
  }
}

test "any frame at any time" (reading: Ticks, packed: RawSamples, earliest: Time, rate: Rate) {
  expect_simple_rows(fast.unpack(pack(reading, packed), earliest), rate)
}

test "every value of every sensor" {
  sensor = each(Sensor.all)
  expect_fields(sensor, List.filled_by(1 << sensor.width, field => field))
}

fn lights_from(start: Int, gap: Int, count: Int) -> Samples {
  Samples {
    start,
    ticks: List.filled_by(count, n => u32(gap * (n + 1))),
    tags: List<Tag>.filled(count, 4),
    values: List.filled(count, F32(9)),
  }
}

test "times on both sides of each power of ten, and of a change in the leading digits" {
  for power in 0..=18 {
    for boundary in [10.pow(power), 4 * 10.pow(power)] {
      for before in [1, 2, 5, 6] {
        expect_simple_rows(lights_from(max(boundary - before, 0), 1, 5))
      }
    }
  }
}

test "a frame whose times grow by several digits" { expect_simple_rows(lights_from(0, 3, 4095)) }

test "counts around a block's size, at the latest time" {
  expect_simple_rows(lights_from(1 << 62, 4096, each(0, 1, 255, 256, 257, 512, 513, 4095)))
}

test "rows follow one another until they're cleared" {
  var writer = Writer.new()
  writer.add(lights_from(1000, 1, 9))
  writer.clear()
  writer.add(lights_from(8, 1, 1))
  writer.add(lights_from(9, 1, 1))
  expect writer.bytes() == "9,light,9\n10,light,9\n".bytes
}
