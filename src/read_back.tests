// Wherever a finite value is shown, its text gives back the bits that were packed. So no two of a
// sensor's values look alike. These tests parse the text, and share no formatting with the program.
import half { F16 }
import ./agreement
import ./csv_rows
import ./fast
import ./frame { Samples, Sensor }
import ./packer { RawSample, pack }

// Tries every finite value of the sensor. `show` returns the text of each sample's value.
fn expect_values_read_back(sensor: Sensor, show: fn(Samples) -> List<Text>) {
  finite = List
    .filled_by(1 << sensor.width, field => field)
    .filter(field => sensor.encoding is not :half_float or field & 0x7c00 != 0x7c00)

  for fields in finite.chunks(4000) {
    packed = fields.map(field => RawSample { sensor, delta: 1, field: i32(field) })
    texts = show(fast.unpack(pack(0, packed), 0))
    expect texts.size == fields.size
    for n, text in texts { expect field_of(sensor, text) == fields[n] }
  }
}

fn field_of(sensor: Sensor, text: Str) -> Int? {
  match sensor.encoding {
    :unsigned => text.to_int()
    :twos_complement => (try text.to_int()).floor_mod(1 << sensor.width)
    :half_float => Int(F16.from_f32(try text.to_f32()).bits())
  }
}

test "every finite value's bits can be read back from the CSV" {
  expect_values_read_back(each(Sensor.all), samples => {
    var writer = csv_rows.Writer.new()
    writer.add(samples)
    writer.bytes().utf8_lossy().lines().map(row => copy row.split(',').list()[2])
  })
}

// The message's words for sample `n`, when it's set against itself a turn later.
fn disputed_text(samples: Samples, n: Int) -> Text {
  one = Samples { start: 0, ticks: [1], tags: [samples.tags[n]], values: [samples.values[n]] }
  agreement.require_same(:accepted(one), :accepted(Samples { ..one, start: 4096 })) catch found {
    return found.plain
  }

  panic("their times differ")
}

test "every finite value's bits can be read back from a disagreement's message" {
  expect_values_read_back(each(Sensor.all), samples => {
    List.filled_by(samples.count(), n => copy disputed_text(samples, n).words().list()[1])
  })
}
