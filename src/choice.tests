import ./counter { Ticks }
import ./fast
import ./frame { list_of }
import ./packer { RawSample, RawSamples, pack }
import ./simple

fn expect_simple_pick(samples: Samples, sensors: [Sensor], from: [Time], to: [Time]) {
  wanted = list_of(samples).filter(sample => simple.is_chosen(sample, sensors, from, to))
  picked = Choice(sensors, from, to).pick(samples)
  expect simple.csv_rows(list_of(picked)) == simple.csv_rows(wanted)
}

test "any choice from any frame" (
  reading: Ticks,
  packed: RawSamples,
  sensors: List<Sensor>,
  from: List<u16>,
  to: List<u16>,
) {
  samples = fast.unpack(pack(reading, packed), 0)
  expect_simple_pick(samples, sensors, from.map(t => Time(t)), to.map(t => Time(t)))
}

test "bounds on and around each sample's time, up to the latest" {
  start = each(0, (1 << 62) - 5)
  samples = Samples { start, ticks: [1, 2, 4, 5], tags: [4, 5, 4, 4], values: [6.0, 7.0, 8.0, 9.0] }
  bounds: List<List<Time>> = List.filled_by(7, n => if n == 6 { [] } else { [start + n] })
  for from in bounds {
    for to in bounds {
      expect_simple_pick(samples, [], from, to)
      expect_simple_pick(samples, [:light], from, to)
    }
  }
}
