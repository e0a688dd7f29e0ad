// Packs samples as the hub does, for synthetic sessions and for tests.
import cursor/low_bits
import ./counter { Ticks }
import ./frame { Frame, Sensor, tag_bits }

// A sample as it's packed. Only the low `sensor.width` bits of `field` are kept, so a negative one
// comes out in two's complement.
pub data RawSample { sensor: Sensor, delta: Ticks, field: i32 }

pub type RawSamples = List<RawSample> where it.size < 1 << frame.count_bits

// The padding only fills out the last byte.
pub fn pack(reading: Ticks, samples: RawSamples) -> Frame {
  var writer = low_bits.Writer.new()
  for sample in samples {
    writer.put(Int(sample.sensor), tag_bits)
    writer.put(sample.delta, counter.bits)
    writer.put(sample.field, sample.sensor.width)
  }

  Frame { count: samples.size, reading, payload: writer.finish() }
}
