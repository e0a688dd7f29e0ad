// Which of a session's samples the user wants.
import ./counter { Time }
import ./frame { Samples, Sensor, Tag, by_tag, tag_bits }

// `sensors` has an entry for each tag. `to` is the first time that's too late.
pub type Choice { sensors: [Bool; 1 << tag_bits], from: Time, to: Int }

// A sample has to be from one of the sensors, unless there are none, and to meet every bound.
pub fn Choice.new(sensors: [Sensor] = [], from: [Time] = [], to: [Time] = []) -> Choice {
  Choice {
    sensors: by_tag(sensor => sensors.is_empty() or sensors.has(sensor)),
    from: from.max() else 0,
    to: to.min() else Int.max_value(),
  }
}

// Drops the samples that aren't chosen.
pub fn Choice.pick(self, take samples: Samples) -> Samples {
  has_all = @sensors.all(is_chosen => is_chosen) and @from <= samples.start and samples.end() < @to
  if has_all { return samples }

  Samples { start, ticks: all_ticks, tags: all_tags, values: all_values } = take samples
  var ticks = all_ticks, tags = all_tags, values = all_values, kept = 0
  for n in 0..ticks.size {
    // Sensors come in no order, so a branch would often be mispredicted.
    (tick, tag, value) = (ticks[n], tags[n], values[n])
    (ticks[kept], tags[kept], values[kept]) = (tick, tag, value)
    time = start + Int(tick)
    kept += Int(@sensors[tag] & (time >= @from) & (time < @to))
  }

  ticks.truncate(kept)
  tags.truncate(kept)
  values.truncate(kept)
  Samples { start, ticks, tags, values }
}

pub spec fn Choice.has(self, time: Int, tag: Tag) -> Bool { @sensors[tag] and @from <= time < @to }
