// Which of a session's samples the user wants.
part proofs/choice

import ./counter { Time }
import ./frame { Samples, Sensor, Tag, by_tag, tag_bits }
import ./proofs/model

// `sensors` has an entry for each tag. `to` is the first time that's too late.
pub type Choice { sensors: [Bool; 1 << tag_bits], from: Time, to: Int }

pub fn Choice.new(sensors: [Sensor] = [], from: [Time] = [], to: [Time] = []) -> Choice {
  // A sample has to be from one of the sensors, unless there are none, and to meet every bound.
  claim every time: Time {
    every tag: Tag {
      result.has(time, tag)
        == ((sensors.size == 0 or sensors.has(Sensor.all[tag]))
          and (every first in from { time >= first })
          and (every end in to { time < end }))
    }
  }

  Choice {
    sensors: by_tag(sensor => sensors.is_empty() or sensors.has(sensor)),
    from: from.max() else 0,
    to: to.min() else Int.max_value(),
  }
}

// Drops the samples that aren't chosen.
pub fn Choice.pick(self, take samples: Samples) -> Samples {
  proved require model.are_plausible(samples)
  claim never panics
  claim @is_pick(result, old samples) and model.are_plausible(result)
  claim model.end_of(result) <= model.end_of(old samples)

  has_all = @sensors.all(is_chosen => is_chosen) and @from <= samples.start and samples.end() < @to
  if has_all { return samples }

  spec all = samples
  Samples { start, ticks: all_ticks, tags: all_tags, values: all_values } = take samples
  var ticks = all_ticks, tags = all_tags, values = all_values, kept = 0
  for n in 0..ticks.size {
    // The chosen samples so far are at the front, and those from `n` on haven't been touched.
    invariant kept == @count_in(all, n)
    invariant every i in n..all.count() {
      ticks[i] == all.ticks[i] and tags[i] == all.tags[i] and identical(values[i], all.values[i])
    }

    invariant every i in 0..n {
      if @has_sample(all, i) {
        k = @count_in(all, i)
        k < kept
          and ticks[k] == all.ticks[i]
          and tags[k] == all.tags[i]
          and identical(values[k], all.values[i])
      }
    }

    invariant every k in 0..kept {
      ticks[k] <= model.ticks_after(all, n)
        and model.can_hold(Sensor.all[tags[k]], values[k])
        and (every m in 0..k { ticks[m] < ticks[k] })
    }

    // Sensors come in no order, so a branch would often be mispredicted.
    (tick, tag, value) = (ticks[n], tags[n], values[n])
    (ticks[kept], tags[kept], values[kept]) = (tick, tag, value)
    time = start + Int(tick)
    kept += Int(@sensors[tag] & (time >= @from) & (time < @to))
  }

  ticks.truncate(kept)
  tags.truncate(kept)
  values.truncate(kept)
  Samples { start, ticks, tags, values }
}
