// What a summary's figures mean, in terms that only claims use.
import ../frame { Samples, Tag }
import ./model

// A sample, with the number of rejections before it.
pub spec data Point { time: Int, tag: Tag, value: F32, rejections: Int }

// The points for some of a frame's samples.
pub spec fn points_of(samples: Samples, rejections: Int, from: Int, to: Int) -> [Point] {
  require from >= 0, to <= samples.count()
  decreases to - from

  if to <= from { return [] }
  points_of(samples, rejections, from, to - 1) + [point_at(samples, rejections, to - 1)]
}

pub spec fn point_at(samples: Samples, rejections: Int, n: Int) -> Point {
  require 0 <= n < samples.count()

  Point {
    time: model.time_at(samples, n),
    tag: samples.tags[n],
    value: samples.values[n],
    rejections,
  }
}
