// What a summary says about some of a sensor's samples. Every figure is kept exactly, so it makes
// no difference how the samples were shared out before their figures were merged.
part proofs/figures

import ./frame { Samples, Tag, tag_bits }
import ./proofs/points { Point, point_at, points_of }

// The smallest 16-bit float is 2^-24, so any finite value is a whole number of these units.
const units_in_one = 1 << 24

// Vector code prepares this many values at a time.
const lanes = 64

// `sum` is in units. It, `lowest` and `highest` cover the finite values. Those two hold
// `ordered_bits`, which put -0 below 0.
pub type Figures {
  pub readonly count: Int = 0,
  pub readonly nonfinite: Int = 0,
  pub readonly rejections: Size = 0,
  sum: i128 = 0,
  lowest: u32 = u32.max_value(),
  highest: u32 = 0,
}

pub fn Figures.new() -> Figures {
  claim result.totals() == no_totals()

  Figures {}
}

// Each sensor's figures.
pub type ByTag = [Figures; 1 << tag_bits]

// Adds some later samples, which all have this many rejections before them.
pub simd fn add_samples(
  edit by_tag: ByTag,
  samples: Samples,
  from: Size,
  to: Size,
  rejections: Size,
) {
  require from <= to <= samples.count()
  claim are_added(by_tag, old by_tag, points_of(samples, rejections, from, to))

  var ranks = [u32(0); lanes], units = [0; lanes]
  for first in from..to by lanes {
    end = min(first + lanes, to)
    (tags, values) = (samples.tags[first..end], samples.values[first..end])
    for k, value in values {
      (ranks[k], units[k]) = (value.ordered_bits(), units_of(value))
    }

    for k, tag in tags {
      invariant are_added(by_tag, old by_tag, points_of(samples, rejections, from, first + k))

      by_tag[tag].add(values[k], ranks[k], units[k], rejections)
    }
  }
}

inline fn Figures.add(edit self, value: F32, rank: u32, units: Int, rejections: Size) {
  @count += 1
  @rejections = rejections
  if value.is_finite() {
    @sum += units
    @lowest = min(@lowest, rank)
    @highest = max(@highest, rank)
  } else {
    @nonfinite += 1
  }
}

// Adds the figures of some later samples.
pub fn Figures.merge(edit self, later: Figures) {
  claim @totals() == (old self).totals().plus(later.totals())

  @count += later.count
  @nonfinite += later.nonfinite
  if later.count > 0 { @rejections = later.rejections }
  @sum += later.sum
  @lowest = min(@lowest, later.lowest)
  @highest = max(@highest, later.highest)
}

// Vectors only convert floats to 32-bit integers, so this takes two steps, and neither rounds. The
// clamps only change a value that isn't finite, whose result is unused.
inline fn units_of(value: F32) -> Int {
  whole = i32(value.to_int_clamped(-(1 << 24), 1 << 24))
  fraction = (value - F32(whole)) * F32(units_in_one)
  Int(whole) * units_in_one + i32(fraction.to_int_clamped(-units_in_one, units_in_one))
}

// The figures for the finite values. The mean is rounded to millionths.
pub data Spread { min: F32, mean_millionths: Int, max: F32 }

// Returns none if no value was finite.
pub fn Figures.spread(self) -> Spread? {
  claim (result is none) == (@count <= @nonfinite)
  claim if result is some(spread) { is_spread(spread, @totals()) }

  finite = @count - @nonfinite
  if finite <= 0 { return none }

  mean = (@sum * 1_000_000).div_round(i128(finite) * units_in_one, :half_up) else never
  Spread {
    min: F32.from_ordered_bits(@lowest),
    mean_millionths: Int(mean),
    max: F32.from_ordered_bits(@highest),
  }
}
