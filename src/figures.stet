// What a summary says about some of a sensor's samples. Every figure is kept exactly, so it makes
// no difference how the samples were shared out before their figures were merged.

// The smallest 16-bit float is 2^-24, so any finite value is a whole number of these units.
const units_in_one = 1 << 24

// `sum` is in units. It, `lowest` and `highest` cover the finite values. Those two hold
// `ordered_bits`, which put -0 below 0.
pub type Figures {
  pub readonly count: Size = 0,
  pub readonly nonfinite: Size = 0,
  pub readonly rejections: Size = 0,
  sum: i128 = 0,
  lowest: u32 = u32.max_value(),
  highest: u32 = 0,
}

pub fn Figures.new() -> Figures { Figures {} }

// Adds a later sample, which has this many rejections before it.
pub fn Figures.add(edit self, value: F32, rejections: Size) {
  @count += 1
  @rejections = rejections
  if value.is_finite() {
    @sum += units_of(value)
    @lowest = min(@lowest, value.ordered_bits())
    @highest = max(@highest, value.ordered_bits())
  } else {
    @nonfinite += 1
  }
}

// Adds the figures of some later samples.
pub fn Figures.merge(edit self, later: Figures) {
  @count += later.count
  @nonfinite += later.nonfinite
  if later.count > 0 { @rejections = later.rejections }
  @sum += later.sum
  @lowest = min(@lowest, later.lowest)
  @highest = max(@highest, later.highest)
}

// Multiplying by a power of two never rounds.
fn units_of(value: F32) -> Int {
  (value * F32(units_in_one)).to_int() else panic("a sensor's finite values have at most 24 bits")
}

// The figures for the finite values. The mean is rounded to millionths.
pub data Spread { min: F32, mean_millionths: Int, max: F32 }

// Returns none if no value was finite.
pub fn Figures.spread(self) -> Spread? {
  finite = @count - @nonfinite
  if finite <= 0 { return none }

  mean = (@sum * 1_000_000).div_round(i128(finite) * units_in_one, :half_up) else never
  Spread {
    min: F32.from_ordered_bits(@lowest),
    mean_millionths: Int(mean),
    max: F32.from_ordered_bits(@highest),
  }
}
