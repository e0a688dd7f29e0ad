import half { F16 }

const tiniest = F16.from_bits(1).to_f32()

fn Figures.add_values(edit self, values: [F32], rejections: Size) {
  var by_tag: ByTag = [self; 8]
  ticks = List.filled_by(values.size, n => u32(n + 1))
  samples = Samples { start: 0, ticks, tags: List<Tag>.filled(values.size, 6), values }
  add_samples(edit by_tag, samples, 0, values.size, rejections)
  self = by_tag[6]
}

fn figures_of(values: [F32]) -> Figures {
  var figures = Figures()
  figures.add_values(values, 0)
  figures
}

fn mean_of(values: [F32]) -> Int? { figures_of(values).spread()?.mean_millionths }

test "a mean is rounded once, with halves going away from zero" {
  expect mean_of([21.0, 22.0]) == 21_500_000
  expect mean_of([-258.0, 4.0, 10.0]) == -81_333_333
  expect mean_of([82.0, 88.0, 90.0]) == 86_666_667
  expect mean_of([0.0078125]) == 7813 and mean_of([-0.0078125]) == -7813
  expect mean_of([0.0234375]) == 23_438 and mean_of([-0.0234375]) == -23_438

  // This is 0.0078124702, which would become a half if it were first rounded to seven places.
  expect mean_of([0.015625, -tiniest]) == 7812
}

test "values that aren't finite are only counted" {
  odd = [F32.nan(), F32.infinity(), -F32.infinity()]
  expect figures_of(odd).spread() is none and Figures().spread() is none

  figures = figures_of([3.0, odd[0], odd[1], odd[2], 4.0])
  expect figures.count == 5 and figures.nonfinite == 3
  expect figures.spread() == Spread { min: 3.0, mean_millionths: 3_500_000, max: 4.0 }
}

test "every finite 16-bit float is summed exactly, and is ordered from -65,504 through -0 to 0" {
  // From the lowest to the highest.
  all_bits = List.filled_by(0x7c00, n => 0xfbff - n) + List.filled_by(0x7c00, n => n)
  var below: F32? = none
  for bits in all_bits {
    (exponent, fraction) = (bits / 1024 % 32, bits % 1024)
    units = if exponent == 0 { fraction } else { (1024 + fraction) << (exponent - 1) }
    value = F16.from_bits(u16(bits)).to_f32()
    expect figures_of([value]).sum == if bits >= 0x8000 { -units } else { units }

    if below is some(lower) {
      for pair in [[lower, value], [value, lower]] {
        spread = figures_of(pair).spread() else panic("they're finite")
        expect spread.min.bits() == lower.bits() and spread.max.bits() == value.bits()
      }
    }

    below = value
  }
}

test "every integer that a sensor can give is summed exactly" {
  for n in -4096..1 << 19 { expect units_of(F32(n)) == n * (1 << 24) }
}

test "counts around a block's size" {
  count = each(1, 63, 64, 65, 128, 129, 4095)
  figures = figures_of(List.filled_by(count, n => F32(n + 1)))
  expect figures.count == count
  expect figures.spread()
    == Spread { min: 1.0, mean_millionths: (count + 1) * 500_000, max: F32(count) }
}

test "merging gives the same figures, wherever the samples were cut" (samples: List<(u16, u8)>) {
  for cut in 0..=samples.size {
    var whole = Figures(), earlier = Figures(), later = Figures()
    for n, (bits, rejections) in samples {
      whole.add_values([F16.from_bits(bits).to_f32()], rejections)
      edit part = if n < cut { earlier } else { later }
      part.add_values([F16.from_bits(bits).to_f32()], rejections)
    }

    earlier.merge(later)
    expect earlier == whole
  }
}

// The figures of 2^`doublings` copies of the values.
fn doubled(values: [F32], doublings: Int) -> Figures {
  var figures = figures_of(values)
  for _ in 0..doublings { figures.merge(copy figures) }
  figures
}

test "a mean stays exact for billions of samples, though huge and tiny values are mixed" {
  doublings = each(32, 52)
  expect doubled([524_287.0, 524_286.0], doublings).spread()?.mean_millionths == 524_286_500_000

  // Their mean is exactly 0.0078125, and one more tiny value among billions tips it either way.
  for (extra, expected) in [(0.0078125 + tiniest, 7813), (0.0078125 - tiniest, 7812)] {
    var figures = doubled([65_504.0], doublings)
    figures.add_values([extra], 0)
    figures.merge(doubled([0.0234375], doublings))
    figures.merge(doubled([-65_504.0], doublings))
    expect figures.count == 3 * (1 << doublings) + 1
    expect figures.spread()?.mean_millionths == expected
  }
}
