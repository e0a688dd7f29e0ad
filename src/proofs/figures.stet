part of figures

// Figures, in numbers that have no limit.
pub spec data Totals {
  count: Int,
  nonfinite: Int,
  rejections: Int,
  sum: Int,
  lowest: Int,
  highest: Int,
}

pub spec fn Figures.totals(self) -> Totals {
  Totals {
    count: @count,
    nonfinite: @nonfinite,
    rejections: @rejections,
    sum: @sum,
    lowest: @lowest,
    highest: @highest,
  }
}

pub spec fn no_totals() -> Totals {
  Totals { count: 0, nonfinite: 0, rejections: 0, sum: 0, lowest: 0xffff_ffff, highest: 0 }
}

pub spec fn Totals.plus(self, later: Totals) -> Totals {
  Totals {
    count: @count + later.count,
    nonfinite: @nonfinite + later.nonfinite,
    rejections: if later.count > 0 { later.rejections } else { @rejections },
    sum: @sum + later.sum,
    lowest: min(@lowest, later.lowest),
    highest: max(@highest, later.highest),
  }
}

spec fn totals_for(point: Point) -> Totals {
  one = Totals { ..no_totals(), count: 1, rejections: point.rejections }
  if not point.value.is_finite() { return Totals { ..one, nonfinite: 1 } }
  rank = point.value.ordered_bits()
  Totals { ..one, sum: units_of(point.value), lowest: rank, highest: rank }
}

// The totals of those points that have this tag.
pub spec fn totals_of(points: [Point], tag: Int) -> Totals {
  decreases points.size
  claim result.count >= 0
    and 0 <= result.lowest <= 0xffff_ffff
    and 0 <= result.highest <= 0xffff_ffff
  claim if result.count == 0 { result == no_totals() }

  last = points.last() else return no_totals()
  earlier = totals_of(points[..points.size - 1], tag)
  if last.tag == tag { earlier.plus(totals_for(last)) } else { earlier }
}

pub proof fn totals_join(a: [Point], b: [Point], tag: Int) {
  decreases b.size
  claim totals_of(a + b, tag) == totals_of(a, tag).plus(totals_of(b, tag))

  if b.size > 0 { totals_join(a, b[..b.size - 1], tag) }
}

// Whether `after` is `before` with the points added, each to its own sensor's figures.
pub spec fn are_added(after: ByTag, before: ByTag, points: [Point]) -> Bool {
  every tag in 0..8 {
    after[tag].totals() == before[tag].totals().plus(totals_of(points, tag))
  }
}

// Whether these are the lowest and highest values, and the mean is the nearest millionth to the
// exact one, or the farther from zero of two that are equally near.
pub spec fn is_spread(spread: Spread, totals: Totals) -> Bool {
  divisor = (totals.count - totals.nonfinite) * 16_777_216
  excess = 2 * (spread.mean_millionths * divisor - totals.sum * 1_000_000)
  0 <= totals.lowest <= 0xffff_ffff
    and 0 <= totals.highest <= 0xffff_ffff
    and identical(spread.min, F32.from_ordered_bits(u32(totals.lowest)))
    and identical(spread.max, F32.from_ordered_bits(u32(totals.highest)))
    and (if totals.sum >= 0 { -divisor < excess <= divisor } else { -divisor <= excess < divisor })
}

// What the totals say about the points, without the order in which they were added up.
pub proof fn totals_are_exact(points: [Point], tag: Int) {
  decreases points.size

  spec totals = totals_of(points, tag)
  spec own = points.filter(point => point.tag == tag)
  spec finite = own.filter(point => point.value.is_finite())
  claim totals.count == own.size and totals.nonfinite == own.size - finite.size
  claim if own.last() is some(last) { totals.rejections == last.rejections }
  claim totals.sum == finite.sum(point => units_of(point.value))
  claim every point in finite {
    totals.lowest <= point.value.ordered_bits() <= totals.highest
  }

  claim if finite.size == 0 {
    totals.lowest == 0xffff_ffff and totals.highest == 0
  } else {
    (any point in finite { point.value.ordered_bits() == totals.lowest })
      and (any point in finite { point.value.ordered_bits() == totals.highest })
  }

  if points.size > 0 { totals_are_exact(points[..points.size - 1], tag) }
}
