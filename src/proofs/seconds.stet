part of seconds

// The whole seconds, a point, and then every decimal place.
pub spec fn Scale.text_for(self, ticks: Int) -> [u8] {
  (number, parts) = (@rounded(ticks), @precision.parts)
  signed_decimal(number / parts) + ['.'] + decimals.last_digits(number % parts, @precision.places)
}

// The number that's shown, without its point.
spec fn Scale.rounded(self, ticks: Int) -> Int {
  // It's the nearest to the exact time, or the later of two that are equally near.
  claim if ticks >= 0 {
    -@rate < 2 * (result * @rate - ticks * 10.power(@precision.places)) <= @rate
  }

  (2 * ticks * @precision.parts + @rate) / (2 * @rate)
}

// Rounding never makes a later time look the same as an earlier one, or come before it.
pub proof fn times_still_rise(rate: Rate, step: Int, earlier: Int, later: Int) {
  require step >= 1, earlier >= 0, later >= earlier + step
  claim Scale(rate, step).rounded(earlier) < Scale(rate, step).rounded(later)
}
