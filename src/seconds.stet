// Shows a time in seconds. Each is worked out from its own ticks, in whole numbers, so none drifts.
part proofs/seconds

import ./decimals { Precision }

// How many ticks the counter makes in a second.
pub type Rate = Int where 1 <= it <= 100_000_000

// How a column of times is shown.
pub type Scale { rate: Rate, precision: Precision }

// `step` is the fewest ticks by which two times in the column can differ. They get six places,
// unless it takes more to tell them apart, since times have to rise strictly.
pub fn Scale.new(rate: Rate, step: Int = 1) -> Scale {
  require step >= 1
  claim never panics
  claim result.rate == rate
  claim result.precision.places
    == if rate <= 1_000_000 * step { 6 } else if rate <= 10_000_000 * step { 7 } else { 8 }

  steps_in_second = rate.ceil_div(step)
  precision = Precision.all.first_where(option => option.parts >= steps_in_second) else never
  Scale { rate, precision }
}

// Adds the time in seconds, rounded to the last place, with halves going up.
pub fn Scale.add_time(self, edit text: List<u8>, ticks: Int) {
  require ticks >= 0
  claim never panics
  claim text == old text + @text_for(ticks)

  // The whole seconds are set aside first, since ticks times parts might not fit in an Int.
  (whole, rest, parts) = (ticks / @rate, ticks % @rate, @precision.parts)
  fraction = (2 * rest * parts + @rate) / (2 * @rate)
  prove @rounded(ticks) == whole * parts + fraction and 0 <= fraction <= parts
  carries = fraction == parts
  prove @rounded(ticks) / parts == whole + Int(carries)
  text.extend_number(whole + Int(carries), 10)
  decimals.add_fraction(edit text, if carries { 0 } else { fraction }, @precision)
}
