// Writes decimal places, and says what a number's digits are, for claims.

// The last decimal place cuts a whole into this many `parts`.
pub table Precision | places: Int | parts: Int {
  six_places        | 6           | 1_000_000
  seven_places      | 7           | 10_000_000
  eight_places      | 8           | 100_000_000
}

// Adds a point and then every place of `fraction`, which is a number of parts.
pub inline fn add_fraction(edit text: List<u8>, fraction: Int, precision: Precision) {
  require 0 <= fraction < precision.parts
  claim text == old text + ['.'] + last_digits(fraction, precision.places)

  // A leading 1 keeps the fraction's zeros, and then makes way for the point.
  point = text.size
  proof long_decimal(1, fraction, precision.places)
  text.extend_number(precision.parts + fraction, 10)
  text[point] = '.'
}

pub spec fn last_digits(n: Int, count: Int) -> [u8] {
  decreases count
  claim result.size == max(count, 0)

  if count <= 0 { [] } else { last_digits(n / 10, count - 1) + [u8(48 + n.floor_mod(10))] }
}

pub proof fn long_decimal(leading: Int, ending: Int, count: Int) {
  require leading > 0, 0 <= count <= 8, 0 <= ending < 10.power(count)
  decreases count
  claim signed_decimal(leading * 10.power(count) + ending)
    == signed_decimal(leading) + last_digits(ending, count)

  if count > 0 { long_decimal(leading, ending / 10, count - 1) }
}
