// Writes decimal places.
part proofs/decimals

// The last decimal place cuts a whole into this many `parts`.
pub table Precision | places: Int | parts: Int {
  six_places        | 6           | 1_000_000
  seven_places      | 7           | 10_000_000
  eight_places      | 8           | 100_000_000
}

// Adds a point and then every place of `fraction`, which is a number of parts.
pub inline fn add_fraction(edit text: List<u8>, fraction: Int, precision: Precision) {
  require 0 <= fraction < precision.parts
  claim text == old text + ['.'] + last_digits(fraction, precision.places)

  // A leading 1 keeps the fraction's zeros, and then makes way for the point.
  point = text.size
  proof long_decimal(1, fraction, precision.places)
  text.extend_number(precision.parts + fraction, 10)
  text[point] = '.'
}
