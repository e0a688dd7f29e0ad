part of plain

spec fn are_bits(bits: [Bit], payload: [u8]) -> Bool {
  every position in 0..bits.size { bits[position] == bit_at(payload, position) }
}

// The number that `width` bits make, built from the lowest up as `read_field` does.
spec fn number_in(bits: [Bit], position: Int, width: Int) -> Int {
  require 0 <= position and position + width <= bits.size
  decreases width
  claim 0 <= result < pow2(width)

  if width <= 0 { return 0 }
  number_in(bits, position, width - 1)
    + (if bits[position + width - 1] != 0 { pow2(width - 1) } else { 0 })
}

// Whether sample `n` has this tag and field, and the right ticks since the one before.
spec fn has_fields(payload: [u8], n: Int, tag: Tag, ticks: [u32], field: Field) -> Bool {
  require 0 <= n < ticks.size

  start = model.bits_used(payload, n)
  tag == number_at(payload, start, 3)
    and ticks[n] == (if n == 0 { 0 } else { Int(ticks[n - 1]) }) + model.gap(payload, n)
    and field == number_at(payload, start + 15, Sensor.all[tag].width)
}

proof fn bits_make_number(bits: [Bit], payload: [u8], position: Int, width: Int) {
  require are_bits(bits, payload), 0 <= position, 0 <= width, position + width <= bits.size
  decreases width
  claim number_in(bits, position, width) == number_at(payload, position, width)

  if width > 0 {
    bits_make_number(bits, payload, position, width - 1)
    highest_bit(payload, position, width)
  }
}

proof fn highest_bit(payload: [u8], position: Int, width: Int) {
  require width >= 1
  decreases width
  claim number_at(payload, position, width)
    == number_at(payload, position, width - 1)
      + (if bit_at(payload, position + width - 1) != 0 { pow2(width - 1) } else { 0 })

  if width > 1 { highest_bit(payload, position + 1, width - 1) }
}

proof fn setting_adds(field: u32, i: Int) {
  require 0 <= i < 24, field < pow2(i)
  claim field | (u32(1) << i) == field + pow2(i)
}
