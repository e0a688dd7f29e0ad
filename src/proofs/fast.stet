part of fast

spec fn model_extra(payload: [u8], position: Int) -> Int {
  model.sensor_at(payload, position).width - 7
}

// Whether the word's low bits are the fields of the sample at `position`.
spec fn starts_sample(word: u64, payload: [u8], position: Int) -> Bool {
  width = model.sensor_at(payload, position).width
  word & 7 == number_at(payload, position, 3)
    and (word >> 3) & 4095 == number_at(payload, position + 3, 12)
    and (word >> 15) & low_bits.low_mask(width) == number_at(payload, position + 15, width)
}

// The ticks that the first `n` words' deltas add up to.
spec fn ticks_in(words: [u64], n: Int) -> Int {
  require n <= words.size
  decreases n

  if n <= 0 {
    0
  } else {
    ticks_in(words, n - 1) + counter.elapsed(Int((words[n - 1] >> 3) & 4095))
  }
}

spec fn value_in(word: u64) -> F32 {
  sensor = Sensor.all[word & 7]
  model.value_of(sensor, (word >> 15) & low_bits.low_mask(sensor.width))
}

proof fn field_fits(word: u64, width: frame.Width) {
  claim u32.wrap(word >> 15) & low_bits.low_mask(width) == (word >> 15) & low_bits.low_mask(width)
}

// A load has at least 57 valid bits, which cover any sample.
proof fn word_has_fields(word: u64, payload: [u8], position: Int) {
  require position >= 0, is_buffer_at(word, payload, position, 64 - (position & 7))
  claim starts_sample(word, payload, position)

  field_of_word(word, payload, position, 0, 3)
  field_of_word(word, payload, position, 3, 12)
  field_of_word(word, payload, position, 15, model.sensor_at(payload, position).width)
}

proof fn ahead_has_tag(payload: [u8], byte: Size, to_tag: Int, second: Int, third: Int) {
  require byte + 8 <= payload.size, 3 <= to_tag <= 29, 0 <= second <= 12, 0 <= third <= 12
  claim ((payload.load_le64(byte) >> (to_tag - 3) >> second >> third) >> 3) & 7
    == number_at(payload, 8 * byte + to_tag + second + third, 3)

  spec word = low_bits.peek_at(payload, 8 * byte)
  prove word == payload.load_le64(byte)
  prove (word >> (to_tag - 3) >> second >> third) >> 3 == word >> (to_tag + second + third)
  field_of_word(word, payload, 8 * byte, to_tag + second + third, 3)
}

proof fn field_of_word(word: u64, payload: [u8], position: Int, offset: Int, width: Int) {
  require is_buffer_at(word, payload, position, 57), 0 <= offset, 0 <= width, offset + width <= 57
  claim (word >> offset) & low_bits.low_mask(width) == number_at(payload, position + offset, width)

  low_bits.buffer_has_number(word >> offset, payload, position + offset, 57 - offset, width)
}

// If the rest of a byte isn't zero, one of the payload's bits is set there.
proof fn set_bit_has_position(payload: [u8], start: Int, position: Int) {
  require 0 <= start <= position < 8 * payload.size
  decreases 8 - position % 8
  claim if payload[position / 8] >> (position % 8) != 0 { not model.is_zero_from(payload, start) }

  if bit_at(payload, position) == 0 and position % 8 < 7 {
    set_bit_has_position(payload, start, position + 1)
  }
}
