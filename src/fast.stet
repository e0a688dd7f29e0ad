// The table-driven unpacker. It first finds each sample with a 64-bit load, and then decodes a row
// of them at a time. Both passes look up what they need by the tag, so no branch depends on which
// sensor comes next.
part proofs/fast

import half { F16 }
import cursor/low_bits { bit_at, is_buffer_at, number_at }
import ./counter { Time }
import ./frame { Frame, PayloadError, Samples, Sensor, Tag, by_tag, half_flags, tag_bits }
import ./plain
import ./proofs/model

const tag_mask = (1 << tag_bits) - 1
const value_offset = tag_bits + counter.bits
const lanes = 16

// How to decode each tag's values. A sign bit is 0 unless they're in two's complement.
const value_masks = by_tag(sensor => (u32(1) << sensor.width) - 1)

const sign_bits =
  by_tag(sensor => u32(Int(sensor.encoding is :twos_complement)) << (sensor.width - 1))

// The size in bits of the smallest sample. The largest has 12 more.
const least_size = value_offset + Sensor.battery.width

// Each tag has a byte here, with the bits that its samples take beyond `least_size`. A sample can't
// be found until the size of the one before is known, so this table has to fit in a register.
const extra_sizes = pack_extra_sizes()

// The third sample on starts 66 to 102 bits ahead, so a load from this far ahead holds its tag.
const skipped_bytes = 7

fn pack_extra_sizes() -> u64 {
  var sizes = u64(0)
  for tag, sensor in Sensor.all {
    sizes |= u64(value_offset + sensor.width - least_size) << (8 * tag)
  }

  sizes
}

// Unpacks a frame that began no earlier than `earliest`.
pub simd fn unpack(frame: Frame, earliest: Time) -> Samples fails PayloadError {
  claim same as plain.unpack

  // The lists are filled out to whole rows, and cut back afterward.
  rows = frame.count.ceil_div(lanes)
  var words = List.filled(rows * lanes, u64(0))
  end = find_samples(frame.payload, edit words[..frame.count])

  // A load past the end gives zeros, so one test here covers every sample.
  if end > 8 * frame.payload.size { fail PayloadError.short }
  if not is_zero_from(frame.payload, end) { fail PayloadError.bad_padding }

  var ticks = List<u32>(), tags = List<Tag>(), values = List<F32>(), so_far = u32(0)
  ticks.reserve(words.size)
  tags.reserve(words.size)
  values.reserve(words.size)
  for row in 0..rows {
    invariant so_far <= 4096 * lanes * row

    // The rows so far hold what their words say.
    invariant ticks.size == lanes * row and tags.size == ticks.size and values.size == ticks.size
    invariant so_far == ticks_in(words, lanes * row)
    invariant every n in 0..ticks.size { ticks[n] == ticks_in(words, n + 1) }
    invariant every n in 0..tags.size { tags[n] == words[n] & 7 }
    invariant every n in 0..values.size { identical(values[n], value_in(words[n])) }

    at = row * lanes
    var heads = [u32(0); lanes], fields = [u32(0); lanes]
    for k in 0..lanes { heads[k] = u32.wrap(words[at + k]) }
    for k in 0..lanes { fields[k] = u32.wrap(words[at + k] >> value_offset) }
    sums = running_ticks(heads)
    prove every k in 0..lanes { (heads[k] >> 3) & 4095 == (words[at + k] >> 3) & 4095 }
    prove every k in 0..lanes { so_far + sums[k] == ticks_in(words, at + k + 1) }
    for k in 0..lanes { ticks.push(so_far + sums[k]) }
    for k in 0..lanes { tags.push(u8(heads[k] & tag_mask)) }
    for k in 0..lanes {
      invariant values.size == at + k
      invariant every n in 0..values.size { identical(values[n], value_in(words[n])) }

      prove heads[k] & tag_mask == words[at + k] & 7
      prove fields[k] == u32.wrap(words[at + k] >> 15)
      proof field_fits(words[at + k], Sensor.all[words[at + k] & 7].width)
      values.push(decode(heads[k] & tag_mask, fields[k]))
    }

    so_far += sums[lanes - 1]
  }

  ticks.truncate(frame.count)
  tags.truncate(frame.count)
  values.truncate(frame.count)
  samples = Samples { start: counter.time_of_reading(frame.reading, earliest), ticks, tags, values }

  // Both unpackers give the model's samples, and the model allows only one answer.
  proof model.samples_are_unique(
    samples,
    plain.unpack(frame, earliest) catch _ { samples },
    frame.payload,
  )
  samples
}

// Sets each word to the bits from the start of a sample on, and returns where the last one ends.
inline fn find_samples(payload: [u8], edit words: [u64]) -> Int {
  require words.size < 1 << frame.count_bits
  claim result == model.bits_used(payload, words.size)
  claim every i in 0..words.size {
    starts_sample(words[i], payload, model.bits_used(payload, i))
  }

  // A load is slow next to the rest, so each pass fetches the tag of the third sample on, and has
  // the extra sizes of the three before that in hand.
  var first = extra_size_at(payload, 0)
  var second = extra_size_at(payload, least_size + first)
  var third = extra_size_at(payload, 2 * least_size + first + second)
  var position = 0, n = 0
  while n < words.size and position >> 3 <= payload.size - (skipped_bytes + 8) {
    invariant 0 <= position <= 37 * n
      and 0 <= first <= 15
      and 0 <= second <= 15
      and 0 <= third <= 15

    // The position and the sizes in hand are the model's, and each word so far starts its sample.
    invariant position == model.bits_used(payload, n)
    invariant first == model_extra(payload, position)
    invariant second == model_extra(payload, position + least_size + first)
    invariant third == model_extra(payload, position + 2 * least_size + first + second)
    invariant every i in 0..n {
      starts_sample(words[i], payload, model.bits_used(payload, i))
    }

    (byte, bit) = (position >> 3, position & 7)
    words[n] = payload.load_le64(byte) >> bit
    to_tag = bit + 3 * least_size - 8 * skipped_bytes + first
    ahead = payload.load_le64(byte + skipped_bytes) >> (to_tag - 3) >> second >> third
    proof word_has_fields(low_bits.peek_at(payload, position), payload, position)
    prove words[n] == low_bits.peek_at(payload, position)
    proof ahead_has_tag(payload, byte + skipped_bytes, to_tag, second, third)
    position += least_size + first
    (first, second, third) = (second, third, extra_size(ahead))
    n += 1
  }

  // Those loads would run past the end for the last few samples.
  for last in n..words.size {
    invariant position == model.bits_used(payload, last) and position <= 37 * last

    // Each word so far still starts its sample, as in the loop above.
    invariant every i in 0..last {
      starts_sample(words[i], payload, model.bits_used(payload, i))
    }

    words[last] = low_bits.peek_at(payload, position)
    position += least_size + extra_size_at(payload, position)
  }

  position
}

// The tag is in bits 3 to 5, where it's already the position of its byte in the table.
inline fn extra_size(bits: u64) -> Int {
  claim result == Sensor.all[(bits >> 3) & 7].width - 7

  Int((extra_sizes >> (bits & (tag_mask << 3))) & 15)
}

inline fn extra_size_at(payload: [u8], position: Size) -> Int {
  claim result == model_extra(payload, position)

  word = low_bits.peek_at(payload, position)
  proof word_has_fields(word, payload, position)
  extra_size(word <<% 3)
}

// Returns the ticks from the sample before a row to each of the row's samples.
inline fn running_ticks(heads: [u32; lanes]) -> [u32; lanes] {
  claim every k in 0..lanes {
    result[k] == (if k == 0 { 0 } else { result[k - 1] }) + counter.elapsed((heads[k] >> 3) & 4095)
  }

  // Subtracting 1 before the mask and adding it back afterward turns a delta of 0 into a whole
  // turn.
  var gaps = [u32(0); lanes]
  for k in 0..lanes {
    gaps[k] = (((heads[k] >> tag_bits) -% 1) & (counter.turn - 1)) + 1
  }

  add_earlier(add_earlier(add_earlier(add_earlier(gaps, 1), 2), 4), 8)
}

// Adds to each lane the one that's `distance` before it.
inline fn add_earlier(row: [u32; lanes], distance: Int) -> [u32; lanes] {
  var sums = [u32(0); lanes]
  for k in 0..lanes {
    sums[k] = row[k] + (if k >= distance { row[k - distance] } else { 0 })
  }

  sums
}

inline fn decode(tag: u32, bits: u32) -> F32 {
  require tag <= tag_mask
  spec sensor = Sensor.all[tag]
  claim identical(result, model.value_of(sensor, bits & low_bits.low_mask(sensor.width)))

  field = bits & value_masks[tag]
  as_integer = F32(i32.wrap((field ^ sign_bits[tag]) -% sign_bits[tag]))
  as_half = F16.from_bits(u16.wrap(field)).to_f32()
  if half_flags[tag] != 0 { as_half } else { as_integer }
}

fn is_zero_from(payload: [u8], start: Int) -> Bool {
  require 0 <= start <= 8 * payload.size
  claim result == model.is_zero_from(payload, start)

  if start == 8 * payload.size { return true }

  proof set_bit_has_position(payload, start, start)
  prove every at in start / 8 + 1..payload.size {
    if payload[at] != 0 { not model.is_zero_from(payload, start) }
  } by {
    set_bit_has_position(payload, start, 8 * at)
  }

  payload[start / 8] >> (start % 8) == 0 and payload[start / 8 + 1..].all(byte => byte == 0)
}
