// Spells the rest of a sample's row, after its time: the sensor, the value and the newline. That
// text is two fragments, each from a table:
//
//   a head  ,pressure,101
//   a tail  503 and a newline
//
// A 16-bit float has only its sign in the head, and all its digits in the tail. The tables have
// just the values that each sensor can hold.
part proofs/cells

import half { F16 }
import ./frame { Sensor, Tag, by_tag, half_flags }
import ./proofs/model

pub const fragment_size = 16

pub type Fragment = [u8; fragment_size]
pub type FragmentSize = u8 where it <= fragment_size

pub data Fragments { texts: List<Fragment>, sizes: List<FragmentSize> }
  where sizes.size == texts.size

// Every head begins with its sensor's label, and every tail ends the row.
fn label_of(sensor: Sensor) -> Text { ",{sensor.name}," }

const label_sizes = by_tag(sensor => label_of(sensor).size)
const row_end = "\n"

pub const heads = fragments_of(Sensor.all.flat_map(sensor => list_heads(sensor)))

const first_heads =
  by_tag(sensor => u32(Sensor.all[..Int(sensor)].sum(earlier => list_heads(earlier).size)))

// These are the numbers below 1,000, the same with leading zeros, and the unsigned 16-bit floats.
const first_padded_tail = 1000
const first_half_tail = 2000

pub const tails = fragments_of(
  List.filled_by(1000, n => "{n}{row_end}")
    + List.filled_by(1000, n => "{n.zero_pad(3)}{row_end}")
    + List.filled_by(1 << 15, bits => "{F16.from_bits(u16(bits)).to_f32()}{row_end}")
)

// Lists a positive head and a negative one for each number of thousands that the sensor can reach.
fn list_heads(sensor: Sensor) -> List<Text> {
  limit = if sensor.encoding is :half_float { 0 } else { 1 << sensor.width }
  var found = List<Text>()
  for thousands in 0..=limit / 1000 {
    digits = if thousands == 0 { "" } else { "{thousands}" }
    found.extend(["{label_of(sensor)}{digits}", "{label_of(sensor)}-{digits}"])
  }

  found
}

fn fragments_of(texts: [Text]) -> Fragments {
  Fragments { texts: texts.map(text => fragment_of(text)), sizes: texts.map(text => u8(text.size)) }
}

pub fn fragment_of(text: [u8]) -> Fragment {
  claim text.size <= fragment_size and result[..text.size] == text

  var fragment = [u8(0); fragment_size]
  fragment[..text.size].copy_from(text)
  fragment
}

// Adds a value just as a row shows it, without the label before it or the end of the row.
pub fn add_value(edit out: List<u8>, tag: Tag, value: F32) {
  (head, tail) = choose_fragments(tag, value)
  out.extend(heads.texts[head][label_sizes[tag]..heads.sizes[head]])
  out.extend(tails.texts[tail][..tails.sizes[tail] - row_end.size])
}

// Returns the positions of a sample's head and tail in their tables.
pub inline fn choose_fragments(tag: Tag, value: F32) -> (u32, u32) {
  claim never panics
  claim if model.can_hold(Sensor.all[tag], value) {
    result.0 < heads.texts.size and result.1 < tails.texts.size
  }

  // A vector works out both kinds of value. The clamp only changes a float, whose result is unused.
  is_half = half_flags[tag] != 0
  magnitude = u32(value.abs().to_int_clamped(0, 1 << 24))
  thousands = if is_half { 0 } else { magnitude / 1000 }
  integer_tail = magnitude % 1000 + (if thousands == 0 { 0 } else { first_padded_tail })
  half_tail = first_half_tail + u32(F16.from_f32(value).bits() & 0x7fff)

  // The sign bit is set for -0. It's clear for every NaN, since `bits` gives them all one pattern.
  head = first_heads[tag] + 2 * thousands + (value.bits() >> 31)
  (head, if is_half { half_tail } else { integer_tail })
}

// Returns how many of the bytes are the fragment's own.
pub inline fn Fragments.write(self, id: u32, edit out: [u8]) -> Int {
  claim result <= fragment_size and out[..result] == @text(id)

  out.copy_from(@texts[id])
  @sizes[id]
}
