// What a session's bytes mean, in terms that only claims use. It follows the header's table in
// README.md, and shares no constant with the code.
import crc
import ../frame { Frame }

pub spec fn has_marker(bytes: [u8], at: Int) -> Bool { appears_at(bytes, "HUB1", at) }

// The little-endian 16-bit number at an offset. Bytes past the end count as zeros.
spec fn pair_at(bytes: [u8], at: Int) -> Int {
  Int(bytes.get(at) else 0) + 256 * Int(bytes.get(at + 1) else 0)
}

// Where a frame that starts at `at` ends, going by its header.
pub spec fn frame_end(bytes: [u8], at: Int) -> Int { at + 13 + pair_at(bytes, at + 8) }

// Whether a frame starts at `at`, all of it is there, and its checksum is right.
pub spec fn is_intact(bytes: [u8], at: Int) -> Bool {
  has_marker(bytes, at)
    and frame_end(bytes, at) <= bytes.size
    and pair_at(bytes, at + 4) + 65_536 * pair_at(bytes, at + 6)
      == crc.crc32c_of(0, bytes[at + 8..frame_end(bytes, at)])
}

// Whether an intact frame starts at `at`, and this is what it holds.
pub spec fn is_frame(frame: Frame, bytes: [u8], at: Int) -> Bool {
  is_intact(bytes, at)
    and frame.count == pair_at(bytes, at + 10) % 4096
    and frame.reading == pair_at(bytes, at + 11) / 16
    and frame.payload == bytes[at + 13..frame_end(bytes, at)]
}

// Whether `to` is the first marker from `from` on, or the end if there's none.
pub spec fn is_next_marker(bytes: [u8], from: Int, to: Int) -> Bool {
  from <= to
    and (every at in from..to { not has_marker(bytes, at) })
    and (has_marker(bytes, to) or to == bytes.size)
}
