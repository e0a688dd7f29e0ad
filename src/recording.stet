// How a session is stored: frames, one after another, each a header and then its payload. The
// header's numbers are little-endian:
//
//   4 bytes  the marker, "HUB1"
//   4 bytes  the CRC-32C of the rest of the header and the payload
//   2 bytes  the payload's size in bytes
//   12 bits  the count of samples
//   12 bits  the counter's reading
part proofs/recording

import crc
import ./feed { Feed }
import ./frame { Frame, count_bits }
import ./proofs/layout

const marker: [u8] = "HUB1"
const checksum_at = 4
const size_at = 8
const count_at = 10
pub const header_size = 13
const max_payload_size = 0xffff

// Why some bytes aren't an intact frame.
pub table Damage | message: Str {
  no_marker      | "no frame starts there"
  cut_off        | "the frame runs past the end of the session"
  bad_checksum   | "the frame's checksum is wrong"
}

// An intact frame, or damaged bytes that reach to the next marker.
pub data Piece { offset: Size, size: Size, content: Content }
pub type Content = intact(Frame) | damaged(Damage)

// Some bytes that gave no samples, because of Damage or a `frame.PayloadError`.
pub data Rejection { offset: Size, size: Size, reason: Text }

Rejection is Shown {
  fn text(self) -> Text {
    "rejected {@size.with_noun("byte", "bytes")} at offset {@offset}: {@reason}"
  }
}

pub fn encode(frame: Frame) -> List<u8> {
  require frame.payload.size <= max_payload_size
  claim layout.is_frame(frame, result, 0) and layout.frame_end(result, 0) == result.size

  var bytes = copy marker
  bytes.put_le32(0)
  bytes.put_le16(u16(frame.payload.size))
  bytes.extend(u32(frame.count + (frame.reading << count_bits)).le_bytes()[..3])
  bytes.extend(frame.payload)
  bytes.store_le32(checksum_at, crc.crc32c(0, bytes[size_at..]))
  bytes
}

// The size that a header declares for its whole frame.
fn frame_size(header: [u8]) -> Size {
  require header.size >= header_size

  header_size + Int(header.load_le16(size_at))
}

// Returns the frame that the bytes begin with.
fn decode(bytes: [u8]) -> Frame fails Damage {
  claim never panics
  claim if succeeds { layout.is_frame(result, bytes, 0) }
  claim if fails damage { is_damage(damage, bytes, 0) }

  if not bytes.starts_with(marker) { fail Damage.no_marker }
  if bytes.size < header_size { fail Damage.cut_off }
  end = frame_size(bytes)
  if bytes.size < end { fail Damage.cut_off }
  if bytes.load_le32(checksum_at) != crc.crc32c(0, bytes[size_at..end]) { fail Damage.bad_checksum }

  fields = Int(bytes.load_le16(count_at)) + (Int(bytes[count_at + 2]) << 16)
  Frame {
    count: fields % (1 << count_bits),
    reading: fields >> count_bits,
    payload: copy bytes[header_size..end],
  }
}

// Whether `next_piece` is sure to need no more than these bytes. A frame may turn out to be damage,
// which reaches to the next marker, so one has to follow it.
pub fn has_whole_piece(bytes: [u8]) -> Bool {
  claim if result { bytes.size >= header_size and bytes[1..].contains(marker) }
  claim if result and bytes.starts_with(marker) { frame_size(bytes) <= bytes.size }

  if bytes.size < header_size { return false }
  from = if bytes.starts_with(marker) { frame_size(bytes) } else { 1 }

  prove every at in from..bytes.size {
    appears_at(bytes[from..], marker, at - from) == appears_at(bytes[1..], marker, at - 1)
  }

  // The marker is nearly always right there, and setting up a search costs more than a small frame.
  from <= bytes.size and (bytes[from..].starts_with(marker) or bytes[from..].contains(marker))
}

// Returns none at the end of the session.
pub fn next_piece(edit input: Feed) -> Piece? {
  claim never panics
  claim never uses files except [files.read]
  claim input.follows(old input)

  // Each piece starts where the last one ended, so they cover every byte, with no overlap.
  claim if result is some(piece) {
    piece.offset == (old input).position() and input.position() == piece.offset + piece.size
  }

  claim if result is none { input.position() == (old input).position() }
  claim every contents: List<u8> {
    if input.is_reading(contents) {
      if result is some(piece) {
        is_piece(piece, contents)
      } else {
        input.position() >= contents.size
      }
    }
  }

  // It never waits for bytes once it's been said to have enough.
  claim before Feed.fill(feed, wanted) {
    if has_whole_piece((old input).buffered()) { feed.buffered().size >= wanted }
  }

  // Asking for more than this frame would have the reader move its whole buffer at every read.
  buffered = input.fill(header_size)
  if buffered == 0 { return none }

  // Bytes with no marker declare no size, so the frames behind them aren't kept waiting.
  if buffered >= header_size and input.buffered().starts_with(marker) {
    _ = input.fill(frame_size(input.buffered()))
  }

  offset = input.position()
  found = decode(input.buffered()) catch damage {
    // A damaged header's size can't be trusted, and following it could pass over intact frames.
    input.skip(1)
    skip_to_marker(edit input)
    return Piece { offset, size: input.position() - offset, content: :damaged(damage) }
  }

  size = header_size + found.payload.size
  input.skip(size)
  Piece { offset, size, content: :intact(found) }
}

fn skip_to_marker(edit input: Feed) {
  spec from = (old input).position()
  claim before Feed.fill(feed, wanted) {
    if (old input).buffered().contains(marker) { feed.buffered().size >= wanted }
  }

  claim input.follows(old input) and input.position() >= from
  claim every contents: List<u8> {
    if input.is_reading(contents) and from <= contents.size {
      layout.is_next_marker(contents, from, input.position())
    }
  }

  while input.fill(marker.size) >= marker.size {
    invariant input.follows(old input)
    invariant input.position() >= from
    invariant if (old input).buffered().contains(marker) {
      input.buffered() == (old input).buffered()
    }

    invariant every contents: List<u8> {
      if input.is_reading(contents) and from <= contents.size {
        input.position() <= contents.size
          and (every at in from..input.position() { not layout.has_marker(contents, at) })
      }
    }

    // A search of the buffer finds the same markers as one of the session would.
    prove every contents: List<u8> {
      if input.is_reading(contents) and from <= contents.size {
        has_same_markers(input.buffered(), contents, input.position())
      }
    } by {
      if input.is_reading(contents) and from <= contents.size {
        part_has_same_markers(input.buffered(), contents, input.position())
      }
    }

    if input.buffered().find_bytes(marker) is some(at) {
      input.skip(at)
      return
    }

    // The last few bytes may be the start of a marker.
    input.skip(input.buffered().size - (marker.size - 1))
  }

  input.skip(input.buffered().size)
}
