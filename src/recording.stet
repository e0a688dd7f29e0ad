// How a session is stored: frames, one after another, each a header and then its payload. The
// header's numbers are little-endian:
//
//   4 bytes  the marker, "HUB1"
//   4 bytes  the CRC-32C of the rest of the header and the payload
//   2 bytes  the payload's size in bytes
//   12 bits  the count of samples
//   12 bits  the counter's reading
import crc
import io
import ./frame { Frame, count_bits }

const marker: [u8] = "HUB1"
const checksum_at = 4
const size_at = 8
const count_at = 10
pub const header_size = 13
const max_payload_size = 0xffff

// Why some bytes aren't an intact frame.
pub table Damage | message: Str {
  no_marker      | "no frame starts there"
  cut_off        | "the frame runs past the end of the session"
  bad_checksum   | "the frame's checksum is wrong"
}

// An intact frame, or damaged bytes that reach to the next marker.
pub data Piece { offset: Size, size: Size, content: Content }
pub type Content = intact(Frame) | damaged(Damage)

// Some bytes that gave no samples.
pub data Loss { offset: Size, size: Size, reason: Text }

Loss is Shown {
  fn text(self) -> Text {
    "rejected {@size.with_noun("byte", "bytes")} at offset {@offset}: {@reason}"
  }
}

pub fn encode(frame: Frame) -> List<u8> {
  require frame.payload.size <= max_payload_size

  var bytes = copy marker
  bytes.put_le32(0)
  bytes.put_le16(u16(frame.payload.size))
  bytes.extend(u32(frame.count + (frame.reading << count_bits)).le_bytes()[..3])
  bytes.extend(frame.payload)
  bytes.store_le32(checksum_at, crc.crc32c(0, bytes[size_at..]))
  bytes
}

// The size that a header declares for its whole frame.
fn frame_size(header: [u8]) -> Size {
  require header.size >= header_size

  header_size + Int(header.load_le16(size_at))
}

// Returns the frame that the bytes begin with.
fn decode(bytes: [u8]) -> Frame fails Damage {
  claim never panics

  if not bytes.starts_with(marker) { fail Damage.no_marker }
  if bytes.size < header_size { fail Damage.cut_off }
  end = frame_size(bytes)
  if bytes.size < end { fail Damage.cut_off }
  if bytes.load_le32(checksum_at) != crc.crc32c(0, bytes[size_at..end]) { fail Damage.bad_checksum }

  fields = Int(bytes.load_le16(count_at)) + (Int(bytes[count_at + 2]) << 16)
  Frame {
    count: fields % (1 << count_bits),
    reading: fields >> count_bits,
    payload: copy bytes[header_size..end],
  }
}

// Returns none at the end of the session. The pieces cover every byte, with no overlap.
pub fn next_piece(edit input: io.Reader) -> Piece? {
  // Asking for more than this frame would have the reader move its whole buffer at every read.
  buffered = input.fill(header_size)
  if buffered == 0 { return none }
  if buffered >= header_size { _ = input.fill(frame_size(input.buffered())) }

  offset = input.position()
  found = decode(input.buffered()) catch damage {
    // A damaged header's size can't be trusted, and following it could pass over intact frames.
    input.skip(1)
    skip_to_marker(edit input)
    return Piece { offset, size: input.position() - offset, content: :damaged(damage) }
  }

  size = header_size + found.payload.size
  input.skip(size)
  Piece { offset, size, content: :intact(found) }
}

fn skip_to_marker(edit input: io.Reader) {
  while input.fill(marker.size) >= marker.size {
    if input.buffered().find_bytes(marker) is some(at) {
      input.skip(at)
      return
    }

    // The last few bytes may be the start of a marker.
    input.skip(input.buffered().size - (marker.size - 1))
  }

  input.skip(input.buffered().size)
}
