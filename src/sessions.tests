// Builds the sessions that tests read.
import io
import ./counter { Ticks }
import ./frame { Frame }
import ./packer { RawSample, RawSamples, pack }
import ./recording

// A part of a session. A frame has a reading and samples, even if it's to be rejected.
pub type Part =
  | good(Ticks, RawSamples)
  | padded(Ticks, RawSamples, u8)  // a good frame, with this many bytes of zeros after its samples
  | short(Ticks, FewerSamples)     // a frame that declares one more sample than it has
  | bad_padding(Ticks, RawSamples)
  | junk(List<u8>)
  | header(u8)  // a header that's alone, and so claims this many bytes of the parts after it
  | start_of_frame(u8)  // up to 23 of a good frame's 24 bytes

pub type FewerSamples = List<RawSample> where it.size < 4095

pub const junk = Part.junk(copy "junk".bytes)

// From a reading of 4,090, these are at times 4,095, 4,097 and 8,193. The temperature is 21.5.
pub const three_samples: List<RawSample> = [
  RawSample { sensor: :accel_x, delta: 5, field: -1 },
  RawSample { sensor: :temperature, delta: 2, field: 0x4d60 },
  RawSample { sensor: :battery, delta: 0, field: 100 },
]

// It takes 24 bytes.
pub const good_frame = Part.good(4090, three_samples)

pub fn Part.bytes(self) -> List<u8> {
  match self {
    :good(reading, samples) => recording.encode(pack(reading, samples))
    :padded(reading, samples, size) => encode_padded(pack(reading, samples), List.filled(size, 0))
    :short(reading, samples) =>
      recording.encode(Frame { ..pack(reading, samples), count: samples.size + 1 })
    :bad_padding(reading, samples) => encode_padded(pack(reading, samples), [1])
    :junk(bytes) => bytes
    :header(size) => concat(["HUB1abcd", [size, 0, 1, 0, 0]])
    :start_of_frame(size) => copy good_frame.bytes()[..size % 24]
  }
}

pub fn encode_padded(frame: Frame, padding: List<u8>) -> List<u8> {
  recording.encode(Frame { ..frame, payload: frame.payload + padding })
}

pub fn bytes_of(parts: [Part]) -> List<u8> { parts.flat_map(part => part.bytes()) }

// Saves the parts as the file "session", and returns its bytes.
pub fn save_session(parts: [Part]) -> List<u8> {
  bytes = bytes_of(parts)
  io.save("session", bytes)
  bytes
}
