// Builds the sessions that tests read.
import codec
import half { F16 }
import io
import ./counter { Ticks }
import ./frame { Frame, Sensor }
import ./packer { RawSample, RawSamples, pack }
import ./recording

// A part of a session. A frame has a reading and samples, even if it's to be rejected.
pub type Part =
  | good(Ticks, RawSamples)
  | padded(Ticks, RawSamples, u8)  // a good frame, with this many bytes of zeros after its samples
  | short(Ticks, FewerSamples)     // a frame that declares one more sample than it has
  | bad_padding(Ticks, RawSamples)
  | junk(List<u8>)
  | header(u8)  // a header that's alone, and so claims this many bytes of the parts after it
  | start_of_frame(u8)  // up to 23 of a good frame's 24 bytes

pub type FewerSamples = List<RawSample> where it.size < 4095

pub const junk = Part.junk(copy "junk".bytes)
pub const noise = Part.junk(copy "noise".bytes)

// From a reading of 4,090, these are at times 4,095, 4,097 and 8,193. The temperature is 21.5.
pub const three_samples: List<RawSample> = [
  RawSample { sensor: :accel_x, delta: 5, field: -1 },
  RawSample { sensor: :temperature, delta: 2, field: 0x4d60 },
  RawSample { sensor: :battery, delta: 0, field: 100 },
]

// It takes 24 bytes.
pub const good_frame = Part.good(4090, three_samples)

pub fn Part.bytes(self) -> List<u8> {
  match self {
    :good(reading, samples) => recording.encode(pack(reading, samples))
    :padded(reading, samples, size) => encode_padded(pack(reading, samples), List.filled(size, 0))
    :short(reading, samples) =>
      recording.encode(Frame { ..pack(reading, samples), count: samples.size + 1 })
    :bad_padding(reading, samples) => encode_padded(pack(reading, samples), [1])
    :junk(bytes) => bytes
    :header(size) => concat(["HUB1abcd", [size, 0, 1, 0, 0]])
    :start_of_frame(size) => copy good_frame.bytes()[..size % 24]
  }
}

pub fn encode_padded(frame: Frame, padding: List<u8>) -> List<u8> {
  recording.encode(Frame { ..frame, payload: frame.payload + padding })
}

pub fn bytes_of(parts: [Part]) -> List<u8> { parts.flat_map(part => part.bytes()) }

// Saves the parts as the file "session", and returns its bytes.
pub fn save_session(parts: [Part]) -> List<u8> {
  bytes = bytes_of(parts)
  io.save("session", bytes)
  bytes
}

// A good frame that begins at the time `start`. Each sample is its time, sensor and value, just as
// `unpack` should print them if the frame before ended less than a turn earlier.
pub fn frame_at(start: Int, samples: [(Int, Sensor, F32)], padding: u8 = 0) -> Part {
  var packed = List<RawSample>(), clock = start
  for (time, sensor, value) in samples {
    field = if sensor.encoding is :half_float {
      Int(F16.from_f32(value).bits())
    } else {
      value.to_int() else panic("this sensor's values are whole numbers")
    }

    packed.push(RawSample { sensor, delta: (time - clock) % 4096, field: i32(field) })
    clock = time
  }

  :padded(start % 4096, packed, padding)
}

pub const mixed_frames: List<Part> = [
  frame_at(
    2000,
    [(2040, :battery, 90.0), (2048, :battery, 88.0), (4096, :light, 1000.0)],
    padding: 32,
  ),
  frame_at(4096, [(4100, :accel_x, -258.0)], padding: 19),
  frame_at(4112, [(8208, :battery, 82.0)], padding: 18),
  frame_at(8224, [(8230, :accel_x, 10.0)]),
  frame_at(8240, [(8250, :accel_x, 4.0)], padding: 7),
]

pub const timed_frames: List<Part> = [
  frame_at(0, [(5, :light, 40.0)], padding: 21),
  frame_at(17, [(256, :battery, 90.0)], padding: 11),
  frame_at(256, [(1000, :temperature, 25.5)], padding: 11),
  frame_at(1013, [(4100, :light, 44.0)], padding: 3),
  frame_at(4100, [(4101, :accel_x, 12.0)], padding: 14),
  frame_at(5904, [(10000, :light, 50.0)], padding: 13),
]

pub const light_frames: List<Part> = [
  frame_at(0, [(1, :light, 10.0)], padding: 1),
  frame_at(1, [(2, :light, 20.0)], padding: 13),
  frame_at(2, [(3, :light, 30.0)], padding: 6),
  frame_at(3, [(4, :light, 40.0)], padding: 5),
  frame_at(4, [(5, :light, 50.0)], padding: 2),
]

// The files that the commands' tests can name.
pub fn named_sessions() -> List<(Text, List<u8>)> {
  [
    ("empty", []),
    ("junk", junk.bytes()),
    ("good", bytes_of([good_frame, good_frame])),
    ("damaged", damaged_session()),
    ("disputed", disputed_session()),
  ]
}

pub fn save_named_sessions() {
  for (name, bytes) in named_sessions() { io.save("./{name}", bytes) }
}

// Has one of each kind of damage, between two good frames and after them.
fn damaged_session() -> List<u8> {
  bytes_of([
    good_frame,
    :junk(['x']),
    :short(4090, three_samples),
    :junk(recording.encode(Frame { ..pack(4090, three_samples), count: 2 })),
    :start_of_frame(20),
    good_frame,
    :start_of_frame(20),
  ])
}

// Has damage on both sides of a frame whose reading is 7, which ends at offset 42.
fn disputed_session() -> List<u8> {
  bytes_of([good_frame, :junk(['x']), frame_at(8199, [(8200, :light, 9.0)]), :junk(['x'])])
}

fn bytes_of_hex(frames: [Str]) -> List<u8> {
  codec.from_hex(frames.join("")) else panic("the frames are in hex")
}

// The owner's cases gave these bytes, so they don't depend on this program's packer.
test "frames that are written as samples have the bytes that a hub would send" {
  expect bytes_of(mixed_frames) == bytes_of_hex([
    "485542315e2a0b42290003007d45016d11004b00441f" + "00".repeat(32),
    "485542316e605f7e170001000020007f0f" + "00".repeat(19),
    "4855423119735c471500010001050029" + "00".repeat(18),
    "485542311d05621e040001000230000500",
    "485542317518571c0b000100035000020000000000000000",
  ])

  expect bytes_of(timed_frames) == bytes_of_hex([
    "485542315737642219000100002c0014" + "00".repeat(22),
    "485542314b7e6c130e000110017d072d" + "00".repeat(11),
    "485542315b7960070f0001001046173027" + "00".repeat(11),
    "48554231772e7147070001503f7c601600000000",
    "485542316c426f541200014000080006" + "00".repeat(15),
    "48554231214450041100010071040019" + "00".repeat(14),
  ])

  expect bytes_of(light_frames) == bytes_of_hex([
    "485542312b00675c05000100000c00050000",
    "485542313c4a194b11000110000c000a" + "00".repeat(14),
    "485542311d4a04710a000120000c000f00000000000000",
    "485542313d39490109000130000c0014000000000000",
    "485542311c57692906000140000c0019000000",
  ])
}
