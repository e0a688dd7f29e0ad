import io
import random
import system { FakeDisk, FakeStdout }
import ./counter { Time }
import ./packer { RawSample, pack }
import ./sessions { Part, junk, save_session }
import ./simple

with Fs, Disk, FileInfo, FileControl = FakeDisk.new(), Stdout = FakeStdout.new()

// Prints each rejection among the rows, as `simple.summarize` does.
fn printed(choice: Choice, length: Int?, batch_size: Size, rate: Rate? = none) -> Text {
  before = Stdout.out.size
  rejections = print(
    Feed.open("session"),
    :fast,
    choice,
    length else windows.whole_session,
    rate,
    rejection => pages.write("rejected {rejection.size} at {rejection.offset}\n"),
    batch_size,
  )

  text = Stdout.out[before..].utf8_lossy()
  expect rejections == text.count("rejected")
  text
}

fn expect_simple_summary(
  length: Int?,
  batch_size: Size,
  sensors: [Sensor] = [],
  from: [Time] = [],
  to: [Time] = [],
  rate: Rate? = none,
) {
  expected = simple.summarize(
    io.read("session"),
    length,
    sample => simple.is_chosen(sample, sensors, from, to),
    rate,
  )

  expect printed(Choice(sensors, from, to), length, batch_size, rate) == heading + expected
}

test "any session, in windows and batches of any size" (parts: List<Part>, length: u16?, size: u8) {
  _ = save_session(parts)
  expect_simple_summary(length.map(n => Int(n) + 1), Int(size) + 1)
}

test "long sessions with any values, and any choice" (seed: Int, sensors: List<Sensor>) {
  var rng = random.new(seed), parts = List<Part>()
  for _ in 0..20 {
    longest_delta = 1 << rng.between(1, 12)
    samples = List.filled_by(rng.below(1 << rng.between(0, 8)), _ => RawSample {
      sensor: Sensor.all[rng.below(8)],
      delta: rng.below(longest_delta),
      field: i32(rng.below(1 << 19)),
    })

    parts.push(
      if rng.chance(0.2) { :short(rng.below(4096), []) } else { :good(rng.below(4096), samples) }
    )
  }

  _ = save_session(parts)
  (length, batch_size) = (1 + rng.below(1 << rng.between(0, 20)), rng.between(1, 1000))
  from = rng.below(100_000)
  expect_simple_summary(length, batch_size)
  expect_simple_summary(length, batch_size, sensors, [from], [from + rng.below(500_000)])
}

// Frames end just before, on and after the last tick of small windows, some with rejections behind
// them.
fn save_session_of_window_edges() {
  light = RawSample { sensor: :light, delta: 1, field: 9 }
  nan = RawSample { sensor: :humidity, delta: 1, field: 0x7e00 }
  _ = save_session([
    junk,
    :good(0, [nan, light]),
    :short(9, []),
    :good(2, [RawSample { ..light, field: 4 }]),
    junk,
    :good(3, [nan]),
    :good(5, []),
    :short(0, []),
    :good(5, [light, RawSample { ..nan, field: 0x8000 }, light]),
    junk,
    :good(4095, []),
    :short(7, []),
    :good(4095, [light]),
    junk,
  ])
}

test "a batch may end after any piece, and a window at any tick" {
  save_session_of_window_edges()
  length: Int? = each(1, 2, 3, 4, 5, 6, 7, 8, 9, 4095, 4096, 4097, 1 << 62, none)
  for batch_size in 1..200 by 6 { expect_simple_summary(length, batch_size) }
}

test "every window's start is in seconds, wherever its batch ends" (rate: Rate, size: u8) {
  save_session_of_window_edges()
  length: Int? = each(1, 7, 4096, none)
  expect_simple_summary(length, Int(size) + 1, rate: rate)
}

test "a rejection follows the rows of the windows that have ended, and no others" {
  light = RawSample { sensor: :light, delta: 1, field: 9 }
  _ = save_session([:good(7, [light]), junk, :good(9, []), junk, :good(9, [light]), junk])
  expect printed(Choice(), 10, each(1, 1000)).lines()[1..] == [
    "rejected 4 at 17",
    "0,light,1,0,9,9.000000,9,0",
    "rejected 4 at 34",
    "rejected 4 at 55",
    "10,light,1,0,9,9.000000,9,2",
  ]
}

test "the cores may make their tallies in any order" {
  save_session_of_window_edges()
  length = each(1, 4, 5000)
  expected = heading + simple.summarize(io.read("session"), length, _ => true)
  expect simulate(only: [], () => printed(Choice(), length, 1)) == expected
}

test "a read or a write that fails leaves no row with only some of its samples" {
  save_session_of_window_edges()
  io.save("session", io.read("session") + List.filled(100_000, u8(0)) + io.read("session"))
  lines = simple.summarize(io.read("session"), 6000, _ => true).lines()
  rows = heading + lines.filter(line => not line.starts_with("rejected")).join("\n") + "\n"
  simulate(() => {
    _ = print(Feed.open("session"), :fast, Choice(), 6000, none, _ => {}, 40) catch io.Error(_) {
      expect Stdout.out == rows.bytes.first_items(Stdout.out.size)
      return
    }

    expect Stdout.out == rows.bytes
  })
}

test "every value of every sensor is its own min, mean and max" {
  sensor = each(Sensor.all)
  for fields in List.filled_by(1 << sensor.width, field => field).chunks(4000) {
    frame = pack(0, fields.map(field => RawSample { sensor, delta: 1, field: i32(field) }))
    io.save("session", recording.encode(frame))
    expect_simple_summary(1, batches.usual_size)
  }
}
