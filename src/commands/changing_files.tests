// Files that another program changes while they're read.
import io
import system { FakeDisk }
import ../fakes { Change, Meddler }
import ../main { run_on_screen, shown_before_the_end, summary_heading }
import ../packer { RawSample, pack }
import ../recording
import ../sessions { Part, bytes_of, encode_padded }

with Fs, Disk, FileInfo, FileControl = FakeDisk.new()

// Each frame takes 1,024 bytes, and has one sample with this value.
fn even_session(frames: Int, value: i32) -> List<u8> {
  frame = pack(0, [RawSample { sensor: :light, delta: 1, field: value }])
  padding = List.filled(1024 - recording.header_size - frame.payload.size, u8(0))
  List.filled(frames, encode_padded(frame, padding)).join([])
}

const changed_message = "hubbench: session: it has changed since it was read\n"

test "a file that's overwritten while it's read gives a message and exit code 2" {
  command = each("unpack", "summary", "bench")
  io.save("session", even_session(100, 1))
  with Disk = Meddler { offset: 10_000, change: :copy_over(even_session(100, 2)) } {
    (code, shown) = run_on_screen("{command} session")
    expect code == 2 and shown.ends_with(changed_message)

    // A summary's one window is still open, and `bench` has no report.
    if command == "summary" { expect shown == summary_heading + changed_message }
    if command == "bench" { expect shown == changed_message }
  }
}

// Sizes and offsets on both sides of the 4,096th byte, and of the reads that follow it.
type Offset = Int where 0 <= it <= 30_000

type Meddling =
  | flip(Offset)
  | cut(Offset)
  | grow(Offset)
  | copy_other(Offset)
  | rename_other(Offset)

// Runs a command on a session of `size` bytes, which is meddled with once `offset` has been read.
fn expect_first_bytes_watched(command: Str, size: Size, offset: Size, meddling: Meddling) {
  (before, other) = (copy even_session(30, 1)[..size], even_session(30, 2))
  change: Change = match meddling {
    :flip(at) => :write(at % size, [~before[at % size]])
    :cut(at) => :copy_over(before.first_items(at))
    :grow(more) => :write(size, other[..more])
    :copy_other(other_size) => :copy_over(other[..other_size])
    :rename_other(other_size) => :rename_over(other[..other_size])
  }

  io.save("session", before)
  undisturbed = run_on_screen("{command} session")
  (code, shown) = with Disk = Meddler { offset, change } { run_on_screen("{command} session") }
  if meddling is :grow(_) | :rename_other(_) {
    expect (code, shown) == undisturbed
  } else if io.read("session").starts_with(before.first_items(4096)) {
    expect not shown.contains(changed_message)
  } else {
    expect code == 2 and shown.ends_with(changed_message)
    expect not shown.contains("frames accepted") and not shown.contains("\n0,light")
  }
}

test "a file has changed just if its first 4,096 bytes have" (
  last: Offset,
  at: Offset,
  m: Meddling,
) {
  expect_first_bytes_watched(each("unpack", "summary"), last + 1, min(4095 + at, last), m)
}

test "the 4,096th byte is watched, or the last of a shorter file, and no later one" {
  size = each(1, 1024, 4096, 4097, 30_000)
  meddling = each(
    Meddling.flip(0),
    :flip(4095),
    :flip(4096),
    :cut(0),
    :cut(4095),
    :cut(4096),
    :grow(5000),
    :rename_other(5000),
  )

  expect_first_bytes_watched(each("unpack", "summary"), size, min(4095, size - 1), meddling)
}

test "a file may be cut short after any bytes, while it's read" (frames: u8, parts: List<Part>) {
  command = each("unpack", "summary --every 1000")
  kept = even_session(5 + frames % 64, 1) + bytes_of(parts)
  io.save("session", kept + even_session(1, 1))
  expected = shown_before_the_end(command, "session", kept) + "hubbench: session: it's busy\n"
  with Disk = Meddler { offset: 0, change: :copy_over(kept) } {
    expect run_on_screen("{command} session") == (2, expected)
  }
}
