import io
import system { FakeDisk, FakeStdout }
import ./packer { RawSample, pack }
import ./simple

with Fs, Disk, FileInfo, FileControl = FakeDisk.new(), Stdout = FakeStdout.new()

// Prints each rejection among the rows, as `simple.unpack_session` does.
fn print_session() -> Int {
  print(
    Feed.open("session"),
    :fast,
    Choice(),
    none,
    rejection => pages.write("rejected {rejection.size} at {rejection.offset}\n"),
  )
}

// Returns what it should print as. Each batch has a frame, some junk, another frame and more junk.
fn save_session(batch_count: Int) -> Text {
  var bytes = List<u8>()
  for n in 0..batch_count {
    sample = RawSample { sensor: :light, delta: 3000, field: i32(n) }
    frame = recording.encode(pack(n, List.filled(1 + n % 3, sample)))
    bytes.append(concat([frame, "junk", frame, List.filled(batches.usual_size, u8(0))]))
  }

  io.save("session", bytes)
  csv_rows.heading + simple.unpack_session(bytes)
}

test "rows and rejections come in the session's order, though writers are used again" {
  expected = save_session(40)
  expect print_session() == 80
  expect Stdout.out.utf8() == expected[..]
}

test "a choice keeps just its own rows, and every rejection in its place, in ticks or seconds" {
  _ = save_session(40)
  (from, to) = (each(0, 6000, 200_000), each(200_000, 300_001, 1 << 62))
  rate: Rate? = each(none, 32_768)
  _ = print(Feed.open("session"), :fast, Choice([:light], [from], [to]), rate, rejection => {
    pages.write("rejected {rejection.size} at {rejection.offset}\n")
  })

  expected = simple.unpack_chosen(io.read("session"), sample => from <= sample.time < to, rate)
  expect Stdout.out.utf8() == (csv_rows.heading + expected)[..]
}

test "the cores may make their pages in any order" {
  expected = save_session(4)
  expect simulate(only: [], () => print_session()) == 8
  expect Stdout.out.utf8() == expected[..]
}

test "a read or a write that fails isn't taken for the end of the session" {
  rows = save_session(4).lines().filter(line => not line.starts_with("rejected")).join("\n") + "\n"
  simulate(() => {
    rejections = print(Feed.open("session"), :fast, Choice(), none, _ => {}) catch io.Error(_) {
      expect Stdout.out == rows.bytes.first_items(Stdout.out.size)
      return
    }

    expect rejections == 8 and Stdout.out == rows.bytes
  })
}
