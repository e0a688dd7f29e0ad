// A hub on a serial line, which may pause or drop at any byte.
import system { FakeDisk }
import unix { Stderr }
import ../fakes { Line, Screen, ScreenStderr }
import ../main { run_main, run_on_screen, shown_before_the_end, summary_heading }
import ../packer { RawSample }
import ../recording
import ../sessions { Part, bytes_of, light_frames, three_samples }
import ../simple

with Fs, Disk, FileInfo, FileControl = FakeDisk.new()

const drop_message = "hubbench: /dev/hub: the system reported an error\n"

test "when a line drops, its frames and damage come out as a file's would, and then the error" {
  // The header after the first frame declares 16 KB, and the last frame is cut short.
  frames = light_frames
  header = Part.junk(concat(["HUB1abcd", [0, 0x40, 1, 0, 0]]))
  Fs.files["/dev/hub"] =
    bytes_of([frames[0], header, frames[1], frames[2]]) + frames[3].bytes()[..15]
  (first_rejection, last_rejection) = (
    "hubbench: /dev/hub: rejected 13 bytes at offset 18: {recording.Damage.cut_off.message}\n",
    "hubbench: /dev/hub: rejected 15 bytes at offset 84: {recording.Damage.cut_off.message}\n",
  )

  unpacked =
    "time,sensor,value\n1,light,10\n{first_rejection}2,light,20\n3,light,30\n{last_rejection}"
  with Disk = Line {} { expect run_on_screen("unpack /dev/hub") == (1, unpacked) }
  with Disk = Line { drops: true } {
    expect run_on_screen("unpack /dev/hub") == (2, unpacked + drop_message)
    expect run_on_screen("bench /dev/hub") == (2, first_rejection + last_rejection + drop_message)

    // The window from 3 to 5 is still open.
    ended = "0,light,2,0,10,15.000000,20,1\n"
    expect run_on_screen("summary /dev/hub --every 3")
      == (2, summary_heading + first_rejection + ended + last_rejection + drop_message)
  }
}

test "a line may drop after any bytes" (parts: List<Part>) {
  (command, bytes) = (each("unpack", "summary --every 1000"), bytes_of(parts))
  Fs.files["/dev/hub"] = bytes
  expected = shown_before_the_end(command, "/dev/hub", bytes) + drop_message
  with Disk = Line { drops: true } { expect run_on_screen("{command} /dev/hub") == (2, expected) }
}

// Leaves out the rejections and the pauses.
fn rows_of(shown: Str) -> List<Str> { shown.lines().filter(line => not line.contains(" ")) }

// The line /dev/hub has to have these bytes.
fn expect_prompt_rows(command: Str, bytes: [u8], pauses: List<Size>) {
  (code, shown) = with Stdout, Console = Screen {},
      Stderr = ScreenStderr {},
      Disk = Line { pauses } {
    (run_main("{command} /dev/hub"), Stdout.text)
  }

  unpaused = run_on_screen("{command} /dev/hub")
  expect code == unpaused.0
  expect shown.lines().filter(line => not line.starts_with("paused")) == unpaused.1.lines()

  for pause in pauses {
    (early, some(_)) = shown.cut_text("paused at {pause}\n") else panic("it reads to the end")
    due = shown_before_the_end(command, "/dev/hub", bytes[..simple.due_size(bytes, pause)])
    expect rows_of(early) == rows_of(due)
  }
}

test "a second into any pause, the rows so far are out" (parts: List<Part>, offsets: [u16; 3]) {
  bytes = bytes_of(parts)
  Fs.files["/dev/hub"] = bytes
  pauses = offsets.map(offset => Size(bytes.size - offset % (bytes.size + 1)))
  expect_prompt_rows(each("unpack", "summary --every 1000"), bytes, pauses)
}

test "a line may pause at every byte, or at any one, among each kind of damage" {
  good = Part.good(7, [RawSample { sensor: :light, delta: 2000, field: 9 }])
  short = Part.short(4090, three_samples)
  damage = each(Part.junk(['x']), :junk([0xff; 20]), short, :header(30), :start_of_frame(5))
  (command, bytes) = (each("unpack", "summary --every 1000"), bytes_of([good, damage, good, good]))
  Fs.files["/dev/hub"] = bytes
  expect_prompt_rows(command, bytes, List.filled_by(bytes.size + 1, at => Size(at)))
  for pause in 0..=bytes.size { expect_prompt_rows(command, bytes, [pause]) }
}
