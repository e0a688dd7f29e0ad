import system { FakeDisk }
import ./agreement { Disagreement }
import ./packer { RawSample, pack }

with Fs, Disk, FileInfo, FileControl = FakeDisk.new()

// Each frame's reading is its position in the session.
fn compare_session(frames: Int, take pair: Pair) -> Agreed {
  sample = RawSample { sensor: :light, delta: 0, field: 9 }
  io.save("session", List.filled_by(frames, i => recording.encode(pack(i, [sample]))).join([]))
  var input = io.reader("session")
  compare(edit input, pair, _ => {})
}

test "a short session is timed whole, with each frame's own clock" {
  agreed = compare_session(3, Pair.new())
  expect agreed.timed.map(call => (call.frame.reading, call.earliest))
    == [(0, 0), (1, 4096), (2, 8193)]
}

test "a long session is compared whole, and timed on frames from all through it" {
  agreed = compare_session(4000, Pair.new())
  expect agreed.frames == 4000 and agreed.samples == 4000 and agreed.timed.size == 1000
  for quarter in 0..4 {
    expect 200 < agreed.timed.count(call => call.frame.reading / 1000 == quarter) < 300
  }
}

test "a disagreement leaves nothing to time" {
  expect compare_session(3, agreement.skewed_pair()) fails Disagreement { .. }
}
