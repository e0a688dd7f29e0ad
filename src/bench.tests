import clock { FakeClock }
import system { FakeDisk }
import ./counter { Ticks }
import ./fakes { Dawdling, Faulty, Slip }
import ./packer { RawSample, pack }
import ./sessions { Part, junk, save_session }
import ./simple

with Fs, Disk, FileInfo, FileControl = FakeDisk.new()

// Each frame's reading is its position in the session.
fn compare_session(frames: Int) -> Agreed {
  sample = RawSample { sensor: :light, delta: 0, field: 9 }
  _ = save_session(List.filled_by(frames, i => Part.good(i, [sample])))
  compare(Feed.open("session"), _ => {})
}

test "a short session is timed whole, with each frame's own clock" {
  agreed = compare_session(3)
  expect agreed.timed.map(call => (call.frame.reading, call.earliest))
    == [(0, 0), (1, 4096), (2, 8193)]
}

test "a long session is compared whole, and timed on frames from all through it" {
  agreed = compare_session(4000)
  expect agreed.frames == 4000 and agreed.samples == 4000 and agreed.timed.size == 1000
  for quarter in 0..4 {
    expect 200 < agreed.timed.count(call => call.frame.reading / 1000 == quarter) < 300
  }
}

type Repeats = Int where 0 <= it <= 1200

// Each run repeats one part.
fn compare_runs(runs: [(Part, Int)]) -> Agreed {
  io.save(
    "session",
    runs.flat_map(((part, repeats)) => List.filled(repeats, part.bytes()).join([])),
  )
  compare(Feed.open("session"), _ => {})
}

const light = RawSample { sensor: :light, delta: 1, field: 9 }

fn busy_frame(reading: Ticks) -> Part { :good(reading, [light]) }

test "only accepted frames with samples are timed, up to 1,000" (drawn: [(Part, Repeats); 6]) {
  agreed = compare_runs(drawn.map(((part, repeats)) => (part, Int(repeats))))
  accepted = simple.accepted_frames(io.read("session"))
  var busy = accepted.filter(frame => frame.count > 0)
  expect agreed.frames == accepted.size and agreed.timed.size == min(busy.size, 1000)
  busy.dedup()
  expect agreed.timed.all(call => busy.has(call.frame))
}

test "an empty or rejected frame is never timed, and takes no other's place" {
  (other, accepted) = each(
    (Part.good(1, []), 1200),
    (:padded(1, [], 4), 1200),
    (:short(1, [light]), 0),
    (:bad_padding(1, [light]), 0),
    (junk, 0),
  )

  busy = each(0, 1, 999, 1000, 1001)
  agreed = compare_runs([(other, 600), (busy_frame(0), busy), (other, 600)])
  expect agreed.frames == busy + accepted and agreed.timed.size == min(busy, 1000)
  expect agreed.timed.all(call => call.frame.reading == 0)
}

test "frames are drawn evenly, wherever the empty ones lie" {
  var runs = List.filled_by(4, reading => (busy_frame(reading), 1000))
  runs.insert(each(0..=4), (:good(4, []), 20_000))
  agreed = compare_runs(runs)
  for reading in 0..=4 {
    drawn = agreed.timed.count(call => call.frame.reading == reading)
    expect if reading < 4 { 200 < drawn < 300 } else { drawn == 0 }
  }
}

test "an empty frame is compared, though it isn't timed" {
  with Unpackers = Faulty { culprit: each(Unpacker.all), reading: 1, slip: :turn_late } {
    expect compare_runs([(busy_frame(0), 1), (:good(1, []), 1)]) fails Dispute { frame_end: 30, .. }
  }
}

// A frame takes 17 bytes, so the second batch begins with frame 1,928.
test "a slip by either unpacker is found, wherever it is in a batch" {
  reading = each(0, 1, 1927, 1928, 1999)
  with Unpackers = Faulty { culprit: each(Unpacker.all), reading, slip: each(Slip.all) } {
    expect compare_session(2000) fails Dispute { frame_end, .. } and frame_end == 17 * (reading + 1)
  }
}

test "each unpacker gets each frame once, at the same time on its clock" {
  _ = compare_session(3)
  for unpacker in Unpacker.all {
    calls = Unpackers.unpack.calls.filter(call => call.args.unpacker == unpacker)
    expect calls.map(call => (call.args.frame.reading, call.args.earliest))
      == [(0, 0), (1, 4096), (2, 8193)]
  }
}

// Holds a frame of one sample, then one that's short, and then another like the first.
fn honest_batch() -> List<Entry> {
  good = pack(7, [light])
  var unpacking = ClockedUnpacker.new(:fast), entries = List<Entry>()
  for n, frame in [good, Frame { ..good, count: 2 }, good] {
    content = timeline.Content.unpacked(frame, unpacking.answer(frame))
    entries.push(Entry { offset: 17 * n, size: 17, content })
  }

  entries
}

test "a batch's check passes on what both unpackers say" {
  checked = check(0, honest_batch())
  expect checked.dispute is none and checked.end == 4104
  expect checked.accepted.map(call => call.earliest) == [0, 8]
  expect checked.rejections
    == [Rejection { offset: 17, size: 17, reason: "the frame's bits run short" }]
}

test "a batch that doesn't begin where the plain unpacker's clock had got to is a dispute" {
  var agreed = Agreed { end: 4095, rng: random.new(0) }
  expect agreed.add(check(0, honest_batch()), _ => {}) fails Dispute {
    frame_end: 17,
    found: Disagreement { plain: "a clock at 4095", fast: "a clock at 0" },
  }

  expect agreed.timings() is none
}

// The real unpackers never disagree, so these tests change an answer.
test "a wrong answer for any frame is a dispute, after the rejections before it" {
  var batch = honest_batch(), agreed = Agreed { end: 0, rng: random.new(0) }, reports = 0
  n = each(0..3)
  if edit batch[n].content is :unpacked(_, answer) { answer = :rejected(:bad_padding) }
  expect check(0, batch).dispute?.frame_end == 17 * (n + 1)
  expect agreed.add(check(0, batch), _ => { reports += 1 }) fails Dispute { .. }
  expect reports == Int(n == 2)
}

test "a frame that's a turn late says how" {
  var batch = honest_batch()
  if edit batch[0].content is :unpacked(_, :accepted(samples)) { samples.start += 4096 }
  expect check(0, batch).dispute?.found
    == Disagreement { plain: "light 9 at time 8", fast: "light 9 at time 4104" }
}

test "each row of the timings is for the unpacker that it names" {
  (culprit, verdict) = each((Unpacker.plain, "faster"), (Unpacker.fast, "slower"))
  agreed = compare_session(1)
  with Clock, FineClock = FakeClock { step: 1 }, Unpackers = Dawdling { culprit } {
    table = agreed.timings() else panic("there's a frame to time")
    expect table.lines().any(row => row.starts_with("table ") and row.ends_with(verdict))
  }
}
