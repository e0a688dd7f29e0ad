import ./counter { Ticks }
import ./frame { list_of }
import ./packer { RawSample, pack }

fn frame_of(reading: Ticks, deltas: [Ticks]) -> Frame {
  pack(reading, deltas.map(delta => RawSample { sensor: :light, delta, field: 1 }))
}

fn ClockedUnpacker.times(edit self, frame: Frame) -> List<Int> {
  list_of(@unpack(frame)).map(sample => sample.time)
}

// A frame begins `pause` ticks after the one before it ends, and each gap is one more than is
// given.
data Burst { pause: Ticks, gaps: List<Ticks> }

test "the hub's true time is rebuilt from its counter" (bursts: List<Burst>, unpacker: Unpacker) {
  var unpacking = ClockedUnpacker.new(unpacker), now = 0
  for burst in bursts {
    now += burst.pause
    reading = now % 4096
    var deltas = List<Ticks>(), true_times = List<Int>()
    for gap in burst.gaps {
      counter_before = now % 4096
      now += gap + 1
      deltas.push((now % 4096 - counter_before).floor_mod(4096))
      true_times.push(now)
    }

    expect unpacking.times(frame_of(reading, deltas)) == true_times
  }
}

test "the counter wraps inside a frame, between frames, and in empty frames" {
  var unpacking = ClockedUnpacker.new(each(:plain, :fast))
  expect unpacking.times(frame_of(4094, [1, 1, 4095])) == [4095, 4096, 8191]
  expect unpacking.times(frame_of(4095, [0])) == [12_287]
  expect unpacking.times(frame_of(0, [1])) == [12_289]
  for reading in [3000, 2000, 1000] { expect unpacking.times(frame_of(reading, [])) == [] }
  expect unpacking.times(frame_of(1000, [1])) == [5 * 4096 + 1001]
}

test "a rejected frame doesn't move the clock" {
  var unpacking = ClockedUnpacker.new(each(:plain, :fast))
  expect unpacking.times(frame_of(10, [5])) == [15]
  expect unpacking.unpack(Frame { ..frame_of(3, [9, 9]), count: 3 }) fails :short
  expect unpacking.unpack(Frame { ..frame_of(3, [9, 9]), count: 1 }) fails :bad_padding
  expect unpacking.times(frame_of(20, [5])) == [25]
}
