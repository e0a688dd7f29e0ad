import ./clocked { ClockedUnpacker }

test "each frame unpacks, and carries on from the one before" (seed: Int) {
  var hub = Hub.new(seed), unpacking = ClockedUnpacker.new(:fast)
  for _ in 0..3 {
    frame = hub.next_frame()
    expect unpacking.unpack(frame).count() == frame.count
    expect unpacking.time % 4096 == hub.reading
  }
}
