import ./session { Session }

test "each frame unpacks, and carries on from the one before" (seed: Int) {
  var hub = Hub.new(seed), session = Session.new(:fast)
  for _ in 0..3 {
    frame = hub.next_frame()
    expect session.unpack(frame).count() == frame.count
    expect session.time % 4096 == hub.reading
  }
}
