part of bench

spec fn accepted_frame(entry: Entry) -> Frame? {
  if entry.content is :unpacked(frame, :accepted(_)) { frame } else { none }
}
