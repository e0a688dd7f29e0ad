part of pages

// Whether each comes no earlier than the one before, and within `size` bytes of rows.
pub spec fn are_in_order(rejections: [PlacedRejection], size: Int) -> Bool {
  every n in 0..rejections.size {
    (if n == 0 { 0 } else { rejections[n - 1].bytes_before }) <= rejections[n].bytes_before <= size
  }
}
