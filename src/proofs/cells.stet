part of cells

// The rest of a row, with its commas and newline. This only says that it's the tables' text for
// this tag and value, whatever is around it. A test compares that with plain formatting, on every
// value of every sensor.
pub spec fn cells_for(tag: Tag, value: F32) -> [u8] {
  (head, tail) = choose_fragments(tag, value)
  heads.text(head) + tails.text(tail)
}

pub spec fn Fragments.text(self, id: Int) -> [u8] {
  if 0 <= id < @texts.size { @texts[id][..@sizes[id]] } else { [] }
}
