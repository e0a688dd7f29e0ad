part of batches

// Whether the pieces follow one another from `start` to `end`, with no gap or overlap.
spec fn covers(pieces: [Piece], start: Int, end: Int) -> Bool {
  if pieces.size == 0 { return start == end }
  last = pieces[pieces.size - 1]
  pieces[0].offset == start
    and last.offset + last.size == end
    and (every n in 1..pieces.size {
      pieces[n].offset == pieces[n - 1].offset + pieces[n - 1].size
    })
}
