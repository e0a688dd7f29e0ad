part of unpack

// The rows for the first `n` entries.
spec fn rows_in(entries: [Entry], choice: Choice, scale: Scale?, n: Int) -> [u8] {
  require n <= entries.size
  decreases n

  if n <= 0 { return [] }
  :unpacked(_, :accepted(samples)) =
    entries[n - 1].content else return rows_in(entries, choice, scale, n - 1)
  rows_in(entries, choice, scale, n - 1) + chosen_rows(samples, choice, scale, samples.count())
}

// Those of the full CSV's rows for the first `n` samples that meet the choice.
spec fn chosen_rows(samples: Samples, choice: Choice, scale: Scale?, n: Int) -> [u8] {
  require n <= samples.count()
  decreases n

  if n <= 0 { return [] }
  is_chosen = choice.has_sample(samples, n - 1)
  chosen_rows(samples, choice, scale, n - 1)
    + (if is_chosen { csv_rows.rows_for(samples, n - 1, n, scale) } else { [] })
}

proof fn picked_rows_are_chosen(
  picked: Samples,
  samples: Samples,
  choice: Choice,
  scale: Scale?,
  n: Int,
) {
  require choice.is_pick(picked, samples), 0 <= n <= samples.count()
  decreases n
  claim choice.count_in(samples, n) <= picked.count()
    and csv_rows.rows_for(picked, 0, choice.count_in(samples, n), scale)
      == chosen_rows(samples, choice, scale, n)

  if n > 0 {
    picked_rows_are_chosen(picked, samples, choice, scale, n - 1)
  }
}

// Where a rejection comes in the rows, and which of the session's bytes it's about.
spec data Place { position: Int, offset: Int, size: Int }

spec fn places_of(rejections: [PlacedRejection]) -> [Place] {
  rejections.map(placed => Place {
    position: placed.bytes_before,
    offset: placed.rejection.offset,
    size: placed.rejection.size,
  })
}

// The places of those of the first `n` entries that aren't accepted frames.
spec fn rejections_in(entries: [Entry], choice: Choice, scale: Scale?, n: Int) -> [Place] {
  require n <= entries.size
  decreases n

  if n <= 0 { return [] }
  entry = entries[n - 1]
  if entry.content is :unpacked(_, :accepted(_)) {
    return rejections_in(entries, choice, scale, n - 1)
  }

  position = rows_in(entries, choice, scale, n - 1).size
  rejections_in(entries, choice, scale, n - 1)
    + [Place { position, offset: entry.offset, size: entry.size }]
}
