// Returns each row's start and count, for samples at the three latest times that a session can
// have.
fn latest_rows(length: Length) -> List<(Int, Int)> {
  samples = Samples {
    start: (1 << 62) - 3,
    ticks: [1, 2, 3],
    tags: [4, 4, 4],
    values: [1.0, 2.0, 3.0],
  }

  var summary = Summary(length), tally = Tally { open: window_at(1, length) }
  tally.add_frame(samples, Choice(), 0)
  first = summary.join(tally)
  (first + tally.rows + summary.last_rows()).map(row => (row.start, row.figures.count))
}

test "the shortest and longest windows, at the latest times" {
  latest = 1 << 62
  expect latest_rows(1) == [(latest - 2, 1), (latest - 1, 1), (latest, 1)]
  expect latest_rows(latest - 1) == [(0, 1), (latest - 1, 2)]
  expect latest_rows(latest) == [(0, 2), (latest, 1)]
  expect latest_rows(whole_session) == [(0, 3)]
}
