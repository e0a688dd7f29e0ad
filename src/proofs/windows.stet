part of windows

// Whether these rows are the summary of the points. They're in order, so no two are for the same
// window and sensor.
pub spec fn is_summary(rows: [Row], points: [Point], length: Length) -> Bool {
  (every row in rows { is_row(row, points, length) })
    and (every n in 0..rows.size {
      every m in 0..n { comes_before(rows[m], rows[n]) }
    })
    and (every point in points {
      any row in rows { is_for(row, point, length) }
    })
}

// Whether it has the figures of just its own sensor's points in its window, and there are some.
spec fn is_row(row: Row, points: [Point], length: Length) -> Bool {
  row.start % length == 0
    and row.figures.count > 0
    and row.figures.totals() == totals_of(within(points, row.start, row.start + length), row.tag)
}

spec fn comes_before(a: Row, b: Row) -> Bool {
  a.start < b.start or (a.start == b.start and a.tag < b.tag)
}

spec fn is_for(row: Row, point: Point, length: Int) -> Bool {
  row.tag == point.tag and row.start <= point.time < row.start + length
}

spec fn within(points: [Point], from: Int, to: Int) -> [Point] {
  points.filter(point => from <= point.time < to)
}

// No sample is left out of a summary, or counted in two of its rows.
pub proof fn each_point_has_one_row(rows: [Row], points: [Point], length: Length, n: Int) {
  require is_summary(rows, points, length), 0 <= n < points.size
  claim any i in 0..rows.size { is_for(rows[i], points[n], length) }
  claim every j in 0..rows.size {
    every i in 0..j {
      not (is_for(rows[i], points[n], length) and is_for(rows[j], points[n], length))
    }
  }
}

// The chosen samples of a batch's first `n` entries.
pub spec fn chosen_in(batch: Batch, choice: Choice, n: Int) -> [Point] {
  require n <= batch.entries.size
  decreases n

  if n <= 0 { return [] }
  earlier = chosen_in(batch, choice, n - 1)
  :unpacked(_, :accepted(samples)) = batch.entries[n - 1].content else return earlier
  earlier + chosen_of(samples, choice, rejections_before(batch, n - 1), samples.count())
}

spec fn rejections_before(batch: Batch, n: Int) -> Int {
  require 0 <= n <= batch.entries.size

  batch.earlier_rejections + batch.entries[..n].count(entry => entry.is_rejected())
}

// The chosen ones among a frame's first `n` samples.
spec fn chosen_of(samples: Samples, choice: Choice, rejections: Int, n: Int) -> [Point] {
  require n <= samples.count()
  decreases n

  if n <= 0 { return [] }
  earlier = chosen_of(samples, choice, rejections, n - 1)
  if choice.has_sample(samples, n - 1) {
    earlier + [point_at(samples, rejections, n - 1)]
  } else {
    earlier
  }
}

// All the samples that it has taken in, in order.
pub spec fn Tally.points(self) -> [Point] {
  if @first is some(first) { first.points + @inner + @open.points } else { @open.points }
}

pub spec fn Summary.points(self) -> [Point] { @closed + @open.points }

pub spec fn Summary.length(self) -> Length { @open.length }

spec fn Window.has(self, time: Int) -> Bool { @start <= time < @start + @length }

// Its rows for the first `count` tags.
spec fn Window.rows_below(self, count: Int) -> [Row] {
  require count <= 8
  decreases count

  if count <= 0 { return [] }
  (earlier, last) = (@rows_below(count - 1), @figures[count - 1])
  if last.count > 0 {
    earlier + [Row { start: @start, tag: Tag(count - 1), figures: last }]
  } else {
    earlier
  }
}

spec fn are_between(points: [Point], from: Int, to: Int) -> Bool {
  every point in points { from <= point.time < to }
}

// Whether they're the summary of the points, and both lie between these two times.
spec fn are_rows(rows: [Row], points: [Point], length: Length, from: Int, to: Int) -> Bool {
  from <= to
    and is_summary(rows, points, length)
    and are_between(points, from, to)
    and (every row in rows { from <= row.start and row.start + length <= to })
}

proof fn rows_join(
  a: [Row],
  a_points: [Point],
  b: [Row],
  b_points: [Point],
  length: Length,
  from: Int,
  middle: Int,
  to: Int,
) {
  require are_rows(a, a_points, length, from, middle), are_rows(b, b_points, length, middle, to)
  claim are_rows(a + b, a_points + b_points, length, from, to)
}

// A window's rows extend those of the time before it.
proof fn window_follows(rows: [Row], points: [Point], from: Int, window: Window, to: Int) {
  require are_rows(rows, points, window.length, from, window.start)
  require window.start + window.length <= to
  claim are_rows(rows + window.rows_below(8), points + window.points, window.length, from, to)

  window_has_its_rows(window, 8)
  prove identical(within(window.points, window.start, window.start + window.length), window.points)
  prove every point in window.points { window.figures[point.tag].count > 0 } by {
    point_is_counted(window.points, point.tag)
  }

  rows_join(
    rows,
    points,
    window.rows_below(8),
    window.points,
    window.length,
    from,
    window.start,
    to,
  )
}

proof fn point_is_counted(points: [Point], tag: Int) {
  require any point in points { point.tag == tag }
  claim totals_of(points, tag).count > 0
}

proof fn window_has_its_rows(window: Window, count: Int) {
  require 0 <= count <= 8
  decreases count

  spec rows = window.rows_below(count)
  claim every row in rows {
    row.start == window.start
      and row.tag < count
      and row.figures == window.figures[row.tag]
      and row.figures.count > 0
  }

  claim every n in 0..rows.size {
    every m in 0..n { rows[m].tag < rows[n].tag }
  }

  claim every tag in 0..count {
    if window.figures[tag].count > 0 {
      any row in rows { row.tag == tag }
    }
  }

  if count > 0 { window_has_its_rows(window, count - 1) }
}

proof fn picked_points_are_chosen(
  picked: Samples,
  samples: Samples,
  choice: Choice,
  rejections: Int,
  n: Int,
) {
  require choice.is_pick(picked, samples), 0 <= n <= samples.count()
  decreases n

  spec count = choice.count_in(samples, n)
  claim count <= picked.count()
    and identical(
      points_of(picked, rejections, 0, count),
      chosen_of(samples, choice, rejections, n),
    )
  claim if every tick in samples.ticks { tick > 0 } {
    every k in 0..count { picked.ticks[k] > 0 }
  }

  if n > 0 {
    picked_points_are_chosen(picked, samples, choice, rejections, n - 1)
  }
}

proof fn points_are_between(
  samples: Samples,
  rejections: Int,
  from: Int,
  to: Int,
  first: Int,
  end: Int,
) {
  require 0 <= from <= to <= samples.count()
  require every n in from..to { first <= model.time_at(samples, n) < end }
  decreases to - from
  claim are_between(points_of(samples, rejections, from, to), first, end)

  if to > from {
    points_are_between(samples, rejections, from, to - 1, first, end)
  }
}

proof fn points_join(samples: Samples, rejections: Int, from: Int, middle: Int, to: Int) {
  require 0 <= from <= middle <= to <= samples.count()
  decreases to - middle
  claim identical(
    points_of(samples, rejections, from, to),
    points_of(samples, rejections, from, middle) + points_of(samples, rejections, middle, to),
  )

  if to > middle { points_join(samples, rejections, from, middle, to - 1) }
}
