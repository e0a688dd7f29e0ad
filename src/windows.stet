// Sorts a session's chosen samples into windows of time, with a row for each window and sensor.
//
// Any core can make a batch's Tally, which has the rows of the windows that lie inside the batch.
// The windows at its two ends may reach into other batches, so the Summary joins those in order.
part proofs/windows

import ./choice { Choice }
import ./figures { ByTag, Figures, add_samples, totals_of }
import ./frame { Samples, Tag, tag_bits }
import ./proofs/model
import ./proofs/points { Point, point_at, points_of }
import ./recording { Rejection }
import ./timeline { Batch, Entry }

// A window this long holds every time that a session can reach.
pub const whole_session = (1 << 62) + 1

// How many ticks each window has.
pub type Length = Int where 1 <= it <= whole_session

pub data Row { start: Int, tag: Tag, figures: Figures }

// `points` has the samples that were added to it.
type Window { start: Int, length: Length, figures: ByTag, points: ProofOnly<List<Point>> }
  claim @start >= 0 and @start % @length == 0
  claim are_between(@points, @start, @start + @length)
  claim every tag in 0..8 { @figures[tag].totals() == totals_of(@points, tag) }

// Returns an empty window.
fn window_at(time: Int, length: Length) -> Window {
  require time >= 0
  claim result.start <= time < result.start + length
  claim result.length == length and result.points.size == 0

  Window {
    start: time - time % length,
    length,
    figures: [Figures(); 1 << tag_bits],
    points: proof_only([]),
  }
}

// Adds the samples from `from` on that are in this window, and returns where they end.
fn Window.add_run(edit self, samples: Samples, from: Size, rejections: Size) -> Size {
  require from < samples.count()
  proved require model.are_plausible(samples) and @has(model.time_at(samples, from))
  claim from < result <= samples.count() and @start == old @start and @length == old @length
  claim identical(@points, old @points + points_of(samples, rejections, from, result))

  to = samples.first_reaching(@length - (samples.start - @start), from)
  add_samples(edit @figures, samples, from, to, rejections)

  spec run = points_of(samples, rejections, from, to)
  proof points_are_between(samples, rejections, from, to, @start, @start + @length)
  prove every tag in 0..8 { @figures[tag].totals() == totals_of(@points + run, tag) } by {
    figures.totals_join(@points, run, tag)
  }

  @points = proof_only(@points + run)
  to
}

// Adds what a later batch found in the same window.
fn Window.merge(edit self, later: Window) {
  require later.start == @start, later.length == @length
  claim @start == old @start and @length == old @length
  claim identical(@points, old @points + later.points)

  for tag in 0..@figures.size {
    proof figures.totals_join(@points, later.points, tag)
    @figures[tag].merge(later.figures[tag])
  }

  @points = proof_only(@points + later.points)
}

fn Window.add_rows(self, edit rows: List<Row>) {
  claim identical(rows, old rows + @rows_below(8))

  for tag in 0..@figures.size {
    if @figures[tag].count > 0 {
      rows.push(Row { start: @start, tag: Tag(tag), figures: @figures[tag] })
    }
  }
}

// A rejection, and how many of its tally's rows come before it.
pub data TalliedRejection { rows_before: Size, rejection: Rejection }

// `first` is the window that was open when the batch began, if that one has ended, and
// `early_rejections` came before it did. `inner` has the samples that `rows` are for.
pub type Tally {
  pub readonly early_rejections: List<Rejection> = [],
  first: Window? = none,
  pub readonly rows: List<Row> = [],
  pub readonly later_rejections: List<TalliedRejection> = [],
  inner: ProofOnly<List<Point>> = proof_only([]),
  open: Window,
}
  claim if @first is some(first) {
    first.length == @open.length
      and are_rows(@rows, @inner, @open.length, first.start + first.length, @open.start)
  } else {
    @rows.size == 0 and @inner.size == 0
  }

pub fn Tally.of(take batch: Batch, choice: Choice, length: Length) -> Tally {
  spec whole = old batch

  // It takes in each chosen sample once, and lists as many rejections as the batch has.
  claim identical(result.points(), chosen_in(whole, choice, whole.entries.size))
  claim result.early_rejections.size + result.later_rejections.size
    == whole.entries.count(entry => entry.is_rejected())
  claim result.open.length == length

  // Each sample comes after the clock, so the open window is the one that has its next tick.
  var tally = Tally { open: window_at(batch.earliest + 1, length) }
  var rejections = batch.earlier_rejections
  for n, entry in take batch.into_entries() {
    // The tally has the chosen samples so far, and no later one can fall before its open window.
    invariant identical(tally.points(), chosen_in(whole, choice, n))
    invariant tally.open.length == length and tally.open.start <= whole.clock_before(n) + 1
    invariant rejections == rejections_before(whole, n)

    proof timeline.samples_are_plausible(whole, n)
    proof timeline.samples_follow_the_clock(whole, n)
    if entry.rejection() is some(rejection) {
      tally.add_rejection(rejection)
      rejections += 1
    }

    if take entry.content is :unpacked(_, :accepted(samples)) {
      tally.add_frame(samples, choice, rejections)
    }
  }

  tally
}

fn Tally.add_rejection(edit self, take rejection: Rejection) {
  if @first is none {
    @early_rejections.push(rejection)
  } else {
    @later_rejections.push(TalliedRejection { rows_before: @rows.size, rejection })
  }
}

fn Tally.add_frame(edit self, take samples: Samples, choice: Choice, rejections: Size) {
  spec all = old samples
  proved require model.are_plausible(samples)
  proved require @open.start <= samples.start + 1 and (every tick in samples.ticks { tick > 0 })
  claim identical(@points(), (old self).points() + chosen_of(all, choice, rejections, all.count()))
  claim @open.length == old @open.length and @open.has(model.end_of(all) + 1)
  claim @early_rejections.size == old @early_rejections.size
    and @later_rejections.size == old @later_rejections.size

  clock = samples.end()
  picked = choice.pick(samples)
  proof picked_points_are_chosen(picked, all, choice, rejections, all.count())

  var from = 0
  while from < picked.count() {
    invariant identical(@points(), (old self).points() + points_of(picked, rejections, 0, from))
    decreases picked.count() - from

    @move_to(picked.start + Int(picked.ticks[from]))
    to = @open.add_run(picked, from, rejections)
    proof points_join(picked, rejections, 0, from, to)
    from = to
  }

  @move_to(clock + 1)
}

// Ends the open window if `time` is past it.
fn Tally.move_to(edit self, time: Int) {
  require time >= @open.start
  claim @open.has(time) and @open.length == old @open.length
  claim identical(@points(), (old self).points())

  if time - @open.start < @open.length { return }

  next = window_at(time, @open.length)
  if @first is some(first) {
    proof window_follows(@rows, @inner, first.start + first.length, @open, next.start)
    @open.add_rows(edit @rows)
    @inner = proof_only(@inner + @open.points)
  } else {
    @first = @open
  }

  @open = next
}

// The window that's open after the batches so far. `rows` has all the rows before it, and `closed`
// the samples that they're for.
pub type Summary {
  pub readonly rows: ProofOnly<List<Row>> = proof_only([]),
  closed: ProofOnly<List<Point>> = proof_only([]),
  open: Window,
}
  claim are_rows(@rows, @closed, @open.length, 0, @open.start)

pub fn Summary.new(length: Length) -> Summary {
  claim result.length() == length and result.rows.size == 0 and result.points().size == 0

  Summary { open: window_at(1, length) }
}

// Takes in the next batch. If the open window ends there, returns its rows, which come before the
// tally's own.
pub fn Summary.join(edit self, tally: Tally) -> List<Row> {
  claim @length() == (old self).length()
  claim identical(@points(), (old self).points() + tally.points())
  claim identical(@rows, old @rows + result + tally.rows)

  var rows = List<Row>()
  if tally.first is some(first) {
    @open.merge(first)
    @open.add_rows(edit rows)

    spec end = first.start + first.length
    proof window_follows(@rows, @closed, 0, @open, end)
    proof rows_join(
      @rows + rows,
      @closed + @open.points,
      tally.rows,
      tally.inner,
      first.length,
      0,
      end,
      tally.open.start,
    )
    @rows = proof_only(@rows + rows + tally.rows)
    @closed = proof_only(@closed + @open.points + tally.inner)
    @open = tally.open
  } else {
    @open.merge(tally.open)
  }

  rows
}

// The rows that are left when the session ends.
pub fn Summary.last_rows(self) -> List<Row> {
  claim is_summary(@rows + result, @points(), @length())

  var rows = List<Row>()
  @open.add_rows(edit rows)
  proof window_follows(@rows, @closed, 0, @open, @open.start + @open.length)
  rows
}
