// Sorts a session's chosen samples into windows of time, and gives a row for each window and
// sensor.
//
// Any core can make a batch's Tally, which has the rows of the windows that lie inside the batch.
// The windows at its two ends may reach into other batches, so the Summary joins those in order.
import ./choice { Choice }
import ./counter { Time }
import ./figures { ByTag, Figures, add_samples }
import ./frame { Samples, Tag, tag_bits }
import ./recording { Loss }
import ./timeline { Batch }

// A window this long holds every time that a session can reach.
pub const whole_session = (1 << 62) + 1

// How many ticks each window has.
pub type Length = Int where 1 <= it <= whole_session

pub data Row { start: Int, tag: Tag, figures: Figures }

type Window { start: Int, figures: ByTag }

// Returns an empty window.
fn window_at(time: Int, length: Length) -> Window {
  Window { start: time - time % length, figures: [Figures(); 1 << tag_bits] }
}

fn Window.merge(edit self, later: Window) {
  for tag in 0..@figures.size { @figures[tag].merge(later.figures[tag]) }
}

fn Window.add_rows(self, edit rows: List<Row>) {
  for tag, figures in @figures {
    if figures.count > 0 { rows.push(Row { start: @start, tag: Tag(tag), figures }) }
  }
}

// `first` is the window that was open when the batch began, if that one has ended, and
// `early_losses` came before it did. Each of the other losses is listed with the number of `rows`
// that came before it.
pub type Tally {
  length: Length,
  pub readonly earliest: Time,
  pub readonly end: Time,
  pub readonly early_losses: List<Loss> = [],
  first: Window? = none,
  pub readonly rows: List<Row> = [],
  pub readonly losses: List<(Size, Loss)> = [],
  open: Window,
}

pub fn Tally.of(take batch: Batch, choice: Choice, length: Length) -> Tally {
  // Each sample comes after the clock, so the open window is the one that has its next tick.
  (earliest, end) = (batch.earliest, batch.end)
  var tally = Tally { length, earliest, end, open: window_at(earliest + 1, length) }
  var rejections = batch.earlier_losses
  spec whole = batch
  for n, entry in take batch.into_entries() {
    proof timeline.samples_are_plausible(whole, n)
    if entry.loss() is some(loss) {
      tally.add_loss(loss)
      rejections += 1
    }

    if take entry.content is :unpacked(_, :accepted(samples)) {
      clock = samples.end()
      tally.add(choice.pick(samples), rejections)
      tally.move_to(clock + 1)
    }
  }

  tally
}

fn Tally.add_loss(edit self, take loss: Loss) {
  if @first is none { @early_losses.push(loss) } else { @losses.push((@rows.size, loss)) }
}

fn Tally.add(edit self, samples: Samples, rejections: Size) {
  var from = 0
  while from < samples.count() {
    decreases samples.count() - from

    @move_to(samples.start + Int(samples.ticks[from]))
    to = end_of_run(samples, from, @length - (samples.start - @open.start))
    add_samples(edit @open.figures, samples, from, to, rejections)
    from = to
  }
}

// Returns the first sample after `from` whose tick isn't below `limit`, or else their count.
fn end_of_run(samples: Samples, from: Size, limit: Int) -> Size {
  later = samples.ticks[from + 1..]
  if Int(later.last() else 0) < limit { return samples.count() }
  from + 1 + later.partition_point(tick => Int(tick) < limit)
}

// Ends the open window if `time` is past it.
fn Tally.move_to(edit self, time: Int) {
  if time - @open.start < @length { return }

  if @first is none { @first = @open } else { @open.add_rows(edit @rows) }
  @open = window_at(time, @length)
}

// The window that's open after the batches so far, which left the session's clock at `time`.
pub type Summary { pub readonly length: Length, pub readonly time: Time, open: Window }

pub fn Summary.new(length: Length) -> Summary {
  Summary { length, time: 0, open: window_at(1, length) }
}

// Takes in the next batch. If the open window ends there, returns its rows, which come before the
// tally's own.
pub fn Summary.join(edit self, tally: Tally) -> List<Row> {
  require tally.length == @length, tally.earliest == @time

  var rows = List<Row>()
  if tally.first is some(first) {
    @open.merge(first)
    @open.add_rows(edit rows)
    @open = tally.open
  } else {
    @open.merge(tally.open)
  }

  @time = tally.end
  rows
}

// The rows that are left when the session ends.
pub fn Summary.last_rows(self) -> List<Row> {
  var rows = List<Row>()
  @open.add_rows(edit rows)
  rows
}
