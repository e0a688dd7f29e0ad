// The command `summary`, which prints the figures of a session's windows as CSV.
import ./batches
import ./cells
import ./choice { Choice }
import ./csv_rows { Writer }
import ./decimals
import ./feed { Feed }
import ./frame { Sensor }
import ./pages { Page, PlacedRejection }
import ./recording { Rejection }
import ./seconds { Rate, Scale }
import ./unpackers { Unpacker }
import ./windows { Length, Row, Summary, Tally }

const heading = "start,sensor,count,nonfinite,min,mean,max,rejections\n"

// A batch's tally, and the page for the tally's own rows and the rejections among them.
data LaidOut { tally: Tally, page: Page }

// What's carried from each batch to the next.
data Progress { summary: Summary, rejections: Int = 0 }

// Windows' starts are in seconds if there's a rate. Returns how many rejections it reported.
pub fn print(
  take input: Feed,
  unpacker: Unpacker,
  choice: Choice,
  length: Length,
  rate: Rate?,
  report: concurrent fn(Rejection),
  batch_size: Size = batches.usual_size,
) -> Int {
  require batch_size > 0

  scale = rate.map(hz => Scale(hz, step: length))
  pages.write(heading)
  finished = batches.fold(
    input,
    unpacker,
    Progress { summary: Summary(length) },
    (take batch) => lay_out(Tally.of(batch, choice, length), scale),
    (edit progress, take next) => {
      for rejection in next.tally.early_rejections { report(rejection) }
      print_rows(progress.summary.join(next.tally), scale)
      next.page.print(report)
      progress.rejections += next.tally.early_rejections.size + next.page.rejections.size
    },
    batch_size,
  )

  print_rows(finished.summary.last_rows(), scale)
  finished.rejections
}

fn lay_out(take tally: Tally, scale: Scale?) -> LaidOut {
  var text = List<u8>(), rejections = List<PlacedRejection>(), done = 0
  for later in tally.later_rejections {
    add_rows(edit text, tally.rows[done..later.rows_before], scale)
    done = later.rows_before
    rejections.push(PlacedRejection { bytes_before: text.size, rejection: later.rejection })
  }

  add_rows(edit text, tally.rows[done..], scale)
  LaidOut { tally, page: Page(Writer.of(text), rejections) }
}

fn print_rows(rows: [Row], scale: Scale?) {
  var text = List<u8>()
  add_rows(edit text, rows, scale)
  pages.write(text)
}

fn add_rows(edit text: List<u8>, rows: [Row], scale: Scale?) {
  for row in rows {
    if scale is some(in_seconds) {
      in_seconds.add_time(edit text, row.start)
      text.push(',')
    } else {
      add_number(edit text, row.start, ',')
    }

    text.extend(Sensor.all[row.tag].name)
    text.push(',')
    add_number(edit text, row.figures.count, ',')
    add_number(edit text, row.figures.nonfinite, ',')
    if row.figures.spread() is some(spread) {
      cells.add_value(edit text, row.tag, spread.min)
      text.push(',')
      add_millionths(edit text, spread.mean_millionths)
      text.push(',')
      cells.add_value(edit text, row.tag, spread.max)
      text.push(',')
    } else {
      text.extend(",,,")
    }

    add_number(edit text, row.figures.rejections, '\n')
  }
}

fn add_number(edit text: List<u8>, number: Int, separator: u8) {
  text.extend_number(number, 10)
  text.push(separator)
}

fn add_millionths(edit text: List<u8>, millionths: Int) {
  if millionths < 0 { text.push('-') }
  text.extend_number(millionths.abs() / 1_000_000, 10)
  decimals.add_fraction(edit text, millionths.abs() % 1_000_000, :six_places)
}
