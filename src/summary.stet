// Prints a session's summary as CSV.
import io
import ./batches
import ./choice { Choice }
import ./csv_rows
import ./decimals
import ./feed { Feed }
import ./frame { Sensor }
import ./printer
import ./recording { Rejection }
import ./seconds { Rate, Scale }
import ./unpackers { Unpacker }
import ./windows { Length, Row, Summary, Tally }

const heading = "start,sensor,count,nonfinite,min,mean,max,rejections\n"

// The text of a tally's rows, and its rejections among them, each with the size of the text before
// it.
type Page { tally: Tally, text: List<u8>, rejections: List<(Size, Rejection)> }

// Windows' starts are in seconds if there's a rate. Returns how many rejections it reported.
pub fn print(
  take input: Feed,
  unpacker: Unpacker,
  choice: Choice,
  length: Length,
  rate: Rate?,
  report: concurrent fn(Rejection),
  batch_size: Size = batches.usual_size,
) -> Int {
  require batch_size > 0

  scale = rate.map(hz => Scale(hz, step: length))
  printer.write(heading)
  (summary, rejections) = batches.fold(
    input,
    unpacker,
    (Summary(length), 0),
    (take batch) => lay_out(Tally.of(batch, choice, length), scale),
    (edit state, take page) => {
      for rejection in page.tally.early_rejections { report(rejection) }
      print_rows(state.0.join(page.tally), scale)
      printer.print_with_rejections(page.text, page.rejections, report)
      state.1 += page.tally.early_rejections.size + page.rejections.size
    },
    batch_size,
  )

  print_rows(summary.last_rows(), scale)
  rejections
}

fn lay_out(take tally: Tally, scale: Scale?) -> Page {
  var text = List<u8>(), rejections = List<(Size, Rejection)>(), done = 0
  for (rows_before, rejection) in tally.later_rejections {
    add_rows(edit text, tally.rows[done..rows_before], scale)
    done = rows_before
    rejections.push((text.size, rejection))
  }

  add_rows(edit text, tally.rows[done..], scale)
  Page { tally, text, rejections }
}

fn print_rows(rows: [Row], scale: Scale?) {
  var text = List<u8>()
  add_rows(edit text, rows, scale)
  printer.write(text)
}

fn add_rows(edit text: List<u8>, rows: [Row], scale: Scale?) {
  for row in rows {
    if scale is some(in_seconds) {
      in_seconds.add_time(edit text, row.start)
      text.push(',')
    } else {
      add_number(edit text, row.start, ',')
    }

    text.extend(Sensor.all[row.tag].name)
    text.push(',')
    add_number(edit text, row.figures.count, ',')
    add_number(edit text, row.figures.nonfinite, ',')
    if row.figures.spread() is some(spread) {
      csv_rows.add_value(edit text, row.tag, spread.min)
      text.push(',')
      add_millionths(edit text, spread.mean_millionths)
      text.push(',')
      csv_rows.add_value(edit text, row.tag, spread.max)
      text.push(',')
    } else {
      text.extend(",,,")
    }

    add_number(edit text, row.figures.rejections, '\n')
  }
}

fn add_number(edit text: List<u8>, number: Int, separator: u8) {
  text.extend_number(number, 10)
  text.push(separator)
}

fn add_millionths(edit text: List<u8>, millionths: Int) {
  if millionths < 0 { text.push('-') }
  text.extend_number(millionths.abs() / 1_000_000, 10)
  decimals.add_fraction(edit text, millionths.abs() % 1_000_000, :six_places)
}
