// Prints rows of CSV, with the rejections that came among them. Any core can lay out a page, and
// they take turns to print them.
part proofs/pages

import io
import ./csv_rows { Writer }
import ./recording { Rejection }

// A rejection, and how many bytes of its page's rows come before it.
pub data PlacedRejection { bytes_before: Size, rejection: Rejection }

pub type Page { pub readonly rows: Writer, pub readonly rejections: List<PlacedRejection> }
  claim are_in_order(@rejections, @rows.size)

pub fn Page.new(take rows: Writer, take rejections: List<PlacedRejection>) -> Page {
  proved require are_in_order(rejections, rows.size)

  Page { rows, rejections }
}

pub fn Page.into_rows(take self) -> Writer { take @rows }

// Reports each rejection between the rows on either side of it.
pub fn Page.print(self, report: fn(Rejection)) fails io.Error {
  claim if succeeds { io.printed() == @rows.bytes() } except [report]

  rows = @rows.bytes()
  var written = 0
  for n, placed in @rejections {
    invariant written == (if n == 0 { 0 } else { @rejections[n - 1].bytes_before })
    invariant io.printed() == rows[..written]

    write(rows[written..placed.bytes_before])
    written = placed.bytes_before
    report(placed.rejection)
  }

  write(rows[written..])
}

// Prints some text that has no rejections among it.
pub fn write(bytes: [u8]) { io.with_stdout(add => add(bytes)) }
