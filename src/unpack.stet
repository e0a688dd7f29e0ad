// The command `unpack`, which prints a session's chosen samples as CSV, a page for each batch.
part proofs/unpack

import ./batches
import ./choice { Choice }
import ./csv_rows { Writer }
import ./feed { Feed }
import ./frame { Samples }
import ./pages { Page, PlacedRejection }
import ./recording { Rejection }
import ./seconds { Rate, Scale }
import ./timeline { Batch, Entry }
import ./unpackers { Unpacker }

// Times are in seconds if there's a rate. Returns how many rejections it reported.
pub fn print(
  take input: Feed,
  unpacker: Unpacker,
  choice: Choice,
  rate: Rate?,
  report: concurrent fn(Rejection),
) -> Int {
  scale = rate.map(hz => Scale(hz))
  pages.write(csv_rows.heading)
  with SpareWriters = WriterPool {} {
    batches.fold(
      input,
      unpacker,
      0,
      (take batch) => lay_out(batch, choice, scale),
      (edit rejections, take page) => {
        page.print(report)
        rejections += page.rejections.size
        SpareWriters.put(page.into_rows())
      },
    )
  }
}

fn lay_out(take batch: Batch, choice: Choice, scale: Scale?) -> Page {
  spec entries = (old batch).entries

  // Each entry gives either a row for each of its chosen samples, or a rejection at that place in
  // the rows.
  claim result.rows.bytes() == rows_in(entries, choice, scale, entries.size)
  claim places_of(result.rejections) == rejections_in(entries, choice, scale, entries.size)

  var rows = SpareWriters.get(), rejections = List<PlacedRejection>()
  spec whole = batch
  for n, entry in take batch.into_entries() {
    invariant rows.bytes() == rows_in(entries, choice, scale, n)

    proof timeline.samples_are_plausible(whole, n)
    if entry.rejection() is some(rejection) {
      rejections.push(PlacedRejection { bytes_before: rows.size, rejection })
    }

    if take entry.content is :unpacked(_, :accepted(samples)) {
      spec all = samples
      picked = choice.pick(samples)
      proof picked_rows_are_chosen(picked, all, choice, scale, all.count())
      if scale is some(in_seconds) {
        rows.add_in_seconds(picked, in_seconds)
      } else {
        rows.add(picked)
      }
    }
  }

  Page(rows, rejections)
}

// A new writer would have to clear its buffer, which takes longer than printing to an old one.
port SpareWriters {
  get() -> Writer
    claim result.size == 0

  put(take writer: Writer)
}

locked type WriterPool { writers: List<Writer> = [] }
  claim every writer in @writers { writer.size == 0 }

WriterPool is SpareWriters {
  // A sample takes about 4 bytes of a session.
  fn get(edit self) -> Writer { @writers.pop() else Writer.new(batches.usual_size / 4) }

  fn put(edit self, take writer: Writer) {
    writer.clear()
    @writers.push(writer)
  }
}
