// The command `unpack`, which prints a session's chosen samples as CSV, a page for each batch.
import ./batches
import ./choice { Choice }
import ./csv_rows { Writer }
import ./feed { Feed }
import ./frame { Samples }
import ./pages { Page, PlacedRejection }
import ./recording { Rejection }
import ./seconds { Rate, Scale }
import ./timeline { Batch, Entry }
import ./unpackers { Unpacker }

// Times are in seconds if there's a rate. Returns how many rejections it reported.
pub fn print(
  take input: Feed,
  unpacker: Unpacker,
  choice: Choice,
  rate: Rate?,
  report: concurrent fn(Rejection),
) -> Int {
  scale = rate.map(hz => Scale(hz))
  pages.write(csv_rows.heading)
  with SpareWriters = WriterPool {} {
    batches.fold(
      input,
      unpacker,
      0,
      (take batch) => lay_out(batch, choice, scale),
      (edit rejections, take page) => {
        page.print(report)
        rejections += page.rejections.size
        SpareWriters.put(page.into_rows())
      },
    )
  }
}

fn lay_out(take batch: Batch, choice: Choice, scale: Scale?) -> Page {
  spec entries = (old batch).entries

  // Each entry gives either a row for each of its chosen samples, or a rejection at that place in
  // the rows.
  claim result.rows.bytes() == rows_in(entries, choice, scale, entries.size)
  claim places_of(result.rejections) == rejections_in(entries, choice, scale, entries.size)

  var rows = SpareWriters.get(), rejections = List<PlacedRejection>()
  spec whole = batch
  for n, entry in take batch.into_entries() {
    invariant rows.bytes() == rows_in(entries, choice, scale, n)

    proof timeline.samples_are_plausible(whole, n)
    if entry.rejection() is some(rejection) {
      rejections.push(PlacedRejection { bytes_before: rows.size, rejection })
    }

    if take entry.content is :unpacked(_, :accepted(samples)) {
      spec all = samples
      picked = choice.pick(samples)
      proof picked_rows_are_chosen(picked, all, choice, scale, all.count())
      if scale is some(in_seconds) {
        rows.add_in_seconds(picked, in_seconds)
      } else {
        rows.add(picked)
      }
    }
  }

  Page(rows, rejections)
}

// A new writer would have to clear its buffer, which takes longer than printing to an old one.
port SpareWriters {
  get() -> Writer
    claim result.size == 0

  put(take writer: Writer)
}

locked type WriterPool { writers: List<Writer> = [] }
  claim every writer in @writers { writer.size == 0 }

WriterPool is SpareWriters {
  // A sample takes about 4 bytes of a session.
  fn get(edit self) -> Writer { @writers.pop() else Writer.new(batches.usual_size / 4) }

  fn put(edit self, take writer: Writer) {
    writer.clear()
    @writers.push(writer)
  }
}

// The rows for the first `n` entries.
spec fn rows_in(entries: [Entry], choice: Choice, scale: Scale?, n: Int) -> [u8] {
  require n <= entries.size
  decreases n

  if n <= 0 { return [] }
  :unpacked(_, :accepted(samples)) =
    entries[n - 1].content else return rows_in(entries, choice, scale, n - 1)
  rows_in(entries, choice, scale, n - 1) + chosen_rows(samples, choice, scale, samples.count())
}

// Those of the full CSV's rows for the first `n` samples that meet the choice.
spec fn chosen_rows(samples: Samples, choice: Choice, scale: Scale?, n: Int) -> [u8] {
  require n <= samples.count()
  decreases n

  if n <= 0 { return [] }
  is_chosen = choice.has_sample(samples, n - 1)
  chosen_rows(samples, choice, scale, n - 1)
    + (if is_chosen { csv_rows.rows_for(samples, n - 1, n, scale) } else { [] })
}

proof fn picked_rows_are_chosen(
  picked: Samples,
  samples: Samples,
  choice: Choice,
  scale: Scale?,
  n: Int,
) {
  require choice.is_pick(picked, samples), 0 <= n <= samples.count()
  decreases n
  claim choice.count_in(samples, n) <= picked.count()
    and csv_rows.rows_for(picked, 0, choice.count_in(samples, n), scale)
      == chosen_rows(samples, choice, scale, n)

  if n > 0 {
    picked_rows_are_chosen(picked, samples, choice, scale, n - 1)
  }
}

// Where a rejection comes in the rows, and which of the session's bytes it's about.
spec data Place { position: Int, offset: Int, size: Int }

spec fn places_of(rejections: [PlacedRejection]) -> [Place] {
  rejections.map(placed => Place {
    position: placed.bytes_before,
    offset: placed.rejection.offset,
    size: placed.rejection.size,
  })
}

// The places of those of the first `n` entries that aren't accepted frames.
spec fn rejections_in(entries: [Entry], choice: Choice, scale: Scale?, n: Int) -> [Place] {
  require n <= entries.size
  decreases n

  if n <= 0 { return [] }
  entry = entries[n - 1]
  if entry.content is :unpacked(_, :accepted(_)) {
    return rejections_in(entries, choice, scale, n - 1)
  }

  position = rows_in(entries, choice, scale, n - 1).size
  rejections_in(entries, choice, scale, n - 1)
    + [Place { position, offset: entry.offset, size: entry.size }]
}
