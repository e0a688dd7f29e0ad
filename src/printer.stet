// Prints a session's samples as CSV. All cores make rows, and take turns to write them out.
import io
import ./batches
import ./csv_rows { Writer }
import ./recording { Loss }
import ./timeline { Batch }
import ./unpackers { Unpacker }

// A batch's rows, and its losses, each with the size of the rows that came before it.
data Page { rows: Writer, losses: List<(Size, Loss)> }

// Returns how many losses it reported.
pub fn print(take input: io.Reader, unpacker: Unpacker, report: concurrent fn(Loss)) -> Int {
  write(csv_rows.heading)
  with SpareWriters = WriterPool {} {
    batches.fold(
      input,
      unpacker,
      0,
      (take batch) => lay_out(batch),
      (edit losses, take page) => {
        var written = 0
        for (position, loss) in page.losses {
          write(page.rows.bytes()[written..position])
          written = position
          report(loss)
        }

        write(page.rows.bytes()[written..])
        losses += page.losses.size
        SpareWriters.put(take page.rows)
      },
    )
  }
}

fn lay_out(batch: Batch) -> Page {
  var rows = SpareWriters.get(), losses = List<(Size, Loss)>()
  for n, entry in batch.entries {
    proof timeline.samples_are_plausible(batch, n)
    if entry.content is :unpacked(_, :accepted(samples)) { rows.add(samples) }
    if entry.loss() is some(loss) { losses.push((rows.size, loss)) }
  }

  Page { rows, losses }
}

fn write(bytes: [u8]) { io.with_stdout(add => add(bytes)) }

// A new writer would have to clear its buffer, which takes longer than printing to an old one.
locked port SpareWriters = WriterPool { get, put }

type WriterPool { writers: List<Writer> = [] }

// A sample takes about 4 bytes of a session.
fn WriterPool.get(edit self) -> Writer { @writers.pop() else Writer.new(batches.usual_size / 4) }

fn WriterPool.put(edit self, take writer: Writer) {
  writer.clear()
  @writers.push(writer)
}
