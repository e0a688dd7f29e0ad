// A session's bytes, as they come from a file, a pipe or a serial line.
import io

// A file counts as changed if any of this many bytes at its start is no longer what was read.
const watched_size = 4096

// `head` is what was read at the start of a file. A stream can't be read again, so it has none.
pub type Feed { file: io.File, pub reader: io.Reader, head: List<u8>? }

pub fn Feed.open(path: Path) -> Feed fails io.Error {
  file = io.open(path)
  var reader = file.reader(), head: List<u8>? = none
  if reader.size() is not none {
    _ = reader.fill(watched_size)
    head = reader.buffered().first_items(watched_size)
  }

  Feed { file, reader, head }
}

// Fails if the file has changed. It's read again by its handle, since its name may lead elsewhere.
pub fn Feed.finish(self) fails io.Error {
  if @head is some(head) and @file.read_exact(0, head.size) != head { fail @file.error(:changed) }
}
