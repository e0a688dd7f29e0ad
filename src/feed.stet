// A session's bytes, as they come from a file, a pipe or a serial line.
//
// A read that fails just ends them, so that those which arrived are used as a file's would be. The
// failure is kept for `finish`.
part proofs/feed

import io
import system

// A file counts as changed if any of this many bytes at its start is no longer what was read.
const watched_size = 4096

// `watched_bytes` are what was read at the start of a file. A stream can't be read again, so it has
// none.
pub type Feed {
  file: io.File,
  reader: io.Reader,
  watched_bytes: List<u8>? = none,
  failure: io.Error? = none,
  buffered_at_failure: ProofOnly<List<u8>> = proof_only([]),
}
  claim @reader.end == system.no_limit
  claim if @failure is not none { ends_with(@buffered_at_failure, @reader.buffered()) }

pub fn Feed.open(path: Path) -> Feed fails io.Error {
  claim if succeeds { result.position() == 0 }

  file = io.open(path)
  reader = file.reader()
  var feed = Feed { file, reader }
  if not feed.is_stream() {
    _ = feed.fill(watched_size)
    feed.watched_bytes = feed.buffered().first_items(watched_size)
  }

  feed
}

pub fn Feed.name(self) -> Str { @reader.name }

// Whether a read may have to wait for bytes that haven't been sent yet.
pub fn Feed.is_stream(self) -> Bool { @reader.size() is none }

pub fn Feed.position(self) -> Int { @reader.position() }

pub fn Feed.buffered(self) -> [u8] { @reader.buffered() }

// Reads until at least `size` bytes are buffered or no more will come, and returns how many are.
pub inline fn Feed.fill(edit self, size: Int) -> Int {
  // A read that timed out could be tried again, but by then its frame has been taken as cut off.
  if @failure is none {
    _ = @reader.fill(size) catch e {
      (@failure, @buffered_at_failure) = (e, proof_only(@reader.buffered()))
    }
  }

  @buffered().size
}

pub fn Feed.skip(edit self, size: Int) {
  require 0 <= size <= @buffered().size

  @reader.skip(size)
}

// Fails if the file has changed, or a read failed. A change comes first, since it can be the cause.
pub fn Feed.finish(self) fails io.Error {
  claim if @failure is not none { fails }

  // It's read again by its handle, since its name may now lead to another file.
  if @watched_bytes is some(bytes) and @file.read_exact(0, bytes.size) != bytes {
    fail @file.error(:changed)
  }

  if @failure is some(e) { fail e }
}
