// Every fake that the tests use, apart from std's: unpackers, disks and the standard streams.
import io
import system { OpenFile }
import tasks
import unix { Stderr }
import ./counter { Ticks, Time }
import ./frame { Frame, PayloadError, Samples }
import ./unpackers { Unpacker, Unpackers }

pub type Slip = wrong_value | turn_late | rejects

// Unpackers that can be told apart, since the real two always give the same answers. `culprit` goes
// wrong on the frames that have this reading, and all else is left to the real ones.
pub data Faulty { culprit: Unpacker, reading: Ticks, slip: Slip = :wrong_value }

pub Faulty is Unpackers {
  fn unpack(self, unpacker: Unpacker, frame: Frame, earliest: Time) -> Samples fails PayloadError {
    var samples = Unpackers.unpack(unpacker, frame, earliest)
    if unpacker != @culprit or frame.reading != @reading { return samples }

    match @slip {
      :wrong_value => samples.values[0] += 1.0
      :turn_late => samples.start += 4096
      :rejects => fail PayloadError.short
    }

    samples
  }
}

// The fake clock moves on whenever it's read, so this makes one unpacker seem slow.
pub data Dawdling { culprit: Unpacker }

pub Dawdling is Unpackers {
  fn unpack(self, unpacker: Unpacker, frame: Frame, earliest: Time) -> Samples fails PayloadError {
    for _ in 0..(if unpacker == @culprit { 100 } else { 10 }) { _ = Clock.monotonic() }
    Unpackers.unpack(unpacker, frame, earliest)
  }
}

// What another program does to a file. All but a rename leave it the same file.
pub type Change = write(Size, List<u8>) | copy_over(List<u8>) | rename_over(List<u8>)

// Makes a change to the file "session", just after the read that brings its byte at `offset`.
pub data Meddler { offset: Size, change: Change }

pub Meddler is Disk {
  forward open, open_like, open_to_change, open_above, save_target, draft, draft_in_turn, draft_like
  forward create_to_replace, publish, copy_range, write_at, sync, sync_yielding, resize, reserve
  forward truncate_and_reopen, lock, is_locked, sync_parent, unlink, keep_open, free_space, close
  forward real_path, read_at, size, stat_file

  fn read_at_yielding(self, f: OpenFile, at: Int, edit into: [u8]) -> Disk.read_at_yielding {
    :ok(size) = Disk.read_at(f, at, edit into) else panic("the disk itself works")
    if at <= @offset < at + size {
      make(@change) catch e { panic("{e}") }
    }

    :ok(size)
  }
}

fn make(change: Change) {
  match change {
    :write(at, bytes) => io.open_to_write("session").write_at(at, bytes)
    :copy_over(bytes) => {
      file = io.open_to_write("session")
      file.resize(0)
      file.write_at(0, bytes)
    }
    :rename_over(bytes) => io.save("session", bytes)
  }
}

// A hub on the serial line /dev/hub. Once that file's bytes have been sent, the line may drop.
// It pauses at each offset in `pauses`, and a second later it prints a line to say so.
pub data Line { drops: Bool = false, pauses: List<Size> = [] }

pub Line is Disk {
  forward open, open_like, open_to_change, open_above, save_target, draft, draft_in_turn, draft_like
  forward create_to_replace, publish, copy_range, write_at, sync, sync_yielding, resize, reserve
  forward truncate_and_reopen, lock, is_locked, sync_parent, unlink, keep_open, free_space, close
  forward real_path, read_at, size, stat_file

  fn read_at_yielding(self, f: OpenFile, at: Int, edit into: [u8]) -> Disk.read_at_yielding {
    if @pauses.has(at) {
      _ = tasks.sleep(1s)
      Console.print("paused at {at}")
    }

    end = min(@pauses.filter(pause => pause > at).min() else at + into.size, at + into.size)
    :ok(size) = Disk.read_at(f, at, edit into[..end - at]) else panic("the disk itself works")
    if size == 0 and @drops { :failed(:other) } else { :ok(size) }
  }
}

// Standard output on a disk that fills up. Like the real one, it only says so when it's flushed.
pub shared type FillingStdout { pub room: Int, pub size: Int = 0 }

pub FillingStdout is Stdout {
  fn write(edit self, data: [u8]) { @size += data.size }

  fn flush(edit self) -> Stdout.flush {
    if @size > @room { :failed(:full) } else { :done }
  }

  fn write_unbuffered(edit self, data: [u8], _more_ms: Int) -> Stdout.write_unbuffered {
    @size += data.size
    if @size > @room { :failed(:full) } else { :done }
  }
}

pub FillingStdout is Console {
  fn print(edit self, t: Str) { @size += t.size + 1 }

  fn line(edit self, l: LogLine) { @size += "{l}\n".size }
}

// Keeps what's printed. With ScreenStderr, messages come among it as they do on a terminal.
pub shared type Screen { pub text: Text = "" }

pub Screen is Stdout {
  fn write(edit self, data: [u8]) { @text.add(data.utf8_lossy()) }

  fn flush(edit self) -> Stdout.flush { :done }

  fn write_unbuffered(edit self, data: [u8], _more_ms: Int) -> Stdout.write_unbuffered {
    @text.add(data.utf8_lossy())
    :done
  }
}

pub Screen is Console {
  fn print(edit self, t: Str) { @text.add("{t}\n") }

  fn line(edit self, l: LogLine) { @text.add("{l}\n") }
}

// Both ports have a `write`, so a screen can't provide this one itself.
pub data ScreenStderr {}

pub ScreenStderr is Stderr {
  fn write(self, bytes: [u8]) -> Stderr.write {
    Stdout.write(bytes)
    :done
  }
}

// Standard error, on which the writes with these numbers fail.
pub shared type PatchyStderr {
  pub failing: List<u8>,
  pub writes: Int = 0,
  pub has_failed: Bool = false,
}

pub PatchyStderr is Stderr {
  fn write(edit self, _bytes: [u8]) -> Stderr.write {
    @writes += 1
    if not @failing.any(number => number % 8 == @writes - 1) { return :done }
    @has_failed = true
    :failed(:full)
  }
}
