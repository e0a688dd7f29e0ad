// Disks on which something happens to a session while it's read.
import io
import system { OpenFile }
import tasks

// What another program does to a file. All but a rename leave it the same file.
pub type Change = write(Size, List<u8>) | copy_over(List<u8>) | rename_over(List<u8>)

// Makes a change to the file "session", just after the read that brings its byte at `offset`.
pub data Meddler { offset: Size, change: Change }

pub Meddler is Disk {
  forward open, open_like, open_to_change, open_above, save_target, draft, draft_in_turn, draft_like
  forward create_to_replace, publish, copy_range, write_at, sync, sync_yielding, resize, reserve
  forward truncate_and_reopen, lock, is_locked, sync_parent, unlink, keep_open, free_space, close
  forward real_path, read_at, size, stat_file

  fn read_at_yielding(self, f: OpenFile, at: Int, edit into: [u8]) -> Disk.read_at_yielding {
    :ok(size) = Disk.read_at(f, at, edit into) else panic("the disk itself works")
    if at <= @offset < at + size {
      make(@change) catch e { panic("{e}") }
    }

    :ok(size)
  }
}

fn make(change: Change) {
  match change {
    :write(at, bytes) => io.open_to_write("session").write_at(at, bytes)
    :copy_over(bytes) => {
      file = io.open_to_write("session")
      file.resize(0)
      file.write_at(0, bytes)
    }
    :rename_over(bytes) => io.save("session", bytes)
  }
}

// A hub on the serial line /dev/hub. Once that file's bytes have been sent, the line may drop.
// It pauses at each offset in `pauses`, and a second later it prints a line to say so.
pub data Line { drops: Bool = false, pauses: List<Size> = [] }

pub Line is Disk {
  forward open, open_like, open_to_change, open_above, save_target, draft, draft_in_turn, draft_like
  forward create_to_replace, publish, copy_range, write_at, sync, sync_yielding, resize, reserve
  forward truncate_and_reopen, lock, is_locked, sync_parent, unlink, keep_open, free_space, close
  forward real_path, read_at, size, stat_file

  fn read_at_yielding(self, f: OpenFile, at: Int, edit into: [u8]) -> Disk.read_at_yielding {
    if @pauses.has(at) {
      _ = tasks.sleep(1s)
      Console.print("paused at {at}")
    }

    end = min(@pauses.filter(pause => pause > at).min() else at + into.size, at + into.size)
    :ok(size) = Disk.read_at(f, at, edit into[..end - at]) else panic("the disk itself works")
    if size == 0 and @drops { :failed(:other) } else { :ok(size) }
  }
}
