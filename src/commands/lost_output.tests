// What every command does when its rows, its report or its messages can't be written.
import system { FakeDisk }
import unix { FakeStderr, Stderr }
import ../fakes { Faulty, FillingStdout, PatchyStderr, Screen }
import ../main { run_main, run_on_screen }
import ../sessions { save_named_sessions }
import ../unpackers { Unpackers }

with Fs, Disk, FileInfo, FileControl = FakeDisk.new()

// Returns the exit code, and the size of all that it tried to print.
fn run_with_room(command: Str, room: Int) -> (u8, Int) {
  with Stdout, Console = FillingStdout { room } { (run_main(command), Stdout.size) }
}

test "lost output gives exit code 2, unless the unpackers disagree" with Stderr = FakeStderr.new() {
  (command, usual_code) = each(
    ("unpack good", 0),
    ("unpack damaged", 1),
    ("summary good", 0),
    ("summary damaged --every 5000", 1),
    ("bench good", 0),
    ("bench damaged", 1),
    ("bench damaged good", 1),
    ("bench good x", 2),
    ("bench good disputed", 3),
    ("generate --frames 1 -o /dev/stdout", 0),
  )

  save_named_sessions()
  with Unpackers = Faulty { culprit: :fast, reading: 7 } {
    (code, size) = run_with_room(command, 1_000_000)
    expect code == usual_code
    expect run_with_room(command, size).0 == usual_code
    expect run_with_room(command, each(0, size / 2, size - 1)).0 == max(usual_code, 2)
  }
}

test "whichever messages are lost, the exit code says so, and the rest is written" (
  lost: List<u8>,
) {
  (command, usual_code, messages) = each(
    ("unpack good", 0, 0),
    ("unpack damaged", 1, 5),
    ("summary good", 0, 0),
    ("summary damaged --every 5000", 1, 5),
    ("bench empty", 0, 0),
    ("bench junk empty junk", 1, 2),
    ("bench junk disputed", 3, 3),
  )

  save_named_sessions()
  with Unpackers = Faulty { culprit: :fast, reading: 7 } {
    whole = run_on_screen(command).1.lines().filter(line => not line.starts_with("hubbench: "))
    with Stdout, Console = Screen {}, Stderr = PatchyStderr { failing: lost } {
      code = run_main(command)
      expect Stderr.writes == messages and Stdout.text.lines() == whole
      expect code == if Stderr.has_failed { max(usual_code, 2) } else { usual_code }
    }
  }
}
