// The ways to run the real main, and what the tests in commands/ have in common.
import system { FakeEnv }
import unix { FakeProcess, Process, Stderr }
import server/scenarios { CommandResult, run_command, write_file }
import ./fakes { Screen, ScreenStderr }
import ./sessions { Part, bytes_of, named_sessions }
import ./simple

// What any command reports for the session "damaged".
pub const damage_report = """
  hubbench: damaged: rejected 1 byte at offset 24: no frame starts there
  hubbench: damaged: rejected 24 bytes at offset 25: the frame's bits run short
  hubbench: damaged: rejected 24 bytes at offset 49: the frame's padding isn't zero
  hubbench: damaged: rejected 20 bytes at offset 73: the frame's checksum is wrong
  hubbench: damaged: rejected 20 bytes at offset 117: the frame runs past the end of the session

  """

// Plays a scene on a simulated machine that has the named sessions.
pub fn with_sessions(scene: fn()) {
  scenarios.run(main, autostart: false, () => {
    for (name, bytes) in named_sessions() { write_file(name, bytes) }
    scene()
  })
}

pub fn write_parts(path: Str, parts: [Part]) { write_file(path, bytes_of(parts)) }

pub fn expect_refused(command: Str, option: Str) {
  result = run_command(command)
  expect result.exit_code == 2 and result.stdout == "" and result.stderr.contains(option)
}

pub const summary_heading = "start,sensor,count,nonfinite,min,mean,max,rejections\n"

pub fn summary_of(rows: [Str]) -> Text { summary_heading + rows.map(row => "{row}\n").join("") }

// Runs outside any scene, so that a test can provide its own disk and standard streams.
pub fn run_main(command: Str) -> u8 {
  arguments: List<Text> = command.words().map(word => "{word}")
  with Env = FakeEnv { arguments }, Process = FakeProcess.new() { main() }
}

// Returns the exit code, and all that it showed.
pub fn run_on_screen(command: Str) -> (u8, Text) {
  with Stdout, Console = Screen {}, Stderr = ScreenStderr {} { (run_main(command), Stdout.text) }
}

// What a command shows for a file of these bytes, less the rows of a summary's open window.
pub fn shown_before_the_end(command: Str, name: Str, bytes: [u8]) -> Text {
  io.save("whole", bytes)
  var lines =
    run_on_screen("{command} whole").1.replace("whole:", "{name}:").lines().map(line => "{line}\n")
  if command.strip_prefix("summary --every ")?.to_int() is some(every) {
    open_start = (simple.end_time(bytes) + 1) / every * every
    lines.retain(line => not line.starts_with("{open_start},"))
  }

  lines.join("")
}

test "a missing file or a wrong command line exits with 2" with scenarios {
  with_sessions(() => {
    expect run_command("unpack x")
      == CommandResult { exit_code: 2, stderr: "hubbench: x: no such file or folder\n" }
    expect run_command("unpack").exit_code == 2
    expect run_command("bench").exit_code == 2
    expect run_command("--help").stdout.contains("usage")
  })
}
