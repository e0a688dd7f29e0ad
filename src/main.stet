import cli
import io
import system
import ./frame { Sample }
import ./recording
import ./session { Session }
import ./synthetic

// Unpacks the sessions that a sensor hub records.
type Command =
  | unpack(session: cli.File, UnpackOptions)  // print a session's samples as CSV
  | generate(GenerateOptions)                 // write a made-up session

data UnpackOptions {
  plain: Bool,  // use the bit-by-bit unpacker
}

data GenerateOptions {
  out: cli.File,          // where to write it
  frames: Size = 10_000,  // how many frames, of about 1.8 KB each
  seed: Int = 1,          // the same seed gives the same session
}

Command is cli.Cli
UnpackOptions is cli.Cli
GenerateOptions is cli.Cli { out as "-o --out FILE" }

// How a command ended. A later row is worse than an earlier one.
table Outcome | exit_code: u8 {
  clean       | 0
  damaged     | 1
  io_failed   | 2
}

fn complain(message: Str) { Log.line("hubbench: {system.unquoted_line(message)}") }

fn csv_rows(samples: [Sample]) -> Text {
  var rows = ""
  for sample in samples {
    rows.add("{sample.time},{sample.sensor.name},{sample.value}\n")
  }

  rows
}

fn print_samples(file: cli.File, options: UnpackOptions) -> Outcome {
  var input = io.reader(file.path()), outcome = Outcome.clean
  var session = Session.new(if options.plain { :plain } else { :fast })
  io.with_stdout(add => {
    add("time,sensor,value\n")
    recording.each_frame(
      edit input,
      frame => add(csv_rows(session.unpack(frame))),
      loss => {
        complain("{file.text()}: {loss}")
        outcome = :damaged
      },
    )
  })

  outcome
}

fn generate(options: GenerateOptions) -> Outcome {
  var hub = synthetic.Hub.new(options.seed)
  io.save_or_print(options.out.path(), add => {
    for _ in 0..options.frames { add(recording.encode(hub.next_frame())) }
  })

  :clean
}

fn run(command: Command) -> Outcome {
  match command {
    :unpack(file, options) => print_samples(file, options)
    :generate(options) => generate(options)
  }
}

fn main() -> u8 {
  command = cli.read<Command>("hubbench") catch e { return cli.report(e) }
  outcome = run(command) catch e {
    complain(e.unquoted())
    Outcome.io_failed
  }

  outcome.exit_code
}
