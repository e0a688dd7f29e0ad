import cli
import cores
import io
import unix { Process }
import ./bench { Dispute }
import ./choice { Choice }
import ./counter { Time }
import ./feed { Feed }
import ./frame { Sensor }
import ./messages { Messages, StderrMessages }
import ./recording { Rejection }
import ./seconds { Rate }
import ./summary
import ./synthetic
import ./unpack
import ./unpackers { Unpacker }
import ./windows { Length }

// Unpacks a sensor hub's sessions, and benchmarks the table-driven unpacker against the plain one.
type Command =
  | bench(sessions: Sessions)                 // check that both unpackers agree, and time them
  | unpack(session: cli.File, SampleOptions)  // print a session's samples as CSV
  // print each sensor's count, range and mean as CSV
  | summary(session: cli.File, SampleOptions, SummaryOptions)
  | generate(GenerateOptions)  // write a made-up session

type Sessions = List<cli.File> where it.size > 0

data SampleOptions {
  plain: Bool,                // use the bit-by-bit unpacker
  sensors: List<SensorName>,  // choose this sensor, spelled as in the CSV
  from: List<Time>,           // choose times of T or later
  to: List<Time>,             // choose times before T
  hz: Rate?,                  // print times in seconds, at R ticks a second
} where from.all(first => to.all(end => first <= end)), "--from is greater than --to"

fn SampleOptions.unpacker(self) -> Unpacker {
  if @plain { :plain } else { :fast }
}

fn SampleOptions.choice(self) -> Choice { Choice(@sensors.map(name => name.sensor), @from, @to) }

// For a plain Sensor, std/cli would list and accept `accel-x`, which isn't how the CSV spells it.
data SensorName { sensor: Sensor }

SensorName is Shown, FromText {
  misfit = "must be one of {Sensor.all.map(sensor => sensor.name).join(", ")}"

  fn text(self) -> Text { @sensor.name }

  fn read(text: Str) -> SensorName? { SensorName { sensor: try Sensor.from_name(text) } }
}

data SummaryOptions {
  every: Every?,  // cut time into windows of N ticks
}

fn SummaryOptions.length(self) -> Length { @every else windows.whole_session }

type Every = Int where 1 <= it <= 1 << 62

data GenerateOptions {
  out: cli.File,          // where to write it
  frames: Size = 10_000,  // how many frames, of about 1.8 KB each
  seed: Int = 1,          // the same seed gives the same session
}

Command is cli.Cli

SampleOptions is cli.Cli {
  sensors as "--sensor NAME", from as "--from T", to as "--to T", hz as "--hz R"
}

SummaryOptions is cli.Cli
GenerateOptions is cli.Cli { out as "-o --out FILE" }

// How a command ended. A higher code is worse.
table Outcome | exit_code: u8 {
  clean       | 0
  damaged     | 1
  io_failed   | 2
  disagreed   | 3
}

// Any other way to standard error could lose a message unnoticed. std/cli's come with exit code 2.
claim never uses Log except [StderrMessages.complain, cli.report]

fn report_failure(e: io.Error) -> Outcome {
  Messages.complain(e.unquoted())
  :io_failed
}

fn report_rejection(file: cli.File, rejection: Rejection) {
  Messages.complain("{file.text()}: {rejection}")
}

fn bench_session(file: cli.File) -> Outcome {
  // Nothing is printed about a session until the unpackers have agreed on all of it.
  claim before Console.print(_) { bench.compare returned _ }
  claim if bench.compare failed Dispute(_) { succeeds and result.exit_code == 3 }

  agreed = bench.compare(
    Feed.open(file.path()),
    found => report_rejection(file, found),
  ) catch Dispute(dispute) {
    place = "in the frame that ends at offset {dispute.frame_end}"
    Messages.complain("{file.text()}: the unpackers disagree {place}: {dispute.found}")
    return :disagreed
  }

  Console.print("{file.text()}: the unpackers agree on every frame")
  Console.print(agreed.report())
  if agreed.timings() is some(timings) {
    Console.print("\nEach call unpacks one frame.\n{timings}")
  }

  if agreed.is_clean() { :clean } else { :damaged }
}

// Carries on after a session that fails, and returns the worst outcome.
fn bench_sessions(files: Sessions) -> Outcome {
  claim if bench.compare failed Dispute(_) { result.exit_code == 3 }

  var worst = Outcome.clean
  for i, file in files {
    if i > 0 { Console.print("") }
    outcome = bench_session(file) catch e { report_failure(e) }
    if outcome.exit_code > worst.exit_code { worst = outcome }
  }

  worst
}

// What a CSV has a row for: each sample, or each window and sensor.
type Rows = samples | windows(Length)

// Returns how many rejections it reported.
fn Rows.print(
  self,
  take input: Feed,
  options: SampleOptions,
  report: concurrent fn(Rejection),
) -> Int {
  (unpacker, choice) = (options.unpacker(), options.choice())
  match self {
    :samples => unpack.print(input, unpacker, choice, options.hz, report)
    :windows(length) => summary.print(input, unpacker, choice, length, options.hz, report)
  }
}

fn print_csv(file: cli.File, options: SampleOptions, rows: Rows) -> Outcome {
  rejections = rows.print(Feed.open(file.path()), options, found => report_rejection(file, found))
  if rejections == 0 { :clean } else { :damaged }
}

fn generate(options: GenerateOptions) -> Outcome {
  var hub = synthetic.Hub.new(options.seed)
  io.save_or_print(options.out.path(), add => {
    for _ in 0..options.frames { add(recording.encode(hub.next_frame())) }
  })

  :clean
}

fn run(command: Command) -> Outcome {
  // Exit codes 0 and 1 tell a script that it has all of the output. A print can't say that it was
  // lost, but a later flush does.
  claim if succeeds and result.exit_code <= 1 {
    after Console.print(_) returned _ { Stdout.flush returned :done }
  }

  // They also tell it that it has every rejection.
  claim if succeeds and result.exit_code <= 1 {
    after Messages.complain(_) returned _ { Messages.are_all_written returned true }
  }

  outcome = match command {
    :bench(files) => bench_sessions(files)
    :unpack(file, options) => print_csv(file, options, :samples)
    :summary(file, options, cut) => print_csv(file, options, :windows(cut.length()))
    :generate(options) => generate(options)
  }

  if outcome is :clean | :damaged and Stdout.flush() is :failed(reason) {
    fail io.Error { path: "standard output", reason }
  }

  if outcome is :clean | :damaged and not Messages.are_all_written() { return :io_failed }
  outcome
}

fn main() -> u8 {
  command = cli.read<Command>("hubbench") catch e { return cli.report(e) }

  // Batches take turns, so a core that has no processor to run on holds up all the others.
  cores.at_most(Process.cpu_count())
  outcome = with Messages = StderrMessages() {
    run(command) catch e { report_failure(e) }
  }

  outcome.exit_code
}
