// The program as it would be if it weren't tuned, for tests to compare the real one with.
import half { F16 }
import io
import ./counter
import ./feed { Feed }
import ./frame { Frame, PayloadError, Sample, Sensor }
import ./recording

pub fn unpack(frame: Frame, earliest: counter.Time) -> List<Sample> fails PayloadError {
  var samples = List<Sample>(), position = 0
  var time = counter.time_of_reading(frame.reading, earliest)
  for _ in 0..frame.count {
    sensor = Sensor.all[read_field(frame.payload, edit position, 3)]
    time += counter.elapsed(read_field(frame.payload, edit position, 12))
    value = decode(sensor, read_field(frame.payload, edit position, sensor.width))
    samples.push(Sample { time, sensor, value })
  }

  for at in position..8 * frame.payload.size {
    if bit(frame.payload, at) != 0 { fail PayloadError.bad_padding }
  }

  samples
}

fn read_field(payload: [u8], edit position: Int, width: Int) -> Int fails PayloadError {
  if position + width > 8 * payload.size { fail PayloadError.short }

  var field = 0
  for i in reverse 0..width { field = 2 * field + bit(payload, position + i) }
  position += width
  field
}

fn bit(payload: [u8], position: Int) -> Int { Int(payload[position / 8] >> (position % 8)) % 2 }

fn decode(sensor: Sensor, field: Int) -> F32 {
  match sensor.encoding {
    :unsigned => F32(field)
    :twos_complement => {
      is_negative = field >= 1 << (sensor.width - 1)
      F32(if is_negative { field - (1 << sensor.width) } else { field })
    }
    :half_float => F16.from_bits(u16(field)).to_f32()
  }
}

fn is_minus_zero(value: F32) -> Bool { value == 0.0 and F32(1).copysign(value) < 0.0 }

fn value_text(value: F32) -> Text {
  if is_minus_zero(value) { "-0" } else { "{value}" }
}

// The long division goes on past six places while the last one is worth more than `step` ticks.
pub fn time_text(ticks: Int, rate: Int?, step: Int = 1) -> Text {
  divisor = rate else return "{ticks}"
  var whole = ticks / divisor, rest = ticks % divisor, fraction = 0, places = 0
  while places < 6 or i128(step) * 10.pow(places) < divisor {
    (fraction, rest) = (10 * fraction + 10 * rest / divisor, 10 * rest % divisor)
    places += 1
  }

  if 2 * rest >= divisor { fraction += 1 }
  if fraction == 10.pow(places) { (whole, fraction) = (whole + 1, 0) }
  "{whole}.{fraction.zero_pad(places)}"
}

pub fn csv_rows(samples: [Sample], rate: Int? = none) -> Text {
  var rows = ""
  for sample in samples {
    rows.add("{time_text(sample.time, rate)},{sample.sensor.name},{value_text(sample.value)}\n")
  }

  rows
}

pub fn is_chosen(
  sample: Sample,
  sensors: [Sensor],
  from: [counter.Time],
  to: [counter.Time],
) -> Bool {
  (sensors.is_empty() or sensors.has(sample.sensor))
    and from.all(time => sample.time >= time)
    and to.all(time => sample.time < time)
}

// An accepted frame, with its samples and the clock after it, or a line that gives the offset and
// size of a rejection.
type Event = accepted(Frame, List<Sample>, Int) | rejected(Text)

fn read_session(bytes: [u8]) -> List<Event> {
  io.save("simple", bytes)
  var input = Feed.open("simple"), time = 0, events = List<Event>()
  while recording.next_piece(edit input) is some(piece) {
    rejection = Event.rejected("rejected {piece.size} at {piece.offset}\n")
    :intact(frame) = piece.content else {
      events.push(rejection)
      continue
    }

    samples = unpack(frame, time) catch _ {
      events.push(rejection)
      continue
    }

    time = samples.last()?.time else counter.time_of_reading(frame.reading, time)
    events.push(:accepted(frame, samples, time))
  }

  events
}

pub fn accepted_frames(bytes: [u8]) -> List<Frame> {
  read_session(bytes)
    .filter_map(event => if event is :accepted(frame, _, _) { frame } else { none })
}

// What the clock shows after the session's last accepted frame.
pub fn end_time(bytes: [u8]) -> Int {
  var time = 0
  for event in read_session(bytes) {
    if event is :accepted(_, _, end) { time = end }
  }

  time
}

// Where the last frame ends that shouldn't be kept waiting once `arrived` bytes have come. Those
// behind a damaged header may wait for the size that it declares.
pub fn due_size(bytes: [u8], arrived: Size) -> Size {
  io.save("simple", bytes)
  var input = Feed.open("simple"), due = 0
  while recording.next_piece(edit input) is some(piece) and piece.offset + piece.size <= arrived {
    rest = bytes[piece.offset..arrived]
    if rest.starts_with("HUB1") and 13 + Int(rest.le16(8) else 0) > rest.size { break }
    if piece.content is :intact(_) { due = piece.offset + piece.size }
  }

  due
}

// Unpacks a whole session in order. Each line is a sample's row, or the offset and size of a
// rejection.
pub fn unpack_session(bytes: [u8]) -> Text { unpack_chosen(bytes, _ => true) }

pub fn unpack_chosen(bytes: [u8], is_wanted: fn(Sample) -> Bool, rate: Int? = none) -> Text {
  var lines = ""
  for event in read_session(bytes) {
    match event {
      :accepted(_, samples, _) => lines.add(csv_rows(samples.filter(is_wanted), rate))
      :rejected(line) => lines.add(line)
    }
  }

  lines
}

// A chosen sample, with its window's start and the number of rejections before it.
data Placed { sample: Sample, start: Int, rejections: Int }

// Each line is a summary's row, or a rejection, which follows the rows of the windows that have
// ended.
pub fn summarize(
  bytes: [u8],
  length: Int?,
  is_wanted: fn(Sample) -> Bool,
  rate: Int? = none,
) -> Text {
  var lines = "", waiting = List<Placed>(), rejections = 0, clock = 0
  for event in read_session(bytes) {
    match event {
      :accepted(_, samples, end) => {
        clock = end
        for sample in samples.filter(is_wanted) {
          start = if length is some(n) { sample.time / n * n } else { 0 }
          waiting.push(Placed { sample, start, rejections })
        }
      }
      :rejected(line) => {
        ended = waiting.count(placed => length is some(n) and placed.start + (n - 1) <= clock)
        lines.add(summary_rows(waiting[..ended], length, rate) + line)
        waiting.remove_range(0, ended)
        rejections += 1
      }
    }
  }

  lines + summary_rows(waiting, length, rate)
}

fn summary_rows(all: [Placed], length: Int?, rate: Int?) -> Text {
  var rows = ""
  groups = all.group_by(placed => (placed.start, Int(placed.sample.sensor)))
  for (start, tag) in groups.keys().sorted() {
    group = groups.get((start, tag)) else panic("it's one of the keys")
    finite = group
      .map(placed => placed.sample.value)
      .filter(value => value.is_finite())
      .sorted_by(value => (value, not is_minus_zero(value)))

    cells = if finite.is_empty() {
      ",,"
    } else {
      "{value_text(finite[0])},{mean_text(finite)},{value_text(finite[finite.size - 1])}"
    }

    rows.add(time_text(start, rate, step: length else Int.max_value()))
    rows.add(",{Sensor.all[tag].name},{group.size},{group.size - finite.size},{cells},")
    rows.add("{group[group.size - 1].rejections}\n")
  }

  rows
}

// Any value is a whole number of 2^-30ths, which an F64 holds exactly.
fn mean_text(values: [F32]) -> Text {
  var sum = i128(0)
  for value in values {
    sum += (F64(value) * F64(1 << 30)).to_int() else panic("it's finite")
  }

  (dividend, divisor) = (sum.abs() * 1_000_000, i128(values.size) * (1 << 30))
  rounded = Int(dividend / divisor) + Int(2 * (dividend % divisor) >= divisor)
  sign = if sum < 0 and rounded > 0 { "-" } else { "" }
  "{sign}{rounded / 1_000_000}.{(rounded % 1_000_000).zero_pad(6)}"
}
