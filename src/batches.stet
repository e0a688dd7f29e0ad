// Unpacks a session on all cores, a batch of frames at a time.
//
// A batch's times depend on every frame before it, but only by a whole number of the counter's
// turns. So each batch is unpacked as if the session began there, and is then delayed to its true
// time. Only reading and that last step have to wait for the batch before.
import cores
import io
import tasks
import ./counter { Ticks, Time }
import ./frame { Frame }
import ./recording { Damage, Loss, Piece }
import ./session { Answer, Session }
import ./unpackers { Unpacker }

// A batch covers about this many bytes of a session. Smaller ones spend more of their time being
// handed out, and larger ones only take more memory.
pub const usual_size = 32 * 1024

// The session's clock showed `earliest` before the first entry.
pub data Batch { earliest: Time, entries: List<Entry> }

pub data Entry { offset: Size, size: Size, content: Content }
pub type Content = unpacked(Frame, Answer) | damaged(Damage)

// Says why these bytes gave no samples, unless they're a frame that was accepted.
pub fn Entry.loss(self) -> Loss? {
  reason = match @content {
    :unpacked(_, :accepted(_)) => return none
    :unpacked(_, :rejected(rejection)) => rejection.message
    :damaged(damage) => damage.message
  }

  Loss { offset: @offset, size: @size, reason }
}

// Calls `work` on each batch, on any core, and then `add` on each result, in the session's order.
pub fn fold<S: Owned, R: Copy + Owned, E: Copy>(
  take input: io.Reader,
  unpacker: Unpacker,
  take initial: S,
  work: concurrent fn(take Batch) -> R,
  add: concurrent fn(edit S, take R) fails E | io.Error,
  batch_size: Size = usual_size,
) -> S {
  require batch_size > 0

  path = copy input.name
  with SessionClock = Relay {} {
    (total, _) = cores.fold_stream(
      Source { input },
      (edit source) => source.next(batch_size),
      :in_order,
      initial,
      (take job) => work(unpack(job, unpacker) else fail io.Error { path, reason: :canceled }),
      add,
    )

    total
  }
}

data Source { input: io.Reader, batch_count: Size = 0 }
data Job { number: Size, pieces: List<Piece> }

fn Source.next(edit self, batch_size: Size) -> Job? {
  var pieces = List<Piece>()
  end = @input.position() + batch_size
  while @input.position() < end and recording.next_piece(edit @input) is some(piece) {
    pieces.push(piece)
  }

  if pieces.is_empty() { return none }
  @batch_count += 1
  Job { number: @batch_count - 1, pieces }
}

// Returns none if it's canceled while it waits for the clock, as it is once the fold has failed.
fn unpack(take job: Job, unpacker: Unpacker) -> Batch? {
  Job { number, pieces } = take job
  var session = Session.new(unpacker), entries = List<Entry>(), first_reading: Ticks? = none
  entries.reserve(pieces.size)
  for piece in take pieces {
    Piece { offset, size, content: found } = take piece
    content: Content = match take found {
      :damaged(damage) => :damaged(damage)
      :intact(frame) => {
        answer = session.answer(frame)
        if first_reading is none and answer is :accepted(_) { first_reading = frame.reading }
        :unpacked(frame, answer)
      }
    }

    entries.push(Entry { offset, size, content })
  }

  span = first_reading.map(start => Span { start, end: session.time })
  :ok(earliest) = advanced.wait_for_item(() => SessionClock.advance(number, span)) else return none
  delay = span?.delay(earliest) else 0
  for edit entry in entries {
    if edit entry.content is :unpacked(_, :accepted(samples)) { samples.start += delay }
  }

  Batch { earliest, entries }
}

// The times that a batch's accepted frames would cover if the session began with them.
data Span { start: Ticks, end: Time }

// Returns how much later the batch really is, if it can't begin before `earliest`.
fn Span.delay(self, earliest: Time) -> Int {
  claim result % 4096 == 0 and earliest <= @start + result < earliest + 4096

  counter.time_of_reading(@start, earliest) - @start
}

// Hands the session's clock from each batch to the next.
locked port SessionClock = Relay { advance }

type Relay { next_batch: Size = 0, time: Time = 0 }

const advanced = tasks.Notify.new()

// If it's this batch's turn, moves the clock past it and returns the time before it. A batch with
// no accepted frame has no span.
fn Relay.advance(edit self, batch: Size, span: Span?) -> Time? {
  if batch != @next_batch { return none }

  earliest = @time
  if span is some(covered) { @time = covered.end + covered.delay(earliest) }
  @next_batch += 1
  advanced.wake_all()
  earliest
}
