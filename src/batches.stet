// Unpacks a session on all cores, a batch of frames at a time. Only reading a batch and putting it
// on the session's timeline have to wait for the batch before.
import cores
import io
import tasks
import ./recording { Piece }
import ./timeline { Batch, Draft, Timeline }
import ./unpackers { Unpacker }

// A batch covers about this many bytes of a session. Smaller ones spend more of their time being
// handed out, and larger ones only take more memory.
pub const usual_size = 32 * 1024

// Calls `work` on each batch, on any core, and then `add` on each result, in the session's order.
pub fn fold<S: Owned, R: Copy + Owned, E: Copy>(
  take input: io.Reader,
  unpacker: Unpacker,
  take initial: S,
  work: concurrent fn(take Batch) -> R,
  add: concurrent fn(edit S, take R) fails E | io.Error,
  batch_size: Size = usual_size,
) -> S {
  require batch_size > 0

  path = copy input.name
  with SessionClock = Relay {} {
    (total, _) = cores.fold_stream(
      Source { input },
      (edit source) => source.next(batch_size),
      :in_order,
      initial,
      (take job) => work(unpack(job, unpacker) else fail io.Error { path, reason: :canceled }),
      add,
    )

    total
  }
}

data Source { input: io.Reader, batch_count: Size = 0 }
data Job { number: Size, pieces: List<Piece> }

fn Source.next(edit self, batch_size: Size) -> Job? {
  var pieces = List<Piece>()
  end = @input.position() + batch_size
  while @input.position() < end and recording.next_piece(edit @input) is some(piece) {
    pieces.push(piece)
  }

  if pieces.is_empty() { return none }
  @batch_count += 1
  Job { number: @batch_count - 1, pieces }
}

// Returns none if it's canceled while it waits for the clock, as it is once the fold has failed.
fn unpack(take job: Job, unpacker: Unpacker) -> Batch? {
  Job { number, pieces } = take job
  var draft: Draft? = Draft.of(pieces, unpacker)
  :ok(batch) =
    advanced.wait_for_item(() => SessionClock.advance(number, edit draft)) else return none
  batch
}

// Hands the session's clock from each batch to the next.
locked port SessionClock = Relay { advance }

type Relay { next_batch: Size = 0, timeline: Timeline = Timeline.new() }

const advanced = tasks.Notify.new()

// If it's this batch's turn, takes its draft and puts that on the timeline.
fn Relay.advance(edit self, number: Size, edit draft: Draft?) -> Batch? {
  claim (result is not none) == (number == old @next_batch and old draft is not none)
  claim if result is none { identical(self, old self) and identical(draft, old draft) }
  claim if result is not none { @next_batch == number + 1 }

  if number != @next_batch { return none }

  batch = @timeline.append(try draft.take())
  @next_batch += 1
  advanced.wake_all()
  batch
}
