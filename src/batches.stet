// Unpacks a session on all cores, a batch of frames at a time. Only reading a batch and putting it
// on the session's timeline have to wait for the batch before.
part proofs/batches

import cores
import io
import tasks
import ./feed { Feed }
import ./recording { Piece }
import ./timeline { Batch, Draft, Timeline }
import ./unpackers { Unpacker }

// A batch covers about this many bytes of a session, if they've come. Smaller ones spend more of
// their time being handed out, and larger ones only take more memory.
pub const usual_size = 32 * 1024

// Calls `work` on each batch, on any core, and then `add` on each result, in the session's order.
// If a read fails, so does this, but only once all that had arrived has been added.
pub fn fold<S: Owned, R: Copy + Owned, E: Copy>(
  take input: Feed,
  unpacker: Unpacker,
  take initial: S,
  work: concurrent fn(take Batch) -> R,
  add: concurrent fn(edit S, take R) fails E | io.Error,
  batch_size: Size = usual_size,
) -> S {
  require batch_size > 0
  claim if succeeds { Feed.finish returned _ }

  path = copy input.name()
  with SharedTimeline = Relay {} {
    (total, ended) = cores.fold_stream(
      Source { input },
      (edit source) => source.next(batch_size),
      :in_order,
      initial,
      (take job) => work(unpack(job, unpacker) else fail io.Error { path, reason: :canceled }),
      add,
    )

    ended.input.finish()
    total
  }
}

data Source { input: Feed, batch_count: Size = 0 }
data Job { number: Size, pieces: List<Piece> }

fn Source.next(edit self, batch_size: Size) -> Job? {
  require batch_size > 0
  spec start = (old @input).position()

  // A job has the next number, and every piece from where the last job ended.
  claim if result is some(job) {
    job.number == old @batch_count
      and @batch_count == job.number + 1
      and covers(job.pieces, start, @input.position())
  }

  claim every contents: List<u8> {
    if @input.is_reading(contents) {
      if result is some(job) {
        every piece in job.pieces { recording.is_piece(piece, contents) }
      } else {
        start >= contents.size
      }
    }
  }

  // Once it has a piece of a stream, it takes only those that need no read.
  claim before recording.next_piece(input) {
    if (old @input).is_stream() and input.position() != start {
      recording.has_whole_piece(input.buffered())
    }
  }

  var pieces = List<Piece>()
  (end, is_stream) = (@input.position() + batch_size, @input.is_stream())
  while @input.position() < end and recording.next_piece(edit @input) is some(piece) {
    invariant covers(pieces, start, @input.position())
    invariant if is_stream and @input.position() != start {
      recording.has_whole_piece(@input.buffered())
    }

    invariant every contents: List<u8> {
      if @input.is_reading(contents) {
        every piece in pieces { recording.is_piece(piece, contents) }
      }
    }

    pieces.push(piece)

    // A live hub may pause at any byte, so these pieces go on their way before it's waited for.
    if is_stream and not recording.has_whole_piece(@input.buffered()) { break }
  }

  if pieces.is_empty() { return none }
  @batch_count += 1
  Job { number: @batch_count - 1, pieces }
}

// Returns none if it's canceled while it waits for the clock, as it is once the fold has failed.
fn unpack(take job: Job, unpacker: Unpacker) -> Batch? {
  claim if result is some(batch) { timeline.are_entries_for(batch.entries, job.pieces) }

  Job { number, pieces } = take job
  var draft: Draft? = Draft.of(pieces, unpacker)
  spec drafted = draft
  :ok(batch) = turns.derive(number).wait_for_item(() => {
    invariant draft is none or identical(draft, drafted)

    SharedTimeline.advance(number, edit draft)
  }) else return none

  batch
}

// The session's one timeline, at which the batches take turns.
port SharedTimeline {
  // If it's this batch's turn, takes its draft and puts that on the timeline.
  advance(number: Size, edit draft: Draft?) -> Batch?
    claim if result is none { identical(draft, old draft) } else { draft is none }
    claim if result is some(batch) { old draft is some(drafted) and batch.is_from(drafted) }
}

locked type Relay { next_batch: Size = 0, timeline: Timeline = Timeline.new() }

// Each batch waits on a key of its own, or every turn would wake all the cores that are waiting.
const turns = tasks.Notify.new()

Relay is SharedTimeline {
  fn advance(edit self, number: Size, edit draft: Draft?) -> Batch? {
    // Batches go on the timeline in the order of their numbers.
    claim (result is not none) == (number == old @next_batch and old draft is not none)
    claim @next_batch == old @next_batch + Int(result is not none)
    claim if result is none { identical(@timeline, old @timeline) }
    claim if result is some(batch) {
      identical(@timeline.history, (old @timeline).history + batch.entries)
    }

    if number != @next_batch { return none }

    batch = @timeline.append(try draft.take())
    @next_batch += 1
    turns.derive(@next_batch).wake_all()
    batch
  }
}
