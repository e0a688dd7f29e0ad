// Puts batches that were unpacked apart on the one clock that runs through a session.
//
// A batch's times depend on every frame before it, but only by a whole number of the counter's
// turns. So each is unpacked as a Draft, as if the session began there, and the Timeline then
// delays it to its true time. There's no other way to get a Batch.
part proofs/timeline

import ./clocked { Answer, ClockedUnpacker }
import ./counter { Ticks, Time }
import ./frame { Frame, Samples }
import ./proofs/model
import ./recording { Damage, Piece, Rejection }
import ./unpackers { Unpacker }

pub data Entry { offset: Size, size: Size, content: Content }
pub type Content = unpacked(Frame, Answer) | damaged(Damage)

pub fn Entry.is_rejected(self) -> Bool { @content is not :unpacked(_, :accepted(_)) }

// Says why these bytes gave no samples, unless they're a frame that was accepted.
pub fn Entry.rejection(self) -> Rejection? {
  claim (result is none) == (@content is :unpacked(_, :accepted(_)))
  claim if result is some(rejection) { rejection.offset == @offset and rejection.size == @size }

  reason = match @content {
    :unpacked(_, :accepted(_)) => return none
    :unpacked(_, :rejected(error)) => error.message
    :damaged(damage) => damage.message
  }

  Rejection { offset: @offset, size: @size, reason }
}

// `start` is when the first accepted frame began, if there is one.
pub type Draft { entries: List<Entry>, start: Ticks?, end: Time }
  claim is_timed(@entries, 0, @end) and first_start(@entries) == @start

pub fn Draft.of(take pieces: List<Piece>, unpacker: Unpacker) -> Draft {
  claim are_entries_for(result.entries, pieces)

  var unpacking = ClockedUnpacker.new(unpacker), entries = List<Entry>(), start: Ticks? = none
  entries.reserve(pieces.size)
  spec all = pieces
  for n, piece in take pieces {
    invariant is_timed(entries, 0, unpacking.time) and first_start(entries) == start
    invariant are_entries_for(entries, all[..n])

    Piece { offset, size, content: found } = take piece
    content: Content = match take found {
      :damaged(damage) => :damaged(damage)
      :intact(frame) => {
        answer = unpacking.answer(frame)
        if start is none and answer is :accepted(_) { start = frame.reading }
        :unpacked(frame, answer)
      }
    }

    entries.push(Entry { offset, size, content })
  }

  Draft { entries, start, end: unpacking.time }
}

// The session's clock showed `earliest` before the first entry, and `end` after the last.
// `earlier_rejections` counts those of all the batches before it.
pub type Batch {
  pub readonly earlier_rejections: Size,
  pub readonly earliest: Time,
  pub readonly end: Time,
  pub readonly entries: List<Entry>,
}
  claim is_timed(@entries, @earliest, @end)

pub fn Batch.into_entries(take self) -> List<Entry> { take @entries }

// `history` has the entries of every batch so far.
pub type Timeline { time: Time, rejections: Size, pub readonly history: ProofOnly<List<Entry>> }
  // Together they're just what one clock would give, running from the session's start.
  claim is_timed(@history, 0, @time)
  claim @rejections == @history.count(entry => entry.is_rejected())

pub fn Timeline.new() -> Timeline {
  claim result.history.size == 0

  Timeline { time: 0, rejections: 0, history: proof_only([]) }
}

pub fn Timeline.append(edit self, take draft: Draft) -> Batch {
  claim result.earliest == old @time and result.end == @time
  claim result.earlier_rejections == (old @history).count(entry => entry.is_rejected())
  claim identical(@history, old @history + result.entries)
  claim result.is_from(draft)

  spec drafted = draft.entries
  Draft { entries: undelayed, start, end: last } = take draft
  var entries = undelayed
  (earliest, earlier_rejections) = (@time, @rejections)
  delay = if start is some(first) { counter.time_of_reading(first, earliest) - first } else { 0 }
  for n in 0..entries.size {
    // Nothing changes but the samples' start.
    invariant every i in 0..n { is_delayed(entries[i], drafted[i], delay) }

    if edit entries[n].content is :unpacked(_, :accepted(samples)) { samples.start += delay }
  }

  end: Time = if start is none { earliest } else { last + delay }
  proof delay_gives_true_times(drafted, entries, earliest, delay)
  proof timed_entries_join(@history, entries, 0, earliest)
  (@time, @history) = (end, proof_only(@history + entries))
  @rejections += entries.count(entry => entry.is_rejected())
  Batch { earlier_rejections, earliest, end, entries }
}
