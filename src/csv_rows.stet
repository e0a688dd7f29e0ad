// Writes samples as rows of CSV, with their times in ticks or in seconds. cells.stet spells the
// rest of a row.
//
// A row in ticks is made of four fragments:
//
//   the time's leading digits  337
//   its last 8 digits          01849216
//   the cells' head            ,pressure,101
//   the cells' tail            503 and a newline
//
// Each is stored at a fixed size, and the next one overwrites the excess, so no branch depends on a
// sample.
//
// A row in seconds isn't tuned like that. Its time and its cells are appended at their own sizes,
// which takes branches, and is several times slower.
part proofs/csv_rows

import ./cells { fragment_size, heads, tails }
import ./decimals { last_digits, long_decimal }
import ./frame { Samples }
import ./proofs/model
import ./seconds { Scale }

pub const heading = "time,sensor,value\n"

const row_room = 4 * fragment_size

// Vector code prepares this many rows at a time.
const lanes = 32

// Collects rows, which are the first `size` bytes of the buffer. Rows in ticks overwrite the spare
// bytes after those, which outlast `clear` so that they needn't be zeroed again. Rows in seconds
// are appended, so `add_in_seconds` drops any spare bytes first. Neither frees the buffer's memory.
pub type Writer { buffer: List<u8>, pub readonly size: Size } where size <= buffer.size

// Room that isn't used takes no memory, while a buffer that outgrew its room would leave some
// behind.
pub fn Writer.new(expected_rows: Size = 0) -> Writer {
  var buffer = List<u8>()
  buffer.reserve_exact(row_room * expected_rows)
  Writer { buffer, size: 0 }
}

// Holds some rows that were written elsewhere.
pub fn Writer.of(take rows: List<u8>) -> Writer { Writer { size: rows.size, buffer: rows } }

pub fn Writer.bytes(self) -> [u8] { @buffer[..@size] }

pub fn Writer.clear(edit self) { @size = 0 }

// Adds a row for each sample, with its time in ticks.
pub fn Writer.add(edit self, samples: Samples) {
  proved require model.are_plausible(samples)
  claim never panics
  claim terminates
  claim @bytes() == (old self).bytes() + rows_for(samples, 0, samples.count(), none)

  var from = 0
  while from < samples.count() {
    // The rows so far are those of the samples before `from`.
    invariant @bytes() == (old self).bytes() + rows_for(samples, 0, from, none)
    decreases samples.count() - from

    run = run_from(samples, from)
    @buffer.grow_to(@size + row_room * (run.to - from), 0)
    @size += write_run(edit @buffer[@size..], samples, run)
    proof rows_join(samples, 0, from, run.to)
    from = run.to
  }
}

// Adds a row for each sample, with its time in seconds.
pub fn Writer.add_in_seconds(edit self, samples: Samples, scale: Scale) {
  proved require model.are_plausible(samples)
  claim never panics
  claim terminates
  claim @bytes() == (old self).bytes() + rows_for(samples, 0, samples.count(), scale)

  @buffer.truncate(@size)
  for n, tick in samples.ticks {
    invariant @buffer == (old self).bytes() + rows_for(samples, 0, n, scale)

    scale.add_time(edit @buffer, samples.start + Int(tick))
    (head, tail) = cells.choose_fragments(samples.tags[n], samples.values[n])
    @buffer.extend(heads.texts[head][..heads.sizes[head]])
    @buffer.extend(tails.texts[tail][..tails.sizes[tail]])
  }

  @size = @buffer.size
}

// Some samples whose times differ only in their last `digit_count` digits. It's usually a whole
// frame. `first_ending` is the number that those digits make in the first sample's time.
data Run { from: Size, to: Size, leading: Text, digit_count: DigitCount, first_ending: u32 }
  where from < to and leading.size <= fragment_size

type DigitCount = Int where 1 <= it <= 8

fn run_from(samples: Samples, from: Size) -> Run {
  require from < samples.count()
  proved require model.are_plausible(samples)
  claim never panics
  claim result.from == from and is_run(result, samples)

  time = samples.start + Int(samples.ticks[from])
  (leading, ending) = (time / 100_000_000, time % 100_000_000)
  digit_count = if leading > 0 { 8 } else { max(time, 1).ilog10() + 1 }
  limit = Int(samples.ticks[from]) + 10.pow(digit_count) - ending
  run = Run {
    from,
    to: samples.first_reaching(limit, from),
    leading: if leading > 0 { "{leading}" } else { "" },
    digit_count,
    first_ending: u32(ending),
  }

  prove every n in from..run.to { is_in_run(run, samples, n) } by {
    time_has_digits(leading, ending + samples.ticks[n] - samples.ticks[from], digit_count)
  }

  run
}

// Returns how many bytes the rows took.
simd fn write_run(edit out: [u8], samples: Samples, run: Run) -> Int {
  require run.to <= samples.count(), out.size >= row_room * (run.to - run.from)
  proved require model.are_plausible(samples) and is_run(run, samples)
  claim never panics
  claim 0 <= result <= row_room * (run.to - run.from)
  claim out[..result] == rows_for(samples, run.from, run.to, none)

  (leading, leading_size, digit_count) =
    (cells.fragment_of(run.leading), run.leading.size, run.digit_count)
  (first_ending, first_tick) = (run.first_ending, samples.ticks[run.from])
  var at = 0
  for first in run.from..run.to by lanes {
    invariant out[..at] == rows_for(samples, run.from, first, none)

    end = min(first + lanes, run.to)
    ticks = lanes_of(samples.ticks[first..end])
    (tags, values) = (lanes_of(samples.tags[first..end]), lanes_of(samples.values[first..end]))
    var endings = [u32(0); lanes], head_ids = [u32(0); lanes], tail_ids = [u32(0); lanes]
    for k in 0..lanes { endings[k] = first_ending + (ticks[k] - first_tick) }
    for k in 0..lanes {
      (head_ids[k], tail_ids[k]) = cells.choose_fragments(tags[k], values[k])
    }

    digits = spell(endings)
    for k in 0..end - first {
      invariant 0 <= at <= row_room * (first - run.from + k)
      invariant out[..at] == rows_for(samples, run.from, first + k, none)

      // Each write leaves the bytes before `at` alone, and its own excess lies beyond the new `at`.
      spec before = out[..at]
      spec ending = eight_digits(endings[k])[8 - digit_count..]
      out.prefetch(at + 512)
      out[at..at + fragment_size].copy_from(leading)
      at += leading_size
      prove out[..at] == before + run.leading
      out.store_le64(at, digits.load_le64(8 * k + 8 - digit_count))
      at += digit_count
      prove out[..at] == before + run.leading + ending
      prove out[..at] == before + signed_decimal(model.time_at(samples, first + k))
      spec timed = out[..at]
      at += heads.write(head_ids[k], edit out[at..at + fragment_size])
      prove out[..at] == timed + heads.text(head_ids[k])
      at += tails.write(tail_ids[k], edit out[at..at + fragment_size])
      prove out[..at] == timed + heads.text(head_ids[k]) + tails.text(tail_ids[k])
      prove out[..at] == timed + cells.cells_for(samples.tags[first + k], samples.values[first + k])
    }
  }

  at
}

// Fills any spare lanes with the first item.
inline fn lanes_of<T: Plain>(items: [T]) -> [T; lanes] {
  require 1 <= items.size <= lanes
  claim every k in 0..lanes {
    identical(result[k], items[if k < items.size { k } else { 0 }])
  }

  var row = [items[0]; lanes]
  if items.size == lanes {
    row.copy_from(items[..lanes])
  } else {
    row[..items.size].copy_from(items)
  }

  row
}

// Writes each number as 8 digits, by splitting it into groups of four, then two, and then one.
inline fn spell(numbers: [u32; lanes]) -> [u8; 8 * lanes + 8] {
  proved require every k in 0..lanes { numbers[k] < 100_000_000 }
  claim never panics
  claim every k in 0..lanes { result[8 * k..8 * k + 8] == eight_digits(numbers[k]) }

  var fours = [u16(0); 2 * lanes], twos = [u16(0); 4 * lanes], digits = [u8(0); 8 * lanes + 8]
  for k in 0..lanes {
    invariant every i in 0..k {
      fours[2 * i] == numbers[i] / 10_000 and fours[2 * i + 1] == numbers[i] % 10_000
    }

    (fours[2 * k], fours[2 * k + 1]) = (u16(numbers[k] / 10_000), u16(numbers[k] % 10_000))
  }

  for k in 0..2 * lanes {
    invariant every i in 0..k {
      twos[2 * i] == fours[i] / 100 and twos[2 * i + 1] == fours[i] % 100
    }

    (twos[2 * k], twos[2 * k + 1]) = (fours[k] / 100, fours[k] % 100)
  }

  for k in 0..4 * lanes {
    invariant every i in 0..k {
      digits[2 * i] == 48 + twos[i] / 10 and digits[2 * i + 1] == 48 + twos[i] % 10
    }

    prove twos[k] < 100
    digits.store_le16(2 * k, (twos[k] / 10) | ((twos[k] % 10) << 8) | 0x3030)
  }

  prove every k in 0..lanes { digits[8 * k..8 * k + 8] == eight_digits(numbers[k]) } by {
    groups_make_digits(numbers[k], twos[4 * k], twos[4 * k + 1], twos[4 * k + 2], twos[4 * k + 3])
  }

  digits
}
