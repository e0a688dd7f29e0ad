part of csv_rows

// The rows for some of the samples. Each is the time, in ticks or else in seconds, and then the
// other cells.
pub spec fn rows_for(samples: Samples, from: Int, to: Int, scale: Scale?) -> [u8] {
  require from >= 0, to <= samples.count()
  decreases to - from

  if to <= from { return [] }
  time = model.time_at(samples, to - 1)
  rows_for(samples, from, to - 1, scale)
    + (if scale is some(in_seconds) { in_seconds.text_for(time) } else { signed_decimal(time) })
    + cells.cells_for(samples.tags[to - 1], samples.values[to - 1])
}

spec fn is_run(run: Run, samples: Samples) -> Bool {
  run.to <= samples.count() and (every n in run.from..run.to { is_in_run(run, samples, n) })
}

// Whether sample `n`'s time is spelled by the run's leading digits and then its own ending.
spec fn is_in_run(run: Run, samples: Samples, n: Int) -> Bool {
  require run.from <= n < samples.count()

  ending = run.first_ending + samples.ticks[n] - samples.ticks[run.from]
  0 <= ending < 100_000_000
    and signed_decimal(model.time_at(samples, n))
      == run.leading + eight_digits(ending)[8 - run.digit_count..]
}

spec fn eight_digits(n: Int) -> [u8] {
  claim result.size == 8

  last_digits(n, 8)
}

proof fn time_has_digits(leading: Int, ending: Int, count: Int) {
  require leading >= 0, 1 <= count <= 8, 0 <= ending < 10.power(count)
  require if leading > 0 { count == 8 } else { count == 1 or ending >= 10.power(count - 1) }
  claim signed_decimal(100_000_000 * leading + ending)
    == (if leading > 0 { signed_decimal(leading) } else { [] }) + eight_digits(ending)[8 - count..]

  if leading > 0 {
    long_decimal(leading, ending, 8)
  } else {
    short_decimal(ending, count)
    fewer_digits(ending, 8, count)
  }
}

proof fn short_decimal(n: Int, count: Int) {
  require count >= 1, 0 <= n < 10.power(count), count == 1 or n >= 10.power(count - 1)
  decreases count
  claim signed_decimal(n) == last_digits(n, count)

  if count > 1 { short_decimal(n / 10, count - 1) }
}

proof fn fewer_digits(n: Int, more: Int, count: Int) {
  require 0 <= count <= more
  decreases count
  claim last_digits(n, more)[more - count..] == last_digits(n, count)

  if count > 0 { fewer_digits(n / 10, more - 1, count - 1) }
}

proof fn rows_join(samples: Samples, from: Int, middle: Int, to: Int) {
  require 0 <= from <= middle <= to <= samples.count()
  decreases to - middle
  claim rows_for(samples, from, to, none)
    == rows_for(samples, from, middle, none) + rows_for(samples, middle, to, none)

  if to > middle { rows_join(samples, from, middle, to - 1) }
}

proof fn groups_make_digits(n: Int, a: Int, b: Int, c: Int, d: Int) {
  require 0 <= n < 100_000_000
  require a == n / 10_000 / 100, b == n / 10_000 % 100, c == n % 10_000 / 100, d == n % 10_000 % 100
  claim eight_digits(n)
    == [a / 10, a % 10, b / 10, b % 10, c / 10, c % 10, d / 10, d % 10].map(digit => u8(48 + digit))
}
