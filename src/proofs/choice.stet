part of choice

pub spec fn Choice.has(self, time: Int, tag: Tag) -> Bool { @sensors[tag] and @from <= time < @to }

pub spec fn Choice.has_sample(self, samples: Samples, n: Int) -> Bool {
  require 0 <= n < samples.count()

  @has(model.time_at(samples, n), samples.tags[n])
}

// How many of the first `n` samples are chosen.
pub spec fn Choice.count_in(self, samples: Samples, n: Int) -> Int {
  require n <= samples.count()
  decreases n
  claim 0 <= result <= max(n, 0)

  if n <= 0 { 0 } else { @count_in(samples, n - 1) + Int(@has_sample(samples, n - 1)) }
}

// Whether `picked` has just the chosen samples, unchanged and in their order.
pub spec fn Choice.is_pick(self, picked: Samples, samples: Samples) -> Bool {
  picked.start == samples.start
    and picked.count() == @count_in(samples, samples.count())
    and (every n in 0..samples.count() {
      if @has_sample(samples, n) {
        k = @count_in(samples, n)
        k < picked.count()
          and picked.ticks[k] == samples.ticks[n]
          and picked.tags[k] == samples.tags[n]
          and identical(picked.values[k], samples.values[n])
      }
    })
}
