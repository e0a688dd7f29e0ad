part of frame

// The unpackers' claims are about the lists, and this carries them over to what `at` returns. As
// claims on `at` itself, these would make the proofs that call it assume that it can't overflow.
pub proof fn at_gives_its_own_sample(samples: Samples, n: Int) {
  require 0 <= n < samples.count(), samples.start + samples.ticks[n] <= Int.max_value()
  claim samples.at(n).time == samples.start + samples.ticks[n]
  claim samples.at(n).sensor == Sensor.all[samples.tags[n]]
  claim identical(samples.at(n).value, samples.values[n])  // `==` would let 0 pass for -0.
}
