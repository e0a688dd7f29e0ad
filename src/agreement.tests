import ./packer { RawSample, pack }

const light = Sample { time: 5, sensor: :light, value: 0.0 }

fn accepted(samples: [Sample], start: Int = 0) -> Answer {
  :accepted(Samples {
    start,
    ticks: samples.map(sample => u32(sample.time - start)),
    tags: samples.map(sample => u8(Int(sample.sensor))),
    values: samples.map(sample => sample.value),
  })
}

fn one_sample() -> Frame { pack(7, [RawSample { sensor: :light, delta: 1, field: 9 }]) }

test "an answer agrees with itself" (answer: Answer) { require_same(answer, answer) }

test "a NaN agrees with a NaN" {
  answer = accepted([Sample { ..light, value: F32.from_bits(0x7fc0_0000) }])
  require_same(answer, answer)
}

test "any difference is a disagreement" {
  answers: List<Answer> = [
    accepted([]),
    accepted([], start: 1),
    accepted([light]),
    accepted([light, light]),
    accepted([light, Sample { ..light, time: 6 }]),
    accepted([light, Sample { ..light, sensor: :battery }]),
    accepted([light, Sample { ..light, value: 1.0 }]),
    accepted([light, Sample { ..light, value: -0.0 }]),
    :rejected(:short),
    :rejected(:bad_padding),
  ]

  for i, plain in answers {
    for j, fast in answers {
      if i != j { expect require_same(plain, fast) fails Disagreement { .. } }
    }
  }
}

test "a pair passes on what both unpackers say" {
  var pair = Pair.new()
  expect pair.unpack(one_sample()).list() == [Sample { time: 8, sensor: :light, value: 9.0 }]
  expect pair.unpack(Frame { ..one_sample(), count: 2 }) fails Rejection.short
}

// The real unpackers never disagree, so this puts one's clock a turn ahead.
pub fn skewed_pair() -> Pair {
  var pair = Pair.new()
  _ = pair.fast.unpack(pack(4095, []))
  pair
}

test "a pair whose clocks differ says how" {
  var pair = skewed_pair()
  expect pair.unpack(one_sample()) fails Disagreement {
    plain: "light 9 at time 8",
    fast: "light 9 at time 4104",
  }
}
