const light = Sample { time: 5, sensor: :light, value: 0.0 }

fn accepted(samples: [Sample], start: Int = 0) -> Answer {
  :accepted(Samples {
    start,
    ticks: samples.map(sample => u32(sample.time - start)),
    tags: samples.map(sample => u8(Int(sample.sensor))),
    values: samples.map(sample => sample.value),
  })
}

test "an answer agrees with itself" (answer: Answer) { require_same(answer, answer) }

test "a NaN agrees with a NaN" {
  answer = accepted([Sample { ..light, value: F32.from_bits(0x7fc0_0000) }])
  require_same(answer, answer)
}

test "any difference is a disagreement" {
  answers: List<Answer> = [
    accepted([]),
    accepted([], start: 1),
    accepted([light]),
    accepted([light, light]),
    accepted([light, Sample { ..light, time: 6 }]),
    accepted([light, Sample { ..light, sensor: :battery }]),
    accepted([light, Sample { ..light, value: 1.0 }]),
    accepted([light, Sample { ..light, value: -0.0 }]),
    :rejected(:short),
    :rejected(:bad_padding),
  ]

  for i, plain in answers {
    for j, fast in answers {
      if i != j { expect require_same(plain, fast) fails Disagreement { .. } }
    }
  }
}

test "a disagreement names the first sample that differs" {
  late = Sample { ..light, time: 4101 }
  expect require_same(accepted([light]), accepted([late], start: 4096)) fails Disagreement {
    plain: "light 0 at time 5",
    fast: "light 0 at time 4101",
  }
}

test "a disagreement tells -0 from 0" {
  zero = Sample { time: 136, sensor: :temperature, value: 0.0 }
  minus_zero = Sample { ..zero, value: -0.0 }
  expect require_same(accepted([minus_zero]), accepted([zero])) fails Disagreement {
    plain: "temperature -0 at time 136",
    fast: "temperature 0 at time 136",
  }
}

test "a disagreement shows a value that its sensor can't hold" {
  (value, shown) = each((F32(9.5), "9.5"), (F32(5_000_000), "5000000"), (F32.nan(), "NaN"))
  expect require_same(accepted([light]), accepted([Sample { ..light, value }])) fails Disagreement {
    fast,
    ..,
  } and fast == "light {shown} at time 5"
}
