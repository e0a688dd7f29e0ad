import ./counter { Time }
import ./simple

fn shown(ticks: Int, rate: Rate, step: Int = 1) -> Text {
  var text = List<u8>()
  Scale(rate, step).add_time(edit text, ticks)
  text.utf8_lossy()
}

test "six places, with halves going up" {
  expect shown(0, 1) == "0.000000"
  expect shown(256, 32_768) == "0.007813"
  expect shown(768, 32_768) == "0.023438"
  expect shown(65_536, 32_768) == "2.000000"
  expect shown(1, 3) == "0.333333"
  expect shown(2, 3) == "0.666667"
  expect shown(1, 1_000_000) == "0.000001"
}

test "the latest times are exact" {
  expect shown(1 << 62, 1) == "4611686018427387904.000000"
  expect shown(1 << 62, 3) == "1537228672809129301.333333"
  expect shown((1 << 62) - 1, 100_000_000) == "46116860184.27387903"
}

test "there are more places only if a step is shorter than the last of them" {
  expect shown(1, 1_000_001) == "0.0000010"
  expect shown(1, 10_000_000) == "0.0000001"
  expect shown(1, 10_000_001) == "0.00000010"
  expect [9, 10, 99, 100, 1 << 62].map(step => shown(150, 100_000_000, step))
    == ["0.00000150", "0.0000015", "0.0000015", "0.000002", "0.000002"]
}

test "rounding up can reach the next second" {
  expect shown(19_999_998, 2_000_000, step: 2) == "9.999999"
  expect shown(19_999_999, 2_000_000, step: 7) == "10.000000"
}

test "any time at any rate is what long division gives" (ticks: Time, rate: Rate, gap: u8) {
  step = each(1, Int(gap) + 1)
  expect shown(ticks, rate, step) == simple.time_text(ticks, rate, step)
}

test "times that are a step apart are shown as rising numbers" {
  rate = each(999_999, 1_000_000, 1_000_001, 2_000_000, 10_000_000, 10_000_001, 100_000_000)
  (step, first) = (each(1, 2, 9, 10, 99, 100), each(0, rate / 2 - 500, rate - 500))
  times = List.filled_by(1000, n => shown(first + n * step, rate, step).to_float() else never)
  for n in 1..times.size { expect times[n - 1] < times[n] }
}
