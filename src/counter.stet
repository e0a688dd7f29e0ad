// Rebuilds time from the hub's 12-bit counter. A time counts ticks from the start of the turn in
// which the session began, so its low 12 bits are what the counter read at that moment.

pub const bits = 12
pub const turn = 1 << bits  // The counter wraps after this many ticks.

// A reading of the counter, or the difference between two readings.
pub type Ticks = Int where 0 <= it < turn

// A session would need petabytes to reach this limit, which leaves room to add a frame's ticks.
pub type Time = Int where 0 <= it <= 1 << 62

// Returns the first time, from `earliest` on, at which the counter shows `reading`.
pub fn time_of_reading(reading: Ticks, earliest: Time) -> Int {
  claim earliest <= result < earliest + 4096
  claim result % 4096 == reading

  earliest + (reading - earliest).floor_mod(turn)
}

// Returns the time between two samples. No two share a tick, so a delta of 0 is a whole turn.
pub fn elapsed(delta: Ticks) -> Int {
  claim 1 <= result <= 4096
  claim result % 4096 == delta

  if delta == 0 { turn } else { delta }
}

expect time_of_reading(7, earliest: 0) == 7
expect time_of_reading(4095, earliest: 4095) == 4095
expect time_of_reading(0, earliest: 4095) == 4096
expect time_of_reading(4, earliest: 8197) == 12_292
expect [0, 1, 4095].map(delta => elapsed(delta)) == [4096, 1, 4095]
