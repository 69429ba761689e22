// What a humidity reading says about a room.
//
// Doubt favors the artworks: a reading that's out of range counts however old it is,
// while a safe one has to be fresh.

// A measured humidity, in percent. It has no bounds, since a sensor that's wet can read over 100,
// and that's an alarm. But JSON's "NaN" and "Infinity" are read as floats, and measure nothing.
pub type Measured = F64 where it.is_finite(), "must be a number"

// The relative humidity that's safe for a room, in percent. Both ends are safe.
pub data Range { low: F64, high: F64 }

// The relative humidity that's dangerous for a room. Neither limit is dangerous itself.
pub data Danger { below: F64? = none, above: F64? = none }

// `age` is how old the measurement was when the sensor service answered, which was at some point
// between `asked_at` and `received_at`. It's none if the service gave no usable age.
pub data Reading {
  percent: Measured,
  age: Duration?,
  asked_at: MonotonicTime,
  received_at: MonotonicTime,
}

pub type Verdict = safe | out_of_range | unknown

// The measurement was made between these two times. A negative age means that some clock is wrong,
// so it says no more than a missing one: the measurement could be from any time until it arrived.
pub fn Reading.earliest(self) -> MonotonicTime? {
  if @age is some(age) and age >= 0s { @asked_at - age } else { none }
}

pub fn Reading.latest(self) -> MonotonicTime {
  if @age is some(age) and age >= 0s { @received_at - age } else { @received_at }
}

pub fn Reading.is_fresh(self, max_age: Duration) -> Bool {
  @earliest() is some(earliest) and @received_at - earliest <= max_age
}

pub fn Range.judge(self, reading: Reading, max_age: Duration) -> Verdict {
  claim (result is :out_of_range) == not (@low <= reading.percent <= @high)
  claim (result is :safe) == (@low <= reading.percent <= @high and reading.is_fresh(max_age))

  if not (@low <= reading.percent <= @high) { return :out_of_range }
  if reading.is_fresh(max_age) { :safe } else { :unknown }
}

pub type Side = damp | dry

// The side that a percentage is on, given that it's out of range.
pub fn Range.side_of(self, percent: Measured) -> Side {
  if percent > @high { :damp } else { :dry }
}

pub fn Danger.includes(self, percent: Measured) -> Bool {
  (@below is some(low) and percent < low) or (@above is some(high) and percent > high)
}
