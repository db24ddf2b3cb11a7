// The quantities that the other modules share.
import json { Json }

// A focuser's position, in whole motor steps.
pub type Position = Int where -1_000_000_000 <= it <= 1_000_000_000

// A distance between two positions.
pub type Steps = Int where 1 <= it <= 1_000_000_000

pub type Degrees = Decimal(2)
pub type Celsius = Degrees where -100 <= it <= 100

// A temperature as it's sent, with any number of decimal places.
pub type SentCelsius = F64 where -100.0 <= it <= 100.0

pub fn to_celsius(sent: SentCelsius) -> Celsius {
  Degrees.from_float(sent, :half_even) else panic("a temperature is a small number")
}

// Case matters, since r and R are different filters.
pub type Filter = Text where 1 <= it.size <= 32, "must have 1 to 32 bytes"

// A position at which stars were in focus, and the conditions at the time.
pub data Focus is Json { position: Position, filter: Filter, temperature: Celsius }

// A star's width, such as its half-flux diameter, in whatever unit the controller always uses.
pub type Pixels = Decimal(3)
pub type SentSize = F64 where 0.001 <= it <= 10_000.0

pub fn to_pixels(size: F64) -> Pixels {
  Pixels.from_float(size, :half_even) else panic("a star's size is a small number")
}

// How far two star sizes may differ and still agree.
pub type Percent = Int where 1 <= it <= 25

// How far the best focus moves as the temperature rises by one degree.
pub type Rate = Decimal(2)
pub type StepsPerDegree = Rate where -1_000_000_000 <= it <= 1_000_000_000

// How far the best focus moves between two temperatures, to the nearest step.
pub fn drift(rate: StepsPerDegree, from: Celsius, to: Celsius) -> Int {
  (rate.units * (to - from).units).mul_div(1, 10_000, :half_even) else panic("a quotient fits")
}

expect drift(-12.5, from: 10, to: 8) == 25
expect drift(1_000_000_000, from: 100, to: -100) == -200_000_000_000
