// What a controller reports of one exposure, and whether it's fit to use.
import json { Json }
import ./statistics { median }
import ./units { Celsius, Degrees, Pixels, Position, SentCelsius, SentSize }

pub type StarSizes = List<SentSize> where it.size <= 10_000, "must have at most 10,000 sizes"

// `position` is where the focuser says that it is.
pub data Report is Json { position: Position, temperature: SentCelsius, star_sizes: StarSizes }

// `size` is the stars' median size, and `spread` is their median distance from that. Both are 0 if
// there are no stars.
pub data Measurement {
  position: Position,
  temperature: Celsius,
  stars: Size,
  size: Pixels,
  spread: Pixels,
}

pub fn Report.measurement(self) -> Measurement {
  var size = 0.0, spread = 0.0
  if not @star_sizes.is_empty() {
    sizes = @star_sizes.map(sent => F64(sent))
    size = median(sizes)
    spread = median(sizes.map(each => (each - size).abs()))
  }

  Measurement {
    position: @position,
    temperature: units.to_celsius(@temperature),
    stars: @star_sizes.size,
    size: units.to_pixels(size),
    spread: units.to_pixels(spread),
  }
}

pub type Flaw = temperature_jump | wrong_position | too_few_stars | scattered_sizes

pub type StarCount = Int where 1 <= it <= 10_000

// What a measurement is judged against. `temperature` is the one at the start of the session.
pub data Expected { position: Position, temperature: Celsius, min_stars: StarCount }

// A telescope doesn't cool this much in one session, so the sensor must be at fault.
const max_temperature_change: Degrees = 5

// Returns none if the measurement is valid. The temperature is tested first, so that it can be
// believed whatever other flaw is returned.
pub fn Measurement.flaw(self, expected: Expected) -> Flaw? {
  claim (result is none)
    == (@position == expected.position
      and @stars >= expected.min_stars
      and 4 * @spread.units <= @size.units
      and -500 <= @temperature.units - expected.temperature.units <= 500)

  if (@temperature - expected.temperature).abs() > max_temperature_change {
    return :temperature_jump
  }

  if @position != expected.position { return :wrong_position }
  if @stars < expected.min_stars { return :too_few_stars }
  if @spread * 4 > @size { return :scattered_sizes }
  none
}
