// A simulated telescope, which shares no code with the service.
import random
import ./measurement { Report }
import ./units { Position }

// Stars are `seeing` pixels wide at best, and `blur` is how fast they swell with each step. The
// optics lag the motor by up to `slack` steps. Each exposure is `cooling` degrees colder than the
// last, and its stars are all too large or too small by a random share, of about `noise`. None
// can be found more than `visible_within` steps from focus.
pub data Sky {
  focus: F64,
  seeing: F64 = 2.5,
  blur: F64 = 0.025,
  slack: Int = 0,
  temperature: F64 = 12.0,
  cooling: F64 = 0.0,
  steps_per_degree: F64 = 0.0,
  noise: F64 = 0.0,
  visible_within: F64 = F64.max_value(),
  rng: random.Rng = random.new(1),
  motor: Int = 0,
  optics: Int = 0,
}

// A steady sky, in which stars can be found up to 700 steps from the focus.
pub fn clear_sky(focus: Int) -> Sky { Sky { focus: F64(focus), visible_within: 700.0 } }

pub fn Sky.drive(edit self, moves: [Position; 2]) {
  for motor in moves {
    @motor = motor
    @optics = @optics.clamp(motor - @slack, motor)
  }
}

pub fn Sky.cool(edit self, degrees: F64) {
  @temperature -= degrees
  @focus -= degrees * @steps_per_degree
}

// How far the optics are from focus, by the blur that this adds as a share of the seeing.
fn Sky.defocus(self) -> F64 { (F64(@optics) - @focus).abs() * @blur / @seeing }

// How much larger stars are now than they could be, where 1 is perfect.
pub fn Sky.swelling(self) -> F64 { (1.0 + @defocus() * @defocus()).sqrt() }

// This is what "sharp" means in every test. It leaves stars just under 10% too large, and with the
// usual blur it's 45 steps from focus.
pub fn Sky.is_sharp(self) -> Bool { @defocus() <= 0.45 }

// Cloud leaves fewer `stars`, and a gust makes them larger by `gust`.
pub fn Sky.expose(edit self, stars: Size = 9, gust: F64 = 1.0) -> Report {
  @cool(@cooling)
  size = @seeing * @swelling() * gust * (1.0 + @noise * @rng.normal())
  var report = Report { position: @motor, temperature: @temperature, star_sizes: [] }
  if (F64(@optics) - @focus).abs() > @visible_within { return report }
  for star in 0..stars { report.star_sizes.push(size * (0.96 + 0.01 * F64(star % 9))) }
  report
}
