// The telescope that tests use, unless they need another.
import ./focuser { Focuser }
import ./setup { Setup }
import ./units { Focus }

pub const usual_setup = Setup {
  focuser: Focuser { min_position: 0, max_position: 20_000, backlash: 150 },
  step: 100,
}

// Both ends of this one's travel are near enough for a sweep to reach.
pub const short_setup = Setup {
  focuser: Focuser { min_position: 0, max_position: 3000, backlash: 100 },
  step: 100,
}

// The focus that's trusted at first, and the time.
pub const home = Focus { position: 10_000, filter: "R", temperature: 12 }
pub const dusk = Moment.epoch()
