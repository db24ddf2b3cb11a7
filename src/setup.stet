// What an astronomer says about a telescope.
import json { Json }
import ./focuser { Approach, Focuser }
import ./measurement { StarCount }
import ./units { Percent, Steps, StepsPerDegree }

// A session that starts in focus on a clear night takes 11 exposures.
pub type ExposureLimit = Int where 11 <= it <= 200

// `step` is the distance between the positions that a session measures. `steps_per_degree` is used
// until the rate has been learned.
pub data Setup {
  focuser: Focuser,
  step: Steps,
  min_stars: StarCount = 5,
  tolerance_percent: Percent = 10,
  max_exposures: ExposureLimit = 60,
  steps_per_degree: StepsPerDegree = 0,
}
  where 8 * step <= focuser.highest() - focuser.lowest(),
    "the travel must have room for the backlash and 8 steps"

pub Setup is Json

pub fn Setup.with_approach(self, approach: Approach) -> Setup {
  Setup { ..self, focuser: Focuser { ..@focuser, approach } }
}
