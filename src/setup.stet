// What an astronomer says about a telescope.
import json { Json }
import ./focuser { Approach, Focuser }
import ./measurement { StarCount }
import ./units { Degrees, Filter, Percent, Steps, StepsPerDegree }

// A session that starts in focus on a clear night takes 11 exposures.
pub type ExposureLimit = Int where 11 <= it <= 200

// How many steps each filter's focus is from any common zero.
pub type Offset = Int where -1_000_000_000 <= it <= 1_000_000_000
pub type FilterOffsets = Map<Filter, Offset> where it.size <= 32, "must have at most 32 filters"

// How far from the trusted focus, in temperature and in time, a session is advised.
pub type RefocusDegrees = Degrees where 0.1 <= it <= 10
pub type RefocusMinutes = Int where 1 <= it <= 1440

// `step` is the distance between the positions that a session measures. `steps_per_degree` and
// `filter_offsets` are used until they have been learned.
pub data Setup {
  focuser: Focuser,
  step: Steps,
  min_stars: StarCount = 5,
  tolerance_percent: Percent = 10,
  max_exposures: ExposureLimit = 60,
  steps_per_degree: StepsPerDegree = 0,
  filter_offsets: FilterOffsets = Map(),
  refocus_degrees: RefocusDegrees = 2,
  refocus_minutes: RefocusMinutes = 120,
}
  where 8 * step <= focuser.highest() - focuser.lowest(),
    "the travel must have room for the backlash and 8 steps"

pub Setup is Json

pub fn Setup.with_approach(self, approach: Approach) -> Setup {
  Setup { ..self, focuser: Focuser { ..@focuser, approach } }
}
