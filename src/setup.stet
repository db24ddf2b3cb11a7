// What an astronomer says about a telescope.
import json { Json }
import ./focuser { Focuser }
import ./units { Steps }

// `step` is the distance between the positions that a session measures.
pub data Setup { focuser: Focuser, step: Steps }
  where 8 * step <= focuser.highest() - focuser.lowest(),
    "the travel must have room for the backlash and 8 steps"

pub Setup is Json
