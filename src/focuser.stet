// A focuser's travel limits and the slack in its gears.
import json { Json }
import ./units { Position, Steps }

// The way that the motor's count runs as it arrives at a position that's measured.
pub type Approach = increasing | decreasing

// `backlash` is the length of the run-up to each position. It has to be at least the gears' slack.
pub data Focuser {
  min_position: Position,
  max_position: Position,
  backlash: Steps,
  approach: Approach = :increasing,
} where backlash < max_position - min_position, "the travel must be longer than the backlash"

pub Focuser is Json

// The run-up has to fit within the travel too, so one end of it can't be measured.
pub fn Focuser.lowest(self) -> Position {
  match @approach {
    :increasing => @min_position + @backlash
    :decreasing => @min_position
  }
}

pub fn Focuser.highest(self) -> Position {
  match @approach {
    :increasing => @max_position
    :decreasing => @max_position - @backlash
  }
}

pub fn Focuser.can_reach(self, position: Int) -> Bool { @lowest() <= position <= @highest() }

// The positions to drive to, in order. There's always a run-up, so that the moves are right
// wherever the focuser is, even after a stall or a restart, and can safely be made twice.
pub fn Focuser.moves_to(self, position: Position) -> [Position; 2] {
  require @can_reach(position)

  match @approach {
    :increasing => [position - @backlash, position]
    :decreasing => [position + @backlash, position]
  }
}
