// A focuser's travel limits and the slack in its gears.
import json { Json }
import ./units { Position, Steps }

// The way that the motor's count runs as it arrives at a position that's measured.
pub type Approach = increasing | decreasing

// `backlash` is the length of the run-up to each position. It has to be at least the gears' slack.
pub data Focuser {
  min_position: Position,
  max_position: Position,
  backlash: Steps,
  approach: Approach = :increasing,
} where backlash < max_position - min_position, "the travel must be longer than the backlash"

pub Focuser is Json

// The run-up has to fit within the travel too, so one end of it can't be measured.
pub fn Focuser.lowest(self) -> Position {
  match @approach {
    :increasing => @min_position + @backlash
    :decreasing => @min_position
  }
}

pub fn Focuser.highest(self) -> Position {
  match @approach {
    :increasing => @max_position
    :decreasing => @max_position - @backlash
  }
}

pub fn Focuser.can_reach(self, position: Int) -> Bool {
  claim result == (@is_in_travel(position) and @is_in_travel(position - @direction() * @backlash))

  @lowest() <= position <= @highest()
}

pub fn Focuser.nearest_in_reach(self, position: Int) -> Position {
  position.clamp(@lowest(), @highest())
}

// The positions to drive to, in order. There's always a run-up, so that the moves are right
// wherever the focuser is, even after a stall or a restart, and can safely be made twice.
pub fn Focuser.moves_to(self, position: Position) -> [Position; 2] {
  proved require @can_reach(position)
  claim @is_safe_approach(result, position)

  match @approach {
    :increasing => [position - @backlash, position]
    :decreasing => [position + @backlash, position]
  }
}

// Both moves are within the travel, and the last runs the whole backlash in the chosen direction.
pub spec fn Focuser.is_safe_approach(self, moves: [Position; 2], position: Int) -> Bool {
  @is_in_travel(moves[0])
    and @is_in_travel(moves[1])
    and moves[1] == position
    and moves[1] - moves[0] == @direction() * @backlash
}

spec fn Focuser.is_in_travel(self, position: Int) -> Bool {
  @min_position <= position <= @max_position
}

spec fn Focuser.direction(self) -> Int {
  if @approach is :increasing { 1 } else { -1 }
}

// In slack gears, the optics stay put until the motor is pushing or pulling them.
spec fn optics_after(optics: Int, motor: Int, slack: Int) -> Int {
  min(max(optics, motor - slack), motor)
}

// A position always puts the optics in the same place, wherever they were before.
pub proof fn slack_cannot_shift_a_position(
  focuser: Focuser,
  position: Position,
  slack: Int,
  here: Int,
  there: Int,
) {
  require focuser.can_reach(position) and 0 <= slack <= focuser.backlash
  claim optics_after(optics_after(here, focuser.moves_to(position)[0], slack), position, slack)
    == optics_after(optics_after(there, focuser.moves_to(position)[0], slack), position, slack)
}
