// The JSON that scenes send to register or adjust a telescope.
import ../focuser { Approach }

pub const usual_setup: Str =
  `{"focuser":{"min_position":0,"max_position":20000,"backlash":150},"step":100}`

pub const usual_focus: Str = `{"position":10000,"filter":"R","temperature":12}`

pub const known_offsets: Str = `{"R":0,"V":100,"Ha":1600}`

pub fn new_telescope(name: Str, setup: Str = usual_setup, trusted: Str = usual_focus) -> Text {
  "\{\"name\":\"{name}\",\"setup\":{setup},\"trusted\":{trusted}}"
}

// The usual setup, naming this approach if one is given.
pub fn setup_with(approach: Approach?) -> Text {
  named = approach else return usual_setup
  usual_setup.replace("150", "150,\"approach\":\"{named}\"")
}

// The usual setup with a rate of 50, these offsets and any `more` fields.
pub fn known_setup(offsets: Str = known_offsets, more: Str = "") -> Text {
  usual_setup.replace("100", "100,\"steps_per_degree\":50,\"filter_offsets\":{offsets}{more}")
}
