// The JSON that scenes send to register or adjust a telescope. The defaults are the usual
// telescope's, and a none is left out. Unlike the service's own types, these allow any value, so
// that a test can send one that has to be refused.
import json { Json }
import ../focuser { Approach }

pub data FocuserBody is Json {
  min_position: Int = 0,
  max_position: Int = 20_000,
  backlash: Int = 150,
  approach: Approach? = none,
}

pub data SetupBody is Json {
  focuser: FocuserBody = FocuserBody {},
  step: Int = 100,
  min_stars: Int? = none,
  steps_per_degree: Int? = none,
  filter_offsets: Map<Text, Int>? = none,
  refocus_degrees: F64? = none,
  refocus_minutes: Int? = none,
}

pub data FocusBody is Json { position: Int = 10_000, filter: Text = "R", temperature: F64 = 12.0 }

pub data TelescopeBody is Json {
  name: Text = "north",
  setup: SetupBody = SetupBody {},
  trusted: FocusBody = FocusBody {},
}

pub data PatchBody is Json { setup: SetupBody? = none, trusted: FocusBody? = none }

pub const usual_setup = SetupBody {}
pub const setup_with_rate = SetupBody { steps_per_degree: 50 }

// The usual setup, with an entered rate and offsets.
pub const known_setup = SetupBody {
  ..setup_with_rate,
  filter_offsets: Map.of_pairs([("R", 0), ("V", 100), ("Ha", 1600)]),
}

pub fn SetupBody.with_approach(self, approach: Approach?) -> SetupBody {
  SetupBody { ..self, focuser: FocuserBody { ..@focuser, approach } }
}

pub fn SetupBody.with_max_position(self, max_position: Int) -> SetupBody {
  SetupBody { ..self, focuser: FocuserBody { ..@focuser, max_position } }
}

pub fn SetupBody.with_offsets(self, offsets: [(Text, Int)]) -> SetupBody {
  SetupBody { ..self, filter_offsets: Map.of_pairs(offsets) }
}

// Adds a half to a whole number, which no type above can hold. The path has to lead to one.
pub fn with_fraction(body: Str, path: [Str]) -> Text {
  var tree = json.Tree.read_json(body) else panic("a body is JSON")
  tree.edit_at(path, field => {
    whole = field.as_int() else panic("the field is a whole number")
    field = json.Tree.read_json("{whole}.5") else panic("a number is JSON")
  }) else panic("the body has that field")

  tree.json()
}
