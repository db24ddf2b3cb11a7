import ./controller { run_session }
import ./focuser { Approach, Focuser }
import ./setup { ExposureLimit, Setup }
import ./sky { Sky }
import ./telescope { Telescope }
import ./units { Focus }
import ./usual { dusk, home }

test "stars that never change are explained as that, whatever ends the session" (
  below: u8,
  above: u8,
  approach: Approach,
  max_exposures: ExposureLimit,
) {
  focuser = Focuser {
    min_position: -150 - 20 * Int(below),
    max_position: 800 + 20 * Int(above),
    backlash: 150,
    approach,
  }

  setup = Setup { focuser, step: 100, max_exposures }
  var telescope = Telescope(setup, Focus { ..home, position: 0 }, dusk)
  var sky = Sky { focus: 0.0, blur: 0.0, noise: 0.02 }
  session = run_session(edit telescope, edit sky)
  expect of(session).explanation is some(why)
    and why.contains("the step is too small or the focuser isn't moving the optics")
}

test "a wrong rate is named as a cause of a poor fit, or of one that isn't confirmed" {
  expect explain(each(Reason.poor_fit, :not_confirmed)).contains("a wrong rate")
}
