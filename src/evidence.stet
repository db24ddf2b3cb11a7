// The record of a session, as the duty astronomer reads it.
import json { Json }
import ./curve { Fit }
import ./measurement { Flaw }
import ./replies { Summary }
import ./search { Exposure, Plan, Purpose, Reason }
import ./session { Session }
import ./units { Celsius, Pixels, Position }

pub data Evidence is Json {
  session: Summary,
  explanation: Text?,
  plan: Plan,
  exposures: List<Entry>,
  fit: Fit?,
}

// `size` and `spread` are left out if there were no stars.
pub data Entry {
  number: Int,
  reported_at: Moment,
  sweep: Int,
  purpose: Purpose,
  requested_position: Position,
  position: Position,
  temperature: Celsius,
  stars: Int,
  size: Pixels?,
  spread: Pixels?,
  flaw: Flaw?,
}

pub fn of(session: Session) -> Evidence {
  // Every exposure is shown, in order, as it was measured and judged.
  claim result.exposures.size == session.exposures.size and every i, exposure in session.exposures {
    result.exposures[i].number == i + 1 and result.exposures[i].shows(exposure)
  }

  Evidence {
    session: replies.summary(session),
    explanation: if session.status is :failed(reason) { explain(reason) } else { none },
    plan: session.plan,
    exposures: List.filled_by(session.exposures.size, i => entry(i + 1, session.exposures[i])),
    fit: session.fit,
  }
}

spec fn Entry.shows(self, exposure: Exposure) -> Bool {
  measured = exposure.measured
  @requested_position == exposure.request.position
    and @position == measured.position
    and @temperature == measured.temperature
    and @stars == measured.stars
    and @flaw == exposure.flaw
    and (measured.stars == 0 or (@size == measured.size and @spread == measured.spread))
}

fn entry(number: Int, exposure: Exposure) -> Entry {
  Exposure { request, measured, flaw, reported_at } = exposure
  Entry {
    number,
    reported_at,
    sweep: request.sweep,
    purpose: request.purpose,
    requested_position: request.position,
    position: measured.position,
    temperature: measured.temperature,
    stars: measured.stars,
    size: if measured.stars > 0 { measured.size } else { none },
    spread: if measured.stars > 0 { measured.spread } else { none },
    flaw,
  }
}

table explain(reason: Reason) -> Str {
  :unusable_exposures => "Too many exposures in a row were flawed. Their flaws point to cloud, a focus that's too far away for stars to be found, the focuser or the temperature sensor."
  :out_of_exposures   => "The exposures ran out. If the sizes barely change, the step is too small or the focuser isn't moving the optics."
  :out_of_travel      => "A position that had to be measured was beyond a travel limit. If the sizes barely change, the step is too small or the focuser isn't moving the optics. Otherwise the focus is too near that limit, or past it."
  :poor_fit           => "The sizes didn't lie on two slopes that make a V, even in a second sweep. The seeing or the focus may be changing, or a wrong rate (steps_per_degree) may have been used to correct for temperature."
  :not_confirmed      => "Exposures at the fitted focus didn't confirm it, even in a second sweep. The seeing or the focus may be changing, or a wrong rate (steps_per_degree) may have been used to correct for temperature."
  :canceled           => "An astronomer or the controller canceled it."
  :timed_out          => "The controller stopped reporting."
}
