// What clients are sent.
import error
import json { Json }
import server/http
import ./search { Purpose, Reason }
import ./session { Session }
import ./setup { Setup }
import ./telescope { Refusal, Telescope }
import ./units { Filter, Focus, Position }

pub type PageSize = Int where 1 <= it <= 200

// The part of a list that's wanted. `page` is the `next_page` of the reply before.
pub data Paging is http.Query { page: Text = "", limit: PageSize = 50 }

pub data TelescopeReply is Json { name: Text, setup: Setup, trusted: Focus }

pub fn of_telescope(name: Str, telescope: Telescope) -> TelescopeReply {
  TelescopeReply { name, setup: telescope.setup, trusted: telescope.trusted }
}

pub fn of_refusal(refusal: Refusal) -> error.Error {
  code: error.Sentence = "{refusal}"
  match refusal {
    :trusted_out_of_reach =>
      error.bad_request("The trusted position and its run-up must be within the travel.", code)
    :trusted_needed =>
      error.bad_request("Reversing the approach needs a new trusted position.", code)
    :session_running => error.conflict("A session is running on this telescope.", code)
    :session_ended => error.conflict("That session has ended. Ask the telescope what's next.", code)
    :wrong_exposure =>
      error.conflict("That isn't the exposure that the session is waiting for.", code)
    :not_rejectable =>
      error.conflict("Only the latest focus can be rejected, while it's still trusted.", code)
    :earlier_out_of_reach => error.conflict(
      "The position that was trusted before that session is now out of reach.",
      code: "not_rejectable",
    )
  }
}

// What the controller should do now. It comes from the telescope and never from a session, so that
// a reply about an old session can't send the focuser to a position that's out of date.
pub type Next = expose(Expose) | hold(Hold)
pub Next is Json { tag = :member("action") }

// These have private fields, so that no other module can make a Next.
pub type Expose {
  session: Text,
  exposure: Int,
  filter: Filter,
  purpose: Purpose,
  position: Position,
  moves: [Position; 2],
  wait_seconds: Int,
}

pub type Hold { position: Position, moves: [Position; 2] }

pub Expose is Json
pub Hold is Json

pub fn of_next(telescope: Telescope) -> Next {
  // Whatever a controller is told, it stays within the travel, and arrives from the one direction.
  claim match result {
    :expose(next) => telescope.setup.focuser.is_safe_approach(next.moves, next.position)
    :hold(next) => telescope.setup.focuser.is_safe_approach(next.moves, next.position)
  }

  claim if telescope.running is none {
    result is :hold(next) and next.position == (telescope.corrected else telescope.trusted.position)
  }

  claim if telescope.running is some(session) and session.status is :running(request) {
    result is :expose(next)
      and next.position == request.position
      and next.session == session.id
      and next.exposure == session.exposures.size + 1
      and next.filter == session.filter
  }

  (position, moves) = (telescope.target(), telescope.moves())
  if telescope.running is some(running) and running.status is :running(request) {
    return :expose(Expose {
      session: running.id,
      exposure: running.exposures.size + 1,
      filter: running.filter,
      purpose: request.purpose,
      position,
      moves,
      wait_seconds: search.pause_after(running.exposures).seconds(),
    })
  }

  :hold(Hold { position, moves })
}

pub type Outcome = running | focused | failed

pub data Summary is Json {
  id: Text,
  filter: Filter,
  status: Outcome,
  exposure_count: Int,
  started_at: Moment,
  ended_at: Moment? = none,
  best_focus: Focus? = none,
  reason: Reason? = none,
  returned_to: Focus? = none,
}

pub fn summary(session: Session) -> Summary {
  claim match session.status {
    :running(_) => result.status is :running and result.best_focus is none
    :focused(focus) => result.status is :focused and result.best_focus == focus
    :failed(reason) => result.status is :failed
      and result.best_focus is none
      and result.reason == reason
      and result.returned_to == session.fallback
  }

  Session { id, filter, started_at, updated_at, .. } = session
  running = Summary {
    id,
    filter,
    status: :running,
    exposure_count: session.exposures.size,
    started_at,
  }

  match session.status {
    :running(_) => running
    :focused(focus) => Summary {
      ..running,
      status: :focused,
      ended_at: updated_at,
      best_focus: focus,
    }
    :failed(reason) => Summary {
      ..running,
      status: :failed,
      ended_at: updated_at,
      reason,
      returned_to: session.fallback,
    }
  }
}

pub data Progress is Json { session: Summary, next: Next }

pub fn of_progress(telescope: Telescope, session: Session) -> Progress {
  Progress { session: summary(session), next: of_next(telescope) }
}
