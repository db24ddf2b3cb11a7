// The routes by which a controller runs a session.
import error
import json { Json }
import server/http { Created, Reply, Request, Response, SignedIn }
import server/rules
import server/verbs { Verbs }
import ./access
import ./measurement { Report }
import ./replies { Next }
import ./state { database }
import ./units { Filter, SentCelsius }

pub fn add_routes(edit router: http.Router<Text>) {
  router.with(access.controllers, group => {
    group.write("POST /telescopes/:name/sessions", start)

    // There's room for the most stars that a report may have, each written in full.
    group.with(http.Options { max_body: 512 << 10 }, reports => {
      reports.write("PUT /telescopes/:name/sessions/:id/exposures/:number", report)
    })
  })

  router.with(access.astronomers_and_controllers, group => {
    group.read("GET /telescopes/:name/next", show_next)
  })
}

data NewSession is Json { filter: Filter, temperature: SentCelsius }

fn start(caller: SignedIn<Text>, request: Request, name: Str, new: NewSession) -> Response {
  allowed = access.allow(caller, name)
  database.write(request, caller, (state, tx) => {
    var telescope = allowed.telescope(state)
    started = telescope.start(
      tx.new_id(),
      new.filter,
      units.to_celsius(new.temperature),
      tx.now,
    ) catch e {
      fail replies.of_refusal(e)
    }

    state.save(name, telescope, started)
    Created(replies.of_progress(telescope, started)).respond()
  })
}

// A controller that got no reply sends the same report again, and is told what to do now. The
// exposure's number does the job of an idempotency key, whose saved reply could be out of date.
fn report(
  caller: SignedIn<Text>,
  request: Request,
  name: Str,
  id: Str,
  number: Int,
  sent: Report,
) -> Response {
  allowed = access.allow(caller, name)
  measured = sent.measurement()
  database.write(request, rules.caller(caller).ignore_idempotency_key(), (state, tx) => {
    var telescope = allowed.telescope(state), current = error.found(state.find_session(name, id))
    if not current.has_exposure(number, measured) {
      current = telescope.report(id, number, measured, tx.now) catch e {
        fail replies.of_refusal(e)
      }

      state.save(name, telescope, current)
    }

    http.json_of(200, replies.of_progress(telescope, current))
  })
}

fn show_next(caller: SignedIn<Text>, request: Request, name: Str) -> Next {
  allowed = access.allow(caller, name)
  database.read(request, state => replies.of_next(allowed.telescope(state)))
}
