// The routes by which a controller runs a session or corrects the focus between two, and
// astronomers see how it went.
import json { Json }
import server/http { Created, Request, SignedIn }
import server/jobs
import server/saved_state { Tx }
import server/verbs { Verbs }
import ./access { Allowed }
import ./evidence { Evidence }
import ./measurement { Report }
import ./replies { Next, Paging, Progress, Summary }
import ./state { State, database, is_by_astronomer }
import ./telescope { Refocus }
import ./units { Filter, SentCelsius }

pub fn add_routes(edit router: http.Router<Text>) {
  router.with(access.controllers, group => {
    group.write("POST /telescopes/:name/sessions", start)
    group.write("PUT /telescopes/:name/correction", correct)

    // There's room for the most stars that a report may have, each written in full.
    group.with(http.Options { max_body: 512 << 10 }, reports => {
      reports.write("PUT /telescopes/:name/sessions/:id/exposures/:number", report)
    })
  })

  router.with(access.astronomers_and_controllers, group => {
    group.read("GET /telescopes/:name/next", show_next)
    group.read("GET /telescopes/:name/sessions", list)
    group.read("GET /telescopes/:name/sessions/:id", show_evidence)
    group.write("POST /telescopes/:name/sessions/:id/cancel", cancel)
  })

  router.background(
    () => jobs.when_due(database, state => state.telescopes.times(it => it.deadline), time_out)
  )
}

data Conditions is Json { filter: Filter, temperature: SentCelsius }

// All that's saved for a start's idempotency key. A whole reply would go out of date, and could
// then send the focuser past limits that have changed since.
data Receipt is Json { session: SessionId }
data SessionId { id: Text }

// A start that's sent again with its key gets the session that it began, as that is now.
fn start(
  caller: SignedIn<Text>,
  request: Request,
  name: Str,
  new: Conditions,
) -> Created<Progress> {
  allowed = access.allow(caller, name)
  saved = database.write(request, caller, (state, tx) => {
    allowed.require_controller(tx)
    var telescope = allowed.telescope(state)
    started = telescope.start(
      tx.new_id(),
      new.filter,
      units.to_celsius(new.temperature),
      tx.now,
    ) catch e {
      fail replies.of_refusal(e)
    }

    state.save(name, telescope, started)
    http.json_of(201, Receipt { session: SessionId { id: started.id } })
  })

  body = saved.bytes()?.utf8() else panic("a receipt is JSON")
  receipt = json.try_decode<Receipt>(body) else panic("a start saves a receipt")
  Created(progress(request, allowed, receipt.session.id))
}

// A controller that got no reply sends the same report again, and is told what to do now. The
// exposure's number does the job of an idempotency key.
fn report(
  caller: SignedIn<Text>,
  request: Request,
  name: Str,
  id: Str,
  number: Int,
  sent: Report,
) -> Progress {
  allowed = access.allow(caller, name)
  measured = sent.measurement()
  database.change(caller, (state, tx) => {
    allowed.require_controller(tx)
    if allowed.session(state, id).has_exposure(number, measured) { return }
    var telescope = allowed.telescope(state)
    changed = telescope.report(id, number, measured, tx.now) catch e { fail replies.of_refusal(e) }
    state.save(name, telescope, changed)
  })

  progress(request, allowed, id)
}

fn cancel(caller: SignedIn<Text>, request: Request, name: Str, id: Str) -> Progress {
  allowed = access.allow(caller, name)
  database.change(caller, (state, tx) => {
    if not is_by_astronomer(tx) { allowed.require_controller(tx) }
    if allowed.session(state, id).status is :failed(:canceled) { return }
    var telescope = allowed.telescope(state)
    stopped = telescope.stop(id, :canceled, tx.now) catch e { fail replies.of_refusal(e) }
    state.save(name, telescope, stopped)
  })

  progress(request, allowed, id)
}

fn progress(request: Request, allowed: Allowed, id: Str) -> Progress {
  database.read(request, state => {
    replies.of_progress(allowed.telescope(state), allowed.session(state, id))
  })
}

data Correction is Json { next: Next, refocus: List<Refocus> }

// A correction can safely be made twice, so it needs no idempotency key.
fn correct(caller: SignedIn<Text>, request: Request, name: Str, sent: Conditions) -> Correction {
  allowed = access.allow(caller, name)
  temperature = units.to_celsius(sent.temperature)
  refocus = database.change(caller, (state, tx) => {
    allowed.require_controller(tx)
    var telescope = allowed.telescope(state)
    reasons = telescope.correct(sent.filter, temperature, tx.now) catch e {
      fail replies.of_refusal(e)
    }

    state.telescopes.put(name, telescope)
    reasons
  })

  database.read(request, state => {
    telescope = allowed.telescope(state)

    // A session that has started since has ended the correction, as if it had come first.
    if telescope.running is not none { fail replies.of_refusal(:session_running) }
    Correction { next: replies.of_next(telescope), refocus }
  })
}

fn time_out(edit state: State, edit tx: Tx, name: Str) {
  var telescope = state.telescopes.get(name) else panic("a telescope that's due is there")
  running = telescope.running else panic("only a running session has a deadline")
  if tx.now < running.deadline() { panic("a session that's due has reached its deadline") }
  stopped = telescope.stop(running.id, :timed_out, tx.now) catch _ {
    panic("that session is running")
  }

  state.save(name, telescope, stopped)
}

fn show_next(caller: SignedIn<Text>, request: Request, name: Str) -> Next {
  allowed = access.allow(caller, name)
  database.read(request, state => replies.of_next(allowed.telescope(state)))
}

fn show_evidence(caller: SignedIn<Text>, request: Request, name: Str, id: Str) -> Evidence {
  allowed = access.allow(caller, name)
  database.read(request, state => evidence.of(allowed.session(state, id)))
}

data Sessions { running: Summary?, ended: List<Summary>, next_page: Text? }
Sessions is Json { writes_null = true }

// Lists the newest first.
fn list(caller: SignedIn<Text>, request: Request, name: Str, paging: Paging) -> Sessions {
  allowed = access.allow(caller, name)
  database.read(request, state => {
    running = allowed.telescope(state).running.map(session => replies.summary(session))
    page = state.ended.all()
      .under(name)
      .reversed()
      .page(paging.page, paging.limit, (_, session) => replies.summary(session))
    Sessions { running, ended: page.items, next_page: page.next }
  })
}
