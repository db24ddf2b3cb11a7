# Telescope focusing sessions

This is an HTTP service that tells a robotic telescope where to move its focuser next. Stars shrink
as a telescope nears focus, and swell again beyond it. So the telescope's controller moves, takes an
exposure and reports the stars' sizes, until the service has found where they're smallest and has
confirmed it. The service also learns how the focus moves with the filter and the temperature, and
corrects the focuser for those without any exposures. When it gives up, it keeps the evidence for
the duty astronomer.

It has only been tried on simulated telescopes. The last two sections give its
[limits](#limits), and say [what's proved and what's only tested](#whats-proved-and-whats-tested).

## Terms

- An *astronomer* is a person with an account. A *controller* is the program that runs one
  telescope, and has that telescope's key.
- A *position* is a whole number of the motor's steps. The setting `step` is the distance between
  the positions that are measured, such as 100 steps.
- Gears have slack, so the focuser always arrives from the same direction, its *approach*, after a
  *run-up* of `backlash` steps. A position is *in reach* if both it and its run-up are within the
  travel limits.
- A *session* is one attempt to find the best focus. The *trusted* focus is the position, filter and
  temperature that a session last accepted, unless an astronomer has since given another or gone
  back to an earlier one.
- A *sweep* is one pass through focus, and a session makes one or two. Each position that it measures
  is a *point*. The sizes at its points make a V, whose two sides are the *slopes*.
- Two sizes agree if they're within the *tolerance*, which is 10% unless the setup gives another.
- The *rate* is how many steps the focus moves for each °C of warming, and that movement is *drift*.
  A filter's *offset* is how far its focus is from another's. A *slip* is a sudden move of the focus
  for any other reason, as when the mirror shifts.
- A *comparison* is a pair of accepted focuses in one filter, at least 2 °C apart. The rate is
  learned from those. A *direct change* is a pair of accepted focuses in different filters, one
  right after the other. Offsets are learned from those.
- The *estimate* is the trusted position plus the filter's offset and the drift, or the nearest
  position to that which is in reach.

## Running it

This example needs curl and Python, and its commands go in one shell. First build the server and
start it, with a name and a password for the first astronomer, who is the admin:

```sh
stet build
ADMIN_NAME=vera ADMIN_PASSWORD='a long password' tmp/main &
URL=http://127.0.0.1:8080
curl -s --retry 10 --retry-connrefused $URL/healthz
```

It listens on `HOST` (127.0.0.1) and `PORT` (8080), and keeps its data in the folder `DATA` (data).

The astronomer logs in, registers a telescope with a position at which it's in focus, and makes the
key for its controller. This telescope's focus falls by 50 steps for each degree that it cools.

```sh
field() { python3 -c "import json, sys; print(json.load(sys.stdin)$1)"; }
TOKEN=$(curl -s $URL/login --json '{"name": "vera", "password": "a long password"}' | field '["token"]')
curl -s $URL/telescopes --oauth2-bearer $TOKEN --json '{"name": "north",
  "setup": {"focuser": {"min_position": 0, "max_position": 20000, "backlash": 150},
            "step": 100, "steps_per_degree": 50},
  "trusted": {"position": 10000, "filter": "R", "temperature": 12}}'
NORTH=$URL/telescopes/north
KEY=$(curl -s $NORTH/key --oauth2-bearer $TOKEN --json '{}' | field '["key"]')
```

The controller starts a session. Each reply has the `session` so far, and what to do `next`:

```sh
ANSWER=$(curl -s $NORTH/sessions --oauth2-bearer $KEY --json '{"filter": "R", "temperature": 12}')
ID=$(echo "$ANSWER" | field '["session"]["id"]')
echo "$ANSWER"
```
```json
{"session": {"id": "…", "filter": "R", "status": "running", "exposure_count": 0, "started_at": "…"},
 "next": {"action": "expose", "session": "…", "exposure": 1, "filter": "R", "purpose": "bracket",
          "position": 10000, "moves": [9850, 10000], "wait_seconds": 0}}
```

While the action is `expose`, the controller drives to each of `moves` in turn, waits for
`wait_seconds`, takes an exposure, and reports its stars' sizes and the position that the focuser
reads. Here, `stars` stands in for a camera whose best focus is at 10200:

```sh
stars() { python3 -c "import math; print([math.hypot(2.5, 0.025 * ($1 - 10200))] * 9)"; }
while [ "$(echo "$ANSWER" | field '["next"]["action"]')" = expose ]; do
  NUMBER=$(echo "$ANSWER" | field '["next"]["exposure"]')
  AT=$(echo "$ANSWER" | field '["next"]["position"]')
  ANSWER=$(curl -s -X PUT $NORTH/sessions/$ID/exposures/$NUMBER --oauth2-bearer $KEY \
    --json "{\"position\": $AT, \"temperature\": 12, \"star_sizes\": $(stars $AT)}")
done
echo "$ANSWER"
```
```json
{"session": {"id": "…", "filter": "R", "status": "focused", "exposure_count": 11,
             "started_at": "…", "ended_at": "…",
             "best_focus": {"position": 10200, "filter": "R", "temperature": 12.00}},
 "next": {"action": "hold", "position": 10200, "moves": [10050, 10200]}}
```

When the action is `hold`, the session is over, and the moves lead to the best focus, or back to the
trusted position if it failed. The example goes on below, with a correction and a rejection. When
you've finished, `kill $!` stops the server.

A report that got no reply can be sent again, and so can a start that had an `Idempotency-Key`.
Either is told what to do now. After a restart or a 409, the controller should ask
`GET /telescopes/:name/next`. test/night.py has a whole controller.

A controller's key outlives the astronomer who made it, so that the telescope doesn't stop. Anyone
who kept a copy can still run sessions, and so move the trusted position. So when you remove an
astronomer, replace the controllers' keys.

## How a session goes

1. **Start.** It begins at the estimate, and searches for stars. Until it has a usable exposure, each
   one with too few stars moves it on: to the start again, the trusted position, 4 × `step` below and
   above the start, 8 × `step` below and above it, and the start once more. A place that's out of
   reach becomes the nearest that isn't. So the search reaches 8 × `step` each way, and finds a focus
   whose stars can be seen from there or from the trusted position. For one that's farther off, an
   astronomer has to enter its filter's offset or set the trusted position.
2. **Measure.** An exposure's size is the median of its stars'. It's *flawed* if it has too few
   stars, their sizes spread by over a quarter, the focuser isn't where it was sent, or the
   temperature is over 5 °C from the one sent with the start. Otherwise it's *valid*. A pause
   follows a flawed one, and it's asked for again unless the search for stars moves on.
3. **Bracket.** It steps outward until each side has four points that are over 30% larger than the
   smallest. Three will do where the travel ends or stars can't be found. Before it tries such a
   place again, it repeats a smallest point that's too small for its neighbors, since that may be
   the camera's hot pixels. If three repeats of that point have too few stars, the second sweep
   begins beside it.
4. **Repeat.** The smallest point is measured again, and so is any that's off its slope's line. If
   two readings disagree, a third decides. A point that stays off its line is left out. If one slope
   was finished before the other was begun, its innermost point is measured again too, in case the
   focus has slipped.
5. **Fit.** Positions are corrected for the change in temperature, and a line is fitted to each
   slope. Each needs three points on it. If the rate was learned from fewer than three comparisons,
   it may be wrong, so the second sweep's positions aren't corrected.
6. **Confirm.** The lines' crossing is accepted if stars there are no larger than at the smallest
   point, within the tolerance. After two misses or a poor fit, there's one more sweep. The focus's
   temperature is the median of the last three valid exposures'.

A session fails with `unusable_exposures` (eight flawed in a row), `out_of_exposures`,
`out_of_travel`, `poor_fit`, `not_confirmed`, `canceled` or `timed_out` (30 minutes with no report).

## What it learns

The learned rate is the median of the comparisons. A slip between sessions spoils one comparison,
and it takes three to outvote that. So a rate that an astronomer entered is used until there are
three, and if none was entered, the first comparison is used at once.

When `filter_offsets` lists both the trusted filter and the wanted one, their difference is the
offset, until there have been three direct changes between those two. Any other offset is learned,
either from direct changes or by way of other filters. Entered and learned offsets are never added
together, so list every filter that sessions are run in.

While no rate is entered or learned, cooling can't be told from an offset. So until there's a rate,
a change of filter whose focuses are 2 °C or more apart gives no offset, and isn't counted as a
direct change. A chain of filters likewise stops once its changes add up to 2 °C.

## Between sessions

A *correction* moves the focuser to the estimate, with no exposures:

```sh
curl -s -X PUT $NORTH/correction --oauth2-bearer $KEY --json '{"filter": "R", "temperature": 10}'
```

In the example, that's 2 °C colder than the focus at 10200, so the reply is:

```json
{"next": {"action": "hold", "position": 10100, "moves": [9950, 10100]}, "refocus": ["temperature"]}
```

Through a night, a controller does this before each exposure:

1. Send a correction with the filter that it's about to use and the temperature now. One that got no
   reply can be sent again. During a session it gets 409 `session_running`.
2. Drive to each of `moves`, unless they're the same as the last ones that it made.
3. If `refocus` isn't empty, run a session when it suits. That's only advice. A session that fails
   returns to the trusted position, so send the correction again afterward.

The held position stays as it is if the estimate is less than a fifth of `step` away, or after a
`temperature_jump`. `GET …/next` gives it too, even after a restart. A session's start, an accepted
PATCH, a rejection or deleting the learning ends the correction, and an idle telescope then holds
the trusted position.

| In `refocus`, in this order | When |
|-|-|
| `temperature_jump` | The temperature is over 10 °C from the trusted focus's, so the sensor may have failed |
| `unknown_filter` | The filter has no offset from the trusted one, entered or learned |
| `out_of_reach` | The estimate had to be brought into reach |
| `temperature` | The temperature is at least `refocus_degrees` from the trusted focus's |
| `age` | The trusted focus was accepted, or given by an astronomer, at least `refocus_minutes` ago, or a rejection has gone back to it |

Corrections see no stars, so they can't notice a slip of the focus, which lasts until the next
session. Nor do they smooth a noisy sensor: each believes its one reading, and the focuser follows.

## Taking back a wrong focus

Reject a session when you know that the focus it accepted is wrong, as when the mirror slipped and
has come back. Otherwise that focus is learned from, and can send corrections the wrong way.

```sh
curl -s -X POST $NORTH/sessions/$ID/reject --oauth2-bearer $TOKEN
```
```json
{"name": "north", "setup": "…", "trusted": {"position": 10000, "filter": "R", "temperature": 12.00}}
```

The reply is the telescope, like a PATCH's. The focus that was trusted when that session started is
trusted again, and `next` holds it. It counts as old, so corrections give `age` until another is
accepted or given. The rate and offsets are as if the session had failed, and its evidence stays as
it was, with the status `focused`.

Do it before another session focuses, and before you PATCH `trusted`, since either makes the wrong
focus stay in the learning. If the focus has really moved, and will stay there, give `trusted`
instead. If the optics or the filters have been replaced, delete the learning.

While a session is running, a rejection gets 409 `session_running`, so cancel that one first. It
gets 409 `not_rejectable`, and changes nothing, in these cases:
- The session isn't the latest that ended `focused`, or has been rejected already. So only one step
  can be taken back, and sending it twice is safe.
- An astronomer has given `trusted` since.
- The setup has changed, so that the earlier position is out of reach.
- The session ended under a version of the service that had no rejections.

## Routes

| Route | Who | What it does |
|-|-|-|
| `POST /login`, `POST /logout` | astronomer | Takes `name` and `password`, and returns a `token`, or ends it |
| `PUT /password` | astronomer | Takes `password` and `new_password` |
| `POST`, `GET /astronomers`, `DELETE /astronomers/:id` | admin | Adds (`name`, `password`), lists or removes accounts |
| `POST`, `GET /telescopes` | astronomer | Registers or lists telescopes |
| `GET /telescopes/:name` | both | The setup and the trusted position |
| `PATCH /telescopes/:name` | astronomer | Replaces `setup`, `trusted` or both, between sessions |
| `POST …/key` | astronomer | Replaces the controller's key. Ten minutes after a login, it needs `password` |
| `POST …/sessions` | controller | Starts a session |
| `PUT …/sessions/:id/exposures/:number` | controller | Reports an exposure, with up to 10,000 sizes from 0.001 to 10,000 |
| `POST …/sessions/:id/cancel` | both | Fails a running session |
| `POST …/sessions/:id/reject` | astronomer | Takes back the latest focus, between sessions |
| `PUT …/correction` | controller | Corrects the focuser for a `filter` and `temperature`, and says whether to `refocus` |
| `GET …/next` | both | What the controller should do now |
| `GET …/sessions` | both | The `running` session, and those that have `ended`, newest first |
| `GET …/sessions/:id` | both | The evidence: every exposure and its flaw, the latest fit, and why it gave up |
| `GET`, `DELETE …/learning` | both, astronomer | Shows the rate and filter offsets in use, or forgets the learned ones |
| `GET /healthz` | anyone | Whether the service is up |

Lists of telescopes and sessions take `limit`, and the last reply's `next_page` as `page`.

## The setup

In a PATCH, a `setup` that leaves out `focuser.approach` keeps the telescope's own, and any other
field that's left out takes its default, so send `filter_offsets` again to keep them. Reversing the
approach shifts every position by the gears' slack, so it needs `trusted` too. Without that, it gets
400 `trusted_needed`, and nothing changes.

| In `setup` | Default | Meaning |
|-|-|-|
| `focuser.min_position`, `max_position` | | The travel limits, within ±1,000,000,000 steps |
| `focuser.backlash` | | The run-up to every position. It must be at least the gears' slack |
| `focuser.approach` | `increasing` | Or `decreasing` |
| `step` | | The distance between points. One step from focus should swell stars by a tenth to four fifths |
| `min_stars` | 5 | The fewest in a valid exposure |
| `tolerance_percent` | 10 | How far sizes may differ and still agree, from 1 to 25 |
| `max_exposures` | 60 | The most in a session, from 11 to 200 |
| `steps_per_degree` | 0 | The rate, until one is learned. 0 means that none is entered |
| `filter_offsets` | `{}` | Up to 32 filters, each with whole steps from any common zero, within ±1,000,000,000 |
| `refocus_degrees` | 2 | The change in °C at which a session is advised, from 0.1 to 10, with two decimal places at most |
| `refocus_minutes` | 120 | The trusted focus's age at which a session is advised, from 1 to 1440 |

## Limits

The figures are from simulations. One `step` of 100 swells stars by 41%, they show up to 700 steps
from focus, the tolerance is the default, and the true rate is 50 unless it says otherwise.

A session can accept a blurred focus:
- **After a small slip.** One of about a `step` has left stars 50% too large. Under a clear sky,
  one of two to ten steps has always ended sharp or failed.
- **If the focus keeps moving,** or slips twice. At up to 10 steps an exposure that the rate doesn't
  account for, stars have been left 39% too large.
- **With a wrong rate,** which one slip can teach until there are three comparisons. A first sweep
  still uses it, and on a night that cools by 0.05 °C an exposure, has left stars 28% too large.
- **On a rough night.** A confirmation is compared only with the sweep's smallest point, which
  cooling or gusts may have swollen too. Of accepted focuses, 7% left stars over 10% too large while
  the rate was unknown, and 1% once it was known. The worst of 20,000 was 64% too large.
- **With a coarse sensor.** One that reads to 0.5 °C has left stars twice their best size at a rate
  of −200, and 14% too large at 50.

A session can fail although the focus is there to be found:
- **Lasting hot pixels may still mislead it,** since they count as stars. So may one exposure of them
  before any stars have been seen. Those can't be told from stars that cloud then hides, so they end
  the search for stars.
- **After cloud,** it can spend its last tries on a side that never had stars. With the focus 650
  steps above the start, three cloudy exposures did that.
- **Equal sizes lead it downward,** even if the focus is above. So a controller shouldn't cap them.
- **One gust** can fail it as `out_of_travel`, if the focus is three steps from a limit.

Corrections can be off, with no advice to refocus:
- **A slip within a session can spoil the rate,** even an entered one, until there are five
  comparisons. So can any one wrong focus that isn't rejected, since it's in two of them. With
  focuses 2 °C apart, such a slip turns 50 into anything from 25 to 65.
- **A wrong focus can't be rejected once another has followed it.** One that was 300 steps off left a
  rate of −100, and a correction 285 steps off. Delete the learning then.
- **A slip between two filters' sessions is learned as their offset,** until more changes outvote it.
- **A PATCH of `setup` clears an entered rate or offsets** that it leaves out.

## What's proved, and what's tested

The main points are these:
- **It's proved that the focuser is moved safely.** It stays within its travel, always arrives from
  one direction, and goes back to the trusted position when a session fails.
- **It's proved that a focus is accepted only on evidence:** a confirming exposure, and valid
  measurements on both sides.
- **It's proved that only an accepted focus or an astronomer changes what's trusted or learned,** and
  that only a telescope's own controller runs its sessions.
- **It's only tested that a focus is found, and that it's the right one.** So are the rate and the
  offsets that are learned.

A proof covers every input, unless the request stops with an internal error. The proofs trust Stet's
store, and its sign-in to say who holds an account or a key. The points marked † are rules about the
saved data, in src/state.stet. Those are proved for every route and job, and are also checked on each
change. In the tests, *sharp* means that stars are less than 10% larger than they could be.

### Moving the focuser

Proved:
- Every move in a `next`, including the run-up, the search for stars and a correction, is within the
  travel limits. A `next` is always worked out from the saved telescope as the request is answered,
  and never kept for a repeat. But moves that have already been sent may be past limits that an
  astronomer sets afterward.
- Every position is reached by a run of the whole backlash in the chosen direction. If the gears'
  slack is no more than that, the optics end up in the same place wherever they were before, until
  an astronomer changes the direction.
- When a session fails, for any reason, the telescope's `next` becomes the position that was trusted
  before it, and never a corrected one.
- A PATCH changes the direction only to one that it names, and only along with a trusted position.
  One that's refused changes nothing.
- An idle telescope takes any valid setup that keeps the trusted position in reach, unless that
  reverses the approach without giving `trusted`.

Only tested:
- The service tells correctly whether a PATCH names a direction.

### Finding a focus

Proved:
- A session accepts a position only after a valid exposure there has confirmed it. Those stars are
  at most the tolerance larger than at the latest sweep's smallest point, and that sweep has a valid
  exposure with larger stars on each side. A point's size is the middle one of its readings, or the
  larger of two. This doesn't prove that the stars are sharp.
- The temperature of a focus that's accepted is the median of its session's last three valid
  exposures'. So no one reading can put it outside the range of the others.
- An idle telescope takes any start. It runs one session at a time, and never asks for more than
  `max_exposures`. It takes the exposure that it's waiting for, if that comes before the timeout,
  and no other.

Only tested:
- A focus is found, it's the right one, and each slope has three points. On simulated nights with
  cloud, gusts, slack and cooling at a known rate, at least 99% of sessions find a focus, and about
  1% leave stars that aren't sharp. More do so until the rate is known.
- Under a clear sky, a session ends sharp or fails whenever the focus slips once by two to ten of
  `step`.
- Once a session has seen stars under a clear, steady sky, one exposure of hot pixels doesn't fail
  it. They're tried at sizes below the stars' best.
- A wrong rate, learned from one slip, doesn't fail the sessions of a clear night.
- The search for stars tries the places that are listed above, and doesn't shorten a slope.
- The median and the spread of an exposure's stars are worked out correctly.
- A silent session does time out, 30 minutes after its latest new report. No report causes a panic.

### Evidence

Proved:
- The evidence has every exposure, in order, with what was measured and any flaw.
- No exposure is dropped or changed. A session is kept when it ends, and never changes afterward. †

Only tested:
- The evidence shows the right fit and explanation.

### Trust and learning

Proved:
- The trusted position, its time and what's learned change only by an accepted focus or by an
  astronomer, so never by a correction. †
- An accepted focus becomes the trusted one from that moment, and is added once to the learning. A
  failed session changes neither, and leaves no correction, whoever ended it. †
- Two filters in `filter_offsets` have their entered offset until three direct changes between them
  are counted, and any other offset is the learned one.

Only tested:
- The rate, the learned offsets, the count of direct changes and the estimate are worked out
  correctly.
- One lasting slip between sessions can't spoil the rate if one was entered, or once it has been
  well measured.
- While no rate is known, no offset has 2 °C of drift in it.

### Corrections

Proved:
- An idle telescope takes any correction, and it changes nothing but the held position. That becomes
  the estimate, unless it's already less than a fifth of `step` away or the reply says
  `temperature_jump`.
- Each reason to refocus is given just when the table says.
- A start, an accepted PATCH, a rejection or deleting the learning ends a correction.

Only tested:
- Corrections keep stars sharp. On a simulated night that cools by 12 °C, through four filters with
  entered offsets and a rate that's a fifth too low, five sessions are enough for that.
- The reasons to refocus come in the table's order.

### Rejections

Proved:
- A rejection goes back to the focus that was trusted when the session started, which then counts as
  old. It takes only that session's focus out of the learning. If that focus had pushed the oldest
  of 500 out, the oldest comes back. Nothing more can be rejected until another focus is accepted.
- A rejection is taken just when the telescope is idle, the session is the latest to have focused,
  nothing has been rejected or given as trusted since, and the earlier position is in reach. One
  that's refused changes nothing.
- A focus can be rejected only once, and that takes no other out of the learning. The number of
  focuses in the learning falls in no other way, unless they're all deleted. †

Refusing a session from a version that had no rejections was only tried by hand.

### Who may act, and who may see

Proved:
- Only a telescope's own controller corrects it, starts its sessions or adds exposures. But any
  astronomer can make a key, and so act as a controller. †
- A session is ended only by that controller, by an astronomer's cancel, or by its 30-minute
  timeout. †
- Only an astronomer registers a telescope, changes its setup or rejects a focus. †
- The check of a caller's access looks at no telescope, and what's saved for one telescope makes no
  difference to looking up another, or one of its sessions.

Only tested:
- No reply, list or refusal tells a controller of another telescope.
- Only the admin manages accounts, and only an astronomer makes a key.

### The routes

It's only tested that the routes take valid requests, pass them to the focusing logic, save what it
decides, send its answer as JSON and count a repeat once. So it's only tested that a rejection, a
correction or a PATCH that gets 200 has been saved. The routes are compared with a plain model, and
tried through retries, races, crashes and a full disk. The example above is run as a test too.
