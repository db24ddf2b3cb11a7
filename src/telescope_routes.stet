// The routes by which astronomers manage telescopes.
import error
import json { Json }
import server/http { Created, Reply, Request, Response, SignedIn }
import server/verbs { Verbs }
import ./replies
import ./setup { Setup }
import ./state { database }
import ./telescope { Telescope }
import ./units { Filter, Focus, Position, SentCelsius }

pub fn add_routes(edit router: http.Router<Text>) { router.write("POST /telescopes", register) }

type Name = Text
  where 1 <= it.size <= 64 and it.bytes.all(byte => byte is 'a'..='z' | '0'..='9' | '-'),
    "must have 1 to 64 lower-case letters, digits or hyphens"

data SentFocus is Json { position: Position, filter: Filter, temperature: SentCelsius }

fn SentFocus.rounded(self) -> Focus {
  Focus { position: @position, filter: @filter, temperature: units.to_celsius(@temperature) }
}

data NewTelescope is Json { name: Name, setup: Setup, trusted: SentFocus }

fn register(caller: SignedIn<Text>, request: Request, new: NewTelescope) -> Response {
  telescope = Telescope(new.setup, new.trusted.rounded()) catch e { fail replies.of_refusal(e) }
  database.write(request, caller, (state, _) => {
    if state.telescopes.has(new.name) {
      fail error.conflict("Another telescope has that name.", code: "taken")
    }

    state.telescopes.insert(new.name, telescope)
    Created(replies.of_telescope(new.name, telescope)).respond()
  })
}
