// What clients are sent.
import error
import json { Json }
import server/http
import ./setup { Setup }
import ./telescope { Refusal, Telescope }
import ./units { Focus }

pub type PageSize = Int where 1 <= it <= 200

// The part of a list that's wanted. `page` is the `next_page` of the reply before.
pub data Paging is http.Query { page: Text = "", limit: PageSize = 50 }

pub data TelescopeReply is Json { name: Text, setup: Setup, trusted: Focus }

pub fn of_telescope(name: Str, telescope: Telescope) -> TelescopeReply {
  TelescopeReply { name, setup: telescope.setup, trusted: telescope.trusted }
}

pub fn of_refusal(refusal: Refusal) -> error.Error {
  code: error.Sentence = "{refusal}"
  match refusal {
    :trusted_out_of_reach =>
      error.bad_request("The trusted position and its run-up must be within the travel.", code)
    :session_running => error.conflict("A session is running on this telescope.", code)
    :session_ended => error.conflict("That session has ended. Ask the telescope what's next.", code)
    :wrong_exposure =>
      error.conflict("That isn't the exposure that the session is waiting for.", code)
  }
}
