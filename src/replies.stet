// What clients are sent.
import error
import json { Json }
import ./setup { Setup }
import ./telescope { Refusal, Telescope }
import ./units { Focus }

pub data TelescopeReply is Json { name: Text, setup: Setup, trusted: Focus }

pub fn of_telescope(name: Str, telescope: Telescope) -> TelescopeReply {
  TelescopeReply { name, setup: telescope.setup, trusted: telescope.trusted }
}

pub fn of_refusal(refusal: Refusal) -> error.Error {
  code: error.Sentence = "{refusal}"
  match refusal {
    :trusted_out_of_reach =>
      error.bad_request("The trusted position and its run-up must be within the travel.", code)
  }
}
