// One telescope, and every change that can be made to it. Nothing here knows about HTTP or storage.
import server/store
import ./setup { Setup }
import ./units { Focus }

pub type Refusal = trusted_out_of_reach

pub type Telescope { pub readonly setup: Setup, pub readonly trusted: Focus }

pub Telescope is store.Row

pub fn Telescope.new(setup: Setup, trusted: Focus) -> Telescope {
  if not setup.focuser.can_reach(trusted.position) { fail Refusal.trusted_out_of_reach }
  Telescope { setup, trusted }
}
