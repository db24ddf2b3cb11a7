// Decides which rate is in use, and says where it came from.
import ./learning { History, LearnedRate }
import ./setup { Setup }
import ./units { StepsPerDegree }

pub type RateInUse = unknown | entered(StepsPerDegree) | learned(LearnedRate)

// A rate that an astronomer entered gives way only to enough comparisons to outvote a slip. If none
// was entered, even one comparison is better than nothing.
pub fn RateInUse.new(setup: Setup, history: History) -> RateInUse {
  // An entered rate of 0 means that none was entered, but a learned one of 0 is a rate.
  is_entered = setup.steps_per_degree != 0
  match history.learned_rate() {
    some(rate) if not is_entered or learning.can_outvote_slip(rate.comparisons) => :learned(rate)
    else => if is_entered { :entered(setup.steps_per_degree) } else { :unknown }
  }
}

pub fn RateInUse.if_known(self) -> StepsPerDegree? {
  match self {
    :unknown => none
    :entered(steps_per_degree) => steps_per_degree
    :learned(rate) => rate.steps_per_degree
  }
}

// While the rate is unknown, the focus is taken not to drift.
pub fn RateInUse.steps_per_degree(self) -> StepsPerDegree { @if_known() else 0 }

// Returns none unless the rate was learned.
pub fn RateInUse.comparisons(self) -> Size? {
  if self is :learned(rate) { rate.comparisons } else { none }
}
