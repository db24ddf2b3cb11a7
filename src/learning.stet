// Learns how the best focus moves with temperature and between filters. It only looks at the
// differences between focuses, so what it knows still holds after the whole focus has shifted.
import server/store
import ./statistics { median }
import ./units { Degrees, Filter, Focus, Rate, StepsPerDegree }

// The latest accepted focuses, oldest first. Two are compared only if they're from the same `era`.
// `displaced` is the one that was dropped to make room for the latest. Nothing is learned from it.
pub type History { records: List<Record> = [], era: Int = 0, displaced: Record? = none }
  claim @displaced is none or @records.size >= 500

pub History is store.Row

data Record { focus: Focus, era: Int }

const max_records = 500

// Over a smaller change, the error in each focus would swamp the drift.
const min_temperature_change: Degrees = 2

// A slip spoils one comparison, or one change of filter, and it takes two others to outvote that.
pub fn can_outvote_slip(count: Int) -> Bool { count >= 3 }

pub fn History.new() -> History { History {} }

pub fn History.size(self) -> Size { @records.size }

pub fn History.add(edit self, focus: Focus) {
  claim @follows(old self, focus)

  @records.push(Record { focus, era: @era })
  @displaced = if @records.size > max_records { @records.remove(0) } else { none }
}

// Undoes the latest `add`, unless the history is empty. Only one can be undone.
pub fn History.take_back(edit self) {
  claim @undoes(old self)
  claim old @size() - 1 <= @size() <= old @size()

  // It's as if that focus had never been added, even if the history was full.
  claim every earlier: History {
    every focus: Focus {
      if (old self).follows(earlier, focus) { @has_focuses_of(earlier) and @era == earlier.era }
    }
  }

  _ = @records.pop()
  if @displaced.take() is some(oldest) { @records.insert(0, oldest) }
}

// Whether this is `earlier` with one more focus. Only a full history loses its oldest.
pub fn History.follows(self, earlier: History, focus: Focus) -> Bool {
  dropped = if earlier.records.size < 500 { 0 } else { 1 }
  @era == earlier.era
    and @records.last() == Record { focus, era: earlier.era }
    and @records[..@records.size - 1] == earlier.records[dropped..]
    and @displaced == earlier.records[..dropped].first()
}

// Whether this is `later` without its latest focus, and with any that was dropped for that one.
pub fn History.undoes(self, later: History) -> Bool {
  restored = if later.displaced is none { 0 } else { 1 }
  kept = max(later.records.size - 1, 0)
  @era == later.era
    and @displaced is none
    and @records.size == restored + kept
    and @records[..restored].first() == later.displaced
    and @records[restored..] == later.records[..kept]
}

pub fn History.has_focuses_of(self, other: History) -> Bool { @records == other.records }

pub fn History.latest(self) -> Focus? { @records.last()?.focus }

// Call this when the focus may have shifted for some other reason, such as work on the telescope.
pub fn History.begin_era(edit self) { @era += 1 }

// The median of some comparisons, and how many there were.
pub data LearnedRate { steps_per_degree: StepsPerDegree, comparisons: Size }

// Returns none if there are no comparisons. rate.stet decides whether this one is used.
pub fn History.learned_rate(self) -> LearnedRate? {
  rates = @comparisons()
  if rates.is_empty() { return none }
  steps_per_degree =
    Rate.from_float(median(rates), :half_even) else panic("a rate is at most half of the travel")
  LearnedRate { steps_per_degree, comparisons: rates.size }
}

// Compares each focus with the latest one before it that's in the same filter and at a different
// enough temperature, and returns the rates. No two comparisons overlap in time, so a slip of the
// focus spoils at most one of them, and a wrong focus two.
fn History.comparisons(self) -> List<F64> {
  var rates = List<F64>(), since = 0
  for index, later in @records {
    earlier = @records[since..index].last_where(it => it.shows_drift_to(later)) else continue
    since = index
    warming = later.focus.temperature - earlier.focus.temperature
    rates.push(F64(later.focus.position - earlier.focus.position) / F64(warming))
  }

  rates
}

fn Record.shows_drift_to(self, later: Record) -> Bool {
  @era == later.era
    and @focus.filter == later.focus.filter
    and (later.focus.temperature - @focus.temperature).abs() >= min_temperature_change
}

// Returns how many steps each filter's focus is from that of `base`. A filter that has never been
// focused just before or after `base` is reached by way of those that have. `rate` is none if it
// isn't known.
pub fn History.offsets(self, base: Filter, rate: StepsPerDegree?) -> Map<Text, Int> {
  changes = @filter_changes(rate)
  var shifts = Map<Text, Shift>()
  shifts[base] = Shift { steps: 0, warming: 0 }
  loop {
    var estimates = Map<Text, List<Shift>>()
    for change in changes {
      if shifts.get(change.from) is some(known) and not shifts.has(change.to) {
        // Small changes in temperature add up along the way.
        shift = known.then(change.shift)
        if shift.shows_offset(rate) { estimates.get_or_insert(change.to, []).push(shift) }
      }
    }

    if estimates.is_empty() { break }
    for filter, all in estimates { shifts[filter] = Shift.median_of(all) }
  }

  Map.of_pairs(shifts.map((filter, shift) => (filter, shift.steps)))
}

// Counts the direct changes between `base` and each other filter, in either direction.
pub fn History.change_counts(self, base: Filter, rate: StepsPerDegree?) -> Map<Text, Int> {
  var counts = Map<Text, Int>()
  for change in @filter_changes(rate) {
    if change.from == base { counts.increment(change.to) }
  }

  counts
}

// From one filter's focus to another's. `steps` leaves out the drift, if the rate is known.
data Shift { steps: Int, warming: Degrees }

// Without a rate, the drift can't be told from the offset.
fn Shift.shows_offset(self, rate: StepsPerDegree?) -> Bool {
  rate is not none or @warming.abs() < min_temperature_change
}

fn Shift.then(self, next: Shift) -> Shift {
  Shift { steps: @steps + next.steps, warming: @warming + next.warming }
}

fn Shift.median_of(shifts: [Shift]) -> Shift {
  steps = median(shifts.map(shift => F64(shift.steps)))
  warming = median(shifts.map(shift => F64(shift.warming)))
  Shift {
    steps: steps.round().to_int() else panic("an offset fits in an Int"),
    warming: Degrees.from_float(warming, :half_even) else panic("a warming is a small number"),
  }
}

data FilterChange { from: Filter, to: Filter, shift: Shift }

// Lists each change of filter that shows an offset, in both directions.
fn History.filter_changes(self, rate: StepsPerDegree?) -> List<FilterChange> {
  var changes = List<FilterChange>()
  for index in 1..@records.size {
    (from, to) = (@records[index - 1].focus, @records[index].focus)
    if @records[index - 1].era != @records[index].era or from.filter == to.filter { continue }
    drift = units.drift(rate else 0, from.temperature, to.temperature)
    shift = Shift {
      steps: to.position - from.position - drift,
      warming: to.temperature - from.temperature,
    }

    if not shift.shows_offset(rate) { continue }
    back = Shift { steps: -shift.steps, warming: -shift.warming }
    changes.push(FilterChange { from: from.filter, to: to.filter, shift })
    changes.push(FilterChange { from: to.filter, to: from.filter, shift: back })
  }

  changes
}
