import ./units { Celsius, Position }

fn History.add_all(edit self, focuses: [(Filter, Celsius, Position)]) {
  for (filter, temperature, position) in focuses { @add(Focus { position, filter, temperature }) }
}

fn history_of(focuses: [(Filter, Celsius, Position)]) -> History {
  var history = History()
  history.add_all(focuses)
  history
}

test "the rate needs two focuses in one filter, 2 degrees apart" {
  expect History().learned_rate() is none
  expect history_of([("R", 12, 5000), ("B", 5, 4000), ("R", 10.01, 4900)]).learned_rate() is none
  expect history_of([("R", 12, 5000), ("B", 5, 4000), ("R", 10, 5125)])
      .learned_rate()?.steps_per_degree
    == -62.5
}

test "a night of small falls adds up to a rate" {
  night = history_of([("R", 12, 5000), ("R", 11.2, 4960), ("R", 10.4, 4920), ("R", 9.6, 4880)])
  expect night.learned_rate()?.steps_per_degree == 50
}

test "a sudden shift of the focus is outvoted" {
  history = history_of([("R", 12, 5000), ("R", 9, 4850), ("R", 6, 7700), ("R", 3, 7550)])
  expect history.learned_rate()?.steps_per_degree == 50
}

test "offsets leave out the drift, and go by way of other filters" {
  history = history_of([("R", 12, 5000), ("V", 11, 5050), ("B", 10, 5200), ("r", 10, 4870)])
  expect history.offsets("R", 50) == Map.of_pairs([("R", 0), ("V", 100), ("B", 300), ("r", -30)])
  expect history.offsets("B", 50).get("R") == -300
  expect history.offsets("I", 50) == Map.of_pairs([("I", 0)])
}

test "with no rate, an offset goes by way of other filters only while they add up to under 2 degrees" {
  history = history_of([("R", 12, 5000), ("V", 11, 5100), ("B", 10, 5300), ("I", 10.01, 4900)])
  expect history.offsets("R", none) == Map.of_pairs([("R", 0), ("V", 100)])
  expect history.offsets("V", none)
    == Map.of_pairs([("V", 0), ("R", -100), ("B", 200), ("I", -200)])
  expect history.offsets("R", 0).get("B") == 300
}

test "one bad focus doesn't spoil an offset" {
  history = history_of([("R", 9, 5000), ("B", 9, 5300), ("R", 9, 5000), ("B", 9, 5900)])
  expect history.offsets("R", 0).get("B") == 300
}

test "nothing is learned across work on the telescope, and nothing is forgotten" {
  var history = history_of([("R", 12, 5000), ("B", 12, 5300)])
  history.begin_era()
  history.add_all([("R", 5, 9000), ("V", 5, 9100)])
  expect history.learned_rate() is none
  expect history.offsets("R", 0) == Map.of_pairs([("R", 0), ("B", 300), ("V", 100)])
}

test "changes of filter are counted in either direction, but not across work on the telescope" {
  var history = history_of([("R", 9, 0), ("B", 9, 0), ("B", 9, 0), ("R", 9, 0), ("V", 9, 0)])
  history.begin_era()
  history.add_all([("R", 9, 0), ("B", 9, 0), ("I", 9, 0)])
  expect history.change_counts("R", none) == Map.of_pairs([("B", 3), ("V", 1)])
}

test "the oldest focus is dropped after 500" {
  var history = history_of([("B", 12, 5300)])
  for _ in 0..499 { history.add_all([("R", 12, 5000)]) }
  expect history.offsets("R", 0).has("B")
  history.add_all([("R", 12, 5000)])
  expect history.size() == 500 and not history.offsets("R", 0).has("B")
}

test "taking back a focus leaves the others, and brings back one that it pushed out" {
  var history = history_of([("B", 12, 5300)])
  for index in 1..each(1, 2, 499, 500, 501) { history.add_all([("R", 12, index)]) }

  var undone = copy history
  undone.add_all([("V", 8, 9000)])
  undone.take_back()
  expect undone.records == history.records
  expect undone.offsets("R", 0) == history.offsets("R", 0)
}

test "an empty history has nothing to take back" {
  var history = History()
  history.take_back()
  expect history == History()
}

test "exact focuses teach the exact rate and offsets" (
  rate: i8,
  offsets: [i16; 3],
  visits: List<(u8, i8)>,
) {
  var history = history_of([("0", 0, offsets[0]), ("0", 2, Int(offsets[0]) + 2 * Int(rate))])
  for (which, warmth) in visits {
    degrees = Int(warmth) / 2
    history.add_all([("{which % 3}", Degrees(degrees), offsets[which % 3] + degrees * rate)])
  }

  expect history.learned_rate()?.steps_per_degree == Rate(rate)
  learned = history.offsets("0", Rate(rate))
  for (which, _) in visits {
    expect learned.get("{which % 3}") == Int(offsets[which % 3]) - offsets[0]
  }
}

type Mishap = lasting_slip | wrong_position | wrong_temperature

// Each is a filter and a temperature. They fit in a history along with those that come first.
type Visits = List<(u8, i8)> where it.size <= 490

test "no one mishap changes a rate that three comparisons have shown, whatever follows it" (
  rate: i8,
  mishap: Mishap,
  error: i8,
  visits: Visits,
  before_mishap: u8,
) {
  var history = History()
  for degrees in [0, 2, 4, 6] { history.add_all([("0", Degrees(degrees), degrees * rate)]) }

  at = Int(before_mishap) % max(visits.size, 1)
  for index, (which, warmth) in visits {
    var degrees = Int(warmth) / 16
    var position = 100 * Int(which % 3) + degrees * rate
    match mishap {
      :lasting_slip => if index >= at { position += 10 * Int(error) }
      :wrong_position => if index == at { position += 10 * Int(error) }
      :wrong_temperature => if index == at { degrees += Int(error) % 6 }
    }

    history.add_all([("{which % 3}", Degrees(degrees), position)])
    expect history.learned_rate()?.steps_per_degree == Rate(rate)
  }
}

test "the widest travel and the longest chain of filters don't overflow" {
  var history = history_of([("0", 0, -1_000_000_000), ("0", 2, 1_000_000_000)])
  for i in 1..499 { history.add_all([("{i}", Degrees(100 - 200 * (i % 2)), 0)]) }
  expect history.learned_rate()?.steps_per_degree == 1_000_000_000
  expect history.offsets("0", 1_000_000_000).size == 499
}
