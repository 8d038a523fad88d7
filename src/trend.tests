import ./fill { Fill, Oil }

fn history_of(rates: [Rate]) -> History {
  var history = History.new()
  for rate in rates { history.add_healthy_rate(rate, 100) }
  history
}

// The trend between two readings that are 100 hours apart.
fn History.trend_between(self, earlier: Ppm, later: Ppm) -> Trend {
  var fill = Fill.new(20, Oil { name: "plain" }, 0)
  fill.record("iron", earlier, 100, shortest: 20)
  @trend(fill.measure("iron", :exactly(later), 200, 20), Sensitivity {})
}

test "over equal hours the usual rate is the lower median, and is never negative" {
  expect History.new().usual() is none
  expect history_of([30, 10, 20]).usual() == 20
  expect history_of([40, 10, 30, 20]).usual() == 20
  expect history_of([-3]).usual() == 0
}

test "there's no trend without an earlier rate" {
  expect History.new().trend_between(10, 90) == :unknown
}

test "a rate is rising once it's more than twice the usual one" {
  expect history_of([10]).trend_between(10, 30) == :steady
  expect history_of([10]).trend_between(10, 30.01) == :rising
}

test "a rise that scatter could explain is unclear" {
  expect history_of([1]).trend_between(1, 7) == :unclear
  expect history_of([1]).trend_between(1, 7.01) == :rising

  // A large reading may be off by a tenth.
  expect history_of([1]).trend_between(179, 200) == :unclear
  expect history_of([1]).trend_between(178, 200) == :rising
}

test "a drop beyond the scatter is a fall, even with no usual rate" {
  expect history_of([10]).trend_between(30, 25) == :steady
  expect history_of([10]).trend_between(30, 24.99) == :fell
  expect History.new().trend_between(30, 10) == :fell
}

test "an additive that's used up from fresh oil isn't a fall" {
  fill = Fill.new(20, Oil { name: "15w40", contents: Map.of_pairs([("silicon", 12)]) }, 0)
  expect history_of([1]).trend(fill.measure("silicon", :exactly(2), 100, 20), Sensitivity {})
    == :steady
}

test "a rise is remembered until a sample clears it" {
  var history = history_of([10])
  wear = Fill.new(20, Oil { name: "plain" }, 0).measure("iron", :exactly(40), 100, 20).wear
  history.note_trend(:rising, wear)
  history.note_trend(each(Trend.unknown, Trend.unclear, Trend.still_rising), wear)
  expect history.trend_between(10, 50) == :still_rising
  history.note_trend(each(Trend.steady, Trend.fell), wear)
  expect history.trend_between(10, 50) == :rising
}

test "oil that's too new for a rate may hold the scatter and twice the usual wear of 20 hours" {
  (history, allowed) = each((History.new(), Ppm(5)), (history_of([10]), Ppm(9)))
  fill = Fill.new(20, Oil { name: "plain" }, 0)
  expect history.trend(fill.measure("iron", :exactly(allowed), 10, 20), Sensitivity {}) == :unknown
  expect history.trend(fill.measure("iron", :exactly(allowed + 0.01), 10, 20), Sensitivity {})
    == :high_for_new_oil
}
