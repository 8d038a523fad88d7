fn oil_with(silicon: Ppm) -> Oil {
  Oil { name: "15w40", contents: Map.of_pairs([("silicon", silicon)]) }
}

test "what fresh oil contains is subtracted" {
  fill = Fill.new(20, oil_with(6), 1000)
  silicon = fill.measure("silicon", :exactly(10), 1100, 20)
  expect (silicon.fresh, silicon.corrected, silicon.undiluted) == (6, 4, 10)
  expect fill.measure("iron", :exactly(10), 1100, 20).corrected == 10
}

test "a reading below the fresh oil's means that nothing was added" {
  silicon = Fill.new(20, oil_with(6), 1000).measure("silicon", :exactly(4), 1100, 20)
  expect (silicon.corrected, silicon.undiluted) == (0, 4)
}

test "a top-up just before the sample is undone in full" {
  var fill = Fill.new(20, oil_with(6), 1000)
  fill.top_up(1100, 5, oil_with(6))

  // 40 ppm on top of the oil's 6 was thinned to 30.
  silicon = fill.measure("silicon", :exactly(36), 1100, 20)
  expect (silicon.fresh, silicon.corrected, silicon.undiluted) == (6, 40, 46)
}

test "an earlier top-up thins only the wear that came before it" {
  var fill = Fill.new(20, oil_with(0), 1000)
  fill.top_up(1050, 10, oil_with(0))

  // 20 ppm was halved, and then 20 more were added.
  expect fill.measure("iron", :exactly(30), 1100, 20).corrected == 40
}

test "what a different top-up oil brings isn't wear" {
  var fill = Fill.new(20, oil_with(4), 1000)
  fill.top_up(1050, 5, oil_with(44))
  silicon = fill.measure("silicon", :exactly(14), 1100, 20)
  expect (silicon.fresh, silicon.corrected) == (14, 0)
}

test "a shortfall never takes the figure without top-ups below the reading" {
  var fill = Fill.new(20, oil_with(4), 1000)
  fill.top_up(1050, 5, oil_with(44))
  expect fill.measure("silicon", :exactly(3), 1100, 20).undiluted == 3
}

test "oil that hasn't run yet needs no correction for dilution" {
  var fill = Fill.new(20, oil_with(4), 1000)
  fill.top_up(1000, 5, oil_with(4))
  expect fill.measure("silicon", :exactly(9), 1000, 20).corrected == 5
}

test "the largest numbers don't overflow" {
  var fill = Fill.new(1_000_000, oil_with(1_000_000), 0)
  for _ in 0..5 { fill.top_up(1_000_000, 999_999.99, oil_with(1_000_000)) }
  expect fill.measure("silicon", :exactly(1_000_000), 1_000_000, 20).corrected == 0
  expect fill.measure("iron", :exactly(1_000_000), 1_000_000, 20).corrected > 1_000_000
}

fn Fill.iron_wear(self, reading: Ppm, hours: Hours) -> Wear? {
  @measure("iron", :exactly(reading), hours, 20).wear
}

test "the first sample's wear is measured from the fresh oil" {
  wear = Fill.new(20, oil_with(6), 1000).measure("silicon", :exactly(16), 1050, 20).wear
  expect wear == Wear {
    since: 1000,
    is_since_change: true,
    gain: 10,
    hours_run: 50,
    hours_kept: 50,
    rate: 20,
  }
}

test "later wear is measured from the latest marked reading" {
  var fill = Fill.new(20, oil_with(0), 1000)
  fill.record("iron", 10, 1100, shortest: 20)
  fill.record("iron", 20, 1200, shortest: 20)
  fill.record("copper", 5, 1220, shortest: 20)
  expect fill.iron_wear(50, 1250) == Wear {
    since: 1200,
    is_since_change: false,
    gain: 30,
    hours_run: 50,
    hours_kept: 50,
    rate: 60,
  }
}

test "a reading that top-ups held level still shows wear" {
  var fill = Fill.new(20, oil_with(0), 1000)
  fill.top_up(1050, 5, oil_with(0))
  fill.record("iron", 30, 1100, shortest: 20)
  fill.top_up(1150, 10, oil_with(0))
  expect fill.iron_wear(30, 1200) == Wear {
    since: 1100,
    is_since_change: false,
    gain: 15,
    hours_run: 100,
    hours_kept: 75,
    rate: 20,
  }
}

test "a top-up at a sample's hour counts only if it came after the sample" {
  var before = Fill.new(20, oil_with(0), 1000), after = Fill.new(20, oil_with(0), 1000)
  before.top_up(1100, 10, oil_with(0))
  before.record("iron", 20, 1100, shortest: 20)
  after.record("iron", 20, 1100, shortest: 20)
  after.top_up(1100, 10, oil_with(0))
  expect before.iron_wear(30, 1200)?.rate == 10
  expect after.iron_wear(30, 1200)?.rate == 20
}

test "a reading that's too recent is passed over" {
  var fill = Fill.new(20, oil_with(0), 1000)
  expect fill.iron_wear(5, 1019.99) is none
  expect fill.iron_wear(5, 1020)?.since == 1000
  fill.record("iron", 10, 1100, shortest: 20)
  expect fill.iron_wear(12, 1119.99)?.since == 1000
  expect fill.iron_wear(12, 1120)?.since == 1100
}

test "oil of unknown age has no wear rate until its second sample" {
  var fill = Fill.new(20, oil_with(0), 1000, started_fresh: false)
  expect fill.iron_wear(80, 1100) is none
  fill.record("iron", 80, 1100, shortest: 20)
  expect fill.iron_wear(85, 1200)?.rate == 5
}
