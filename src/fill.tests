fn oil_with(silicon: Ppm) -> Oil {
  Oil { name: "15w40", contents: Map.of_pairs([("silicon", silicon)]) }
}

test "what fresh oil contains is subtracted" {
  fill = Fill.new(20, oil_with(6), 1000)
  silicon = fill.measure("silicon", 10, 1100)
  expect (silicon.fresh, silicon.corrected, silicon.undiluted) == (6, 4, 10)
  expect fill.measure("iron", 10, 1100).corrected == 10
}

test "a reading below the fresh oil's means that nothing was added" {
  silicon = Fill.new(20, oil_with(6), 1000).measure("silicon", 4, 1100)
  expect (silicon.corrected, silicon.undiluted) == (0, 4)
}

test "a top-up just before the sample is undone in full" {
  var fill = Fill.new(20, oil_with(6), 1000)
  fill.top_up(1100, 5, oil_with(6))

  // 40 ppm on top of the oil's 6 was thinned to 30.
  silicon = fill.measure("silicon", 36, 1100)
  expect (silicon.fresh, silicon.corrected, silicon.undiluted) == (6, 40, 46)
}

test "an earlier top-up thins only the wear that came before it" {
  var fill = Fill.new(20, oil_with(0), 1000)
  fill.top_up(1050, 10, oil_with(0))

  // 20 ppm was halved, and then 20 more were added.
  expect fill.measure("iron", 30, 1100).corrected == 40
}

test "what a different top-up oil brings isn't wear" {
  var fill = Fill.new(20, oil_with(4), 1000)
  fill.top_up(1050, 5, oil_with(44))
  silicon = fill.measure("silicon", 14, 1100)
  expect (silicon.fresh, silicon.corrected) == (14, 0)
}

test "oil that hasn't run yet needs no correction for dilution" {
  var fill = Fill.new(20, oil_with(4), 1000)
  fill.top_up(1000, 5, oil_with(4))
  expect fill.measure("silicon", 9, 1000).corrected == 5
}

test "the largest numbers don't overflow" {
  var fill = Fill.new(1_000_000, oil_with(1_000_000), 0)
  for _ in 0..5 { fill.top_up(1_000_000, 999_999.99, oil_with(1_000_000)) }
  expect fill.measure("silicon", 1_000_000, 1_000_000).corrected == 0
  expect fill.measure("iron", 1_000_000, 1_000_000).corrected > 1_000_000
}
