// Rate limits apply from one checkpoint to the next, wherever a sample's own rate starts.
import ./iron_log { answer_under, answers_under }

const limit_of_50 = "rate-limit iron 50 inspect"

const breaking_in = "0 repaired break-in 50, 0 change"

test "an early sample during break-in hides no wear from a rate limit" {
  entries = "{breaking_in}, 15 sample 90, 50 sample 95, 150 sample 105"
  expect answers_under(limit_of_50, entries) == [
    ["NORMAL", "iron 90 0 90 - - - breaking in"],
    [
      "INSPECT",
      "- iron has gained 190 ppm per 100 h since 0 h, above its limit of 50 (inspect)",
      "iron 95 0 95 14.29 - 15 h breaking in",
    ],
    [
      "NORMAL",
      "iron 105 0 105 10 - 50 h too early to say",
      "The INSPECT of 2025-03-26 at 50 h is still open.",
    ],
  ]
}

test "doubtful readings and an inspection hide no wear from a rate limit" {
  rise = "0 change, 100 sample 10, 400 sample 71, 420 sample 76"
  entries = "{rise}, 420 inspected, 470 sample 125, 570 sample 135"
  expect answers_under(limit_of_50, entries)[3..] == [
    [
      "INSPECT",
      "- iron has gained 98 ppm per 100 h since 420 h, above its limit of 50 (inspect)",
      "iron 125 0 125 31.08 20.63 100 h steady",
    ],
    [
      "NORMAL",
      "iron 135 0 135 10 20.63 470 h steady",
      "The INSPECT of 2025-10-22 at 470 h is still open.",
    ],
  ]
}

test "an early sample after an overhaul hides no wear from a rate limit" {
  entries = "0 change, 500 sample 10, 500 overhauled, 510 sample 95, 600 sample 100"
  expect answer_under(limit_of_50, entries) == [
    "INSPECT",
    "- iron has gained 90 ppm per 100 h since 500 h, above its limit of 50 (inspect)",
    "iron 100 0 100 5.56 - 510 h too early to say",
  ]
}

test "the rate since a checkpoint is corrected for top-ups" {
  broken_in = "0 change, 100 sample 10, 100 repaired break-in 100, 200 sample 20"
  expect answer_under(limit_of_50, "{broken_in}, 210 sample 65, 220 top-up 7, 230 sample 51") == [
    "INSPECT",
    "- iron has gained 144 ppm per 100 h since 200 h, above its limit of 50 (inspect)",
    "iron 51 0 67.57 12.86 10 210 h steady",
  ]
}

test "a reading that's up within scatter is a checkpoint" {
  expect answer_under(limit_of_50, "0 change, 300 sample 3, 700 sample 11.5, 720 sample 32") == [
    "INSPECT",
    "- iron has gained 102.5 ppm per 100 h since 700 h, above its limit of 50 (inspect)",
    "- iron is gaining 6.9 ppm per 100 h, against a usual 1 (resample)",
    "iron 32 0 32 6.9 1 300 h rising",
  ]
}

test "a rate since a checkpoint that equals its limit isn't above it" {
  expect answer_under(limit_of_50, "{breaking_in}, 15 sample 20, 50 sample 25")
    == ["NORMAL", "iron 25 0 25 14.29 - 15 h breaking in"]
}

test "each rate limit gives one reason, and a pattern goes by the sample's own rate" {
  settings = """
    rate-limit iron 50 inspect
    rate-limit iron 10 resample
    pattern worn gears: inspect if iron faster-than 50
    """
  expect answer_under(settings, "{breaking_in}, 15 sample 90, 50 sample 95") == [
    "INSPECT",
    "- iron has gained 190 ppm per 100 h since 0 h, above its limit of 50 (inspect)",
    "- iron is gaining 14.29 ppm per 100 h, above its limit of 10 (resample)",
    "iron 95 0 95 14.29 - 15 h breaking in",
  ]
}
