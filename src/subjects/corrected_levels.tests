// A corrected level adds up from sample to sample, so a top-up can't hide what one of them found.
import ../helpers/reports { answer }

test "a top-up doesn't hide wear that a sample already found" {
  start = each("0 change", "0 sample 10")
  expect answer("{start}, 100 sample 110, 100 top-up 14, 300 sample 70") == [
    "RESAMPLE",
    "- iron reads 70 ppm, but without top-ups would be 125, above its limit of 100 (resample)",
    "iron 70 0 125 7.5 - 100 h too early to say",
  ]
}

test "trouble that began after a top-up isn't scaled up for it" {
  expect answer("0 change, 100 sample 10, 100 top-up 14, 200 sample 90") == [
    "RESAMPLE",
    "- iron is gaining 85 ppm per 100 h, against a usual 10 (resample)",
    "iron 90 0 95 85 10 100 h rising",
  ]
}

// The steps add up to 60.
test "a corrected level is no more than the excess with every top-up undone in full" {
  expect answer("0 change, 100 sample 80, 100 top-up 14, 300 sample 20") == [
    "RESAMPLE",
    "- iron fell more than top-ups explain, so check the label and for a missing entry (resample)",
    "iron 20 0 40 -10 80 100 h fell",
  ]
}

test "no step starts from a reading that fell" {
  expect answer("0 change, 100 sample 40, 200 sample 5, 200 top-up 14, 300 sample 80") == [
    "RESAMPLE",
    "- iron reads 80 ppm, but without top-ups would be 120, above its limit of 100 (resample)",
    "iron 80 0 120 77.5 40 200 h steady",
  ]
}

test "a step starts from a reading that was rising, though a rate doesn't" {
  expect answer("0 change, 100 sample 10, 200 sample 90, 200 top-up 14, 300 sample 60").last()
    == "iron 60 0 105 36.67 10 100 h still rising"
}

test "a step may be negative, short, or take no time at all" {
  hours = each(100, 105, 150)
  entries = "0 change, 100 sample 40, {hours} sample 36, {hours} top-up 14"
  expect answer("{entries}, {hours + 100} sample 28")
    .any(row => row.starts_with("iron 28 0 46 10 "))
}
