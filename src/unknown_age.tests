// Top-ups of oil that was already in use when the machine's records began.
import ./helpers/reports { answer }

test "a top-up doesn't hide the wear that the first sample found" {
  expect answer("4000 sample 80, 4000 top-up 14, 4100 sample 65") == [
    "RESAMPLE",
    "- iron reads 65 ppm, but without top-ups would be 105, above its limit of 100 (resample)",
    "iron 65 0 105 25 - 4000 h too early to say",
  ]
}

test "a top-up that's the first entry is corrected for" {
  expect answer("4000 top-up 14, 4000 sample 60") == [
    "RESAMPLE",
    "- iron reads 60 ppm, but without top-ups would be 120, above its limit of 100 (resample)",
    "iron 60 0 120 - - - too early to say",
  ]
}

// The sump held 80 ppm at first, and gains 10 in 100 hours.
test "two samples after a top-up show how much wear came before it" {
  expect answer("4000 top-up 14, 4100 sample 50, 4300 sample 70") == [
    "RESAMPLE",
    "- iron reads 70 ppm, but without top-ups would be 110, above its limit of 100 (resample)",
    "iron 70 0 110 10 - 4100 h too early to say",
  ]
}

test "a top-up doesn't hide a cause" {
  pattern = "pattern worn liner: inspect if iron over 70"
  expect answer("4000 sample 60, 4000 top-up 14, 4100 sample 45", also: pattern) == [
    "INSPECT",
    "- Suspected cause: worn liner (inspect)",
    "iron is 75 ppm once corrected, which is over 70",
    "iron 45 0 75 15 - 4000 h too early to say",
  ]
}

// If all 60 ppm came after the top-up, it thinned nothing. If it all came before, there was 120.
test "until the samples show when the wear came, the figure is the most that it could be" {
  expect answer("4000 top-up 14, 4100 sample 60") == [
    "RESAMPLE",
    "- iron reads 60 ppm, but without top-ups could be up to 120, above its limit of 100 (resample)",
    "iron 60 0 60 - - - too early to say",
  ]
}

test "wear that may not have happened names no cause" {
  pattern = "pattern worn liner: inspect if iron over 50"
  expect answer("4000 top-up 14, 4100 sample 45", also: pattern)
    == ["NORMAL", "iron 45 0 45 - - - too early to say"]
}

// These top-ups leave a millionth of the first oil, so undoing them in full would give millions.
test "a leaky sump's scatter isn't magnified into earlier wear" {
  top_ups = List.filled_by(20, at => "{4010 + 10 * at} top-up 14").join(", ")
  lines = answer("4000 sample 10, {top_ups}, 4210 sample {each("0", "0.01", "3")}")
  expect lines is ["NORMAL", row] and row.starts_with("iron ")
}
