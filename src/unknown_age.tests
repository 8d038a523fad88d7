// Top-ups of oil that was already in use when the machine's records began.
import ./logbook
import ./report

// The verdict and reasons for the last of these entries.
fn answer(entries: [Text]) -> List<Text> {
  heading = """
    oil plain
    machine Tractor: holds 28 of plain
    limit iron 100 change-oil
    columns iron

    """
  report.text(logbook.review(heading + entries.join("\n")), :latest_sample)
    .lines()
    .filter(line => line.starts_with("Tractor") or line.starts_with("  - "))
    .map(line => Text(line.trim()))
}

test "a top-up doesn't hide the wear that the first sample found" {
  entries: List<Text> = [
    "2026-03-02 4000 sample 80",
    "2026-03-02 4000 top-up 14",
    "2026-06-01 4100 sample 65",
  ]
  expect answer(entries) == [
    "Tractor: RESAMPLE",
    "- iron reads 65 ppm, but without top-ups would be 105, above its limit of 100 (resample)",
  ]
}

test "a top-up that's the first entry is corrected for" {
  expect answer(["2026-03-02 4000 top-up 14", "2026-03-02 4000 sample 60"]) == [
    "Tractor: RESAMPLE",
    "- iron reads 60 ppm, but without top-ups would be 120, above its limit of 100 (resample)",
  ]
}

// The sump held 80 ppm at first, and gains 10 in 100 hours.
test "two samples after a top-up show how much wear came before it" {
  entries: List<Text> = [
    "2026-03-02 4000 top-up 14",
    "2026-06-01 4100 sample 50",
    "2026-09-25 4300 sample 70",
  ]
  expect answer(entries) == [
    "Tractor: RESAMPLE",
    "- iron reads 70 ppm, but without top-ups would be 110, above its limit of 100 (resample)",
  ]
}

test "a top-up doesn't hide a cause" {
  entries: List<Text> = [
    "pattern worn liner: inspect if iron over 70",
    "2026-03-02 4000 sample 60",
    "2026-03-02 4000 top-up 14",
    "2026-06-01 4100 sample 45",
  ]
  expect answer(entries) == ["Tractor: INSPECT", "- Suspected cause: worn liner (inspect)"]
}

// If all 60 ppm came after the top-up, it thinned nothing. If it all came before, there was 120.
test "until the samples show when the wear came, the figure is the most that it could be" {
  expect answer(["2026-03-02 4000 top-up 14", "2026-06-01 4100 sample 60"]) == [
    "Tractor: RESAMPLE",
    "- iron reads 60 ppm, but without top-ups could be up to 120, above its limit of 100 (resample)",
  ]
}

test "wear that may not have happened names no cause" {
  entries: List<Text> = [
    "pattern worn liner: inspect if iron over 50",
    "2026-03-02 4000 top-up 14",
    "2026-06-01 4100 sample 45",
  ]
  expect answer(entries) == ["Tractor: NORMAL"]
}

// These top-ups leave a millionth of the first oil, so undoing them in full would give millions.
test "a leaky sump's scatter isn't magnified into earlier wear" {
  var entries: List<Text> = ["2026-03-02 4000 sample 10"]
  for year in 1..=20 {
    entries.push("{2026 + year}-03-02 {4000 + year * 10} top-up 14")
  }

  entries.push("2050-03-02 4210 sample {each("0", "0.01", "3")}")
  expect answer(entries) == ["Tractor: NORMAL"]
}
