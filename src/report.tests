import ./helpers/reports { report_on }

const heading = """
  oil 15w40 silicon 4 zinc 1200
  machine tractor: holds 20 of 15w40
  limit iron 100 change-oil
  columns iron silicon zinc
  2026-03-01 1000 change
  2026-04-01 1100 sample 10 6 1190

  """

// The lines of the report that give a reason, or one of a cause's signs.
fn reason_lines(lines: Str) -> List<Text> {
  report_on(heading + lines)
    .lines()
    .filter(line => line.starts_with("  - ") or line.starts_with("      "))
    .map(line => Text(line.trim()))
}

// The top-up halves the first sample's 10 ppm of iron, so 35 is a gain of 30. That's 75 of the 100
// hours' wear since, so the step is 40, and 35 is corrected to 50.
test "a report gives the verdict, each cause's signs and the numbers" {
  lines = """
    pattern dirt: inspect if silicon over 10 and iron rising
    2026-04-15 1150 top-up 10
    2026-05-01 1200 sample 35 20 1180
    2026-05-02 1201.5 change
    """
  expect report_on(heading + lines) == """
    tractor: INSPECT
      Sampled on 2026-05-01 at 1200 h, with 200 h on the oil.
      - Suspected cause: dirt (inspect)
          silicon is 22 ppm once corrected, which is over 10
          iron is gaining 40 ppm per 100 h, against a usual 10
      - iron is gaining 40 ppm per 100 h, against a usual 10 (resample)
      - silicon is gaining 20 ppm per 100 h, against a usual 2 (resample)

      ppm      reading  fresh oil  corrected  per 100 h  usual  since   trend
      iron          35          0         50         40     10  1100 h  rising
      silicon       20          4         22         20      2  1100 h  rising
      zinc        1180       1200          0        -20      0  1100 h  not watched

      The oil has been changed since, on 2026-05-02 at 1201.5 h.

    """
}

test "the most serious finding comes first" {
  expect reason_lines("rate-limit iron 50 inspect\n2026-05-01 1200 sample 110 6 -") == [
    "- iron is gaining 100 ppm per 100 h, above its limit of 50 (inspect)",
    "- iron reads 110 ppm, above its limit of 100 (change oil)",
    "- iron is gaining 100 ppm per 100 h, against a usual 10 (resample)",
  ]
}

test "the other findings and signs have their words" {
  expect reason_lines("2026-05-01 1200 sample - - -")
    == ["- iron is watched, but wasn't measured (resample)"]
  expect reason_lines("2026-05-01 1200 sample 2 6 -") == [
    "- iron fell more than top-ups explain, so check the label and for a missing entry (resample)",
  ]
  expect reason_lines("2026-04-02 1105 sample 19.01 6 -") == [
    "- iron gained 9.01 ppm since the sample at 1100 h, which is more than its usual wear explains (resample)",
  ]
  expect reason_lines("2026-04-02 1105 sample 19 6 -") == []
  expect reason_lines("2026-09-01 2200 top-up 10\n2026-09-01 2200 sample 60 6 -")
    == ["- iron reads 60 ppm, but without top-ups would be 120, above its limit of 100 (resample)"]
  expect reason_lines("2026-05-01 1200 sample 50 6 -\n2026-05-02 1200 sample 50 6 -") == [
    "- iron is gaining 40 ppm per 100 h, against a usual 10, and was rising before too (inspect)",
  ]
  expect reason_lines("pattern wear: resample if iron faster-than 5 and silicon under 3") == [
    "- Suspected cause: wear (resample)",
    "iron is gaining 10 ppm per 100 h, which is faster than 5",
    "silicon is 2 ppm once corrected, which is under 3",
  ]
}

test "a machine with no samples isn't called normal, and its name can't drive the terminal" {
  book = "oil a\nmachine old\u{1b}[2J: holds 5 of a"
  expect report_on(book) == "old\u{fffd}[2J: no samples yet\n"
}

test "a sample of the old oil that's entered after the change isn't normal, or a starting point" {
  swapped = "2026-05-01 1200 change\n2026-05-01 1200 sample 60 6 -\n"
  expect reason_lines(swapped)
    == ["- iron reads 60 ppm in new oil, so check that it was sampled after the change (resample)"]
  expect reason_lines(swapped + "2026-06-01 1300 sample 10 6 -") == []
}

// What follows the last sample's table, which ends with zinc.
fn footer(lines: Str, scope: Scope) -> Text {
  whole = report_on(heading + lines, scope)
  whole.split_text("not watched\n").last() else panic("there's always a last part")
}

const two_inspects = """
  2026-05-01 1200 sample 50 6 1190
  2026-05-10 1225 sample 60 6 1190
  2026-05-20 1250 sample 70 6 1190

  """

test "the earliest open INSPECT is named, unless the latest sample is one" {
  scope = each(Scope.all)
  expect footer(two_inspects, scope) == ""
  ignored = """
    2026-05-20 1250 change
    2026-05-25 1260 sample 4 4 1200
    2026-06-10 1300 change
    """
  expect footer(two_inspects + ignored, scope) == """

      The oil has been changed since, on 2026-06-10 at 1300 h.

      The INSPECT of 2026-05-10 at 1225 h is still open.

    """
}

test "the last shop work since the latest sample is named, after any oil change" {
  answered = """
    2026-05-21 1251 inspected
    2026-05-22 1255 overhauled break-in 100
    2026-05-23 1255 change
    """
  expect report_on(heading + two_inspects + answered).starts_with("tractor: INSPECT")
  expect footer(two_inspects + answered, each(Scope.all)) == """

      The oil has been changed since, on 2026-05-23 at 1255 h.

      It has been overhauled since, on 2026-05-22 at 1255 h.

    """
}

test "shop work closes an INSPECT only if it's written after the sample" {
  work = "2026-05-01 1200 {each("inspected", "repaired", "overhauled")}\n"
  sample = "limit iron 150 inspect\n2026-05-01 1200 sample 151 6 1190\n"
  later = "2026-05-01 1200 change\n2026-06-01 1300 sample 10 6 1190"
  expect footer(sample + work + later, :latest_sample) == ""
  expect footer(work + sample + later, :latest_sample)
    == "\n  The INSPECT of 2026-05-01 at 1200 h is still open.\n"
}

test "shop work isn't named for a machine with no samples" {
  book = "oil a\nmachine baler: holds 5 of a\n2026-03-06 10 repaired"
  expect report_on(book, each(Scope.all)) == "baler: no samples yet\n"
}

test "each machine has its own report, and new oil is high only past what it may hold" {
  book = """
    oil shop iron 1
    machine Tractor: holds 28 of shop
    limit iron 100 change-oil
    watch copper
    columns iron copper
    2026-03-02 4000 change
    2026-06-01 4200 sample 21 4
    2026-06-01 4200 change
    2026-06-03 4205 sample 10.01 -
    machine Combine: holds 28 of shop
    limit iron 100 change-oil
    watch copper
    columns iron copper
    2026-03-02 4000 change
    2026-06-01 4200 sample 21 4
    2026-06-01 4200 change
    2026-06-03 4205 sample 10 1
    """
  expect report_on(book) == """
    Tractor: RESAMPLE
      Sampled on 2026-06-03 at 4205 h, with 5 h on the oil.
      - iron reads 10.01 ppm in new oil, so check that it was sampled after the change (resample)
      - copper is watched, but wasn't measured (resample)

      ppm   reading  fresh oil  corrected  per 100 h  usual  since  trend
      iron    10.01          1       9.01          -     10  -      high for new oil

    Combine: NORMAL
      Sampled on 2026-06-03 at 4205 h, with 5 h on the oil.

      ppm     reading  fresh oil  corrected  per 100 h  usual  since  trend
      iron         10          1          9          -     10  -      too early to say
      copper        1          0          1          -      2  -      too early to say

    """
}
