// Results such as "<1" and ">500", from the logbook to the report.
import ./helpers/reports { answer, refusal_of, report_on }

const heading = "oil shop iron 1 sodium 4\nmachine Tractor: holds 28 of shop\n"

test "too little to detect counts as measured, and is shown with its sign" {
  lines = """
    limit iron 100 change-oil
    limit lead 30 inspect
    watch tin
    columns iron lead tin sodium
    2026-03-02 4000 change
    2026-06-01 4200 sample 21 <1 <0.50 -
    """
  expect report_on(heading + lines) == """
    Tractor: NORMAL
      Sampled on 2026-06-01 at 4200 h, with 200 h on the oil.

      ppm   reading  fresh oil  corrected  per 100 h  usual  since       trend
      iron       21          1         20         10      -  oil change  too early to say
      lead       <1          0          0          0      -  oil change  too early to say
      tin      <0.5          0          0          0      -  oil change  too early to say

    """
}

test "a later sample is measured from 0 after too little to detect" {
  lines = """
    limit copper 40 inspect
    columns copper
    2026-03-02 4000 change
    2026-05-01 4100 sample <2
    2026-06-01 4150 top-up 7
    2026-07-01 4200 sample 14
    """
  expect report_on(heading + lines, :every_sample) == """
    Tractor: NORMAL
      Sampled on 2026-05-01 at 4100 h, with 100 h on the oil.

      ppm     reading  fresh oil  corrected  per 100 h  usual  since       trend
      copper       <2          0          0          0      -  oil change  too early to say

    Tractor: RESAMPLE
      Sampled on 2026-07-01 at 4200 h, with 200 h on the oil.
      - copper is gaining 16 ppm per 100 h, against a usual 0 (resample)

      ppm     reading  fresh oil  corrected  per 100 h  usual  since   trend
      copper       14          0         16         16      0  4100 h  rising

    """
}

test "more than the instrument reads keeps its sign in the reasons" {
  lines = """
    limit iron 100 change-oil
    limit iron 150 inspect
    columns iron
    2026-03-02 4000 change
    2026-05-01 4100 sample 11
    2026-07-01 4200 sample >500
    """
  expect report_on(heading + lines) == """
    Tractor: INSPECT
      Sampled on 2026-07-01 at 4200 h, with 200 h on the oil.
      - iron reads >500 ppm, above its limit of 150 (inspect)
      - iron reads >500 ppm, above its limit of 100 (change oil)
      - iron is gaining 489 ppm per 100 h, against a usual 10 (resample)

      ppm   reading  fresh oil  corrected  per 100 h  usual  since   trend
      iron     >500          1        499        489     10  4100 h  rising

    """
}

test "a pattern's signs are worked out from a result's number" {
  lines = """
    pattern coolant leak: inspect if sodium over 25 and potassium over 15
    columns sodium potassium calcium
    2026-03-02 4000 change
    2026-05-01 4100 sample 5 <5 >2000.00
    2026-07-01 4200 sample >300 40 -
    """
  expect report_on(heading + lines, :every_sample) == """
    Tractor: NORMAL
      Sampled on 2026-05-01 at 4100 h, with 100 h on the oil.

      ppm        reading  fresh oil  corrected  per 100 h  usual  since       trend
      sodium           5          4          1          1      -  oil change  too early to say
      potassium       <5          0          0          0      -  oil change  too early to say
      calcium      >2000          0       2000       2000      -  oil change  not watched

    Tractor: INSPECT
      Sampled on 2026-07-01 at 4200 h, with 200 h on the oil.
      - Suspected cause: coolant leak (inspect)
          sodium is 296 ppm once corrected, which is over 25
          potassium is 40 ppm once corrected, which is over 15
      - sodium is gaining 295 ppm per 100 h, against a usual 1 (resample)
      - potassium is gaining 40 ppm per 100 h, against a usual 0 (resample)

      ppm        reading  fresh oil  corrected  per 100 h  usual  since   trend
      sodium        >300          4        296        295      1  4100 h  rising
      potassium       40          0         40         40      0  4100 h  rising

    """
}

test "every reason that gives the reading has its sign" {
  (entries, reason) = each(
    ("100 sample >100", ">100 ppm, above its limit of 100 (change oil)"),
    ("100 sample >60", ">60 ppm, which could be above its limit of 100 (resample)"),
    ("100 sample <200", "<200 ppm, which could be above its limit of 100 (resample)"),
    (
      "100 top-up 14, 100 sample >60",
      ">60 ppm, but without top-ups would be 120, above its limit of 100 (resample)",
    ),
  )
  lines = answer("0 change, {entries}")
  var reasons: List<Text> = ["- iron reads {reason}"]
  (written, _) = reason.cut(' ')
  if written.starts_with(">") {
    reasons.push("- iron reads {written} ppm, so its wear can't be measured (resample)")
  }

  expect lines.filter(line => line.starts_with("- ")) == reasons
}

test "a result that's high for new oil has its sign" {
  expect answer("0 change, 5 sample >100").has(
    "- iron reads >100 ppm in new oil, so check that it was sampled after the change (resample)"
  )
}

test "the least and the most that can follow a sign are read" {
  written = each("<0.01", "<1000000", ">0", ">999999.99")
  expect answer("100 sample {written}").any(line => line.starts_with("iron {written} "))
}

// The message for a logbook whose seventh line is this one.
fn mistake_in(line: Str) -> Text {
  before = """
    limit iron 100 change-oil
    columns iron lead
    2026-03-02 4000 change
    2026-05-01 4100 sample 11 <1

    """
  refusal_of(heading + before + line)
}

test "a sign needs a number right after it that can be true" {
  (range, word) = each(
    ("0.01 to 1000000 right after <", each("<", "<0", "<0.00", "<=1", "<-1", "<0.001", "<1000001")),
    ("0 to 999999.99 right after >", each(">", ">1000000", ">>5", "><5", ">-")),
  )
  expect mistake_in("2026-07-01 4200 sample 21 {word}")
    == "line 7: expected ppm from {range}, with up to two decimals, but found \"{word}\""
}

// Unicode makes one character of the two, such as "not less than".
test "a sign with a stroke through it is a mistake" {
  expect mistake_in("2026-07-01 4200 sample 21 {each("<", ">")}\u{338}1").starts_with("line 7: ")
}

test "a sign is a mistake before a space, or outside a sample's results" {
  line = each(
    "2026-07-01 4200 sample ? 1",
    "oil other iron ?1",
    "machine Baler: holds ?5 of shop",
    "limit lead ?30 inspect",
    "rate-limit lead ?30 inspect",
    "pattern wear: inspect if lead over ?30",
    "pattern wear: inspect if lead under ?30",
    "pattern wear: inspect if lead faster-than ?30",
    "jump ?2",
    "scatter ?5",
    "shortest ?20",
    "2026-07-01 ?4200 sample 21 1",
    "2026-07-01 4200 top-up ?7",
    "2026-07-01 4200 repaired break-in ?50",
  )
  expect mistake_in(line.replace("?", each("<", ">"))).starts_with("line 7: expected ")
}
