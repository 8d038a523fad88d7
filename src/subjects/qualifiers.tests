// Results with a qualifier, such as "<1" and ">500". whole_logbook.tests also compares its
// generated logbooks with the same ones retyped as plain numbers.
import ../fill { Oil }
import ../helpers/calendar { stamp }
import ../helpers/reports { answer, answers, refusal_of, report_on }
import ../judgment { Judgment, Reason }
import ../machine { Machine }
import ../profile { Limit, Profile }
import ../reading { Reading }
import ../units { Concentration, Ppm, Rate }

// In the report

const heading = "oil shop iron 1 sodium 4\nmachine Tractor: holds 28 of shop\n"

test "too little to detect counts as measured, and is shown with its qualifier" {
  lines = """
    limit iron 100 change-oil
    limit lead 30 inspect
    watch tin
    columns iron lead tin sodium
    2026-03-02 4000 change
    2026-06-01 4200 sample 21 <1 <0.50 -
    """
  expect report_on(heading + lines) == """
    Tractor: NORMAL
      Sampled on 2026-06-01 at 4200 h, with 200 h on the oil.

      ppm   reading  fresh oil  corrected  per 100 h  usual  since       trend
      iron       21          1         20         10      -  oil change  too early to say
      lead       <1          0          0          0      -  oil change  too early to say
      tin      <0.5          0          0          0      -  oil change  too early to say

    """
}

test "a later sample is measured from 0 after too little to detect" {
  lines = """
    limit copper 40 inspect
    columns copper
    2026-03-02 4000 change
    2026-05-01 4100 sample <2
    2026-06-01 4150 top-up 7
    2026-07-01 4200 sample 14
    """
  expect report_on(heading + lines, :every_sample) == """
    Tractor: NORMAL
      Sampled on 2026-05-01 at 4100 h, with 100 h on the oil.

      ppm     reading  fresh oil  corrected  per 100 h  usual  since       trend
      copper       <2          0          0          0      -  oil change  too early to say

    Tractor: RESAMPLE
      Sampled on 2026-07-01 at 4200 h, with 200 h on the oil.
      - copper is gaining 16 ppm per 100 h, against a usual 0 (resample)

      ppm     reading  fresh oil  corrected  per 100 h  usual  since   trend
      copper       14          0         16         16      0  4100 h  rising

    """
}

test "more than the instrument reads keeps its sign in the reasons" {
  lines = """
    limit iron 100 change-oil
    limit iron 150 inspect
    columns iron
    2026-03-02 4000 change
    2026-05-01 4100 sample 11
    2026-07-01 4200 sample >500
    """
  expect report_on(heading + lines) == """
    Tractor: INSPECT
      Sampled on 2026-07-01 at 4200 h, with 200 h on the oil.
      - iron reads >500 ppm, above its limit of 150 (inspect)
      - iron reads >500 ppm, above its limit of 100 (change oil)
      - iron is gaining 489 ppm per 100 h, against a usual 10 (resample)

      ppm   reading  fresh oil  corrected  per 100 h  usual  since   trend
      iron     >500          1        499        489     10  4100 h  rising

    """
}

test "a pattern's signs are worked out from a result's number" {
  lines = """
    pattern coolant leak: inspect if sodium over 25 and potassium over 15
    columns sodium potassium calcium
    2026-03-02 4000 change
    2026-05-01 4100 sample 5 <5 >2000.00
    2026-07-01 4200 sample >300 40 -
    """
  expect report_on(heading + lines, :every_sample) == """
    Tractor: NORMAL
      Sampled on 2026-05-01 at 4100 h, with 100 h on the oil.

      ppm        reading  fresh oil  corrected  per 100 h  usual  since       trend
      sodium           5          4          1          1      -  oil change  too early to say
      potassium       <5          0          0          0      -  oil change  too early to say
      calcium      >2000          0       2000       2000      -  oil change  not watched

    Tractor: INSPECT
      Sampled on 2026-07-01 at 4200 h, with 200 h on the oil.
      - Suspected cause: coolant leak (inspect)
          sodium is 296 ppm once corrected, which is over 25
          potassium is 40 ppm once corrected, which is over 15
      - sodium is gaining 295 ppm per 100 h, against a usual 1 (resample)
      - potassium is gaining 40 ppm per 100 h, against a usual 0 (resample)

      ppm        reading  fresh oil  corrected  per 100 h  usual  since   trend
      sodium        >300          4        296        295      1  4100 h  rising
      potassium       40          0         40         40      0  4100 h  rising

    """
}

test "every reason that gives the reading has its qualifier" {
  (entries, reason) = each(
    ("100 sample >100", ">100 ppm, above its limit of 100 (change oil)"),
    ("100 sample >60", ">60 ppm, which could be above its limit of 100 (resample)"),
    ("100 sample <200", "<200 ppm, which could be above its limit of 100 (resample)"),
    (
      "100 top-up 14, 100 sample >60",
      ">60 ppm, but without top-ups would be 120, above its limit of 100 (resample)",
    ),
  )
  lines = answer("0 change, {entries}")
  var reasons: List<Text> = ["- iron reads {reason}"]
  (written, _) = reason.cut(' ')
  if written.starts_with(">") {
    reasons.push("- iron reads {written} ppm, so its wear can't be measured (resample)")
  }

  expect lines.filter(line => line.starts_with("- ")) == reasons
}

test "a result that's high for new oil has its qualifier" {
  expect answer("0 change, 5 sample >100").has(
    "- iron reads >100 ppm in new oil, so check that it was sampled after the change (resample)"
  )
}

test "the least and the most that can follow a qualifier are read" {
  written = each("<0.01", "<1000000", ">0", ">999999.99")
  expect answer("100 sample {written}").any(line => line.starts_with("iron {written} "))
}

// In the logbook

// The message for a logbook whose seventh line is this one.
fn mistake_in(line: Str) -> Text {
  before = """
    limit iron 100 change-oil
    columns iron lead
    2026-03-02 4000 change
    2026-05-01 4100 sample 11 <1

    """
  refusal_of(heading + before + line)
}

test "a qualifier needs a number right after it that can be true" {
  (range, word) = each(
    ("0.01 to 1000000 right after <", each("<", "<0", "<0.00", "<=1", "<-1", "<0.001", "<1000001")),
    ("0 to 999999.99 right after >", each(">", ">1000000", ">>5", "><5", ">-")),
  )
  expect mistake_in("2026-07-01 4200 sample 21 {word}")
    == "line 7: expected ppm from {range}, with up to two decimals, but found \"{word}\""
}

// Unicode makes one character of the two, such as "not less than".
test "a qualifier with a stroke through it is a mistake" {
  expect mistake_in("2026-07-01 4200 sample 21 {each("<", ">")}\u{338}1").starts_with("line 7: ")
}

test "a qualifier is a mistake before a space, or outside a sample's results" {
  line = each(
    "2026-07-01 4200 sample ? 1",
    "oil other iron ?1",
    "machine Baler: holds ?5 of shop",
    "limit lead ?30 inspect",
    "rate-limit lead ?30 inspect",
    "pattern wear: inspect if lead over ?30",
    "pattern wear: inspect if lead under ?30",
    "pattern wear: inspect if lead faster-than ?30",
    "jump ?2",
    "scatter ?5",
    "shortest ?20",
    "2026-07-01 ?4200 sample 21 1",
    "2026-07-01 4200 top-up ?7",
    "2026-07-01 4200 repaired break-in ?50",
  )
  expect mistake_in(line.replace("?", each("<", ">"))).starts_with("line 7: expected ")
}

// Given to a Machine, and against its limits

// What a Machine with a limit of 100 makes of a fresh oil's iron, sampled every 100 hours.
fn judgments_of(results: [Reading]) -> List<Judgment> {
  oil = Oil { name: "plain" }
  limit = Limit { substance: "iron", ppm: 100, action: :change_oil }
  var machine = Machine.new(Profile { capacity: 20, limits: [limit] }, oil, stamp(0))
  machine.change_oil(stamp(0), oil)
  var judgments = List<Judgment>()
  for at, reading in results {
    judgments.push(machine.add_sample(stamp(100 * (at + 1)), Map.of_pairs([("iron", reading)])))
  }

  judgments
}

test "a result with a qualifier comes back with it, and counts as 0 or its number, later on too" {
  (reading, corrected, next_rate) =
    each((Reading.less_than(8), Ppm(0), Rate(12)), (Reading.more_than(8), Ppm(8), Rate(4)))
  iron =
    judgments_of([reading, :exactly(12)]).map(judgment => judgment.evidence["iron"].measurement)
  expect (iron[0].reading, iron[0].corrected) == (reading, corrected)
  expect iron[1].corrected == 12 and iron[1].wear?.rate == next_rate
}

test "more than a limit's own number is above that limit, however gentle the trend" {
  gentle = List.filled_by(9, at => Reading.exactly(Ppm(10 * (at + 1))))
  judgment = judgments_of(gentle + [:more_than(100)])[9]
  expect (judgment.verdict, judgment.evidence["iron"].trend) == (:change_oil, :off_the_scale)
}

test "a result that could be on either side of a limit calls for a resample, and isn't learned" {
  reading = each(Reading.more_than(0), :more_than(99.99), :less_than(100.01))
  judgments = judgments_of([reading, :exactly(0)])
  var reasons: List<Reason> = [:maybe_over_limit(100)]
  if reading is :more_than(_) { reasons.push(:off_the_scale) }
  expect judgments[0].verdict == :resample
  expect judgments[0].findings.map(finding => finding.reason) == reasons
  expect judgments[1].evidence["iron"].usual is none
}

test "less than a limit's own number is within that limit" {
  expect judgments_of([:less_than(100)])[0].verdict == :normal
}

test "too little to detect could be above a lower limit, but not its own number" {
  book = """
    oil shop
    machine Tractor: holds 28 of shop
    limit lead 2 inspect
    limit tin 5 inspect
    columns lead tin
    2026-03-02 4000 change
    2026-06-01 4200 sample <5 <5
    """
  expect report_on(book) == """
    Tractor: RESAMPLE
      Sampled on 2026-06-01 at 4200 h, with 200 h on the oil.
      - lead reads <5 ppm, which could be above its limit of 2 (resample)

      ppm   reading  fresh oil  corrected  per 100 h  usual  since       trend
      lead       <5          0          0          0      -  oil change  too early to say
      tin        <5          0          0          0      -  oil change  too early to say

    """
}

// Off the scale: a ">N" can't show that wear is healthy

const unmeasurable = "- iron reads >500 ppm, so its wear can't be measured (resample)"

// Iron's usual rate is 200, and the oil is fresh.
const usual_200 = "0 change, 100 sample 200, 100 change"

test "a result that's off the scale isn't normal, and doesn't clear a rise" {
  entries = "{usual_200}, 200 sample 480, 300 sample >500, 300 change, 400 sample 480"
  expect answers(entries, settings: "watch iron") == [
    ["NORMAL", "iron 200 0 200 200 - oil change too early to say"],
    [
      "RESAMPLE",
      "- iron is gaining 480 ppm per 100 h, against a usual 200 (resample)",
      "iron 480 0 480 480 200 oil change rising",
    ],
    ["RESAMPLE", unmeasurable, "iron >500 0 500 250 200 oil change off the scale"],
    [
      "INSPECT",
      "- iron is gaining 480 ppm per 100 h, against a usual 200, and was rising before too (inspect)",
      "iron 480 0 480 480 200 oil change still rising",
    ],
  ]
}

test "a rate that ends off the scale isn't learned" {
  entries = "0 sample >500, 100 sample >500, 100 change, 200 sample 20, 300 sample 40"
  expect answers(entries, settings: "watch iron") == [
    ["RESAMPLE", unmeasurable, "iron >500 0 500 - - - off the scale"],
    ["RESAMPLE", unmeasurable, "iron >500 0 500 0 - 0 h off the scale"],
    ["NORMAL", "iron 20 0 20 20 - oil change too early to say"],
    ["NORMAL", "iron 40 0 40 20 20 200 h steady"],
  ]
}

test "break-in doesn't excuse a result that's off the scale" {
  expect answer("0 repaired break-in 50, 0 change, 10 sample >500", settings: "watch iron")
    == ["RESAMPLE", unmeasurable, "iron >500 0 500 - - - off the scale"]
}

// A plain 500 would be up within scatter, and so doubtful.
test "a result that's off the scale is trusted, and sets no rise" {
  entries = "0 sample 460, 100 sample 470, 200 sample >500, 300 sample 600"
  expect answers(entries, settings: "watch iron")[2..].map(lines => lines[2])
    == ["iron >500 0 500 30 10 100 h off the scale", "iron 600 0 600 100 10 200 h rising"]
}

test "more than the instrument reads keeps a trend that's already alarming" {
  (entries, trend) = each(
    ("200 sample >500", "oil change rising"),
    ("110 repaired, 200 sample >500", "up, across a repair"),
    ("110 sample >500", "high for new oil"),
    ("250 sample 300, 260 sample >500", "jumped"),
    ("400 sample 600, 500 sample >500", "fell"),
  )
  lines = answer("{usual_200}, {entries}", settings: "watch iron")
  expect lines[0] == "RESAMPLE" and lines[1] != unmeasurable and lines[2].ends_with(trend)
}

// Against a pattern's signs

fn answer_if(sign: Str, entries: Str, iron_in_oil: Int = 0) -> List<Text> {
  answer(entries, settings: "pattern worn gears: inspect if iron {sign}", iron_in_oil: iron_in_oil)
}

const suspected = "- Suspected cause: worn gears (inspect)"

fn is_met(sign: Str, entries: Str, iron_in_oil: Int = 0) -> Bool {
  answer_if(sign, entries, iron_in_oil).has(suspected)
}

test "more than the instrument reads is never under a figure" {
  expect answer_if("under 600", "0 change, 100 sample >500") == [
    "RESAMPLE",
    "- iron reads >500 ppm, so its wear can't be measured (resample)",
    "iron >500 0 500 500 - oil change off the scale",
  ]
}

const too_little = "iron <2 0 0 0 - oil change too early to say"

test "too little to detect is under a figure only if its number is no more than that" {
  expect answer_if("under 2", "0 change, 100 sample <20")
    == ["NORMAL", "iron <20 0 0 0 - oil change too early to say"]
  expect answer_if("under 2", "0 change, 100 sample <2")
    == ["INSPECT", suspected, "iron is 0 ppm once corrected, which is under 2", too_little]
  expect not is_met("under 2", "0 change, 100 sample <2.01")
}

test "that number is corrected for top-ups and the fresh oil" {
  expect answer_if("under 2", "0 change, 100 top-up 14, 100 sample <2") == ["NORMAL", too_little]
  expect is_met("under 4", "0 change, 100 top-up 14, 100 sample <2")
  expect is_met("under 2", "0 change, 100 sample <20", iron_in_oil: 18)
}

test "nothing is under 0" {
  expect not is_met("under 0", "0 change, 100 sample <2", iron_in_oil: 18)
}

// The more the last sample reads, the less of the first one's wear came before these top-ups.
test "too little to detect isn't under a figure that less than its number would be over" {
  top_ups = List.filled_by(8, at => "{25 * at} top-up 7").join(", ")
  entries = "{top_ups}, 200 sample 20, 400 sample"
  expect is_met("under 160", "{entries} 40")
  expect is_met("over 160", "{entries} 25")
  expect not is_met("under 160", "{entries} <40")
  expect is_met("under 200", "{entries} <40")
}

test "more than a figure's own number is over it" {
  expect answer_if("over 400", "0 change, 100 sample >400") == [
    "INSPECT",
    suspected,
    "iron is more than 400 ppm once corrected, which is over 400",
    "- iron reads >400 ppm, so its wear can't be measured (resample)",
    "iron >400 0 400 400 - oil change off the scale",
  ]
  expect answer_if("over 399.99", "0 change, 100 sample >400")
    .has("iron is 400 ppm once corrected, which is over 399.99")
  expect not is_met("over 400.01", "0 change, 100 sample >400")
}

test "that tie is of the corrected level, and doesn't count at 0" {
  expect answer_if("over 382", "0 change, 100 sample >400", iron_in_oil: 18)
    .has("iron is more than 382 ppm once corrected, which is over 382")
  expect not is_met("over 0", "0 change, 100 sample >{each(10, 18)}", iron_in_oil: 18)
}

fn corrected_in(summary: [Text]) -> Concentration {
  row = summary.last_where(line => line.starts_with("iron ")) else panic("iron has a row")
  Concentration.read(row.words().list()[3]) else panic("that's a number")
}

// A long search found these. With the pattern there's no usual rate, so 13 is a jump, and 2 no
// fall.
test "too little to detect is under a figure by the corrected levels of its own machine" {
  entries = "0 change, 20 sample 7, 20 sample 13, 20 sample 2, 20 top-up 5, 20 sample"
  expect corrected_in(answer("{entries} 7", settings: "watch iron")) == 8.52
  expect corrected_in(answer_if("under 8.51", "{entries} 7")) == 7.36
  expect corrected_in(answer_if("under 8.51", "{entries} 8")) == 8.36
  expect is_met("under 8.51", "{entries} <8")
}

type Shift = Int where 0 <= it <= 120
type Quarts = Int where 1 <= it <= 14
type Level = Int where 0 <= it <= 60
type Gap = Int where 1 <= it <= 60
type TopUps = List<(Shift, Quarts)> where it.size <= 4
type Spells = List<(TopUps, Shift, Level)> where 1 <= it.size <= 4

// Each spell ends with a sample. The laboratory could have given the last as less than a higher
// level.
test "a result isn't under a figure if a level that it allows would be over it" (
  is_changed: Bool,
  iron_in_oil: Level,
  spells: Spells,
  gap: Gap,
) {
  var entries = List<Text>(), hours = 0, truth = 0
  if is_changed { entries.push("0 change") }
  for (top_ups, shift, level) in spells {
    for (run, quarts) in top_ups {
      hours += run
      entries.push("{hours} top-up {quarts}")
    }

    hours += shift
    truth = level
    entries.push("{hours} sample {level}")
  }

  truthful = entries.join(", ")
  corrected = corrected_in(answer(truthful, settings: "watch iron", iron_in_oil: iron_in_oil))

  // Wear from before the records is rounded, and four top-ups can magnify that 16 times.
  margin: Concentration = if is_changed or spells[0].0.is_empty() { 0.01 } else { 0.2 }
  figure = max(corrected - margin, 0)

  // A cause that's named keeps its sample's rate from being learned, which can change which later
  // readings fell. So the level that counts is that of a machine with this very pattern.
  with_pattern = corrected_in(answer_if("under {figure}", truthful, iron_in_oil))
  is_over = max(with_pattern - margin, 0) >= figure
  for written in ["<{truth + gap}", ">{max(truth - gap, 0)}"] {
    entries[entries.size - 1] = "{hours} sample {written}"
    if is_over {
      expect not is_met("under {figure}", entries.join(", "), iron_in_oil)
    }
  }
}
