// Inspections, repairs, overhauls and break-in.
import ../helpers/reports { answer, answers }
import ../helpers/sump {
  PartSize, Step, Substance, Sump, WearRates, measured, rate_tolerance, tolerance, watchful,
}
import ../logbook
import ../profile { Limit, Profile, RateLimit }
import ../shop { Work }
import ../units { Hours }

// Iron's usual rate is 10, and then it rises to 25.
const one_rise = "0 change, 200 sample 20, 200 change, 400 sample 50, 400 change"

const found_sound = "{one_rise}, 600 sample 60, 600 change, 610 inspected"

test "an inspection makes the latest rise the usual" {
  expect answer("{found_sound}, 800 sample 62")
    == ["NORMAL", "iron 62 0 62 31 30 oil change steady"]
}

test "a rise after an inspection is a first rise" {
  expect answer("{found_sound}, 700 sample 70") == [
    "RESAMPLE",
    "- iron is gaining 70 ppm per 100 h, against a usual 30 (resample)",
    "iron 70 0 70 70 30 oil change rising",
  ]
}

test "an inspection doesn't take up a rise that was cleared" {
  expect answer("{one_rise}, 600 sample 22, 600 change, 610 inspected, 800 sample 50") == [
    "RESAMPLE",
    "- iron is gaining 25 ppm per 100 h, against a usual 10 (resample)",
    "iron 50 0 50 25 10 oil change rising",
  ]
}

test "an inspection excuses no limit" {
  expect answer("{found_sound}, 800 sample 62", also: "rate-limit iron 28 inspect") == [
    "INSPECT",
    "- iron is gaining 31 ppm per 100 h, above its limit of 28 (inspect)",
    "iron 62 0 62 31 30 oil change steady",
  ]
  expect answer("{found_sound}, 950 sample 101")[0] == "CHANGE OIL"
}

test "the rate that an inspection takes up weighs its own 200 hours" {
  expect answer("{found_sound}, 799 sample 19.9, 899 sample 29.9").last()
    == "iron 29.9 0 29.9 10 30 799 h steady"
  expect answer("{found_sound}, 800 sample 20, 900 sample 30").last()
    == "iron 30 0 30 10 10 800 h steady"
}

test "an inspection doesn't make a doubtful reading the start of a rate" {
  expect answer("0 change, 100 sample 10, 200 sample 50, 210 inspected, 300 sample 90")
    == ["NORMAL", "iron 90 0 90 40 40 100 h steady"]
}

test "an inspection takes up each substance's own rise, and the others keep their usual" {
  text = """
    oil shop
    machine Tractor: holds 28 of shop
    watch iron lead
    columns iron lead tin
    2025-03-01 0 change
    2025-04-01 100 sample 10 10 10
    2025-05-01 200 sample 50 25 40
    2025-06-01 300 sample - 43 90
    2025-06-01 300 inspected
    2025-07-01 400 sample 130 58 130
    """
  expect logbook.review(text)[0].samples[3].judgment.evidence.map((_, shown) => shown.usual)
    == [40, 15, 40]
}

const worn_liners = "pattern worn liners: inspect if iron rising"

// Iron's usual rate is 10, and then it rises to 40.
const failing = "0 change, 100 sample 10, 200 sample 50"

test "a repaired engine isn't sent back for wear from before its repair" {
  later = "300 sample 70, 310 sample 73, 310 top-up 14, 410 sample 46.5"
  reason = "- iron is gaining 30 ppm per 100 h, against a usual 10, counting hours before the repair (resample)"
  reports = answers("{failing}, 225 repaired, {later}", also: worn_liners)
  expect reports[1][0] == "INSPECT"
  expect reports[2..] == [
    ["RESAMPLE", reason, "iron 70 0 70 30 10 100 h up, across a repair"],
    ["RESAMPLE", reason, "iron 73 0 73 30 10 100 h up, across a repair"],
    ["NORMAL", "iron 46.5 0 83 10 10 310 h steady"],
  ]
}

test "a repair that mended nothing takes two rises to call for inspection again" {
  entries = "{failing}, 200 change, 200 repaired, 300 sample 40, 350 sample 60"
  expect answers(entries)[2..] == [
    [
      "RESAMPLE",
      "- iron is gaining 40 ppm per 100 h, against a usual 10 (resample)",
      "iron 40 0 40 40 10 oil change rising",
    ],
    [
      "INSPECT",
      "- iron is gaining 40 ppm per 100 h, against a usual 10, and was rising before too (inspect)",
      "iron 60 0 60 40 10 oil change still rising",
    ],
  ]
}

test "a steady rate that spans a repair isn't learned" {
  expect answer("0 change, 100 sample 10, 100 change, 110 repaired, 400 sample 54, 500 sample 64")
    == ["NORMAL", "iron 64 0 64 10 10 400 h steady"]
}

test "a rise across a repair isn't remembered, so an inspection can't take it up" {
  entries = "{failing}, 225 repaired, 300 sample 70{each("", ", 300 inspected")}"
  expect answer("{entries}, 350 sample 90").last() == "iron 90 0 90 40 10 300 h rising"
}

// The sample at 320 h is measured from the fall, and the one at 330 h from before the repair.
test "a rise across a repair doesn't clear one that came after it" {
  entries = "0 change, 200 sample 20, 250 repaired, 300 sample 5, 320 sample 60, 330 sample 64"
  expect answers("{entries}, 380 sample 84")[2..].map(lines => lines[2]) == [
    "iron 60 0 60 275 10 300 h rising",
    "iron 64 0 64 33.85 10 200 h up, across a repair",
    "iron 84 0 84 40 10 330 h still rising",
  ]
}

test "a reading whose rate spans a repair is trusted, unless it fell" {
  entries = "0 change, 200 sample 20, 205 repaired"
  (later, rows) = each(
    (
      "220 sample 26, 320 sample 36",
      ["iron 26 0 26 30 10 200 h up, within scatter", "iron 36 0 36 10 10 220 h steady"],
    ),
    (
      "210 sample 35, 215 sample 25",
      ["iron 35 0 35 16.67 10 oil change jumped", "iron 25 0 25 11.63 10 oil change fell"],
    ),
    (
      "300 sample 5, 305 sample 30.5",
      ["iron 5 0 5 -15 10 200 h fell", "iron 30.5 0 30.5 10 10 200 h steady"],
    ),
  )
  reports = answers("{entries}, {later}")
  for at, row in rows { expect reports[at + 1].last() == row }
}

test "an overhaul forgets the usual rates, and learns none from before it" {
  entries = "{failing}, 225 overhauled, 300 sample 70, 400 sample 75, 500 sample 81"
  expect answers(entries)[2..] == [
    ["NORMAL", "iron 70 0 70 30 - 100 h too early to say"],
    ["NORMAL", "iron 75 0 75 5 - 300 h too early to say"],
    ["NORMAL", "iron 81 0 81 6 5 400 h steady"],
  ]
}

test "a repair or a break-in excuses no limit, and no sign but a rise" {
  entries = "{failing}, 225 {each("repaired", "overhauled")} {each("", "break-in 500")}"
  expect answer("{entries}, 300 sample 101")[0] == "CHANGE OIL"
  setting = each(
    "rate-limit iron 29 inspect",
    "pattern wear: inspect if iron over 69 and iron faster-than 29",
  )
  expect answer("{entries}, 300 sample 70", also: setting)[0] == "INSPECT"
}

test "a rebuilt engine isn't sent back for breaking in, and learns its usual afterward" {
  first_fill = "200 overhauled break-in 150, 200 change, 210 sample 30, 300 sample 111"
  second_fill = "300 change, 310 repaired, 350 sample 25, 450 sample 33, 550 sample 42"
  expect answers("0 change, 200 sample 40, {first_fill}, {second_fill}", also: worn_liners) == [
    ["NORMAL", "iron 40 0 40 20 - oil change too early to say"],
    ["NORMAL", "iron 30 0 30 - - - breaking in"],
    [
      "CHANGE OIL",
      "- iron reads 111 ppm, above its limit of 100 (change oil)",
      "iron 111 0 111 90 - 210 h breaking in",
    ],
    ["NORMAL", "iron 25 0 25 50 - oil change breaking in"],
    ["NORMAL", "iron 33 0 33 8 - 350 h too early to say"],
    ["NORMAL", "iron 42 0 42 9 8 450 h steady"],
  ]
}

test "a rate is breaking in only if it starts before the end" {
  entries = "{failing}, 225 repaired break-in"
  expect answer("{entries} 25.01, 250 change, 350 sample 40", also: worn_liners)
    == ["NORMAL", "iron 40 0 40 40 10 oil change breaking in"]
  expect answer("{entries} 25, 250 change, 350 sample 40").last()
    == "iron 40 0 40 40 10 oil change rising"
}

test "a sample with no rate is breaking in only if it's taken before the end" {
  entries = "{failing}, 200 change, 200 repaired break-in"
  expect answer("{entries} 10.01, 210 sample 40") == ["NORMAL", "iron 40 0 40 - 10 - breaking in"]
  expect answer("{entries} 10, 210 sample 40").last() == "iron 40 0 40 - 10 - high for new oil"
}

test "of two break-ins, the one that ends later counts" {
  work = each(
    "200 repaired break-in 1000000, 210 repaired break-in 0.01",
    "200 repaired break-in 20, 210 repaired break-in 100",
    "200 repaired break-in 100, 210 inspected",
  )
  expect answer("{failing}, {work}, 250 change, 350 sample 40")
    == ["NORMAL", "iron 40 0 40 40 10 oil change breaking in"]
}

test "break-in replaces a jump" {
  expect answer("0 change, 200 sample 20, 205 repaired break-in 50, 210 sample 35")
    == ["NORMAL", "iron 35 0 35 16.67 10 oil change breaking in"]
}

test "break-in doesn't hide a fall, even in new oil that reads high" {
  reason =
    "- iron fell more than top-ups explain, so check the label and for a missing entry (resample)"
  expect answer("0 change, 300 sample 60, 310 repaired break-in 100, 350 sample 12")
    == ["RESAMPLE", reason, "iron 12 0 12 -96 20 300 h fell"]
  expect answer("0 overhauled break-in 100, 0 change, 5 sample 60, 10 sample 30")
    == ["RESAMPLE", reason, "iron 30 0 30 - - - fell"]
}

test "shop work hides no wear, and excuses no limit" (
  part_size: PartSize,
  visits: List<(Work, List<Step>)>,
  wear: WearRates,
) {
  limits: List<Limit> = [Limit { substance: "iron", ppm: 100, action: :inspect }]
  rate_limits: List<RateLimit> = [RateLimit { substance: "iron", rate: 50, action: :inspect }]
  var sump = Sump.new(Profile { ..watchful(part_size), limits, rate_limits }), done = List<Step>()
  true_rate = F64(wear[Int(Substance.iron)])
  for (work, steps) in visits {
    sump.add_shop_work(work)
    done += steps
    judgment = sump.sample_after(steps + [:run(20)], wear)
    iron = measured(judgment, :iron)
    found = iron.wear else panic("this oil has run long enough")
    expect (F64(iron.corrected) - true_rate * F64(sump.oil_hours) / 100.0).abs() <= tolerance(done)
    expect (F64(found.rate) - true_rate).abs() <= rate_tolerance(found)
    if iron.reading.level() > 100 or found.rate > 50 { expect judgment.verdict == :inspect }
  }
}

// A sump whose wear went from 20 to 60.
fn sent_to_shop(part_size: PartSize) -> Sump {
  var sump = Sump.new(watchful(part_size))
  _ = sump.sample_after([:run(100)], [20; 3])
  expect sump.sample_after([:run(100), :sample, :run(50)], [60; 3]).verdict == :inspect
  sump
}

test "a sound machine on heavier work is normal once it's been inspected" (
  part_size: PartSize,
  steps: List<Step>,
) {
  var sump = sent_to_shop(part_size)
  sump.add_shop_work(:inspected)
  for step in steps + [:sample] {
    if sump.step(step, [60; 3]) is some(judgment) { expect judgment.verdict == :normal }
  }
}

test "a mended machine is never sent back for wear from before its repair" (
  part_size: PartSize,
  steps: List<Step>,
) {
  var sump = sent_to_shop(part_size)
  sump.add_shop_work(:repaired(none))
  later = (steps + [:sample, :run(20), :sample]).filter_map(step => sump.step(step, [20; 3]))
  for judgment in later {
    expect judgment.findings.all(finding => finding.reason == :up_across_repair)
    expect judgment.verdict is :normal | :resample
  }

  expect later.last()?.verdict == :normal
}

test "breaking in raises no alarm, and never becomes the usual" (
  part_size: PartSize,
  is_overhaul: Bool,
  steps: List<Step>,
  wear: WearRates,
) {
  var sump = sent_to_shop(part_size)
  breaking_in = steps + [:sample]

  // A sample with no rate has to be taken before the end, and not at it.
  length = Hours(1 + steps.sum(step => if step is :run(shift) { Int(shift) } else { 0 }))
  sump.add_shop_work(if is_overhaul { :overhauled(length) } else { :repaired(length) })
  for step in breaking_in {
    if sump.step(step, wear) is some(judgment) { expect judgment.verdict == :normal }
  }

  sump.add_shop_work(:inspected)
  broken_in = sump.sample_after([:run(100)], [20; 3])
  expect broken_in.verdict == :normal
  expect broken_in.evidence.all((_, shown) => shown.usual == if is_overhaul { none } else { 20 })
}
