// A sample that's too soon after the last for a rate is still checked against it.
import ../helpers/calendar { stamp }
import ../helpers/reports { answer, answers }
import ../helpers/sump { Brand, PartSize, Parts, Shift, Step, Substance, Sump, WearRates, watchful }
import ../units { Concentration }

test "a jump soon after a sample isn't averaged away, or taken as the start of the next rate" {
  jump = "0 change, 500 sample 50, {each(500, 510, 519)} sample 95"
  expect answers("{jump}, 540 sample 98, 560 sample 100").map(lines => lines[0])
    == ["NORMAL", "RESAMPLE", "RESAMPLE", "INSPECT"]
}

test "with no usual rate, a leap of more than the scatter is a jump" {
  expect answer("100 sample 11, 110 sample 95") == [
    "RESAMPLE",
    "- iron gained 84 ppm since the sample at 100 h, which is more than scatter explains (resample)",
    "iron 95 0 95 - - - jumped",
  ]
  expect answer("100 sample 11, 110 sample 16.01").last() == "iron 16.01 0 16.01 - - - jumped"
  expect answer("100 sample 11, 110 sample 16") == ["NORMAL", "iron 16 0 16 - - - too early to say"]
}

test "such a leap doesn't start the next rate" {
  expect answer("100 sample 11, 110 sample 95, 200 sample 21")
    == ["NORMAL", "iron 21 0 21 10 - 100 h too early to say"]
}

test "with no usual rate, even steady wear is a jump if it's beyond the scatter" {
  expect answer("0 change, 1 sample 0.27, 20 sample 5.4").last()
    == "iron 5.4 0 5.4 27 - oil change jumped"
}

// The scatter is 5 ppm or a tenth of the reading, and these readings are a little beyond both.
test "a reading that wear and scatter can't explain is caught, however soon after the last" (
  part_size: PartSize,
  steps: List<Step>,
  shift: Shift,
  top_up: (Parts, Brand)?,
  odd: Substance,
  is_high: Bool,
) {
  var sump = Sump.new(watchful(part_size))
  wear: WearRates = [20; 3]
  _ = sump.sample_after([:run(100), :sample] + steps + [:run(20)], wear)
  if top_up is some((parts, brand)) { _ = sump.step(:top_up(parts, brand), wear) }
  unworn = F64(sump.readings()[odd.name].level())
  _ = sump.step(:run(shift), wear)

  twice_the_wear = 0.4 * F64(max(shift, 20))
  level = if is_high { (unworn + twice_the_wear + 6.0) / 0.9 } else { (unworn - 6.0) / 1.1 }
  var readings = sump.readings()
  readings[odd.name] =
    :exactly(Concentration.from_float(max(level, 0.0), :half_up) else panic("it's finite"))
  judgment = sump.machine.add_sample(stamp(sump.hours), readings)
  if level >= 0.0 {
    expect judgment.verdict == :resample
    expect judgment.findings.map(finding => finding.substance) == [odd.name]
  }
}
