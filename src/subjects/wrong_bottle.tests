// A reading that fell starts a rate only until one that didn't fall has been judged.
import ../helpers/calendar { stamp }
import ../helpers/reports { answer, answers }
import ../helpers/sump { PartSize, Shift, Step, Substance, Sump, WearRates, measured, watchful }
import ../units { Concentration }

const after_a_fall = "0 change, 100 sample 20, 200 sample 40, 300 sample 5"

test "one wrong bottle doesn't send a healthy engine to the shop" {
  expect answers("{after_a_fall}, 325 sample 65, 350 sample 70") == [
    ["NORMAL", "iron 20 0 20 20 - oil change too early to say"],
    ["NORMAL", "iron 40 0 40 20 20 100 h steady"],
    [
      "RESAMPLE",
      "- iron fell more than top-ups explain, so check the label and for a missing entry (resample)",
      "iron 5 0 5 -35 20 200 h fell",
    ],
    [
      "RESAMPLE",
      "- iron is gaining 240 ppm per 100 h, against a usual 20 (resample)",
      "iron 65 0 65 240 20 300 h rising",
    ],
    ["NORMAL", "iron 70 0 70 20 20 325 h steady"],
  ]
}

test "a prompt resample isn't measured from a fall that's been replaced" {
  expect answer("{after_a_fall}, 325 sample 65, 335 sample 67")
    == ["NORMAL", "iron 67 0 67 20 20 200 h steady"]
}

test "the rise after a fall is remembered" {
  expect answer("{after_a_fall}, 325 sample 65, 350 sample 90") == [
    "INSPECT",
    "- iron is gaining 100 ppm per 100 h, against a usual 20, and was rising before too (inspect)",
    "iron 90 0 90 100 20 325 h still rising",
  ]
}

test "a prompt resample is checked against the reading that replaced a fall" {
  expect answer("{after_a_fall}, 325 sample 65, 330 sample 85").last()
    == "iron 85 0 85 34.62 20 200 h jumped"
  expect answer("{after_a_fall}, 325 sample 65, 330 sample 50").last()
    == "iron 50 0 50 7.69 20 200 h fell"
}

test "a doubtful reading that wasn't measured from a fall ends it, and doesn't replace it" {
  expect answer("{after_a_fall}, 305 sample 90, 330 sample 66")
    == ["NORMAL", "iron 66 0 66 20 20 200 h steady"]
}

test "several falls in a row all end together" {
  expect answer("{after_a_fall}, 305 sample 6, 322 sample 64, 330 sample 66")
    == ["NORMAL", "iron 66 0 66 20 20 200 h steady"]
}

test "a fall clears an earlier rise" {
  expect answer("0 change, 100 sample 20, 200 sample 80, 300 sample 5, 400 sample 90").last()
    == "iron 90 0 90 85 20 300 h rising"
}

test "a fall excuses no limit" {
  expect answer("0 change, 100 sample 200, 200 sample 101")[0] == "CHANGE OIL"
  expect answer("{after_a_fall}, 325 sample 101")[0] == "CHANGE OIL"
  expect answer("{after_a_fall}, 325 sample 65", also: "rate-limit iron 200 inspect")[0]
    == "INSPECT"
}

type Percent = Int where 0 <= it <= 100

// A bottle from another machine, `shift` hours after a true sample. One substance has this share of
// the most that would be a fall.
data WrongBottle { shift: Shift, odd: Substance, share: Percent }

test "a wrong bottle that fell costs a healthy machine no more than two resamples" (
  part_size: PartSize,
  mix_ups: List<(WrongBottle, List<Step>)>,
) {
  var sump = Sump.new(watchful(part_size))
  wear: WearRates = [20; 3]
  for (bottle, steps) in mix_ups {
    before = measured(sump.sample_after([:run(100)], wear), bottle.odd).reading.level()
    _ = sump.step(:run(bottle.shift), wear)
    level = (F64(before) - 6.0) / 1.1 * F64(bottle.share) / 100.0
    var readings = sump.readings()
    readings[bottle.odd.name] =
      :exactly(Concentration.from_float(level, :half_up) else panic("it's finite"))
    expect sump.machine.add_sample(stamp(sump.hours), readings).verdict == :resample

    later = (steps + [:sample, :run(25), :sample]).filter_map(step => sump.step(step, wear))
    expect later[0].verdict is :normal | :resample
    expect later[1..].all(judgment => judgment.verdict == :normal)
  }
}
