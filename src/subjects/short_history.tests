// A rate that was measured over few hours has little say in what's usual.
import ../helpers/calendar { stamp }
import ../helpers/reports { answer, answers }
import ../helpers/sump { Shift, Step, Sump, WearRates, watchful }
import ../reading { Readings }
import ../units { Concentration }

test "one early sample doesn't condemn a healthy engine" {
  entries = "0 change, 20 sample 0, 250 change, 500 sample 10, 500 change, 750 sample 10"
  expect answers(entries) == [
    ["NORMAL", "iron 0 0 0 0 - oil change too early to say"],
    ["NORMAL", "iron 10 0 10 4 0 oil change too early to say"],
    ["NORMAL", "iron 10 0 10 4 4 oil change steady"],
  ]
}

test "a short history stretches the scatter in proportion" {
  entries = "0 change, 20 sample 0, 250 change"
  expect answer("{entries}, 500 sample 62.5")
    == ["NORMAL", "iron 62.5 0 62.5 25 0 oil change too early to say"]
  expect answer("{entries}, 500 sample 62.51") == [
    "RESAMPLE",
    "- iron is gaining 25 ppm per 100 h, against a usual 0 (resample)",
    "iron 62.51 0 62.51 25 0 oil change rising",
  ]
}

test "a history is only short for a rate that spans more than twice its hours" {
  expect answer("0 change, 124 sample 0, 250 change, 500 sample 9")
    == ["NORMAL", "iron 9 0 9 3.6 0 oil change too early to say"]
  expect answer("0 change, 125 sample 0, 250 change, 500 sample 9") == [
    "RESAMPLE",
    "- iron is gaining 3.6 ppm per 100 h, against a usual 0 (resample)",
    "iron 9 0 9 3.6 0 oil change rising",
  ]
}

test "the usual rate is the lowest that has half the hours, with those below it" {
  entries = "0 change, 100 sample 8, 200 sample 18"
  expect answer("{entries}, 400 sample 46, 500 sample 71") == [
    "RESAMPLE",
    "- iron is gaining 25 ppm per 100 h, against a usual 10 (resample)",
    "iron 71 0 71 25 10 400 h rising",
  ]
  expect answer("{entries}, 450 sample 53, 550 sample 78")
    == ["NORMAL", "iron 78 0 78 25 14 450 h steady"]
}

// In each, the top-up leaves only 100 hours' worth of the wear of 200.
test "hours are the meter's, whatever top-ups left of their wear" {
  expect answer("0 change, 50 sample 0, 50 change, 250 top-up 14, 250 sample 20")
    == ["NORMAL", "iron 20 0 40 20 0 oil change too early to say"]
  expect answer("0 change, 200 top-up 14, 200 sample 0, 200 change, 500 sample 9")[0] == "RESAMPLE"
}

test "a short history excuses no limit, and no jump" {
  entries = "0 change, 20 sample 0, 250 change"
  expect answer("{entries}, 750 sample 101")[0] == "CHANGE OIL"
  expect answer("{entries}, 500 sample 50", also: "rate-limit iron 19 inspect")[0] == "INSPECT"
  expect answer("{entries}, 500 sample 10, 505 sample 30", also: "rate-limit iron 3 resample")
      .last()
    == "iron 30 0 30 11.76 0 oil change jumped"
}

type EarlyHours = Int where 20 <= it <= 200
type Scatter = Concentration where -5 < it < 5

// A fill that runs between once and twice the first sample's hours gets only the plain scatter, and
// so may be called rising. These run for less than that, or for more.
test "the scatter in a first sample never condemns steady wear" (
  early: EarlyHours,
  error: Scatter,
  fills: List<(Shift, Bool)>,
  wear: WearRates,
) {
  var sump = Sump.new(watchful(100))
  for _ in 0..early { _ = sump.step(:run(1), wear) }
  var readings = Readings()
  for substance, reading in sump.readings() {
    readings[substance] = :exactly(max(reading.level() + error, 0))
  }

  _ = sump.machine.add_sample(stamp(sump.hours), readings)
  for (shift, is_long) in fills {
    hours = if is_long { 2 * early + 1 + 4 * shift } else { max(early - shift, 20) }
    steps: List<Step> = [:change(:mineral)] + List.filled(hours, Step.run(1))
    expect sump.sample_after(steps, wear).verdict == :normal
  }
}
