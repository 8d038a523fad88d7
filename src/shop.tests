import ./iron_log { answer }
import ./logbook

// Iron's usual rate is 10, and then it rises to 25.
const one_rise = "0 change, 200 sample 20, 200 change, 400 sample 50, 400 change"

const found_sound = "{one_rise}, 600 sample 60, 600 change, 610 inspected"

test "an inspection makes the latest rise the usual" {
  expect answer("{found_sound}, 800 sample 62")
    == ["NORMAL", "iron 62 0 62 31 30 oil change steady"]
}

test "a rise after an inspection is a first rise" {
  expect answer("{found_sound}, 700 sample 70") == [
    "RESAMPLE",
    "- iron is gaining 70 ppm per 100 h, against a usual 30 (resample)",
    "iron 70 0 70 70 30 oil change rising",
  ]
}

test "an inspection doesn't take up a rise that was cleared" {
  expect answer("{one_rise}, 600 sample 22, 600 change, 610 inspected, 800 sample 50") == [
    "RESAMPLE",
    "- iron is gaining 25 ppm per 100 h, against a usual 10 (resample)",
    "iron 50 0 50 25 10 oil change rising",
  ]
}

test "an inspection excuses no limit" {
  expect answer("{found_sound}, 800 sample 62", "rate-limit iron 28 inspect") == [
    "INSPECT",
    "- iron is gaining 31 ppm per 100 h, above its limit of 28 (inspect)",
    "iron 62 0 62 31 30 oil change steady",
  ]
  expect answer("{found_sound}, 950 sample 101")[0] == "CHANGE OIL"
}

test "the rate that an inspection takes up weighs its own 200 hours" {
  expect answer("{found_sound}, 799 sample 19.9, 899 sample 29.9").last()
    == "iron 29.9 0 29.9 10 30 799 h steady"
  expect answer("{found_sound}, 800 sample 20, 900 sample 30").last()
    == "iron 30 0 30 10 10 800 h steady"
}

test "an inspection doesn't make a doubtful reading the start of a rate" {
  expect answer("0 change, 100 sample 10, 200 sample 50, 210 inspected, 300 sample 90")
    == ["NORMAL", "iron 90 0 90 40 40 100 h steady"]
}

test "an inspection takes up each substance's own rise, and the others keep their usual" {
  text = """
    oil shop
    machine Tractor: holds 28 of shop
    watch iron lead
    columns iron lead tin
    2025-03-01 0 change
    2025-04-01 100 sample 10 10 10
    2025-05-01 200 sample 50 25 40
    2025-06-01 300 sample - 43 90
    2025-06-01 300 inspected
    2025-07-01 400 sample 130 58 130
    """
  expect logbook.review(text)[0].samples[3].judgment.evidence.map((_, shown) => shown.usual)
    == [40, 15, 40]
}
