// A ">N" can't show that wear is healthy.
import ./helpers/reports { answer, answers }

const unmeasurable = "- iron reads >500 ppm, so its wear can't be measured (resample)"

// Iron's usual rate is 200, and the oil is fresh.
const usual_200 = "0 change, 100 sample 200, 100 change"

test "a result that's off the scale isn't normal, and doesn't clear a rise" {
  entries = "{usual_200}, 200 sample 480, 300 sample >500, 300 change, 400 sample 480"
  expect answers(entries, settings: "watch iron") == [
    ["NORMAL", "iron 200 0 200 200 - oil change too early to say"],
    [
      "RESAMPLE",
      "- iron is gaining 480 ppm per 100 h, against a usual 200 (resample)",
      "iron 480 0 480 480 200 oil change rising",
    ],
    ["RESAMPLE", unmeasurable, "iron >500 0 500 250 200 oil change off the scale"],
    [
      "INSPECT",
      "- iron is gaining 480 ppm per 100 h, against a usual 200, and was rising before too (inspect)",
      "iron 480 0 480 480 200 oil change still rising",
    ],
  ]
}

test "a rate that ends off the scale isn't learned" {
  entries = "0 sample >500, 100 sample >500, 100 change, 200 sample 20, 300 sample 40"
  expect answers(entries, settings: "watch iron") == [
    ["RESAMPLE", unmeasurable, "iron >500 0 500 - - - off the scale"],
    ["RESAMPLE", unmeasurable, "iron >500 0 500 0 - 0 h off the scale"],
    ["NORMAL", "iron 20 0 20 20 - oil change too early to say"],
    ["NORMAL", "iron 40 0 40 20 20 200 h steady"],
  ]
}

test "break-in doesn't excuse a result that's off the scale" {
  expect answer("0 repaired break-in 50, 0 change, 10 sample >500", settings: "watch iron")
    == ["RESAMPLE", unmeasurable, "iron >500 0 500 - - - off the scale"]
}

// A plain 500 would be up within scatter, and so doubtful.
test "a result that's off the scale is trusted, and sets no rise" {
  entries = "0 sample 460, 100 sample 470, 200 sample >500, 300 sample 600"
  expect answers(entries, settings: "watch iron")[2..].map(lines => lines[2])
    == ["iron >500 0 500 30 10 100 h off the scale", "iron 600 0 600 100 10 200 h rising"]
}

test "more than the instrument reads keeps a trend that's already alarming" {
  (entries, trend) = each(
    ("200 sample >500", "oil change rising"),
    ("110 repaired, 200 sample >500", "up, across a repair"),
    ("110 sample >500", "high for new oil"),
    ("250 sample 300, 260 sample >500", "jumped"),
    ("400 sample 600, 500 sample >500", "fell"),
  )
  lines = answer("{usual_200}, {entries}", settings: "watch iron")
  expect lines[0] == "RESAMPLE" and lines[1] != unmeasurable and lines[2].ends_with(trend)
}
