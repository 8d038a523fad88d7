// Which of a pattern's signs a "<N" or a ">N" shows.
import ./helpers/reports { answer }
import ./units { Concentration }

fn answer_if(sign: Str, entries: Str, iron_in_oil: Int = 0) -> List<Text> {
  answer(entries, settings: "pattern worn gears: inspect if iron {sign}", iron_in_oil: iron_in_oil)
}

const suspected = "- Suspected cause: worn gears (inspect)"

fn is_met(sign: Str, entries: Str, iron_in_oil: Int = 0) -> Bool {
  answer_if(sign, entries, iron_in_oil).has(suspected)
}

test "more than the instrument reads is never under a figure" {
  expect answer_if("under 600", "0 change, 100 sample >500") == [
    "RESAMPLE",
    "- iron reads >500 ppm, so its wear can't be measured (resample)",
    "iron >500 0 500 500 - oil change off the scale",
  ]
}

const too_little = "iron <2 0 0 0 - oil change too early to say"

test "too little to detect is under a figure only if its number is no more than that" {
  expect answer_if("under 2", "0 change, 100 sample <20")
    == ["NORMAL", "iron <20 0 0 0 - oil change too early to say"]
  expect answer_if("under 2", "0 change, 100 sample <2")
    == ["INSPECT", suspected, "iron is 0 ppm once corrected, which is under 2", too_little]
  expect not is_met("under 2", "0 change, 100 sample <2.01")
}

test "that number is corrected for top-ups and the fresh oil" {
  expect answer_if("under 2", "0 change, 100 top-up 14, 100 sample <2") == ["NORMAL", too_little]
  expect is_met("under 4", "0 change, 100 top-up 14, 100 sample <2")
  expect is_met("under 2", "0 change, 100 sample <20", iron_in_oil: 18)
}

test "nothing is under 0" {
  expect not is_met("under 0", "0 change, 100 sample <2", iron_in_oil: 18)
}

// The more the last sample reads, the less of the first one's wear came before these top-ups.
test "too little to detect isn't under a figure that less than its number would be over" {
  top_ups = List.filled_by(8, at => "{25 * at} top-up 7").join(", ")
  entries = "{top_ups}, 200 sample 20, 400 sample"
  expect is_met("under 160", "{entries} 40")
  expect is_met("over 160", "{entries} 25")
  expect not is_met("under 160", "{entries} <40")
  expect is_met("under 200", "{entries} <40")
}

test "more than a figure's own number is over it" {
  expect answer_if("over 400", "0 change, 100 sample >400") == [
    "INSPECT",
    suspected,
    "iron is more than 400 ppm once corrected, which is over 400",
    "- iron reads >400 ppm, so its wear can't be measured (resample)",
    "iron >400 0 400 400 - oil change off the scale",
  ]
  expect answer_if("over 399.99", "0 change, 100 sample >400")
    .has("iron is 400 ppm once corrected, which is over 399.99")
  expect not is_met("over 400.01", "0 change, 100 sample >400")
}

test "that tie is of the corrected level, and doesn't count at 0" {
  expect answer_if("over 382", "0 change, 100 sample >400", iron_in_oil: 18)
    .has("iron is more than 382 ppm once corrected, which is over 382")
  expect not is_met("over 0", "0 change, 100 sample >{each(10, 18)}", iron_in_oil: 18)
}

type Shift = Int where 0 <= it <= 120
type Quarts = Int where 1 <= it <= 14
type Level = Int where 0 <= it <= 60
type Gap = Int where 1 <= it <= 60
type TopUps = List<(Shift, Quarts)> where it.size <= 4
type Spells = List<(TopUps, Shift, Level)> where 1 <= it.size <= 4

// Each spell ends with a sample. The laboratory could have given the last as less than a higher
// level.
test "a result isn't under a figure if a level that it allows would be over it" (
  is_changed: Bool,
  iron_in_oil: Level,
  spells: Spells,
  gap: Gap,
) {
  var entries = List<Text>(), hours = 0, truth = 0
  if is_changed { entries.push("0 change") }
  for (top_ups, shift, level) in spells {
    for (run, quarts) in top_ups {
      hours += run
      entries.push("{hours} top-up {quarts}")
    }

    hours += shift
    truth = level
    entries.push("{hours} sample {level}")
  }

  row = answer(entries.join(", "), settings: "watch iron", iron_in_oil: iron_in_oil)
      .first_where(line => line.starts_with("iron "))
    else panic("iron has a row")
  corrected = Concentration.read(row.words().list()[3]) else panic("that's a number")

  // Wear from before the records is rounded, and four top-ups can magnify that 16 times.
  margin: Concentration = if is_changed or spells[0].0.is_empty() { 0.01 } else { 0.2 }
  figure = max(corrected - margin, 0)
  for written in ["<{truth + gap}", ">{max(truth - gap, 0)}"] {
    entries[entries.size - 1] = "{hours} sample {written}"
    expect not is_met("under {figure}", entries.join(", "), iron_in_oil)
  }
}
