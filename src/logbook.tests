import ./helpers/reports { refusal_of }
import ./profile { Verdict }

const heading = """
  oil 15w40 silicon 4
  oil Synthetic silicon 24
  machine Tractor #2: holds 20 of 15w40
  limit iron 100 inspect
  columns iron silicon

  """

fn verdicts(text: Str) -> List<Verdict> {
  review(text).flat_map(machine => machine.samples.map(sample => sample.judgment.verdict))
}

test "each machine has its own limits, columns and history" {
  text = heading + """
    2026-03-01 1000 sample 90 5
    machine combine: holds 30 of 15w40
    columns silicon iron
    2026-02-01 50 sample 5 90
    limit iron 80 change-oil  # A limit applies to the samples above it too.
    machine baler: holds 5 of 15w40
    """
  expect review(text).map(machine => machine.name) == ["Tractor #2", "combine", "baler"]
  expect verdicts(text) == [:normal, :change_oil]
}

test "an entry that names no oil uses the one that the sump was last filled with" {
  text = heading + """
    2026-03-01 1000 change synthetic
    2026-03-02 1010 top-up 5
    2026-03-02 1010 sample 1 24
    2026-03-03 1020 top-up 5 15w40
    2026-03-03 1020 sample 1 24
    2026-03-04 1030 change
    2026-03-04 1030 sample 1 24
    """
  expect review(text)[0].samples
      .map(sample => sample.judgment.evidence["silicon"].measurement.fresh)
    == [24, 19, 24]
}

test "a dash is a substance that wasn't measured" {
  expect verdicts(heading + "2026-03-01 1000 sample - 5") == [:resample]
}

test "a file from Notepad or pasted from a spreadsheet is read" {
  text = "\u{feff}{heading}2026-03-01\t1000\tSAMPLE\t101\u{a0}5\n".replace("\n", "\r\n")
  expect verdicts(text) == [:inspect]
}

test "a comment doesn't swallow the sample on the next line" {
  text = heading
    + "2026-03-01 1000 sample 9 5  # fine{each("\r", "\u{2028}")}2026-04-01 1100 sample 500 5"
  expect verdicts(text) == [:normal, :inspect]
}

// Everything that Unicode says ends a line.
table Break | text: Str {
  lf        | "\n"
  cr_lf     | "\r\n"
  cr        | "\r"
  vt        | "\u{b}"
  ff        | "\u{c}"
  nel       | "\u{85}"
  ls        | "\u{2028}"
  ps        | "\u{2029}"
}

test "every line is read and counted, however it ends" (endings: List<(Bool, Break)>) {
  var text = copy heading
  for (has_comment, ending) in endings {
    text.add(
      "2026-03-01 1000 sample 500 5{if has_comment { " # a note" } else { "" }}{ending.text}"
    )
  }

  expect verdicts(text) == List.filled(endings.size, Verdict.inspect)
  expect refusal_of(text + "oil 15w40") == "line {6 + endings.size}: the oil 15w40 is given twice"
}

test "a mistake is refused with its line" {
  (line, message) = each(
    (
      "2026-03-01 1000 sample 9",
      "expected a number or - for silicon, but found the end of the line",
    ),
    ("2026-03-01 1000 sample 9 9 9", `expected the end of the line, but found "9"`),
    (
      "2026-02-30 1000 change",
      `expected a setting, or a date such as 2026-04-30, but found "2026-02-30"`,
    ),
    (
      "2026-03-01 1000 drain",
      `expected sample, change, top-up, inspected, repaired or overhauled, but found "drain"`,
    ),
    ("2026-03-01 1000 inspected break-in 50", `expected the end of the line, but found "break-in"`),
    ("2026-03-01 1000 change 10w30", `expected an oil that's described above, but found "10w30"`),
    ("2026-03-01 1000 top-up 0", `expected an amount of oil from 0.01 to 1000000, but found "0"`),
    (
      "2026-03-01 1000 top-up 20",
      "a top-up has to be less than the sump holds, or else it's an oil change",
    ),
    ("2026-03-01 1000 repaired 50", `expected the end of the line, but found "50"`),
    ("2026-03-01 1000 repaired break-in 0", `expected hours from 0.01 to 1000000, but found "0"`),
    (
      "2026-03-01 1000 repaired break-in 1000000.01",
      `expected hours from 0.01 to 1000000, but found "1000000.01"`,
    ),
    (
      "2026-03-01 1000 overhauled break-in",
      "expected hours from 0.01 to 1000000, but found the end of the line",
    ),
    ("columns iron Iron", "iron is given twice"),
    ("oil 15W40", "the oil 15w40 is given twice"),
    ("oil 10w30 zinc 1 zinc 2", "zinc is given twice"),
    ("machine tractor #2: holds 9 of 15w40", "the machine tractor #2 is given twice"),
  )
  expect refusal_of(heading + line) == "line 6: {message}"
}

test "lines that come too early or out of order are refused" {
  expect refusal_of("limit iron 1 inspect")
    == `line 1: expected "oil" or "machine", but found "limit"`
  expect refusal_of("oil a\nmachine b: holds 1 of a\n2026-03-01 1 sample 1")
    == `line 3: a sample needs a "columns" line above it`
  expect refusal_of(heading + "2026-03-01 1000 change\n\n2026-03-09 900 change")
    == "line 8: the hour meter reads less than in the previous entry"
  expect refusal_of(heading + "2026-03-01 101 repaired\n2026-03-01 100 sample 10 5")
    == "line 7: the hour meter reads less than in the previous entry"
}
