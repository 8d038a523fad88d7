// Helpers for tests of the iron in a tractor that holds 28.
import ./helpers/calendar { stamp }
import ./logbook
import ./report

// The report on each sample. The entries are separated by commas, and have no dates.
pub fn answers_under(settings: Str, entries: Str, iron_in_oil: Int = 0) -> List<List<Text>> {
  var lines: List<Text> = [
    "oil shop iron {iron_in_oil}",
    "machine Tractor: holds 28 of shop",
    "columns iron",
    settings,
  ]
  for entry in entries.split(',') {
    hours = entry.words().first()?.to_int() else panic("an entry begins with its hours")
    lines.push("{stamp(hours).date} {entry}")
  }

  text = report.text(logbook.review(lines.join("\n")), :every_sample)
  text.split_text("Tractor: ").list()[1..].map(section => summary(section))
}

// The report on the last sample.
pub fn answer_under(settings: Str, entries: Str, iron_in_oil: Int = 0) -> List<Text> {
  answers_under(settings, entries, iron_in_oil).last() else panic("there's a sample")
}

// These two add a limit of 100.
pub fn answers(entries: Str, settings: Str = "") -> List<List<Text>> {
  answers_under("limit iron 100 change-oil\n{settings}", entries)
}

pub fn answer(entries: Str, settings: Str = "") -> List<Text> {
  answers(entries, settings).last() else panic("there's a sample")
}

// The verdict, the reasons, and the table's row: reading, fresh oil, corrected, rate, usual, since
// and trend.
fn summary(section: Str) -> List<Text> {
  section.lines()
    .map(line => line.words().list().join(" "))
    .filter(line => line != "" and not line.starts_with("Sampled") and not line.starts_with("ppm"))
}
