// Runs a logbook through the library, and picks out the parts of its report that a test is about.
import ../logbook
import ../report { Scope }
import ./calendar { stamp }

pub fn report_on(book: Str, scope: Scope = :latest_sample) -> Text {
  report.text(logbook.review(book), scope)
}

// A summary of each sample of a machine called Tractor. It has the verdict, the reasons, and the
// table's rows: reading, fresh oil, corrected, rate, usual, since and trend.
pub fn summaries(book: Str) -> List<List<Text>> {
  text = report_on(book, :every_sample)
  text.split_text("Tractor: ").list()[1..].map(section => summary(section))
}

fn summary(section: Str) -> List<Text> {
  section.lines()
    .map(line => line.words().list().join(" "))
    .filter(line => line != "" and not line.starts_with("Sampled") and not line.starts_with("ppm"))
}

// The message that a logbook is refused with.
pub fn refusal_of(book: Str) -> Text {
  _ = logbook.review(book) catch bad_line { return "{bad_line}" }
  "none"
}

const limit_of_100 = "limit iron 100 change-oil"

// The summary of each sample of the iron in a tractor that holds 28. The entries are separated by
// commas, and have no dates. `settings` replaces the limit of 100, and `also` adds to it.
pub fn answers(
  entries: Str,
  settings: Str = limit_of_100,
  also: Str = "",
  iron_in_oil: Int = 0,
) -> List<List<Text>> {
  var lines: List<Text> = [
    "oil shop iron {iron_in_oil}",
    "machine Tractor: holds 28 of shop",
    "columns iron",
    settings,
    also,
  ]
  for entry in entries.split(',') {
    hours = entry.words().first()?.to_int() else panic("an entry begins with its hours")
    lines.push("{stamp(hours).date} {entry}")
  }

  summaries(lines.join("\n"))
}

// The last of those.
pub fn answer(
  entries: Str,
  settings: Str = limit_of_100,
  also: Str = "",
  iron_in_oil: Int = 0,
) -> List<Text> {
  answers(entries, settings, also, iron_in_oil).last() else panic("there's a sample")
}
