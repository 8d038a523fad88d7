// Puts verdicts and their evidence into words.
import printf
import unicode
import ./judgment { Evidence, Finding, Judgment }
import ./logbook { JudgedSample, Review }
import ./machine { Stamp }
import ./profile { Sign }
import ./reading { Reading }
import ./shop { Work }
import ./trend { Trend }
import ./units { Rate }

pub type Scope = latest_sample | every_sample

pub fn text(reviews: [Review], scope: Scope) -> Text {
  reviews.flat_map(review => sections(review, scope)).join("\n")
}

fn sections(review: Review, scope: Scope) -> List<Text> {
  last = review.samples.last() else return [as_text(["{review.name}: no samples yet"])]
  samples = if scope == :every_sample { review.samples[..] } else { review.samples.last_items(1) }
  var texts = samples.map(sample => as_text(sample_lines(review.name, sample)))
  if review.changed_since is some(when) {
    texts.push(as_text(["  The oil has been changed since, on {stamp(when)}."]))
  }

  if review.open_inspect is some(when) and last.judgment.verdict != :inspect {
    texts.push(as_text(["  The INSPECT of {stamp(when)} is still open."]))
  }

  if review.work_since is some((when, work)) {
    texts.push(as_text(["  It has been {work_word(work)} since, on {stamp(when)}."]))
  }

  texts
}

table work_word(work: Work) -> Str {
  :inspected     => "inspected"
  :repaired(_)   => "repaired"
  :overhauled(_) => "overhauled"
}

// Names come from the logbook, so they may hold anything.
fn as_text(lines: [Text]) -> Text {
  lines.map(line => printf.replace_control_chars(line) + "\n").join("")
}

fn sample_lines(name: Str, sample: JudgedSample) -> List<Text> {
  judgment = sample.judgment
  age = match sample.changed {
    some(changed) => "with {number(sample.when.hours - changed.hours)} h on the oil"
    none => "with oil of unknown age"
  }

  var lines: List<Text> = [
    "{name}: {judgment.verdict.words.upper_ascii()}",
    "  Sampled on {stamp(sample.when)}, {age}.",
  ]
  for cause in judgment.causes.sorted_by(each_cause => -each_cause.action.severity) {
    lines.push("  - Suspected cause: {cause.cause} ({cause.action.words})")
    for sign in cause.signs {
      lines.push("      {sign.substance} {sign_words(sign, judgment.evidence[sign.substance])}")
    }
  }

  for finding in judgment.findings.sorted_by(each_finding => -each_finding.action.severity) {
    words = finding_words(finding, judgment.evidence)
    lines.push("  - {finding.substance} {words} ({finding.action.words})")
  }

  if judgment.evidence.is_empty() { return lines }
  lines.push("")
  lines + evidence_table(judgment).lines().map(line => "  {line}")
}

fn sign_words(sign: Sign, shown: Evidence) -> Text {
  corrected = "{number(shown.measurement.corrected)} ppm once corrected"
  match sign.condition {
    :over(level) if shown.is_over_by_qualifier(level) =>
      "is more than {corrected}, which is over {number(level)}"
    :over(level) => "is {corrected}, which is over {number(level)}"
    :under(level) => "is {corrected}, which is under {number(level)}"
    :faster_than(rate) => "{gaining(shown)}, which is faster than {number(rate)}"
    :rising => rising(shown)
  }
}

// A substance that wasn't measured has no evidence, so each of the other reasons looks up its own.
fn finding_words(finding: Finding, evidence: Map<Text, Evidence>) -> Text {
  substance = finding.substance
  match finding.reason {
    :over_limit(limit) => "{reads(evidence[substance])}, {above(limit)}"
    :over_limit_undiluted(limit) => "{without_top_ups(evidence[substance])}, {above(limit)}"
    :maybe_over_limit(limit) => "{reads(evidence[substance])}, which could be {above(limit)}"
    :over_rate_limit(limit) => "{gaining(evidence[substance])}, {above(limit)}"
    :over_rate_limit_since_checkpoint(limit) =>
      "{gained_since_checkpoint(evidence[substance])}, {above(limit)}"
    :rising => rising(evidence[substance])
    :still_rising => "{rising(evidence[substance])}, and was rising before too"
    :up_across_repair => "{rising(evidence[substance])}, counting hours before the repair"
    :high_for_new_oil =>
      "{reads(evidence[substance])} in new oil, so check that it was sampled after the change"
    :jumped => jumped(evidence[substance])
    :fell => "fell more than top-ups explain, so check the label and for a missing entry"
    :off_the_scale => "{reads(evidence[substance])}, so its wear can't be measured"
    :not_measured => "is watched, but wasn't measured"
  }
}

fn above<D: Decimal>(limit: D) -> Text { "above its limit of {number(limit)}" }

fn reads(shown: Evidence) -> Text { "reads {reading_text(shown.measurement.reading)} ppm" }

fn without_top_ups(shown: Evidence) -> Text {
  verb = if shown.measurement.is_undiluted_a_bound { "could be up to" } else { "would be" }
  "{reads(shown)}, but without top-ups {verb} {number(shown.measurement.undiluted)}"
}

fn gained_since_checkpoint(shown: Evidence) -> Text {
  wear = shown.measurement.checkpoint_wear else panic("a rate was judged, so there is one")
  "has gained {number(wear.rate)} ppm per 100 h since {number(wear.since)} h"
}

fn jumped(shown: Evidence) -> Text {
  recent = shown.measurement.recent else panic("a jump is from a recent sample")
  gained = "gained {number(recent.gain)} ppm since the sample at {number(recent.since)} h"
  explanation = if shown.usual is none { "scatter" } else { "its usual wear" }
  "{gained}, which is more than {explanation} explains"
}

fn gaining(shown: Evidence) -> Text {
  wear = shown.measurement.wear else panic("a rate was judged, so there is one")
  "is gaining {number(wear.rate)} ppm per 100 h"
}

fn rising(shown: Evidence) -> Text {
  usual = shown.usual else panic("a rate can only rise above a usual one")
  "{gaining(shown)}, against a usual {number(usual)}"
}

fn evidence_table(judgment: Judgment) -> Text {
  var rows: List<List<Text>> = [
    ["ppm", "reading", "fresh oil", "corrected", "per 100 h", "usual", "since", "trend"],
  ]
  for substance, shown in judgment.evidence {
    measurement = shown.measurement
    since = match measurement.wear {
      some(wear) => if wear.is_since_change { "oil change" } else { "{number(wear.since)} h" }
      none => "-"
    }

    rows.push([
      substance,
      reading_text(measurement.reading),
      number(measurement.fresh),
      number(measurement.corrected),
      rate_cell(measurement.wear?.rate),
      rate_cell(shown.usual),
      since,
      if judgment.watched.has(substance) { trend_words(shown.trend) } else { "not watched" },
    ])
  }

  unicode.format_table(rows, [:left, :right, :right, :right, :right, :right])
}

table trend_words(trend: Trend) -> Str {
  :unknown          => "too early to say"
  :breaking_in      => "breaking in"
  :steady           => "steady"
  :unclear          => "up, within scatter"
  :rising           => "rising"
  :still_rising     => "still rising"
  :up_across_repair => "up, across a repair"
  :high_for_new_oil => "high for new oil"
  :jumped           => "jumped"
  :fell             => "fell"
  :off_the_scale    => "off the scale"
}

fn reading_text(reading: Reading) -> Text {
  match reading {
    :exactly(ppm) => number(ppm)
    :less_than(ppm) => "<{number(ppm)}"
    :more_than(ppm) => ">{number(ppm)}"
  }
}

fn rate_cell(rate: Rate?) -> Text {
  if rate is some(known) { number(known) } else { "-" }
}

fn stamp(when: Stamp) -> Text { "{when.date} at {number(when.hours)} h" }

fn number<D: Decimal>(value: D) -> Text { value.text().without_trailing_zeros() }
