// Oil that was already in use when the machine's records began.
import ../helpers/reports { answer }
import ../helpers/sump {
  Age, Gap, PartSize, Parts, Spell, Step, Substance, Sump, WearRates, content, measured,
  parts_in_sump, rate_tolerance, share_kept, tolerance, watchful, without_changes,
}
import ../judgment { Reason }
import ../profile { Limit, Profile }
import ../units { Concentration, Ppm }

test "a top-up doesn't hide the wear that the first sample found" {
  expect answer("4000 sample 80, 4000 top-up 14, 4100 sample 65") == [
    "RESAMPLE",
    "- iron reads 65 ppm, but without top-ups would be 105, above its limit of 100 (resample)",
    "iron 65 0 105 25 - 4000 h too early to say",
  ]
}

test "a top-up that's the first entry is corrected for" {
  expect answer("4000 top-up 14, 4000 sample 60") == [
    "RESAMPLE",
    "- iron reads 60 ppm, but without top-ups would be 120, above its limit of 100 (resample)",
    "iron 60 0 120 - - - too early to say",
  ]
}

// The sump held 80 ppm at first, and gains 10 in 100 hours.
test "two samples after a top-up show how much wear came before it" {
  expect answer("4000 top-up 14, 4100 sample 50, 4300 sample 70") == [
    "RESAMPLE",
    "- iron reads 70 ppm, but without top-ups would be 110, above its limit of 100 (resample)",
    "iron 70 0 110 10 - 4100 h too early to say",
  ]
}

test "a top-up doesn't hide a cause" {
  pattern = "pattern worn liner: inspect if iron over 70"
  expect answer("4000 sample 60, 4000 top-up 14, 4100 sample 45", also: pattern) == [
    "INSPECT",
    "- Suspected cause: worn liner (inspect)",
    "iron is 75 ppm once corrected, which is over 70",
    "iron 45 0 75 15 - 4000 h too early to say",
  ]
}

// If all 60 ppm came after the top-up, it thinned nothing. If it all came before, there was 120.
test "until the samples show when the wear came, the figure is the most that it could be" {
  expect answer("4000 top-up 14, 4100 sample 60") == [
    "RESAMPLE",
    "- iron reads 60 ppm, but without top-ups could be up to 120, above its limit of 100 (resample)",
    "iron 60 0 60 - - - too early to say",
  ]
}

test "that most is the reading with the top-up's own share undone" {
  expect answer("4000 top-up 7, 4100 sample 78") == [
    "RESAMPLE",
    "- iron reads 78 ppm, but without top-ups could be up to 104, above its limit of 100 (resample)",
    "iron 78 0 78 - - - too early to say",
  ]
}

test "wear that may not have happened names no cause" {
  pattern = "pattern worn liner: inspect if iron over 50"
  expect answer("4000 top-up 14, 4100 sample 45", also: pattern)
    == ["NORMAL", "iron 45 0 45 - - - too early to say"]
}

// These top-ups leave a millionth of the first oil, so undoing them in full would give millions.
test "a leaky sump's scatter isn't magnified into earlier wear" {
  top_ups = List.filled_by(20, at => "{4010 + 10 * at} top-up 14").join(", ")
  lines = answer("4000 sample 10, {top_ups}, 4210 sample {each("0", "0.01", "3")}")
  expect lines is ["NORMAL", row] and row.starts_with("iron ")
}

// The first sample's 60 ppm is between 60 and 120 without the top-up before it. The step is 10.
test "steps follow a first sample whose own correction isn't settled" {
  expect answer("0 top-up 14, 100 sample 60, 100 top-up 14, 150 sample 40") == [
    "RESAMPLE",
    "- iron reads 40 ppm, but without top-ups could be up to 130, above its limit of 100 (resample)",
    "iron 40 0 70 20 - 100 h too early to say",
  ]
}

fn answer_with_30_in_oil(limit: Int, entries: Str) -> List<Text> {
  answer(entries, settings: "limit iron {limit} change-oil\noil lean iron 10", iron_in_oil: 30)
}

test "the steps start from a first sample's shortfall" {
  expect answer_with_30_in_oil(45, "0 sample 4, 80 top-up 14, 100 sample 44") == [
    "RESAMPLE",
    "- iron reads 44 ppm, but without top-ups would be 49, above its limit of 45 (resample)",
    "iron 44 30 19 45 - 0 h too early to say",
  ]
}

// These add up to -3 and 22.
test "a total that starts from a shortfall is still at least the excess" {
  expect answer_with_30_in_oil(45, "0 sample 4, 0 top-up 14, 100 sample 40")
    == ["NORMAL", "iron 40 30 10 23 - 0 h too early to say"]
  expect answer_with_30_in_oil(55, "0 sample 4, 50 top-up 14, 100 sample 53")
    == ["NORMAL", "iron 53 30 23 48 - 0 h too early to say"]
}

// The first sample is 16 below its figure of 20, and the steps are 60 and 10.
test "that shortfall is from the first sample's own fresh oil figure" {
  entries = "0 top-up 14 lean, 0 sample 4, 100 sample 64, 100 top-up 14, 200 sample 57"
  expect answer_with_30_in_oil(100, entries) == ["NORMAL", "iron 57 25 54 10 60 100 h steady"]
}

// This is the exception in rule 8 of NOTES.md. With no top-up, the sump would read 42.
test "after a shortfall and a leaner top-up, the figure without top-ups keeps its lower bound" {
  settings = "limit iron 45 change-oil\noil lean"
  expect answer("0 sample 4, 0 top-up 14 lean, 100 sample 40", settings, iron_in_oil: 30) == [
    "RESAMPLE",
    "- iron reads 40 ppm, but without top-ups would be 55, above its limit of 45 (resample)",
    "iron 40 15 25 38 - 0 h too early to say",
  ]
}

test "wear from before the records began is never taken for a rate, or raises an alarm" (
  part_size: PartSize,
  age: Age,
  steps: List<Step>,
  wear: WearRates,
) {
  var sump = Sump.in_use(watchful(part_size), age, wear)
  var first_sampled: Int? = none
  for step in without_changes(steps) + [:sample, :run(20), :sample, :change(:mineral)] + steps {
    judgment = sump.step(step, wear) else continue
    first = first_sampled else sump.hours
    first_sampled = first
    for at, substance in Substance.all {
      measurement = measured(judgment, substance)

      // Until there's a usual rate, wear since a recent sample is a jump if it's beyond the
      // scatter.
      var reasons = List<Reason>()
      if judgment.evidence[substance.name].usual is none and measurement.recent is some(recent) {
        expect F64(recent.gain)
          <= F64(wear[at]) * (F64(sump.hours) - F64(recent.since)) / 100.0 + 0.02
        if recent.gain > 5 and recent.gain * 10 > measurement.reading.level() {
          reasons.push(:jumped)
        }
      }

      findings = judgment.findings.filter(finding => finding.substance == substance.name)
      expect findings.map(finding => finding.reason) == reasons
      expect (measurement.wear is not none) == (min(sump.hours - first, sump.oil_hours) >= 20)
      if measurement.wear is some(found) {
        expect (F64(found.rate) - F64(wear[at])).abs() <= rate_tolerance(found)
      }
    }
  }
}

test "wear that triples is caught on oil of unknown age" (
  part_size: PartSize,
  age: Age,
  parts: Parts,
  failing: Substance,
) {
  var wear: WearRates = [20; 3]
  var sump = Sump.in_use(watchful(part_size), age, wear)
  _ = sump.sample_after([:sample, :run(100)], wear)
  wear[Int(failing)] = 60
  for verdict in ["resample", "inspect"] {
    expect sump.sample_after([:run(100), :top_up(parts, :mineral)], wear).verdict.words == verdict
  }
}

test "on oil of unknown age, no top-up makes a sump that would be over its limit normal" (
  part_size: PartSize,
  age: Age,
  steps: List<Step>,
  wear: WearRates,
  gap: Gap,
) {
  one_fill = without_changes(steps)
  for substance in Substance.all {
    var twin = Sump.in_use(watchful(part_size), age, wear)
    untouched = twin.sample_after(steps.filter(step => step is :run(_)), wear)
    truth = measured(untouched, substance).reading.level()
    ppm = max(truth - Concentration.units(gap.abs()), 0)
    limit = Limit { substance: substance.name, ppm, action: :change_oil }
    profile = Profile { ..watchful(part_size), limits: [limit], also_watched: [] }
    var sump = Sump.in_use(profile, age, wear)
    verdict = sump.sample_after(one_fill, wear).verdict
    if F64(truth - ppm) > 2.0 * tolerance(one_fill) { expect verdict != :normal }
  }
}

// Wear from before the records began can be told from later wear once the oil has run as long since
// its first sample as it had on the records before that. This takes two readings, so it has twice
// the rounding.
test "on oil of unknown age, steady wear is found exactly once the samples can show it" (
  part_size: PartSize,
  age: Age,
  steps: List<Step>,
  wear: WearRates,
) {
  var sump = Sump.in_use(watchful(part_size), age, wear)
  var first_sampled: Int? = none
  all_steps = without_changes(steps) + [:sample] + without_changes(steps) + [:sample]
  for done, step in all_steps {
    judgment = sump.step(step, wear) else continue
    first = first_sampled else sump.hours
    first_sampled = first
    is_known = sump.hours - first >= first - age
    margin = 2.0 * tolerance(all_steps[..done])
    for at, substance in Substance.all {
      measurement = measured(judgment, substance)
      truly_added = F64(wear[at] * sump.oil_hours) / 100.0
      truth = max(F64(content(:mineral, substance)) + truly_added, F64(measurement.reading.level()))
      expect F64(measurement.corrected) <= truly_added + margin
      expect F64(measurement.undiluted) >= truth - margin
      if is_known { expect not measurement.is_undiluted_a_bound }
      if measurement.is_undiluted_a_bound {
        // Oil of any age would read no more than this without the top-ups.
        excess = F64(measurement.reading.level() - measurement.fresh)
        most = F64(content(:mineral, substance)) + excess / share_kept(all_steps[..done])
        expect F64(measurement.undiluted) <= max(most, truth) + margin
      } else {
        expect F64(measurement.undiluted) <= truth + margin
      }

      if is_known { expect F64(measurement.corrected) >= truly_added - margin }
    }
  }
}

type FirstLevel = Int where 0 <= it <= 60

test "whatever a first sample reads, the figure without top-ups is true, or else at its lower bound" (
  part_size: PartSize,
  first_levels: [FirstLevel; 3],
  spells: List<Spell>,
) {
  var sump = Sump.in_use(watchful(part_size), 0, [0; 3])
  for at, level in first_levels { sump.amounts[at] = F64(level * parts_in_sump) }
  _ = sump.step(:sample, [0; 3])
  var twin = copy sump, done = List<Step>()
  for spell in spells {
    steps = without_changes(spell.steps)
    done += steps
    judgment = sump.sample_after(steps, spell.wear)
    _ = twin.sample_after(steps.filter(step => step is :run(_)), spell.wear)
    for substance in Substance.all {
      measurement = measured(judgment, substance)

      // The least is the reading, with whatever leaner oils took from the "fresh oil" figure.
      thinned = max(Ppm(content(:mineral, substance)) - measurement.fresh, 0)
      expected = max(twin.readings()[substance.name].level(), measurement.reading.level() + thinned)
      expect F64(measurement.undiluted - expected).abs() <= tolerance(done)
    }
  }
}
