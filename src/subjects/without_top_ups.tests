// What a reading would be without top-ups, whichever oils were poured in, and how limits take it.
import ../helpers/reports { report_on, summaries }
import ../helpers/sump {
  Age, Gap, PartSize, Spell, Step, Substance, Sump, WearRates, judge_after, measured, tolerance,
  watchful,
}
import ../profile { Limit, Profile }
import ../units { Concentration, Ppm }

// The logbook of a fill of `oil` that has these entries, and is then sampled at 200 hours.
fn silicon_book(oil: Str, entries: Str, reading: Str) -> Text {
  """
    oil shop silicon 12
    oil coop silicon 2
    oil rich silicon 30
    machine Tractor: holds 28 of {oil}
    limit silicon 25 change-oil
    columns silicon
    2026-03-02 4000 change
    {entries}
    2026-09-25 4200 sample {reading}
    """
}

test "a top-up with less silicon than the fill doesn't hide a limit" {
  expect report_on(silicon_book("shop", "2026-06-01 4100 top-up 7 coop", "22")) == """
    Tractor: RESAMPLE
      Sampled on 2026-09-25 at 4200 h, with 200 h on the oil.
      - silicon reads 22 ppm, but without top-ups would be 26.29, above its limit of 25 (resample)

      ppm      reading  fresh oil  corrected  per 100 h  usual  since       trend
      silicon       22        9.5      14.29       7.14      -  oil change  too early to say

    """
}

test "a top-up with more silicon than the fill raises no false alarm" {
  expect report_on(silicon_book("coop", "2026-06-01 4100 top-up 7 shop", "24")) == """
    Tractor: NORMAL
      Sampled on 2026-09-25 at 4200 h, with 200 h on the oil.

      ppm      reading  fresh oil  corrected  per 100 h  usual  since       trend
      silicon       24        4.5      22.29      11.14      -  oil change  too early to say

    """
}

test "a figure without top-ups that equals the limit isn't above it" {
  top_up = "2026-09-25 4200 top-up 7 coop"
  expect report_on(silicon_book("shop", top_up, "19.25")) == """
    Tractor: NORMAL
      Sampled on 2026-09-25 at 4200 h, with 200 h on the oil.

      ppm      reading  fresh oil  corrected  per 100 h  usual  since       trend
      silicon    19.25        9.5         13        6.5      -  oil change  too early to say

    """
  expect report_on(silicon_book("shop", top_up, "19.26")) == """
    Tractor: RESAMPLE
      Sampled on 2026-09-25 at 4200 h, with 200 h on the oil.
      - silicon reads 19.26 ppm, but without top-ups would be 25.01, above its limit of 25 (resample)

      ppm      reading  fresh oil  corrected  per 100 h  usual  since       trend
      silicon    19.26        9.5      13.01       6.51      -  oil change  too early to say

    """
}

test "the oil of the fill is that of the latest change" {
  entries = """
    2026-03-02 4000 change shop
    2026-04-15 4050 top-up 14 coop
    2026-07-20 4150 top-up 7
    """
  expect report_on(silicon_book("coop", entries, "19")) == """
    Tractor: RESAMPLE
      Sampled on 2026-09-25 at 4200 h, with 200 h on the oil.
      - silicon reads 19 ppm, but without top-ups would be 26.96, above its limit of 25 (resample)

      ppm      reading  fresh oil  corrected  per 100 h  usual  since       trend
      silicon       19       8.25      14.96       7.48      -  oil change  too early to say

    """
}

test "a top-up of the fill's own oil only thins the wear" {
  expect report_on(silicon_book("shop", "2026-06-01 4100 top-up 7 shop", "24")) == """
    Tractor: RESAMPLE
      Sampled on 2026-09-25 at 4200 h, with 200 h on the oil.
      - silicon reads 24 ppm, but without top-ups would be 25.71, above its limit of 25 (resample)

      ppm      reading  fresh oil  corrected  per 100 h  usual  since       trend
      silicon       24         12      13.71       6.86      -  oil change  too early to say

    """
}

// The fill has 30 ppm, and the top-up brings the fresh oil's figure down to 23.
test "a reading below the fresh oil's has its shortfall taken from the oil of the fill" {
  top_up = "2026-06-01 4100 top-up 7 coop"
  expect summaries(silicon_book("rich", top_up, "18"))[0]
    == ["NORMAL", "silicon 18 23 0 -2.86 - oil change too early to say"]
  expect summaries(silicon_book("rich", top_up, "20"))[0] == [
    "RESAMPLE",
    "- silicon reads 20 ppm, but without top-ups would be 27, above its limit of 25 (resample)",
    "silicon 20 23 0 -1.71 - oil change too early to say",
  ]
}

test "a reading above a limit gets its action, even if the top-up put it there" {
  book = """
    oil shop
    oil coop sodium 200
    machine Tractor: holds 28 of shop
    limit sodium 40 inspect
    columns sodium
    2026-03-02 4000 change
    2026-06-01 4100 top-up 7 coop
    2026-09-25 4200 sample 53
    """
  expect report_on(book) == """
    Tractor: INSPECT
      Sampled on 2026-09-25 at 4200 h, with 200 h on the oil.
      - sodium reads 53 ppm, above its limit of 40 (inspect)

      ppm     reading  fresh oil  corrected  per 100 h  usual  since       trend
      sodium       53         50       3.43       1.71      -  oil change  too early to say

    """
}

// What a second sump reads, which wears alike and is never topped up.
fn read_without_top_ups(substance: Substance, steps: [Step], wear: WearRates) -> Ppm {
  twin = judge_after(watchful(100), steps.filter(step => step is not :top_up(_, _)), wear)
  measured(twin, substance).reading.level()
}

test "the figure without top-ups is what the sump would read with none, or else the reading" (
  part_size: PartSize,
  steps: List<Step>,
  wear: WearRates,
) {
  judgment = judge_after(watchful(part_size), steps, wear)
  for substance in Substance.all {
    measurement = measured(judgment, substance)
    truth = max(read_without_top_ups(substance, steps, wear), measurement.reading.level())
    expect F64(measurement.undiluted - truth).abs() <= tolerance(steps)
  }
}

test "a limit is judged by the reading, and then by what the sump would read with no top-ups" (
  part_size: PartSize,
  steps: List<Step>,
  wear: WearRates,
  gap: Gap,
) {
  for substance in Substance.all {
    truth = read_without_top_ups(substance, steps, wear)
    ppm = max(truth + Concentration.units(gap), 0)
    limit = Limit { substance: substance.name, ppm, action: :change_oil }
    profile = Profile { ..watchful(part_size), limits: [limit], also_watched: [] }
    judgment = judge_after(profile, steps, wear)
    if measured(judgment, substance).reading.level() > ppm {
      expect judgment.verdict == :change_oil
    } else if F64(truth - ppm) > tolerance(steps) {
      expect judgment.verdict == :resample
    } else if F64(ppm - truth) > tolerance(steps) {
      // Whatever the limit, oil that's too new for a rate may read high, and wear may be a jump
      // until there's a usual rate.
      has_usual = judgment.evidence[substance.name].usual is not none
      for finding in judgment.findings {
        expect finding.reason is :high_for_new_oil or (finding.reason is :jumped and not has_usual)
      }
    }
  }
}

// With an age, the records begin with a sample of oil that's in use, and otherwise with a change.
test "however wear differs from sample to sample, top-ups neither hide it nor add to it" (
  part_size: PartSize,
  age: Age?,
  spells: List<Spell>,
) {
  limits =
    Substance.all.map(substance => Limit { substance: substance.name, ppm: 100, action: :inspect })
  profile = Profile { ..watchful(part_size), limits }
  var sump = if age is some(hours) {
    Sump.in_use(profile, hours, [20; 3])
  } else {
    Sump.new(profile)
  }

  if age is not none { _ = sump.step(:sample, [20; 3]) }
  var twin = copy sump, done = List<Step>()
  for spell in spells {
    done += spell.steps
    judgment = sump.sample_after(spell.steps, spell.wear)
    _ = twin.sample_after(spell.steps.filter(step => step is not :top_up(_, _)), spell.wear)
    for substance in Substance.all {
      measurement = measured(judgment, substance)
      truth = max(twin.readings()[substance.name].level(), measurement.reading.level())
      expect F64(measurement.undiluted - truth).abs() <= tolerance(done)
      expect not measurement.is_undiluted_a_bound
      if F64(truth) > 100.0 + tolerance(done) { expect judgment.verdict != :normal }
    }
  }
}
