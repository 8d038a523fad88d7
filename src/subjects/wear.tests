// Steady wear is found exactly and raises no alarm, and wear that speeds up is caught.
import ../helpers/reports { report_on }
import ../helpers/sump {
  PartSize, Parts, Step, Substance, Sump, WearRates, judge_after, measured, rate_tolerance,
  tolerance, watchful,
}

test "steady wear is found exactly, whatever the top-ups and changes" (
  part_size: PartSize,
  steps: List<Step>,
  wear: WearRates,
) {
  var sump = Sump.new(watchful(part_size))
  all_steps = steps + [:run(20), :sample]
  for done, step in all_steps {
    judgment = sump.step(step, wear) else continue
    for at, substance in Substance.all {
      measurement = measured(judgment, substance)
      truly_added = F64(wear[at] * sump.oil_hours) / 100.0
      expect (F64(measurement.corrected) - truly_added).abs() <= tolerance(all_steps[..done])
      expect (measurement.wear is not none) == (sump.oil_hours >= 20)
      if measurement.wear is some(found) {
        expect (F64(found.rate) - F64(wear[at])).abs() <= rate_tolerance(found)
      }
    }
  }
}

test "steady wear never raises an alarm" (part_size: PartSize, steps: List<Step>, wear: WearRates) {
  var sump = Sump.new(watchful(part_size))
  for step in [:run(100), :sample] + steps {
    if sump.step(step, wear) is some(judgment) { expect judgment.verdict == :normal }
  }
}

test "wear that triples is caught, even behind a top-up" (
  part_size: PartSize,
  steps: List<Step>,
  parts: Parts,
  failing: Substance,
) {
  var sump = Sump.new(watchful(part_size)), wear: WearRates = [20; 3]
  for step in [:run(100), :sample] + steps + [:change(:mineral)] { _ = sump.step(step, wear) }
  wear[Int(failing)] = 60
  for verdict in ["resample", "inspect"] {
    judgment = sump.sample_after([:run(100), :top_up(parts, :mineral)], wear)
    expect judgment.verdict.words == verdict
    expect judgment.findings.map(finding => finding.substance) == [failing.name]
  }
}

// A long search found these top-ups. They leave so little of the wear that it's lost in rounding.
test "steady wear raises no alarm after top-ups have flushed the sump" {
  poured: List<Parts> = [
    1, 4, 3, 8, 5, 3, 6, 7, 5, 8, 5, 6, 7, 8, 5, 7, 7, 10, 2, 2, 3, 2, 1, 7, 2, 1, 2,
  ]
  var steps: List<Step> = [:run(100), :sample]
  for at, parts in poured {
    steps.push(:top_up(parts, if at is 0 | 2 | 3 | 5 | 7 | 8 | 22 { :synthetic } else { :mineral }))
  }

  steps += [:sample, :change(:mineral), :run(100)]
  expect judge_after(watchful(1), steps, [20; 3]).findings == []
}

test "a machine's own jump, scatter and shortest decide when its wear is rising" {
  book = """
    oil shop
    machine Tractor: holds 28 of shop
    limit iron 100 change-oil
    columns iron
    jump 3
    scatter 3
    shortest 50
    2026-03-01 0 change
    2026-04-01 30 sample 1
    2026-05-01 130 sample 3
    2026-06-01 180 sample 6
    2026-07-01 230 sample 10
    2026-08-01 260 sample 12
    """
  expect report_on(book, :every_sample) == """
    Tractor: NORMAL
      Sampled on 2026-04-01 at 30 h, with 30 h on the oil.

      ppm   reading  fresh oil  corrected  per 100 h  usual  since  trend
      iron        1          0          1          -      -  -      too early to say

    Tractor: NORMAL
      Sampled on 2026-05-01 at 130 h, with 130 h on the oil.

      ppm   reading  fresh oil  corrected  per 100 h  usual  since  trend
      iron        3          0          3          2      -  30 h   too early to say

    Tractor: NORMAL
      Sampled on 2026-06-01 at 180 h, with 180 h on the oil.

      ppm   reading  fresh oil  corrected  per 100 h  usual  since  trend
      iron        6          0          6          6      2  130 h  steady

    Tractor: NORMAL
      Sampled on 2026-07-01 at 230 h, with 230 h on the oil.

      ppm   reading  fresh oil  corrected  per 100 h  usual  since  trend
      iron       10          0         10          8      2  180 h  up, within scatter

    Tractor: RESAMPLE
      Sampled on 2026-08-01 at 260 h, with 260 h on the oil.
      - iron is gaining 7.5 ppm per 100 h, against a usual 2 (resample)

      ppm   reading  fresh oil  corrected  per 100 h  usual  since  trend
      iron       12          0         12        7.5      2  180 h  rising

    """
}
