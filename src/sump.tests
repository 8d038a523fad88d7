// Tries the library on a simulated sump, whose true wear is known.
import ./fill { Mark, Measurement }
import ./helpers/sump {
  Brand, PartSize, Parts, Step, Substance, Sump, WearRates, judge_after, measured, rate_tolerance,
  tolerance, watchful,
}
import ./profile { Condition, Pattern, Profile, Sign }
import ./units { Concentration, Hours, Ppm, Rate }

test "steady wear is found exactly, whatever the top-ups and changes" (
  part_size: PartSize,
  steps: List<Step>,
  wear: WearRates,
) {
  var sump = Sump.new(watchful(part_size))
  all_steps = steps + [:run(20), :sample]
  for done, step in all_steps {
    judgment = sump.step(step, wear) else continue
    for at, substance in Substance.all {
      measurement = measured(judgment, substance)
      truly_added = F64(wear[at] * sump.oil_hours) / 100.0
      expect (F64(measurement.corrected) - truly_added).abs() <= tolerance(all_steps[..done])
      expect (measurement.wear is not none) == (sump.oil_hours >= 20)
      if measurement.wear is some(found) {
        expect (F64(found.rate) - F64(wear[at])).abs() <= rate_tolerance(found)
      }
    }
  }
}

type SignKind = over | under | faster_than

// A sign whose level is set just far enough from the truth for rounding not to matter.
data CloseSign { substance: Substance, kind: SignKind, is_true: Bool }

type CloseSigns = List<CloseSign> where 1 <= it.size <= 3

// Returns none if the level would be one that oil can't have.
fn CloseSign.near(self, truth: F64, margin: F64) -> Sign? {
  level = if @is_true == (@kind == :under) { truth + margin + 0.01 } else { truth - margin - 0.01 }
  ppm = try Ppm.of(try Concentration.from_float(level, :half_up))
  condition: Condition = match @kind {
    :over => :over(ppm)
    :under => :under(ppm)
    :faster_than => :faster_than(Rate.units(ppm.units))
  }

  Sign { substance: @substance.name, condition }
}

test "a cause is named just when all its signs are true of the machine's wear" (
  part_size: PartSize,
  steps: List<Step>,
  wear: WearRates,
  plans: List<CloseSigns>,
) {
  all_steps = steps + [:run(20)]
  var trial = Sump.new(watchful(part_size)), profile = watchful(part_size)
  tried = trial.sample_after(all_steps, wear)
  var true_causes = List<Pattern>()
  for number, plan in plans {
    signs = plan.filter_map(close => {
      rate = F64(wear[Int(close.substance)])
      if close.kind == :faster_than {
        found = measured(tried, close.substance).wear else panic("this oil has run long enough")
        close.near(rate, rate_tolerance(found))
      } else {
        close.near(rate * F64(trial.oil_hours) / 100.0, tolerance(steps))
      }
    })

    if signs.size < plan.size { continue }
    pattern = Pattern { cause: "cause {number}", signs, action: :inspect }
    profile.patterns.push(pattern)
    if plan.all(close => close.is_true) { true_causes.push(pattern) }
  }

  judgment = judge_after(profile, all_steps, wear)
  expect judgment.causes == true_causes
  expect judgment.verdict == if true_causes.is_empty() { :normal } else { :inspect }
}

test "steady wear never raises an alarm" (part_size: PartSize, steps: List<Step>, wear: WearRates) {
  var sump = Sump.new(watchful(part_size))
  for step in [:run(100), :sample] + steps {
    if sump.step(step, wear) is some(judgment) { expect judgment.verdict == :normal }
  }
}

test "wear that triples is caught, even behind a top-up" (
  part_size: PartSize,
  steps: List<Step>,
  parts: Parts,
  failing: Substance,
) {
  var sump = Sump.new(watchful(part_size)), wear: WearRates = [20; 3]
  for step in [:run(100), :sample] + steps + [:change(:mineral)] { _ = sump.step(step, wear) }
  wear[Int(failing)] = 60
  for verdict in ["resample", "inspect"] {
    judgment = sump.sample_after([:run(100), :top_up(parts, :mineral)], wear)
    expect judgment.verdict.words == verdict
    expect judgment.findings.map(finding => finding.substance) == [failing.name]
  }
}

test "two substances that rise name a cause only if they rise in the same sample" (
  part_size: PartSize,
  fills: List<([Bool; 3], Parts, Brand)>,
) {
  signs = ["silicon", "iron"].map(substance => Sign { substance, condition: :rising })
  dirt = Pattern { cause: "dirt", signs, action: :inspect }
  var sump = Sump.new(Profile { ..watchful(part_size), patterns: [dirt] })
  _ = sump.sample_after([:run(100)], [20; 3])
  for (is_failing, parts, brand) in fills {
    var wear: WearRates = [20; 3]
    for at, fails_now in is_failing {
      if fails_now { wear[at] = 60 }
    }

    judgment = sump.sample_after([:change(:mineral), :run(100), :top_up(parts, brand)], wear)
    expect judgment.causes == if is_failing is [true, true, _] { [dirt] } else { [] }
  }
}

// A long search found these top-ups. They leave so little of the wear that it's lost in rounding.
test "steady wear raises no alarm after top-ups have flushed the sump" {
  poured: List<Parts> = [
    1, 4, 3, 8, 5, 3, 6, 7, 5, 8, 5, 6, 7, 8, 5, 7, 7, 10, 2, 2, 3, 2, 1, 7, 2, 1, 2,
  ]
  var steps: List<Step> = [:run(100), :sample]
  for at, parts in poured {
    steps.push(:top_up(parts, if at is 0 | 2 | 3 | 5 | 7 | 8 | 22 { :synthetic } else { :mineral }))
  }

  steps += [:sample, :change(:mineral), :run(100)]
  expect judge_after(watchful(1), steps, [20; 3]).findings == []
}

// The earlier sample that a rate starts from. Its hour isn't enough, since two samples may share
// one.
fn Sump.start_of(self, measurement: Measurement, substance: Substance) -> Mark? {
  since = (try measurement.wear).since
  (try @machine.fill.marks.get(substance.name)).last_where(mark => mark.hours == since)
}

fn Sump.last_undoubted(self, substance: Substance) -> Mark? {
  (try @machine.fill.marks.get(substance.name)).last_where(mark => not mark.had_fallen)
}

// Earlier rates may put a new reading in doubt, and so decide which of this oil's samples the next
// is compared with. They may do nothing else to a measurement.
fn expect_old_oil_forgotten(
  part_size: PartSize,
  before: [Step],
  after: [Step],
  old_wear: WearRates,
) {
  var worn = Sump.new(watchful(part_size)), idle = Sump.new(watchful(part_size))
  for step in before { _ = worn.step(step, old_wear) }
  changed = Hours(worn.hours)
  idle.hours = worn.hours
  for step in [:change(:synthetic)] + after + [:sample] {
    same_last = Substance.all.filter(one => worn.last_undoubted(one) == idle.last_undoubted(one))
    (some(first), some(second)) = (worn.step(step, [10; 3]), idle.step(step, [10; 3])) else continue
    for substance in Substance.all {
      var one = measured(first, substance)
      other = measured(second, substance)
      if one.recent is some(recent) { expect recent.since >= changed }
      if not same_last.has(substance) { one.recent = other.recent }
      if one.wear is some(wear) { expect wear.since >= changed }
      if one.wear?.since == other.wear?.since
          and worn.start_of(one, substance) == idle.start_of(other, substance) {
        expect one == other
      } else {
        expect one.wear is not none and other.wear is not none
        expect Measurement { ..one, wear: other.wear } == other
      }
    }
  }
}

test "no concentration from before an oil change affects a measurement after it" (
  part_size: PartSize,
  before: List<Step>,
  after: List<Step>,
  old_wear: WearRates,
) {
  expect_old_oil_forgotten(part_size, before, after, old_wear)
}

test "earlier rates may decide which of two samples at one hour a rate starts from" {
  after: List<Step> = [
    :run(7),
    :top_up(2, :mineral),
    :run(4),
    :top_up(2, :mineral),
    :run(4),
    :top_up(5, :mineral),
    :top_up(4, :synthetic),
    :run(5),
    :sample,
    :top_up(4, :synthetic),
    :sample,
    :run(20),
  ]
  expect_old_oil_forgotten(1, [:run(20), :sample], after, [0, 5, 0])
}
