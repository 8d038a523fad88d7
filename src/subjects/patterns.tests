// A cause is named just when one sample shows all its signs.
import ../helpers/reports { report_on }
import ../helpers/sump {
  Brand, PartSize, Parts, Step, Substance, Sump, WearRates, judge_after, measured, rate_tolerance,
  tolerance, watchful,
}
import ../profile { Condition, Pattern, Profile, Sign }
import ../units { Concentration, Ppm, Rate }

test "a rate that equals a sign's figure isn't faster than it" {
  book = """
    oil shop silicon 6
    machine Tractor: holds 28 of shop
    pattern worn gears: inspect if iron faster-than 20 and silicon under 5
    columns iron silicon
    2026-03-02 4000 change
    2026-06-01 4200 sample 42 10
    machine Combine: holds 28 of shop
    pattern worn gears: inspect if iron faster-than 20 and silicon under 5
    columns iron silicon
    2026-03-02 4000 change
    2026-06-01 4200 sample 40 10
    """
  expect report_on(book) == """
    Tractor: INSPECT
      Sampled on 2026-06-01 at 4200 h, with 200 h on the oil.
      - Suspected cause: worn gears (inspect)
          iron is gaining 21 ppm per 100 h, which is faster than 20
          silicon is 4 ppm once corrected, which is under 5

      ppm      reading  fresh oil  corrected  per 100 h  usual  since       trend
      iron          42          0         42         21      -  oil change  too early to say
      silicon       10          6          4          2      -  oil change  too early to say

    Combine: NORMAL
      Sampled on 2026-06-01 at 4200 h, with 200 h on the oil.

      ppm      reading  fresh oil  corrected  per 100 h  usual  since       trend
      iron          40          0         40         20      -  oil change  too early to say
      silicon       10          6          4          2      -  oil change  too early to say

    """
}

type SignKind = over | under | faster_than

// A sign whose level is set just far enough from the truth for rounding not to matter.
data CloseSign { substance: Substance, kind: SignKind, is_true: Bool }

type CloseSigns = List<CloseSign> where 1 <= it.size <= 3

// Returns none if the level would be one that oil can't have.
fn CloseSign.near(self, truth: F64, margin: F64) -> Sign? {
  level = if @is_true == (@kind == :under) { truth + margin + 0.01 } else { truth - margin - 0.01 }
  ppm = try Ppm.of(try Concentration.from_float(level, :half_up))
  condition: Condition = match @kind {
    :over => :over(ppm)
    :under => :under(ppm)
    :faster_than => :faster_than(Rate.units(ppm.units))
  }

  Sign { substance: @substance.name, condition }
}

test "a cause is named just when all its signs are true of the machine's wear" (
  part_size: PartSize,
  steps: List<Step>,
  wear: WearRates,
  plans: List<CloseSigns>,
) {
  all_steps = steps + [:run(20)]
  var trial = Sump.new(watchful(part_size)), profile = watchful(part_size)
  tried = trial.sample_after(all_steps, wear)
  var true_causes = List<Pattern>()
  for number, plan in plans {
    signs = plan.filter_map(close => {
      rate = F64(wear[Int(close.substance)])
      if close.kind == :faster_than {
        found = measured(tried, close.substance).wear else panic("this oil has run long enough")
        close.near(rate, rate_tolerance(found))
      } else {
        close.near(rate * F64(trial.oil_hours) / 100.0, tolerance(steps))
      }
    })

    if signs.size < plan.size { continue }
    pattern = Pattern { cause: "cause {number}", signs, action: :inspect }
    profile.patterns.push(pattern)
    if plan.all(close => close.is_true) { true_causes.push(pattern) }
  }

  judgment = judge_after(profile, all_steps, wear)
  expect judgment.causes == true_causes
  expect judgment.verdict == if true_causes.is_empty() { :normal } else { :inspect }
}

test "two substances that rise name a cause only if they rise in the same sample" (
  part_size: PartSize,
  fills: List<([Bool; 3], Parts, Brand)>,
) {
  signs = ["silicon", "iron"].map(substance => Sign { substance, condition: :rising })
  dirt = Pattern { cause: "dirt", signs, action: :inspect }
  var sump = Sump.new(Profile { ..watchful(part_size), patterns: [dirt] })
  _ = sump.sample_after([:run(100)], [20; 3])
  for (is_failing, parts, brand) in fills {
    var wear: WearRates = [20; 3]
    for at, fails_now in is_failing {
      if fails_now { wear[at] = 60 }
    }

    judgment = sump.sample_after([:change(:mineral), :run(100), :top_up(parts, brand)], wear)
    expect judgment.causes == if is_failing is [true, true, _] { [dirt] } else { [] }
  }
}
