import ./profile { Condition }
import ./units { Concentration }

// Evidence from oil that has run 100 hours, and had none of the substance when it was fresh.
fn shown(reading: Ppm, trend: Trend = :steady, thinned: Concentration = 0) -> Evidence {
  corrected = reading + thinned
  rate = Rate.units(corrected.units)
  wear = Wear {
    since: 0,
    is_since_change: true,
    gain: reading,
    hours_run: 100,
    hours_kept: 100,
    rate,
  }

  measurement = Measurement {
    reading: :exactly(reading),
    fresh: 0,
    corrected,
    undiluted: corrected,
    is_undiluted_a_bound: false,
    is_new_oil: false,
    wear,
    checkpoint_wear: wear,
    recent: none,
  }

  Evidence { measurement, usual: 10, trend }
}

fn judge_iron(profile: Profile, iron: Evidence) -> (Verdict, List<Reason>) {
  judgment = judge(profile, Map.of_pairs([("iron", iron)]))
  (judgment.verdict, judgment.findings.map(finding => finding.reason))
}

const two_limits = Profile {
  capacity: 20,
  limits: [
    Limit { substance: "iron", ppm: 150, action: :inspect },
    Limit { substance: "iron", ppm: 100, action: :change_oil },
  ],
}

test "a reading at a limit is within it, and one above gets the most serious action" {
  expect judge_iron(two_limits, shown(100)) == (:normal, [])
  expect judge_iron(two_limits, shown(100.01)) == (:change_oil, [:over_limit(100)])
  expect judge_iron(two_limits, shown(151)) == (:inspect, [:over_limit(150), :over_limit(100)])
}

test "no trend excuses a reading above a limit" {
  expect judge_iron(two_limits, shown(101, each(Trend.all))).0 is :change_oil | :inspect
}

test "a limit that only top-ups hide calls for a resample" {
  expect judge_iron(two_limits, shown(80, thinned: 20)) == (:normal, [])
  expect judge_iron(two_limits, shown(80, thinned: 21)) == (:resample, [:over_limit_undiluted(100)])
}

test "a rate above its limit gets the limit's action" {
  limit = RateLimit { substance: "iron", rate: 30, action: :inspect }
  profile = Profile { capacity: 20, rate_limits: [limit] }
  expect judge_iron(profile, shown(30)) == (:normal, [])
  expect judge_iron(profile, shown(30.01)) == (:inspect, [:over_rate_limit(30)])
}

test "a watched substance is judged by its trend" {
  profile = Profile { capacity: 20, also_watched: ["iron"] }
  expect judge_iron(profile, shown(40, :rising)) == (:resample, [:rising])
  expect judge_iron(profile, shown(40, :still_rising)) == (:inspect, [:still_rising])
  expect judge_iron(profile, shown(40, :fell)) == (:resample, [:fell])
  expect judge_iron(profile, shown(40, :unclear)) == (:normal, [])
  expect judge_iron(Profile { capacity: 20 }, shown(40, :rising)) == (:normal, [])
}

test "a watched substance that wasn't measured calls for a resample, once" {
  expect judge(two_limits, Map()).findings
    == [Finding { substance: "iron", reason: :not_measured, action: :resample }]
}

// A machine that's to be inspected if silicon is over 10 and iron meets this condition.
fn with_pattern(iron: Condition) -> Profile {
  signs: List<Sign> = [
    Sign { substance: "silicon", condition: :over(10) },
    Sign { substance: "iron", condition: iron },
  ]
  Profile { capacity: 20, patterns: [Pattern { cause: "dirt", signs, action: :inspect }] }
}

fn is_named(condition: Condition, iron: Evidence, silicon: Ppm = 11) -> Bool {
  evidence: Map<Text, Evidence> = Map.of_pairs([("silicon", shown(silicon)), ("iron", iron)])
  judgment = judge(with_pattern(condition), evidence)
  expect (judgment.verdict == :inspect) == (judgment.causes.size == 1)
  judgment.causes.size == 1
}

test "a cause needs every one of its signs" {
  expect is_named(:over(20), shown(21))
  expect not is_named(:over(20), shown(20))
  expect not is_named(:over(20), shown(900), silicon: 10)
}

test "each kind of sign" {
  expect is_named(:over(20), shown(15, thinned: 6))
  expect is_named(:under(20), shown(19.99)) and not is_named(:under(20), shown(20))
  expect is_named(:faster_than(20), shown(21)) and not is_named(:faster_than(20), shown(20))
  expect is_named(:rising, shown(20, :rising)) and not is_named(:rising, shown(20, :unclear))
}

test "a substance that wasn't measured is no sign, not even of being low" {
  judgment = judge(with_pattern(:under(20)), Map.of_pairs([("silicon", shown(50))]))
  expect judgment.causes.is_empty() and judgment.verdict == :resample
}
