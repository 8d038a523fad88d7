// Turns the evidence from one sample into a verdict. Nothing here can see any other sample.
import ./fill { Measurement, Wear }
import ./profile { Action, Limit, Pattern, Profile, RateLimit, Sign, Verdict }
import ./shop { Period }
import ./trend { Trend }
import ./units { Concentration, Ppm, Rate }

// What one sample shows of one substance.
pub data Evidence {
  measurement: Measurement,
  usual: Rate?,
  trend: Trend,
  period: Period = :ordinary,
  ceiling: Concentration? = none,  // the most that a "<N" could be corrected to, if an `under` asks
}

pub spec fn Evidence.has_rate_if_rising(self) -> Bool {
  if @trend is :rising | :still_rising { @measurement.wear is not none }
}

pub type Reason =
  | over_limit(Ppm)
  | over_limit_undiluted(Ppm)  // only top-ups keep the reading within the limit
  | maybe_over_limit(Ppm)      // a "<N" or a ">N" could be on either side of the limit
  | over_rate_limit(Rate)
  | over_rate_limit_since_checkpoint(Rate)  // though the sample's own rate isn't
  | rising
  | still_rising
  | up_across_repair
  | high_for_new_oil
  | jumped
  | fell
  | off_the_scale
  | not_measured

pub data Finding { substance: Text, reason: Reason, action: Action }

pub data Judgment {
  verdict: Verdict,
  causes: List<Pattern>,  // the patterns whose signs all appear in `evidence`
  findings: List<Finding>,
  evidence: Map<Text, Evidence>,
  watched: Set<Text>,  // Evidence about any other substance had no part in the verdict.
}

pub fn judge(profile: Profile, take evidence: Map<Text, Evidence>) -> Judgment {
  claim identical(result.evidence, old evidence)
  claim result.respects_limits(profile)
  claim result.respects_rate_limits(profile)
  claim result.respects_trends(profile)
  claim result.invents_no_finding(profile)
  claim result.omits_no_finding(profile)
  claim result.names_causes_rightly(profile)
  claim result.reports_gaps(profile)
  claim result.follows_from_reasons()
  claim if result.is_clean(profile) { result.verdict == :normal }
  claim every substance: Text { result.watched.has(substance) == profile.watches(substance) }

  watched = profile.watched()
  findings = all_findings(profile, watched, evidence)
  causes = profile.patterns.filter(pattern => pattern.signs.all(sign => appears(sign, evidence)))
  verdict =
    most_serious(findings.map(finding => finding.action) + causes.map(cause => cause.action))
  judgment = Judgment { verdict, causes, findings, evidence, watched }
  proof watched_substances_count(judgment, profile)
  judgment
}

// The substance's wear, if its rate should join the usual ones. If doubtful rates did, a failure
// that went on long enough would become the usual.
pub fn Judgment.wear_to_learn(self, substance: Text, profile: Profile) -> Wear? {
  claim result == @healthy_wear(substance, profile)

  shown = try @evidence.get(substance)
  wear = try shown.measurement.wear
  is_doubtful = shown.trend is not :unknown | :steady
    or shown.period != :ordinary
    or wear.is_washed_out(profile.sensitivity.shortest)
    or @findings.any(finding => finding.substance == substance)
    or @causes.any(cause => cause.signs.any(sign => sign.substance == substance))
  if is_doubtful { none } else { wear }
}

// The substance's wear, if it has a rate that raised no doubt. This checks `wear_to_learn`, so the
// two share no code.
pub spec fn Judgment.healthy_wear(self, substance: Text, profile: Profile) -> Wear? {
  shown = try @evidence.get(substance)
  wear = try shown.measurement.wear
  is_healthy = (shown.trend == :unknown or shown.trend == :steady)
    and shown.period == :ordinary
    and 2 * wear.hours_kept.units >= profile.sensitivity.shortest.units
    and (every finding in @findings { finding.substance != substance })
    and (every cause in @causes {
      every sign in cause.signs { sign.substance != substance }
    })

  if is_healthy { wear } else { none }
}

// A reading above a limit gets at least the limit's action, whatever else the evidence says.
// One that could be above it, or would be without top-ups, isn't normal.
pub spec fn Judgment.respects_limits(self, profile: Profile) -> Bool {
  every limit in profile.limits {
    if @evidence.get(limit.substance) is some(shown) {
      (if shown.measurement.reading.is_above(limit.ppm) {
        @verdict.severity >= limit.action.severity
      })
        and (if shown.measurement.undiluted > limit.ppm
            or shown.measurement.reading.could_be_above(limit.ppm) {
              @verdict != :normal
            })
    }
  }
}

// A rate above a limit gets at least the limit's action, even if it's usual for this machine. That
// goes for the sample's own rate, and for its rate since the latest checkpoint.
pub spec fn Judgment.respects_rate_limits(self, profile: Profile) -> Bool {
  every limit in profile.rate_limits {
    if @evidence.get(limit.substance) is some(shown) and shown.breaks_rate_limit(limit.rate) {
      @verdict.severity >= limit.action.severity
    }
  }
}

// An alarming trend in a watched substance is never called normal, and a second rise means inspect.
pub spec fn Judgment.respects_trends(self, profile: Profile) -> Bool {
  every substance, shown in @evidence {
    if profile.watches(substance) {
      (if @verdict == :normal { shown.trend is :unknown | :breaking_in | :steady | :unclear })
        and (if shown.trend == :still_rising { @verdict == :inspect })
    }
  }
}

// Whether there's nothing in this sample to stop a machine or pay a laboratory for.
pub spec fn Judgment.is_clean(self, profile: Profile) -> Bool {
  (every substance: Text {
    if profile.watches(substance) {
      @evidence.get(substance) is some(shown)
        and shown.trend is :unknown | :breaking_in | :steady | :unclear
    }
  })
    and (every limit in profile.limits {
      if @evidence.get(limit.substance) is some(shown) {
        not shown.measurement.reading.could_be_above(limit.ppm)
          and shown.measurement.undiluted <= limit.ppm
      }
    })
    and (every limit in profile.rate_limits {
      if @evidence.get(limit.substance) is some(shown) { not shown.breaks_rate_limit(limit.rate) }
    })
    and (every pattern in profile.patterns { not @shows_all(pattern.signs) })
}

pub spec fn Judgment.invents_no_finding(self, profile: Profile) -> Bool {
  every finding in @findings { is_warranted(finding, profile, @evidence) }
}

pub spec fn Judgment.omits_no_finding(self, profile: Profile) -> Bool {
  every finding: Finding {
    if is_warranted(finding, profile, @evidence) { @findings.has(finding) }
  }
}

// Whether a finding is true of this sample, and calls for the action that's set for it.
spec fn is_warranted(finding: Finding, profile: Profile, evidence: Map<Text, Evidence>) -> Bool {
  substance = finding.substance
  action = finding.action
  is_watched = profile.watches(substance)
  shown = evidence.get(substance)
    else return is_watched and finding.reason == :not_measured and action == :resample
  match finding.reason {
    :over_limit(ppm) => profile.limits.has(Limit { substance, ppm, action })
      and shown.measurement.reading.is_above(ppm)
    :over_limit_undiluted(ppm) => action == :resample
      and (any limit in profile.limits { limit.substance == substance and limit.ppm == ppm })
      and not shown.measurement.reading.is_above(ppm)
      and ppm < shown.measurement.undiluted
    :maybe_over_limit(ppm) => action == :resample
      and (any limit in profile.limits { limit.substance == substance and limit.ppm == ppm })
      and shown.measurement.reading.could_be_above(ppm)
      and not shown.measurement.reading.is_above(ppm)
      and shown.measurement.undiluted <= ppm
    :over_rate_limit(rate) =>
      profile.rate_limits.has(RateLimit { substance, rate, action }) and shown.is_faster_than(rate)
    :over_rate_limit_since_checkpoint(rate) => shown.breaks_rate_limit(rate)
      and not shown.is_faster_than(rate)
      and profile.rate_limits.has(RateLimit { substance, rate, action })
    :rising => is_watched and shown.trend == :rising and action == :resample
    :still_rising => is_watched and shown.trend == :still_rising and action == :inspect
    :up_across_repair => is_watched and shown.trend == :up_across_repair and action == :resample
    :high_for_new_oil => is_watched and shown.trend == :high_for_new_oil and action == :resample
    :jumped => is_watched and shown.trend == :jumped and action == :resample
    :fell => is_watched and shown.trend == :fell and action == :resample
    :off_the_scale => is_watched and shown.trend == :off_the_scale and action == :resample
    :not_measured => false
  }
}

spec fn Evidence.is_faster_than(self, rate: Rate) -> Bool {
  @measurement.wear is some(wear) and wear.rate > rate
}

spec fn Evidence.breaks_rate_limit(self, rate: Rate) -> Bool {
  @is_faster_than(rate) or (@measurement.checkpoint_wear is some(wear) and wear.rate > rate)
}

// The causes are just those of the machine's patterns whose signs are all in this sample.
pub spec fn Judgment.names_causes_rightly(self, profile: Profile) -> Bool {
  (every cause in @causes { profile.patterns.has(cause) and @shows_all(cause.signs) })
    and (every pattern in profile.patterns {
      if @shows_all(pattern.signs) { @causes.has(pattern) }
    })
}

spec fn Judgment.shows_all(self, signs: [Sign]) -> Bool {
  every sign in signs {
    @evidence.get(sign.substance) is some(shown) and match sign.condition {
      :over(level) => if shown.measurement.reading is :more_than(_) and level > 0 {
        shown.measurement.corrected >= level
      } else {
        shown.measurement.corrected > level
      }
      :under(level) => shown.measurement.corrected < level
        and (shown.measurement.reading is :exactly(_)
          or (shown.measurement.reading is :less_than(_)
            and shown.ceiling is some(most)
            and most <= level))
      :faster_than(rate) => shown.is_faster_than(rate)
      :rising => shown.trend == :rising or shown.trend == :still_rising
    }
  }
}

// A normal sample has a reading for everything that's watched.
pub spec fn Judgment.reports_gaps(self, profile: Profile) -> Bool {
  if @verdict == :normal {
    (every limit in profile.limits { @evidence.has(limit.substance) })
      and (every limit in profile.rate_limits { @evidence.has(limit.substance) })
      and (every pattern in profile.patterns {
        every sign in pattern.signs { @evidence.has(sign.substance) }
      })
      and (every substance in profile.also_watched { @evidence.has(substance) })
  }
}

// No reason calls for more than the verdict, and unless that's normal, one calls for just that.
pub spec fn Judgment.follows_from_reasons(self) -> Bool {
  (every finding in @findings { finding.action.severity <= @verdict.severity })
    and (every cause in @causes { cause.action.severity <= @verdict.severity })
    and (@verdict == :normal
      or (any finding in @findings { finding.action == @verdict })
      or (any cause in @causes { cause.action == @verdict }))
}

fn all_findings(
  profile: Profile,
  watched: Set<Text>,
  evidence: Map<Text, Evidence>,
) -> List<Finding> {
  proved require every substance: Text { watched.has(substance) == profile.watches(substance) }
  claim every finding in result { is_warranted(finding, profile, evidence) }
  claim every finding: Finding {
    if is_warranted(finding, profile, evidence) { result.has(finding) }
  }

  prove every finding: Finding {
    if is_warranted(finding, profile, evidence) {
      (any limit in profile.limits { limit_finding(limit, evidence) == finding })
        or (any limit in profile.rate_limits { rate_finding(limit, evidence) == finding })
        or (watched.keys().has(finding.substance)
          and watch_finding(finding.substance, evidence) == finding)
    }
  }

  profile.limits.filter_map(limit => limit_finding(limit, evidence))
    + profile.rate_limits.filter_map(limit => rate_finding(limit, evidence))
    + watched.keys().filter_map(substance => watch_finding(substance, evidence))
}

fn limit_finding(limit: Limit, evidence: Map<Text, Evidence>) -> Finding? {
  measurement = (try evidence.get(limit.substance)).measurement
  substance = limit.substance
  if measurement.reading.is_above(limit.ppm) {
    Finding { substance, reason: :over_limit(limit.ppm), action: limit.action }
  } else if measurement.undiluted > limit.ppm {
    Finding { substance, reason: :over_limit_undiluted(limit.ppm), action: :resample }
  } else if measurement.reading.could_be_above(limit.ppm) {
    Finding { substance, reason: :maybe_over_limit(limit.ppm), action: :resample }
  } else {
    none
  }
}

fn rate_finding(limit: RateLimit, evidence: Map<Text, Evidence>) -> Finding? {
  RateLimit { substance, rate, action } = limit
  measurement = (try evidence.get(substance)).measurement
  if measurement.wear is some(wear) and wear.rate > rate {
    Finding { substance, reason: :over_rate_limit(rate), action }
  } else if measurement.checkpoint_wear is some(wear) and wear.rate > rate {
    Finding { substance, reason: :over_rate_limit_since_checkpoint(rate), action }
  } else {
    none
  }
}

fn watch_finding(substance: Str, evidence: Map<Text, Evidence>) -> Finding? {
  shown = evidence.get(substance)
    else return Finding { substance, reason: :not_measured, action: :resample }
  match shown.trend {
    :rising => Finding { substance, reason: :rising, action: :resample }
    :still_rising => Finding { substance, reason: :still_rising, action: :inspect }
    :up_across_repair => Finding { substance, reason: :up_across_repair, action: :resample }
    :high_for_new_oil => Finding { substance, reason: :high_for_new_oil, action: :resample }
    :jumped => Finding { substance, reason: :jumped, action: :resample }
    :fell => Finding { substance, reason: :fell, action: :resample }
    :off_the_scale => Finding { substance, reason: :off_the_scale, action: :resample }
    :unknown | :breaking_in | :steady | :unclear => none
  }
}

fn appears(sign: Sign, evidence: Map<Text, Evidence>) -> Bool {
  shown = evidence.get(sign.substance) else return false
  Measurement { reading, corrected, .. } = shown.measurement
  match sign.condition {
    :over(level) => corrected > level or shown.is_over_by_qualifier(level)
    :under(level) => match reading {
      :exactly(_) => corrected < level
      :less_than(_) => corrected < level and shown.ceiling is some(most) and most <= level
      :more_than(_) => false
    }
    :faster_than(rate) => shown.measurement.wear is some(wear) and wear.rate > rate
    :rising => shown.trend is :rising | :still_rising
  }
}

// Whether this is a ">N" whose N is corrected to exactly `level`, so that the truth is over it. A
// corrected level of 0 may stand for a shortfall, which a little more wouldn't make up.
pub fn Evidence.is_over_by_qualifier(self, level: Ppm) -> Bool {
  @measurement.reading is :more_than(_) and @measurement.corrected == level and level > 0
}

fn most_serious(actions: [Action]) -> Verdict {
  claim every action in actions { action.severity <= result.severity }
  claim result == :normal or any action in actions { action == result }

  actions.max_by(action => action.severity) else :normal
}

// A gap or an alarming trend warrants a finding, so the verdict is at least that finding's action.
proof fn watched_substances_count(judgment: Judgment, profile: Profile) {
  require judgment.omits_no_finding(profile), judgment.follows_from_reasons()
  claim judgment.respects_trends(profile)
  claim judgment.reports_gaps(profile)

  prove every substance: Text {
    if profile.watches(substance) and watch_finding(substance, judgment.evidence) is some(finding) {
      is_warranted(finding, profile, judgment.evidence)
        and finding.action.severity <= judgment.verdict.severity
    }
  }
}
