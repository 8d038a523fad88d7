// What's supplied for a machine: its sump, its limits and its warning patterns.
import ./trend { Sensitivity }
import ./units { Ppm, Rate, Volume }

pub table Verdict | severity: Int | words: Str {
  normal          | 0             | "normal"
  resample        | 1             | "resample"
  change_oil      | 2             | "change oil"
  inspect         | 3             | "inspect"
}

// The claims about "the most serious" action rest on this order.
claim Verdict.normal.severity < Verdict.resample.severity
claim Verdict.resample.severity < Verdict.change_oil.severity < Verdict.inspect.severity

// What a limit or a pattern calls for.
pub type Action = Verdict where it is not :normal

// A substance may have several limits, such as one for changing the oil and a higher one for
// inspecting.
pub data Limit { substance: Text, ppm: Ppm, action: Action }
pub data RateLimit { substance: Text, rate: Rate, action: Action }

// `over` and `under` are about the corrected concentration, so a fresh oil's additives don't count.
pub type Condition = over(Ppm) | under(Ppm) | faster_than(Rate) | rising

pub data Sign { substance: Text, condition: Condition }

// With no signs, a pattern would name its cause in every sample.
pub type Signs = List<Sign> where it.size > 0

pub data Pattern { cause: Text, signs: Signs, action: Action }

pub data Profile {
  capacity: Volume,
  limits: List<Limit> = [],
  rate_limits: List<RateLimit> = [],
  patterns: List<Pattern> = [],
  also_watched: List<Text> = [],  // substances that are judged by their trend alone
  sensitivity: Sensitivity = Sensitivity {},
}

// The substances that are judged. A laboratory also reports additives, which say nothing of wear.
pub fn Profile.watched(self) -> Set<Text> {
  claim every limit in @limits { result.has(limit.substance) }
  claim every limit in @rate_limits { result.has(limit.substance) }
  claim every pattern in @patterns {
    every sign in pattern.signs { result.has(sign.substance) }
  }

  claim every substance in @also_watched { result.has(substance) }
  claim every substance in result { @watches(substance) }

  var watched = Set<Text>()
  for limit in @limits { watched.add(limit.substance) }
  for limit in @rate_limits { watched.add(limit.substance) }
  for pattern in @patterns {
    for sign in pattern.signs { watched.add(sign.substance) }
  }

  for substance in @also_watched { watched.add(substance) }
  watched
}

pub spec fn Profile.watches(self, substance: Text) -> Bool {
  (any limit in @limits { limit.substance == substance })
    or (any limit in @rate_limits { limit.substance == substance })
    or (any pattern in @patterns {
      any sign in pattern.signs { sign.substance == substance }
    })
    or @also_watched.has(substance)
}

pub fn Profile.has_under_sign(self, substance: Str) -> Bool {
  claim every pattern in @patterns {
    every sign in pattern.signs {
      if sign.substance == substance and sign.condition is :under(_) { result }
    }
  }

  @patterns.any(
    pattern => pattern.signs.any(
      sign => sign.substance == substance and sign.condition is :under(_)
    )
  )
}

pub fn Profile.watches_nothing(self) -> Bool {
  claim result == every substance: Text { not @watches(substance) }

  prove every limit in @limits { @watches(limit.substance) }
  prove every limit in @rate_limits { @watches(limit.substance) }
  prove if not @patterns.is_empty() { @watches(@patterns[0].signs[0].substance) }
  @limits.is_empty()
    and @rate_limits.is_empty()
    and @patterns.is_empty()
    and @also_watched.is_empty()
}
