// The terms of the claims of `Machine.add_sample`. Those that need only a judgment and a profile
// are in judgment.stet.
part of machine

// Whether the oil is within every limit, whatever it really held, given these results.
spec fn are_surely_within_limits(readings: Readings, profile: Profile) -> Bool {
  every limit in profile.limits {
    readings.get(limit.substance) is some(reading) and every truth: Int {
      if reading.allows(truth) { truth <= thousandths(limit.ppm) }
    }
  }
}

// Every figure is measured against this machine's present fill alone.
spec fn Machine.measures_within_fill(self, judgment: Judgment, hours: Hours) -> Bool {
  @latest.hours <= hours and every substance, shown in judgment.evidence {
    shown.measurement
      == @fill.measure(substance, shown.measurement.reading, hours, @profile.sensitivity.shortest)
  }
}

// The evidence is these readings, all of them, as they were given.
spec fn shows_just(readings: Readings, judgment: Judgment) -> Bool {
  (every substance, _ in judgment.evidence { readings.has(substance) })
    and (every substance, reading in readings {
      judgment.evidence.get(substance) is some(shown) and shown.measurement.reading == reading
    })
}

// No cause is named on an `under` from a ">N", or from a "<N" whose N would be above it.
spec fn Machine.leaves_no_under_open(self, judgment: Judgment, hours: Hours) -> Bool {
  shortest = @profile.sensitivity.shortest
  @latest.hours <= hours and every cause in judgment.causes {
    every sign in cause.signs {
      if sign.condition is :under(figure) {
        judgment.evidence.get(sign.substance) is some(shown) and match shown.measurement.reading {
          :exactly(_) => true
          :less_than(ppm) =>
            figure >= @fill.measure(sign.substance, :exactly(ppm), hours, shortest).corrected
          :more_than(_) => false
        }
      }
    }
  }
}

// Each usual rate and trend is the one that this machine's history of that substance gives.
spec fn Machine.compares_with_history(self, judgment: Judgment) -> Bool {
  every substance, shown in judgment.evidence {
    history = @history(substance)
    shown.usual == history.usual()
      and shown.trend == history.trend(shown.measurement, @profile.sensitivity, shown.period)
  }
}

// Each period goes by where its rate starts, or by the sample's own hours if there's no rate.
spec fn has_true_periods(judgment: Judgment, repairs: Repairs, hours: Hours) -> Bool {
  every _, shown in judgment.evidence {
    shown.period == match shown.measurement.wear {
      some(wear) if wear.since < repairs.break_in_end => :breaking_in
      none if hours < repairs.break_in_end => :breaking_in
      some(wear) if wear.since < repairs.latest => :spans_repair
      else => :ordinary
    }
  }
}

// A rate that spans a repair or starts during break-in doesn't join the usual ones. Nor is it
// remembered as a rise, which an inspection could make the usual later.
spec fn Machine.learns_no_repair_wear(self, before: Machine, judgment: Judgment) -> Bool {
  every substance, shown in judgment.evidence {
    if shown.measurement.wear is some(wear)
        and (wear.since < @repairs.latest or wear.since < @repairs.break_in_end) {
      @history(substance).has_no_new_rate(before.history(substance))
    }
  }
}

// Wear beyond what the instrument reads is never taken for healthy. The sample isn't normal if that
// substance is watched, nothing is learned, and only a fall clears a rise.
spec fn Machine.doubts_wear_off_the_scale(self, before: Machine, judgment: Judgment) -> Bool {
  every substance, shown in judgment.evidence {
    if shown.measurement.reading is :more_than(_) {
      (history, old_history) = (@history(substance), before.history(substance))
      (if @profile.watches(substance) { judgment.verdict != :normal })
        and history.adds_rate(old_history, none)
        and (if old_history.has_rise() and shown.trend != :fell { history.has_rise() })
    }
  }
}
