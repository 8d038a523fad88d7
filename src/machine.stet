// The library's entry point. Tell a Machine what happened to it, in order, and it judges each
// sample. A tractor's engine and its hydraulics have their own oil, so they're two Machines.
import time
import ./fill { Fill, Mark, Measurement, Oil, TopUp }
import ./judgment { Evidence, Judgment, judge }
import ./profile { Profile }
import ./reading { Reading, Readings, thousandths }
import ./shop { Repairs, Work }
import ./trend { History }
import ./units { Concentration, Hours, Volume }

part machine/evidence, machine/learning, machine/sample_rules

// When something happened, by the calendar and by the hour meter.
pub data Stamp { date: time.Date, hours: Hours }

pub table Refusal  | message: Str {
  date_goes_back   | "the date is before the previous entry's"
  meter_goes_back  | "the hour meter reads less than in the previous entry"
  meter_too_fast   | "the hour meter gained more than 24 hours a day since the previous entry"
  top_up_too_large | "a top-up has to be less than the sump holds, or else it's an oil change"
  nothing_watched  | "the machine has no limit, pattern or watched substance to judge a sample by"
}

pub type Machine {
  pub readonly profile: Profile,
  pub readonly fill: Fill,
  pub readonly latest: Stamp,
  pub readonly repairs: Repairs = Repairs {},
  pub readonly open_inspect: Stamp? = none,  // the earliest INSPECT with no shop work after it
  histories: Map<Text, History> = Map(),
}
  claim @fill.capacity == @profile.capacity
  claim @fill.has_nothing_after(@latest.hours)
  claim @repairs.latest <= @latest.hours

  // No entry can loosen the limits that it's judged by.
  claim every method { identical(@profile, old @profile) }

// Starts the records of a machine whose oil is of unknown age. If it's fresh, call `change_oil`
// next.
pub fn Machine.new(take profile: Profile, take oil: Oil, start: Stamp) -> Machine {
  claim identical(result.profile, old profile) and result.latest == start
  claim identical(result.fill, Fill.new(result.profile.capacity, old oil, start.hours, false))
  claim result.histories.is_empty() and result.repairs == Repairs { latest: 0, break_in_end: 0 }
  claim result.open_inspect is none

  fill = Fill.new(profile.capacity, oil, start.hours, started_fresh: false)
  Machine { profile, fill, latest: start }
}

pub fn Machine.change_oil(edit self, when: Stamp, oil: Oil) {
  claim never panics
  claim succeeds == can_follow(old @latest, when)
  claim if fails { identical(self, old self) }
  claim if succeeds { @latest == when }

  // New oil doesn't mend a machine, so its usual rates, any rise and any open INSPECT remain.
  claim @has_same_past(old self)

  // No concentration is left of the old oil, so none can be compared with the new.
  claim if succeeds {
    identical(@fill, Fill.new(@profile.capacity, oil, when.hours))
  }

  check_order(@latest, when)
  @latest = when
  @fill = Fill.new(@profile.capacity, oil, when.hours)
}

pub fn Machine.top_up(edit self, when: Stamp, amount: Volume, take oil: Oil) {
  claim never panics
  claim succeeds == (can_follow(old @latest, when) and amount < @fill.capacity)
  claim if fails { identical(self, old self) }
  claim if succeeds { @latest == when }

  // The top-up is recorded as it was given, and nothing that was known is lost.
  claim if succeeds {
    identical(
      @fill.top_ups,
      old @fill.top_ups + [TopUp { hours: when.hours, amount, oil: old oil }],
    )
  }

  claim @fill.began_as(old @fill) and identical(@fill.marks, old @fill.marks)
  claim identical(@fill.tallies, old @fill.tallies)
  claim identical(@fill.checkpoints, old @fill.checkpoints)
  claim @has_same_past(old self)

  check_order(@latest, when)
  if amount >= @fill.capacity { fail Refusal.top_up_too_large }
  @latest = when
  @fill.top_up(when.hours, amount, oil)
}

pub fn Machine.add_shop_work(edit self, when: Stamp, work: Work) {
  claim never panics
  claim succeeds == can_follow(old @latest, when)
  claim if fails { identical(self, old self) }
  claim if succeeds { @latest == when and @open_inspect is none }

  // It's no oil change, so corrected levels go on adding up.
  claim identical(@fill, old @fill)
  claim if succeeds {
    every substance: Text {
      @history(substance).follows_work((old self).history(substance), work)
    }
  }

  claim if succeeds {
    @repairs.latest == if work == :inspected { old @repairs.latest } else { when.hours }
  }

  // No entry brings the end of a break-in forward.
  claim if succeeds {
    @repairs.break_in_end == match work {
      :repaired(some(length)) | :overhauled(some(length)) =>
        max(old @repairs.break_in_end, when.hours + length)
      else => old @repairs.break_in_end
    }
  }

  check_order(@latest, when)
  @latest = when
  @open_inspect = none
  @repairs.note_work(when.hours, work)
  for _, edit history in @histories { history.note_work(work) }
}

// Judges a sample, and adds it to the machine's history. SPEC.md's three rules are claimed first.
pub fn Machine.add_sample(edit self, when: Stamp, readings: Readings) -> Judgment {
  // A reading above an absolute limit is never excused by a gentle trend.
  claim if succeeds { result.respects_limits(@profile) }
  claim if succeeds and result.verdict == :normal { are_surely_within_limits(readings, @profile) }

  // Concentration changes are never calculated across an oil change.
  claim if succeeds { (old self).measures_within_fill(result, when.hours) }

  // A cause is named only when all its required signs appear in the same sample.
  claim if succeeds { shows_just(readings, result) }
  claim if succeeds { result.names_causes_rightly(@profile) }
  claim if succeeds { (old self).leaves_no_under_open(result, when.hours) }
  claim if succeeds {
    every substance, shown in result.evidence {
      (old self).has_true_ceiling(substance, shown, when.hours)
    }
  }

  // The verdict is the most serious that the evidence calls for, and its reasons are the true ones.
  claim if succeeds { result.respects_rate_limits(@profile) }
  claim if succeeds { result.respects_trends(@profile) }
  claim if succeeds { result.reports_gaps(@profile) }
  claim if succeeds { result.invents_no_finding(@profile) }
  claim if succeeds { result.omits_no_finding(@profile) }
  claim if succeeds { result.follows_from_reasons() }
  claim if succeeds and result.is_clean(@profile) { result.verdict == :normal }

  // Each substance is compared with its own earlier samples, and never with this one.
  claim if succeeds { (old self).compares_with_history(result) }
  claim if succeeds { has_true_periods(result, @repairs, when.hours) }

  // The machine learns what the sample showed, and takes no doubtful wear for healthy.
  claim if succeeds {
    every substance: Text { @has_learned(old self, result, substance) }
  }

  claim if succeeds { @learns_no_repair_wear(old self, result) }
  claim if succeeds { @doubts_wear_off_the_scale(old self, result) }

  // No sample closes an INSPECT, or takes the place of an earlier one.
  claim if old @open_inspect is none and succeeds and result.verdict == :inspect {
    @open_inspect == when
  } else {
    @open_inspect == old @open_inspect
  }

  // It's accepted or refused as any entry is, and leaves the other entries' records alone.
  claim never panics
  claim succeeds == (can_follow(old @latest, when) and not @profile.watches_nothing())
  claim if fails { identical(self, old self) }
  claim if succeeds { @latest == when }
  claim @fill.began_as(old @fill) and identical(@fill.top_ups, old @fill.top_ups)
  claim @repairs == old @repairs

  check_order(@latest, when)
  if @profile.watches_nothing() { fail Refusal.nothing_watched }
  var evidence = Map<Text, Evidence>()
  for substance, reading in readings {
    invariant every name, shown in evidence {
      shown == @evidence(name, shown.measurement.reading, when.hours)
    }

    invariant every name, given in readings {
      _rest.has(name) or evidence.get(name)?.measurement.reading == given
    }

    invariant every name, _ in evidence { readings.has(name) }
    invariant every name, shown in evidence { @has_true_ceiling(name, shown, when.hours) }

    evidence[substance] = @evidence(substance, reading, when.hours)
  }

  judgment = judge(@profile, evidence)
  prove if judgment.verdict == :normal { are_surely_within_limits(readings, @profile) }

  @latest = when
  @learn_from(judgment)
  if judgment.verdict == :inspect and @open_inspect is none { @open_inspect = when }
  judgment
}

spec fn Machine.history(self, substance: Text) -> History {
  @histories.get(substance) else History.new()
}

// Whether two machines agree in all that outlasts an oil change.
spec fn Machine.has_same_past(self, other: Machine) -> Bool {
  identical(@histories, other.histories)
    and @repairs == other.repairs
    and @open_inspect == other.open_inspect
}

// An extra digit in the hours would make any wear look gentle, so the calendar has to allow them.
fn check_order(previous: Stamp, next: Stamp) {
  if next.date < previous.date { fail Refusal.date_goes_back }
  if next.hours < previous.hours { fail Refusal.meter_goes_back }
  days = time.days_between(previous.date, next.date) + 1
  if next.hours - previous.hours > Hours(24) * days { fail Refusal.meter_too_fast }
}

spec fn can_follow(previous: Stamp, next: Stamp) -> Bool {
  days = next.date.day_number() - previous.date.day_number()
  previous.date <= next.date and 0 <= next.hours.units - previous.hours.units <= 2400 * (days + 1)
}
