// Compares a substance's wear rate with the rates that the same machine had before.
import ./fill { Measurement, Standing, Wear }
import ./shop { Period, Work }
import ./units { Concentration, Factor, Hours, Interval, Ppm, Rate }

pub data Sensitivity {
  jump: Factor = 2,         // a rate is rising if it's more than this many times the usual one
  scatter: Ppm = 5,         // how far off a small reading may be. A large one may be off by a tenth
  shortest: Interval = 20,  // the least running that a rate is measured over
}

// How far off one reading may be: the `scatter` setting, or a tenth of the reading if that's more.
fn Sensitivity.allowance(self, level: Ppm) -> Ppm { max(@scatter, level.div(10, :down)) }

pub type Trend =
  | unknown      // there's no rate, or too little history to compare it with
  | breaking_in  // new parts wear fast, so there's nothing to compare it with
  | steady
  | unclear  // the rate is high, but scatter could explain it
  | rising
  | still_rising      // and it hasn't been steady or fallen since it was last rising
  | up_across_repair  // it would be rising, but the rate counts hours from before a repair
  | high_for_new_oil  // it's too soon for a rate, but there's already more than there should be
  | jumped            // it's too soon after a sample for a rate, but it has gained too much since
  | fell              // the reading dropped by more than top-ups and scatter can explain
  | off_the_scale     // it's more than the instrument reads, so it can't show that wear is healthy

// A high reading that's in doubt mustn't be the start of the next rate. Measuring from the reading
// before it lets a resample confirm or clear it, and lets small steps add up until they show.
// But if that one fell, it may be the wrong bottle, and mustn't be what confirms the rise.
// Nor should later rates go on reaching back past a repair.
pub fn Trend.standing(self, wear: Wear?, period: Period) -> Standing {
  replaces_fall = wear is some(found) and found.is_since_fall
  match self {
    :unknown | :breaking_in | :steady | :off_the_scale => :trusted
    :unclear | :rising | :still_rising | :up_across_repair | :high_for_new_oil | :jumped => {
      if replaces_fall or period == :spans_repair { :trusted } else { :doubtful }
    }
    :fell => :fallen
  }
}

// A wear rate, and the meter hours that it was measured over.
data PastRate { rate: Rate, hours: Interval }

spec fn hours_of(rates: [PastRate]) -> Int { rates.sum(past => past.hours.units) }

// What one machine has shown of one substance. It holds no concentrations, so it can outlast an oil
// change. Its totals are in hundredths, and save each sample from adding up all the earlier ones.
pub type History {
  sorted_rates: List<PastRate> = [],
  all_hours: i128 = 0,
  lower_count: Size = 0,  // how many of the lowest rates it takes to have half of all the hours
  lower_hours: i128 = 0,
  rise: PastRate? = none,  // the latest rising rate, for as long as it's remembered
}
  claim every j in 0..@sorted_rates.size {
    every i in 0..j { @sorted_rates[i].rate <= @sorted_rates[j].rate }
  }

  claim every past in @sorted_rates { past.rate >= 0 }
  claim @all_hours == hours_of(@sorted_rates)
  claim @lower_count <= @sorted_rates.size
    and @lower_hours == hours_of(@sorted_rates[..@lower_count])
    and 2 * @lower_hours >= @all_hours
    and if @lower_count == 0 {
      @sorted_rates.is_empty()
    } else {
      2 * (@lower_hours - @sorted_rates[@lower_count - 1].hours.units) < @all_hours
    }

pub fn History.new() -> History {
  claim result.sorted_rates.is_empty() and result.rise is none

  History {}
}

// The lowest healthy rate that, with those below it, has at least half of all their hours.
pub fn History.usual(self) -> Rate? {
  claim (result is none) == @sorted_rates.is_empty()
  claim if result is some(usual) {
    @sorted_rates.any(past => past.rate == usual)
      and 2 * hours_of(@sorted_rates.filter(past => past.rate < usual)) < hours_of(@sorted_rates)
      and 2 * hours_of(@sorted_rates.filter(past => past.rate <= usual)) >= hours_of(@sorted_rates)
  }

  if @lower_count == 0 { none } else { @sorted_rates[@lower_count - 1].rate }
}

pub fn History.trend(
  self,
  measurement: Measurement,
  sensitivity: Sensitivity,
  period: Period = :ordinary,
) -> Trend {
  claim never panics

  // A ">N" keeps an alarming trend, and is otherwise off the scale.
  spec plain = @trend_of_level(measurement, sensitivity, period)
  spec is_alarming =
    plain is :rising | :still_rising | :up_across_repair | :high_for_new_oil | :jumped | :fell
  claim if measurement.reading is :more_than(_) and not is_alarming {
    result == :off_the_scale
  } else {
    result == plain
  }

  // A lack of history excuses no leap. Outside break-in, a reading that has gained more than the
  // scatter since a recent one only passes if a usual rate is there to explain it.
  spec slack = max(sensitivity.scatter.units, measurement.reading.level().units / 10)
  claim if result is :unknown | :steady | :unclear and measurement.recent is some(recent) {
    recent.gain.units <= slack or (@usual() is some(usual) and usual > 0)
  }

  trend = @trend_of_level(measurement, sensitivity, period)
  if measurement.reading is :more_than(_)
      and trend is :steady | :unknown | :unclear | :breaking_in {
    return :off_the_scale
  }

  trend
}

// The trend if "<N" is taken as 0, and ">N" as N.
fn History.trend_of_level(
  self,
  measurement: Measurement,
  sensitivity: Sensitivity,
  period: Period,
) -> Trend {
  claim never panics

  // These are all in hundredths. With no usual rate, new oil and a jump are allowed no wear.
  spec slack = max(sensitivity.scatter.units, measurement.reading.level().units / 10)
  spec steady_limit = (@usual() else 0).units * sensitivity.jump.units
  spec is_high = measurement.is_new_oil
    and period != :breaking_in
    and (measurement.reading.level().units - measurement.fresh.units - slack) * 1_000_000
      > steady_limit * sensitivity.shortest.units
  spec has_fallen = (measurement.wear is some(found)
      and not found.is_since_change
      and found.gain.units + slack < 0)
    or (measurement.recent is some(step) and step.gain.units + slack < 0)
  spec has_jumped = measurement.recent is some(step)
    and (step.gain.units - slack) * 1_000_000 > steady_limit * sensitivity.shortest.units

  claim (result == :high_for_new_oil) == is_high
  claim (result == :fell) == (has_fallen and not is_high)
  claim (result == :breaking_in) == (period == :breaking_in and not has_fallen)
  claim if not is_high and not has_fallen and period != :breaking_in {
    if measurement.wear is some(found) and @usual() is some(before) {
      if found.rate.units * 100 <= steady_limit {
        result == if has_jumped { :jumped } else { :steady }
      } else if found.hours_run.units > 2 * hours_of(@sorted_rates)
          and (found.gain.units * 10_000 - before.units * found.hours_kept.units)
              * hours_of(@sorted_rates)
            <= sensitivity.scatter.units * found.hours_run.units * 10_000 {
        result == if has_jumped { :jumped } else { :unknown }
      } else if (found.gain.units - slack) * 10_000 <= before.units * found.hours_kept.units {
        result == if has_jumped { :jumped } else { :unclear }
      } else if period == :spans_repair {
        result == :up_across_repair
      } else {
        result == if @rise is not none { :still_rising } else { :rising }
      }
    } else {
      result == if has_jumped { :jumped } else { :unknown }
    }
  }

  // Whatever the settings, wear is only called rising if it's faster than before, and the reading
  // has gained more than the laboratory's scatter.
  claim if result is :rising | :still_rising | :up_across_repair {
    measurement.wear is some(found)
      and @usual() is some(before)
      and found.rate > before
      and found.gain > sensitivity.scatter
  }

  level = measurement.reading.level()
  allowance = sensitivity.allowance(level)
  if measurement.is_new_oil
      and period != :breaking_in
      and @is_too_much_too_soon(level - measurement.fresh - allowance, sensitivity) {
    return :high_for_new_oil
  }

  if is_fall(measurement, allowance) { return :fell }
  if period == :breaking_in { return :breaking_in }

  by_rate = @rate_trend(measurement, sensitivity, allowance, period)
  recent = measurement.recent else return by_rate

  // A rate over many hours can average away what happened in the last few.
  is_sudden = @is_too_much_too_soon(recent.gain - allowance, sensitivity)
  if is_sudden and by_rate is :unknown | :steady | :unclear { :jumped } else { by_rate }
}

fn is_fall(measurement: Measurement, allowance: Ppm) -> Bool {
  (measurement.wear is some(wear) and not wear.is_since_change and wear.gain < -allowance)
    or (measurement.recent is some(recent) and recent.gain < -allowance)
}

fn History.rate_trend(
  self,
  measurement: Measurement,
  sensitivity: Sensitivity,
  allowance: Ppm,
  period: Period,
) -> Trend {
  wear = measurement.wear else return :unknown
  usual = @usual() else return :unknown
  if not is_too_fast(wear.rate, usual, sensitivity.jump) { return :steady }
  if @is_too_short_to_judge(wear, usual, sensitivity) { return :unknown }
  if not is_beyond_allowance(wear, usual, allowance) { return :unclear }
  if period == :spans_repair { return :up_across_repair }
  if @rise is not none { :still_rising } else { :rising }
}

// A usual rate from a few hours has their scatter in it, which grows in proportion over a long run.
// That error is in the earlier readings, so this stretches the setting. The allowance would bring
// in a tenth of the new reading, and so excuse more the higher that reads.
fn History.is_too_short_to_judge(self, wear: Wear, usual: Rate, sensitivity: Sensitivity) -> Bool {
  if wear.hours_run.units <= 2 * @all_hours { return false }
  beyond_usual =
    i128(wear.gain.units) * Hours(100).units - i128(usual.units) * wear.hours_kept.units
  beyond_usual * @all_hours
    <= i128(sensitivity.scatter.units) * Hours(100).units * wear.hours_run.units
}

// Allows all the wear that would be steady over the shortest interval, or none if there's no
// history.
fn History.is_too_much_too_soon(self, gain: Concentration, sensitivity: Sensitivity) -> Bool {
  usual = @usual() else return gain > 0
  i128(gain.units) * Hours(100).units * Factor(1).units
    > i128(usual.units) * sensitivity.jump.units * sensitivity.shortest.units
}

fn is_too_fast(rate: Rate, usual: Rate, factor: Factor) -> Bool {
  i128(rate.units) * Factor(1).units > i128(usual.units) * factor.units
}

// Whether the reading is more than its allowance above where the usual rate would have taken it.
fn is_beyond_allowance(wear: Wear, usual: Rate, allowance: Ppm) -> Bool {
  i128((wear.gain - allowance).units) * Hours(100).units > i128(usual.units) * wear.hours_kept.units
}

// Whether this has the rates of `before`, and that of `wear` too if there is one. A negative one
// counts as 0.
pub spec fn History.adds_rate(self, before: History, wear: Wear?) -> Bool {
  found = wear else return @sorted_rates == before.sorted_rates
  added = PastRate { rate: max(found.rate, 0), hours: found.hours_run }
  is_permutation(@sorted_rates, before.sorted_rates + [added])
}

// Whether every rate that this holds, as a usual one or as a rise, was held so by `before`.
pub spec fn History.has_no_new_rate(self, before: History) -> Bool {
  @sorted_rates == before.sorted_rates and (@rise is none or @rise == before.rise)
}

pub spec fn History.has_rise(self) -> Bool { @rise is not none }

// The latest rise is remembered until a sample is steady or has fallen.
pub spec fn History.remembers(self, before: History, trend: Trend, wear: Wear?) -> Bool {
  if trend is :rising | :still_rising {
    wear is some(found) and @rise == PastRate { rate: found.rate, hours: found.hours_run }
  } else {
    @rise == if trend is :steady | :fell { none } else { before.rise }
  }
}

pub fn History.note_trend(edit self, trend: Trend, wear: Wear?) {
  proved require if trend is :rising | :still_rising { wear is not none }

  match trend {
    :rising | :still_rising => {
      @rise = wear.map(found => PastRate { rate: found.rate, hours: found.hours_run })
    }
    :steady | :fell => @rise = none
    :unknown | :breaking_in | :unclear | :up_across_repair | :high_for_new_oil | :jumped
      | :off_the_scale => {}
  }
}

// Whether this is what the shop's work leaves of `before`.
pub spec fn History.follows_work(self, before: History, work: Work) -> Bool {
  @rise is none and match work {
    :inspected => if before.rise is some(rise) {
      @sorted_rates is [only] and only.rate == max(rise.rate, 0) and only.hours == rise.hours
    } else {
      @sorted_rates == before.sorted_rates
    }
    :repaired(_) => @sorted_rates == before.sorted_rates
    :overhauled(_) => @sorted_rates.is_empty()
  }
}

pub fn History.note_work(edit self, work: Work) {
  claim @follows_work(old self, work)

  match work {
    // The machine is sound, so it's the earlier rates that no longer describe it.
    :inspected => if @rise is some(rise) {
      self = History.new()
      @add_healthy_rate(rise.rate, rise.hours)
    }
    :repaired(_) => @rise = none
    :overhauled(_) => self = History.new()
  }
}

pub fn History.add_healthy_rate(edit self, rate: Rate, hours: Interval) {
  claim never panics
  claim is_permutation(@sorted_rates, old @sorted_rates + [PastRate { rate: max(rate, 0), hours }])
  claim @rise == old @rise

  // Scatter can make a measured rate negative, but a machine doesn't take metal back.
  added = PastRate { rate: max(rate, 0), hours }
  at = @sorted_rates.partition_point(past => past.rate <= added.rate)
  @sorted_rates.insert(at, added)
  @all_hours += hours.units
  if at < @lower_count {
    @lower_count += 1
    @lower_hours += hours.units
  }

  // Go down to less than half the hours, and then up until there's half.
  while 2 * @lower_hours >= @all_hours {
    invariant @lower_hours == hours_of(@sorted_rates[..@lower_count])

    @lower_count -= 1
    @lower_hours -= @sorted_rates[@lower_count].hours.units
  }

  while 2 * @lower_hours < @all_hours {
    invariant @lower_hours == hours_of(@sorted_rates[..@lower_count])

    @lower_hours += @sorted_rates[@lower_count].hours.units
    @lower_count += 1
  }
}
