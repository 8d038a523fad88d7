// What a sample shows of each substance, before it's judged.
part of machine

fn Machine.evidence(self, substance: Str, reading: Reading, hours: Hours) -> Evidence {
  proved require @latest.hours <= hours
  claim @has_true_ceiling(substance, result, hours)
  claim if result.trend is :rising | :still_rising { result.period == :ordinary }
  claim if reading is :more_than(_) { result.trend is not :steady | :unknown }

  measurement = @fill.measure(substance, reading, hours, @profile.sensitivity.shortest)
  history = @histories.get(substance) else History.new()
  period = @repairs.period_from(measurement.wear?.since else hours)
  Evidence {
    measurement,
    usual: history.usual(),
    trend: history.trend(measurement, @profile.sensitivity, period),
    period,
    ceiling: @ceiling_if_needed(substance, reading, hours),
  }
}

// Only a pattern's `under` asks how much a "<N" could be, since all else takes it as 0. Finding out
// goes through the fill's top-ups several more times, so it's skipped where nothing would read it.
fn Machine.ceiling_if_needed(
  self,
  substance: Str,
  reading: Reading,
  hours: Hours,
) -> Concentration? {
  proved require @latest.hours <= hours

  :less_than(bound) = reading else return none
  if @profile.has_under_sign(substance) { @fill.ceiling(substance, bound, hours) } else { none }
}

// If a pattern's `under` is about a "<N", its ceiling is what a plain N would be corrected to. It
// may only be more if oil of unknown age was topped up before its first sample.
spec fn Machine.has_true_ceiling(self, substance: Str, shown: Evidence, hours: Hours) -> Bool {
  if hours < @latest.hours { return false }
  :less_than(ppm) = shown.measurement.reading else return true
  plain = @fill.measure(substance, :exactly(ppm), hours, @profile.sensitivity.shortest).corrected
  may_be_more = not @fill.started_fresh
    and (@fill.marks_of(substance).first()?.top_ups_before else @fill.top_ups.size) > 0
  if @profile.has_under_sign(substance) {
    shown.ceiling is some(ceiling) and ceiling >= plain and (ceiling == plain or may_be_more)
  }
}
