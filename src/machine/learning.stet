// What a machine keeps of a sample, once it has been judged.
part of machine

// Adds the latest sample to what's known of the fill and the machine.
fn Machine.learn_from(edit self, judgment: Judgment) {
  proved require every _, shown in judgment.evidence { shown.has_rate_if_rising() }
  claim every substance: Text { @has_learned(old self, judgment, substance) }
  claim @latest == old @latest and @repairs == old @repairs
  claim @fill.began_as(old @fill) and identical(@fill.top_ups, old @fill.top_ups)

  // A failure that goes on can't teach the machine that it's usual.
  claim every substance, shown in judgment.evidence {
    if shown.trend is :rising | :still_rising {
      @history(substance).usual() == (old self).history(substance).usual()
    }
  }

  for substance, shown in judgment.evidence {
    invariant @latest == old @latest and @repairs == old @repairs
    invariant @fill.began_as(old @fill) and identical(@fill.top_ups, old @fill.top_ups)
    invariant every name: Text {
      if _rest.has(name) {
        @knows_same(old self, name)
      } else {
        @has_learned(old self, judgment, name)
      }
    }

    invariant every name, other in judgment.evidence {
      if other.trend is :rising | :still_rising {
        @history(name).usual() == (old self).history(name).usual()
      }
    }

    @learn(judgment, substance, shown)
  }
}

fn Machine.learn(edit self, judgment: Judgment, substance: Text, shown: Evidence) {
  proved require judgment.evidence.get(substance) == shown, shown.has_rate_if_rising()
  claim @has_learned(old self, judgment, substance)
  claim every other: Text { other == substance or @knows_same(old self, other) }
  claim if shown.trend is :rising | :still_rising {
    @history(substance).usual() == (old self).history(substance).usual()
  }

  Measurement { reading, wear, .. } = shown.measurement
  standing = shown.trend.standing(wear, shown.period)
  @fill.record(substance, reading.level(), @latest.hours, @profile.sensitivity.shortest, standing)

  edit history = @histories.get_or_insert(substance, History.new())
  history.note_trend(shown.trend, wear)
  if judgment.wear_to_learn(substance, @profile) is some(healthy) {
    history.add_healthy_rate(healthy.rate, healthy.hours_run)
  }
}

spec fn Machine.knows_same(self, before: Machine, substance: Text) -> Bool {
  @history(substance) == before.history(substance)
    and @fill.marks_of(substance) == before.fill.marks_of(substance)
    and @fill.tallies.get(substance) == before.fill.tallies.get(substance)
    and @fill.checkpoint(substance) == before.fill.checkpoint(substance)
}

// Whether this machine is `before` plus just what the latest sample showed of a substance.
spec fn Machine.has_learned(self, before: Machine, judgment: Judgment, substance: Text) -> Bool {
  (history, old_history) = (@history(substance), before.history(substance))
  (marks, old_marks) = (@fill.marks_of(substance), before.fill.marks_of(substance))
  shown = judgment.evidence.get(substance) else return @knows_same(before, substance)
  mark = Mark {
    hours: @latest.hours,
    ppm: shown.measurement.reading.level(),
    top_ups_before: @fill.top_ups.size,
    is_fresh_oil: false,
    had_fallen: shown.trend == :fell,
  }

  unfallen = old_marks.filter(earlier => not earlier.had_fallen)
  is_start = shown.trend is :unknown | :breaking_in | :steady | :off_the_scale
    or shown.period == :spans_repair
    or (shown.measurement.wear is some(wear) and wear.is_since_fall)
  old_checkpoint = before.fill.checkpoint(substance)
  is_checkpoint = shown.trend != :fell
    and (if old_checkpoint is some(last) {
      mark.hours - last.hours >= @profile.sensitivity.shortest
    })

  history.adds_rate(old_history, judgment.healthy_wear(substance, @profile))
    and history.remembers(old_history, shown.trend, shown.measurement.wear)
    and @fill.checkpoint(substance) == (if is_checkpoint { mark } else { old_checkpoint })
    and if shown.trend == :fell {
      marks == old_marks + [mark]
        and @fill.tallies.get(substance) == before.fill.tallies.get(substance)
    } else {
      marks == (if is_start { unfallen + [mark] } else { unfallen })
        and @fill.adds_step(before.fill, substance, mark)
    }
}
