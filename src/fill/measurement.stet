// All the figures for one reading, and what's claimed of them.
part of fill

pub data Measurement {
  reading: Reading,            // as the laboratory gave it
  fresh: Ppm,                  // what the fill and its top-ups brought with them
  corrected: Concentration,    // what the machine added, including what top-ups thinned away
  undiluted: Concentration,    // what it would read with no top-ups, or the reading if that's more
  is_undiluted_a_bound: Bool,  // whether that's only the most that it could be
  is_new_oil: Bool,            // whether the oil was changed too recently for a wear rate
  wear: Wear?,                 // none if this oil has no known concentration from long enough ago
  checkpoint_wear: Wear?,      // since the latest checkpoint, if that was long enough ago
  recent: Recent?,             // none if this oil has no sample that's too recent for a rate
}

// Wear is measured over at least `shortest`, since the laboratory's scatter would swamp it in less.
pub fn Fill.measure(
  self,
  substance: Str,
  reading: Reading,
  hours: Hours,
  shortest: Interval,
) -> Measurement {
  proved require @has_nothing_after(hours)
  claim never panics

  // The reading keeps its qualifier, and every figure is worked out from its level.
  claim result.reading == reading
  spec ppm = reading.level()

  // Wear is never measured from before this oil went in.
  claim if result.wear is some(wear) { @started <= wear.since <= hours - shortest }
  claim if result.wear is some(wear) { wear.hours_run == hours - wear.since }

  // There's a rate whenever this oil has a known level from long enough ago. It's measured from the
  // latest such reading, or else from the fresh oil.
  spec own = @oil.contents.get(substance) else 0
  claim match @marks_of(substance).last_where(mark => hours - mark.hours >= shortest) {
    some(mark) => result.wear is some(wear)
      and not wear.is_since_change
      and wear.is_since_fall == mark.had_fallen
      and wear.since == mark.hours
      and wear.fits(substance, mark.ppm, @top_ups[mark.top_ups_before..], ppm, hours)
    none => if @started_fresh and hours - @started >= shortest {
      result.wear is some(wear)
        and wear.is_since_change
        and not wear.is_since_fall
        and wear.since == @started
        and wear.fits(substance, own, @top_ups, ppm, hours)
    } else {
      result.wear is none
    }
  }

  // There's also a rate from the latest checkpoint, whenever that's old enough.
  claim match @checkpoint(substance) {
    some(mark) if hours - mark.hours >= shortest => result.checkpoint_wear is some(wear)
      and wear.since == mark.hours
      and wear.since >= @started
      and wear.fits(substance, mark.ppm, @top_ups[mark.top_ups_before..], ppm, hours)
    else => result.checkpoint_wear is none
  }

  // The latest reading that's trusted isn't passed over for being too recent.
  claim match @marks_of(substance).last_where(mark => not mark.had_fallen) {
    some(mark) if hours - mark.hours < shortest => result.recent is some(recent)
      and recent.since == mark.hours
      and (if mark.top_ups_before == @top_ups.size { recent.gain == ppm - mark.ppm })
    else => result.recent is none
  }

  claim result.is_new_oil == (@started_fresh and result.wear is none)

  // What's put down to the oils is between the least and the most that any of them contains.
  claim result.fresh >= own or any top_up in @top_ups { result.fresh >= top_up.brings(substance) }
  claim result.fresh <= own or any top_up in @top_ups { result.fresh <= top_up.brings(substance) }
  claim (result.corrected > 0) == (ppm > result.fresh)

  // Correcting for dilution never lowers a figure.
  claim result.undiluted >= ppm
  claim result.corrected >= max(ppm - result.fresh, 0)

  // No top-up is overlooked. The corrected level of this oil's first sample is at least what each
  // would call for by itself, and if there's only one since an oil change, it's no more than that.
  // Either may be half a hundredth off.
  spec is_first = not @tallies.has(substance)
  spec twice_worn =
    2 * max(ppm.units - result.fresh.units, 0) * (hours.units - @started.units) * 100
  claim if is_first {
    every top_up in @top_ups {
      (2 * result.corrected.units + 1) * top_up.leaves(@started, hours, @capacity) >= twice_worn
    }
  }

  claim if is_first and @started_fresh and @top_ups is [top_up] {
    (2 * result.corrected.units - 1) * top_up.leaves(@started, hours, @capacity) <= twice_worn
  }

  claim if is_first and @started_fresh and hours == @started {
    result.corrected == max(ppm - result.fresh, 0)
  }

  // The first sample of oil of unknown age may hold nothing but wear from before the records began.
  // So its figure without top-ups undoes each top-up in full, apart from rounding.
  claim if is_first
      and not @started_fresh
      and @marks_of(substance).is_empty()
      and ppm > result.fresh {
    every top_up in @top_ups {
      (2 * (result.undiluted.units - own.units) + 1) * top_up.share_left(@capacity)
        >= 2 * (ppm.units - result.fresh.units) * whole
    }
  }

  // Top-ups can't hide what earlier samples found. A later corrected level is what the records
  // began with, even a shortfall, and every step since, as far as that lies between the excess and
  // its undoing in full. If oil of unknown age was topped up before its first sample, it may be
  // more.
  spec least = max(ppm - result.fresh, 0)
  claim if @tallies.get(substance) is some(tally) {
    origin = @origin(substance, @mark_now(ppm, hours))
    steps = i128(tally.steps) + i128(@step(substance, tally.last, ppm, hours))
    total = origin.ppm.units - @fresh_at(substance, origin).units + (steps + 50).floor_div(100)
    bounded = min(max(total, least.units), before_top_ups(least, @top_ups, @capacity).units)
    result.corrected.units >= bounded
      and result.corrected.units <= before_top_ups(least, @top_ups, @capacity).units
      and (if origin.top_ups_before == 0 { result.corrected.units == bounded })
  }

  // The figure without top-ups leaves out nothing that this oil came with or the machine added. And
  // nothing else, such as what a top-up brought, can put it above the reading.
  claim if result.corrected > 0 { result.undiluted >= own + result.corrected }
  claim if result.undiluted > ppm and not result.is_undiluted_a_bound {
    result.undiluted <= own + result.corrected
  }

  // It's only a bound where top-ups have thinned oil of unknown age, and it's too soon to tell when
  // the wear came.
  claim if result.is_undiluted_a_bound {
    not @started_fresh
      and not @top_ups.is_empty()
      and hours > @started
      and (if @marks_of(substance).first() is some(first) {
        hours - first.hours < first.hours - @started and (is_first or first.top_ups_before > 0)
      })
  }

  // Without top-ups, the only correction is to subtract the fresh oil.
  claim if @top_ups.is_empty() {
    result.fresh == own
      and result.corrected == max(ppm - result.fresh, 0)
      and result.undiluted == ppm
  }

  level = reading.level()
  now = @mark_now(level, hours)
  fresh = @fresh_at(substance, now)
  excess = now.excess_over(fresh)
  (least_earlier, most_earlier) = @earlier_wear(substance, level, hours)
  corrected = @corrected(substance, now, excess, least_earlier)
  most = if most_earlier == least_earlier {
    corrected
  } else {
    max(@corrected(substance, now, excess, most_earlier), corrected)
  }

  prove if is_first and not @started_fresh and @marks_of(substance).is_empty() {
    most >= before_top_ups(excess, @top_ups, @capacity)
  }

  Measurement {
    reading,
    fresh,
    corrected,
    undiluted: max(@oil.content(substance) + most - now.shortfall_from(fresh), level),
    is_undiluted_a_bound: most > corrected,
    is_new_oil: @started_fresh and hours - @started < shortest,
    wear: @rate_start(substance, hours, shortest).map(mark => @wear(substance, mark, level, hours)),
    checkpoint_wear: @checkpoint_wear(substance, level, hours, shortest),
    recent: @recent(substance, level, hours, shortest),
  }
}
