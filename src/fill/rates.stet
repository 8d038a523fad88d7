// Wear rates, and which earlier reading each is measured from.
part of fill

pub data Wear {
  since: Hours,
  is_since_change: Bool,        // whether it's measured from the fresh oil or from a sample
  is_since_fall: Bool = false,  // whether that sample had fallen
  gain: PpmChange,              // how far the reading is above what it would be with no wear
  hours_run: Interval,          // by the meter
  hours_kept: Hours,            // how many hours' worth of wear the top-ups left in the sump
  rate: Rate,
}

// Whether top-ups left so little of the wear that its rate is mostly scatter and rounding. The bar
// is only half of `shortest`, so that ordinary top-ups don't spoil a rate over just that interval.
pub fn Wear.is_washed_out(self, shortest: Interval) -> Bool { @hours_kept * 2 < shortest }

// Where a sample's rate starts: the latest mark that's at least `shortest` old, or else the change.
fn Fill.rate_start(self, substance: Str, hours: Hours, shortest: Interval) -> Mark? {
  claim if result is some(mark) { @started <= mark.hours <= hours - shortest }
  claim match @marks_of(substance).last_where(mark => hours - mark.hours >= shortest) {
    some(mark) => result == mark
    none if @started_fresh and hours - @started >= shortest => result == @fresh_mark(substance)
    none => result is none
  }

  cutoff = hours - shortest
  if @marks.get(substance) is some(marks)
      and marks.last_where(m => m.hours <= cutoff) is some(mark) {
    return mark
  }

  if not @started_fresh or @started > cutoff { return none }
  @fresh_mark(substance)
}

fn Fill.checkpoint_wear(
  self,
  substance: Str,
  reading: Ppm,
  hours: Hours,
  shortest: Interval,
) -> Wear? {
  proved require @has_nothing_after(hours)

  mark = try @checkpoint(substance)
  if hours - mark.hours < shortest { return none }
  @wear(substance, mark, reading, hours)
}

fn Fill.wear(self, substance: Str, mark: Mark, reading: Ppm, hours: Hours) -> Wear {
  proved require @has_nothing_after(hours), mark.hours < hours, mark.top_ups_before <= @top_ups.size
  proved require are_in_order(@top_ups[mark.top_ups_before..], mark.hours)
  claim result.fits(substance, mark.ppm, @top_ups[mark.top_ups_before..], reading, hours)

  top_ups = @top_ups[mark.top_ups_before..]
  gain = @gain(substance, mark, reading)
  kept = hours_kept(mark.hours, hours, top_ups, @capacity)
  Wear {
    since: mark.hours,
    is_since_change: mark.is_fresh_oil,
    is_since_fall: mark.had_fallen,
    gain,
    hours_run: hours - mark.hours,
    hours_kept: rounded_hours(kept),
    rate: Rate.units(divide_rounded(gain.units * fine_hours(100).units, kept.units)),
  }
}

// Whether this wear fits a level that went from `start` to `reading` over these top-ups. With none,
// it's the plain rise. Top-ups of oil that's no richer than `start` never make a rise look gentler.
spec fn Wear.fits(
  self,
  substance: Str,
  start: Ppm,
  top_ups: [TopUp],
  reading: Ppm,
  hours: Hours,
) -> Bool {
  rise = reading.units - start.units
  run = hours.units - @since.units

  // How far the rate is above that of the plain rise, scaled so that `run` is half a hundredth.
  faster_by = 2 * (@rate.units * run - rise * 10_000)
  if top_ups.is_empty() {
    @gain.units == rise and @hours_kept.units == run and -run < faster_by <= run
  } else {
    @hours_kept.units <= run
      and (if rise >= 0 and (every top_up in top_ups { top_up.brings(substance) <= start }) {
        @gain.units >= rise and -run < faster_by
      })
  }
}

// How a reading compares with a sample that's too recent for a rate to start from.
pub data Recent { since: Hours, gain: PpmChange }

// A reading that fell is passed over, so that a prompt resample can clear a wrong bottle.
fn Fill.recent(self, substance: Str, reading: Ppm, hours: Hours, shortest: Interval) -> Recent? {
  mark = try (try @marks.get(substance)).last_where(m => not m.had_fallen)
  if hours - mark.hours >= shortest { return none }
  Recent { since: mark.hours, gain: @gain(substance, mark, reading) }
}

// How far a reading is above what a mark would have become with no wear.
fn Fill.gain(self, substance: Str, mark: Mark, reading: Ppm) -> PpmChange {
  proved require mark.top_ups_before <= @top_ups.size

  reading - diluted(mark.ppm, substance, @top_ups[mark.top_ups_before..], @capacity)
}
