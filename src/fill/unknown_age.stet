// Estimates for oil that was already in use when its records began. Top-ups thin the wear from
// before then more than later wear, so it matters how much of a first sample is which.
part of fill

// Returns the least and the most that the machine can have added to this oil before its records
// began. That's what the first sample held, less the wear since the records began.
fn Fill.earlier_wear(
  self,
  substance: Str,
  reading: Ppm,
  hours: Hours,
) -> (BeforeTopUps, BeforeTopUps) {
  proved require @has_nothing_after(hours)

  if @started_fresh { return (0, 0) }
  first = @origin(substance, @mark_now(reading, hours))
  before = @top_ups[..first.top_ups_before]
  after = @top_ups[first.top_ups_before..]
  excess = first.excess_over(@fresh_at(substance, first))
  most = before_top_ups(excess, before, @capacity)
  if first.hours == @started { return (most, most) }

  // Stretching a rate over more hours than it was measured over would magnify the scatter.
  if hours - first.hours < first.hours - @started { return (0, most) }
  gain = max(@gain(substance, first, reading), 0)
  on_record = steady_wear(
    hours_kept(@started, first.hours, before, @capacity),
    gain,
    measured_over: hours_kept(first.hours, hours, after, @capacity),
  )
  earlier = before_top_ups(max(excess - on_record, 0), before, @capacity)
  (earlier, earlier)
}

// Returns what the excess in this oil's first reading would be with no top-ups. The oil
// held `earlier` when its records began, which every top-up has thinned. The rest came steadily.
fn Fill.first_corrected(self, first: Mark, excess: Ppm, earlier: BeforeTopUps) -> Concentration {
  proved require first.hours >= @started, first.is_among(@top_ups)
  claim result >= excess
  claim if first.top_ups_before == 0 { result == excess }
  claim every top_up in @top_ups[..first.top_ups_before] {
    (2 * result.units + 1) * top_up.leaves(@started, first.hours, @capacity)
      >= 2 * excess.units * (first.hours.units - @started.units) * 100
  }

  top_ups = @top_ups[..first.top_ups_before]
  run = fine_hours(first.hours - @started)
  kept = hours_kept(@started, first.hours, top_ups, @capacity)
  if_all_later = steady_wear(run, excess, measured_over: kept)
  if earlier == 0 { return if_all_later }

  // If the reading has fallen, it may not hold all the earlier wear.
  still_shown = min(earlier, before_top_ups(excess, top_ups, @capacity))
  share = share_kept(top_ups, @capacity)
  thinned_to = Concentration.units(divide_rounded(still_shown.units * share, whole))
  later = steady_wear(run, max(excess - thinned_to, 0), measured_over: kept)

  // Earlier wear is thinned the most, so only rounding could make the first of these the smaller.
  max(still_shown + later, if_all_later)
}

// Returns a level that no reading of up to `bound` would be corrected above, apart from rounding.
pub fn Fill.ceiling(self, substance: Str, bound: Ppm, hours: Hours) -> Concentration {
  proved require @has_nothing_after(hours)

  now = @mark_now(bound, hours)
  excess = now.excess_over(@fresh_at(substance, now))
  at_bound = @corrected(substance, now, excess, @earlier_wear(substance, bound, hours).0)
  first = @origin(substance, now)
  if first.top_ups_before == 0 { return at_bound }

  // A lower reading puts more of the first sample's wear before those top-ups, and so may be
  // corrected to more. That goes no further than a reading that has gained nothing since. It's
  // given the excess of `bound`, since no lower reading has higher bounds on its corrected level.
  unworn = min(diluted(first.ppm, substance, @top_ups[first.top_ups_before..], @capacity), bound)
  (earlier, _) = @earlier_wear(substance, unworn, hours)
  at_peak = @corrected(substance, @mark_now(unworn, hours), excess, earlier)
  max(at_bound, at_peak)
}
