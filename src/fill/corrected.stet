// Corrected levels: what the machine added to the oil, including what top-ups thinned away.
part of fill

// The "fresh oil" figure: what this fill and its top-ups had brought with them by a mark.
fn Fill.fresh_at(self, substance: Str, mark: Mark) -> Ppm {
  proved require mark.top_ups_before <= @top_ups.size
  claim if mark.top_ups_before == 0 { result == (@oil.contents.get(substance) else 0) }

  diluted(@oil.content(substance), substance, @top_ups[..mark.top_ups_before], @capacity)
}

// A reading's excess is how far it's above its "fresh oil" figure.
fn Mark.excess_over(self, fresh: Ppm) -> Ppm { max(@ppm - fresh, 0) }

fn Mark.shortfall_from(self, fresh: Ppm) -> Ppm { max(fresh - @ppm, 0) }

// Returns what a reading's excess would be with no top-ups, if the oil held `earlier` of wear when
// its records began.
fn Fill.corrected(
  self,
  substance: Str,
  now: Mark,
  excess: Ppm,
  earlier: BeforeTopUps,
) -> Concentration {
  proved require @has_nothing_after(now.hours), now.top_ups_before == @top_ups.size

  if not @tallies.has(substance) { return @first_corrected(now, excess, earlier) }
  origin = @origin(substance, now)
  fresh = @fresh_at(substance, origin)
  at_origin = if origin.ppm < fresh {
    -origin.shortfall_from(fresh)
  } else {
    @first_corrected(origin, origin.excess_over(fresh), earlier)
  }

  total = step_sum(at_origin) + @tally_to(substance, now).steps
  total.rounded_within(excess, before_top_ups(excess, @top_ups, @capacity))
}

// What the machine added to this oil from its change, or else its first sample, up to a reading.
// It's the sum of the steps from each reading to the next.
pub data Tally { last: Mark, steps: StepSum }

// Only top-ups can take a tally far from its reading, which is why it can't overflow.
spec fn Tally.is_in_range(self) -> Bool {
  reach = (@last.top_ups_before + 1) * 2 * max_step
  -reach <= i128(@steps) - @last.ppm.units * fine <= reach
}

fn Fill.tally_to(self, substance: Str, now: Mark) -> Tally {
  proved require @has_nothing_after(now.hours), now.top_ups_before == @top_ups.size
  claim result.is_in_range()

  before = @tallies.get(substance) else Tally { last: @origin(substance, now), steps: 0 }
  Tally { last: now, steps: before.steps + @step(substance, before.last, now.ppm, now.hours) }
}

// Whether this fill's tally is that of `before`, with one more step that ends at `mark`.
pub spec fn Fill.adds_step(self, before: Fill, substance: Str, mark: Mark) -> Bool {
  tally = @tallies.get(substance) else return false
  earlier = before.tallies.get(substance)
  from = earlier?.last else before.origin(substance, mark)
  before.has_nothing_after(mark.hours)
    and mark.top_ups_before == before.top_ups.size
    and tally.last == mark
    and tally.steps == (earlier?.steps else 0) + before.step(substance, from, mark.ppm, mark.hours)
}

// The largest gain, if top-ups left the least of the longest run's wear.
const max_step: i128 = 100_000_000_000_000_000_000

// The gain since a mark, corrected as steady wear for the top-ups in between.
fn Fill.step(self, substance: Str, from: Mark, reading: Ppm, hours: Hours) -> StepSum {
  proved require @has_nothing_after(hours), from.hours <= hours, from.is_among(@top_ups)
  claim -max_step <= i128(result) <= max_step
  claim if from.top_ups_before == @top_ups.size {
    i128(result) == (reading.units - from.ppm.units) * 100
  }

  // A gain is scaled up by at least what each top-up would call for by itself, and if there's only
  // one, by just that.
  spec poured = @top_ups[from.top_ups_before..]
  spec gained = reading.units * 100 - finely_diluted(from.ppm, substance, poured, @capacity).units
  spec worn = gained * (hours.units - from.hours.units) * 100
  claim if gained >= 0 {
    i128(result) >= gained and every top_up in poured {
      (i128(result) + 1) * top_up.leaves(from.hours, hours, @capacity) >= worn
    }
  }

  claim if hours == from.hours {
    i128(result) == gained
  } else if poured is [top_up] {
    left = top_up.leaves(from.hours, hours, @capacity)
    (i128(result) - 1) * left < worn < (i128(result) + 1) * left
  }

  top_ups = @top_ups[from.top_ups_before..]
  gain = fine_ppm(reading) - finely_diluted(from.ppm, substance, top_ups, @capacity)
  run = fine_hours(hours - from.hours)
  kept = hours_kept(from.hours, hours, top_ups, @capacity)
  StepSum(if kept == 0 { i128(gain.units) } else { i128(gain.units) * run.units / kept.units })
}
