// Corrected levels: what the machine added to the oil, including what top-ups thinned away.
part of fill

// What the machine added to a sump, in hundredths, as it's read and with top-ups undone.
type Excess = Int where 0 <= it <= 100_000_000
type Unthinned = Int where 0 <= it <= 100_000_000 * whole

// How far a mark is above what the oils had brought by then. A shortfall is negative.
fn Fill.above_fresh(self, substance: Str, mark: Mark) -> PpmChange {
  proved require mark.top_ups_before <= @top_ups.size
  claim if mark.top_ups_before == 0 { result == mark.ppm - (@oil.contents.get(substance) else 0) }

  mark.ppm - diluted(@oil.content(substance), substance, @top_ups[..mark.top_ups_before], @capacity)
}

fn Fill.excess(self, substance: Str, mark: Mark) -> Excess {
  proved require mark.top_ups_before <= @top_ups.size

  max(@above_fresh(substance, mark).units, 0)
}

// Returns what a reading's excess of `added` would be with no top-ups, if the oil held `earlier`
// when its records began.
fn Fill.corrected(self, substance: Str, now: Mark, added: Excess, earlier: Unthinned) -> Int {
  proved require @has_nothing_after(now.hours), now.top_ups_before == @top_ups.size

  if not @tallies.has(substance) { return @unthinned(now, added, earlier) }
  origin = @origin(substance, now)
  at_first = @above_fresh(substance, origin).units
  held = if at_first < 0 { at_first } else { @unthinned(origin, at_first, earlier) }
  total = held + (@tally_to(substance, now).added + fine / 2).floor_div(fine)
  Int(total.clamp(added, in_full(added, @top_ups, @capacity)))
}

// What the machine added to this oil from its change, or else its first sample, up to a reading.
// It's the sum of the steps from each reading to the next, in ten-thousandths.
pub data Tally { last: Mark, added: i128 }

// Only top-ups can take a tally far from its reading, which is why it can't overflow.
spec fn Tally.is_in_range(self) -> Bool {
  reach = (@last.top_ups_before + 1) * 2 * max_step
  -reach <= @added - @last.ppm.units * fine <= reach
}

fn Fill.tally_to(self, substance: Str, now: Mark) -> Tally {
  proved require @has_nothing_after(now.hours), now.top_ups_before == @top_ups.size
  claim result.is_in_range()

  before = @tallies.get(substance) else Tally { last: @origin(substance, now), added: 0 }
  Tally { last: now, added: before.added + @step(substance, before.last, now.ppm, now.hours) }
}

// Whether this fill's tally is that of `before`, with one more step that ends at `mark`.
pub spec fn Fill.adds_step(self, before: Fill, substance: Str, mark: Mark) -> Bool {
  tally = @tallies.get(substance) else return false
  earlier = before.tallies.get(substance)
  from = earlier?.last else before.origin(substance, mark)
  before.has_nothing_after(mark.hours)
    and mark.top_ups_before == before.top_ups.size
    and tally.last == mark
    and tally.added == (earlier?.added else 0) + before.step(substance, from, mark.ppm, mark.hours)
}

// The largest gain, if top-ups left the least of the longest run's wear.
const max_step: i128 = 100_000_000_000_000_000_000

// The gain since a mark, corrected as steady wear for the top-ups in between. It's in
// ten-thousandths, so that the rounding of many steps doesn't add up.
fn Fill.step(self, substance: Str, from: Mark, reading: Ppm, hours: Hours) -> i128 {
  proved require @has_nothing_after(hours), from.hours <= hours, from.is_among(@top_ups)
  claim -max_step <= result <= max_step
  claim if from.top_ups_before == @top_ups.size { result == (reading.units - from.ppm.units) * 100 }

  // A gain is scaled up by at least what each top-up would call for by itself, and if there's only
  // one, by just that.
  spec poured = @top_ups[from.top_ups_before..]
  spec gained = reading.units * 100 - finely_diluted(from.ppm, substance, poured, @capacity)
  spec worn = gained * (hours.units - from.hours.units) * 100
  claim if gained >= 0 {
    result >= gained and every top_up in poured {
      (result + 1) * top_up.leaves(from.hours, hours, @capacity) >= worn
    }
  }

  claim if hours == from.hours {
    result == gained
  } else if poured is [top_up] {
    left = top_up.leaves(from.hours, hours, @capacity)
    (result - 1) * left < worn < (result + 1) * left
  }

  top_ups = @top_ups[from.top_ups_before..]
  gain = reading.units * fine - finely_diluted(from.ppm, substance, top_ups, @capacity)
  run = (hours.units - from.hours.units) * fine
  kept = hours_kept(from.hours, hours, top_ups, @capacity)
  if kept == 0 { gain } else { i128(gain) * run / kept }
}
