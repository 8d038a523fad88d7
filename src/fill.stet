// One fill of oil, from one oil change to the next. All arithmetic on concentrations is here, and a
// Fill knows nothing of the one before it, so none of it can reach across a change.
//
// Wear is taken to be steady between the two readings that are being compared.
import ./reading { Reading }
import ./units { Concentration, Contents, Hours, Interval, Ppm, PpmChange, Rate, Volume }

part fill/dilution, fill/unknown_age

pub data Oil { name: Text, contents: Contents = Map() }

// A substance that an oil doesn't list isn't in it.
fn Oil.content(self, substance: Str) -> Ppm { @contents.get(substance) else 0 }

pub data TopUp { hours: Hours, amount: Volume, oil: Oil }

// A known concentration, from which wear can be measured.
pub data Mark {
  hours: Hours,
  ppm: Ppm,
  top_ups_before: Size,
  is_fresh_oil: Bool,
  had_fallen: Bool = false,  // if so, it may have been the wrong bottle
}

// What later samples may make of a reading.
pub type Standing =
  | trusted
  | doubtful  // it counts toward their corrected levels, but no rate starts from it
  | fallen    // it may be the wrong bottle, so it only starts rates, until a reading doesn't fall

// What the machine added to this oil from its change, or else its first sample, up to a reading.
// It's the sum of the steps from each reading to the next, in ten-thousandths.
pub data Tally { last: Mark, added: i128 }

pub type Fill {
  pub readonly capacity: Volume,
  pub readonly oil: Oil,
  pub readonly started: Hours,
  pub readonly started_fresh: Bool,  // false if the oil was already in use when the records began
  pub readonly top_ups: List<TopUp> = [],
  pub readonly marks: Map<Text, List<Mark>> = Map(),
  pub readonly tallies: Map<Text, Tally> = Map(),     // up to the latest reading that didn't fall
  pub readonly checkpoints: Map<Text, Mark> = Map(),  // the latest reading that became one
}
  claim every _, list in @marks {
    every mark in list { mark.hours >= @started and not mark.is_fresh_oil }
  }

  // A reading that fell never outlasts one that didn't.
  claim every _, list in @marks { has_falls_last(list) }

  // The arithmetic relies on the top-ups being in order, among themselves and around each mark.
  claim are_in_order(@top_ups, @started)
  claim every top_up in @top_ups { top_up.amount < @capacity }
  claim every _, list in @marks {
    every mark in list { mark.is_among(@top_ups) }
  }

  claim every _, tally in @tallies {
    tally.last.hours >= @started and tally.last.is_among(@top_ups) and tally.is_in_range()
  }

  claim every _, mark in @checkpoints { mark.hours >= @started and mark.is_among(@top_ups) }

spec fn has_falls_last(marks: [Mark]) -> Bool {
  every j in 0..marks.size {
    every i in 0..j { marks[j].had_fallen or not marks[i].had_fallen }
  }
}

spec fn Mark.is_among(self, top_ups: [TopUp]) -> Bool {
  @top_ups_before <= top_ups.size
    and (every at in 0..@top_ups_before { top_ups[at].hours <= @hours })
    and every at in @top_ups_before..top_ups.size { @hours <= top_ups[at].hours }
}

// Only top-ups can take a tally far from its reading, which is why it can't overflow.
spec fn Tally.is_in_range(self) -> Bool {
  reach = (@last.top_ups_before + 1) * 2 * max_step
  -reach <= @added - @last.ppm.units * fine <= reach
}

spec fn are_in_order(top_ups: [TopUp], from: Hours) -> Bool {
  (every top_up in top_ups { from <= top_up.hours })
    and (every at in 1..top_ups.size { top_ups[at - 1].hours <= top_ups[at].hours })
}

pub data Measurement {
  reading: Reading,            // as the laboratory gave it
  fresh: Ppm,                  // what the fill and its top-ups brought with them
  corrected: Concentration,    // what the machine added, including what top-ups thinned away
  undiluted: Concentration,    // what it would read with no top-ups, or the reading if that's more
  is_undiluted_a_bound: Bool,  // whether that's only the most that it could be
  is_new_oil: Bool,            // whether the oil was changed too recently for a wear rate
  wear: Wear?,                 // none if this oil has no known concentration from long enough ago
  checkpoint_wear: Wear?,      // since the latest checkpoint, if that was long enough ago
  recent: Recent?,             // none if this oil has no sample that's too recent for a rate
}

// How a reading compares with a sample that's too recent for a rate to start from.
pub data Recent { since: Hours, gain: PpmChange }

pub data Wear {
  since: Hours,
  is_since_change: Bool,        // whether it's measured from the fresh oil or from a sample
  is_since_fall: Bool = false,  // whether that sample had fallen
  gain: PpmChange,              // how far the reading is above what it would be with no wear
  hours_run: Interval,          // by the meter
  hours_kept: Hours,            // how many hours' worth of wear the top-ups left in the sump
  rate: Rate,
}

// Whether top-ups left so little of the wear that its rate is mostly scatter and rounding. The bar
// is only half of `shortest`, so that ordinary top-ups don't spoil a rate over just that interval.
pub fn Wear.is_washed_out(self, shortest: Interval) -> Bool { @hours_kept * 2 < shortest }

pub fn Fill.new(
  capacity: Volume,
  take oil: Oil,
  started: Hours,
  started_fresh: Bool = true,
) -> Fill {
  claim result.capacity == capacity and identical(result.oil, old oil)
  claim result.started == started and result.started_fresh == started_fresh
  claim result.top_ups.is_empty() and result.marks.is_empty() and result.tallies.is_empty()
  claim result.checkpoints.is_empty()

  Fill { capacity, oil, started, started_fresh }
}

// Whether two fills differ in nothing but their top-ups and readings.
pub spec fn Fill.began_as(self, other: Fill) -> Bool {
  @capacity == other.capacity
    and identical(@oil, other.oil)
    and @started == other.started
    and @started_fresh == other.started_fresh
}

pub spec fn Fill.marks_of(self, substance: Str) -> [Mark] { @marks.get(substance) else [] }

pub spec fn Fill.has_nothing_after(self, hours: Hours) -> Bool {
  @started <= hours
    and (every top_up in @top_ups { top_up.hours <= hours })
    and (every _, list in @marks {
      every mark in list { mark.hours <= hours }
    })
    and (every _, tally in @tallies { tally.last.hours <= hours })
    and (every _, mark in @checkpoints { mark.hours <= hours })
}

pub fn Fill.top_up(edit self, hours: Hours, amount: Volume, take oil: Oil) {
  require amount < @capacity
  proved require @has_nothing_after(hours)

  @top_ups.push(TopUp { hours, amount, oil })
}

// Keeps a reading for later samples of this oil to be measured from.
pub fn Fill.record(
  edit self,
  substance: Str,
  reading: Ppm,
  hours: Hours,
  standing: Standing = :trusted,
) {
  require hours >= @started
  proved require @has_nothing_after(hours)

  mark = Mark { ..@mark_now(reading, hours), had_fallen: standing == :fallen }
  if standing != :fallen { @tallies[substance] = @tally_to(substance, mark) }
  edit marks = @marks.get_or_insert(substance, [])
  if standing != :fallen { drop_falls(edit marks) }
  if standing != :doubtful { marks.push(mark) }
}

fn drop_falls(edit marks: List<Mark>) {
  proved require has_falls_last(marks)
  claim marks == (old marks).filter(mark => not mark.had_fallen)

  marks.truncate(marks.partition_point(mark => not mark.had_fallen))
}

// Whether this fill's tally is that of `before`, with one more step that ends at `mark`.
pub spec fn Fill.adds_step(self, before: Fill, substance: Str, mark: Mark) -> Bool {
  tally = @tallies.get(substance) else return false
  earlier = before.tallies.get(substance)
  from = earlier?.last else before.origin(substance, mark)
  before.has_nothing_after(mark.hours)
    and mark.top_ups_before == before.top_ups.size
    and tally.last == mark
    and tally.added == (earlier?.added else 0) + before.step(substance, from, mark.ppm, mark.hours)
}

// A sample's own rate may start after some of the wear, or so far back as to average it away. So
// rate limits also apply from one checkpoint to the next. This returns the latest.
pub fn Fill.checkpoint(self, substance: Str) -> Mark? {
  // Until a reading has become one, it's the oil change, if that was entered.
  claim (result is none) == (not @started_fresh and not @checkpoints.has(substance))
  claim if result is some(first) and not @checkpoints.has(substance) {
    first.hours == @started
      and first.ppm == (@oil.contents.get(substance) else 0)
      and first.top_ups_before == 0
  }

  if @checkpoints.get(substance) is some(mark) { return mark }
  if @started_fresh { @fresh_mark(substance) } else { none }
}

// Makes a reading the latest checkpoint, unless it's too soon after the last.
pub fn Fill.advance_checkpoint(
  edit self,
  substance: Str,
  reading: Ppm,
  hours: Hours,
  shortest: Interval,
) {
  proved require @has_nothing_after(hours)

  if @checkpoint(substance) is some(last) and hours - last.hours < shortest { return }
  @checkpoints[substance] = @mark_now(reading, hours)
}

// Wear is measured over at least `shortest`, since the laboratory's scatter would swamp it in less.
pub fn Fill.measure(
  self,
  substance: Str,
  reading: Reading,
  hours: Hours,
  shortest: Interval,
) -> Measurement {
  proved require @has_nothing_after(hours)
  claim never panics

  // The reading keeps its qualifier, and every figure is worked out from its level.
  claim result.reading == reading
  spec ppm = reading.level()

  // Wear is never measured from before this oil went in.
  claim if result.wear is some(wear) { @started <= wear.since <= hours - shortest }
  claim if result.wear is some(wear) { wear.hours_run == hours - wear.since }

  // There's a rate whenever this oil has a known level from long enough ago. It's measured from the
  // latest such reading, or else from the fresh oil.
  spec own = @oil.contents.get(substance) else 0
  claim match @marks_of(substance).last_where(mark => hours - mark.hours >= shortest) {
    some(mark) => result.wear is some(wear)
      and not wear.is_since_change
      and wear.is_since_fall == mark.had_fallen
      and wear.since == mark.hours
      and wear.fits(substance, mark.ppm, @top_ups[mark.top_ups_before..], ppm, hours)
    none => if @started_fresh and hours - @started >= shortest {
      result.wear is some(wear)
        and wear.is_since_change
        and not wear.is_since_fall
        and wear.since == @started
        and wear.fits(substance, own, @top_ups, ppm, hours)
    } else {
      result.wear is none
    }
  }

  // There's also a rate from the latest checkpoint, whenever that's old enough.
  claim match @checkpoint(substance) {
    some(mark) if hours - mark.hours >= shortest => result.checkpoint_wear is some(wear)
      and wear.since == mark.hours
      and wear.since >= @started
      and wear.fits(substance, mark.ppm, @top_ups[mark.top_ups_before..], ppm, hours)
    else => result.checkpoint_wear is none
  }

  // The latest reading that's trusted isn't passed over for being too recent.
  claim match @marks_of(substance).last_where(mark => not mark.had_fallen) {
    some(mark) if hours - mark.hours < shortest => result.recent is some(recent)
      and recent.since == mark.hours
      and (if mark.top_ups_before == @top_ups.size { recent.gain == ppm - mark.ppm })
    else => result.recent is none
  }

  claim result.is_new_oil == (@started_fresh and result.wear is none)

  // What's put down to the oils is between the least and the most that any of them contains.
  claim result.fresh >= own or any top_up in @top_ups { result.fresh >= top_up.brings(substance) }
  claim result.fresh <= own or any top_up in @top_ups { result.fresh <= top_up.brings(substance) }
  claim (result.corrected > 0) == (ppm > result.fresh)

  // Correcting for dilution never lowers a figure.
  claim result.undiluted >= ppm
  claim result.corrected >= max(ppm - result.fresh, 0)

  // No top-up is overlooked. The corrected level of this oil's first sample is at least what each
  // would call for by itself, and if there's only one since an oil change, it's no more than that.
  // Either may be half a hundredth off.
  spec is_first = not @tallies.has(substance)
  spec twice_worn =
    2 * max(ppm.units - result.fresh.units, 0) * (hours.units - @started.units) * 100
  claim if is_first {
    every top_up in @top_ups {
      (2 * result.corrected.units + 1) * top_up.leaves(@started, hours, @capacity) >= twice_worn
    }
  }

  claim if is_first and @started_fresh and @top_ups is [top_up] {
    (2 * result.corrected.units - 1) * top_up.leaves(@started, hours, @capacity) <= twice_worn
  }

  claim if is_first and @started_fresh and hours == @started {
    result.corrected == max(ppm - result.fresh, 0)
  }

  // The first sample of oil of unknown age may hold nothing but wear from before the records began.
  // So its figure without top-ups undoes each top-up in full, apart from rounding.
  claim if is_first
      and not @started_fresh
      and @marks_of(substance).is_empty()
      and ppm > result.fresh {
    every top_up in @top_ups {
      (2 * (result.undiluted.units - own.units) + 1) * top_up.share_left(@capacity)
        >= 2 * (ppm.units - result.fresh.units) * whole
    }
  }

  // Top-ups can't hide what earlier samples found. A later corrected level is what the records
  // began with, even a shortfall, and every step since, as far as that lies between the excess and
  // its undoing in full. If oil of unknown age was topped up before its first sample, it may be
  // more.
  spec excess = max(ppm.units - result.fresh.units, 0)
  claim if @tallies.get(substance) is some(tally) {
    origin = @origin(substance, @mark_now(ppm, hours))
    steps = tally.added + @step(substance, tally.last, ppm, hours)
    total = @above_fresh(substance, origin).units + (steps + 50).floor_div(100)
    bounded = min(max(total, excess), in_full(excess, @top_ups, @capacity))
    result.corrected.units >= bounded
      and result.corrected.units <= in_full(excess, @top_ups, @capacity)
      and (if origin.top_ups_before == 0 { result.corrected.units == bounded })
  }

  // The figure without top-ups leaves out nothing that this oil came with or the machine added. And
  // nothing else, such as what a top-up brought, can put it above the reading.
  claim if result.corrected > 0 { result.undiluted >= own + result.corrected }
  claim if result.undiluted > ppm and not result.is_undiluted_a_bound {
    result.undiluted <= own + result.corrected
  }

  // It's only a bound where top-ups have thinned oil of unknown age, and it's too soon to tell when
  // the wear came.
  claim if result.is_undiluted_a_bound {
    not @started_fresh
      and not @top_ups.is_empty()
      and hours > @started
      and (if @marks_of(substance).first() is some(first) {
        hours - first.hours < first.hours - @started and (is_first or first.top_ups_before > 0)
      })
  }

  // Without top-ups, the only correction is to subtract the fresh oil.
  claim if @top_ups.is_empty() {
    result.fresh == own
      and result.corrected == max(ppm - result.fresh, 0)
      and result.undiluted == ppm
  }

  level = reading.level()
  filled_with = @oil.content(substance)
  fresh = diluted(filled_with, substance, @top_ups, @capacity)
  added = max(level.units - fresh.units, 0)
  shortfall = max(fresh.units - level.units, 0)
  now = @mark_now(level, hours)
  (least_earlier, most_earlier) = @earlier_wear(substance, level, hours)
  corrected = @corrected(substance, now, added, least_earlier)
  most = if most_earlier == least_earlier {
    corrected
  } else {
    max(@corrected(substance, now, added, most_earlier), corrected)
  }

  prove if is_first and not @started_fresh and @marks_of(substance).is_empty() {
    most >= in_full(added, @top_ups, @capacity)
  }

  Measurement {
    reading,
    fresh,
    corrected: Concentration.units(corrected),
    undiluted: Concentration.units(max(filled_with.units + most - shortfall, level.units)),
    is_undiluted_a_bound: most > corrected,
    is_new_oil: @started_fresh and hours - @started < shortest,
    wear: @rate_start(substance, hours, shortest).map(mark => @wear(substance, mark, level, hours)),
    checkpoint_wear: @checkpoint_wear(substance, level, hours, shortest),
    recent: @recent(substance, level, hours, shortest),
  }
}

// Whether this wear fits a level that went from `start` to `reading` over these top-ups. With none,
// it's the plain rise. Top-ups of oil that's no richer than `start` never make a rise look gentler.
spec fn Wear.fits(
  self,
  substance: Str,
  start: Ppm,
  top_ups: [TopUp],
  reading: Ppm,
  hours: Hours,
) -> Bool {
  rise = reading.units - start.units
  run = hours.units - @since.units

  // How far the rate is above that of the plain rise, scaled so that `run` is half a hundredth.
  excess = 2 * (@rate.units * run - rise * 10_000)
  if top_ups.is_empty() {
    @gain.units == rise and @hours_kept.units == run and -run < excess <= run
  } else {
    @hours_kept.units <= run
      and (if rise >= 0 and (every top_up in top_ups { top_up.brings(substance) <= start }) {
        @gain.units >= rise and -run < excess
      })
  }
}

// What the machine added to a sump, in hundredths, as it's read and with top-ups undone.
type Excess = Int where 0 <= it <= 100_000_000
type Unthinned = Int where 0 <= it <= 100_000_000 * whole

fn Fill.mark_now(self, reading: Ppm, hours: Hours) -> Mark {
  Mark { hours, ppm: reading, top_ups_before: @top_ups.size, is_fresh_oil: false }
}

fn Fill.fresh_mark(self, substance: Str) -> Mark {
  Mark { hours: @started, ppm: @oil.content(substance), top_ups_before: 0, is_fresh_oil: true }
}

// This oil's earliest known concentration: at its change, or else in its first sample.
fn Fill.origin(self, substance: Str, now: Mark) -> Mark {
  if @started_fresh { @fresh_mark(substance) } else { @marks.get(substance)?.first() else now }
}

// How far a mark is above what the oils had brought by then. A shortfall is negative.
fn Fill.above_fresh(self, substance: Str, mark: Mark) -> PpmChange {
  proved require mark.top_ups_before <= @top_ups.size
  claim if mark.top_ups_before == 0 { result == mark.ppm - (@oil.contents.get(substance) else 0) }

  mark.ppm - diluted(@oil.content(substance), substance, @top_ups[..mark.top_ups_before], @capacity)
}

fn Fill.excess(self, substance: Str, mark: Mark) -> Excess {
  proved require mark.top_ups_before <= @top_ups.size

  max(@above_fresh(substance, mark).units, 0)
}

// Returns what a reading's excess of `added` would be with no top-ups, if the oil held `earlier`
// when its records began.
fn Fill.corrected(self, substance: Str, now: Mark, added: Excess, earlier: Unthinned) -> Int {
  proved require @has_nothing_after(now.hours), now.top_ups_before == @top_ups.size

  if not @tallies.has(substance) { return @unthinned(now, added, earlier) }
  origin = @origin(substance, now)
  at_first = @above_fresh(substance, origin).units
  held = if at_first < 0 { at_first } else { @unthinned(origin, at_first, earlier) }
  total = held + (@tally_to(substance, now).added + fine / 2).floor_div(fine)
  Int(total.clamp(added, in_full(added, @top_ups, @capacity)))
}

fn Fill.tally_to(self, substance: Str, now: Mark) -> Tally {
  proved require @has_nothing_after(now.hours), now.top_ups_before == @top_ups.size
  claim result.is_in_range()

  before = @tallies.get(substance) else Tally { last: @origin(substance, now), added: 0 }
  Tally { last: now, added: before.added + @step(substance, before.last, now.ppm, now.hours) }
}

// The largest gain, if top-ups left the least of the longest run's wear.
const max_step: i128 = 100_000_000_000_000_000_000

// The gain since a mark, corrected as steady wear for the top-ups in between. It's in
// ten-thousandths, so that the rounding of many steps doesn't add up.
fn Fill.step(self, substance: Str, from: Mark, reading: Ppm, hours: Hours) -> i128 {
  proved require @has_nothing_after(hours), from.hours <= hours, from.is_among(@top_ups)
  claim -max_step <= result <= max_step
  claim if from.top_ups_before == @top_ups.size { result == (reading.units - from.ppm.units) * 100 }

  // A gain is scaled up by at least what each top-up would call for by itself, and if there's only
  // one, by just that.
  spec poured = @top_ups[from.top_ups_before..]
  spec gained = reading.units * 100 - finely_diluted(from.ppm, substance, poured, @capacity)
  spec worn = gained * (hours.units - from.hours.units) * 100
  claim if gained >= 0 {
    result >= gained and every top_up in poured {
      (result + 1) * top_up.leaves(from.hours, hours, @capacity) >= worn
    }
  }

  claim if hours == from.hours {
    result == gained
  } else if poured is [top_up] {
    left = top_up.leaves(from.hours, hours, @capacity)
    (result - 1) * left < worn < (result + 1) * left
  }

  top_ups = @top_ups[from.top_ups_before..]
  gain = reading.units * fine - finely_diluted(from.ppm, substance, top_ups, @capacity)
  run = (hours.units - from.hours.units) * fine
  kept = hours_kept(from.hours, hours, top_ups, @capacity)
  if kept == 0 { gain } else { i128(gain) * run / kept }
}

// Where a sample's rate starts: the latest mark that's at least `shortest` old, or else the change.
fn Fill.rate_start(self, substance: Str, hours: Hours, shortest: Interval) -> Mark? {
  claim if result is some(mark) { @started <= mark.hours <= hours - shortest }
  claim match @marks_of(substance).last_where(mark => hours - mark.hours >= shortest) {
    some(mark) => result == mark
    none if @started_fresh and hours - @started >= shortest => result == @fresh_mark(substance)
    none => result is none
  }

  cutoff = hours - shortest
  if @marks.get(substance) is some(marks)
      and marks.last_where(m => m.hours <= cutoff) is some(mark) {
    return mark
  }

  if not @started_fresh or @started > cutoff { return none }
  @fresh_mark(substance)
}

fn Fill.checkpoint_wear(
  self,
  substance: Str,
  reading: Ppm,
  hours: Hours,
  shortest: Interval,
) -> Wear? {
  proved require @has_nothing_after(hours)

  mark = try @checkpoint(substance)
  if hours - mark.hours < shortest { return none }
  @wear(substance, mark, reading, hours)
}

// A reading that fell is passed over, so that a prompt resample can clear a wrong bottle.
fn Fill.recent(self, substance: Str, reading: Ppm, hours: Hours, shortest: Interval) -> Recent? {
  mark = try (try @marks.get(substance)).last_where(m => not m.had_fallen)
  if hours - mark.hours >= shortest { return none }
  Recent { since: mark.hours, gain: @gain(substance, mark, reading) }
}

// How far a reading is above what a mark would have become with no wear.
fn Fill.gain(self, substance: Str, mark: Mark, reading: Ppm) -> PpmChange {
  proved require mark.top_ups_before <= @top_ups.size

  reading - diluted(mark.ppm, substance, @top_ups[mark.top_ups_before..], @capacity)
}

fn Fill.wear(self, substance: Str, mark: Mark, reading: Ppm, hours: Hours) -> Wear {
  proved require @has_nothing_after(hours), mark.hours < hours, mark.top_ups_before <= @top_ups.size
  proved require are_in_order(@top_ups[mark.top_ups_before..], mark.hours)
  claim result.fits(substance, mark.ppm, @top_ups[mark.top_ups_before..], reading, hours)

  top_ups = @top_ups[mark.top_ups_before..]
  gain = @gain(substance, mark, reading)
  kept = hours_kept(mark.hours, hours, top_ups, @capacity)
  Wear {
    since: mark.hours,
    is_since_change: mark.is_fresh_oil,
    is_since_fall: mark.had_fallen,
    gain,
    hours_run: hours - mark.hours,
    hours_kept: Hours.units(divide_rounded(kept, fine)),
    rate: Rate.units(divide_rounded(gain.units * Hours(100).units * fine, kept)),
  }
}
