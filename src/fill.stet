// The records of one fill of oil, from one oil change to the next. This module's parts work out
// every figure from them. A Fill knows nothing of the one before it, so no figure can reach across
// a change.
//
// Wear is taken to be steady between the two readings that are being compared.
import ./reading { Reading }
import ./units { Concentration, Contents, Hours, Interval, Ppm, PpmChange, Rate, Volume }

part fill/measurement, fill/corrected, fill/rates, fill/unknown_age, fill/dilution, fill/precision

pub data Oil { name: Text, contents: Contents = Map() }

// A substance that an oil doesn't list isn't in it.
fn Oil.content(self, substance: Str) -> Ppm { @contents.get(substance) else 0 }

pub data TopUp { hours: Hours, amount: Volume, oil: Oil }

// A known concentration, from which wear can be measured.
pub data Mark {
  hours: Hours,
  ppm: Ppm,
  top_ups_before: Size,
  is_fresh_oil: Bool,
  had_fallen: Bool = false,  // if so, it may have been the wrong bottle
}

// What later samples may make of a reading.
pub type Standing =
  | trusted
  | doubtful  // it adds a step and may be a checkpoint, but no sample's own rate starts from it
  | fallen    // it may be the wrong bottle, so it only starts rates, until a reading doesn't fall

pub type Fill {
  pub readonly capacity: Volume,
  pub readonly oil: Oil,
  pub readonly started: Hours,
  pub readonly started_fresh: Bool,  // false if the oil was already in use when the records began
  pub readonly top_ups: List<TopUp> = [],
  pub readonly marks: Map<Text, List<Mark>> = Map(),
  pub readonly tallies: Map<Text, Tally> = Map(),     // up to the latest reading that didn't fall
  pub readonly checkpoints: Map<Text, Mark> = Map(),  // the latest reading that became one
}
  claim every _, list in @marks {
    every mark in list { mark.hours >= @started and not mark.is_fresh_oil }
  }

  // A reading that fell never outlasts one that didn't.
  claim every _, list in @marks { has_falls_last(list) }

  // The arithmetic relies on the top-ups being in order, among themselves and around each mark.
  claim are_in_order(@top_ups, @started)
  claim every top_up in @top_ups { top_up.amount < @capacity }
  claim every _, list in @marks {
    every mark in list { mark.is_among(@top_ups) }
  }

  claim every _, tally in @tallies {
    tally.last.hours >= @started and tally.last.is_among(@top_ups) and tally.is_in_range()
  }

  claim every _, mark in @checkpoints { mark.hours >= @started and mark.is_among(@top_ups) }

spec fn has_falls_last(marks: [Mark]) -> Bool {
  every j in 0..marks.size {
    every i in 0..j { marks[j].had_fallen or not marks[i].had_fallen }
  }
}

spec fn Mark.is_among(self, top_ups: [TopUp]) -> Bool {
  @top_ups_before <= top_ups.size
    and (every at in 0..@top_ups_before { top_ups[at].hours <= @hours })
    and every at in @top_ups_before..top_ups.size { @hours <= top_ups[at].hours }
}

spec fn are_in_order(top_ups: [TopUp], from: Hours) -> Bool {
  (every top_up in top_ups { from <= top_up.hours })
    and (every at in 1..top_ups.size { top_ups[at - 1].hours <= top_ups[at].hours })
}

pub fn Fill.new(
  capacity: Volume,
  take oil: Oil,
  started: Hours,
  started_fresh: Bool = true,
) -> Fill {
  claim result.capacity == capacity and identical(result.oil, old oil)
  claim result.started == started and result.started_fresh == started_fresh
  claim result.top_ups.is_empty() and result.marks.is_empty() and result.tallies.is_empty()
  claim result.checkpoints.is_empty()

  Fill { capacity, oil, started, started_fresh }
}

// Whether two fills differ in nothing but their top-ups and readings.
pub spec fn Fill.began_as(self, other: Fill) -> Bool {
  @capacity == other.capacity
    and identical(@oil, other.oil)
    and @started == other.started
    and @started_fresh == other.started_fresh
}

pub spec fn Fill.marks_of(self, substance: Str) -> [Mark] { @marks.get(substance) else [] }

pub spec fn Fill.has_nothing_after(self, hours: Hours) -> Bool {
  @started <= hours
    and (every top_up in @top_ups { top_up.hours <= hours })
    and (every _, list in @marks {
      every mark in list { mark.hours <= hours }
    })
    and (every _, tally in @tallies { tally.last.hours <= hours })
    and (every _, mark in @checkpoints { mark.hours <= hours })
}

pub fn Fill.top_up(edit self, hours: Hours, amount: Volume, take oil: Oil) {
  require amount < @capacity
  proved require @has_nothing_after(hours)

  @top_ups.push(TopUp { hours, amount, oil })
}

// Keeps a reading for later samples of this oil to be measured from, as its standing allows.
pub fn Fill.record(
  edit self,
  substance: Str,
  reading: Ppm,
  hours: Hours,
  shortest: Interval,
  standing: Standing = :trusted,
) {
  require hours >= @started
  proved require @has_nothing_after(hours)

  // It becomes the latest checkpoint, unless it fell or is too soon after the last.
  claim @checkpoint(substance) == match (old self).checkpoint(substance) {
    before if standing == :fallen => before
    some(last) if hours - last.hours < shortest => last
    else => @mark_now(reading, hours)
  }

  mark = Mark { ..@mark_now(reading, hours), had_fallen: standing == :fallen }
  if standing == :fallen {
    @marks.get_or_insert(substance, []).push(mark)
    return
  }

  @tallies[substance] = @tally_to(substance, mark)

  is_too_soon = @checkpoint(substance) is some(last) and hours - last.hours < shortest
  if not is_too_soon { @checkpoints[substance] = mark }

  edit marks = @marks.get_or_insert(substance, [])
  drop_falls(edit marks)
  if standing == :trusted { marks.push(mark) }
}

fn drop_falls(edit marks: List<Mark>) {
  proved require has_falls_last(marks)
  claim marks == (old marks).filter(mark => not mark.had_fallen)

  marks.truncate(marks.partition_point(mark => not mark.had_fallen))
}

// A sample's own rate may start after some of the wear, or so far back as to average it away. So
// rate limits also apply from one checkpoint to the next. This returns the latest.
pub fn Fill.checkpoint(self, substance: Str) -> Mark? {
  // Until a reading has become one, it's the oil change, if that was entered.
  claim (result is none) == (not @started_fresh and not @checkpoints.has(substance))
  claim if result is some(first) and not @checkpoints.has(substance) {
    first.hours == @started
      and first.ppm == (@oil.contents.get(substance) else 0)
      and first.top_ups_before == 0
  }

  if @checkpoints.get(substance) is some(mark) { return mark }
  if @started_fresh { @fresh_mark(substance) } else { none }
}

fn Fill.mark_now(self, reading: Ppm, hours: Hours) -> Mark {
  Mark { hours, ppm: reading, top_ups_before: @top_ups.size, is_fresh_oil: false }
}

fn Fill.fresh_mark(self, substance: Str) -> Mark {
  Mark { hours: @started, ppm: @oil.content(substance), top_ups_before: 0, is_fresh_oil: true }
}

// This oil's earliest known concentration: at its change, or else in its first sample.
fn Fill.origin(self, substance: Str, now: Mark) -> Mark {
  if @started_fresh { @fresh_mark(substance) } else { @marks.get(substance)?.first() else now }
}
