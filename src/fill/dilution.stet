// The arithmetic of top-ups, which needs none of a fill's records.
//
// The sump is taken to be well mixed. A top-up replaces lost oil, which took its share of every
// substance with it.
part of fill

spec fn TopUp.brings(self, substance: Str) -> Ppm { @oil.contents.get(substance) else 0 }

// Returns what a concentration becomes after these top-ups, if the machine adds nothing.
fn diluted(start: Ppm, substance: Str, top_ups: [TopUp], capacity: Volume) -> Ppm {
  proved require every top_up in top_ups { top_up.amount < capacity }
  claim if top_ups.is_empty() { result == start }
  claim result >= start or any top_up in top_ups { result >= top_up.brings(substance) }
  claim result <= start or any top_up in top_ups { result <= top_up.brings(substance) }

  rounded_ppm(finely_diluted(start, substance, top_ups, capacity))
}

// The same, before it's rounded.
fn finely_diluted(start: Ppm, substance: Str, top_ups: [TopUp], capacity: Volume) -> FinePpm {
  proved require every top_up in top_ups { top_up.amount < capacity }

  var level: FinePpm = fine_ppm(start)
  for top_up in top_ups {
    stayed = level.units * (capacity.units - top_up.amount.units)
    poured = fine_ppm(top_up.oil.content(substance)).units * top_up.amount.units
    level = FineConcentration.units(divide_rounded(stayed + poured, capacity.units))
  }

  level
}

// How much of the running between two meter readings has its wear left in the sump, if this is the
// only top-up. It's in ten-thousandths of an hour, rounded up.
spec fn TopUp.leaves(self, from: Hours, to: Hours, capacity: Volume) -> Int {
  (to.units - from.units) * 100 - (@hours.units - from.units) * 100 * @amount.units / capacity.units
}

// Returns how many hours' worth of the wear between two meter readings is still in the sump. It's
// rounded up, so it's only zero if no time has passed.
fn hours_kept(from: Hours, to: Hours, top_ups: [TopUp], capacity: Volume) -> FineHours {
  proved require from <= to, are_in_order(top_ups, from)
  proved require every top_up in top_ups { top_up.hours <= to and top_up.amount < capacity }
  claim (result == 0) == (to == from)
  claim result.units <= (to.units - from.units) * fine
  claim every top_up in top_ups { result.units <= top_up.leaves(from, to, capacity) }
  claim if top_ups is [top_up] { result.units == top_up.leaves(from, to, capacity) }
  claim if top_ups.is_empty() { result.units == (to.units - from.units) * fine }

  var kept: FineHours = 0, at = from
  for index, top_up in top_ups {
    invariant kept.units <= (at.units - from.units) * fine
    invariant every done in top_ups[..index] { kept.units <= done.leaves(from, at, capacity) }

    before: FineHours = kept + fine_hours(top_up.hours - at)
    kept = top_up.hours_left(before, capacity)
    prove kept.units <= top_up.leaves(from, top_up.hours, capacity) by {
      more_leaves_more(top_up, before.units, (top_up.hours.units - from.units) * 100, capacity)
    }

    at = top_up.hours
  }

  kept + fine_hours(to - at)
}

// Returns how much of these hours' worth of wear this top-up leaves, rounded up.
fn TopUp.hours_left(self, before: FineHours, capacity: Volume) -> FineHours {
  proved require @amount < capacity
  claim result <= before and (result == 0) == (before == 0)
  claim result.units == before.units - before.units * @amount.units / capacity.units

  FineTime.units((before.units * (capacity.units - @amount.units)).ceil_div(capacity.units))
}

// The more wear there was before a top-up, the more it leaves.
proof fn more_leaves_more(top_up: TopUp, less: Int, more: Int, capacity: Volume) {
  require 0 <= less <= more, top_up.amount < capacity
  claim less - less * top_up.amount.units / capacity.units
    <= more - more * top_up.amount.units / capacity.units
}

// Returns what steady wear adds in `hours`, if it adds `gain` in `measured_over`. A gain that took
// no hours can't be scaled, so it's returned as it is.
fn steady_wear(hours: FineHours, gain: Ppm, measured_over: FineHours) -> Concentration {
  if measured_over == 0 { return gain }
  Concentration.units(divide_rounded(gain.units * hours.units, measured_over.units))
}

// All of a sump's oil, for shares of it.
const whole = 10_000_000_000

type Share = Int where 1 <= it <= whole

// The share of the sump's oil that this top-up leaves, rounded up.
spec fn TopUp.share_left(self, capacity: Volume) -> Int {
  whole - whole * @amount.units / capacity.units
}

// Returns how much of the oil from before these top-ups is still in the sump, rounded up.
fn share_kept(top_ups: [TopUp], capacity: Volume) -> Share {
  proved require every top_up in top_ups { top_up.amount < capacity }
  claim if top_ups.is_empty() { result == whole }
  claim every top_up in top_ups { result <= top_up.share_left(capacity) }

  var share: Share = whole
  for top_up in top_ups {
    share = (share * (capacity.units - top_up.amount.units)).ceil_div(capacity.units)
  }

  share
}

// The most is a million ppm, after top-ups that left the least share.
type BeforeTopUps = Concentration where 0 <= it <= 10_000_000_000_000_000

// Returns what an excess was before these top-ups, if it came before all of them.
fn before_top_ups(excess: Ppm, top_ups: [TopUp], capacity: Volume) -> BeforeTopUps {
  proved require every top_up in top_ups { top_up.amount < capacity }
  claim if top_ups.is_empty() { result == excess }
  claim every top_up in top_ups {
    (2 * result.units + 1) * top_up.share_left(capacity) >= 2 * excess.units * whole
  }

  Concentration.units(divide_rounded(excess.units * whole, share_kept(top_ups, capacity)))
}
