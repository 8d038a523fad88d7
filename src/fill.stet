// One fill of oil, from one oil change to the next. All arithmetic on concentrations is here, and a
// Fill knows nothing of the one before it, so none of it can reach across a change.
//
// The sump is taken to be well mixed. A top-up replaces lost oil, which took its share of every
// substance with it. Wear is taken to be steady over the hours that are being measured.
import ./units { Concentration, Hours, Ppm, Readings, Volume }

pub data Oil { name: Text, contents: Readings = Map() }

// A substance that an oil doesn't list isn't in it.
fn Oil.content(self, substance: Str) -> Ppm { @contents.get(substance) else 0 }

data TopUp { hours: Hours, amount: Volume, oil: Oil }

pub type Fill {
  pub readonly capacity: Volume,
  pub readonly oil: Oil,
  pub readonly started: Hours,
  top_ups: List<TopUp> = [],
}

pub data Measurement {
  reading: Ppm,              // as the laboratory gave it
  fresh: Ppm,                // what the fill and its top-ups brought with them
  corrected: Concentration,  // what the machine added, including what top-ups thinned away
  undiluted: Concentration,  // the reading, with what top-ups thinned away put back
}

pub fn Fill.new(capacity: Volume, take oil: Oil, started: Hours) -> Fill {
  Fill { capacity, oil, started }
}

// Top-ups and samples have to come in the order of their hours.
pub fn Fill.top_up(edit self, hours: Hours, amount: Volume, take oil: Oil) {
  require amount < @capacity

  @top_ups.push(TopUp { hours, amount, oil })
}

pub fn Fill.measure(self, substance: Str, reading: Ppm, hours: Hours) -> Measurement {
  claim result.reading == reading

  // Correcting for dilution never lowers a figure.
  claim result.undiluted >= reading
  claim result.corrected >= max(reading - result.fresh, 0)

  // Without top-ups, the only correction is to subtract the fresh oil.
  claim if @top_ups.is_empty() {
    result.fresh == (@oil.contents.get(substance) else 0)
      and result.corrected == max(reading - result.fresh, 0)
      and result.undiluted == reading
  }

  fresh = diluted(@oil.content(substance), substance, @top_ups, @capacity)
  added = max(reading.units - fresh.units, 0)
  run = (hours.units - @started.units) * fine
  kept = hours_kept(@started, hours, @top_ups, @capacity)
  corrected = if kept == 0 { added } else { divide_rounded(added * run, kept) }
  Measurement {
    reading,
    fresh,
    corrected: Concentration.units(corrected),
    undiluted: Concentration.units(reading.units + corrected - added),
  }
}

// Top-ups are worked through with two more decimal places, so that their rounding doesn't add up.
const fine = 100

type Fine = Int where 0 <= it <= 100_000_000 * fine

// Returns what a concentration becomes after these top-ups, if the machine adds nothing.
fn diluted(start: Ppm, substance: Str, top_ups: [TopUp], capacity: Volume) -> Ppm {
  claim if top_ups.is_empty() { result == start }

  var level: Fine = start.units * fine
  for top_up in top_ups {
    stayed = level * (capacity.units - top_up.amount.units)
    poured = top_up.oil.content(substance).units * fine * top_up.amount.units
    level = divide_rounded(stayed + poured, capacity.units)
  }

  Concentration.units(divide_rounded(level, fine))
}

// Returns how many hours' worth of the wear between two meter readings is still in the sump. It's
// rounded up, so it's only zero if no time has passed.
fn hours_kept(from: Hours, to: Hours, top_ups: [TopUp], capacity: Volume) -> Fine {
  claim result <= (to.units - from.units) * fine
  claim if top_ups.is_empty() { result == (to.units - from.units) * fine }

  var kept: Fine = 0, at = from
  for top_up in top_ups {
    invariant kept <= (at.units - from.units) * fine

    before: Fine = kept + (top_up.hours.units - at.units) * fine
    kept = (before * (capacity.units - top_up.amount.units)).ceil_div(capacity.units)
    at = top_up.hours
  }

  kept + (to.units - at.units) * fine
}

// Rounds to the nearest whole number, and a half upward.
fn divide_rounded(dividend: Int, divisor: Int) -> Int {
  require divisor > 0

  (2 * dividend + divisor).floor_div(2 * divisor)
}
