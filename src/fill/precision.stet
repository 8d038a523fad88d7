// Top-ups and steps are worked through with four decimal places, where all else has two, so that
// their rounding doesn't add up.
part of fill

// How many ten-thousandths make a hundredth.
const fine = 100

type FineConcentration = Decimal(4)
type FinePpm = FineConcentration where 0 <= it <= 1_000_000

fn fine_ppm(ppm: Ppm) -> FinePpm { FineConcentration.units(ppm.units * fine) }

fn rounded_ppm(ppm: FinePpm) -> Ppm { Concentration.units(divide_rounded(ppm.units, fine)) }

type FineTime = Decimal(4)
type FineHours = FineTime where 0 <= it <= 1_000_000

fn fine_hours(hours: Hours) -> FineHours { FineTime.units(hours.units * fine) }

fn rounded_hours(hours: FineHours) -> Hours { Hours.units(divide_rounded(hours.units, fine)) }

// A step of a corrected level, or a sum of them, in ten-thousandths of a ppm. Undoing large top-ups
// can make one too large for a Decimal.
pub type StepSum = distinct i128

fn step_sum(ppm: Concentration) -> StepSum { StepSum(i128(ppm.units) * fine) }

fn StepSum.rounded_within(self, least: Concentration, most: Concentration) -> Concentration {
  proved require least <= most

  hundredths = (i128(self) + fine / 2).floor_div(fine)
  Concentration.units(Int(hundredths.clamp(least.units, most.units)))
}

// Rounds to the nearest whole number, and a half upward.
fn divide_rounded(dividend: Int, divisor: Int) -> Int {
  require divisor > 0

  (2 * dividend + divisor).floor_div(2 * divisor)
}
