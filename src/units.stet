// The quantities of oil analysis. Each is an exact decimal, so a value that equals a limit is never
// taken to be above it.

// Parts per million. A difference may be negative, and an estimate may pass a million.
pub type Concentration = Decimal(2)

// A concentration that oil can really have.
pub type Ppm = Concentration where 0 <= it <= 1_000_000

// The difference between two of those.
pub type PpmChange = Concentration where -1_000_000 <= it <= 1_000_000

// Parts per million in 100 hours of running.
pub type Rate = Decimal(2)

pub type Time = Decimal(2)

// A million hours is over a century of running without a stop.
pub type Hours = Time where 0 <= it <= 1_000_000

pub type Interval = Hours where it > 0

// An amount of oil, in any unit, as long as one machine keeps to the same one.
pub type Amount = Decimal(2)
pub type Volume = Amount where 0 < it <= 1_000_000

pub type Ratio = Decimal(2)
pub type Factor = Ratio where 1 <= it <= 1000

// Concentrations by the name of the substance.
pub type Contents = Map<Text, Ppm>
