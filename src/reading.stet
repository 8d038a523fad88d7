// A laboratory's result for one substance, as its sheet gives it. The < or > that may come before
// its number is called its qualifier.
import ./units { Ppm }

// No oil has less than none of a substance, or more than a million ppm.
pub type LeastDetected = Ppm where it > 0
pub type MostRead = Ppm where it < 1_000_000

pub type Reading =
  | exactly(Ppm)
  | less_than(LeastDetected)  // "<1": there's too little to detect
  | more_than(MostRead)       // ">500": there's more than the instrument reads

// One sample's results, by the name of the substance.
pub type Readings = Map<Text, Reading>

// The level that corrected levels, rates and trends are worked out from. It has no qualifier, so
// it isn't for showing, or for comparing with a limit.
pub fn Reading.level(self) -> Ppm {
  claim if self is :exactly(ppm) { result == ppm }
  claim if self is :less_than(_) { result == 0 }
  claim if self is :more_than(ppm) { result == ppm }

  match self {
    :exactly(ppm) => ppm
    :less_than(_) => 0
    :more_than(ppm) => ppm
  }
}

// Whether oil that gave this result might really hold this much. It's in thousandths of a ppm, so
// that there's a level between any two that can be written.
pub spec fn Reading.allows(self, truth: Int) -> Bool {
  0 <= truth <= thousandths(1_000_000) and match self {
    :exactly(ppm) => truth == thousandths(ppm)
    :less_than(ppm) => truth < thousandths(ppm)
    :more_than(ppm) => truth > thousandths(ppm)
  }
}

pub spec fn thousandths(ppm: Ppm) -> Int { ppm.units * 10 }

// Whether the oil is sure to be above a limit.
pub fn Reading.is_above(self, limit: Ppm) -> Bool {
  claim result == every truth: Int {
    if @allows(truth) { truth > thousandths(limit) }
  }

  prove @allows(thousandths(@level()) + if self is :more_than(_) { 1 } else { 0 })
  match self {
    :exactly(ppm) => ppm > limit
    :less_than(_) => false
    :more_than(ppm) => ppm >= limit
  }
}

pub fn Reading.could_be_above(self, limit: Ppm) -> Bool {
  claim result == any truth: Int { @allows(truth) and truth > thousandths(limit) }

  prove match self {
    :exactly(ppm) => @allows(thousandths(ppm))
    :less_than(ppm) => @allows(thousandths(ppm) - 1)
    :more_than(_) => @allows(thousandths(1_000_000))
  }

  match self {
    :exactly(ppm) => ppm > limit
    :less_than(ppm) => ppm > limit
    :more_than(_) => limit < 1_000_000
  }
}
