// A simulated sump, whose true wear is known, and the Machine that's told what happens to it. The
// simulation follows the amount of metal hour by hour, and shares no arithmetic with the library.
import ../fill { Measurement, Oil, Wear }
import ../judgment { Judgment }
import ../machine { Machine }
import ../profile { Profile }
import ../reading { Readings }
import ../shop { Work }
import ../units { Concentration, Ppm, Volume }
import ./calendar { stamp }

// A sump holds 20 parts, and is topped up by whole ones. A part's size is in hundredths.
pub const parts_in_sump = 20

pub type PartSize = Int where 1 <= it <= 5_000_000
pub type Parts = Int where 1 <= it <= 10
pub type Shift = Int where 0 <= it <= 120
pub type WearPer100Hours = Int where 0 <= it <= 200

pub type Substance = silicon | iron | sodium

// In the order of Substance.
pub type WearRates = [WearPer100Hours; 3]

pub type Brand = mineral | synthetic

pub table content(brand: Brand, substance: Substance) -> Int {
  :mineral   | :silicon => 3
  :mineral   | :iron    => 0
  :mineral   | :sodium  => 40
  :synthetic | :silicon => 25
  :synthetic | :iron    => 1
  :synthetic | :sodium  => 0
}

pub type Step = run(Shift) | top_up(Parts, Brand) | change(Brand) | sample

fn Brand.oil(self) -> Oil {
  listed = Substance.all.filter(substance => content(self, substance) > 0)
  contents = Map.of(listed, substance => (Text(substance.name), Ppm(content(self, substance))))
  Oil { name: @name, contents }
}

// A machine that judges every substance by its trend.
pub fn watchful(part_size: PartSize) -> Profile {
  Profile {
    capacity: Volume.units(part_size * parts_in_sump),
    also_watched: Substance.all.map(substance => Text(substance.name)),
  }
}

pub data Sump {
  machine: Machine,
  hours: Int = 0,
  oil_hours: Int = 0,
  amounts: [F64; 3] = [0.0; 3],  // of each substance, in ppm times parts
}

pub fn Sump.new(take profile: Profile) -> Sump {
  var sump = Sump { machine: Machine.new(profile, Brand.mineral.oil(), stamp(0)) }
  _ = sump.step(:change(:mineral), [0; 3])
  sump
}

pub type Age = Int where 0 <= it <= 500

// A sump whose oil had already run for `age` hours when its records began.
pub fn Sump.in_use(take profile: Profile, age: Age, wear: WearRates) -> Sump {
  var sump = Sump.new(profile)
  for _ in 0..age { _ = sump.step(:run(1), wear) }
  sump.machine = Machine.new(profile, Brand.mineral.oil(), stamp(age))
  sump
}

pub fn Sump.step(edit self, step: Step, wear: WearRates) -> Judgment? {
  match step {
    :run(shift) => for _ in 0..shift {
      @hours += 1
      @oil_hours += 1
      for at, rate in wear { @amounts[at] += F64(rate * parts_in_sump) / 100.0 }
    }
    :top_up(parts, brand) => {
      for at, substance in Substance.all {
        @amounts[at] -= @amounts[at] / F64(parts_in_sump) * F64(parts)
        @amounts[at] += F64(content(brand, substance) * parts)
      }

      poured = Volume.units(@machine.profile.capacity.units / parts_in_sump * parts)
      @machine.top_up(stamp(@hours), poured, brand.oil())
    }
    :change(brand) => {
      @oil_hours = 0
      for at, substance in Substance.all {
        @amounts[at] = F64(content(brand, substance) * parts_in_sump)
      }

      @machine.change_oil(stamp(@hours), brand.oil())
    }
    :sample => return @machine.add_sample(stamp(@hours), @readings())
  }

  none
}

pub fn Sump.add_shop_work(edit self, work: Work) { @machine.add_shop_work(stamp(@hours), work) }

pub fn Sump.readings(self) -> Readings {
  var readings = Readings()
  for at, substance in Substance.all {
    reading = Concentration.from_float(@amounts[at] / F64(parts_in_sump), :half_up)
    readings[substance.name] = :exactly(reading else panic("it's finite"))
  }

  readings
}

// Judges a sample that's taken after these steps.
pub fn Sump.sample_after(edit self, steps: [Step], wear: WearRates) -> Judgment {
  for step in steps { _ = @step(step, wear) }
  @step(:sample, wear) else panic("a sample is judged")
}

pub fn judge_after(profile: Profile, steps: [Step], wear: WearRates) -> Judgment {
  var sump = Sump.new(profile)
  sump.sample_after(steps, wear)
}

pub fn measured(judgment: Judgment, substance: Substance) -> Measurement {
  judgment.evidence[substance.name].measurement
}

pub fn without_changes(steps: [Step]) -> List<Step> { steps.filter(step => step is not :change(_)) }

// What happens from one sample to the next, and how fast the machine wears meanwhile.
pub data Spell { steps: List<Step>, wear: WearRates }

// How far a limit is from the truth, in hundredths.
pub type Gap = Int where -300 <= it <= 300

// The share of the last fill's own oil that's still in the sump.
pub fn share_kept(steps: [Step]) -> F64 {
  var share = 1.0
  for step in steps {
    if step is :top_up(parts, _) { share *= 1.0 - F64(parts) / F64(parts_in_sump) }
    if step is :change(_) { share = 1.0 }
  }

  share
}

// The tolerances come from rounding to hundredths: of the two readings, of the level that's
// expected with no wear and of the answer. Undoing the last fill's top-ups magnifies the first
// three.
pub fn tolerance(steps: [Step]) -> F64 { 0.02 / share_kept(steps) }

pub fn rate_tolerance(found: Wear) -> F64 { 0.02 * 100.0 / F64(found.hours_kept) + 0.005 }
