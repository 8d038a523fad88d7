// Tries the library on a simulated sump, whose true wear is known. The simulation follows the
// amount of metal hour by hour, and shares no arithmetic with the library.
import time
import ./fill { Measurement, Oil }
import ./judgment { Judgment }
import ./machine { Machine, Stamp }
import ./profile { Limit, Profile }
import ./units { Concentration, Hours, Ppm, Volume }

const capacity = 20

type Quarts = Int where 1 <= it <= 10
type Shift = Int where 0 <= it <= 120
type WearPer100Hours = Int where 0 <= it <= 200

table Brand | silicon: Int {
  mineral   | 3
  synthetic | 25
}

type Step = run(Shift) | top_up(Quarts, Brand) | change(Brand) | sample

fn Brand.oil(self) -> Oil {
  Oil { name: @name, contents: Map.of_pairs([("silicon", Ppm(@silicon))]) }
}

type Sump { machine: Machine, hours: Int = 0, oil_hours: Int = 0, silicon: F64 = 0.0 }

fn stamp(hours: Int) -> Stamp {
  date = time.Date.of(2020, 1, 1)?.plus_days(hours) else panic("that's a date")
  Stamp { date, hours: Hours(hours) }
}

fn Sump.new(take limits: List<Limit> = []) -> Sump {
  profile = Profile { capacity: Volume(capacity), limits, also_watched: ["silicon"] }
  var sump = Sump { machine: Machine.new(profile, Brand.mineral.oil(), stamp(0)) }
  _ = sump.step(:change(:mineral), 0)
  sump
}

fn Sump.step(edit self, step: Step, wear: WearPer100Hours) -> Judgment? {
  match step {
    :run(shift) => for _ in 0..shift {
      @hours += 1
      @oil_hours += 1
      @silicon += F64(wear * capacity) / 100.0
    }
    :top_up(quarts, brand) => {
      @silicon -= @silicon / F64(capacity) * F64(quarts)
      @silicon += F64(brand.silicon * quarts)
      @machine.top_up(stamp(@hours), Volume(quarts), brand.oil())
    }
    :change(brand) => {
      @oil_hours = 0
      @silicon = F64(brand.silicon * capacity)
      @machine.change_oil(stamp(@hours), brand.oil())
    }
    :sample => {
      reading =
        Concentration.from_float(@silicon / F64(capacity), :half_up) else panic("it's finite")
      return @machine.add_sample(stamp(@hours), Map.of_pairs([("silicon", reading)]))
    }
  }

  none
}

// The tolerances below come from rounding to hundredths: of the two readings, of the level that's
// expected with no wear and of the answer. Undoing a top-up magnifies the first three.
test "steady wear is found exactly, whatever the top-ups and changes" (
  steps: List<Step>,
  wear: WearPer100Hours,
) {
  var sump = Sump.new(), share_kept = 1.0
  for step in steps + [:run(20), :sample] {
    if step is :top_up(quarts, _) { share_kept *= 1.0 - F64(quarts) / F64(capacity) }
    if step is :change(_) { share_kept = 1.0 }
    judgment = sump.step(step, wear) else continue
    measurement = judgment.evidence["silicon"].measurement

    truly_added = F64(wear * sump.oil_hours) / 100.0
    expect (F64(measurement.corrected) - truly_added).abs() <= 0.02 / share_kept
    expect (measurement.wear is not none) == (sump.oil_hours >= 20)
    if measurement.wear is some(found) {
      expect (F64(found.rate) - F64(wear)).abs() * F64(found.hours_kept) / 100.0
        <= 0.02 + 0.005 * F64(found.hours_kept) / 100.0
    }
  }
}

// Judges a sample that's taken after these steps, on a machine that has this limit on silicon.
fn judge_after(steps: [Step], wear: WearPer100Hours, limit: Ppm = 1_000_000) -> Judgment {
  var sump = Sump.new([Limit { substance: "silicon", ppm: limit, action: :change_oil }])
  for step in steps { _ = sump.step(step, wear) }
  sump.step(:sample, wear) else panic("a sample is judged")
}

// What a second sump reads, which wears alike and is never topped up.
fn read_without_top_ups(steps: [Step], wear: WearPer100Hours) -> Ppm {
  twin = judge_after(steps.filter(step => step is not :top_up(_, _)), wear)
  twin.evidence["silicon"].measurement.reading
}

// How far rounding may put off a figure that undoes the last fill's top-ups, as in the test above.
fn tolerance(steps: [Step]) -> F64 {
  var share_kept = 1.0
  for step in steps {
    if step is :top_up(quarts, _) { share_kept *= 1.0 - F64(quarts) / F64(capacity) }
    if step is :change(_) { share_kept = 1.0 }
  }

  0.02 / share_kept
}

test "the figure without top-ups is what the sump would read with none, or else the reading" (
  steps: List<Step>,
  wear: WearPer100Hours,
) {
  measurement = judge_after(steps, wear).evidence["silicon"].measurement
  truth = max(read_without_top_ups(steps, wear), measurement.reading)
  expect F64(measurement.undiluted - truth).abs() <= tolerance(steps)
}

// Hundredths of a ppm. No sump here reads under 3 ppm, so a limit this far off isn't negative.
type Gap = Int where -300 <= it <= 300

test "a limit is judged by the reading, and then by what the sump would read with no top-ups" (
  steps: List<Step>,
  wear: WearPer100Hours,
  gap: Gap,
) {
  truth = read_without_top_ups(steps, wear)
  limit = truth + Concentration.units(gap)
  judgment = judge_after(steps, wear, limit)
  if judgment.evidence["silicon"].measurement.reading > limit {
    expect judgment.verdict == :change_oil
  } else if F64(truth - limit) > tolerance(steps) {
    expect judgment.verdict == :resample
  } else if F64(limit - truth) > tolerance(steps) {
    // Oil that's too new for a rate may read high, whatever the limit.
    expect judgment.findings.all(finding => finding.reason is :high_for_new_oil)
  }
}

test "steady wear never raises an alarm" (steps: List<Step>, wear: WearPer100Hours) {
  var sump = Sump.new()
  for step in [:run(100), :sample] + steps {
    if sump.step(step, wear) is some(judgment) { expect judgment.verdict == :normal }
  }
}

test "wear that triples is caught, even behind a top-up" (steps: List<Step>, quarts: Quarts) {
  var sump = Sump.new()
  for step in [:run(100), :sample] + steps + [:change(:mineral)] { _ = sump.step(step, 20) }
  for verdict in ["resample", "inspect"] {
    _ = sump.step(:run(100), 60)
    _ = sump.step(:top_up(quarts, :mineral), 60)
    expect sump.step(:sample, 60)?.verdict.words == verdict
  }
}

// Earlier rates may put a new reading in doubt, and so decide which of this oil's samples the next
// rate starts from. They may do nothing else to a measurement.
test "no concentration from before an oil change affects a measurement after it" (
  before: List<Step>,
  after: List<Step>,
  old_wear: WearPer100Hours,
) {
  var worn = Sump.new(), idle = Sump.new()
  for step in before { _ = worn.step(step, old_wear) }
  changed = Hours(worn.hours)
  idle.hours = worn.hours
  for step in [:change(:synthetic)] + after + [:sample] {
    (some(first), some(second)) = (worn.step(step, 10), idle.step(step, 10)) else continue
    one = first.evidence["silicon"].measurement
    other = second.evidence["silicon"].measurement
    if one.wear is some(wear) { expect wear.since >= changed }
    if one.wear?.since == other.wear?.since {
      expect one == other
    } else {
      expect one.wear is not none and other.wear is not none
      expect Measurement { ..one, wear: other.wear } == other
    }
  }
}
