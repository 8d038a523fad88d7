// Rate limits apply from one checkpoint to the next, wherever a sample's own rate starts.
import ../fill { Oil }
import ../helpers/calendar { stamp }
import ../helpers/reports { answer, answers }
import ../helpers/sump {
  Gap, PartSize, Step, Substance, WearRates, judge_after, measured, rate_tolerance, watchful,
}
import ../machine { Machine }
import ../profile { Profile, RateLimit }
import ../shop { Work }
import ../trend { Sensitivity }
import ../units { Hours, Ppm, Rate, Volume }

const limit_of_50 = "rate-limit iron 50 inspect"

const breaking_in = "0 repaired break-in 50, 0 change"

test "an early sample during break-in hides no wear from a rate limit" {
  entries = "{breaking_in}, 15 sample 90, 50 sample 95, 150 sample 105"
  expect answers(entries, settings: limit_of_50) == [
    ["NORMAL", "iron 90 0 90 - - - breaking in"],
    [
      "INSPECT",
      "- iron has gained 190 ppm per 100 h since 0 h, above its limit of 50 (inspect)",
      "iron 95 0 95 14.29 - 15 h breaking in",
    ],
    [
      "NORMAL",
      "iron 105 0 105 10 - 50 h too early to say",
      "The INSPECT of 2020-02-20 at 50 h is still open.",
    ],
  ]
}

test "doubtful readings and an inspection hide no wear from a rate limit" {
  rise = "0 change, 100 sample 10, 400 sample 71, 420 sample 76"
  entries = "{rise}, 420 inspected, 470 sample 125, 570 sample 135"
  expect answers(entries, settings: limit_of_50)[3..] == [
    [
      "INSPECT",
      "- iron has gained 98 ppm per 100 h since 420 h, above its limit of 50 (inspect)",
      "iron 125 0 125 31.08 20.63 100 h steady",
    ],
    [
      "NORMAL",
      "iron 135 0 135 10 20.63 470 h steady",
      "The INSPECT of 2021-04-15 at 470 h is still open.",
    ],
  ]
}

test "an early sample after an overhaul hides no wear from a rate limit" {
  entries = "0 change, 500 sample 10, 500 overhauled, 510 sample 95, 600 sample 100"
  expect answer(entries, settings: limit_of_50) == [
    "INSPECT",
    "- iron has gained 90 ppm per 100 h since 500 h, above its limit of 50 (inspect)",
    "iron 100 0 100 5.56 - 510 h too early to say",
  ]
}

test "the rate since a checkpoint is corrected for top-ups" {
  broken_in = "0 change, 100 sample 10, 100 repaired break-in 100, 200 sample 20"
  entries = "{broken_in}, 210 sample 65, 220 top-up 7, 230 sample 51"
  expect answer(entries, settings: limit_of_50) == [
    "INSPECT",
    "- iron has gained 144 ppm per 100 h since 200 h, above its limit of 50 (inspect)",
    "iron 51 0 67.57 12.86 10 210 h steady",
  ]
}

test "a reading that's up within scatter is a checkpoint" {
  entries = "0 change, 300 sample 3, 700 sample 11.5, 720 sample 32"
  expect answer(entries, settings: limit_of_50) == [
    "INSPECT",
    "- iron has gained 102.5 ppm per 100 h since 700 h, above its limit of 50 (inspect)",
    "- iron is gaining 6.9 ppm per 100 h, against a usual 1 (resample)",
    "iron 32 0 32 6.9 1 300 h rising",
  ]
}

test "a rate since a checkpoint that equals its limit isn't above it" {
  expect answer("{breaking_in}, 15 sample 20, 50 sample 25", settings: limit_of_50)
    == ["NORMAL", "iron 25 0 25 14.29 - 15 h breaking in"]
}

test "each rate limit gives one reason, and a pattern goes by the sample's own rate" {
  settings = """
    rate-limit iron 50 inspect
    rate-limit iron 10 resample
    pattern worn gears: inspect if iron faster-than 50
    """
  expect answer("{breaking_in}, 15 sample 90, 50 sample 95", settings) == [
    "INSPECT",
    "- iron has gained 190 ppm per 100 h since 0 h, above its limit of 50 (inspect)",
    "- iron is gaining 14.29 ppm per 100 h, above its limit of 10 (resample)",
    "iron 95 0 95 14.29 - 15 h breaking in",
  ]
}

test "a rate limit is judged by the true wear, however usual that is" (
  part_size: PartSize,
  steps: List<Step>,
  wear: WearRates,
  gap: Gap,
) {
  for at, substance in Substance.all {
    rate = max(Rate(wear[at]) + Rate.units(gap), 0)
    limit = RateLimit { substance: substance.name, rate, action: :change_oil }
    profile = Profile { ..watchful(part_size), rate_limits: [limit] }
    judgment = judge_after(profile, steps + [:run(20)], wear)
    found = measured(judgment, substance).wear else panic("this oil has run long enough")
    excess = F64(wear[at]) - F64(rate)
    if excess.abs() > rate_tolerance(found) {
      expect judgment.verdict == if excess > 0.0 { :change_oil } else { :normal }
    }
  }
}

const quarts_in_sump = 20

type Quarts = Int where 1 <= it <= 10
type Shift = Int where 0 <= it <= 40
type Shortest = Int where 1 <= it <= 40
type IronInOil = Int where 0 <= it <= 10
type RatePer100Hours = Int where 0 <= it <= 200

// How far a sample is above the last, or above the fresh oil.
type Rise = Int where -20 <= it <= 40

type Entry = sample(Rise) | unmeasured | top_up(Quarts, IronInOil) | change(IronInOil) | shop(Work)

// A model of a checkpoint, which shares no arithmetic with the library.
data Checkpoint {
  hours: Int,
  unworn: F64,            // what the sump would read by now with no wear
  hours_kept: F64 = 0.0,  // how many hours' worth of steady wear it would hold
}

fn oil_with(iron: IronInOil) -> Oil {
  Oil { name: "shop", contents: Map.of_pairs([("iron", Ppm(iron))]) }
}

test "a rate limit is broken just when the wear since a checkpoint or the rate shown is above it" (
  limit: RatePer100Hours,
  shortest: Shortest,
  entries: List<(Shift, Entry)>,
) {
  // Nothing else calls for an oil change.
  profile = Profile {
    capacity: Volume(quarts_in_sump),
    rate_limits: [RateLimit { substance: "iron", rate: Rate(limit), action: :change_oil }],
    sensitivity: Sensitivity { shortest: Hours(shortest) },
  }

  var machine = Machine.new(profile, oil_with(0), stamp(0))
  var hours = 0, level = 0, checkpoint: Checkpoint? = none
  for (shift, entry) in entries {
    hours += shift
    if edit checkpoint is some(start) { start.hours_kept += F64(shift) }
    match entry {
      :unmeasured => _ = machine.add_sample(stamp(hours), Map())
      :shop(work) => machine.add_shop_work(stamp(hours), work)
      :change(iron) => {
        machine.change_oil(stamp(hours), oil_with(iron))
        level = iron
        checkpoint = Checkpoint { hours, unworn: F64(iron) }
      }
      :top_up(quarts, iron) => {
        machine.top_up(stamp(hours), Volume(quarts), oil_with(iron))
        edit start = checkpoint else continue
        share = F64(quarts) / F64(quarts_in_sump)
        start.unworn += (F64(iron) - start.unworn) * share
        start.hours_kept *= 1.0 - share
      }
      :sample(rise) => {
        level = max(level + rise, 0)
        judgment = machine.add_sample(stamp(hours), Map.of_pairs([("iron", :exactly(Ppm(level)))]))
        shown = judgment.evidence["iron"]
        is_broken = judgment.findings.any(finding => finding.action == :change_oil)
        if shown.measurement.wear is some(wear) and wear.rate > Rate(limit) {
          expect is_broken
        } else if checkpoint is some(start) and hours - start.hours >= shortest {
          // The gain and the rate are each rounded to hundredths.
          excess = (F64(level) - start.unworn) * 100.0 / start.hours_kept - F64(limit)
          if excess.abs() > 1.0 / start.hours_kept + 0.005 { expect is_broken == (excess > 0.0) }
        } else {
          expect not is_broken
        }

        is_early = checkpoint is some(start) and hours - start.hours < shortest
        if not is_early and shown.trend != :fell {
          checkpoint = Checkpoint { hours, unworn: F64(level) }
        }
      }
    }
  }
}
