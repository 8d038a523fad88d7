// Nothing is measured across an oil change.
import ../fill { Mark, Measurement }
import ../helpers/sump { PartSize, Step, Substance, Sump, WearRates, measured, watchful }
import ../units { Hours }

// The earlier sample that a rate starts from. Its hour isn't enough, since two samples may share
// one.
fn start_of(sump: Sump, measurement: Measurement, substance: Substance) -> Mark? {
  since = (try measurement.wear).since
  (try sump.machine.fill.marks.get(substance.name)).last_where(mark => mark.hours == since)
}

fn last_undoubted(sump: Sump, substance: Substance) -> Mark? {
  (try sump.machine.fill.marks.get(substance.name)).last_where(mark => not mark.had_fallen)
}

// Earlier rates may put a new reading in doubt, and so decide which of this oil's samples the next
// is compared with. They may do nothing else to a measurement.
fn expect_old_oil_forgotten(
  part_size: PartSize,
  before: [Step],
  after: [Step],
  old_wear: WearRates,
) {
  var worn = Sump.new(watchful(part_size)), idle = Sump.new(watchful(part_size))
  for step in before { _ = worn.step(step, old_wear) }
  changed = Hours(worn.hours)
  idle.hours = worn.hours
  for step in [:change(:synthetic)] + after + [:sample] {
    same_last = Substance.all.filter(one => last_undoubted(worn, one) == last_undoubted(idle, one))
    (some(first), some(second)) = (worn.step(step, [10; 3]), idle.step(step, [10; 3])) else continue
    for substance in Substance.all {
      var one = measured(first, substance)
      other = measured(second, substance)
      if one.recent is some(recent) { expect recent.since >= changed }
      if not same_last.has(substance) { one.recent = other.recent }
      if one.wear is some(wear) { expect wear.since >= changed }
      if one.wear?.since == other.wear?.since
          and start_of(worn, one, substance) == start_of(idle, other, substance) {
        expect one == other
      } else {
        expect one.wear is not none and other.wear is not none
        expect Measurement { ..one, wear: other.wear } == other
      }
    }
  }
}

test "no concentration from before an oil change affects a measurement after it" (
  part_size: PartSize,
  before: List<Step>,
  after: List<Step>,
  old_wear: WearRates,
) {
  expect_old_oil_forgotten(part_size, before, after, old_wear)
}

test "earlier rates may decide which of two samples at one hour a rate starts from" {
  after: List<Step> = [
    :run(7),
    :top_up(2, :mineral),
    :run(4),
    :top_up(2, :mineral),
    :run(4),
    :top_up(5, :mineral),
    :top_up(4, :synthetic),
    :run(5),
    :sample,
    :top_up(4, :synthetic),
    :sample,
    :run(20),
  ]
  expect_old_oil_forgotten(1, [:run(20), :sample], after, [0, 5, 0])
}
