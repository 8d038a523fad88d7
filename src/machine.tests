import ./helpers/calendar { stamp }
import ./profile { Limit, Pattern, RateLimit, Sign, Verdict }
import ./units { Ppm, Rate }

const plain = Oil { name: "plain" }

const engine = Profile {
  capacity: 20,
  limits: [Limit { substance: "iron", ppm: 100, action: :change_oil }],
}

fn freshly_changed(profile: Profile = engine) -> Machine {
  var machine = Machine.new(profile, plain, stamp(0))
  machine.change_oil(stamp(0), plain)
  machine
}

fn Machine.iron(edit self, hours: Int, reading: Ppm) -> Verdict {
  @add_sample(stamp(hours), Map.of_pairs([("iron", :exactly(reading))])).verdict
}

test "a gentle trend doesn't excuse a reading above the limit" {
  var machine = freshly_changed()
  for step in 1..=10 { expect machine.iron(step * 100, Ppm(step * 10)) == :normal }
  expect machine.iron(1100, 101) == :change_oil
}

test "an oil change neither looks like a fall nor hides a rise" {
  var machine = freshly_changed()
  expect machine.iron(500, 50) == :normal
  machine.change_oil(stamp(500), plain)
  expect machine.iron(600, 10) == :normal
  machine.change_oil(stamp(600), plain)

  // This is the same reading again, in a quarter of the hours.
  expect machine.iron(625, 10) == :resample
}

test "a resample confirms a rise or clears it" {
  (reading, verdict) = each((Ppm(62), Verdict.inspect), (Ppm(23), Verdict.normal))
  var machine = freshly_changed()
  expect machine.iron(100, 10) == :normal
  expect machine.iron(200, 60) == :resample
  expect machine.iron(each(200, 205, 230), reading) == verdict
}

test "a failure that goes on never becomes the usual" {
  var machine = freshly_changed()
  _ = machine.iron(100, 10)
  for fill in 1..=10 {
    machine.change_oil(stamp(fill * 100), plain)
    expect machine.iron(fill * 100 + 100, 40) == if fill == 1 { :resample } else { :inspect }
  }
}

test "a first rate that breaks a limit or fits a pattern doesn't become the usual" {
  signs: List<Sign> = [Sign { substance: "iron", condition: :over(100) }]
  var machine = freshly_changed(
    each(
      engine,
      Profile {
        capacity: 20,
        rate_limits: [RateLimit { substance: "iron", rate: 100, action: :change_oil }],
      },
      Profile { capacity: 20, patterns: [Pattern { cause: "wear", signs, action: :change_oil }] },
    )
  )
  expect machine.iron(100, 101) == :change_oil
  expect machine.histories["iron"].usual() is none
  machine.change_oil(stamp(100), plain)
  expect machine.iron(200, 100) == :normal
  expect machine.histories["iron"].usual() == 100
}

test "a rate becomes the usual only if top-ups left half the shortest interval's wear" {
  (amount, reading, is_learned) =
    each((Volume(18), Ppm(2), true), (Volume(18.01), Ppm(1.99), false))
  var machine = freshly_changed()
  machine.top_up(stamp(100), amount, plain)
  expect machine.iron(100, reading) == :normal
  expect machine.histories["iron"].usual() == if is_learned { 20 } else { none }
}

test "steps that are each within the scatter add up until they show" {
  var machine = freshly_changed()
  _ = machine.iron(100, 5)
  expect machine.iron(120, 9) == :normal
  expect machine.iron(140, 13) == :resample
}

test "after an oil change that wasn't entered, wear is measured from the lower reading" {
  var machine = freshly_changed()
  _ = machine.iron(600, 60)
  expect machine.iron(700, 10) == :resample
  expect machine.iron(800, 70) == :resample
}

test "a fall soon after a sample isn't normal, and doesn't become the usual" {
  var machine = freshly_changed()
  expect machine.iron(200, 60) == :normal
  expect machine.iron(each(200, 210, 219), 5) == :resample
  machine.change_oil(stamp(220), plain)
  expect machine.iron(420, 60) == :normal
}

test "a prompt resample clears a bottle that read too low" {
  var machine = freshly_changed()
  _ = machine.iron(600, 60)
  expect machine.iron(700, 10) == :resample
  expect machine.iron(705, 70) == :normal
  expect machine.iron(800, 80) == :normal
}

test "signs from different samples don't add up to a cause" {
  signs: List<Sign> = [
    Sign { substance: "sodium", condition: :over(20) },
    Sign { substance: "potassium", condition: :over(20) },
  ]
  coolant = Pattern { cause: "coolant", signs, action: :inspect }
  var machine = freshly_changed(Profile { capacity: 20, patterns: [coolant] })
  expect machine.add_sample(stamp(100), Map.of_pairs([("sodium", :exactly(50))])).causes == []
  expect machine.add_sample(stamp(100), Map.of_pairs([("potassium", :exactly(50))])).causes == []
  expect machine.add_sample(
    stamp(100),
    Map.of_pairs([("sodium", :exactly(50)), ("potassium", :exactly(50))]),
  ).causes == [coolant]
}

test "entries that can't be true are refused" {
  var machine = freshly_changed()
  _ = machine.iron(100, 10)
  expect machine.change_oil(Stamp { ..stamp(99), hours: 100 }, plain) fails :date_goes_back
  expect machine.change_oil(Stamp { ..stamp(101), hours: 99.9 }, plain) fails :meter_goes_back
  expect machine.change_oil(Stamp { ..stamp(101), hours: 148.1 }, plain) fails :meter_too_fast
  expect machine.top_up(stamp(101), 20, plain) fails :top_up_too_large
  machine.top_up(Stamp { ..stamp(101), hours: 148 }, 19.99, plain)
}

type Entry = change | top_up | sample | inspected | repaired | overhauled

fn Machine.enter(edit self, entry: Entry, when: Stamp) {
  match entry {
    :change => @change_oil(when, plain)
    :top_up => @top_up(when, 5, plain)
    :sample => _ = @add_sample(when, Map.of_pairs([("iron", :exactly(10))]))
    :inspected => @add_shop_work(when, :inspected)
    :repaired => @add_shop_work(when, :repaired(none))
    :overhauled => @add_shop_work(when, :overhauled(50))
  }
}

test "no kind of entry can go back before any other kind" {
  var machine = freshly_changed()
  machine.enter(each(Entry.all), stamp(100))
  next = each(Entry.all)
  expect machine.enter(next, Stamp { ..stamp(99), hours: 100 }) fails :date_goes_back
  expect machine.enter(next, Stamp { ..stamp(100), hours: 99.99 }) fails :meter_goes_back
  expect machine.enter(next, Stamp { ..stamp(100), hours: 124.01 }) fails :meter_too_fast
  expect machine.enter(next, Stamp { ..stamp(100), hours: 124 }) succeeds
}

test "a machine with nothing to judge by doesn't call a sample normal" {
  var machine = freshly_changed(Profile { capacity: 20 })
  expect machine.iron(100, 5000) fails :nothing_watched
}
