// The claims are about a Machine. This writes out generated logbooks, to check that what's typed
// reaches a Machine unchanged, and that all it answers reaches the report.
import ./fill { Oil }
import ./helpers/calendar { stamp }
import ./judgment { Judgment }
import ./logbook
import ./machine { Machine, Stamp }
import ./profile { Action, Condition, Limit, Pattern, Profile, RateLimit, Sign, Verdict }
import ./reading { Reading, Readings }
import ./report
import ./shop { Work }
import ./units { Hours, Interval, Ppm, Rate, Volume }

type Metal = iron | lead | tin
type Brand = shop | coop
type Level = Ppm where it <= 150
type Detected = Level where it > 0
type LabResult = plain(Level) | less_than(Detected) | more_than(Level)
type Quarts = Volume where it < 20
type Shift = Int where 0 <= it <= 120
type BreakIn = Interval where it <= 300
type WorkKind = inspected | repaired | overhauled
type SignKind = over | under | faster_than | rising
type PlannedSigns = List<(Metal, SignKind, Level)> where 1 <= it.size <= 3

type Setting =
  | limit(Metal, Level, Action)
  | rate_limit(Metal, Level, Action)
  | pattern(PlannedSigns, Action)
  | watch(Metal)

// If a sample's Bool is true, a new "columns" line comes before it.
type Event =
  | change(Brand?)
  | top_up(Quarts, Brand?)
  | sample([LabResult?; 3], Bool)
  | shop(WorkKind, BreakIn?)

data Plan { brand: Brand, above: List<Setting>, events: List<(Shift, Event)>, below: List<Setting> }

table spelling(verdict: Verdict) -> Str {
  :normal     => "normal"
  :resample   => "resample"
  :change_oil => "change-oil"
  :inspect    => "inspect"
}

fn Brand.oil(self) -> Oil {
  Oil {
    name: @name,
    contents: Map.of_pairs([if self == :shop { ("iron", 2) } else { ("tin", 9) }]),
  }
}

// Adds a setting to the profile, and returns its line.
fn Setting.apply(self, edit profile: Profile) -> Text {
  match self {
    :limit(metal, ppm, action) => {
      profile.limits.push(Limit { substance: metal.name, ppm, action })
      "limit {metal} {ppm} {spelling(action)}"
    }
    :rate_limit(metal, level, action) => {
      rate = Rate.units(level.units)
      profile.rate_limits.push(RateLimit { substance: metal.name, rate, action })
      "rate-limit {metal} {rate} {spelling(action)}"
    }
    :pattern(planned, action) => {
      cause = "cause {profile.patterns.size}"
      signs = planned.map(((metal, kind, level)) => sign_and_words(metal, kind, level))
      profile.patterns.push(Pattern { cause, signs: signs.map(sign => sign.0), action })
      "pattern {cause}: {spelling(action)} if {signs.map(sign => sign.1).join(" and ")}"
    }
    :watch(metal) => {
      profile.also_watched.push(metal.name)
      "watch {metal}"
    }
  }
}

fn sign_and_words(metal: Metal, kind: SignKind, level: Level) -> (Sign, Text) {
  (condition, words): (Condition, Text) = match kind {
    :over => (:over(level), "over {level}")
    :under => (:under(level), "under {level}")
    :faster_than => (:faster_than(Rate.units(level.units)), "faster-than {level}")
    :rising => (:rising, "rising")
  }

  (Sign { substance: metal.name, condition }, "{metal} {words}")
}

fn work_and_words(kind: WorkKind, break_in: BreakIn?) -> (Work, Text) {
  ending = if break_in is some(hours) { " break-in {hours}" } else { "" }
  match kind {
    :inspected => (:inspected, "inspected")
    :repaired => (:repaired(break_in), "repaired{ending}")
    :overhauled => (:overhauled(break_in), "overhauled{ending}")
  }
}

fn LabResult.reading_and_word(self) -> (Reading, Text) {
  match self {
    :plain(level) => (:exactly(level), "{level}")
    :less_than(level) => (:less_than(level), "<{level}")
    :more_than(level) => (:more_than(level), ">{level}")
  }
}

// Writes a machine's lines, and returns what a Machine answers if it's told the same directly.
fn Plan.write(self, name: Str, edit lines: List<Text>) -> List<Judgment> {
  var profile = Profile { capacity: 20, also_watched: ["iron"] }
  lines += ["machine {name}: holds 20 of {@brand}", "watch iron", "columns iron lead tin"]
  for setting in @above { lines.push(setting.apply(edit profile)) }
  var last_lines = List<Text>()
  for setting in @below { last_lines.push(setting.apply(edit profile)) }

  var machine = Machine.new(profile, @brand.oil(), stamp(@events.first()?.0 else 0))
  var hours = 0, filled_with = @brand, columns: List<Metal> = [:iron, :lead, :tin]
  var judgments = List<Judgment>()
  for (shift, event) in @events {
    hours += shift
    when = stamp(hours)
    match event {
      :change(brand) => {
        lines.push("{when.date} {hours} change {brand?.name else ""}")
        filled_with = brand else filled_with
        machine.change_oil(when, filled_with.oil())
      }
      :top_up(quarts, brand) => {
        lines.push("{when.date} {hours} top-up {quarts} {brand?.name else ""}")
        machine.top_up(when, quarts, (brand else filled_with).oil())
      }
      :shop(kind, break_in) => {
        (work, words) = work_and_words(kind, break_in)
        lines.push("{when.date} {hours} {words}")
        machine.add_shop_work(when, work)
      }
      :sample(results, has_new_columns) => {
        if has_new_columns {
          columns.reverse()
          lines.push("columns {columns.map(metal => metal.name).join(" ")}")
        }

        var readings = Readings(), line = "{when.date} {hours} sample"
        for at, metal in columns {
          if results[at] is some(given) {
            (reading, word) = given.reading_and_word()
            readings[metal.name] = reading
            line.add(" {word}")
          } else {
            line.add(" -")
          }
        }

        lines.push(line)
        judgments.push(machine.add_sample(when, readings))
      }
    }
  }

  lines += last_lines
  judgments
}

// Checks one sample's part of a report, which starts just after the machine's name.
fn expect_reported(judgment: Judgment, section: Str) {
  lines = section.lines()
  expect lines[0] == spelling(judgment.verdict).replace("-", " ").upper_ascii()
  expect lines.count(line => line.starts_with("  - "))
    == judgment.causes.size + judgment.findings.size
  for cause in judgment.causes {
    at = lines.find("  - Suspected cause: {cause.cause} ({cause.action.words})")
      else panic("a cause is missing")
    for index, sign in cause.signs {
      expect lines[at + 1 + index].starts_with("      {sign.substance} is ")
    }
  }

  for finding in judgment.findings {
    expect lines.any(
      line => line.starts_with("  - {finding.substance} ")
        and line.ends_with("({finding.action.words})")
    )
  }

  for substance, shown in judgment.evidence {
    (qualifier, ppm): (Str, Ppm) = match shown.measurement.reading {
      :exactly(number) => ("", number)
      :less_than(number) => ("<", number)
      :more_than(number) => (">", number)
    }

    written = "{qualifier}{ppm.text().without_trailing_zeros()}"
    row = lines.first_where(line => line.starts_with("  {substance} "))
      else panic("a row is missing")
    expect row.words().list()[1] == written
    for line in lines {
      if line.strip_prefix("  - {substance} reads ") is some(rest) {
        expect rest.starts_with("{written} ppm")
      }
    }
  }
}

test "a logbook is judged as its machines would be, and the report omits no reason or qualifier" (
  tractor: Plan,
  combine: Plan,
) {
  var lines: List<Text> = ["oil shop iron 2", "oil coop tin 9"]
  of_tractor = tractor.write("tractor engine", edit lines)
  of_combine = combine.write("combine engine", edit lines)
  reviews = logbook.review(lines.join("\n"))
  expect reviews.map(review => review.samples.map(sample => sample.judgment))
    == [of_tractor, of_combine]

  for scope in report.Scope.all {
    shown = match scope {
      :every_sample => of_tractor + of_combine
      :latest_sample => of_tractor.last_items(1) + of_combine.last_items(1)
    }

    text = report.text(reviews, scope)
    sections = text.split_text(" engine: ")
      .list()[1..]
      .filter(section => not section.starts_with("no samples yet"))
    expect sections.size == shown.size
    for at, judgment in shown { expect_reported(judgment, sections[at]) }
  }
}

test "a report has INSPECT in it until shop work follows the sample that called for it" (
  plan: Plan,
  limit: Level,
) {
  var lines: List<Text> = ["oil shop iron 2", "oil coop tin 9"]
  strict = Plan { ..plan, above: plan.above + [:limit(:iron, limit, :inspect)] }
  judgments = strict.write("tractor", edit lines)
  var hours = 0, sampled = 0, unanswered = List<Stamp>()
  for (shift, event) in plan.events {
    hours += shift
    if event is :shop(_, _) { unanswered.clear() }
    if event is :sample(_, _) {
      if judgments[sampled].verdict == :inspect { unanswered.push(stamp(hours)) }
      sampled += 1
    }
  }

  reviews = logbook.review(lines.join("\n"))
  expect reviews[0].open_inspect == unanswered.first()
  expect report.text(reviews, :latest_sample).contains("INSPECT")
    == (not unanswered.is_empty() or judgments.last()?.verdict == :inspect)
}

type Qualifier = less_than | more_than

// The same entry, with 0 for "<N", or else with N for ">N".
fn Event.retyped(self, qualifier: Qualifier) -> Event {
  :sample(results, has_new_columns) = self else return self
  var plain = copy results
  for at, given in results {
    if qualifier == :less_than and given is some(:less_than(_)) { plain[at] = LabResult.plain(0) }
    if qualifier == :more_than and given is some(:more_than(level)) {
      plain[at] = LabResult.plain(level)
    }
  }

  :sample(plain, has_new_columns)
}

fn Setting.heeds_less_than(self) -> Bool {
  self is :limit(_, _, _) or (self is :pattern(signs, _) and signs.any(sign => sign.1 == :under))
}

test "apart from absolute limits and a pattern's under, too little to detect is judged as 0" (
  plan: Plan,
) {
  qualified = Plan {
    ..plan,
    above: plan.above.filter(setting => not setting.heeds_less_than()),
    below: plan.below.filter(setting => not setting.heeds_less_than()),
  }

  retyped = Plan {
    ..qualified,
    events: plan.events.map(((shift, event)) => (shift, event.retyped(:less_than))),
  }

  var lines = List<Text>()
  var judgments = qualified.write("qualified", edit lines)
  for edit judgment in judgments {
    for _, edit shown in judgment.evidence {
      if shown.measurement.reading is :less_than(_) { shown.measurement.reading = :exactly(0) }
    }
  }

  of_retyped = retyped.write("retyped", edit lines)
  expect judgments == of_retyped
}

// Judges a sample that follows this plan's events.
fn Plan.judge_next(self, shift: Shift, sample: Event) -> Judgment {
  var lines = List<Text>()
  longer = Plan { ..self, events: @events + [(shift, sample)] }
  longer.write("tractor", edit lines).last() else panic("there's a sample")
}

test "more than the instrument reads has its number's figures, and any alarming trend" (
  plan: Plan,
  shift: Shift,
  results: [LabResult?; 3],
) {
  sample = Event.sample(results, false)
  qualified = plan.judge_next(shift, sample)
  for substance, plain in plan.judge_next(shift, sample.retyped(:more_than)).evidence {
    reading = qualified.evidence[substance].measurement.reading
    var expected = copy plain
    expected.measurement.reading = reading
    if reading is :more_than(_) and plain.trend is :steady | :unknown | :unclear | :breaking_in {
      expected.trend = :off_the_scale
    }

    expect qualified.evidence[substance] == expected
  }
}
