// Reads the lines of a logbook that make up a machine's profile.
import ./line { Line, Mistake }
import ./profile { Action, Condition, Limit, Pattern, Profile, RateLimit, Sign }
import ./units { Factor, Ratio }

// Returns false, having read nothing, if the line is of some other kind.
pub fn read_setting(edit line: Line, edit profile: Profile) -> Bool {
  if line.skip("limit") {
    substance = line.substance()
    ppm = line.ppm()
    profile.limits.push(Limit { substance, ppm, action: read_action(edit line) })
  } else if line.skip("rate-limit") {
    substance = line.substance()
    rate = line.rate()
    profile.rate_limits.push(RateLimit { substance, rate, action: read_action(edit line) })
  } else if line.skip("pattern") {
    profile.patterns.push(read_pattern(edit line))
  } else if line.skip("watch") {
    profile.also_watched.push(line.substance())
    while not line.is_done() { profile.also_watched.push(line.substance()) }
  } else if line.skip("jump") {
    profile.sensitivity.jump =
      line.read("a factor from 1 to 1000", word => Factor.of(try Ratio.read(word)))
  } else if line.skip("scatter") {
    profile.sensitivity.scatter = line.ppm()
  } else if line.skip("shortest") {
    profile.sensitivity.shortest = line.interval()
  } else {
    return false
  }

  true
}

fn read_action(edit line: Line) -> Action {
  if line.skip("resample") { return :resample }
  if line.skip("change-oil") { return :change_oil }
  if line.skip("inspect") { return :inspect }
  fail line.expected("resample, change-oil or inspect")
}

fn read_pattern(edit line: Line) -> Pattern {
  cause = line.up_to_colon("a cause")
  action = read_action(edit line)
  if not line.skip("if") { fail line.expected("\"if\"") }
  var signs: List<Sign> = [read_sign(edit line)]
  while not line.is_done() {
    if not line.skip("and") { fail line.expected("\"and\"") }
    signs.push(read_sign(edit line))
  }

  Pattern { cause, signs, action }
}

fn read_sign(edit line: Line) -> Sign {
  substance = line.substance()
  Sign { substance, condition: read_condition(edit line) }
}

fn read_condition(edit line: Line) -> Condition {
  if line.skip("over") { return :over(line.ppm()) }
  if line.skip("under") { return :under(line.ppm()) }
  if line.skip("faster-than") { return :faster_than(line.rate()) }
  if line.skip("rising") { return :rising }
  fail line.expected("over, under, faster-than or rising")
}
