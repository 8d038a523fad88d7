import ./trend { Sensitivity }

fn profile_of(lines: [Str]) -> Profile {
  var profile = Profile { capacity: 20 }
  for text in lines {
    var line = Line.new(text)
    is_setting = read_setting(edit line, edit profile)
    expect is_setting
    line.finish()
  }

  profile
}

fn mistake_in(text: Str) -> Text {
  _ = profile_of([text]) catch mistake { return mistake.message }
  "none"
}

test "limits, watched substances and sensitivity" {
  lines: List<Str> = [
    "Limit Iron 100 change-oil  # from the dealer",
    "rate-limit iron 12.5 inspect",
    "watch tin lead",
    "jump 1.5",
    "scatter 3",
    "shortest 10",
  ]
  expect profile_of(lines) == Profile {
    capacity: 20,
    limits: [Limit { substance: "iron", ppm: 100, action: :change_oil }],
    rate_limits: [RateLimit { substance: "iron", rate: 12.5, action: :inspect }],
    also_watched: ["tin", "lead"],
    sensitivity: Sensitivity { jump: 1.5, scatter: 3, shortest: 10 },
  }
}

test "a pattern with each kind of sign" {
  text = "pattern Worn #3 ring: resample if a over 1 and b under 2 and c faster-than 3 and d rising"
  signs: List<Sign> = [
    Sign { substance: "a", condition: :over(1) },
    Sign { substance: "b", condition: :under(2) },
    Sign { substance: "c", condition: :faster_than(3) },
    Sign { substance: "d", condition: :rising },
  ]
  expect profile_of([text]).patterns
    == [Pattern { cause: "Worn #3 ring", signs, action: :resample }]
}

test "mistakes say what was expected" {
  expect mistake_in("limit iron 100 normal")
    == `expected resample, change-oil or inspect, but found "normal"`
  expect mistake_in("limit 100 inspect") == `expected a substance, such as iron, but found "100"`
  expect mistake_in("watch tin, lead") == `expected a substance, such as iron, but found "tin,"`
  expect mistake_in("limit iron 1 inspect now") == `expected the end of the line, but found "now"`
  expect mistake_in("limit iron {each("-1", "1000001", "0.001", "1,200")} inspect")
    .starts_with("expected ppm from 0 to 1000000")
  expect mistake_in("rate-limit iron -1 inspect").starts_with("expected ppm per 100 hours")
  expect mistake_in("jump 0.5") == `expected a factor from 1 to 1000, but found "0.5"`
  expect mistake_in("shortest 0") == `expected hours from 0.01 to 1000000, but found "0"`
}

test "a pattern needs a cause and at least one sign, and has no alternatives" {
  expect mistake_in("pattern dirt inspect if a rising") == "expected a cause and then a colon"
  expect mistake_in("pattern : inspect if a rising") == `expected a cause, but found ":"`
  expect mistake_in("pattern dirt: inspect") == `expected "if", but found the end of the line`
  expect mistake_in("pattern dirt: inspect if a rising or b rising")
    == `expected "and", but found "or"`
}
