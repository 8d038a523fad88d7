// Reads one line of a logbook, a word at a time.
import unicode
import ./reading { LeastDetected, MostRead, Reading }
import ./units { Amount, Concentration, Hours, Interval, Ppm, Rate, Time, Volume }

pub data Mistake { message: Text }

pub type Line { words: List<Text>, at: Size = 0 }

// A comment is a line that starts with #, or what follows a # that stands alone. So a machine can
// be called "tractor #2".
pub fn Line.new(text: Str) -> Line {
  var words = List<Text>()
  for word in unicode.words(text) {
    if word == "#" or (words.is_empty() and word.starts_with("#")) { break }
    words.push(word)
  }

  Line { words }
}

pub fn Line.is_done(self) -> Bool { @at >= @words.size }

// Says that the next word isn't what was wanted.
pub fn Line.expected(self, wanted: Str) -> Mistake {
  found = if @words.get(@at) is some(word) { "\"{word}\"" } else { "the end of the line" }
  Mistake { message: "expected {wanted}, but found {found}" }
}

// Gives the next word to `parse`, in lower case, and moves past it if that makes sense of it.
pub fn Line.read<T: Owned>(edit self, wanted: Str, parse: fn(Str) -> T?) -> T {
  word = @words.get(@at) else fail @expected(wanted)
  value = parse(unicode.name_key(word)) else fail @expected(wanted)
  @at += 1
  value
}

// Moves past the next word if it's this one.
pub fn Line.skip(edit self, keyword: Str) -> Bool {
  is_next = @words.get(@at) is some(word) and word.equals_no_case_ascii(keyword)
  if is_next { @at += 1 }
  is_next
}

pub fn Line.finish(self) {
  if not @is_done() { fail @expected("the end of the line") }
}

// Returns the words before the next colon that ends a word, as they were typed.
pub fn Line.up_to_colon(edit self, wanted: Str) -> Text {
  last = @words[@at..].find_where(word => word.ends_with(":"))
    else fail Mistake { message: "expected {wanted} and then a colon" }
  text = @words[@at..@at + last + 1].join(" ").trim_suffix(":").trim()
  if text.is_empty() { fail @expected(wanted) }
  @at += last + 1
  text
}

pub fn Line.name(edit self, wanted: Str) -> Text { @read(wanted, word => Text(word)) }

// A name has to start with a letter, so that a stray number isn't taken for one. A comma after it
// would make it a different substance.
pub fn Line.substance(edit self) -> Text {
  @read("a substance, such as iron", word => {
    if word.bytes[0].is_letter() and not word.has(',') { Text(word) } else { none }
  })
}

pub fn Line.ppm(edit self) -> Ppm {
  @read(
    "ppm from 0 to 1000000, with up to two decimals",
    word => Ppm.of(try Concentration.read(word)),
  )
}

// A sample's result is the only number that may have < or > before it.
pub fn Line.reading(edit self) -> Reading {
  if @next_starts_with("<") {
    @read(
      "ppm from 0.01 to 1000000 right after <, with up to two decimals",
      word => Reading.less_than(try LeastDetected.of(try number_after("<", word))),
    )
  } else if @next_starts_with(">") {
    @read(
      "ppm from 0 to 999999.99 right after >, with up to two decimals",
      word => Reading.more_than(try MostRead.of(try number_after(">", word))),
    )
  } else {
    :exactly(@ppm())
  }
}

fn number_after(qualifier: Str, word: Str) -> Concentration? {
  Concentration.read(try word.strip_prefix(qualifier))
}

fn Line.next_starts_with(self, prefix: Str) -> Bool {
  @words.get(@at) is some(word) and word.starts_with(prefix)
}

pub fn Line.rate(edit self) -> Rate {
  @read("ppm per 100 hours, with up to two decimals", word => {
    rate = try Rate.read(word)
    if rate >= 0 { rate } else { none }
  })
}

pub fn Line.hours(edit self) -> Hours {
  @read("hours from 0 to 1000000, with up to two decimals", word => Hours.of(try Time.read(word)))
}

pub fn Line.interval(edit self) -> Interval {
  @read("hours from 0.01 to 1000000", word => Interval.of(try Time.read(word)))
}

pub fn Line.volume(edit self) -> Volume {
  @read("an amount of oil from 0.01 to 1000000", word => Volume.of(try Amount.read(word)))
}
