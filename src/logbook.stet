// Reads a logbook, in the format that README.md describes, and judges every sample in it.
import time
import unicode
import ./fill { Oil }
import ./judgment { Judgment }
import ./line { Line, Mistake }
import ./machine { Machine, Stamp }
import ./profile { Profile }
import ./reading { Readings }
import ./settings
import ./shop { Work }
import ./units { Contents, Interval, Volume }

pub data BadLine { number: Int, message: Text }

pub BadLine is Shown {
  fn text(self) -> Text { "line {@number}: {@message}" }
}

pub data JudgedSample {
  when: Stamp,
  changed: Stamp?,  // when its oil went in, if that's known
  judgment: Judgment,
}

pub data Review {
  name: Text,
  samples: List<JudgedSample> = [],
  changed_since: Stamp? = none,       // the latest oil change, if it came after the last sample
  work_since: (Stamp, Work)? = none,  // the latest shop work, likewise
  open_inspect: Stamp? = none,        // the earliest INSPECT with no shop work after it
}

// Returns a review of each machine, in the logbook's order. One mistake refuses the whole logbook,
// since leaving out a line could change any verdict after it.
pub fn review(text: Str) -> List<Review> {
  var book = Logbook {}
  for index, line in with_plain_breaks(text).lines() {
    book.read_line(Line.new(line), index + 1) catch mistake {
      fail BadLine { number: index + 1, message: mistake.message }
    }
  }

  book.pages.values().map(page => page.replay())
}

// Pasted text may end its lines with any of these. If one were taken for a space, a comment would
// swallow the entries after it.
const other_breaks: List<Text> = ["\r\n", "\r", "\u{b}", "\u{c}", "\u{85}", "\u{2028}", "\u{2029}"]

fn with_plain_breaks(text: Str) -> Text {
  var plain = Text(text)
  for other in other_breaks { plain = plain.replace(other, "\n") }
  plain
}

// An event with no oil uses the one that the sump was last filled with.
type Event = change(Oil?) | top_up(Volume, Oil?) | sample(Readings) | shop(Work)

data Entry { line_number: Int, when: Stamp, event: Event }

// All that the logbook says about one machine.
data Page {
  name: Text,
  profile: Profile,
  oil: Oil,
  columns: List<Text> = [],
  entries: List<Entry> = [],
}

// The keys are the names, without regard to case.
type Logbook { oils: Map<Text, Oil> = Map(), pages: Map<Text, Page> = Map(), current: Text = "" }

fn Logbook.read_line(edit self, take line: Line, number: Int) {
  if line.is_done() { return }
  if line.skip("oil") {
    @read_oil(edit line)
  } else if line.skip("machine") {
    @read_machine(edit line)
  } else {
    edit page = @pages.get(@current) else fail line.expected("\"oil\" or \"machine\"")
    if line.skip("columns") {
      page.columns = read_columns(edit line)
    } else if not settings.read_setting(edit line, edit page.profile) {
      date = line.read("a setting, or a date such as 2026-04-30", word => time.Date.parse(word))
      when = Stamp { date, hours: line.hours() }
      event = read_event(edit line, page.columns, @oils)
      page.entries.push(Entry { line_number: number, when, event })
    }
  }

  line.finish()
}

fn Logbook.read_oil(edit self, edit line: Line) {
  name = line.name("the oil's name")
  if @oils.has(name) { fail given_twice("the oil {name}") }
  var contents = Contents()
  while not line.is_done() {
    substance = line.substance()
    if contents.has(substance) { fail given_twice(substance) }
    contents[substance] = line.ppm()
  }

  @oils[name] = Oil { name, contents }
}

fn Logbook.read_machine(edit self, edit line: Line) {
  name = line.up_to_colon("the machine's name")
  key = unicode.name_key(name)
  if @pages.has(key) { fail given_twice("the machine {name}") }
  if not line.skip("holds") { fail line.expected("\"holds\"") }
  capacity = line.volume()
  if not line.skip("of") { fail line.expected("\"of\"") }
  @pages[key] = Page { name, profile: Profile { capacity }, oil: read_known_oil(edit line, @oils) }
  @current = key
}

fn read_known_oil(edit line: Line, oils: Map<Text, Oil>) -> Oil {
  line.read("an oil that's described above", name => copy (try oils.get(name)))
}

fn read_columns(edit line: Line) -> List<Text> {
  var columns: List<Text> = [line.substance()]
  while not line.is_done() {
    substance = line.substance()
    if columns.has(substance) { fail given_twice(substance) }
    columns.push(substance)
  }

  columns
}

fn read_event(edit line: Line, columns: [Text], oils: Map<Text, Oil>) -> Event {
  if line.skip("sample") { return :sample(read_readings(edit line, columns)) }
  if line.skip("change") { return :change(read_optional_oil(edit line, oils)) }
  if line.skip("inspected") { return :shop(:inspected) }
  if line.skip("repaired") { return :shop(:repaired(read_break_in(edit line))) }
  if line.skip("overhauled") { return :shop(:overhauled(read_break_in(edit line))) }
  if not line.skip("top-up") {
    fail line.expected("sample, change, top-up, inspected, repaired or overhauled")
  }

  amount = line.volume()
  :top_up(amount, read_optional_oil(edit line, oils))
}

fn read_break_in(edit line: Line) -> Interval? {
  if line.skip("break-in") { line.interval() } else { none }
}

fn read_optional_oil(edit line: Line, oils: Map<Text, Oil>) -> Oil? {
  if line.is_done() { none } else { read_known_oil(edit line, oils) }
}

// Every column needs a value or a dash, or else the numbers could slip into the wrong columns.
fn read_readings(edit line: Line, columns: [Text]) -> Readings {
  if columns.is_empty() {
    fail Mistake { message: "a sample needs a \"columns\" line above it" }
  }

  var readings = Readings()
  for substance in columns {
    if line.is_done() { fail line.expected("a number or - for {substance}") }
    if not line.skip("-") { readings[substance] = line.reading() }
  }

  readings
}

fn given_twice(what: Str) -> Mistake { Mistake { message: "{what} is given twice" } }

fn Page.replay(self) -> Review {
  var reviewed = Review { name: @name }
  first = @entries.first() else return reviewed
  var machine = Machine.new(@profile, @oil, first.when)
  var changed: Stamp? = none
  for entry in @entries {
    when = entry.when
    judged = entry.apply(edit machine) catch refusal {
      fail BadLine { number: entry.line_number, message: refusal.message }
    }

    if entry.event is :change(_) {
      changed = when
      reviewed.changed_since = when
    }

    if entry.event is :shop(work) { reviewed.work_since = (when, work) }
    if judged is some(judgment) {
      reviewed.samples.push(JudgedSample { when, changed, judgment })
      reviewed.changed_since = none
      reviewed.work_since = none
    }
  }

  reviewed.open_inspect = machine.open_inspect
  reviewed
}

fn Entry.apply(self, edit machine: Machine) -> Judgment? {
  match @event {
    :change(oil) => machine.change_oil(@when, oil else machine.fill.oil)
    :top_up(amount, oil) => machine.top_up(@when, amount, oil else machine.fill.oil)
    :sample(readings) => return machine.add_sample(@when, readings)
    :shop(work) => machine.add_shop_work(@when, work)
  }

  none
}
