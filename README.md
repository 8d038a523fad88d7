# Tractor oil sample verdicts

This program is for a farmer who mails oil samples to a laboratory, and gets back columns of metal
concentrations. You keep those results in a logbook, along with each machine's hours, oil changes,
top-ups and limits. The program subtracts what fresh oil contains, corrects for top-ups, and compares
wear per hour with the machine's earlier samples. It answers **normal**, **resample**, **change oil**
or **inspect**, and shows the evidence. It's a Stet library, with a small command that drives it.

## Running it
Build the command, and give it a logbook:

```sh
stet build
tmp/main <<'END'
oil 15w40 iron 1 silicon 6

machine Tractor engine: holds 28 of 15w40
limit iron 100 change-oil
pattern dirt in the air intake: inspect if silicon over 10 and iron rising

columns                iron silicon
2026-03-02 4000 change
2026-05-20 4100 sample 13   8
2026-07-10 4150 top-up 7
2026-09-25 4200 sample 45   21
END
```

It prints:

```text
Tractor engine: INSPECT
  Sampled on 2026-09-25 at 4200 h, with 200 h on the oil.
  - Suspected cause: dirt in the air intake (inspect)
      silicon is 17.43 ppm once corrected, which is over 10
      iron is gaining 40 ppm per 100 h, against a usual 12
  - iron is gaining 40 ppm per 100 h, against a usual 12 (resample)
  - silicon is gaining 15.43 ppm per 100 h, against a usual 2 (resample)

  ppm      reading  fresh oil  corrected  per 100 h  usual  since   trend
  iron          45          1         52         40     12  4100 h  rising
  silicon       21          6      17.43      15.43      2  4100 h  rising
```

You'll usually keep the logbook in a file. The first of these commands shows each machine's latest
sample, and the second shows every sample of one machine:

```sh
tmp/main examples/farm.txt
tmp/main examples/farm.txt --all --machine "Tractor engine"
```

The exit code is 0 whatever the verdicts are. It's 1 for a mistake in the logbook, 2 for a wrong option
or a file that can't be read, 3 if the output was lost, and 141 if the pipe that it went to was closed.

## What's proved, and what's only tested
`stet prove` checks the proofs, and `stet test --scripts` runs the tests. These things are **proved** of
the library's `Machine`, for any limits and any entries. Later sections give the terms and exact rules.

- **No limit is excused.** A reading or a rate above a limit gets at least that limit's action, whatever
  the trend or the shop work. A sample isn't normal if its result could be above a limit, or if its
  figure without top-ups is.
- **No wear is measured across an oil change.** A change discards every concentration of the old oil.
- **A cause is named when, and only when, one sample's figures show all its signs.** An `under` is never
  met by a `>N`, or by a `<N` whose N would be corrected to more than the pattern's figure.
- **The verdict is the most serious that the reasons call for,** and a reason is listed just when the
  figures show it. A sample isn't normal if a watched substance is missing or reads `>N`.
- **Trends, usual rates and checkpoints follow their rules,** given the figures, and so does the choice
  of where a rate starts. A doubtful rate only becomes the usual through `inspected`, and one that spans
  a repair or starts during break-in never does.
- **An INSPECT stays open until shop work is entered.** Shop work does just what's said below to rises,
  usual rates and break-in, and changes nothing that's known of the oil.
- **An entry is refused just when the rules for entries say so,** and then it changes nothing. No entry
  causes an overflow or any other panic.
- **With no top-ups, the figures are exact** apart from rounding, taking `<N` as 0 and `>N` as N.
- **With top-ups, the figures are within bounds.** The "fresh oil" figure lies between those of the oils
  in the sump, and the figure without top-ups is never below the reading. A top-up never makes a rise
  look gentler than it reads, unless its oil holds more than the level that the rate starts from.
- **No top-up is overlooked.** In an oil's first sample, the corrected level makes up for at least the
  steady wear that any one top-up thinned away. A later one is the sum of its steps, held within its two
  bounds, or at least that if oil of unknown age was topped up before its first sample. A step's gain is
  scaled up exactly for a single top-up, and for several by at least what any one of them calls for.

These things are **only tested**, mostly on simulated sumps whose true wear is known:

- The exact figures after top-ups match the true wear, and so do the verdicts of limits and patterns.
  That includes each step's gain, and the corrected level's upper bound. The simulation has three
  substances, two oils, and top-ups of up to half the sump.
- The figure without top-ups is what a second sump with no top-ups reads, with the exception that's
  given below. A reading's shortfall is allowed for, and so is wear from before the first entry.
- A `<N` meets no `under` that a level below N would be corrected above, apart from rounding.
- A trend alone doesn't condemn a healthy machine for a wrong bottle that fell, or for scatter in its
  first sample. The second is only tried on fills no longer than that sample's run, or over twice it.
- Steady wear is normal once an inspection has made it the usual, and a trend alone never sends a mended
  or breaking-in machine back to the shop.
- A logbook gets the judgments that a `Machine` would give, and the exit codes are right. The report has
  every verdict and reason, keeps each `<` or `>`, and names an open INSPECT. In that code, overflow and
  indexes are checked as it runs.

## The limits of the verdicts
**A sound machine can be doubted.**
- Your entries can't tell a wrong bottle from an oil change that you forgot, and neither always shows as
  a reading that fell. A wrong bottle can break a rate limit, or make the next true sample break one. If
  it reads high and a top-up follows, it stays in the corrected level. So delete the bottle's line, or add
  the change. Don't answer with `inspected`, which can make the false rate the usual.
- Readings that are a few ppm off can end in INSPECT if the usual rate is low, and a rate limit allows
  nothing for scatter. With no usual rate, fast but steady wear between close samples is called a jump.
- `<N` counts as 0, so a run of them can make the usual rate 0. A `<N` or a `>N` can be said to have
  fallen when it hasn't, as when 8 is followed by `<10`.
- A sample's line that's pasted twice confirms its own rise. A reading that dropped after a rise can be
  "still rising", since it's measured from before that rise.
- Metal left in the oil after a repair can still meet a limit or a pattern, and open a new INSPECT. So
  can a rate that counts hours before the repair. Changing the oil at the repair prevents such a rate.
- If the first sample of oil of unknown age is below its "fresh oil" figure, the figure without top-ups
  can later be too high. That takes a top-up before that sample, or one of a leaner oil than the fill's.

**Trouble can be missed.**
- Wear beyond what the instrument reads can't be seen. The figures from `>500` are those of 500, so it
  can miss a rate limit or a pattern's `over`.
- A `<N` can be NORMAL where only a top-up keeps it within a limit. Just after a top-up of half the sump,
  `<20` passes a limit of 30, though the oil may have held nearly 40.
- A trend alone can miss very fast wear after a break-in, a short history or `inspected`, so set a rate
  limit too.
- `inspected` takes the shop's word for every substance's rise, whatever the shop was asked about. If the
  shop missed a fault, its wear is called steady until it gets worse. Your limits, rate limits and
  patterns' other signs still apply.
- CHANGE OIL doesn't stay open as INSPECT does, so an earlier one only shows with `--all`.
- On oil of unknown age that was topped up before its first sample, the corrected level may be only the
  least that it could be, for hundreds of hours and with no warning. So a pattern's `over` can be missed,
  or its `under` met too easily. More iron can even get a milder verdict there, since faster wear means
  that less of it came before the top-ups. A `<N` may also fail to meet an `under` that it should.

**Some slips of the pen pass in silence,** such as a misspelled substance in an oil, or too many hours
if the calendar allows them.

## The logbook
Keep one text file, and add a line whenever something happens.

| Line | Meaning |
|-|-|
| `oil NAME SUBSTANCE PPM ...` | What a fresh oil contains. Its name is one word. Anything not listed is 0. |
| `machine NAME: holds AMOUNT of OIL` | Starts a machine. An engine and its hydraulics are two machines. |
| `limit SUBSTANCE PPM ACTION` | An absolute limit on the reading. A substance may have several. |
| `rate-limit SUBSTANCE RATE ACTION` | A limit on wear, in ppm per 100 hours. |
| `pattern CAUSE: ACTION if SIGN and SIGN ...` | A warning pattern. |
| `watch SUBSTANCE ...` | Judges a substance that has no limit or pattern by its trend. |
| `jump 2`, `scatter 5`, `shortest 20` | Change these three defaults, which are explained below. |
| `columns SUBSTANCE ...` | The order of the numbers in the samples that follow. |
| `DATE HOURS sample PPM ...` | The results, such as `13`, `<1` or `>500`. Write `-` for one that wasn't measured. |
| `DATE HOURS top-up AMOUNT [OIL]` | In the same unit as the machine's amount. |
| `DATE HOURS change [OIL]` | An oil change. Enter a sample of the drained oil *before* it. |
| `DATE HOURS inspected` | The shop found nothing wrong. |
| `DATE HOURS repaired [break-in N]` | A repair, with N hours of break-in, from 0.01 to 1000000. |
| `DATE HOURS overhauled [break-in N]` | A repair that also forgets the usual rates. |
| `# ...` | A comment. |

An ACTION is `resample`, `change-oil` or `inspect`. A SIGN is a substance and then `over PPM` or
`under PPM` (both about the corrected level), `faster-than RATE` or `rising`. HOURS is the hour
meter. Concentrations are in ppm, so 0.2% water is 2000. Numbers may have two decimals.

Write a result as the laboratory does: `<N` if there was too little to detect, and `>N` if there was more
than its instrument reads. Leave no space after the `<` or `>`, which is called its *qualifier*. `<0` and
`>1000000` can't be true, so they're mistakes, as is a qualifier before any number that isn't a result.

An entry is refused if its date or hours go backward, if the meter ran faster than the calendar allows,
if it's a top-up of a whole sump, or if it's a sample of a machine that watches nothing.

## How a sample is judged
A substance is *watched* if a limit, a pattern or a `watch` line names it. The others are only shown.
The verdict is the most serious of these, in the order inspect, change oil, resample, or else it's normal:

| Evidence | Calls for |
|-|-|
| A reading or a rate above its limit | the limit's action |
| All of a pattern's signs | the pattern's action |
| A reading that would be above its limit without the top-ups | resample |
| Any other `<N` or `>N` that could be on either side of its limit | resample |
| A rate that's rising | resample |
| A rate that's rising again, with no steady or fallen reading or shop work in between | inspect |
| A rate that would be rising, but spans a repair | resample |
| A reading that fell more than top-ups and scatter explain | resample |
| Oil that's too new for a rate, and already reads high | resample |
| A reading too soon after a sample for a rate, that has already gained too much | resample |
| A `>N` that's off the scale | resample |
| A watched substance that wasn't measured | resample |

### Corrected levels
The "fresh oil" figure is what the fill and its top-ups brought with them. A reading's *excess* is how far
it's above that figure, and its *shortfall* is how far it's below.

The *corrected* level is what the machine added, and it adds up from sample to sample. Each *step* is the
gain since this oil's previous reading, or its change, corrected as steady wear for the top-ups in
between. Earlier readings that fell are skipped. If the oil's change wasn't entered, it's of *unknown
age*, and the steps follow its first sample's excess or shortfall. The total is never below the reading's
excess, nor above that excess with every top-up undone in full, so it's 0 if there's no excess.

A reading *without top-ups* is what the oil of this fill contains, plus the corrected level or less the
shortfall, whichever oils were poured in since. It's never taken as less than the reading. If the samples
don't yet show how much wear came before the first entry, it's the most that it could be, and the report
says "could be up to".

### Rates and trends
A sample's rate starts from this oil's latest trusted reading that's at least `shortest` hours old, or
else from the oil change if that's as old. A reading that didn't fall is *trusted* if it was steady, too
early to say, breaking in or off the scale, if it replaced a fall, or if its rate spans a repair. So a
resample is compared with the reading before the doubtful one. If the latest trusted reading is too recent
for a rate, the sample is still checked against it for a fall, and outside break-in for a jump.

A rate is *rising* if it's over `jump` times the usual one, and the reading is more than its allowance
above where the usual rate would have taken it. A reading's *allowance* is `scatter` ppm or a tenth of the
reading, whichever is more. Neither an oil change nor a top-up forgets a rise or alters the usual rate.

A rate is *learned* if its trend is steady or too early to say, unless it spans a repair, a reason names
its substance, or top-ups left less than half of `shortest` hours' worth of its wear. Each learned rate is
weighed by the meter hours that it spans. The *usual* rate is the lowest that, with those below it, has at
least half of all those hours.

A short history catches only large rises. If a rate spans more than twice all those hours, `scatter` is
stretched in that proportion: after 20 hours of history, a 250-hour fill is allowed 5 × 250 / 20 = 62.5 ppm
more than the usual rate would add. A fast rate within that is "too early to say".

A reading that fell clears an earlier rise, and can start a rate only until a reading that didn't fall
has been judged. If that one's rate started from the fall, it *replaces* the fall. Its own verdict stays,
and any rise is remembered.

Rate limits also apply to a sample's rate since that substance's latest *checkpoint*, if that's at least
`shortest` hours old. It's corrected for top-ups as any rate is. An oil's first checkpoint is its change,
or else its first reading. The next is the first reading that didn't fall and is at least `shortest` hours
later, whatever the doubts or shop work. The table, trends and patterns don't use this rate. If only it
breaks a limit, the reason says where it starts, as in "iron has gained 190 ppm per 100 h since 0 h".

### Results with `<` or `>`
- Both count as measured, and the report keeps the qualifier wherever it gives the reading itself. Every
  other figure takes `<N` as 0 and `>N` as N, and so do trends, rate limits and later samples.
- An absolute limit goes by what the result says. `>500` is above a limit of 500 or less, and `<5` is
  within a limit of 5 or more. But `>500` *could be above* a limit of 600, as `<5` could one of 2, so ask
  the laboratory for a test that reads as far as your limit.
- Where a `>N` would be "steady", "too early to say", "up, within scatter" or "breaking in", its trend is
  "off the scale", whether or not it's watched. That neither sets nor clears a rise.
- `>N` never meets a pattern's `under`. `<N` meets it only if, besides, no plain result up to N would be
  corrected to more than the pattern's figure. So with nothing to correct, `<2` meets `under 2`, and `<20`
  doesn't.
- `>N` also meets `over` when its corrected level is above 0 and equals the figure.

### Shop work
An INSPECT stays open until you write `inspected`, `repaired` or `overhauled` after its sample. If the
latest sample has another verdict, the report names the earliest open one.

Shop entries affect only the samples written after them. If any follow the latest sample, its verdict
stays, and the report names the last. Each forgets every remembered rise, so the next rise is a first
one. None is an oil change, so if the shop changed the oil, enter a `change` too.

- **`inspected`** is for a sound machine, such as one on heavier work. For each substance whose rise was
  remembered, its latest rising rate, with that rate's hours, replaces all the rates behind its usual.
  Other substances keep theirs.
- **`repaired`** keeps the usual rates, and **`overhauled`** forgets them all.
- A rate **spans a repair** if it starts at a lower meter reading than the latest repair or overhaul.
  If it would be rising, its trend is "up, across a repair". That isn't a pattern's `rising`, and neither
  sets nor clears a remembered rise.
- **Break-in** ends at HOURS + N, and no later entry brings that forward. If a rate starts before then,
  or a sample with no rate is taken before then, the trend is "breaking in" unless the reading fell, and
  that trend calls for nothing. This holds however long the rate runs, so take a sample or change the oil
  when break-in ends.

## As a library
`logbook.review(text)` returns the judgments as data, and `report.text` puts them into words. To
keep the records some other way, drive a `Machine` from a module in src/:

```stet
import time
import ./fill { Oil }
import ./machine { Machine, Stamp }
import ./profile { Limit, Profile }

fn main() {
  oil = Oil { name: "15w40", contents: Map.of_pairs([("iron", 1)]) }
  limit = Limit { substance: "iron", ppm: 100, action: :change_oil }
  spring = Stamp { date: time.Date { year: 2026, month: 3, day: 2 }, hours: 4000 }
  fall = Stamp { date: time.Date { year: 2026, month: 9, day: 25 }, hours: 4200 }

  var engine = Machine.new(Profile { capacity: 28, limits: [limit] }, oil, spring)
  engine.change_oil(spring, oil)
  judgment = engine.add_sample(fall, Map.of_pairs([("iron", :exactly(120))]))
  Console.print(judgment.verdict.words)  // change oil
}
```

A result is a `Reading`: `:exactly(120)`, `:less_than(1)` or `:more_than(500)`. It comes back as it was
given, in `judgment.evidence["iron"].measurement.reading`.

Enter shop work with `engine.add_shop_work(when, work)`, where `work` is `:inspected`, or `:repaired` or
`:overhauled` with its hours of break-in, as in `:repaired(none)` and `:overhauled(100)`. A `Machine`
and a `Review` both have `open_inspect`: the date and hours of the earliest open INSPECT, or none.

## Finding your way around
SPEC.md is the owner's brief. NOTES.md has the rules that must always hold, and the details left out here.

Start reading the code at `Machine.add_sample` in src/machine.stet. It gets a sample's figures from
fill.stet, its trends from trend.stet and its verdict from judgment.stet. Around those, logbook.stet reads
the text and report.stet writes the answer. A module's own tests are beside it. Those that follow one
subject through the whole library are in src/subjects, and the helpers that they share are in src/helpers.
