# Tractor oil sample verdicts

Judges a laboratory's oil test results for farm machinery. It subtracts what fresh oil contains,
corrects for top-ups, and compares wear per hour with the machine's earlier samples. It answers
**normal**, **resample**, **change oil** or **inspect**, and shows the evidence.

    stet build
    tmp/main examples/farm.txt
    tmp/main examples/farm.txt --all --machine "Tractor engine"

The first run shows each machine's latest sample, and the second every sample of one machine. The
exit code is 0 whatever the verdicts, 1 for a mistake in the logbook, 2 for a wrong option or a file
that can't be read, 3 if the output was lost, and 141 if the pipe that it went to was closed.

## The logbook
Keep one text file, and add a line whenever something happens. This one:

    oil 15w40 iron 1 silicon 6

    machine Tractor engine: holds 28 of 15w40
    limit iron 100 change-oil
    pattern dirt in the air intake: inspect if silicon over 10 and iron rising

    columns                iron silicon
    2026-03-02 4000 change
    2026-05-20 4100 sample 13   8
    2026-07-10 4150 top-up 7
    2026-09-25 4200 sample 45   21

gives:

    Tractor engine: INSPECT
      Sampled on 2026-09-25 at 4200 h, with 200 h on the oil.
      - Suspected cause: dirt in the air intake (inspect)
          silicon is 17.43 ppm once corrected, which is over 10
          iron is gaining 40 ppm per 100 h, against a usual 12
      - iron is gaining 40 ppm per 100 h, against a usual 12 (resample)
      - silicon is gaining 15.43 ppm per 100 h, against a usual 2 (resample)

      ppm      reading  fresh oil  corrected  per 100 h  usual  since   trend
      iron          45          1         52         40     12  4100 h  rising
      silicon       21          6      17.43      15.43      2  4100 h  rising

| Line | Meaning |
|-|-|
| `oil NAME SUBSTANCE PPM ...` | What a fresh oil contains. Its name is one word. Anything not listed is 0. |
| `machine NAME: holds AMOUNT of OIL` | Starts a machine. An engine and its hydraulics are two machines. |
| `limit SUBSTANCE PPM ACTION` | An absolute limit on the reading. A substance may have several. |
| `rate-limit SUBSTANCE RATE ACTION` | A limit on wear, in ppm per 100 hours. |
| `pattern CAUSE: ACTION if SIGN and SIGN ...` | A warning pattern. |
| `watch SUBSTANCE ...` | Judges a substance that has no limit or pattern by its trend. |
| `jump 2`, `scatter 5`, `shortest 20` | Change these three defaults, which are explained below. |
| `columns SUBSTANCE ...` | The order of the numbers in the samples that follow. |
| `DATE HOURS sample PPM ...` | The results, such as `13`, `<1` or `>500`. Write `-` for one that wasn't measured. |
| `DATE HOURS top-up AMOUNT [OIL]` | In the same unit as the machine's amount. |
| `DATE HOURS change [OIL]` | An oil change. Enter a sample of the drained oil *before* it. |
| `DATE HOURS inspected` | The shop found nothing wrong. |
| `DATE HOURS repaired [break-in N]` | A repair, with N hours of break-in, from 0.01 to 1000000. |
| `DATE HOURS overhauled [break-in N]` | A repair that also forgets the usual rates. |
| `# ...` | A comment. |

An ACTION is `resample`, `change-oil` or `inspect`. A SIGN is a substance and then `over PPM` or
`under PPM` (both about the corrected level), `faster-than RATE` or `rising`. HOURS is the hour
meter. Concentrations are in ppm, so 0.2% water is 2000. Numbers may have two decimals.

## Results with `<` or `>`
Write a result as the laboratory does, with no space after the sign: `<N` if there was too little to
detect, and `>N` if there was more than its instrument reads. Both count as measured. `<0` and
`>1000000` can't be true, so they're mistakes, as is a sign before any number that isn't a result.

- The report keeps the sign wherever it gives the reading itself:
  `iron reads >500 ppm, above its limit of 100 (change oil)`.
- Corrected levels, rates and trends take `<N` as 0 and `>N` as N, and so do later samples that are
  measured from it. Those figures are printed with no sign.
- An absolute limit goes by what the result says. `>500` is above a limit of 500 or less, and `<5` is
  within a limit of 5 or more. But `>500` *could be above* a limit of 600, as `<5` could one of 2, and
  that calls for a resample. Ask the laboratory for a test that reads as far as your limit.
- Where a `>N` would be "steady", "too early to say", "up, within scatter" or "breaking in", its trend is
  "off the scale". If it's watched, that calls for a resample. It neither sets nor clears a rise, and its
  rate isn't learned, but later samples are measured from it.
- `>N` never meets a pattern's `under`. `<N` meets it only if, besides, no plain result up to N would be
  corrected to more than the pattern's figure. So with nothing to correct, `<2` meets `under 2`, and `<20`
  doesn't.
- `>N` also meets `over` when its corrected level is above 0 and equals the figure.
- All else uses 0 or N, including rate limits and the figure without top-ups.

**Wear beyond what the instrument reads can't be seen.** The figures from `>500` are those of 500, however
much more there was. So it can seem to have fallen, or miss a rate limit or a pattern's `over`.

## How a sample is judged
A substance is *watched* if a limit, a pattern or a `watch` line names it. The others are only shown.
The verdict is the most serious of these, in the order inspect, change oil, resample:

| Evidence | Calls for |
|-|-|
| A reading or a rate above its limit | the limit's action |
| All of a pattern's signs | the pattern's action |
| A reading that would be above its limit without the top-ups | resample |
| Any other `<N` or `>N` that could be on either side of its limit | resample |
| A rising rate: over `jump` times the usual one, by more than the scatter | resample |
| A rate that's rising again, with no steady or fallen reading or shop work in between | inspect |
| A rate that would be rising, but spans a repair | resample |
| A reading that fell more than top-ups and scatter explain | resample |
| Oil that's too new for a rate, and already reads high | resample |
| A reading too soon after a sample for a rate, that has already gained too much | resample |
| A `>N` that's off the scale | resample |
| A watched substance that wasn't measured | resample |

The *corrected* level adds up from sample to sample. Each step is the gain since this oil's previous
reading, or its change, corrected as steady wear for the top-ups in between. Earlier readings that
fell are skipped. On oil of unknown age, the steps follow what the first sample held, or its shortfall if
it's below its "fresh oil" figure. The total is never below the reading's excess over that figure, nor
above that excess with every top-up undone in full.

A reading *without the top-ups* is what the oil of this fill contains, plus the corrected level,
whichever oils were poured in since. If the reading is below the report's "fresh oil" figure, it's
what the oil of this fill contains, less that shortfall. It's never taken as less than the reading.
If the fill's oil change wasn't entered, and the samples don't yet show how much wear came before the
first entry, it's the most that it could be, and the report says "could be up to". After a first sample with a
shortfall, it can be too high if a top-up came before that sample, or was of a leaner oil than the fill's.

A rate is measured over at least `shortest` hours, from an earlier sample of the same oil or from the
fresh oil. Each earlier rate that raised no doubt is weighed by the meter hours that it spans. The
*usual* rate is the lowest that, with those below it, has at least half of all those hours. The
*scatter* is `scatter` ppm or a tenth of the reading, whichever is more.

Rate limits also apply to a sample's rate since that substance's latest *checkpoint*, if that's at least
`shortest` hours old. It's corrected for top-ups as any rate is. An oil's first checkpoint is its change,
or else its first reading. The next is the first reading that didn't fall and is at least `shortest` hours
later, whatever the doubts or shop work. The table, trends and patterns don't use this rate. If only it
breaks a limit, the reason says where it starts:

      - iron has gained 190 ppm per 100 h since 0 h, above its limit of 50 (inspect)

**A short history catches only large rises.** If a rate spans more than twice all those hours,
`scatter` is stretched in that proportion: after 20 hours of history, a 250-hour fill is allowed
5 × 250 / 20 = 62.5 ppm more than the usual rate would add. A fast rate within that is "too early to
say", and can become the usual. Limits on readings and rates apply all the same.

**Your entries can't tell a wrong bottle from an oil change that you forgot.** Either may show as a
reading that fell, but it doesn't always. A wrong bottle can also break a rate limit, or make the next
true sample break one, and so send a sound machine to the shop. So mend the logbook: delete the bottle's
line, or add the change. Don't answer with `inspected`, which can make the false rate the usual.

Until it's mended, a fall clears an earlier rise, and can start a rate only until a reading that didn't
fall has been judged. If that one's rate started from a fall, it *replaces* the fall: later samples are
measured from it and checked against it, as if it had been steady. Its own verdict stays, its rise is
remembered, and a doubtful rate isn't learned.

## Answering an INSPECT
An INSPECT stays open until you write `inspected`, `repaired` or `overhauled` after its sample. Nothing
else closes it. If the latest sample has another verdict, the report names the earliest open one:

      The INSPECT of 2026-10-25 at 4450 h is still open.

Shop entries affect only the samples written after them. If any follow the latest sample, its verdict
stays, and the report names the last:

      It has been repaired since, on 2026-11-02 at 4450 h.

Each forgets every remembered rise, so the next rise is a first one. None is an oil change: corrected
levels go on adding up, so if the shop changed the oil, enter a `change` too.

- **`inspected`** is for a sound machine, such as one on heavier work. For each substance whose rise was
  remembered, its latest rising rate, with that rate's hours, replaces all the rates behind its usual.
  Other substances keep theirs.
- **`repaired`** keeps the usual rates, and **`overhauled`** forgets them all.
- A rate **spans a repair** if it starts at a lower meter reading than the latest repair or overhaul.
  It's never learned, and later samples are measured from its reading unless that fell. If it would be
  rising, its trend is "up, across a repair". That calls for a resample, isn't a pattern's `rising`, and
  neither sets nor clears a remembered rise.
- **Break-in** ends at HOURS + N, and no later entry brings that forward. If a rate starts before then,
  or a sample with no rate is taken before then, the trend is "breaking in" unless the reading fell.
  That counts as "too early to say" does, but its rate is never learned. A rate that starts during
  break-in is treated so however long it runs, so take a sample or change the oil when break-in ends.

**`inspected` takes the shop's word.** If the shop missed a fault, that fault's wear becomes the usual,
and is called steady until it gets worse again. Your limits, rate limits and patterns' other signs
still apply.

**Metal left in the oil after a repair can still meet a limit or a pattern,** and so can a rate that
counts hours before the repair. No shop entry or break-in excuses that, and it can open a new INSPECT.
A rate never counts those hours if you change the oil at the repair.

## Other limits of the verdicts
The numbers are those of the examples in REVIEWS.md.

**A sound machine can be doubted.**
- Readings that are a few ppm off can end in INSPECT if the usual rate is low (12). A rate limit allows
  nothing for scatter (16). With no usual rate, fast but steady wear between close samples is a jump.
- `<N` counts as 0, so a run of them can make the usual 0 (3). `<N` and `>N` can be said to have fallen
  when they haven't (5).
- A wrong bottle that reads high stays in the corrected level if a top-up follows it (7).
- A line that's pasted twice confirms its own rise (8). A reading that dropped after a rise can be "still
  rising", since it's measured from before that rise (15).

**Trouble can be missed.**
- `<N` can be NORMAL where only a top-up keeps it within a limit (6).
- A trend alone can miss very fast wear after a break-in, a short history or `inspected` (9), so set a
  rate limit too. `inspected` takes up every substance's rise, whatever the shop was asked about (19).
- CHANGE OIL doesn't stay open as INSPECT does, so an earlier one only shows with `--all` (10).
- On oil of unknown age that was topped up before its first sample, the corrected level may be only the
  least that it could be, for hundreds of hours and with no warning. So a pattern's `over` can be missed,
  or its `under` met too easily (17). More iron can even get a milder verdict there (18).

**Some slips of the pen pass in silence,** such as a misspelled substance in an oil, or too many hours
if the calendar allows them (11).

## As a library
`logbook.review(text)` returns the judgments as data, and `report.text` puts them into words. To
keep the records some other way, drive a `Machine` from a module in src/:

```stet
import time
import ./fill { Oil }
import ./machine { Machine, Stamp }
import ./profile { Limit, Profile }

fn main() {
  oil = Oil { name: "15w40", contents: Map.of_pairs([("iron", 1)]) }
  limit = Limit { substance: "iron", ppm: 100, action: :change_oil }
  spring = Stamp { date: time.Date { year: 2026, month: 3, day: 2 }, hours: 4000 }
  fall = Stamp { date: time.Date { year: 2026, month: 9, day: 25 }, hours: 4200 }

  var engine = Machine.new(Profile { capacity: 28, limits: [limit] }, oil, spring)
  engine.change_oil(spring, oil)
  judgment = engine.add_sample(fall, Map.of_pairs([("iron", :exactly(120))]))
  Console.print(judgment.verdict.words)  // change oil
}
```

A result is a `Reading`: `:exactly(120)`, `:less_than(1)` or `:more_than(500)`. It comes back as it was
given, in `judgment.evidence["iron"].measurement.reading`.

Enter shop work with `engine.add_shop_work(when, work)`, where `work` is `:inspected`, or `:repaired` or
`:overhauled` with its hours of break-in, as in `:repaired(none)` and `:overhauled(100)`. A `Machine`
and a `Review` both have `open_inspect`: the date and hours of the earliest open INSPECT, or none.

## What's proved, and what's tested
These are proved of a `Machine`, for any profile and any entries. Unless one says otherwise, it takes
`<N` as 0 and `>N` as N, whatever the oil really held.

**Entries**
- An entry is refused if its date or hours go backward, if the meter ran faster than the calendar
  allows since the previous entry, if it's a top-up of a whole sump, or if it's a sample and nothing
  is watched. Any other is accepted. None causes an overflow or any other panic.
- A refused entry changes nothing. An accepted one is what the next is checked against, and a top-up
  is recorded with its hours, amount and oil.
- An oil change discards every concentration of the old oil, and no wear is measured from an hour
  before the change. Neither a change nor a top-up alters the usual rates, or forgets a rise.

**Shop work**
- A sample that calls for INSPECT opens one, unless an earlier one is open. Shop work closes it, and no
  other entry does. That the report names it is only tested.
- Shop work forgets every rise, does just what's said above to the usual rates and the end of break-in,
  and changes nothing that's known of the oil.
- A rate that spans a repair or starts during break-in is neither learned nor remembered as a rise, so
  a later inspection can't make it the usual either.

**Verdicts**, given the sample's figures
- A reading above a limit gets at least that limit's action, whatever the trend, shop work or break-in.
  So does a `>N` that's sure to be above it. A `<N` or `>N` that could be above it is never normal.
- A sample with a watched `>N` is never normal. No `>N` adds its rate to the usual ones, unless it's a
  rise that `inspected` takes up, and none clears a rise unless it fell.
- A rate above a limit gets at least that limit's action too, whether it's the table's rate or the one
  since the latest checkpoint. Checkpoints move just as said above, so no early sample, doubtful reading
  or shop work hides wear above a rate limit from one to the next.
- A cause is named when, and only when, that one sample's figures show all its signs, by the rules
  above for `<` and `>`. No `under` is met by a `>N`, or by a `<N` whose plain N would be corrected to
  more than the figure. That no level below N would be either, apart from rounding, is only tested. On oil
  of unknown age that was topped up before its first sample, that check may err toward not meeting it.
- Every other reason in the table above is listed when, and only when, the sample shows it, and with
  the action given there. So a sample isn't normal if a watched substance is missing from it.
- The verdict is the most serious action among the reasons that are listed, or normal if there are
  none.

**Trends**
- A substance's trend follows from its figures, the machine's settings and its own earlier samples,
  by the rules above and in NOTES.md. It's never called rising unless it's faster than usual, and has
  gained more than `scatter` ppm.
- The usual rate is the median by hours, as above, of the earlier rates that raised no doubt. A rate
  is left out just when its trend is neither steady nor too early to say, it spans a repair, a reason
  names its substance, or top-ups left less than half of `shortest` hours' worth of its wear. Only
  `inspected` and `overhauled` otherwise change those rates.
- A reading that didn't fall is *trusted* if it was steady, too early to say, breaking in or off the
  scale, if it replaced a fall, or if its rate spans a repair.
- The table's rate starts from this oil's latest trusted reading that's at least `shortest` hours old, or
  else from the oil change if that's as old. A reading that fell can start one too, while only falls have
  followed it. There's a rate whenever there's such a start.
- If this oil's latest trusted reading is too recent for a rate, a sample is still checked against it
  for a fall. Outside break-in it's checked for a jump too, and with no usual rate it may gain just the
  scatter.

**Figures**, apart from rounding. A reading's *excess* is how far it's above the "fresh oil" figure.
- The evidence has each result as it was given, with any `<` or `>`.
- With no top-ups, the corrected level is the reading less the fresh oil's, or 0, and a rate is the
  rise divided by the hours.
- The "fresh oil" figure is between the least and the most that the oils in the sump contain.
- The corrected level is never below the excess, and is 0 if there's none.
- In an oil's first sample, the corrected level makes up for at least the steady wear that any one
  top-up thinned away. With a single top-up since an entered oil change, it makes up for just that.
- A later corrected level is the sum of the steps, held within the two bounds given above. Every
  reading adds a step, unless it fell. On oil of unknown age, the sum starts from the first sample's
  excess or shortfall, or from at least that if a top-up came before it.
- A step with no top-ups is the difference of its readings. With one, its gain is scaled up as steady
  wear calls for, and with several by at least as much as for any one. The gain itself is only tested.
- Top-ups never make a rise look gentler than it reads, unless one's oil holds more of the substance
  than the level that the rate starts from.
- The figure without top-ups is never below the reading. If the reading has an excess, the figure is at
  least what the oil of this fill contains plus the corrected level. If the figure is above a limit, the
  sample isn't normal.
- That figure is never above both the reading and that sum, unless it's given as the most that it
  could be. That only happens on oil of unknown age that's been topped up.
- If the first sample of such oil has an excess, that figure undoes at least any one top-up in full.

**Only tested**
- The exact figures after top-ups: the "fresh oil" figure of mixed oils, the gain since a sample, the
  corrected level and its upper bound, wear rates, and how many hours' worth of wear is left. They're
  tried on simulated sumps of many sizes, with three substances that wear steadily, two oils, and
  top-ups of up to half the sump. So are limits, rate limits and patterns, against the true wear.
- That its trend alone doesn't condemn a healthy machine for a wrong bottle that fell, or for scatter in
  its first sample. The second is only tried on fills that are no longer than that sample's run, or over
  twice it.
- That steady wear is normal once an inspection has made it the usual, and that its trend alone never
  sends a mended or breaking-in machine back to the shop.
- That the figure without top-ups is what a second sump with none reads, even if the wear changes at
  every sample. After a first sample's shortfall, it's that or its lower bound, whichever is more.
- How much wear came before the first entry, on oil of unknown age. If such oil was topped up before
  its first sample, the proofs only bound the corrected level and the figure without top-ups.
- The shortfall of a reading below the fresh oil's.
- Everything outside a `Machine`: reading the logbook, the report and the exit codes. Generated
  logbooks check that the text gives the judgments that a `Machine` would, and that the report has
  each verdict and reason, keeps each reading's `<` or `>`, and has INSPECT while one is open. In that
  code, overflow and indexes are checked at run time.
