# Notes

## Open questions
- Should the figure without top-ups go below the fill's oil plus the corrected level? It doesn't now, and
  the corrected level keeps its lower bound. So **rule 8 isn't fully met** after a first sample that's below
  its "fresh oil" figure. With iron 30 in the oil, `0 sample 4`, a top-up of half the sump with an oil that
  has none, and `100 sample 40` say "would be 55", where that sump would read 42. A top-up before such a
  sample can overstate the figure too. Either can cost a needless resample, but neither hides a limit.
- Should `<N` meet `under` if a plain N would, but a lower level would be corrected to more? That only
  happens on oil of unknown age that was topped up before its first sample. In case 18 of REVIEWS.md, 40
  is under 160, but 25 is corrected to 187.3. So `<40` leaves it open, and for now doesn't meet it (rule 18).

## Rules that must always hold
1. A reading above an absolute limit is never excused, however gentle the trend. It gets the
   limit's action even if a top-up's oil put it there.
2. A change in concentration is never calculated across an oil change.
3. A cause is named when, and only when, all its required signs appear in the same sample.
4. Wear that a top-up thinned away still counts, and what came in the jug doesn't.
5. A sample is never called normal if something that I asked to have watched wasn't measured.
6. The answer is the most serious one that the evidence calls for, and always comes with a reason.
   Every reason that's given is true of the sample.
7. An entry that can't be true, by itself or after the one before it, is refused, and leaves the
   machine's history as it was. An entry that's accepted is recorded.
8. When wear is steady, the figure that I'm told a reading would be without top-ups is what that sump
   would have read with none, apart from rounding, whichever oils I poured in. After an entered oil
   change, wear only has to be steady between one sample and the next, however it differs from step to
   step. If that figure is above a limit, the sample isn't normal. Where my entries can't settle it,
   I'm told the most that it could be.
9. A rate that raised a doubt never becomes part of the machine's usual rate. The one exception is a
   remembered rise, when I enter `inspected`.
10. Neither a short history nor a fallen reading excuses a reading or a rate above its limit.
11. A machine whose sample called for INSPECT always has INSPECT in its report, until I enter shop work
    after that sample.
12. No shop entry or break-in excuses a reading or a rate above its limit.
13. A rate that spans a repair, or starts during break-in, never becomes part of the usual.
14. A result that I entered with a sign is never shown as a reading without it.
15. A logbook with no such results gets exactly the report that it would if signs weren't allowed.
16. No early sample, doubtful reading or shop work hides wear above a rate limit from one checkpoint to
    the next.
17. A sample with a watched `>N` is never NORMAL.
18. A cause is never named on an `under` that the result leaves open.

## Other rules
- An absolute limit applies to the laboratory's number, so that nothing subtracted can excuse it. If
  only top-ups keep that number within the limit, the answer is resample.
- `>N` is above a limit of N or less, and `<N` is within a limit of N or more.
- If `>N` could be above a limit, and its figure without top-ups is, only the second reason is given.
  "Its wear can't be measured" is given beside any limit's reason.
- A `>N` of a substance that isn't watched is off the scale too, so its rate isn't learned.
- The levels in a warning pattern are corrected ones, so that an oil's own sodium or silicon isn't
  blamed on coolant or dirt.
- Too fast is more than twice the usual rate, by more than the scatter. Each machine can set both.
- Rates from before an oil change count as history. Each is measured within one fill of oil, and only
  the finished rates are compared.
- Each rate limit gives one reason at most. If both of a sample's rates break it, that's the table's rate.
- A reading that fell never becomes a checkpoint, but its rate since the latest one is still judged.
- A value that equals a limit isn't above it. Rates and corrected levels are rounded to hundredths
  before they're compared.
- The correction for top-ups takes the sump to be well mixed, and wear to be steady between samples.
  So it overstates a step if the trouble began after a top-up within it, and understates it if the
  trouble ended before one. A step that takes no hours is just its gain.
- Only the total of the steps is rounded to hundredths, and held within its two bounds. Later samples
  go on from the steps themselves.
- An oil change is taken to leave none of the old oil behind.
- A reading below the fresh oil's has a corrected level of 0. If it's the first sample of oil of
  unknown age, the steps start from its shortfall, which isn't scaled up for top-ups before it.
- A top-up or a change that names no oil uses the one that the sump was last filled with.
- If a machine's entries don't begin with a change, its oil is of unknown age. Its first sample has
  no rate, and only the top-ups that were entered are corrected for.
- On such oil, corrected levels allow for wear from before the first entry. Read 80 ppm of iron, top up
  half the sump at once, and later read 65: the corrected level is 105.
- That wear from before the first entry is what the first sample held, less what later
  samples' rate would have added since that entry. That isn't known until the oil has run as long since
  its first sample as between the first entry and that sample. Until then the corrected level is the
  least that it could be, so a pattern's `over` may be missed, and its `under` may be met too easily.
- One earlier rate is enough for a usual rate. A negative rate counts as 0. Each rate weighs all the
  hours that it spans, even if another spans them too.
- A short history stretches only the `scatter` setting, unrounded, and only for the trend by rate. The
  tenth of a reading isn't stretched, and nor are the checks for a fall, a jump or high new oil.
- A rate doesn't join the usual ones if top-ups left less than half of `shortest` hours' worth of its
  wear in the sump. It's still shown and judged.
- With no rate, or no usual rate, a sign that needs one is absent. The sample can still be normal,
  and its trend is shown as "too early to say".
- A reading that's rising, up within scatter, a jump or high for new oil doesn't start a later rate,
  unless it replaced a fall or its rate spans a repair. So a resample is compared with the reading
  before the doubtful one.
- New oil reads high if it's above the fresh oil by more than the scatter plus what `jump` times the
  usual rate would add in `shortest` hours.
- A sample within `shortest` hours of the last trusted reading is also compared with that. It fell if
  it's lower by more than the scatter. It jumped if it's higher by more than new oil may be, which is
  just the scatter if there's no usual rate. A jump isn't a pattern's `rising`.
- `inspected` makes a remembered rise the usual even if no INSPECT is open, the substance isn't watched,
  or that rate broke a limit or was thinned by top-ups. It doesn't make a doubtful reading trusted.
- A rate that starts at a repair's own meter reading doesn't span it, even if it starts from a sample
  that was written before the repair.
- A rate that starts before a break-in's end is "breaking in" however long after that end it's sampled.
- During break-in, a reading that fell is "fell" even if it's also high for new oil. Outside break-in,
  "high for new oil" comes first.
- A library caller is given the earliest open INSPECT even if the latest sample is an INSPECT too.
- Shop work can be a machine's first entry. Its oil is then of unknown age until a change.
- Entries count in the order written. From one entry to the next, the meter may gain at most 24 hours
  for each calendar day, counting both ends. A run of entries isn't checked as a whole. After a new
  meter, start a new machine.
- A machine's limits, patterns and settings apply to all its samples, wherever they're written. If
  `jump`, `scatter` or `shortest` is given twice, the last one counts.
- A sample is refused if its machine watches nothing.
- One mistake refuses the whole logbook, and the message gives its line.
- Any of Unicode's line breaks ends a line, and so a comment.
- Names in a logbook ignore case, but "Fe" and "iron" are different substances.
- There are no lower limits, so viscosity and base number aren't judged.
