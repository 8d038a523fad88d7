# Notes

## Rules that must always hold
1. Nothing excuses a reading or a rate above its limit: not a gentle trend, a short history, a reading
   that fell, shop work or a break-in. A reading gets its limit's action even if a top-up's oil put it
   there. No early sample, doubtful reading or shop work hides wear above a rate limit from one
   checkpoint to the next.
2. A change in concentration is never calculated across an oil change.
3. A cause is named when, and only when, all its required signs appear in the same sample. It's never
   named on an `under` that a `<N` or a `>N` leaves open.
4. Wear that a top-up thinned away still counts, and what came in the jug doesn't.
5. A sample is never called normal if something that I asked to have watched wasn't measured, or
   reads `>N`.
6. The answer is the most serious one that the evidence calls for, and always comes with a reason.
   Every reason that's given is true of the sample.
7. An entry that can't be true, by itself or after the one before it, is refused, and leaves the
   machine's history as it was. An entry that's accepted is recorded.
8. When wear is steady, the figure that I'm told a reading would be without top-ups is what that sump
   would have read with none, apart from rounding, whichever oils I poured in. After an entered oil
   change, wear only has to be steady between one sample and the next, however it differs from step to
   step. If that figure is above a limit, the sample isn't normal. Where my entries can't settle it,
   I'm told the most that it could be.

   The one exception is on oil of unknown age, after a first sample below its "fresh oil" figure. The
   corrected level keeps its lower bound, so the figure may then be too high if a top-up came before
   that sample, or was of a leaner oil than the fill's. That can cost a needless resample, but it
   hides no limit.
9. A rate that raised a doubt, spans a repair or starts during break-in never becomes part of the
   machine's usual rate. The one exception is a remembered rise, when I enter `inspected`, and a rate
   that spans a repair or starts during break-in is never remembered as a rise.
10. A machine whose sample called for INSPECT always has INSPECT in its report, until I enter shop work
    after that sample.
11. A result that I entered with `<` or `>` is never shown as a reading without it.

## Other rules
These are the rules that neither SPEC.md nor README.md gives.

### The logbook
- Entries count in the order written. From one entry to the next, the meter may gain at most 24 hours
  for each calendar day, counting both ends. A run of entries isn't checked as a whole. After a new
  meter, start a new machine.
- A machine's limits, patterns and settings apply to all its samples, wherever they're written. If
  `jump`, `scatter` or `shortest` is given twice, the last one counts.
- A top-up or a change that names no oil uses the one that the sump was last filled with.
- One mistake refuses the whole logbook, and the message gives its line.
- Any of Unicode's line breaks ends a line, and so a comment.
- Names in a logbook ignore case, but "Fe" and "iron" are different substances.

### Limits and reasons
- A value that equals a limit isn't above it. Rates and corrected levels are rounded to hundredths
  before they're compared.
- There are no lower limits, so viscosity and base number aren't judged.
- If `>N` could be above a limit, and its figure without top-ups is, only the second reason is given.
  "Its wear can't be measured" is given beside any limit's reason.
- Each rate limit gives one reason at most. If both of a sample's rates break it, that's the table's rate.
- The rate since the latest checkpoint is judged even if the reading fell.

### Corrected levels
- An oil change is taken to leave none of the old oil behind.
- The correction for top-ups takes the sump to be well mixed, and wear to be steady between samples.
  So it overstates a step if the trouble began after a top-up within it, and understates it if the
  trouble ended before one. A step that takes no hours is just its gain.
- Only the total of the steps is rounded to hundredths, and held within its two bounds. Later samples
  go on from the steps themselves.

### Oil of unknown age
- Until a machine's first oil change is entered, its oil is of unknown age, even if its entries begin
  with shop work. That oil's first sample has no rate, and only the top-ups that were entered are
  corrected for.
- Its corrected levels allow for wear from before the first entry. Read 80 ppm of iron, top up half the
  sump at once, and later read 65: the corrected level is 105.
- That earlier wear is what the first sample held, less what later samples' rate would have added since
  the first entry. It isn't known until the oil has run as long since its first sample as between the
  first entry and that sample.
- A first sample's shortfall isn't scaled up for top-ups before it.

### Rates and trends
- One earlier rate is enough for a usual rate. A negative rate counts as 0. Each rate weighs all the
  hours that it spans, even if another spans them too.
- A rate that top-ups thinned too much to be learned is still shown and judged.
- With no rate, or no usual rate, a sign that needs one is absent. The sample can still be normal,
  and its trend is shown as "too early to say".
- A short history stretches only the `scatter` setting, unrounded, and only for the trend by rate. The
  tenth of a reading isn't stretched, and nor are the checks for a fall, a jump or high new oil.
- New oil reads high if it's above the fresh oil by more than its allowance plus what `jump` times the
  usual rate would add in `shortest` hours.
- A sample within `shortest` hours of the last trusted reading fell if it's lower than that by more
  than its allowance. It jumped if it's higher by more than new oil may be. A jump isn't a pattern's
  `rising`.

### Shop work
- `inspected` makes a remembered rise the usual even if no INSPECT is open, the substance isn't watched,
  or that rate broke a limit or was thinned by top-ups. It doesn't make a doubtful reading trusted.
- A rate that starts at a repair's own meter reading doesn't span it, even if it starts from a sample
  that was written before the repair.
- During break-in, a reading that fell is "fell" even if it's also high for new oil. Outside break-in,
  "high for new oil" comes first.
- A library caller is given the earliest open INSPECT even if the latest sample is an INSPECT too.
