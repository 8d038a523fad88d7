# Reviews
Each review describes the commit that it names. Both bugs below have been mended since, as have cases 1, 2
and 4, and the `>500` half of case 3. The other cases stand, by the owner's decision.

## 2027-01-08, of e69593d

**Tried.** The 28 given cases, and README.md's library example. 6,000 exactly simulated sumps, with
three oils, known and unknown age, and shop work: fresh oil, corrected levels, rates and the figure
without top-ups were all right. 12,000 logbooks with odd words or Unicode, and 4,000 with extreme
numbers: no panic, and no `<` or `>` was lost. 5,000 samples of 24 metals on one fill, with as many
top-ups, take about 4 s. By hand: `<N` and `>N` against each kind of rule, wrong bottles, repeated lines,
shop entries, and a file that's cut short or given twice.

### Bug: after an early sample, a break-in or a short history excuses a rate limit

    oil a
    machine T: holds 28 of a
    rate-limit iron 50 inspect
    columns iron
    2026-03-01 0 repaired break-in 50
    2026-03-01 0 change
    2026-03-05 15 sample 90
    2026-03-15 50 sample 95

- **Right:** INSPECT. The oil gained 95 ppm in 50 hours, which is 190 per 100 h against a limit of 50.
  That's what the program says if either `break-in 50` or the sample at 15 h is deleted. Rule 12 in
  NOTES.md is "No shop entry or break-in excuses a reading or a rate above its limit."
- **Got:** NORMAL for both samples. The first has no rate, and the second has 14.29 since 15 h. The first
  90 ppm are in no rate, then or later.

README.md's rules on trusted readings allow this, but rules 10 and 12 must always hold. Two more
logbooks, with the same first four lines and any dates that fit:

| Entries | Right | Got |
|-|-|-|
| `0 change`, `500 sample 10`, `500 overhauled`, `510 sample 95`, `600 sample 100` | INSPECT at 600 h for a rate of 90, as without `overhauled` (rule 12) | NORMAL three times. With `repaired`, RESAMPLE at 510 h and NORMAL at 600 h |
| `0 sample 10`, `15 sample 95`, `100 sample 100` | INSPECT at 100 h for a rate of 90, as without the sample at 15 h (rule 10) | NORMAL three times |

### For the owner to decide
These follow a ticket, README.md or NOTES.md, but could hurt. All are iron, in 28 of an oil that has none.

1. **`>N` can be NORMAL where it may break a rule.** Under `rate-limit iron 50 inspect`, `0 sample 480`
   and `100 sample >500` are NORMAL, at 20 per 100 h. After `0 change`, `100 sample >400` is NORMAL under
   a pattern of `iron over 400`, though it's surely over, and an absolute limit of 400 would catch it.
2. **A cause can be named on a sign that the laboratory never showed.** `>500` meets `under 600`, with
   "iron is 500 ppm once corrected, which is under 600". `<20` meets `under 2`.
3. **Rates from `<N` and `>N` become the usual, and can send a sound machine to the shop.** Under
   `watch iron`, `0 change` and then `<10`, `<10`, `10` and `13`, 100 h apart, end in INSPECT, "against a
   usual 0". So do `0 sample >500`, `100 sample >500`, `100 change`, `200 sample 20`, `300 sample 40`.
4. **`>N` can clear a rise.** With a usual of 200, a fill that reads 480 at 100 h is rising. `>500` at 200 h
   is then "steady" and NORMAL, and the next fill's 480 gets RESAMPLE, not INSPECT.
5. **A result can be said to have fallen when it needn't have.** 8 and then `<10`, or 550 and then `>400`,
   give "fell more than top-ups explain". Rule 6 says that every reason is true of the sample.
6. **`<N` is NORMAL where only a top-up may keep it within a limit.** With a limit of 30, `0 change`,
   `100 top-up 14`, `100 sample <20` could be nearly 40 without it.
7. **A wrong bottle that reads high stays in the corrected level, if a top-up follows it.** Under a
   pattern of `iron over 16`, `0 change`, `100 sample 5`, `200 sample 80`, `210 top-up 14`,
   `300 sample 9.75` ends "steady", but names the cause at 19.5. Without that bottle it's 15, and NORMAL.
8. **A line that's pasted twice confirms its own rise.** `0 change`, `100 sample 10`, `200 sample 45` is
   RESAMPLE. Repeat the last line, and it's INSPECT, "and was rising before too".
9. **A trend alone can miss very fast wear.** Under `watch iron`, with a usual of 10, 900 ppm in 300 h is
   NORMAL if that fill began with `repaired break-in 10`. After one early sample (1 ppm at 20 h), 250-hour
   fills of 70 and then 130 are NORMAL. After `inspected` takes a rise from 10 to 80 as the usual, so is 150.
10. **CHANGE OIL doesn't stay open as INSPECT does.** With a limit of 100, `0 sample 104` and
    `50 sample 97` report just NORMAL without `--all`, though the oil was never changed.
11. **Some slips of the pen pass in silence.** `oil a silcon 12` leaves silicon uncorrected, so 14 meets
    `silicon over 10`. 2000 h for 200 h, four months after 100 h, turns a rate of 80 into 4.21, and NORMAL.

## 2027-01-08, of 16b11f7

The code is the same as in the review above, so its bug and its 11 cases still stand.

**Tried.** 30,000 logbooks with changing wear and shop work, comparing the rate between neighboring
samples with a rate limit. 84,000 sound machines with steady wear, two thirds of them with scatter in
their readings: none without scatter got anything but NORMAL. 40,000 samples of one machine take 0.2 s.
By hand: the gaps that README.md and NOTES.md name, 39 spellings of numbers and dates, a byte order mark,
other encodings, a link, a folder, and the report piped back in. I didn't try the library by itself.

### Bug: after a rise, shop work lets wear far above a rate limit pass as NORMAL

    oil a
    machine T: holds 28 of a
    rate-limit iron 50 inspect
    columns iron
    2026-03-01 0 change
    2026-04-01 100 sample 10
    2026-07-01 400 sample 71
    2026-07-08 420 sample 76
    2026-07-10 420 inspected
    2026-08-01 470 sample 125

- **Right:** INSPECT at 470 h. Since the inspection, the oil gained 49 ppm in 50 hours, which is 98 per
  100 h against a limit of 50. The program says just that of a machine with a little less wear, which
  reads 70, 74 and 123. Without `inspected`, it's INSPECT too, for the trend. Rule 12 in NOTES.md is "No shop
  entry or break-in excuses a reading or a rate above its limit", and README.md says that rate limits
  still apply after `inspected`.
- **Got:** NORMAL, "steady" at 31.08 since 100 h, with no INSPECT open. Add `570 sample 135`, and that's
  NORMAL too, and shows that the usual has become 31.08.
- It's also NORMAL with `overhauled` or `repaired break-in 10` in place of `inspected`. With `repaired`,
  it's RESAMPLE and then NORMAL.
- A milder form needs no shop work. `0 change`, `300 sample 3`, `700 sample 11.5`, `720 sample 32` ends in
  RESAMPLE at 6.9, where the last 20 hours ran at 102.5. With 11 for 11.5, it's INSPECT.

NOTES.md says that a doubtful reading starts no rate, even after `inspected`, so that rule conflicts with
rule 12. This isn't the bug above: every sample here is at least `shortest` hours after the one before.

That bug has one more form, which comes after a break-in has ended and been sampled as README.md advises.
`0 change`, `100 sample 10`, `100 repaired break-in 100`, `200 sample 20`, `210 sample 65`,
`230 sample 67` is NORMAL throughout. Without `break-in 100`, it ends in INSPECT at 156.67.

### For the owner to decide
These follow a ticket, README.md or NOTES.md, but could hurt. All are iron, in 28 of an oil that has
none, under `watch iron` unless another rule is given. All but 17 and 18 begin with `0 change`.

12. **Scatter well within `scatter` can send a sound machine to the shop.** If it truly wears 4 per 100 h,
    but reads 1 at 100 h, 200-hour fills that each read 8 get RESAMPLE, and then INSPECT at every fill.
    Fills of 201 hours are NORMAL. Of 20,000 simulated machines with 8 samples each, 421 got an INSPECT
    when readings were up to 2 ppm off, and 49 when they were up to 1 off.
13. **A wrong bottle that fell does condemn a sound machine, if it has a rate limit.** Under
    `rate-limit iron 50 inspect`, 10, 20 and a wrong 2, 100 h apart, and then a true `325 sample 32.5` end
    in INSPECT at 122. `inspected` then makes 122 the usual in place of 10, so 45 is "steady".
14. **A wrong bottle or a forgotten change doesn't always show as a fall,** though README.md says so.
    `200 sample 20`, `200 change`, a wrong `400 sample 3`, and a true `450 sample 25` and `460 sample 26`
    end in INSPECT, with no word about a label. `100 sample 10`, `200 sample 90`, `250 sample 20` ends
    "steady" and NORMAL.
15. **A reading that dropped can be "still rising".** 10, 90 and 55, 100 h apart, end in INSPECT with
    "iron is gaining 22.5 ppm per 100 h". Rule 6 says that every reason is true of the sample.
16. **A rate limit allows nothing for scatter.** Under `rate-limit iron 25 inspect`, `200 sample 20` and
    `220 sample 26` end in INSPECT, beside a trend of "up, within scatter".
17. **On oil of unknown age, a pattern can wait hundreds of hours with no warning.** Under a pattern of
    `iron over 50`, `0 top-up 14`, `200 sample 40`, `350 sample 43` is NORMAL, and shows 43 as the corrected
    level with no hint that it's only the least. `400 sample 44` makes it 80, and INSPECT.
18. **On such oil, more iron can get a milder verdict.** Under a pattern of `iron over 160`, top up 7 every
    25 h from 0 to 175 h, and read 20 at 200 h. Then 25 at 400 h is INSPECT at 187.3, but 40 is NORMAL.
19. **`inspected` takes every rise as the usual, whatever the shop was asked about.** Add
    `limit copper 40 inspect`. Iron and copper read 10 and 1 at 100 h, and 80 and 45 at 200 h, so the
    INSPECT is for copper alone. After `inspected` and a change, 250 ppm of iron in 200 h is "steady".
