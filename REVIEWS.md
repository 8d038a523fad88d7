# Reviews

## 2027-01-08, of e69593d

**Tried.** The 28 given cases, and README.md's library example. 6,000 exactly simulated sumps, with
three oils, known and unknown age, and shop work: fresh oil, corrected levels, rates and the figure
without top-ups were all right. 12,000 logbooks with odd words or Unicode, and 4,000 with extreme
numbers: no panic, and no `<` or `>` was lost. 5,000 samples of 24 metals on one fill, with as many
top-ups, take about 4 s. By hand: `<N` and `>N` against each kind of rule, wrong bottles, repeated lines,
shop entries, and a file that's cut short or given twice.

### Bug: after an early sample, a break-in or a short history excuses a rate limit

    oil a
    machine T: holds 28 of a
    rate-limit iron 50 inspect
    columns iron
    2026-03-01 0 repaired break-in 50
    2026-03-01 0 change
    2026-03-05 15 sample 90
    2026-03-15 50 sample 95

- **Right:** INSPECT. The oil gained 95 ppm in 50 hours, which is 190 per 100 h against a limit of 50.
  That's what the program says if either `break-in 50` or the sample at 15 h is deleted. Rule 12 in
  NOTES.md is "No shop entry or break-in excuses a reading or a rate above its limit."
- **Got:** NORMAL for both samples. The first has no rate, and the second has 14.29 since 15 h. The first
  90 ppm are in no rate, then or later.

README.md's rules on trusted readings allow this, but rules 10 and 12 must always hold. Two more
logbooks, with the same first four lines and any dates that fit:

| Entries | Right | Got |
|-|-|-|
| `0 change`, `500 sample 10`, `500 overhauled`, `510 sample 95`, `600 sample 100` | INSPECT at 600 h for a rate of 90, as without `overhauled` (rule 12) | NORMAL three times. With `repaired`, RESAMPLE at 510 h and NORMAL at 600 h |
| `0 sample 10`, `15 sample 95`, `100 sample 100` | INSPECT at 100 h for a rate of 90, as without the sample at 15 h (rule 10) | NORMAL three times |

### For the owner to decide
These follow a ticket, README.md or NOTES.md, but could hurt. All are iron, in 28 of an oil that has none.

1. **`>N` can be NORMAL where it may break a rule.** Under `rate-limit iron 50 inspect`, `0 sample 480`
   and `100 sample >500` are NORMAL, at 20 per 100 h. After `0 change`, `100 sample >400` is NORMAL under
   a pattern of `iron over 400`, though it's surely over, and an absolute limit of 400 would catch it.
2. **A cause can be named on a sign that the laboratory never showed.** `>500` meets `under 600`, with
   "iron is 500 ppm once corrected, which is under 600". `<20` meets `under 2`.
3. **Rates from `<N` and `>N` become the usual, and can send a sound machine to the shop.** Under
   `watch iron`, `0 change` and then `<10`, `<10`, `10` and `13`, 100 h apart, end in INSPECT, "against a
   usual 0". So do `0 sample >500`, `100 sample >500`, `100 change`, `200 sample 20`, `300 sample 40`.
4. **`>N` can clear a rise.** With a usual of 200, a fill that reads 480 at 100 h is rising. `>500` at 200 h
   is then "steady" and NORMAL, and the next fill's 480 gets RESAMPLE, not INSPECT.
5. **A result can be said to have fallen when it needn't have.** 8 and then `<10`, or 550 and then `>400`,
   give "fell more than top-ups explain". Rule 6 says that every reason is true of the sample.
6. **`<N` is NORMAL where only a top-up may keep it within a limit.** With a limit of 30, `0 change`,
   `100 top-up 14`, `100 sample <20` could be nearly 40 without it.
7. **A wrong bottle that reads high stays in the corrected level, if a top-up follows it.** Under a
   pattern of `iron over 16`, `0 change`, `100 sample 5`, `200 sample 80`, `210 top-up 14`,
   `300 sample 9.75` ends "steady", but names the cause at 19.5. Without that bottle it's 15, and NORMAL.
8. **A line that's pasted twice confirms its own rise.** `0 change`, `100 sample 10`, `200 sample 45` is
   RESAMPLE. Repeat the last line, and it's INSPECT, "and was rising before too".
9. **A trend alone can miss very fast wear.** Under `watch iron`, with a usual of 10, 900 ppm in 300 h is
   NORMAL if that fill began with `repaired break-in 10`. After one early sample (1 ppm at 20 h), 250-hour
   fills of 70 and then 130 are NORMAL. After `inspected` takes a rise from 10 to 80 as the usual, so is 150.
10. **CHANGE OIL doesn't stay open as INSPECT does.** With a limit of 100, `0 sample 104` and
    `50 sample 97` report just NORMAL without `--all`, though the oil was never changed.
11. **Some slips of the pen pass in silence.** `oil a silcon 12` leaves silicon uncorrected, so 14 meets
    `silicon over 10`. 2000 h for 200 h, four months after 100 h, turns a rate of 80 into 4.21, and NORMAL.
