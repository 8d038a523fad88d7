# Notes

## Open questions
- **Does an absolute limit apply to the laboratory's number or to the corrected one?** We take the
  laboratory's number, so that nothing subtracted can excuse it. If only top-ups keep that number
  within the limit, the answer is resample.
- **Are the levels in a supplied warning pattern raw or corrected?** We take them as corrected, so
  that an oil's own sodium or silicon isn't blamed on coolant or dirt.
- **How much faster than before is too fast?** The spec doesn't say. We take more than twice the
  machine's usual rate, by more than the laboratory's scatter. Each machine can set both.
- **May wear rates from before an oil change count as history?** We say yes. Each rate is measured
  within one fill of oil, and only the finished rates are compared.

## Rules that must always hold
1. A reading above an absolute limit is never excused, however gentle the trend.
2. A change in concentration is never calculated across an oil change.
3. A cause is named when, and only when, all its required signs appear in the same sample.
4. Topping up never makes a machine look healthier, and what came in the jug isn't counted as wear.
5. A sample is never called normal if something that I asked to have watched wasn't measured.
6. The answer is the most serious one that the evidence calls for, and always comes with a reason.
7. An entry that can't be true is refused, and leaves the machine's history as it was.
