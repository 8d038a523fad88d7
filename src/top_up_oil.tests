// Limits on a machine that's topped up with another oil than it was filled with.
import ./helpers/reports { report_on, summaries }

// The logbook of a fill of `oil` that has these entries, and is then sampled at 200 hours.
fn silicon_book(oil: Str, entries: Str, reading: Str) -> Text {
  """
    oil shop silicon 12
    oil coop silicon 2
    oil rich silicon 30
    machine Tractor: holds 28 of {oil}
    limit silicon 25 change-oil
    columns silicon
    2026-03-02 4000 change
    {entries}
    2026-09-25 4200 sample {reading}
    """
}

test "a top-up with less silicon than the fill doesn't hide a limit" {
  expect report_on(silicon_book("shop", "2026-06-01 4100 top-up 7 coop", "22")) == """
    Tractor: RESAMPLE
      Sampled on 2026-09-25 at 4200 h, with 200 h on the oil.
      - silicon reads 22 ppm, but without top-ups would be 26.29, above its limit of 25 (resample)

      ppm      reading  fresh oil  corrected  per 100 h  usual  since       trend
      silicon       22        9.5      14.29       7.14      -  oil change  too early to say

    """
}

test "a top-up with more silicon than the fill raises no false alarm" {
  expect report_on(silicon_book("coop", "2026-06-01 4100 top-up 7 shop", "24")) == """
    Tractor: NORMAL
      Sampled on 2026-09-25 at 4200 h, with 200 h on the oil.

      ppm      reading  fresh oil  corrected  per 100 h  usual  since       trend
      silicon       24        4.5      22.29      11.14      -  oil change  too early to say

    """
}

test "a figure without top-ups that equals the limit isn't above it" {
  top_up = "2026-09-25 4200 top-up 7 coop"
  expect report_on(silicon_book("shop", top_up, "19.25")) == """
    Tractor: NORMAL
      Sampled on 2026-09-25 at 4200 h, with 200 h on the oil.

      ppm      reading  fresh oil  corrected  per 100 h  usual  since       trend
      silicon    19.25        9.5         13        6.5      -  oil change  too early to say

    """
  expect report_on(silicon_book("shop", top_up, "19.26")) == """
    Tractor: RESAMPLE
      Sampled on 2026-09-25 at 4200 h, with 200 h on the oil.
      - silicon reads 19.26 ppm, but without top-ups would be 25.01, above its limit of 25 (resample)

      ppm      reading  fresh oil  corrected  per 100 h  usual  since       trend
      silicon    19.26        9.5      13.01       6.51      -  oil change  too early to say

    """
}

test "the oil of the fill is that of the latest change" {
  entries = """
    2026-03-02 4000 change shop
    2026-04-15 4050 top-up 14 coop
    2026-07-20 4150 top-up 7
    """
  expect report_on(silicon_book("coop", entries, "19")) == """
    Tractor: RESAMPLE
      Sampled on 2026-09-25 at 4200 h, with 200 h on the oil.
      - silicon reads 19 ppm, but without top-ups would be 26.96, above its limit of 25 (resample)

      ppm      reading  fresh oil  corrected  per 100 h  usual  since       trend
      silicon       19       8.25      14.96       7.48      -  oil change  too early to say

    """
}

test "a top-up of the fill's own oil only thins the wear" {
  expect report_on(silicon_book("shop", "2026-06-01 4100 top-up 7 shop", "24")) == """
    Tractor: RESAMPLE
      Sampled on 2026-09-25 at 4200 h, with 200 h on the oil.
      - silicon reads 24 ppm, but without top-ups would be 25.71, above its limit of 25 (resample)

      ppm      reading  fresh oil  corrected  per 100 h  usual  since       trend
      silicon       24         12      13.71       6.86      -  oil change  too early to say

    """
}

// The fill has 30 ppm, and the top-up brings the fresh oil's figure down to 23.
test "a reading below the fresh oil's has its shortfall taken from the oil of the fill" {
  top_up = "2026-06-01 4100 top-up 7 coop"
  expect summaries(silicon_book("rich", top_up, "18"))[0]
    == ["NORMAL", "silicon 18 23 0 -2.86 - oil change too early to say"]
  expect summaries(silicon_book("rich", top_up, "20"))[0] == [
    "RESAMPLE",
    "- silicon reads 20 ppm, but without top-ups would be 27, above its limit of 25 (resample)",
    "silicon 20 23 0 -1.71 - oil change too early to say",
  ]
}

test "a reading above a limit gets its action, even if the top-up put it there" {
  book = """
    oil shop
    oil coop sodium 200
    machine Tractor: holds 28 of shop
    limit sodium 40 inspect
    columns sodium
    2026-03-02 4000 change
    2026-06-01 4100 top-up 7 coop
    2026-09-25 4200 sample 53
    """
  expect report_on(book) == """
    Tractor: INSPECT
      Sampled on 2026-09-25 at 4200 h, with 200 h on the oil.
      - sodium reads 53 ppm, above its limit of 40 (inspect)

      ppm     reading  fresh oil  corrected  per 100 h  usual  since       trend
      sodium       53         50       3.43       1.71      -  oil change  too early to say

    """
}
