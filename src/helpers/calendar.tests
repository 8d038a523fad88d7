// Dates for tests that only care about the hour meter.
import time
import ../machine { Stamp }
import ../units { Hours }

// When a machine that runs an hour a day reaches these hours.
pub fn stamp(hours: Int) -> Stamp {
  date = time.Date.of(2020, 1, 1)?.plus_days(hours) else panic("that's a date")
  Stamp { date, hours: Hours(hours) }
}
