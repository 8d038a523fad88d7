// What a shop did to a machine, and which wear rates that bears on.
import ./units { Hours, Interval, Time }

pub type Work =
  | inspected  // and nothing was found wrong
  | repaired(break_in: Interval?)
  | overhauled(break_in: Interval?)  // a repair after which the earlier rates say nothing

// How the running that a sample shows stands to the machine's repairs.
pub type Period =
  | ordinary
  | spans_repair  // so some of its wear may be from a fault that's been mended
  | breaking_in   // whether or not it spans a repair too

// No rate starts before hour 0, so that stands for never.
pub data Repairs { latest: Hours = 0, break_in_end: Time = 0 }

pub fn Repairs.note_work(edit self, hours: Hours, work: Work) {
  match work {
    :inspected => {}
    :repaired(break_in) | :overhauled(break_in) => {
      @latest = hours
      if break_in is some(length) { @break_in_end = max(@break_in_end, hours + length) }
    }
  }
}

// `start` is where a sample's rate starts, or its own hour if it has no rate.
pub fn Repairs.period_from(self, start: Hours) -> Period {
  if start < @break_in_end { return :breaking_in }
  if start < @latest { :spans_repair } else { :ordinary }
}
