// What a shop did to a machine, and which wear rates that bears on.
import ./units { Hours }

pub type Work =
  | inspected  // and nothing was found wrong
  | repaired
  | overhauled  // a repair after which the earlier rates say nothing

// How the running that a sample shows stands to the machine's repairs.
pub type Period =
  | ordinary
  | spans_repair  // so some of its wear may be from a fault that's been mended

// No rate starts before hour 0, so that stands for never.
pub data Repairs { latest: Hours = 0 }

pub fn Repairs.note_work(edit self, hours: Hours, work: Work) {
  match work {
    :inspected => {}
    :repaired | :overhauled => @latest = hours
  }
}

pub fn Repairs.period_from(self, start: Hours) -> Period {
  if start < @latest { :spans_repair } else { :ordinary }
}
