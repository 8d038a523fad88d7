// What a shop did to a machine.

pub type Work =
  | inspected  // and nothing was found wrong
