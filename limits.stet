// How far a joint may be sent.

import ./frame { Position }

must not panic

pub data Limits {
  // The travel range, with both ends included.
  low: Position = i32.min_value(),
  high: Position = i32.max_value(),
}

pub fn Limits.has(self, position: Position) -> Bool { @low <= position <= @high }
