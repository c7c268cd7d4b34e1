// How far and how fast a joint may be sent.

import ./frame { LegTime, Position }

must not panic

pub data Limits {
  // The travel range, with both ends included.
  low: Position = i32.min_value(),
  high: Position = i32.max_value(),

  top_speed: u64 = 1_000_000,  // In counts a second. It limits a path's legs, and not plain moves.
}

// What the claims mean by a leg that may be sent. Its `duration` is in nanoseconds.
pub spec fn Limits.is_safe(self, from: Int, to: Int, duration: Int) -> Bool {
  @low <= to <= @high and (to - from).abs() * 1_000_000_000 <= @top_speed * duration
}

pub fn Limits.is_empty(self) -> Bool { @low > @high }

pub fn Limits.has(self, position: Position) -> Bool { @low <= position <= @high }

pub fn Limits.allows(self, from: Position, to: Position, duration: LegTime) -> Bool {
  i128((Int(to) - from).abs()) * 1_000_000_000 <= i128(@top_speed) * duration
}
