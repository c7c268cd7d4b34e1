// What the driver knows of one joint, and how each cycle's news changes that.

import ./frame { Phase, Position, Report }

must not panic

// What one cycle found out about a joint. Only a path needs the `time` of the report, on the
// driver's clock, which on a long ring is well after the cycle began.
pub data News { report: Report? = none, is_aligned: Bool = false, time: Int = 0 }

pub type Contact = answered | missed | unreachable

// `phase`, `command` and `position` are from the joint's latest report.
pub data Status {
  contact: Contact = :unreachable,
  phase: Phase = :tripped,
  command: u64 = 0,
  position: Position = 0,
  is_aligned: Bool = false,
}

pub fn Status.confirms(self, number: u64) -> Bool {
  @command == number and @phase is :staged | :released | :started
}

pub fn Status.is_holding(self) -> Bool { @contact is :answered and @phase is :holding }

// Only a joint's own report changes what it confirms, and silence soon makes it unreachable.
pub spec fn reflects(status: Status, earlier: Status, news: News, is_cut_off: Bool) -> Bool {
  if status.is_aligned != news.is_aligned { return false }
  if news.report is some(report) {
    status.contact is :answered
      and status.phase == report.phase
      and status.command == report.command
      and status.position == report.position
  } else {
    status.contact is not :answered
      and status.phase == earlier.phase
      and status.command == earlier.command
      and (status.contact is :unreachable) == (is_cut_off or earlier.contact is not :answered)
  }
}

pub fn updated(status: Status, news: News, is_cut_off: Bool) -> Status {
  is_aligned = news.is_aligned
  if news.report is some(report) {
    Report { phase, command, position, .. } = report
    return Status { contact: :answered, phase, command, position, is_aligned }
  }

  has_second_chance = status.contact is :answered and not is_cut_off
  Status { ..status, contact: if has_second_chance { :missed } else { :unreachable }, is_aligned }
}
