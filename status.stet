// What the driver knows of one joint, and how each cycle's news changes that.

import ./frame { Phase, Position, Report, Steering }

must not panic

// What one cycle's frames brought from a joint. The Steering turns the report's stamp into the
// driver's time.
pub type Answer =
  | reported(Report, Steering)
  | lost          // Nothing came, but the next cycle may reach it.
  | cut_off       // Nothing came, and the ring is broken in two places.
  | unidentified  // The count of joints is wrong, so any report could be another's.

// What one cycle found out about a joint.
pub data News { answer: Answer = :lost, is_aligned: Bool = false }

pub type Contact = answered | missed | unreachable

// `phase`, `command` and `position` are from the joint's latest report.
pub data Status {
  contact: Contact = :unreachable,
  phase: Phase = :tripped,
  command: u64 = 0,
  position: Position = 0,
  is_aligned: Bool = false,
}

pub fn Status.confirms(self, number: u64) -> Bool {
  @command == number and @phase is :staged | :released | :started
}

pub fn Status.is_holding(self) -> Bool { @contact is :answered and @phase is :holding }

// Only a joint's own report changes what it confirms, and silence soon makes it unreachable.
pub spec fn reflects(status: Status, earlier: Status, news: News) -> Bool {
  if status.is_aligned != news.is_aligned { return false }
  if news.answer is :reported(report, _) {
    status.contact is :answered
      and status.phase == report.phase
      and status.command == report.command
      and status.position == report.position
  } else {
    status.contact is not :answered
      and status.phase == earlier.phase
      and status.command == earlier.command
      and (status.contact is :unreachable)
        == (news.answer is :cut_off | :unidentified or earlier.contact is not :answered)
  }
}

pub fn updated(status: Status, news: News) -> Status {
  is_aligned = news.is_aligned
  if news.answer is :reported(report, _) {
    Report { phase, command, position, .. } = report
    return Status { contact: :answered, phase, command, position, is_aligned }
  }

  has_second_chance = status.contact is :answered and news.answer is :lost
  Status { ..status, contact: if has_second_chance { :missed } else { :unreachable }, is_aligned }
}
