// One direction round the ring: its frame, which is allocated once, and how its last trip went.

import ./frame { End, Header, JointCount, Order, Report, Setpoint, Time }
import ./jointring { Bus, Trip }
import ./wiring { Route }

pub type Lane {
  pub readonly origin: End,
  pub readonly route: Route = :lost,
  pub readonly trip: Trip = Trip { sent: 0, received: 0 },
  pub readonly joints: JointCount,
  bytes: List<u8>,
} where bytes.size == frame.size_for(joints)

pub fn Lane.new(origin: End, joints: JointCount) -> Lane {
  Lane { origin, joints, bytes: List.filled(frame.size_for(joints), u8(0)) }
}

pub spec fn Lane.setpoint(self, joint: Size) -> Setpoint? {
  if joint < @joints { frame.read_setpoint(@bytes, joint) } else { none }
}

// Fills a joint's slot for the next trip, which overwrites its report from the last one.
pub fn Lane.load(edit self, joint: Size, setpoint: Setpoint) {
  require joint < @joints
  claim @setpoint(joint) == setpoint
  claim every other in 0..@joints {
    other == joint or @setpoint(other) == (old self).setpoint(other)
  }

  frame.write_setpoint(edit @bytes, joint, setpoint)
}

pub fn Lane.send(edit self, order: Order, time: Time, watchdog: u32) {
  claim Bus.exchange.calls.size == 1
  claim before Bus.exchange(end, bytes) {
    end == old @origin and frame.read_header(bytes) == Header { order, origin: end, time, watchdog }
  }

  claim before Bus.exchange(_, bytes) {
    bytes.size == frame.size_for(old @joints)
      and bytes[2] == 0
      and bytes[3] == 0
      and every joint in 0..old @joints {
        frame.read_setpoint(bytes, joint) == (old self).setpoint(joint)
      }
  }

  // A frame only counts if it comes back sound, with the header that it left with. It was turned
  // back only if it passed each of its joints twice, and went through only if it passed none twice.
  claim every Bus.exchange(end, bytes) returned outcome {
    is_ours = frame.read_header(bytes) == Header { order, origin: end, time, watchdog }
    match outcome {
      :no_link => @route == :turned(0)
      :lost => @route is :lost
      :back(trip) => @trip == trip and @bytes == bytes and match @route {
        :through(count) => is_ours and bytes[2] == count and bytes[3] == 0
        :turned(count) => is_ours and bytes[2] == count and bytes[3] == count and count > 0
        :lost => not is_ours or bytes[3] != 0 and bytes[3] != bytes[2]
      }
    }
  }

  header = Header { order, origin: @origin, time, watchdog }
  frame.write_header(edit @bytes, header)
  frame.seal(edit @bytes)

  match Bus.exchange(@origin, edit @bytes) {
    :back(trip) => {
      @trip = trip
      @route = route_of(@bytes, header)
    }
    :no_link => @route = :turned(0)
    :lost => @route = :lost
  }
}

// A frame that's damaged, or isn't the one that was sent, is as good as lost.
fn route_of(bytes: [u8], sent: Header) -> Route {
  if frame.read_header(bytes) != sent { return :lost }
  hops = frame.hops(bytes)
  returns = frame.returns(bytes)
  if returns == 0 { :through(hops) } else if returns == hops { :turned(hops) } else { :lost }
}

// What a joint wrote in the last frame, or none if the frame didn't reach it and come back.
pub fn Lane.report(self, joint: Size) -> Report? {
  require joint < @joints
  claim result
    == if @route is :through(count) | :turned(count)
        and (if @origin is :a { joint < count } else { joint >= @joints - count }) {
          frame.read_report(@bytes, joint)
        } else {
          none
        }

  reached = match @route {
    :through(count) | :turned(count) => Int(count)
    :lost => 0
  }

  hop = if @origin is :a { joint } else { @joints - 1 - joint }
  if hop < reached { frame.read_report(@bytes, joint) } else { none }
}

// For a frame that was turned back, the time between its two passes, on the joint's counter.
pub fn Lane.time_beyond(self, joint: Size) -> u32 {
  require joint < @joints

  frame.time_beyond(@bytes, joint)
}
