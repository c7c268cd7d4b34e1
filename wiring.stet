// Works out the state of the cables from how far the two frames of a cycle got.

import ./frame { JointCount }

must not panic

// A frame went `through` to the other end, or was `turned` back by a break, after that many joints.
pub type Route = through(u8) | turned(u8) | lost

// - `broken` has the link that's broken. Every joint can still be reached.
// - `severed` has the two outermost broken links. The joints between them can't be reached.
// - `wrong_count` means that the frames met more joints than the driver has, or a whole ring of
//   fewer. Slots go by position, so nothing in such frames can be trusted, or in any later ones.
// - `unknown` means that a frame was lost, or that a cable changed between the two frames.
pub type Wiring =
  | whole
  | broken(JointCount)
  | severed(JointCount, JointCount)
  | wrong_count
  | unknown

pub fn locate(joints: JointCount, from_a: Route, from_b: Route) -> Wiring {
  claim (result is :whole)
    == (from_a is :through(one_way) and one_way == joints and from_b == from_a)
  claim if from_a is :turned(near_a) and from_b is :turned(near_b) {
    (result is :broken(link) and link == near_a) == (Int(near_a) + near_b == joints)
      and (result is :severed(first, last) and first == near_a and last == joints - near_b)
        == (Int(near_a) + near_b < joints)
  } else {
    result is not :broken(_) and result is not :severed(_, _)
  }

  // No one cable makes the count wrong, whether it's broken for one frame, for both or for neither.
  claim every link in 0..=joints {
    if is_possible(from_a, joints, link) and is_possible(from_b, joints, joints - link) {
      result is not :wrong_count
    }
  }

  if not fits(joints, from_a) or not fits(joints, from_b) { return :wrong_count }
  match (from_a, from_b) {
    (:through(_), :through(_)) => :whole
    (:turned(near_a), :turned(near_b)) => {
      first = Int(near_a)
      last = joints - near_b
      if first == last {
        :broken(first)
      } else if first < last {
        :severed(first, last)
      } else {
        :wrong_count
      }
    }
    else => :unknown
  }
}

// The wiring after another cycle. A break can hide a wrong count, so no later frame shows that the
// ring is right again.
pub fn locate_after(earlier: Wiring, joints: JointCount, from_a: Route, from_b: Route) -> Wiring {
  if earlier is :wrong_count { :wrong_count } else { locate(joints, from_a, from_b) }
}

// Whether a frame can go that way if the only cable that ever breaks is after that many joints.
spec fn is_possible(route: Route, joints: Int, before_break: Int) -> Bool {
  match route {
    :through(count) => count == joints
    :turned(count) => count == before_break
    :lost => true
  }
}

// Whether a frame can go that way in a ring of this many joints.
pub fn fits(joints: JointCount, route: Route) -> Bool {
  match route {
    :through(count) => count == joints
    :turned(count) => count <= joints
    :lost => true
  }
}
