// Builds frames by hand, for tests that have no driver.

import ../../frame { Header, Setpoint }

// A sound frame with a slot for each setpoint, as it would be after passing `hops` joints. A slot
// whose setpoint is none is left blank.
pub fn sealed_frame(header: Header, setpoints: [Setpoint?], hops: Size = 0) -> List<u8> {
  var bytes = List.filled(frame.size_for(setpoints.size), u8(0))
  frame.write_header(edit bytes, header)
  for slot, setpoint in setpoints {
    if setpoint is some(given) { frame.write_setpoint(edit bytes, slot, given) }
  }

  for _ in 0..hops { frame.count_hop(edit bytes) }
  frame.seal(edit bytes)
  bytes
}
