// A driver for a ring of joint controllers, which is cabled to it at both ends:
//
//     end a --link 0-- joint 0 --link 1-- joint 1 ... joint n-1 --link n-- end b

pub module

import ./frame

pub type End = frame.End
pub type Time = frame.Time

// When a frame left the driver, and when it came back.
pub data Trip { sent: Time, received: Time }

// The adapter that the ring is plugged into.
pub port Bus {
  // The clock that stamps each Trip. It never goes back.
  now() readonly -> Time

  // Sends a frame from one end, and overwrites it with the frame that comes back at either end.
  // `no_link` means that this end's own cable is broken, and `lost` that nothing came in time.
  exchange(end: End, edit bytes: [u8]) -> back(Trip) | no_link | lost
}
