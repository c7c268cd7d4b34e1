// Adapters that watch the frames, or tamper with them or with the ring as they pass.

import random
import ../../frame { End, Time }
import ../../jointring { Bus, Trip }
import ../../simulation { Ring }

// A frame as the last joint to take it left it, and how its trip ended.
pub data Recording { end: End, outcome: Bus.exchange, bytes: List<u8> }

// Passes on the frames, and keeps each one.
pub data Recorder { frames: List<Recording> = [] }

pub Recorder is Bus {
  forward now

  fn exchange(edit self, end: End, edit bytes: [u8]) -> Bus.exchange {
    outcome = Bus.exchange(end, edit bytes)
    @frames.push(Recording { end, outcome, bytes: copy bytes })
    outcome
  }
}

// Passes on the frames, but rewrites some bytes as they come back, and gives them a good checksum.
pub data Forger {
  edits: List<(u8, u8)>,  // Each is a place in the frame, and its new value.
  trip: Trip? = none,     // What's reported in place of the true outcome.
  spares: End? = none,    // The frame from this end is left alone.
}

// Gives the frame from one end other counts.
pub fn Forger.of_counts(end: End, hops: u8, returns: u8) -> Forger {
  Forger { edits: [(2, hops), (3, returns)], spares: end.opposite() }
}

pub Forger is Bus {
  forward now

  fn exchange(self, end: End, edit bytes: [u8]) -> Bus.exchange {
    outcome = Bus.exchange(end, edit bytes)
    if @spares == end { return outcome }
    for (at, value) in @edits { bytes[at % bytes.size] = value }
    frame.seal(edit bytes)
    if @trip is some(trip) { :back(trip) } else { outcome }
  }
}

// An adapter that's one frame behind at each end.
pub data Lagging { last: [List<u8>; 2] = [[], []] }

pub Lagging is Bus {
  forward now

  fn exchange(edit self, end: End, edit bytes: [u8]) -> Bus.exchange {
    outcome = Bus.exchange(end, edit bytes)
    earlier = replace(edit @last[Int(end)], copy bytes)
    if earlier.size == bytes.size { bytes.copy_from(earlier) }
    outcome
  }
}

// A ring in which one cable may be mended before each frame, and may snap before it or under it.
pub data Loose { ring: Ring, link: Size, rng: random.Rng }

pub Loose is Bus {
  fn now(self) -> Time { @ring.time }

  fn exchange(edit self, end: End, edit bytes: [u8]) -> Bus.exchange {
    if @rng.below(2) == 0 { @ring.mend_link(@link) }
    if @rng.below(2) == 0 {
      @ring.break_link(@link, after: @rng.below(2) * @rng.below(3000))
    }

    with Bus = edit @ring { Bus.exchange(end, edit bytes) }
  }
}

// Mends one cable and breaks another, just before end b's frame.
pub data Repairer { ring: Ring, mends: Size, breaks: Size }

pub Repairer is Bus {
  fn now(self) -> Time { @ring.time }

  fn exchange(edit self, end: End, edit bytes: [u8]) -> Bus.exchange {
    if end is :b {
      @ring.mend_link(@mends)
      @ring.break_link(@breaks)
    }

    with Bus = edit @ring { Bus.exchange(end, edit bytes) }
  }
}
