// Rigs for the tests of clocks and delays.

import ../../jointring { Settings }
import ../../simulation { Crystal, Ring }
import ./rig { Rig }

pub fn settled_rig(seed: Int = 0) -> Rig {
  var rig = Rig.new(Ring.typical(7, seed))
  rig.run(20)
  rig
}

// Its clocks have settled and don't drift, and its arm is ready.
pub fn quiet_rig(settings: Settings) -> Rig {
  Rig.ready_on(Ring.new([Crystal {}, Crystal {}], [500, 500, 500]), settings, cycles: 20)
}

// Its counters are far apart, but don't drift.
pub fn steady_rig() -> Rig {
  crystals = [Crystal { start: 1 << 59 }, Crystal { start: 0 }, Crystal { start: 0xffff_0000 }]
  Rig.new(Ring.new(crystals, [310, 45, 9000, 702]))
}
