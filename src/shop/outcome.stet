pub module

import ./reels { Reel }
import ./timeline { Timeline, skips_in }
import ./wires { Name, Wire }

// The wires of a batch that no machine took, because the shop owns too few of this applicator.
pub data Shortage { applicator: Name, wires: List<Wire> }

// How a shift went. The timelines are in order of machine, and one that has none was idle. The
// reels are in the rack's order, as they were left.
pub data Outcome {
  machines: Int,
  timelines: List<Timeline>,
  reels: List<Reel>,
  shortages: List<Shortage> = [],
}

// Returns the wires that no reel could supply.
pub fn Outcome.skipped(self) -> List<Wire> {
  claim result == @timelines.flat_map(timeline => skips_in(timeline.events))

  var wires = List<Wire>()
  for timeline in @timelines {
    for event in timeline.events {
      if event.action is :skip(wire) { wires.push(wire) }
    }
  }

  wires
}
