pub module

import ./reels { Reel }
import ./timeline { Timeline, skips_in }
import ./wires { Wire }

// How a shift went. Only the first machines have timelines if there were fewer batches than
// machines. The reels are in the rack's order, as they were left.
pub data Outcome { machines: Int, timelines: List<Timeline>, reels: List<Reel> }

// Returns the wires that no reel could supply.
pub fn Outcome.unsupplied(self) -> List<Wire> {
  claim result == @timelines.flat_map(timeline => skips_in(timeline.events))

  var skipped = List<Wire>()
  for timeline in @timelines {
    for event in timeline.events {
      if event.action is :skip(wire) { skipped.push(wire) }
    }
  }

  skipped
}
