// Runs the machines side by side until every batch is done.
pub module

import tasks
import batching/batches { Batch }
import shop/outcome { Outcome }
import shop/reels { Reel }
import shop/timeline { Timeline }
import ./machine { Machine }
import ./rack { Rack, Slots, slots_for }
import ./rules { adds_cuts, has_right_applicators, lead_ins_in, skips_in }
import ./settings { Settings }
import ./turns { Agenda, Turns, take_turns }

shared port Batches = BatchQueue { next }

type BatchQueue { size: Size, taken: Size = 0 }

// Returns the index of a batch that no machine has had yet.
fn BatchQueue.next(edit self) -> Int? {
  if @taken >= @size { return none }
  @taken += 1
  @taken - 1
}

pub fn run_shift(reels: [Reel], batches: [Batch], settings: Settings) -> Outcome {
  claim every timeline in result.timelines { has_right_applicators(timeline.events) }

  with Slots = slots_for(reels) { run_machines(reels, batches, settings) }
}

// The caller provides the reels' slots, so that a test can watch them.
fn run_machines(reels: [Reel], batches: [Batch], settings: Settings) -> Outcome {
  claim every timeline in result.timelines { has_right_applicators(timeline.events) }

  rack = Rack(reels, settings.lead_in)
  working = min(settings.machines, batches.size)  // The others would never get a batch.
  timelines = with Batches = BatchQueue { size: batches.size }, Turns = Agenda(working) {
    tasks.map_index(working, number => {
      take_turns(number, () => run_machine(number, rack, batches, settings))
    })
  }

  Outcome {
    machines: settings.machines,
    timelines,
    reels: List.filled_by(reels.size, slot => Slots.reel(slot)),
  }
}

fn run_machine(number: Int, rack: Rack, batches: [Batch], settings: Settings) -> Timeline {
  claim has_right_applicators(result.events)

  // The timeline shows just what the reels were charged for: the same reels, wires and lengths.
  claim adds_cuts([], result.events, rack.cuts_charged())
  claim lead_ins_in(result.events) == rack.lead_ins_charged()

  // A wire is only skipped once every reel of its color and gauge has refused it.
  claim every wire in skips_in(result.events) { rack.has_refused(wire) }

  var machine = Machine(number, settings)
  while Batches.next() is some(index) {
    invariant adds_cuts([], machine.timeline.events, rack.cuts_charged())
    invariant lead_ins_in(machine.timeline.events) == rack.lead_ins_charged()
    invariant every wire in skips_in(machine.timeline.events) { rack.has_refused(wire) }

    machine.run_batch(rack, index, batches[index])
  }

  machine.timeline
}
