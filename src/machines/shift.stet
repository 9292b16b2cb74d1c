// Runs the machines side by side until every batch is done.
pub module

import tasks
import batching/batches { Batch }
import shop/crib { Crib }
import shop/outcome { Outcome, Shortage }
import shop/reels { Reel }
import shop/timeline { Timeline, skips_in }
import ./machine { Machine }
import ./queue { BatchQueue, Batches }
import ./rack { Rack, Slots, slots_for }
import ./rules { adds_cuts, batches_in, finishes_its_batches, has_right_applicators, lead_ins_in }
import ./settings { Settings }
import ./turns { Agenda, Turns, take_turns }

// With no crib, there are enough applicators for every machine.
pub fn run_shift(
  reels: [Reel],
  batches: [Batch],
  settings: Settings,
  crib: Crib? = none,
) -> Outcome {
  claim result.timelines.size == min(settings.machines, batches.size)
  claim every timeline in result.timelines { has_right_applicators(timeline.events) }
  claim every timeline in result.timelines { finishes_its_batches(timeline.events, batches) }

  // Each timeline is the one that its machine made, so `run_machine`'s claims hold of it.
  claim every index, timeline in result.timelines { run_machine(number: index) returned timeline }

  // Every machine draws from these reels, and with the lead-in that was set.
  claim before Rack.draw(rack, _, _) { rack.reels == reels and rack.lead_in == settings.lead_in }
  claim never uses Slots.pull except [Rack.draw]
  claim never uses Slots.cut except [Rack.draw]

  with Slots = slots_for(reels) { run_machines(reels, batches, settings, crib) }
}

// The caller provides the reels' slots, so that a test can watch them.
fn run_machines(reels: [Reel], batches: [Batch], settings: Settings, crib: Crib?) -> Outcome {
  claim result.timelines.size == min(settings.machines, batches.size)
  claim every timeline in result.timelines { has_right_applicators(timeline.events) }
  claim every timeline in result.timelines { finishes_its_batches(timeline.events, batches) }
  claim every index, timeline in result.timelines { run_machine(number: index) returned timeline }

  rack = Rack(reels, settings.lead_in)
  working = min(settings.machines, batches.size)  // The others would never get a batch.
  timelines = with Batches = BatchQueue(batches, crib), Turns = Agenda(working) {
    tasks.map_index(working, number => {
      take_turns(number, () => run_machine(number, rack, batches, settings))
    })
  }

  Outcome {
    machines: settings.machines,
    timelines,
    reels: List.filled_by(reels.size, slot => Slots.reel(slot)),
    shortages: if crib is some(owned) { shortages(batches, owned) } else { [] },
  }
}

fn shortages(batches: [Batch], owned: Crib) -> List<Shortage> {
  batches.filter_map(batch => {
    Shortage { applicator: try owned.shortage(batch.tooling), wires: batch.wires }
  })
}

// The batches that the queue has given to this machine.
spec fn batches_given() -> [Int] {
  Batches.next.calls.filter_map(call => if call.result is some(:batch(index)) {
    index
  } else {
    none
  })
}

fn run_machine(number: Int, rack: Rack, batches: [Batch], settings: Settings) -> Timeline {
  claim has_right_applicators(result.events)
  claim finishes_its_batches(result.events, batches)

  // It takes just the batches that the queue gives it, and only stops when there are no more.
  claim batches_in(result.events) == batches_given()
  claim last Batches.next returned :none_left

  // The timeline shows just what the reels were charged for: the same reels, wires and lengths.
  claim adds_cuts([], result.events, rack.cuts_charged())
  claim lead_ins_in(result.events) == rack.lead_ins_charged()

  // A wire is only skipped once every reel of its color and gauge has refused it.
  claim every wire in skips_in(result.events) { rack.has_refused(wire) }

  var machine = Machine(number, settings)
  while machine.get_batch() is some(index) {
    invariant finishes_its_batches(machine.timeline.events, batches)
    invariant batches_in(machine.timeline.events) == batches_given()
    invariant adds_cuts([], machine.timeline.events, rack.cuts_charged())
    invariant lead_ins_in(machine.timeline.events) == rack.lead_ins_charged()
    invariant every wire in skips_in(machine.timeline.events) { rack.has_refused(wire) }

    machine.run_batch(rack, index, batches[index])
  }

  machine.timeline
}
