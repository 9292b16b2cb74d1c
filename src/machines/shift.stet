// Runs the machines side by side until every batch is done.
pub module

import tasks
import batching/batches { Batch }
import shop/crib { Crib }
import shop/outcome { Outcome, Shortage }
import shop/presses { Presses }
import shop/reels { Reel }
import shop/timeline { Event, Timeline, skips_in }
import shop/wires { Name }
import ./machine { Machine }
import ./queue { BatchQueue, Batches, batches_given, given_back, loans }
import ./rack { Rack, Slots, slots_for }
import ./rules {
  adds_cuts, batches_in, count_on, finishes_its_batches, fitted, has_right_applicators, lead_ins_in,
  lists_shortages, uses_of,
}
import ./settings { Settings }
import ./turns { Agenda, Turns, take_turns }

// With no crib, there are enough applicators for every machine.
pub fn run_shift(
  reels: [Reel],
  batches: [Batch],
  settings: Settings,
  crib: Crib? = none,
) -> Outcome {
  claim result.timelines.size == min(settings.machines, batches.size)
  claim every timeline in result.timelines { has_right_applicators(timeline.events) }
  claim every timeline in result.timelines { finishes_its_batches(timeline.events, batches) }

  claim lists_shortages(result.shortages, batches, crib)

  // Each timeline is the one that its machine made, so `run_machine`'s claims hold of it.
  claim every timeline in result.timelines {
    run_machine(number: timeline.machine) returned timeline
  }

  // Every machine draws from these reels, and with the lead-in that was set.
  claim before Rack.draw(rack, _, _) { rack.reels == reels and rack.lead_in == settings.lead_in }
  claim never uses Slots.pull except [Rack.draw]
  claim never uses Slots.cut except [Rack.draw]

  with Slots = slots_for(reels) { run_machines(reels, batches, settings, crib) }
}

// The caller provides the reels' slots, so that a test can watch them.
fn run_machines(reels: [Reel], batches: [Batch], settings: Settings, crib: Crib?) -> Outcome {
  claim result.timelines.size == min(settings.machines, batches.size)
  claim every timeline in result.timelines { has_right_applicators(timeline.events) }
  claim every timeline in result.timelines { finishes_its_batches(timeline.events, batches) }
  claim every timeline in result.timelines {
    run_machine(number: timeline.machine) returned timeline
  }

  claim before Rack.draw(used, _, _) { used.reels == reels and used.lead_in == settings.lead_in }
  claim lists_shortages(result.shortages, batches, crib)

  rack = Rack(reels, settings.lead_in)

  // The others would never get a batch.
  working = List.filled_by(min(settings.machines, batches.size), index => index + 1)
  timelines = with Batches = BatchQueue(batches, crib), Turns = Agenda(working) {
    tasks.map(working, number => {
      take_turns(number, () => run_machine(number, rack, batches, settings))
    })
  }

  Outcome {
    machines: settings.machines,
    timelines,
    reels: List.filled_by(reels.size, slot => Slots.reel(slot)),
    shortages: if crib is some(owned) { shortages(batches, owned) } else { [] },
  }
}

fn shortages(batches: [Batch], owned: Crib) -> List<Shortage> {
  claim lists_shortages(result, batches, owned)

  batches.filter_map(batch => {
    Shortage { applicator: try owned.shortage(batch.tooling), wires: batch.wires }
  })
}

// How many of this applicator the crib has given to this machine, along with its batches.
spec fn borrowed(applicator: Name, batches: [Batch]) -> Int {
  loans().sum(((presses, index)) => {
    if batches.get(index) is some(batch) { uses_of(applicator, presses, batch.tooling) } else { 0 }
  })
}

spec fn has_settled(events: [Event], batches: [Batch]) -> Bool {
  every name: Name {
    borrowed(name, batches)
      == given_back().count_of(name)
        + Int(fitted(events, :left) == name)
        + Int(fitted(events, :right) == name)
  }
}

fn run_machine(number: Int, rack: Rack, batches: [Batch], settings: Settings) -> Timeline {
  claim has_right_applicators(result.events)
  claim finishes_its_batches(result.events, batches)

  // It takes just the batches that the queue gives it, and only stops when there are no more.
  claim batches_in(result.events) == batches_given()
  claim last Batches.next returned :none_left

  // The timeline shows just what the reels were charged for: the same reels, wires and lengths.
  claim adds_cuts([], result.events, rack.cuts_charged())
  claim lead_ins_in(result.events) == rack.lead_ins_charged()

  // A wire is only skipped once every reel of its color and gauge has refused it.
  claim every wire in skips_in(result.events) { rack.has_refused(wire) }

  claim before Rack.draw(used, _, _) { used.reels == rack.reels and used.lead_in == rack.lead_in }

  // Each applicator that the crib gave it has gone back just once, or is still on.
  claim has_settled(result.events, batches)

  var machine = Machine(number, settings)
  spec var earlier_loans: [(Presses, Int)] = []
  while machine.get_batch() is some(index) {
    invariant finishes_its_batches(machine.timeline.events, batches)
    invariant loans() == earlier_loans
    invariant has_settled(machine.timeline.events, batches)
    invariant batches_in(machine.timeline.events) == batches_given()
    invariant adds_cuts([], machine.timeline.events, rack.cuts_charged())
    invariant lead_ins_in(machine.timeline.events) == rack.lead_ins_charged()
    invariant every wire in skips_in(machine.timeline.events) { rack.has_refused(wire) }

    batch = batches[index]
    spec presses = machine.presses
    spec earlier_loans += [(presses, index)]
    prove loans() == earlier_loans
    prove every name: Name {
      borrowed(name, batches)
        == given_back().count_of(name)
          + count_on(presses, name)
          + uses_of(name, presses, batch.tooling)
    }

    machine.run_batch(rack, index, batch)
    prove every name: Name {
      borrowed(name, batches) == given_back().count_of(name) + count_on(machine.presses, name)
    }
  }

  prove loans() == earlier_loans
  prove every name: Name {
    borrowed(name, batches) == given_back().count_of(name) + count_on(machine.presses, name)
  }

  machine.timeline
}
