// Runs the machines side by side until every batch is done.
pub module

import tasks
import batching/batches { Batch }
import shop/crib { Crib }
import shop/fitted { Fitted }
import shop/outcome { Outcome, Shortage }
import shop/presses { Presses, count_on }
import shop/reels { Reel }
import shop/timeline { Event, Timeline, skips_in }
import shop/wires { Name }
import ./machine { Machine }
import ./queue { BatchQueue, Batches, batches_given, given_back, loans }
import ./rack { Rack, Slots, slots_for }
import ./rules {
  adds_cuts, batches_in, begins_from, first_changes_are_from_start, finishes_its_batches,
  has_right_applicators, lead_ins_in, lists_shortages, lists_working, presses_after, start_of,
  uses_of,
}
import ./settings { Settings }
import ./turns { Agenda, Turns, take_turns }

// What's owned includes what's fitted. Without it, there are enough applicators for every machine.
pub fn run_shift(
  reels: [Reel],
  batches: [Batch],
  settings: Settings,
  maybe_owned: Crib? = none,
  fitted: Fitted = Fitted(),
) -> Outcome {
  claim lists_working(
    result.timelines.map(timeline => timeline.machine),
    min(settings.machines, batches.size),
    fitted,
  )
  claim every timeline in result.timelines {
    has_right_applicators(start_of(timeline.machine, fitted), timeline.events)
  }

  claim every timeline in result.timelines { finishes_its_batches(timeline.events, batches) }

  claim lists_shortages(result.shortages, batches, maybe_owned)

  // Each timeline is the one that its machine made, so `run_machine`'s claims hold of it.
  claim every timeline in result.timelines {
    run_machine(number: timeline.machine) returned timeline
  }

  // Every machine draws from these reels, and with the lead-in that was set.
  claim before Rack.draw(rack, _, _) { rack.reels == reels and rack.lead_in == settings.lead_in }
  claim never uses Slots.pull except [Rack.draw]
  claim never uses Slots.cut except [Rack.draw]

  with Slots = slots_for(reels) { run_machines(reels, batches, settings, maybe_owned, fitted) }
}

// The caller provides the reels' slots, so that a test can watch them.
fn run_machines(
  reels: [Reel],
  batches: [Batch],
  settings: Settings,
  maybe_owned: Crib?,
  fitted: Fitted,
) -> Outcome {
  claim lists_working(
    result.timelines.map(timeline => timeline.machine),
    min(settings.machines, batches.size),
    fitted,
  )
  claim every timeline in result.timelines {
    has_right_applicators(start_of(timeline.machine, fitted), timeline.events)
  }

  claim every timeline in result.timelines { finishes_its_batches(timeline.events, batches) }
  claim every timeline in result.timelines {
    run_machine(number: timeline.machine) returned timeline
  }

  claim before Rack.draw(used, _, _) { used.reels == reels and used.lead_in == settings.lead_in }
  claim lists_shortages(result.shortages, batches, maybe_owned)

  rack = Rack(reels, settings.lead_in)
  working = working_machines(min(settings.machines, batches.size), fitted)
  timelines = with Batches = BatchQueue(batches, maybe_owned, fitted.applicators()),
      Turns = Agenda(working) {
    tasks.map_index(working.size, index => {
      number = working[index]
      take_turns(number, () => run_machine(number, rack, batches, settings, fitted))
    })
  }

  prove every index, timeline in timelines { run_machine(number: working[index]) returned timeline }
  prove every index, timeline in timelines { timeline.machine == working[index] }
  prove timelines.map(timeline => timeline.machine) == working
  Outcome {
    machines: settings.machines,
    timelines,
    reels: List.filled_by(reels.size, slot => Slots.reel(slot)),
    shortages: if maybe_owned is some(owned) { shortages(batches, owned) } else { [] },
  }
}

// Returns the first `count` machines, and any others that start with an applicator on, which a
// batch may need. With a machine for each batch ahead of it, one with empty presses would never get
// any.
fn working_machines(count: Size, fitted: Fitted) -> List<Int> {
  claim lists_working(result, count, fitted)

  others =
    fitted.presses.keys().filter(number => number > count and fitted.on(number) != Presses {})
  first = List.filled_by(count, index => index + 1)
  prove every number in 1..count + 1 { first[number - 1] == number and first.has(number) }
  first + others.sorted()
}

fn shortages(batches: [Batch], owned: Crib) -> List<Shortage> {
  claim lists_shortages(result, batches, owned)

  batches.filter_map(batch => {
    Shortage { applicator: try owned.shortage(batch.tooling), wires: batch.wires }
  })
}

// How many of this applicator the crib has given to this machine, along with its batches.
spec fn borrowed(applicator: Name, batches: [Batch]) -> Int {
  loans().sum(((presses, index)) => {
    if batches.get(index) is some(batch) { uses_of(applicator, presses, batch.tooling) } else { 0 }
  })
}

// How many of this applicator the machine started with or has borrowed, and hasn't given back.
spec fn owed(applicator: Name, start: Presses, batches: [Batch]) -> Int {
  count_on(start, applicator) + borrowed(applicator, batches) - given_back().count_of(applicator)
}

// All that the machine owes the crib is what it has on `now`.
spec fn has_settled(start: Presses, now: Presses, batches: [Batch]) -> Bool {
  every name: Name { owed(name, start, batches) == count_on(now, name) }
}

fn run_machine(
  number: Int,
  rack: Rack,
  batches: [Batch],
  settings: Settings,
  fitted: Fitted,
) -> Timeline {
  spec start = start_of(number, fitted)
  claim result.machine == number
  claim has_right_applicators(start, result.events)
  claim begins_from(start, result.events)
  claim finishes_its_batches(result.events, batches)

  // It takes just the batches that the queue gives it, and only stops when there are no more.
  claim batches_in(result.events) == batches_given()
  claim last Batches.next returned :none_left

  // The timeline shows just what the reels were charged for: the same reels, wires and lengths.
  claim adds_cuts([], result.events, rack.cuts_charged())
  claim lead_ins_in(result.events) == rack.lead_ins_charged()

  // A wire is only skipped once every reel of its color and gauge has refused it.
  claim every wire in skips_in(result.events) { rack.has_refused(wire) }

  claim before Rack.draw(used, _, _) { used.reels == rack.reels and used.lead_in == rack.lead_in }

  // Each applicator that it started with or that the crib gave it has gone back just once, or is
  // still on.
  claim has_settled(start, presses_after(start, result.events), batches)

  var machine = Machine(number, settings, fitted.on(number))

  // This shows the prover that each batch adds just one loan to the sum in `borrowed`.
  spec var earlier_loans: [(Presses, Int)] = []
  while machine.get_batch() is some(index) {
    invariant finishes_its_batches(machine.timeline.events, batches)
    invariant loans() == earlier_loans
    invariant has_settled(start, machine.presses, batches)
    invariant batches_in(machine.timeline.events) == batches_given()
    invariant adds_cuts([], machine.timeline.events, rack.cuts_charged())
    invariant lead_ins_in(machine.timeline.events) == rack.lead_ins_charged()
    invariant every wire in skips_in(machine.timeline.events) { rack.has_refused(wire) }

    batch = batches[index]
    spec presses = machine.presses
    spec earlier_loans += [(presses, index)]
    prove loans() == earlier_loans

    // Until the batch has been run, the machine also owes the applicators for its changes.
    prove every name: Name {
      owed(name, start, batches) == count_on(presses, name) + uses_of(name, presses, batch.tooling)
    }

    machine.run_batch(rack, index, batch)
  }

  prove loans() == earlier_loans
  proof first_changes_are_from_start(start, machine.timeline.events)
  machine.timeline
}
