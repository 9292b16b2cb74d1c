// The words in which claims describe a timeline and a crib. They read only what a planner would
// see, and the program never runs them.
import batching/batches { Batch }
import shop/crib { Crib }
import shop/fitted { Fitted }
import shop/outcome { Shortage }
import shop/presses { Presses }
import shop/timeline { End, Event, skips_in }
import shop/wires { Name, Tooling, Wire }

// The indexes of the batches that these events take.
internal spec fn batches_in(events: [Event]) -> [Int] {
  events.flat_map(event => if event.action is :take_batch(index) { [index] } else { [] })
}

// The wires that these events cut or skip.
internal spec fn wires_in(events: [Event]) -> [Wire] {
  events.flat_map(event => match event.action {
    :cut(_, wire) | :skip(wire) => [wire]
    else => []
  })
}

// The wires that are cut or skipped are those of the batches that are taken, once and in order.
internal spec fn finishes_its_batches(events: [Event], batches: [Batch]) -> Bool {
  batches_in(events).all(index => 0 <= index < batches.size)
    and wires_in(events) == batches_in(events).flat_map(index => batches.get(index)?.wires else [])
}

// Each cut's reel and wire.
internal spec fn cuts_in(events: [Event]) -> [(Name?, Wire)] {
  events.flat_map(event => if event.action is :cut(reel, wire) { [(some(reel), wire)] } else { [] })
}

// `after` has the cuts in `before`, and also just these, in any order.
internal spec fn adds_cuts(before: [Event], after: [Event], cuts: [(Name?, Wire)]) -> Bool {
  every cut: (Name?, Wire) {
    cuts_in(after).count_of(cut) == cuts_in(before).count_of(cut) + cuts.count_of(cut)
  }
}

// Each lead-in's reel and length.
internal spec fn lead_ins_in(events: [Event]) -> [(Name?, Int)] {
  events.flat_map(event => {
    if event.action is :feed_lead_in(reel, length) { [(some(reel), Int(length))] } else { [] }
  })
}

// No batch is taken, and no wire is cut or skipped, from `before` to `after`.
internal spec fn has_same_wires(before: [Event], after: [Event]) -> Bool {
  batches_in(after) == batches_in(before)
    and wires_in(after) == wires_in(before)
    and cuts_in(after) == cuts_in(before)
    and skips_in(after) == skips_in(before)
}

// Nor is a lead-in fed, so nothing at all comes off a reel.
internal spec fn has_same_work(before: [Event], after: [Event]) -> Bool {
  has_same_wires(before, after) and lead_ins_in(after) == lead_ins_in(before)
}

// A machine that isn't listed starts with both presses empty.
internal spec fn start_of(machine: Int, fitted: Fitted) -> Presses {
  fitted.presses.get(machine) else Presses { left: none, right: none }
}

// The applicator that the last change at this end put on, or else the one that it started with.
// It's none if there was neither, or that has been returned since.
internal spec fn press_after(start: Presses, events: [Event], end: End) -> Name? {
  last = events.last() else return press_at(start, end)
  if last.action is :change_applicator(change) and change.end == end { return change.to }
  if last.action is :return_applicator(emptied, _) and emptied == end { return none }
  press_after(start, events[..events.size - 1], end)
}

// What's on both presses, going by the timeline.
internal spec fn presses_after(start: Presses, events: [Event]) -> Presses {
  Presses { left: press_after(start, events, :left), right: press_after(start, events, :right) }
}

// The applicator that's on the press at this end.
internal spec fn press_at(presses: Presses, end: End) -> Name? {
  if end is :left { presses.left } else { presses.right }
}

// A press suits a wire's end if that's bare, or the press has its applicator on.
internal spec fn suits(press: Name?, applicator: Name) -> Bool {
  applicator == "none" or press == applicator
}

// The changes before each cut leave that wire's applicators fitted, at each end that isn't bare.
// Each change takes off the applicator that was there, and puts on a different one. Neither of them
// is ever the name of a bare end. A return is of the applicator that was there.
internal spec fn has_right_applicators(start: Presses, events: [Event]) -> Bool {
  every at, event in events {
    match event.action {
      :cut(_, wire) => suits(press_after(start, events[..at], :left), wire.tooling.left)
        and suits(press_after(start, events[..at], :right), wire.tooling.right)
      :change_applicator(change) => change.from == press_after(start, events[..at], change.end)
        and change.from != change.to
        and change.from != "none"
        and change.to != "none"
      :return_applicator(end, applicator) => press_after(start, events[..at], end) == applicator
      else => true
    }
  }
}

// Nothing is put on or taken off at this end.
spec fn is_untouched(events: [Event], end: End) -> Bool {
  every event in events {
    match event.action {
      :change_applicator(change) => change.end != end
      :return_applicator(emptied, _) => emptied != end
      else => true
    }
  }
}

// Unless a return came before it, the first change at each press is from what that started with.
internal spec fn begins_from(start: Presses, events: [Event]) -> Bool {
  every at, event in events {
    if event.action is :change_applicator(change) and is_untouched(events[..at], change.end) {
      change.from == press_at(start, change.end)
    }
  }
}

internal proof fn first_changes_are_from_start(start: Presses, events: [Event]) {
  require has_right_applicators(start, events)
  claim begins_from(start, events)
}

// The ends that aren't bare, and don't have the right applicator on.
internal spec fn changes_for(presses: Presses, tooling: Tooling) -> Int {
  Int(not suits(presses.left, tooling.left)) + Int(not suits(presses.right, tooling.right))
}

// How many of this applicator those changes put on.
internal spec fn uses_of(applicator: Name, presses: Presses, tooling: Tooling) -> Int {
  Int(applicator == tooling.left and not suits(presses.left, tooling.left))
    + Int(applicator == tooling.right and not suits(presses.right, tooling.right))
}

// The crib has an applicator for each of those changes.
internal spec fn can_take(crib: Crib, presses: Presses, tooling: Tooling) -> Bool {
  uses_of(tooling.left, presses, tooling) <= crib.count(tooling.left)
    and uses_of(tooling.right, presses, tooling) <= crib.count(tooling.right)
}

// The shop owns enough applicators to set up one machine from nothing.
internal spec fn can_make(owned: Crib, tooling: Tooling) -> Bool {
  can_take(owned, Presses {}, tooling)
}

// The shortages are just the batches that can't be made. Each names its batch's left applicator if
// there are too few of that, and otherwise the right one.
internal spec fn lists_shortages(
  shortages: [Shortage],
  batches: [Batch],
  maybe_owned: Crib?,
) -> Bool {
  owned = maybe_owned else return shortages.is_empty()
  shortages.map(shortage => (shortage.applicator, shortage.wires))
    == batches.filter(batch => not can_make(owned, batch.tooling)).map(batch => {
      tooling = batch.tooling
      is_left_short = uses_of(tooling.left, Presses {}, tooling) > owned.count(tooling.left)
      (if is_left_short { tooling.left } else { tooling.right }, batch.wires)
    })
}

// They're the first `count` machines and any others with an applicator on, once and in order.
internal spec fn lists_working(numbers: [Int], count: Int, fitted: Fitted) -> Bool {
  (every at in 1..numbers.size { numbers[at - 1] < numbers[at] }) and every number: Int {
    numbers.has(number)
      == (1 <= number <= count or number > count and start_of(number, fitted) != Presses {})
  }
}
