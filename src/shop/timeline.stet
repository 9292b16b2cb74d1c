// What happens on a machine, and when.
pub module

import ./wires { Millimeters, Name, Wire }

// Simulated time, counted from the start of the shift. It's this wide so that no number of wires
// of any length can overflow it.
pub type Milliseconds = i128

pub type End = left | right

// `from` is none if the press at that end is empty.
pub data ApplicatorChange { end: End, from: Name?, to: Name }

pub type Action =
  | take_batch(index: Int)
  | pull_reel(reel: Name)
  | change_applicator(ApplicatorChange)
  | feed_lead_in(reel: Name, length: Millimeters)
  | cut(reel: Name, wire: Wire)
  | skip(Wire)  // No reel could supply it.
  | return_applicator(end: End, applicator: Name)
  | wait_for_applicators

// An action starts `at` this time, and lasts until the next one starts or the timeline ends.
pub data Event { at: Milliseconds, action: Action }

// Machines are numbered from 1.
pub data Timeline { machine: Int, events: List<Event> = [], end: Milliseconds = 0 }

// Adds an action that starts when the last one ends.
pub fn Timeline.record(edit self, take action: Action, duration: Milliseconds) {
  @events.push(Event { at: @end, action })
  @end += duration
}

// The wires that these events skip.
pub spec fn skips_in(events: [Event]) -> [Wire] {
  events.flat_map(event => if event.action is :skip(wire) { [wire] } else { [] })
}
