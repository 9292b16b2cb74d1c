// One cutting machine, which works through a batch and keeps its own timeline.
import batching/batches { Batch }
import shop/timeline { Action, ApplicatorChange, End, Event, Milliseconds, Timeline }
import shop/wires { Name, Tooling, Wire }
import ./rack { Rack, put_back }
import ./settings { Settings }
import ./turns

internal type Machine {
  number: Int,
  settings: Settings,
  tooling: Tooling? = none,
  internal readonly timeline: Timeline = Timeline {},
}

internal fn Machine.new(number: Int, settings: Settings) -> Machine { Machine { number, settings } }

// It has to be this machine's turn, and it is again when this returns.
internal fn Machine.run_batch(edit self, rack: Rack, index: Int, batch: Batch) {
  // Each of the batch's wires is cut or skipped, once and in order, and no other wire is.
  claim wires_in(@timeline.events) == wires_in(old @timeline.events) + batch.wires

  @record(:take_batch(index), 0)
  var held: Int? = none
  for wire in batch.wires {
    @make_wire(rack, edit held, wire)
    turns.wait_until(@number, @timeline.end)
  }

  put_back(edit held)
}

// The length comes off the reel before any time is spent, so that no applicator is changed for a
// wire that turns out to have no reel.
fn Machine.make_wire(edit self, rack: Rack, edit held: Int?, wire: Wire) {
  claim wires_in(@timeline.events) == wires_in(old @timeline.events) + [wire]

  match rack.draw(edit held, wire) {
    :no_reel => @record(:skip(wire), 0)
    :same_reel(slot) => @cut(rack.reel_name(slot), wire)
    :pulled(slot) => {
      reel = rack.reel_name(slot)
      @record(:pull_reel(reel), @settings.reel_change.ms())
      @fit(wire.tooling)
      @record(:feed_lead_in(reel, @settings.lead_in), @settings.feed_time(@settings.lead_in))
      @cut(reel, wire)
    }
  }
}

fn Machine.fit(edit self, tooling: Tooling) {
  @change_applicator(:left, copy @tooling?.left, tooling.left)
  @change_applicator(:right, copy @tooling?.right, tooling.right)
  @tooling = tooling
}

fn Machine.change_applicator(edit self, end: End, take from: Name?, to: Name) {
  if from == to { return }
  @record(:change_applicator(ApplicatorChange { end, from, to }), @settings.applicator_change.ms())
}

fn Machine.cut(edit self, reel: Name, wire: Wire) {
  require @tooling == wire.tooling

  @record(:cut(reel, wire), @settings.feed_time(wire.length) + @settings.cut_time.ms())
}

fn Machine.record(edit self, take action: Action, duration: Milliseconds) {
  @timeline.events.push(Event { at: @timeline.end, action })
  @timeline.end += duration
}

// The wires that these events cut or skip.
spec fn wires_in(events: [Event]) -> [Wire] {
  events.flat_map(event => match event.action {
    :cut(_, wire) | :skip(wire) => [wire]
    else => []
  })
}
