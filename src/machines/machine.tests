import batching/batches { make_batches }
import shop/samples { SampleReel, SampleWire, reels_of, wires_of }
import shop/timeline { Action, Milliseconds }
import ./queue { BatchQueue }
import ./rack { Slots, slots_for }
import ./turns { Agenda, Turns }

// A millimeter takes a millisecond to feed.
const plain = Settings {
  machines: 1,
  lead_in: 2,
  feed_speed: 1000,
  cut_time: 100ms,
  reel_change: 1s,
  applicator_change: 10s,
}

fn timeline_of(reel_samples: [SampleReel], wires: [Wire], start: Presses = Presses {}) -> Timeline {
  reels = reels_of(reel_samples)
  rack = Rack(reels, plain.lead_in)
  batches = make_batches(wires)
  with Slots = slots_for(reels), Batches = BatchQueue(batches, none), Turns = Agenda([1]) {
    var machine = Machine(1, plain, start)
    for index, batch in batches { machine.run_batch(rack, index, batch) }
    machine.timeline
  }
}

fn change(end: End, take from: Name?, to: Name) -> Action {
  :change_applicator(ApplicatorChange { end, from, to })
}

test "a machine sets up, cuts, skips what's too long, and switches reels" {
  wires = wires_of([SampleWire { length: 10 }, SampleWire { length: 20 }, SampleWire { length: 9 }])
  timeline = timeline_of([SampleReel { length: 15 }, SampleReel { length: 15 }], wires)
  expected: List<(Milliseconds, Action)> = [
    (0, :take_batch(0)),
    (0, :pull_reel("R1")),
    (1000, change(:left, none, "ring")),
    (11_000, change(:right, none, "ring")),
    (21_000, :feed_lead_in("R1", 2)),
    (21_002, :cut("R1", wires[0])),
    (21_112, :skip(wires[1])),
    (21_112, :pull_reel("R2")),
    (22_112, :feed_lead_in("R2", 2)),
    (22_114, :cut("R2", wires[2])),
  ]

  expect timeline.events.map(event => (event.at, event.action)) == expected
  expect timeline.end == 22_223
}

test "only the applicator that differs is changed, and each batch feeds its own lead-in" {
  wires = wires_of([SampleWire { length: 5, right: :fork }, SampleWire { length: 5 }])
  actions = timeline_of([SampleReel { length: 60 }], wires).events.map(event => event.action)
  expected: List<Action> = [
    :take_batch(1),
    :pull_reel("R1"),
    change(:right, "fork", "ring"),
    :feed_lead_in("R1", 2),
    :cut("R1", wires[1]),
  ]

  expect actions.last_items(5) == expected
}

test "a batch that no reel can supply takes no time, and changes no applicator" {
  wires = wires_of([SampleWire { length: 5, color: :blue }])
  timeline = timeline_of([SampleReel { length: 60 }], wires)
  expect timeline.events.map(event => event.action) == [:take_batch(0), :skip(wires[0])]
  expect timeline.end == 0
}

test "feeding time is rounded up to a millisecond" {
  fast = Settings { ..plain, feed_speed: 3000 }
  expect [0, 1, 3, 4].map(length => fast.feed_time(length)) == [0, 1, 1, 2]
}

test "a machine only changes the end that didn't start with the right applicator" {
  wires = wires_of([SampleWire { length: 5 }])
  start = Presses { left: "ring", right: "fork" }
  expected: List<(Milliseconds, Action)> = [
    (0, :take_batch(0)),
    (0, :pull_reel("R1")),
    (1000, change(:right, "fork", "ring")),
    (11_000, :feed_lead_in("R1", 2)),
    (11_002, :cut("R1", wires[0])),
  ]

  timeline = timeline_of([SampleReel { length: 60 }], wires, start)
  expect timeline.events.map(event => (event.at, event.action)) == expected
}
