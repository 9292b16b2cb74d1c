import sim
import batching/batches { make_batches }
import shop/crib { Count }
import shop/samples {
  Few, SamplePresses, SampleReel, SampleWire, crib_of, fitted_of, presses_with, reels_of, wires_of,
}
import shop/timeline { Action, Milliseconds }
import shop/wires { Name, Wire }

// The times are short and close together, so that machines often tie.
data SampleSettings { more_machines: Few, lead_in: Few, cut_ms: Few, change_ms: Few }

fn SampleSettings.settings(self) -> Settings {
  Settings {
    machines: @more_machines + 1,
    lead_in: @lead_in,
    feed_speed: 7000,
    cut_time: @cut_ms * 1ms,
    reel_change: 1ms,
    applicator_change: @change_ms * 1ms,
  }
}

fn actions_of(outcome: Outcome) -> List<Action> {
  outcome.timelines.flat_map(timeline => timeline.events.map(event => event.action))
}

// Checks the rules in NOTES.md against the timelines, without knowing how reels are chosen.
fn audit(outcome: Outcome, reels: [Reel], wires: [Wire], lead_in: Int, fitted: Fitted = Fitted()) {
  var remaining = Map.of(reels, reel => (reel.name, Int(reel.start))), seen = List<Wire>()
  for timeline in outcome.timelines {
    start = fitted.presses.get(timeline.machine)
    var left = start?.left, right = start?.right, pulled: Name? = none, fed: Name? = none
    for event in timeline.events {
      match event.action {
        :take_batch(_) => {
          pulled = none
          fed = none
        }
        :pull_reel(reel) => {
          pulled = reel
          fed = none
        }
        :change_applicator(change) => {
          edit press = if change.end is :left { left } else { right }
          expect change.from == press and change.to != press and change.to != "none"
          press = change.to
        }
        :feed_lead_in(reel, length) => {
          expect length == lead_in and pulled == reel and fed is none
          remaining[reel] -= length
          fed = reel
        }
        :cut(reel, wire) => {
          expect fed == reel
          expect wire.tooling.left == "none" or left == wire.tooling.left
          expect wire.tooling.right == "none" or right == wire.tooling.right
          expect reels.any(known => known.name == reel and known.stock == wire.stock)
          remaining[reel] -= wire.length
          seen.push(wire)
        }
        :skip(wire) => {
          for reel in outcome.reels {
            expect reel.stock != wire.stock or reel.remaining - lead_in < wire.length
          }

          seen.push(wire)
        }
        :return_applicator(end, applicator) => {
          edit press = if end is :left { left } else { right }
          expect press.take() == applicator
        }
        :wait_for_applicators => expect left is none and right is none
      }
    }
  }

  // The reels' totals of lead-ins are the timelines', and so their totals of cuts are too.
  for reel in outcome.reels {
    fed = actions_of(outcome)
      .count(action => action is :feed_lead_in(name, _) and name == reel.name)
    expect reel.in_lead_ins == fed * lead_in
  }

  expect seen.sorted_by(wire => wire.number) == wires
  expect outcome.reels.map(reel => (reel.name, Int(reel.remaining)))
    == remaining.map((k, v) => (k, v))
}

test "the timelines account for every wire and every millimeter" (
  reel_samples: List<SampleReel>,
  wire_samples: List<SampleWire>,
  sample: SampleSettings,
) {
  (reels, wires) = (reels_of(reel_samples), wires_of(wire_samples))
  audit(run_shift(reels, make_batches(wires), sample.settings()), reels, wires, sample.lead_in)
}

// The most of this applicator that are fitted at any moment, going by the timelines alone.
fn most_fitted(outcome: Outcome, applicator: Name, settings: Settings, at_start: Int) -> Int {
  var steps = List<(Milliseconds, Int)>()
  for timeline in outcome.timelines {
    for event in timeline.events {
      if event.action is :change_applicator(change) {
        if change.to == applicator { steps.push((event.at, 1)) }
        if change.from == applicator {
          steps.push((event.at + settings.applicator_change.ms(), -1))
        }
      }

      if event.action is :return_applicator(_, returned) and returned == applicator {
        steps.push((event.at, -1))
      }
    }
  }

  var fitted = at_start, most = at_start
  for (_, step) in steps.sorted() {
    fitted += step
    most = max(most, fitted)
  }

  most
}

fn can_make(wire: Wire, rings: Int, forks: Int) -> Bool {
  ends = [wire.tooling.left, wire.tooling.right]
  ends.count(end => end == "ring") <= rings and ends.count(end => end == "fork") <= forks
}

// Runs a shift in any order of tasks, in a shop that owns these rings and forks. Those that the
// machines start with are among them.
fn audit_with_crib(
  reels: [Reel],
  wires: [Wire],
  settings: Settings,
  rings: Count,
  forks: Count,
  on: [SamplePresses] = [],
) {
  (batches, owned, fitted) = (make_batches(wires), crib_of(rings, forks), fitted_of(on))
  outcome = simulate(only: [], () => run_shift(reels, batches, settings, owned, fitted))
  expect outcome == run_shift(reels, batches, settings, owned, fitted)
  expect most_fitted(outcome, "ring", settings, presses_with(:ring, on)) <= rings
  expect most_fitted(outcome, "fork", settings, presses_with(:fork, on)) <= forks

  possible = wires.filter(wire => can_make(wire, rings, forks))
  audit(outcome, reels, possible, settings.lead_in, fitted)
  expect outcome.shortages.flat_map(shortage => shortage.wires).sorted_by(wire => wire.number)
    == wires.filter(wire => not can_make(wire, rings, forks))
}

test "from empty presses, no more applicators are fitted than owned, and no machine is stuck" (
  reel_samples: List<SampleReel>,
  wire_samples: List<SampleWire>,
  sample: SampleSettings,
  rings: Few,
  forks: Few,
) {
  audit_with_crib(reels_of(reel_samples), wires_of(wire_samples), sample.settings(), rings, forks)
}

test "from fitted presses, no more applicators are fitted than owned, and no machine is stuck" (
  reel_samples: List<SampleReel>,
  wire_samples: List<SampleWire>,
  sample: SampleSettings,
  press_samples: [SamplePresses; 5],
  spares: [Few; 2],
) {
  (reels, wires, settings) = (reels_of(reel_samples), wires_of(wire_samples), sample.settings())
  on = press_samples[..settings.machines]
  rings = presses_with(:ring, on) + spares[0] / 2
  forks = presses_with(:fork, on) + spares[1] / 2
  audit_with_crib(reels, wires, settings, rings, forks, on)

  without_crib = run_shift(reels, make_batches(wires), settings, none, fitted_of(on))
  audit(without_crib, reels, wires, settings.lead_in, fitted_of(on))
}

test "two machines share a reel, and the later one finds it spent" {
  reels = reels_of([SampleReel { length: 36 }])
  wires = wires_of([
    SampleWire { length: 10, left: :fork },
    SampleWire { length: 10, left: :fork },
    SampleWire { length: 10 },
    SampleWire { length: 10 },
  ])

  settings = SampleSettings { more_machines: 1, lead_in: 2, cut_ms: 1, change_ms: 1 }.settings()
  outcome = run_shift(reels, make_batches(wires), settings)
  last_actions = outcome.timelines.map(timeline => timeline.events.last()?.action)
  expect last_actions[0] == :cut("R1", wires[1]) and last_actions[1] == :skip(wires[3])
  expect outcome.reels[0].remaining == 2
}

test "any number of machines can be asked for" {
  few = SampleSettings { more_machines: 0, lead_in: 0, cut_ms: 1, change_ms: 1 }.settings()
  batches = make_batches(wires_of([SampleWire { length: 1 }]))
  reels = reels_of([SampleReel { length: 1 }])
  outcome = run_shift(reels, batches, Settings { ..few, machines: Int.max_value() })
  expect outcome.timelines.size == 1 and outcome.reels[0].remaining == 0
}

fn every_reel_adds_up(reels: [Reel], lead_in: Int) -> Bool {
  for slot, new in reels {
    reel = Slots.reel(slot)
    if new.remaining != reel.in_cuts + reel.in_lead_ins + reel.remaining { return false }

    // A lead-in is never spent without a cut, and no cut is made without one.
    if reel.in_lead_ins % lead_in != 0 or (reel.in_lead_ins == 0) != (reel.in_cuts == 0) {
      return false
    }
  }

  true
}

test "in any order of tasks, the reels add up at each step and the outcome is the same" {
  reels = reels_of([SampleReel { length: 45 }, SampleReel { length: 20 }, SampleReel { length: 9 }])
  var samples = List<SampleWire>()
  for length in [9, 14, 3] {
    samples.push(SampleWire { length })
    samples.push(SampleWire { length, left: :fork })
    samples.push(SampleWire { length, right: :fork })
    samples.push(SampleWire { length, left: :fork, right: :fork })
  }

  wires = wires_of(samples)
  batches = make_batches(wires)
  settings = SampleSettings { more_machines: 2, lead_in: 2, cut_ms: 1, change_ms: 3 }.settings()
  outcome = with Slots = slots_for(reels) {
    always(
      () => every_reel_adds_up(reels, 2),
      () => {
        simulate(only: [], () => run_machines(reels, batches, settings, none, Fitted()))
      },
    )
  }

  audit(outcome, reels, wires, 2)
  expect outcome == run_shift(reels, batches, settings)
  expect actions_of(outcome).any(action => action is :skip(_))
}

test "no shift's outcome depends on the order of tasks" (
  reel_samples: List<SampleReel>,
  wire_samples: List<SampleWire>,
  sample: SampleSettings,
) {
  (reels, batches) = (reels_of(reel_samples), make_batches(wires_of(wire_samples)))
  outcome = simulate(only: [], () => run_shift(reels, batches, sample.settings()))
  expect outcome == run_shift(reels, batches, sample.settings())

  // No proof adds up the work of several tasks.
  taken = actions_of(outcome)
    .filter_map(action => if action is :take_batch(index) { index } else { none })
  expect taken.sorted() == List.filled_by(batches.size, index => index)
}
