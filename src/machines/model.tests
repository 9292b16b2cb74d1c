// Compares a shift with a slow, obvious model, which has no tasks, locks or clock, and calls none
// of the program's code.
import random
import batching/batches { Batch, make_batches }
import shop/reels { Reel }
import shop/samples { SampleReel, SampleWire, reels_of, wires_of }
import shop/wires { Name, Stock, Tooling, Wire }
import ./settings { Settings }
import ./shift { run_shift }

type Few = Int where 0 <= it <= 3

// A cut: when it began, the reel's name and the wire's number.
type Cut = (i128, Name, Int)

data ModelMachine {
  now: Int = 0,
  to_do: List<Wire> = [],
  reel: Int? = none,
  left: Name? = none,
  right: Name? = none,
  is_done: Bool = false,
  cuts: List<Cut> = [],
}

data Model { machines: List<ModelMachine>, remaining: List<Int> }

fn run_model(reels: [Reel], batches: [Batch], settings: Settings) -> Model {
  var model = Model {
    machines: List.filled(settings.machines, ModelMachine {}),
    remaining: reels.map(reel => Int(reel.start)),
  }

  var waiting = batches.map(batch => batch.wires)
  loop {
    number = model.machines.find_min_by(machine => (machine.is_done, machine.now)) else return model
    edit machine = model.machines[number]
    if machine.is_done { return model }
    if machine.to_do.is_empty() {
      machine.reel = none
      if waiting.is_empty() { machine.is_done = true } else { machine.to_do = waiting.remove(0) }
    } else {
      model.make_next_wire(number, reels, settings)
    }
  }
}

fn Model.make_next_wire(edit self, number: Int, reels: [Reel], settings: Settings) {
  wire = @machines[number].to_do.remove(0)
  able = List.filled_by(reels.size, index => index).filter(index => {
    reels[index].stock == wire.stock and @remaining[index] - settings.lead_in >= wire.length
  })

  free = able.filter(index => not @machines.any(machine => machine.reel == index))
  edit machine = @machines[number]
  if not able.any(index => machine.reel == index) {
    pulled = (free.first() else able.first()) else return
    left = if wire.tooling.left == "none" { machine.left } else { some(wire.tooling.left) }
    right = if wire.tooling.right == "none" { machine.right } else { some(wire.tooling.right) }
    changes = Int(machine.left != left) + Int(machine.right != right)
    machine.now += settings.reel_change.ms() + changes * settings.applicator_change.ms()
    machine.now += (settings.lead_in * 1000).ceil_div(settings.feed_speed)
    machine.reel = pulled
    machine.left = left
    machine.right = right
    @remaining[pulled] -= settings.lead_in
  }

  reel = machine.reel else panic("it has a reel by now")
  @remaining[reel] -= wire.length
  machine.cuts.push((machine.now, reels[reel].name, wire.number))
  machine.now += (wire.length * 1000).ceil_div(settings.feed_speed) + settings.cut_time.ms()
}

fn expect_as_model(reels: [Reel], batches: [Batch], settings: Settings) {
  outcome = run_shift(reels, batches, settings)
  model = run_model(reels, batches, settings)
  expect outcome.reels.map(reel => Int(reel.remaining)) == model.remaining
  for number, machine in model.machines {
    timeline = outcome.timelines.get(number) else {
      expect machine.cuts.is_empty()
      continue
    }

    var cuts = List<Cut>()
    for event in timeline.events {
      if event.action is :cut(reel, wire) { cuts.push((event.at, reel, wire.number)) }
    }

    expect cuts == machine.cuts and timeline.end == machine.now
  }
}

test "a shift makes the model's cuts, from the same reels and at the same times" (
  reel_samples: List<SampleReel>,
  wire_samples: List<SampleWire>,
  more_machines: Few,
  lead_in: Few,
  times: [Few; 3],
  is_one_stock: Bool,
) {
  // With one color and gauge, all the machines compete for the same reels.
  reels = reels_of(reel_samples.map(reel => {
    if is_one_stock { SampleReel { length: reel.length } } else { reel }
  }))

  batches = make_batches(wires_of(wire_samples.map(wire => {
    if is_one_stock { SampleWire { ..wire, color: :red, gauge: :thin } } else { wire }
  })))

  settings = Settings {
    machines: more_machines + 1,
    lead_in,
    feed_speed: 7000,
    cut_time: times[0] * 1ms,
    reel_change: times[1] * 1ms,
    applicator_change: times[2] * 1ms,
  }

  expect_as_model(reels, batches, settings)
}

// Generated lists are short, and the samples' lengths and times are tiny.
test "so does a day in a real shop, with a dozen machines and reels that run out" (seed: u8) {
  var rng = random.new(seed)
  reels = List.filled_by(30, index => {
    Reel("R{index}", Stock { color: "c{rng.below(3)}", gauge: "0.5" }, rng.below(30_000))
  })

  applicators: List<Name> = ["A0", "A1", "A2", "none"]
  wires = List.filled_by(300, index => Wire {
    order: "H1",
    number: index + 1,
    stock: Stock { color: "c{rng.below(3)}", gauge: "0.5" },
    tooling: Tooling { left: applicators[rng.below(4)], right: applicators[rng.below(4)] },
    length: 1 + rng.below(5000),
  })

  settings = Settings {
    machines: 12,
    lead_in: 150,
    feed_speed: 1300,
    cut_time: 500ms,
    reel_change: 45s,
    applicator_change: 2m,
  }

  expect_as_model(reels, make_batches(wires), settings)
}
