// Compares a shift with a slow, obvious model, which has no tasks, locks or clock, and calls none
// of the program's code.
import random { Rng }
import batching/batches { Batch, make_batches }
import shop/crib { Count, Crib }
import shop/fitted { Fitted }
import shop/reels { Reel }
import shop/samples {
  Few, SamplePresses, SampleReel, SampleWire, crib_of, fitted_of, presses_with, reels_of, wires_of,
}
import shop/wires { Name, Stock, Tooling, Wire }
import ./settings { Settings }
import ./shift { run_shift }

// A cut: when it began, the reel's name and the wire's number.
type Cut = (i128, Name, Int)

// When a machine took a batch, returned an applicator or began to wait.
type Note = (i128, Text)

data ModelMachine {
  now: Int = 0,
  to_do: List<Wire> = [],
  reel: Int? = none,
  left: Name? = none,
  right: Name? = none,
  unfitted: List<Name> = [],           // out of the crib, for the batch that it has taken
  coming_off: List<(Int, Name)> = [],  // each with the time when its change ends
  waiting_since: Int? = none,
  is_asleep: Bool = false,  // It has finished, or nothing has gone back since it last chose.
  cuts: List<Cut> = [],
  notes: List<Note> = [],
}

data Model {
  machines: List<ModelMachine>,
  remaining: List<Int>,
  untaken: List<Int>,
  crib: List<Name>?,  // with an item for each applicator
}

// The applicators that a machine would have to put on for a batch.
fn ModelMachine.changes(self, batch: Batch) -> List<Name> {
  var needed = List<Name>()
  for (fitted, wanted) in [(@left, batch.tooling.left), (@right, batch.tooling.right)] {
    if wanted != "none" and fitted != wanted { needed.push(wanted) }
  }

  needed
}

fn has_all(crib: [Name], needed: [Name]) -> Bool {
  needed.all(name => needed.count(other => other == name) <= crib.count(other => other == name))
}

fn run_model(
  reels: [Reel],
  batches: [Batch],
  settings: Settings,
  maybe_owned: Crib?,
  fitted: Fitted,
) -> Model {
  var model = Model {
    machines: List.filled(settings.machines, ModelMachine {}),
    remaining: reels.map(reel => Int(reel.start)),
    untaken: List.filled_by(batches.size, index => index),
    crib: maybe_owned.map(
      owned => owned.counts.entry_list().flat_map(it => List.filled(it.value, it.key))
    ),
  }

  if model.crib is some(owned) {
    model.untaken.retain(index => has_all(owned, ModelMachine {}.changes(batches[index])))
  }

  for number, on in fitted.presses {
    model.machines[number - 1] = ModelMachine { left: on.left, right: on.right }
    for press in [on.left, on.right] {
      if press is some(name) and edit model.crib is some(crib) {
        crib.remove(crib.find(name) else panic("what's fitted is owned"))
      }
    }
  }

  loop {
    number = model.machines.find_min_by(machine => {
      (machine.is_asleep, machine.coming_off.first()?.0 else machine.now)
    }) else return model

    edit machine = model.machines[number]
    if machine.is_asleep { return model }
    if not machine.coming_off.is_empty() {
      (at, applicator) = machine.coming_off.remove(0)
      model.give_back([applicator], at)
    } else if not machine.to_do.is_empty() {
      model.make_next_wire(number, reels, settings)
    } else if not machine.unfitted.is_empty() {
      (unfitted, now) = (replace(edit machine.unfitted, []), machine.now)
      model.give_back(unfitted, now)
    } else {
      machine.reel = none
      model.choose_batch(number, batches)
    }
  }
}

// Every waiting machine chooses again.
fn Model.give_back(edit self, applicators: [Name], at: Int) {
  if applicators.is_empty() { return }
  if edit @crib is some(crib) { crib.extend(applicators) }
  for edit machine in @machines {
    if machine.waiting_since is not none {
      machine.is_asleep = false
      machine.now = at
    }
  }
}

fn Model.choose_batch(edit self, number: Int, batches: [Batch]) {
  edit machine = @machines[number]
  var choice = @untaken.first()
  if @crib is some(crib) {
    possible = @untaken.filter(index => has_all(crib, machine.changes(batches[index])))
    choice = possible.min_by(index => (machine.changes(batches[index]).size, index))
  }

  index = choice else {
    machine.is_asleep = true
    if not @untaken.is_empty() { @begin_waiting(number) }
    return
  }

  if machine.waiting_since.take() is some(since) and since < machine.now {
    machine.notes.push((since, "wait"))
  }

  machine.notes.push((machine.now, "take {index}"))
  machine.to_do = batches[index].wires
  @untaken.retain(other => other != index)
  if edit @crib is some(crib) {
    machine.unfitted = machine.changes(batches[index])
    for name in machine.unfitted { crib.remove(crib.find(name) else panic("it was there")) }
  }
}

fn Model.begin_waiting(edit self, number: Int) {
  edit machine = @machines[number]
  now = machine.now
  machine.waiting_since = machine.waiting_since else now
  var returned = List<Name>()
  for (end, press) in [("left", machine.left.take()), ("right", machine.right.take())] {
    applicator = press else continue
    machine.notes.push((now, "return {end} {applicator}"))
    returned.push(applicator)
  }

  @give_back(returned, now)
}

fn Model.make_next_wire(edit self, number: Int, reels: [Reel], settings: Settings) {
  wire = @machines[number].to_do.remove(0)
  able = List.filled_by(reels.size, index => index).filter(index => {
    reels[index].stock == wire.stock and @remaining[index] - settings.lead_in >= wire.length
  })

  free = able.filter(index => not @machines.any(machine => machine.reel == index))
  edit machine = @machines[number]
  if not able.any(index => machine.reel == index) {
    pulled = (free.first() else able.first()) else return
    left = if wire.tooling.left == "none" { machine.left } else { some(wire.tooling.left) }
    right = if wire.tooling.right == "none" { machine.right } else { some(wire.tooling.right) }
    machine.now += settings.reel_change.ms()
    for (before, after) in [(machine.left, left), (machine.right, right)] {
      if before == after { continue }
      machine.now += settings.applicator_change.ms()
      if before is some(applicator) { machine.coming_off.push((machine.now, applicator)) }
    }

    machine.unfitted.clear()
    machine.now += (settings.lead_in * 1000).ceil_div(settings.feed_speed)
    machine.reel = pulled
    machine.left = left
    machine.right = right
    @remaining[pulled] -= settings.lead_in
  }

  reel = machine.reel else panic("it has a reel by now")
  @remaining[reel] -= wire.length
  machine.cuts.push((machine.now, reels[reel].name, wire.number))
  machine.now += (wire.length * 1000).ceil_div(settings.feed_speed) + settings.cut_time.ms()
}

fn expect_as_model(
  reels: [Reel],
  batches: [Batch],
  settings: Settings,
  maybe_owned: Crib?,
  fitted: Fitted = Fitted(),
) {
  outcome = run_shift(reels, batches, settings, maybe_owned, fitted)
  model = run_model(reels, batches, settings, maybe_owned, fitted)
  expect model.untaken.is_empty()
  expect outcome.reels.map(reel => Int(reel.remaining)) == model.remaining
  for index, machine in model.machines {
    timeline = outcome.timelines.first_where(own => own.machine == index + 1) else {
      expect machine.cuts.is_empty() and machine.notes.is_empty()
      continue
    }

    var cuts = List<Cut>(), notes = List<Note>()
    for event in timeline.events {
      match event.action {
        :cut(reel, wire) => cuts.push((event.at, reel, wire.number))
        :take_batch(batch) => notes.push((event.at, "take {batch}"))
        :return_applicator(end, name) => notes.push((event.at, "return {end} {name}"))
        :wait_for_applicators => notes.push((event.at, "wait"))
        else => {}
      }
    }

    expect cuts == machine.cuts and notes == machine.notes
    expect timeline.end == (machine.waiting_since else machine.now)
  }
}

test "a shift makes the model's cuts, from the same reels and at the same times" (
  reel_samples: List<SampleReel>,
  wire_samples: List<SampleWire>,
  more_machines: Few,
  lead_in: Few,
  times: [Few; 3],
  is_one_stock: Bool,
  rings: Few,
  forks: Few,
  press_samples: [SamplePresses; 5],
) {
  // With one color and gauge, all the machines compete for the same reels.
  reels = reels_of(reel_samples.map(reel => {
    if is_one_stock { SampleReel { length: reel.length } } else { reel }
  }))

  batches = make_batches(wires_of(wire_samples.map(wire => {
    if is_one_stock { SampleWire { ..wire, color: :red, gauge: :thin } } else { wire }
  })))

  settings = Settings {
    machines: more_machines + 1,
    lead_in,
    feed_speed: 7000,
    cut_time: times[0] * 1ms,
    reel_change: times[1] * 1ms,
    applicator_change: times[2] * 1ms,
  }

  expect_as_model(reels, batches, settings, none)
  expect_as_model(reels, batches, settings, crib_of(rings, forks))

  on = press_samples[..settings.machines]
  owned = crib_of(max(rings, presses_with(:ring, on)), max(forks, presses_with(:fork, on)))
  expect_as_model(reels, batches, settings, none, fitted_of(on))
  expect_as_model(reels, batches, settings, owned, fitted_of(on))
}

// Generated lists are short, and the samples' lengths and times are tiny. So the tests below draw
// their own shifts, in which the colors are c0, c1 and so on.
fn stock_of(color: Int) -> Stock { Stock { color: "c{color}", gauge: "1" } }

// Returns a reel for each of these colors.
fn draw_reels(edit rng: Rng, colors: [Int], longest: Int) -> List<Reel> {
  List.filled_by(colors.size, index => {
    Reel("R{index}", stock_of(colors[index]), rng.below(longest + 1))
  })
}

// Each end is bare, or has one of these applicators.
fn draw_tooling(edit rng: Rng, applicators: [Name]) -> Tooling {
  ends: List<Name> = applicators + ["none"]
  Tooling { left: ends[rng.below(ends.size)], right: ends[rng.below(ends.size)] }
}

fn draw_batches(
  edit rng: Rng,
  applicators: [Name],
  wires: Size,
  colors: Int,
  longest: Int,
) -> List<Batch> {
  make_batches(List.filled_by(wires, index => Wire {
    order: "H1",
    number: index + 1,
    stock: stock_of(rng.below(colors)),
    tooling: draw_tooling(edit rng, applicators),
    length: 1 + rng.below(longest),
  }))
}

// Everything takes 0 to 2 ms, so that changes, returns and choices keep falling on one moment.
fn draw_quick_settings(edit rng: Rng, most_machines: Int) -> Settings {
  Settings {
    machines: 2 + rng.below(most_machines - 1),
    lead_in: rng.below(2),
    feed_speed: 1000,
    cut_time: 0ms,
    reel_change: rng.below(2) * 1ms,
    applicator_change: rng.below(3) * 1ms,
  }
}

test "a shift matches the model on a real day, with a dozen machines and reels that run out" (
  seed: u8,
) {
  var rng = random.new(seed)
  applicators: List<Name> = ["A0", "A1", "A2"]
  colors = List.filled_by(30, _ => Int(rng.below(3)))
  reels = draw_reels(edit rng, colors, longest: 29_999)
  batches = draw_batches(edit rng, applicators, wires: 300, colors: 3, longest: 5000)
  settings = Settings {
    machines: 12,
    lead_in: 150,
    feed_speed: 1300,
    cut_time: 500ms,
    reel_change: 45s,
    applicator_change: 2m,
  }

  counts = Map.of(applicators, name => (name, Count(rng.below(6))))
  expect_as_model(reels, batches, settings, none)
  expect_as_model(reels, batches, settings, Crib { counts })
}

test "a shift matches the model when machines queue for a few applicators, and often tie" (
  seed: u16,
) {
  var rng = random.new(seed)
  applicators: List<Name> = ["A0", "A1", "A2", "A3", "A4"]
  reels = draw_reels(edit rng, colors: [0, 1, 2], longest: 39)
  batches = draw_batches(edit rng, applicators, wires: 50, colors: 4, longest: 2)
  settings = draw_quick_settings(edit rng, most_machines: 8)
  counts = Map.of(applicators, name => (name, Count(1 + rng.below(3))))
  expect_as_model(reels, batches, settings, Crib { counts })
}

// The model runs every machine, and there are often more of them than batches.
test "a shift matches the model when machines start with most of the shop's applicators on" (
  seed: u16,
) {
  var rng = random.new(seed)
  applicators: List<Name> = ["A0", "A1", "A2", "A3"]
  reels = draw_reels(edit rng, colors: [0, 1], longest: 39)
  wires = 1 + rng.below(12)
  batches = draw_batches(edit rng, applicators, wires, colors: 3, longest: 2)
  settings = draw_quick_settings(edit rng, most_machines: 12)
  var counts = Map.of(applicators, name => (name, Count(rng.below(3) / 2))), fitted = Fitted()
  for number in reverse 1..settings.machines + 1 {
    if rng.below(3) > 0 { continue }
    on = draw_tooling(edit rng, applicators)
    fitted.set(number, on.left, on.right)
    for name in [on.left, on.right] {
      if name != "none" { counts[name] += 1 }
    }
  }

  expect_as_model(reels, batches, settings, Crib { counts }, fitted)
}
