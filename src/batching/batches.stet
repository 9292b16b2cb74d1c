// Groups wires so that a machine can cut many of them with one setup.
pub module

import shop/wires { Stock, Tooling, Wire }

pub type Batch {
  pub readonly stock: Stock,
  pub readonly tooling: Tooling,
  pub readonly wires: List<Wire>,
}
  claim @wires.size > 0
  claim every wire in @wires { wire.stock == @stock and wire.tooling == @tooling }

// Returns the batches in the order of their numbers. Without a crib, the machines take them in that
// order, so those with the same applicators are next to each other, and often need no change.
pub fn make_batches(wires: [Wire]) -> List<Batch> {
  claim is_each_in_one_batch(wires, result)
  claim every batch in result { has_just_its_kind(batch, wires) }

  var batches = group(wires)
  spec unsorted = batches
  batches.sort_by(batch => batch.sort_key())
  prove every wire in wires { batches_with(wire, batches) == batches_with(wire, unsorted) }
  prove every batch in batches { unsorted.has(batch) }
  batches
}

fn group(wires: [Wire]) -> List<Batch> {
  claim is_each_in_one_batch(wires, result)
  claim every batch in result { has_just_its_kind(batch, wires) }

  groups = wires.group_by(wire => (wire.stock, wire.tooling))
  groups.map(((stock, tooling), alike) => Batch { stock, tooling, wires: alike })
}

fn Batch.sort_key(self) -> (Str, Str, Str, Str) {
  (@tooling.left, @tooling.right, @stock.color, @stock.gauge)
}

spec fn batches_with(wire: Wire, batches: [Batch]) -> Int {
  batches.count(batch => batch.wires.has(wire))
}

spec fn is_each_in_one_batch(wires: [Wire], batches: [Batch]) -> Bool {
  every wire in wires { batches_with(wire, batches) == 1 }
}

// The batch has the wires of its kind, as often as they were ordered and in that order, and nothing
// else.
spec fn has_just_its_kind(batch: Batch, wires: [Wire]) -> Bool {
  batch.wires == wires.filter(wire => (wire.stock, wire.tooling) == (batch.stock, batch.tooling))
}
