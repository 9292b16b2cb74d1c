import shop/samples { SampleWire, wires_of }

fn wire_numbers(samples: [SampleWire]) -> List<List<Int>> {
  make_batches(wires_of(samples)).map(batch => batch.wires.map(wire => wire.number))
}

test "no wires make no batches" { expect wire_numbers([]).is_empty() }

test "batches are sorted by applicators first, and keep their wires in order" {
  samples = [
    SampleWire { length: 5 },
    SampleWire { length: 5, color: :blue },
    SampleWire { length: 9 },
    SampleWire { length: 5, gauge: :thick },
    SampleWire { length: 5, right: :fork },
    SampleWire { length: 5, left: :fork },
    SampleWire { length: 5 },
  ]

  expect wire_numbers(samples) == [[6], [5], [2], [4], [1, 3, 7]]
}

test "every wire is in one batch, with the wires like it" (samples: List<SampleWire>) {
  wires = wires_of(samples)
  batches = make_batches(wires)
  expect batches.flat_map(batch => batch.wires).sorted_by(wire => wire.number) == wires
  for batch in batches {
    expect batch.wires.all(wire => wire.stock == batch.stock and wire.tooling == batch.tooling)
    expect batches.count(other => other.stock == batch.stock and other.tooling == batch.tooling)
      == 1
  }
}
