import batching/batches { make_batches }
import shop/samples { Applicator, SampleWire, crib_of, wires_of }

// Returns a batch of red wire for each pair, which they have to be in the order of.
fn batches_of(pairs: [(Applicator, Applicator)]) -> List<Batch> {
  make_batches(wires_of(pairs.map(((left, right)) => SampleWire { left, right, length: 1 })))
}

const empty = Presses {}

test "with no crib, the batches are given out in order, whatever is fitted" {
  var queue = BatchQueue(batches_of([(:fork, :fork), (:bare, :bare), (:ring, :ring)]), none)
  rings = Presses { left: "ring", right: "ring" }
  for index in 0..3 { expect queue.next(rings) == :batch(index) }
  expect queue.next(rings) == :none_left
}

test "with a crib, the fewest changes come first, and then the lowest number" {
  batches = batches_of([(:fork, :fork), (:fork, :ring), (:ring, :fork), (:ring, :ring)])
  var queue = BatchQueue(batches, crib_of(rings: 9, forks: 9))
  rings = Presses { left: "ring", right: "ring" }
  for index in [3, 1, 2, 0] { expect queue.next(rings) == :batch(index) }
  expect queue.next(rings) == :none_left
}

test "a batch is passed over until its applicators are back" {
  batches = batches_of([(:fork, :bare), (:fork, :ring), (:ring, :ring)])
  var queue = BatchQueue(batches, crib_of(rings: 2, forks: 1))
  expect queue.next(empty) == :batch(0)
  expect queue.next(empty) == :batch(2)
  queue.give_back("fork")
  expect queue.next(empty) == :must_wait
  queue.give_back("ring")
  expect queue.next(empty) == :batch(1)
  expect queue.next(empty) == :none_left
}

test "a batch that needs more than the shop owns is never given out or waited for" {
  batches = batches_of([(:fork, :bare), (:ring, :bare), (:ring, :ring)])
  var queue = BatchQueue(batches, crib_of(rings: 1, forks: 0))
  expect queue.next(empty) == :batch(1)
  expect queue.next(Presses { left: "ring" }) == :none_left
}

test "an applicator that's already on a machine is owned, but isn't in the crib" {
  batches = batches_of([(:ring, :bare), (:ring, :ring)])
  var queue = BatchQueue(batches, crib_of(rings: 2, forks: 0), already_on: ["ring", "ring"])
  expect queue.next(empty) == :must_wait
  expect queue.next(Presses { left: "ring" }) == :batch(0)
  expect queue.next(Presses { left: "ring" }) == :must_wait
  queue.give_back("ring")
  expect queue.next(Presses { left: "ring" }) == :batch(1)
}
