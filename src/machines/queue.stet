// The batches that no machine has taken yet, and the crib that their applicators come from.
import batching/batches { Batch }
import shop/crib { Crib }
import shop/presses { Presses }
import shop/wires { Name, Tooling, bare_end }
import ./rules { can_make, can_take, changes_for, uses_of }

internal shared port Batches = BatchQueue { next, give_back }

internal type Next = batch(index: Int) | must_wait | none_left

// The batches are grouped by what they need from the crib, so that a choice only has to look at one
// of each group. A group is never empty, and has its lowest index last.
internal type BatchQueue {
  groups: Map<Tooling, List<Int>>,
  crib: Crib,
  owned: ProofOnly<Crib>,           // what's in the crib or on a machine
  needs: ProofOnly<List<Tooling>>,  // what each batch needs from it
  given: ProofOnly<List<Int>> = proof_only([]),
}
  claim every tooling, group in @groups {
    is_descending(group)
      and every index in group { @is_waiting(index) and @needs[index] == tooling }
  }

  claim every index, tooling in @needs {
    if @is_waiting(index) { @groups.get(tooling) is some(group) and group.has(index) }
  }

spec fn is_descending(group: [Int]) -> Bool {
  group.size > 0 and every at in 0..group.size {
    every later in at + 1..group.size { group[later] < group[at] }
  }
}

// The batch can be made, and hasn't been given out.
spec fn BatchQueue.is_waiting(self, index: Int) -> Bool {
  0 <= index < @needs.size and can_make(@owned, @needs[index]) and not @given.has(index)
}

// The batch is waiting, and the crib has what these presses need for it.
spec fn BatchQueue.is_open(self, index: Int, presses: Presses) -> Bool {
  @is_waiting(index) and can_take(@crib, presses, @needs[index])
}

// The batch is open, and no open one has fewer changes, or as few and a lower number.
spec fn BatchQueue.is_best(self, index: Int, presses: Presses) -> Bool {
  @is_open(index, presses) and every other in 0..@needs.size {
    if @is_open(other, presses) {
      (changes_for(presses, @needs[index]), index) <= (changes_for(presses, @needs[other]), other)
    }
  }
}

// These three list what has passed between a machine and the queue. In a claim, they only see the
// calls that its own function has made.
internal spec fn batches_given() -> [Int] {
  Batches.next.calls.flat_map(call => if call.result is some(:batch(index)) { [index] } else { [] })
}

// Each batch that was given, with the presses that the crib equipped for it.
internal spec fn loans() -> [(Presses, Int)] {
  Batches.next.calls.flat_map(call => if call.result is some(:batch(index)) {
    [(call.args.presses, index)]
  } else {
    []
  })
}

internal spec fn given_back() -> [Name] {
  Batches.give_back.calls.map(call => call.args.applicator)
}

const needs_nothing = Tooling { left: bare_end, right: bare_end }

// Leaves out the batches that the shop owns too few applicators for. With no crib, a batch needs
// nothing from it, just as if both its ends were bare. So they all tie, and are given out in order.
// The applicators that are `already_on` the machines are owned, but start out of the crib.
internal fn BatchQueue.new(
  batches: [Batch],
  maybe_owned: Crib?,
  already_on: [Name] = [],
) -> BatchQueue {
  claim result.given == []
  claim if maybe_owned is some(owned) {
    identical(result.owned, owned)
      and result.needs == batches.map(batch => batch.tooling)
      and every name: Name {
        result.crib.count(name) + already_on.count_of(name) == owned.count(name)
      }
  } else {
    identical(result.crib, result.owned) and result.needs == batches.map(_ => needs_nothing)
  }

  owned = maybe_owned else Crib { counts: Map() }
  spec needs = batches.map(batch => if maybe_owned is none { needs_nothing } else { batch.tooling })
  var groups = Map<Tooling, List<Int>>()
  for index, batch in reverse batches {
    invariant every tooling, group in groups {
      is_descending(group)
        and can_make(owned, tooling)
        and every other in group { index <= other < needs.size and needs[other] == tooling }
    }

    invariant every other in index..needs.size {
      if can_make(owned, needs[other]) {
        groups.get(needs[other]) is some(group) and group.has(other)
      }
    }

    needed = if maybe_owned is none { needs_nothing } else { batch.tooling }
    if owned.shortage(needed) is none { groups.get_or_insert(needed, []).push(index) }
  }

  var crib = owned

  // allow(slow-guard): it's checked once, as the shift begins.
  if maybe_owned is not none { crib.take_out(already_on) }
  BatchQueue { groups, crib, owned: proof_only(owned), needs: proof_only(needs) }
}

// Gives out a batch that no machine has had yet, along with the applicators for its changes.
fn BatchQueue.next(edit self, presses: Presses) -> Next {
  claim @needs == old @needs and identical(@owned, old @owned)
  claim match result {
    :batch(index) => (old self).is_best(index, presses) and @given == old @given + [index]
    :must_wait => not @groups.is_empty()
      and every index in 0..@needs.size { not @is_open(index, presses) }
    :none_left => every index in 0..@needs.size { not @is_waiting(index) }
  }

  claim if result is :batch(index) {
    every applicator: Name {
      @crib.count(applicator)
        == (old @crib).count(applicator) - uses_of(applicator, presses, @needs[index])
    }
  } else {
    identical(self, old self)
  }

  // Once every applicator is back, a machine with empty presses doesn't have to wait.
  claim if presses == Presses {} and old @crib == @owned { result is not :must_wait }

  if @groups.is_empty() { return :none_left }
  tooling = @choose(presses) else return :must_wait
  @crib.equip(presses, tooling)
  edit group = @groups[tooling]
  index = group.pop() else panic("a group is never empty")
  if group.is_empty() { @groups.swap_remove(tooling) }
  @given = proof_only(@given + [index])
  :batch(index)
}

// Of the groups that the crib can equip these presses for, returns the one with the fewest changes,
// and then the lowest batch.
fn BatchQueue.choose(self, presses: Presses) -> Tooling? {
  claim if result is some(tooling) {
    @groups.has(tooling) and can_take(@crib, presses, tooling) and every other, _ in @groups {
      if can_take(@crib, presses, other) { @rank(presses, tooling) <= @rank(presses, other) }
    }
  } else {
    every tooling, _ in @groups { not can_take(@crib, presses, tooling) }
  }

  var best: Tooling? = none, best_rank = (0, 0)
  for tooling, group in @groups {
    invariant if best is some(chosen) {
      @groups.has(chosen)
        and can_take(@crib, presses, chosen)
        and best_rank == @rank(presses, chosen)
    }

    invariant every other, _ in @groups {
      if not _rest.has(other) and can_take(@crib, presses, other) {
        best is not none and best_rank <= @rank(presses, other)
      }
    }

    rank = (presses.changes(tooling), group[group.size - 1])
    if (best is none or rank < best_rank) and @crib.can_equip(presses, tooling) {
      best = tooling
      best_rank = rank
    }
  }

  best
}

spec fn BatchQueue.rank(self, presses: Presses, tooling: Tooling) -> (Int, Int) {
  (changes_for(presses, tooling), @groups.get(tooling)?.last() else 0)
}

// In a shift with no crib, nothing ever asks for what's given back.
fn BatchQueue.give_back(edit self, applicator: Name) {
  claim @needs == old @needs and identical(@owned, old @owned) and @given == old @given
  claim every name: Name {
    @crib.count(name) == (old @crib).count(name) + Int(name == applicator)
  }

  @crib.give_back(applicator)
}
