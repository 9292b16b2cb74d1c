// The batches that no machine has taken yet, and the crib that their applicators come from.
import batching/batches { Batch }
import shop/crib { Crib }
import shop/presses { Presses }
import shop/wires { Name, Tooling, bare_end }

internal shared port Batches = BatchQueue { next, give_back }

internal type Next = batch(index: Int) | must_wait | none_left

// The batches are grouped by what they need from the crib, so that a choice only has to look at one
// of each group. A group is never empty, and has its lowest index last.
internal type BatchQueue {
  groups: Map<Tooling, List<Int>>,
  crib: Crib,
  wanted: ProofOnly<List<Tooling?>>,  // what each batch needs, or none if it can't be made
  given: ProofOnly<List<Int>> = proof_only([]),
}
  claim every tooling, group in @groups {
    is_descending(group)
      and every index in group { @is_waiting(index) and @wanted[index] == tooling }
  }

  claim every index, wanted in @wanted {
    if wanted is some(tooling) and not @given.has(index) {
      @groups.get(tooling) is some(group) and group.has(index)
    }
  }

spec fn is_descending(group: [Int]) -> Bool {
  group.size > 0 and every at in 0..group.size {
    every later in at + 1..group.size { group[later] < group[at] }
  }
}

// The batch can be made, and hasn't been given out.
spec fn BatchQueue.is_waiting(self, index: Int) -> Bool {
  0 <= index < @wanted.size and @wanted[index] is not none and not @given.has(index)
}

// Leaves out the batches that the crib has too few applicators for. With no crib, a batch needs
// nothing from it, just as if both its ends were bare. So they all tie, and are given out in order.
internal fn BatchQueue.new(batches: [Batch], owned: Crib?) -> BatchQueue {
  crib = owned else Crib { counts: Map() }
  nothing = Tooling { left: bare_end, right: bare_end }
  var groups = Map<Tooling, List<Int>>()
  for index, batch in reverse batches {
    needed = if owned is none { nothing } else { batch.tooling }
    if crib.shortage(needed) is none { groups.get_or_insert(needed, []).push(index) }
  }

  spec wanted = batches.map(batch => {
    needed = if owned is none { nothing } else { batch.tooling }
    if crib.shortage(needed) is none { some(needed) } else { none }
  })

  BatchQueue { groups, crib, wanted: proof_only(wanted) }
}

// Gives out a batch that no machine has had yet, along with the applicators for its changes.
fn BatchQueue.next(edit self, presses: Presses) -> Next {
  claim @wanted == old @wanted
  claim if result is :batch(index) {
    (old self).is_waiting(index) and @given == old @given + [index]
  } else {
    @given == old @given
  }

  claim if result is :none_left {
    every index in 0..@wanted.size { not @is_waiting(index) }
  }

  if @groups.is_empty() { return :none_left }
  tooling = @choose(presses) else return :must_wait
  @crib.equip(presses, tooling)
  edit group = @groups[tooling]
  index = group.pop() else panic("a group is never empty")
  if group.is_empty() { @groups.swap_remove(tooling) }
  @given = proof_only(@given + [index])
  :batch(index)
}

// Of the groups that the crib can equip these presses for, returns the one with the fewest changes,
// and then the lowest batch.
fn BatchQueue.choose(self, presses: Presses) -> Tooling? {
  var best: Tooling? = none, best_rank = (0, 0)
  for tooling, group in @groups {
    rank = (presses.changes(tooling), group[group.size - 1])
    if (best is none or rank < best_rank) and @crib.can_equip(presses, tooling) {
      best = tooling
      best_rank = rank
    }
  }

  best
}

// In a shift with no crib, nothing ever asks for what's given back.
fn BatchQueue.give_back(edit self, applicator: Name) { @crib.put_back(applicator) }
