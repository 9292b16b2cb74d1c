// A count of each applicator. Throughout the program, a Crib that's named `owned` is all that the
// shop owns, as its file lists them, and one that's named `crib` is those that no machine has now.
// `maybe_owned` is none in a run without that file, where there are enough for every machine.
pub module

import ./presses { Presses, is_ready }
import ./wires { Name, Tooling }

pub type Count = Int where it >= 0, "can't be negative"

pub data Crib { counts: Map<Name, Count> }

pub fn Crib.count(self, applicator: Name) -> Count {
  claim if @counts.has(applicator) { result == @counts[applicator] } else { result == 0 }

  @counts.get(applicator) else 0
}

// Whether there's an applicator here for each change that these presses need.
pub fn Crib.can_equip(self, presses: Presses, tooling: Tooling) -> Bool {
  @has_enough(tooling.left, presses, tooling) and @has_enough(tooling.right, presses, tooling)
}

// Returns an applicator that there are too few of even for one machine, the left one if both are.
pub fn Crib.shortage(self, tooling: Tooling) -> Name? {
  if not @has_enough(tooling.left, Presses {}, tooling) { return tooling.left }
  if not @has_enough(tooling.right, Presses {}, tooling) { return tooling.right }
  none
}

fn Crib.has_enough(self, applicator: Name, presses: Presses, tooling: Tooling) -> Bool {
  presses.changes_to(applicator, tooling) <= @count(applicator)
}

// Returns an applicator that's in this list more often than it's here.
pub fn Crib.first_lacking(self, applicators: [Name]) -> Name? {
  claim if result is some(name) {
    applicators.count_of(name) > @count(name)
  } else {
    every name: Name { applicators.count_of(name) <= @count(name) }
  }

  var wanted = Map<Name, Int>()
  for at, name in applicators {
    invariant every other: Name {
      (wanted.get(other) else 0) == applicators[..at].count_of(other) <= @count(other)
    }

    wanted.increment(name)
    if wanted[name] > @count(name) { return name }
  }

  none
}

pub fn Crib.take_out(edit self, applicators: [Name]) {
  require @first_lacking(applicators) is none
  claim every name: Name {
    @count(name) == (old self).count(name) - applicators.count_of(name)
  }

  for name in applicators { @counts[name] -= 1 }
}

// Takes out an applicator for each change that these presses need.
pub fn Crib.equip(edit self, presses: Presses, tooling: Tooling) {
  require @can_equip(presses, tooling)
  claim every name: Name {
    @count(name) == (old self).count(name) - presses.changes_to(name, tooling)
  }

  if not is_ready(presses.left, tooling.left) { @counts[tooling.left] -= 1 }
  if not is_ready(presses.right, tooling.right) { @counts[tooling.right] -= 1 }
}

pub fn Crib.give_back(edit self, applicator: Name) { @counts.get_or_insert(applicator, 0) += 1 }
