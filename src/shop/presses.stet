// What a machine has fitted, and what it would have to change for a batch.
pub module

import ./wires { Name, Tooling, bare_end }

// The applicator at each end, which is none if that press is empty.
pub data Presses { left: Name? = none, right: Name? = none }

// Any press will do for a bare end, whether it's empty or fitted.
pub fn is_ready(press: Name?, needed: Name) -> Bool { needed == bare_end or press == needed }

pub fn Presses.are_ready(self, tooling: Tooling) -> Bool {
  is_ready(@left, tooling.left) and is_ready(@right, tooling.right)
}

pub fn Presses.changes(self, tooling: Tooling) -> Int {
  Int(not is_ready(@left, tooling.left)) + Int(not is_ready(@right, tooling.right))
}

// How many of those changes put this applicator on. One that's on the other press is no help.
pub fn Presses.changes_to(self, applicator: Name, tooling: Tooling) -> Int {
  Int(tooling.left == applicator and not is_ready(@left, applicator))
    + Int(tooling.right == applicator and not is_ready(@right, applicator))
}

// How many of this applicator are on these presses. Only claims use it.
pub spec fn count_on(presses: Presses, applicator: Name) -> Int {
  Int(presses.left == applicator) + Int(presses.right == applicator)
}
