// What's on the machines' presses as the shift begins.
pub module

import ./presses { Presses, count_on }
import ./wires { Name, bare_end }

// It's keyed by the machine's number.
pub type Fitted { pub readonly presses: Map<Int, Presses> = Map() }
  claim every _, on in @presses { on.left != bare_end and on.right != bare_end }

// Every press is empty.
pub fn Fitted.new() -> Fitted { Fitted {} }

// Here the name of a bare end means an empty press.
pub fn Fitted.set(edit self, machine: Int, left: Name, right: Name) {
  claim @on(machine).left == if left == "none" { none } else { some(left) }
  claim @on(machine).right == if right == "none" { none } else { some(right) }
  claim every other: Int { other == machine or @on(other) == (old self).on(other) }

  @presses[machine] = Presses { left: none_if_bare(left), right: none_if_bare(right) }
}

fn none_if_bare(name: Name) -> Name? {
  if name == bare_end { none } else { name }
}

pub fn Fitted.on(self, machine: Int) -> Presses { @presses.get(machine) else Presses {} }

// Has an item for each press that isn't empty.
pub fn Fitted.applicators(self) -> List<Name> {
  claim every name: Name { result.count_of(name) == @presses_with(name) }

  machines = @presses.values()
  var names = List<Name>()
  for at, on in machines {
    invariant every name: Name { names.count_of(name) == count_in(machines[..at], name) }

    if on.left is some(name) { names.push(name) }
    if on.right is some(name) { names.push(name) }
  }

  names
}

// How many presses have this applicator on, over all the machines.
pub spec fn Fitted.presses_with(self, applicator: Name) -> Int {
  count_in(@presses.values(), applicator)
}

spec fn count_in(machines: [Presses], applicator: Name) -> Int {
  machines.sum(on => count_on(on, applicator))
}
