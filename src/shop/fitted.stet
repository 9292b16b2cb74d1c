// What's on the machines' presses as the shift begins.
pub module

import ./presses { Presses }
import ./wires { Name, bare_end }

// It's keyed by the machine's number.
pub type Fitted { pub readonly presses: Map<Int, Presses> = Map() }
  claim every _, on in @presses { on.left != bare_end and on.right != bare_end }

// Every press is empty.
pub fn Fitted.new() -> Fitted { Fitted {} }

// Here the name of a bare end means an empty press.
pub fn Fitted.set(edit self, machine: Int, left: Name, right: Name) {
  @presses[machine] = Presses { left: press_with(left), right: press_with(right) }
}

fn press_with(name: Name) -> Name? {
  if name == bare_end { none } else { name }
}

pub fn Fitted.on(self, machine: Int) -> Presses { @presses.get(machine) else Presses {} }

// Has an item for each press that isn't empty.
pub fn Fitted.applicators(self) -> List<Name> {
  @presses.values().flat_map(on => [on.left, on.right].filter_map(press => press))
}
