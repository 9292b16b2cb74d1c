// The applicators that aren't on any machine. When a shift begins, that's all that the shop owns.
pub module

import ./wires { Name }

pub type Count = Int where it >= 0, "can't be negative"

pub data Crib { counts: Map<Name, Count> }

pub fn Crib.count(self, applicator: Name) -> Count { @counts.get(applicator) else 0 }
