// What a planner orders.
pub module

// The name of an order, a reel, a color, a gauge or an applicator.
pub type Name = Text
  where not it.is_blank(), "can't be blank",
    not it.chars.any(char => char.is_unsafe_to_print()), "can't have control characters"

pub type Millimeters = Int where it >= 0, "can't be negative"
pub type WireLength = Int where it >= 1, "must be at least 1"

// A kind of wire, as it comes on a reel.
pub data Stock { color: Name, gauge: Name }

// The crimp applicators for a wire's two ends.
pub data Tooling { left: Name, right: Name }

// One piece to cut. `number` is its place in its order, counted from 1.
pub data Wire { order: Name, number: Int, stock: Stock, tooling: Tooling, length: WireLength }
