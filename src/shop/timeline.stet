// What happens on a machine, and when.
pub module

// Simulated time, counted from the start of the shift. It's this wide so that no number of wires
// of any length can overflow it.
pub type Milliseconds = i128
