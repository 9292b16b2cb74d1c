// A reel and its account. Only this module can take wire off a reel.
pub module

import ./wires { Millimeters, Name, Stock, Wire }

pub type Reel {
  pub readonly name: Name,
  pub readonly stock: Stock,
  pub readonly start: Millimeters,
  pub readonly in_cuts: Millimeters = 0,
  pub readonly in_lead_ins: Millimeters = 0,
  pub readonly remaining: Millimeters,
}
  claim @start == @in_cuts + @in_lead_ins + @remaining

pub Reel is Equal

pub fn Reel.new(take name: Name, take stock: Stock, length: Millimeters) -> Reel {
  claim result.start == length and result.remaining == length

  Reel { name, stock, start: length, remaining: length }
}

pub fn Reel.can_supply(self, wire: Wire, lead_in: Millimeters) -> Bool {
  claim result == (wire.stock == @stock and wire.length + lead_in <= @remaining)

  @remaining - lead_in >= wire.length and @stock == wire.stock
}

// Feeds a lead-in and cuts the first wire after it, or else does neither and returns false. If
// they were two steps, another machine could take the wire's length after the lead-in was spent.
pub fn Reel.feed_and_cut(edit self, wire: Wire, lead_in: Millimeters) -> Bool {
  claim never panics
  claim result == (wire.stock == old @stock and old @remaining - lead_in >= wire.length)
  claim if result {
    @in_cuts == old @in_cuts + wire.length and @in_lead_ins == old @in_lead_ins + lead_in
  } else {
    self == old self
  }

  claim @name == old @name and @stock == old @stock and @start == old @start

  // A reel never gives more than it has.
  claim if result { 0 <= @remaining == old @remaining - lead_in - wire.length }

  if not @can_supply(wire, lead_in) { return false }
  @in_lead_ins += lead_in
  @in_cuts += wire.length
  @remaining -= lead_in + wire.length
  true
}

// Cuts a wire on a machine that has already fed its lead-in, or else returns false. The lead-in
// isn't spent again, but the reel still has to cover it.
pub fn Reel.cut(edit self, wire: Wire, lead_in: Millimeters) -> Bool {
  claim never panics
  claim result == (wire.stock == old @stock and old @remaining - lead_in >= wire.length)
  claim if result {
    @in_cuts == old @in_cuts + wire.length and @in_lead_ins == old @in_lead_ins
  } else {
    self == old self
  }

  claim @name == old @name and @stock == old @stock and @start == old @start

  // The reel doesn't run out in the middle of the cut.
  claim if result { lead_in <= @remaining == old @remaining - wire.length }

  if not @can_supply(wire, lead_in) { return false }
  @in_cuts += wire.length
  @remaining -= wire.length
  true
}
