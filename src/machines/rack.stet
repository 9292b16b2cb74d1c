// The rack of reels that all the machines draw from.
import shop/reels { Reel }
import shop/wires { Millimeters, Name, Stock, Wire }

// Each reel has a slot with its own lock, and its position in the rack is the key. `pull` and `cut`
// check the reel and deduct from it in one call, and return whether they did.
internal port Slots {
  offer(slot: Int, wire: Wire, lead_in: Millimeters) readonly -> Offer
  pull(slot: Int, wire: Wire, lead_in: Millimeters) -> Bool
  cut(slot: Int, wire: Wire, lead_in: Millimeters) -> Bool
  put_back(slot: Int)
  reel(slot: Int) readonly -> Reel
}

internal type Offer = free | in_use | cannot_supply

internal locked type Slot { reel: Reel, users: Size = 0 }
  // A slot keeps its reel, and that never grows. So a reel that's too short for a wire stays so.
  claim every method {
    @reel.name == old @reel.name
      and @reel.stock == old @reel.stock
      and @reel.start == old @reel.start
      and @reel.remaining <= old @reel.remaining
  }

internal fn slots_for(reels: [Reel]) -> List<Slot> {
  claim if not reels.is_empty() { result.map(slot => slot.reel) == reels }

  // A list of providers can't be empty, so an empty rack gets a slot that no key ever names.
  if reels.is_empty() {
    return [Slot { reel: Reel("unused", Stock { color: "none", gauge: "none" }, 0) }]
  }

  reels.map(reel => Slot { reel })
}

pub Slot is Slots {
  fn offer(self, _slot: Int, wire: Wire, lead_in: Millimeters) -> Offer {
    claim (result is not :cannot_supply) == covers(@reel, wire, lead_in)

    if not @reel.can_supply(wire, lead_in) { return :cannot_supply }
    if @users == 0 { :free } else { :in_use }
  }

  fn pull(edit self, _slot: Int, wire: Wire, lead_in: Millimeters) -> Bool {
    claim result == covers(old @reel, wire, lead_in)
    claim @reel.in_cuts == old @reel.in_cuts + if result { wire.length } else { 0 }
    claim @reel.in_lead_ins == old @reel.in_lead_ins + if result { lead_in } else { 0 }

    if not @reel.feed_and_cut(wire, lead_in) { return false }
    @users += 1
    true
  }

  fn cut(edit self, _slot: Int, wire: Wire, lead_in: Millimeters) -> Bool {
    claim result == covers(old @reel, wire, lead_in)
    claim @reel.in_cuts == old @reel.in_cuts + if result { wire.length } else { 0 }
    claim @reel.in_lead_ins == old @reel.in_lead_ins

    @reel.cut(wire, lead_in)
  }

  fn put_back(edit self, _slot: Int) {
    claim @reel == old @reel

    @users -= 1
  }

  fn reel(self, _slot: Int) -> Reel {
    claim result == @reel

    @reel
  }
}

spec fn covers(reel: Reel, wire: Wire, lead_in: Int) -> Bool {
  reel.stock == wire.stock and reel.remaining - lead_in >= wire.length
}

// What never changes about the rack, so that machines can read it without a lock.
internal type Rack {
  names: List<Name>,
  slots_by_stock: Map<Stock, List<Int>>,
  internal readonly lead_in: Millimeters,
  internal readonly reels: ProofOnly<List<Reel>>,  // as they were when the shift began
}
  claim @names == @reels.map(reel => reel.name)
  claim is_index_of(@slots_by_stock, @reels)

// Each reel is listed under its color and gauge, and under no other.
spec fn is_index_of(slots_by_stock: Map<Stock, List<Int>>, reels: [Reel]) -> Bool {
  lists_all = every slot, reel in reels {
    slots_by_stock.get(reel.stock) is some(slots) and slots.has(slot)
  }

  lists_all and every stock, slots in slots_by_stock {
    every slot in slots { reels.get(slot)?.stock == stock }
  }
}

internal fn Rack.new(reels: [Reel], lead_in: Millimeters) -> Rack {
  claim result.reels == reels and result.lead_in == lead_in

  var slots_by_stock = Map<Stock, List<Int>>()
  for slot, reel in reels {
    invariant is_index_of(slots_by_stock, reels[..slot])

    slots_by_stock.get_or_insert(reel.stock, []).push(slot)
  }

  Rack { names: reels.map(reel => reel.name), slots_by_stock, lead_in, reels: proof_only(reels) }
}

internal fn Rack.reel_name(self, slot: Int) -> Name {
  claim @name_at(slot) == result

  @names[slot]
}

// The name of the reel in a slot, which is none if there's no such slot.
spec fn Rack.name_at(self, slot: Int) -> Name? { @reels.get(slot)?.name }

// These two list what the slots have charged for, each with its reel. In a claim, they only see the
// calls that its own function has made.
internal spec fn Rack.lead_ins_charged(self) -> [(Name?, Int)] {
  pulls = Slots.pull.calls.filter(call => call.result == true)
  pulls.map(call => (@name_at(call.args.slot), Int(call.args.lead_in)))
}

internal spec fn Rack.cuts_charged(self) -> [(Name?, Wire)] {
  pulls = Slots.pull.calls.filter(call => call.result == true)
  later_cuts = Slots.cut.calls.filter(call => call.result == true)
  pulls.map(call => (@name_at(call.args.slot), call.args.wire))
    + later_cuts.map(call => (@name_at(call.args.slot), call.args.wire))
}

// The slots have charged for no cut and no lead-in.
spec fn Rack.charged_nothing(self) -> Bool { @cuts_charged() == [] and @lead_ins_charged() == [] }

// The slots have charged for one lead-in and this wire, both from the reel in this slot.
spec fn Rack.charged_a_pull(self, slot: Int, wire: Wire) -> Bool {
  reel = @name_at(slot)
  @cuts_charged() == [(reel, wire)] and @lead_ins_charged() == [(reel, Int(@lead_in))]
}

// Each reel of the wire's color and gauge has answered that it can't supply the wire.
internal spec fn Rack.has_refused(self, wire: Wire) -> Bool {
  every slot, reel in @reels {
    reel.stock != wire.stock or Slots.offer(slot, wire, @lead_in) returned :cannot_supply
  }
}

// Where a wire came from. A reel that was pulled gave a lead-in as well.
internal type Draw = same_reel(Int) | pulled(Int) | no_reel

// Takes the wire's length off the reel that the machine holds, or else off another, which it then
// holds in its place. The held reel has to be of the wire's color and gauge.
internal fn Rack.draw(self, edit held: Int?, wire: Wire) -> Draw {
  claim match result {
    :same_reel(slot) => @cuts_charged() == [(@name_at(slot), wire)] and @lead_ins_charged() == []
    :pulled(slot) => @charged_a_pull(slot, wire)
    :no_reel => @charged_nothing() and @has_refused(wire)
  }

  // A later cut isn't charged for the lead-in, but the reel has to hold it back.
  claim before Slots.cut(_, _, lead_in) { lead_in == @lead_in }

  if held is some(slot) and Slots.cut(slot, wire, @lead_in) { return :same_reel(slot) }
  slot = @switch_reels(held, wire) else return :no_reel
  held = slot
  :pulled(slot)
}

internal fn put_back(edit held: Int?) {
  if held.take() is some(slot) { Slots.put_back(slot) }
}

// The search locks one reel at a time, so another machine may get to the chosen one first, and then
// it starts again. A reel that was too short needs no second look, since reels only get shorter.
fn Rack.switch_reels(self, held: Int?, wire: Wire) -> Int? {
  claim if result is some(slot) {
    @charged_a_pull(slot, wire)
  } else {
    @charged_nothing() and @has_refused(wire)
  }

  candidates = try @slots_by_stock.get(wire.stock)
  loop {
    (chosen, offer) = try choose_reel(candidates, wire, @lead_in)
    previous = held else chosen
    atomic Slots[previous, chosen] {
      if Slots.offer(chosen, wire, @lead_in) == offer and Slots.pull(chosen, wire, @lead_in) {
        if held is not none { Slots.put_back(previous) }
        return chosen
      }
    }
  }
}

// Returns the first free reel that can supply the wire, or else the first that's in use and can.
fn choose_reel(candidates: [Int], wire: Wire, lead_in: Millimeters) -> (Int, Offer)? {
  claim if result is none {
    every slot in candidates { Slots.offer(slot, wire, lead_in) returned :cannot_supply }
  }

  var first_in_use: Int? = none
  for slot in candidates {
    match Slots.offer(slot, wire, lead_in) {
      :free => return (slot, :free)
      :in_use => if first_in_use is none { first_in_use = slot }
      :cannot_supply => {}
    }
  }

  (try first_in_use, :in_use)
}
