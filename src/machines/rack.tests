import cores
import sim
import shop/samples { SampleReel, SampleWire, reels_of, wires_of }

const lead_in = 2

fn red_wire(length: samples.SampleLength) -> Wire { wires_of([SampleWire { length }])[0] }

fn red_reels(lengths: [samples.SampleReelLength]) -> List<Reel> {
  reels_of(lengths.map(length => SampleReel { length }))
}

fn draw_first(rack: Rack, wire: Wire) -> Draw {
  var held: Int? = none
  rack.draw(edit held, wire)
}

test "a machine stays on its reel until that can't supply the next length" {
  reels = red_reels([24, 30])
  rack = Rack(reels, lead_in)
  with Slots = slots_for(reels) {
    var held: Int? = none
    expect rack.draw(edit held, red_wire(10)) == :pulled(0)
    expect rack.draw(edit held, red_wire(10)) == :same_reel(0)
    expect rack.draw(edit held, red_wire(10)) == :pulled(1)
    expect rack.draw(edit held, red_wire(17)) == :no_reel
    expect rack.draw(edit held, red_wire(16)) == :same_reel(1)
    expect (Slots.reel(0).remaining, Slots.reel(1).remaining) == (2, 2)
  }
}

test "a reel is shared only when no free one will do" {
  reels = red_reels([60, 5, 60])
  rack = Rack(reels, lead_in)
  with Slots = slots_for(reels) {
    var held: Int? = none
    expect draw_first(rack, red_wire(10)) == :pulled(0)
    expect rack.draw(edit held, red_wire(10)) == :pulled(2)
    put_back(edit held)
    expect draw_first(rack, red_wire(10)) == :pulled(2)
    expect draw_first(rack, red_wire(10)) == :pulled(0)
  }
}

test "a reel that a machine switches away from is free again" {
  reels = red_reels([20, 60])
  rack = Rack(reels, lead_in)
  with Slots = slots_for(reels) {
    var held: Int? = none
    expect rack.draw(edit held, red_wire(10)) == :pulled(0)
    expect rack.draw(edit held, red_wire(10)) == :pulled(1)
    expect Slots.offer(0, red_wire(1), lead_in) == :free
  }
}

test "a rack without the wire supplies nothing" {
  reels = reels_of(each(List<SampleReel>(), [SampleReel { color: :blue, length: 60 }]))
  with Slots = slots_for(reels) {
    expect draw_first(Rack(reels, lead_in), red_wire(1)) == :no_reel
  }
}

// The tests below run on several cores, where a simulation may switch between any two calls.

test "of three machines that want a reel's last length, exactly one gets it" {
  reels = red_reels([12])
  rack = Rack(reels, lead_in)
  with Slots = slots_for(reels) {
    draws = simulate(only: [], () => cores.map([1, 2, 3], _ => draw_first(rack, red_wire(10))))
    expect draws.count(draw => draw == :pulled(0)) == 1
    expect draws.count(draw => draw == :no_reel) == 2
    expect Slots.reel(0).remaining == 0
  }
}

test "two machines that pull at once get a free reel each" {
  reels = red_reels([60, 60])
  rack = Rack(reels, lead_in)
  with Slots = slots_for(reels) {
    draws = simulate(only: [], () => cores.map([1, 2], _ => draw_first(rack, red_wire(10))))
    expect draws.has(:pulled(0)) and draws.has(:pulled(1))
  }
}

fn draw_all(rack: Rack, wires: [Wire]) -> List<Draw> {
  var held: Int? = none
  wires.map(wire => rack.draw(edit held, wire))
}

fn adds_up(reel: Reel) -> Bool {
  reel.start == reel.in_cuts + reel.in_lead_ins + reel.remaining
}

test "racing machines are charged for just what they drew" {
  reels = red_reels([40, 25])
  rack = Rack(reels, lead_in)
  wires = [red_wire(7), red_wire(7), red_wire(7), red_wire(7)]
  with Slots = slots_for(reels) {
    draws = always(
      () => adds_up(Slots.reel(0)) and adds_up(Slots.reel(1)),
      () => {
        simulate(only: [], () => cores.map([1, 2, 3], _ => draw_all(rack, wires)))
      },
    ).flat_map(own => own)

    for slot in 0..2 {
      pulls = draws.count(draw => draw == :pulled(slot))
      later_cuts = draws.count(draw => draw == :same_reel(slot))
      reel = Slots.reel(slot)
      expect reel.in_lead_ins == pulls * lead_in and reel.in_cuts == (pulls + later_cuts) * 7

      // They asked for more than there was, so they stopped only when the reels were too short.
      expect reel.remaining < 7 + lead_in
    }
  }
}
