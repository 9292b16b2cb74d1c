// One cutting machine, which works through a batch and keeps its own timeline.
import batching/batches { Batch }
import shop/presses { Presses, count_on, is_ready }
import shop/timeline { ApplicatorChange, End, Timeline, skips_in }
import shop/wires { Millimeters, Name, Tooling, Wire, bare_end }
import ./queue { Batches, batches_given, given_back, loans }
import ./rack { Rack, put_back }
import ./rules {
  adds_cuts, batches_in, cuts_in, has_right_applicators, has_same_wires, has_same_work, lead_ins_in,
  press_after, press_at, uses_of, wires_in,
}
import ./settings { Settings }
import ./turns

internal type Machine {
  number: Int,
  settings: Settings,
  internal readonly start: ProofOnly<Presses>,  // what it had on when the shift began
  internal readonly presses: Presses,
  internal readonly timeline: Timeline,
}
  // The machine's own record of its applicators is what its timeline shows.
  claim @presses.left == press_after(@start, @timeline.events, :left)
  claim @presses.right == press_after(@start, @timeline.events, :right)
  claim @presses.left != bare_end and @presses.right != bare_end
  claim has_right_applicators(@start, @timeline.events)

internal fn Machine.new(number: Int, settings: Settings, take start: Presses) -> Machine {
  proved require start.left != bare_end and start.right != bare_end

  Machine {
    number,
    settings,
    start: proof_only(start),
    presses: start,
    timeline: Timeline { machine: number },
  }
}

// Returns the index of this machine's next batch, or none if there are no more. Here and in
// `run_batch`, it has to be this machine's turn, and it is again on return.
internal fn Machine.get_batch(edit self) -> Int? {
  claim has_same_work(old @timeline.events, @timeline.events)
  claim batches_given() == if result is some(index) { [index] } else { [] }
  claim if result is none { last Batches.next returned :none_left }

  // The batch was chosen for the presses as they now are, and what came off them has gone back.
  claim loans() == if result is some(index) { [(@presses, index)] } else { [] }
  claim every name: Name {
    count_on(@presses, name) + given_back().count_of(name) == count_on(old @presses, name)
  }

  match Batches.next(@presses) {
    :batch(index) => index
    :must_wait => @wait_for_batch()
    :none_left => none
  }
}

// Waiting machines all have empty presses, so if the lowest can take no batch, nor can the others.
// That's why only one is recalled at a time, and it recalls the next if it gets a batch.
fn Machine.wait_for_batch(edit self) -> Int? {
  claim has_same_work(old @timeline.events, @timeline.events)
  claim batches_given() == if result is some(index) { [index] } else { [] }
  claim if result is none { last Batches.next returned :none_left }
  claim loans() == if result is some(index) { [(@presses, index)] } else { [] }

  // It holds nothing while it waits, so it can't be what another machine is waiting for.
  claim @presses == Presses {}
  claim before turns.wait_for_recall(_) {
    every name: Name { given_back().count_of(name) == count_on(old @presses, name) }
  }

  claim every name: Name { given_back().count_of(name) == count_on(old @presses, name) }

  @empty_press(:left)
  @empty_press(:right)
  turns.recall_one(@number)

  var now = @timeline.end
  loop {
    invariant batches_given() == [] and loans() == []

    match Batches.next(@presses) {
      :batch(index) => {
        if now > @timeline.end { @timeline.record(:wait_for_applicators, now - @timeline.end) }
        turns.recall_one(@number)
        return index
      }
      :must_wait => now = turns.wait_for_recall(@number)
      :none_left => return none
    }
  }
}

fn Machine.empty_press(edit self, end: End) {
  claim @presses
    == if end is :left {
      Presses { ..old @presses, left: none }
    } else {
      Presses { ..old @presses, right: none }
    }

  claim given_back() == if press_at(old @presses, end) is some(name) { [name] } else { [] }
  claim has_same_work(old @timeline.events, @timeline.events)

  edit press = if end is :left { @presses.left } else { @presses.right }
  applicator = press.take() else return
  @timeline.record(:return_applicator(end, applicator), 0)
  Batches.give_back(applicator)
}

internal fn Machine.run_batch(edit self, rack: Rack, index: Int, batch: Batch) {
  // Each of the batch's wires is cut or skipped, once and in order, and no other wire is.
  claim wires_in(@timeline.events) == wires_in(old @timeline.events) + batch.wires
  claim batches_in(@timeline.events) == batches_in(old @timeline.events) + [index]
  claim adds_cuts(old @timeline.events, @timeline.events, rack.cuts_charged())
  claim lead_ins_in(@timeline.events) == lead_ins_in(old @timeline.events) + rack.lead_ins_charged()
  claim every skipped in skips_in(@timeline.events) {
    skips_in(old @timeline.events).has(skipped) or rack.has_refused(skipped)
  }

  claim before Rack.draw(used, _, _) { used.reels == rack.reels and used.lead_in == rack.lead_in }

  // What it had on and what the crib gave it for the batch are either on now or have gone back.
  claim @accounts_for(old @presses, batch.tooling)

  @timeline.record(:take_batch(index), 0)
  var held: Int? = none
  for wire in batch.wires {
    invariant if held is not none {
      @presses.are_ready(batch.tooling) and @accounts_for(old @presses, batch.tooling)
    } else {
      @presses == old @presses and given_back() == []
    }

    invariant adds_cuts(old @timeline.events, @timeline.events, rack.cuts_charged())
    invariant lead_ins_in(@timeline.events)
      == lead_ins_in(old @timeline.events) + rack.lead_ins_charged()
    invariant every skipped in skips_in(@timeline.events) {
      skips_in(old @timeline.events).has(skipped) or rack.has_refused(skipped)
    }

    @make_wire(rack, edit held, wire)
    turns.wait_until(@number, @timeline.end)
  }

  put_back(edit held)
  @give_back_unfitted(batch.tooling)
}

spec fn Machine.accounts_for(self, before: Presses, tooling: Tooling) -> Bool {
  every name: Name {
    count_on(@presses, name) + given_back().count_of(name)
      == count_on(before, name) + uses_of(name, before, tooling)
  }
}

// The batch's new applicators are only left over if no reel was pulled for it.
fn Machine.give_back_unfitted(self, tooling: Tooling) {
  claim every name: Name {
    given_back().count_of(name) == uses_of(name, @presses, tooling)
  }

  if @presses.are_ready(tooling) { return }
  if not is_ready(@presses.left, tooling.left) { Batches.give_back(tooling.left) }
  if not is_ready(@presses.right, tooling.right) { Batches.give_back(tooling.right) }
  turns.recall_one(@number)
}

// The length comes off the reel before any time is spent, so that no applicator is changed for a
// wire that turns out to have no reel.
fn Machine.make_wire(edit self, rack: Rack, edit held: Int?, wire: Wire) {
  proved require if held is not none { @presses.are_ready(wire.tooling) }
  claim if held is not none {
    @presses.are_ready(wire.tooling) and @accounts_for(old @presses, wire.tooling)
  } else {
    old held is none and @presses == old @presses and given_back() == []
  }

  claim wires_in(@timeline.events) == wires_in(old @timeline.events) + [wire]
  claim batches_in(@timeline.events) == batches_in(old @timeline.events)
  claim cuts_in(@timeline.events) == cuts_in(old @timeline.events) + rack.cuts_charged()
  claim lead_ins_in(@timeline.events) == lead_ins_in(old @timeline.events) + rack.lead_ins_charged()
  claim every skipped in skips_in(@timeline.events) {
    skips_in(old @timeline.events).has(skipped) or rack.has_refused(skipped)
  }

  claim before Rack.draw(used, _, _) { used.reels == rack.reels and used.lead_in == rack.lead_in }

  match rack.draw(edit held, wire) {
    :no_reel => @timeline.record(:skip(wire), 0)
    :same_reel(slot) => @cut(rack.reel_name(slot), wire)
    :pulled(slot) => {
      reel = rack.reel_name(slot)
      @set_up(reel, wire.tooling, rack.lead_in)
      @cut(reel, wire)
    }
  }
}

fn Machine.set_up(edit self, reel: Name, tooling: Tooling, lead_in: Millimeters) {
  claim @presses.are_ready(tooling) and @accounts_for(old @presses, tooling)
  claim has_same_wires(old @timeline.events, @timeline.events)
  claim lead_ins_in(@timeline.events)
    == lead_ins_in(old @timeline.events) + [(some(reel), Int(lead_in))]

  @timeline.record(:pull_reel(reel), @settings.reel_change.ms())
  @fit(:left, tooling.left)
  @fit(:right, tooling.right)
  @timeline.record(:feed_lead_in(reel, lead_in), @settings.feed_time(lead_in))
}

fn Machine.fit(edit self, end: End, to: Name) {
  claim @presses.left == if end is :left and to != bare_end { to } else { old @presses.left }
  claim @presses.right == if end is :right and to != bare_end { to } else { old @presses.right }
  claim if to == bare_end { @timeline == old @timeline }  // It takes no time, and isn't shown.
  claim has_same_work(old @timeline.events, @timeline.events)

  // Just the applicator that comes off goes back, and not until the change has ended.
  claim given_back()
    == if press_at(old @presses, end) is some(name) and to != bare_end and to != name {
      [name]
    } else {
      []
    }

  claim before Batches.give_back(_) {
    turns.wait_until(
      old @number,
      old @timeline.end + (old @settings).applicator_change.ms(),
    ) returned _
  }

  edit applicator = if end is :left { @presses.left } else { @presses.right }
  if is_ready(applicator, to) { return }
  change = ApplicatorChange { end, from: replace(edit applicator, to), to }
  @timeline.record(:change_applicator(change), @settings.applicator_change.ms())

  // No other machine can have the old applicator until the change has ended.
  removed = change.from else return
  turns.wait_until(@number, @timeline.end)
  Batches.give_back(removed)
  turns.recall_one(@number)
}

fn Machine.cut(edit self, reel: Name, wire: Wire) {
  require @presses.are_ready(wire.tooling)
  proved require @presses.are_ready(wire.tooling)  // So the check above never fails.
  claim wires_in(@timeline.events) == wires_in(old @timeline.events) + [wire]
  claim batches_in(@timeline.events) == batches_in(old @timeline.events)
  claim cuts_in(@timeline.events) == cuts_in(old @timeline.events) + [(some(reel), wire)]
  claim lead_ins_in(@timeline.events) == lead_ins_in(old @timeline.events)
  claim skips_in(@timeline.events) == skips_in(old @timeline.events)

  @timeline.record(:cut(reel, wire), @settings.feed_time(wire.length) + @settings.cut_time.ms())
}
