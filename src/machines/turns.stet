// The simulated clock. Each machine runs in a task of its own, and acts when no other machine has
// anything to do earlier. So the order in which tasks happen to run can't change the outcome.
import tasks
import shop/timeline { Milliseconds }

internal shared port Turns = Agenda { book, stand_by, recall, leave, is_due, now, bell }

// Each machine that hasn't left either has one booking or is on standby. It's the first booking's
// turn.
internal type Agenda {
  bookings: Heap<Booking>,
  on_standby: Heap<Int>,
  bells: Map<Int, tasks.Notify>,
}

type Booking { at: Milliseconds, machine: Int }

// A tie goes to the machine with the lower number.
fn is_earlier(a: Booking, b: Booking) -> Bool { (a.at, a.machine) < (b.at, b.machine) }

fn is_lower(a: Int, b: Int) -> Bool { a < b }

// The machines with these numbers all start at time 0.
internal fn Agenda.new(machines: [Int]) -> Agenda {
  Agenda {
    bookings: Heap.of(machines.map(machine => Booking { at: 0, machine }), is_earlier),
    on_standby: Heap(),
    bells: Map.of(machines, machine => (machine, tasks.Notify.new())),
  }
}

// Runs a machine's work from its first turn, and then lets the others go on without it. One that's
// on standby is recalled, so that none is left behind.
internal fn take_turns<T>(machine: Int, work: fn() -> T) -> T {
  wait_for_turn(machine)
  result = work()
  Turns.leave(machine)
  result
}

// Ends this machine's turn, and returns when the others have done all that comes before `at`.
internal fn wait_until(machine: Int, at: Milliseconds) {
  Turns.book(machine, at)
  wait_for_turn(machine)
}

// Ends this machine's turn until another recalls it, and returns the time when that happened.
internal fn wait_for_recall(machine: Int) -> Milliseconds {
  Turns.stand_by(machine)
  wait_for_turn(machine)
  Turns.now()
}

// Gives a turn at this moment to the lowest machine that's on standby, if there is one. It goes
// first if its number is lower than this machine's.
internal fn recall_one(machine: Int) {
  Turns.recall(machine)
  wait_for_turn(machine)
}

fn wait_for_turn(machine: Int) {
  if not Turns.bell(machine).wait_until(forever, () => Turns.is_due(machine)) {
    panic("nothing cancels a machine")
  }
}

fn Agenda.book(edit self, machine: Int, at: Milliseconds) {
  require @is_due(machine)

  @bookings.replace_first(Booking { at, machine }, is_earlier)
  @wake_next()
}

fn Agenda.stand_by(edit self, machine: Int) {
  require @is_due(machine)
  require @bookings.size > 1  // Or else nobody could ever recall it.

  @bookings.pop(is_earlier)
  @on_standby.push(machine, is_lower)
  @wake_next()
}

fn Agenda.recall(edit self, caller: Int) {
  require @is_due(caller)

  machine = @on_standby.pop(is_lower) else return
  @bookings.push(Booking { at: @now(), machine }, is_earlier)
  @wake_next()
}

fn Agenda.leave(edit self, machine: Int) {
  require @is_due(machine)

  if @on_standby.pop(is_lower) is some(next) {
    @bookings.replace_first(Booking { at: @now(), machine: next }, is_earlier)
  } else {
    @bookings.pop(is_earlier)
  }

  @wake_next()
}

fn Agenda.is_due(self, machine: Int) -> Bool { @bookings.peek()?.machine == machine }

fn Agenda.now(self) -> Milliseconds {
  @bookings.peek()?.at else panic("only a machine whose turn it is asks the time")
}

fn Agenda.bell(self, machine: Int) -> tasks.Notify { @bells[machine] }

fn Agenda.wake_next(self) {
  if @bookings.peek() is some(next) { @bells[next.machine].wake_all() }
}
