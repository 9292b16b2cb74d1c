// The simulated clock. Each machine runs in a task of its own, and acts when no other machine has
// anything to do earlier. So the order in which tasks happen to run can't change the outcome.
import tasks
import shop/timeline { Milliseconds }

internal shared port Turns = Agenda { book, leave, is_due, bell }

// `bookings` has one entry for each machine that hasn't left, and it's the first one's turn.
internal type Agenda { bookings: Heap<Booking>, bells: List<tasks.Notify> }

type Booking { at: Milliseconds, machine: Int }

// A tie goes to the machine with the lower number.
fn is_earlier(a: Booking, b: Booking) -> Bool { (a.at, a.machine) < (b.at, b.machine) }

// Machines are counted from 0, and all start at time 0.
internal fn Agenda.new(machines: Size) -> Agenda {
  Agenda {
    bookings: Heap.of(List.filled_by(machines, machine => Booking { at: 0, machine }), is_earlier),
    bells: List.filled_by(machines, _ => tasks.Notify.new()),
  }
}

// Runs a machine's work from its first turn, and then lets the others go on without it.
internal fn take_turns<T>(machine: Int, work: fn() -> T) -> T {
  wait_for_turn(machine)
  result = work()
  Turns.leave(machine)
  result
}

// Ends this machine's turn, and returns when the others have done all that comes before `at`.
internal fn wait_until(machine: Int, at: Milliseconds) {
  Turns.book(machine, at)
  wait_for_turn(machine)
}

fn wait_for_turn(machine: Int) {
  if not Turns.bell(machine).wait_until(forever, () => Turns.is_due(machine)) {
    panic("nothing cancels a machine")
  }
}

fn Agenda.book(edit self, machine: Int, at: Milliseconds) {
  require @is_due(machine)

  @bookings.replace_first(Booking { at, machine }, is_earlier)
  @wake_next()
}

fn Agenda.leave(edit self, machine: Int) {
  require @is_due(machine)

  @bookings.pop(is_earlier)
  @wake_next()
}

fn Agenda.is_due(self, machine: Int) -> Bool { @bookings.peek()?.machine == machine }

fn Agenda.bell(self, machine: Int) -> tasks.Notify { @bells[machine] }

fn Agenda.wake_next(self) {
  if @bookings.peek() is some(next) { @bells[next.machine].wake_all() }
}
