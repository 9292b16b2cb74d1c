type Pause = Int where 0 <= it <= 3

shared port Seen = Sightings { add, all }

type Sightings { list: List<(Int, Int)> = [] }

fn Sightings.add(edit self, at: Int, machine: Int) { @list.push((at, machine)) }
fn Sightings.all(self) -> List<(Int, Int)> { @list }

// Each machine waits out its pauses in turn. Returns the time and the machine of each turn.
fn turns_taken(pauses: [List<Pause>]) -> List<(Int, Int)> {
  with Turns = Agenda(List.filled_by(pauses.size, machine => machine)), Seen = Sightings {} {
    tasks.each_index(pauses.size, machine => take_turns(machine, () => {
      var now = 0
      for pause in pauses[machine] {
        now += pause
        wait_until(machine, now)
        Seen.add(now, machine)
      }
    }))

    Seen.all()
  }
}

test "machines act in order of time and then of number, however their tasks are run" {
  turns = simulate(only: [], () => turns_taken([[3, 1], [], [1, 2, 0], [0]]))
  expect turns == [(0, 3), (1, 2), (3, 0), (3, 2), (3, 2), (4, 0)]
}

test "every turn is taken, and time never goes back" (pauses: List<List<Pause>>) {
  turns = turns_taken(pauses)
  expect turns.size == pauses.sum(own => own.size)
  expect turns.is_sorted()
}

// Machine 2 recalls one of the others at each of these times, and then leaves at time 9.
fn turns_after_recalls(times: [Int]) -> List<(Int, Int)> {
  with Turns = Agenda([0, 1, 2, 3]), Seen = Sightings {} {
    tasks.each_index(4, machine => take_turns(machine, () => {
      if machine != 2 {
        Seen.add(Int(wait_for_recall(machine)), machine)
        return wait_until(machine, 10)
      }

      for at in times {
        wait_until(machine, at)
        recall_one(machine)
        Seen.add(at, machine)
      }

      wait_until(machine, 9)
    }))

    Seen.all()
  }
}

test "the lowest machine on standby is recalled, and takes its turn in order of number" {
  turns = simulate(only: [], () => turns_after_recalls([1, 2, 3, 4]))
  expect turns == [(1, 0), (1, 2), (2, 1), (2, 2), (3, 2), (3, 3), (4, 2)]
}

test "no machine is left on standby when the others have gone" {
  expect simulate(only: [], () => turns_after_recalls([])) == [(9, 0), (10, 1), (10, 3)]
}
