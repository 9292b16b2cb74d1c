type Pause = Int where 0 <= it <= 3

shared port Seen = Sightings { add, all }

type Sightings { list: List<(Int, Int)> = [] }

fn Sightings.add(edit self, at: Int, machine: Int) { @list.push((at, machine)) }
fn Sightings.all(self) -> List<(Int, Int)> { @list }

// Each machine waits out its pauses in turn. Returns the time and the machine of each turn.
fn turns_taken(pauses: [List<Pause>]) -> List<(Int, Int)> {
  with Turns = Agenda(pauses.size), Seen = Sightings {} {
    tasks.each_index(pauses.size, machine => take_turns(machine, () => {
      var now = 0
      for pause in pauses[machine] {
        now += pause
        wait_until(machine, now)
        Seen.add(now, machine)
      }
    }))

    Seen.all()
  }
}

test "machines act in order of time and then of number, however their tasks are run" {
  turns = simulate(only: [], () => turns_taken([[3, 1], [], [1, 2, 0], [0]]))
  expect turns == [(0, 3), (1, 2), (3, 0), (3, 2), (3, 2), (4, 0)]
}

test "every turn is taken, and time never goes back" (pauses: List<List<Pause>>) {
  turns = turns_taken(pauses)
  expect turns.size == pauses.sum(own => own.size)
  expect turns.is_sorted()
}
