import batching/batches { make_batches }
import shop/outcome { Shortage }
import shop/samples { SampleReel, SampleWire, reels_of, wires_of }
import shop/timeline { ApplicatorChange, End, Event }

test "an empty shift still has every section" {
  expect report(Outcome { machines: 3, timelines: [], reels: [] }, []) == """
    Machines 1 to 3
      idle

    Applicator changes
      none

    Reels (mm)
      none

    Not supplied
      none

    Cut 0 of 0 wires in 0 batches, in 0:00:00.000.

    """
}

test "the tables gather what the timelines show, by time and by wire" {
  wires = wires_of([
    SampleWire { length: 20 },
    SampleWire { length: 10 },
    SampleWire { length: 5, color: :blue },
  ])

  var reels = reels_of([SampleReel { length: 15 }])
  expect reels[0].feed_and_cut(wires[1], 2)

  refit = ApplicatorChange { end: :right, from: "fork", to: "ring" }
  first = Timeline {
    machine: 1,
    events: [
      Event { at: 0, action: :take_batch(0) },
      Event { at: 0, action: :skip(wires[2]) },
      Event { at: 2000, action: :change_applicator(refit) },
    ],
    end: 3000,
  }

  second = Timeline {
    machine: 2,
    events: [
      Event { at: 0, action: :take_batch(1) },
      Event { at: 0, action: :skip(wires[0]) },
      Event { at: 0, action: :pull_reel("R1") },
      Event { at: 1000, action: :change_applicator(ApplicatorChange { ..refit, from: none }) },
      Event { at: 61_000, action: :feed_lead_in("R1", 2) },
      Event { at: 61_002, action: :cut("R1", wires[1]) },
    ],
    end: 36_000_000,
  }

  outcome = Outcome { machines: 3, timelines: [first, second, Timeline { machine: 3 }], reels }
  expect report(outcome, make_batches(wires)) == """
    Machine 1
      0:00:00.000  take batch 1: 1 wire of blue thin, applicators ring / ring
      0:00:00.000  skip H1 #3, 5 mm: no reel can supply it
      0:00:02.000  change right applicator from fork to ring
      0:00:03.000  finish

    Machine 2
       0:00:00.000  take batch 2: 2 wires of red thin, applicators ring / ring
       0:00:00.000  skip H1 #1, 20 mm: no reel can supply it
       0:00:00.000  pull reel R1
       0:00:01.000  fit right applicator ring
       0:01:01.000  feed a lead-in of 2 mm from R1
       0:01:01.002  cut H1 #2, 10 mm from R1
      10:00:00.000  finish

    Machine 3
      idle

    Applicator changes
             time  machine  end    from  to
      0:00:01.000        2  right  -     ring
      0:00:02.000        1  right  fork  ring

    Reels (mm)
      reel  color  gauge  start  cuts  lead-ins  leftover
      R1    red    thin      15    10         2         3

    Not supplied
      wire   color  gauge  mm  why
      H1 #1  red    thin   20  no reel has enough left
      H1 #3  blue   thin    5  not in the rack

    Cut 1 of 3 wires in 2 batches, in 10:00:00.000.

    """
}

// Returns the rows of a table in the report, without its header, and with one space between cells.
fn rows_of(text: Str, title: Str) -> List<Text> {
  section = text.split_text("\n\n").first_where(part => part.starts_with("{title}\n"))
    else panic("the report has every section")
  section.lines()[2..].map(line => line.words().list().join(" "))
}

fn skipping(wires: [Wire], machine: Int = 1) -> Timeline {
  Timeline { machine, events: wires.map(wire => Event { at: 0, action: :skip(wire) }) }
}

test "unsupplied wires are listed by their order's name, and then by their number" {
  wire = wires_of([SampleWire { length: 5 }])[0]
  first = skipping([Wire { ..wire, order: "door" }, Wire { ..wire, order: "dash", number: 10 }])
  second = skipping([Wire { ..wire, order: "dash", number: 2 }, Wire { ..wire, order: "Roof" }], 2)
  text = report(Outcome { machines: 2, timelines: [first, second], reels: [] }, [])
  expect rows_of(text, "Not supplied") == [
    "Roof #1 red thin 5 not in the rack",
    "dash #2 red thin 5 not in the rack",
    "dash #10 red thin 5 not in the rack",
    "door #1 red thin 5 not in the rack",
  ]
}

test "wires that are short of an applicator are listed in order among the others" {
  wires = wires_of(List.filled(4, SampleWire { length: 5 }))
  shortages: List<Shortage> = [
    Shortage { applicator: "fork", wires: [wires[3]] },
    Shortage { applicator: "ring", wires: [wires[0], wires[2]] },
  ]

  text =
    report(Outcome { machines: 1, timelines: [skipping([wires[1]])], reels: [], shortages }, [])
  expect rows_of(text, "Not supplied") == [
    "H1 #1 red thin 5 too few of applicator ring",
    "H1 #2 red thin 5 not in the rack",
    "H1 #3 red thin 5 too few of applicator ring",
    "H1 #4 red thin 5 too few of applicator fork",
  ]
}

test "a wire is in the rack only if one reel has both its color and its gauge, even an empty one" {
  reels =
    reels_of([SampleReel { length: 0 }, SampleReel { color: :blue, gauge: :thick, length: 4 }])
  wires = wires_of([
    SampleWire { length: 5 },
    SampleWire { length: 5, gauge: :thick },
    SampleWire { length: 5, color: :blue },
    SampleWire { length: 5, color: :blue, gauge: :thick },
  ])

  text = report(Outcome { machines: 1, timelines: [skipping(wires)], reels }, [])
  expect rows_of(text, "Not supplied") == [
    "H1 #1 red thin 5 no reel has enough left",
    "H1 #2 red thick 5 not in the rack",
    "H1 #3 blue thin 5 not in the rack",
    "H1 #4 blue thick 5 no reel has enough left",
  ]
}

fn fitting_at(machine: Int, times: [Milliseconds], end: End) -> Timeline {
  change = ApplicatorChange { end, from: none, to: "ring" }
  Timeline { machine, events: times.map(at => Event { at, action: :change_applicator(change) }) }
}

test "applicator changes are listed by time, and then by machine" {
  timelines = [fitting_at(1, [0, 36_000_000], :right), fitting_at(2, [0, 7_200_000], :left)]
  text = report(Outcome { machines: 2, timelines, reels: [] }, [])
  expect rows_of(text, "Applicator changes") == [
    "0:00:00.000 1 right - ring",
    "0:00:00.000 2 left - ring",
    "2:00:00.000 2 left - ring",
    "10:00:00.000 1 right - ring",
  ]
}

test "every reel is listed in the rack's order, even if it's empty or unused" {
  reels = reels_of([SampleReel { length: 0 }, SampleReel { length: 9 }]).reversed()
  text = report(Outcome { machines: 1, timelines: [], reels }, [])
  expect rows_of(text, "Reels (mm)") == ["R2 red thin 9 0 0 9", "R1 red thin 0 0 0 0"]
}

test "the summary's counts have commas" {
  wires = wires_of(List.filled(1000, SampleWire { length: 1 }))
  timeline = Timeline {
    machine: 1,
    events: wires.map(wire => Event { at: 0, action: :cut("R1", wire) }),
  }

  text = report(Outcome { machines: 1, timelines: [timeline], reels: [] }, make_batches(wires))
  expect text.ends_with("\nCut 1,000 of 1,000 wires in 1 batch, in 0:00:00.000.\n")
}

test "beyond the number of batches, only a machine that does something has a heading to itself" {
  batches =
    make_batches(wires_of([SampleWire { length: 5 }, SampleWire { length: 5, left: :fork }]))
  last = Int.max_value()
  timelines = [
    Timeline { machine: 1 },
    Timeline { machine: 2 },
    Timeline { machine: 4 },
    fitting_at(6, [0], :left),
    Timeline { machine: 8 },
    fitting_at(last, [0], :right),
  ]

  text = report(Outcome { machines: last, timelines, reels: [] }, batches)
  expect text.lines().filter(line => line.starts_with("Machine")).join(", ")
    == "Machine 1, Machine 2, Machines 3 to 5, Machine 6, Machines 7 to {last - 1}, Machine {last}"
  expect rows_of(text, "Applicator changes")
    == ["0:00:00.000 6 left - ring", "0:00:00.000 {last} right - ring"]
}
