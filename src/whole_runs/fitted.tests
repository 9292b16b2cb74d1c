// Shifts that begin with applicators on the presses, as --fitted gives them.
import server/scenarios { CommandResult }
import shop/samples { Few, SampleWire }
import ../main {
  crib_header, fitted_header, order_header, plan, reel_header, round_times, short_reel, thin_reels,
  with_tool,
}

test "applicators that are already on take no time, and aren't shown" with scenarios {
  fitted = "{fitted_header}1,ring,spade\n"
  cut_list = """
    order,color,gauge,length_mm,left_applicator,right_applicator
    door,red,0.5,900,ring,spade
    """

  stdout = """
    Machine 1
      0:00:00.000  take batch 1: 1 wire of red 0.5, applicators ring / spade
      0:00:00.000  pull reel R1
      0:00:10.000  feed a lead-in of 100 mm from R1
      0:00:10.100  cut door #1, 900 mm from R1
      0:00:12.000  finish

    Applicator changes
      none

    Reels (mm)
      reel  color  gauge  start  cuts  lead-ins  leftover
      R1    red    0.5     9000   900       100      8000
      B1    black  0.5     9000     0         0      9000

    Not supplied
      none

    Cut 1 of 1 wire in 1 batch, in 0:00:12.000.

    """

  with_tool(() => {
    expect plan(thin_reels, cut_list, "--machines 1 {round_times}", fitted: fitted)
      == CommandResult { stdout }
  })
}

test "without a crib, batches are taken in order, whatever is on" with scenarios {
  fitted = "{fitted_header}1,ring,spade\n"
  cut_list = """
    order,color,gauge,length_mm,left_applicator,right_applicator
    door,red,0.5,900,ring,spade
    door,black,0.5,400,pin,spade
    """

  stdout = """
    Machine 1
      0:00:00.000  take batch 1: 1 wire of black 0.5, applicators pin / spade
      0:00:00.000  pull reel B1
      0:00:10.000  change left applicator from ring to pin
      0:01:10.000  feed a lead-in of 100 mm from B1
      0:01:10.100  cut door #2, 400 mm from B1
      0:01:11.500  take batch 2: 1 wire of red 0.5, applicators ring / spade
      0:01:11.500  pull reel R1
      0:01:21.500  change left applicator from pin to ring
      0:02:21.500  feed a lead-in of 100 mm from R1
      0:02:21.600  cut door #1, 900 mm from R1
      0:02:23.500  finish

    Applicator changes
             time  machine  end   from  to
      0:00:10.000        1  left  ring  pin
      0:01:21.500        1  left  pin   ring

    Reels (mm)
      reel  color  gauge  start  cuts  lead-ins  leftover
      R1    red    0.5     9000   900       100      8000
      B1    black  0.5     9000   400       100      8500

    Not supplied
      none

    Cut 2 of 2 wires in 2 batches, in 0:02:23.500.

    """

  with_tool(() => {
    expect plan(thin_reels, cut_list, "--machines 1 {round_times}", fitted: fitted)
      == CommandResult { stdout }
  })
}

test "each machine starts with its own row's applicators, or with none" with scenarios {
  fitted = "right_applicator,note,machine,left_applicator\nring,turned,3,spade\npin,,1.0,none\n"
  cut_list = """
    order,color,gauge,length_mm,left_applicator,right_applicator
    door,red,0.5,900,ring,spade
    door,black,0.5,400,ring,spade
    dash,red,0.5,600,ring,pin
    """

  stdout = """
    Machine 1
      0:00:00.000  take batch 1: 1 wire of red 0.5, applicators ring / pin
      0:00:00.000  pull reel R1
      0:00:10.000  fit left applicator ring
      0:01:10.000  feed a lead-in of 100 mm from R1
      0:01:10.100  cut dash #1, 600 mm from R1
      0:01:11.700  finish

    Machine 2
      0:00:00.000  take batch 2: 1 wire of black 0.5, applicators ring / spade
      0:00:00.000  pull reel B1
      0:00:10.000  fit left applicator ring
      0:01:10.000  fit right applicator spade
      0:02:10.000  feed a lead-in of 100 mm from B1
      0:02:10.100  cut door #2, 400 mm from B1
      0:02:11.500  finish

    Machine 3
      0:00:00.000  take batch 3: 1 wire of red 0.5, applicators ring / spade
      0:00:00.000  pull reel R1
      0:00:10.000  change left applicator from spade to ring
      0:01:10.000  change right applicator from ring to spade
      0:02:10.000  feed a lead-in of 100 mm from R1
      0:02:10.100  cut door #1, 900 mm from R1
      0:02:12.000  finish

    Applicator changes
             time  machine  end    from   to
      0:00:10.000        1  left   -      ring
      0:00:10.000        2  left   -      ring
      0:00:10.000        3  left   spade  ring
      0:01:10.000        2  right  -      spade
      0:01:10.000        3  right  ring   spade

    Reels (mm)
      reel  color  gauge  start  cuts  lead-ins  leftover
      R1    red    0.5     9000  1500       200      7300
      B1    black  0.5     9000   400       100      8500

    Not supplied
      none

    Cut 3 of 3 wires in 3 batches, in 0:02:12.000.

    """

  with_tool(() => {
    expect plan(thin_reels, cut_list, "--machines 3 {round_times}", fitted: fitted)
      == CommandResult { stdout }
  })
}

test "a bare end leaves on the applicator that the machine started with" with scenarios {
  fitted = "{fitted_header}1,ring,pin\n"
  cut_list = """
    order,color,gauge,length_mm,left_applicator,right_applicator
    door,red,0.5,900,none,pin
    door,black,0.5,400,spade,pin
    """

  stdout = """
    Machine 1
      0:00:00.000  take batch 1: 1 wire of red 0.5, applicators none / pin
      0:00:00.000  pull reel R1
      0:00:10.000  feed a lead-in of 100 mm from R1
      0:00:10.100  cut door #1, 900 mm from R1
      0:00:12.000  take batch 2: 1 wire of black 0.5, applicators spade / pin
      0:00:12.000  pull reel B1
      0:00:22.000  change left applicator from ring to spade
      0:01:22.000  feed a lead-in of 100 mm from B1
      0:01:22.100  cut door #2, 400 mm from B1
      0:01:23.500  finish

    Applicator changes
             time  machine  end   from  to
      0:00:22.000        1  left  ring  spade

    Reels (mm)
      reel  color  gauge  start  cuts  lead-ins  leftover
      R1    red    0.5     9000   900       100      8000
      B1    black  0.5     9000   400       100      8500

    Not supplied
      none

    Cut 2 of 2 wires in 2 batches, in 0:01:23.500.

    """

  with_tool(() => {
    expect plan(thin_reels, cut_list, "--machines 1 {round_times}", fitted: fitted)
      == CommandResult { stdout }
  })
}

test "a fitted file whose presses are all empty changes nothing" (
  wires: List<SampleWire>,
  listed: [Bool; 6],
  rings: Few?,
  forks: Few,
) with scenarios {
  var cut_list = "{order_header}", fitted = "{fitted_header}"
  for wire in wires {
    cut_list.add("door,{wire.color},0.5,{wire.length * 50},{wire.left.label},{wire.right.label}\n")
  }

  for index, is_listed in listed {
    if is_listed { fitted.add("{index + 1},none,none\n") }
  }

  crib = rings.map(count => "{crib_header}ring,{count}\nfork,{forks}\n")
  with_tool(() => {
    result = plan(short_reel, cut_list, "--machines 6", crib: crib, fitted: fitted)
    expect result.exit_code <= 1
    expect result == plan(short_reel, cut_list, "--machines 6", crib: crib)
  })
}

test "with a crib, what's on a machine decides its first choice" with scenarios {
  fitted = "{fitted_header}1,ring,spade\n2,pin,none\n"
  crib = "{crib_header}ring,9\nspade,9\npin,9\n"
  cut_list = """
    order,color,gauge,length_mm,left_applicator,right_applicator
    door,red,0.5,900,ring,spade
    dash,black,0.5,400,pin,pin
    """

  stdout = """
    Machine 1
      0:00:00.000  take batch 2: 1 wire of red 0.5, applicators ring / spade
      0:00:00.000  pull reel R1
      0:00:10.000  feed a lead-in of 100 mm from R1
      0:00:10.100  cut door #1, 900 mm from R1
      0:00:12.000  finish

    Machine 2
      0:00:00.000  take batch 1: 1 wire of black 0.5, applicators pin / pin
      0:00:00.000  pull reel B1
      0:00:10.000  fit right applicator pin
      0:01:10.000  feed a lead-in of 100 mm from B1
      0:01:10.100  cut dash #1, 400 mm from B1
      0:01:11.500  finish

    Applicator changes
             time  machine  end    from  to
      0:00:10.000        2  right  -     pin

    Reels (mm)
      reel  color  gauge  start  cuts  lead-ins  leftover
      R1    red    0.5     9000   900       100      8000
      B1    black  0.5     9000   400       100      8500

    Not supplied
      none

    Cut 2 of 2 wires in 2 batches, in 0:01:11.500.

    """

  with_tool(() => {
    expect plan(thin_reels, cut_list, "--machines 2 {round_times}", crib: crib, fitted: fitted)
      == CommandResult { stdout }
  })
}

test "a machine beyond the number of batches takes one that only it is equipped for"
    with scenarios {
  cut_list = "{order_header}door,red,0.5,900,ring,spade\n"
  last = Int.max_value()
  crib = "{crib_header}ring,1\nspade,1"
  fitted = "{fitted_header}{last},ring,spade\n"
  timelines = """
    Machine 1
      idle

    Machines 2 to {last - 1}
      idle

    Machine {last}
      0:00:00.000  take batch 1: 1 wire of red 0.5, applicators ring / spade
      0:00:00.000  pull reel R1
      0:00:10.000  feed a lead-in of 100 mm from R1
      0:00:10.100  cut door #1, 900 mm from R1
      0:00:12.000  finish

    Applicator changes
      none
    """

  with_tool(() => {
    result =
      plan(thin_reels, cut_list, "--machines {last} {round_times}", crib: crib, fitted: fitted)
    expect result.exit_code == 0 and result.stdout.starts_with(timelines)
  })
}

test "a machine that gets no batch still returns what it started with, if a batch is waiting"
    with scenarios {
  cut_list = "{order_header}door,red,0.5,900,ring,spade\n"
  crib = "{crib_header}ring,1\nspade,1\npin,1"
  fitted = "{fitted_header}7,pin,none\n5,none,ring\n1,none,spade\n"
  timelines = """
    Machine 1
      0:00:00.000  return right applicator spade
      0:00:00.000  take batch 1: 1 wire of red 0.5, applicators ring / spade
      0:00:00.000  pull reel R1
      0:00:10.000  fit left applicator ring
      0:01:10.000  fit right applicator spade
      0:02:10.000  feed a lead-in of 100 mm from R1
      0:02:10.100  cut door #1, 900 mm from R1
      0:02:12.000  finish

    Machines 2 to 4
      idle

    Machine 5
      0:00:00.000  return right applicator ring
      0:00:00.000  finish

    Machines 6 to 9
      idle

    Applicator changes
    """

  with_tool(() => {
    result = plan(thin_reels, cut_list, "--machines 9 {round_times}", crib: crib, fitted: fitted)
    expect result.exit_code == 0 and result.stdout.starts_with(timelines)
  })
}

test "a machine that only returns an applicator gets a heading among the idle ones" with scenarios {
  rack = "{reel_header}R1,red,1,9000\n"
  cut_list = "{order_header}door,red,1,900,ring,spade\n"
  crib = "{crib_header}ring,1\nspade,1\n"
  fitted = "{fitted_header}+04.00,spade,none\n"
  stdout = """
    Machine 1
      0:00:00.000  take batch 1: 1 wire of red 1, applicators ring / spade
      0:00:00.000  pull reel R1
      0:00:10.000  fit left applicator ring
      0:01:10.000  fit right applicator spade
      0:02:10.000  feed a lead-in of 100 mm from R1
      0:02:10.100  cut door #1, 900 mm from R1
      0:02:12.000  finish

    Machines 2 to 3
      idle

    Machine 4
      0:00:00.000  return left applicator spade
      0:00:00.000  finish

    Machines 5 to 6
      idle

    Applicator changes
             time  machine  end    from  to
      0:00:10.000        1  left   -     ring
      0:01:10.000        1  right  -     spade

    Reels (mm)
      reel  color  gauge  start  cuts  lead-ins  leftover
      R1    red    1       9000   900       100      8000

    Not supplied
      none

    Cut 1 of 1 wire in 1 batch, in 0:02:12.000.

    """

  with_tool(() => {
    expect plan(rack, cut_list, "--machines 6 {round_times}", crib: crib, fitted: fitted)
      == CommandResult { stdout }
  })
}
