// Shifts that are planned with --crib.
import server/scenarios { CommandResult }
import ../main { crib_header, plan, round_times, thick_reels, two_wires, with_tool }

test "a machine takes the batch with the fewest changes, and then the lowest number"
    with scenarios {
  crib = "count,applicator,shelf\n2.0, ring ,A\n1,flag,A\n1,pin,B\n1,spade,B\n0,tab,C\n"
  cut_list = """
    order,color,gauge,length_mm,left_applicator,right_applicator,quantity
    door,red,1,1000,flag,spade,2
    door,red,1,1000,pin,ring,1
    dash,black,1,1000,ring,spade,1
    dash,black,1,1000,ring,ring,1
    lamp,red,1,1000,ring,none,1
    """

  stdout = """
    Machine 1
      0:00:00.000  take batch 3: 1 wire of red 1, applicators ring / none
      0:00:00.000  pull reel R1
      0:00:10.000  fit left applicator ring
      0:01:10.000  feed a lead-in of 100 mm from R1
      0:01:10.100  cut lamp #1, 1000 mm from R1
      0:01:12.100  take batch 4: 1 wire of black 1, applicators ring / ring
      0:01:12.100  pull reel B1
      0:01:22.100  fit right applicator ring
      0:02:22.100  feed a lead-in of 100 mm from B1
      0:02:22.200  cut dash #2, 1000 mm from B1
      0:02:24.200  take batch 2: 1 wire of red 1, applicators pin / ring
      0:02:24.200  pull reel R1
      0:02:34.200  change left applicator from ring to pin
      0:03:34.200  feed a lead-in of 100 mm from R1
      0:03:34.300  cut door #3, 1000 mm from R1
      0:03:36.300  take batch 1: 2 wires of red 1, applicators flag / spade
      0:03:36.300  pull reel R1
      0:03:46.300  change left applicator from pin to flag
      0:04:46.300  change right applicator from ring to spade
      0:05:46.300  feed a lead-in of 100 mm from R1
      0:05:46.400  cut door #1, 1000 mm from R1
      0:05:48.400  cut door #2, 1000 mm from R1
      0:05:50.400  take batch 5: 1 wire of black 1, applicators ring / spade
      0:05:50.400  pull reel B1
      0:06:00.400  change left applicator from flag to ring
      0:07:00.400  feed a lead-in of 100 mm from B1
      0:07:00.500  cut dash #1, 1000 mm from B1
      0:07:02.500  finish

    Applicator changes
             time  machine  end    from  to
      0:00:10.000        1  left   -     ring
      0:01:22.100        1  right  -     ring
      0:02:34.200        1  left   ring  pin
      0:03:46.300        1  left   pin   flag
      0:04:46.300        1  right  ring  spade
      0:06:00.400        1  left   flag  ring

    Reels (mm)
      reel  color  gauge  start  cuts  lead-ins  leftover
      R1    red    1      50000  4000       300     45700
      B1    black  1      50000  2000       200     47800

    Not supplied
      none

    Cut 6 of 6 wires in 5 batches, in 0:07:02.500.

    """

  with_tool(() => {
    expect plan(thick_reels, cut_list, "--machines 1 {round_times}", crib: crib)
      == CommandResult { stdout }
  })
}

test "a machine waits for an applicator until the change that takes it off has ended"
    with scenarios {
  crib = "{crib_header}flag,1\npin,1\nring,1\nspade,1\n"
  cut_list = """
    order,color,gauge,length_mm,left_applicator,right_applicator
    door,red,1,1000,flag,pin
    door,red,1,2000,flag,ring
    dash,black,1,3000,spade,pin
    """

  stdout = """
    Machine 1
      0:00:00.000  take batch 1: 1 wire of red 1, applicators flag / pin
      0:00:00.000  pull reel R1
      0:00:10.000  fit left applicator flag
      0:01:10.000  fit right applicator pin
      0:02:10.000  feed a lead-in of 100 mm from R1
      0:02:10.100  cut door #1, 1000 mm from R1
      0:02:12.100  take batch 2: 1 wire of red 1, applicators flag / ring
      0:02:12.100  pull reel R1
      0:02:22.100  change right applicator from pin to ring
      0:03:22.100  feed a lead-in of 100 mm from R1
      0:03:22.200  cut door #2, 2000 mm from R1
      0:03:25.200  finish

    Machine 2
      0:00:00.000  wait for applicators
      0:03:22.100  take batch 3: 1 wire of black 1, applicators spade / pin
      0:03:22.100  pull reel B1
      0:03:32.100  fit left applicator spade
      0:04:32.100  fit right applicator pin
      0:05:32.100  feed a lead-in of 100 mm from B1
      0:05:32.200  cut dash #1, 3000 mm from B1
      0:05:36.200  finish

    Applicator changes
             time  machine  end    from  to
      0:00:10.000        1  left   -     flag
      0:01:10.000        1  right  -     pin
      0:02:22.100        1  right  pin   ring
      0:03:32.100        2  left   -     spade
      0:04:32.100        2  right  -     pin

    Reels (mm)
      reel  color  gauge  start  cuts  lead-ins  leftover
      R1    red    1      50000  3000       200     46800
      B1    black  1      50000  3000       100     46900

    Not supplied
      none

    Cut 3 of 3 wires in 3 batches, in 0:05:36.200.

    """

  with_tool(() => {
    expect plan(thick_reels, cut_list, "--machines 2 {round_times}", crib: crib)
      == CommandResult { stdout }
  })
}

test "a machine returns its applicators to swap their ends, and that wait isn't shown"
    with scenarios {
  crib = "{crib_header}pin,1\nring,1\n"
  cut_list = """
    order,color,gauge,length_mm,left_applicator,right_applicator
    door,red,1,1000,pin,ring
    dash,red,1,1000,ring,pin
    """

  stdout = """
    Machine 1
      0:00:00.000  take batch 1: 1 wire of red 1, applicators pin / ring
      0:00:00.000  pull reel R1
      0:00:10.000  fit left applicator pin
      0:01:10.000  fit right applicator ring
      0:02:10.000  feed a lead-in of 100 mm from R1
      0:02:10.100  cut door #1, 1000 mm from R1
      0:02:12.100  return left applicator pin
      0:02:12.100  return right applicator ring
      0:02:12.100  take batch 2: 1 wire of red 1, applicators ring / pin
      0:02:12.100  pull reel R1
      0:02:22.100  fit left applicator ring
      0:03:22.100  fit right applicator pin
      0:04:22.100  feed a lead-in of 100 mm from R1
      0:04:22.200  cut dash #1, 1000 mm from R1
      0:04:24.200  finish

    Applicator changes
             time  machine  end    from  to
      0:00:10.000        1  left   -     pin
      0:01:10.000        1  right  -     ring
      0:02:22.100        1  left   -     ring
      0:03:22.100        1  right  -     pin

    Reels (mm)
      reel  color  gauge  start  cuts  lead-ins  leftover
      R1    red    1      50000  2000       200     47800
      B1    black  1      50000     0         0     50000

    Not supplied
      none

    Cut 2 of 2 wires in 2 batches, in 0:04:24.200.

    """

  with_tool(() => {
    expect plan(thick_reels, cut_list, "--machines 1 {round_times}", crib: crib)
      == CommandResult { stdout }
  })
}

test "a machine that gets no further batch finishes when it began to wait" with scenarios {
  crib = "{crib_header}flag,1\npin,1\nring,1\nspade,1\n"
  cut_list = """
    order,color,gauge,length_mm,left_applicator,right_applicator
    door,red,1,1000,flag,pin
    door,red,1,30000,flag,none
    dash,black,1,1000,ring,pin
    dash,black,1,1000,none,ring
    lamp,black,1,1000,spade,pin
    """

  stdout = """
    Machine 1
      0:00:00.000  take batch 1: 1 wire of red 1, applicators flag / none
      0:00:00.000  pull reel R1
      0:00:10.000  fit left applicator flag
      0:01:10.000  feed a lead-in of 100 mm from R1
      0:01:10.100  cut door #2, 30000 mm from R1
      0:01:41.100  return left applicator flag
      0:01:41.100  finish

    Machine 2
      0:00:00.000  take batch 3: 1 wire of black 1, applicators none / ring
      0:00:00.000  pull reel B1
      0:00:10.000  fit right applicator ring
      0:01:10.000  feed a lead-in of 100 mm from B1
      0:01:10.100  cut dash #2, 1000 mm from B1
      0:01:12.100  take batch 5: 1 wire of black 1, applicators spade / pin
      0:01:12.100  pull reel B1
      0:01:22.100  fit left applicator spade
      0:02:22.100  change right applicator from ring to pin
      0:03:22.100  feed a lead-in of 100 mm from B1
      0:03:22.200  cut lamp #1, 1000 mm from B1
      0:03:24.200  take batch 2: 1 wire of red 1, applicators flag / pin
      0:03:24.200  pull reel R1
      0:03:34.200  change left applicator from spade to flag
      0:04:34.200  feed a lead-in of 100 mm from R1
      0:04:34.300  cut door #1, 1000 mm from R1
      0:04:36.300  take batch 4: 1 wire of black 1, applicators ring / pin
      0:04:36.300  pull reel B1
      0:04:46.300  change left applicator from flag to ring
      0:05:46.300  feed a lead-in of 100 mm from B1
      0:05:46.400  cut dash #1, 1000 mm from B1
      0:05:48.400  finish

    Applicator changes
             time  machine  end    from   to
      0:00:10.000        1  left   -      flag
      0:00:10.000        2  right  -      ring
      0:01:22.100        2  left   -      spade
      0:02:22.100        2  right  ring   pin
      0:03:34.200        2  left   spade  flag
      0:04:46.300        2  left   flag   ring

    Reels (mm)
      reel  color  gauge  start   cuts  lead-ins  leftover
      R1    red    1      50000  31000       200     18800
      B1    black  1      50000   3000       300     46700

    Not supplied
      none

    Cut 5 of 5 wires in 5 batches, in 0:05:48.400.

    """

  with_tool(() => {
    expect plan(thick_reels, cut_list, "--machines 2 {round_times}", crib: crib)
      == CommandResult { stdout }
  })
}

test "what one machine returns can set several going, in order of their numbers" with scenarios {
  crib = "{crib_header}flag,1\npin,1\nring,1\nspade,1\n"
  cut_list = """
    order,color,gauge,length_mm,left_applicator,right_applicator
    jumper,red,1,1000,none,none
    jumper,black,1,1000,none,none
    door,red,1,1000,flag,pin
    door,red,1,1000,pin,ring
    door,red,1,1000,spade,flag
    """

  with_tool(() => {
    result = plan(thick_reels, cut_list, "--machines 3 {round_times}", crib: crib)
    timelines = result.stdout.split_text("\n\n").list()
    waits = "0:00:12.100  wait for applicators\n  0:02:12.100  take batch"
    expect timelines[0].contains("{waits} 4:") and timelines[1].contains("{waits} 5:")
    expect timelines[2].ends_with("0:02:12.100  return right applicator pin\n  0:02:12.100  finish")
  })
}

test "a batch that pulls no reel gives its applicators back, and a machine that only waits is idle"
    with scenarios {
  crib = "{crib_header}flag,1\npin,1\nring,1\nspade,1\n"
  cut_list = """
    order,color,gauge,length_mm,left_applicator,right_applicator
    door,green,1,1000,flag,ring
    door,red,1,1000,pin,ring
    dash,black,1,1000,spade,ring
    """

  stdout = """
    Machine 1
      0:00:00.000  take batch 1: 1 wire of green 1, applicators flag / ring
      0:00:00.000  skip door #1, 1000 mm: no reel can supply it
      0:00:00.000  take batch 2: 1 wire of red 1, applicators pin / ring
      0:00:00.000  pull reel R1
      0:00:10.000  fit left applicator pin
      0:01:10.000  fit right applicator ring
      0:02:10.000  feed a lead-in of 100 mm from R1
      0:02:10.100  cut door #2, 1000 mm from R1
      0:02:12.100  take batch 3: 1 wire of black 1, applicators spade / ring
      0:02:12.100  pull reel B1
      0:02:22.100  change left applicator from pin to spade
      0:03:22.100  feed a lead-in of 100 mm from B1
      0:03:22.200  cut dash #1, 1000 mm from B1
      0:03:24.200  finish

    Machine 2
      idle

    Applicator changes
             time  machine  end    from  to
      0:00:10.000        1  left   -     pin
      0:01:10.000        1  right  -     ring
      0:02:22.100        1  left   pin   spade

    Reels (mm)
      reel  color  gauge  start  cuts  lead-ins  leftover
      R1    red    1      50000  1000       100     48900
      B1    black  1      50000  1000       100     48900

    Not supplied
      wire     color  gauge    mm  why
      door #1  green  1      1000  not in the rack

    Cut 2 of 3 wires in 3 batches, in 0:03:24.200.

    """

  with_tool(() => {
    expect plan(thick_reels, cut_list, "--machines 2 {round_times}", crib: crib)
      == CommandResult { exit_code: 1, stdout }
  })
}

test "no machine takes a batch that needs more of an applicator than the shop owns" with scenarios {
  crib = "{crib_header}ring,1\nflag,0\n"
  cut_list = """
    order,color,gauge,length_mm,left_applicator,right_applicator,quantity
    door,red,1,1000,ring,ring,2
    door,red,1,1000,ring,none,1
    dash,green,1,500,tab,flag,1
    dash,black,1,500,none,Ring,1
    lamp,black,1,500,none,none,1
    """

  stdout = """
    Machine 1
      0:00:00.000  take batch 2: 1 wire of black 1, applicators none / none
      0:00:00.000  pull reel B1
      0:00:10.000  feed a lead-in of 100 mm from B1
      0:00:10.100  cut lamp #1, 500 mm from B1
      0:00:11.600  take batch 3: 1 wire of red 1, applicators ring / none
      0:00:11.600  pull reel R1
      0:00:21.600  fit left applicator ring
      0:01:21.600  feed a lead-in of 100 mm from R1
      0:01:21.700  cut door #3, 1000 mm from R1
      0:01:23.700  finish

    Applicator changes
             time  machine  end   from  to
      0:00:21.600        1  left  -     ring

    Reels (mm)
      reel  color  gauge  start  cuts  lead-ins  leftover
      R1    red    1      50000  1000       100     48900
      B1    black  1      50000   500       100     49400

    Not supplied
      wire     color  gauge    mm  why
      dash #1  green  1       500  too few of applicator tab
      dash #2  black  1       500  too few of applicator Ring
      door #1  red    1      1000  too few of applicator ring
      door #2  red    1      1000  too few of applicator ring

    Cut 2 of 6 wires in 5 batches, in 0:01:23.700.

    """

  with_tool(() => {
    expect plan(thick_reels, cut_list, "--machines 1 {round_times}", crib: crib)
      == CommandResult { exit_code: 1, stdout }
  })
}

test "a crib that lists nothing isn't the same as no crib" with scenarios {
  with_tool(() => {
    result = plan(thick_reels, two_wires, "--machines 1 {round_times}", crib: crib_header)
    expect result.exit_code == 1 and result.stdout.starts_with("Machine 1\n  idle\n")
    expect result.stdout.ends_with("Cut 0 of 2 wires in 2 batches, in 0:00:00.000.\n")
  })
}
