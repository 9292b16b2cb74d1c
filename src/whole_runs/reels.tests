// How the machines share the reels.
import server/scenarios { CommandResult }
import ../main { order_header, plan, reel_header, round_times, short_reel, two_wires, with_tool }

test "when two machines want a reel's last length, the first gets it and the exit code is 1"
    with scenarios {
  with_tool(() => {
    result = plan(short_reel, two_wires, "--lead-in 1000")
    expect result.exit_code == 1 and result.stderr == ""
    expect result.stdout.contains("R1    red    0.5     3000  1000      1000      1000\n")
    expect result.stdout.contains("H2 #1  red    0.5    500  no reel has enough left\n")
  })
}

test "two machines draw from one reel at once, and each feeds its own lead-in" with scenarios {
  rack = "{reel_header}R1,red,1,3300\n"
  cut_list = """
    order,color,gauge,length_mm,left_applicator,right_applicator,quantity
    door,red,1,1000,ring,none,2
    dash,red,1,1000,pin,none,2
    """

  stdout = """
    Machine 1
      0:00:00.000  take batch 1: 2 wires of red 1, applicators pin / none
      0:00:00.000  pull reel R1
      0:00:10.000  fit left applicator pin
      0:01:10.000  feed a lead-in of 100 mm from R1
      0:01:10.100  cut dash #1, 1000 mm from R1
      0:01:12.100  cut dash #2, 1000 mm from R1
      0:01:14.100  finish

    Machine 2
      0:00:00.000  take batch 2: 2 wires of red 1, applicators ring / none
      0:00:00.000  pull reel R1
      0:00:10.000  fit left applicator ring
      0:01:10.000  feed a lead-in of 100 mm from R1
      0:01:10.100  cut door #1, 1000 mm from R1
      0:01:12.100  skip door #2, 1000 mm: no reel can supply it
      0:01:12.100  finish

    Applicator changes
             time  machine  end   from  to
      0:00:10.000        1  left  -     pin
      0:00:10.000        2  left  -     ring

    Reels (mm)
      reel  color  gauge  start  cuts  lead-ins  leftover
      R1    red    1       3300  3000       200       100

    Not supplied
      wire     color  gauge    mm  why
      door #2  red    1      1000  no reel has enough left

    Cut 3 of 4 wires in 2 batches, in 0:01:14.100.

    """

  with_tool(() => {
    expect plan(rack, cut_list, "--machines 2 {round_times}")
      == CommandResult { exit_code: 1, stdout }
  })
}

test "a machine pulls the first free reel that will do, even one that it left" with scenarios {
  rack = "{reel_header}R1,red,1,1500\nR2,red,1,2000\nR3,red,1,1100\n"
  cut_list = """
    order,color,gauge,length_mm,left_applicator,right_applicator
    door,red,1,1000,none,none
    door,red,1,1000,none,none
    door,red,1,200,none,none
    dash,red,1,1700,ring,none
    """

  stdout = """
    Machine 1
      0:00:00.000  take batch 1: 3 wires of red 1, applicators none / none
      0:00:00.000  pull reel R1
      0:00:10.000  feed a lead-in of 100 mm from R1
      0:00:10.034  cut door #1, 1000 mm from R1
      0:00:11.368  pull reel R3
      0:00:21.368  feed a lead-in of 100 mm from R3
      0:00:21.402  cut door #2, 1000 mm from R3
      0:00:22.736  pull reel R1
      0:00:32.736  feed a lead-in of 100 mm from R1
      0:00:32.770  cut door #3, 200 mm from R1
      0:00:33.837  finish

    Machine 2
      0:00:00.000  take batch 2: 1 wire of red 1, applicators ring / none
      0:00:00.000  pull reel R2
      0:00:10.000  fit left applicator ring
      0:01:10.000  feed a lead-in of 100 mm from R2
      0:01:10.034  cut dash #1, 1700 mm from R2
      0:01:11.601  finish

    Applicator changes
             time  machine  end   from  to
      0:00:10.000        2  left  -     ring

    Reels (mm)
      reel  color  gauge  start  cuts  lead-ins  leftover
      R1    red    1       1500  1200       200       100
      R2    red    1       2000  1700       100       200
      R3    red    1       1100  1000       100         0

    Not supplied
      none

    Cut 4 of 4 wires in 2 batches, in 0:01:11.601.

    """

  // At this speed, the times of the feeds are rounded up.
  times = "--feed-speed 3000 --cut-time 1s --reel-change 10s --applicator-change 1m"
  with_tool(() => {
    expect plan(rack, cut_list, "--machines 2 --lead-in 100 {times}") == CommandResult { stdout }
  })
}

test "an empty rack supplies nothing, and no orders are no trouble" with scenarios {
  with_tool(() => {
    short = plan(reel_header, two_wires)
    expect short.exit_code == 1 and short.stdout.contains("Cut 0 of 2 wires")
    idle = plan(each(short_reel, reel_header), order_header)
    expect idle.exit_code == 0 and idle.stdout.contains("Cut 0 of 0 wires")
  })
}

test "with no orders, the machines share a heading, and an empty reel is listed" with scenarios {
  stdout = """
    Machines 1 to 3
      idle

    Applicator changes
      none

    Reels (mm)
      reel  color  gauge  start  cuts  lead-ins  leftover
      R1    red    1          0     0         0         0

    Not supplied
      none

    Cut 0 of 0 wires in 0 batches, in 0:00:00.000.

    """

  with_tool(() => {
    expect plan("{reel_header}R1,red,1,0\n", order_header) == CommandResult { stdout }
  })
}

test "the largest numbers don't overflow" with scenarios {
  largest = Int.max_value()
  rack = "{reel_header}R1,r,1,{largest}\nR2,r,1,{largest}\n"
  cut_list = order_header + "H1,r,1,{largest},A,B\n".repeat(2)
  times = "--feed-speed 1 --cut-time 0s --reel-change 0s --applicator-change 0s"
  with_tool(() => {
    result = plan(rack, cut_list, "--machines {largest} --lead-in 0 {times}")
    expect result.exit_code == 0
    expect result.stdout.contains("Machines 2 to {largest}\n  idle\n")
    expect result.stdout.ends_with("in 5124095576030431:00:14.000.\n")
  })
}
