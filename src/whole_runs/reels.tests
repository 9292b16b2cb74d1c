// How the machines share the reels.
import server/scenarios
import ../main { order_header, plan, reel_header, short_reel, two_wires, with_tool }

test "when two machines want a reel's last length, the first gets it and the exit code is 1"
    with scenarios {
  with_tool(() => {
    result = plan(short_reel, two_wires, "--lead-in 1000")
    expect result.exit_code == 1 and result.stderr == ""
    expect result.stdout.contains("R1    red    0.5     3000  1000      1000      1000\n")
    expect result.stdout.contains("H2 #1  red    0.5    500  no reel has enough left\n")
  })
}

test "an empty rack supplies nothing, and no orders are no trouble" with scenarios {
  with_tool(() => {
    short = plan(reel_header, two_wires)
    expect short.exit_code == 1 and short.stdout.contains("Cut 0 of 2 wires")
    idle = plan(each(short_reel, reel_header), order_header)
    expect idle.exit_code == 0 and idle.stdout.contains("Cut 0 of 0 wires")
  })
}

test "the largest numbers don't overflow" with scenarios {
  largest = Int.max_value()
  rack = "{reel_header}R1,r,1,{largest}\nR2,r,1,{largest}\n"
  cut_list = order_header + "H1,r,1,{largest},A,B\n".repeat(2)
  times = "--feed-speed 1 --cut-time 0s --reel-change 0s --applicator-change 0s"
  with_tool(() => {
    result = plan(rack, cut_list, "--machines {largest} --lead-in 0 {times}")
    expect result.exit_code == 0
    expect result.stdout.contains("Machines 2 to {largest}\n  idle\n")
    expect result.stdout.ends_with("in 5124095576030431:00:14.000.\n")
  })
}
