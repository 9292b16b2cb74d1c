// Wires that have no applicator at an end.
import server/scenarios { CommandResult }
import ../main { order_header, plan, short_reel, with_tool }

test "a bare end leaves its press as it is" with scenarios {
  rack = """
    reel,color,gauge,length_mm
    R1,red,0.5,10000
    """

  cut_list = """
    order,color,gauge,length_mm,left_applicator,right_applicator
    door,red,0.5,1000,ring,none
    door,red,0.5,1000,ring,spade
    door,red,0.5,1000,pin,spade
    door,red,0.5,1000,none,none
    door,red,0.5,1000,tab,none
    door,red,0.5,1000,tab,ring
    """

  stdout = """
    Machine 1
      0:00:00.000  take batch 1: 1 wire of red 0.5, applicators none / none
      0:00:00.000  pull reel R1
      0:00:45.000  feed a lead-in of 150 mm from R1
      0:00:45.075  cut door #4, 1000 mm from R1
      0:00:46.075  take batch 2: 1 wire of red 0.5, applicators pin / spade
      0:00:46.075  pull reel R1
      0:01:31.075  fit left applicator pin
      0:03:31.075  fit right applicator spade
      0:05:31.075  feed a lead-in of 150 mm from R1
      0:05:31.150  cut door #3, 1000 mm from R1
      0:05:32.150  take batch 3: 1 wire of red 0.5, applicators ring / none
      0:05:32.150  pull reel R1
      0:06:17.150  change left applicator from pin to ring
      0:08:17.150  feed a lead-in of 150 mm from R1
      0:08:17.225  cut door #1, 1000 mm from R1
      0:08:18.225  take batch 4: 1 wire of red 0.5, applicators ring / spade
      0:08:18.225  pull reel R1
      0:09:03.225  feed a lead-in of 150 mm from R1
      0:09:03.300  cut door #2, 1000 mm from R1
      0:09:04.300  take batch 5: 1 wire of red 0.5, applicators tab / none
      0:09:04.300  pull reel R1
      0:09:49.300  change left applicator from ring to tab
      0:11:49.300  feed a lead-in of 150 mm from R1
      0:11:49.375  cut door #5, 1000 mm from R1
      0:11:50.375  take batch 6: 1 wire of red 0.5, applicators tab / ring
      0:11:50.375  pull reel R1
      0:12:35.375  change right applicator from spade to ring
      0:14:35.375  feed a lead-in of 150 mm from R1
      0:14:35.450  cut door #6, 1000 mm from R1
      0:14:36.450  finish

    Applicator changes
             time  machine  end    from   to
      0:01:31.075        1  left   -      pin
      0:03:31.075        1  right  -      spade
      0:06:17.150        1  left   pin    ring
      0:09:49.300        1  left   ring   tab
      0:12:35.375        1  right  spade  ring

    Reels (mm)
      reel  color  gauge  start  cuts  lead-ins  leftover
      R1    red    0.5    10000  6000       900      3100

    Not supplied
      none

    Cut 6 of 6 wires in 6 batches, in 0:14:36.450.

    """

  with_tool(() => {
    expect plan(rack, cut_list, "--machines 1") == CommandResult { stdout }
  })
}

test "jumpers with two bare ends are cut on a machine with no applicators" with scenarios {
  rack = """
    reel,color,gauge,length_mm
    B1,black,1.50,3000
    """

  cut_list = """
    quantity,order,color,gauge,length_mm,left_applicator,right_applicator
    2,jumper,black,1.5,500,none,none
    """

  stdout = """
    Machine 1
      0:00:00.000  take batch 1: 2 wires of black 1.5, applicators none / none
      0:00:00.000  pull reel B1
      0:00:45.000  feed a lead-in of 150 mm from B1
      0:00:45.075  cut jumper #1, 500 mm from B1
      0:00:45.825  cut jumper #2, 500 mm from B1
      0:00:46.575  finish

    Machine 2
      idle

    Applicator changes
      none

    Reels (mm)
      reel  color  gauge  start  cuts  lead-ins  leftover
      B1    black  1.5     3000  1000       150      1850

    Not supplied
      none

    Cut 2 of 2 wires in 1 batch, in 0:00:46.575.

    """

  with_tool(() => {
    expect plan(rack, cut_list, "--machines 2") == CommandResult { stdout }
  })
}

test "only none, spelled just so, is a bare end" with scenarios {
  other = each("None", "NONE", "none.", "-")
  with_tool(() => {
    result = plan(short_reel, "{order_header}H1,red,0.5,1000, none\u{a0},{other}\n")
    expect result.stdout.contains("fit right applicator {other}\n")
    expect not result.stdout.contains("fit left")
  })
}
