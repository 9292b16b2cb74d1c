// How the files are read or refused, as seen in the report or the message.
import server/scenarios { CommandResult, run_command }
import ../main {
  crib_header, fitted_header, long_reel, order_header, plan, reel_header, refusal, round_times,
  thick_reels, thin_reels, two_wires, with_tool,
}

test "a wire is cut from a reel whose color and gauge read the same as its own" with scenarios {
  stock = each("grün\u{a0},20 AWG", "grün,20\u{a0}AWG", "gru\u{308}n,20 AWG")
  with_tool(() => {
    result = plan("{reel_header}R1,grün,20 AWG,3000\n", "{order_header}H1,{stock},1000,A,B\n")
    expect result.exit_code == 0 and result.stdout.contains("cut H1 #1, 1000 mm from R1\n")
  })
}

test "a gauge is matched, batched, sorted and printed without the zeros at its end" with scenarios {
  rack = """
    reel,color,gauge,length_mm,Qty
    R1,red,1,5000,4
    R2,red,0.50,5000,4
    R3,red,10.0,5000,4
    R4,red,00,5000,4
    """

  cut_list = """
    order,color,gauge,length_mm,left_applicator,right_applicator
    1.0,red,1.0,1000,ring,ring
    1.0,red,1.00,600,ring,ring
    1.0,red,0.5,800,ring,ring
    1.0,red,10,400,ring,ring
    1.0,red,0,200,ring,ring
    """

  stdout = """
    Machine 1
      0:00:00.000  take batch 1: 1 wire of red 0, applicators ring / ring
      0:00:00.000  skip 1.0 #5, 200 mm: no reel can supply it
      0:00:00.000  take batch 2: 1 wire of red 0.5, applicators ring / ring
      0:00:00.000  pull reel R2
      0:00:45.000  fit left applicator ring
      0:02:45.000  fit right applicator ring
      0:04:45.000  feed a lead-in of 150 mm from R2
      0:04:45.075  cut 1.0 #3, 800 mm from R2
      0:04:45.975  take batch 3: 2 wires of red 1, applicators ring / ring
      0:04:45.975  pull reel R1
      0:05:30.975  feed a lead-in of 150 mm from R1
      0:05:31.050  cut 1.0 #1, 1000 mm from R1
      0:05:32.050  cut 1.0 #2, 600 mm from R1
      0:05:32.850  take batch 4: 1 wire of red 10, applicators ring / ring
      0:05:32.850  pull reel R3
      0:06:17.850  feed a lead-in of 150 mm from R3
      0:06:17.925  cut 1.0 #4, 400 mm from R3
      0:06:18.625  finish

    Applicator changes
             time  machine  end    from  to
      0:00:45.000        1  left   -     ring
      0:02:45.000        1  right  -     ring

    Reels (mm)
      reel  color  gauge  start  cuts  lead-ins  leftover
      R1    red    1       5000  1600       150      3250
      R2    red    0.5     5000   800       150      4050
      R3    red    10      5000   400       150      4450
      R4    red    00      5000     0         0      5000

    Not supplied
      wire    color  gauge   mm  why
      1.0 #5  red    0      200  not in the rack

    Cut 4 of 5 wires in 4 batches, in 0:06:18.625.

    """

  with_tool(() => {
    expect plan(rack, cut_list, "--machines 1") == CommandResult { exit_code: 1, stdout }
  })
}

test "blank rows are skipped in all four files, above the header too" with scenarios {
  rack = ",,,\n{long_reel} \n"
  rows = ",,\ndoor,red,1,1000,ring,spade,2\n , , , , , , \n,,,,,,,,,\n"
  cut_list = ",,,,,,\n\n{order_header.trim()},quantity\n{rows}"
  crib = ",\n{crib_header}ring,1\n\t\nspade,1\n"
  fitted = " \n{fitted_header},\n1,ring,none\n"
  stdout = """
    Machine 1
      0:00:00.000  take batch 1: 2 wires of red 1, applicators ring / spade
      0:00:00.000  pull reel R1
      0:00:10.000  fit right applicator spade
      0:01:10.000  feed a lead-in of 100 mm from R1
      0:01:10.100  cut door #1, 1000 mm from R1
      0:01:12.100  cut door #2, 1000 mm from R1
      0:01:14.100  finish

    Applicator changes
             time  machine  end    from  to
      0:00:10.000        1  right  -     spade

    Reels (mm)
      reel  color  gauge   start  cuts  lead-ins  leftover
      R1    red    1      100000  2000       100     97900

    Not supplied
      none

    Cut 2 of 2 wires in 1 batch, in 0:01:14.100.

    """

  with_tool(() => {
    expect plan(rack, cut_list, "--machines 1 {round_times}", crib: crib, fitted: fitted)
      == CommandResult { stdout }
  })
}

test "a message's line counts the blank rows above it" with scenarios {
  door = "door,red,1,1000,ring,spade"
  with_tool(() => {
    expect plan(long_reel, ",,,,,\n{order_header}{door}\n,,\ndash,red,1,long,ring,spade\n")
      == refusal("orders: length_mm: must be a whole number, on line 5")
    expect plan(long_reel, ",,,,,,\n{order_header.trim()},Q\u{ad}ty\n{door},50\n")
      == refusal("orders: quantity: retype the heading Qty as just quantity, on line 2")
  })
}

test "a repeated column is refused on the header's line, below any blank rows" with scenarios {
  cut_list = ",,\n\n{order_header.trim()}, color\ndoor,red,1,900,ring,spade,blue\n"
  with_tool(() => {
    expect plan(long_reel, cut_list)
      == refusal("orders: color: two columns have this name, on line 3")
  })
}

test "an order between two ditto marks refuses the run" with scenarios {
  cut_list = """
    order,color,gauge,length_mm,left_applicator,right_applicator,note
    door,red,1,1000,ring,spade,rush
    dash,red,1,900,ring,spade,"
    roof,red,1,800,ring,spade,"

    """

  with_tool(() => {
    expect plan(long_reel, cut_list)
      == refusal("orders: quotes join lines that look like separate rows, starting on line 3")
  })
}

test "a bad row is named ahead of a later quote that isn't closed" with scenarios {
  cut_list = """
    order,color,gauge,length_mm,left_applicator,right_applicator,note
    door,red,1,900,ring,spade,rush
    dash,red,1,0,ring,spade,
    door,red,1,900,ring,spade,"open

    """

  with_tool(() => {
    expect plan(long_reel, cut_list) == refusal("orders: length_mm: must be at least 1, on line 3")
  })
}

test "a note of two lines is read, even if the second has nearly a row's commas" with scenarios {
  cut_list = """
    \u{feff}quantity,order,color,gauge,length_mm,left_applicator,right_applicator,note
    2,door,red,1,1000,ring,spade,"rush
    pins 1, 2, 3, 4, 5, 6, 7"
    1,roof,red,1,800,ring,spade,

    """

  stdout = """
    Machine 1
      0:00:00.000  take batch 1: 3 wires of red 1, applicators ring / spade
      0:00:00.000  pull reel R1
      0:00:10.000  fit left applicator ring
      0:01:10.000  fit right applicator spade
      0:02:10.000  feed a lead-in of 100 mm from R1
      0:02:10.100  cut door #1, 1000 mm from R1
      0:02:12.100  cut door #2, 1000 mm from R1
      0:02:14.100  cut roof #1, 800 mm from R1
      0:02:15.900  finish

    Applicator changes
             time  machine  end    from  to
      0:00:10.000        1  left   -     ring
      0:01:10.000        1  right  -     spade

    Reels (mm)
      reel  color  gauge   start  cuts  lead-ins  leftover
      R1    red    1      100000  2800       100     97100

    Not supplied
      none

    Cut 3 of 3 wires in 1 batch, in 0:02:15.900.

    """

  with_tool(() => {
    expect plan(long_reel, cut_list, "--machines 1 {round_times}") == CommandResult { stdout }
  })
}

test "a bad crib is refused with 2, and nothing is printed" with scenarios {
  cut_list = "{order_header}door,red,1,1000,ring,none\n"
  (rows, problem) = each(
    ("ring,1\nnone,2\n", "applicator none means a bare end, and can't be listed"),
    ("ring,1\nspade,1\nspade,2\n", "applicator spade is listed twice"),
  )

  with_tool(() => {
    expect plan(thick_reels, cut_list, "--machines 2 {round_times}", crib: crib_header + rows)
      == refusal("crib: {problem}")
    expect run_command("reels orders --crib x") == refusal("x: no such file or folder")
  })
}

test "a bad fitted file is refused with 2, and nothing is printed" with scenarios {
  cut_list = "{order_header}door,red,0.5,900,ring,spade\n"
  (rows, machines, problem) = each(
    ("17,ring,spade\n17,ring,spade\n", 20, "machine 17 is listed twice"),
    ("1,ring,spade\n41,pin,none\n", 3, "there's no machine 41, as --machines is 3"),
    ("1,ring,\n", 1, "right_applicator: can't be blank, on line 2"),
  )

  options = "--machines {machines} {round_times}"
  with_tool(() => {
    expect plan(thin_reels, cut_list, options, fitted: fitted_header + rows)
      == refusal("fitted: {problem}")
    expect run_command("reels orders --fitted x") == refusal("x: no such file or folder")
  })
}

test "a machine with a number of 20 digits is named" with scenarios {
  fitted = "{fitted_header}99999999999999999999,ring,spade\n"
  with_tool(() => {
    expect plan(thin_reels, two_wires, "--machines 3 {round_times}", fitted: fitted)
      == refusal("fitted: there's no machine 99999999999999999999, as --machines is 3")
  })
}

test "a run is refused if more of an applicator are fitted than the crib lists" with scenarios {
  cut_list = "{order_header}door,red,0.5,900,ring,spade\n"
  (crib, fitted) = ("{crib_header}ring,1", "{fitted_header}1,ring,none\n3,none,ring\n")
  with_tool(() => {
    expect plan(thin_reels, cut_list, round_times, crib: crib, fitted: fitted)
      == refusal("fitted: applicator ring is on 2 presses, but the crib lists 1")
  })
}

test "an applicator that's fitted too often refuses the run, even if no order needs it"
    with scenarios {
  cut_list = "{order_header}door,red,1,900,ring,spade\n"
  crib = "{crib_header}ring,1\nspade,1\nflag,1\n"
  fitted = "{fitted_header}1,flag,none\n3,none,flag\n"
  with_tool(() => {
    expect plan(long_reel, cut_list, crib: crib, fitted: fitted)
      == refusal("fitted: applicator flag is on 2 presses, but the crib lists 1")
  })
}
