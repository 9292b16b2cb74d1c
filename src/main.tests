// These tests run the real main on a simulated machine.
import server/scenarios { CommandResult, run_command, start_command, write_file }
import shop/samples { Few, SampleWire }

const reel_header = "reel,color,gauge,length_mm\n"
const order_header = "order,color,gauge,length_mm,left_applicator,right_applicator\n"
const crib_header = "applicator,count\n"
const fitted_header = "machine,left_applicator,right_applicator\n"

const short_reel = "{reel_header}R1,red,0.5,3000\n"
const long_reel = "{reel_header}R1,red,1,100000\n"
const thick_reels = "{reel_header}R1,red,1,50000\nB1,black,1,50000\n"
const thin_reels = "{reel_header}R1,red,0.5,9000\nB1,black,0.5,9000\n"
const two_wires = "{order_header}H1,red,0.5,1000,A,B\nH2,red,0.5,500,A,C\n"

// With these options, a timeline is easy to work out by hand.
const round_times =
  "--lead-in 100 --feed-speed 1000 --cut-time 1s --reel-change 10s --applicator-change 1m"

// The disk starts with the files reels and orders.
fn with_tool(scene: fn()) {
  scenarios.run(
    main,
    autostart: false,
    files: [("reels", short_reel), ("orders", two_wires)],
    scene,
  )
}

// Runs the tool on files with these contents, each of which includes its header.
fn plan(
  reels: Str,
  orders: Str,
  options: Str = "",
  crib: Str? = none,
  fitted: Str? = none,
) -> CommandResult {
  write_file("reels", reels)
  write_file("orders", orders)
  var command = "reels orders {options}"
  for (name, file) in [("crib", crib), ("fitted", fitted)] {
    contents = file else continue
    write_file(name, contents)
    command.add(" --{name} {name}")
  }

  run_command(command)
}

fn refusal(message: Str) -> CommandResult {
  CommandResult { exit_code: 2, stderr: "reelcut: {message}\n" }
}

test "every option reaches the shift" with scenarios {
  times = "--feed-speed 100 --cut-time 2s --reel-change 30s --applicator-change 1m"
  stdout = """
    Machine 1
      0:00:00.000  take batch 1: 1 wire of red 0.5, applicators A / B
      0:00:00.000  pull reel R1
      0:00:30.000  fit left applicator A
      0:01:30.000  fit right applicator B
      0:02:30.000  feed a lead-in of 50 mm from R1
      0:02:30.500  cut H1 #1, 1000 mm from R1
      0:02:42.500  take batch 2: 1 wire of red 0.5, applicators A / C
      0:02:42.500  pull reel R1
      0:03:12.500  change right applicator from B to C
      0:04:12.500  feed a lead-in of 50 mm from R1
      0:04:13.000  cut H2 #1, 500 mm from R1
      0:04:20.000  finish

    Applicator changes
             time  machine  end    from  to
      0:00:30.000        1  left   -     A
      0:01:30.000        1  right  -     B
      0:03:12.500        1  right  B     C

    Reels (mm)
      reel  color  gauge  start  cuts  lead-ins  leftover
      R1    red    0.5     3000  1500       100      1400

    Not supplied
      none

    Cut 2 of 2 wires in 2 batches, in 0:04:20.000.

    """

  with_tool(() => {
    expect run_command("reels orders --machines 1 --lead-in 50 {times}") == CommandResult { stdout }
  })
}

test "an option that's left out has the default that README.md gives" with scenarios {
  defaults = "--machines 3 --lead-in 150 --feed-speed 2000"
  times = "--cut-time 500ms --reel-change 45s --applicator-change 2m"
  with_tool(() => {
    result = run_command("reels orders")
    expect result == run_command("reels orders {defaults} {times}")
    expect result.stdout.contains("Machine 3\n  idle\n")
    expect result.stdout.ends_with("Cut 2 of 2 wires in 2 batches, in 0:04:46.075.\n")
  })
}

test "when two machines want a reel's last length, the first gets it and the exit code is 1"
    with scenarios {
  with_tool(() => {
    result = run_command("reels orders --lead-in 1000")
    expect result.exit_code == 1 and result.stderr == ""
    expect result.stdout.contains("R1    red    0.5     3000  1000      1000      1000\n")
    expect result.stdout.contains("H2 #1  red    0.5    500  no reel has enough left\n")
  })
}

test "an empty rack supplies nothing, and no orders are no trouble" with scenarios {
  with_tool(() => {
    short = plan(reel_header, two_wires)
    expect short.exit_code == 1 and short.stdout.contains("Cut 0 of 2 wires")
    idle = plan(each(short_reel, reel_header), order_header)
    expect idle.exit_code == 0 and idle.stdout.contains("Cut 0 of 0 wires")
  })
}

test "the largest numbers don't overflow" with scenarios {
  largest = Int.max_value()
  rack = "{reel_header}R1,r,1,{largest}\nR2,r,1,{largest}\n"
  cut_list = order_header + "H1,r,1,{largest},A,B\n".repeat(2)
  times = "--feed-speed 1 --cut-time 0s --reel-change 0s --applicator-change 0s"
  with_tool(() => {
    result = plan(rack, cut_list, "--machines {largest} --lead-in 0 {times}")
    expect result.exit_code == 0
    expect result.stdout.contains("Machines 2 to {largest}\n  idle\n")
    expect result.stdout.ends_with("in 5124095576030431:00:14.000.\n")
  })
}

test "a bad file or option is refused with 2, and nothing is printed" with scenarios {
  with_tool(() => {
    write_file("bad", "{two_wires}H3,red,0.5,0,A,B\n")
    expect run_command("reels bad") == refusal("bad: length_mm: must be at least 1, on line 4")
    expect run_command("x orders") == refusal("x: no such file or folder")
    expect run_command("reels orders --machines 0")
      == refusal("--machines: must be at least 1 (see --help)")
    expect run_command("reels orders --feed-speed 0")
      == refusal("--feed-speed: must be at least 1 (see --help)")
    expect run_command("reels orders --lead-in -1")
      == refusal("--lead-in: can't be negative (see --help)")
    expect run_command("reels orders --cut-time 10us")
      == refusal("--cut-time: must be whole milliseconds (see --help)")
  })
}

test "a reader that goes away ends the tool with 141" with scenarios {
  with_tool(() => {
    process = start_command("reels orders")
    process.close_output()
    expect process.wait_for_exit(1m) == 141
  })
}

test "a wire is cut from a reel whose color and gauge read the same as its own" with scenarios {
  stock = each("grün\u{a0},20 AWG", "grün,20\u{a0}AWG", "gru\u{308}n,20 AWG")
  with_tool(() => {
    result = plan("{reel_header}R1,grün,20 AWG,3000\n", "{order_header}H1,{stock},1000,A,B\n")
    expect result.exit_code == 0 and result.stdout.contains("cut H1 #1, 1000 mm from R1\n")
  })
}

test "a row counts as many wires as its quantity" with scenarios {
  rack = """
    reel,color,gauge,length_mm
    R1,red,0.5,4000
    """

  cut_list = """
    order,color,gauge,length_mm,left_applicator,right_applicator,quantity
    door,red,0.5,1000,ring,spade,2
    door,blue,0.5,700,ring,spade,0
    dash,red,0.5,400,ring,spade,1.0
    door,red,0.5,600,ring,spade,3
    """

  stdout = """
    Machine 1
      0:00:00.000  take batch 1: 6 wires of red 0.5, applicators ring / spade
      0:00:00.000  pull reel R1
      0:00:45.000  fit left applicator ring
      0:02:45.000  fit right applicator spade
      0:04:45.000  feed a lead-in of 150 mm from R1
      0:04:45.075  cut door #1, 1000 mm from R1
      0:04:46.075  cut door #2, 1000 mm from R1
      0:04:47.075  cut dash #1, 400 mm from R1
      0:04:47.775  cut door #3, 600 mm from R1
      0:04:48.575  cut door #4, 600 mm from R1
      0:04:49.375  skip door #5, 600 mm: no reel can supply it
      0:04:49.375  finish

    Applicator changes
             time  machine  end    from  to
      0:00:45.000        1  left   -     ring
      0:02:45.000        1  right  -     spade

    Reels (mm)
      reel  color  gauge  start  cuts  lead-ins  leftover
      R1    red    0.5     4000  3600       150       250

    Not supplied
      wire     color  gauge   mm  why
      door #5  red    0.5    600  no reel has enough left

    Cut 5 of 6 wires in 1 batch, in 0:04:49.375.

    """

  with_tool(() => {
    expect plan(rack, cut_list, "--machines 1") == CommandResult { exit_code: 1, stdout }
  })
}

type Order = door | dash
data SampleRow { order: Order, wire: SampleWire, quantity: Few }

test "a file with quantities gives just what it would with its rows written out" (
  rows: List<SampleRow>,
  more_machines: Few,
) with scenarios {
  var counted = "quantity,{order_header}", written_out = "{order_header}"
  for row in rows {
    wire = row.wire
    applicators = "{wire.left.label},{wire.right.label}"
    line = "{row.order},{wire.color},{wire.gauge},{wire.length * 50},{applicators}\n"
    counted.add("{row.quantity},{line}")
    written_out.add(line.repeat(row.quantity))
  }

  rack = "{reel_header}R1,red,thin,3000\nR2,red,thin,900\nB1,blue,thick,9000\n"
  with_tool(() => {
    result = plan(rack, counted, "--machines {more_machines + 1}")
    expect result == plan(rack, written_out, "--machines {more_machines + 1}")
    expect result.stdout.contains(" of {rows.sum(row => row.quantity).with_commas()} wire")
  })
}

test "a quantity that can't be used refuses the run, and the message says so" with scenarios {
  largest = Int.max_value()
  (heading, first, second) = each(
    ("quantity", "2", ""),
    ("quantity", "600000", "400001"),
    ("quantity", "{largest}", "{largest}"),
    ("QTY", "50", "1"),
    ("quantity,quantity", "2,2", "3,3"),
  )

  rows = "door,red,1,1000,ring,spade,{first}\ndash,red,1,1000,ring,spade,{second}\n"
  with_tool(() => {
    result = plan(long_reel, "{order_header.trim()},{heading}\n{rows}")
    expect result.exit_code == 2 and result.stdout == "" and result.stderr.contains("quantity")
  })
}

test "a gauge is matched, batched, sorted and printed without the zeros at its end" with scenarios {
  rack = """
    reel,color,gauge,length_mm,Qty
    R1,red,1,5000,4
    R2,red,0.50,5000,4
    R3,red,10.0,5000,4
    R4,red,00,5000,4
    """

  cut_list = """
    order,color,gauge,length_mm,left_applicator,right_applicator
    1.0,red,1.0,1000,ring,ring
    1.0,red,1.00,600,ring,ring
    1.0,red,0.5,800,ring,ring
    1.0,red,10,400,ring,ring
    1.0,red,0,200,ring,ring
    """

  stdout = """
    Machine 1
      0:00:00.000  take batch 1: 1 wire of red 0, applicators ring / ring
      0:00:00.000  skip 1.0 #5, 200 mm: no reel can supply it
      0:00:00.000  take batch 2: 1 wire of red 0.5, applicators ring / ring
      0:00:00.000  pull reel R2
      0:00:45.000  fit left applicator ring
      0:02:45.000  fit right applicator ring
      0:04:45.000  feed a lead-in of 150 mm from R2
      0:04:45.075  cut 1.0 #3, 800 mm from R2
      0:04:45.975  take batch 3: 2 wires of red 1, applicators ring / ring
      0:04:45.975  pull reel R1
      0:05:30.975  feed a lead-in of 150 mm from R1
      0:05:31.050  cut 1.0 #1, 1000 mm from R1
      0:05:32.050  cut 1.0 #2, 600 mm from R1
      0:05:32.850  take batch 4: 1 wire of red 10, applicators ring / ring
      0:05:32.850  pull reel R3
      0:06:17.850  feed a lead-in of 150 mm from R3
      0:06:17.925  cut 1.0 #4, 400 mm from R3
      0:06:18.625  finish

    Applicator changes
             time  machine  end    from  to
      0:00:45.000        1  left   -     ring
      0:02:45.000        1  right  -     ring

    Reels (mm)
      reel  color  gauge  start  cuts  lead-ins  leftover
      R1    red    1       5000  1600       150      3250
      R2    red    0.5     5000   800       150      4050
      R3    red    10      5000   400       150      4450
      R4    red    00      5000     0         0      5000

    Not supplied
      wire    color  gauge   mm  why
      1.0 #5  red    0      200  not in the rack

    Cut 4 of 5 wires in 4 batches, in 0:06:18.625.

    """

  with_tool(() => {
    expect plan(rack, cut_list, "--machines 1") == CommandResult { exit_code: 1, stdout }
  })
}

test "a bare end leaves its press as it is" with scenarios {
  rack = """
    reel,color,gauge,length_mm
    R1,red,0.5,10000
    """

  cut_list = """
    order,color,gauge,length_mm,left_applicator,right_applicator
    door,red,0.5,1000,ring,none
    door,red,0.5,1000,ring,spade
    door,red,0.5,1000,pin,spade
    door,red,0.5,1000,none,none
    door,red,0.5,1000,tab,none
    door,red,0.5,1000,tab,ring
    """

  stdout = """
    Machine 1
      0:00:00.000  take batch 1: 1 wire of red 0.5, applicators none / none
      0:00:00.000  pull reel R1
      0:00:45.000  feed a lead-in of 150 mm from R1
      0:00:45.075  cut door #4, 1000 mm from R1
      0:00:46.075  take batch 2: 1 wire of red 0.5, applicators pin / spade
      0:00:46.075  pull reel R1
      0:01:31.075  fit left applicator pin
      0:03:31.075  fit right applicator spade
      0:05:31.075  feed a lead-in of 150 mm from R1
      0:05:31.150  cut door #3, 1000 mm from R1
      0:05:32.150  take batch 3: 1 wire of red 0.5, applicators ring / none
      0:05:32.150  pull reel R1
      0:06:17.150  change left applicator from pin to ring
      0:08:17.150  feed a lead-in of 150 mm from R1
      0:08:17.225  cut door #1, 1000 mm from R1
      0:08:18.225  take batch 4: 1 wire of red 0.5, applicators ring / spade
      0:08:18.225  pull reel R1
      0:09:03.225  feed a lead-in of 150 mm from R1
      0:09:03.300  cut door #2, 1000 mm from R1
      0:09:04.300  take batch 5: 1 wire of red 0.5, applicators tab / none
      0:09:04.300  pull reel R1
      0:09:49.300  change left applicator from ring to tab
      0:11:49.300  feed a lead-in of 150 mm from R1
      0:11:49.375  cut door #5, 1000 mm from R1
      0:11:50.375  take batch 6: 1 wire of red 0.5, applicators tab / ring
      0:11:50.375  pull reel R1
      0:12:35.375  change right applicator from spade to ring
      0:14:35.375  feed a lead-in of 150 mm from R1
      0:14:35.450  cut door #6, 1000 mm from R1
      0:14:36.450  finish

    Applicator changes
             time  machine  end    from   to
      0:01:31.075        1  left   -      pin
      0:03:31.075        1  right  -      spade
      0:06:17.150        1  left   pin    ring
      0:09:49.300        1  left   ring   tab
      0:12:35.375        1  right  spade  ring

    Reels (mm)
      reel  color  gauge  start  cuts  lead-ins  leftover
      R1    red    0.5    10000  6000       900      3100

    Not supplied
      none

    Cut 6 of 6 wires in 6 batches, in 0:14:36.450.

    """

  with_tool(() => {
    expect plan(rack, cut_list, "--machines 1") == CommandResult { stdout }
  })
}

test "jumpers with two bare ends are cut on a machine with no applicators" with scenarios {
  rack = """
    reel,color,gauge,length_mm
    B1,black,1.50,3000
    """

  cut_list = """
    quantity,order,color,gauge,length_mm,left_applicator,right_applicator
    2,jumper,black,1.5,500,none,none
    """

  stdout = """
    Machine 1
      0:00:00.000  take batch 1: 2 wires of black 1.5, applicators none / none
      0:00:00.000  pull reel B1
      0:00:45.000  feed a lead-in of 150 mm from B1
      0:00:45.075  cut jumper #1, 500 mm from B1
      0:00:45.825  cut jumper #2, 500 mm from B1
      0:00:46.575  finish

    Machine 2
      idle

    Applicator changes
      none

    Reels (mm)
      reel  color  gauge  start  cuts  lead-ins  leftover
      B1    black  1.5     3000  1000       150      1850

    Not supplied
      none

    Cut 2 of 2 wires in 1 batch, in 0:00:46.575.

    """

  with_tool(() => {
    expect plan(rack, cut_list, "--machines 2") == CommandResult { stdout }
  })
}

test "only none, spelled just so, is a bare end" with scenarios {
  other = each("None", "NONE", "none.", "-")
  with_tool(() => {
    result = plan(short_reel, "{order_header}H1,red,0.5,1000, none\u{a0},{other}\n")
    expect result.stdout.contains("fit right applicator {other}\n")
    expect not result.stdout.contains("fit left")
  })
}

test "a machine waits for an applicator until the change that takes it off has ended"
    with scenarios {
  crib = "{crib_header}flag,1\npin,1\nring,1\nspade,1\n"
  cut_list = """
    order,color,gauge,length_mm,left_applicator,right_applicator
    door,red,1,1000,flag,pin
    door,red,1,2000,flag,ring
    dash,black,1,3000,spade,pin
    """

  stdout = """
    Machine 1
      0:00:00.000  take batch 1: 1 wire of red 1, applicators flag / pin
      0:00:00.000  pull reel R1
      0:00:10.000  fit left applicator flag
      0:01:10.000  fit right applicator pin
      0:02:10.000  feed a lead-in of 100 mm from R1
      0:02:10.100  cut door #1, 1000 mm from R1
      0:02:12.100  take batch 2: 1 wire of red 1, applicators flag / ring
      0:02:12.100  pull reel R1
      0:02:22.100  change right applicator from pin to ring
      0:03:22.100  feed a lead-in of 100 mm from R1
      0:03:22.200  cut door #2, 2000 mm from R1
      0:03:25.200  finish

    Machine 2
      0:00:00.000  wait for applicators
      0:03:22.100  take batch 3: 1 wire of black 1, applicators spade / pin
      0:03:22.100  pull reel B1
      0:03:32.100  fit left applicator spade
      0:04:32.100  fit right applicator pin
      0:05:32.100  feed a lead-in of 100 mm from B1
      0:05:32.200  cut dash #1, 3000 mm from B1
      0:05:36.200  finish

    Applicator changes
             time  machine  end    from  to
      0:00:10.000        1  left   -     flag
      0:01:10.000        1  right  -     pin
      0:02:22.100        1  right  pin   ring
      0:03:32.100        2  left   -     spade
      0:04:32.100        2  right  -     pin

    Reels (mm)
      reel  color  gauge  start  cuts  lead-ins  leftover
      R1    red    1      50000  3000       200     46800
      B1    black  1      50000  3000       100     46900

    Not supplied
      none

    Cut 3 of 3 wires in 3 batches, in 0:05:36.200.

    """

  with_tool(() => {
    expect plan(thick_reels, cut_list, "--machines 2 {round_times}", crib: crib)
      == CommandResult { stdout }
  })
}

test "a machine takes the batch with the fewest changes, and then the lowest number"
    with scenarios {
  crib = "count,applicator,shelf\n2.0, ring ,A\n1,flag,A\n1,pin,B\n1,spade,B\n0,tab,C\n"
  cut_list = """
    order,color,gauge,length_mm,left_applicator,right_applicator,quantity
    door,red,1,1000,flag,spade,2
    door,red,1,1000,pin,ring,1
    dash,black,1,1000,ring,spade,1
    dash,black,1,1000,ring,ring,1
    lamp,red,1,1000,ring,none,1
    """

  stdout = """
    Machine 1
      0:00:00.000  take batch 3: 1 wire of red 1, applicators ring / none
      0:00:00.000  pull reel R1
      0:00:10.000  fit left applicator ring
      0:01:10.000  feed a lead-in of 100 mm from R1
      0:01:10.100  cut lamp #1, 1000 mm from R1
      0:01:12.100  take batch 4: 1 wire of black 1, applicators ring / ring
      0:01:12.100  pull reel B1
      0:01:22.100  fit right applicator ring
      0:02:22.100  feed a lead-in of 100 mm from B1
      0:02:22.200  cut dash #2, 1000 mm from B1
      0:02:24.200  take batch 2: 1 wire of red 1, applicators pin / ring
      0:02:24.200  pull reel R1
      0:02:34.200  change left applicator from ring to pin
      0:03:34.200  feed a lead-in of 100 mm from R1
      0:03:34.300  cut door #3, 1000 mm from R1
      0:03:36.300  take batch 1: 2 wires of red 1, applicators flag / spade
      0:03:36.300  pull reel R1
      0:03:46.300  change left applicator from pin to flag
      0:04:46.300  change right applicator from ring to spade
      0:05:46.300  feed a lead-in of 100 mm from R1
      0:05:46.400  cut door #1, 1000 mm from R1
      0:05:48.400  cut door #2, 1000 mm from R1
      0:05:50.400  take batch 5: 1 wire of black 1, applicators ring / spade
      0:05:50.400  pull reel B1
      0:06:00.400  change left applicator from flag to ring
      0:07:00.400  feed a lead-in of 100 mm from B1
      0:07:00.500  cut dash #1, 1000 mm from B1
      0:07:02.500  finish

    Applicator changes
             time  machine  end    from  to
      0:00:10.000        1  left   -     ring
      0:01:22.100        1  right  -     ring
      0:02:34.200        1  left   ring  pin
      0:03:46.300        1  left   pin   flag
      0:04:46.300        1  right  ring  spade
      0:06:00.400        1  left   flag  ring

    Reels (mm)
      reel  color  gauge  start  cuts  lead-ins  leftover
      R1    red    1      50000  4000       300     45700
      B1    black  1      50000  2000       200     47800

    Not supplied
      none

    Cut 6 of 6 wires in 5 batches, in 0:07:02.500.

    """

  with_tool(() => {
    expect plan(thick_reels, cut_list, "--machines 1 {round_times}", crib: crib)
      == CommandResult { stdout }
  })
}

test "a machine returns its applicators to swap their ends, and that wait isn't shown"
    with scenarios {
  crib = "{crib_header}pin,1\nring,1\n"
  cut_list = """
    order,color,gauge,length_mm,left_applicator,right_applicator
    door,red,1,1000,pin,ring
    dash,red,1,1000,ring,pin
    """

  stdout = """
    Machine 1
      0:00:00.000  take batch 1: 1 wire of red 1, applicators pin / ring
      0:00:00.000  pull reel R1
      0:00:10.000  fit left applicator pin
      0:01:10.000  fit right applicator ring
      0:02:10.000  feed a lead-in of 100 mm from R1
      0:02:10.100  cut door #1, 1000 mm from R1
      0:02:12.100  return left applicator pin
      0:02:12.100  return right applicator ring
      0:02:12.100  take batch 2: 1 wire of red 1, applicators ring / pin
      0:02:12.100  pull reel R1
      0:02:22.100  fit left applicator ring
      0:03:22.100  fit right applicator pin
      0:04:22.100  feed a lead-in of 100 mm from R1
      0:04:22.200  cut dash #1, 1000 mm from R1
      0:04:24.200  finish

    Applicator changes
             time  machine  end    from  to
      0:00:10.000        1  left   -     pin
      0:01:10.000        1  right  -     ring
      0:02:22.100        1  left   -     ring
      0:03:22.100        1  right  -     pin

    Reels (mm)
      reel  color  gauge  start  cuts  lead-ins  leftover
      R1    red    1      50000  2000       200     47800
      B1    black  1      50000     0         0     50000

    Not supplied
      none

    Cut 2 of 2 wires in 2 batches, in 0:04:24.200.

    """

  with_tool(() => {
    expect plan(thick_reels, cut_list, "--machines 1 {round_times}", crib: crib)
      == CommandResult { stdout }
  })
}

test "no machine takes a batch that needs more of an applicator than the shop owns" with scenarios {
  crib = "{crib_header}ring,1\nflag,0\n"
  cut_list = """
    order,color,gauge,length_mm,left_applicator,right_applicator,quantity
    door,red,1,1000,ring,ring,2
    door,red,1,1000,ring,none,1
    dash,green,1,500,tab,flag,1
    dash,black,1,500,none,Ring,1
    lamp,black,1,500,none,none,1
    """

  stdout = """
    Machine 1
      0:00:00.000  take batch 2: 1 wire of black 1, applicators none / none
      0:00:00.000  pull reel B1
      0:00:10.000  feed a lead-in of 100 mm from B1
      0:00:10.100  cut lamp #1, 500 mm from B1
      0:00:11.600  take batch 3: 1 wire of red 1, applicators ring / none
      0:00:11.600  pull reel R1
      0:00:21.600  fit left applicator ring
      0:01:21.600  feed a lead-in of 100 mm from R1
      0:01:21.700  cut door #3, 1000 mm from R1
      0:01:23.700  finish

    Applicator changes
             time  machine  end   from  to
      0:00:21.600        1  left  -     ring

    Reels (mm)
      reel  color  gauge  start  cuts  lead-ins  leftover
      R1    red    1      50000  1000       100     48900
      B1    black  1      50000   500       100     49400

    Not supplied
      wire     color  gauge    mm  why
      dash #1  green  1       500  too few of applicator tab
      dash #2  black  1       500  too few of applicator Ring
      door #1  red    1      1000  too few of applicator ring
      door #2  red    1      1000  too few of applicator ring

    Cut 2 of 6 wires in 5 batches, in 0:01:23.700.

    """

  with_tool(() => {
    expect plan(thick_reels, cut_list, "--machines 1 {round_times}", crib: crib)
      == CommandResult { exit_code: 1, stdout }
  })
}

test "a machine that gets no further batch finishes when it began to wait" with scenarios {
  crib = "{crib_header}flag,1\npin,1\nring,1\nspade,1\n"
  cut_list = """
    order,color,gauge,length_mm,left_applicator,right_applicator
    door,red,1,1000,flag,pin
    door,red,1,30000,flag,none
    dash,black,1,1000,ring,pin
    dash,black,1,1000,none,ring
    lamp,black,1,1000,spade,pin
    """

  stdout = """
    Machine 1
      0:00:00.000  take batch 1: 1 wire of red 1, applicators flag / none
      0:00:00.000  pull reel R1
      0:00:10.000  fit left applicator flag
      0:01:10.000  feed a lead-in of 100 mm from R1
      0:01:10.100  cut door #2, 30000 mm from R1
      0:01:41.100  return left applicator flag
      0:01:41.100  finish

    Machine 2
      0:00:00.000  take batch 3: 1 wire of black 1, applicators none / ring
      0:00:00.000  pull reel B1
      0:00:10.000  fit right applicator ring
      0:01:10.000  feed a lead-in of 100 mm from B1
      0:01:10.100  cut dash #2, 1000 mm from B1
      0:01:12.100  take batch 5: 1 wire of black 1, applicators spade / pin
      0:01:12.100  pull reel B1
      0:01:22.100  fit left applicator spade
      0:02:22.100  change right applicator from ring to pin
      0:03:22.100  feed a lead-in of 100 mm from B1
      0:03:22.200  cut lamp #1, 1000 mm from B1
      0:03:24.200  take batch 2: 1 wire of red 1, applicators flag / pin
      0:03:24.200  pull reel R1
      0:03:34.200  change left applicator from spade to flag
      0:04:34.200  feed a lead-in of 100 mm from R1
      0:04:34.300  cut door #1, 1000 mm from R1
      0:04:36.300  take batch 4: 1 wire of black 1, applicators ring / pin
      0:04:36.300  pull reel B1
      0:04:46.300  change left applicator from flag to ring
      0:05:46.300  feed a lead-in of 100 mm from B1
      0:05:46.400  cut dash #1, 1000 mm from B1
      0:05:48.400  finish

    Applicator changes
             time  machine  end    from   to
      0:00:10.000        1  left   -      flag
      0:00:10.000        2  right  -      ring
      0:01:22.100        2  left   -      spade
      0:02:22.100        2  right  ring   pin
      0:03:34.200        2  left   spade  flag
      0:04:46.300        2  left   flag   ring

    Reels (mm)
      reel  color  gauge  start   cuts  lead-ins  leftover
      R1    red    1      50000  31000       200     18800
      B1    black  1      50000   3000       300     46700

    Not supplied
      none

    Cut 5 of 5 wires in 5 batches, in 0:05:48.400.

    """

  with_tool(() => {
    expect plan(thick_reels, cut_list, "--machines 2 {round_times}", crib: crib)
      == CommandResult { stdout }
  })
}

test "a batch that pulls no reel gives its applicators back, and a machine that only waits is idle"
    with scenarios {
  crib = "{crib_header}flag,1\npin,1\nring,1\nspade,1\n"
  cut_list = """
    order,color,gauge,length_mm,left_applicator,right_applicator
    door,green,1,1000,flag,ring
    door,red,1,1000,pin,ring
    dash,black,1,1000,spade,ring
    """

  stdout = """
    Machine 1
      0:00:00.000  take batch 1: 1 wire of green 1, applicators flag / ring
      0:00:00.000  skip door #1, 1000 mm: no reel can supply it
      0:00:00.000  take batch 2: 1 wire of red 1, applicators pin / ring
      0:00:00.000  pull reel R1
      0:00:10.000  fit left applicator pin
      0:01:10.000  fit right applicator ring
      0:02:10.000  feed a lead-in of 100 mm from R1
      0:02:10.100  cut door #2, 1000 mm from R1
      0:02:12.100  take batch 3: 1 wire of black 1, applicators spade / ring
      0:02:12.100  pull reel B1
      0:02:22.100  change left applicator from pin to spade
      0:03:22.100  feed a lead-in of 100 mm from B1
      0:03:22.200  cut dash #1, 1000 mm from B1
      0:03:24.200  finish

    Machine 2
      idle

    Applicator changes
             time  machine  end    from  to
      0:00:10.000        1  left   -     pin
      0:01:10.000        1  right  -     ring
      0:02:22.100        1  left   pin   spade

    Reels (mm)
      reel  color  gauge  start  cuts  lead-ins  leftover
      R1    red    1      50000  1000       100     48900
      B1    black  1      50000  1000       100     48900

    Not supplied
      wire     color  gauge    mm  why
      door #1  green  1      1000  not in the rack

    Cut 2 of 3 wires in 3 batches, in 0:03:24.200.

    """

  with_tool(() => {
    expect plan(thick_reels, cut_list, "--machines 2 {round_times}", crib: crib)
      == CommandResult { exit_code: 1, stdout }
  })
}

test "what one machine returns can set several going, in order of their numbers" with scenarios {
  crib = "{crib_header}flag,1\npin,1\nring,1\nspade,1\n"
  cut_list = """
    order,color,gauge,length_mm,left_applicator,right_applicator
    jumper,red,1,1000,none,none
    jumper,black,1,1000,none,none
    door,red,1,1000,flag,pin
    door,red,1,1000,pin,ring
    door,red,1,1000,spade,flag
    """

  with_tool(() => {
    result = plan(thick_reels, cut_list, "--machines 3 {round_times}", crib: crib)
    timelines = result.stdout.split_text("\n\n").list()
    waits = "0:00:12.100  wait for applicators\n  0:02:12.100  take batch"
    expect timelines[0].contains("{waits} 4:") and timelines[1].contains("{waits} 5:")
    expect timelines[2].ends_with("0:02:12.100  return right applicator pin\n  0:02:12.100  finish")
  })
}

test "a bad crib is refused with 2, and nothing is printed" with scenarios {
  cut_list = "{order_header}door,red,1,1000,ring,none\n"
  (rows, problem) = each(
    ("ring,1\nnone,2\n", "applicator none means a bare end, and can't be listed"),
    ("ring,1\nspade,1\nspade,2\n", "applicator spade is listed twice"),
  )

  with_tool(() => {
    expect plan(thick_reels, cut_list, "--machines 2 {round_times}", crib: crib_header + rows)
      == refusal("crib: {problem}")
    expect run_command("reels orders --crib x") == refusal("x: no such file or folder")
  })
}

test "a crib that lists nothing isn't the same as no crib" with scenarios {
  with_tool(() => {
    result = plan(thick_reels, two_wires, "--machines 1 {round_times}", crib: crib_header)
    expect result.exit_code == 1 and result.stdout.starts_with("Machine 1\n  idle\n")
    expect result.stdout.ends_with("Cut 0 of 2 wires in 2 batches, in 0:00:00.000.\n")
  })
}

test "applicators that are already on take no time, and aren't shown" with scenarios {
  fitted = "{fitted_header}1,ring,spade\n"
  cut_list = """
    order,color,gauge,length_mm,left_applicator,right_applicator
    door,red,0.5,900,ring,spade
    """

  stdout = """
    Machine 1
      0:00:00.000  take batch 1: 1 wire of red 0.5, applicators ring / spade
      0:00:00.000  pull reel R1
      0:00:10.000  feed a lead-in of 100 mm from R1
      0:00:10.100  cut door #1, 900 mm from R1
      0:00:12.000  finish

    Applicator changes
      none

    Reels (mm)
      reel  color  gauge  start  cuts  lead-ins  leftover
      R1    red    0.5     9000   900       100      8000
      B1    black  0.5     9000     0         0      9000

    Not supplied
      none

    Cut 1 of 1 wire in 1 batch, in 0:00:12.000.

    """

  with_tool(() => {
    expect plan(thin_reels, cut_list, "--machines 1 {round_times}", fitted: fitted)
      == CommandResult { stdout }
  })
}

test "without a crib, batches are taken in order, whatever is on" with scenarios {
  fitted = "{fitted_header}1,ring,spade\n"
  cut_list = """
    order,color,gauge,length_mm,left_applicator,right_applicator
    door,red,0.5,900,ring,spade
    door,black,0.5,400,pin,spade
    """

  stdout = """
    Machine 1
      0:00:00.000  take batch 1: 1 wire of black 0.5, applicators pin / spade
      0:00:00.000  pull reel B1
      0:00:10.000  change left applicator from ring to pin
      0:01:10.000  feed a lead-in of 100 mm from B1
      0:01:10.100  cut door #2, 400 mm from B1
      0:01:11.500  take batch 2: 1 wire of red 0.5, applicators ring / spade
      0:01:11.500  pull reel R1
      0:01:21.500  change left applicator from pin to ring
      0:02:21.500  feed a lead-in of 100 mm from R1
      0:02:21.600  cut door #1, 900 mm from R1
      0:02:23.500  finish

    Applicator changes
             time  machine  end   from  to
      0:00:10.000        1  left  ring  pin
      0:01:21.500        1  left  pin   ring

    Reels (mm)
      reel  color  gauge  start  cuts  lead-ins  leftover
      R1    red    0.5     9000   900       100      8000
      B1    black  0.5     9000   400       100      8500

    Not supplied
      none

    Cut 2 of 2 wires in 2 batches, in 0:02:23.500.

    """

  with_tool(() => {
    expect plan(thin_reels, cut_list, "--machines 1 {round_times}", fitted: fitted)
      == CommandResult { stdout }
  })
}

test "each machine starts with its own row's applicators, or with none" with scenarios {
  fitted = "right_applicator,note,machine,left_applicator\nring,turned,3,spade\npin,,1.0,none\n"
  cut_list = """
    order,color,gauge,length_mm,left_applicator,right_applicator
    door,red,0.5,900,ring,spade
    door,black,0.5,400,ring,spade
    dash,red,0.5,600,ring,pin
    """

  stdout = """
    Machine 1
      0:00:00.000  take batch 1: 1 wire of red 0.5, applicators ring / pin
      0:00:00.000  pull reel R1
      0:00:10.000  fit left applicator ring
      0:01:10.000  feed a lead-in of 100 mm from R1
      0:01:10.100  cut dash #1, 600 mm from R1
      0:01:11.700  finish

    Machine 2
      0:00:00.000  take batch 2: 1 wire of black 0.5, applicators ring / spade
      0:00:00.000  pull reel B1
      0:00:10.000  fit left applicator ring
      0:01:10.000  fit right applicator spade
      0:02:10.000  feed a lead-in of 100 mm from B1
      0:02:10.100  cut door #2, 400 mm from B1
      0:02:11.500  finish

    Machine 3
      0:00:00.000  take batch 3: 1 wire of red 0.5, applicators ring / spade
      0:00:00.000  pull reel R1
      0:00:10.000  change left applicator from spade to ring
      0:01:10.000  change right applicator from ring to spade
      0:02:10.000  feed a lead-in of 100 mm from R1
      0:02:10.100  cut door #1, 900 mm from R1
      0:02:12.000  finish

    Applicator changes
             time  machine  end    from   to
      0:00:10.000        1  left   -      ring
      0:00:10.000        2  left   -      ring
      0:00:10.000        3  left   spade  ring
      0:01:10.000        2  right  -      spade
      0:01:10.000        3  right  ring   spade

    Reels (mm)
      reel  color  gauge  start  cuts  lead-ins  leftover
      R1    red    0.5     9000  1500       200      7300
      B1    black  0.5     9000   400       100      8500

    Not supplied
      none

    Cut 3 of 3 wires in 3 batches, in 0:02:12.000.

    """

  with_tool(() => {
    expect plan(thin_reels, cut_list, "--machines 3 {round_times}", fitted: fitted)
      == CommandResult { stdout }
  })
}

test "a bare end leaves on the applicator that the machine started with" with scenarios {
  fitted = "{fitted_header}1,ring,pin\n"
  cut_list = """
    order,color,gauge,length_mm,left_applicator,right_applicator
    door,red,0.5,900,none,pin
    door,black,0.5,400,spade,pin
    """

  stdout = """
    Machine 1
      0:00:00.000  take batch 1: 1 wire of red 0.5, applicators none / pin
      0:00:00.000  pull reel R1
      0:00:10.000  feed a lead-in of 100 mm from R1
      0:00:10.100  cut door #1, 900 mm from R1
      0:00:12.000  take batch 2: 1 wire of black 0.5, applicators spade / pin
      0:00:12.000  pull reel B1
      0:00:22.000  change left applicator from ring to spade
      0:01:22.000  feed a lead-in of 100 mm from B1
      0:01:22.100  cut door #2, 400 mm from B1
      0:01:23.500  finish

    Applicator changes
             time  machine  end   from  to
      0:00:22.000        1  left  ring  spade

    Reels (mm)
      reel  color  gauge  start  cuts  lead-ins  leftover
      R1    red    0.5     9000   900       100      8000
      B1    black  0.5     9000   400       100      8500

    Not supplied
      none

    Cut 2 of 2 wires in 2 batches, in 0:01:23.500.

    """

  with_tool(() => {
    expect plan(thin_reels, cut_list, "--machines 1 {round_times}", fitted: fitted)
      == CommandResult { stdout }
  })
}

test "with a crib, what's on a machine decides its first choice" with scenarios {
  fitted = "{fitted_header}1,ring,spade\n2,pin,none\n"
  crib = "{crib_header}ring,9\nspade,9\npin,9\n"
  cut_list = """
    order,color,gauge,length_mm,left_applicator,right_applicator
    door,red,0.5,900,ring,spade
    dash,black,0.5,400,pin,pin
    """

  stdout = """
    Machine 1
      0:00:00.000  take batch 2: 1 wire of red 0.5, applicators ring / spade
      0:00:00.000  pull reel R1
      0:00:10.000  feed a lead-in of 100 mm from R1
      0:00:10.100  cut door #1, 900 mm from R1
      0:00:12.000  finish

    Machine 2
      0:00:00.000  take batch 1: 1 wire of black 0.5, applicators pin / pin
      0:00:00.000  pull reel B1
      0:00:10.000  fit right applicator pin
      0:01:10.000  feed a lead-in of 100 mm from B1
      0:01:10.100  cut dash #1, 400 mm from B1
      0:01:11.500  finish

    Applicator changes
             time  machine  end    from  to
      0:00:10.000        2  right  -     pin

    Reels (mm)
      reel  color  gauge  start  cuts  lead-ins  leftover
      R1    red    0.5     9000   900       100      8000
      B1    black  0.5     9000   400       100      8500

    Not supplied
      none

    Cut 2 of 2 wires in 2 batches, in 0:01:11.500.

    """

  with_tool(() => {
    expect plan(thin_reels, cut_list, "--machines 2 {round_times}", crib: crib, fitted: fitted)
      == CommandResult { stdout }
  })
}

test "a bad fitted file is refused with 2, and nothing is printed" with scenarios {
  cut_list = "{order_header}door,red,0.5,900,ring,spade\n"
  (rows, machines, problem) = each(
    ("17,ring,spade\n17,ring,spade\n", 20, "machine 17 is listed twice"),
    ("1,ring,spade\n41,pin,none\n", 3, "there's no machine 41, as --machines is 3"),
    ("1,ring,\n", 1, "right_applicator: can't be blank, on line 2"),
  )

  options = "--machines {machines} {round_times}"
  with_tool(() => {
    expect plan(thin_reels, cut_list, options, fitted: fitted_header + rows)
      == refusal("fitted: {problem}")
    expect run_command("reels orders --fitted x") == refusal("x: no such file or folder")
  })
}

test "a run is refused if more of an applicator are fitted than the crib lists" with scenarios {
  cut_list = "{order_header}door,red,0.5,900,ring,spade\n"
  (crib, fitted) = ("{crib_header}ring,1", "{fitted_header}1,ring,none\n3,none,ring\n")
  with_tool(() => {
    expect plan(thin_reels, cut_list, round_times, crib: crib, fitted: fitted)
      == refusal("fitted: applicator ring is on 2 presses, but the crib lists 1")
  })
}

test "a machine beyond the number of batches takes one that only it is equipped for"
    with scenarios {
  cut_list = "{order_header}door,red,0.5,900,ring,spade\n"
  last = Int.max_value()
  crib = "{crib_header}ring,1\nspade,1"
  fitted = "{fitted_header}{last},ring,spade\n"
  timelines = """
    Machine 1
      idle

    Machines 2 to {last - 1}
      idle

    Machine {last}
      0:00:00.000  take batch 1: 1 wire of red 0.5, applicators ring / spade
      0:00:00.000  pull reel R1
      0:00:10.000  feed a lead-in of 100 mm from R1
      0:00:10.100  cut door #1, 900 mm from R1
      0:00:12.000  finish

    Applicator changes
      none
    """

  with_tool(() => {
    result =
      plan(thin_reels, cut_list, "--machines {last} {round_times}", crib: crib, fitted: fitted)
    expect result.exit_code == 0 and result.stdout.starts_with(timelines)
  })
}

test "a machine that gets no batch still returns what it started with, if a batch is waiting"
    with scenarios {
  cut_list = "{order_header}door,red,0.5,900,ring,spade\n"
  crib = "{crib_header}ring,1\nspade,1\npin,1"
  fitted = "{fitted_header}7,pin,none\n5,none,ring\n1,none,spade\n"
  timelines = """
    Machine 1
      0:00:00.000  return right applicator spade
      0:00:00.000  take batch 1: 1 wire of red 0.5, applicators ring / spade
      0:00:00.000  pull reel R1
      0:00:10.000  fit left applicator ring
      0:01:10.000  fit right applicator spade
      0:02:10.000  feed a lead-in of 100 mm from R1
      0:02:10.100  cut door #1, 900 mm from R1
      0:02:12.000  finish

    Machines 2 to 4
      idle

    Machine 5
      0:00:00.000  return right applicator ring
      0:00:00.000  finish

    Machines 6 to 9
      idle

    Applicator changes
    """

  with_tool(() => {
    result = plan(thin_reels, cut_list, "--machines 9 {round_times}", crib: crib, fitted: fitted)
    expect result.exit_code == 0 and result.stdout.starts_with(timelines)
  })
}

test "a fitted file whose presses are all empty changes nothing" (
  wires: List<SampleWire>,
  listed: [Bool; 6],
  rings: Few?,
  forks: Few,
) with scenarios {
  var cut_list = "{order_header}", fitted = "{fitted_header}"
  for wire in wires {
    cut_list.add("door,{wire.color},0.5,{wire.length * 50},{wire.left.label},{wire.right.label}\n")
  }

  for index, is_listed in listed {
    if is_listed { fitted.add("{index + 1},none,none\n") }
  }

  crib = rings.map(count => "{crib_header}ring,{count}\nfork,{forks}\n")
  with_tool(() => {
    result = plan(short_reel, cut_list, "--machines 6", crib: crib, fitted: fitted)
    expect result.exit_code <= 1
    expect result == plan(short_reel, cut_list, "--machines 6", crib: crib)
  })
}

test "a quantity heading that was pasted with an invisible mark is refused" with scenarios {
  heading = each("quantity\u{200e}", "quan\u{ad}tity", "quan\u{200b}tity")
  cut_list = "{order_header.trim()},{heading}\ndoor,red,1,1000,ring,spade,50\n"
  with_tool(() => {
    expect plan(long_reel, cut_list)
      == refusal("orders: quantity: retype the heading quantity as just quantity, on line 1")
  })
}

test "an order between two ditto marks refuses the run" with scenarios {
  cut_list = """
    order,color,gauge,length_mm,left_applicator,right_applicator,note
    door,red,1,1000,ring,spade,rush
    dash,red,1,900,ring,spade,"
    roof,red,1,800,ring,spade,"

    """

  with_tool(() => {
    expect plan(long_reel, cut_list)
      == refusal("orders: quotes join lines that look like separate rows, starting on line 3")
  })
}

test "a note of two lines is read, even if the second has nearly a row's commas" with scenarios {
  cut_list = """
    \u{feff}quantity,order,color,gauge,length_mm,left_applicator,right_applicator,note
    2,door,red,1,1000,ring,spade,"rush
    pins 1, 2, 3, 4, 5, 6, 7"
    1,roof,red,1,800,ring,spade,

    """

  stdout = """
    Machine 1
      0:00:00.000  take batch 1: 3 wires of red 1, applicators ring / spade
      0:00:00.000  pull reel R1
      0:00:10.000  fit left applicator ring
      0:01:10.000  fit right applicator spade
      0:02:10.000  feed a lead-in of 100 mm from R1
      0:02:10.100  cut door #1, 1000 mm from R1
      0:02:12.100  cut door #2, 1000 mm from R1
      0:02:14.100  cut roof #1, 800 mm from R1
      0:02:15.900  finish

    Applicator changes
             time  machine  end    from  to
      0:00:10.000        1  left   -     ring
      0:01:10.000        1  right  -     spade

    Reels (mm)
      reel  color  gauge   start  cuts  lead-ins  leftover
      R1    red    1      100000  2800       100     97100

    Not supplied
      none

    Cut 3 of 3 wires in 1 batch, in 0:02:15.900.

    """

  with_tool(() => {
    expect plan(long_reel, cut_list, "--machines 1 {round_times}") == CommandResult { stdout }
  })
}

test "a second fitted file is refused, since the first would never be read" with scenarios {
  with_tool(() => {
    write_file("a.csv", "{fitted_header}1,ring,spade\n")
    write_file("b.csv", "{fitted_header}2,pin,pin\n")
    expect run_command("reels orders --fitted a.csv --fitted b.csv")
      == refusal("--fitted was given twice (see --help)")
  })
}

test "every option is refused if it's given twice, even with the same value" with scenarios {
  (option, value) = each(
    ("--crib", "crib"),
    ("--fitted", "fitted"),
    ("--machines", "3"),
    ("--lead-in", "150"),
    ("--feed-speed", "2000"),
    ("--cut-time", "500ms"),
    ("--reel-change", "45s"),
    ("--applicator-change", "2m"),
  )

  with_tool(() => {
    write_file("crib", "{crib_header}A,2\nB,1\nC,1\n")
    write_file("fitted", fitted_header)
    expect run_command("reels orders {option} {value}").exit_code == 0
    expect run_command("{option}{each(" ", "=")}{value} reels orders {option} {value}")
      == refusal("{option} was given twice (see --help)")
  })
}

test "blank rows are skipped in all four files, above the header too" with scenarios {
  rack = ",,,\n{long_reel} \n"
  rows = ",,\ndoor,red,1,1000,ring,spade,2\n , , , , , , \n,,,,,,,,,\n"
  cut_list = ",,,,,,\n\n{order_header.trim()},quantity\n{rows}"
  crib = ",\n{crib_header}ring,1\n\t\nspade,1\n"
  fitted = " \n{fitted_header},\n1,ring,none\n"
  stdout = """
    Machine 1
      0:00:00.000  take batch 1: 2 wires of red 1, applicators ring / spade
      0:00:00.000  pull reel R1
      0:00:10.000  fit right applicator spade
      0:01:10.000  feed a lead-in of 100 mm from R1
      0:01:10.100  cut door #1, 1000 mm from R1
      0:01:12.100  cut door #2, 1000 mm from R1
      0:01:14.100  finish

    Applicator changes
             time  machine  end    from  to
      0:00:10.000        1  right  -     spade

    Reels (mm)
      reel  color  gauge   start  cuts  lead-ins  leftover
      R1    red    1      100000  2000       100     97900

    Not supplied
      none

    Cut 2 of 2 wires in 1 batch, in 0:01:14.100.

    """

  with_tool(() => {
    expect plan(rack, cut_list, "--machines 1 {round_times}", crib: crib, fitted: fitted)
      == CommandResult { stdout }
  })
}

test "a message's line counts the blank rows above it" with scenarios {
  door = "door,red,1,1000,ring,spade"
  with_tool(() => {
    expect plan(long_reel, ",,,,,\n{order_header}{door}\n,,\ndash,red,1,long,ring,spade\n")
      == refusal("orders: length_mm: must be a whole number, on line 5")
    expect plan(long_reel, ",,,,,,\n{order_header.trim()},Q\u{ad}ty\n{door},50\n")
      == refusal("orders: quantity: retype the heading Qty as just quantity, on line 2")
  })
}

test "a machine with a number of 20 digits is named" with scenarios {
  fitted = "{fitted_header}99999999999999999999,ring,spade\n"
  with_tool(() => {
    expect plan(thin_reels, two_wires, "--machines 3 {round_times}", fitted: fitted)
      == refusal("fitted: there's no machine 99999999999999999999, as --machines is 3")
  })
}
