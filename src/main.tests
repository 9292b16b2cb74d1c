// These tests run the real main on a simulated machine, to try its options and exit codes. Those
// in whole_runs/ use the same helpers, and have a file for each subject.
import server/scenarios { CommandResult, run_command, start_command, write_file }

pub const reel_header = "reel,color,gauge,length_mm\n"
pub const order_header = "order,color,gauge,length_mm,left_applicator,right_applicator\n"
pub const crib_header = "applicator,count\n"
pub const fitted_header = "machine,left_applicator,right_applicator\n"

pub const short_reel = "{reel_header}R1,red,0.5,3000\n"
pub const long_reel = "{reel_header}R1,red,1,100000\n"
pub const thick_reels = "{reel_header}R1,red,1,50000\nB1,black,1,50000\n"
pub const thin_reels = "{reel_header}R1,red,0.5,9000\nB1,black,0.5,9000\n"
pub const two_wires = "{order_header}H1,red,0.5,1000,A,B\nH2,red,0.5,500,A,C\n"

// With these options, a timeline is easy to work out by hand.
pub const round_times =
  "--lead-in 100 --feed-speed 1000 --cut-time 1s --reel-change 10s --applicator-change 1m"

// The disk starts with the files reels and orders.
pub fn with_tool(scene: fn()) {
  scenarios.run(
    main,
    autostart: false,
    files: [("reels", short_reel), ("orders", two_wires)],
    scene,
  )
}

// Runs the tool on files with these contents, each of which includes its header.
pub fn plan(
  reels: Str,
  orders: Str,
  options: Str = "",
  crib: Str? = none,
  fitted: Str? = none,
) -> CommandResult {
  write_file("reels", reels)
  write_file("orders", orders)
  var command = "reels orders {options}"
  for (name, file) in [("crib", crib), ("fitted", fitted)] {
    contents = file else continue
    write_file(name, contents)
    command.add(" --{name} {name}")
  }

  run_command(command)
}

pub fn refusal(message: Str) -> CommandResult {
  CommandResult { exit_code: 2, stderr: "reelcut: {message}\n" }
}

test "every option reaches the shift" with scenarios {
  times = "--feed-speed 100 --cut-time 2s --reel-change 30s --applicator-change 1m"
  stdout = """
    Machine 1
      0:00:00.000  take batch 1: 1 wire of red 0.5, applicators A / B
      0:00:00.000  pull reel R1
      0:00:30.000  fit left applicator A
      0:01:30.000  fit right applicator B
      0:02:30.000  feed a lead-in of 50 mm from R1
      0:02:30.500  cut H1 #1, 1000 mm from R1
      0:02:42.500  take batch 2: 1 wire of red 0.5, applicators A / C
      0:02:42.500  pull reel R1
      0:03:12.500  change right applicator from B to C
      0:04:12.500  feed a lead-in of 50 mm from R1
      0:04:13.000  cut H2 #1, 500 mm from R1
      0:04:20.000  finish

    Applicator changes
             time  machine  end    from  to
      0:00:30.000        1  left   -     A
      0:01:30.000        1  right  -     B
      0:03:12.500        1  right  B     C

    Reels (mm)
      reel  color  gauge  start  cuts  lead-ins  leftover
      R1    red    0.5     3000  1500       100      1400

    Not supplied
      none

    Cut 2 of 2 wires in 2 batches, in 0:04:20.000.

    """

  with_tool(() => {
    expect run_command("reels orders --machines 1 --lead-in 50 {times}") == CommandResult { stdout }
  })
}

test "an option that's left out has the default that README.md gives" with scenarios {
  defaults = "--machines 3 --lead-in 150 --feed-speed 2000"
  times = "--cut-time 500ms --reel-change 45s --applicator-change 2m"
  with_tool(() => {
    result = run_command("reels orders")
    expect result == run_command("reels orders {defaults} {times}")
    expect result.stdout.contains("Machine 3\n  idle\n")
    expect result.stdout.ends_with("Cut 2 of 2 wires in 2 batches, in 0:04:46.075.\n")
  })
}

test "every option is refused if it's given twice, even with the same value" with scenarios {
  (option, value) = each(
    ("--crib", "crib"),
    ("--fitted", "fitted"),
    ("--machines", "3"),
    ("--lead-in", "150"),
    ("--feed-speed", "2000"),
    ("--cut-time", "500ms"),
    ("--reel-change", "45s"),
    ("--applicator-change", "2m"),
  )

  with_tool(() => {
    write_file("crib", "{crib_header}A,2\nB,1\nC,1\n")
    write_file("fitted", fitted_header)
    expect run_command("reels orders {option} {value}").exit_code == 0
    expect run_command("{option}{each(" ", "=")}{value} reels orders {option} {value}")
      == refusal("{option} was given twice (see --help)")
  })
}

test "a second fitted file is refused, since the first would never be read" with scenarios {
  with_tool(() => {
    write_file("a.csv", "{fitted_header}1,ring,spade\n")
    write_file("b.csv", "{fitted_header}2,pin,pin\n")
    expect run_command("reels orders --fitted a.csv --fitted b.csv")
      == refusal("--fitted was given twice (see --help)")
  })
}

test "a bad file or option is refused with 2, and nothing is printed" with scenarios {
  with_tool(() => {
    write_file("bad", "{two_wires}H3,red,0.5,0,A,B\n")
    expect run_command("reels bad") == refusal("bad: length_mm: must be at least 1, on line 4")
    expect run_command("x orders") == refusal("x: no such file or folder")
    expect run_command("reels orders --machines 0")
      == refusal("--machines: must be at least 1 (see --help)")
    expect run_command("reels orders --feed-speed 0")
      == refusal("--feed-speed: must be at least 1 (see --help)")
    expect run_command("reels orders --lead-in -1")
      == refusal("--lead-in: can't be negative (see --help)")
    expect run_command("reels orders --cut-time 10us")
      == refusal("--cut-time: must be whole milliseconds (see --help)")
  })
}

test "a reader that goes away ends the tool with 141" with scenarios {
  with_tool(() => {
    process = start_command("reels orders")
    process.close_output()
    expect process.wait_for_exit(1m) == 141
  })
}
