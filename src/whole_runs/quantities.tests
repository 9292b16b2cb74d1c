// The orders' quantity column.
import server/scenarios { CommandResult }
import shop/samples { Few, SampleWire }
import ../main { long_reel, order_header, plan, reel_header, refusal, with_tool }

test "a row counts as many wires as its quantity" with scenarios {
  rack = """
    reel,color,gauge,length_mm
    R1,red,0.5,4000
    """

  cut_list = """
    order,color,gauge,length_mm,left_applicator,right_applicator,quantity
    door,red,0.5,1000,ring,spade,2
    door,blue,0.5,700,ring,spade,0
    dash,red,0.5,400,ring,spade,1.0
    door,red,0.5,600,ring,spade,3
    """

  stdout = """
    Machine 1
      0:00:00.000  take batch 1: 6 wires of red 0.5, applicators ring / spade
      0:00:00.000  pull reel R1
      0:00:45.000  fit left applicator ring
      0:02:45.000  fit right applicator spade
      0:04:45.000  feed a lead-in of 150 mm from R1
      0:04:45.075  cut door #1, 1000 mm from R1
      0:04:46.075  cut door #2, 1000 mm from R1
      0:04:47.075  cut dash #1, 400 mm from R1
      0:04:47.775  cut door #3, 600 mm from R1
      0:04:48.575  cut door #4, 600 mm from R1
      0:04:49.375  skip door #5, 600 mm: no reel can supply it
      0:04:49.375  finish

    Applicator changes
             time  machine  end    from  to
      0:00:45.000        1  left   -     ring
      0:02:45.000        1  right  -     spade

    Reels (mm)
      reel  color  gauge  start  cuts  lead-ins  leftover
      R1    red    0.5     4000  3600       150       250

    Not supplied
      wire     color  gauge   mm  why
      door #5  red    0.5    600  no reel has enough left

    Cut 5 of 6 wires in 1 batch, in 0:04:49.375.

    """

  with_tool(() => {
    expect plan(rack, cut_list, "--machines 1") == CommandResult { exit_code: 1, stdout }
  })
}

type Order = door | dash
data SampleRow { order: Order, wire: SampleWire, quantity: Few }

test "a file with quantities gives just what it would with its rows written out" (
  rows: List<SampleRow>,
  more_machines: Few,
) with scenarios {
  var counted = "quantity,{order_header}", written_out = "{order_header}"
  for row in rows {
    wire = row.wire
    applicators = "{wire.left.label},{wire.right.label}"
    line = "{row.order},{wire.color},{wire.gauge},{wire.length * 50},{applicators}\n"
    counted.add("{row.quantity},{line}")
    written_out.add(line.repeat(row.quantity))
  }

  rack = "{reel_header}R1,red,thin,3000\nR2,red,thin,900\nB1,blue,thick,9000\n"
  with_tool(() => {
    result = plan(rack, counted, "--machines {more_machines + 1}")
    expect result == plan(rack, written_out, "--machines {more_machines + 1}")
    expect result.stdout.contains(" of {rows.sum(row => row.quantity).with_commas()} wire")
  })
}

test "a quantity that can't be used refuses the run, and the message says so" with scenarios {
  largest = Int.max_value()
  (heading, first, second) = each(
    ("quantity", "2", ""),
    ("quantity", "600000", "400001"),
    ("quantity", "{largest}", "{largest}"),
    ("QTY", "50", "1"),
    ("quantity,quantity", "2,2", "3,3"),
  )

  rows = "door,red,1,1000,ring,spade,{first}\ndash,red,1,1000,ring,spade,{second}\n"
  with_tool(() => {
    result = plan(long_reel, "{order_header.trim()},{heading}\n{rows}")
    expect result.exit_code == 2 and result.stdout == "" and result.stderr.contains("quantity")
  })
}

test "a quantity of 20 digits is refused as not a whole number" with scenarios {
  cut_list = "{order_header.trim()},quantity\ndoor,red,1,900,ring,spade,99999999999999999999\n"
  with_tool(() => {
    expect plan(long_reel, cut_list)
      == refusal("orders: quantity: must be a whole number, on line 2")
  })
}

test "a quantity heading that was pasted with an invisible mark is refused" with scenarios {
  heading = each("quantity\u{200e}", "quan\u{ad}tity", "quan\u{200b}tity")
  cut_list = "{order_header.trim()},{heading}\ndoor,red,1,1000,ring,spade,50\n"
  with_tool(() => {
    expect plan(long_reel, cut_list)
      == refusal("orders: quantity: retype the heading quantity as just quantity, on line 1")
  })
}
