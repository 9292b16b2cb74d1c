// Reads the planner's two CSV files.
pub module

import csv
import shop/reels { Reel }
import shop/wires { Millimeters, Name, Stock, Tooling, Wire, WireLength }

// The message says where the mistake is, and what it is.
pub data InvalidSheet { message: Text }

data ReelRow { reel: Name, color: Name, gauge: Name, length_mm: Millimeters }

data WireRow {
  order: Name,
  color: Name,
  gauge: Name,
  length_mm: WireLength,
  left_applicator: Name,
  right_applicator: Name,
}

ReelRow is csv.Csv
WireRow is csv.Csv

pub fn read_reels(text: Str) -> List<Reel> fails InvalidSheet {
  var names = Set<Name>(), reels = List<Reel>()
  for row in take read_rows<ReelRow>(text) {
    if not names.add(row.reel) {
      fail InvalidSheet { message: "reel {row.reel} is listed twice" }
    }

    reels.push(Reel(row.reel, Stock { color: row.color, gauge: row.gauge }, row.length_mm))
  }

  reels
}

// Each row is one wire. An order's rows needn't be next to each other.
pub fn read_wires(text: Str) -> List<Wire> fails InvalidSheet {
  var counts = Map<Name, Int>(), wires = List<Wire>()
  for row in take read_rows<WireRow>(text) {
    edit count = counts.get_or_insert(row.order, 0)
    count += 1
    wires.push(Wire {
      order: row.order,
      number: count,
      stock: Stock { color: row.color, gauge: row.gauge },
      tooling: Tooling { left: row.left_applicator, right: row.right_applicator },
      length: row.length_mm,
    })
  }

  wires
}

fn read_rows<Row: csv.Csv + Owned>(text: Str) -> List<Row> {
  csv.decode<Row>(text, ',', csv.RecordOptions { trim_cells: true }) catch e {
    fail InvalidSheet { message: "{e}" }
  }
}
