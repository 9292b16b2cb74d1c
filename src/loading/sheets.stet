// Reads the planner's two CSV files.
pub module

import csv
import shop/reels { Reel }
import shop/wires { Label, Millimeters, Name, Stock, Tooling, Wire, WireLength, to_name }

// The message says where the mistake is, and what it is.
pub data InvalidSheet { message: Text }

data ReelRow { reel: Label, color: Label, gauge: Label, length_mm: Millimeters }

data WireRow {
  order: Label,
  color: Label,
  gauge: Label,
  length_mm: WireLength,
  left_applicator: Label,
  right_applicator: Label,
}

ReelRow is csv.Csv
WireRow is csv.Csv

pub fn read_reels(text: Str) -> List<Reel> fails InvalidSheet {
  var names = Set<Name>(), reels = List<Reel>()
  for row in read_rows<ReelRow>(text) {
    name = to_name(row.reel)
    if not names.add(name) { fail InvalidSheet { message: "reel {name} is listed twice" } }
    stock = Stock { color: to_name(row.color), gauge: to_name(row.gauge) }
    reels.push(Reel(name, stock, row.length_mm))
  }

  reels
}

// Each row is one wire. An order's rows needn't be next to each other.
pub fn read_wires(text: Str) -> List<Wire> fails InvalidSheet {
  var counts = Map<Name, Int>(), wires = List<Wire>()
  for row in read_rows<WireRow>(text) {
    order = to_name(row.order)
    edit count = counts.get_or_insert(order, 0)
    count += 1
    wires.push(Wire {
      order,
      number: count,
      stock: Stock { color: to_name(row.color), gauge: to_name(row.gauge) },
      tooling: Tooling { left: to_name(row.left_applicator), right: to_name(row.right_applicator) },
      length: row.length_mm,
    })
  }

  wires
}

fn read_rows<Row: csv.Csv + Owned>(text: Str) -> List<Row> {
  refuse_repeated_columns(text, csv.column_names<Row>())
  options = csv.Options {
    header_rules: csv.HeaderRules { duplicate_names: :first },  // Only ignored ones can repeat.
    max_row_bytes: text.size,  // The text is in memory already, so a row needs no limit.
  }

  csv.decode_with<Row>(text, options, records: csv.RecordOptions { trim_cells: true }) catch e {
    fail InvalidSheet { message: "{e}" }
  }
}

fn refuse_repeated_columns(text: Str, columns: [Text]) {
  var header = csv.reader(text, ',')
  _ = header.next() catch e { fail InvalidSheet { message: "{e}" } }
  for column in columns {
    if header.row.count(heading => heading.trim() == column) > 1 {
      fail InvalidSheet { message: "{column}: two columns have this name, on line {header.line}" }
    }
  }
}
