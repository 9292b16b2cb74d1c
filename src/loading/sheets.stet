// Reads the planner's CSV files.
pub module

import csv
import unicode
import shop/crib { Count, Crib }
import shop/fitted { Fitted }
import shop/reels { Reel }
import shop/wires {
  Label, Millimeters, Name, Stock, Tooling, Wire, WireLength, bare_end, is_blank, to_gauge, to_name,
}

// The message says where the mistake is, and what it is.
pub data InvalidSheet { message: Text }

const max_wires = 1_000_000            // Only a file that has quantities is held to this.
const cell_padding = ascii_set(" \t")  // This is what `trim_cells` drops.

type Quantity = Int
  where it >= 0, "can't be negative", it <= max_wires, "can't be more than 1,000,000"

// It's kept as text, so that one that's too long for an Int can still be named.
type MachineNumber = Text
  where not it.is_empty(), "is empty, but must be a whole number",
    whole_number(it) is not none, "must be a whole number"

data ReelRow { reel: Label, color: Label, gauge: Label, length_mm: Millimeters }

data WireRow {
  order: Label,
  color: Label,
  gauge: Label,
  length_mm: WireLength,
  left_applicator: Label,
  right_applicator: Label,
  quantity: Quantity = 1,
}

data CribRow { applicator: Label, count: Count }
data FittedRow { machine: MachineNumber, left_applicator: Label, right_applicator: Label }

ReelRow is csv.Csv
WireRow is csv.Csv
CribRow is csv.Csv
FittedRow is csv.Csv

pub fn read_reels(text: Str) -> List<Reel> fails InvalidSheet {
  var names = Set<Name>(), reels = List<Reel>()
  for row in read_rows<ReelRow>(text) {
    name = to_name(row.reel)
    if not names.add(name) { fail InvalidSheet { message: "reel {name} is listed twice" } }
    stock = Stock { color: to_name(row.color), gauge: to_gauge(row.gauge) }
    reels.push(Reel(name, stock, row.length_mm))
  }

  reels
}

pub fn read_crib(text: Str) -> Crib fails InvalidSheet {
  var counts = Map<Name, Count>()
  for row in read_rows<CribRow>(text) {
    name = to_name(row.applicator)
    if name == bare_end {
      fail InvalidSheet { message: "applicator {name} means a bare end, and can't be listed" }
    }

    if counts.has(name) {
      fail InvalidSheet { message: "applicator {name} is listed twice" }
    }

    counts[name] = row.count
  }

  Crib { counts }
}

// With a crib, what's fitted has to be among what it lists.
pub fn read_fitted(text: Str, machines: Int, crib: Crib? = none) -> Fitted fails InvalidSheet {
  claim if succeeds {
    every machine, _ in result.presses { 1 <= machine <= machines }
  }

  claim if succeeds and crib is some(owned) {
    every name: Name { result.presses_with(name) <= owned.count(name) }
  }

  var fitted = Fitted()
  for row in read_rows<FittedRow>(text) {
    machine = find_machine(row.machine, machines)
    if fitted.presses.has(machine) {
      fail InvalidSheet { message: "machine {machine} is listed twice" }
    }

    fitted.set(machine, to_name(row.left_applicator), to_name(row.right_applicator))
  }

  applicators = fitted.applicators()
  if crib is some(owned) and owned.first_lacking(applicators) is some(name) {
    presses = applicators.count(other => other == name).with_noun("press", "presses")
    fail InvalidSheet {
      message: "applicator {name} is on {presses}, but the crib lists {owned.count(name)}",
    }
  }

  fitted
}

fn find_machine(written: MachineNumber, machines: Int) -> Int {
  number = whole_number(written) else panic("a machine's number is whole")
  if number.to_int() is some(machine) and 1 <= machine <= machines { return machine }
  fail InvalidSheet { message: "there's no machine {number}, as --machines is {machines}" }
}

// Reads a whole number of any size that's written as a length may be, and returns it as an Int
// would print. 5.0 is whole, but 5.000 may mean five thousand.
fn whole_number(cell: Str) -> Text? {
  is_negative = cell.starts_with("-")
  (digits, fraction) = cell.trim_prefix(if is_negative { "-" } else { "+" }).cut('.')
  is_whole = if fraction is some(zeros) {
    zeros.size is not 0 | 3 and zeros.bytes.all(byte => byte == '0')
  } else {
    not digits.is_empty()
  }

  if not is_whole or not digits.bytes.all(byte => byte.is_digit()) { return none }
  magnitude = digits.trim_start_chars("0")
  if magnitude.is_empty() { "0" } else if is_negative { "-{magnitude}" } else { "{magnitude}" }
}

pub fn read_wires(text: Str) -> List<Wire> fails InvalidSheet {
  claim if succeeds and has_quantity_column returned true { result.size <= 1_000_000 }

  if not has_quantity_column(text) {
    return wires_for(read_rows<WireRow>(text, allow_missing: ["quantity"]))
  }

  rows = read_rows<WireRow>(text)
  if rows.sum(row => i128(row.quantity)) > max_wires {
    fail InvalidSheet {
      message: "quantity: the rows add up to more than {max_wires.with_commas()} wires",
    }
  }

  wires_for(rows)
}

// An order's rows needn't be next to each other.
fn wires_for(rows: [WireRow]) -> List<Wire> {
  claim result.size == rows.sum(row => row.quantity)

  var counts = Map<Name, Int>(), wires = List<Wire>()
  for row in rows {
    order = to_name(row.order)
    stock = Stock { color: to_name(row.color), gauge: to_gauge(row.gauge) }
    tooling = Tooling { left: to_name(row.left_applicator), right: to_name(row.right_applicator) }
    edit count = counts.get_or_insert(order, 0)
    for _ in 0..row.quantity {
      count += 1
      wires.push(Wire { order, number: count, stock, tooling, length: row.length_mm })
    }
  }

  wires
}

// Refuses a heading such as Qty, since ignoring its column would lose wires.
fn has_quantity_column(text: Str) -> Bool {
  header = read_header(text)
  var is_found = false
  for heading in header.row {
    word = visible_word(heading)
    if heading.trim_chars(cell_padding) == "quantity" {
      is_found = true
    } else if word.equals_no_case_ascii("quantity") or word.equals_no_case_ascii("qty") {
      fail InvalidSheet {
        message: "quantity: retype the heading {word} as just quantity, on line {header.line}",
      }
    }
  }

  is_found
}

// A heading as it reads on the screen, without the spaces around it.
fn visible_word(heading: Str) -> Text {
  var visible = ""
  for char in heading.chars {
    if not unicode.is_default_ignorable(char) { visible.push_char(char) }
  }

  unicode.trim_where(visible, is_blank)
}

fn read_rows<Row: csv.Csv + Owned>(file: Str, allow_missing: [Str] = []) -> List<Row> {
  text = clear_blank_rows(file)
  refuse_repeated_columns(text, csv.column_names<Row>())
  refuse_joined_rows(text)
  options = csv.Options {
    header_rules: csv.HeaderRules { duplicate_names: :first },  // Only ignored ones can repeat.
    max_row_bytes: text.size,  // The text is in memory already, so a row needs no limit.
  }

  csv.decode_with<Row>(text, options, records: csv.RecordOptions {
    allow_missing,
    trim_cells: true,
  }) catch e {
    fail InvalidSheet { message: "{e}" }
  }
}

// Turns blank rows into empty lines, which the CSV readers skip but still count in line numbers.
fn clear_blank_rows(text: Str) -> Text {
  var lines = text.split('\n').list(), rows = csv.reader(text, ',')
  while next_valid_row(edit rows) {
    if not is_blank_row(rows.row) { continue }
    last_line = rows.line + rows.row.sum(cell => cell.count("\n"))
    for line in rows.line..=last_line { lines[line - 1] = "" }
  }

  lines.join("\n")
}

fn is_blank_row(cells: [Text]) -> Bool { cells.all(cell => cell.is_blank()) }

fn refuse_repeated_columns(text: Str, columns: [Text]) {
  header = read_header(text)
  for column in columns {
    if header.row.count(heading => heading.trim() == column) > 1 {
      fail InvalidSheet { message: "{column}: two columns have this name, on line {header.line}" }
    }
  }
}

// Two stray quotes, such as ditto marks, are valid CSV for one cell that holds the rows between
// them.
fn refuse_joined_rows(text: Str) {
  if not text.has('"') { return }  // This saves most files a pass.

  separators = read_header(text).row.size - 1
  var rows = csv.reader(text, ',')
  while next_valid_row(edit rows) {
    if not rows.row.any(cell => cell.has('\n')) { continue }
    if rows.row.join(",").lines().count(line => line.count(",") >= separators) >= 2 {
      fail InvalidSheet {
        message: "quotes join lines that look like separate rows, starting on line {rows.line}",
      }
    }
  }
}

// Stops at a row that isn't CSV. Decoding refuses that one, unless it finds a mistake further up.
fn next_valid_row(edit rows: csv.Reader) -> Bool {
  rows.next() catch csv.ParseError(_) { false }
}

fn read_header(text: Str) -> csv.Reader {
  var header = csv.reader(text, ',')
  loop {
    is_found = header.next() catch e { fail InvalidSheet { message: "{e}" } }
    if not is_found or not is_blank_row(header.row) { return header }
  }
}
