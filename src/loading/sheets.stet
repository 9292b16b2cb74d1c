// What the planner's four files mean: the reels, the orders, the crib and what's fitted.
pub module

import csv
import shop/crib { Count, Crib }
import shop/fitted { Fitted }
import shop/reels { Reel }
import shop/wires {
  Label, Millimeters, Name, Stock, Tooling, Wire, WireLength, bare_end, to_gauge, to_name,
}
import ./csv_file { CsvFile, Header, InvalidSheet, column_name, visible_word }

const max_wires = 1_000_000  // Only a file that has quantities is held to this.
const sign_or_zero = ascii_set("+-0")

type Quantity = Int
  where it >= 0, "can't be negative", it <= max_wires, "can't be more than 1,000,000"

// It's kept as text, so that one that's too long for an Int can still be named.
type MachineNumber = Text
  where not it.is_empty(), "is empty, but must be a whole number",
    is_whole_number(it), "must be a whole number"

data ReelRow { reel: Label, color: Label, gauge: Label, length_mm: Millimeters }

data WireRow {
  order: Label,
  color: Label,
  gauge: Label,
  length_mm: WireLength,
  left_applicator: Label,
  right_applicator: Label,
  quantity: Quantity = 1,
}

data CribRow { applicator: Label, count: Count }
data FittedRow { machine: MachineNumber, left_applicator: Label, right_applicator: Label }

ReelRow is csv.Csv
WireRow is csv.Csv
CribRow is csv.Csv
FittedRow is csv.Csv

pub fn read_reels(text: Str) -> List<Reel> fails InvalidSheet {
  var names = Set<Name>(), reels = List<Reel>()
  for row in CsvFile(text).decode<ReelRow>() {
    name = to_name(row.reel)
    if not names.add(name) { fail InvalidSheet { message: "reel {name} is listed twice" } }
    stock = Stock { color: to_name(row.color), gauge: to_gauge(row.gauge) }
    reels.push(Reel(name, stock, row.length_mm))
  }

  reels
}

pub fn read_crib(text: Str) -> Crib fails InvalidSheet {
  var counts = Map<Name, Count>()
  for row in CsvFile(text).decode<CribRow>() {
    name = to_name(row.applicator)
    if name == bare_end {
      fail InvalidSheet { message: "applicator {name} means a bare end, and can't be listed" }
    }

    if counts.has(name) {
      fail InvalidSheet { message: "applicator {name} is listed twice" }
    }

    counts[name] = row.count
  }

  Crib { counts }
}

// With a crib, what's fitted has to be among what it lists.
pub fn read_fitted(text: Str, machines: Int, maybe_owned: Crib? = none) -> Fitted
    fails InvalidSheet {
  claim if succeeds {
    every machine, _ in result.presses { 1 <= machine <= machines }
  }

  claim if succeeds and maybe_owned is some(owned) {
    every name: Name { result.presses_with(name) <= owned.count(name) }
  }

  var fitted = Fitted()
  for row in CsvFile(text).decode<FittedRow>() {
    // The prover can find this by itself, but only by a long search.
    invariant every number, _ in fitted.presses { 1 <= number <= machines }

    machine = find_machine(row.machine, machines)
    if fitted.presses.has(machine) {
      fail InvalidSheet { message: "machine {machine} is listed twice" }
    }

    fitted.set(machine, to_name(row.left_applicator), to_name(row.right_applicator))
  }

  applicators = fitted.applicators()
  if maybe_owned is some(owned) and owned.first_lacking(applicators) is some(name) {
    presses = applicators.count(other => other == name).with_noun("press", "presses")
    fail InvalidSheet {
      message: "applicator {name} is on {presses}, but the crib lists {owned.count(name)}",
    }
  }

  fitted
}

fn find_machine(written: MachineNumber, machines: Int) -> Int {
  claim if succeeds { 1 <= result <= machines }

  number = short_form(written)
  if number.to_int() is some(machine) and 1 <= machine <= machines { return machine }
  fail InvalidSheet { message: "there's no machine {number}, as --machines is {machines}" }
}

// It may be of any size, and is written as a length may be. 5.0 is whole, but 5.000 may mean five
// thousand.
fn is_whole_number(cell: Str) -> Bool {
  (digits, fraction) = cell.trim_prefix(if cell.starts_with("-") { "-" } else { "+" }).cut('.')
  if not digits.bytes.all(byte => byte.is_digit()) { return false }
  zeros = fraction else return not digits.is_empty()
  zeros.size is not 0 | 3 and zeros.bytes.all(byte => byte == '0')
}

// Returns the number as an Int would print, so +04.0 is 4.
fn short_form(number: MachineNumber) -> Text {
  magnitude = number.cut('.').0.trim_start_chars(sign_or_zero)
  if magnitude.is_empty() { return "0" }
  if number.starts_with("-") { "-{magnitude}" } else { "{magnitude}" }
}

pub fn read_wires(text: Str) -> List<Wire> fails InvalidSheet {
  claim if succeeds and has_quantity_column returned true { result.size <= 1_000_000 }

  file = CsvFile(text)
  if not has_quantity_column(file.header) {
    return wires_for(file.decode<WireRow>(allow_missing: ["quantity"]))
  }

  rows = file.decode<WireRow>()
  if rows.sum(row => i128(row.quantity)) > max_wires {
    fail InvalidSheet {
      message: "quantity: the rows add up to more than {max_wires.with_commas()} wires",
    }
  }

  wires_for(rows)
}

// An order's rows needn't be next to each other.
fn wires_for(rows: [WireRow]) -> List<Wire> {
  claim result.size == rows.sum(row => row.quantity)

  var counts = Map<Name, Int>(), wires = List<Wire>()
  for row in rows {
    order = to_name(row.order)
    stock = Stock { color: to_name(row.color), gauge: to_gauge(row.gauge) }
    tooling = Tooling { left: to_name(row.left_applicator), right: to_name(row.right_applicator) }
    edit count = counts.get_or_insert(order, 0)
    for _ in 0..row.quantity {
      count += 1
      wires.push(Wire { order, number: count, stock, tooling, length: row.length_mm })
    }
  }

  wires
}

// Refuses a heading such as Qty, since ignoring its column would lose wires.
fn has_quantity_column(header: Header) -> Bool {
  var is_found = false
  for heading in header.headings {
    word = visible_word(heading)
    if column_name(heading) == "quantity" {
      is_found = true
    } else if word.equals_no_case_ascii("quantity") or word.equals_no_case_ascii("qty") {
      fail InvalidSheet {
        message: "quantity: retype the heading {word} as just quantity, on line {header.line}",
      }
    }
  }

  is_found
}
