import unicode
import shop/presses { Presses }
import ./files { File, crib_header, fitted_header, reel_header, spaces, wire_header }

test "wires are numbered within their order, and equal rows are separate wires" {
  wires = read_wires("{wire_header}H1,red,0.5,90,A,B\nH2,red,0.5,90,A,B\nH1,red,0.5,90,A,B\n")
  expect wires.map(wire => "{wire.order}#{wire.number}") == ["H1#1", "H2#1", "H1#2"]
  expect wires[0] == Wire {
    order: "H1",
    number: 1,
    stock: Stock { color: "red", gauge: "0.5" },
    tooling: Tooling { left: "A", right: "B" },
    length: 90,
  }
}

test "names are kept as they're written, and reels in the file's order" {
  expect read_reels("{reel_header}r1,Red,.50,5\nR2,red,0.5,0\nR1,RED,AWG20,9") == [
    Reel("r1", Stock { color: "Red", gauge: ".50" }, 5),
    Reel("R2", Stock { color: "red", gauge: "0.5" }, 0),
    Reel("R1", Stock { color: "RED", gauge: "AWG20" }, 9),
  ]

  wires = read_wires("{wire_header}h1,Red,.50,9,Pin,pin\nH1,red,AWG20,9,pin,Pin")
  expect wires.map(wire => "{wire.order}#{wire.number}") == ["h1#1", "H1#1"]
  expect wires.map(wire => "{wire.stock.color} {wire.stock.gauge}") == ["Red .50", "red AWG20"]
  expect wires.map(wire => "{wire.tooling.left}/{wire.tooling.right}") == ["Pin/pin", "pin/Pin"]
}

// Both files read a gauge that's written this way as `expected`, and keep it in their other names.
fn expect_gauge(written: Str, expected: Str) {
  reel = read_reels("{reel_header}{written},{written},{written},5")[0]
  wire = read_wires("{wire_header}{written},{written},{written},5,{written},{written}")[0]
  expect reel.stock.gauge == expected and wire.stock == reel.stock
  for name in [reel.name, reel.stock.color, wire.order, wire.tooling.left, wire.tooling.right] {
    expect name == written
  }
}

test "a decimal gauge is read in its short form, however many zeros follow it" (
  whole: u8,
  thousandths: u16,
) {
  var short = "{each("", "0")}{whole}.{thousandths.zero_pad(3)}"
  written = short + "0".repeat(each(0, 1, 30))
  while short.ends_with("0") { _ = short.pop() }
  expect_gauge(written, short.trim_suffix("."))
}

test "a decimal gauge keeps the zeros before its point, and those between its digits" {
  (written, short) = each(
    ("1.0", "1"),
    ("1.00", "1"),
    ("0.50", "0.5"),
    ("10.0", "10"),
    ("0.0", "0"),
    ("00.0", "00"),
    ("1.050", "1.05"),
  )

  expect_gauge(written, short)
}

test "any other gauge stays as it's written" {
  gauge = each("10", "0", "00", ".50", "1.", "1.0 mm2", "1.0.0", "-1.0", "2x1.50", "1.0e10", "١.0")
  expect_gauge(gauge, gauge)
}

test "spaces around a gauge don't keep its zeros" {
  expect read_reels("{reel_header}R1,red,\u{a0}1.0\u{a0},5")
    == read_reels("{reel_header}R1,red,1,5")
}

test "a column named quantity repeats a wire" {
  expect read_wires("quantity,{wire_header}3,H1,red,0.5,90,A,B").size == 3
}

// Orders with one row for each of these cells, under this heading.
fn with_quantities(heading: Str, cells: [Str]) -> Text {
  "{heading},{wire_header}" + cells.map(cell => "{cell},H1,red,0.5,90,A,B\n").join("")
}

test "a quantity is written as a length may be, and spaces around its heading are dropped" {
  heading = each("quantity", " quantity\t", "\"quantity \"", "\u{feff}quantity")
  expect read_wires(with_quantities(heading, [each("5", "5.0", " 5 ", "05", "\"5\"")])).size == 5
}

test "a quantity is a whole number from 0 up, and is never filled in" {
  (cell, problem) = each(
    ("", "is empty, but must be a whole number"),
    (" ", "is empty, but must be a whole number"),
    ("-1", "can't be negative"),
    ("1.5", "must be a whole number"),
    ("5.000", "must be a whole number"),
    ("two", "must be a whole number"),
    ("9223372036854775808", "must be a whole number"),
    ("1000001", "can't be more than 1,000,000"),
  )

  expect File.orders.read(with_quantities("quantity", ["1", cell]))
    == "quantity: {problem}, on line 3"
}

test "a row of 0 orders nothing but has to be good, and a row of empty cells is still skipped" {
  expect read_wires(with_quantities("quantity", ["0"]) + ",,,,,,\n").is_empty()
  expect File.orders.read("quantity,{wire_header}0,H1,red,0.5,0,A,B")
    == "length_mm: must be at least 1, on line 2"
  expect File.orders.read("quantity,{wire_header}0,,,,,,") == "order: can't be blank, on line 2"
}

// test/large.sh orders exactly as many as are allowed.
test "quantities can't add up to more than a million" {
  expect File.orders.read(with_quantities("quantity", ["1000000", "0", "1"]))
    == "quantity: the rows add up to more than 1,000,000 wires"
}

test "the quantity column can't be there twice" {
  expect File.orders.read(with_quantities("quantity, quantity", ["2,2"]))
    == "quantity: two columns have this name, on line 1"
}

test "a heading that reads quantity or qty is never passed over" (
  is_short: Bool,
  capitals: [Bool; 8],
) {
  word = if is_short { "qty" } else { "quantity" }
  var heading = ""
  for at, letter in word.bytes {
    heading.push_char(Char(if capitals[at] { letter.upper_ascii() } else { letter }))
  }

  if heading == "quantity" { return }
  problem = "quantity: retype the heading {heading} as just quantity, on line 1"
  expect File.orders.read(with_quantities(heading, ["2"])) == problem
  expect File.orders.read(with_quantities(" {heading} ", [])) == problem
  expect File.orders.read(with_quantities("quantity,{heading}", ["2,2"])) == problem
}

test "no kind of space hides a quantity heading" {
  for space in spaces() + ['\n', '\r'] {
    if space is ' ' | '\t' { continue }
    for heading in ["\"{space}Qty\"", "\"quantity{space}\""] {
      expect File.orders.read(with_quantities(heading, ["2"]))
        .starts_with("quantity: retype the heading")
    }
  }
}

// Every character that doesn't show.
fn invisibles() -> List<Char> {
  var chars = List<Char>()
  for code in 0..=0x10ffff {
    if Char.of(u32(code)) is some(char) and unicode.is_default_ignorable(char) { chars.push(char) }
  }

  chars
}

test "no invisible character hides a quantity heading, wherever it is" {
  for mark in invisibles() {
    for word in ["quantity", "Qty"] {
      var headings: List<Text> = ["{mark} {mark}{word}{mark}\u{a0}{mark}"]
      for at in 0..=word.size { headings.push("{word[..at]}{mark}{word[at..]}") }
      for heading in headings {
        expect File.orders.read("{wire_header.trim()},{heading}\nH1,red,0.5,90,A,B,2")
          == "quantity: retype the heading {word} as just quantity, on line 1"
      }
    }
  }
}

test "any other spelling of quantity is ignored, and so is every spelling in the reels" {
  other = each("qty.", "quantities", "order quantity", "count", "qty.\u{200e}", "q ty")
  expect read_wires(with_quantities(other, ["5"])).size == 1

  heading = each("quantity", "Quantity", "qty", "quantity\u{200e}")
  expect read_reels("{heading},{heading},{reel_header}-1,,R1,red,0.5,5")
    == read_reels("{reel_header}R1,red,0.5,5")
}

test "a wire's length is a whole number from 1 up" {
  row = "{wire_header}H1,red,0.5,"
  expect File.orders.read("{row}{each(0, -5)},A,B") == "length_mm: must be at least 1, on line 2"

  length = each("1.5", "1.000", "\"1,000\"", "9223372036854775808")
  expect File.orders.read("{row}{length},A,B") == "length_mm: must be a whole number, on line 2"
}

test "a name can't be blank, or break the report's lines" {
  expect File.orders.read("{wire_header}H1, ,0.5,5,A,B") == "color: can't be blank, on line 2"
  expect File.orders.read("{wire_header}H1,\"a\nb\",0.5,5,A,B")
    == "color: can't have control characters, on line 2"
}

test "an empty cell is refused, and never filled in" {
  file = each(File.all)
  for column in file.columns() {
    cells = file.columns().map(name => if name == column { "" } else { "1" })
    is_number = column is "length_mm" | "count" | "machine"
    problem = if is_number { "is empty, but must be a whole number" } else { "can't be blank" }
    expect file.read(file.header + cells.join(",")) == "{column}: {problem}, on line 2"
  }
}

test "a reel can't be negative, or be listed twice" {
  expect File.reels.read("{reel_header}R1,red,1,-1") == "length_mm: can't be negative, on line 2"
  expect File.reels.read("{reel_header}R1,red,1,5\nR1,blue,1,5") == "reel R1 is listed twice"
}

test "a no-break space doesn't hide a reel that's listed twice" {
  expect File.reels.read("{reel_header}R1,red,1,5\nR1\u{a0},red,1,5") == "reel R1 is listed twice"
}

// Both files are read the same whichever of these fills their names' cells.
fn expect_one_name(a: Str, b: Str) {
  expect read_reels("{reel_header}{a},{a},{a},5") == read_reels("{reel_header}{b},{b},{b},5")
  expect read_wires("{wire_header}{a},{a},{a},5,{a},{a}\n{b},{b},{b},5,{b},{b}")
    == read_wires(wire_header + "{b},{b},{b},5,{b},{b}\n".repeat(2))
}

test "every kind of space is dropped around a name, and one with width is a plain space inside it" {
  for space in spaces() {
    expect_one_name("{space}a b", "a b")
    expect_one_name("a b{space} {space}", "a b")
    if space.is_space() { expect_one_name("a{space}b", "a b") }
  }
}

test "a name is the same however its accents are stored" (text: Text) {
  name = "é{text}ệ".replace("\"", "").replace(",", "")
  if name.chars.any(char => char.is_unsafe_to_print()) { return }
  expect_one_name(unicode.nfd(name), unicode.nfc(name))
}

test "a crib is read as the reels are, and has none of what it doesn't list" {
  owned =
    read_crib("count,applicator,Qty,Qty\r\n2.0, ring\u{a0},A,\r\n\r\n,,,\r\n0,tab,C,\r\n1,None,,")
  names: List<Name> = ["ring", "tab", "None", "Ring", "pin"]
  expect names.map(name => Int(owned.count(name))) == [2, 0, 1, 0, 0]
  expect read_crib(crib_header).counts.is_empty()
}

test "a count is a whole number from 0 up, and is never filled in" {
  (cell, problem) = each(
    ("", "is empty, but must be a whole number"),
    ("-1", "can't be negative"),
    ("1.5", "must be a whole number"),
    ("5.000", "must be a whole number"),
    ("9223372036854775808", "must be a whole number"),
  )

  expect File.crib.read("{crib_header}pin,1\nring,{cell}") == "count: {problem}, on line 3"
}

test "a crib can't list none, or an applicator twice, whatever the spaces and counts" {
  (space, count) = (each("", " ", "\u{a0}"), each(0, 2))
  expect File.crib.read("{crib_header}ring,1\nnone{space},{count}")
    == "applicator none means a bare end, and can't be listed"
  expect File.crib.read("{crib_header}spade,{count}\nring,1\nspade{space},{count}")
    == "applicator spade is listed twice"
}

test "what's fitted is read as the reels are, and none or no row means an empty press" {
  header = "right_applicator,Qty,machine,Qty,left_applicator\r\n"
  rows = "None,,4,, ring\u{a0}\r\n\r\n,,,,\r\npin,A, 1.0 ,,none\u{a0}\r\nnone,,3,,none"
  fitted = read_fitted(header + rows, machines: 4)
  expect fitted.on(1) == Presses { right: "pin" }
  expect fitted.on(2) == Presses {} and fitted.on(3) == Presses {}
  expect fitted.on(4) == Presses { left: "ring", right: "None" }
  expect read_fitted(fitted_header, machines: 1).presses.is_empty()
}

test "a fitted row needs a whole number and two names" {
  (row, problem) = each(
    (",ring,pin", "machine: is empty, but must be a whole number"),
    ("1.5,ring,pin", "machine: must be a whole number"),
    ("5.000,ring,pin", "machine: must be a whole number"),
    ("1,,pin", "left_applicator: can't be blank"),
    ("1,ring, ", "right_applicator: can't be blank"),
    ("1,ring,\u{a0}", "right_applicator: can't be blank"),
  )

  expect File.fitted.read("{fitted_header}2,pin,pin\n{row}") == "{problem}, on line 3"
}

test "a machine can't be listed twice or be one that the shop lacks, even with empty presses" {
  (presses, missing) = (each("ring,pin", "none,none"), each(-1, 0, 21))
  expect File.fitted.read("{fitted_header}1,{presses}\n20,{presses}", machines: 20) == "read 2"
  expect File.fitted.read("{fitted_header}17,{presses}\n2,pin,pin\n17.0,{presses}")
    == "machine 17 is listed twice"
  expect File.fitted.read("{fitted_header}{missing},{presses}", machines: 20)
    == "there's no machine {missing}, as --machines is 20"
}

type Digit = Int where 0 <= it <= 9

test "a machine that the shop lacks is named, however long its number is" (digits: List<Digit>) {
  number = "21{digits.map(digit => "{digit}").join("")}{"0".repeat(each(0, 17, 40, 6000))}"
  (written, shown) = each((number, number), ("-{number}", "-{number}"), (" +00{number}.0 ", number))

  expect File.fitted.read("{fitted_header}1,ring,pin\n{written},ring,pin", machines: 20)
    == "there's no machine {shown}, as --machines is 20"
}

test "a machine is written just as a length may be" {
  for sign in ["", "+", "-", "--", "+ ", "\u{a0}"] {
    for whole in ["", "0", "00", "7", "007", "70", "1e1", "1_0", "٧"] {
      for fraction in ["", ".", ".0", ".00", ".000", ".0000", ".5", ".05", ".0.0", " .0"] {
        cell = "{sign}{whole}{fraction}"
        as_length = "{reel_header}R1,red,1,{cell}"
        problem = File.reels.read(as_length)
        expect File.fitted.read("{fitted_header}{cell},ring,pin", machines: 20)
          == if problem == "read 1" {
            number = read_reels(as_length)[0].start
            if number == 7 { "read 1" } else { "there's no machine {number}, as --machines is 20" }
          } else if problem.contains("negative") {
            "there's no machine -{whole.trim_prefix("00")}, as --machines is 20"
          } else {
            problem.replace("length_mm", "machine")
          }
      }
    }
  }
}

test "with a crib, no more of an applicator can be fitted than it lists" {
  owned = read_crib("{crib_header}ring,2\ntab,0")
  expect File.fitted.read("{fitted_header}1,ring,none\n9,none,ring", maybe_owned: owned) == "read 2"
  expect File.fitted.read("{fitted_header}1,ring,ring\n9,none,ring", maybe_owned: owned)
    == "applicator ring is on 3 presses, but the crib lists 2"
  unowned = each("tab", "pin")
  expect File.fitted.read("{fitted_header}1,ring,{unowned}", maybe_owned: owned)
    == "applicator {unowned} is on 1 press, but the crib lists 0"
}
