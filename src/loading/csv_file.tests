import shop/reels { Reel }
import shop/wires { Stock }
import ./files { File, crib_header, reel_header, spaces, wire_header }
import ./sheets { read_reels, read_wires }

test "columns are found by name, and spaces around a cell are dropped" {
  reels =
    read_reels("length_mm, gauge,bin,color,reel\r\n500, 0.5 ,7,\"red, white\",R1\r\n\r\n0,1,,b,R2")
  expect reels == [
    Reel("R1", Stock { color: "red, white", gauge: "0.5" }, 500),
    Reel("R2", Stock { color: "b", gauge: "1" }, 0),
  ]
}

test "spaces are dropped inside quotes too, and a spreadsheet's byte-order mark is skipped" {
  expect read_reels("\u{feff}{reel_header}\"R1 \",\" red\",0.5,5")
    == [Reel("R1", Stock { color: "red", gauge: "0.5" }, 5)]
}

test "a header alone is an empty list" {
  expect read_wires(wire_header).is_empty() and read_reels(reel_header).is_empty()
}

test "every column of every file is required" {
  file = each(File.all)
  for column in file.columns() {
    others = file.columns().filter(name => name != column)
    problem = "{column}: there's no column with this name"
    expect file.read("{others.join(",")}\n{others.map(_ => "1").join(",")}")
      == "{problem}, on line 1"
    expect file.read(file.header.replace(column, "other") + file.row.replace("#", "1"))
      == "{problem} (no field matches 'other'), on line 1"
  }
}

test "a missing column or cell is refused" {
  expect File.orders.read("") == "order: there's no column with this name, on line 1"
  expect File.orders.read("{wire_header}H1,red,0.5,5,A")
    == "a row has a different number of cells than the header, on line 2"
}

test "a column that's used can't be there twice, since either could be meant" {
  (file, space) = (each(File.all), each("", " ", "\t"))
  rows = each("", "7,{file.row.replace("#", "1")}")
  for column in file.columns() {
    problem = "{column}: two columns have this name"
    expect file.read("{space}{column},{file.header}{rows}") == "{problem}, on line 1"
    expect file.read("\n{file.header.trim()},{column}{space}\n{rows}") == "{problem}, on line 2"
  }
}

test "a heading with a line break around it names no column, but can't be beside one that does" {
  heading = each("\"count\n\"", "\"\rcount\"", "count\u{c}")
  expect File.crib.read("applicator,{heading}\nring,1")
    .starts_with("count: there's no column with this name")
  expect File.crib.read("{heading},{crib_header}") == "count: two columns have this name, on line 1"
}

test "two columns named note are ignored like any others" {
  expect read_wires("note,note,{wire_header}rush,blue tag,H1,red,0.5,90,A,B").size == 1
}

table Extra   | heading: Str {
  note        | "note"
  spaced_note | " note"
  empty       | ""
  space       | " "
  near_miss   | "Color"
}

// A file of one row, with the extra columns on either side of its own.
fn with_extras(header: Str, row: Str, before: [Extra], after: [Extra]) -> Text {
  headings =
    before.map(extra => extra.heading) + [header.trim()] + after.map(extra => extra.heading)
  "{headings.join(",")}\n{"7,".repeat(before.size)}{row}{",7".repeat(after.size)}"
}

test "other columns never change what's read" (before: List<Extra>, after: List<Extra>) {
  (reel, wire) = ("R1,red,0.5,5", "H1,red,0.5,90,A,B")
  expect read_reels(with_extras(reel_header, reel, before, after)) == read_reels(reel_header + reel)
  expect read_wires(with_extras(wire_header, wire, before, after)) == read_wires(wire_header + wire)
}

test "an ignored cell may be of any size" {
  expect read_reels("note,{reel_header}{"x".repeat(2_000_000)},R1,red,0.5,5").size == 1
}

test "a damaged file is read or refused, and never panics" (position: u16, new_byte: u8?) {
  var input = copy "{wire_header}H1,\"red\",0.5,90,A,B\nH1,red,0.5,9,A,B\n".bytes
  index = Int(position) % input.size
  if new_byte is some(byte) { input[index] = byte } else { input.truncate(index) }
  wires = read_wires(input.utf8_lossy()) catch _ { return }
  expect wires.size <= 2
}

// Returns the header, as number 0, or a row, with a note in a column that's counted from 0.
fn with_note(file: File, number: Int, note: Str, column: Int) -> Text {
  line = if number == 0 { "{file.header.trim()}" } else { file.row.replace("#", "{number}") }
  var cells = line.split(',').map(cell => "{cell}")
  cells.insert(column % (cells.size + 1), note)
  cells.join(",")
}

table Note | typed: Str {
  empty    | ""
  word     | "rush"
  quoted   | `"a, ""b"""`
  ditto    | `"`
  opening  | `"a`
  closing  | `b"`
}

test "a row that was typed with all its cells is read, or else the file is refused" (
  heading: Note,
  notes: List<Note>,
  column: u8,
) {
  (file, ending) = (each(File.all), each("\n", "\r\n"))
  var text = with_note(file, 0, heading.typed, column)
  for at, note in notes {
    text.add(ending + with_note(file, at + 1, note.typed, column))
  }

  has_stray_quote = (notes + [heading]).any(note => note is :ditto | :opening | :closing)
  result = file.read(text)
  expect result == "read {notes.size}" or (has_stray_quote and not result.starts_with("read "))
}

test "a comma inside a heading doesn't separate two headings" {
  expect File.crib.read("applicator,count,\"a, b, c\"\nring,1,\"\npin,1,\"")
    == "quotes join lines that look like separate rows, starting on line 2"
}

test "a row that isn't CSV is refused, but doesn't hide a mistake above it" {
  expect File.crib.read("{crib_header}ring,1\npin,\"1") == "a quote isn't closed, on line 3"
  expect File.crib.read("{crib_header}ring,-1\npin,\"1") == "count: can't be negative, on line 2"
}

type Commas = Int where 0 <= it <= 7

test "a note of several lines is refused just if two lines have as many commas as the header" (
  note_lines: List<Commas>,
  column: u8,
) {
  (file, ending) = (each(File.all), each("\n", "\r\n"))
  note = note_lines.map(commas => "a,".repeat(commas)).join(ending)
  header = with_note(file, 0, "note", column)
  row = with_note(file, 2, "\"{note}\"", column)
  rows = [
    header,
    "",
    with_note(file, 1, "\"a{ending}b\"", column),
    row,
    with_note(file, 3, "", column),
  ]

  full_lines = row.lines().count(line => line.count(",") >= header.count(","))
  expect file.read(rows.join(ending))
    == if full_lines >= 2 {
      "quotes join lines that look like separate rows, starting on line 5"
    } else {
      "read 3"
    }
}

table BlankCell | typed: Str {
  empty         | ""
  space         | " "
  tab           | "\t"
  no_break      | "\u{a0} "
  zero_width    | "\u{200b}"
  quoted        | `""`
  two_lines     | "\" \n\""
}

// Each blank row goes before the line that has its position, or else at the end.
data BlankRow { position: u8, cells: List<BlankCell> }

fn with_blank_rows(lines: [Text], blanks: [BlankRow], ending: Str) -> Text {
  var rows = List<Text>()
  for at in 0..=lines.size {
    for blank in blanks {
      if Int(blank.position) % (lines.size + 1) != at { continue }
      rows.push(blank.cells.map(cell => cell.typed).join(","))
    }

    if at < lines.size { rows.push(lines[at]) }
  }

  rows.join(ending)
}

test "blank rows change nothing but the line that a message gives" (blanks: List<BlankRow>) {
  (file, ending, start) = (each(File.all), each("\n", "\r\n"), each("", "\u{feff}"))
  notes = ["note", "rush", "\"a\n \n\nb\"", "last"]
  lines = List.filled_by(notes.size, number => with_note(file, number, notes[number], column: 0))
  text = start + with_blank_rows(lines, blanks, ending)
  expect file.read(text) == "read 3"

  // A row isn't blank if just its note is filled in.
  note_alone = "last" + ",".repeat(lines[0].count(","))
  line = text.cut_text("last").0.count("\n") + 1
  expect file.read(text.replace(lines[3], note_alone)).ends_with(", on line {line}")

  no_header = start + with_blank_rows([], blanks, ending)
  expect file.read(no_header).contains("there's no column with this name")
}

test "a row of any kind of space is blank" {
  for space in spaces() + ['\t', '\u{b}', '\u{c}', '\u{85}', '\u{2028}', '\u{2029}'] {
    expect File.crib.read("{space}\n{crib_header}{space},{space}\nring,1\n{space}") == "read 1"
  }
}

test "a blank row is no header to judge other rows by, and isn't judged by the header" {
  header = "applicator,count,note\n"
  joined = "quotes join lines that look like separate rows, starting on line 3"
  expect File.crib.read(",,,,,\n{header}ring,1,\"\npin,1,\"") == joined
  expect File.crib.read(" \n{header}ring,1,\"a\nb\"") == "read 1"
  expect File.crib.read("{header},,\"\n\",,\nring,1,") == "read 1"
  expect File.crib.read(",\ncount,{header}") == "count: two columns have this name, on line 2"
}

test "a line inside a note isn't a row, even if it looks like a blank one" {
  expect File.crib.read("applicator,count,note\nring,1,\"a\n,,\nb\"")
    == "quotes join lines that look like separate rows, starting on line 2"
}
