// Reads a CSV file as a person typed it or a spreadsheet saved it, whatever its columns mean.
pub module

import csv
import unicode
import shop/wires { is_blank }

// The message says where the mistake is, and what it is.
pub data InvalidSheet { message: Text }

// The first row that isn't blank. It has no headings if there's no such row.
internal data Header { headings: List<Text> = [], line: Int = 1 }

// A file that has been read as far as its header.
internal type CsvFile {
  text: Str,
  reader: csv.Reader,
  blank_lines: List<Int> = [],  // those of the blank rows that the reader has passed
  internal readonly header: Header = Header {},
}

internal fn CsvFile.new(text: Str) -> CsvFile {
  var file = CsvFile { text, reader: csv.reader(text, ',') }
  has_header = file.next_row() catch e { fail InvalidSheet { message: "{e}" } }
  if has_header {
    file.header = Header { headings: file.reader.row, line: file.reader.line }
  }

  file
}

// The order of these steps decides which message a file with several mistakes gets.
internal fn CsvFile.decode<Row: csv.Csv + Owned>(
  take self,
  allow_missing: [Str] = [],
) -> List<Row> {
  @header.refuse_repeated(csv.column_names<Row>())
  @scan_rows()

  text = @without_blank_rows()
  options = csv.Options {
    header_rules: csv.HeaderRules { duplicate_names: :first },  // Only ignored ones can repeat.
    max_row_bytes: text.size,  // The text is in memory already, so a row needs no limit.
  }

  csv.decode_with<Row>(text, options, records: csv.RecordOptions {
    allow_missing,
    trim_cells: true,
  }) catch e {
    fail InvalidSheet { message: "{e}" }
  }
}

// Moves to the next row that isn't blank, and returns whether there is one.
fn CsvFile.next_row(edit self) -> Bool {
  while @reader.next() {
    if not @reader.row.all(cell => cell.is_blank()) { return true }
    last_line = @reader.line + @reader.row.sum(cell => cell.count("\n"))
    for line in @reader.line..=last_line { @blank_lines.push(line) }
  }

  false
}

// Finds the rest of the blank rows, and refuses any other that's several rows joined. It stops at a
// row that isn't CSV. Decoding refuses that one, unless it finds a mistake further up.
fn CsvFile.scan_rows(edit self) {
  has_quotes = @text.has('"')  // Without them no row has several lines, which saves looking.
  @header.refuse_joined(@header.headings, @header.line)
  while @next_row() catch csv.ParseError(_) { false } {
    if has_quotes { @header.refuse_joined(@reader.row, @reader.line) }
  }
}

// Blank rows become empty lines, which decoding skips but still counts in line numbers.
fn CsvFile.without_blank_rows(self) -> Text {
  var lines = @text.split('\n').list()
  for line in @blank_lines { lines[line - 1] = "" }
  lines.join("\n")
}

// Two stray quotes, such as ditto marks, are valid CSV for one cell that holds the rows between
// them.
fn Header.refuse_joined(self, cells: [Text], first_line: Int) {
  if not cells.any(cell => cell.has('\n')) { return }
  separators = @headings.size - 1
  if cells.join(",").lines().count(line => line.count(",") >= separators) >= 2 {
    fail InvalidSheet {
      message: "quotes join lines that look like separate rows, starting on line {first_line}",
    }
  }
}

// `trim` drops line breaks and form feeds too, which `column_name` keeps. A heading that has one
// around it names no column, but beside the heading that does, either could be meant.
fn Header.refuse_repeated(self, columns: [Text]) {
  for column in columns {
    if @headings.count(heading => heading.trim() == column) > 1 {
      fail InvalidSheet { message: "{column}: two columns have this name, on line {@line}" }
    }
  }
}

const cell_padding = ascii_set(" \t")

// The column that decoding takes a heading for, so this has to drop just what `trim_cells` does.
internal fn column_name(heading: Str) -> Str { heading.trim_chars(cell_padding) }

// The column that a person takes a heading for: what shows on the screen, without spaces around it.
internal fn visible_word(heading: Str) -> Text {
  var visible = ""
  for char in heading.chars {
    if not unicode.is_default_ignorable(char) { visible.push_char(char) }
  }

  unicode.trim_where(visible, is_blank)
}
