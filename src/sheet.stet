// Reads the cells of a CSV file that a person keeps, and says where it's wrong.
import csv
import time { Date }
import unicode
import ./layout { Layout }

// What a file may have besides its own columns. In rain.csv and labels.csv, a column such as "days
// covered" would change a wait, so those take only notes.
pub type Extra = ignored | only_notes

// Each file, with the columns that it has to have and those that it may leave out.
pub table Sheet | required: [Str]                                  | optional: [Str] | extra: Extra {
  names         | ["kind", "name"]                                 | []              | :ignored
  fields        | ["field", "soil"]                                | []              | :ignored
  changes       | ["date", "from", "to"]                           | []              | :ignored
  labels        | ["product", "crop", "soil", "months", "rain_mm"] | []              | :only_notes
  treatments    | ["date", "field", "product"]                     | []              | :ignored
  rain          | ["date", "mm"]                                   | ["days"]        | :only_notes
  plan          | ["date", "field", "crop"]                        | []              | :ignored
}

pub fn Sheet.file_name(self) -> Text { "{@name}.csv" }

pub data InputError { sheet: Sheet, line: Int, message: Text }

pub InputError is Shown {
  fn text(self) -> Text { "{@sheet.file_name()} line {@line}: {@message}" }
}

// `cells` has each of the sheet's columns that the file has, without the spaces around its text.
pub type Row { pub readonly sheet: Sheet, pub readonly line: Int, cells: Map<Text, Text> }

pub fn Sheet.error(self, line: Int, message: Str) -> InputError {
  InputError { sheet: self, line, message }
}

// Turns the contents of the sheet's file into text.
pub fn Sheet.decode(self, contents: [u8]) -> Text {
  if contents.find_invalid_utf8() is some(at) {
    line = 1 + contents[..at].count(byte => byte == '\n')
    fail @error(line, `this line isn't UTF-8 text; save the file as "CSV UTF-8"`)
  }

  contents.utf8() else panic("no byte is invalid")
}

const line_breaks: [Str] = ["\n", "\r", "\u{85}", "\u{2028}", "\u{2029}"]

// This goes by the library's own definition of a file's rows and cells, and not by our reading.
spec fn has_no_line_break(text: [u8]) -> Bool {
  every cells in csv.table_of(text, ',') {
    every cell in cells {
      every line_break in line_breaks { not cell.contains(line_break) }
    }
  }
}

// Columns may be in any order. Any extra ones that the sheet allows, such as notes, are ignored.
pub fn Sheet.rows(self, text: Str) -> List<Row> {
  // Whatever a cell is for, it lies on one line, so no row can be hidden inside it.
  claim if succeeds { has_no_line_break(csv.without_bom(text, true)) }

  @parse_rows(text) catch csv.ParseError(e) { fail @error(e.line, "{e.kind.message()}") }
}

fn Sheet.parse_rows(self, text: Str) -> List<Row> {
  var reader = csv.reader(text, ',')
  headings: List<Text> = if @next_filled(edit reader) { reader.row } else { [] }
  layout = Layout(self, headings, reader.line)
  var rows = List<Row>()
  while @next_filled(edit reader) {
    cells = layout.cells_by_column(reader.row, reader.line)
    rows.push(Row { sheet: self, line: reader.line, cells })
  }

  rows
}

spec fn is_plain(reader: csv.Reader) -> Bool {
  reader.separator_byte() == ',' and not reader.is_exact()
}

// Skips empty rows, which a spreadsheet saves as lines of commas. Returns false at the end.
fn Sheet.next_filled(self, edit reader: csv.Reader) -> Bool {
  proved require is_plain(reader)
  claim is_plain(reader)
  claim if succeeds {
    has_no_line_break(reader.remaining()) == has_no_line_break((old reader).remaining())
      and (result or has_no_line_break(reader.remaining()))
  }

  loop {
    invariant is_plain(reader)
    invariant has_no_line_break(reader.remaining()) == has_no_line_break((old reader).remaining())

    has_row = reader.next() catch e {
      // A line break that came before the mistake is its likely cause.
      if e.kind is :bare_cr or holds_line_break(reader.row) { fail @line_break_error(reader.line) }
      fail e
    }

    if not has_row { return false }
    if holds_line_break(reader.row) { fail @line_break_error(reader.line) }
    if reader.row.any(cell => not cell.is_blank()) { return true }
  }
}

// Two stray quotes, such as ditto marks among the notes, are valid CSV: all that lies between them
// is one cell, and the treatments in it would go unchecked. A true note can't be told from that.
fn holds_line_break(cells: [Text]) -> Bool {
  cells.any(cell => line_breaks.any(line_break => cell.contains(line_break)))
}

fn Sheet.line_break_error(self, line: Int) -> InputError {
  advice = "keep each cell on one line, and remove any stray quotes, such as ditto marks"
  @error(line, "a cell in this row holds a line break; {advice}")
}

pub fn Row.error(self, message: Str) -> InputError { @sheet.error(@line, message) }

pub spec fn Row.is_filled(self, column: Str) -> Bool {
  @cells.get(column) is some(cell) and not cell.is_empty()
}

pub spec fn Row.holds(self, column: Str, text: Str) -> Bool {
  @cells.get(column) is some(cell) and cell == text
}

pub fn Row.has_column(self, column: Str) -> Bool { @cells.has(column) }
pub fn Row.is_blank(self, column: Str) -> Bool { @cells[column].is_empty() }

pub fn Row.text(self, column: Str) -> Text {
  if @is_blank(column) { fail @error("the \"{column}\" cell is empty") }
  @cells[column]
}

// The error for a cell that isn't what its column takes.
pub fn Row.expected(self, column: Str, wanted: Str) -> InputError {
  @error("{column} is \"{@cells[column]}\", but should be {wanted}")
}

pub fn Row.date(self) -> Date {
  Date.read(@text("date")) else fail @expected("date", "a real date, written like 2026-06-30")
}

// Reads one name, or several with semicolons between them.
pub fn Row.names(self, column: Str) -> List<Text> {
  cell = @text(column)
  var names = List<Text>(), keys = Set<Text>()
  for part in cell.split(';') {
    name = unicode.trim(part)
    if name.is_empty() or name.chars.any(c => c.is_unsafe_to_print()) {
      fail @expected(column, "names on one line, with a semicolon between each two")
    }

    if not keys.add(unicode.name_key(name)) { fail @error("\"{name}\" is listed twice") }
    names.push(name)
  }

  names
}
