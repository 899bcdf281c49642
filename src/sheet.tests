import random
import ./helpers { example_text, load_replacing, refusal }

fn only_row(cells: Str) -> Row { Sheet.changes.rows("date,from,to\n{cells}\n")[0] }

// Reads the text as changes.csv, down to each row's date and its names under "from".
pub fn read_changes(text: Str) -> List<(Date, List<Text>)> {
  Sheet.changes.rows(text).map(row => (row.date(), row.names("from")))
}

test "a sheet is read as a spreadsheet saves it" {
  rows =
    Sheet.rain.rows("\u{feff}Notes, MM ,Date\r\n,,\r\n\r\n\"hail, then rain\", 4.5 ,2026-06-01\r\n")
  expect rows.size == 1 and rows[0].line == 4
  expect rows[0].text("mm") == "4.5" and "{rows[0].date()}" == "2026-06-01"
  expect refusal(() => read_changes("date,from,to,notes\n2026-03-01,A,B,\"a, b, c, d\"\n"))
    == "accepted"
}

test "UTF-8 is decoded as it is" (text: Text) { expect Sheet.plan.decode(text) == text }

test "the line of the first bad byte is counted as an editor shows it" {
  (before, line) = each(
    ("", 1),
    ("date,mm", 1),
    ("date,mm\n", 2),
    ("\u{feff}date,mm,°C\r\n\r\n2026-06-01,4,", 3),
    ("date,mm,notes\n2026-06-01,4,\"hail\n25", 3),
  )
  after = each("", "\n", "C\n")
  var contents = concat([before, [u8(each(0xb0, 0xe9, 0xff))], after])
  if each(false, true) { contents.extend(['\n', 0xb0]) }
  expect Sheet.rain.decode(contents) fails InputError { line: found, .. } and found == line
}

test "a cell can list several names" {
  expect only_row("2026-03-01,Long Acre ; Creek,Home").names("from") == ["Long Acre", "Creek"]
}

test "a mistake is reported with its file and line" {
  (row, message) = each(
    ("2026-02-30,A,B", `date is "2026-02-30", but should be a real date, written like 2026-06-30`),
    ("2026-03-01, ,B", `the "from" cell is empty`),
    (
      "2026-03-01,A;,B",
      `from is "A;", but should be names on one line, with a semicolon between each two`,
    ),
    ("2026-03-01,A; a,B", `"a" is listed twice`),
    ("2026-03-01,\"A,B", "a quote isn't closed"),
  )
  expect refusal(() => read_changes("date,from,to\n{row}\n")) == "changes.csv line 2: {message}"
}

// The text with a cell put into each of its lines, at the same position.
fn with_cell(lines: [Str], at: Int, cell_for_line: fn() -> Str) -> Text {
  var text = List<Text>()
  for line in lines {
    var cells = line.split(',').list()
    cells.insert(at, cell_for_line())
    text.push(cells.join(","))
  }

  text.join("\n")
}

fn expect_line_break(sheet: Sheet, line: Int, text: Str) {
  expect refusal(() => sheet.rows(text))
    == "{sheet.file_name()} line {line}: a cell in this row holds a line break; "
      + "keep each cell on one line, and remove any stray quotes, such as ditto marks"
}

test "a cell or heading with a line break is refused, with the line where its row begins" {
  in_first_row = [
    // Stray quotes in one column of notes, which may have commas too.
    "date,from,to,notes\n2026-03-01,A,B,\"\n2026-04-01,C,D,\"\n",
    "date,notes,from,to\r\n2026-03-01,\",A,B\r\n\r\n2026-04-01,x,C,D\r\n2026-05-01,\",E,F\r\n",
    "notes,date,from,to\n\"tall,2026-03-01,A,B\nweeds 4\",2026-04-01,C,D\n",
    "date,from,to,notes\n2026-03-01,A,B,\"calm, dry\n2026-04-01,C,D,\"\n",
    "date,from,to,notes\n2026-03-01,A,B,\"\n2026-04-01,C,D,thistle, 4\"\n",
    "date,from,to,notes\n2026-03-01,A,B,\"sold\n2026-04-01,C,D,\nin spring\"\n",

    // Stray quotes, of which the first is in a short row.
    "date,from,to,by,notes\n2026-03-01,A,B,\"\n2026-04-01,C,D,\",sold\n",
    "notes,date,from,to,by\n\",2026-03-01,A,B\n\",2026-04-01,C,D,me\n",

    // True notes, which can't be told from stray quotes.
    "date,from,to,notes\n2026-03-01,A,B,\"sold\nin spring\"\n",
    "date,from,to,notes\n2026-03-01,A,B,\"fence moved,\nby us, in spring\"\n",
    "date,from,to,notes\n2026-03-01,A,B,\"sow early\rif it is dry\"\n",
  ]
  for text in in_first_row { expect_line_break(:changes, 2, text) }

  beside_days = [
    "days,notes,date,mm\n1,\"hail\nwind, rain\",2026-07-06,18\n",
    "notes,date,mm,days\n\",2026-07-01,5\n\",2026-07-06,18,4\n",
    "days,notes,date,mm\n,\",2026-07-01,5\n4,\",2026-07-06,18\n",
  ]
  for text in beside_days { expect_line_break(:rain, 2, text) }

  expect_line_break(:changes, 1, "date,from,to,\"notes\n2026-04-01,C,D,weeds 4\"\n")
  for at in 0..=3 {
    text = with_cell(["date,from,to", "2026-03-01,A,B"], at, () => "\"sold, at last\nin spring\"")
    expect_line_break(:changes, 1, text)
  }
}

test "a line break in any cell or heading is refused, with the line of its row" (seed: u64) {
  var rng = random.new(seed)
  line_break = each("\n", "\r\n", "\r", "\u{85}", "\u{2028}", "\u{2029}")
  for sheet in Sheet.all {
    // The example's first rows, with a column of notes and an empty row among them.
    notes_at = rng.below(sheet.required.size + 1)
    var grid = List<List<Text>>()
    for at, line in example_text(sheet.file_name()).lines()[..3] {
      grid.push(line.split(',').map(cell => Text(cell)))
      grid[at].insert(notes_at, if at == 0 { "notes" } else { ["", `"wet, cold"`][rng.below(2)] })
    }

    grid.insert(rng.below(4), List.filled(1 + rng.below(7), ""))
    row = rng.below(grid.size)
    column = rng.below(grid[row].size)
    var cell = grid[row][column].replace(`"`, "")
    cell.insert([0, cell.size / 2, cell.size][rng.below(3)], line_break)

    // Without quotes, an LF would just end the row.
    is_quoted = line_break.has('\n') or rng.below(2) == 0
    grid[row][column] = if is_quoted { "\"{cell}\"" } else { cell }
    text = grid.map(cells => cells.join(",")).join("\r\n")
    expect refusal(() => load_replacing(sheet, text))
      .starts_with("{sheet.file_name()} line {row + 1}: a cell in this row holds a line break")
  }
}

test "a line break is reported ahead of the mistakes that it leads to" {
  row = each(
    "2026-03-01,A,\"\n2026-04-01,C,\"D, E\"",
    "2026-03-01,\"A\nB\",C\rD",
    "2026-03-01,\"A\nB\",\"C",
    "2026-03-01,A,B\u{2028}2026-04-01,C,D",
  )
  expect_line_break(:changes, 3, "date,from,to\n\n{row}\n")
}

// Each of these gives two changes with any notes, and says whether one of their rows is short.
fn with_notes_in_any_column() -> (Text, Bool) {
  notes = ["dry", `"`, `"calm`, `"calm, dry`, `4"`, `thistle, 4"`, `"calm, dry"`]
  (lines, has_short_row) = each(
    (["date,from,to", "2026-03-01,A,B", "2026-04-01,C,D"], false),
    (["date,from,to,by", "2026-03-01,A,B", "2026-04-01,C,D,me"], true),
    (["date,from,to,by", "2026-03-01,A,B,me", "2026-04-01,C,D"], true),
  )
  (with_cell(lines, each(0..=3), () => notes[each(0..notes.size)]) + "\n", has_short_row)
}

fn with_notes_after_any_cells() -> (Text, Bool) {
  notes = ["dry", `"`, `"calm`, `4"`, `"calm, dry"`]
  var text = "date,from,to,rate,by,notes\n"
  for start in ["2026-03-01,A,B", "2026-04-01,C,D"] {
    text += start + ",x".repeat(each(0..=2)) + ",{notes[each(0..notes.size)]}\n"
  }

  (text, text.count(",x") < 4)
}

test "whatever quotes are in the notes, each line is read as a row or the sheet is refused" {
  (text, has_short_row) = if each(true, false) {
    with_notes_in_any_column()
  } else {
    with_notes_after_any_cells()
  }

  rows = Sheet.changes.rows(text) catch _ {
    expect has_short_row or text.lines().any(line => line.count(`"`) == 1)
    return
  }

  expect rows.map(row => "{row.line}: {row.date()} {row.text("from")} {row.text("to")}")
    == ["2: 2026-03-01 A B", "3: 2026-04-01 C D"]
}
