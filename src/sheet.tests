import random
import ./helpers { refusal }

fn only_row(cells: Str) -> Row { Sheet.changes.rows("date,from,to\n{cells}\n")[0] }

// Reads the text as changes.csv, down to each row's date and its names under "from".
fn read_changes(text: Str) -> List<(Date, List<Text>)> {
  Sheet.changes.rows(text).map(row => (row.date(), row.names("from")))
}

test "a sheet is read as a spreadsheet saves it" {
  rows =
    Sheet.rain.rows("\u{feff}Notes, MM ,Date\r\n,,\r\n\r\n\"hail, then rain\", 4.5 ,2026-06-01\r\n")
  expect rows.size == 1 and rows[0].line == 4
  expect rows[0].text("mm") == "4.5" and "{rows[0].date()}" == "2026-06-01"
  expect refusal(() => read_changes("date,from,to,notes\n2026-03-01,A,B,\"a, b, c, d\"\n"))
    == "accepted"
}

test "UTF-8 is decoded as it is" (text: Text) { expect Sheet.plan.decode(text) == text }

test "the line of the first bad byte is counted as an editor shows it" {
  (before, line) = each(
    ("", 1),
    ("date,mm", 1),
    ("date,mm\n", 2),
    ("\u{feff}date,mm,°C\r\n\r\n2026-06-01,4,", 3),
    ("date,mm,notes\n2026-06-01,4,\"hail\n25", 3),
  )
  after = each("", "\n", "C\n")
  var contents = concat([before, [u8(each(0xb0, 0xe9, 0xff))], after])
  if each(false, true) { contents.extend(['\n', 0xb0]) }
  expect Sheet.rain.decode(contents) fails InputError { line: found, .. } and found == line
}

test "extra columns may share a heading, and an empty row may have any width" {
  text = each(
    "date,notes,mm,notes\n2026-06-01,,4.5,E\n",
    "date,mm\n2026-06-01,4.5\n \n",
    ",\ndate,mm\n2026-06-01,4.5\n",
  )
  expect Sheet.rain.rows(text).map(row => row.text("mm")) == ["4.5"]
  expect refusal(() => read_changes("date,flag,from,to,flag\n2026-03-01,,A,B,E\n")) == "accepted"
}

test "a sheet's rows are the same whatever columns and empty rows lie among them" (seed: u64) {
  var rng = random.new(seed), headings: List<Text> = ["Date", " field", "crop"]
  for _ in 0..rng.below(4) { headings.push(["flag", "Flag", ""][rng.below(3)]) }
  rng.shuffle(edit headings)

  var lines = List<Text>(), written = List<(Int, Text, Text)>()
  for at in 0..=rng.below(4) {
    for _ in 0..rng.below(3) {
      lines.push([",", " ", " ,"][rng.below(3)].repeat(rng.below(7)))
    }

    if at == 0 {
      lines.push(headings.join(","))
      continue
    }

    (date, field) = ("2026-06-0{at}", "Strip {at}")
    cells = headings.map(heading => match heading {
      "Date" => date
      " field" => field
      else => "E"
    })

    lines.push(cells.join(","))
    written.push((lines.size, date, field))
  }

  rows = Sheet.plan.rows(lines.join("\n"))
  expect rows.map(row => (row.line, row.text("date"), row.text("field"))) == written
}

test "a sheet is refused if it's unclear which cell to read" {
  expect refusal(() => read_changes("date,from,to,{each("from", " From")}\n"))
    == "changes.csv line 1: two columns have the same name"
  expect refusal(() => read_changes("date,from,to\n2026-03-01,{each("A", "A,B,C")}\n"))
    == "changes.csv line 2: a row has a different number of cells than the header"
}

test "a numbered column is refused with advice that suits it" {
  (sheet, heading, advice) = each(
    (Sheet.plan, "CROP_2", `give each of its values a row of its own, under "crop"`),
    (Sheet.fields, "soil#2", `list a field's soils with semicolons between them, under "soil"`),
    (Sheet.changes, "To-2", `list a change's fields with semicolons between them, under "to"`),
    (Sheet.rain, "mm2", `keep one reading for each day, under "mm"`),
    (Sheet.rain, "Days 2", `give each reading one number of days, under "days"`),
  )
  message = "the column \"{heading}\" wouldn't be checked; {advice}, and remove the column"
  expect refusal(() => sheet.rows("\n{sheet.required.join(",")},{heading}\n"))
    == "{sheet.file_name()} line 2: {message}"
}

test "columns that are all numbered get the same advice" {
  expect refusal(() => read_changes("date,from 1,from 2,to\n"))
    .contains(`"from 1" wouldn't be checked; list a change's fields`)
}

test "the headings' first mistake is a numbered one, then each own column's, then any other" {
  (headings, mistake) = each(
    ("x,days,days,mm,mm,mm 2", `the column "mm 2" wouldn't be checked; keep one`),
    ("x,days,days,mm,mm", `there's no "date" column`),
    ("x,date,date", "two columns have the same name"),
    ("x,days,days,date", `there's no "mm" column`),
    ("x,days,days,date,mm", "two columns have the same name"),
    ("x,y,date,mm", `the column "x" wouldn't be checked; this file takes only`),
  )
  expect refusal(() => Sheet.rain.rows(headings)).starts_with("rain.csv line 1: {mistake}")
}

test "a rate, a year and another sheet's numbered column are ignored" {
  text = "date,field,product,product rate,2026,crop 2\n2026-06-11,North,Quickfade,1.5,x,wheat\n"
  expect Sheet.treatments.rows(text).map(row => row.text("product")) == ["Quickfade"]
}

test "a cell can list several names" {
  expect only_row("2026-03-01,Long Acre ; Creek,Home").names("from") == ["Long Acre", "Creek"]
}

test "a mistake is reported with its file and line" {
  (row, message) = each(
    ("2026-02-30,A,B", `date is "2026-02-30", but should be a real date, written like 2026-06-30`),
    ("2026-03-01, ,B", `the "from" cell is empty`),
    (
      "2026-03-01,A;,B",
      `from is "A;", but should be names on one line, with a semicolon between each two`,
    ),
    ("2026-03-01,A; a,B", `"a" is listed twice`),
    ("2026-03-01,\"A,B", "a quote isn't closed"),
  )
  expect refusal(() => read_changes("date,from,to\n{row}\n")) == "changes.csv line 2: {message}"
}

test "a missing column is refused even if there are no rows" {
  expect refusal(() => read_changes(each("", "from,to\n", "2026-03-01,A,B\n")))
    == `changes.csv line 1: there's no "date" column; the first row needs date,from,to`
}

test "rain.csv may have one column of days, or none" {
  expect Sheet.rain.rows(" Days ,date,mm\n 4 ,2026-07-06,18\n")[0].text("days") == "4"
  expect not Sheet.rain.rows("date,mm\n2026-07-06,18\n")[0].has_column("days")
  expect refusal(() => Sheet.rain.rows("date,mm,days,DAYS\n"))
    == "rain.csv line 1: two columns have the same name"
  expect refusal(() => Sheet.rain.rows("date,mm,days,days 2\n"))
    .starts_with(`rain.csv line 1: the column "days 2" wouldn't be checked`)
  expect refusal(() => Sheet.plan.rows("date,field,crop,days,days,days 2\n")) == "accepted"
}

// The text with a cell put into each of its lines, at the same position.
fn with_cell(lines: [Str], at: Int, cell_for_line: fn() -> Str) -> Text {
  var text = List<Text>()
  for line in lines {
    var cells = line.split(',').list()
    cells.insert(at, cell_for_line())
    text.push(cells.join(","))
  }

  text.join("\n")
}

fn expect_line_break(sheet: Sheet, line: Int, text: Str) {
  expect refusal(() => sheet.rows(text))
    == "{sheet.file_name()} line {line}: a cell in this row holds a line break; "
      + "keep each cell on one line, and remove any stray quotes, such as ditto marks"
}

test "a cell or heading with a line break is refused, with the line where its row begins" {
  in_first_row = [
    // Stray quotes in one column of notes, which may have commas too.
    "date,from,to,notes\n2026-03-01,A,B,\"\n2026-04-01,C,D,\"\n",
    "date,notes,from,to\r\n2026-03-01,\",A,B\r\n\r\n2026-04-01,x,C,D\r\n2026-05-01,\",E,F\r\n",
    "notes,date,from,to\n\"tall,2026-03-01,A,B\nweeds 4\",2026-04-01,C,D\n",
    "date,from,to,notes\n2026-03-01,A,B,\"calm, dry\n2026-04-01,C,D,\"\n",
    "date,from,to,notes\n2026-03-01,A,B,\"\n2026-04-01,C,D,thistle, 4\"\n",
    "date,from,to,notes\n2026-03-01,A,B,\"sold\n2026-04-01,C,D,\nin spring\"\n",

    // Stray quotes, of which the first is in a short row.
    "date,from,to,by,notes\n2026-03-01,A,B,\"\n2026-04-01,C,D,\",sold\n",
    "notes,date,from,to,by\n\",2026-03-01,A,B\n\",2026-04-01,C,D,me\n",

    // True notes, which can't be told from stray quotes.
    "date,from,to,notes\n2026-03-01,A,B,\"sold\nin spring\"\n",
    "date,from,to,notes\n2026-03-01,A,B,\"fence moved,\nby us, in spring\"\n",
    "date,from,to,notes\n2026-03-01,A,B,\"sow early\rif it is dry\"\n",
  ]
  for text in in_first_row { expect_line_break(:changes, 2, text) }

  beside_days = [
    "days,notes,date,mm\n1,\"hail\nwind, rain\",2026-07-06,18\n",
    "notes,date,mm,days\n\",2026-07-01,5\n\",2026-07-06,18,4\n",
    "days,notes,date,mm\n,\",2026-07-01,5\n4,\",2026-07-06,18\n",
  ]
  for text in beside_days { expect_line_break(:rain, 2, text) }

  expect_line_break(:changes, 1, "date,from,to,\"notes\n2026-04-01,C,D,weeds 4\"\n")
  for at in 0..=3 {
    text = with_cell(["date,from,to", "2026-03-01,A,B"], at, () => "\"sold, at last\nin spring\"")
    expect_line_break(:changes, 1, text)
  }
}

test "a line break is reported ahead of the mistakes that it leads to" {
  row = each(
    "2026-03-01,A,\"\n2026-04-01,C,\"D, E\"",
    "2026-03-01,\"A\nB\",C\rD",
    "2026-03-01,\"A\nB\",\"C",
    "2026-03-01,A,B\u{2028}2026-04-01,C,D",
  )
  expect_line_break(:changes, 3, "date,from,to\n\n{row}\n")
}

// Each of these gives two changes with any notes, and says whether one of their rows is short.
fn with_notes_in_any_column() -> (Text, Bool) {
  notes = ["dry", `"`, `"calm`, `"calm, dry`, `4"`, `thistle, 4"`, `"calm, dry"`]
  (lines, has_short_row) = each(
    (["date,from,to", "2026-03-01,A,B", "2026-04-01,C,D"], false),
    (["date,from,to,by", "2026-03-01,A,B", "2026-04-01,C,D,me"], true),
    (["date,from,to,by", "2026-03-01,A,B,me", "2026-04-01,C,D"], true),
  )
  (with_cell(lines, each(0..=3), () => notes[each(0..notes.size)]) + "\n", has_short_row)
}

fn with_notes_after_any_cells() -> (Text, Bool) {
  notes = ["dry", `"`, `"calm`, `4"`, `"calm, dry"`]
  var text = "date,from,to,rate,by,notes\n"
  for start in ["2026-03-01,A,B", "2026-04-01,C,D"] {
    text += start + ",x".repeat(each(0..=2)) + ",{notes[each(0..notes.size)]}\n"
  }

  (text, text.count(",x") < 4)
}

test "whatever quotes are in the notes, each line is read as a row or the sheet is refused" {
  (text, has_short_row) = if each(true, false) {
    with_notes_in_any_column()
  } else {
    with_notes_after_any_cells()
  }

  rows = Sheet.changes.rows(text) catch _ {
    expect has_short_row or text.lines().any(line => line.count(`"`) == 1)
    return
  }

  expect rows.map(row => "{row.line}: {row.date()} {row.text("from")} {row.text("to")}")
    == ["2: 2026-03-01 A B", "3: 2026-04-01 C D"]
}
