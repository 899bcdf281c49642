import random { Rng }
import ./helpers { example_text, load_replacing, refusal }
import ./records { Records }
import ./sheet { read_changes }

test "a missing column is refused even if there are no rows" {
  expect refusal(() => read_changes(each("", "from,to\n", "2026-03-01,A,B\n")))
    == `changes.csv line 1: there's no "date" column; the first row needs date,from,to`
}

test "a sheet is refused if it's unclear which cell to read" {
  expect refusal(() => read_changes("date,from,to,{each("from", " From")}\n"))
    == "changes.csv line 1: two columns have the same name"
  expect refusal(() => read_changes("date,from,to\n2026-03-01,{each("A", "A,B,C")}\n"))
    == "changes.csv line 2: a row has a different number of cells than the header"
}

test "rain.csv may have one column of days, or none" {
  expect Sheet.rain.rows(" Days ,date,mm\n 4 ,2026-07-06,18\n")[0].text("days") == "4"
  expect not Sheet.rain.rows("date,mm\n2026-07-06,18\n")[0].has_column("days")
  expect refusal(() => Sheet.rain.rows("date,mm,days,DAYS\n"))
    == "rain.csv line 1: two columns have the same name"
  expect refusal(() => Sheet.rain.rows("date,mm,days,days 2\n"))
    .starts_with(`rain.csv line 1: the column "days 2" wouldn't be checked`)
  expect refusal(() => Sheet.plan.rows("date,field,crop,days,days,days 2\n")) == "accepted"
}

test "the headings' first mistake is a numbered one, then each own column's, then any other" {
  (headings, mistake) = each(
    ("x,days,days,mm,mm,mm 2", `the column "mm 2" wouldn't be checked; keep one`),
    ("x,days,days,mm,mm", `there's no "date" column`),
    ("x,date,date", "two columns have the same name"),
    ("x,days,days,date", `there's no "mm" column`),
    ("x,days,days,date,mm", "two columns have the same name"),
    ("x,y,date,mm", `the column "x" wouldn't be checked; this file takes only`),
  )
  expect refusal(() => Sheet.rain.rows(headings)).starts_with("rain.csv line 1: {mistake}")
}

test "extra columns may share a heading, and an empty row may have any width" {
  text = each(
    "date,notes,mm,notes\n2026-06-01,,4.5,E\n",
    "date,mm\n2026-06-01,4.5\n \n",
    ",\ndate,mm\n2026-06-01,4.5\n",
  )
  expect Sheet.rain.rows(text).map(row => row.text("mm")) == ["4.5"]
  expect refusal(() => read_changes("date,flag,from,to,flag\n2026-03-01,,A,B,E\n")) == "accepted"
}

test "a sheet's rows are the same whatever columns and empty rows lie among them" (seed: u64) {
  var rng = random.new(seed), headings: List<Text> = ["Date", " field", "crop"]
  for _ in 0..rng.below(4) { headings.push(["flag", "Flag", ""][rng.below(3)]) }
  rng.shuffle(edit headings)

  var lines = List<Text>(), written = List<(Int, Text, Text)>()
  for at in 0..=rng.below(4) {
    for _ in 0..rng.below(3) {
      lines.push([",", " ", " ,"][rng.below(3)].repeat(rng.below(7)))
    }

    if at == 0 {
      lines.push(headings.join(","))
      continue
    }

    (date, field) = ("2026-06-0{at}", "Strip {at}")
    cells = headings.map(heading => match heading {
      "Date" => date
      " field" => field
      else => "E"
    })

    lines.push(cells.join(","))
    written.push((lines.size, date, field))
  }

  rows = Sheet.plan.rows(lines.join("\n"))
  expect rows.map(row => (row.line, row.text("date"), row.text("field"))) == written
}

test "a rate, a year and another sheet's numbered column are ignored" {
  text = "date,field,product,product rate,2026,crop 2\n2026-06-11,North,Quickfade,1.5,x,wheat\n"
  expect Sheet.treatments.rows(text).map(row => row.text("product")) == ["Quickfade"]
}

// Loads the example farm with one more column, at any position in one sheet.
fn load_with_column(edit rng: Rng, changed: Sheet, heading: Str) -> Records {
  position = rng.below(changed.required.size + 1)
  cell = ["", "x"][rng.below(2)]
  var text = ""
  for at, line in example_text(changed.file_name()).lines() {
    var cells = line.split(',').map(each => Text(each))
    cells.insert(position, if at == 0 { "\"{heading}\"" } else { cell })
    text += cells.join(",") + "\n"
  }

  load_replacing(changed, text)
}

test "the other sheets ignore an extra column, with a heading or without" (seed: u64) {
  var rng = random.new(seed)
  sheet = each(Sheet.names, Sheet.fields, Sheet.changes, Sheet.treatments, Sheet.plan)
  expect refusal(() => load_with_column(edit rng, sheet, each("", "days", "days covered")))
    == "accepted"
}

test "a numbered column is refused with advice that suits it" {
  (sheet, heading, advice) = each(
    (Sheet.plan, "CROP_2", `give each of its values a row of its own, under "crop"`),
    (Sheet.fields, "soil#2", `list a field's soils with semicolons between them, under "soil"`),
    (Sheet.changes, "To-2", `list a change's fields with semicolons between them, under "to"`),
    (Sheet.rain, "mm2", `keep one reading for each day, under "mm"`),
    (Sheet.rain, "Days 2", `give each reading one number of days, under "days"`),
  )
  message = "the column \"{heading}\" wouldn't be checked; {advice}, and remove the column"
  expect refusal(() => sheet.rows("\n{sheet.required.join(",")},{heading}\n"))
    == "{sheet.file_name()} line 2: {message}"
}

test "columns that are all numbered get the same advice" {
  expect refusal(() => read_changes("date,from 1,from 2,to\n"))
    .contains(`"from 1" wouldn't be checked; list a change's fields`)
}

// One of the sheet's columns in any mix of cases, and then what may stand before a number.
fn random_stem(edit rng: Rng, sheet: Sheet) -> Text {
  columns = sheet.required
  var stem = ""
  for c in columns[rng.below(columns.size)].chars {
    stem.push_char(if rng.below(2) == 0 { c } else { unicode.upper_char(c) })
  }

  marks = [" ", "_", "-", "#", "\u{a0}", "\t"]
  for _ in 0..rng.below(4) { stem += marks[rng.below(marks.size)] }
  stem
}

test "a numbered copy of any column of any sheet is refused" (seed: u64) {
  var rng = random.new(seed)
  numbers = ["0", "1", "2", "02", "2026", "99999999999999999999", "２"]
  for sheet in Sheet.all {
    padding = " ".repeat(rng.below(2))
    heading = padding + random_stem(edit rng, sheet) + numbers[rng.below(numbers.size)] + padding
    expect refusal(() => load_with_column(edit rng, sheet, heading)).cut(';').0
      == "{sheet.file_name()} line 1: the column \"{heading}\" wouldn't be checked"
  }
}

test "a column that only resembles a numbered copy is like any other extra one" (seed: u64) {
  var rng = random.new(seed)
  for sheet in Sheet.all {
    stem = random_stem(edit rng, sheet)
    of_another_sheet = if sheet == :rain { "product 2" } else { "mm 2" }
    headings: List<Text> = [
      "{stem}rate",
      "{stem}rate 2",
      "{stem}2 rate",
      "{stem}2.5",
      "{stem}2-3",
      "{stem}#",
      "by{stem}2",
      "2026",
      of_another_sheet,
    ]
    heading = headings[rng.below(headings.size)]
    outcome = refusal(() => load_with_column(edit rng, sheet, heading))
    if sheet is :rain | :labels {
      expect outcome.contains("\"{heading}\" wouldn't be checked; this file takes only")
    } else {
      expect outcome == "accepted"
    }
  }
}

// Every heading that a sheet knows, so that each is tried on the others, and some that none does.
fn random_heading(edit rng: Rng) -> Text {
  known = Sheet.all.map(sheet => sheet.required.join(",")).join(",") + ",days,notes"
  words = known.split(',').list() + ["day", "note", "weeks", "covered", "2026", "?"]
  List.filled_by(1 + rng.below(2), _ => words[rng.below(words.size)]).join(" ")
}

test "rain.csv and labels.csv ignore no column but notes and empty ones" (seed: u64) {
  var rng = random.new(seed)
  (sheet, own) = each((Sheet.rain, "date,mm,days"), (Sheet.labels, Sheet.labels.required.join(",")))
  var grid = example_text(sheet.file_name()).lines()[..4].map(line => line.split(',').list())
  for _ in 0..rng.below(4) {
    at = rng.below(grid[0].size + 1)
    heading = ["notes", " NOTES", "Notes", "", " "][rng.below(5)]
    for row, edit cells in grid {
      cell = if heading.is_blank() { ["", " "][rng.below(2)] } else { "5" }
      cells.insert(at, if row == 0 { heading } else { cell })
    }
  }

  expect refusal(() => load_replacing(sheet, grid.map(cells => cells.join(",")).join("\n")))
    == "accepted"

  // One more column has a heading, a cell, or both.
  heading = if rng.below(3) == 0 { " ".repeat(rng.below(2)) } else { random_heading(edit rng) }
  if heading == "notes" or own.split(',').has(heading) { return }
  at = rng.below(grid[0].size + 1)
  filled_row = 1 + rng.below(if heading.is_blank() { 3 } else { 4 })
  for row, edit cells in grid {
    cells.insert(at, if row == 0 { heading } else if row == filled_row { "0" } else { "" })
  }

  problem = if heading.is_blank() {
    "line {filled_row + 1}: column {at + 1} has no heading"
  } else {
    "line 1: the column \"{heading}\" wouldn't be checked"
  }

  expect refusal(() => load_replacing(sheet, grid.map(cells => cells.join(",")).join("\n")))
    .starts_with("{sheet.file_name()} {problem}")
}
