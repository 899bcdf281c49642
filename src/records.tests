import random { Rng }
import ./helpers { day, example_text, refusal }

// Loads the example farm with more rows at the end of one sheet.
fn load_adding(changed: Sheet, rows: Str) -> Records {
  load(each => example_text(each.file_name()) + if each == changed { rows } else { "" })
}

// Loads the example farm with other text in place of one sheet's. Its years of rain are left out,
// since no other sheet depends on them, and reading them makes the generated tests slow.
fn load_replacing(changed: Sheet, text: Str) -> Records {
  load(each => match each {
    _ if each == changed => text
    :rain => "date,mm"
    else => example_text(each.file_name())
  })
}

test "names match whatever their case, and keep their declared spelling" {
  sowing = load_adding(:plan, "2027-05-01, home block ,WHEAT").plan[4]
  expect sowing.field == "Home Block" and sowing.crop == "wheat"
}

test "a misspelled name is refused wherever it is" {
  expect refusal(() => load_adding(:fields, "Flat,snad"))
    == `fields.csv line 9: there's no soil called "snad" in names.csv`
  expect refusal(() => load_adding(:changes, "2027-01-01,Long Acre,Flat"))
    == `changes.csv line 4: there's no field called "Flat" in fields.csv`
  expect refusal(() => load_adding(:changes, "2027-01-01,Flat,Creek"))
    .contains(`no field called "Flat"`)
  expect refusal(() => load_adding(:labels, "Lingeroll,oats,sand,1,0"))
    .contains(`no product called "Lingeroll"`)
  expect refusal(() => load_adding(:labels, "Lingerol,lentil,sand,1,0"))
    .contains(`no crop called "lentil"`)
  expect refusal(() => load_adding(:labels, "Lingerol,oats,sandy,1,0"))
    .contains(`no soil called "sandy"`)
  expect refusal(() => load_adding(:treatments, "2026-01-01,Creak,Duramet"))
    .contains(`no field called "Creak"`)
  expect refusal(() => load_adding(:treatments, "2026-01-01,Creek,wheat"))
    .contains(`no product called "wheat"`)
  expect refusal(() => load_adding(:plan, "2027-05-01,Longacre,oats"))
    .contains(`no field called "Longacre"`)
  expect refusal(() => load_adding(:plan, "2027-05-01,Long Acre,lentil"))
    .contains(`no crop called "lentil"`)
}

test "every unknown crop of a label gets the advice on groups, and no other name does" (seed: u64) {
  var rng = random.new(seed)
  name =
    List.filled_by(1 + rng.below(3), _ => ["oil", "seeds", "Lentil", "é"][rng.below(4)]).join("")
  advice = "; a group of crops must be written out crop by crop"
  crops = each("{name}", "oats; {name}", "{name}; oats; wheat")
  expect refusal(() => load_adding(:labels, "Lingerol,{crops},any,1,0"))
    .ends_with("\"{name}\" in names.csv{advice}")

  for (sheet, row) in [
    (Sheet.labels, "{name},oats,any,1,0"),
    (Sheet.labels, "Lingerol,oats,{name},1,0"),
    (Sheet.plan, "2027-05-01,Long Acre,{name}"),
  ] {
    expect refusal(() => load_adding(sheet, row)).ends_with("\"{name}\" in names.csv")
  }
}

// Loads the example farm with one more column, at any position in one sheet.
fn load_with_column(edit rng: Rng, changed: Sheet, heading: Str) -> Records {
  position = rng.below(changed.required.size + 1)
  cell = ["", "x"][rng.below(2)]
  var text = ""
  for at, line in example_text(changed.file_name()).lines() {
    var cells = line.split(',').map(each => Text(each))
    cells.insert(position, if at == 0 { "\"{heading}\"" } else { cell })
    text += cells.join(",") + "\n"
  }

  load_replacing(changed, text)
}

// One of the sheet's columns in any mix of cases, and then what may stand before a number.
fn random_stem(edit rng: Rng, sheet: Sheet) -> Text {
  columns = sheet.required
  var stem = ""
  for c in columns[rng.below(columns.size)].chars {
    stem.push_char(if rng.below(2) == 0 { c } else { unicode.upper_char(c) })
  }

  marks = [" ", "_", "-", "#", "\u{a0}", "\t"]
  for _ in 0..rng.below(4) { stem += marks[rng.below(marks.size)] }
  stem
}

test "a numbered copy of any column of any sheet is refused" (seed: u64) {
  var rng = random.new(seed)
  numbers = ["0", "1", "2", "02", "2026", "99999999999999999999", "２"]
  for sheet in Sheet.all {
    padding = " ".repeat(rng.below(2))
    heading = padding + random_stem(edit rng, sheet) + numbers[rng.below(numbers.size)] + padding
    expect refusal(() => load_with_column(edit rng, sheet, heading)).cut(';').0
      == "{sheet.file_name()} line 1: the column \"{heading}\" wouldn't be checked"
  }
}

test "a column that only resembles a numbered copy is like any other extra one" (seed: u64) {
  var rng = random.new(seed)
  for sheet in Sheet.all {
    stem = random_stem(edit rng, sheet)
    of_another_sheet = if sheet == :rain { "product 2" } else { "mm 2" }
    headings: List<Text> = [
      "{stem}rate",
      "{stem}rate 2",
      "{stem}2 rate",
      "{stem}2.5",
      "{stem}2-3",
      "{stem}#",
      "by{stem}2",
      "2026",
      of_another_sheet,
    ]
    heading = headings[rng.below(headings.size)]
    outcome = refusal(() => load_with_column(edit rng, sheet, heading))
    if sheet is :rain | :labels {
      expect outcome.contains("\"{heading}\" wouldn't be checked; this file takes only")
    } else {
      expect outcome == "accepted"
    }
  }
}

// Every heading that a sheet knows, so that each is tried on the others, and some that none does.
fn random_heading(edit rng: Rng) -> Text {
  known = Sheet.all.map(sheet => sheet.required.join(",")).join(",") + ",days,notes"
  words = known.split(',').list() + ["day", "note", "weeks", "covered", "2026", "?"]
  List.filled_by(1 + rng.below(2), _ => words[rng.below(words.size)]).join(" ")
}

test "rain.csv and labels.csv ignore no column but notes and empty ones" (seed: u64) {
  var rng = random.new(seed)
  (sheet, own) = each((Sheet.rain, "date,mm,days"), (Sheet.labels, Sheet.labels.required.join(",")))
  var grid = example_text(sheet.file_name()).lines()[..4].map(line => line.split(',').list())
  for _ in 0..rng.below(4) {
    at = rng.below(grid[0].size + 1)
    heading = ["notes", " NOTES", "Notes", "", " "][rng.below(5)]
    for row, edit cells in grid {
      cell = if heading.is_blank() { ["", " "][rng.below(2)] } else { "5" }
      cells.insert(at, if row == 0 { heading } else { cell })
    }
  }

  expect refusal(() => load_replacing(sheet, grid.map(cells => cells.join(",")).join("\n")))
    == "accepted"

  // One more column has a heading, a cell, or both.
  heading = if rng.below(3) == 0 { " ".repeat(rng.below(2)) } else { random_heading(edit rng) }
  if heading == "notes" or own.split(',').has(heading) { return }
  at = rng.below(grid[0].size + 1)
  filled_row = 1 + rng.below(if heading.is_blank() { 3 } else { 4 })
  for row, edit cells in grid {
    cells.insert(at, if row == 0 { heading } else if row == filled_row { "0" } else { "" })
  }

  problem = if heading.is_blank() {
    "line {filled_row + 1}: column {at + 1} has no heading"
  } else {
    "line 1: the column \"{heading}\" wouldn't be checked"
  }

  expect refusal(() => load_replacing(sheet, grid.map(cells => cells.join(",")).join("\n")))
    .starts_with("{sheet.file_name()} {problem}")
}

test "the other sheets ignore an extra column, with a heading or without" (seed: u64) {
  var rng = random.new(seed)
  sheet = each(Sheet.names, Sheet.fields, Sheet.changes, Sheet.treatments, Sheet.plan)
  expect refusal(() => load_with_column(edit rng, sheet, each("", "days", "days covered")))
    == "accepted"
}

test "a line break in any cell or heading is refused, with the line of its row" (seed: u64) {
  var rng = random.new(seed)
  line_break = each("\n", "\r\n", "\r", "\u{85}", "\u{2028}", "\u{2029}")
  for sheet in Sheet.all {
    // The example's first rows, with a column of notes and an empty row among them.
    notes_at = rng.below(sheet.required.size + 1)
    var grid = List<List<Text>>()
    for at, line in example_text(sheet.file_name()).lines()[..3] {
      grid.push(line.split(',').map(cell => Text(cell)))
      grid[at].insert(notes_at, if at == 0 { "notes" } else { ["", `"wet, cold"`][rng.below(2)] })
    }

    grid.insert(rng.below(4), List.filled(1 + rng.below(7), ""))
    row = rng.below(grid.size)
    column = rng.below(grid[row].size)
    var cell = grid[row][column].replace(`"`, "")
    cell.insert([0, cell.size / 2, cell.size][rng.below(3)], line_break)

    // Without quotes, an LF would just end the row.
    is_quoted = line_break.has('\n') or rng.below(2) == 0
    grid[row][column] = if is_quoted { "\"{cell}\"" } else { cell }
    text = grid.map(cells => cells.join(",")).join("\r\n")
    expect refusal(() => load_replacing(sheet, text))
      .starts_with("{sheet.file_name()} line {row + 1}: a cell in this row holds a line break")
  }
}

test "a name is declared once, and can't be one of the labels' own words" {
  expect refusal(() => load_adding(:fields, "CREEK,clay"))
    == `fields.csv line 9: "CREEK" is listed twice`
  expect refusal(() => load_adding(:names, "crop,Oats"))
    == `names.csv line 5: "Oats" is listed twice`
  expect refusal(
    () => load_adding(:names, each("crop,Other", "crop,any", "soil,any", "soil,other"))
  ).contains("its own meaning")
  expect refusal(() => load_adding(:names, each("field,Flat", "weed,ryegrass")))
    .ends_with("soil, crop or product")
}

test "a record can't name a field before it's made or after it ends" {
  expect refusal(() => load_adding(:treatments, "2026-12-16,Creek,Duramet"))
    == "treatments.csv line 7: Creek isn't a field on 2026-12-16, according to changes.csv"
  expect refusal(() => load_adding(:treatments, "2026-12-14,Home Block,Duramet"))
    .contains("isn't a field on")
  expect refusal(() => load_adding(:plan, "2027-05-01,Ridge,oats")).contains("isn't a field on")
}

test "a treatment, a change or a sowing is refused if either digit of its century is wrong" {
  (changed, cells) = each(
    (Sheet.treatments, "Long Acre,Duramet"),
    (Sheet.changes, "Long Acre,Long Acre"),
    (Sheet.plan, "Long Acre,oats"),
  )
  for year in [1900, 2099] {
    expect refusal(() => load_adding(changed, "{year}-01-01,{cells}")) == "accepted"
  }

  var mistyped: List<Text> = ["1899", "2100", "0226"]
  for digit in 0..=9 { mistyped += ["{digit}026", "2{digit}26"] }
  for year in mistyped.filter(typed => typed != "2026") {
    expect refusal(() => load_adding(changed, "{year}-01-01,{cells}"))
      .ends_with("in the years 1900 to 2099")
  }
}

test "a weather station's record may go back further than any treatment" {
  expect refusal(() => load_adding(:rain, "1889-01-01,2")) == "accepted"
}

test "a history that can't be followed is explained" {
  expect refusal(() => load_adding(:fields, "Flat,"))
    .starts_with("fields.csv line 9: Flat needs a soil")
  expect refusal(() => load_adding(:changes, "2026-12-15,Home Block,Ridge"))
    .starts_with("changes.csv line 4: Home Block changes twice")
  expect refusal(() => load_adding(:changes, "2027-01-01,Creek,Ridge")).contains("Creek was ended")
  expect refusal(() => load_adding(:changes, "2027-01-01,Long Acre,Home Block"))
    .contains("Home Block is already")
}

test "a condition needs both of its numbers" {
  expect refusal(() => load_adding(:labels, "Duramet,oats,any,{each("-1", "1.5", "ten")},0"))
    .contains("months is")
  expect refusal(() => load_adding(:labels, "Duramet,oats,any,1,{each("-1", "0.0001", "5in")}"))
    .contains("rain_mm is")
  expect refusal(() => load_adding(:labels, each("Duramet,oats,any,,0", "Duramet,oats,any,1,")))
    .ends_with("is empty")
}

test "rain may be out of order, and an empty cell is no reading" {
  record = load_adding(:rain, "2020-01-03,2\n2020-01-02,\n2020-01-01,0.5").farm.rain
  expect record.rain_between(day("2019-12-31"), day("2020-01-04")) == 2.5
  expect record.unread_between(day("2019-12-31"), day("2020-01-04")).missing == 1
}

test "a code for a missing reading isn't taken for rain" {
  code = each("999", "999.9", "9999", "-9999", "-1", "NA", "NaN", "inf", "T")
  expect refusal(() => load_adding(:rain, "2020-01-01,{code}"))
    .ends_with("or empty if it's missing")
}

test "a day's rain can't be entered twice" {
  expect refusal(() => load_adding(:rain, "2026-06-01,{each("0", "5", "")}"))
    == "rain.csv line 1463: 2026-06-01 is already on line 1310"
}

fn read_gauge(rows: Str) -> RainRecord { read_rain(Sheet.rain.rows("date,mm,days\n{rows}")) }

test "days is a whole number from 1 to 31, even in a row with no reading" {
  amount = each("18", "")
  for days in ["", "1", "31"] {
    expect refusal(() => read_gauge("2026-07-06,{amount},{days}")) == "accepted"
  }

  for days in ["0", "32", "-1", "1.5", "4.0", "four", "99999999999999999999"] {
    expect refusal(() => read_gauge("2026-07-06,{amount},{days}"))
      == "rain.csv line 2: days is \"{days}\", but should be "
        + "a whole number from 1 to 31, or empty for 1"
  }
}

test "a total has the same limits as a day's rain" {
  expect refusal(() => read_gauge("2026-07-06,998.999,31")) == "accepted"
  expect refusal(() => read_gauge("2026-07-06,{each("999", "-1")},31"))
    .ends_with("or empty if it's missing")
}

test "two readings are refused exactly when they share a day, in either order" {
  month = each("2026-07", "0000-01", "9999-12")
  (first_end, first_days) = (each(1..=4), each(1..=4))
  (second_end, second_days) = (each(1..=4), each(1..=4))
  outcome = refusal(
    () => read_gauge("{month}-0{first_end},0,{first_days}\n{month}-0{second_end},0,{second_days}")
  )
  common = min(first_end, second_end)
  if common <= max(first_end - first_days, second_end - second_days) {
    expect outcome == "accepted"
  } else {
    how = if first_end == second_end { "on" } else { "covered by the reading on" }
    expect outcome == "rain.csv line 3: {month}-0{common} is already {how} line 2"
  }
}

test "a row with no reading covers no days, but its date is still given only once" {
  expect refusal(() => read_gauge("2026-07-05,,\n2026-07-06,18,4\n2026-07-04,,2\n2026-07-07,,31"))
    == "accepted"
  expect refusal(() => read_gauge("2026-07-06,,\n2026-07-06,18,4"))
    == "rain.csv line 3: 2026-07-06 is already on line 2"
}

test "a shared day is reported ahead of a later mistake" {
  expect refusal(() => read_gauge("2026-07-31,9,31\n2026-08-01,0,\n2026-07-01,0,\n2026-08-02,x,"))
    == "rain.csv line 4: 2026-07-01 is already covered by the reading on line 2"
}
