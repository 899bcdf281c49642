// Finds a sheet's columns by the headings of its file, and refuses any other that could hide a
// record.
import csv
import unicode
import ./sheet { InputError, Sheet }

const notes_heading = "notes"

pub type Layout {
  sheet: Sheet,
  width: Int,
  positions: Map<Text, Int>,  // Each of the sheet's own columns that the file has.
  must_be_empty: List<Int>,   // The columns with no heading, unless the sheet ignores those.
}

// Of several mistakes in the headings, the one that's reported goes by the order of these steps. So
// a file with "from 1" and "from 2" is told how to merge them, and not just that it lacks "from".
pub fn Layout.new(sheet: Sheet, headings: [Text], line: Size) -> Layout {
  own: List<Str> = sheet.required + sheet.optional
  refuse_numbered_headings(sheet, own, headings, line)
  positions = find_columns(sheet, own, headings, line)

  var must_be_empty = List<Int>()
  if sheet.extra is :only_notes {
    refuse_unknown_headings(sheet, own + [notes_heading], headings, line)

    // A spreadsheet may save columns that are wholly empty, and those do no harm.
    for at, heading in headings {
      if heading.is_blank() { must_be_empty.push(at) }
    }
  }

  Layout { sheet, width: headings.size, positions, must_be_empty }
}

// Picks a row's cells for the sheet's own columns, without the spaces around their text.
pub fn Layout.cells_by_column(self, row: [Text], line: Size) -> Map<Text, Text> {
  if row.size != @width { fail csv.ParseError { line, kind: :wrong_cell_count } }
  for at in @must_be_empty {
    if row[at].is_blank() { continue }
    fail @sheet.error(line, "column {at + 1} has no heading, so \"{row[at]}\" wouldn't be checked")
  }

  var cells = Map<Text, Text>()
  for column, at in @positions { cells[column] = unicode.trim(row[at]) }
  cells
}

fn find_columns(sheet: Sheet, own: [Str], headings: [Text], line: Size) -> Map<Text, Int> {
  keys = headings.map(heading => unicode.name_key(heading))
  var positions = Map<Text, Int>()
  for column in own {
    if keys.count(key => key == column) > 1 {
      fail csv.ParseError { line, kind: :duplicate_column }
    }

    if keys.find_where(key => key == column) is some(at) {
      positions[column] = at
    } else if sheet.required.has(column) {
      needed = sheet.required.join(",")
      fail sheet.error(line, "there's no \"{column}\" column; the first row needs {needed}")
    }
  }

  positions
}

fn refuse_unknown_headings(sheet: Sheet, allowed: [Str], headings: [Text], line: Int) {
  for heading in headings {
    if heading.is_blank() or allowed.has(unicode.name_key(heading)) { continue }
    fail unchecked_column(sheet, line, heading, "this file takes only {allowed.join(",")}")
  }
}

// A column such as "Product 2" holds records and not notes, so ignoring it could pass a sowing that
// it should stop.
fn refuse_numbered_headings(sheet: Sheet, own: [Str], headings: [Text], line: Int) {
  for heading in headings {
    if without_number(unicode.name_key(heading)) is some(column) and own.has(column) {
      advice = "{how_to_merge(sheet, column)}, under \"{column}\", and remove the column"
      fail unchecked_column(sheet, line, heading, advice)
    }
  }
}

fn unchecked_column(sheet: Sheet, line: Int, heading: Str, advice: Str) -> InputError {
  sheet.error(line, "the column \"{heading}\" wouldn't be checked; {advice}")
}

// Gives "soil" for "soil #2", and none for a heading that doesn't end in a number.
fn without_number(heading: Str) -> Text? {
  (stem, number) = unicode.split_suffix_where(heading, unicode.is_digit)
  if number.is_empty() { return none }
  (name, _) = unicode.split_suffix_where(stem, c => c.is_space() or c is '_' | '-' | '#')
  name
}

// A second row won't always do, since a field, a change and a day's rain each take just one.
table how_to_merge(sheet: Sheet, column: Str) -> Str {
  :fields  | "soil"         => "list a field's soils with semicolons between them"
  :changes | "from" or "to" => "list a change's fields with semicolons between them"
  :rain    | "mm"           => "keep one reading for each day"
  :rain    | "days"         => "give each reading one number of days"
  _        | _              => "give each of its values a row of its own"
}
