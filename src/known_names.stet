// The names that names.csv and fields.csv declare, which are all that the other files may use.
import unicode
import ./sheet { InputError, Row, Sheet }

// What labels.csv writes in place of a list of names.
pub const other_crops = "other"
pub const any_soil = "any"

pub table Kind | declared_in: Sheet {
  field        | :fields
  soil         | :names
  crop         | :names
  product      | :names
}

// Every name has to be declared. Otherwise a condition for "lentil" would quietly fail to apply to
// a sowing of "lentils".
pub type KnownNames { spellings: Map<(Kind, Text), Text> = Map() }

pub fn KnownNames.declare(edit self, kind: Kind, row: Row, name: Str) {
  key = unicode.name_key(name)
  if kind is :soil | :crop and (key == other_crops or key == any_soil) {
    fail row.error(
      "a {kind.name} can't be called \"{name}\", which has its own meaning in labels.csv"
    )
  }

  if @spellings.has((kind, key)) { fail row.error("\"{name}\" is listed twice") }
  @spellings[(kind, key)] = name
}

// Returns the name as it was declared.
fn KnownNames.find(self, kind: Kind, row: Row, name: Str) -> Text {
  @spellings.get((kind, unicode.name_key(name))) else fail unknown_name(kind, row, name)
}

fn unknown_name(kind: Kind, row: Row, name: Str) -> InputError {
  var message = "there's no {kind.name} called \"{name}\" in {kind.declared_in.file_name()}"

  // Adding a group such as "oilseeds" to names.csv would leave its crops under the "other" row.
  if kind is :crop and row.sheet is :labels {
    message += "; a group of crops must be written out crop by crop"
  }

  row.error(message)
}

// Returns the names as they were declared, and in that order.
pub fn KnownNames.all(self, kind: Kind) -> List<Text> {
  @spellings.filter_map((key, name) => if key.0 == kind { name } else { none })
}

// Reads the one name in the column that's named for its kind.
pub fn KnownNames.one(self, kind: Kind, row: Row) -> Text { @find(kind, row, row.text(kind.name)) }

pub fn KnownNames.several(self, kind: Kind, row: Row, column: Str) -> List<Text> {
  row.names(column).map(name => @find(kind, row, name))
}

pub fn read_names(rows: [Row]) -> KnownNames {
  var known = KnownNames {}
  for row in rows {
    kind = Kind.from_name(row.text("kind").lower_ascii())
    if kind is not some(found) or found.declared_in != :names {
      fail row.expected("kind", "soil, crop or product")
    }

    for name in row.names("name") { known.declare(found, row, name) }
  }

  known
}
