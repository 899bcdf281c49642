// Turns the rows of fields.csv, changes.csv, labels.csv, treatments.csv and plan.csv into values.
import time { Date }
import ./check { Sowing, Treatment }
import ./fields { Change, FieldEntry, Fields, HistoryError }
import ./known_names { KnownNames, any_soil, other_crops }
import ./labels { Condition, Crops, Months, RequiredRain, Soils }
import ./land { PlotId }
import ./names { Crop, Field, Product, Soil }
import ./rain { Millimeters }
import ./sheet { InputError, Row }

pub spec fn is_modern(date: Date) -> Bool { date.year / 100 is 19 | 20 }

// Whether the treatment is on all that its field's name meant on its day, before and after any
// change, and on nothing else.
pub spec fn is_placed(treatment: Treatment, fields: Fields) -> Bool {
  day = treatment.date.day_number()
  not treatment.plots.is_empty() and every plot: PlotId {
    treatment.plots.has(plot)
      == (fields.stands_for(treatment.field, day - 1, plot)
        or fields.stands_for(treatment.field, day, plot))
  }
}

fn read_soils(row: Row, known: KnownNames) -> List<Soil> {
  known.several(:soil, row, "soil").map(name => Soil(name))
}

pub fn read_fields(rows: [Row], edit known: KnownNames) -> Map<Field, FieldEntry> {
  var entries = Map<Field, FieldEntry>()
  for row in rows {
    soils: List<Soil> = if row.is_blank("soil") { [] } else { read_soils(row, known) }
    for name in row.names("field") {
      known.declare(:field, row, name)
      entries[Field(name)] = FieldEntry { soils, line: row.line }
    }
  }

  entries
}

// The date of a treatment, a change or a sowing. A rain reading needs no such limit, since one in
// the wrong century falls outside every wait.
fn read_event_date(row: Row) -> Date {
  date = row.date()
  if not 1900 <= date.year <= 2099 { fail row.expected("date", "in the years 1900 to 2099") }
  date
}

pub fn read_change(row: Row, known: KnownNames) -> Change {
  claim if succeeds { is_modern(result.date) }

  Change {
    date: read_event_date(row),
    from: known.several(:field, row, "from").map(name => Field(name)),
    to: known.several(:field, row, "to").map(name => Field(name)),
    line: row.line,
  }
}

pub fn explain_history(error: HistoryError) -> InputError {
  problem = match error.mistake {
    :no_soil => "needs a soil, since no change makes it from other fields"
    :changed_twice => "changes twice on this day; write that as one row"
    :already_ended => "was ended by an earlier change"
    :still_in_use => "is already a field; to add ground to it, list it under \"from\" too"
  }

  InputError {
    sheet: if error.mistake is :no_soil { :fields } else { :changes },
    line: error.line,
    message: "{error.field} {problem}",
  }
}

pub fn read_condition(row: Row, known: KnownNames) -> Condition {
  product = Product(known.one(:product, row))
  crops: Crops = if row.text("crop").equals_no_case_ascii(other_crops) {
    :other
  } else {
    :named(known.several(:crop, row, "crop").map(name => Crop(name)))
  }

  soils: Soils = if row.text("soil").equals_no_case_ascii(any_soil) {
    :any_soil
  } else {
    :named(read_soils(row, known))
  }

  months =
    parse_months(row.text("months")) else fail row.expected("months", "a whole number, 0 or more")
  needed = parse_required_rain(row.text("rain_mm"))
    else fail row.expected("rain_mm", "0 or more, with up to 3 decimal places")
  Condition { product, crops, soils, months, rain: needed, line: row.line }
}

fn parse_months(text: Str) -> Months? { Months.of(try text.to_int()) }
fn parse_required_rain(text: Str) -> RequiredRain? { RequiredRain.of(try Millimeters.read(text)) }

fn no_such_field(row: Row, field: Field, date: Date) -> InputError {
  row.error("{field} isn't a field on {date}, according to changes.csv")
}

pub fn read_treatment(row: Row, known: KnownNames, history: Fields) -> Treatment {
  claim if succeeds { is_modern(result.date) and is_placed(result, history) }

  date = read_event_date(row)
  field = Field(known.one(:field, row))
  plots = history.treated_plots(field, date)
  if plots.is_empty() { fail no_such_field(row, field, date) }
  Treatment { date, field, plots, product: Product(known.one(:product, row)), line: row.line }
}

pub fn read_sowing(row: Row, known: KnownNames, history: Fields) -> Sowing {
  claim if succeeds {
    is_modern(result.date)
      and history.stands_for(result.field, result.date.day_number(), result.plot)
  }

  date = read_event_date(row)
  field = Field(known.one(:field, row))
  plot = history.sown_plot(field, date) else fail no_such_field(row, field, date)
  Sowing { date, field, plot, crop: Crop(known.one(:crop, row)) }
}
