// Turns the farmer's sheets into a Farm and a plan, and refuses whatever can't be trusted.
import time { Date }
import ./check { Farm, Sowing, Treatment }
import ./fields { Change, FieldEntry, Fields, HistoryError, flows, ground_is_never_lost }
import ./known_names { KnownNames, any_soil, other_crops, read_names }
import ./labels { Condition, Crops, Labels, Months, RequiredRain, Soils }
import ./land { PlotId, held_ground_has_a_soil }
import ./names { Crop, Field, Product, Soil }
import ./rain { Millimeters }
import ./rain_reader { are_read_from, read_rain, share_no_day }
import ./sheet { InputError, Row, Sheet }

// What fields.csv said, and the fields that were worked out from it and the farm's changes.
spec data Origin { entries: Map<Field, FieldEntry>, fields: Fields }

pub type Records {
  pub readonly farm: Farm,
  pub readonly plan: List<Sowing>,
  origin: ProofOnly<Origin>,
}
  claim @origin.fields.follows(@origin.entries, @farm.changes)
  claim identical(@farm.land, @origin.fields.land)
  // Each treatment and each sowing is on the ground that its field's name meant on its day.
  claim every treatment in @farm.treatments { is_placed(treatment, @origin.fields) }
  claim every sowing in @plan {
    @origin.fields.stands_for(sowing.field, sowing.date.day_number(), sowing.plot)
  }
  // A mistyped century can't serve a wait, or put a treatment after the sowing that it should stop.
  claim every treatment in @farm.treatments { is_modern(treatment.date) }
  claim every sowing in @plan { is_modern(sowing.date) }
  claim every change in @farm.changes { is_modern(change.date) }

spec fn is_modern(date: Date) -> Bool { date.year / 100 is 19 | 20 }

spec fn is_placed(treatment: Treatment, fields: Fields) -> Bool {
  day = treatment.date.day_number()
  not treatment.plots.is_empty() and every plot: PlotId {
    treatment.plots.has(plot)
      == (fields.stands_for(treatment.field, day - 1, plot)
        or fields.stands_for(treatment.field, day, plot))
  }
}

// By the names and dates in the records alone: if treated ground has come into a field, however it
// was split, joined or renamed on the way, a crop passes there only if the label allows it.
pub proof fn treated_ground_is_always_checked(
  records: Records,
  treatment: Treatment,
  sowing: Sowing,
  since: Int,
) {
  spec farm = records.farm

  require farm.treatments.has(treatment) and records.plan.has(sowing)
  require treatment.date <= sowing.date

  // On the day of a change, the treatment may have come before it.
  require treatment.date.day_number() - 1 <= since <= treatment.date.day_number()
  require flows(farm.changes, treatment.field, since, sowing.field, sowing.date.day_number())

  claim any soil: Soil {
    farm.exposes(sowing, treatment, soil)
      and (farm.allows(sowing, treatment, soil) or not farm.passes(sowing))
  }

  origin = records.origin
  ground_is_never_lost(
    origin.fields,
    origin.entries,
    farm.changes,
    treatment.field,
    since,
    sowing.field,
    sowing.date.day_number(),
    sowing.plot,
  )
  prove any treated in treatment.plots { farm.land.holds(sowing.plot, treated) }
  if treatment.plots.first_where(plot => farm.land.holds(sowing.plot, plot)) is some(treated) {
    held_ground_has_a_soil(farm.land, treated, sowing.plot)
  }
}

// `text_of` gives the contents of a sheet's file.
pub fn load<E>(text_of: fn(Sheet) -> Text fails E | InputError) -> Records {
  // No change, label, treatment or sowing is dropped on the way, and the rain is the sheet's own.
  claim if succeeds {
    every Sheet.rows(sheet, _) returned rows {
      match sheet {
        :changes => result.farm.changes.size == rows.size
        :labels => result.farm.labels.rows.size == rows.size
        :treatments => result.farm.treatments.size == rows.size
        :plan => result.plan.size == rows.size
        :rain => are_read_from(result.farm.rain.readings, rows) and share_no_day(rows)
        :names | :fields => true
      }
    }
  }

  var known = read_names(Sheet.names.rows(text_of(:names)))
  entries = read_fields(Sheet.fields.rows(text_of(:fields)), edit known)
  changes = Sheet.changes.rows(text_of(:changes)).map(row => read_change(row, known))
  history = Fields(entries, changes) catch e { fail explain(e) }
  farm = Farm {
    crops: known.all(:crop).map(name => Crop(name)),
    land: history.land,
    changes,
    labels: Labels(Sheet.labels.rows(text_of(:labels)).map(row => read_condition(row, known))),
    rain: read_rain(Sheet.rain.rows(text_of(:rain))),
    treatments: Sheet.treatments.rows(text_of(:treatments))
      .map(row => read_treatment(row, known, history)),
  }

  plan = Sheet.plan.rows(text_of(:plan)).map(row => read_sowing(row, known, history))
  Records { farm, plan, origin: proof_only(Origin { entries, fields: history }) }
}

fn read_soils(row: Row, known: KnownNames) -> List<Soil> {
  known.several(:soil, row, "soil").map(name => Soil(name))
}

fn read_fields(rows: [Row], edit known: KnownNames) -> Map<Field, FieldEntry> {
  var entries = Map<Field, FieldEntry>()
  for row in rows {
    soils: List<Soil> = if row.is_blank("soil") { [] } else { read_soils(row, known) }
    for name in row.names("field") {
      known.declare(:field, row, name)
      entries[Field(name)] = FieldEntry { soils, line: row.line }
    }
  }

  entries
}

// The date of a treatment, a change or a sowing. A rain reading needs no such limit, since one in
// the wrong century falls outside every wait.
fn read_event_date(row: Row) -> Date {
  date = row.date()
  if not 1900 <= date.year <= 2099 { fail row.expected("date", "in the years 1900 to 2099") }
  date
}

fn read_change(row: Row, known: KnownNames) -> Change {
  claim if succeeds { is_modern(result.date) }

  Change {
    date: read_event_date(row),
    from: known.several(:field, row, "from").map(name => Field(name)),
    to: known.several(:field, row, "to").map(name => Field(name)),
    line: row.line,
  }
}

fn explain(error: HistoryError) -> InputError {
  problem = match error.mistake {
    :no_soil => "needs a soil, since no change makes it from other fields"
    :changed_twice => "changes twice on this day; write that as one row"
    :already_ended => "was ended by an earlier change"
    :still_in_use => "is already a field; to add ground to it, list it under \"from\" too"
  }

  InputError {
    sheet: if error.mistake is :no_soil { :fields } else { :changes },
    line: error.line,
    message: "{error.field} {problem}",
  }
}

fn read_condition(row: Row, known: KnownNames) -> Condition {
  product = Product(known.one(:product, row))
  crops: Crops = if row.text("crop").equals_no_case_ascii(other_crops) {
    :other
  } else {
    :named(known.several(:crop, row, "crop").map(name => Crop(name)))
  }

  soils: Soils = if row.text("soil").equals_no_case_ascii(any_soil) {
    :any_soil
  } else {
    :named(read_soils(row, known))
  }

  months =
    parse_months(row.text("months")) else fail row.expected("months", "a whole number, 0 or more")
  needed = parse_required_rain(row.text("rain_mm"))
    else fail row.expected("rain_mm", "0 or more, with up to 3 decimal places")
  Condition { product, crops, soils, months, rain: needed, line: row.line }
}

fn parse_months(text: Str) -> Months? { Months.of(try text.to_int()) }
fn parse_required_rain(text: Str) -> RequiredRain? { RequiredRain.of(try Millimeters.read(text)) }

fn no_such_field(row: Row, field: Field, date: Date) -> InputError {
  row.error("{field} isn't a field on {date}, according to changes.csv")
}

fn read_treatment(row: Row, known: KnownNames, history: Fields) -> Treatment {
  claim if succeeds { is_modern(result.date) and is_placed(result, history) }

  date = read_event_date(row)
  field = Field(known.one(:field, row))
  plots = history.treated_plots(field, date)
  if plots.is_empty() { fail no_such_field(row, field, date) }
  Treatment { date, field, plots, product: Product(known.one(:product, row)), line: row.line }
}

fn read_sowing(row: Row, known: KnownNames, history: Fields) -> Sowing {
  claim if succeeds {
    is_modern(result.date)
      and history.stands_for(result.field, result.date.day_number(), result.plot)
  }

  date = read_event_date(row)
  field = Field(known.one(:field, row))
  plot = history.sown_plot(field, date) else fail no_such_field(row, field, date)
  Sowing { date, field, plot, crop: Crop(known.one(:crop, row)) }
}
