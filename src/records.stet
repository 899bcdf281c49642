// Puts the farmer's sheets together as a Farm and a plan, and says what's then known of them.
import ./check { Farm, Sowing, Treatment }
import ./fields { FieldEntry, Fields, flows, ground_is_never_lost }
import ./known_names { read_names }
import ./labels { Labels }
import ./land { held_ground_has_a_soil }
import ./names { Crop, Field, Soil }
import ./rain_reader { are_read_from, read_rain, share_no_day }
import ./readers {
  explain_history, is_modern, is_placed, read_change, read_condition, read_fields, read_sowing,
  read_treatment,
}
import ./sheet { InputError, Sheet }

// What fields.csv said, and the fields that were worked out from it and the farm's changes.
spec data Origin { entries: Map<Field, FieldEntry>, fields: Fields }

pub type Records {
  pub readonly farm: Farm,
  pub readonly plan: List<Sowing>,
  origin: ProofOnly<Origin>,
}
  claim @origin.fields.follows(@origin.entries, @farm.changes)
  claim identical(@farm.land, @origin.fields.land)
  // Each treatment and each sowing is on the ground that its field's name meant on its day.
  claim every treatment in @farm.treatments { is_placed(treatment, @origin.fields) }
  claim every sowing in @plan {
    @origin.fields.stands_for(sowing.field, sowing.date.day_number(), sowing.plot)
  }
  // A mistyped century can't serve a wait, or put a treatment after the sowing that it should stop.
  claim every treatment in @farm.treatments { is_modern(treatment.date) }
  claim every sowing in @plan { is_modern(sowing.date) }
  claim every change in @farm.changes { is_modern(change.date) }

// By the names and dates in the records alone: if treated ground has come into a field, however it
// was split, joined or renamed on the way, a crop passes there only if the label allows it.
pub proof fn treated_ground_is_always_checked(
  records: Records,
  treatment: Treatment,
  sowing: Sowing,
  since: Int,
) {
  spec farm = records.farm

  require farm.treatments.has(treatment) and records.plan.has(sowing)
  require treatment.date <= sowing.date

  // On the day of a change, the treatment may have come before it.
  require treatment.date.day_number() - 1 <= since <= treatment.date.day_number()
  require flows(farm.changes, treatment.field, since, sowing.field, sowing.date.day_number())

  claim any soil: Soil {
    farm.exposes(sowing, treatment, soil)
      and (farm.allows(sowing, treatment, soil) or not farm.passes(sowing))
  }

  origin = records.origin
  ground_is_never_lost(
    origin.fields,
    origin.entries,
    farm.changes,
    treatment.field,
    since,
    sowing.field,
    sowing.date.day_number(),
    sowing.plot,
  )
  prove any treated in treatment.plots { farm.land.holds(sowing.plot, treated) }
  if treatment.plots.first_where(plot => farm.land.holds(sowing.plot, plot)) is some(treated) {
    held_ground_has_a_soil(farm.land, treated, sowing.plot)
  }
}

// `text_of` gives the contents of a sheet's file.
pub fn load<E>(text_of: fn(Sheet) -> Text fails E | InputError) -> Records {
  // No change, label, treatment or sowing is dropped on the way, and the rain is the sheet's own.
  claim if succeeds {
    every Sheet.rows(sheet, _) returned rows {
      match sheet {
        :changes => result.farm.changes.size == rows.size
        :labels => result.farm.labels.rows.size == rows.size
        :treatments => result.farm.treatments.size == rows.size
        :plan => result.plan.size == rows.size
        :rain => are_read_from(result.farm.rain.readings, rows) and share_no_day(rows)
        :names | :fields => true
      }
    }
  }

  var known = read_names(Sheet.names.rows(text_of(:names)))
  entries = read_fields(Sheet.fields.rows(text_of(:fields)), edit known)
  changes = Sheet.changes.rows(text_of(:changes)).map(row => read_change(row, known))
  history = Fields(entries, changes) catch e { fail explain_history(e) }
  farm = Farm {
    crops: known.all(:crop).map(name => Crop(name)),
    land: history.land,
    changes,
    labels: Labels(Sheet.labels.rows(text_of(:labels)).map(row => read_condition(row, known))),
    rain: read_rain(Sheet.rain.rows(text_of(:rain))),
    treatments: Sheet.treatments.rows(text_of(:treatments))
      .map(row => read_treatment(row, known, history)),
  }

  plan = Sheet.plan.rows(text_of(:plan)).map(row => read_sowing(row, known, history))
  Records { farm, plan, origin: proof_only(Origin { entries, fields: history }) }
}
