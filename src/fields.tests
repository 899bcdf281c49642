import ./helpers { day }

fn change(date: Str, from: List<Field>, to: List<Field>) -> Change {
  Change { date: day(date), from, to, line: 7 }
}

// Block has no soil of its own, so a change has to make it.
fn farm(changes: [Change]) -> Fields {
  var entries = Map<Field, FieldEntry>()
  entries["North"] = FieldEntry { soils: ["clay"], line: 2 }
  entries["Strip"] = FieldEntry { soils: ["sand"], line: 3 }
  entries["Block"] = FieldEntry { soils: [], line: 4 }
  Fields(entries, changes)
}

fn join() -> Change { change("2026-03-01", ["North", "Strip"], ["Block"]) }

// Whether a treatment of one field lies under a sowing of another in 2030.
fn Fields.reaches(self, treated: Field, date: Str, sown: Field) -> Bool {
  plot = @sown_plot(sown, day("2030-01-01")) else panic("the field is still in use")
  @treated_plots(treated, day(date)).any(earlier => @land.history([plot]).has(earlier))
}

test "a field exists only between the changes that make it and end it" {
  fields = farm([join()])
  expect fields.treated_plots("Block", day("2026-02-28")).is_empty()
  expect fields.treated_plots("North", day("2026-03-02")).is_empty()
  expect fields.sown_plot("Block", day("2026-02-28")) is none
  expect fields.sown_plot("Block", day("2026-03-01")) is not none
  expect fields.sown_plot("North", day("2026-02-28")) is not none
  expect fields.sown_plot("North", day("2026-03-01")) is none
}

test "a treatment on the day of a join may name either side" {
  expect farm([join()]).reaches(Field(each("North", "Strip", "Block")), "2026-03-01", "Block")
}

test "a part that's split off has the treatments up to that day, and no later ones" {
  fields = farm([change("2026-03-01", ["North"], ["North", "Block"])])
  expect fields.reaches("North", "2026-03-01", "Block")
  expect not fields.reaches("North", "2026-03-02", "Block")
  expect fields.reaches("North", each("2026-02-28", "2026-03-02"), "North")
}

test "old names can come back, and changes needn't be in order" {
  fields = farm([change("2027-03-01", ["Block"], ["North", "Strip"]), join()])
  expect fields.reaches("North", "2025-01-01", "Strip")
  expect fields.reaches("Block", "2026-06-01", "North")
  expect fields.treated_plots("North", day("2026-06-01")).is_empty()
}

test "a history that can't be followed is refused" {
  expect farm([]) fails HistoryError { mistake: :no_soil, line: 4, .. }
  expect farm([change("2026-03-01", ["Block"], ["North"]), join()]) fails HistoryError {
    mistake: :changed_twice,
    ..,
  }

  expect farm([join(), change("2027-03-01", ["North"], ["Strip"])]) fails HistoryError {
    mistake: :already_ended,
    ..,
  }

  expect farm([
    change("2026-03-01", ["North"], ["Block"]),
    change("2027-03-01", ["Strip"], ["Block"]),
  ]) fails HistoryError { mistake: :still_in_use, .. }
}
