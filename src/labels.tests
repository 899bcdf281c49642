import ./helpers { day, lingerol, rain_record }

fn Condition.applies(self, rows: [Condition], product: Product, crop: Crop, soil: Soil) -> Bool {
  Labels(rows).for_crop(product, crop).any(found => found == self) and @is_for_soil(soil)
}

test "a condition applies to its own product, crops and soils" {
  condition = lingerol(:named(["canola", "lentils"]), :named(["sand"]), 10, 300)
  expect condition.applies([condition], "Lingerol", "lentils", "sand")
  expect not condition.applies([condition], "Quickfade", "lentils", "sand")
  expect not condition.applies([condition], "Lingerol", "wheat", "sand")
  expect not condition.applies([condition], "Lingerol", "lentils", "clay")
}

test "other crops are those that the same product's label names on no soil" {
  others = lingerol(:other, :any_soil, 0, 0)
  canola = lingerol(:named(["canola"]), :named(["sand"]), 10, 300)
  oats = Condition { ..lingerol(:named(["oats"]), :any_soil, 1, 0), product: "Quickfade" }
  expect others.applies([others, canola, oats], "Lingerol", "oats", "clay")
  expect not others.applies([others, canola, oats], "Lingerol", "canola", "clay")
}

test "the months are served on the same day of the month" {
  expect time_left(10, day("2026-06-11"), day("2027-04-10")) == :days(1, day("2027-04-11"))
  expect time_left(10, day("2026-06-11"), day("2027-04-11")) == :served
  expect time_left(0, day("2026-06-11"), day("2026-06-11")) == :served
}

test "a wait ends on the last day of a month that's too short" {
  expect time_left(6, day("2026-08-31"), day("2027-02-28")) == :served
  expect time_left(6, day("2027-08-31"), day("2028-02-28")) == :days(1, day("2028-02-29"))
}

test "a wait that outlasts the calendar isn't served" {
  expect time_left(each(1, Int.max_value()), day("9999-12-01"), day("9999-12-31"))
    == :past_year_9999
}

test "a wait needs both the months and the rain" {
  condition = lingerol(:other, :any_soil, 1, 30)
  treated = day("2026-06-01")
  wet = rain_record([("2026-06-02", 30)])
  dry = rain_record([("2026-06-02", 29.999)])
  expect condition.wait(wet, treated, day("2026-07-01")).is_over()
  expect not condition.wait(wet, treated, day("2026-06-30")).is_over()
  expect condition.wait(dry, treated, day("2036-07-01"))
    == Wait { time_left: :served, rain_counted: 29.999, rain_left: 0.001 }
}
