import ./helpers { canola_in_creek, farm_with, lingerol, lingerol_on_creek, rain_record }

const clay_part = 0
const sand_part = 1
const joined = 2

// Clay and sand are joined. One plot is treated on 1 June 2026, and 100 mm falls afterward.
fn joined_farm(treated: PlotId, labels: List<Condition>) -> Farm {
  var ground = Land()
  _ = ground.add([], ["clay"])
  _ = ground.add([], ["sand"])
  _ = ground.add([clay_part, sand_part], [])
  treatment = Treatment { ..lingerol_on_creek("2026-06-01"), field: "Part", plots: [treated] }
  record = rain_record([("2026-05-31", 500), ("2026-06-01", 500), ("2026-06-02", 100)])
  farm_with([treatment], labels, record, ground)
}

fn in_block(date: Str) -> Sowing {
  Sowing { ..canola_in_creek(date), field: "Block", plot: joined }
}

test "a joined field waits for the rain that a treatment on its part needs" {
  farm = joined_farm(clay_part, [lingerol(:other, :any_soil, 1, 150)])
  [risk] = farm.risks(in_block("2027-04-01")) else panic("one risk")
  expect risk.treatment.field == "Part"
  expect risk.unmet.map(unmet => unmet.wait.rain_left) == [50]
}

test "a condition for one soil adds to the rest, but only if that soil was treated" {
  conditions: List<Condition> = [
    lingerol(:other, :any_soil, 1, 100),
    lingerol(:other, :named(["sand"]), 20, 0),
  ]
  expect joined_farm(clay_part, conditions).risks(in_block("2027-04-01")).is_empty()
  expect joined_farm(each(sand_part, joined), conditions).risks(in_block("2027-04-01")).size == 1
}

test "a soil that the label doesn't cover never passes" {
  farm = joined_farm(joined, [lingerol(:other, :named(["clay"]), 0, 0)])
  [risk] = farm.risks(in_block("9999-12-31")) else panic("one risk")
  expect risk.unmet.is_empty() and risk.unlabeled == ["sand"]
}

test "a treatment on the day of sowing counts, and a later one doesn't" {
  treated = joined_farm(joined, [lingerol(:other, :any_soil, 1, 0)])
  expect treated.risks(in_block("2026-06-01")).size == 1
  expect treated.risks(in_block("2026-05-31")).is_empty()
}
