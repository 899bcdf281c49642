import ./helpers { day, lingerol, rain_record }

const clay_part = 0
const sand_part = 1
const joined = 2

// One plot is treated on 1 June 2026, and 100 mm falls afterward.
fn farm(treated: PlotId, labels: List<Condition>) -> Farm {
  var ground = Land()
  _ = ground.add([], ["clay"])
  _ = ground.add([], ["sand"])
  _ = ground.add([clay_part, sand_part], [])
  treatment = Treatment {
    date: day("2026-06-01"),
    field: "Part",
    plots: [treated],
    product: "Lingerol",
    line: 2,
  }

  record = rain_record([("2026-05-31", 500), ("2026-06-01", 500), ("2026-06-02", 100)])
  Farm {
    crops: ["canola"],
    land: ground,
    changes: [],
    labels: Labels(labels),
    rain: record,
    treatments: [treatment],
  }
}

fn canola(date: Str) -> Sowing {
  Sowing { date: day(date), field: "Block", plot: joined, crop: "canola" }
}

test "a joined field waits for the rain that a treatment on its part needs" {
  [risk] = farm(clay_part, [lingerol(:other, :any_soil, 1, 150)]).risks(canola("2027-04-01"))
    else panic("one risk")
  expect risk.treatment.field == "Part"
  expect risk.unmet.map(unmet => unmet.wait.rain_left) == [50]
}

test "a condition for one soil adds to the rest, but only if that soil was treated" {
  conditions: List<Condition> = [
    lingerol(:other, :any_soil, 1, 100),
    lingerol(:other, :named(["sand"]), 20, 0),
  ]
  expect farm(clay_part, conditions).risks(canola("2027-04-01")).is_empty()
  expect farm(each(sand_part, joined), conditions).risks(canola("2027-04-01")).size == 1
}

test "a soil that the label doesn't cover never passes" {
  [risk] = farm(joined, [lingerol(:other, :named(["clay"]), 0, 0)]).risks(canola("9999-12-31"))
    else panic("one risk")
  expect risk.unmet.is_empty() and risk.unlabeled == ["sand"]
}

test "a treatment on the day of sowing counts, and a later one doesn't" {
  treated = farm(joined, [lingerol(:other, :any_soil, 1, 0)])
  expect treated.risks(canola("2026-06-01")).size == 1
  expect treated.risks(canola("2026-05-31")).is_empty()
}
