import ./check { Treatment }
import ./helpers { day, lingerol, rain_record }
import ./labels { Condition, Labels }
import ./land { Land }

// One field is treated on each of these days, and 30 mm falls on 10 June 2026.
fn farm(labels: List<Condition>, treated: [Str]) -> Farm {
  var ground = Land()
  plot = ground.add([], ["clay"])
  treatments = treated.map(date => {
    Treatment { date: day(date), field: "Creek", plots: [plot], product: "Lingerol", line: 2 }
  })

  Farm {
    crops: ["canola"],
    land: ground,
    changes: [],
    labels: Labels(labels),
    rain: rain_record([("2026-06-10", 30)]),
    treatments,
  }
}

fn canola() -> Sowing {
  Sowing { date: day("2026-07-01"), field: "Creek", plot: 0, crop: "canola" }
}

test "a sowing needs the most days and the most rain, even from different conditions" {
  labels: List<Condition> = [lingerol(:other, :any_soil, 2, 0), lingerol(:other, :any_soil, 1, 50)]
  treated = each(["2026-06-01", "2026-06-20"], ["2026-06-20", "2026-06-01"])
  expect Verdict(farm(labels, treated), canola()).needs
    == Needs { time_left: :days(50, day("2026-08-20")), rain_left: 50, lacks_label: false }
}

test "a wait that outlasts the calendar is longer than any other" {
  (first, second) = each((2, 100_000), (100_000, 2))
  labels: List<Condition> = [
    lingerol(:other, :any_soil, first, 0),
    lingerol(:other, :any_soil, second, 0),
  ]
  expect Verdict(farm(labels, ["2026-06-01"]), canola()).needs.time_left == :past_year_9999
}
