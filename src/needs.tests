import ./helpers { canola_in_creek, day, farm_with, lingerol, lingerol_on_creek, rain_record }
import ./labels { Condition }

// What a sowing on 1 July 2026 needs, after a treatment on each of these days and 30 mm on 10 June.
fn needs_after(treated: [Str], labels: List<Condition>) -> Needs {
  farm = farm_with(treated.map(lingerol_on_creek), labels, rain_record([("2026-06-10", 30)]))
  Verdict(farm, canola_in_creek("2026-07-01")).needs
}

test "a sowing needs the most days and the most rain, even from different conditions" {
  labels: List<Condition> = [lingerol(:other, :any_soil, 2, 0), lingerol(:other, :any_soil, 1, 50)]
  treated = each(["2026-06-01", "2026-06-20"], ["2026-06-20", "2026-06-01"])
  expect needs_after(treated, labels)
    == Needs { time_left: :days(50, day("2026-08-20")), rain_left: 50, lacks_label: false }
}

test "a wait that outlasts the calendar is longer than any other" {
  (first, second) = each((2, 100_000), (100_000, 2))
  labels: List<Condition> = [
    lingerol(:other, :any_soil, first, 0),
    lingerol(:other, :any_soil, second, 0),
  ]
  expect needs_after(["2026-06-01"], labels).time_left == :past_year_9999
}
