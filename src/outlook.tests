import ./helpers {
  canola_in_creek, day, farm_with, lingerol, lingerol_on_creek, rain_record, record_of_totals,
}
import ./labels { Months, RequiredRain }

// The days from 8 January 2027 aren't recorded yet.
fn two_years() -> RainRecord {
  rain_record([
    ("2025-01-07", 500),
    ("2025-01-08", 1),
    ("2025-03-10", 20),
    ("2026-01-08", 2),
    ("2026-03-11", 10),
    ("2026-07-01", 60),
    ("2027-01-07", 4),
  ])
}

fn waiting(treated: Str, months: Months, needed: RequiredRain) -> Farm {
  label = lingerol(:other, :any_soil, months, needed)
  farm_with([lingerol_on_creek(treated)], [label], two_years())
}

fn end_in(year: Str, treated: Farm, sown: Str) -> Date? {
  sowing = canola_in_creek(sown)
  end_of_wait(treated, sowing, treated.risks(sowing), day(year))
}

test "laid rain adds to the real readings, and counts from the day after it falls" {
  expect end_in("2025-01-08", waiting("2026-06-11", 0, 65), "2027-01-01") == day("2027-01-09")
  expect end_in("2025-01-08", waiting("2026-06-11", 0, 65.001), "2027-01-01") == day("2027-03-11")
}

test "real rain after the planned date can end the wait" {
  expect end_in("2025-01-08", waiting("2026-06-11", 0, 60), "2026-06-20") == day("2026-07-02")
  expect end_in("2025-01-08", waiting("2026-06-11", 0, 64), "2026-06-20") == day("2027-01-08")
}

test "the wait isn't over before the planned date, or before the months end" {
  expect end_in("2025-01-08", waiting("2026-06-11", 0, 65), "2027-04-20") == day("2027-04-20")
  expect end_in("2025-01-08", waiting("2026-06-11", 12, 65), "2027-04-20") == day("2027-06-11")
  expect end_in("2025-01-08", waiting("2026-06-11", 100_000, 65), "2027-04-20") is none
}

test "rain that's laid on or before the day of a treatment doesn't count" {
  expect end_in("2025-01-08", waiting("2027-03-09", 0, 2), "2027-03-10") == day("2027-03-11")
  expect end_in("2025-01-08", waiting("2027-03-10", 0, 2), "2027-03-10") == day("2028-01-09")
}

test "the record runs on through the later years, and then gives nothing" {
  expect end_in("2025-01-08", waiting("2026-06-11", 0, 161), "2027-04-20") == day("2029-01-07")
  expect end_in("2025-01-08", waiting("2026-06-11", 0, 161.001), "2027-04-20") is none
  expect end_in("2026-01-08", waiting("2026-06-11", 0, 9_223_372_036_854_775.807), "2027-04-20")
    is none
}

fn prospects_of(needed: RequiredRain, sown: Str) -> List<(Text, Int)> {
  treated = waiting("2026-06-11", 0, needed)
  years = ["2026-01-08", "2025-01-08"].map(day)
  sowing = canola_in_creek(sown)
  prospects(treated, sowing, treated.risks(sowing), years).map(each => ("{each.date}", each.years))
}

test "each date is given once, and a share that's never reached is left out" {
  expect prospects_of(70, "2027-03-01") == [("2027-03-01", 0), ("2027-03-11", 1), ("2027-03-12", 2)]
  expect prospects_of(70, "2027-03-11") == [("2027-03-11", 1), ("2027-03-12", 2)]
  expect prospects_of(70, "2027-03-12") == [("2027-03-12", 2)]
  expect prospects_of(161, "2027-03-01") == [("2027-03-01", 0), ("2029-01-07", 1)]
  expect prospects_of(162, "2027-03-01") == [("2027-03-01", 0)]
}

// The label asks for 30 mm, and the gauge showed that much for 1 to 10 July 2026.
fn farm_with_total(treated: Str) -> Farm {
  rain = record_of_totals([("2026-01-08", 0, 1), ("2026-07-10", 30, 10), ("2027-01-07", 0, 1)])
  farm_with([lingerol_on_creek(treated)], [lingerol(:other, :any_soil, 0, 30)], rain)
}

test "a real total ends a wait only if it began after the treatment" {
  expect end_in("2026-01-08", farm_with_total("2026-06-30"), "2026-07-05") == day("2026-07-11")
  expect end_in("2026-01-08", farm_with_total("2026-07-01"), "2026-07-05") == day("2027-07-11")
}

test "a total is laid as the rain of its own date" {
  expect end_in("2026-01-08", farm_with_total("2027-07-09"), "2027-07-09") == day("2027-07-11")
  expect end_in("2026-01-08", farm_with_total("2027-07-10"), "2027-07-10") is none
}
