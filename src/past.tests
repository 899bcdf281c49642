import ./helpers { day, rain_record, record_of_totals }

// The past years of a record that has a reading on each of these days.
fn past_of(dates: [Str]) -> PastYears { PastYears(rain_record(dates.map(date => (date, 0)))) }

test "the first unrecorded day is written like any date, even in the year 10000" {
  (last_read, next) = each(
    ("0987-03-04", "0987-03-05"),
    ("2028-02-28", "2028-02-29"),
    ("2026-12-31", "2027-01-01"),
    ("9999-12-31", "10000-01-01"),
  )
  expect first_unrecorded(rain_record([(last_read, 0)])).map(found => "{found}") == next
}

test "years run back from the day after the last reading" {
  expect past_of(["2025-01-08", "2026-01-07", "2026-01-08", "2027-01-07"])
    == PastYears { starts: [day("2026-01-08"), day("2025-01-08")], missing: 726 }
}

test "a year that starts before the first reading is left out" {
  expect past_of(["2025-01-09", "2027-01-07"])
    == PastYears { starts: [day("2026-01-08")], missing: 364 }
  expect past_of(["2026-01-09", "2027-01-07"]) == PastYears { starts: [], missing: 0 }
  expect past_of([]) == PastYears { starts: [], missing: 0 }
}

test "a year with no reading is left out, and its days aren't counted as missing" {
  expect past_of(["2024-01-08", "2027-01-07"])
    == PastYears { starts: [day("2026-01-08"), day("2024-01-08")], missing: 729 }
}

test "years start on 28 February only where there's no 29th" {
  past = past_of(["2023-02-28", "2024-02-29", "2025-02-28", "2026-02-28", "2028-02-28"])
  expect past.starts
    == ["2027-02-28", "2026-02-28", "2025-02-28", "2024-02-29", "2023-02-28"].map(day)
  expect past.missing == 366 + 365 + 365 + 365 + 366 - 5
}

test "the record may reach both ends of the calendar" {
  expect past_of(["0000-01-01", "9999-12-31"])
    == PastYears { starts: [day("9999-01-01"), day("0000-01-01")], missing: 729 }
}

test "the record begins on the first day that a total covers" {
  expect PastYears(record_of_totals([("2026-01-12", 4, 5), ("2027-01-07", 0, 2)]))
    == PastYears { starts: [day("2026-01-08")], missing: 358 }
  expect PastYears(record_of_totals([("2026-01-12", 4, 4), ("2027-01-07", 0, 2)]))
    == PastYears { starts: [], missing: 0 }
  expect PastYears(record_of_totals([("0000-01-02", 4, 31), ("0000-12-31", 0, 1)]))
    == PastYears { starts: [day("0000-01-01")], missing: 363 }
}

test "a total's days are readings of the years that they fall in" {
  record = record_of_totals([("2024-06-01", 0, 1), ("2026-01-09", 4, 3), ("2027-01-07", 0, 1)])
  expect PastYears(record)
    == PastYears { starts: [day("2026-01-08"), day("2025-01-08")], missing: 726 }
}
