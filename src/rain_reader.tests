import ./helpers { day, load_adding, refusal }
import ./sheet { Sheet }

fn read_gauge(rows: Str) -> RainRecord { read_rain(Sheet.rain.rows("date,mm,days\n{rows}")) }

test "rain may be out of order, and an empty cell is no reading" {
  record = load_adding(:rain, "2020-01-03,2\n2020-01-02,\n2020-01-01,0.5").farm.rain
  expect record.rain_between(day("2019-12-31"), day("2020-01-04")) == 2.5
  expect record.unread_between(day("2019-12-31"), day("2020-01-04")).missing == 1
}

test "a weather station's record may go back further than any treatment" {
  expect refusal(() => load_adding(:rain, "1889-01-01,2")) == "accepted"
}

test "a code for a missing reading isn't taken for rain" {
  code = each("999", "999.9", "9999", "-9999", "-1", "NA", "NaN", "inf", "T")
  expect refusal(() => load_adding(:rain, "2020-01-01,{code}"))
    .ends_with("or empty if it's missing")
}

test "a total has the same limits as a day's rain" {
  expect refusal(() => read_gauge("2026-07-06,998.999,31")) == "accepted"
  expect refusal(() => read_gauge("2026-07-06,{each("999", "-1")},31"))
    .ends_with("or empty if it's missing")
}

test "days is a whole number from 1 to 31, even in a row with no reading" {
  amount = each("18", "")
  for days in ["", "1", "31"] {
    expect refusal(() => read_gauge("2026-07-06,{amount},{days}")) == "accepted"
  }

  for days in ["0", "32", "-1", "1.5", "4.0", "four", "99999999999999999999"] {
    expect refusal(() => read_gauge("2026-07-06,{amount},{days}"))
      == "rain.csv line 2: days is \"{days}\", but should be "
        + "a whole number from 1 to 31, or empty for 1"
  }
}

test "a day's rain can't be entered twice" {
  expect refusal(() => load_adding(:rain, "2026-06-01,{each("0", "5", "")}"))
    == "rain.csv line 1463: 2026-06-01 is already on line 1310"
}

test "a row with no reading covers no days, but its date is still given only once" {
  expect refusal(() => read_gauge("2026-07-05,,\n2026-07-06,18,4\n2026-07-04,,2\n2026-07-07,,31"))
    == "accepted"
  expect refusal(() => read_gauge("2026-07-06,,\n2026-07-06,18,4"))
    == "rain.csv line 3: 2026-07-06 is already on line 2"
}

test "two readings are refused exactly when they share a day, in either order" {
  month = each("2026-07", "0000-01", "9999-12")
  (first_end, first_days) = (each(1..=4), each(1..=4))
  (second_end, second_days) = (each(1..=4), each(1..=4))
  outcome = refusal(
    () => read_gauge("{month}-0{first_end},0,{first_days}\n{month}-0{second_end},0,{second_days}")
  )
  common = min(first_end, second_end)
  if common <= max(first_end - first_days, second_end - second_days) {
    expect outcome == "accepted"
  } else {
    how = if first_end == second_end { "on" } else { "covered by the reading on" }
    expect outcome == "rain.csv line 3: {month}-0{common} is already {how} line 2"
  }
}

test "a shared day is reported ahead of a later mistake" {
  expect refusal(() => read_gauge("2026-07-31,9,31\n2026-08-01,0,\n2026-07-01,0,\n2026-08-02,x,"))
    == "rain.csv line 4: 2026-07-01 is already covered by the reading on line 2"
}
