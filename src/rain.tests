import ./helpers { day, rain_record, record_of_totals }

fn june() -> RainRecord {
  rain_record([
    ("2026-06-01", 100),
    ("2026-06-02", 20),
    ("2026-06-03", 0.254),
    ("2026-06-06", 3),
    ("2026-06-07", 40),
  ])
}

test "rain counts from the day after the treatment to the day before the sowing" {
  expect june().rain_between(day("2026-06-02"), day("2026-06-07")) == 3.254
  expect june().rain_between(day("0000-01-01"), day("9999-12-31")) == 163.254
}

test "no rain counts unless a whole day lies between" {
  sown = day(each("2026-06-01", "2026-06-02", "2026-06-03"))
  expect june().rain_between(day("2026-06-02"), sown) == 0
  expect june().unread_between(day("2026-06-02"), sown)
    == UnreadDays { missing: 0, after_record: 0 }
}

test "gaps in the record are told from the days after its end" {
  expect june().unread_between(day("2026-05-30"), day("2026-06-12"))
    == UnreadDays { missing: 3, after_record: 4 }
  expect june().unread_between(day("2026-06-01"), day("2026-06-05"))
    == UnreadDays { missing: 1, after_record: 0 }
  expect june().unread_between(day("2026-07-01"), day("2026-07-04"))
    == UnreadDays { missing: 0, after_record: 2 }
}

test "an empty record has no rain" {
  expect RainRecord().rain_between(day("2026-06-01"), day("2026-06-11")) == 0
  expect RainRecord().unread_between(day("2026-06-01"), day("2026-06-11")).missing == 9
}

test "a day can't be added twice, or out of order" {
  var record = june()
  expect not record.add(Reading { date: day(each("2026-06-07", "2026-06-04")), rain: 1 })
}

// 18 mm fell from 3 to 6 July.
fn july() -> RainRecord {
  record_of_totals([("2026-07-01", 5, 1), ("2026-07-06", 18, 4), ("2026-07-07", 2, 1)])
}

test "a total counts as rain on its date" {
  expect july().rain_between(day("2026-07-02"), day("2026-07-06")) == 0
  expect july().rain_between(day("2026-07-02"), day("2026-07-07")) == 18
}

test "a total doesn't count toward a treatment on any of its days" {
  expect july().rain_between(day("2026-07-0{each(3..=6)}"), day("2026-07-10")) == 2
}

test "a total's days aren't missing, wherever a wait begins or ends among them" {
  among = day("2026-07-0{each(3..=6)}")
  expect july().unread_between(day("2026-06-30"), among)
    == UnreadDays { missing: 1, after_record: 0 }
  expect july().unread_between(among, day("2026-07-10"))
    == UnreadDays { missing: 0, after_record: 2 }
  expect july().unread_between(among, day("2026-07-06"))
    == UnreadDays { missing: 0, after_record: 0 }
}

test "a total can't be added over a day that has a reading" {
  var record = july()
  expect not record.add(Reading { date: day("2026-07-10"), rain: 0, days: 4 })
  expect record.add(Reading { date: day("2026-07-10"), rain: 0, days: 3 })
}
