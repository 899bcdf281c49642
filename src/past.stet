// Divides the rain record into past years, to be tried on the days that aren't recorded yet.
import time { Date }
import ./rain { RainRecord }

// The day after the last reading, from which past rain is laid. It's kept as the date before it,
// since rain.csv may have a reading on 9999-12-31, and no Date comes after that one.
pub data FirstUnrecorded { last_read: Date }

pub fn first_unrecorded(record: RainRecord) -> FirstUnrecorded? {
  last = try record.readings.last()
  FirstUnrecorded { last_read: last.date }
}

pub fn FirstUnrecorded.day_number(self) -> Int { @last_read.day_number() + 1 }

// Its year, month and day. This is the one place that can give the year 10000.
fn FirstUnrecorded.parts(self) -> (Int, Int, Int) {
  date = @last_read.plus_days(1) else return (10_000, 1, 1)
  (date.year, date.month, date.day)
}

pub FirstUnrecorded is Shown {
  fn text(self) -> Text {
    (year, month, day) = @parts()
    "{year.zero_pad(4)}-{month.zero_pad(2)}-{day.zero_pad(2)}"
  }
}

// The same day of an earlier year, or 28 February if that has no 29th. It's none before the year 0.
fn FirstUnrecorded.years_earlier(self, count: Int) -> Date? {
  (year, month, day) = @parts()
  Date.of(year - count, month, day) else Date.of(year - count, month, day - 1)
}

// The first day of each year that can be used, latest first, and how many of their days no
// reading covers.
pub data PastYears { starts: List<Date>, missing: Int }

pub fn PastYears.new(record: RainRecord) -> PastYears {
  var past = PastYears { starts: [], missing: 0 }
  unrecorded = first_unrecorded(record) else return past
  first_covered = record.readings[0].first_day()
  var years_back = 1, end = unrecorded.day_number()

  // Each start is counted from the first unrecorded day, and not from the next year's start, so
  // that 29 February comes back in leap years.
  while unrecorded.years_earlier(years_back) is some(start)
      and start.day_number() >= first_covered {
    read_days = record.days_covered(start.day_number(), end)
    if read_days > 0 {
      past.starts.push(start)
      past.missing += end - start.day_number() - read_days
    }

    years_back += 1
    end = start.day_number()
  }

  past
}
