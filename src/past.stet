// Divides the rain record into past years, to be tried on the days that aren't recorded yet.
import time { Date }
import ./rain { RainRecord }

// The first day of each year that can be used, latest first, and how many of their days no
// reading covers.
pub data PastYears { starts: List<Date>, missing: Int }

pub fn PastYears.new(record: RainRecord) -> PastYears {
  var past = PastYears { starts: [], missing: 0 }
  first = record.readings.first() else return past
  last = record.readings[record.readings.size - 1]
  var years_back = 1, end = last.date.day_number() + 1
  while year_start(last.date, years_back) is some(start)
      and start.day_number() >= first.first_day() {
    read_days = record.days_covered(start.day_number(), end)
    if read_days > 0 {
      past.starts.push(start)
      past.missing += end - start.day_number() - read_days
    }

    years_back += 1
    end = start.day_number()
  }

  past
}

// Each start is counted from the first unrecorded day, and not from the next year's start, so that
// 29 February comes back in leap years.
fn year_start(last_read: Date, years_back: Int) -> Date? {
  first_unrecorded = last_read.plus_days(1) else return Date.of(10_000 - years_back, 1, 1)
  first_unrecorded.plus_months(-12 * years_back)
}
