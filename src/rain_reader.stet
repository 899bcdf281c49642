// Turns the rows of rain.csv into a RainRecord.
import time { Date }
import ./rain { DaysCovered, MeasuredRain, Millimeters, RainRecord, Reading }
import ./sheet { Row }

spec fn row_gives_days(row: Row, days: Int) -> Bool {
  if not row.is_filled("days") { return days == 1 }
  any cell: Text {
    row.holds("days", cell) and cell.to_int() is some(count) and count == days
  }
}

// Whether the row's cells spell out this reading.
spec fn row_gives_reading(row: Row, reading: Reading) -> Bool {
  row.is_filled("mm")
    and (any cell: Text { row.holds("date", cell) and Date.read(cell) == reading.date })
    and any cell: Text {
      row.holds("mm", cell) and Millimeters.read(cell) is some(amount) and amount == reading.rain
    }
    and row_gives_days(row, reading.days)
}

// Each reading is what some row's cells say, so an empty cell or a missing row gives none. And no
// reading is lost, which would ask for more rain than is needed.
pub spec fn are_read_from(readings: [Reading], rows: [Row]) -> Bool {
  readings.size == rows.count(row => row.is_filled("mm")) and every reading in readings {
    any row in rows { row_gives_reading(row, reading) }
  }
}

// Whether the row has a reading, and this date is one of its days.
spec fn row_covers_date(row: Row, date: Date) -> Bool {
  any reading: Reading {
    row_gives_reading(row, reading) and reading.covers(date.day_number())
  }
}

pub spec fn share_no_day(rows: [Row]) -> Bool {
  every i in 0..rows.size {
    every j in 0..i {
      every date: Date {
        not (row_covers_date(rows[i], date) and row_covers_date(rows[j], date))
      }
    }
  }
}

// Repeated days are looked for in three ways, and none can stand in for another:
// - `line_of_date` has every row, even one with no reading, since a date may be written only once.
// - `line_covering` has each day of each reading. It finds a shared day at the row that causes it,
//   ahead of any later mistake, and knows the other reading's line.
// - `RainRecord.add` keeps the record's own rule for any caller, but sees the readings in date
//   order and knows no lines. By then the first two have left it nothing to refuse.
pub fn read_rain(rows: [Row]) -> RainRecord {
  claim if succeeds { are_read_from(result.readings, rows) and share_no_day(rows) }

  var line_of_date = Map<Date, Int>(), line_covering = Map<Date, Int>()
  var readings = List<Reading>()
  for at, row in rows {
    invariant every reading in readings {
      any done in rows { row_gives_reading(done, reading) }
    }

    invariant readings.size == rows[..at].count(done => done.is_filled("mm"))
    invariant share_no_day(rows[..at])
    invariant every done in rows[..at] {
      every day: Date {
        if row_covers_date(done, day) { line_covering.has(day) }
      }
    }

    date = row.date()
    if line_of_date.get(date) is some(line) { fail row.error("{date} is already on line {line}") }
    line_of_date[date] = row.line
    days = read_days(row)
    if row.is_blank("mm") { continue }
    amount = parse_measured_rain(row.text("mm")) else fail row.expected(
      "mm",
      "0 to 998.999 with up to 3 decimal places, or empty if it's missing",
    )
    reading = Reading { date, rain: amount, days }
    prove every said: Reading {
      if row_gives_reading(row, said) { said == reading }
    }

    cover_days(edit line_covering, row, reading)
    readings.push(reading)
  }

  var record = RainRecord()
  in_order = readings.sorted_by(each => each.date)
  for at, reading in in_order {
    invariant record.readings == in_order[..at]

    if not record.add(reading) {
      panic("the readings are sorted, and no two cover the same day")
    }
  }

  record
}

// Enters the row's line under each day that its reading covers, unless another reading has one.
fn cover_days(edit line_covering: Map<Date, Int>, row: Row, reading: Reading) {
  claim if succeeds {
    every date: Date {
      if reading.covers(date.day_number()) {
        line_covering.has(date) and not (old line_covering).has(date)
      } else {
        line_covering.has(date) == (old line_covering).has(date)
      }
    }
  }

  for back in 0..reading.days {
    invariant every day: Date {
      if 0 <= time.days_between(day, reading.date) < back {
        line_covering.has(day) and not (old line_covering).has(day)
      } else {
        line_covering.has(day) == (old line_covering).has(day)
      }
    }

    // Two readings that share a day before the calendar's first share that one too.
    date = reading.date.plus_days(-back) else break
    if line_covering.get(date) is some(line) {
      fail row.error("{date} is already covered by the reading on line {line}")
    }

    line_covering[date] = row.line
  }
}

fn read_days(row: Row) -> DaysCovered {
  claim if succeeds { row_gives_days(row, result) }

  if not row.has_column("days") or row.is_blank("days") { return 1 }
  parse_days(row.text("days"))
    else fail row.expected("days", "a whole number from 1 to 31, or empty for 1")
}

fn parse_measured_rain(text: Str) -> MeasuredRain? { MeasuredRain.of(try Millimeters.read(text)) }
fn parse_days(text: Str) -> DaysCovered? { DaysCovered.of(try text.to_int()) }
