// Short ways to write the values that several modules' tests need.
import time { Date }
import ./labels { Condition, Crops, Months, RequiredRain, Soils }
import ./rain { DailyRain, DaysCovered, RainRecord, Reading }
import ./sheet { InputError }

pub fn day(text: Str) -> Date { Date.read(text) else panic("a test's dates are valid") }

pub fn rain_record(readings: [(Str, DailyRain)]) -> RainRecord {
  record_of_totals(readings.map(((date, amount)) => (date, amount, 1)))
}

pub fn record_of_totals(readings: [(Str, DailyRain, DaysCovered)]) -> RainRecord {
  var record = RainRecord()
  for (date, amount, days) in readings {
    if not record.add(Reading { date: day(date), rain: amount, days }) {
      panic("a test's readings are in order")
    }
  }

  record
}

pub fn lingerol(crops: Crops, soils: Soils, months: Months, rain: RequiredRain) -> Condition {
  Condition { product: "Lingerol", crops, soils, months, rain, line: 2 }
}

// The name and contents of each file of the farm that README.md shows.
const example_files: [(Str, [u8])] = embed "../example/"

pub fn example_text(file_name: Str) -> Text {
  (_, contents) =
    example_files.first_where(file => file.0 == file_name) else panic("the example has every sheet")
  contents.utf8_lossy()
}

// The message with which `read` refuses its records, or else "accepted".
pub fn refusal<T>(read: fn() -> T fails InputError) -> Text {
  _ = read() catch e { return "{e}" }
  "accepted"
}
