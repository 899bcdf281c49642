// Short ways to write the values that several modules' tests need.
import time { Date }
import ./check { Farm, Sowing, Treatment }
import ./labels { Condition, Crops, Labels, Months, RequiredRain, Soils }
import ./land { Land }
import ./rain { MeasuredRain, DaysCovered, RainRecord, Reading }
import ./records { Records, load }
import ./sheet { InputError, Sheet }

pub fn day(text: Str) -> Date { Date.read(text) else panic("a test's dates are valid") }

pub fn rain_record(readings: [(Str, MeasuredRain)]) -> RainRecord {
  record_of_totals(readings.map(((date, amount)) => (date, amount, 1)))
}

pub fn record_of_totals(readings: [(Str, MeasuredRain, DaysCovered)]) -> RainRecord {
  var record = RainRecord()
  for (date, amount, days) in readings {
    if not record.add(Reading { date: day(date), rain: amount, days }) {
      panic("a test's readings are in order")
    }
  }

  record
}

pub fn lingerol(crops: Crops, soils: Soils, months: Months, rain: RequiredRain) -> Condition {
  Condition { product: "Lingerol", crops, soils, months, rain, line: 2 }
}

// Land with one field, Creek, which is plot 0 and has clay.
fn creek() -> Land {
  var land = Land()
  _ = land.add([], ["clay"])
  land
}

pub fn lingerol_on_creek(date: Str) -> Treatment {
  Treatment { date: day(date), field: "Creek", plots: [0], product: "Lingerol", line: 2 }
}

pub fn canola_in_creek(date: Str) -> Sowing {
  Sowing { date: day(date), field: "Creek", plot: 0, crop: "canola" }
}

pub fn farm_with(
  treatments: List<Treatment>,
  labels: List<Condition>,
  rain: RainRecord,
  land: Land = creek(),
) -> Farm {
  Farm { crops: ["canola"], land, changes: [], labels: Labels(labels), rain, treatments }
}

// The name and contents of each file of the farm that README.md shows.
const example_files: [(Str, [u8])] = embed "../example/"

pub fn example_text(file_name: Str) -> Text {
  (_, contents) =
    example_files.first_where(file => file.0 == file_name) else panic("the example has every sheet")
  contents.utf8_lossy()
}

// Loads the example farm with more rows at the end of one sheet.
pub fn load_adding(changed: Sheet, rows: Str) -> Records {
  load(each => example_text(each.file_name()) + if each == changed { rows } else { "" })
}

// Loads the example farm with other text in place of one sheet's. Its years of rain are left out,
// since no other sheet depends on them, and reading them makes the generated tests slow.
pub fn load_replacing(changed: Sheet, text: Str) -> Records {
  load(each => match each {
    _ if each == changed => text
    :rain => "date,mm"
    else => example_text(each.file_name())
  })
}

// The message with which `read` refuses its records, or else "accepted".
pub fn refusal<T>(read: fn() -> T fails InputError) -> Text {
  _ = read() catch e { return "{e}" }
  "accepted"
}
