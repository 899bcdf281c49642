// Short ways to write the values that several modules' tests need.
import time { Date }
import ./labels { Condition, Crops, Months, RequiredRain, Soils }
import ./rain { DailyRain, RainRecord, Reading }

pub fn day(text: Str) -> Date { Date.read(text) else panic("a test's dates are valid") }

pub fn rain_record(readings: [(Str, DailyRain)]) -> RainRecord {
  var record = RainRecord()
  for (date, amount) in readings {
    if not record.add(Reading { date: day(date), rain: amount }) {
      panic("a test's readings are in order")
    }
  }

  record
}

pub fn lingerol(crops: Crops, soils: Soils, months: Months, rain: RequiredRain) -> Condition {
  Condition { product: "Lingerol", crops, soils, months, rain, line: 2 }
}
