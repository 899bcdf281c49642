// Short ways to write the values that several modules' tests need.
import time { Date }
import ./rain { DailyRain, RainRecord, Reading }

pub fn day(text: Str) -> Date { Date.read(text) else panic("a test's dates are valid") }

pub fn rain_record(readings: [(Str, DailyRain)]) -> RainRecord {
  var record = RainRecord()
  for (date, amount) in readings {
    if not record.add(Reading { date: day(date), rain: amount }) {
      panic("a test's readings are in order")
    }
  }

  record
}
