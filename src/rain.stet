// The farm's rain record, and how much of it counts toward a wait.
part proofs/rain

import time { Date }

// Three places hold a hundredth of an inch, 0.254 mm, exactly.
pub type Millimeters = Decimal(3)

// The limit keeps out codes such as 999, 999.9 and 9999, which weather stations write for a missing
// reading. One of those would meet any label's need for rain.
pub type DailyRain = Millimeters where 0 <= it < 999

pub data Reading { date: Date, rain: DailyRain }

// A day whose reading is missing has no entry.
pub type RainRecord { pub readonly readings: List<Reading>, totals: List<Millimeters> }
  // Each total is the rain of the readings before its position.
  claim @totals.size == @readings.size + 1
  claim every at, total in @totals {
    total.units == @readings[..at].sum(reading => reading.rain.units)
  }
  // The readings are in date order, and no day has two.
  claim every i in 0..@readings.size {
    every j in 0..i { @readings[j].date < @readings[i].date }
  }

pub fn RainRecord.new() -> RainRecord {
  claim result.readings.is_empty()

  RainRecord { readings: [], totals: [0] }
}

// Returns false, and adds nothing, unless the reading is for a later day than all the others.
pub fn RainRecord.add(edit self, reading: Reading) -> Bool {
  claim result == every earlier in old @readings { earlier.date < reading.date }
  claim @readings == if result { old @readings + [reading] } else { old @readings }

  if @readings.last() is some(last) and last.date >= reading.date { return false }
  @totals.push(@totals[@readings.size] + reading.rain)
  @readings.push(reading)
  true
}

// The rain that counts toward a wait, in thousandths of a millimeter.
pub spec fn counted_rain(readings: [Reading], treated: Date, sown: Date) -> Int {
  readings.sum(reading => if treated < reading.date < sown { reading.rain.units } else { 0 })
}

// Returns where the readings between two days start and end. It leaves out both days, since their
// rain may have fallen before the treatment or after the sowing.
fn RainRecord.positions_between(self, treated: Date, sown: Date) -> (Int, Int) {
  claim 0 <= result.0 <= result.1 <= @readings.size
  claim every at, reading in @readings {
    (result.0 <= at < result.1) == (treated < reading.date < sown)
  }

  start = @readings.partition_point(reading => reading.date <= treated)
  end = @readings.partition_point(reading => reading.date < sown)
  (start, max(start, end))
}

pub fn RainRecord.rain_between(self, treated: Date, sown: Date) -> Millimeters {
  claim result.units == counted_rain(@readings, treated, sown)

  (start, end) = @positions_between(treated, sown)
  proof counted_rain_is_a_difference(@readings, treated, sown, start, end)
  @totals[end] - @totals[start]
}

proof fn counted_rain_is_a_difference(
  readings: [Reading],
  treated: Date,
  sown: Date,
  start: Int,
  end: Int,
) {
  require 0 <= start <= end <= readings.size
  require every at, reading in readings { (start <= at < end) == (treated < reading.date < sown) }
  claim counted_rain(readings, treated, sown)
    == readings[..end].sum(reading => reading.rain.units)
      - readings[..start].sum(reading => reading.rain.units)

  if not readings.is_empty() {
    last = readings.size - 1
    counted_rain_is_a_difference(readings[..last], treated, sown, min(start, last), min(end, last))
  }
}

// The rain from the day numbered `from` to the day before `until`, in thousandths of a millimeter.
// Days go by number here, since rain that's laid over later days can run past the calendar's end.
pub spec fn rain_within(readings: [Reading], from: Int, until: Int) -> Int {
  readings.sum(reading => if from <= reading.date.day_number() < until {
    reading.rain.units
  } else {
    0
  })
}

// How many readings are dated before the day with this number.
pub fn RainRecord.readings_before(self, day: Int) -> Int {
  claim 0 <= result <= @readings.size
  claim every at, reading in @readings { (at < result) == (reading.date.day_number() < day) }

  @readings.partition_point(reading => reading.date.day_number() < day)
}

// All the rain from the day with this number on.
pub fn RainRecord.rain_from(self, from: Int) -> Millimeters {
  claim every until: Int {
    rain_within(@readings, from, until) <= result.units
      and if every reading in @readings { reading.date.day_number() < until } {
        rain_within(@readings, from, until) == result.units
      }
  }

  @totals[@readings.size] - @totals[@readings_before(from)]
}

// The number of the first day that has this much rain behind it, counting from the day `from`.
pub fn RainRecord.first_day_with(self, amount: Millimeters, from: Int) -> Int? {
  require amount > 0
  claim every until: Int {
    (rain_within(@readings, from, until) >= amount.units) == (result is some(day) and until >= day)
  }

  start = @readings_before(from)

  // No reading is negative, so the totals are in order and can be searched.
  proof totals_never_fall(self)
  end = @totals.partition_point(total => total - @totals[start] < amount)
  prove every at, total in @totals {
    (at < end) == (total.units - @totals[start].units < amount.units)
  }

  prove every until: Int {
    (rain_within(@readings, from, until) >= amount.units)
      == (end < @totals.size and @readings[end - 1].date.day_number() < until)
  } by {
    rain_within_is_a_difference(@readings, from, until, start, count_before(@readings, until))
  }

  if end == @totals.size { return none }
  @readings[end - 1].date.day_number() + 1
}

// The days of a wait that have no reading: the gaps in the record, and those after its end.
pub data UnreadDays { missing: Int, after_record: Int }

pub fn RainRecord.unread_between(self, treated: Date, sown: Date) -> UnreadDays {
  days = max(time.days_between(treated, sown) - 1, 0)
  last = @readings.last() else return UnreadDays { missing: days, after_record: 0 }
  days_in_record = time.days_between(treated, last.date).clamp(0, days)
  (start, end) = @positions_between(treated, sown)
  UnreadDays { missing: days_in_record - (end - start), after_record: days - days_in_record }
}

// Whatever fell up to the day of a treatment, its wait is credited with the same rain.
pub proof fn earlier_rain_never_counts(
  earlier: [Reading],
  rest: [Reading],
  treated: Date,
  sown: Date,
) {
  require every reading in earlier { reading.date <= treated }
  claim counted_rain(earlier + rest, treated, sown) == counted_rain(rest, treated, sown)
}

// Losing a reading never adds to the rain that's counted.
pub proof fn missing_reading_is_not_rain(
  readings: [Reading],
  lost: Int,
  treated: Date,
  sown: Date,
) {
  require 0 <= lost < readings.size
  claim counted_rain(readings.without(lost), treated, sown) <= counted_rain(readings, treated, sown)
}
