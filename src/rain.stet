// The farm's rain record, and how much of it counts toward a wait.
part proofs/rain

import time { Date }

// Three places hold a hundredth of an inch, 0.254 mm, exactly.
pub type Millimeters = Decimal(3)

// The rain of one reading. The limit keeps out codes such as 999, 999.9 and 9999, which weather
// stations write for a missing reading. One of those would meet any label's need for rain.
pub type MeasuredRain = Millimeters where 0 <= it < 999

pub type DaysCovered = Int where 1 <= it <= 31

// All the rain of `days` days, the last of which is `date`. A reading of more than one day is
// called a total.
pub data Reading { date: Date, rain: MeasuredRain, days: DaysCovered = 1 }

pub spec fn Reading.covers(self, day: Int) -> Bool { 0 <= @date.day_number() - day < @days }

// The number of the first day that it covers, which may be before the calendar begins.
pub fn Reading.first_day(self) -> Int { @date.day_number() - @days + 1 }

// A day whose reading is missing has no entry.
pub type RainRecord {
  pub readonly readings: List<Reading>,
  running_rain: List<Millimeters>,  // The rain of the readings before each position.
  running_days: List<Int>,          // The days that the readings before each position cover.
}
  claim @running_rain.size == @readings.size + 1
  claim every at, so_far in @running_rain {
    so_far.units == @readings[..at].sum(reading => reading.rain.units)
  }
  // The readings are in date order, and no two cover the same day.
  claim every i in 0..@readings.size {
    every j in 0..i { @readings[j].date.day_number() < @readings[i].first_day() }
  }

pub fn RainRecord.new() -> RainRecord {
  claim result.readings.is_empty()

  RainRecord { readings: [], running_rain: [0], running_days: [0] }
}

// Returns false, and adds nothing, unless the reading begins after all the others end.
pub fn RainRecord.add(edit self, reading: Reading) -> Bool {
  claim result == every earlier in old @readings { earlier.date.day_number() < reading.first_day() }
  claim @readings == if result { old @readings + [reading] } else { old @readings }

  if @readings.last() is some(last) and last.date.day_number() >= reading.first_day() {
    return false
  }

  @running_rain.push(@running_rain[@readings.size] + reading.rain)
  @running_days.push(@running_days[@readings.size] + reading.days)
  @readings.push(reading)
  true
}

// Whether all the days that a reading covers lie between the treatment and the sowing. A total that
// began sooner gives nothing, since nobody knows how much of it fell after the treatment.
spec fn is_counted(reading: Reading, treated: Date, sown: Date) -> Bool {
  time.days_between(treated, reading.date) >= reading.days and reading.date < sown
}

// The rain that counts toward a wait, in thousandths of a millimeter.
pub spec fn counted_rain(readings: [Reading], treated: Date, sown: Date) -> Int {
  readings.sum(reading => if is_counted(reading, treated, sown) { reading.rain.units } else { 0 })
}

// Returns the position of the first reading that begins after the day of a treatment.
fn RainRecord.position_after(self, treated: Date) -> Int {
  claim 0 <= result <= @readings.size
  claim every at, reading in @readings {
    (at >= result) == (reading.first_day() > treated.day_number())
  }

  next = @readings.partition_point(reading => reading.date <= treated)

  // Only a total can have begun sooner. Testing `days` first is for speed: it saves working out two
  // day numbers for each wait, on the many farms that read the gauge daily.
  began_sooner = @readings.get(next) is some(reading)
    and reading.days > 1
    and reading.first_day() <= treated.day_number()
  if began_sooner { next + 1 } else { next }
}

// The number of the first day whose reading would count toward a treatment's wait. That's the day
// after the treatment, or else after the total that covers it.
pub fn RainRecord.counts_from(self, treated: Date) -> Int {
  claim every reading in @readings {
    (reading.date.day_number() >= result) == (reading.first_day() > treated.day_number())
  }

  last_too_early = @readings[..@position_after(treated)].last() else return treated.day_number() + 1
  max(treated, last_too_early.date).day_number() + 1
}

// Returns where the readings between two days start and end. It leaves out both days, since their
// rain may have fallen before the treatment or after the sowing.
fn RainRecord.positions_between(self, treated: Date, sown: Date) -> (Int, Int) {
  claim 0 <= result.0 <= result.1 <= @readings.size
  claim every at, reading in @readings {
    (result.0 <= at < result.1) == is_counted(reading, treated, sown)
  }

  start = @position_after(treated)
  end = @readings.partition_point(reading => reading.date < sown)
  (start, max(start, end))
}

pub fn RainRecord.rain_between(self, treated: Date, sown: Date) -> Millimeters {
  claim result.units == counted_rain(@readings, treated, sown)

  (start, end) = @positions_between(treated, sown)
  spec from = @counts_from(treated)
  proof rain_within_is_a_difference(@readings, from, sown.day_number(), start, end)
  @running_rain[end] - @running_rain[start]
}

// The total that a farmer might expect to count: it has rain, and was read between the treatment
// and the sowing, but it covers the day of the treatment too.
pub fn RainRecord.total_left_out(self, treated: Date, sown: Date) -> Reading? {
  claim every reading: Reading {
    (result == reading)
      == (@readings.has(reading)
        and reading.rain > 0
        and reading.covers(treated.day_number())
        and treated < reading.date < sown)
  }

  // The wait is credited with the same rain as if that total had never been read.
  claim if result is some(total) {
    counted_rain(@readings, treated, sown)
      == counted_rain(@readings.filter(reading => reading != total), treated, sown)
  }

  last = try @readings[..@position_after(treated)].last()
  if last.rain > 0 and treated < last.date < sown { last } else { none }
}

// The rain from the day numbered `from` to the day before `until`, in thousandths of a millimeter.
// Days go by number here, since rain that's laid over later days can run past the calendar's end.
pub spec fn rain_within(readings: [Reading], from: Int, until: Int) -> Int {
  readings.sum(reading => if from <= reading.date.day_number() < until {
    reading.rain.units
  } else {
    0
  })
}

// How many readings are dated before the day with this number.
fn RainRecord.readings_before(self, day: Int) -> Int {
  claim 0 <= result <= @readings.size
  claim every at, reading in @readings { (at < result) == (reading.date.day_number() < day) }

  @readings.partition_point(reading => reading.date.day_number() < day)
}

// All the rain from the day with this number on.
pub fn RainRecord.rain_from(self, from: Int) -> Millimeters {
  claim every until: Int {
    rain_within(@readings, from, until) <= result.units
      and if every reading in @readings { reading.date.day_number() < until } {
        rain_within(@readings, from, until) == result.units
      }
  }

  @running_rain[@readings.size] - @running_rain[@readings_before(from)]
}

// The number of the first day that has this much rain behind it, counting from the day `from`.
pub fn RainRecord.first_day_with(self, amount: Millimeters, from: Int) -> Int? {
  require amount > 0
  claim every until: Int {
    (rain_within(@readings, from, until) >= amount.units) == (result is some(day) and until >= day)
  }

  start = @readings_before(from)

  // No reading is negative, so the running sums are in order and can be searched.
  proof running_rain_never_falls(self)
  end = @running_rain.partition_point(so_far => so_far - @running_rain[start] < amount)
  prove every at, so_far in @running_rain {
    (at < end) == (so_far.units - @running_rain[start].units < amount.units)
  }

  prove every until: Int {
    (rain_within(@readings, from, until) >= amount.units)
      == (end < @running_rain.size and @readings[end - 1].date.day_number() < until)
  } by {
    stop = max(start, count_before(@readings, until))
    rain_within_is_a_difference(@readings, from, until, start, stop)
  }

  if end == @running_rain.size { return none }
  @readings[end - 1].date.day_number() + 1
}

// How many days a reading covers, from the day numbered `from` to the day before `until`.
pub fn RainRecord.days_covered(self, from: Int, until: Int) -> Int {
  require from <= until

  @days_covered_before(until) - @days_covered_before(from)
}

fn RainRecord.days_covered_before(self, day: Int) -> Int {
  ended = @readings_before(day)
  next = @readings.get(ended) else return @running_days[ended]
  @running_days[ended] + max(day - next.first_day(), 0)
}

// The days of a wait that no reading covers: the gaps in the record, and those after its end.
pub data UnreadDays { missing: Int, after_record: Int }

pub fn RainRecord.unread_between(self, treated: Date, sown: Date) -> UnreadDays {
  days = max(time.days_between(treated, sown) - 1, 0)
  last = @readings.last() else return UnreadDays { missing: days, after_record: 0 }
  days_in_record = time.days_between(treated, last.date).clamp(0, days)
  from = treated.day_number() + 1
  covered = @days_covered(from, from + days)
  UnreadDays { missing: days_in_record - covered, after_record: days - days_in_record }
}

// A reading that covers the day of a treatment, or any day before it, gives its wait nothing. That
// goes for one day's reading and for a total alike.
pub proof fn reading_with_earlier_rain_never_counts(
  readings: [Reading],
  at: Int,
  day: Int,
  treated: Date,
  sown: Date,
) {
  require 0 <= at < readings.size
  require readings[at].covers(day) and day <= treated.day_number()
  claim counted_rain(readings, treated, sown) == counted_rain(readings.without(at), treated, sown)
}

// Where each reading is for one day, only the dates matter.
pub proof fn daily_readings_count_by_date(readings: [Reading], treated: Date, sown: Date) {
  require every reading in readings { reading.days == 1 }
  claim counted_rain(readings, treated, sown)
    == readings.sum(reading => if treated < reading.date < sown { reading.rain.units } else { 0 })
}

// Losing a reading never adds to the rain that's counted.
pub proof fn missing_reading_is_not_rain(
  readings: [Reading],
  lost: Int,
  treated: Date,
  sown: Date,
) {
  require 0 <= lost < readings.size
  claim counted_rain(readings.without(lost), treated, sown) <= counted_rain(readings, treated, sown)
}
