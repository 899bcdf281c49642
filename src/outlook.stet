// Works out when a sowing's wait would be over, if a past year's rain came again.
part proofs/outlook

import time { Date, DayNumber }
import ./check { Farm, Risk, Sowing, Unmet }
import ./labels { Condition, have_months_passed }
import ./needs { has_later_records, unmet_conditions_are_listed }
import ./names { Soil }
import ./past { first_unrecorded }
import ./rain { Millimeters, RainRecord, Reading, counted_rain, rain_within }

// The rain that counts toward a wait from the unrecorded days, when the record is laid over them
// from the day `year` on. That day falls on the one after the last reading. A total is laid as one
// day's rain.
spec fn laid_rain(readings: [Reading], year: Date, treated: Date, sown: Date) -> Int {
  last = readings.last() else return 0
  readings.sum(reading => {
    laid_on = last.date.day_number() + 1 + time.days_between(year, reading.date)
    counts = reading.date >= year and treated.day_number() < laid_on < sown.day_number()
    if counts { reading.rain.units } else { 0 }
  })
}

spec fn would_be_met(
  condition: Condition,
  readings: [Reading],
  year: Date,
  treated: Date,
  day: Date,
) -> Bool {
  have_months_passed(condition.months, treated, day)
    and counted_rain(readings, treated, day) + laid_rain(readings, year, treated, day)
      >= condition.rain.units
}

// Whether this day would meet every condition that applies to the planned sowing, in that year.
spec fn would_be_over(farm: Farm, sowing: Sowing, year: Date, day: Date) -> Bool {
  every treatment in farm.treatments {
    every condition in farm.labels.rows {
      if farm.must_meet(sowing, treatment, condition) {
        would_be_met(condition, farm.rain.readings, year, treatment.date, day)
      }
    }
  }
}

// How many days later each reading falls, when the record is laid from `year` over the days that
// aren't recorded yet.
fn shift(record: RainRecord, year: Date) -> Int {
  unrecorded = first_unrecorded(record) else return 0
  unrecorded.day_number() - year.day_number()
}

// The first date on which a treatment has had the rain that it needs, in the year with this start.
fn rain_date(record: RainRecord, year: Date, treated: Date, needed: Millimeters) -> Date? {
  require needed > 0
  claim every day: Date {
    (counted_rain(record.readings, treated, day) + laid_rain(record.readings, year, treated, day)
        >= needed.units)
      == (result is some(date) and day >= date)
  }

  from = record.counts_from(treated)
  moved = shift(record, year)
  laid_from = max(treated.day_number() + 1 - moved, year.day_number())

  // Both kinds of rain are stretches of the record, and none that's laid counts until it's over.
  prove every day: Date {
    counted_rain(record.readings, treated, day)
        == rain_within(record.readings, from, day.day_number())
      and laid_rain(record.readings, year, treated, day)
        == rain_within(record.readings, laid_from, day.day_number() - moved)
      and laid_rain(record.readings, year, treated, day) >= 0
      and (laid_rain(record.readings, year, treated, day) == 0
        or every reading in record.readings { reading.date.day_number() < day.day_number() })
  } by {
    real_rain_by_number(record.readings, treated, from, day)
  }

  rest = needed - record.rain_from(from)
  number = if rest <= 0 {
    try record.first_day_with(needed, from)
  } else {
    // The real readings fall short, so laid rain has to make up the rest.
    moved + try record.first_day_with(rest, laid_from)
  }

  // No rain counts by the day of the treatment, so the number isn't before the calendar begins.
  prove number > treated.day_number() by {
    prove counted_rain(record.readings, treated, treated) == 0
  }

  Date.from_day_number(try DayNumber.of(number))
}

// The first date, from the planned one on, that meets both the months and the rain of a condition.
fn met_date(record: RainRecord, year: Date, treated: Date, sown: Date, unmet: Unmet) -> Date? {
  proved require unmet.wait.is_exact(unmet.condition, record.readings, treated, sown)
  claim every day: Date {
    (day >= sown and would_be_met(unmet.condition, record.readings, year, treated, day))
      == (result is some(date) and day >= date)
  }

  served = match unmet.wait.time_left {
    :served => sown
    :days(_, ends) => ends
    :past_year_9999 => return none
  }

  if unmet.wait.rain_left == 0 { return served }
  max(served, try rain_date(record, year, treated, unmet.condition.rain))
}

// The date on which the wait is over in the year with this start, or none if that never comes.
// Conditions that the planned date meets stay met, so only those in `risks` can put it off.
fn end_of_wait(farm: Farm, sowing: Sowing, risks: [Risk], year: Date) -> Date? {
  proved require farm.has_risks(sowing, risks)
  claim every day: Date {
    (day >= sowing.date and would_be_over(farm, sowing, year, day))
      == (result is some(date) and day >= date)
  }

  prove every day: Date {
    if day >= sowing.date {
      would_be_over(farm, sowing, year, day) == every risk in risks {
        would_meet_all(farm.rain.readings, year, risk.treatment.date, risk.unmet, day)
      }
    }
  } by {
    only_risks_put_it_off(farm, sowing, risks, year, day)
  }

  var end = sowing.date
  for at, risk in risks {
    invariant every day: Date {
      (day >= end)
        == (day >= sowing.date and every done in risks[..at] {
          would_meet_all(farm.rain.readings, year, done.treatment.date, done.unmet, day)
        })
    }

    spec before = end
    for row, unmet in risk.unmet {
      invariant every day: Date {
        (day >= end)
          == (day >= before
            and would_meet_all(
              farm.rain.readings,
              year,
              risk.treatment.date,
              risk.unmet[..row],
              day,
            ))
      }

      end = max(end, try met_date(farm.rain, year, risk.treatment.date, sowing.date, unmet))
    }
  }

  end
}

// If a past year's rain came again just as it was laid, and went into rain.csv, the sowing would
// pass on that year's date, and no sooner. That's unless its entry says that a label condition is
// missing, or that it has to be checked again.
pub proof fn laid_rain_would_end_the_wait(
  farm: Farm,
  sowing: Sowing,
  year: Date,
  wetter: RainRecord,
  again: [Reading],
  day: Date,
) {
  spec readings = farm.rain.readings

  require not readings.is_empty() and wetter.readings == readings + again
  require is_repeat(
    again,
    readings.filter(reading => reading.date >= year),
    year,
    readings[readings.size - 1].date,
  )
  require not has_later_records(farm, sowing) and day >= sowing.date
  require every treatment in farm.treatments {
    every soil: Soil { not farm.is_unlabeled(sowing, treatment, soil) }
  }

  claim Farm { ..farm, rain: wetter }.passes(Sowing { ..sowing, date: day })
    == would_be_over(farm, sowing, year, day)

  prove every treatment in farm.treatments {
    counted_rain(wetter.readings, treatment.date, day)
      == counted_rain(readings, treatment.date, day)
        + laid_rain(readings, year, treatment.date, day)
  } by {
    repeat_is_laid_rain(readings, again, year, treatment.date, day)
  }
}

// Whether `again` has the rain of `past`, with `year` moved to the day after `last_read`.
spec fn is_repeat(again: [Reading], past: [Reading], year: Date, last_read: Date) -> Bool {
  again.size == past.size and every at, reading in past {
    again[at].rain == reading.rain
      and again[at].days == 1
      and time.days_between(last_read, again[at].date) == 1 + time.days_between(year, reading.date)
  }
}

// The date for each year that has one, earliest first.
fn ends_of_wait(farm: Farm, sowing: Sowing, risks: [Risk], years: [Date]) -> List<Date> {
  proved require farm.has_risks(sowing, risks)
  claim every end in result { end >= sowing.date }
  claim every day: Date {
    if day >= sowing.date {
      result.count(end => end <= day) == years.count(year => would_be_over(farm, sowing, year, day))
    }
  }

  var ends = List<Date>()
  for at, year in years {
    invariant every day: Date {
      if day >= sowing.date {
        ends.count(end => end <= day)
          == years[..at].count(done => would_be_over(farm, sowing, done, day))
      }
    }

    if end_of_wait(farm, sowing, risks, year) is some(end) { ends.push(end) }
  }

  ends.sorted()
}

// In `years` of the past years, the wait would be over by this date.
pub data Prospect { date: Date, years: Int }

// The planned date, and the first by which the wait is over in half of the years, nine in ten and
// all. `years` has the start of each.
pub fn prospects(farm: Farm, sowing: Sowing, risks: [Risk], years: [Date]) -> List<Prospect> {
  proved require farm.has_risks(sowing, risks)
  claim every line in result {
    line.years == years.count(year => would_be_over(farm, sowing, year, line.date))
  }

  if years.is_empty() { return [] }
  ends = ends_of_wait(farm, sowing, risks, years)
  var dates: List<Date> = [sowing.date]
  for tenths in [5, 9, 10] {
    invariant every date in dates { date >= sowing.date }

    wanted = (years.size * tenths).ceil_div(10)
    if ends.get(wanted - 1) is some(date) { _ = dates.push_unique(date) }
  }

  dates.map(date => Prospect { date, years: ends.count(end => end <= date) })
}
