// Works out when a sowing's wait would be over, if a past year's rain came again.
import time { Date, DayNumber }
import ./check { Farm, Risk, Sowing, Unmet }
import ./rain { Millimeters, RainRecord }

// How many days later each reading falls, when the record is laid from `year` over the days that
// aren't recorded yet.
fn shift(record: RainRecord, year: Date) -> Int {
  last = record.readings.last() else return 0
  time.days_between(year, last.date) + 1
}

// The first date on which a treatment has had the rain that it needs, in the year with this start.
fn rain_date(record: RainRecord, year: Date, treated: Date, needed: Millimeters) -> Date? {
  require needed > 0

  from = treated.day_number() + 1
  rest = needed - record.rain_from(from)
  day = if rest <= 0 {
    try record.first_day_with(needed, from)
  } else {
    // The real readings fall short, so laid rain has to make up the rest.
    moved = shift(record, year)
    moved + try record.first_day_with(rest, max(from - moved, year.day_number()))
  }

  Date.from_day_number(try DayNumber.of(day))
}

// The first date, from the planned one on, that meets both the months and the rain of a condition.
fn met_date(record: RainRecord, year: Date, treated: Date, sown: Date, unmet: Unmet) -> Date? {
  served = match unmet.wait.time_left {
    :served => sown
    :days(_, ends) => ends
    :past_year_9999 => return none
  }

  if unmet.wait.rain_left == 0 { return served }
  max(served, try rain_date(record, year, treated, unmet.condition.rain))
}

// The date on which the wait is over in the year with this start, or none if that never comes.
// Conditions that the planned date meets stay met, so only those in `risks` can put it off.
fn end_of_wait(farm: Farm, sowing: Sowing, risks: [Risk], year: Date) -> Date? {
  var end = sowing.date
  for risk in risks {
    for unmet in risk.unmet {
      end = max(end, try met_date(farm.rain, year, risk.treatment.date, sowing.date, unmet))
    }
  }

  end
}

// In `years` of the past years, the wait would be over by this date.
pub data Prospect { date: Date, years: Int }

// The planned date, and the first by which the wait is over in half of the years, nine in ten and
// all. `years` has the start of each.
pub fn prospects(farm: Farm, sowing: Sowing, risks: [Risk], years: [Date]) -> List<Prospect> {
  if years.is_empty() { return [] }
  ends = years.filter_map(year => end_of_wait(farm, sowing, risks, year)).sorted()
  var dates: List<Date> = [sowing.date]
  for tenths in [5, 9, 10] {
    wanted = (years.size * tenths).ceil_div(10)
    if ends.get(wanted - 1) is some(date) { _ = dates.push_unique(date) }
  }

  dates.map(date => Prospect { date, years: ends.count(end => end <= date) })
}
