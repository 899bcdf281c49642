// The lemmas that only this module's proofs use.
part of outlook

proof fn real_rain_by_number(readings: [Reading], treated: Date, from: Int, day: Date) {
  require every reading in readings {
    (reading.date.day_number() >= from) == (reading.first_day() > treated.day_number())
  }

  claim counted_rain(readings, treated, day) == rain_within(readings, from, day.day_number())
}

spec fn would_meet_all(
  readings: [Reading],
  year: Date,
  treated: Date,
  listed: [Unmet],
  day: Date,
) -> Bool {
  every unmet in listed { would_be_met(unmet.condition, readings, year, treated, day) }
}

proof fn only_risks_put_it_off(farm: Farm, sowing: Sowing, risks: [Risk], year: Date, day: Date) {
  require farm.has_risks(sowing, risks) and day >= sowing.date
  claim would_be_over(farm, sowing, year, day) == every risk in risks {
    would_meet_all(farm.rain.readings, year, risk.treatment.date, risk.unmet, day)
  }

  unmet_conditions_are_listed(farm, sowing, risks)
}

proof fn repeat_is_laid_rain(
  readings: [Reading],
  again: [Reading],
  year: Date,
  treated: Date,
  day: Date,
) {
  require not readings.is_empty()

  spec past = readings.filter(reading => reading.date >= year)
  spec last_read = readings[readings.size - 1].date

  require is_repeat(again, past, year, last_read)

  claim counted_rain(again, treated, day) == laid_rain(readings, year, treated, day)

  repeat_is_moved(again, past, year, last_read, treated, day)
}

proof fn repeat_is_moved(
  again: [Reading],
  past: [Reading],
  year: Date,
  last_read: Date,
  treated: Date,
  day: Date,
) {
  require is_repeat(again, past, year, last_read)
  claim counted_rain(again, treated, day) == past.sum(reading => {
    laid_on = last_read.day_number() + 1 + time.days_between(year, reading.date)
    if treated.day_number() < laid_on < day.day_number() { reading.rain.units } else { 0 }
  })

  if not past.is_empty() {
    repeat_is_moved(again[..again.size - 1], past[..past.size - 1], year, last_read, treated, day)
  }
}
