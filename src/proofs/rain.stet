// The lemmas that the proofs about rain use.
part of rain

spec fn count_before(readings: [Reading], day: Int) -> Int {
  claim 0 <= result <= readings.size
  claim every at in result..readings.size { readings[at].date.day_number() >= day }
  claim result == 0 or readings[result - 1].date.day_number() < day

  last = readings.last() else return 0
  if last.date.day_number() < day {
    readings.size
  } else {
    count_before(readings[..readings.size - 1], day)
  }
}

pub proof fn counted_rain_by_number(readings: [Reading], treated: Date, from: Int, day: Date) {
  require every reading in readings {
    (reading.date.day_number() >= from) == (reading.first_day() > treated.day_number())
  }

  claim counted_rain(readings, treated, day) == rain_within(readings, from, day.day_number())
}

proof fn rain_within_is_a_difference(
  readings: [Reading],
  from: Int,
  until: Int,
  start: Int,
  end: Int,
) {
  require 0 <= start <= end <= readings.size
  require every at, reading in readings {
    (start <= at < end) == (from <= reading.date.day_number() < until)
  }

  claim rain_within(readings, from, until)
    == readings[..end].sum(reading => reading.rain.units)
      - readings[..start].sum(reading => reading.rain.units)

  if not readings.is_empty() {
    last = readings.size - 1
    rain_within_is_a_difference(readings[..last], from, until, min(start, last), min(end, last))
  }
}

proof fn running_rain_never_falls(record: RainRecord) {
  claim every i in 0..record.running_rain.size {
    every j in 0..i { record.running_rain[j] <= record.running_rain[i] }
  }
}
