// The lemmas that only this module's proofs use.
part of rain

spec fn count_before(readings: [Reading], day: Int) -> Int {
  claim 0 <= result <= readings.size
  claim every at in result..readings.size { readings[at].date.day_number() >= day }
  claim result == 0 or readings[result - 1].date.day_number() < day

  last = readings.last() else return 0
  if last.date.day_number() < day {
    readings.size
  } else {
    count_before(readings[..readings.size - 1], day)
  }
}

proof fn rain_within_is_a_difference(
  readings: [Reading],
  from: Int,
  until: Int,
  start: Int,
  end: Int,
) {
  require 0 <= start <= end <= readings.size
  require every at, reading in readings {
    (start <= at < end) == (from <= reading.date.day_number() < until)
  }

  claim rain_within(readings, from, until)
    == readings[..end].sum(reading => reading.rain.units)
      - readings[..start].sum(reading => reading.rain.units)

  if not readings.is_empty() {
    last = readings.size - 1
    rain_within_is_a_difference(readings[..last], from, until, min(start, last), min(end, last))
  }
}

proof fn running_rain_never_falls(record: RainRecord) {
  claim every i in 0..record.running_rain.size {
    every j in 0..i { record.running_rain[j] <= record.running_rain[i] }
  }
}
