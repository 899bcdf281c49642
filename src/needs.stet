// What a sowing still needs, with all of its risks taken together.
part proofs/needs

import time { Date }
import ./check { Farm, Risk, Sowing }
import ./labels { TimeLeft, have_months_passed, is_met }
import ./names { Soil }
import ./rain { Millimeters, RainRecord, Reading, counted_rain }

pub data Needs { time_left: TimeLeft, rain_left: Millimeters, lacks_label: Bool }

// Whether the months of every condition that the sowing has to meet have passed by this day.
spec fn has_enough_time(farm: Farm, sowing: Sowing, day: Date) -> Bool {
  every treatment in farm.treatments {
    every condition in farm.labels.rows {
      if farm.must_meet(sowing, treatment, condition) {
        have_months_passed(condition.months, treatment.date, day)
      }
    }
  }
}

// Whether every such condition would have its rain, after `more` thousandths of a millimeter.
spec fn has_enough_rain(farm: Farm, sowing: Sowing, more: Int) -> Bool {
  every treatment in farm.treatments {
    every condition in farm.labels.rows {
      if farm.must_meet(sowing, treatment, condition) {
        counted_rain(farm.rain.readings, treatment.date, sowing.date) + more >= condition.rain.units
      }
    }
  }
}

// Whether a wait that's counted from `sown` has ended by `day`.
spec fn is_over_by(time_left: TimeLeft, sown: Date, day: Date) -> Bool {
  match time_left {
    :served => true
    :days(count, _) => time.days_between(sown, day) >= count
    :past_year_9999 => false
  }
}

// The days and the rain are enough for every treatment at once, and any less wouldn't be.
pub spec fn Needs.is_exact(self, farm: Farm, sowing: Sowing) -> Bool {
  has_exact_days = every day: Date {
    if day >= sowing.date {
      has_enough_time(farm, sowing, day) == is_over_by(@time_left, sowing.date, day)
    }
  }

  has_exact_rain = every more: Int {
    if more >= 0 {
      has_enough_rain(farm, sowing, more) == (more >= @rain_left.units)
    }
  }

  lacks_label = any treatment in farm.treatments {
    any soil: Soil { farm.is_unlabeled(sowing, treatment, soil) }
  }

  has_exact_days and has_exact_rain and @rain_left >= 0 and @lacks_label == lacks_label
}

// Orders waits from the shortest to the longest.
fn length(time_left: TimeLeft) -> (Int, Int) {
  match time_left {
    :served => (0, 0)
    :days(count, _) => (1, count)
    :past_year_9999 => (2, 0)
  }
}

spec fn Needs.is_most_of(self, risks: [Risk]) -> Bool {
  covers_all = every risk in risks {
    every unmet in risk.unmet {
      length(unmet.wait.time_left) <= length(@time_left) and unmet.wait.rain_left <= @rain_left
    }
  }

  has_real_time = @time_left is :served or any risk in risks {
    any unmet in risk.unmet { unmet.wait.time_left == @time_left }
  }

  has_real_rain = @rain_left == 0 or any risk in risks {
    any unmet in risk.unmet { unmet.wait.rain_left == @rain_left }
  }

  covers_all
    and has_real_time
    and has_real_rain
    and @rain_left >= 0
    and @lacks_label == any risk in risks { not risk.unlabeled.is_empty() }
}

// Waits run side by side, so the sowing needs the longest of them and not their sum.
fn Needs.new(risks: [Risk]) -> Needs {
  claim result.is_most_of(risks)

  waits = risks.flat_map(risk => risk.unmet.map(unmet => unmet.wait))
  prove every risk in risks {
    every unmet in risk.unmet { waits.has(unmet.wait) }
  }

  prove every wait in waits {
    any risk in risks {
      any unmet in risk.unmet { unmet.wait == wait }
    }
  }

  var time_left = TimeLeft.served, rain_left: Millimeters = 0
  for wait in waits {
    if length(wait.time_left) > length(time_left) { time_left = wait.time_left }
    rain_left = max(rain_left, wait.rain_left)
  }

  Needs { time_left, rain_left, lacks_label: risks.any(risk => not risk.unlabeled.is_empty()) }
}

// Whether the sowing's ground is treated again after its date, or goes into another field. Neither
// counts against the planned date, but a sowing that's put off could run into them.
pub spec fn has_later_records(farm: Farm, sowing: Sowing) -> Bool {
  is_treated_later = any treatment in farm.treatments {
    treatment.date > sowing.date
      and any treated in treatment.plots { farm.land.holds(sowing.plot, treated) }
  }

  is_treated_later or any plot in farm.land.plots { plot.parts.has(sowing.plot) }
}

fn find_later_records(farm: Farm, sowing: Sowing) -> Bool {
  history = farm.land.history([sowing.plot])
  farm.land.plots.any(plot => plot.parts.has(sowing.plot)) or farm.treatments.any(treatment => {
    treatment.date > sowing.date and treatment.plots.any(treated => history.has(treated))
  })
}

// `must_recheck` warns that meeting `needs` may not be enough.
pub data Verdict { risks: List<Risk>, needs: Needs, must_recheck: Bool }

pub fn Verdict.new(farm: Farm, sowing: Sowing) -> Verdict {
  claim farm.has_risks(sowing, result.risks)
  claim result.needs.is_exact(farm, sowing)
  claim result.must_recheck == (not farm.passes(sowing) and has_later_records(farm, sowing))

  risks = farm.risks(sowing)
  needs = Needs(risks)
  prove every day: Date {
    if day >= sowing.date {
      has_enough_time(farm, sowing, day) == is_over_by(needs.time_left, sowing.date, day)
    }
  } by {
    longest_time_is_exact(farm, sowing, risks, needs, day)
  }

  prove every more: Int {
    if more >= 0 {
      has_enough_rain(farm, sowing, more) == (more >= needs.rain_left.units)
    }
  } by {
    most_rain_is_exact(farm, sowing, risks, needs, more)
  }

  proof lacking_label_is_exact(farm, sowing, risks, needs)
  must_recheck = not risks.is_empty() and find_later_records(farm, sowing)
  Verdict { risks, needs, must_recheck }
}

// A farmer who does as the report says doesn't sow too soon. With no warning and no missing label,
// the sowing passes once it's put off by those days, and that much more rain has been recorded.
pub proof fn waiting_is_enough(
  farm: Farm,
  sowing: Sowing,
  needs: Needs,
  wetter: RainRecord,
  new_readings: [Reading],
  last_treated: Date,
  new_date: Date,
) {
  require needs.is_exact(farm, sowing) and not needs.lacks_label
  require not has_later_records(farm, sowing)
  require new_date >= sowing.date and is_over_by(needs.time_left, sowing.date, new_date)
  require wetter.readings == farm.rain.readings + new_readings
  require every treatment in farm.treatments {
    if any soil: Soil { farm.exposes(sowing, treatment, soil) } { treatment.date <= last_treated }
  }

  require counted_rain(new_readings, last_treated, new_date) >= needs.rain_left.units
  claim Farm { ..farm, rain: wetter }.passes(Sowing { ..sowing, date: new_date })

  prove has_enough_rain(farm, sowing, needs.rain_left.units)

  // The new rain counts toward every wait, on top of what each already had.
  prove every treatment in farm.treatments {
    if treatment.date <= last_treated {
      counted_rain(wetter.readings, treatment.date, new_date)
        >= counted_rain(farm.rain.readings, treatment.date, sowing.date) + needs.rain_left.units
    }
  }
}
