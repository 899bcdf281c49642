// The lemmas that only this module's proofs use.
part of needs

proof fn time_left_is_over_when_months_pass(
  time_left: TimeLeft,
  months: Int,
  treated: Date,
  sown: Date,
  day: Date,
) {
  require time_left.is_exact(months, treated, sown) and day >= sown
  claim have_months_passed(months, treated, day) == is_over_by(time_left, sown, day)
}

proof fn longest_time_is_exact(farm: Farm, sowing: Sowing, risks: [Risk], needs: Needs, day: Date) {
  require farm.has_risks(sowing, risks) and needs.is_most_of(risks) and day >= sowing.date
  claim has_enough_time(farm, sowing, day) == is_over_by(needs.time_left, sowing.date, day)

  prove every risk in risks {
    every unmet in risk.unmet {
      have_months_passed(unmet.condition.months, risk.treatment.date, day)
        == is_over_by(unmet.wait.time_left, sowing.date, day)
    }
  } by {
    time_left_is_over_when_months_pass(
      unmet.wait.time_left, unmet.condition.months, risk.treatment.date, sowing.date, day,
    )
  }

  unmet_conditions_are_listed(farm, sowing, risks)
}

proof fn most_rain_is_exact(farm: Farm, sowing: Sowing, risks: [Risk], needs: Needs, more: Int) {
  require farm.has_risks(sowing, risks) and needs.is_most_of(risks) and more >= 0
  claim has_enough_rain(farm, sowing, more) == (more >= needs.rain_left.units)

  unmet_conditions_are_listed(farm, sowing, risks)
}

proof fn lacking_label_is_exact(farm: Farm, sowing: Sowing, risks: [Risk], needs: Needs) {
  require farm.has_risks(sowing, risks) and needs.is_most_of(risks)
  claim needs.lacks_label == any treatment in farm.treatments {
    any soil: Soil { farm.is_unlabeled(sowing, treatment, soil) }
  }

  prove every risk in risks {
    if not risk.unlabeled.is_empty() {
      farm.is_unlabeled(sowing, risk.treatment, risk.unlabeled[0])
    }
  }
}

pub proof fn unmet_conditions_are_listed(farm: Farm, sowing: Sowing, risks: [Risk]) {
  require farm.has_risks(sowing, risks)
  claim every treatment in farm.treatments {
    every condition in farm.labels.rows {
      if farm.must_meet(sowing, treatment, condition) {
        is_met(condition, farm.rain.readings, treatment.date, sowing.date) or any risk in risks {
          risk.treatment == treatment and any unmet in risk.unmet { unmet.condition == condition }
        }
      }
    }
  }
}
