// Finds the crops that could be sown in place of a risky one.
//
// This judges a sowing in a second way, purely for speed. `Farm.risks` would go through all the
// treatments again for each crop, and gather reasons that advice doesn't show. Here they're gone
// through once. Both ways are proved to agree with `Farm.passes`.
import time { Date }
import ./check { Farm, Sowing, Treatment }
import ./names { Crop, Product, Soil }

// Whether `dates` has the last day on which each product reached each soil of the sowing's ground.
spec fn are_last_days(
  farm: Farm,
  sowing: Sowing,
  treatments: [Treatment],
  dates: Map<(Product, Soil), Date>,
) -> Bool {
  are_real = every key, date in dates {
    any treatment in treatments {
      treatment.product == key.0
        and treatment.date == date
        and farm.exposes(sowing, treatment, key.1)
    }
  }

  are_real and every treatment in treatments {
    every soil: Soil {
      if farm.exposes(sowing, treatment, soil) {
        dates.get((treatment.product, soil)) is some(last) and treatment.date <= last
      }
    }
  }
}

fn find_last_days(farm: Farm, sowing: Sowing) -> Map<(Product, Soil), Date> {
  claim are_last_days(farm, sowing, farm.treatments, result)

  patches = farm.land.patches(sowing.plot)
  var dates = Map<(Product, Soil), Date>()
  for at, treatment in farm.treatments {
    invariant are_last_days(farm, sowing, farm.treatments[..at], dates)

    spec before = dates
    soils = farm.exposed_soils(sowing, patches, treatment)
    for done, soil in soils {
      invariant every key: (Product, Soil) {
        dates.get(key)
          == if key.0 == treatment.product and soils[..done].has(key.1) {
            some(max(before.get(key) else treatment.date, treatment.date))
          } else {
            before.get(key)
          }
      }

      edit last = dates.get_or_insert((treatment.product, soil), treatment.date)
      last = max(last, treatment.date)
    }
  }

  dates
}

// Works out `Farm.allows` for one product on one soil, from the last day that it was applied there.
fn allows_by_last_day(
  farm: Farm,
  sowing: Sowing,
  product: Product,
  soil: Soil,
  treated: Date,
) -> Bool {
  claim every treatment: Treatment {
    if treatment.product == product and treatment.date == treated {
      result == farm.allows(sowing, treatment, soil)
    }
  }

  conditions =
    farm.labels.for_crop(product, sowing.crop).filter(condition => condition.is_for_soil(soil))
  not conditions.is_empty()
    and conditions.all(condition => condition.wait(farm.rain, treated, sowing.date).is_over())
}

// Works out `Farm.passes` for the whole sowing, from the last day of each product on each soil.
fn passes_by_last_days(farm: Farm, sowing: Sowing, last_days: Map<(Product, Soil), Date>) -> Bool {
  proved require are_last_days(farm, sowing, farm.treatments, last_days)
  claim result == farm.passes(sowing)

  // An earlier treatment has had as many months and as much rain, so only the last one can matter.
  prove every earlier in farm.treatments {
    every later in farm.treatments {
      every soil: Soil {
        if earlier.product == later.product
            and earlier.date <= later.date
            and farm.allows(sowing, later, soil) {
          farm.allows(sowing, earlier, soil)
        }
      }
    }
  }

  last_days.all(
    ((product, soil), treated) => allows_by_last_day(farm, sowing, product, soil, treated)
  )
}

// The crops that would pass in the sowing's field, on its date.
pub fn passing_crops(farm: Farm, sowing: Sowing) -> List<Crop> {
  claim result == farm.crops.filter(crop => farm.passes(Sowing { ..sowing, crop }))

  last_days = find_last_days(farm, sowing)
  farm.crops.filter(crop => passes_by_last_days(farm, Sowing { ..sowing, crop }, last_days))
}
