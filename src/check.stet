// Decides whether a sowing passes, from the treatments on its ground.
part proofs/check

import time { Date }
import ./fields { Change }
import ./labels { Condition, Wait, is_applicable, is_met }
import ./land { Land, Patch, PlotId, held_ground_has_a_soil, parts_are_carried }
import ./names { Crop, Field, Product, Soil }
import ./rain { RainRecord }

// `plots` has two entries if the field changed on the day of the treatment and kept its name.
pub data Treatment { date: Date, field: Field, plots: List<PlotId>, product: Product, line: Int }
pub data Sowing { date: Date, field: Field, plot: PlotId, crop: Crop }

// `crops` is in the order of names.csv.
pub data Farm {
  crops: List<Crop>,
  land: Land,
  changes: List<Change>,
  labels: List<Condition>,
  rain: RainRecord,
  treatments: List<Treatment>,
}

pub data Unmet { condition: Condition, wait: Wait }

// What one treatment holds against a sowing. `unlabeled` has the soils that no condition covers.
pub data Risk { treatment: Treatment, unmet: List<Unmet>, unlabeled: List<Soil> }

// Whether the crop would go into ground of this soil that had the treatment.
pub spec fn Farm.exposes(self, sowing: Sowing, treatment: Treatment, soil: Soil) -> Bool {
  treatment.date <= sowing.date
    and any treated in treatment.plots { @land.carries(soil, treated, sowing.plot) }
}

// Whether the label covers this crop and soil, and every condition that it gives for them is met.
pub spec fn Farm.allows(self, sowing: Sowing, treatment: Treatment, soil: Soil) -> Bool {
  @labels.any(condition => is_applicable(condition, @labels, treatment.product, sowing.crop, soil))
    and every condition in @labels {
      if is_applicable(condition, @labels, treatment.product, sowing.crop, soil) {
        is_met(condition, @rain.readings, treatment.date, sowing.date)
      }
    }
}

spec fn Farm.is_clear_of(self, sowing: Sowing, treatment: Treatment) -> Bool {
  every soil: Soil {
    if @exposes(sowing, treatment, soil) { @allows(sowing, treatment, soil) }
  }
}

pub spec fn Farm.passes(self, sowing: Sowing) -> Bool {
  every treatment in @treatments { @is_clear_of(sowing, treatment) }
}

// Whether the sowing has to meet this condition because of this treatment.
pub spec fn Farm.must_meet(
  self,
  sowing: Sowing,
  treatment: Treatment,
  condition: Condition,
) -> Bool {
  @labels.has(condition) and any soil: Soil {
    @exposes(sowing, treatment, soil)
      and is_applicable(condition, @labels, treatment.product, sowing.crop, soil)
  }
}

// Whether the treated ground has this soil, and the label says nothing of the crop on it.
pub spec fn Farm.is_unlabeled(self, sowing: Sowing, treatment: Treatment, soil: Soil) -> Bool {
  @exposes(sowing, treatment, soil) and every condition in @labels {
    not is_applicable(condition, @labels, treatment.product, sowing.crop, soil)
  }
}

// Whether a risk lists all that its treatment holds against the sowing, and nothing else, with the
// right days and millimeters for each condition.
pub spec fn Farm.is_explained_by(self, sowing: Sowing, risk: Risk) -> Bool {
  treatment = risk.treatment
  lists_only_unmet = every unmet in risk.unmet {
    @must_meet(sowing, treatment, unmet.condition)
      and not is_met(unmet.condition, @rain.readings, treatment.date, sowing.date)
      and unmet.wait.is_exact(unmet.condition, @rain.readings, treatment.date, sowing.date)
  }

  lists_all_unmet = every condition in @labels {
    if @must_meet(sowing, treatment, condition) {
      is_met(condition, @rain.readings, treatment.date, sowing.date)
        or any unmet in risk.unmet { unmet.condition == condition }
    }
  }

  lists_only_unmet and lists_all_unmet and every soil: Soil {
    risk.unlabeled.has(soil) == @is_unlabeled(sowing, treatment, soil)
  }
}

// Every treatment that's responsible is named and explained, and no other.
pub spec fn Farm.has_risks(self, sowing: Sowing, risks: [Risk]) -> Bool {
  names_all = every treatment in @treatments {
    @is_clear_of(sowing, treatment) or risks.any(risk => risk.treatment == treatment)
  }

  names_all and every risk in risks {
    @treatments.has(risk.treatment)
      and not @is_clear_of(sowing, risk.treatment)
      and @is_explained_by(sowing, risk)
  }
}

fn Farm.exposed_soils(self, sowing: Sowing, patches: [Patch], treatment: Treatment) -> List<Soil> {
  proved require @land.has_patches(sowing.plot, patches)
  claim every soil: Soil { result.has(soil) == @exposes(sowing, treatment, soil) }

  if treatment.date > sowing.date { return [] }
  var soils = List<Soil>()
  for at, patch in patches {
    invariant every soil: Soil {
      soils.has(soil) == any done in patches[..at] {
        done.soil == soil and any treated in treatment.plots { done.sources.has(treated) }
      }
    }

    if treatment.plots.any(treated => patch.sources.has(treated)) { soils.push(patch.soil) }
  }

  soils
}

fn Farm.unlabeled_soils(self, product: Product, crop: Crop, soils: [Soil]) -> List<Soil> {
  soils.filter(
    soil => not @labels.any(condition => condition.applies(@labels, product, crop, soil))
  )
}

fn Farm.unmet_conditions(self, sowing: Sowing, treatment: Treatment, soils: [Soil]) -> List<Unmet> {
  claim every condition in @labels {
    if soils.any(soil => is_applicable(condition, @labels, treatment.product, sowing.crop, soil)) {
      is_met(condition, @rain.readings, treatment.date, sowing.date)
        or result.any(unmet => unmet.condition == condition)
    }
  }

  claim every unmet in result {
    @labels.has(unmet.condition)
      and soils.any(
        soil => is_applicable(unmet.condition, @labels, treatment.product, sowing.crop, soil)
      )
      and not is_met(unmet.condition, @rain.readings, treatment.date, sowing.date)
      and unmet.wait.is_exact(unmet.condition, @rain.readings, treatment.date, sowing.date)
  }

  var found = List<Unmet>()
  for condition in @labels {
    if not soils.any(soil => condition.applies(@labels, treatment.product, sowing.crop, soil)) {
      continue
    }

    wait = condition.wait(@rain, treatment.date, sowing.date)
    if not wait.is_over() { found.push(Unmet { condition, wait }) }
  }

  found
}

fn Farm.risk(self, sowing: Sowing, patches: [Patch], treatment: Treatment) -> Risk? {
  proved require @land.has_patches(sowing.plot, patches)
  claim (result is none) == @is_clear_of(sowing, treatment)
  claim if result is some(risk) {
    risk.treatment == treatment and @is_explained_by(sowing, risk)
  }

  soils = @exposed_soils(sowing, patches, treatment)
  if soils.is_empty() { return none }

  unmet = @unmet_conditions(sowing, treatment, soils)
  unlabeled = @unlabeled_soils(treatment.product, sowing.crop, soils)
  if unmet.is_empty() and unlabeled.is_empty() {
    none
  } else {
    Risk { treatment, unmet, unlabeled }
  }
}

pub fn Farm.risks(self, sowing: Sowing) -> List<Risk> {
  claim result.is_empty() == @passes(sowing)
  claim @has_risks(sowing, result)

  patches = @land.patches(sowing.plot)
  @treatments.filter_map(treatment => @risk(sowing, patches, treatment))
}

// Which of these crops a treatment allows, where `soils` are those that it exposes the sowing to.
// Its label's rows are found and judged once, since doing so for each crop is slow on a large farm.
fn Farm.allowed_crops(
  self,
  take crops: List<Crop>,
  sowing: Sowing,
  treatment: Treatment,
  soils: [Soil],
) -> List<Crop> {
  proved require every soil: Soil { soils.has(soil) == @exposes(sowing, treatment, soil) }
  claim result == (old crops).filter(crop => @is_clear_of(Sowing { ..sowing, crop }, treatment))

  product = treatment.product
  rows = @labels.filter(row => row.product == product)
  unmet = rows.filter(row => not row.wait(@rain, treatment.date, sowing.date).is_over())
  prove every row: Condition {
    rows.has(row) == (@labels.has(row) and row.product == product)
  }

  prove every row: Condition {
    unmet.has(row)
      == (rows.has(row) and not is_met(row, @rain.readings, treatment.date, sowing.date))
  }

  prove every crop in crops {
    every soil in soils {
      is_allowed(rows, unmet, product, crop, soil)
        == @allows(Sowing { ..sowing, crop }, treatment, soil)
    }
  } by {
    other_labels_are_ignored(@labels, rows, product, crop, soil)
  }

  prove every crop in crops {
    soils.all(soil => is_allowed(rows, unmet, product, crop, soil))
      == @is_clear_of(Sowing { ..sowing, crop }, treatment)
  }

  crops.retain(crop => soils.all(soil => is_allowed(rows, unmet, product, crop, soil)))
  crops
}

// `rows` is the product's label, and `unmet` has those of its rows whose wait isn't over.
fn is_allowed(
  rows: [Condition],
  unmet: [Condition],
  product: Product,
  crop: Crop,
  soil: Soil,
) -> Bool {
  rows.any(row => row.applies(rows, product, crop, soil))
    and not unmet.any(row => row.applies(rows, product, crop, soil))
}

// Whether none of the first `count` treatments stops the sowing.
spec fn Farm.is_clear_of_first(self, count: Int, sowing: Sowing) -> Bool {
  every at, treatment in @treatments { at >= count or @is_clear_of(sowing, treatment) }
}

// The crops that would pass in the sowing's field, on its date.
pub fn Farm.passing_crops(self, sowing: Sowing) -> List<Crop> {
  claim result == @crops.filter(crop => @passes(Sowing { ..sowing, crop }))

  patches = @land.patches(sowing.plot)
  var crops = copy @crops
  for at, treatment in @treatments {
    invariant crops == @crops.filter(crop => @is_clear_of_first(at, Sowing { ..sowing, crop }))

    proof filter_twice(
      @crops,
      crop => @is_clear_of_first(at, Sowing { ..sowing, crop }),
      crop => @is_clear_of(Sowing { ..sowing, crop }, treatment),
      crop => @is_clear_of_first(at + 1, Sowing { ..sowing, crop }),
    )
    soils = @exposed_soils(sowing, patches, treatment)
    if not soils.is_empty() { crops = @allowed_crops(crops, sowing, treatment, soils) }
  }

  crops
}

// Joining or splitting fields never clears a sowing that a treatment would have stopped on a part.
pub proof fn restrictions_are_inherited(
  farm: Farm,
  on_whole: Sowing,
  on_part: Sowing,
  treatment: Treatment,
) {
  require on_whole.plot < farm.land.plots.size
  require farm.land.plots[on_whole.plot].parts.has(on_part.plot)
  require on_whole.crop == on_part.crop and on_whole.date == on_part.date
  claim if not farm.is_clear_of(on_part, treatment) { not farm.is_clear_of(on_whole, treatment) }
}

// No crop passes on ground that had a product whose label wasn't copied, however long ago it was.
pub proof fn missing_label_never_passes(
  farm: Farm,
  sowing: Sowing,
  treatment: Treatment,
  treated: PlotId,
) {
  require treatment.plots.has(treated) and farm.land.holds(sowing.plot, treated)
  require treatment.date <= sowing.date
  require every condition in farm.labels { condition.product != treatment.product }
  claim not farm.is_clear_of(sowing, treatment)

  held_ground_has_a_soil(farm.land, treated, sowing.plot)
}
