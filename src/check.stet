// Decides whether a sowing passes, from the treatments on its ground.
//
// The spec functions say what that means, in three steps: a label `allows` a crop on one soil after
// one treatment, a sowing `is_clear_of` a treatment if that's so on each soil that it reached, and
// it `passes` if it's clear of them all. `risks` works out the verdict, with its reasons.
import time { Date }
import ./fields { Change }
import ./labels { Condition, Labels, Wait, is_applicable, is_met }
import ./land { Land, Patch, PlotId, held_ground_has_a_soil, parts_are_carried }
import ./names { Crop, Field, Product, Soil }
import ./rain { RainRecord }

// `plots` has two entries if the field changed on the day of the treatment and kept its name.
pub data Treatment { date: Date, field: Field, plots: List<PlotId>, product: Product, line: Int }
pub data Sowing { date: Date, field: Field, plot: PlotId, crop: Crop }

// `crops` is in the order of names.csv.
pub data Farm {
  crops: List<Crop>,
  land: Land,
  changes: List<Change>,
  labels: Labels,
  rain: RainRecord,
  treatments: List<Treatment>,
}

pub data Unmet { condition: Condition, wait: Wait }

// What one treatment holds against a sowing. `unlabeled` has the soils that no condition covers.
pub data Risk { treatment: Treatment, unmet: List<Unmet>, unlabeled: List<Soil> }

// Whether the crop would go into ground of this soil that had the treatment.
pub spec fn Farm.exposes(self, sowing: Sowing, treatment: Treatment, soil: Soil) -> Bool {
  treatment.date <= sowing.date
    and any treated in treatment.plots { @land.carries(soil, treated, sowing.plot) }
}

// Whether the label covers this crop and soil, and every condition that it gives for them is met.
pub spec fn Farm.allows(self, sowing: Sowing, treatment: Treatment, soil: Soil) -> Bool {
  @labels.rows.any(
    condition => is_applicable(condition, @labels.rows, treatment.product, sowing.crop, soil)
  )
    and every condition in @labels.rows {
      if is_applicable(condition, @labels.rows, treatment.product, sowing.crop, soil) {
        is_met(condition, @rain.readings, treatment.date, sowing.date)
      }
    }
}

spec fn Farm.is_clear_of(self, sowing: Sowing, treatment: Treatment) -> Bool {
  every soil: Soil {
    if @exposes(sowing, treatment, soil) { @allows(sowing, treatment, soil) }
  }
}

pub spec fn Farm.passes(self, sowing: Sowing) -> Bool {
  every treatment in @treatments { @is_clear_of(sowing, treatment) }
}

// Whether the sowing has to meet this condition because of this treatment.
pub spec fn Farm.must_meet(
  self,
  sowing: Sowing,
  treatment: Treatment,
  condition: Condition,
) -> Bool {
  @labels.rows.has(condition) and any soil: Soil {
    @exposes(sowing, treatment, soil)
      and is_applicable(condition, @labels.rows, treatment.product, sowing.crop, soil)
  }
}

// Whether the treated ground has this soil, and the label says nothing of the crop on it.
pub spec fn Farm.is_unlabeled(self, sowing: Sowing, treatment: Treatment, soil: Soil) -> Bool {
  @exposes(sowing, treatment, soil) and every condition in @labels.rows {
    not is_applicable(condition, @labels.rows, treatment.product, sowing.crop, soil)
  }
}

// Whether a risk lists all that its treatment holds against the sowing, and nothing else, with the
// right days and millimeters for each condition.
pub spec fn Farm.is_explained_by(self, sowing: Sowing, risk: Risk) -> Bool {
  treatment = risk.treatment
  lists_only_unmet = every unmet in risk.unmet {
    @must_meet(sowing, treatment, unmet.condition)
      and not is_met(unmet.condition, @rain.readings, treatment.date, sowing.date)
      and unmet.wait.is_exact(unmet.condition, @rain.readings, treatment.date, sowing.date)
  }

  lists_all_unmet = every condition in @labels.rows {
    if @must_meet(sowing, treatment, condition) {
      is_met(condition, @rain.readings, treatment.date, sowing.date)
        or any unmet in risk.unmet { unmet.condition == condition }
    }
  }

  lists_only_unmet and lists_all_unmet and every soil: Soil {
    risk.unlabeled.has(soil) == @is_unlabeled(sowing, treatment, soil)
  }
}

// Every treatment that's responsible is named and explained, and no other.
pub spec fn Farm.has_risks(self, sowing: Sowing, risks: [Risk]) -> Bool {
  names_all = every treatment in @treatments {
    @is_clear_of(sowing, treatment) or risks.any(risk => risk.treatment == treatment)
  }

  names_all and every risk in risks {
    @treatments.has(risk.treatment)
      and not @is_clear_of(sowing, risk.treatment)
      and @is_explained_by(sowing, risk)
  }
}

pub fn Farm.exposed_soils(
  self,
  sowing: Sowing,
  patches: [Patch],
  treatment: Treatment,
) -> List<Soil> {
  proved require @land.has_patches(sowing.plot, patches)
  claim every soil: Soil { result.has(soil) == @exposes(sowing, treatment, soil) }

  if treatment.date > sowing.date { return [] }
  var soils = List<Soil>()
  for at, patch in patches {
    invariant every soil: Soil {
      soils.has(soil) == any done in patches[..at] {
        done.soil == soil and any treated in treatment.plots { done.sources.has(treated) }
      }
    }

    if treatment.plots.any(treated => patch.sources.has(treated)) { soils.push(patch.soil) }
  }

  soils
}

fn unlabeled_soils(conditions: [read Condition], soils: [Soil]) -> List<Soil> {
  soils.filter(soil => not conditions.any(condition => condition.is_for_soil(soil)))
}

fn Farm.unmet_conditions(
  self,
  sowing: Sowing,
  treatment: Treatment,
  conditions: [read Condition],
  soils: [Soil],
) -> List<Unmet> {
  proved require @labels.are_for_crop(conditions, treatment.product, sowing.crop)
  claim every condition in @labels.rows {
    if soils.any(
      soil => is_applicable(condition, @labels.rows, treatment.product, sowing.crop, soil)
    ) {
      is_met(condition, @rain.readings, treatment.date, sowing.date)
        or result.any(unmet => unmet.condition == condition)
    }
  }

  claim every unmet in result {
    @labels.rows.has(unmet.condition)
      and soils.any(
        soil => is_applicable(unmet.condition, @labels.rows, treatment.product, sowing.crop, soil)
      )
      and not is_met(unmet.condition, @rain.readings, treatment.date, sowing.date)
      and unmet.wait.is_exact(unmet.condition, @rain.readings, treatment.date, sowing.date)
  }

  var found = List<Unmet>()
  for at, condition in conditions {
    invariant every done in conditions[..at] {
      if soils.any(soil => done.is_for_soil(soil)) {
        is_met(done, @rain.readings, treatment.date, sowing.date)
          or found.any(unmet => unmet.condition == done)
      }
    }

    if not soils.any(soil => condition.is_for_soil(soil)) { continue }
    wait = condition.wait(@rain, treatment.date, sowing.date)
    if not wait.is_over() { found.push(Unmet { condition, wait }) }
  }

  found
}

fn Farm.risk(self, sowing: Sowing, patches: [Patch], treatment: Treatment) -> Risk? {
  proved require @land.has_patches(sowing.plot, patches)
  claim (result is none) == @is_clear_of(sowing, treatment)
  claim if result is some(risk) {
    risk.treatment == treatment and @is_explained_by(sowing, risk)
  }

  soils = @exposed_soils(sowing, patches, treatment)
  if soils.is_empty() { return none }

  conditions = @labels.for_crop(treatment.product, sowing.crop)
  unmet = @unmet_conditions(sowing, treatment, conditions, soils)
  unlabeled = unlabeled_soils(conditions, soils)

  // What was found is held against the sowing, so either list shows that it isn't clear.
  prove every soil: Soil {
    unlabeled.has(soil) == @is_unlabeled(sowing, treatment, soil)
  }

  prove unmet.is_empty() or @must_meet(sowing, treatment, unmet[0].condition)

  if unmet.is_empty() and unlabeled.is_empty() {
    none
  } else {
    Risk { treatment, unmet, unlabeled }
  }
}

pub fn Farm.risks(self, sowing: Sowing) -> List<Risk> {
  claim result.is_empty() == @passes(sowing)
  claim @has_risks(sowing, result)

  patches = @land.patches(sowing.plot)
  @treatments.filter_map(treatment => @risk(sowing, patches, treatment))
}

// Joining or splitting fields never clears a sowing that a treatment would have stopped on a part.
pub proof fn restrictions_are_inherited(
  farm: Farm,
  on_whole: Sowing,
  on_part: Sowing,
  treatment: Treatment,
) {
  require on_whole.plot < farm.land.plots.size
  require farm.land.plots[on_whole.plot].parts.has(on_part.plot)
  require on_whole.crop == on_part.crop and on_whole.date == on_part.date
  claim if not farm.is_clear_of(on_part, treatment) { not farm.is_clear_of(on_whole, treatment) }
}

// No crop passes on ground that had a product whose label wasn't copied, however long ago it was.
pub proof fn missing_label_never_passes(
  farm: Farm,
  sowing: Sowing,
  treatment: Treatment,
  treated: PlotId,
) {
  require treatment.plots.has(treated) and farm.land.holds(sowing.plot, treated)
  require treatment.date <= sowing.date
  require every condition in farm.labels.rows { condition.product != treatment.product }
  claim not farm.is_clear_of(sowing, treatment)

  held_ground_has_a_soil(farm.land, treated, sowing.plot)
}
