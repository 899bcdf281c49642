// The lemmas that only this module's proofs use.
part of land

proof fn held_plot_is_earlier(land: Land, later: PlotId, earlier: PlotId) {
  claim if land.holds(later, earlier) { earlier <= later }
  decreases later

  if later >= land.plots.size { return }
  prove every part in land.plots[later].parts {
    if land.holds(part, earlier) { earlier <= part }
  } by {
    held_plot_is_earlier(land, part, earlier)
  }
}

proof fn holds_in_turn(land: Land, last: PlotId, middle: PlotId, first: PlotId) {
  claim if land.holds(last, middle) and land.holds(middle, first) { land.holds(last, first) }
  decreases last

  if last >= land.plots.size { return }
  prove every part in land.plots[last].parts {
    if land.holds(part, middle) and land.holds(middle, first) { land.holds(part, first) }
  } by {
    holds_in_turn(land, part, middle, first)
  }
}

proof fn has_all_that_is_held(land: Land, found: Set<PlotId>, later: PlotId, earlier: PlotId) {
  require every id, plot in land.plots {
    if found.has(id) {
      every part in plot.parts { found.has(part) }
    }
  }

  require found.has(later) and land.holds(later, earlier)
  claim found.has(earlier)
  decreases later

  prove every part in land.plots[later].parts {
    if land.holds(part, earlier) { found.has(earlier) }
  } by {
    has_all_that_is_held(land, found, part, earlier)
  }
}

proof fn starts_with_a_soil(land: Land, later: PlotId) {
  require later < land.plots.size
  claim any id, plot in land.plots { land.holds(later, id) and not plot.soils.is_empty() }
  decreases later

  if land.plots[later].parts.first() is some(part) { starts_with_a_soil(land, part) }
}

spec fn Land.has_had(self, later: PlotId, soil: Soil) -> Bool {
  any id, plot in @plots { @holds(later, id) and plot.soils.has(soil) }
}

proof fn all_soils_are_inherited(land: Land, later: PlotId, soil: Soil) {
  require later < land.plots.size
  claim land.plots[later].all_soils.has(soil) == land.has_had(later, soil)
  decreases later

  prove every part in land.plots[later].parts {
    land.plots[part].all_soils.has(soil) == land.has_had(part, soil)
  } by {
    all_soils_are_inherited(land, part, soil)
  }
}

proof fn is_carried_before_or_after(land: Land, soil: Soil, treated: PlotId, sown: PlotId) {
  claim land.carries(soil, treated, sown)
    == ((land.holds(sown, treated)
        and land.plots.get(treated) is some(plot)
        and plot.all_soils.has(soil))
      or any id, later in land.plots {
        land.holds(sown, id) and later.soils.has(soil) and land.holds(id, treated)
      })

  held_plot_is_earlier(land, sown, treated)
  if treated < land.plots.size { all_soils_are_inherited(land, treated, soil) }
  prove every id: PlotId {
    if land.holds(sown, id) and land.holds(id, treated) { land.holds(sown, treated) }
  } by {
    holds_in_turn(land, sown, id, treated)
  }
}

proof fn carried_soil_is_inherited(land: Land, soil: Soil, treated: PlotId, sown: PlotId) {
  require sown < land.plots.size and land.carries(soil, treated, sown)
  claim land.plots[sown].all_soils.has(soil)

  all_soils_are_inherited(land, sown, soil)
  prove every id: PlotId {
    if land.holds(treated, id) { land.holds(sown, id) }
  } by {
    holds_in_turn(land, sown, treated, id)
  }
}
