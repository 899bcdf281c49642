// Follows ground through splits and joins. A plot is a field between one change of its boundary and
// the next, so a change makes new plots even where a name stays in use.
part proofs/land

import ./names { Soil }

// A plot's position in `Land.plots`.
pub type PlotId = Size

// `parts` are the plots that this one's ground came from, and `soils` are those recorded for this
// plot itself. `all_soils` has those that it inherits too.
pub data Plot { parts: List<PlotId>, soils: List<Soil>, all_soils: Set<Soil> }

pub type Land { pub readonly plots: List<Plot> }
  claim every id, plot in @plots {
    every part in plot.parts { part < id }
  }
  claim every plot in @plots {
    every soil: Soil {
      plot.all_soils.has(soil)
        == (plot.soils.has(soil) or any part in plot.parts { @plots[part].all_soils.has(soil) })
    }
  }
  // All ground starts with a soil. Without one, no condition could apply to it.
  claim every plot in @plots { not plot.parts.is_empty() or not plot.soils.is_empty() }

pub fn Land.new() -> Land { Land { plots: [] } }

pub fn Land.add(edit self, parts: [PlotId], soils: [Soil]) -> PlotId {
  require parts.all(part => part < @plots.size)
  require not parts.is_empty() or not soils.is_empty()
  claim result == old @plots.size and @plots.size == result + 1
  claim identical(@plots[..result], old @plots[..])
  claim @plots[result].parts == parts and @plots[result].soils == soils

  var all_soils = Set.of(soils)
  for at, part in parts {
    invariant every soil: Soil {
      all_soils.has(soil)
        == (soils.has(soil) or any done in parts[..at] { @plots[done].all_soils.has(soil) })
    }

    all_soils.add_all(@plots[part].all_soils)
  }

  @plots.push(Plot { parts, soils, all_soils })
  @plots.size - 1
}

// Whether some of `earlier`'s ground may lie in `later`.
pub spec fn Land.holds(self, later: PlotId, earlier: PlotId) -> Bool {
  decreases later

  later < @plots.size
    and (later == earlier
      or any part in @plots[later].parts { part < later and @holds(part, earlier) })
}

// These plots, and every earlier one whose ground they may hold.
pub fn Land.history(self, latest: [PlotId]) -> Set<PlotId> {
  require latest.all(later => later < @plots.size)
  claim every earlier: PlotId {
    result.has(earlier) == any later in latest { @holds(later, earlier) }
  }

  var found = Set.of(latest)
  for id, plot in reverse @plots {
    invariant every later in latest { found.has(later) }

    // Only held plots are found, and each one that the loop has passed has had its parts added.
    invariant every earlier in found {
      any later in latest { @holds(later, earlier) }
    }

    invariant every done in id..@plots.size {
      if found.has(done) {
        every part in @plots[done].parts { found.has(part) }
      }
    }

    prove every later in latest {
      every part in plot.parts {
        if @holds(later, id) { @holds(later, part) }
      }
    } by {
      holds_in_turn(self, later, id, part)
    }

    if found.has(id) { found.extend(plot.parts) }
  }

  prove every later in latest {
    every earlier: PlotId {
      if @holds(later, earlier) { found.has(earlier) }
    }
  } by {
    has_all_that_is_held(self, found, later, earlier)
  }

  found
}

// Whether ground that was in `treated`, and is now in `sown`, was in `plot` at some time.
spec fn Land.lies_on_the_way(self, plot: PlotId, treated: PlotId, sown: PlotId) -> Bool {
  is_before_treated = @holds(treated, plot)
  is_between = @holds(plot, treated) and @holds(sown, plot)
  @holds(sown, treated) and (is_before_treated or is_between)
}

// Whether ground that was in `treated`, and is now in `sown`, has ever been recorded as this soil.
// If clay is treated and then joined to sand, the sand doesn't count.
pub spec fn Land.carries(self, soil: Soil, treated: PlotId, sown: PlotId) -> Bool {
  any id, plot in @plots { @lies_on_the_way(id, treated, sown) and plot.soils.has(soil) }
}

// One of a plot's soils, and the plots from which it has ground of that soil.
pub data Patch { soil: Soil, sources: Set<PlotId> }

pub spec fn Land.has_patches(self, sown: PlotId, patches: [Patch]) -> Bool {
  every soil: Soil {
    every treated: PlotId {
      @carries(soil, treated, sown)
        == any patch in patches { patch.soil == soil and patch.sources.has(treated) }
    }
  }
}

fn Land.patch(self, sown: PlotId, soil: Soil) -> Patch {
  claim result.soil == soil
  claim every treated: PlotId { result.sources.has(treated) == @carries(soil, treated, sown) }

  // Ground may have been recorded as this soil after it left a plot, or before.
  held = @history([sown]).keys()
  recorded = held.filter(id => @plots[id].soils.has(soil))
  inheriting = held.filter(id => @plots[id].all_soils.has(soil))
  prove every id: PlotId {
    recorded.has(id) == (@holds(sown, id) and id < @plots.size and @plots[id].soils.has(soil))
  }

  prove every id: PlotId {
    inheriting.has(id) == (@holds(sown, id) and id < @plots.size and @plots[id].all_soils.has(soil))
  }

  var sources = @history(recorded)
  sources.extend(inheriting)
  prove every treated: PlotId { sources.has(treated) == @carries(soil, treated, sown) } by {
    is_carried_before_or_after(self, soil, treated, sown)
  }

  Patch { soil, sources }
}

// Returns one patch for each soil.
pub fn Land.patches(self, sown: PlotId) -> List<Patch> {
  claim @has_patches(sown, result)

  soils = @plots[sown].all_soils
  prove every soil: Soil {
    every treated: PlotId {
      if @carries(soil, treated, sown) { soils.has(soil) }
    }
  } by {
    carried_soil_is_inherited(self, soil, treated, sown)
  }

  soils.keys().map(soil => @patch(sown, soil))
}

// Whatever treated ground lay in a part lies in the plot that's made from it, with the same soils.
pub proof fn parts_are_carried(
  land: Land,
  whole: PlotId,
  part: PlotId,
  soil: Soil,
  treated: PlotId,
) {
  require whole < land.plots.size and land.plots[whole].parts.has(part)
  claim if land.carries(soil, treated, part) { land.carries(soil, treated, whole) }
}

// Treated ground can't go unchecked for want of a soil.
pub proof fn held_ground_has_a_soil(land: Land, treated: PlotId, sown: PlotId) {
  require land.holds(sown, treated)
  claim any soil: Soil { land.carries(soil, treated, sown) }

  held_plot_is_earlier(land, sown, treated)
  starts_with_a_soil(land, treated)
  prove every id, plot in land.plots {
    if land.holds(treated, id) and not plot.soils.is_empty() {
      land.carries(plot.soils[0], treated, sown)
    }
  }
}
