// Follows ground through splits and joins. A plot is a field between one change of its boundary and
// the next, so a change makes new plots even where a name stays in use.
import ./names { Soil }

// A plot's position in `Land.plots`.
pub type PlotId = Size

// `parts` are the plots that this one's ground came from, and `soils` are those recorded for this
// plot itself. `history` is this plot and every earlier one whose ground it may hold.
pub data Plot { parts: List<PlotId>, soils: List<Soil>, history: Set<PlotId> }

pub type Land { pub readonly plots: List<Plot> }
  claim every id, plot in @plots { plot.history.has(id) }
  claim every id, plot in @plots {
    every earlier in plot.history { earlier <= id }
  }
  // A plot inherits the whole history of each of its parts.
  claim every id, plot in @plots {
    every part in plot.parts { part < id and plot.history.has_all(@plots[part].history) }
  }
  // That goes for its parts' parts too, however far back.
  claim every plot in @plots {
    every id, earlier in @plots {
      if plot.history.has(id) { plot.history.has_all(earlier.history) }
    }
  }
  // All ground has a soil. Without one, no condition could apply to it.
  claim every plot in @plots {
    any id, earlier in @plots { plot.history.has(id) and not earlier.soils.is_empty() }
  }

pub fn Land.new() -> Land { Land { plots: [] } }

pub fn Land.add(edit self, parts: [PlotId], soils: [Soil]) -> PlotId {
  require parts.all(part => part < @plots.size)
  require not parts.is_empty() or not soils.is_empty()
  claim result == old @plots.size and @plots.size == result + 1
  claim identical(@plots[..result], old @plots[..])
  claim @plots[result].parts == parts and @plots[result].soils == soils

  // The new plot inherits nothing but what its parts had.
  claim every earlier in @plots[result].history {
    earlier == result or parts.any(part => @plots[part].history.has(earlier))
  }

  id = @plots.size
  var history = Set<PlotId>()
  for at, part in parts {
    invariant every done in parts[..at] { history.has_all(@plots[done].history) }
    invariant every earlier in history {
      parts[..at].any(done => @plots[done].history.has(earlier))
    }

    invariant every earlier, plot in @plots {
      if history.has(earlier) { history.has_all(plot.history) }
    }

    history.add_all(@plots[part].history)
  }

  history.add(id)
  @plots.push(Plot { parts, soils, history })
  id
}

// Whether some of `earlier`'s ground may lie in `later`.
pub fn Land.holds(self, later: PlotId, earlier: PlotId) -> Bool {
  claim result == (later < @plots.size and @plots[later].history.has(earlier))

  @plots.get(later) is some(plot) and plot.history.has(earlier)
}

// Whether ground that was in `treated`, and is now in `sown`, was in `plot` at some time.
spec fn Land.lies_on_the_way(self, plot: PlotId, treated: PlotId, sown: PlotId) -> Bool {
  is_before_treated = @holds(treated, plot)
  is_between = @holds(plot, treated) and @holds(sown, plot)
  @holds(sown, treated) and (is_before_treated or is_between)
}

fn Land.passed_through(self, plot: PlotId, treated: PlotId, sown: PlotId) -> Bool {
  claim result == @lies_on_the_way(plot, treated, sown)

  @holds(sown, treated) and @holds(sown, plot) and (@holds(treated, plot) or @holds(plot, treated))
}

// Whether ground that was in `treated`, and is now in `sown`, has ever been recorded as this soil.
pub spec fn Land.carries(self, soil: Soil, treated: PlotId, sown: PlotId) -> Bool {
  any id, plot in @plots { @lies_on_the_way(id, treated, sown) and plot.soils.has(soil) }
}

// The soils of the ground that `sown` has from `treated`. If clay is treated and then joined to
// sand, the sand isn't among them.
pub fn Land.carried_soils(self, treated: PlotId, sown: PlotId) -> Set<Soil> {
  claim every soil: Soil { result.has(soil) == @carries(soil, treated, sown) }

  if not @holds(sown, treated) { return Set() }
  var soils = Set<Soil>()
  history = @plots[sown].history
  for id in history {
    invariant every soil in soils { @carries(soil, treated, sown) }
    invariant every done, plot in @plots {
      if @lies_on_the_way(done, treated, sown) and not _rest.has(done) {
        every soil in plot.soils { soils.has(soil) }
      }
    }

    if @passed_through(id, treated, sown) { soils.extend(@plots[id].soils) }
  }

  soils
}

// Whatever treated ground lay in a part lies in the plot that's made from it, with the same soils.
pub proof fn parts_are_carried(
  land: Land,
  whole: PlotId,
  part: PlotId,
  soil: Soil,
  treated: PlotId,
) {
  require whole < land.plots.size and land.plots[whole].parts.has(part)
  claim if land.carries(soil, treated, part) { land.carries(soil, treated, whole) }
}

// Treated ground can't go unchecked for want of a soil.
pub proof fn held_ground_has_a_soil(land: Land, treated: PlotId, sown: PlotId) {
  require land.holds(sown, treated)
  claim any soil: Soil { land.carries(soil, treated, sown) }

  prove every id, plot in land.plots {
    if land.holds(treated, id) and not plot.soils.is_empty() {
      land.carries(plot.soils[0], treated, sown)
    }
  }
}
