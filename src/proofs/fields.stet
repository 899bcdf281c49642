// The terms and lemmas that only this module's proofs use.
part of fields

spec fn Fields.began_on(self, field: Field, day: Int) -> Bool {
  @spans.get(field) is some(spans)
    and any span in spans { span.began is some(began) and began == day }
}

spec fn Fields.ended_on(self, field: Field, day: Int) -> Bool {
  @spans.get(field) is some(spans)
    and any span in spans { span.ended is some(ended) and ended == day }
}

spec fn Fields.is_unchanged(self, entries: Map<Field, FieldEntry>) -> Bool {
  every field, spans in @spans {
    every span in spans {
      span.began is none
        and span.ended is none
        and @land.plots.get(span.plot) is some(plot)
        and plot.parts.is_empty()
        and has_soils_of(plot, field, entries)
    }
  }
}

// Whether all is as it was, but for what the change's own names mean from its day on.
spec fn Fields.differs_only_by(self, change: Change, before: Fields) -> Bool {
  keeps_names = every field: Field {
    every day: Int {
      every plot: PlotId {
        if day < change.day() or not change.names(field) {
          @stands_for(field, day, plot) == before.stands_for(field, day, plot)
        }
      }
    }
  }

  keeps_days = every field: Field {
    every day: Int {
      if day != change.day() or not change.names(field) {
        (before.began_on(field, day) or not @began_on(field, day))
          and (before.ended_on(field, day) or not @ended_on(field, day))
      }
    }
  }

  keeps_names
    and keeps_days
    and @land.plots.size >= before.land.plots.size
    and every id, plot in before.land.plots {
      @land.plots[id].parts == plot.parts and @land.plots[id].soils == plot.soils
    }
}

proof fn stays_applied(
  before: Fields,
  after: Fields,
  done: Change,
  next: Change,
  entries: Map<Field, FieldEntry>,
) {
  require before.has_applied(done, entries) and after.differs_only_by(next, before)
  require done.day() <= next.day() and not is_tie(done, next)
  claim after.has_applied(done, entries)
}

proof fn is_steady_within_spans(fields: Fields, field: Field, day: Int) {
  claim fields.began_on(field, day) or fields.ended_on(field, day) or fields.is_steady(field, day)
}

proof fn has_one_plot(fields: Fields, field: Field, day: Int, plot: PlotId) {
  require fields.stands_for(field, day, plot)
  claim plot < fields.land.plots.size
  claim every other: PlotId { other == plot or not fields.stands_for(field, day, other) }
}
