// Says which plot a field's name stood for on a given day.
import time { Date }
import ./land { Land, PlotId }
import ./names { Field, Soil }

// A split, a join or a new name. The `from` fields end on this date, and the `to` fields begin. A
// name that's on both sides stays in use.
pub data Change { date: Date, from: List<Field>, to: List<Field>, line: Int }
  where not from.is_empty() and not to.is_empty()

pub data FieldEntry { soils: List<Soil>, line: Int }

pub type Mistake = no_soil | changed_twice | already_ended | still_in_use

// `line` is the field's own for :no_soil, and otherwise the change's.
pub data HistoryError { field: Field, mistake: Mistake, line: Int }

// The time for which a name stood for one plot.
type Span { plot: PlotId, began: Date?, ended: Date? = none }

pub type Fields { pub readonly land: Land, spans: Map<Field, List<Span>> }

// Every field that `changes` names must have an entry. The changes may be in any order.
pub fn Fields.new(entries: Map<Field, FieldEntry>, changes: [Change]) -> Fields {
  in_order = changes.sorted_by(change => change.date)
  refuse_ties(in_order)

  var fields = Fields { land: Land(), spans: Map() }
  made_later = made_by_changes(in_order)
  for field, entry in entries {
    fields.spans[field] = []
    if made_later.has(field) { continue }
    if entry.soils.is_empty() {
      fail HistoryError { field, mistake: :no_soil, line: entry.line }
    }

    plot = fields.land.add([], entry.soils)
    fields.spans[field].push(Span { plot, began: none })
  }

  for change in in_order { fields.apply(change, entries) }

  fields
}

// If a field changed twice in a day, what it inherits would depend on the order of the rows.
fn refuse_ties(changes: [Change]) {
  var changed = Set<(Field, Date)>()
  for change in changes {
    for field in Set.of(change.from + change.to) {
      if not changed.add((field, change.date)) {
        fail HistoryError { field, mistake: :changed_twice, line: change.line }
      }
    }
  }
}

// The fields that weren't there from the start, because the first change to name them makes them.
fn made_by_changes(in_order: [Change]) -> Set<Field> {
  var seen = Set<Field>(), made = Set<Field>()
  for change in in_order {
    seen.extend(change.from)
    for field in change.to {
      if seen.add(field) { made.add(field) }
    }
  }

  made
}

fn Fields.apply(edit self, change: Change, entries: Map<Field, FieldEntry>) {
  var parts = List<PlotId>()
  for field in change.from {
    edit span = @spans[field].last_where(each => each.ended is none)
      else fail HistoryError { field, mistake: :already_ended, line: change.line }
    span.ended = change.date
    parts.push(span.plot)
  }

  for field in change.to {
    if @spans[field].any(span => span.ended is none) {
      fail HistoryError { field, mistake: :still_in_use, line: change.line }
    }

    plot = @land.add(parts, entries[field].soils)
    @spans[field].push(Span { plot, began: change.date })
  }
}

fn Span.includes(self, date: Date) -> Bool {
  if @began is some(began) and date < began { return false }
  if @ended is some(ended) and date > ended { return false }
  true
}

// A treatment on the day of a change may have come before it or after it, so it reaches the plots
// on both sides. The list is empty if there was no such field on that day.
pub fn Fields.treated_plots(self, field: Field, date: Date) -> List<PlotId> {
  @spans[field].filter(span => span.includes(date)).map(span => span.plot)
}

// A sowing on the day of a change comes after it.
pub fn Fields.sown_plot(self, field: Field, date: Date) -> PlotId? {
  @spans[field].first_where(span => span.includes(date) and span.ended != date)?.plot
}
