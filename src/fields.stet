// Says which plot a field's name stood for on a given day.
part proofs/fields

import time { Date }
import ./land { Land, Plot, PlotId }
import ./names { Field, Soil }

// A split, a join or a new name. The `from` fields end on this date, and the `to` fields begin. A
// name that's on both sides stays in use.
pub data Change { date: Date, from: List<Field>, to: List<Field>, line: Int }
  where not from.is_empty() and not to.is_empty()

pub data FieldEntry { soils: List<Soil>, line: Int }

pub type Mistake = no_soil | changed_twice | already_ended | still_in_use

// `line` is the field's own for :no_soil, and otherwise the change's.
pub data HistoryError { field: Field, mistake: Mistake, line: Int }

// Days are numbered as by `Date.day_number`, so that claims can speak of the day before.
fn Change.day(self) -> Int {
  claim result == time.epoch_day(@date)

  @date.day_number()
}

spec fn Change.names(self, field: Field) -> Bool { @from.has(field) or @to.has(field) }

// The days for which a name stood for one plot.
type Span { plot: PlotId, began: Int?, ended: Int? = none }

pub type Fields { pub readonly land: Land, spans: Map<Field, List<Span>> }
  // A name stands for one plot at a time.
  claim every _, spans in @spans {
    are_in_order(spans) and every span in spans { span.plot < @land.plots.size }
  }
  // No two names share a plot, so a treatment can't land on a neighbor.
  claim every field, spans in @spans {
    every other, other_spans in @spans {
      field == other or every span in spans {
        every other_span in other_spans { span.plot != other_span.plot }
      }
    }
  }

spec fn are_in_order(spans: [Span]) -> Bool {
  every at, span in spans {
    has_length = if span.began is some(began) and span.ended is some(ended) {
      began < ended
    } else {
      true
    }

    has_length and every before in 0..at {
      spans[before].ended is some(ended) and span.began is some(began) and ended <= began
    }
  }
}

spec fn Span.covers(self, day: Int) -> Bool {
  has_begun = if @began is some(began) { began <= day } else { true }
  has_ended = @ended is some(ended) and ended <= day
  has_begun and not has_ended
}

// Whether the name stood for this plot at the end of the day, after any change.
pub spec fn Fields.stands_for(self, field: Field, day: Int, plot: PlotId) -> Bool {
  @spans.get(field) is some(spans) and any span in spans { span.plot == plot and span.covers(day) }
}

// Whether these are the plots that the change's `from` fields stood for on the day before it.
spec fn Fields.are_parts_of(self, parts: [PlotId], change: Change) -> Bool {
  parts.size == change.from.size
    and every at, field in change.from { @stands_for(field, change.day() - 1, parts[at]) }
}

spec fn Fields.is_unused(self, field: Field, day: Int) -> Bool {
  every plot: PlotId { not @stands_for(field, day, plot) }
}

// Each `to` field is made of all the `from` fields and nothing else. A name that's only under
// `from` goes out of use, and one that's only under `to` had no ground whose history could be lost.
spec fn Fields.has_applied(self, change: Change, entries: Map<Field, FieldEntry>) -> Bool {
  makes_fields = every field in change.to {
    any id, plot in @land.plots {
      @stands_for(field, change.day(), id)
        and @are_parts_of(plot.parts, change)
        and has_soils_of(plot, field, entries)
    }
  }

  ends_names = every field in change.from {
    change.to.has(field) or @is_unused(field, change.day())
  }

  takes_free_names = every field in change.to {
    change.from.has(field) or @is_unused(field, change.day() - 1)
  }

  makes_fields and ends_names and takes_free_names
}

spec fn has_soils_of(plot: Plot, field: Field, entries: Map<Field, FieldEntry>) -> Bool {
  entries.get(field) is some(entry) and plot.soils == entry.soils
}

spec fn is_changed(changes: [Change], field: Field, day: Int) -> Bool {
  any change in changes { change.day() == day and change.names(field) }
}

// Until a change names a field, it has its own soils and inherits nothing.
spec fn Fields.starts_from(self, entries: Map<Field, FieldEntry>, changes: [Change]) -> Bool {
  every field: Field {
    every day: Int {
      every id, plot in @land.plots {
        if @stands_for(field, day, id) {
          (plot.parts.is_empty() and has_soils_of(plot, field, entries))
            or any change in changes { change.day() <= day and change.names(field) }
        }
      }
    }
  }
}

spec fn Fields.is_steady(self, field: Field, day: Int) -> Bool {
  every plot: PlotId {
    @stands_for(field, day, plot) == @stands_for(field, day - 1, plot)
  }
}

// Whether each name means, on every day, what fields.csv and changes.csv say that it does.
pub spec fn Fields.follows(self, entries: Map<Field, FieldEntry>, changes: [Change]) -> Bool {
  changes_only_by_rows = every field: Field {
    every day: Int { is_changed(changes, field, day) or @is_steady(field, day) }
  }

  changes_only_by_rows
    and @starts_from(entries, changes)
    and every change in changes { @has_applied(change, entries) }
}

// Every field that `changes` names must have an entry. The changes may be in any order.
pub fn Fields.new(entries: Map<Field, FieldEntry>, changes: [Change]) -> Fields {
  claim if succeeds { result.follows(entries, changes) }

  in_order = changes.sorted_by(change => change.day())
  refuse_ties(in_order)

  var fields = Fields.at_start(entries, made_by_changes(in_order))
  for at, change in in_order {
    invariant every done in in_order[..at] { fields.has_applied(done, entries) }
    invariant fields.starts_from(entries, in_order[..at])
    invariant every field: Field {
      every day: Int {
        if fields.began_on(field, day) or fields.ended_on(field, day) {
          is_changed(in_order[..at], field, day)
        }
      }
    }

    spec before = fields
    fields.apply(change, entries)
    prove every done in in_order[..at] { fields.has_applied(done, entries) } by {
      stays_applied(before, fields, done, change, entries)
    }
  }

  prove every field: Field {
    every day: Int {
      is_changed(changes, field, day) or fields.is_steady(field, day)
    }
  }

  fields
}

fn Fields.at_start(entries: Map<Field, FieldEntry>, made_later: Set<Field>) -> Fields {
  claim if succeeds { result.is_unchanged(entries) }

  var fields = Fields { land: Land(), spans: Map() }
  for field, entry in entries {
    invariant fields.is_unchanged(entries)

    if made_later.has(field) {
      fields.spans[field] = []
      continue
    }

    if entry.soils.is_empty() {
      fail HistoryError { field, mistake: :no_soil, line: entry.line }
    }

    plot = fields.land.add([], entry.soils)
    fields.spans[field] = [Span { plot, began: none }]
  }

  fields
}

spec fn is_tie(first: Change, second: Change) -> Bool {
  first.day() == second.day() and any field: Field { first.names(field) and second.names(field) }
}

// If a field changed twice in a day, what it inherits would depend on the order of the rows.
fn refuse_ties(changes: [Change]) {
  claim if succeeds {
    every at, change in changes {
      every before in 0..at { not is_tie(changes[before], change) }
    }
  }

  var changed = Set<(Field, Int)>()
  for at, change in changes {
    invariant every done in changes[..at] {
      every field: Field {
        if done.names(field) { changed.has((field, done.day())) }
      }
    }

    invariant every i in 0..at {
      every before in 0..i { not is_tie(changes[before], changes[i]) }
    }

    named = change.from + change.to
    if named.first_where(field => changed.has((field, change.day()))) is some(field) {
      fail HistoryError { field, mistake: :changed_twice, line: change.line }
    }

    for field in named { changed.add((field, change.day())) }
  }
}

// The fields that weren't there from the start, because the first change to name them makes them.
fn made_by_changes(in_order: [Change]) -> Set<Field> {
  var seen = Set<Field>(), made = Set<Field>()
  for change in in_order {
    seen.extend(change.from)
    for field in change.to {
      if seen.add(field) { made.add(field) }
    }
  }

  made
}

// Returns the plot that the name stood for until this change.
fn Fields.end(edit self, field: Field, change: Change) -> PlotId {
  spec day = change.day()
  proved require every later: Int {
    if @began_on(field, later) { later < day }
  }

  proved require every later: Int {
    if @ended_on(field, later) { later <= day }
  }

  claim identical(@land, old @land)
  claim if succeeds { (old self).stands_for(field, day - 1, result) }
  claim if succeeds {
    every name: Field {
      every on: Int {
        every plot: PlotId {
          @stands_for(name, on, plot)
            == ((old self).stands_for(name, on, plot) and (name != field or on < day))
        }
      }
    }
  }

  claim every name: Field {
    every on: Int { @began_on(name, on) == (old self).began_on(name, on) }
  }

  claim every name: Field {
    every on: Int {
      if @ended_on(name, on) {
        (old self).ended_on(name, on) or (name == field and on == day)
      }
    }
  }

  prove if @spans.get(field) is some(spans) {
    every span in spans {
      if span.began is some(began) { @began_on(field, began) and began < day }
    }
  }

  edit span = @spans[field].last_where(each => each.ended is none)
    else fail HistoryError { field, mistake: :already_ended, line: change.line }
  span.ended = change.day()
  span.plot
}

fn Fields.begin(edit self, field: Field, change: Change, parts: [PlotId], soils: [Soil]) {
  spec day = change.day()
  spec made = old @land.plots.size
  proved require every later: Int {
    if @ended_on(field, later) { later <= day }
  }

  claim if succeeds {
    @land.plots.size == made + 1
      and identical(@land.plots[..made], old @land.plots[..])
      and @land.plots[made].parts == parts
      and @land.plots[made].soils == soils
  }

  claim if succeeds {
    every plot: PlotId { not (old self).stands_for(field, day, plot) }
  }

  claim if succeeds {
    every name: Field {
      every on: Int {
        every plot: PlotId {
          @stands_for(name, on, plot)
            == ((old self).stands_for(name, on, plot)
              or (name == field and on >= day and plot == made))
        }
      }
    }
  }

  claim every name: Field {
    every on: Int { @ended_on(name, on) == (old self).ended_on(name, on) }
  }

  claim every name: Field {
    every on: Int {
      if @began_on(name, on) {
        (old self).began_on(name, on) or (name == field and on == day)
      }
    }
  }

  if @spans[field].any(span => span.ended is none) {
    fail HistoryError { field, mistake: :still_in_use, line: change.line }
  }

  prove every span in @spans[field] {
    span.ended is some(ended) and @ended_on(field, ended) and ended <= day
  }

  plot = @land.add(parts, soils)
  @spans[field].push(Span { plot, began: change.day() })
}

fn Fields.apply(edit self, change: Change, entries: Map<Field, FieldEntry>) {
  proved require every field: Field {
    every day: Int {
      if change.names(field) and (@began_on(field, day) or @ended_on(field, day)) {
        day < change.day()
      }
    }
  }

  claim if succeeds {
    @has_applied(change, entries) and @differs_only_by(change, old self)
  }

  spec day = change.day()
  var parts = List<PlotId>()
  for at, field in change.from {
    invariant @differs_only_by(change, old self)
    invariant every name: Field { not @began_on(name, day) or not change.names(name) }
    invariant parts.size == at
      and every i in 0..at { (old self).stands_for(change.from[i], day - 1, parts[i]) }
    invariant every name: Field {
      every plot: PlotId {
        @stands_for(name, day, plot)
          == ((old self).stands_for(name, day, plot) and not change.from[..at].has(name))
      }
    }

    parts.push(@end(field, change))
  }

  spec ended = self
  for at, field in change.to {
    invariant @differs_only_by(change, old self)
    invariant every done in change.to[..at] {
      ended.is_unused(done, day) and any id, plot in @land.plots {
        @stands_for(done, day, id) and plot.parts == parts and has_soils_of(plot, done, entries)
      }
    }

    invariant every name: Field {
      every plot: PlotId {
        if not change.to[..at].has(name) {
          @stands_for(name, day, plot) == ended.stands_for(name, day, plot)
        }
      }
    }

    @begin(field, change, parts, entries[field].soils)
  }

  prove every name in change.to { (old self).is_steady(name, day) } by {
    is_steady_within_spans(old self, name, day)
  }
}

fn Span.includes(self, day: Int) -> Bool {
  if @began is some(began) and day < began { return false }
  if @ended is some(ended) and day > ended { return false }
  true
}

// A treatment on the day of a change may have come before it or after it, so it reaches the plots
// on both sides. The list is empty if there was no such field on that day.
pub fn Fields.treated_plots(self, field: Field, date: Date) -> List<PlotId> {
  claim every plot: PlotId {
    result.has(plot)
      == (@stands_for(field, date.day_number() - 1, plot)
        or @stands_for(field, date.day_number(), plot))
  }

  day = date.day_number()
  @spans[field].filter(span => span.includes(day)).map(span => span.plot)
}

// A sowing on the day of a change comes after it.
pub fn Fields.sown_plot(self, field: Field, date: Date) -> PlotId? {
  claim every plot: PlotId {
    (result == plot) == @stands_for(field, date.day_number(), plot)
  }

  day = Int(date.day_number())
  @spans[field].first_where(span => span.includes(day) and span.ended != day)?.plot
}

// Whether some ground that was called `from` at the end of day `since` is in `field` at the end of
// `day`. It goes by the rows of changes.csv alone, a day at a time, and knows nothing of plots.
pub spec fn flows(changes: [Change], from: Field, since: Int, field: Field, day: Int) -> Bool {
  decreases day - since

  if day <= since { return day == since and field == from }
  if not is_changed(changes, field, day) { return flows(changes, from, since, field, day - 1) }
  any change in changes {
    change.day() == day
      and change.to.has(field)
      and any part in change.from { flows(changes, from, since, part, day - 1) }
  }
}

// If `flows` were never true, the lemma below would promise nothing.
pub proof fn every_part_flows(changes: [Change], change: Change, part: Field, whole: Field) {
  require changes.has(change) and change.from.has(part) and change.to.has(whole)
  claim flows(changes, part, change.day() - 1, whole, change.day())
}

// No chain of splits, joins and new names loses track of ground.
pub proof fn ground_is_never_lost(
  fields: Fields,
  entries: Map<Field, FieldEntry>,
  changes: [Change],
  from: Field,
  since: Int,
  field: Field,
  day: Int,
  plot: PlotId,
) {
  require fields.follows(entries, changes) and fields.stands_for(field, day, plot)
  require flows(changes, from, since, field, day)
  claim any earlier: PlotId {
    fields.stands_for(from, since, earlier) and fields.land.holds(plot, earlier)
  }

  decreases day - since

  spec goal = any earlier: PlotId {
    fields.stands_for(from, since, earlier) and fields.land.holds(plot, earlier)
  }

  if day <= since { return }
  if not is_changed(changes, field, day) {
    ground_is_never_lost(fields, entries, changes, from, since, field, day - 1, plot)
    return
  }

  prove every change in changes {
    every at, part in change.from {
      if change.day() == day
          and change.to.has(field)
          and flows(changes, from, since, part, day - 1) {
        goal
      }
    }
  } by {
    has_one_plot(fields, field, day, plot)
    parts = fields.land.plots[plot].parts
    ground_is_never_lost(fields, entries, changes, from, since, part, day - 1, parts[at])
  }
}
