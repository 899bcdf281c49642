// A slow model of the whole checker, which calls none of its code. It lives through the calendar a
// day at a time, and keeps each piece of ground apart, with its own soils and treatments.
import time { Date }

pub type FieldName = a | b | c | d
pub type SoilName = clay | loam | sand
pub type CropName = canola | lentils | oats
pub type ProductName = x | y

// Rain is in thousandths of a millimeter. No crops means "other", and no soils means "any".
pub data Label {
  product: ProductName,
  crops: List<CropName>,
  soils: List<SoilName>,
  months: Int,
  rain: Int,
}

pub data Spray { date: Date, field: FieldName, product: ProductName }
pub data Redraw { date: Date, from: List<FieldName>, to: List<FieldName> }

pub data World {
  first_day: Date,
  first_fields: List<FieldName>,
  soils: Map<FieldName, List<SoilName>>,
  labels: List<Label>,
  sprays: List<Spray> = [],
  redraws: List<Redraw> = [],
  rain: Map<Date, Int?> = Map(),  // A day with none has a row whose cell is empty.
  days: Map<Date, Int> = Map(),   // The cells of that column that are filled in.
}

// What the rain gauge showed on the days of one wait. `left_out` has dates and amounts.
pub data Gauge {
  fallen: Int = 0,
  left_out: List<(Date, Int)> = [],
  missing: Int = 0,
  not_yet_recorded: Int = 0,
}

// `label` is a position in `World.labels`.
pub data Shortfall { label: Int, days: Int, ends: Date, rain: Int }

// `spray` is a position in `World.sprays`.
pub data Culprit {
  spray: Int,
  gauge: Gauge,
  shortfalls: List<Shortfall>,
  unlabeled: List<SoilName>,
}

type Piece { soils: Set<SoilName>, sprays: Set<Int> }

fn World.spray_all(self, edit ground: Map<FieldName, List<Piece>>, today: Date) {
  for index, spray in @sprays {
    if spray.date != today { continue }
    for edit piece in ground[spray.field] { piece.sprays.add(index) }
  }
}

fn World.pieces_in(self, sown_field: FieldName, sown: Date) -> List<Piece> {
  var ground = Map.of(FieldName.all, field => (field, List<Piece>()))
  for field in @first_fields {
    ground[field] = [Piece { soils: Set.of(@soils[field]), sprays: Set() }]
  }

  for today in @first_day.through(sown) {
    @spray_all(edit ground, today)
    for redraw in @redraws {
      if redraw.date != today { continue }
      var moved = List<Piece>()
      for field in redraw.from {
        for piece in replace(edit ground[field], []) { _ = moved.push_unique(piece) }
      }

      for field in redraw.to {
        ground[field] = moved
        for edit piece in ground[field] { piece.soils.extend(@soils[field]) }
      }

      // The day's spraying may have come after the change.
      @spray_all(edit ground, today)
    }
  }

  ground[sown_field]
}

// Returns positions in `World.labels`.
fn World.labels_for(self, product: ProductName, crop: CropName, soil: SoilName) -> List<Int> {
  own = List.filled_by(@labels.size, at => at).filter(at => @labels[at].product == product)
  named = own.filter(at => @labels[at].crops.has(crop))
  for_crop = if named.is_empty() { own.filter(at => @labels[at].crops.is_empty()) } else { named }
  for_crop.filter(at => @labels[at].soils.is_empty() or @labels[at].soils.has(soil))
}

// The days on which the gauge was filling for the reading on this date.
pub fn World.days_of(self, date: Date) -> List<Date> {
  if @rain.get(date) is not some(some(_)) { return [] }
  count = @days.get(date) else 1
  List.filled_by(count, back => date.plus_days(-back) else panic("it's after 1900"))
}

pub fn World.read_days(self) -> List<Date> { @rain.keys().flat_map(date => @days_of(date)) }

// Whether the date's reading may hold rain that fell before the spray.
fn World.is_mixed(self, date: Date, sprayed: Date) -> Bool { @days_of(date).has(sprayed) }

fn World.gauge(self, sprayed: Date, sown: Date) -> Gauge {
  read_days = Set.of(@read_days())
  last_read = read_days.keys().max()
  var gauge = Gauge {}
  for today in sprayed.through(sown) {
    if today == sprayed or today == sown { continue }
    if read_days.has(today) {
      some(some(amount)) = @rain.get(today) else continue
      if not @is_mixed(today, sprayed) {
        gauge.fallen += amount
      } else if amount > 0 {
        gauge.left_out.push((today, amount))
      }
    } else if last_read is some(last) and today > last {
      gauge.not_yet_recorded += 1
    } else {
      gauge.missing += 1
    }
  }

  gauge
}

fn months_later(start: Date, months: Int) -> Date {
  month = start.month - 1 + months
  for day in reverse 1..=start.day {
    if Date.of(start.year + month / 12, month % 12 + 1, day) is some(date) { return date }
  }

  panic("every month has a first day")
}

// The sprays that stop a sowing, in the order of their rows.
pub fn World.culprits(self, field: FieldName, crop: CropName, sown: Date) -> List<Culprit> {
  pieces = @pieces_in(field, sown)
  var culprits = List<Culprit>()
  for index, spray in @sprays {
    soils = SoilName.all.filter(
      soil => pieces.any(piece => piece.sprays.has(index) and piece.soils.has(soil))
    )
    gauge = @gauge(spray.date, sown)
    var shortfalls = List<Shortfall>()
    for at, label in @labels {
      if not soils.any(soil => @labels_for(spray.product, crop, soil).has(at)) { continue }
      ends = months_later(spray.date, label.months)
      days = max(time.days_between(sown, ends), 0)
      rain = max(label.rain - gauge.fallen, 0)
      if days > 0 or rain > 0 { shortfalls.push(Shortfall { label: at, days, ends, rain }) }
    }

    unlabeled = soils.filter(soil => @labels_for(spray.product, crop, soil).is_empty())
    if shortfalls.is_empty() and unlabeled.is_empty() { continue }
    culprits.push(Culprit { spray: index, gauge, shortfalls, unlabeled })
  }

  culprits
}

pub fn World.is_touched_after(self, field: FieldName, sown: Date) -> Bool {
  @sprays.any(spray => spray.field == field and spray.date > sown)
    or @redraws.any(redraw => redraw.from.has(field) and redraw.date > sown)
}

// Lives on from the sowing until the field is redrawn. Returns the positions of its sprays in that
// time, in the order of their rows, and the position of that redraw.
pub fn World.aftermath(self, field: FieldName, sown: Date) -> (List<Int>, Int?) {
  dates = @sprays.map(spray => spray.date) + @redraws.map(redraw => redraw.date)
  var sprayed = List<Int>()
  for today in sown.through(dates.max() else sown) {
    if today == sown { continue }
    for index, spray in @sprays {
      if spray.date == today and spray.field == field { sprayed.push(index) }
    }

    for index, redraw in @redraws {
      if redraw.date == today and redraw.from.has(field) { return (sprayed.sorted(), index) }
    }
  }

  (sprayed.sorted(), none)
}

fn next_day(date: Date) -> Date { date.plus_days(1) else panic("it's long before 9999") }

pub fn World.first_unrecorded(self) -> Date? { @read_days().max().map(next_day) }

pub data PastYear { start: Date, missing: Int }

// Lives from the first reading to the last, and begins a year whenever the day comes round.
pub fn World.past_years(self) -> List<PastYear> {
  unrecorded = @first_unrecorded() else return []
  read_days = Set.of(@read_days())
  first_read = read_days.keys().min() else return []
  var years = List<(Date, List<Bool>)>()
  for today in first_read.through(unrecorded) {
    if today == unrecorded { break }
    anniversary =
      Date.of(today.year, unrecorded.month, unrecorded.day) else Date.of(today.year, 2, 28)
    if anniversary == today { years.push((today, [])) }
    if not years.is_empty() { years[years.size - 1].1.push(read_days.has(today)) }
  }

  years
    .filter(year => year.1.has(true))
    .map(year => PastYear { start: year.0, missing: year.1.count(is_read => not is_read) })
}

// One label that a sowing has to meet after one spray, and the rain that it still asks for.
data Duty { sprayed: Date, months_end: Date, rain: Int }

// Lives on past the last reading, with the gauge showing again what it did from `start` on. Returns
// the first day from `sown` on that meets every label of the sowing.
pub fn World.end_of_wait(self, field: FieldName, crop: CropName, sown: Date, start: Date) -> Date? {
  var duties = List<Duty>()
  for piece in @pieces_in(field, sown) {
    for index in piece.sprays {
      spray = @sprays[index]
      for at in piece.soils.keys().flat_map(soil => @labels_for(spray.product, crop, soil)) {
        months_end = months_later(spray.date, @labels[at].months)
        _ = duties.push_unique(Duty { sprayed: spray.date, months_end, rain: @labels[at].rain })
      }
    }
  }

  unrecorded = @first_unrecorded() else panic("a past year has a reading")
  var today = min(@first_day, unrecorded), replayed = start
  loop {
    has_rain = duties.all(duty => duty.rain <= 0)
    if has_rain and today >= sown and duties.all(duty => today >= duty.months_end) { return today }
    if not has_rain and replayed >= unrecorded { return none }
    if @rain.get(if today < unrecorded { today } else { replayed }) is some(some(amount)) {
      for edit duty in duties {
        if today > duty.sprayed and not @is_mixed(today, duty.sprayed) { duty.rain -= amount }
      }
    }

    if today >= unrecorded { replayed = next_day(replayed) }
    today = next_day(today)
  }
}
