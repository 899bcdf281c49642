// A slow model of the whole checker, which calls none of its code. It lives through the calendar a
// day at a time, and keeps each piece of ground apart, with its own soils and treatments.
import time { Date }

pub type FieldName = a | b | c | d
pub type SoilName = clay | sand
pub type CropName = canola | oats
pub type ProductName = x | y

pub data Label { product: ProductName, crop: CropName?, soil: SoilName?, months: Int, mm: Int }
pub data Spray { date: Date, field: FieldName, product: ProductName }
pub data Redraw { date: Date, from: List<FieldName>, to: List<FieldName> }

pub data World {
  first_day: Date,
  first_fields: List<FieldName>,
  soils: Map<FieldName, List<SoilName>>,
  labels: List<Label>,
  sprays: List<Spray> = [],
  redraws: List<Redraw> = [],
  rain: Map<Date, Int> = Map(),
}

// `culprits` are positions in `World.sprays`.
pub data Verdict {
  culprits: Set<Int> = Set(),
  days: Int = 0,
  mm: Int = 0,
  is_unlabeled: Bool = false,
}

type Piece { soils: Set<SoilName>, sprays: Set<Int> }

fn World.spray_all(self, edit ground: Map<FieldName, List<Piece>>, today: Date) {
  for index, spray in @sprays {
    if spray.date != today { continue }
    for edit piece in ground[spray.field] { piece.sprays.add(index) }
  }
}

fn World.pieces_in(self, sown_field: FieldName, sown: Date) -> List<Piece> {
  var ground = Map.of(FieldName.all, field => (field, List<Piece>()))
  for field in @first_fields {
    ground[field] = [Piece { soils: Set.of(@soils[field]), sprays: Set() }]
  }

  for today in @first_day.through(sown) {
    @spray_all(edit ground, today)
    for redraw in @redraws {
      if redraw.date != today { continue }
      var moved = List<Piece>()
      for field in redraw.from {
        for piece in replace(edit ground[field], []) { _ = moved.push_unique(piece) }
      }

      for field in redraw.to {
        ground[field] = moved
        for edit piece in ground[field] { piece.soils.extend(@soils[field]) }
      }

      // The day's spraying may have come after the change.
      @spray_all(edit ground, today)
    }
  }

  ground[sown_field]
}

fn World.labels_for(self, product: ProductName, crop: CropName, soil: SoilName) -> List<Label> {
  own = @labels.filter(label => label.product == product)
  named = own.filter(label => label.crop == crop)
  for_crop = if named.is_empty() { own.filter(label => label.crop is none) } else { named }
  for_crop.filter(label => label.soil is none or label.soil == soil)
}

fn months_later(start: Date, months: Int) -> Date {
  month = start.month - 1 + months
  for day in reverse 1..=start.day {
    if Date.of(start.year + month / 12, month % 12 + 1, day) is some(date) { return date }
  }

  panic("every month has a first day")
}

pub fn World.verdict(self, field: FieldName, crop: CropName, sown: Date) -> Verdict {
  var verdict = Verdict {}
  for piece in @pieces_in(field, sown) {
    for index in piece.sprays {
      spray = @sprays[index]
      fallen = @rain.map((date, mm) => if spray.date < date < sown { mm } else { 0 }).sum()
      for soil in piece.soils {
        labels = @labels_for(spray.product, crop, soil)
        if labels.is_empty() {
          verdict.is_unlabeled = true
          verdict.culprits.add(index)
        }

        for label in labels {
          days = time.days_between(sown, months_later(spray.date, label.months))
          if days > 0 or fallen < label.mm { verdict.culprits.add(index) }
          verdict.days = max(verdict.days, days)
          verdict.mm = max(verdict.mm, label.mm - fallen)
        }
      }
    }
  }

  verdict
}
