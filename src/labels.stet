// The waiting conditions on product labels: which apply, and how far a sowing is from meeting one.
import time { Date }
import ./names { Crop, Product, Soil }
import ./rain { Millimeters, RainRecord, Reading, counted_rain }

// `other` is a label's "all other crops": those that none of the product's conditions name.
pub type Crops = named(List<Crop>) | other
pub type Soils = named(List<Soil>) | any_soil
pub type Months = Int where it >= 0
pub type RequiredRain = Millimeters where it >= 0

pub data Condition {
  product: Product,
  crops: Crops,
  soils: Soils,
  months: Months,
  rain: RequiredRain,
  line: Int,
}

// Whether a row of the labels is one that a crop has to meet, on this soil and after this product.
// A condition for one soil adds to those for any soil, and doesn't replace them. A crop that the
// label names for some soils doesn't become an "other crop" on the rest.
pub spec fn is_applicable(
  condition: Condition,
  labels: [Condition],
  product: Product,
  crop: Crop,
  soil: Soil,
) -> Bool {
  is_for_soil = match condition.soils {
    :named(soils) => any named in soils { named == soil }
    :any_soil => true
  }

  is_for_crop = match condition.crops {
    :named(crops) => any named in crops { named == crop }
    :other => every row in labels {
      if row.product == product and row.crops is :named(crops) { not crops.has(crop) }
    }
  }

  condition.product == product and is_for_crop and is_for_soil
}

// No crop slips between a label's rows: if the label has one for other crops, and gives each of
// its rows for any soil, then some row applies to every crop.
pub proof fn other_catches_the_rest(labels: [Condition], product: Product, crop: Crop, soil: Soil) {
  require any row in labels { row.product == product and row.crops is :other }
  require every row in labels { row.product != product or row.soils is :any_soil }
  claim any row in labels { is_applicable(row, labels, product, crop, soil) }
}

// A crop that the label names never gets by on the wait for other crops, whatever the soil.
pub proof fn named_crop_is_never_other(labels: [Condition], naming: Condition, crop: Crop) {
  require labels.has(naming) and naming.crops is :named(crops) and crops.has(crop)
  claim every row in labels {
    every soil: Soil {
      if row.crops is :other { not is_applicable(row, labels, naming.product, crop, soil) }
    }
  }
}

pub fn Condition.is_for_soil(self, soil: Soil) -> Bool {
  @soils is not :named(soils) or soils.has(soil)
}

// What a row is about: a product, and a crop that the row names, or none for the other crops.
type Topic = (Product, Crop?)

fn Condition.topics(self) -> List<Topic> {
  claim every topic: Topic { result.has(topic) == @is_about(topic) }

  match @crops {
    :named(crops) => crops.map(crop => (@product, some(crop)))
    :other => [(@product, none)]
  }
}

spec fn Condition.is_about(self, topic: Topic) -> Bool {
  @product == topic.0 and match topic.1 {
    some(crop) => @crops is :named(crops) and crops.has(crop)
    none => @crops is :other
  }
}

// The rows of labels.csv. There may be thousands, so `positions` finds those about each topic.
pub type Labels { pub readonly rows: List<Condition>, positions: Map<Topic, List<Size>> }
  claim lists_exactly(@positions, @rows)
  claim every _, listed in @positions { not listed.is_empty() }

spec fn is_listed(positions: Map<Topic, List<Size>>, topic: Topic, at: Size) -> Bool {
  positions.get(topic) is some(listed) and listed.has(at)
}

spec fn lists_exactly(positions: Map<Topic, List<Size>>, rows: [Condition]) -> Bool {
  every topic: Topic {
    every at: Size {
      is_listed(positions, topic, at) == (at < rows.size and rows[at].is_about(topic))
    }
  }
}

pub fn Labels.new(take rows: List<Condition>) -> Labels {
  claim result.rows == old rows

  var positions = Map<Topic, List<Size>>()
  for at, row in rows {
    invariant lists_exactly(positions, rows[..at])
    invariant every _, listed in positions { not listed.is_empty() }

    spec before = positions
    topics = row.topics()
    for done, topic in topics {
      invariant every _, listed in positions { not listed.is_empty() }
      invariant every other: Topic {
        every position: Size {
          is_listed(positions, other, position)
            == (is_listed(before, other, position)
              or (position == at and topics[..done].has(other)))
        }
      }

      positions.get_or_insert(topic, []).push(at)
    }
  }

  Labels { rows, positions }
}

// Whether, on each soil, the conditions in `found` that are for it are just the rows that apply.
pub spec fn Labels.are_for_crop(
  self,
  found: [read Condition],
  product: Product,
  crop: Crop,
) -> Bool {
  every condition: Condition {
    every soil: Soil {
      (found.has(condition) and condition.is_for_soil(soil))
        == (@rows.has(condition) and is_applicable(condition, @rows, product, crop, soil))
    }
  }
}

// The conditions that a crop has to meet after this product, on one soil or another, in order.
pub fn Labels.for_crop(self, product: Product, crop: Crop) -> List<read Condition> {
  from self
  claim @are_for_crop(result, product, crop)

  topic: Topic = if @positions.has((product, crop)) { (product, crop) } else { (product, none) }
  listed = @positions.get(topic) else return []
  listed.map(at => @rows[at])
}

pub spec fn have_months_passed(months: Int, treated: Date, sown: Date) -> Bool {
  apart = (sown.year - treated.year) * 12 + sown.month - treated.month
  is_last_day = sown.day == time.month_length(sown.year, sown.month)
  apart > months or (apart == months and (sown.day >= treated.day or is_last_day))
}

pub spec fn is_met(condition: Condition, readings: [Reading], treated: Date, sown: Date) -> Bool {
  have_months_passed(condition.months, treated, sown)
    and counted_rain(readings, treated, sown) >= condition.rain.units
}

pub type TimeLeft = served | days(count: Int, ends: Date) | past_year_9999

// Waiting that many days is enough, and no earlier day would do.
pub spec fn TimeLeft.is_exact(self, months: Int, treated: Date, sown: Date) -> Bool {
  match self {
    :served => have_months_passed(months, treated, sown)
    :days(count, ends) => count > 0
      and count == time.days_between(sown, ends)
      and every day: Date { have_months_passed(months, treated, day) == (day >= ends) }
    :past_year_9999 => every day: Date { not have_months_passed(months, treated, day) }
  }
}

fn time_left(months: Months, treated: Date, sown: Date) -> TimeLeft {
  claim (result is :served) == have_months_passed(months, treated, sown)
  claim result.is_exact(months, treated, sown)
  claim if result is :days(count, ends) { sown.plus_days(count) == ends }

  ends = treated.plus_months(months) else return :past_year_9999
  if sown >= ends { :served } else { :days(time.days_between(sown, ends), ends) }
}

// Where a wait stands on the day of sowing.
pub data Wait { time_left: TimeLeft, rain_counted: Millimeters, rain_left: Millimeters }

pub fn Wait.is_over(self) -> Bool { @time_left is :served and @rain_left == 0 }

pub spec fn Wait.is_exact(
  self,
  condition: Condition,
  readings: [Reading],
  treated: Date,
  sown: Date,
) -> Bool {
  counted = counted_rain(readings, treated, sown)
  @time_left.is_exact(condition.months, treated, sown)
    and @rain_counted.units == counted
    and @rain_left.units == max(condition.rain.units - counted, 0)
}

pub fn Condition.wait(self, record: RainRecord, treated: Date, sown: Date) -> Wait {
  claim result.is_over() == is_met(self, record.readings, treated, sown)
  claim result.is_exact(self, record.readings, treated, sown)

  rain_counted = record.rain_between(treated, sown)
  Wait {
    time_left: time_left(@months, treated, sown),
    rain_counted,
    rain_left: max(@rain - rain_counted, 0),
  }
}
