// A farm's seven files as one value, so that a test shows all the records that it runs on.
import ./helpers { example_text }

pub data Folder {
  names: Text,
  fields: Text,
  changes: Text = "date,from,to\n",
  labels: Text,
  treatments: Text,
  rain: Text = "date,mm\n",
  plan: Text,
}

// The farm that README.md shows.
pub const example = Folder {
  names: example_text("names.csv"),
  fields: example_text("fields.csv"),
  changes: example_text("changes.csv"),
  labels: example_text("labels.csv"),
  treatments: example_text("treatments.csv"),
  rain: example_text("rain.csv"),
  plan: example_text("plan.csv"),
}

pub const three_crops = """
  kind,name
  soil,clay; sand
  crop,wheat; canola; lentils
  product,Lingerol; Duramet

  """

// Ridge had Lingerol, and was then split into East and West. East had Duramet after that.
pub fn split_ridge(sowings: Str, readings: Str = "") -> Folder {
  Folder {
    names: three_crops,
    fields: "field,soil\nRidge,clay\nEast,\nWest,\n",
    changes: "date,from,to\n2026-06-01,Ridge,East; West\n",
    labels: """
      product,crop,soil,months,rain_mm
      Lingerol,canola,any,12,0
      Lingerol,other,any,0,0
      Duramet,other,any,10,0

      """,
    treatments: "date,field,product\n2026-05-01,Ridge,Lingerol\n2026-07-10,East,Duramet\n",
    rain: "date,mm\n{readings}",
    plan: "date,field,crop\n{sowings}",
  }
}

// These are in no order, and one has a capital, which shows that the report follows names.csv.
pub const five_crops = """
  kind,name
  soil,sand; clay
  crop,wheat; canola; Barley; lentils; oats
  product,Lingerol; Duramet

  """

pub const creek_and_house = "field,soil\nCreek,sand\nHouse,clay\n"
pub const creek_treated_on_11_june = "date,field,product\n2026-06-11,Creek,Lingerol"

pub const lingerol_label = """
  product,crop,soil,months,rain_mm
  Lingerol,canola,any,9,100
  Lingerol,Barley; wheat,any,0,0
  Lingerol,lentils,any,12,0

  """

// 60 mm of it fell after 11 June 2026.
pub const four_years_of_rain = """
  date,mm
  2023-01-08,0
  2023-02-01,10
  2023-06-15,30
  2024-05-01,45
  2025-04-20,40
  2026-03-10,40
  2026-07-01,60
  2027-01-07,0
  2027-01-08,
  """

pub fn Folder.files(self) -> List<(Str, [u8])> {
  [
    ("names.csv", @names),
    ("fields.csv", @fields),
    ("changes.csv", @changes),
    ("labels.csv", @labels),
    ("treatments.csv", @treatments),
    ("rain.csv", @rain),
    ("plan.csv", @plan),
  ]
}
