// A farm's seven files as one value, so that a test shows all the records that it runs on.
import ./helpers { example_text }

pub data Folder {
  names: Text,
  fields: Text,
  changes: Text = "date,from,to\n",
  labels: Text,
  treatments: Text,
  rain: Text = "date,mm\n",
  plan: Text,
}

// The farm that README.md shows.
pub const example = Folder {
  names: example_text("names.csv"),
  fields: example_text("fields.csv"),
  changes: example_text("changes.csv"),
  labels: example_text("labels.csv"),
  treatments: example_text("treatments.csv"),
  rain: example_text("rain.csv"),
  plan: example_text("plan.csv"),
}

pub fn Folder.files(self) -> List<(Str, [u8])> {
  [
    ("names.csv", @names),
    ("fields.csv", @fields),
    ("changes.csv", @changes),
    ("labels.csv", @labels),
    ("treatments.csv", @treatments),
    ("rain.csv", @rain),
    ("plan.csv", @plan),
  ]
}
