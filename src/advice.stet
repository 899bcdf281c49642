// Words the lines that --advice adds to the report.
import ./alternatives { passing_crops }
import ./check { Farm, Sowing }
import ./names { Crop }
import ./needs { Needs, Verdict }
import ./outlook { Prospect, prospects }
import ./past { PastYears, first_unrecorded }
import ./rain { RainRecord }

// While a label condition is missing, no rain would make the sowing pass.
pub fn is_due_outlook(needs: Needs) -> Bool { needs.rain_left > 0 and not needs.lacks_label }

// The lines that go under a risky sowing.
pub fn describe_advice(farm: Farm, sowing: Sowing, verdict: Verdict, past: PastYears) -> Text {
  proved require farm.has_risks(sowing, verdict.risks)

  var text = ""
  if is_due_outlook(verdict.needs) {
    text += describe_outlook(prospects(farm, sowing, verdict.risks, past.starts), past.starts.size)
  }

  text + describe_crops(passing_crops(farm, sowing))
}

fn describe_outlook(lines: [Prospect], year_count: Int) -> Text {
  var text = ""
  for line in lines {
    text += "  outlook: the wait would be over by {line.date}"
    text += " in {line.years.with_commas()} of {year_count.with_noun("past year")}\n"
  }

  text
}

fn describe_crops(crops: [Crop]) -> Text {
  if crops.is_empty() { return "  no other crop passes here on that date\n" }
  "  could sow instead: {crops.map(crop => Text(crop)).join("; ")}\n"
}

// The line that ends the report, if any sowing is due an outlook.
pub fn describe_past(record: RainRecord, past: PastYears) -> Text {
  if past.starts.is_empty() { return "No outlook: rain.csv covers less than a year.\n" }
  first_filled = first_unrecorded(record) else panic("a past year has a reading")
  var text = "The outlook fills the days from {first_filled}"
  text += " with the rain of {past.starts.size.with_noun("past year")}"
  if past.missing > 0 { text += ", {past.missing.with_noun("reading")} missing" }
  text + ".\n"
}
