// Words the result for the farmer.
import ./check { Farm, Risk, Sowing, Unmet }
import ./labels { TimeLeft }
import ./rain { Millimeters, UnreadDays }

pub data Report { text: Text, all_pass: Bool }

pub fn Report.new(farm: Farm, plan: [Sowing]) -> Report {
  claim result.all_pass == every sowing in plan { farm.passes(sowing) }

  var text = "", risky_count = 0
  for sowing in plan {
    risks = farm.risks(sowing)
    if not risks.is_empty() { risky_count += 1 }
    text += describe_sowing(farm, sowing, risks)
  }

  Report { text: text + summary(risky_count, plan.size), all_pass: risky_count == 0 }
}

fn summary(risky_count: Int, total: Int) -> Text {
  if total == 0 { return "The plan has no sowings.\n" }
  "\n{total.with_noun("sowing")} checked: {risky_count.with_commas()} risky, {(total - risky_count).with_commas()} ok.\n"
}

fn describe_sowing(farm: Farm, sowing: Sowing, risks: [Risk]) -> Text {
  heading = "{sowing.date}  {sowing.crop} in {sowing.field}"
  if risks.is_empty() { return "ok     {heading}\n" }

  var text = "RISKY  {heading}: needs {needs(risks)}\n"
  for risk in risks {
    treatment = risk.treatment
    text += "  {treatment.product}, applied to {treatment.field} on {treatment.date}"
    text += " (treatments.csv line {treatment.line})\n"
    unread = farm.rain.unread_between(treatment.date, sowing.date)
    for unmet in risk.unmet { text += describe_unmet(unmet, unread) }
    for soil in risk.unlabeled.sorted() {
      text += "    labels.csv has no condition for {sowing.crop} on {soil}, so the wait is unknown\n"
    }
  }

  text
}

// Waits run side by side, so the sowing needs the longest of them and not their sum.
fn needs(risks: [Risk]) -> Text {
  waits = risks.flat_map(risk => risk.unmet.map(unmet => unmet.wait))
  var parts = List<Text>()
  if waits.any(wait => wait.time_left is :past_year_9999) {
    parts.push("a date after the year 9999")
  } else if waits.filter_map(wait => day_count(wait.time_left)).max() is some(days) {
    parts.push(days.with_noun("more day"))
  }

  if waits.map(wait => wait.rain_left).max() is some(most) and most > 0 {
    parts.push("{in_mm(most)} more rain")
  }

  if risks.any(risk => not risk.unlabeled.is_empty()) { parts.push("a missing label condition") }

  parts.join(" and ")
}

fn day_count(time_left: TimeLeft) -> Int? {
  if time_left is :days(count, _) { count } else { none }
}

fn describe_unmet(unmet: Unmet, unread: UnreadDays) -> Text {
  Unmet { condition, wait } = unmet
  var text =
    "    the label asks for {condition.months.with_noun("month")} and {in_mm(condition.rain)}"
  text += " (labels.csv line {condition.line})\n"
  match wait.time_left {
    :served => {}
    :days(count, ends) => text += "      {count.with_noun("day")} short: the months end on {ends}\n"
    :past_year_9999 => text += "      the months end after the year 9999\n"
  }

  if wait.rain_left > 0 {
    text += "      {in_mm(wait.rain_left)} short: {in_mm(wait.rain_counted)} counted"
    if unread.missing > 0 { text += ", {unread.missing.with_noun("reading")} missing" }
    if unread.after_record > 0 {
      text += ", {unread.after_record.with_noun("day")} not yet recorded"
    }

    text += "\n"
  }

  text
}

fn in_mm(amount: Millimeters) -> Text { "{amount.text().without_trailing_zeros()} mm" }
