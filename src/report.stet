// Words the result for the farmer.
import ./check { Farm, Sowing, Unmet }
import ./needs { Needs, Verdict }
import ./rain { Millimeters, UnreadDays }

pub data Report { text: Text, all_pass: Bool }

pub fn Report.new(farm: Farm, plan: [Sowing]) -> Report {
  claim result.all_pass == every sowing in plan { farm.passes(sowing) }

  var text = "", risky_count = 0
  for sowing in plan {
    verdict = Verdict(farm, sowing)
    if not verdict.risks.is_empty() { risky_count += 1 }
    text += describe_sowing(farm, sowing, verdict)
  }

  Report { text: text + summary(risky_count, plan.size), all_pass: risky_count == 0 }
}

fn summary(risky_count: Int, total: Int) -> Text {
  if total == 0 { return "The plan has no sowings.\n" }
  "\n{total.with_noun("sowing")} checked: {risky_count.with_commas()} risky, {(total - risky_count).with_commas()} ok.\n"
}

fn describe_sowing(farm: Farm, sowing: Sowing, verdict: Verdict) -> Text {
  heading = "{sowing.date}  {sowing.crop} in {sowing.field}"
  if verdict.risks.is_empty() { return "ok     {heading}\n" }

  var text = "RISKY  {heading}: needs {describe_needs(verdict.needs)}\n"
  for risk in verdict.risks {
    treatment = risk.treatment
    text += "  {treatment.product}, applied to {treatment.field} on {treatment.date}"
    text += " (treatments.csv line {treatment.line})\n"
    unread = farm.rain.unread_between(treatment.date, sowing.date)
    for unmet in risk.unmet { text += describe_unmet(unmet, unread) }
    for soil in risk.unlabeled.sorted() {
      text += "    labels.csv has no condition for {sowing.crop} on {soil}, so the wait is unknown\n"
    }
  }

  if verdict.must_recheck {
    text += "  this ground has a later treatment or change, so check again with the new date\n"
  }

  text
}

fn describe_needs(needs: Needs) -> Text {
  var parts = List<Text>()
  match needs.time_left {
    :served => {}
    :days(count, _) => parts.push(count.with_noun("more day"))
    :past_year_9999 => parts.push("a date after the year 9999")
  }

  if needs.rain_left > 0 { parts.push("{in_mm(needs.rain_left)} more rain") }
  if needs.lacks_label { parts.push("a missing label condition") }

  parts.join(" and ")
}

fn describe_unmet(unmet: Unmet, unread: UnreadDays) -> Text {
  Unmet { condition, wait } = unmet
  var text =
    "    the label asks for {condition.months.with_noun("month")} and {in_mm(condition.rain)}"
  text += " (labels.csv line {condition.line})\n"
  match wait.time_left {
    :served => {}
    :days(count, ends) => text += "      {count.with_noun("day")} short: the months end on {ends}\n"
    :past_year_9999 => text += "      the months end after the year 9999\n"
  }

  if wait.rain_left > 0 {
    text += "      {in_mm(wait.rain_left)} short: {in_mm(wait.rain_counted)} counted"
    if unread.missing > 0 { text += ", {unread.missing.with_noun("reading")} missing" }
    if unread.after_record > 0 {
      text += ", {unread.after_record.with_noun("day")} not yet recorded"
    }

    text += "\n"
  }

  text
}

fn in_mm(amount: Millimeters) -> Text { "{amount.text().without_trailing_zeros()} mm" }
