// Words the result for the farmer.
import ./advice { describe_advice, describe_past, is_due_outlook }
import ./check { Farm, Risk, Sowing, Treatment, Unmet }
import ./needs { Needs, Verdict, has_later_records }
import ./past { PastYears }
import ./rain { Millimeters, Reading, UnreadDays }
import ./uncounted { Uncounted }

pub data Report { text: Text, all_pass: Bool }

// All that the report says of one sowing. `entry` isn't told of advice, so advice only adds to it.
spec fn lines_about(farm: Farm, sowing: Sowing, with_advice: Bool) -> [u8] {
  plain = entry(farm, sowing)
  if with_advice and not farm.passes(sowing) {
    plain.text + describe_advice(farm, sowing, plain.verdict, PastYears(farm.rain)) + plain.warning
  } else {
    plain.text + plain.warning
  }
}

pub fn Report.new(farm: Farm, plan: [Sowing], with_advice: Bool) -> Report {
  claim result.all_pass == every sowing in plan { farm.passes(sowing) }

  // Each sowing has its entry, in the plan's order, and the summary counts those that don't pass.
  spec has_outlook =
    with_advice and plan.any(sowing => is_due_outlook(entry(farm, sowing).verdict.needs))
  claim result.text
    == plan.flat_map(sowing => lines_about(farm, sowing, with_advice))
      + summary(plan.count(sowing => not farm.passes(sowing)), plan.size)
      + if has_outlook { describe_past(farm.rain, PastYears(farm.rain)) } else { "" }

  past = PastYears(farm.rain)
  var text = "", risky_count = 0, is_any_due = false
  for at, sowing in plan {
    invariant text == plan[..at].flat_map(done => lines_about(farm, done, with_advice))
    invariant risky_count == plan[..at].count(done => not farm.passes(done))
    invariant is_any_due == plan[..at].any(done => is_due_outlook(entry(farm, done).verdict.needs))

    checked = entry(farm, sowing)
    is_risky = not checked.verdict.risks.is_empty()
    if is_risky { risky_count += 1 }
    if is_due_outlook(checked.verdict.needs) { is_any_due = true }

    text += checked.text
    if with_advice and is_risky { text += describe_advice(farm, sowing, checked.verdict, past) }
    text += checked.warning
  }

  text += summary(risky_count, plan.size)
  if with_advice and is_any_due { text += describe_past(farm.rain, past) }
  Report { text, all_pass: risky_count == 0 }
}

fn summary(risky_count: Int, total: Int) -> Text {
  if total == 0 { return "The plan has no sowings.\n" }
  "\n{total.with_noun("sowing")} checked: {risky_count.with_commas()} risky, {(total - risky_count).with_commas()} ok.\n"
}

const recheck_warning =
  "  this ground has a later treatment or change, so check again with the new date\n"

// Whether no treatment or change of the sown field is dated after the sowing.
spec fn is_last_record(farm: Farm, sowing: Sowing) -> Bool {
  farm.treatments.all(treatment => treatment.field != sowing.field or treatment.date <= sowing.date)
    and farm.changes.all(change => not change.from.has(sowing.field) or change.date <= sowing.date)
}

// The part of the report that's about one sowing. Any advice goes between its text and its warning.
data Entry { text: Text, warning: Text, verdict: Verdict }

fn entry(farm: Farm, sowing: Sowing) -> Entry {
  spec ok_line = "ok     {sowing.date}  {sowing.crop} in {sowing.field}\n"
  claim result.verdict.risks.is_empty() == farm.passes(sowing)
  claim farm.has_risks(sowing, result.verdict.risks)
  claim if farm.passes(sowing) {
    any found: Uncounted {
      found.is_exact(farm, sowing) and result.text == ok_line + describe_uncounted(sowing, found)
    }
  }

  // No plain "ok" hides a record of its field, and no "ok" has a warning without one.
  claim if farm.passes(sowing) { (result.text == ok_line) == is_last_record(farm, sowing) }

  claim if not farm.passes(sowing) {
    any needs: Needs {
      needs.is_exact(farm, sowing)
        and result.text.starts_with(
          "RISKY  {sowing.date}  {sowing.crop} in {sowing.field}: needs {describe_needs(needs)}\n"
        )
    }
  }

  claim result.warning
    == if not farm.passes(sowing) and has_later_records(farm, sowing) {
      recheck_warning
    } else {
      ""
    }

  verdict = Verdict(farm, sowing)
  heading = "{sowing.date}  {sowing.crop} in {sowing.field}"
  if verdict.risks.is_empty() {
    not_counted = describe_uncounted(sowing, Uncounted(farm, sowing))
    return Entry { text: "ok     {heading}\n" + not_counted, warning: "", verdict }
  }

  var text = "RISKY  {heading}: needs {describe_needs(verdict.needs)}\n"
  text += describe_risks(farm, sowing, verdict.risks)
  Entry { text, warning: if verdict.must_recheck { recheck_warning } else { "" }, verdict }
}

fn describe_uncounted(sowing: Sowing, found: Uncounted) -> Text {
  claim result.is_empty() == (found.treatments.is_empty() and found.next_change is none)

  var text = ""
  for treatment in found.treatments {
    text += "  not counted: {describe_treatment(treatment)}, after the sowing"
    text += " (treatments.csv line {treatment.line})\n"
  }

  if found.next_change is some(change) {
    text += "  not counted: {sowing.field} changes on {change.date}, after the sowing"
    text += " (changes.csv line {change.line})\n"
  }

  text
}

fn describe_treatment(treatment: Treatment) -> Text {
  "{treatment.product}, applied to {treatment.field} on {treatment.date}"
}

fn describe_risks(farm: Farm, sowing: Sowing, risks: [Risk]) -> Text {
  var text = ""
  for risk in risks {
    treatment = risk.treatment
    text += "  {describe_treatment(treatment)} (treatments.csv line {treatment.line})\n"
    unread = farm.rain.unread_between(treatment.date, sowing.date)
    left_out = farm.rain.total_left_out(treatment.date, sowing.date)
    for unmet in risk.unmet { text += describe_unmet(unmet, left_out, unread) }
    for soil in risk.unlabeled.sorted() {
      text += "    labels.csv has no condition for {sowing.crop} on {soil}, so the wait is unknown\n"
    }
  }

  text
}

// Puts "and" between two phrases, unless one is empty.
spec fn both(first: [u8], second: [u8]) -> [u8] {
  if first.is_empty() or second.is_empty() { first + second } else { first + " and " + second }
}

fn describe_needs(needs: Needs) -> Text {
  spec days = match needs.time_left {
    :served => ""
    :days(count, _) => decimal_with_commas(count)
      + if count == 1 { " more day" } else { " more days" }
    :past_year_9999 => "a date after the year 9999"
  }

  spec rain = if needs.rain_left > 0 { in_mm(needs.rain_left) + " more rain" } else { "" }
  spec label = if needs.lacks_label { "a missing label condition" } else { "" }
  claim result == both(both(days, rain), label)

  var parts = List<Text>()
  match needs.time_left {
    :served => {}
    :days(count, _) => parts.push(count.with_noun("more day"))
    :past_year_9999 => parts.push("a date after the year 9999")
  }

  if needs.rain_left > 0 { parts.push("{in_mm(needs.rain_left)} more rain") }
  if needs.lacks_label { parts.push("a missing label condition") }

  parts.join(" and ")
}

fn describe_unmet(unmet: Unmet, left_out: Reading?, unread: UnreadDays) -> Text {
  Unmet { condition, wait } = unmet
  var text =
    "    the label asks for {condition.months.with_noun("month")} and {in_mm(condition.rain)}"
  text += " (labels.csv line {condition.line})\n"
  match wait.time_left {
    :served => {}
    :days(count, ends) => text += "      {count.with_noun("day")} short: the months end on {ends}\n"
    :past_year_9999 => text += "      the months end after the year 9999\n"
  }

  if wait.rain_left > 0 {
    text += "      {in_mm(wait.rain_left)} short: {in_mm(wait.rain_counted)} counted"
    if left_out is some(total) {
      text += ", {in_mm(total.rain)} left out"
      text += " (the total read on {total.date} includes the day of treatment)"
    }

    if unread.missing > 0 { text += ", {unread.missing.with_noun("reading")} missing" }
    if unread.after_record > 0 {
      text += ", {unread.after_record.with_noun("day")} not yet recorded"
    }

    text += "\n"
  }

  text
}

fn in_mm(amount: Millimeters) -> Text { "{amount.text().without_trailing_zeros()} mm" }
