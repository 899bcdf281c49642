// Writes generated farms as CSV, and compares the whole report with the model's.
import random { Rng }
import time { Date }
import ./helpers { day }
import ./model { CropName, Culprit, FieldName, Label, ProductName, Redraw, SoilName, Spray, World }
import ./records
import ./sheet { InputError, Sheet }

data Planned { date: Date, field: FieldName, crop: CropName }

fn pick<T: Copy + Owned>(edit rng: Rng, choices: [T]) -> T { choices[rng.below(choices.size)] }

fn pick_some<T: Copy + Owned>(edit rng: Rng, choices: [T]) -> List<T> {
  var chosen = copy choices
  rng.shuffle(edit chosen)
  chosen.truncate(1 + rng.below(choices.size))
  chosen
}

// The amounts are in thousandths of a millimeter, and often meet a label exactly or just miss it.
const measured_amounts: [Int] = [0, 1, 254, 4999, 5000, 5000, 10_000, 12_500]
const required_amounts: [Int] = [0, 0, 1, 5000, 5254, 10_000, 17_500]

fn random_label(edit rng: Rng) -> Label {
  Label {
    product: pick(edit rng, ProductName.all),
    crops: if rng.below(2) == 0 { [] } else { pick_some(edit rng, CropName.all) },
    soils: if rng.below(2) == 0 { [] } else { pick_some(edit rng, SoilName.all) },
    months: pick(edit rng, [0, 0, 1, 1, 2, 3, 14]),
    rain: pick(edit rng, required_amounts),
  }
}

// Events often share a day or fall on the next one, and names are often used again.
fn random_farm(edit rng: Rng) -> (World, List<Planned>) {
  first_fields = pick_some(edit rng, FieldName.all)
  var world = World {
    first_day: day("2027-12-28"),
    first_fields,
    soils: Map(),
    labels: List.filled_by(rng.below(10), _ => random_label(edit rng)),
  }

  var fields = copy first_fields, today = world.first_day, plan = List<Planned>()
  for field in fields { world.soils[field] = pick_some(edit rng, SoilName.all) }

  for _ in 0..rng.below(12) {
    var sprayable = copy fields
    if rng.below(3) == 0 {
      from = pick_some(edit rng, fields)
      fields.retain(field => not from.has(field))
      to = pick_some(edit rng, FieldName.all.filter(field => not fields.has(field)))
      for field in to {
        if world.soils.has(field) { continue }
        world.soils[field] = if rng.below(2) == 0 { [] } else { [pick(edit rng, SoilName.all)] }
      }

      fields.extend(to)
      sprayable.extend(to)
      world.redraws.push(Redraw { date: today, from, to })
    }

    if rng.below(2) == 0 {
      world.sprays.push(Spray {
        date: today,
        field: pick(edit rng, sprayable),
        product: pick(edit rng, ProductName.all),
      })
    }

    match rng.below(5) {
      0 => {}
      1 => world.rain[today] = none
      else => world.rain[today] = pick(edit rng, measured_amounts)
    }

    plan.push(Planned {
      date: today,
      field: pick(edit rng, fields),
      crop: pick(edit rng, CropName.all),
    })

    today = today.plus_days(pick(edit rng, [1, 1, 2, 29, 30, 31])) else panic("it's before 2030")
  }

  rng.shuffle(edit world.sprays)
  rng.shuffle(edit world.redraws)
  (world, plan)
}

// A farm with years of earlier readings, whose record may end before some of its events.
fn random_farm_with_past(edit rng: Rng) -> (World, List<Planned>) {
  (drawn, plan) = random_farm(edit rng)
  var world = drawn
  for product in ProductName.all {
    if rng.below(4) == 0 { continue }
    world.labels.push(Label { ..random_label(edit rng), product, crops: [], soils: [] })
  }

  last_read = pick(edit rng, [day("2027-12-20"), day("2028-02-28")] + plan.map(each => each.date))
  world.rain.retain((date, _) => date < last_read)
  var date = last_read
  for _ in 0..rng.below(50) {
    world.rain[date] = if rng.below(8) == 0 { none } else { pick(edit rng, measured_amounts) }
    date = date.plus_days(-pick(edit rng, [1, 1, 2, 29, 30, 31, 60, 120, 364, 365]))
      else panic("it's after 1900")
  }

  (world, plan)
}

// Such a farm, where many of the rows have days. No two readings cover the same one.
fn random_farm_with_totals(edit rng: Rng) -> (World, List<Planned>) {
  (drawn, plan) = random_farm_with_past(edit rng)
  var world = drawn, last_read = day("1900-01-01")
  for date in world.rain.keys().sorted() {
    is_read = world.rain[date] is not none
    room = if is_read { time.days_between(last_read, date) } else { 31 }
    if rng.below(4) > 0 {
      world.days[date] = min(pick(edit rng, [1, 2, 3, 29, 30, 31, 31]), room)
    }

    if is_read { last_read = date }
  }

  (world, plan)
}

fn as_csv(sheet: Sheet, world: World, plan: [Planned]) -> Text {
  has_days = sheet == :rain and not world.days.is_empty()
  rows: List<Text> = match sheet {
    :names => ["soil,sand;clay;loam", "crop,canola;lentils;oats", "product,x;y"]
    :fields =>
      world.soils.map((field, soils) => "{field.name},{soils.map(soil => soil.name).join(";")}")
    :changes =>
      world.redraws.map(redraw => "{redraw.date},{listed(redraw.from)},{listed(redraw.to)}")
    :labels => world.labels.map(label => {
      crops = listed_or(label.crops.map(crop => Text(crop.name)), "other")
      soils = listed_or(label.soils.map(soil => Text(soil.name)), "any")
      "{label.product.name},{crops},{soils},{label.months},{as_mm(label.rain)}"
    })
    :treatments => world.sprays.map(spray => "{spray.date},{spray.field.name},{spray.product.name}")
    :rain => world.rain
      .map((date, amount) => {
        days = world.days.get(date).map(count => "{count}") else ""
        "{date},{amount.map(as_mm) else ""}" + if has_days { ",{days}" } else { "" }
      })
      .reversed()
    :plan => plan.map(planned => "{planned.date},{planned.field.name},{planned.crop.name}")
  }

  "{sheet.required.join(",")}{if has_days { ",days" } else { "" }}\n{rows.join("\n")}"
}

fn listed(fields: [FieldName]) -> Text { fields.map(field => field.name).join(";") }

fn listed_or(names: [Text], otherwise: Str) -> Text {
  if names.is_empty() { otherwise } else { names.join(";") }
}

fn as_mm(thousandths: Int) -> Text {
  var fraction = (thousandths % 1000).zero_pad(3)
  while fraction.ends_with("0") { _ = fraction.pop() }
  if fraction.is_empty() { "{thousandths / 1000}" } else { "{thousandths / 1000}.{fraction}" }
}

fn expected_culprit(world: World, crop: CropName, culprit: Culprit) -> List<Text> {
  spray = world.sprays[culprit.spray]
  applied = "applied to {spray.field.name} on {spray.date}"
  var lines: List<Text> = [
    "  {spray.product.name}, {applied} (treatments.csv line {culprit.spray + 2})",
  ]
  gauge = culprit.gauge
  var counted: List<Text> = ["{as_mm(gauge.fallen)} mm counted"]
  for (date, amount) in gauge.left_out {
    counted.push(
      "{as_mm(amount)} mm left out (the total read on {date} includes the day of treatment)"
    )
  }

  if gauge.missing > 0 { counted.push("{gauge.missing.with_noun("reading")} missing") }
  if gauge.not_yet_recorded > 0 {
    counted.push("{gauge.not_yet_recorded.with_noun("day")} not yet recorded")
  }

  for short in culprit.shortfalls {
    label = world.labels[short.label]
    asked = "{label.months.with_noun("month")} and {as_mm(label.rain)} mm"
    lines.push("    the label asks for {asked} (labels.csv line {short.label + 2})")
    if short.days > 0 {
      lines.push("      {short.days.with_noun("day")} short: the months end on {short.ends}")
    }

    if short.rain > 0 {
      lines.push("      {as_mm(short.rain)} mm short: {counted.join(", ")}")
    }
  }

  for soil in culprit.unlabeled {
    lines.push(
      "    labels.csv has no condition for {crop.name} on {soil.name}, so the wait is unknown"
    )
  }

  lines
}

fn expected_uncounted(world: World, planned: Planned) -> List<Text> {
  (sprayed, redrawn) = world.aftermath(planned.field, planned.date)
  var lines = sprayed.map(at => {
    spray = world.sprays[at]
    applied = "{spray.product.name}, applied to {planned.field.name} on {spray.date}"
    "  not counted: {applied}, after the sowing (treatments.csv line {at + 2})"
  })

  if redrawn is some(at) {
    changed = "{planned.field.name} changes on {world.redraws[at].date}"
    lines.push("  not counted: {changed}, after the sowing (changes.csv line {at + 2})")
  }

  lines
}

fn is_due(world: World, planned: Planned) -> Bool {
  culprits = world.culprits(planned.field, planned.crop, planned.date)
  culprits.any(culprit => culprit.shortfalls.any(short => short.rain > 0))
    and culprits.all(culprit => culprit.unlabeled.is_empty())
}

fn expected_outlook(world: World, planned: Planned) -> List<Text> {
  years = world.past_years()
  if years.is_empty() or not is_due(world, planned) { return [] }
  ends = years.filter_map(
    year => world.end_of_wait(planned.field, planned.crop, planned.date, year.start)
  )
  var lines = List<Text>(), shares_reached = 0
  for date in planned.date.through(ends.max() else planned.date) {
    over = ends.count(end => end <= date)
    shares = [2 * over >= years.size, 10 * over >= 9 * years.size, over == years.size].count(
      is_reached => is_reached
    )
    if date == planned.date or shares > shares_reached {
      share = "{over} of {years.size.with_noun("past year")}"
      lines.push("  outlook: the wait would be over by {date} in {share}")
    }

    shares_reached = shares
  }

  lines
}

fn expected_last_line(world: World) -> Text {
  years = world.past_years()
  if years.is_empty() { return "No outlook: rain.csv covers less than a year.\n" }
  from = world.first_unrecorded() else panic("a past year has a reading")
  missing = years.sum(year => year.missing)
  gaps = if missing == 0 { "" } else { ", {missing.with_noun("reading")} missing" }
  "The outlook fills the days from {from} with the rain of {years.size.with_noun("past year")}{gaps}.\n"
}

fn expected_crops(world: World, planned: Planned) -> Text {
  crops = CropName.all.filter(crop => world.culprits(planned.field, crop, planned.date).is_empty())
  if crops.is_empty() { return "  no other crop passes here on that date" }
  "  could sow instead: {crops.map(crop => crop.name).join("; ")}"
}

fn expected_sowing(world: World, planned: Planned, with_advice: Bool) -> List<Text> {
  culprits = world.culprits(planned.field, planned.crop, planned.date)
  heading = "{planned.date}  {planned.crop.name} in {planned.field.name}"
  if culprits.is_empty() {
    return ["ok     {heading}"] + expected_uncounted(world, planned)
  }

  shortfalls = culprits.flat_map(culprit => culprit.shortfalls)
  days = shortfalls.map(short => short.days).max() else 0
  rain = shortfalls.map(short => short.rain).max() else 0
  var wanted = List<Text>()
  if days > 0 { wanted.push(days.with_noun("more day")) }
  if rain > 0 { wanted.push("{as_mm(rain)} mm more rain") }
  if culprits.any(culprit => not culprit.unlabeled.is_empty()) {
    wanted.push("a missing label condition")
  }

  var lines: List<Text> = ["RISKY  {heading}: needs {wanted.join(" and ")}"]
  for culprit in culprits { lines += expected_culprit(world, planned.crop, culprit) }
  if with_advice {
    lines += expected_outlook(world, planned) + [expected_crops(world, planned)]
  }

  if world.is_touched_after(planned.field, planned.date) {
    lines.push("  this ground has a later treatment or change, so check again with the new date")
  }

  lines
}

fn expected_report(world: World, plan: [Planned], with_advice: Bool = false) -> Report {
  if plan.is_empty() {
    return Report { text: "The plan has no sowings.\n", all_pass: true }
  }

  lines = plan.flat_map(planned => expected_sowing(world, planned, with_advice))
  risky = lines.count(line => line.starts_with("RISKY"))
  counts = "{plan.size.with_noun("sowing")} checked: {risky} risky, {plan.size - risky} ok."
  var text = "{lines.join("\n")}\n\n{counts}\n"
  if with_advice and plan.any(planned => is_due(world, planned)) {
    text += expected_last_line(world)
  }

  Report { text, all_pass: risky == 0 }
}

fn real_report(world: World, plan: [Planned], with_advice: Bool = false) -> Report {
  loaded = records.load(each => as_csv(each, world, plan))
  Report(loaded.farm, loaded.plan, with_advice)
}

test "the report agrees with a model that follows each piece of ground" (seed: u64) {
  var rng = random.new(seed)
  (world, plan) = random_farm(edit rng)
  expect real_report(world, plan) == expected_report(world, plan)
}

test "the report with advice agrees with the model" (seed: u64) {
  var rng = random.new(seed)
  (world, plan) = random_farm_with_past(edit rng)
  expect real_report(world, plan, with_advice: true)
    == expected_report(world, plan, with_advice: true)
}

test "the report agrees with the model on totals of several days" (seed: u64, with_advice: Bool) {
  var rng = random.new(seed)
  (world, plan) = random_farm_with_totals(edit rng)
  expect real_report(world, plan, with_advice) == expected_report(world, plan, with_advice)
}

test "days that are all 1 or empty give the same report as no such column" (seed: u64) {
  var rng = random.new(seed)
  (world, plan) = random_farm_with_past(edit rng)
  days = Map.of(world.rain.keys().filter(_ => rng.below(2) == 0), date => (date, 1))
  expect real_report(World { ..world, days }, plan, with_advice: true)
    == real_report(world, plan, with_advice: true)
}

test "records get a report exactly when no day is covered twice" (seed: u64) {
  var rng = random.new(seed)
  (drawn, plan) = random_farm_with_totals(edit rng)
  if drawn.rain.is_empty() { return }
  var world = drawn
  world.days[pick(edit rng, world.rain.keys())] = 1 + rng.below(31)
  read_days = world.read_days()
  if Set.of(read_days).size == read_days.size {
    expect real_report(world, plan) == expected_report(world, plan)
  } else {
    expect real_report(world, plan) fails InputError { sheet: :rain, message, .. }
      and message.contains("already")
  }
}

test "advice only adds lines" (seed: u64) {
  var rng = random.new(seed)
  (world, plan) = random_farm_with_past(edit rng)
  advised = real_report(world, plan, with_advice: true)
  added = [
    "  outlook: ",
    "  could sow instead: ",
    "  no other crop ",
    "The outlook ",
    "No outlook: ",
  ]
  kept = advised.text.lines().filter(line => not added.any(start => line.starts_with(start)))
  expect real_report(world, plan) == Report { ..advised, text: kept.join("\n") + "\n" }
}

// Without this, a change to the generator could leave the comparison above with little to compare.
test "the generated farms reach every kind of cell, and every line that a near date can give" {
  var rng = random.new(1), seen = ""
  for _ in 0..40 {
    (world, plan) = random_farm(edit rng)
    checked = real_report(world, plan)
    expect checked == expected_report(world, plan)
    seen += checked.text + as_csv(:labels, world, plan) + as_csv(:rain, world, plan)
  }

  in_reports = [
    "ok  ",
    "days short",
    "0.001 mm short",
    "readings missing",
    "not yet",
    "unknown",
    "again",
    "sowing (treatments.csv",
    "sowing (changes.csv",
  ]
  in_sheets = [",\n", ".254\n", "canola;", "loam;", ",other,", ",any,"]
  for wanted in in_reports { expect seen.contains(wanted) }
  for wanted in in_sheets { expect seen.contains(wanted) }
}

test "the generated farms with a past reach every kind of advice" {
  var rng = random.new(1), seen = "", outlook_sizes = Set<Int>()
  for _ in 0..200 {
    (world, plan) = random_farm_with_past(edit rng)
    checked = real_report(world, plan, with_advice: true)
    expect checked == expected_report(world, plan, with_advice: true)
    seen += checked.text
    outlook_sizes.extend(checked.text.split_text("RISKY").map(part => part.count("  outlook: ")))
  }

  expect outlook_sizes == Set.of([0, 1, 2, 3, 4])
  kinds = ["in 0 of", "1 past year,", "from 2028-02-29", "No outlook", "; oats\n", "no other crop"]
  for wanted in kinds { expect seen.contains(wanted) }
}

test "the generated totals begin before, on and just after the day of a treatment" {
  var rng = random.new(1), gaps = Set<Int>(), seen = ""
  for _ in 0..100 {
    (world, plan) = random_farm_with_totals(edit rng)
    checked = real_report(world, plan, with_advice: true)
    expect checked == expected_report(world, plan, with_advice: true)
    seen += checked.text
    for date in world.rain.keys() {
      first = world.days_of(date).min() else continue
      for spray in world.sprays {
        if date > max(first, spray.date) { gaps.add(time.days_between(spray.date, first)) }
      }
    }
  }

  expect gaps.has_all(Set.of([-1, 0, 1]))
  expect seen.contains("day of treatment)\n") and seen.contains("day of treatment), ")
}
