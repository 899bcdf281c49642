// Writes generated farms as CSV, and compares the whole report with the model's.
import random { Rng }
import time { Date }
import ./helpers { day }
import ./model { CropName, Culprit, FieldName, Label, ProductName, Redraw, SoilName, Spray, World }
import ./records
import ./sheet { Sheet }

data Planned { date: Date, field: FieldName, crop: CropName }

fn pick<T: Copy + Owned>(edit rng: Rng, choices: [T]) -> T { choices[rng.below(choices.size)] }

fn pick_some<T: Copy + Owned>(edit rng: Rng, choices: [T]) -> List<T> {
  var chosen = copy choices
  rng.shuffle(edit chosen)
  chosen.truncate(1 + rng.below(choices.size))
  chosen
}

// The amounts are in thousandths of a millimeter, and often meet a label exactly or just miss it.
const daily_amounts: [Int] = [0, 1, 254, 4999, 5000, 5000, 10_000, 12_500]
const required_amounts: [Int] = [0, 0, 1, 5000, 5254, 10_000, 17_500]

fn random_label(edit rng: Rng) -> Label {
  Label {
    product: pick(edit rng, ProductName.all),
    crops: if rng.below(2) == 0 { [] } else { pick_some(edit rng, CropName.all) },
    soils: if rng.below(2) == 0 { [] } else { pick_some(edit rng, SoilName.all) },
    months: pick(edit rng, [0, 0, 1, 1, 2, 3, 14]),
    rain: pick(edit rng, required_amounts),
  }
}

// Events often share a day or fall on the next one, and names are often used again.
fn random_farm(edit rng: Rng) -> (World, List<Planned>) {
  first_fields = pick_some(edit rng, FieldName.all)
  var world = World {
    first_day: day("2027-12-28"),
    first_fields,
    soils: Map(),
    labels: List.filled_by(rng.below(10), _ => random_label(edit rng)),
  }

  var fields = copy first_fields, today = world.first_day, plan = List<Planned>()
  for field in fields { world.soils[field] = pick_some(edit rng, SoilName.all) }

  for _ in 0..rng.below(12) {
    var sprayable = copy fields
    if rng.below(3) == 0 {
      from = pick_some(edit rng, fields)
      fields.retain(field => not from.has(field))
      to = pick_some(edit rng, FieldName.all.filter(field => not fields.has(field)))
      for field in to {
        if world.soils.has(field) { continue }
        world.soils[field] = if rng.below(2) == 0 { [] } else { [pick(edit rng, SoilName.all)] }
      }

      fields.extend(to)
      sprayable.extend(to)
      world.redraws.push(Redraw { date: today, from, to })
    }

    if rng.below(2) == 0 {
      world.sprays.push(Spray {
        date: today,
        field: pick(edit rng, sprayable),
        product: pick(edit rng, ProductName.all),
      })
    }

    match rng.below(5) {
      0 => {}
      1 => world.rain[today] = none
      else => world.rain[today] = pick(edit rng, daily_amounts)
    }

    plan.push(Planned {
      date: today,
      field: pick(edit rng, fields),
      crop: pick(edit rng, CropName.all),
    })

    today = today.plus_days(pick(edit rng, [1, 1, 2, 29, 30, 31])) else panic("it's before 2030")
  }

  rng.shuffle(edit world.sprays)
  rng.shuffle(edit world.redraws)
  (world, plan)
}

fn as_csv(sheet: Sheet, world: World, plan: [Planned]) -> Text {
  rows: List<Text> = match sheet {
    :names => ["soil,sand;clay;loam", "crop,canola;lentils;oats", "product,x;y"]
    :fields =>
      world.soils.map((field, soils) => "{field.name},{soils.map(soil => soil.name).join(";")}")
    :changes =>
      world.redraws.map(redraw => "{redraw.date},{listed(redraw.from)},{listed(redraw.to)}")
    :labels => world.labels.map(label => {
      crops = listed_or(label.crops.map(crop => Text(crop.name)), "other")
      soils = listed_or(label.soils.map(soil => Text(soil.name)), "any")
      "{label.product.name},{crops},{soils},{label.months},{as_mm(label.rain)}"
    })
    :treatments => world.sprays.map(spray => "{spray.date},{spray.field.name},{spray.product.name}")
    :rain => world.rain.map((date, amount) => "{date},{amount.map(as_mm) else ""}").reversed()
    :plan => plan.map(planned => "{planned.date},{planned.field.name},{planned.crop.name}")
  }

  "{sheet.columns}\n{rows.join("\n")}"
}

fn listed(fields: [FieldName]) -> Text { fields.map(field => field.name).join(";") }

fn listed_or(names: [Text], otherwise: Str) -> Text {
  if names.is_empty() { otherwise } else { names.join(";") }
}

fn as_mm(thousandths: Int) -> Text {
  var fraction = (thousandths % 1000).zero_pad(3)
  while fraction.ends_with("0") { _ = fraction.pop() }
  if fraction.is_empty() { "{thousandths / 1000}" } else { "{thousandths / 1000}.{fraction}" }
}

fn expected_culprit(world: World, crop: CropName, culprit: Culprit) -> List<Text> {
  spray = world.sprays[culprit.spray]
  applied = "applied to {spray.field.name} on {spray.date}"
  var lines: List<Text> = [
    "  {spray.product.name}, {applied} (treatments.csv line {culprit.spray + 2})",
  ]
  gauge = culprit.gauge
  var counted: List<Text> = ["{as_mm(gauge.fallen)} mm counted"]
  if gauge.missing > 0 { counted.push("{gauge.missing.with_noun("reading")} missing") }
  if gauge.not_yet_recorded > 0 {
    counted.push("{gauge.not_yet_recorded.with_noun("day")} not yet recorded")
  }

  for short in culprit.shortfalls {
    label = world.labels[short.label]
    asked = "{label.months.with_noun("month")} and {as_mm(label.rain)} mm"
    lines.push("    the label asks for {asked} (labels.csv line {short.label + 2})")
    if short.days > 0 {
      lines.push("      {short.days.with_noun("day")} short: the months end on {short.ends}")
    }

    if short.rain > 0 {
      lines.push("      {as_mm(short.rain)} mm short: {counted.join(", ")}")
    }
  }

  for soil in culprit.unlabeled {
    lines.push(
      "    labels.csv has no condition for {crop.name} on {soil.name}, so the wait is unknown"
    )
  }

  lines
}

fn expected_uncounted(world: World, planned: Planned) -> List<Text> {
  (sprayed, redrawn) = world.aftermath(planned.field, planned.date)
  var lines = sprayed.map(at => {
    spray = world.sprays[at]
    applied = "{spray.product.name}, applied to {planned.field.name} on {spray.date}"
    "  not counted: {applied}, after the sowing (treatments.csv line {at + 2})"
  })

  if redrawn is some(at) {
    changed = "{planned.field.name} changes on {world.redraws[at].date}"
    lines.push("  not counted: {changed}, after the sowing (changes.csv line {at + 2})")
  }

  lines
}

fn expected_crops(world: World, planned: Planned) -> Text {
  crops = CropName.all.filter(crop => world.culprits(planned.field, crop, planned.date).is_empty())
  if crops.is_empty() { return "  no other crop passes here on that date" }
  "  could sow instead: {crops.map(crop => crop.name).join("; ")}"
}

fn expected_sowing(world: World, planned: Planned, with_advice: Bool) -> List<Text> {
  culprits = world.culprits(planned.field, planned.crop, planned.date)
  heading = "{planned.date}  {planned.crop.name} in {planned.field.name}"
  if culprits.is_empty() {
    return ["ok     {heading}"] + expected_uncounted(world, planned)
  }

  shortfalls = culprits.flat_map(culprit => culprit.shortfalls)
  days = shortfalls.map(short => short.days).max() else 0
  rain = shortfalls.map(short => short.rain).max() else 0
  var wanted = List<Text>()
  if days > 0 { wanted.push(days.with_noun("more day")) }
  if rain > 0 { wanted.push("{as_mm(rain)} mm more rain") }
  if culprits.any(culprit => not culprit.unlabeled.is_empty()) {
    wanted.push("a missing label condition")
  }

  var lines: List<Text> = ["RISKY  {heading}: needs {wanted.join(" and ")}"]
  for culprit in culprits { lines += expected_culprit(world, planned.crop, culprit) }
  if with_advice { lines.push(expected_crops(world, planned)) }
  if world.is_touched_after(planned.field, planned.date) {
    lines.push("  this ground has a later treatment or change, so check again with the new date")
  }

  lines
}

fn expected_report(world: World, plan: [Planned], with_advice: Bool = false) -> Report {
  if plan.is_empty() {
    return Report { text: "The plan has no sowings.\n", all_pass: true }
  }

  lines = plan.flat_map(planned => expected_sowing(world, planned, with_advice))
  risky = lines.count(line => line.starts_with("RISKY"))
  totals = "{plan.size.with_noun("sowing")} checked: {risky} risky, {plan.size - risky} ok."
  Report { text: "{lines.join("\n")}\n\n{totals}\n", all_pass: risky == 0 }
}

fn real_report(world: World, plan: [Planned], with_advice: Bool = false) -> Report {
  loaded = records.load(each => as_csv(each, world, plan))
  Report(loaded.farm, loaded.plan, with_advice)
}

test "the report agrees with a model that follows each piece of ground" (seed: u64) {
  var rng = random.new(seed)
  (world, plan) = random_farm(edit rng)
  expect real_report(world, plan) == expected_report(world, plan)
}

test "so does the report with advice" (seed: u64) {
  var rng = random.new(seed)
  (world, plan) = random_farm(edit rng)
  expect real_report(world, plan, with_advice: true)
    == expected_report(world, plan, with_advice: true)
}

// Without this, a change to the generator could leave the comparison above with little to compare.
test "the generated farms reach every kind of cell, and every line that a near date can give" {
  var rng = random.new(1), seen = ""
  for _ in 0..40 {
    (world, plan) = random_farm(edit rng)
    checked = real_report(world, plan)
    expect checked == expected_report(world, plan)
    seen += checked.text + as_csv(:labels, world, plan) + as_csv(:rain, world, plan)
  }

  in_reports = [
    "ok  ",
    "days short",
    "0.001 mm short",
    "readings missing",
    "not yet",
    "unknown",
    "again",
    "sowing (treatments.csv",
    "sowing (changes.csv",
  ]
  in_sheets = [",\n", ".254\n", "canola;", "loam;", ",other,", ",any,"]
  for wanted in in_reports { expect seen.contains(wanted) }
  for wanted in in_sheets { expect seen.contains(wanted) }
}
