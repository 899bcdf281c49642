// Writes generated farms as CSV, and compares each sowing's report with the model's verdict.
import random { Rng }
import time { Date }
import ./helpers { day }
import ./model { CropName, FieldName, Label, ProductName, Redraw, SoilName, Spray, World }
import ./records
import ./sheet { Sheet }

data Planned { date: Date, field: FieldName, crop: CropName }

fn pick<T: Copy + Owned>(edit rng: Rng, choices: [T]) -> T { choices[rng.below(choices.size)] }

fn pick_some<T: Copy + Owned>(edit rng: Rng, choices: [T]) -> List<T> {
  var chosen = copy choices
  rng.shuffle(edit chosen)
  chosen.truncate(1 + rng.below(choices.size))
  chosen
}

fn random_label(edit rng: Rng) -> Label {
  Label {
    product: pick(edit rng, ProductName.all),
    crop: if rng.below(2) == 0 { none } else { pick(edit rng, CropName.all) },
    soil: if rng.below(2) == 0 { none } else { pick(edit rng, SoilName.all) },
    months: rng.below(4),
    mm: rng.below(4) * 10,
  }
}

// Events often share a day or fall on the next one, and names are often used again.
fn random_farm(edit rng: Rng) -> (World, List<Planned>) {
  first_fields = pick_some(edit rng, FieldName.all)
  var world = World {
    first_day: day("2027-12-28"),
    first_fields,
    soils: Map(),
    labels: List.filled_by(rng.below(10), _ => random_label(edit rng)),
  }

  var fields = copy first_fields, today = world.first_day, plan = List<Planned>()
  for field in fields { world.soils[field] = pick_some(edit rng, SoilName.all) }

  for _ in 0..rng.below(12) {
    var sprayable = copy fields
    if rng.below(3) == 0 {
      from = pick_some(edit rng, fields)
      fields.retain(field => not from.has(field))
      to = pick_some(edit rng, FieldName.all.filter(field => not fields.has(field)))
      for field in to {
        if world.soils.has(field) { continue }
        world.soils[field] = if rng.below(2) == 0 { [] } else { [pick(edit rng, SoilName.all)] }
      }

      fields.extend(to)
      sprayable.extend(to)
      world.redraws.push(Redraw { date: today, from, to })
    }

    if rng.below(2) == 0 {
      world.sprays.push(Spray {
        date: today,
        field: pick(edit rng, sprayable),
        product: pick(edit rng, ProductName.all),
      })
    }

    if rng.below(3) > 0 { world.rain[today] = rng.below(4) * 5 }
    plan.push(Planned {
      date: today,
      field: pick(edit rng, fields),
      crop: pick(edit rng, CropName.all),
    })

    today = today.plus_days(pick(edit rng, [1, 1, 2, 29, 30, 31])) else panic("it's before 2030")
  }

  rng.shuffle(edit world.sprays)
  rng.shuffle(edit world.redraws)
  (world, plan)
}

fn as_csv(sheet: Sheet, world: World, plan: [Planned]) -> Text {
  rows: List<Text> = match sheet {
    :names => ["soil,clay;sand", "crop,canola;oats", "product,x;y"]
    :fields =>
      world.soils.map((field, soils) => "{field.name},{soils.map(soil => soil.name).join(";")}")
    :changes =>
      world.redraws.map(redraw => "{redraw.date},{listed(redraw.from)},{listed(redraw.to)}")
    :labels => world.labels.map(label => {
      crop = label.crop?.name else "other"
      "{label.product.name},{crop},{label.soil?.name else "any"},{label.months},{label.mm}"
    })
    :treatments => world.sprays.map(spray => "{spray.date},{spray.field.name},{spray.product.name}")
    :rain => world.rain.map((date, mm) => "{date},{mm}").reversed()
    :plan => plan.map(planned => "{planned.date},{planned.field.name},{planned.crop.name}")
  }

  "{sheet.columns}\n{rows.join("\n")}"
}

fn listed(fields: [FieldName]) -> Text { fields.map(field => field.name).join(";") }

// A sowing's heading, and a line for each treatment that's responsible.
fn expected_outline(world: World, planned: Planned) -> List<Text> {
  verdict = world.verdict(planned.field, planned.crop, planned.date)
  heading = "{planned.date}  {planned.crop.name} in {planned.field.name}"
  if verdict.culprits.is_empty() { return ["ok     {heading}"] }

  var wanted = List<Text>()
  if verdict.days > 0 { wanted.push(verdict.days.with_noun("more day")) }
  if verdict.mm > 0 { wanted.push("{verdict.mm} mm more rain") }
  if verdict.is_unlabeled { wanted.push("a missing label condition") }

  var lines: List<Text> = ["RISKY  {heading}: needs {wanted.join(" and ")}"]
  for index, spray in world.sprays {
    if not verdict.culprits.has(index) { continue }
    applied = "applied to {spray.field.name} on {spray.date}"
    lines.push("  {spray.product.name}, {applied} (treatments.csv line {index + 2})")
  }

  lines
}

test "the report agrees with a model that follows each piece of ground" (seed: u64) {
  var rng = random.new(seed)
  (world, plan) = random_farm(edit rng)
  loaded = records.load(each => as_csv(each, world, plan))
  checked = Report(loaded.farm, loaded.plan)

  expected = plan.flat_map(planned => expected_outline(world, planned))
  outline =
    checked.text.lines().filter(line => not line.is_empty() and not line.starts_with("    "))
  expect outline[..outline.size - 1].join("\n") == expected.join("\n")
  expect checked.all_pass == expected.all(line => line.starts_with("ok"))
}
