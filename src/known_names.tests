import random
import ./helpers { load_adding, refusal }

test "names match whatever their case, and keep their declared spelling" {
  sowing = load_adding(:plan, "2027-05-01, home block ,WHEAT").plan[4]
  expect sowing.field == "Home Block" and sowing.crop == "wheat"
}

test "a name is declared once, and can't be one of the labels' own words" {
  expect refusal(() => load_adding(:fields, "CREEK,clay"))
    == `fields.csv line 9: "CREEK" is listed twice`
  expect refusal(() => load_adding(:names, "crop,Oats"))
    == `names.csv line 5: "Oats" is listed twice`
  expect refusal(
    () => load_adding(:names, each("crop,Other", "crop,any", "soil,any", "soil,other"))
  ).contains("its own meaning")
  expect refusal(() => load_adding(:names, each("field,Flat", "weed,ryegrass")))
    .ends_with("soil, crop or product")
}

test "a misspelled name is refused wherever it is" {
  expect refusal(() => load_adding(:fields, "Flat,snad"))
    == `fields.csv line 9: there's no soil called "snad" in names.csv`
  expect refusal(() => load_adding(:changes, "2027-01-01,Long Acre,Flat"))
    == `changes.csv line 4: there's no field called "Flat" in fields.csv`
  expect refusal(() => load_adding(:changes, "2027-01-01,Flat,Creek"))
    .contains(`no field called "Flat"`)
  expect refusal(() => load_adding(:labels, "Lingeroll,oats,sand,1,0"))
    .contains(`no product called "Lingeroll"`)
  expect refusal(() => load_adding(:labels, "Lingerol,lentil,sand,1,0"))
    .contains(`no crop called "lentil"`)
  expect refusal(() => load_adding(:labels, "Lingerol,oats,sandy,1,0"))
    .contains(`no soil called "sandy"`)
  expect refusal(() => load_adding(:treatments, "2026-01-01,Creak,Duramet"))
    .contains(`no field called "Creak"`)
  expect refusal(() => load_adding(:treatments, "2026-01-01,Creek,wheat"))
    .contains(`no product called "wheat"`)
  expect refusal(() => load_adding(:plan, "2027-05-01,Longacre,oats"))
    .contains(`no field called "Longacre"`)
  expect refusal(() => load_adding(:plan, "2027-05-01,Long Acre,lentil"))
    .contains(`no crop called "lentil"`)
}

test "every unknown crop of a label gets the advice on groups, and no other name does" (seed: u64) {
  var rng = random.new(seed)
  name =
    List.filled_by(1 + rng.below(3), _ => ["oil", "seeds", "Lentil", "é"][rng.below(4)]).join("")
  advice = "; a group of crops must be written out crop by crop"
  crops = each("{name}", "oats; {name}", "{name}; oats; wheat")
  expect refusal(() => load_adding(:labels, "Lingerol,{crops},any,1,0"))
    .ends_with("\"{name}\" in names.csv{advice}")

  for (sheet, row) in [
    (Sheet.labels, "{name},oats,any,1,0"),
    (Sheet.labels, "Lingerol,oats,{name},1,0"),
    (Sheet.plan, "2027-05-01,Long Acre,{name}"),
  ] {
    expect refusal(() => load_adding(sheet, row)).ends_with("\"{name}\" in names.csv")
  }
}
