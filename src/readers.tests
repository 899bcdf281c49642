import ./helpers { load_adding, refusal }
import ./sheet { Sheet }

test "a record can't name a field before it's made or after it ends" {
  expect refusal(() => load_adding(:treatments, "2026-12-16,Creek,Duramet"))
    == "treatments.csv line 7: Creek isn't a field on 2026-12-16, according to changes.csv"
  expect refusal(() => load_adding(:treatments, "2026-12-14,Home Block,Duramet"))
    .contains("isn't a field on")
  expect refusal(() => load_adding(:plan, "2027-05-01,Ridge,oats")).contains("isn't a field on")
}

test "a treatment, a change or a sowing is refused if either digit of its century is wrong" {
  (changed, cells) = each(
    (Sheet.treatments, "Long Acre,Duramet"),
    (Sheet.changes, "Long Acre,Long Acre"),
    (Sheet.plan, "Long Acre,oats"),
  )
  for year in [1900, 2099] {
    expect refusal(() => load_adding(changed, "{year}-01-01,{cells}")) == "accepted"
  }

  var mistyped: List<Text> = ["1899", "2100", "0226"]
  for digit in 0..=9 { mistyped += ["{digit}026", "2{digit}26"] }
  for year in mistyped.filter(typed => typed != "2026") {
    expect refusal(() => load_adding(changed, "{year}-01-01,{cells}"))
      .ends_with("in the years 1900 to 2099")
  }
}

test "a history that can't be followed is explained" {
  expect refusal(() => load_adding(:fields, "Flat,"))
    .starts_with("fields.csv line 9: Flat needs a soil")
  expect refusal(() => load_adding(:changes, "2026-12-15,Home Block,Ridge"))
    .starts_with("changes.csv line 4: Home Block changes twice")
  expect refusal(() => load_adding(:changes, "2027-01-01,Creek,Ridge")).contains("Creek was ended")
  expect refusal(() => load_adding(:changes, "2027-01-01,Long Acre,Home Block"))
    .contains("Home Block is already")
}

test "a condition needs both of its numbers" {
  expect refusal(() => load_adding(:labels, "Duramet,oats,any,{each("-1", "1.5", "ten")},0"))
    .contains("months is")
  expect refusal(() => load_adding(:labels, "Duramet,oats,any,1,{each("-1", "0.0001", "5in")}"))
    .contains("rain_mm is")
  expect refusal(() => load_adding(:labels, each("Duramet,oats,any,,0", "Duramet,oats,any,1,")))
    .ends_with("is empty")
}
