import random
import ./helpers { day, example_text, refusal }

// Loads the example farm with more rows at the end of one sheet.
pub fn load_adding(changed: Sheet, rows: Str) -> Records {
  load(each => example_text(each.file_name()) + if each == changed { rows } else { "" })
}

// Loads the example farm with other text in place of one sheet's. Its years of rain are left out,
// since no other sheet depends on them, and reading them makes the generated tests slow.
pub fn load_replacing(changed: Sheet, text: Str) -> Records {
  load(each => match each {
    _ if each == changed => text
    :rain => "date,mm"
    else => example_text(each.file_name())
  })
}

test "names match whatever their case, and keep their declared spelling" {
  sowing = load_adding(:plan, "2027-05-01, home block ,WHEAT").plan[4]
  expect sowing.field == "Home Block" and sowing.crop == "wheat"
}

test "a misspelled name is refused wherever it is" {
  expect refusal(() => load_adding(:fields, "Flat,snad"))
    == `fields.csv line 9: there's no soil called "snad" in names.csv`
  expect refusal(() => load_adding(:changes, "2027-01-01,Long Acre,Flat"))
    == `changes.csv line 4: there's no field called "Flat" in fields.csv`
  expect refusal(() => load_adding(:changes, "2027-01-01,Flat,Creek"))
    .contains(`no field called "Flat"`)
  expect refusal(() => load_adding(:labels, "Lingeroll,oats,sand,1,0"))
    .contains(`no product called "Lingeroll"`)
  expect refusal(() => load_adding(:labels, "Lingerol,lentil,sand,1,0"))
    .contains(`no crop called "lentil"`)
  expect refusal(() => load_adding(:labels, "Lingerol,oats,sandy,1,0"))
    .contains(`no soil called "sandy"`)
  expect refusal(() => load_adding(:treatments, "2026-01-01,Creak,Duramet"))
    .contains(`no field called "Creak"`)
  expect refusal(() => load_adding(:treatments, "2026-01-01,Creek,wheat"))
    .contains(`no product called "wheat"`)
  expect refusal(() => load_adding(:plan, "2027-05-01,Longacre,oats"))
    .contains(`no field called "Longacre"`)
  expect refusal(() => load_adding(:plan, "2027-05-01,Long Acre,lentil"))
    .contains(`no crop called "lentil"`)
}

test "every unknown crop of a label gets the advice on groups, and no other name does" (seed: u64) {
  var rng = random.new(seed)
  name =
    List.filled_by(1 + rng.below(3), _ => ["oil", "seeds", "Lentil", "é"][rng.below(4)]).join("")
  advice = "; a group of crops must be written out crop by crop"
  crops = each("{name}", "oats; {name}", "{name}; oats; wheat")
  expect refusal(() => load_adding(:labels, "Lingerol,{crops},any,1,0"))
    .ends_with("\"{name}\" in names.csv{advice}")

  for (sheet, row) in [
    (Sheet.labels, "{name},oats,any,1,0"),
    (Sheet.labels, "Lingerol,oats,{name},1,0"),
    (Sheet.plan, "2027-05-01,Long Acre,{name}"),
  ] {
    expect refusal(() => load_adding(sheet, row)).ends_with("\"{name}\" in names.csv")
  }
}

test "a name is declared once, and can't be one of the labels' own words" {
  expect refusal(() => load_adding(:fields, "CREEK,clay"))
    == `fields.csv line 9: "CREEK" is listed twice`
  expect refusal(() => load_adding(:names, "crop,Oats"))
    == `names.csv line 5: "Oats" is listed twice`
  expect refusal(
    () => load_adding(:names, each("crop,Other", "crop,any", "soil,any", "soil,other"))
  ).contains("its own meaning")
  expect refusal(() => load_adding(:names, each("field,Flat", "weed,ryegrass")))
    .ends_with("soil, crop or product")
}

test "a record can't name a field before it's made or after it ends" {
  expect refusal(() => load_adding(:treatments, "2026-12-16,Creek,Duramet"))
    == "treatments.csv line 7: Creek isn't a field on 2026-12-16, according to changes.csv"
  expect refusal(() => load_adding(:treatments, "2026-12-14,Home Block,Duramet"))
    .contains("isn't a field on")
  expect refusal(() => load_adding(:plan, "2027-05-01,Ridge,oats")).contains("isn't a field on")
}

test "a treatment, a change or a sowing is refused if either digit of its century is wrong" {
  (changed, cells) = each(
    (Sheet.treatments, "Long Acre,Duramet"),
    (Sheet.changes, "Long Acre,Long Acre"),
    (Sheet.plan, "Long Acre,oats"),
  )
  for year in [1900, 2099] {
    expect refusal(() => load_adding(changed, "{year}-01-01,{cells}")) == "accepted"
  }

  var mistyped: List<Text> = ["1899", "2100", "0226"]
  for digit in 0..=9 { mistyped += ["{digit}026", "2{digit}26"] }
  for year in mistyped.filter(typed => typed != "2026") {
    expect refusal(() => load_adding(changed, "{year}-01-01,{cells}"))
      .ends_with("in the years 1900 to 2099")
  }
}

test "a weather station's record may go back further than any treatment" {
  expect refusal(() => load_adding(:rain, "1889-01-01,2")) == "accepted"
}

test "a history that can't be followed is explained" {
  expect refusal(() => load_adding(:fields, "Flat,"))
    .starts_with("fields.csv line 9: Flat needs a soil")
  expect refusal(() => load_adding(:changes, "2026-12-15,Home Block,Ridge"))
    .starts_with("changes.csv line 4: Home Block changes twice")
  expect refusal(() => load_adding(:changes, "2027-01-01,Creek,Ridge")).contains("Creek was ended")
  expect refusal(() => load_adding(:changes, "2027-01-01,Long Acre,Home Block"))
    .contains("Home Block is already")
}

test "a condition needs both of its numbers" {
  expect refusal(() => load_adding(:labels, "Duramet,oats,any,{each("-1", "1.5", "ten")},0"))
    .contains("months is")
  expect refusal(() => load_adding(:labels, "Duramet,oats,any,1,{each("-1", "0.0001", "5in")}"))
    .contains("rain_mm is")
  expect refusal(() => load_adding(:labels, each("Duramet,oats,any,,0", "Duramet,oats,any,1,")))
    .ends_with("is empty")
}

test "rain may be out of order, and an empty cell is no reading" {
  record = load_adding(:rain, "2020-01-03,2\n2020-01-02,\n2020-01-01,0.5").farm.rain
  expect record.rain_between(day("2019-12-31"), day("2020-01-04")) == 2.5
  expect record.unread_between(day("2019-12-31"), day("2020-01-04")).missing == 1
}

test "a code for a missing reading isn't taken for rain" {
  code = each("999", "999.9", "9999", "-9999", "-1", "NA", "NaN", "inf", "T")
  expect refusal(() => load_adding(:rain, "2020-01-01,{code}"))
    .ends_with("or empty if it's missing")
}

test "a day's rain can't be entered twice" {
  expect refusal(() => load_adding(:rain, "2026-06-01,{each("0", "5", "")}"))
    == "rain.csv line 1463: 2026-06-01 is already on line 1310"
}

fn read_gauge(rows: Str) -> RainRecord { read_rain(Sheet.rain.rows("date,mm,days\n{rows}")) }

test "days is a whole number from 1 to 31, even in a row with no reading" {
  amount = each("18", "")
  for days in ["", "1", "31"] {
    expect refusal(() => read_gauge("2026-07-06,{amount},{days}")) == "accepted"
  }

  for days in ["0", "32", "-1", "1.5", "4.0", "four", "99999999999999999999"] {
    expect refusal(() => read_gauge("2026-07-06,{amount},{days}"))
      == "rain.csv line 2: days is \"{days}\", but should be "
        + "a whole number from 1 to 31, or empty for 1"
  }
}

test "a total has the same limits as a day's rain" {
  expect refusal(() => read_gauge("2026-07-06,998.999,31")) == "accepted"
  expect refusal(() => read_gauge("2026-07-06,{each("999", "-1")},31"))
    .ends_with("or empty if it's missing")
}

test "two readings are refused exactly when they share a day, in either order" {
  month = each("2026-07", "0000-01", "9999-12")
  (first_end, first_days) = (each(1..=4), each(1..=4))
  (second_end, second_days) = (each(1..=4), each(1..=4))
  outcome = refusal(
    () => read_gauge("{month}-0{first_end},0,{first_days}\n{month}-0{second_end},0,{second_days}")
  )
  common = min(first_end, second_end)
  if common <= max(first_end - first_days, second_end - second_days) {
    expect outcome == "accepted"
  } else {
    how = if first_end == second_end { "on" } else { "covered by the reading on" }
    expect outcome == "rain.csv line 3: {month}-0{common} is already {how} line 2"
  }
}

test "a row with no reading covers no days, but its date is still given only once" {
  expect refusal(() => read_gauge("2026-07-05,,\n2026-07-06,18,4\n2026-07-04,,2\n2026-07-07,,31"))
    == "accepted"
  expect refusal(() => read_gauge("2026-07-06,,\n2026-07-06,18,4"))
    == "rain.csv line 3: 2026-07-06 is already on line 2"
}

test "a shared day is reported ahead of a later mistake" {
  expect refusal(() => read_gauge("2026-07-31,9,31\n2026-08-01,0,\n2026-07-01,0,\n2026-08-02,x,"))
    == "rain.csv line 4: 2026-07-01 is already covered by the reading on line 2"
}
