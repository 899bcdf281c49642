// Readings that cover several days, by the days column of rain.csv.
import server/scenarios { CommandResult }
import ../folder { Folder, creek_and_house, five_crops }
import ../main { run }

// A farm whose canola needs 50 mm after Lingerol on 20 June 2026.
fn needing_50_mm(rain: Str, sowings: Str) -> Folder {
  Folder {
    names: "kind,name\nsoil,clay\ncrop,wheat; canola\nproduct,Lingerol\n",
    fields: "field,soil\nCreek,clay\n",
    labels: "product,crop,soil,months,rain_mm\nLingerol,wheat,any,0,0\nLingerol,other,any,0,50\n",
    treatments: "date,field,product\n2026-06-20,Creek,Lingerol",
    rain,
    plan: "date,field,crop\n{sowings}",
  }
}

test "the days that a total covers aren't missing" with scenarios {
  rain = "date,mm,days\n2026-07-02,5,\n2026-07-06,18,4\n2026-07-07,0,1"
  stdout = """
    RISKY  2026-07-10  canola in Creek: needs 27 mm more rain
      Lingerol, applied to Creek on 2026-06-20 (treatments.csv line 2)
        the label asks for 0 months and 50 mm (labels.csv line 3)
          27 mm short: 23 mm counted, 11 readings missing, 2 days not yet recorded

    1 sowing checked: 1 risky, 0 ok.

    """
  farm = needing_50_mm(rain, "2026-07-10,Creek,canola")
  expect run(farm) == CommandResult { exit_code: 1, stdout }
}

test "a total's other days may have empty rows, which cover no days themselves" with scenarios {
  rain = """
    date,mm,Days
    2026-07-06,30,4
    2026-07-03,,
    2026-07-04,,
    2026-07-05,,
    2026-07-02,10,3
    2026-07-09,,5
    2026-07-08,2.5,
    """
  stdout = """
    RISKY  2026-07-10  canola in Creek: needs 7.5 mm more rain
      Lingerol, applied to Creek on 2026-06-20 (treatments.csv line 2)
        the label asks for 0 months and 50 mm (labels.csv line 3)
          7.5 mm short: 42.5 mm counted, 10 readings missing, 1 day not yet recorded

    1 sowing checked: 1 risky, 0 ok.

    """
  farm = needing_50_mm(rain, "2026-07-10,Creek,canola")
  expect run(farm) == CommandResult { exit_code: 1, stdout }
}

test "a total that's read on the sowing day doesn't help that sowing" with scenarios {
  rain = "date,mm,days\n2026-07-01,20,\n2026-07-10,30,3"
  stdout = """
    RISKY  2026-07-10  canola in Creek: needs 30 mm more rain
      Lingerol, applied to Creek on 2026-06-20 (treatments.csv line 2)
        the label asks for 0 months and 50 mm (labels.csv line 3)
          30 mm short: 20 mm counted, 16 readings missing
    ok     2026-07-11  canola in Creek

    2 sowings checked: 1 risky, 1 ok.

    """
  farm = needing_50_mm(rain, "2026-07-10,Creek,canola\n2026-07-11,Creek,canola")
  expect run(farm) == CommandResult { exit_code: 1, stdout }
}

test "a total that begins the day after a treatment counts in full" with scenarios {
  stdout = "ok     2026-06-24  canola in Creek\n\n1 sowing checked: 0 risky, 1 ok.\n"
  rain = "date,mm,days\n2026-06-23,50,3"
  farm = needing_50_mm(rain, "2026-06-24,Creek,canola")
  expect run(farm) == CommandResult { stdout }
}

test "a total that may hold rain from before a treatment doesn't pass a sowing" with scenarios {
  stdout = """
    RISKY  2026-06-24  canola in Creek: needs 50 mm more rain
      Lingerol, applied to Creek on 2026-06-20 (treatments.csv line 2)
        the label asks for 0 months and 50 mm (labels.csv line 3)
          50 mm short: 0 mm counted, 60 mm left out (the total read on 2026-06-23 includes the day of treatment)

    1 sowing checked: 1 risky, 0 ok.

    """
  plan = "2026-06-24,Creek,canola"
  rain = "date,mm,days\n2026-06-23,60,{each(4, 5, 31)}"
  farm = needing_50_mm(rain, plan)
  expect run(farm) == CommandResult { exit_code: 1, stdout }
}

test "a total that's left out is shown on each line of its own treatment" with scenarios {
  farm = Folder {
    names: five_crops,
    fields: creek_and_house,
    labels: "product,crop,soil,months,rain_mm\nLingerol,canola,any,0,50\nLingerol,canola,sand,0,80\n",
    treatments: "date,field,product\n2026-06-19,Creek,Lingerol\n2026-06-20,Creek,Lingerol",
    rain: "date,mm,days\n2026-06-24,40.5,5\n2026-07-01,12,\n",
    plan: "date,field,crop\n2026-07-10,Creek,canola",
  }

  stdout = """
    RISKY  2026-07-10  canola in Creek: needs 68 mm more rain
      Lingerol, applied to Creek on 2026-06-19 (treatments.csv line 2)
        the label asks for 0 months and 80 mm (labels.csv line 3)
          27.5 mm short: 52.5 mm counted, 6 readings missing, 8 days not yet recorded
      Lingerol, applied to Creek on 2026-06-20 (treatments.csv line 3)
        the label asks for 0 months and 50 mm (labels.csv line 2)
          38 mm short: 12 mm counted, 40.5 mm left out (the total read on 2026-06-24 includes the day of treatment), 6 readings missing, 8 days not yet recorded
        the label asks for 0 months and 80 mm (labels.csv line 3)
          68 mm short: 12 mm counted, 40.5 mm left out (the total read on 2026-06-24 includes the day of treatment), 6 readings missing, 8 days not yet recorded

    1 sowing checked: 1 risky, 0 ok.

    """
  expect run(farm) == CommandResult { exit_code: 1, stdout }
}

test "no total is shown if it's 0 mm, or read on the day of treatment or sowing" with scenarios {
  farm = Folder {
    names: five_crops,
    fields: "field,soil\nCreek,sand\nHouse,sand\nRidge,sand\n",
    labels: "product,crop,soil,months,rain_mm\nLingerol,wheat,any,0,0\nLingerol,canola,any,0,50\n",
    treatments: """
      date,field,product
      2026-06-20,Creek,Lingerol
      2026-06-25,House,Lingerol
      2026-07-05,Ridge,Lingerol
      """,
    rain: "date,mm,days\n2026-06-20,30,3\n2026-06-27,0,7\n2026-07-10,20,13\n",
    plan: """
      date,field,crop
      2026-07-10,Creek,canola
      2026-07-10,House,canola
      2026-07-10,Ridge,canola
      2026-07-11,Ridge,canola
      """,
  }

  stdout = """
    RISKY  2026-07-10  canola in Creek: needs 50 mm more rain
      Lingerol, applied to Creek on 2026-06-20 (treatments.csv line 2)
        the label asks for 0 months and 50 mm (labels.csv line 3)
          50 mm short: 0 mm counted
    RISKY  2026-07-10  canola in House: needs 50 mm more rain
      Lingerol, applied to House on 2026-06-25 (treatments.csv line 3)
        the label asks for 0 months and 50 mm (labels.csv line 3)
          50 mm short: 0 mm counted
    RISKY  2026-07-10  canola in Ridge: needs 50 mm more rain
      Lingerol, applied to Ridge on 2026-07-05 (treatments.csv line 4)
        the label asks for 0 months and 50 mm (labels.csv line 3)
          50 mm short: 0 mm counted
    RISKY  2026-07-11  canola in Ridge: needs 50 mm more rain
      Lingerol, applied to Ridge on 2026-07-05 (treatments.csv line 4)
        the label asks for 0 months and 50 mm (labels.csv line 3)
          50 mm short: 0 mm counted, 20 mm left out (the total read on 2026-07-10 includes the day of treatment)

    4 sowings checked: 4 risky, 0 ok.

    """
  expect run(farm) == CommandResult { exit_code: 1, stdout }
}

test "the outlook's past years begin on the first day that a total covers" with scenarios {
  rain = """
    date,mm,days
    2025-01-12,4,5
    2025-04-22,30,7
    2026-03-31,25,31
    2026-07-06,28,4
    2027-01-07,0,2
    """
  stdout = """
    RISKY  2027-04-20  canola in Creek: needs 22 mm more rain
      Lingerol, applied to Creek on 2026-06-20 (treatments.csv line 2)
        the label asks for 0 months and 50 mm (labels.csv line 3)
          22 mm short: 28 mm counted, 195 readings missing, 102 days not yet recorded
      outlook: the wait would be over by 2027-04-20 in 1 of 2 past years
      outlook: the wait would be over by 2027-04-23 in 2 of 2 past years
      could sow instead: wheat

    1 sowing checked: 1 risky, 0 ok.
    The outlook fills the days from 2027-01-08 with the rain of 2 past years, 681 readings missing.

    """
  farm = needing_50_mm(rain, "2027-04-20,Creek,canola")
  expect run(farm, ". --advice") == CommandResult { exit_code: 1, stdout }
}

test "a day that's covered twice, or a wrong number of days, gives no report" with scenarios {
  already = "is already covered by the reading on line 2"
  should = "but should be a whole number from 1 to 31, or empty for 1"
  (rows, message) = each(
    ("2026-07-03,0,\n2026-07-06,60,4", "line 3: 2026-07-03 {already}"),
    ("2026-07-08,30,3\n2026-07-06,30,4", "line 3: 2026-07-06 {already}"),
    ("2026-07-06,60,0", "line 2: days is \"0\", {should}"),
    ("2026-08-31,60,32", "line 2: days is \"32\", {should}"),
  )
  refused = CommandResult { exit_code: 2, stderr: "too-soon-to-sow: rain.csv {message}\n" }
  farm = needing_50_mm("date,mm,days\n{rows}", "2026-07-10,Creek,canola")
  expect run(farm) == refused
}

test "a total under a misspelled days heading doesn't pass for one day's rain" with scenarios {
  stderr = `too-soon-to-sow: rain.csv line 1: the column "days covered" wouldn't be checked; `
    + "this file takes only date,mm,days,notes\n"
  rain = "date,mm,days covered\n2026-06-22,60,5\n"
  farm = needing_50_mm(rain, "2026-07-10,Creek,canola")
  expect run(farm) == CommandResult { exit_code: 2, stderr }
}
