// Which sowings pass, and what the others still need.
import server/scenarios { CommandResult }
import ../folder { Folder, example, three_crops }
import ../main { run }

test "the days and rain that the report asks for are just enough" with scenarios {
  just_short = Folder {
    ..example,
    rain: example.rain + "2027-01-01,61.799",
    plan: "date,field,crop\n2027-06-10,Home Block,canola",
  }

  expect run(just_short).stdout.contains("needs 1 more day and 0.001 mm more rain\n")

  just_enough = Folder {
    ..example,
    rain: example.rain + "2027-01-01,61.8",
    plan: "date,field,crop\n2027-06-11,Home Block,canola",
  }

  stdout = "ok     2027-06-11  canola in Home Block\n\n1 sowing checked: 0 risky, 1 ok.\n"
  expect run(just_enough) == CommandResult { stdout }
}

test "a wait that outlasts the calendar is risky" with scenarios {
  farm = Folder {
    ..example,
    labels: example.labels + "Quickfade,oats,any,9223372036854775807,9000000000000000",
    plan: "date,field,crop\n2099-12-31,Ridge West,oats",
  }

  outcome = run(farm)
  expect outcome.exit_code == 1 and outcome.stdout.contains("needs a date after the year 9999 and")
}

test "an empty plan says so" with scenarios {
  farm = Folder { ..example, plan: "date,field,crop\n" }
  expect run(farm) == CommandResult { stdout: "The plan has no sowings.\n" }
}

test "29 February can end a wait's months, and its rain counts" with scenarios {
  farm = Folder {
    names: three_crops,
    fields: "field,soil\nCreek,clay\nHouse,clay\n",
    labels: """
      product,crop,soil,months,rain_mm
      Lingerol,other,any,6,0
      Duramet,other,any,0,0.254

      """,
    treatments: "date,field,product\n2027-08-31,Creek,Lingerol\n2028-02-28,House,Duramet\n",
    rain: "date,mm\n2028-02-28,30\n2028-02-29,0.254\n",
    plan: """
      date,field,crop
      2028-02-28,Creek,canola
      2028-02-29,Creek,canola
      2028-02-28,House,canola
      2028-03-01,House,canola

      """,
  }

  stdout = """
    RISKY  2028-02-28  canola in Creek: needs 1 more day
      Lingerol, applied to Creek on 2027-08-31 (treatments.csv line 2)
        the label asks for 6 months and 0 mm (labels.csv line 2)
          1 day short: the months end on 2028-02-29
    ok     2028-02-29  canola in Creek
    RISKY  2028-02-28  canola in House: needs 0.254 mm more rain
      Duramet, applied to House on 2028-02-28 (treatments.csv line 3)
        the label asks for 0 months and 0.254 mm (labels.csv line 3)
          0.254 mm short: 0 mm counted
    ok     2028-03-01  canola in House

    4 sowings checked: 2 risky, 2 ok.

    """
  expect run(farm) == CommandResult { exit_code: 1, stdout }
}
