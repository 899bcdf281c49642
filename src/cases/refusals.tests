// Which records get a report, and what the command says of those that don't.
import server/scenarios { CommandResult }
import ../folder {
  Folder, creek_and_house, creek_treated_on_11_june, example, five_crops, four_years_of_rain,
  lingerol_label, split_ridge,
}
import ../main { run }

test "notes, empty columns and quoted cells on one line get a report" with scenarios {
  farm = Folder {
    names: five_crops,
    fields: creek_and_house,
    labels: """
      notes,product,crop,soil,months,rain_mm
      ,Lingerol,wheat,any,0,0
      page 4,Lingerol,canola,any,0,50

      """,
    treatments: """
      date,field,product,rate,weeds
      2026-06-20,Creek,Lingerol,2,"kochia, thistle, dock, brome"

      """,
    rain: "date,mm,Notes,\n2026-06-22,60,\"storm, some hail\",\n",
    plan: "date,field,crop\n2026-07-10,Creek,canola",
  }

  stdout = "ok     2026-07-10  canola in Creek\n\n1 sowing checked: 0 risky, 1 ok.\n"
  expect run(farm) == CommandResult { stdout }
}

test "a mistake in the records gives no verdict on any sowing" with scenarios {
  farm = Folder {
    ..example,
    plan: "date,field,crop\n2027-05-10,Ridge West,wheat\n2027-05-10,Ridge East,lentil",
  }

  stderr = "too-soon-to-sow: plan.csv line 3: there's no crop called \"lentil\" in names.csv\n"
  expect run(farm) == CommandResult { exit_code: 2, stderr }
}

test "a label's group of crops is refused with the advice to write it out" with scenarios {
  farm = Folder {
    names: five_crops,
    fields: creek_and_house,
    labels: lingerol_label + "Lingerol,oilseeds,any,18,0\n",
    treatments: creek_treated_on_11_june,
    rain: four_years_of_rain,
    plan: "date,field,crop\n2026-07-10,Creek,canola",
  }

  stderr = `too-soon-to-sow: labels.csv line 5: there's no crop called "oilseeds" in names.csv; `
    + "a group of crops must be written out crop by crop\n"
  expect run(farm) == CommandResult { exit_code: 2, stderr }
}

test "a treatment in the year 0026 doesn't pass for an old one" with scenarios {
  farm = Folder {
    ..example,
    labels: "product,crop,soil,months,rain_mm\nLingerol,other,any,9,150\nDuramet,other,any,0,0",
    treatments: example.treatments + "0026-10-20,Long Acre,Lingerol",
    plan: "date,field,crop\n2027-04-20,Long Acre,canola",
  }

  outcome = run(farm)
  expect outcome.stdout == "" and outcome.exit_code == 2
  expect outcome.stderr.contains(`treatments.csv line 7: date is "0026-10-20"`)
}

test "a label's wait in days isn't passed over" with scenarios {
  farm = Folder {
    names: five_crops,
    fields: creek_and_house,
    labels: "product,crop,soil,months,days,rain_mm\nLingerol,canola,any,0,400,0\n",
    treatments: creek_treated_on_11_june,
    rain: four_years_of_rain,
    plan: "date,field,crop\n2026-07-10,Creek,canola",
  }

  stderr = `too-soon-to-sow: labels.csv line 1: the column "days" wouldn't be checked; `
    + "this file takes only product,crop,soil,months,rain_mm,notes\n"
  expect run(farm) == CommandResult { exit_code: 2, stderr }
}

test "a tank mix's second product isn't passed over" with scenarios {
  farm = Folder {
    ..example,
    treatments: "date,field,product,Product 2\n2026-07-20,Ridge East,Quickfade,Duramet\n",
    plan: "date,field,crop\n2027-05-10,Ridge East,lentils",
  }

  stderr = `too-soon-to-sow: treatments.csv line 1: the column "Product 2" wouldn't be checked; `
    + "give each of its values a row of its own, under \"product\", and remove the column\n"
  expect run(farm) == CommandResult { exit_code: 2, stderr }
}

test "two ditto marks don't hide the treatment between them" with scenarios {
  farm = Folder {
    ..example,
    treatments: """
      date,field,product,rate,notes
      2026-02-10,Ridge,Quickfade,2,"
      2026-06-11,Creek,Lingerol,"

      """,
    plan: "date,field,crop\n2027-04-20,Home Block,canola",
  }

  stderr = "too-soon-to-sow: treatments.csv line 2: a cell in this row holds a line break; "
    + "keep each cell on one line, and remove any stray quotes, such as ditto marks\n"
  expect run(farm) == CommandResult { exit_code: 2, stderr }
}

test "a station's code is refused even if no sowing needs rain" with scenarios {
  farm = split_ridge("2027-04-20,West,lentils\n", readings: "2026-07-01,999.9\n")
  stderr = `too-soon-to-sow: rain.csv line 2: mm is "999.9", but should be `
    + "0 to 998.999 with up to 3 decimal places, or empty if it's missing\n"
  expect run(farm) == CommandResult { exit_code: 2, stderr }
}
