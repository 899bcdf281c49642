// What --advice adds to the report: the outlook, the other crops and the last line.
import server/scenarios { CommandResult }
import ../folder {
  Folder, creek_and_house, creek_treated_on_11_june, five_crops, four_years_of_rain, lingerol_label,
  split_ridge, three_crops,
}
import ../helpers { day }
import ../main { run }

fn advise(farm: Folder) -> CommandResult { run(farm, each(". --advice", "--advice .")) }

test "advice adds an outlook, other crops and a last line to the report" with scenarios {
  farm = Folder {
    names: five_crops,
    fields: creek_and_house,
    labels: lingerol_label,
    treatments: creek_treated_on_11_june,
    rain: four_years_of_rain,
    plan: "date,field,crop\n2027-04-20,Creek,canola\n2027-04-20,House,canola",
  }

  stdout = """
    RISKY  2027-04-20  canola in Creek: needs 40 mm more rain
      Lingerol, applied to Creek on 2026-06-11 (treatments.csv line 2)
        the label asks for 9 months and 100 mm (labels.csv line 2)
          40 mm short: 60 mm counted, 208 readings missing, 102 days not yet recorded
      outlook: the wait would be over by 2027-04-20 in 1 of 4 past years
      outlook: the wait would be over by 2027-04-21 in 2 of 4 past years
      outlook: the wait would be over by 2027-06-16 in 4 of 4 past years
      could sow instead: wheat; Barley
    ok     2027-04-20  canola in House

    2 sowings checked: 1 risky, 1 ok.
    The outlook fills the days from 2027-01-08 with the rain of 4 past years, 1,453 readings missing.

    """
  expect advise(farm) == CommandResult { exit_code: 1, stdout }

  plain =
    stdout.lines().filter(line => not line.contains("outlook") and not line.contains("instead"))
  expect run(farm) == CommandResult { exit_code: 1, stdout: plain.join("\n") + "\n" }
}

test "advice offers other crops, in the order and spelling of names.csv" with scenarios {
  farm = Folder {
    names: five_crops,
    fields: creek_and_house,
    labels: lingerol_label,
    treatments: """
      date,field,product
      2026-06-11,Creek,Lingerol
      2026-06-11,House,Lingerol
      2026-08-01,House,Duramet
      """,
    rain: four_years_of_rain,
    plan: "date,field,crop\n2027-04-20,Creek,lentils\n2027-04-20,House,canola",
  }

  stdout = """
    RISKY  2027-04-20  lentils in Creek: needs 52 more days
      Lingerol, applied to Creek on 2026-06-11 (treatments.csv line 2)
        the label asks for 12 months and 0 mm (labels.csv line 4)
          52 days short: the months end on 2027-06-11
      could sow instead: wheat; Barley
    RISKY  2027-04-20  canola in House: needs 40 mm more rain and a missing label condition
      Lingerol, applied to House on 2026-06-11 (treatments.csv line 3)
        the label asks for 9 months and 100 mm (labels.csv line 2)
          40 mm short: 60 mm counted, 208 readings missing, 102 days not yet recorded
      Duramet, applied to House on 2026-08-01 (treatments.csv line 4)
        labels.csv has no condition for canola on clay, so the wait is unknown
      no other crop passes here on that date

    2 sowings checked: 2 risky, 0 ok.

    """
  expect advise(farm) == CommandResult { exit_code: 1, stdout }
}

test "advice goes by every condition that a joined field inherits" with scenarios {
  duramet_label = "Duramet,canola,clay,9,20\nDuramet,wheat,any,0,0\nDuramet,Barley,any,0,5\n"
  farm = Folder {
    names: five_crops,
    fields: "field,soil\nCreek,sand\nHouse,clay\nHome,\n",
    changes: "date,from,to\n2026-12-15,Creek; House,Home\n",
    labels: lingerol_label + duramet_label,
    treatments: "date,field,product\n2026-06-11,Creek,Lingerol\n2026-08-01,House,Duramet",
    rain: four_years_of_rain,
    plan: "date,field,crop\n2027-04-20,Home,canola",
  }

  stdout = """
    RISKY  2027-04-20  canola in Home: needs 11 more days and 40 mm more rain
      Lingerol, applied to Creek on 2026-06-11 (treatments.csv line 2)
        the label asks for 9 months and 100 mm (labels.csv line 2)
          40 mm short: 60 mm counted, 208 readings missing, 102 days not yet recorded
      Duramet, applied to House on 2026-08-01 (treatments.csv line 3)
        the label asks for 9 months and 20 mm (labels.csv line 5)
          11 days short: the months end on 2027-05-01
          20 mm short: 0 mm counted, 158 readings missing, 102 days not yet recorded
      outlook: the wait would be over by 2027-04-20 in 0 of 4 past years
      outlook: the wait would be over by 2027-05-01 in 2 of 4 past years
      outlook: the wait would be over by 2027-06-16 in 4 of 4 past years
      could sow instead: wheat

    1 sowing checked: 1 risky, 0 ok.
    The outlook fills the days from 2027-01-08 with the rain of 4 past years, 1,453 readings missing.

    """
  expect advise(farm) == CommandResult { exit_code: 1, stdout }
}

test "a crop is offered only once it passes on each soil of a joined field" with scenarios {
  farm = Folder {
    names: three_crops,
    fields: "field,soil\nCreek,clay\nHouse,sand\nBlock,\n",
    changes: "date,from,to\n2026-12-15,Creek; House,Block\n",
    labels: """
      product,crop,soil,months,rain_mm
      Lingerol,canola,sand,10,0
      Lingerol,lentils,sand,24,0
      Lingerol,lentils,clay,6,0
      Lingerol,other,any,0,0

      """,
    treatments: "date,field,product\n2025-06-11,House,Lingerol\n2026-06-11,Creek,Lingerol\n",
    plan: "date,field,crop\n2027-04-20,Block,canola\n2027-06-11,Block,canola\n",
  }

  stdout = """
    RISKY  2027-04-20  canola in Block: needs a missing label condition
      Lingerol, applied to Creek on 2026-06-11 (treatments.csv line 3)
        labels.csv has no condition for canola on clay, so the wait is unknown
      could sow instead: wheat
    RISKY  2027-06-11  canola in Block: needs a missing label condition
      Lingerol, applied to Creek on 2026-06-11 (treatments.csv line 3)
        labels.csv has no condition for canola on clay, so the wait is unknown
      could sow instead: wheat; lentils

    2 sowings checked: 2 risky, 0 ok.

    """
  expect advise(farm) == CommandResult { exit_code: 1, stdout }
}

test "less than a year of rain gives no outlook" with scenarios {
  farm = Folder {
    names: five_crops,
    fields: creek_and_house,
    labels: lingerol_label,
    treatments: creek_treated_on_11_june,
    rain: "date,mm\n2026-01-09,0\n2026-03-10,40\n2026-07-01,60\n2027-01-07,0",
    plan: "date,field,crop\n2027-04-20,Creek,canola",
  }

  stdout = """
    RISKY  2027-04-20  canola in Creek: needs 40 mm more rain
      Lingerol, applied to Creek on 2026-06-11 (treatments.csv line 2)
        the label asks for 9 months and 100 mm (labels.csv line 2)
          40 mm short: 60 mm counted, 208 readings missing, 102 days not yet recorded
      could sow instead: wheat; Barley

    1 sowing checked: 1 risky, 0 ok.
    No outlook: rain.csv covers less than a year.

    """
  expect advise(farm) == CommandResult { exit_code: 1, stdout }
}

test "the outlook runs on through later years, and \"check again\" stays last" with scenarios {
  farm = Folder {
    names: five_crops,
    fields: creek_and_house,
    labels: lingerol_label,
    treatments: "date,field,product\n2027-03-10,Creek,Lingerol\n2028-05-01,Creek,Lingerol",
    rain: """
      date,mm
      2022-06-01,200
      2023-05-01,100
      2025-03-10,50
      2025-07-01,40
      2026-03-10,30
      2026-07-01,60
      2027-01-07,0
      """,
    plan: "date,field,crop\n2028-04-20,Creek,canola",
  }

  stdout = """
    RISKY  2028-04-20  canola in Creek: needs 100 mm more rain
      Lingerol, applied to Creek on 2027-03-10 (treatments.csv line 2)
        the label asks for 9 months and 100 mm (labels.csv line 2)
          100 mm short: 0 mm counted, 406 days not yet recorded
      outlook: the wait would be over by 2028-04-20 in 1 of 3 past years
      outlook: the wait would be over by 2028-07-01 in 2 of 3 past years
      could sow instead: wheat; Barley; lentils
      this ground has a later treatment or change, so check again with the new date

    1 sowing checked: 1 risky, 0 ok.
    The outlook fills the days from 2027-01-08 with the rain of 3 past years, 1,089 readings missing.

    """
  expect advise(farm) == CommandResult { exit_code: 1, stdout }
}

test "the outlook counts real rain that fell after the planned date" with scenarios {
  farm = Folder {
    names: five_crops,
    fields: creek_and_house,
    labels: lingerol_label,
    treatments: creek_treated_on_11_june,
    rain: "date,mm\n2026-04-26,0\n2026-05-03,25\n2026-07-01,60\n2027-04-22,15\n2027-04-25,0",
    plan: "date,field,crop\n2027-04-20,Creek,canola",
  }

  stdout = """
    RISKY  2027-04-20  canola in Creek: needs 40 mm more rain
      Lingerol, applied to Creek on 2026-06-11 (treatments.csv line 2)
        the label asks for 9 months and 100 mm (labels.csv line 2)
          40 mm short: 60 mm counted, 311 readings missing
      outlook: the wait would be over by 2027-04-20 in 0 of 1 past year
      outlook: the wait would be over by 2027-05-04 in 1 of 1 past year
      could sow instead: wheat; Barley

    1 sowing checked: 1 risky, 0 ok.
    The outlook fills the days from 2027-04-26 with the rain of 1 past year, 360 readings missing.

    """
  expect advise(farm) == CommandResult { exit_code: 1, stdout }
}

test "the outlook gives dates for half of the years, nine in ten and all" with scenarios {
  farm = Folder {
    names: five_crops,
    fields: creek_and_house,
    labels: lingerol_label,
    treatments: "date,field,product\n2027-06-11,Creek,Lingerol",
    rain: """
      date,mm
      2018-02-28,0
      2018-04-01,40
      2019-05-20,40
      2020-05-05,40
      2021-04-18,40
      2022-08-01,40
      2023-05-10,40
      2024-04-19,40
      2025-06-01,40
      2026-04-25,40
      2027-05-15,40
      2027-07-01,60
      2028-02-28,0
      """,
    plan: "date,field,crop\n2028-04-20,Creek,canola",
  }

  stdout = """
    RISKY  2028-04-20  canola in Creek: needs 40 mm more rain
      Lingerol, applied to Creek on 2027-06-11 (treatments.csv line 2)
        the label asks for 9 months and 100 mm (labels.csv line 2)
          40 mm short: 60 mm counted, 260 readings missing, 51 days not yet recorded
      outlook: the wait would be over by 2028-04-20 in 3 of 10 past years
      outlook: the wait would be over by 2028-05-06 in 5 of 10 past years
      outlook: the wait would be over by 2028-06-02 in 9 of 10 past years
      outlook: the wait would be over by 2028-08-02 in 10 of 10 past years
      could sow instead: wheat; Barley

    1 sowing checked: 1 risky, 0 ok.
    The outlook fills the days from 2028-02-29 with the rain of 10 past years, 3,640 readings missing.

    """
  expect advise(farm) == CommandResult { exit_code: 1, stdout }
}

test "the outlook's last line mentions missing readings only if there are any" with scenarios {
  dry_year = day("2026-01-08").through(day("2027-01-07")).map(date => "{date},0")
  (dropped, ending) = each((0, "1 past year.\n"), (1, "1 past year, 1 reading missing.\n"))
  farm = Folder {
    names: five_crops,
    fields: creek_and_house,
    labels: lingerol_label,
    treatments: creek_treated_on_11_june,
    rain: "date,mm\n" + (dry_year[..1] + dry_year[1 + dropped..]).join("\n"),
    plan: "date,field,crop\n2027-04-20,Creek,canola",
  }

  expect advise(farm).stdout
    .ends_with("ok.\nThe outlook fills the days from 2027-01-08 with the rain of {ending}")
}

test "a reading on the calendar's last day leaves no date for laid rain" with scenarios {
  farm = Folder {
    names: five_crops,
    fields: creek_and_house,
    labels: lingerol_label,
    treatments: creek_treated_on_11_june,
    rain: "date,mm\n9999-01-01,60\n9999-12-31,0",
    plan: "date,field,crop\n2027-04-20,Creek,canola",
  }

  stdout = """
    RISKY  2027-04-20  canola in Creek: needs 100 mm more rain
      Lingerol, applied to Creek on 2026-06-11 (treatments.csv line 2)
        the label asks for 9 months and 100 mm (labels.csv line 2)
          100 mm short: 0 mm counted, 312 readings missing
      outlook: the wait would be over by 2027-04-20 in 0 of 1 past year
      could sow instead: wheat; Barley

    1 sowing checked: 1 risky, 0 ok.
    The outlook fills the days from 10000-01-01 with the rain of 1 past year, 363 readings missing.

    """
  expect advise(farm) == CommandResult { exit_code: 1, stdout }
}

test "an empty plan gets no advice" with scenarios {
  expect advise(split_ridge("")) == CommandResult { stdout: "The plan has no sowings.\n" }
}
