// How treatments and soils follow the ground through splits and joins.
import server/scenarios { CommandResult }
import ../folder { Folder, split_ridge, three_crops }
import ../main { run }

test "each part of a split field has its treatments, but not another part's" with scenarios {
  farm = split_ridge("2027-04-20,East,canola\n2027-04-20,West,canola\n2027-04-20,West,lentils\n")
  stdout = """
    RISKY  2027-04-20  canola in East: needs 20 more days
      Lingerol, applied to Ridge on 2026-05-01 (treatments.csv line 2)
        the label asks for 12 months and 0 mm (labels.csv line 2)
          11 days short: the months end on 2027-05-01
      Duramet, applied to East on 2026-07-10 (treatments.csv line 3)
        the label asks for 10 months and 0 mm (labels.csv line 4)
          20 days short: the months end on 2027-05-10
    RISKY  2027-04-20  canola in West: needs 11 more days
      Lingerol, applied to Ridge on 2026-05-01 (treatments.csv line 2)
        the label asks for 12 months and 0 mm (labels.csv line 2)
          11 days short: the months end on 2027-05-01
    ok     2027-04-20  lentils in West

    3 sowings checked: 2 risky, 1 ok.

    """
  expect run(farm) == CommandResult { exit_code: 1, stdout }
}

test "a part that's split off has the treatments up to that day and no later ones" with scenarios {
  farm = Folder {
    names: three_crops,
    fields: "field,soil\nNorth,clay\nStrip,clay\n",
    changes: "date,from,to\n2026-12-01,North,North; Strip\n2026-03-01,North; Strip,North\n",
    labels: """
      product,crop,soil,months,rain_mm
      Lingerol,other,any,18,0
      Duramet,other,any,6,0

      """,
    treatments: """
      date,field,product
      2026-02-01,North,Lingerol
      2026-12-01,North,Duramet
      2026-12-02,North,Duramet

      """,
    plan: "date,field,crop\n2027-04-20,Strip,canola\n",
  }

  stdout = """
    RISKY  2027-04-20  canola in Strip: needs 103 more days
      Lingerol, applied to North on 2026-02-01 (treatments.csv line 2)
        the label asks for 18 months and 0 mm (labels.csv line 2)
          103 days short: the months end on 2027-08-01
      Duramet, applied to North on 2026-12-01 (treatments.csv line 3)
        the label asks for 6 months and 0 mm (labels.csv line 3)
          42 days short: the months end on 2027-06-01

    1 sowing checked: 1 risky, 0 ok.

    """
  expect run(farm) == CommandResult { exit_code: 1, stdout }
}

test "treated clay waits as sand only if it's joined under a sandy field's name" with scenarios {
  farm = Folder {
    names: three_crops,
    fields: """
      field,soil
      Creek,clay
      House,sand
      Block,
      Strip,clay
      North,sand

      """,
    changes: "date,from,to\n2026-12-15,Creek; House,Block\n2026-12-15,Strip; North,North\n",
    labels: """
      product,crop,soil,months,rain_mm
      Lingerol,canola,clay,6,0
      Lingerol,canola,sand,18,0
      Lingerol,other,any,0,0

      """,
    treatments: "date,field,product\n2026-06-11,Creek,Lingerol\n2026-06-11,Strip,Lingerol\n",
    plan: "date,field,crop\n2027-04-20,Block,canola\n2027-04-20,North,canola\n",
  }

  stdout = """
    ok     2027-04-20  canola in Block
    RISKY  2027-04-20  canola in North: needs 235 more days
      Lingerol, applied to Strip on 2026-06-11 (treatments.csv line 3)
        the label asks for 18 months and 0 mm (labels.csv line 3)
          235 days short: the months end on 2027-12-11

    2 sowings checked: 1 risky, 1 ok.

    """
  expect run(farm) == CommandResult { exit_code: 1, stdout }
}

test "a field can't be sown on the day that it's split" with scenarios {
  stderr = "too-soon-to-sow: plan.csv line 2: "
    + "Ridge isn't a field on 2026-06-01, according to changes.csv\n"
  expect run(split_ridge("2026-06-01,Ridge,wheat\n")) == CommandResult { exit_code: 2, stderr }
}
