// What the report says of treatments and changes that are dated after a sowing.
import server/scenarios { CommandResult }
import ../folder { Folder, example }
import ../main { run }

const north_and_strip = "field,soil\nNorth,clay\nStrip,clay\n"
const one_reading = "date,mm\n2026-07-01,40\n"
const labels = """
  product,crop,soil,months,rain_mm
  Lingerol,canola,any,12,100
  Lingerol,wheat,any,0,0
  Quickfade,other,any,0,0

  """

test "the report warns if waiting would run into a later treatment or join" with scenarios {
  (treatment, change) = each(
    ("2027-05-01,Home Block,Lingerol", ""),
    ("", "2027-05-01,Home Block; Long Acre,Home Block"),
  )
  farm = Folder {
    ..example,
    changes: example.changes + change,
    treatments: example.treatments + treatment,
    rain: example.rain + "2027-01-01,100",
    plan: "date,field,crop\n2027-04-20,Home Block,canola",
  }

  planned = run(farm).stdout
  expect planned.contains("needs 52 more days\n")
  expect planned.contains("later treatment or change, so check again with the new date\n")

  put_off = Folder { ..farm, plan: "date,field,crop\n2027-06-11,Home Block,canola" }
  expect run(put_off).exit_code == 1
}

test "a plan with last year's dates shows what its ok didn't count" with scenarios {
  farm = Folder { ..example, plan: "date,field,crop\n2026-04-20,Creek,canola" }
  stdout = """
    ok     2026-04-20  canola in Creek
      not counted: Lingerol, applied to Creek on 2026-06-11, after the sowing (treatments.csv line 3)
      not counted: Creek changes on 2026-12-15, after the sowing (changes.csv line 3)

    1 sowing checked: 0 risky, 1 ok.

    """
  expect run(farm) == CommandResult { stdout }
}

test "an ok shows its own field's later treatments, in the order of their rows" with scenarios {
  farm = Folder {
    names: example.names,
    fields: north_and_strip,
    labels,
    treatments: """
      date,field,product
      2062-06-11,North,Lingerol
      2027-04-21,North,Quickfade
      2027-04-20,North,Quickfade
      2027-05-01,Strip,Lingerol
      """,
    rain: one_reading,
    plan: "date,field,crop\n2027-04-20,North,canola",
  }

  stdout = """
    ok     2027-04-20  canola in North
      not counted: Lingerol, applied to North on 2062-06-11, after the sowing (treatments.csv line 2)
      not counted: Quickfade, applied to North on 2027-04-21, after the sowing (treatments.csv line 3)

    1 sowing checked: 0 risky, 1 ok.

    """
  expect run(farm) == CommandResult { stdout }
}

test "an ok shows records up to the day of its field's next change" with scenarios {
  farm = Folder {
    names: example.names,
    fields: north_and_strip,
    changes: "date,from,to\n2028-03-01,North,North; Strip\n2026-12-15,North; Strip,North",
    labels,
    treatments: """
      date,field,product
      2026-06-11,North,Lingerol
      2026-12-15,North,Quickfade
      2026-12-16,North,Quickfade
      """,
    rain: one_reading,
    plan: """
      date,field,crop
      2026-04-20,North,canola
      2026-04-20,Strip,canola
      2028-03-01,North,wheat
      """,
  }

  stdout = """
    ok     2026-04-20  canola in North
      not counted: Lingerol, applied to North on 2026-06-11, after the sowing (treatments.csv line 2)
      not counted: Quickfade, applied to North on 2026-12-15, after the sowing (treatments.csv line 3)
      not counted: North changes on 2026-12-15, after the sowing (changes.csv line 3)
    ok     2026-04-20  canola in Strip
      not counted: Strip changes on 2026-12-15, after the sowing (changes.csv line 3)
    ok     2028-03-01  wheat in North

    3 sowings checked: 0 risky, 3 ok.

    """
  expect run(farm) == CommandResult { stdout }
}

test "a risky sowing gets no lines for what wasn't counted" with scenarios {
  farm = Folder {
    names: example.names,
    fields: north_and_strip,
    labels,
    treatments: "date,field,product\n2026-06-11,North,Lingerol\n2027-05-20,North,Quickfade",
    rain: one_reading,
    plan: """
      date,field,crop
      2027-04-20,North,canola
      2027-04-20,North,wheat
      2027-04-20,Strip,canola
      """,
  }

  stdout = """
    RISKY  2027-04-20  canola in North: needs 52 more days and 60 mm more rain
      Lingerol, applied to North on 2026-06-11 (treatments.csv line 2)
        the label asks for 12 months and 100 mm (labels.csv line 2)
          52 days short: the months end on 2027-06-11
          60 mm short: 40 mm counted, 19 readings missing, 292 days not yet recorded
      this ground has a later treatment or change, so check again with the new date
    ok     2027-04-20  wheat in North
      not counted: Quickfade, applied to North on 2027-05-20, after the sowing (treatments.csv line 3)
    ok     2027-04-20  canola in Strip

    3 sowings checked: 1 risky, 2 ok.

    """
  expect run(farm) == CommandResult { exit_code: 1, stdout }
}
