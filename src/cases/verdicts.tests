// Which sowings pass, and what the others still need.
import server/scenarios { CommandResult }
import ../folder { Folder, example }
import ../main { run }

test "the days and rain that the report asks for are just enough" with scenarios {
  just_short = Folder {
    ..example,
    rain: example.rain + "2027-01-01,61.799",
    plan: "date,field,crop\n2027-06-10,Home Block,canola",
  }

  expect run(just_short).stdout.contains("needs 1 more day and 0.001 mm more rain\n")

  just_enough = Folder {
    ..example,
    rain: example.rain + "2027-01-01,61.8",
    plan: "date,field,crop\n2027-06-11,Home Block,canola",
  }

  stdout = "ok     2027-06-11  canola in Home Block\n\n1 sowing checked: 0 risky, 1 ok.\n"
  expect run(just_enough) == CommandResult { stdout }
}

test "a wait that outlasts the calendar is risky" with scenarios {
  farm = Folder {
    ..example,
    labels: example.labels + "Quickfade,oats,any,9223372036854775807,9000000000000000",
    plan: "date,field,crop\n2099-12-31,Ridge West,oats",
  }

  outcome = run(farm)
  expect outcome.exit_code == 1 and outcome.stdout.contains("needs a date after the year 9999 and")
}

test "an empty plan says so" with scenarios {
  farm = Folder { ..example, plan: "date,field,crop\n" }
  expect run(farm) == CommandResult { stdout: "The plan has no sowings.\n" }
}
