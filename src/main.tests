// These tests run the real main on a simulated machine.
import server/scenarios { CommandResult, run_command, start_command, write_file }
import ./folder { Folder }
import ./helpers { example_files, example_text }

// Runs the command on a machine whose working folder has these files.
pub fn run(farm: Folder, arguments: Str = ".") -> CommandResult {
  var outcome: CommandResult? = none
  scenarios.run(main, autostart: false, files: farm.files(), () => {
    outcome = run_command(arguments)
  })

  outcome else panic("the scene has run")
}

// Runs a test's commands on a machine whose working folder has the example farm.
fn with_example(scene: fn()) {
  scenarios.run(main, autostart: false, files: example_files, scene)
}

fn add_rows(file_name: Str, rows: Str) { write_file(file_name, example_text(file_name) + rows) }

fn check_plan(rows: Str) -> CommandResult {
  write_file("plan.csv", "date,field,crop\n{rows}")
  run_command(".")
}

// Runs a test's commands on a farm whose Creek had Lingerol in June 2026, and 60 mm since.
fn with_creek_and_house(scene: fn()) {
  with_example(() => {
    crops = "crop,wheat; canola; Barley; lentils; oats"
    write_file("names.csv", "kind,name\nsoil,sand; clay\n{crops}\nproduct,Lingerol; Duramet\n")
    write_file("fields.csv", "field,soil\nCreek,sand\nHouse,clay\n")
    write_file("changes.csv", "date,from,to\n")
    write_file("labels.csv", lingerol_label)
    write_treatments("2026-06-11,Creek,Lingerol")
    write_rain("""
      2023-01-08,0
      2023-02-01,10
      2023-06-15,30
      2024-05-01,45
      2025-04-20,40
      2026-03-10,40
      2026-07-01,60
      2027-01-07,0
      2027-01-08,
      """)
    scene()
  })
}

const lingerol_label = """
  product,crop,soil,months,rain_mm
  Lingerol,canola,any,9,100
  Lingerol,Barley; wheat,any,0,0
  Lingerol,lentils,any,12,0

  """

fn write_treatments(rows: Str) { write_file("treatments.csv", "date,field,product\n{rows}") }
fn write_rain(rows: Str) { write_file("rain.csv", "date,mm\n{rows}") }

const example_report = """
  RISKY  2027-04-20  canola in Home Block: needs 52 more days and 61.8 mm more rain
    Lingerol, applied to Creek on 2026-06-11 (treatments.csv line 3)
      the label asks for 12 months and 250 mm (labels.csv line 4)
        52 days short: the months end on 2027-06-11
        61.8 mm short: 188.2 mm counted, 3 readings missing, 170 days not yet recorded
  RISKY  2027-05-10  lentils in Ridge East: needs 54.3 mm more rain
    Duramet, applied to Ridge East on 2026-07-20 (treatments.csv line 5)
      the label asks for 9 months and 200 mm (labels.csv line 7)
        54.3 mm short: 145.7 mm counted, 3 readings missing, 190 days not yet recorded
  ok     2027-05-10  lentils in Ridge West
  RISKY  2027-05-15  oats in Long Acre: needs a missing label condition
    Duramet, applied to Long Acre on 2026-07-21 (treatments.csv line 6)
      labels.csv has no condition for oats on clay, so the wait is unknown
      labels.csv has no condition for oats on loam, so the wait is unknown

  4 sowings checked: 3 risky, 1 ok.

  """

test "the example in the README" with scenarios {
  with_example(() => {
    expect run_command(".") == CommandResult { exit_code: 1, stdout: example_report }
  })
}

const example_advice = """
  RISKY  2027-04-20  canola in Home Block: needs 52 more days and 61.8 mm more rain
    Lingerol, applied to Creek on 2026-06-11 (treatments.csv line 3)
      the label asks for 12 months and 250 mm (labels.csv line 4)
        52 days short: the months end on 2027-06-11
        61.8 mm short: 188.2 mm counted, 3 readings missing, 170 days not yet recorded
    outlook: the wait would be over by 2027-04-20 in 0 of 4 past years
    outlook: the wait would be over by 2027-06-11 in 3 of 4 past years
    outlook: the wait would be over by 2027-06-15 in 4 of 4 past years
    could sow instead: wheat; barley
  RISKY  2027-05-10  lentils in Ridge East: needs 54.3 mm more rain
    Duramet, applied to Ridge East on 2026-07-20 (treatments.csv line 5)
      the label asks for 9 months and 200 mm (labels.csv line 7)
        54.3 mm short: 145.7 mm counted, 3 readings missing, 190 days not yet recorded
    outlook: the wait would be over by 2027-05-10 in 3 of 4 past years
    outlook: the wait would be over by 2027-05-22 in 4 of 4 past years
    could sow instead: wheat
  ok     2027-05-10  lentils in Ridge West
  RISKY  2027-05-15  oats in Long Acre: needs a missing label condition
    Duramet, applied to Long Acre on 2026-07-21 (treatments.csv line 6)
      labels.csv has no condition for oats on clay, so the wait is unknown
      labels.csv has no condition for oats on loam, so the wait is unknown
    could sow instead: wheat

  4 sowings checked: 3 risky, 1 ok.
  The outlook fills the days from 2026-11-01 with the rain of 4 past years, 3 readings missing.

  """

test "the advice in the README" with scenarios {
  with_example(() => {
    expect run_command(". --advice") == CommandResult { exit_code: 1, stdout: example_advice }
  })
}

test "a column of days that are all 1 or empty changes nothing" with scenarios {
  var rain = ""
  for at, line in example_text("rain.csv").lines() {
    rain += "{line},{if at == 0 { "days" } else { ["", "1"][at % 2] }}\n"
  }

  with_example(() => {
    write_file("rain.csv", rain)
    expect run_command(".") == CommandResult { exit_code: 1, stdout: example_report }
    expect run_command(". --advice") == CommandResult { exit_code: 1, stdout: example_advice }
  })
}

test "the days and rain that the report asks for are just enough" with scenarios {
  with_example(() => {
    add_rows("rain.csv", "2027-01-01,61.799")
    expect check_plan("2027-06-10,Home Block,canola").stdout
      .contains("needs 1 more day and 0.001 mm more rain\n")

    add_rows("rain.csv", "2027-01-01,61.8")
    expect check_plan("2027-06-11,Home Block,canola") == CommandResult {
      stdout: "ok     2027-06-11  canola in Home Block\n\n1 sowing checked: 0 risky, 1 ok.\n",
    }
  })
}

test "notes, empty columns and quoted cells on one line get a report" with scenarios {
  stdout = "ok     2026-07-10  canola in Creek\n\n1 sowing checked: 0 risky, 1 ok.\n"
  with_creek_and_house(() => {
    labels = ",Lingerol,wheat,any,0,0\npage 4,Lingerol,canola,any,0,50\n"
    write_file("labels.csv", "notes,product,crop,soil,months,rain_mm\n{labels}")
    treatment = `2026-06-20,Creek,Lingerol,2,"kochia, thistle, dock, brome"`
    write_file("treatments.csv", "date,field,product,rate,weeds\n{treatment}\n")
    write_file("rain.csv", "date,mm,Notes,\n2026-06-22,60,\"storm, some hail\",\n")
    expect check_plan("2026-07-10,Creek,canola") == CommandResult { stdout }
  })
}

test "a label's wait in days isn't passed over" with scenarios {
  stderr = `too-soon-to-sow: labels.csv line 1: the column "days" wouldn't be checked; `
    + "this file takes only product,crop,soil,months,rain_mm,notes\n"
  with_creek_and_house(() => {
    write_file("labels.csv", "product,crop,soil,months,days,rain_mm\nLingerol,canola,any,0,400,0\n")
    expect check_plan("2026-07-10,Creek,canola") == CommandResult { exit_code: 2, stderr }
  })
}

test "a wait that outlasts the calendar is risky" with scenarios {
  with_example(() => {
    add_rows("labels.csv", "Quickfade,oats,any,9223372036854775807,9000000000000000")
    outcome = check_plan("2099-12-31,Ridge West,oats")
    expect outcome.exit_code == 1
      and outcome.stdout.contains("needs a date after the year 9999 and")
  })
}

test "an empty plan says so" with scenarios {
  with_example(() => {
    expect check_plan("") == CommandResult { stdout: "The plan has no sowings.\n" }
  })
}

test "a mistake in the records gives no verdict on any sowing" with scenarios {
  with_example(() => {
    expect check_plan("2027-05-10,Ridge West,wheat\n2027-05-10,Ridge East,lentil")
      == CommandResult {
        exit_code: 2,
        stderr: "too-soon-to-sow: plan.csv line 3: there's no crop called \"lentil\" in names.csv\n",
      }
  })
}

test "a label's group of crops is refused with the advice to write it out" with scenarios {
  stderr = `too-soon-to-sow: labels.csv line 5: there's no crop called "oilseeds" in names.csv; `
    + "a group of crops must be written out crop by crop\n"
  with_creek_and_house(() => {
    write_file("labels.csv", lingerol_label + "Lingerol,oilseeds,any,18,0\n")
    expect check_plan("2026-07-10,Creek,canola") == CommandResult { exit_code: 2, stderr }
  })
}

test "a treatment in the year 0026 doesn't pass for an old one" with scenarios {
  with_example(() => {
    add_rows("treatments.csv", "0026-10-20,Long Acre,Lingerol")
    write_file(
      "labels.csv",
      "product,crop,soil,months,rain_mm\nLingerol,other,any,9,150\nDuramet,other,any,0,0",
    )
    outcome = check_plan("2027-04-20,Long Acre,canola")
    expect outcome.stdout == "" and outcome.exit_code == 2
    expect outcome.stderr.contains(`treatments.csv line 7: date is "0026-10-20"`)
  })
}

test "a tank mix's second product isn't passed over" with scenarios {
  with_example(() => {
    write_file(
      "treatments.csv",
      "date,field,product,Product 2\n2026-07-20,Ridge East,Quickfade,Duramet\n",
    )
    expect check_plan("2027-05-10,Ridge East,lentils") == CommandResult {
      exit_code: 2,
      stderr: `too-soon-to-sow: treatments.csv line 1: the column "Product 2" wouldn't be checked; `
        + "give each of its values a row of its own, under \"product\", and remove the column\n",
    }
  })
}

test "two ditto marks don't hide the treatment between them" with scenarios {
  with_example(() => {
    write_file(
      "treatments.csv",
      """
        date,field,product,rate,notes
        2026-02-10,Ridge,Quickfade,2,"
        2026-06-11,Creek,Lingerol,"

        """,
    )
    expect check_plan("2027-04-20,Home Block,canola") == CommandResult {
      exit_code: 2,
      stderr: "too-soon-to-sow: treatments.csv line 2: a cell in this row holds a line break; "
        + "keep each cell on one line, and remove any stray quotes, such as ditto marks\n",
    }
  })
}

test "a file that isn't UTF-8 is refused with its line, and how to save it" with scenarios {
  with_example(() => {
    start = "date,field,product,notes\n2026-06-11,Creek,Lingerol,\n2026-06-11,House,Lingerol,25"
    write_file("treatments.csv", concat([start, [0xb0], "C\n"]))
    expect run_command(".") == CommandResult {
      exit_code: 2,
      stderr: "too-soon-to-sow: treatments.csv line 3: "
        + "this line isn't UTF-8 text; save the file as \"CSV UTF-8\"\n",
    }
  })
}

test "a missing file isn't taken for an empty one" with scenarios {
  (lost, _) = example_files[each(0..example_files.size)]
  scenarios.run(main, autostart: false, files: example_files.filter(file => file.0 != lost), () => {
    outcome = run_command(".")
    expect outcome.exit_code == 2 and outcome.stderr.contains("{lost}\": no such file")
  })
}

test "a reader that goes away ends the tool with 141" with scenarios {
  with_example(() => {
    process = start_command(".")
    process.close_output()
    expect process.wait_for_exit(1m) == 141
  })
}
