// These tests run the real main on a simulated machine: on the example in README.md, and with files
// that can't be read or a pipe that's closed. Those in cases/ run it too, with a file for each
// subject.
import server/scenarios { CommandResult, run_command, start_command }
import ./folder { Folder, example }

// Runs the command on a machine whose working folder has these files.
fn run_on(files: [(Str, [u8])], arguments: Str = ".") -> CommandResult {
  var outcome: CommandResult? = none
  scenarios.run(main, autostart: false, files: files, () => { outcome = run_command(arguments) })
  outcome else panic("the scene has run")
}

pub fn run(farm: Folder, arguments: Str = ".") -> CommandResult { run_on(farm.files(), arguments) }

const example_report = """
  RISKY  2027-04-20  canola in Home Block: needs 52 more days and 61.8 mm more rain
    Lingerol, applied to Creek on 2026-06-11 (treatments.csv line 3)
      the label asks for 12 months and 250 mm (labels.csv line 4)
        52 days short: the months end on 2027-06-11
        61.8 mm short: 188.2 mm counted, 3 readings missing, 170 days not yet recorded
  RISKY  2027-05-10  lentils in Ridge East: needs 54.3 mm more rain
    Duramet, applied to Ridge East on 2026-07-20 (treatments.csv line 5)
      the label asks for 9 months and 200 mm (labels.csv line 7)
        54.3 mm short: 145.7 mm counted, 3 readings missing, 190 days not yet recorded
  ok     2027-05-10  lentils in Ridge West
  RISKY  2027-05-15  oats in Long Acre: needs a missing label condition
    Duramet, applied to Long Acre on 2026-07-21 (treatments.csv line 6)
      labels.csv has no condition for oats on clay, so the wait is unknown
      labels.csv has no condition for oats on loam, so the wait is unknown

  4 sowings checked: 3 risky, 1 ok.

  """

test "the example in the README" with scenarios {
  expect run(example) == CommandResult { exit_code: 1, stdout: example_report }
}

const example_advice = """
  RISKY  2027-04-20  canola in Home Block: needs 52 more days and 61.8 mm more rain
    Lingerol, applied to Creek on 2026-06-11 (treatments.csv line 3)
      the label asks for 12 months and 250 mm (labels.csv line 4)
        52 days short: the months end on 2027-06-11
        61.8 mm short: 188.2 mm counted, 3 readings missing, 170 days not yet recorded
    outlook: the wait would be over by 2027-04-20 in 0 of 4 past years
    outlook: the wait would be over by 2027-06-11 in 3 of 4 past years
    outlook: the wait would be over by 2027-06-15 in 4 of 4 past years
    could sow instead: wheat; barley
  RISKY  2027-05-10  lentils in Ridge East: needs 54.3 mm more rain
    Duramet, applied to Ridge East on 2026-07-20 (treatments.csv line 5)
      the label asks for 9 months and 200 mm (labels.csv line 7)
        54.3 mm short: 145.7 mm counted, 3 readings missing, 190 days not yet recorded
    outlook: the wait would be over by 2027-05-10 in 3 of 4 past years
    outlook: the wait would be over by 2027-05-22 in 4 of 4 past years
    could sow instead: wheat
  ok     2027-05-10  lentils in Ridge West
  RISKY  2027-05-15  oats in Long Acre: needs a missing label condition
    Duramet, applied to Long Acre on 2026-07-21 (treatments.csv line 6)
      labels.csv has no condition for oats on clay, so the wait is unknown
      labels.csv has no condition for oats on loam, so the wait is unknown
    could sow instead: wheat

  4 sowings checked: 3 risky, 1 ok.
  The outlook fills the days from 2026-11-01 with the rain of 4 past years, 3 readings missing.

  """

test "the advice in the README" with scenarios {
  expect run(example, ". --advice") == CommandResult { exit_code: 1, stdout: example_advice }
}

test "a column of days that are all 1 or empty changes nothing" with scenarios {
  var rain = ""
  for at, line in example.rain.lines() {
    rain += "{line},{if at == 0 { "days" } else { ["", "1"][at % 2] }}\n"
  }

  farm = Folder { ..example, rain }
  expect run(farm) == CommandResult { exit_code: 1, stdout: example_report }
  expect run(farm, ". --advice") == CommandResult { exit_code: 1, stdout: example_advice }
}

test "a file that isn't UTF-8 is refused with its line, and how to save it" with scenarios {
  start = "date,field,product,notes\n2026-06-11,Creek,Lingerol,\n2026-06-11,House,Lingerol,25"
  treatments = concat([start, [0xb0], "C\n"])
  var files = example.files().filter(file => file.0 != "treatments.csv")
  files.push(("treatments.csv", treatments))
  expect run_on(files) == CommandResult {
    exit_code: 2,
    stderr: "too-soon-to-sow: treatments.csv line 3: "
      + "this line isn't UTF-8 text; save the file as \"CSV UTF-8\"\n",
  }
}

test "a missing file isn't taken for an empty one" with scenarios {
  files = example.files()
  (lost, _) = files[each(0..files.size)]
  outcome = run_on(files.filter(file => file.0 != lost))
  expect outcome.exit_code == 2 and outcome.stderr.contains("{lost}\": no such file")
}

test "a reader that goes away ends the tool with 141" with scenarios {
  scenarios.run(main, autostart: false, files: example.files(), () => {
    process = start_command(".")
    process.close_output()
    expect process.wait_for_exit(1m) == 141
  })
}
