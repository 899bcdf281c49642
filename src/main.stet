// too-soon-to-sow [--advice] FOLDER
//
// Reads a farm's records from FOLDER, and prints which of the planned sowings are risky.
import cli
import io
import system
import ./check { Farm, Sowing }
import ./records
import ./report { Report }

// Checks a sowing plan against past weed treatments. Exits with 0 if every sowing passes, 1 if any
// is risky, 2 if the records can't be read, and 3 if the report can't be written.
data Options {
  // has names.csv, fields.csv, changes.csv, labels.csv, treatments.csv, rain.csv and plan.csv
  folder: cli.File,
  advice: Bool,  // say when past years' rain would end each wait, and what else could be sown
}

Options is cli.Cli { folder as "FOLDER" }

// Prints the message on standard error, with any control characters escaped, and returns the code.
fn report_error(exit_code: u8, message: Str) -> u8 {
  io.report(exit_code, "too-soon-to-sow: {system.unquoted_line(message)}")
}

// Returns the exit code.
fn print_report(farm: Farm, plan: [Sowing], with_advice: Bool) -> u8 {
  claim if succeeds { io.printed() == Report(farm, plan, with_advice).text }
  claim if succeeds {
    result == if every sowing in plan { farm.passes(sowing) } { 0 } else { 1 }
  }

  checked = Report(farm, plan, with_advice)
  io.with_stdout(print => print(checked.text))
  if checked.all_pass { 0 } else { 1 }
}

fn main() -> u8 {
  options = cli.read<Options>("too-soon-to-sow") catch e { return cli.report(e) }
  folder = options.folder.path()
  loaded = records.load(sheet => sheet.decode(io.read("{folder}/{sheet.file_name()}"))) catch e {
    return report_error(2, "{e}")
  }

  print_report(loaded.farm, loaded.plan, options.advice) catch e {
    report_error(3, "the output is incomplete: {e}")
  }
}
