// too-soon-to-sow FOLDER
//
// Reads a farm's records from FOLDER, and prints which of the planned sowings are risky.
import cli
import io
import system
import ./records
import ./report { Report }

// Checks a sowing plan against past weed treatments. Exits with 0 if every sowing passes, 1 if any
// is risky, and 2 if the records can't be read.
data Options {
  // has names.csv, fields.csv, changes.csv, labels.csv, treatments.csv, rain.csv and plan.csv
  folder: cli.File,
}

Options is cli.Cli { folder as "FOLDER" }

// Prints the message on standard error, with any control characters escaped, and returns the code.
fn report_error(exit_code: u8, message: Str) -> u8 {
  io.report(exit_code, "too-soon-to-sow: {system.unquoted_line(message)}")
}

fn main() -> u8 {
  options = cli.read<Options>("too-soon-to-sow") catch e { return cli.report(e) }
  folder = options.folder.path()
  loaded = records.load(sheet => io.read_text("{folder}/{sheet.file_name()}")) catch e {
    return report_error(2, "{e}")
  }

  checked = Report(loaded.farm, loaded.plan)
  io.with_stdout(print => print(checked.text)) catch e {
    return report_error(3, "the output is incomplete: {e}")
  }

  if checked.all_pass { 0 } else { 1 }
}
