// shoptime [FILE]
//
// Exits with 1 if the sheet is refused, 2 if it can't be opened and 3 if output was lost.
import cli
import io
import system
import ./costing/costs
import ./sheet_file
import ./wording

// Reads a foreman's sheet of shifts and operations, and prints what each prototype cost.
data Options {
  file: cli.File?,  // the sheet, in JSON (default: standard input)
}

Options is cli.Cli { file as "FILE" }

fn complain(exit_code: u8, message: Str) -> u8 {
  io.report(exit_code, "shoptime: {system.unquoted_line(message)}")
}

fn main() -> u8 {
  options = cli.read<Options>("shoptime") catch e { return cli.report(e) }
  source = io.reader_or_stdin(options.file?.path()).read_all() catch e { return complain(2, "{e}") }
  file = sheet_file.read(source) catch e { return complain(1, e.message) }
  report = costs.of_sheet(file.sheet) catch e {
    return complain(1, wording.of_problem(e, file.shop_zone))
  }

  output = wording.of_report(report, file.shop_zone, file.sheet.policy)
  io.with_stdout(add => add(output)) catch e { return complain(3, "the output is incomplete: {e}") }

  0
}
