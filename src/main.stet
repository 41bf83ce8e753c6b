// stamped DELIVERY DECLARATIONS
import cli
import io
import system
import ./declarations
import ./reconcile { Outcome }
import ./report
import ./survey

// Checks a delivery of stamped page images against its indexes and what the sender has declared.
// Exits with 0 if all is in order, 1 if there are findings, 2 if the check couldn't be made, and 3
// if part of the delivery couldn't be read.
data Options {
  delivery: cli.File,      // the folder that holds the volumes
  declarations: cli.File,  // a CSV file with the columns Declared, First, Last and Volume
  ledger: Bool,            // print the status of every number as CSV, in place of the report
}

Options is cli.Cli { delivery as "DELIVERY", declarations as "DECLARATIONS" }

claim never uses files except [check]

// Checking a delivery never changes it.
claim never uses files except [files.read]

fn check(options: Options) -> Outcome {
  // Apart from the declarations, only the survey touches files, and it comes before any index's
  // paths are looked up. So no path in an index is ever opened.
  claim never uses files except [io.read, survey.take_stock]
  claim io.read.calls.size <= 1
  claim before io.read(_, _) { not survey.take_stock called }
  claim before survey.take_stock(_) { not reconcile.reconcile called }

  declared = declarations.parse(io.read(options.declarations.path()))
  entries = survey.take_stock(options.delivery.path())
  reconcile.reconcile(entries, declared)
}

fn main() -> u8 {
  // A check with any finding never exits with 0.
  claim every check(_) returned checked { checked.findings.is_empty() or result != 0 }

  options = cli.read<Options>("stamped") catch e { return cli.report(e) }
  outcome = check(options) catch e {
    return match e {
      declarations.Invalid(row) => give_up("declarations, line {row.line}: {row.reason}")
      io.Error(failure) => give_up(failure.unquoted())
    }
  }

  output = if options.ledger { report.ledger(outcome) } else { report.letter(outcome) }
  io.write_stdout(output) catch e { return give_up("the output is incomplete: {e}") }

  if not outcome.is_fully_surveyed { 3 } else if outcome.findings.is_empty() { 0 } else { 1 }
}

fn give_up(message: Str) -> u8 { io.report(2, "stamped: {system.unquoted_line(message)}") }
