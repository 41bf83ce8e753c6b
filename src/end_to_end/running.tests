// Runs the program on the delivery in the folder called box, and reads what it prints.
import csv
import server/scenarios { CommandResult, run_command, write_file }

pub fn run_with(rows: Str, arguments: Str = "box declared.csv") -> CommandResult {
  write_file("declared.csv", "Declared,First,Last,Volume\n{rows}")
  run_command(arguments)
}

pub fn run_for_ledger(rows: Str) -> CommandResult { run_with(rows, "box declared.csv --ledger") }

pub fn with_findings(stdout: Str) -> CommandResult {
  CommandResult { exit_code: 1, stdout: "{stdout}\n" }
}

// Returns the lines that follow the totals.
pub fn findings_of(result: CommandResult) -> List<Text> {
  rest = result.stdout.cut_text(" in all\n").1 else panic("there are no totals")
  rest.lines().filter(line => not line.is_empty()).map(line => copy line.trim())
}

// Returns the lines under each heading, sorted as text.
pub fn blocks_of(letter: Str) -> Map<Text, List<Text>> {
  var blocks = Map<Text, List<Text>>()
  for block in letter.split_text("\n\n") {
    lines = block.lines().map(line => copy line.trim())
    expect not blocks.has(lines[0])
    blocks[lines[0]] = lines[1..].sorted()
  }

  blocks
}

// Returns the stamp, the status and the detail of each page in the span.
pub fn ledger_by_page(declared: Str) -> List<Text> {
  csv.rows(run_for_ledger(declared).stdout, ',')[1..].flat_map(cells => {
    pages_in("{cells[0][1..]} - {cells[1][1..]}")
      .map(page => "{cells[0][..1]}{page} {cells[3]} {cells[4]}")
  })
}

// Reads a range such as "AB001 - AB003", "AB002" or "1 - 3".
pub fn pages_in(range: Str) -> List<Int> {
  ends =
    range.split('-').map(end => end.trim().trim_prefix("AB").to_int() else panic("not a stamp"))
  List.filled_by(ends[ends.size - 1] - ends[0] + 1, offset => ends[0] + offset)
}
