// Writes out the result of a check.
import csv
import printf
import ./findings { Section }
import ./reconcile { Account, Outcome }
import ./verdicts { Status }
import ./wording

// The totals, and the list to send back.
pub fn letter(outcome: Outcome) -> Text {
  var blocks = outcome.accounts.map(totals)
  for section in Section.all {
    lines = outcome.findings.lines(section)
    if not lines.is_empty() { blocks.push(block(section.title, lines)) }
  }

  if outcome.findings.is_empty() { blocks.push("Every stamped page is accounted for.\n") }
  blocks.join("\n")
}

fn totals(account: Account) -> Text {
  span = account.ledger.span.ranges
  size = span.sum(range => range.size()).with_commas()
  var lines = Status.all.map(
    status => "{account.ledger.total(status).with_commas().pad_start(size.size)} {status.name}"
  )
  lines.push("{size} in all")
  block("Declared span {account.series.ranges_text(span)}", lines)
}

// The lines quote the sender's names, which mustn't be able to forge a line or drive a terminal.
fn block(title: Str, lines: [Text]) -> Text {
  var text = "{printf.replace_control_chars(title)}\n"
  for line in lines { text.add("  {printf.replace_control_chars(line)}\n") }
  text
}

// The whole span as CSV, with a row for each run of numbers that have the same verdict.
pub fn ledger(outcome: Outcome) -> Text {
  var sheet = csv.Writer.for_people(',', line_ending: :lf)
  sheet.write_row(["First", "Last", "Pages", "Status", "Detail"])
  for account in outcome.accounts {
    for run in account.ledger.runs {
      cells: List<Text> = [
        account.series.stamp_text(run.range.first),
        account.series.stamp_text(run.range.last),
        "{run.range.size()}",
        run.verdict.status().name,
        wording.explain(run.verdict, outcome.volumes),
      ]
      sheet.write_row(cells.map(cell => printf.replace_control_chars(cell)))
    }
  }

  sheet.take_text()
}
