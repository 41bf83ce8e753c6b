// Splits a document index into rows of cells. Concordance's format separates cells with the
// control character DC4, and quotes them with þ. Some senders use plain CSV instead.
import csv
import ./bad_lines { Broken }

const separator: u8 = 0x14
const quote = "þ"
const cell_ends = ascii_set("\u{14}\r\n")

// Passes on each row that isn't blank, with the number of the line on which it starts.
pub fn each_row(text: Str, handle: fn(Int, [Str]) fails Broken) {
  each_row_or_blank(text, (line, cells) => {
    if cells.any(cell => not cell.is_blank()) { handle(line, cells) }
  })
}

fn each_row_or_blank(text: Str, handle: fn(Int, [Str]) fails Broken) {
  if text.starts_with(quote) or text.cut('\n').0.has(separator) {
    each_concordance_row(text, handle)
    return
  }

  var rows = csv.reader(text, csv.guess_separator(text))
  while rows.next() catch e { fail Broken { line: e.line, reason: "{e.kind.message()}" } } {
    handle(rows.line, rows.row.map(cell => cell[..]))
  }
}

fn each_concordance_row(text: Str, handle: fn(Int, [Str]) fails Broken) {
  var at = 0, line = 1
  while at < text.size {
    row_start = at
    var cells = List<Str>()
    loop {
      (cell, size) = first_cell(text[at..])
        else fail Broken { line, reason: "a quote isn't closed" }
      cells.push(cell)
      at += size
      if text.get(at) != separator { break }
      at += 1
    }

    if text.get(at) == '\r' { at += 1 }
    if text.get(at) == '\n' { at += 1 }
    handle(line, cells)
    line += text[row_start..at].count("\n")
  }
}

// Returns the cell's value, and its size with any quotes. A quoted cell may hold line breaks, and
// þ as a letter, so only a þ at the end of a cell closes it.
fn first_cell(text: Str) -> (Str, Int)? {
  if not text.starts_with(quote) {
    size = text.find_in(cell_ends) else text.size
    return (text[..size], size)
  }

  var end = quote.size
  loop {
    closing = end + try text[end..].find_bytes(quote)
    end = closing + quote.size
    if end == text.size or cell_ends.has(text[end]) { return (text[quote.size..closing], end) }
  }
}
