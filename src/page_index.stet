// Reads an Opticon file (.opt), which has a row for each page:
// stamp, volume label, image path, document break, folder break, box break, page count.
import ./encodings
import ./stamps { Stamp }

pub data Row { stamp: Stamp, path: Text, starts_document: Bool, page_count: Size? }

// A line that was at fault. The rest of the index is still used.
pub data BadLine { line: Int, reason: Text }

pub data PageIndex { rows: List<Row> = [], bad_lines: List<BadLine> = [] }

data BadRow { reason: Text }

// The cells after the path. A row may leave them off.
const trailing_cells = 4

pub fn parse(bytes: [u8]) -> PageIndex {
  var index = PageIndex {}
  text = encodings.decode(bytes).replace("\r\n", "\n").replace("\r", "\n")
  for at, line in text.lines() {
    if line.is_blank() { continue }
    index.rows.push(parse_row(line)) catch e {
      reason = match e {
        BadRow(row) => row.reason
        stamps.StampError(problem) => problem.message()
      }

      index.bad_lines.push(BadLine { line: at + 1, reason })
    }
  }

  index
}

fn parse_row(line: Str) -> Row {
  cells = line.split(',').list()
  if cells.size < 3 {
    fail BadRow { reason: "expected a stamp, a volume and a path" }
  }

  path_end = end_of_path(cells)
  path = cells[2..path_end].join(",")
  trailing = cells[path_end..]
  Row {
    stamp: stamps.parse_or_fail(unquoted(cells[0])),
    path: unquoted(path),
    starts_document: parse_break(unquoted(trailing.get(0) else "")),
    page_count: parse_count(unquoted(trailing.get(3) else "")),
  }
}

// The format has no escapes, so extra cells may be more of the path, or come after the page count.
fn end_of_path(cells: [Str]) -> Int {
  longest = max(3, cells.size - trailing_cells)
  for end in 3..longest {
    if ends_path(cells[end - 1], cells[end..end + trailing_cells]) { return end }
  }

  longest
}

// Any one of these signs may turn up within a path, or be lacking from a row, so it takes two.
fn ends_path(cell: Str, trailing: [Str]) -> Bool {
  signs = [
    has_extension(cell),
    as_break(unquoted(trailing[0])) is not none,
    not trailing.any(next => has_extension(next) or next.has('/') or next.has('\\')),
  ]
  signs.count(sign => sign) >= 2
}

fn has_extension(cell: Str) -> Bool {
  extension = unquoted(cell).cut_last('.').1 else return false
  not extension.is_empty() and extension.bytes.all(byte => byte.is_letter() or byte.is_digit())
}

fn unquoted(cell: Str) -> Str { cell.trim().trim_chars("\"") }

fn as_break(cell: Str) -> Bool? {
  match cell {
    "Y" | "y" => true
    "" | "N" | "n" => false
    else => none
  }
}

fn parse_break(cell: Str) -> Bool {
  as_break(cell) else fail BadRow { reason: "the document break should be Y or blank" }
}

// Returns none for a blank cell.
fn parse_count(cell: Str) -> Size? {
  if cell.is_empty() { return none }
  if cell.parse_digits(10) is some(number) and Size.of(number) is some(count) { return count }
  fail BadRow { reason: "\"{cell}\" isn't a page count" }
}
