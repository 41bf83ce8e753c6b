// Reads an Opticon file (.opt), which has a row for each page:
// stamp, volume label, image path, document break, folder break, box break, page count.
import ./bad_lines { BadLine, BadLines, Broken, most_text, too_long }
import ./encodings
import ./stamps { Stamp }

pub data Row { stamp: Stamp, path: Text, starts_document: Bool, page_count: Size? }

pub data PageIndex { rows: List<Row> = [], bad_lines: BadLines = BadLines.new() }

data BadRow { reason: Text }
data NoGoodRow {}

// The cells after the path. A row may leave them off.
const trailing_cells = 4

const too_few_cells = "expected a stamp, a volume and a path"
const no_good_row = "there's no good row in the first megabyte, so the rest wasn't read"

// `read(at, count)` returns exactly those bytes of the file.
pub fn read_from<E>(size: Size, read: fn(Int, Int) -> List<u8> fails E) -> PageIndex {
  var reader = Reader {}
  {
    encodings.each_piece(
      size,
      read,
      (piece, is_last) => reader.add(piece, is_last),
    ) catch NoGoodRow(_) {
      return reader.refusal()
    }
  } catch Broken(broken) {
    reader.index.bad_lines.end_with(broken)
  }

  reader.index
}

// `text` is as much of the current line as has come.
type Reader {
  index: PageIndex = PageIndex {},
  line: Int = 1,
  text: Text = "",
  is_after_cr: Bool = false,
}

fn Reader.add(edit self, piece: Str, is_last: Bool) {
  lines = (if @is_after_cr { piece.trim_prefix("\n") } else { piece })
    .replace("\r\n", "\n")
    .replace("\r", "\n")
  @is_after_cr = piece.ends_with("\r")

  var at = 0
  while at < lines.size {
    end = at + lines[at..].find_or_end('\n')
    if @text.size <= most_text { @text.add(lines[at..end]) }
    if end < lines.size { @end_line() }
    at = lines.bytes.skip(end, "\n")
    @line += at - end
  }

  if is_last { @end_line() } else if @index.rows.is_empty() { fail NoGoodRow {} }
}

fn Reader.end_line(edit self) {
  if @text.size > most_text {
    @index.bad_lines.add(@line, if @text.has(',') { too_long } else { too_few_cells })
  } else if not @text.is_blank() {
    @index.rows.push(parse_row(@text)) catch e {
      reason = match e {
        BadRow(row) => row.reason
        stamps.StampError(problem) => problem.message()
      }

      @index.bad_lines.add(@line, reason)
    }
  }

  @text.clear()
}

// A file with no good row in its first piece is likely no index at all, so it gets just one line.
fn Reader.refusal(self) -> PageIndex {
  is_one_cell = @line == 1 and not @text.has(',')
  reason = if is_one_cell { too_few_cells } else { no_good_row }
  PageIndex { bad_lines: BadLines.new([BadLine { line: 1, reason }]) }
}

fn parse_row(line: Str) -> Row {
  cells = line.split(',').list()
  if cells.size < 3 { fail BadRow { reason: too_few_cells } }

  path_end = end_of_path(cells)
  path = cells[2..path_end].join(",")
  trailing = cells[path_end..]
  Row {
    stamp: stamps.parse_or_fail(unquoted(cells[0])),
    path: unquoted(path),
    starts_document: parse_break(unquoted(trailing.get(0) else "")),
    page_count: parse_count(unquoted(trailing.get(3) else "")),
  }
}

// The format has no escapes, so extra cells may be more of the path, or come after the page count.
fn end_of_path(cells: [Str]) -> Int {
  longest = max(3, cells.size - trailing_cells)
  for end in 3..longest {
    if ends_path(cells[end - 1], cells[end..end + trailing_cells]) { return end }
  }

  longest
}

// Any one of these signs may turn up within a path, or be lacking from a row, so it takes two.
fn ends_path(cell: Str, trailing: [Str]) -> Bool {
  signs = [
    has_extension(cell),
    as_break(unquoted(trailing[0])) is not none,
    not trailing.any(next => has_extension(next) or next.has('/') or next.has('\\')),
  ]
  signs.count(sign => sign) >= 2
}

fn has_extension(cell: Str) -> Bool {
  extension = unquoted(cell).cut_last('.').1 else return false
  not extension.is_empty() and extension.bytes.all(byte => byte.is_letter() or byte.is_digit())
}

fn unquoted(cell: Str) -> Str { cell.trim().trim_chars("\"") }

fn as_break(cell: Str) -> Bool? {
  match cell {
    "Y" | "y" => true
    "" | "N" | "n" => false
    else => none
  }
}

fn parse_break(cell: Str) -> Bool {
  as_break(cell) else fail BadRow { reason: "the document break should be Y or blank" }
}

// Returns none for a blank cell.
fn parse_count(cell: Str) -> Size? {
  if cell.is_empty() { return none }
  if cell.parse_digits(10) is some(number) and Size.of(number) is some(count) { return count }
  fail BadRow { reason: "\"{cell}\" isn't a page count" }
}
