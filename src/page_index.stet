// Reads an Opticon file (.opt), which has a row for each page:
// stamp, volume label, image path, document break, folder break, box break, page count.
import ./bad_lines { BadLine, Broken, max_row_size, too_long }
import ./encodings
import ./stamps { Stamp }

pub data Row { stamp: Stamp, path: Text, starts_document: Bool, page_count: Size? }

pub data PageIndex { rows: List<Row> = [], bad_lines: List<BadLine> = [] }

data BadRow { reason: Text }

// The cells after the path. A row may leave them off.
const trailing_cells = 4

const too_few_cells = "expected a stamp, a volume and a path"
const no_good_row = "there's no good row in the first megabyte"

// `read(at, count)` returns exactly those bytes of the file.
pub fn read_from<E>(size: Size, read: fn(Int, Int) -> List<u8> fails E) -> PageIndex {
  var reader = Reader {}
  encodings.each_piece(size, read, (piece, is_last) => {
    reader.add(piece, is_last)
  }) catch Broken(broken) {
    broken.add_to(edit reader.index.bad_lines)
  }

  reader.index
}

// `text` is as much of the current line as has come.
type Reader {
  index: PageIndex = PageIndex {},
  line: Int = 1,
  text: Text = "",
  ended_in_cr: Bool = false,  // The last piece did, so an LF may follow.
}

const line_ends = ascii_set("\r\n")

// Fails if the rest isn't worth reading.
fn Reader.add(edit self, piece: Str, is_last: Bool) {
  var at = 0
  while at < piece.size {
    end = at + piece.bytes[at..].find_in_or_end(line_ends)
    if @text.size <= max_row_size { @text.add(piece[at..end]) }
    if end < piece.size { @end_line() }

    var is_after_cr = end == 0 and @ended_in_cr
    at = piece.bytes.skip(end, line_ends)
    for byte in piece.bytes[end..at] {
      if not (is_after_cr and byte == '\n') { @line += 1 }
      is_after_cr = byte == '\r'
    }
  }

  @ended_in_cr = piece.ends_with("\r")
  if is_last {
    @end_line()
  } else if @index.rows.is_empty() {
    fail @refusal()
  } else {
    bad_lines.check_room(@index.bad_lines, @line)
  }
}

fn Reader.end_line(edit self) {
  if @text.size > max_row_size or not @text.is_blank() {
    @index.rows.push(parse_row(@text)) catch e {
      reason = match e {
        BadRow(row) => row.reason
        stamps.StampError(problem) => problem.message()
      }

      @index.bad_lines.push(BadLine { line: @line, reason })
    }
  }

  @text.clear()
}

// Says why a file with no good row in its first piece is read no further.
fn Reader.refusal(self) -> Broken {
  // The zeros of a failed copy have no comma and no line end. However many of them there are, they
  // get the words that a short file of them does.
  if @line == 1 and not @text.has(',') {
    return Broken { line: 1, reason: too_few_cells, extent: :only_line }
  }

  Broken { line: 1, reason: no_good_row, extent: :whole_file }
}

fn parse_row(line: Str) -> Row {
  [stamp, volume, _] = first_cells(line, 3) else fail BadRow { reason: too_few_cells }
  if line.size > max_row_size { fail BadRow { reason: too_long } }

  (path, trailing) = cut_path(line[stamp.size + volume.size + 2..])
  Row {
    stamp: stamps.parse_or_fail(unquoted(stamp)),
    path: unquoted(path),
    starts_document: parse_break(unquoted(trailing.get(0) else "")),
    page_count: parse_count(unquoted(trailing.get(3) else "")),
  }
}

// A line may have millions of cells, so they're never all listed.
fn first_cells(text: Str, count: Size) -> List<Str> {
  var cells = List<Str>()
  for cell in text.split(',') {
    if cells.size == count { break }
    cells.push(cell)
  }

  cells
}

// Returns the path that the text begins with, and the next few cells. The format has no escapes, so
// extra cells may be more of the path, or come after the page count.
fn cut_path(text: Str) -> (Str, List<Str>) {
  var start = 0
  loop {
    var cells = first_cells(text[start..], trailing_cells + 2)
    last = cells.remove(0)
    end = start + last.size
    if cells.size <= trailing_cells or ends_path(last, cells[..trailing_cells]) {
      return (text[..end], cells)
    }

    start = end + 1
  }
}

// Any one of these signs may turn up within a path, or be lacking from a row, so it takes two.
fn ends_path(cell: Str, trailing: [Str]) -> Bool {
  signs = [
    has_extension(cell),
    as_break(unquoted(trailing[0])) is not none,
    not trailing.any(next => has_extension(next) or next.has('/') or next.has('\\')),
  ]
  signs.count(sign => sign) >= 2
}

fn has_extension(cell: Str) -> Bool {
  extension = unquoted(cell).cut_last('.').1 else return false
  not extension.is_empty() and extension.bytes.all(byte => byte.is_letter() or byte.is_digit())
}

fn unquoted(cell: Str) -> Str { cell.trim().trim_chars("\"") }

fn as_break(cell: Str) -> Bool? {
  match cell {
    "Y" | "y" => true
    "" | "N" | "n" => false
    else => none
  }
}

fn parse_break(cell: Str) -> Bool {
  as_break(cell) else fail BadRow { reason: "the document break should be Y or blank" }
}

// Returns none for a blank cell.
fn parse_count(cell: Str) -> Size? {
  if cell.is_empty() { return none }
  if cell.parse_digits(10) is some(number) and Size.of(number) is some(count) { return count }
  fail BadRow { reason: "\"{cell}\" isn't a page count" }
}
