// Reads a document index (.dat), which says where each document begins and ends, and which
// documents are attached to which.
import ./bad_lines { BadLine, Broken, too_long }
import ./document_rows { Reader, Row }
import ./encodings
import ./numbers { Number, Range }
import ./stamps { StampRange }

// What a record says of its family. It's all blank for a document that stands alone.
pub data Ties {
  family: Range? = none,
  parent: Number? = none,
  attachments: List<Number> = [],
  known: Kinds = Kinds {},  // The others are only blank because no index had a column for them.
}

pub data Kinds { family: Bool = true, parent: Bool = true, attachments: Bool = true }

pub const unknown_ties = Ties { known: Kinds { family: false, parent: false, attachments: false } }

pub fn Ties.are_unknown(self) -> Bool { @known == unknown_ties.known }

// Takes each kind of tie that isn't known from an earlier record.
pub fn Ties.inherit(edit self, earlier: Ties) {
  if not @known.family {
    (@family, @known.family) = (earlier.family, earlier.known.family)
  }

  if not @known.parent {
    (@parent, @known.parent) = (earlier.parent, earlier.known.parent)
  }

  if not @known.attachments {
    (@attachments, @known.attachments) = (earlier.attachments, earlier.known.attachments)
  }
}

// Returns the first pages of the parent and the attachments.
pub fn Ties.relatives(self) -> List<Number> {
  if @parent is some(parent) { @attachments + [parent] } else { @attachments }
}

pub data Record { pages: StampRange, ties: Ties, faults: List<Fault> = [] }

// A record with one of these is still used, without the cell that's at fault.
pub table Fault | message: Str {
  page_count    | "the page count isn't the size of the range"
  family        | "the family isn't a range of this series"
  parent        | bad_relative
  attachments   | bad_relative
}

const bad_relative = "the parent or an attachment isn't a stamp of this series"

// Returns true if the fault is in a kind of tie that's among these.
pub fn Kinds.can_correct(self, fault: Fault) -> Bool {
  match fault {
    :page_count => false
    :family => @family
    :parent => @parent
    :attachments => @attachments
  }
}

pub data DocumentIndex { records: List<Record> = [], bad_lines: List<BadLine> = [] }

// The usual headings of each column, best first, in capitals and with only their letters.
table Column   | headings: Str {
  first        | "BEGBATES BEGINBATES BATESBEG BATESBEGIN PRODBEG PRODBEGBATES BEGDOC BEGNO"
  last         | "ENDBATES BATESEND PRODEND PRODENDBATES ENDDOC ENDNO"
  family_first | "BEGATTACH BEGINATTACH ATTACHBEG ATTACHBEGIN PRODBEGATTACH BEGFAMILY"
  family_last  | "ENDATTACH ATTACHEND PRODENDATTACH ENDFAMILY"
  parent       | "PARENTBATES PARENTID"
  attachments  | "ATTACHBATES CHILDBATES ATTACHIDS ATTACHMENTIDS"
  page_count   | "PGCOUNT PAGECOUNT PAGES"
}

// If the stamps come from a PROD heading, these come before the usual ones, which are then likely
// to have the sender's own control numbers.
table Column.headings_beside_prod(self) -> Str {
  :family_first => "PRODBEGATTACH"
  :family_last  => "PRODENDATTACH"
  else          => ""
}

data Header { positions: Map<Column, Size>, width: Size }

const no_header = "the header needs columns such as BEGBATES and ENDBATES"

// `read(at, count)` returns exactly those bytes of the file. The header has to be in its first
// megabyte.
pub fn read_from<E>(size: Size, read: fn(Int, Int) -> List<u8> fails E) -> DocumentIndex {
  var index = DocumentIndex {}, header: Header? = none, reader: Reader? = none
  encodings.each_piece(size, read, (piece, is_last) => {
    var rows = reader.take() else Reader.new(piece, is_last), at = 0
    while rows.next(piece, edit at, is_last) {
      if header is some(columns) {
        index.add_row(columns, rows.row)
      } else {
        found = parse_header(rows.row)
        rows.keep_only(found.wanted())
        header = found
      }
    }

    if is_last { return }
    if header is none {
      fail Broken { line: rows.next_row_line(), reason: no_header }
    }

    bad_lines.check_room(index.bad_lines, rows.next_row_line())
    reader = rows
  }) catch Broken(broken) {
    broken.add_to(edit index.bad_lines)
  }

  index
}

fn Header.wanted(self) -> List<Bool> {
  positions = @positions.values()
  List.filled_by(@width, at => positions.has(at))
}

fn parse_header(row: Row) -> Header {
  headings = List.filled_by(
    row.width,
    at => row.cell(at).upper_ascii().bytes.filter(byte => byte.is_letter()),
  )
  ends = (find_best(headings, Column.first.headings), find_best(headings, Column.last.headings))
  (some(first), some(last)) = ends else fail Broken { line: row.line, reason: no_header }
  is_prod = headings[first].starts_with("PROD") or headings[last].starts_with("PROD")

  var positions = Map<Column, Size>()
  for column in Column.all {
    preferred = if is_prod { column.headings_beside_prod() } else { "" }
    if find_best(headings, "{preferred} {column.headings}") is some(at) { positions[column] = at }
  }

  Header { positions, width: row.width }
}

// Returns the position in `headings` of the first of the names that's there.
fn find_best(headings: [List<u8>], names: Str) -> Size? {
  for name in names.words() {
    if headings.find_where(heading => heading == name.bytes) is some(at) { return at }
  }

  none
}

fn DocumentIndex.add_row(edit self, header: Header, row: Row) {
  line = row.line
  if row.width != header.width {
    @bad_lines.push(BadLine {
      line,
      reason: "expected {header.width} cells, but found {row.width}",
    })
  } else if row.is_too_long() {
    @bad_lines.push(BadLine { line, reason: too_long })
  } else {
    @records.push(parse_record(header, row)) catch e {
      @bad_lines.push(BadLine { line, reason: e.message() })
    }
  }
}

// A column that the index doesn't have is blank.
fn cell(row: Row, header: Header, column: Column) -> Str {
  if header.positions.get(column) is some(at) { row.cell(at).trim() } else { "" }
}

fn parse_record(header: Header, row: Row) -> Record {
  pages = stamps.parse_range(cell(row, header, :first), cell(row, header, :last))
  var faults = List<Fault>()

  count = cell(row, header, :page_count)
  if not count.is_empty() and count.to_int() != pages.range.size() { faults.push(:page_count) }

  known = Kinds {
    family: header.positions.has(:family_first) or header.positions.has(:family_last),
    parent: header.positions.has(:parent),
    attachments: header.positions.has(:attachments),
  }

  family = parse_family(
    cell(row, header, :family_first),
    cell(row, header, :family_last),
    pages,
    edit faults,
  )
  parent = parse_relative(cell(row, header, :parent), pages, :parent, edit faults)
  attachments = cell(row, header, :attachments)
    .split_in(list_separators)
    .filter_map(text => parse_relative(text, pages, :attachments, edit faults))
  Record { pages, ties: Ties { family, parent, attachments, known }, faults }
}

const list_separators = ascii_set(";,")

fn parse_family(first: Str, last: Str, own: StampRange, edit faults: List<Fault>) -> Range? {
  if first.is_empty() and last.is_empty() { return none }
  family: StampRange? = stamps.parse_range(first, last) catch _ { none }
  if family is some(stated) and stated.series.prefix == own.series.prefix { return stated.range }

  faults.push(:family)
  none
}

// Some tools name a document as its own parent, to say that it has none.
fn parse_relative(text: Str, own: StampRange, fault: Fault, edit faults: List<Fault>) -> Number? {
  if text.is_blank() { return none }
  if stamps.parse(text) is some(stamp) and stamp.series.prefix == own.series.prefix {
    return if stamp.number == own.range.first { none } else { stamp.number }
  }

  faults.push_unique(fault)
  none
}
