// What the sender has declared about a delivery, as rows of a CSV file.
import csv
import ./encodings
import ./stamps { StampRange, have_page }

pub data Declarations {
  spans: List<StampRange> = [],
  withheld: List<StampRange> = [],
  replaced: List<VolumeRange> = [],
  slip_sheets: List<VolumeRange> = [],
  volumes: List<Text> = [],  // earliest first
}

// The pages of a slipsheet row are withheld, with or without a withheld row.
pub fn Declarations.all_withheld(self) -> List<StampRange> {
  claim every prefix: Text {
    every number: Int {
      have_page(result, prefix, number)
        == (have_page(@withheld, prefix, number) or @has_slipsheet_row(prefix, number))
    }
  }

  @withheld + @slip_sheets.map(row => row.pages)
}

pub spec fn Declarations.has_slipsheet_row(self, prefix: Text, number: Int) -> Bool {
  any row in @slip_sheets { row.pages.has_page(prefix, number) }
}

pub data VolumeRange { pages: StampRange, volume: Text }

pub data Invalid { line: Size, reason: Text }

type Kind = span | withheld | replaced | slipsheet | volume

// Any mistake fails the whole file, since a row that was skipped would change the verdicts.
pub fn parse(bytes: [u8]) -> Declarations {
  declared = parse_rows(encodings.decode(bytes)) catch csv.ParseError(e) {
    fail Invalid { line: e.line, reason: "{e.kind.message()}" }
  }

  if declared.spans.is_empty() { fail Invalid { line: 1, reason: "no span is declared" } }
  declared
}

fn parse_rows(text: Str) -> Declarations {
  var rows = csv.named_reader(text, csv.guess_separator(text))
  rows.rename_columns(name => name.trim().lower_ascii())
  if not ["declared", "first", "last", "volume"].all(name => rows.names.has(name)) {
    fail Invalid {
      line: 1,
      reason: "the header needs the columns Declared, First, Last and Volume",
    }
  }

  var declared = Declarations {}
  while rows.next() {
    if rows.row.all(value => value.is_blank()) { continue }
    declared.add_row(rows) catch stamps.StampError(e) {
      fail Invalid { line: rows.line, reason: e.message() }
    }
  }

  declared
}

fn Declarations.add_row(edit self, row: csv.Reader) {
  kind = Kind.from_name(cell(row, "declared").lower_ascii()) else fail Invalid {
    line: row.line,
    reason: "expected span, withheld, replaced, slipsheet or volume",
  }

  match kind {
    :span => @spans.push(pages_of(row))
    :withheld => @withheld.push(pages_of(row))
    :replaced => @replaced.push(VolumeRange { pages: pages_of(row), volume: volume_of(row) })
    :slipsheet => @slip_sheets.push(VolumeRange { pages: pages_of(row), volume: volume_of(row) })
    :volume => {
      name = volume_of(row)
      if @volumes.any(other => other.equals_no_case_ascii(name)) {
        fail Invalid { line: row.line, reason: "the volume is listed twice" }
      }

      // A cover letter often gives each volume's range, and those make up the span.
      if cell(row, "first") != "" or cell(row, "last") != "" { @spans.push(pages_of(row)) }
      @volumes.push(name)
    }
  }
}

fn cell(row: csv.Reader, column: Str) -> Text {
  (row.get(column) else panic("the header has every column")).trim()
}

// Both ends are required. Otherwise A1-A5 in one cell would pass for page 5 of the series A1-A.
fn pages_of(row: csv.Reader) -> StampRange {
  stamps.parse_range(cell(row, "first"), cell(row, "last"))
}

fn volume_of(row: csv.Reader) -> Text {
  name = cell(row, "volume")
  if name.is_empty() {
    fail Invalid { line: row.line, reason: "the row needs a volume" }
  }

  name
}
