fn with_header(rows: Str) -> Declarations { parse("Declared,First,Last,Volume\n{rows}") }

test "each kind of row is read" {
  declared = with_header(
    "span,A1,A9,\nvolume,,,V2\nvolume,B1,B2,V1\nWithheld,A3,A3,\n,,,\nreplaced,A4,A5,V1"
  )
  expect declared == Declarations {
    spans: [stamps.parse_range("A1", "A9"), stamps.parse_range("B1", "B2")],
    withheld: [stamps.parse_range("A3", "A3")],
    replaced: [VolumeRange { pages: stamps.parse_range("A4", "A5"), volume: "V1" }],
    volumes: ["V2", "V1"],
  }
}

test "a slipsheet row withholds its pages" {
  declared = with_header("span,A1,A9,\nSlipSheet,A3,A5,v1\nwithheld,A7,A7,")
  sheets = stamps.parse_range("A3", "A5")
  expect declared.slip_sheets == [VolumeRange { pages: sheets, volume: "v1" }]
  expect declared.all_withheld() == [stamps.parse_range("A7", "A7"), sheets]
}

test "a spreadsheet may reorder the columns, add its own and use semicolons" {
  declared =
    parse("\u{feff}Note;VOLUME;Last;First;Declared\r\n\"per letter; 3 May\";;A9;A1;span\r\n")
  expect declared.spans == [stamps.parse_range("A1", "A9")]
}

test "a mistake is refused with its line" {
  row = each(
    "held,A1,A2,",
    "withheld,A2,A1,",
    "withheld,A1,B2,",
    "withheld,,,",
    "withheld,A1-A5,,",
    "replaced,A1,A2,",
    "slipsheet,A1,A2,",
    "slipsheet,A1,,V1",
    "volume,,,v1",
    "span,A1",
  )
  expect with_header("volume,A1,A9,V1\n{row}") fails Invalid { line: 3, .. }
}

test "a header and a span are required" {
  expect parse(each("", "span,A1,A9,")) fails Invalid { line: 1, .. }
  expect with_header("withheld,A1,A1,") fails Invalid { reason: "no span is declared", .. }
}
