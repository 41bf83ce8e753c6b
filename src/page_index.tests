import ./samples

fn parse(file: [u8]) -> PageIndex { samples.page_index_of(file) }

fn row(stamp: Str, path: Str, starts_document: Bool = false, page_count: Size? = none) -> Row {
  Row { stamp: stamps.parse_or_fail(stamp), path, starts_document, page_count }
}

test "rows are read, with or without their last cells" {
  index = parse("A1,V1,I\\A1.tif,Y,,,3\r\nA2,V1,I\\A2.tif,,,,\r\n\r\n\"A3\",V1,\"I\\A3.tif\"")
  expect index == PageIndex {
    rows: [row("A1", `I\A1.tif`, true, 3), row("A2", `I\A2.tif`), row("A3", `I\A3.tif`)],
  }
}

test "a path may have commas" {
  expect parse("A1,V1,Smith, J/A1.tif,Y,,,1").rows == [row("A1", "Smith, J/A1.tif", true, 1)]
}

test "a bad line is reported, and the others are kept" {
  bad = each("A2,V1", "cover,V1,c.tif,,,,", "A2,V1,A2.tif,maybe,,,", "A2,V1,A2.tif,Y,,,-1")
  index = parse("A1,V1,A1.tif\n{bad}\nA3,V1,A3.tif")
  expect index.rows == [row("A1", "A1.tif"), row("A3", "A3.tif")]
  expect index.bad_lines.map(fault => fault.line) == [2]
}

test "any bytes can be read as a page index" (bytes: List<u8>) { _ = parse(bytes) }

test "rows may end in a bare CR, or in a comma too many" {
  text = each("A1,V1,1.tif,Y,,,2\rA2,V1,2.tif,,,,\r", "A1,V1,1.tif,Y,,,2,\nA2,V1,2.tif,,,,,\n")
  expect parse(text) == PageIndex { rows: [row("A1", "1.tif", true, 2), row("A2", "2.tif")] }
}

table Ending | text: Str {
  lf         | "\n"
  cr_lf      | "\r\n"
  cr         | "\r"
}

table Folder | text: Str {
  plain      | `I\`
  with_comma | "Smith, J/"
  like_image | "a.tif,Y/"
  like_break | "Doe, Y, Jr/"
  firm       | "Ames, Best, Cole, Dunn, Eng Inc., LLP/"
}

type SpareCommas = Int where 0 <= it <= 5

test "every row reads back as it was written" (
  drawn: List<(List<Folder>, Bool, Size?, SpareCommas, Ending)>,
) {
  var text = "", rows = List<Row>()
  for at, (folders, starts, count, spare, ending) in drawn {
    path = folders.map(folder => folder.text).join("") + "scan.TIF"
    text.add("A{at},V1,{path},{if starts { "Y" } else { "" }},,,")
    if count is some(pages) { text.add("{pages}") }
    text.add(",".repeat(spare) + ending.text)
    rows.push(row("A{at}", path, starts, count))
  }

  index = parse(text + "the end")
  expect index.rows == rows
  expect index.bad_lines.map(bad => bad.line) == [rows.size + 1]
}

table Name        | text: Str {
  image           | "A1.tif"
  numbered        | "A1.001"
  letter          | "Re, again.docx"
  bare            | "A1"
  bare_with_comma | "Smith, John"
}

table Spare  | text: Str {
  blank      | ""
  like_break | "Y"
  number     | "7"
  note       | "see log"
  like_path  | `I\A2.tif`
}

test "cells after the page count change nothing, whatever the path and even in a bad row" (
  folders: List<Folder>,
  name: Name,
  is_quoted: Bool,
  spare: List<Spare>,
) {
  path = folders.map(folder => folder.text).join("") + name.text
  start = if is_quoted { "A1,V1,\"{path}\"" } else { "A1,V1,{path}" }
  more = spare.map(cell => ",{cell.text}").join("")
  expect parse("{start},Y,,,2{more}").rows == [row("A1", path, true, 2)]
  for cells in [",,,", "n,Y,Y,", "Y,Folder 1,Box 2,3", "Y,,,many"] {
    expect parse("{start},{cells}{more}") == parse("{start},{cells}")
  }

  // Without an extension, these could as well be more of the path.
  if name.text.has('.') {
    for cells in ["maybe,,,", "Y,1/2,3.4,5"] {
      expect parse("{start},{cells}{more}") == parse("{start},{cells}")
    }
  }
}

test "an index reads the same, wherever its pieces end" (
  drawn: List<(Bool, List<Ending>)>,
  cut: Size,
) {
  var text = ""
  for (is_good, endings) in drawn {
    text.add(if is_good { "A2,V1,A2.tif,Y,,,1," } else { "cover" })
    for ending in endings { text.add(ending.text) }
  }

  (first, at) = ("A1,V1,A1.tif\r", cut % (text.size + 1))
  var reader = Reader {}
  expect reader.add(first + text[..at], is_last: false) succeeds
  expect reader.add(text[at..], is_last: true) succeeds
  expect reader.index == parse(first + text)
}

test "a long index is only read on if its first megabyte has a good row" {
  junk = ("x".repeat(1023) + "\n").repeat(1023)
  expect parse("{junk}A1,V1,1.tif\n{junk}A2,V1,2.tif").rows
    == [row("A1", "1.tif"), row("A2", "2.tif")]
  expect parse("{junk}{"\n".repeat(1024)}A1,V1,1.tif") == PageIndex {
    bad_lines: [BadLine { line: 1, reason: "{no_good_row}, so the rest wasn't read" }],
  }
}

test "a page index of zeros gets the same words, however long it is" {
  expect parse("\u{0}".repeat(each(1, 2 << 20)))
    == PageIndex { bad_lines: [BadLine { line: 1, reason: too_few_cells }] }
}
