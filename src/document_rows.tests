// Gives the reader the text in two pieces, of which the first has up to `cut` bytes.
fn rows_of(written: Str, cut: Size = 0) -> List<Text> {
  text = written.replace("|", "\u{14}")
  first = text.first_bytes(cut)
  var reader = Reader.new(text, is_whole: true), rows = List<Text>()
  for (piece, is_last) in [(first, false), (text[first.size..], true)] {
    var at = 0
    while reader.next(piece, edit at, is_last) {
      cells = List.filled_by(reader.row.width, column => copy reader.row.cell(column))
      rows.push("{reader.row.line}: {cells.join("/")}")
    }
  }

  rows
}

fn rows_or_fault(text: Str, cut: Size = 0) -> List<Text> {
  rows_of(text, cut) catch broken { ["{broken.line}: {broken.reason}"] }
}

test "cells may be quoted, bare or empty" {
  expect rows_of("þaþ|þþ|b|\r\n\r\nþcþ") == ["1: a//b/", "3: c"]
}

test "a quoted cell may hold a line break or a thorn" {
  expect rows_of("þa\nbþ|þHafþórþ\nþcþ\n") == ["1: a\nb/Hafþór", "3: c"]
}

test "plain CSV is read too" { expect rows_of("a,b\n\"c,d\",e") == ["1: a/b", "2: c,d/e"] }

test "a file that ends inside a quote is broken" {
  expect rows_of(each("þaþ\nþb", "a,b\n\"c")) fails Broken { line: 2, .. }
}

table Piece | text: Str {
  thorn     | "þ"
  bar       | "|"
  cr        | "\r"
  lf        | "\n"
  letter    | "é"
}

test "any mix of delimiters is read or refused" (pieces: List<Piece>) {
  _ = rows_of(pieces.map(piece => piece.text).join("")) catch Broken(_) { return }
}

test "a spreadsheet's blank rows are skipped" {
  expect rows_of("a,b\n,\n \nc,d") == ["1: a/b", "4: c/d"]
}

table Cell | text: Str {
  empty    | ""
  space    | " "
  word     | "a"
  lines    | "a\nb"
}

test "the two formats give the same rows" (drawn: List<(Cell, List<Cell>)>) {
  var with_thorns = "a|b\n", with_commas = "a,b\n"
  for (first, rest) in drawn {
    cells: List<Cell> = [first] + rest
    with_thorns.add(cells.map(cell => "þ{cell.text}þ").join("|") + "\n")
    with_commas.add(cells.map(cell => "\"{cell.text}\"").join(",") + "\n")
  }

  expect rows_of(with_commas) == rows_of(with_thorns)
}

test "the rows are the same, wherever a piece ends" (pieces: List<Piece>) {
  text = "a|b\n" + pieces.map(piece => piece.text).join("")
  for cut in 1..=text.size { expect rows_or_fault(text, cut) == rows_or_fault(text) }
}

table CsvPiece | text: Str {
  quote        | "\""
  quoted       | ",\"a\n\"\"\""
  comma        | ","
  cr           | "\r"
  cr_lf        | "\r\n"
  lf           | "\n"
  space        | " "
  letter       | "é"
}

fn as_csv_reads(text: Str) -> List<Text> {
  var reader = csv.reader(text, ','), rows = List<Text>()
  while reader.next() catch e { return ["{e.line}: {e.kind.message()}"] } {
    if reader.row.any(cell => not cell.is_blank()) {
      rows.push("{reader.line}: {reader.row.join("/")}")
    }
  }

  rows
}

test "CSV is read or refused just as the library would" (has_mark: Bool, pieces: List<CsvPiece>) {
  text = (if has_mark { "\u{feff}" } else { "" }) + pieces.map(piece => piece.text).join("")
  for cut in 0..=text.size { expect rows_or_fault(text, cut) == as_csv_reads(text) }
}
