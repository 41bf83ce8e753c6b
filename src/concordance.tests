fn rows_of(text: Str) -> List<Text> {
  var rows = List<Text>()
  each_row(text.replace("|", "\u{14}"), (line, cells) => rows.push("{line}: {cells.join("/")}"))
  rows
}

test "cells may be quoted, bare or empty" {
  expect rows_of("þaþ|þþ|b|\r\n\r\nþcþ") == ["1: a//b/", "3: c"]
}

test "a quoted cell may hold a line break or a thorn" {
  expect rows_of("þa\nbþ|þHafþórþ\nþcþ\n") == ["1: a\nb/Hafþór", "3: c"]
}

test "plain CSV is read too" { expect rows_of("a,b\n\"c,d\",e") == ["1: a/b", "2: c,d/e"] }

test "a file that ends inside a quote is broken" {
  expect rows_of(each("þaþ\nþb", "a,b\n\"c")) fails Broken { line: 2, .. }
}

table Piece | text: Str {
  thorn     | "þ"
  bar       | "|"
  cr        | "\r"
  lf        | "\n"
  letter    | "é"
}

test "any mix of delimiters is read or refused" (pieces: List<Piece>) {
  _ = rows_of(pieces.map(piece => piece.text).join("")) catch Broken(_) { return }
}

test "a spreadsheet's blank rows are skipped" {
  expect rows_of("a,b\n,\n \nc,d") == ["1: a/b", "4: c/d"]
}

table Cell | text: Str {
  empty    | ""
  space    | " "
  word     | "a"
  lines    | "a\nb"
}

test "the two formats give the same rows" (drawn: List<(Cell, List<Cell>)>) {
  var with_thorns = "a|b\n", with_commas = "a,b\n"
  for (first, rest) in drawn {
    cells: List<Cell> = [first] + rest
    with_thorns.add(cells.map(cell => "þ{cell.text}þ").join("|") + "\n")
    with_commas.add(cells.map(cell => "\"{cell.text}\"").join(",") + "\n")
  }

  expect rows_of(with_commas) == rows_of(with_thorns)
}
