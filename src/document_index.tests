import ./samples

fn parse(file: [u8]) -> DocumentIndex { samples.document_index_of(file) }

fn index_of(text: Str) -> DocumentIndex { parse(text.replace("|", "\u{14}")) }

test "a record has its range and its ties" {
  index = index_of("""
    þSubjectþ|þBeg Batesþ|þend_batesþ|þBegAttachþ|þEndAttachþ|þParentIDþ|þAttachIDsþ|þPgCountþ
    þHi, allþ|þA1þ|þA2þ|þA1þ|þA4þ|þA1þ|þA3; A4þ|þ2þ
    þþ|þA3þ|þA3þ|þþ|þþ|þA1þ|þþ|þþ
    """)
  expect index == DocumentIndex {
    records: [
      Record {
        pages: stamps.parse_range("A1", "A2"),
        ties: Ties { family: Range { first: 1, last: 4 }, attachments: [3, 4] },
      },
      Record { pages: stamps.parse_range("A3", "A3"), ties: Ties { parent: 1 } },
    ],
  }
}

test "stamps are preferred to a sender's own control numbers" {
  expect index_of("BEGDOC|ENDDOC|BEGBATES|ENDBATES\nC7|C8|A1|A2").records
    == [Record { pages: stamps.parse_range("A1", "A2"), ties: unknown_ties }]
}

test "a bad cell is a fault, and its record is kept" {
  index = index_of("BEGBATES|ENDBATES|BEGATTACH|ENDATTACH|PARENTID|PAGES\nA1|A2|A1||B1|3")
  expect index.records.map(record => record.faults) == [[:page_count, :family, :parent]]
}

test "a bad row is reported, and the others are kept" {
  index = index_of("BEGBATES|ENDBATES\nA1|A1\n{each("A3|A2", "A2", "A2|A2|x", "A2|")}\nA4|A4")
  expect index.records.size == 2
  expect index.bad_lines.map(bad => bad.line) == [3]
}

test "a file without the main columns isn't read" {
  index = index_of("FROM|TO\nA1|A2")
  expect index.records.is_empty() and index.bad_lines.map(bad => bad.line) == [1]
}

test "any bytes can be read as a document index" (bytes: List<u8>) {
  _ = parse(bytes)
  _ = parse(concat(["BEGBATES\u{14}ENDBATES\n", bytes]))
}

test "a stray byte in a subject doesn't cost the records of a UTF-8 index" {
  start = "þBEGBATESþ|þENDBATESþ|þSubjectþ\nþA1þ|þA1þ|þBob".replace("|", "\u{14}")
  expect parse(concat([start, [0x92], "sþ"])) == DocumentIndex {
    records: [Record { pages: stamps.parse_range("A1", "A1"), ties: unknown_ties }],
  }
}

test "either end of the family's range is a column for it" {
  index = index_of("BEGBATES|ENDBATES|{each("BEGATTACH", "ENDATTACH")}\nA1|A1|\nA2|A2|A2")
  known = Kinds { parent: false, attachments: false }
  expect index.records.all(record => record.ties == Ties { known })
  expect index.records[0].faults.is_empty() and index.records[1].faults == [:family]
}

table StampHeadings | first: Str     | last: Str      | is_prod: Bool {
  bates             | "BEGBATES"     | "ENDBATES"     | false
  document          | "BEGDOC"       | "ENDDOC"       | false
  prod              | "Prod Beg"     | "Prod End"     | true
  prod_bates        | "PRODBEGBATES" | "PRODENDBATES" | true
  half_prod         | "BEGBATES"     | "PRODEND"      | true
}

test "the family is read from the columns that go with the stamps, in any order" (
  headings: StampHeadings,
  places: [u8; 8],
) {
  for first in ["BEGATTACH", "BEGINATTACH", "ATTACHBEG", "ATTACHBEGIN"] {
    for last in ["ENDATTACH", "ATTACHEND"] {
      columns = [
        (headings.first, "A3"),
        (headings.last, "A3"),
        (if headings == :bates { "PRODBEG" } else { "BEGNO" }, "C7"),
        (if headings == :bates { "PRODEND" } else { "ENDNO" }, "C7"),
        ("PRODBEGATTACH", "A1"),
        ("PRODENDATTACH", "A5"),
        (first, "A2"),
        (last, "A4"),
      ]
      order = List.filled_by(8, at => at).sorted_by(at => places[at])
      header = order.map(at => columns[at].0).join("|")
      row = order.map(at => columns[at].1).join("|")
      family = if headings.is_prod {
        Range { first: 1, last: 5 }
      } else {
        Range { first: 2, last: 4 }
      }

      expect index_of("{header}\n{row}").records.map(record => record.ties.family) == [family]
    }
  }
}

test "a long index is read whole, even if its first megabyte ends inside a cell" {
  (separator, quote) = each(("|", "þ"), (",", "\""), (";", "\""))
  text = "Dear\tSir,\n{"x".repeat(1000)}\t,\n".repeat(1100)
  rows = "BEGBATES/ENDBATES/TEXT\nA1/A1/{quote}{text}{quote}\nA2/A2/\nA3"
  index = index_of(rows.replace("/", separator))
  expect index.records.map(record => record.pages.range.first) == [1, 2]
  expect index.bad_lines.map(bad => bad.line) == [2204]
}

test "an index that's blank for its first megabyte is reported" {
  index = index_of(" ".repeat(1 << 20) + "\nBEGBATES,ENDBATES\nA1,A1")
  expect index.bad_lines.map(bad => bad.reason) == ["{no_header}, so the rest wasn't read"]
}
