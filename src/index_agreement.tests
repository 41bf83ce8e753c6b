import ./declarations { Declarations }
import ./document_index { Ties }

fn row(
  volume: Volume,
  number: Number,
  starts_document: Bool,
  page_count: Size? = none,
) -> PageMark {
  PageMark { number, last: number, volume, file_volume: volume, starts_document, page_count }
}

test "a volume's indexes have to agree on its documents" {
  marks = [
    row(1, 1, true, 1),
    row(1, 2, true),
    row(1, 3, false),
    row(1, 4, false),
    row(2, 4, true, 1),
  ]
  records = [(1, 2), (3, 4)].map(((first, last)) => {
    Document { pages: Range { first, last }, volume: 1, ties: Ties {} }
  })

  known = Evidence.new([], NumberSet.of([]), [])
  named = Volumes.new([], Declarations { volumes: ["V1", "V2"] })
  var findings = Findings.new([])
  check(records, marks, known, Series { prefix: "A", width: 1 }, named, edit findings)
  expect findings.lines(:indexes) == [
    "A1: the two indexes of V1 disagree on the page count",
    "A2 - A3 (2 pages): the two indexes of V1 disagree on whether a document begins here",
  ]
}
