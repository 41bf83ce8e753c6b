import ./declarations { Declarations }
import ./document_index { Kinds }
import ./model

fn record(volume: Volume, first: Number, last: Number, ties: Ties = Ties {}) -> Document {
  Document { pages: Range { first, last }, volume, ties }
}

fn replaces(volume: Volume, first: Number, last: Number) -> VolumePages {
  VolumePages { volume, pages: NumberSet.of([Range { first, last }]) }
}

fn overlaps_of(documents: [Document]) -> List<Text> {
  series = Series { prefix: "A", width: 1 }
  named = Volumes.new([], Declarations { volumes: ["V1", "V2"] })
  var findings = Findings.new([])
  check_overlaps(documents, series, named, edit findings)
  findings.lines(:overlaps)
}

test "a later record supersedes an earlier one only with a declared replacement" {
  (original, later) = (record(1, 1, 3), record(2, 1, 3))
  expect standing([later, original], [replaces(2, 2, 2)]) == [later]
  expect standing([later, original], [replaces(2, 4, 4)]) == [original, later]
  expect standing([later, original], [replaces(1, 1, 3)]) == [original, later]
}

test "a replacement may split a document" {
  expect standing([record(1, 1, 3), record(2, 1, 1), record(2, 2, 3)], [replaces(2, 1, 3)])
    == [record(2, 1, 1), record(2, 2, 3)]
}

test "a replacement page stays in its document" {
  expect standing([record(1, 1, 3), record(2, 2, 2)], [replaces(2, 2, 2)]) == [record(1, 1, 3)]
}

test "a replacement keeps its family, unless its index says otherwise" {
  attached = Ties { parent: 1 }
  original = record(1, 2, 2, attached)
  expect standing([original, record(2, 2, 2, unknown_ties)], [replaces(2, 2, 2)])
    == [record(2, 2, 2, attached)]
  expect standing([original, record(2, 2, 2)], [replaces(2, 2, 2)]) == [record(2, 2, 2)]
}

test "the pages that records share are reported" {
  expect overlaps_of([record(1, 1, 9), record(1, 2, 3), record(2, 9, 10), record(2, 11, 11)]) == [
    "A2 - A3 (2 pages): in two document records (V1 and V1)",
    "A9: in two document records (V1 and V2)",
  ]
}

test "an overlap is one range, whichever volume's record begins first" {
  expect overlaps_of([record(1, 1, 2), record(2, 2, 3), record(1, 3, 4)])
    == ["A2 - A3 (2 pages): in two document records (V1 and V2)"]
}

test "only the replacing volume's record takes over a family" {
  undeclared = record(3, 2, 2, unknown_ties)
  expect standing(
    [record(1, 2, 2, Ties { parent: 1 }), record(2, 2, 2), undeclared],
    [replaces(2, 2, 2)],
  ) == [record(2, 2, 2), undeclared]
}

test "a replacement keeps the family of the latest record that it supersedes" {
  records = [
    record(2, 3, 3, Ties { parent: 2 }),
    record(1, 3, 3, Ties { parent: 1 }),
    record(3, 3, 3, unknown_ties),
  ]
  expect standing(records, [replaces(3, 3, 3)]) == [record(3, 3, 3, Ties { parent: 2 })]
}

test "a superseded record that lacks a column doesn't hide an earlier one's tie" {
  only_parent = Ties { known: Kinds { family: false, attachments: false } }
  records = [
    record(1, 3, 3, Ties { parent: 1, attachments: [4] }),
    record(2, 3, 3, only_parent),
    record(3, 3, 3, each(only_parent, unknown_ties)),
  ]
  expect standing(records, [replaces(3, 3, 3)]) == [record(3, 3, 3, Ties { attachments: [4] })]
}

type Page = Int where 1 <= it <= 4
type FewVolumes = Int where 1 <= it <= 3

fn replacements_of(replaced: [(FewVolumes, Page)]) -> List<VolumePages> {
  replaced.group_by(((volume, _)) => volume).map((volume, pages) => {
    VolumePages { volume, pages: NumberSet.of(pages.map(((_, page)) => Range.single(page))) }
  })
}

// Each column that the index has names the relative, or is blank if there's none.
fn ties_to(relative: Page?, known: Kinds) -> Ties {
  var ties = Ties { known }
  page = relative else return ties
  if known.family { ties.family = Range.single(page) }
  if known.parent { ties.parent = page }
  if known.attachments { ties.attachments = [page] }
  ties
}

test "the records that stand agree with a plain model" (
  drawn: List<(FewVolumes, Page, Page, Kinds, Page?)>,
  replaced: List<(FewVolumes, Page)>,
) {
  records = drawn.map(((volume, a, b, known, relative)) => {
    record(volume, min(a, b), max(a, b), ties_to(relative, known))
  })

  expect standing(records, replacements_of(replaced))
    == model.standing(records, replaced.map(((volume, page)) => (Int(volume), Int(page))))
}

fn puts_in_family(document: Document, page: Page) -> Bool {
  ties = document.ties
  document.pages.has(page)
    or ties.family?.has(page) == true
    or ties.parent == page
    or ties.attachments.has(page)
}

test "what the last volume says of a family is never lost" (
  drawn: List<(FewVolumes, Page, Page, (Page, Page)?, Page?, List<Page>)>,
  replaced: List<(FewVolumes, Page)>,
) {
  records = drawn.map(((volume, a, b, ends, parent, attachments)) => {
    record(volume, min(a, b), max(a, b), Ties {
      family: ends.map(((x, y)) => Range { first: min(x, y), last: max(x, y) }),
      parent: parent.map(page => Number(page)),
      attachments: attachments.map(page => Number(page)),
    })
  })

  left = standing(records, replacements_of(replaced))
  for sent in records.filter(document => document.volume == 3) {
    holders = left.filter(document => document.pages.has(sent.pages.first))
    for page in 1..=4 {
      if puts_in_family(sent, page) and not sent.pages.has(page) {
        expect holders.any(holder => puts_in_family(holder, page))
      }
    }
  }
}
