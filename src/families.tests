import ./document_index { Ties, unknown_ties }
import ./evidence { Evidence, Sighted }
import ./model
import ./samples
import ./verdicts { Sighting, Status }

// The span is A1 to A9, and a page is present unless it's listed here.
fn faults_of(
  rows: [Str],
  missing: [Number] = [],
  withheld: [Number] = [],
  disputed: [Number] = [],
) -> List<Text> {
  index = samples.document_index_of(
    "BEGBATES,ENDBATES,BEGATTACH,ENDATTACH,PARENTID,ATTACHIDS\n{rows.join("\n")}"
  )
  records = index.records.map(record => Document {
    pages: record.pages.range,
    volume: 1,
    ties: record.ties,
  })

  faults_of_records(records, missing, withheld, disputed)
}

fn faults_of_records(
  records: [Document],
  missing: [Number],
  withheld: [Number],
  disputed: [Number],
) -> List<Text> {
  var sighted = List<Sighted>()
  for number in 1..=9 {
    if missing.has(number) or withheld.has(number) { continue }
    sighting = Sighting {
      volume: 1,
      condition: if disputed.has(number) { :misnamed } else { :sound },
    }

    sighted.push(Sighted { pages: Range.single(number), sighting })
  }

  known = Evidence.new(sighted, NumberSet.of(withheld.map(number => Range.single(number))), [])
  ledger = Ledger.new(NumberSet.of([Range { first: 1, last: 9 }]), known)
  var findings = Findings.new([])
  check(records, ledger, Series { prefix: "A", width: 1 }, edit findings)
  findings.lines(:families)
}

// Each way to say that A3 - A4 is attached to A1 - A2.
table Way              | parent: Str       | attachment: Str {
  by_range             | "A1,A2,A1,A4,,"   | "A3,A4,A1,A4,,"
  by_attachments_range | "A1,A2,,,,"       | "A3,A4,A1,A4,,"
  by_parent            | "A1,A2,,,,"       | "A3,A4,,,A1,"
  by_list              | "A1,A2,,,,A3"     | "A3,A4,,,,"
  by_all               | "A1,A2,A1,A4,,A3" | "A3,A4,A1,A4,A1,"
}

test "a family is incomplete if any of its pages is missing or disputed" {
  way = each(Way.all)
  rows = [way.parent, way.attachment]
  expect faults_of(rows, missing: [5]).is_empty()
  expect faults_of(rows, missing: [3, 4], disputed: [1])
    == ["A1 - A4 (4 pages): missing A3 - A4; disputed A1"]
}

test "a document that stands alone isn't a family" {
  expect faults_of([each("A1,A2,,,,", "A1,A2,A1,A2,,")], missing: [2]).is_empty()
}

test "a withheld member is explained, with or without a record" {
  way = each(Way.all)
  expect faults_of([way.parent, way.attachment], withheld: [3, 4]).is_empty()
  expect faults_of([way.parent], withheld: [3, 4]).is_empty()
  expect faults_of([way.attachment], withheld: [1, 2]).is_empty()
}

test "every member needs a record that puts it in the family" {
  expect faults_of(["A3,A4,,,A1,"]) == ["A1 - A4 (4 pages): no document begins at A1"]
  expect faults_of(["A1,A2,,,,A3;A5"]) == ["A1 - A5 (5 pages): no document begins at A3, A5"]
  expect faults_of(["A1,A2,A1,A4,,", each("A3,A4,,,,", "")])
    == ["A1 - A4 (4 pages): no member's record has A3 - A4"]
}

test "members have to agree on the family's range, and lie inside it" {
  expect faults_of(["A1,A2,A1,A4,,", each("A3,A5,A1,A5,,", "A3,A5,A1,A4,,", "A3,A5,A3,A5,,")])
    == ["A1 - A5 (5 pages): its records disagree on where it begins and ends"]
}

test "a family that runs past the span is incomplete" {
  expect faults_of(["A9,A9,A9,A11,,", "A10,A11,A9,A11,,"])
    == ["A9 - A11 (3 pages): the declared span leaves out A10 - A11"]
}

test "neighboring families are kept apart" {
  rows = ["A1,A1,A1,A2,,", "A2,A2,A1,A2,,", "A3,A3,A3,A4,,", "A4,A4,A3,A4,,"]
  expect faults_of(rows, missing: [2, 3])
    == ["A1 - A2 (2 pages): missing A2", "A3 - A4 (2 pages): missing A3"]
}

test "neighboring families are kept apart even if their faults are worded alike" {
  expect faults_of(["A1,A1,A1,A2,,", "A2,A2,A2,A2,,", "A3,A3,A3,A4,,", "A4,A4,A4,A4,,"]) == [
    "A1 - A2 (2 pages): its records disagree on where it begins and ends",
    "A3 - A4 (2 pages): its records disagree on where it begins and ends",
  ]
}

test "an attachment's own attachments are in the same family" {
  by_parents = ["A1,A1,,,,", "A2,A2,,,A1,", "A3,A3,,,A2,"]
  by_lists = ["A1,A1,,,,A2", "A2,A2,,,,A3", "A3,A3,,,,"]
  rows = each(by_parents, by_lists)
  expect faults_of(rows, missing: [3]) == ["A1 - A3 (3 pages): missing A3"]
  expect faults_of(rows, missing: [1, 3]) == ["A1 - A3 (3 pages): missing A1, A3"]
}

test "two records of a lone document are only a family if they give rival ranges for one" {
  expect faults_of(["A1,A2,,,,", "A1,A3,,,,"], disputed: [1, 2]).is_empty()
  expect faults_of(["A1,A2,,,,", "A1,A3,A1,A3,,"], disputed: [1, 2])
    == ["A1 - A3 (3 pages): disputed A1 - A2"]
  expect faults_of(["A1,A2,A1,A2,,", "A2,A3,A2,A3,,"])
    == ["A1 - A3 (3 pages): its records disagree on where it begins and ends"]
}

// A10 is outside the span.
type Page = Int where 1 <= it <= 10
type Extra = Int where 0 <= it <= 2
type Tie = no_columns | blank | parent(Page) | attachments(Page, Page) | range(Page, Extra, Page?)
type Drawn = List<(Page, Extra, Tie)> where it.size <= 6

fn ties_of(tie: Tie) -> Ties {
  match tie {
    :no_columns => unknown_ties
    :blank => Ties {}
    :parent(page) => Ties { parent: page }
    :attachments(a, b) => Ties { attachments: [a, b] }
    :range(first, extra, parent) => Ties { family: Range { first, last: first + extra }, parent }
  }
}

test "the incomplete families agree with a plain model" (
  drawn: Drawn,
  drawn_statuses: [Status; 9],
) {
  records = drawn.map(((first, extra, tie)) => {
    Document { pages: Range { first, last: first + extra }, volume: 1, ties: ties_of(tie) }
  })

  statuses = Map.of_pairs(List.filled_by(9, at => (at + 1, drawn_statuses[at])))
  pages = statuses.keys().map(page => Number(page)).group_by(page => drawn_statuses[page - 1])
  found = faults_of_records(
    records,
    missing: pages.get(:missing) else [],
    withheld: pages.get(:withheld) else [],
    disputed: pages.get(:disputed) else [],
  )
  expect found.sorted() == model.family_faults("A", records, statuses).sorted()
}
