import ./document_index
import ./evidence { Evidence }
import ./verdicts { Sighting }

// The span is A1 to A9, and a page is present unless it's listed here.
fn faults_of(
  rows: [Str],
  missing: [Number] = [],
  withheld: [Number] = [],
  disputed: [Number] = [],
) -> List<Text> {
  var sightings = Map<Number, List<Sighting>>()
  for number in 1..=9 {
    if missing.has(number) or withheld.has(number) { continue }
    sightings[number] = [
      Sighting { volume: 1, condition: if disputed.has(number) { :misnamed } else { :sound } },
    ]
  }

  known = Evidence.new(sightings, NumberSet.of(withheld.map(number => Range.single(number))), [])
  account = Ledger.new(NumberSet.of([Range { first: 1, last: 9 }]), known)
  index = document_index.parse(
    "BEGBATES,ENDBATES,BEGATTACH,ENDATTACH,PARENTID,ATTACHIDS\n{rows.join("\n")}"
  )
  records = index.records.map(record => Document {
    pages: record.pages.range,
    volume: 1,
    ties: record.ties,
  })

  var findings = Findings.new([])
  check(records, account, Series { prefix: "A", width: 1 }, edit findings)
  findings.lines(:families)
}

// Each way to say that A3 - A4 is attached to A1 - A2.
table Way              | parent: Str       | attachment: Str {
  by_range             | "A1,A2,A1,A4,,"   | "A3,A4,A1,A4,,"
  by_attachments_range | "A1,A2,,,,"       | "A3,A4,A1,A4,,"
  by_parent            | "A1,A2,,,,"       | "A3,A4,,,A1,"
  by_list              | "A1,A2,,,,A3"     | "A3,A4,,,,"
  by_all               | "A1,A2,A1,A4,,A3" | "A3,A4,A1,A4,A1,"
}

test "a family is incomplete if any of its pages is missing or disputed" {
  way = each(Way.all)
  rows = [way.parent, way.attachment]
  expect faults_of(rows, missing: [5]).is_empty()
  expect faults_of(rows, missing: [3, 4], disputed: [1])
    == ["A1 - A4 (4 pages): missing A3 - A4; disputed A1"]
}

test "a document that stands alone isn't a family" {
  expect faults_of([each("A1,A2,,,,", "A1,A2,A1,A2,,")], missing: [2]).is_empty()
}

test "a withheld member is explained, with or without a record" {
  way = each(Way.all)
  expect faults_of([way.parent, way.attachment], withheld: [3, 4]).is_empty()
  expect faults_of([way.parent], withheld: [3, 4]).is_empty()
  expect faults_of([way.attachment], withheld: [1, 2]).is_empty()
}

test "every member needs a record that puts it in the family" {
  expect faults_of(["A3,A4,,,A1,"]) == ["A1 - A4 (4 pages): no document begins at A1"]
  expect faults_of(["A1,A2,,,,A3;A5"]) == ["A1 - A5 (5 pages): no document begins at A3, A5"]
  expect faults_of(["A1,A2,A1,A4,,", each("A3,A4,,,,", "")])
    == ["A1 - A4 (4 pages): no member's record has A3 - A4"]
}

test "members have to agree on the family's range, and lie inside it" {
  expect faults_of(["A1,A2,A1,A4,,", each("A3,A5,A1,A5,,", "A3,A5,A1,A4,,", "A3,A5,A3,A5,,")])
    == ["A1 - A5 (5 pages): its records disagree on where it begins and ends"]
}

test "a family that runs past the span is incomplete" {
  expect faults_of(["A9,A9,A9,A11,,", "A10,A11,A9,A11,,"])
    == ["A9 - A11 (3 pages): the declared span leaves out A10 - A11"]
}

test "neighboring families are kept apart" {
  rows = ["A1,A1,A1,A2,,", "A2,A2,A1,A2,,", "A3,A3,A3,A4,,", "A4,A4,A3,A4,,"]
  expect faults_of(rows, missing: [2, 3])
    == ["A1 - A2 (2 pages): missing A2", "A3 - A4 (2 pages): missing A3"]
}
