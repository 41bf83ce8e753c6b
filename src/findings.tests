test "neighbors with the same fault become one range, as wide as the declared stamps" {
  var findings = Findings.new([Series { prefix: "A", width: 3 }])
  expect findings.is_empty()

  findings.note(:gaps, "a note")
  for page in ["B1", "A9", "a2", "A01", "A2"] {
    findings.add_page(:gaps, stamps.parse_or_fail(page), "lost")
  }

  findings.add_page(:gaps, stamps.parse_or_fail("A3"), "torn")
  findings.add_page(:strays, stamps.parse_or_fail("A8"), "lost")

  expect findings.lines(:gaps)
    == ["A001 - A002 (2 pages): lost", "A003: torn", "A009: lost", "B1: lost", "a note"]
  expect findings.lines(:strays) == ["A008: lost"]
  expect not findings.is_empty()
}

test "a fault in no pages isn't a finding" {
  var findings = Findings.new([])
  findings.add(:gaps, Series { prefix: "A", width: 1 }, [], "lost")
  expect findings.is_empty()
}
