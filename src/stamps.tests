test "a stamp is a prefix and the digits at its end" {
  expect parse(" Acme-2b_0042 ")
    == Stamp { series: Series { prefix: "ACME-2B_", width: 4 }, number: 42 }
  expect parse("7")?.number == 7
  expect parse("MÜLLERÄ01")?.number == 1
  expect parse(each("", "ACME", "ACME12a", "A1000000000000000000", "A99999999999999999999999"))
    is none
}

test "case and leading zeros don't make another page" {
  expect parse_or_fail("acme007").is_same_page(parse_or_fail("ACME00007"))
  expect not parse_or_fail("ACME007").is_same_page(parse_or_fail(each("ACME-007", "ACME008")))
}

test "a range stays in one series and runs forward" {
  expect parse_range("A1", "B2") fails :two_series
  expect parse_range("A2", "A1") fails :backward
  expect parse_range("A1", "") fails :not_a_stamp("")
}

test "a range is written with both ends, unless it's one page" {
  many = parse_range("A098", "A1002")
  expect many.series.range_text(many.range) == "A098 - A1002"
  expect many.series.range_text(Range.single(5)) == "A005"
}

test "a stamp that's printed reads back" (number: Number, width: u8) {
  series = Series { prefix: "A-", width: Int(width % 30) }
  expect parse_or_fail(series.stamp_text(number)).is_same_page(Stamp { series, number })
}
