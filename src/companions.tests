import ./inventory { Content, FileId }

fn reported(path: Str, content: Content = :other_file) -> List<Text> {
  withheld = ["A1", "B.1.7", "C_1", "C_1-2"].map(stamp => stamps.parse_range(stamp, stamp))
  var findings = Findings.new([])
  report_withheld([Entry { path, content }], withheld, edit findings)
  findings.lines(:delivery)
}

test "a file is reported by its name, whatever is in it" {
  content: Content = each(:image(:empty, FileId { device: 1, inode: 1 }), :unreadable(:denied))
  expect reported("Text/001/a1.pdf", content)
    == ["A1: declared withheld, but a file is named for it in Text/001"]
}

test "a stamp with dots is found, with or without an extension" {
  expect reported(each("V1/TEXT/B.1.7.txt", "V1/TEXT/B.1.7"))
    == ["B.1.7: declared withheld, but a file is named for it in V1/TEXT"]
}

test "anything may follow the stamp, after a dot, a space, a hyphen or an underscore" {
  name = "A1{each(".", " ", "-", "_")}{each("", "eml.txt", "Confidential.xlsx", "2", "é.txt")}"
  expect reported("TEXT/{name}") == ["A1: declared withheld, but a file is named for it in TEXT"]
}

test "a name that fits two withheld pages is reported for both" {
  expect reported("TEXT/C_1-2 copy.txt").map(line => line.cut(':').0) == ["C_1", "C_1-2"]
}

test "a name that only has the stamp in it isn't reported" {
  expect reported("TEXT/{each("A11.txt", "A1a.txt", "A1(2).txt", "Re A1.txt")}").is_empty()
}

test "only an ordinary file is reported" {
  expect reported("V1/TEXT/A1", each(:folder, :link, :special, :unreadable(:denied))).is_empty()
}

test "other names and folders aren't reported" {
  path = each("V1/TEXT/A2.txt", "V1/TEXT/B1.txt", "V1/TEXT/._A1.txt", "V1/TEXTILES/A1.txt")
  expect reported(path).is_empty()
}
