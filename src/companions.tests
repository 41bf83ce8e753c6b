import ./inventory { Content, FileId }

fn reported(path: Str, content: Content = :other_file) -> List<Text> {
  withheld = [stamps.parse_range("A1", "A1"), stamps.parse_range("B.1.7", "B.1.7")]
  var findings = Findings.new([])
  report_withheld([Entry { path, content }], withheld, edit findings)
  findings.lines(:delivery)
}

test "a file is reported by its name, whatever is in it" {
  content: Content = each(:image(:empty, FileId { device: 1, inode: 1 }), :unreadable(:denied))
  expect reported("Text/001/a1.pdf", content)
    == ["A1: declared withheld, but a file is named for it in Text/001"]
}

test "a stamp with dots is found, with or without an extension" {
  expect reported(each("V1/TEXT/B.1.7.txt", "V1/TEXT/B.1.7"))
    == ["B.1.7: declared withheld, but a file is named for it in V1/TEXT"]
}

test "only an ordinary file is reported" {
  expect reported("V1/TEXT/A1", each(:folder, :link, :special, :unreadable(:denied))).is_empty()
}

test "other names and folders aren't reported" {
  path = each("V1/TEXT/A2.txt", "V1/TEXT/B1.txt", "V1/TEXT/._A1.txt", "V1/TEXTILES/A1.txt")
  expect reported(path).is_empty()
}
