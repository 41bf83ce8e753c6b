test "a file is reported by a stamp only if it's a page image, and otherwise by its path" {
  (folder, is_for_pages) = each(("V1/IMAGES", true), ("V1/NATIVES", false), ("V1/TEXT", false))
  (extension, is_image) = each(("TIF", true), ("pdf", true), ("opt", false), ("txt", false))
  (stem, is_stamp) = each(("A1", true), ("cover", false))
  path = "{folder}/{stem}.{extension}"

  var findings = Findings.new([])
  report_file(Entry { path, content: :link }, :delivery, "a link", edit findings)
  is_page = is_for_pages and is_image and is_stamp
  expect findings.lines(:delivery)
    == [if is_page { "A1: a link in {folder}" } else { "{path}: a link" }]
}
